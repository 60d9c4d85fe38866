type Step = change | replace | undo | redo
type Recent = Int where 1 <= it <= 4

// The versions that Undo goes through, as far as it goes.
fn undone(take history: History<Int>, take present: Int) -> List<Int> {
  var reached = List<Int>()
  while history.undo(edit present) { reached.push(present) }
  reached
}

// Each change makes a version with a new number.
test "Undo reaches the recent versions and the replaced ones, and keeps no more than it has to" (
  steps: List<Step>,
  recent: Recent,
) {
  var history = History<Int>.new(recent), present = 0
  var line: List<Int> = [0], position = 0, replaced = Set<Int>()
  for index, step in steps {
    match step {
      :change | :replace => {
        history.record(present, step == :replace)
        if step == :replace { _ = replaced.add(present) }
        present = index + 1
        older = max(position + 1 - recent, 0)
        line = line[..older].filter(it => replaced.has(it)) + line[older..=position] + [present]
        position = line.size - 1
      }
      :undo => {
        expect history.undo(edit present) == (position > 0)
        position = max(position - 1, 0)
      }
      :redo => {
        expect history.redo(edit present) == (position < line.size - 1)
        position = min(position + 1, line.size - 1)
      }
    }

    expect present == line[position] and undone(history, present) == line[..position].reversed()
  }
}
