// Lists of timbers, put into words.
import ../rules/rows { Row }

// In rising order, with four or more in a row as a range: "1, 2, 5–16".
pub fn listed(numbers: [Int]) -> Text { runs(numbers).join(", ") }

pub fn runs(numbers: [Int]) -> List<Text> {
  var groups = List<List<Int>>()
  for number in numbers.sorted() {
    if groups.last() is some(group) and group.last() == number - 1 {
      groups[groups.size - 1].push(number)
    } else {
      groups.push([number])
    }
  }

  groups.flat_map(group => {
    if group.size < 4 {
      group.map(number => "{number}")
    } else {
      ["{group[0]}–{group[group.size - 1]}"]
    }
  })
}

// For the middle of a sentence: "timber 4", or "timbers 1–5".
pub fn named(numbers: [Int]) -> Text {
  "{if numbers.size == 1 { "timber" } else { "timbers" }} {listed(numbers)}"
}

pub fn title_of(row: Row) -> Text {
  if row.is_shared() { "Timbers {listed(row.numbers())}" } else { row.timbers[0].title() }
}

pub fn lock_sentence(group: [Int]) -> Text {
  require group.size >= 2

  last = group.size - 1
  others = group[..last].map(number => "{number}").join(", ")
  "Timbers {others} and {group[last]} are locked: no through cut parts them."
}
