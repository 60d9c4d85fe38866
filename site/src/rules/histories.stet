// The versions that Undo and Redo go between. The present one is kept by the caller.

// `was_replaced` marks a version that was put aside whole, as a plan is by New or Open.
data Version<T> { value: T, was_replaced: Bool }

// Both lists are in order of time. A replaced version keeps its mark while it's the present one.
pub type History<T> {
  recent_steps: Size,
  past: List<Version<T>> = [],
  present_was_replaced: Bool = false,
  future: List<Version<T>> = [],
}

pub fn History.new<T>(recent_steps: Size) -> History<T> { History { recent_steps } }

pub fn History.clear(edit self) { self = History.new(@recent_steps) }

pub fn History.can_undo(self) -> Bool { not @past.is_empty() }
pub fn History.can_redo(self) -> Bool { not @future.is_empty() }

spec fn History.timeline(self, present: T) -> [Version<T>] {
  @past + [Version { value: present, was_replaced: @present_was_replaced }] + @future
}

// Adds a step for a change that has been made to `before`, and forgets what could be redone.
pub fn History.record(edit self, take before: T, is_replacement: Bool) {
  spec steps = old @past
    + [Version { value: old before, was_replaced: is_replacement or old @present_was_replaced }]

  // Undo still reaches every version that was replaced, in their order.
  claim @past.filter(it => it.was_replaced) == steps.filter(it => it.was_replaced)

  // It skips none of the recent steps.
  claim @past.size >= min(steps.size, @recent_steps)
  claim every back in 1..=min(steps.size, @recent_steps) {
    @past[@past.size - back] == steps[steps.size - back]
  }

  claim @future.is_empty() and @recent_steps == old @recent_steps

  @past.push(Version { value: before, was_replaced: is_replacement or @present_was_replaced })
  (@present_was_replaced, @future) = (false, [])

  // One step has just stopped being recent.
  aged = @past.size - 1 - @recent_steps
  if aged >= 0 and not @past[aged].was_replaced { _ = @past.remove(aged) }
}

// Returns false, and does nothing, if there's no step to undo.
pub fn History.undo(edit self, edit present: T) -> Bool {
  // It goes one version back, and loses none.
  claim result == old @can_undo() and @past.size == old @past.size - Int(result)
  claim @timeline(present) == (old self).timeline(old present)

  earlier = @past.pop() else return false
  @future.insert(0, @trade(edit present, earlier))
  true
}

// Returns false, and does nothing, if there's no step to redo.
pub fn History.redo(edit self, edit present: T) -> Bool {
  // It goes one version on, and loses none.
  claim result == old @can_redo() and @past.size == old @past.size + Int(result)
  claim @timeline(present) == (old self).timeline(old present)

  if not @can_redo() { return false }
  later = @future.remove(0)
  @past.push(@trade(edit present, later))
  true
}

// Makes a version the present one, and returns the one that was.
fn History.trade(edit self, edit present: T, take next: Version<T>) -> Version<T> {
  was_replaced = replace(edit @present_was_replaced, next.was_replaced)
  Version { value: replace(edit present, take next.value), was_replaced }
}
