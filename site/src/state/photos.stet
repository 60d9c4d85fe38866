// Photos of the two ends, to trace over. They aren't part of the plan, and aren't saved.
import widgets/toasts
import ../rules/blank { End }
import ./workshop

// All in millimeters on the end as it's faced: the photo's width, and where its middle is.
pub data Photo {
  file: File,
  width: Int,
  right: F64 = 0.0,
  down: F64 = 0.0,
  degrees: F64 = 0.0,
  is_lined_up: Bool = false,
}

pub var by_end = Map<End, Photo>()

pub fn choose(end: End, file: File) { @by_end[end] = Photo { file, width: 2 * workshop.extent } }

pub fn adjust(end: End, change: fn(edit Photo)) {
  if edit @by_end.get(end) is some(photo) { change(edit photo) }
}

pub fn remove(end: End) { _ = @by_end.swap_remove(end) }

pub fn reject(end: End) {
  remove(end)
  toasts.show("That file can't be shown. Try a JPEG or a PNG.", kind: :warning)
}

pub fn remove_all() { @by_end = Map() }
