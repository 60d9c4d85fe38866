// What the carpenter is looking at.
import ../rules/ink { Unit }
import ./gestures
import ./workshop

pub table Screen | label: Str {
  trace          | "Trace"
  layout         | "Lay out"
  ink            | "Ink"
}

pub var screen = Screen.layout
pub var unit = Unit.mm

pub fn measure_in(chosen: Unit) { @unit = chosen }

// A drawing that's gone will never hear the end of a gesture that began on it.
pub fn show(next: Screen) {
  gestures.cancel()
  @screen = next
}

// This is kept as a share, so that it stays on the log when the log's length is changed.
var crosscut_share = 0.5

// In millimeters from the butt.
pub live crosscut =
  (@crosscut_share * F64(workshop.log.length)).round().to_int_clamped(0, workshop.log.length)

pub fn cut_at(distance: Int) { @crosscut_share = F64(distance) / F64(workshop.log.length) }
