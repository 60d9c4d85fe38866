// What the carpenter is looking at.
import ./workshop

// This is kept as a share, so that it stays on the log when the log's length is changed.
var crosscut_share = 0.5

// In millimeters from the butt.
pub live crosscut =
  (@crosscut_share * F64(workshop.log.length)).round().to_int_clamped(0, workshop.log.length)

pub fn cut_at(distance: Int) { @crosscut_share = F64(distance) / F64(workshop.log.length) }
