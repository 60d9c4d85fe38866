// The plan that's on the page, and the figures that follow from it.
import ../drawing/frames
import ../rules/blank { End }
import ../rules/rings
import ../rules/tallies
import ./gestures
import ./saving

pub live plan = gestures.draft else saving.settled
pub live log = @plan.log
pub live growth = rings.growth_of(@log)
pub live tally = tallies.tally(@plan)
pub live locked_groups = @tally.locked_groups(@plan.kerf)
pub live volumes = @tally.volumes(@log)

// These ignore the draft, so that a drawing keeps its scale and its place under the pen.
pub live ends_with_stray_centers =
  End.all.filter(end => not saving.settled.log.end(end).holds_its_center())

pub live extent = frames.extent_for(saving.settled.log)
