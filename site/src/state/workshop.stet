// The plan that's on the page, and all that follows from it.
import ../rules/example
import ../rules/rings
import ../rules/tallies
import ../drawing/frames

pub var plan = example.cypress()

pub live log = @plan.log
pub live growth = rings.growth_of(@log)
pub live tally = tallies.tally(@plan)
pub live extent = frames.extent_for(@log)
