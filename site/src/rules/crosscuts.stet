// How much length a timber takes with its squaring wood, and where the trim puts its row.
import ./blank { Blank, Stretch }
import ./plans { Plan }
import ./timbers { Design }
import ./trunk { Trunk }

pub spec fn skew_of(sawn: Blank) -> Int {
  sawn.width * (sawn.top.x - sawn.butt.x).abs() + sawn.height * (sawn.top.y - sawn.butt.y).abs()
}

// This much of a blank's sound length, or all of it, where the plan has its crosscuts. The trim
// gives way to a crack, and to a row that can't spare it.
pub fn aligned(plan: Plan, sound: Stretch, length: Int) -> Stretch {
  taken = min(length, sound.length())
  spare = sound.length() - taken
  wanted = match plan.alignment {
    :centered => sound.from + spare / 2
    :from_butt => plan.end_trim
    :from_top => plan.log.length - plan.end_trim - taken
  }

  from = wanted.clamp(sound.from, sound.from + spare)
  Stretch { from, to: from + taken }
}

// A crosscut is parallel to the log's ends, so a slanting timber loses this much when it's squared.
pub fn squaring_wood(log: Trunk, sawn: Blank) -> Int {
  drift = sawn.top.minus(sawn.butt)
  (sawn.width * drift.x.abs() + sawn.height * drift.y.abs()).ceil_div(log.length)
}

pub fn needed_length(log: Trunk, design: Design, sawn: Blank) -> Int {
  claim result == design.length + skew_of(sawn).ceil_div(log.length)
  claim if sawn.width > 0 and sawn.height > 0 { result >= design.length }

  design.length + squaring_wood(log, sawn)
}
