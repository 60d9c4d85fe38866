// A plan is all that the carpenter has entered: the log, the order and the saw.
import json { Json }
import ./orders { Order }
import ./trunk { Trunk }

pub type Kerf = Int where 1 <= it <= 30, "must be from 1 to 30 mm"
pub type CenterMargin = Int where 1 <= it <= 300, "must be from 1 to 300 mm"
pub type EndTrim = Int where 0 <= it <= 500, "must be from 0 to 500 mm"

// Where along each blank its timbers are crosscut.
pub table Alignment | label: Str {
  centered          | "Centered"
  from_butt         | "From the butt"
  from_top          | "From the top"
}

pub Alignment is Json

// `kerf` is the width of a saw cut. A timber that avoids the center keeps `center_margin` from it.
// `end_trim` comes off the end that crosscuts start from, and is ignored if they're centered.
pub data Plan {
  log: Trunk,
  order: Order,
  kerf: Kerf = 4,
  center_margin: CenterMargin = 15,
  alignment: Alignment = :centered,
  end_trim: EndTrim = 50,
}

pub Plan is Json
