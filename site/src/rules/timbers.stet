// A timber that has been ordered, and where it lies in the log.
import json { Json }
import ./blank { Blank, End }
import ./geometry { Point }
import ./trunk { Length }

pub type Side = Int where 5 <= it <= 2000, "must be from 5 to 2,000 mm"
pub type Allowance = Int where 0 <= it <= 100, "must be from 0 to 100 mm"

pub table GrainWish | label: Str {
  any_grain         | "Any grain"
  wide_faces        | "Straight on the wide faces"
  all_faces         | "Lines on all four faces"
}

pub GrainWish is Json

// The width and thickness are those of the finished timber. `allowance` is left on each of its four
// faces, to be lost as it dries.
pub data Design {
  name: Text,
  width: Side,
  thickness: Side,
  length: Length,
  allowance: Allowance = 3,
  avoids_center: Bool = false,
  avoids_sapwood: Bool = false,
  grain: GrainWish = :any_grain,
}

pub Design is Json

pub fn Design.sawn_width(self) -> Int { @width + 2 * @allowance }
pub fn Design.sawn_thickness(self) -> Int { @thickness + 2 * @allowance }

// In cubic millimeters.
pub fn Design.volume(self) -> Int { @width * @thickness * @length }

// Where the middle of a timber is on each end. It lies on a wide face unless it's turned.
pub data Placement { butt: Point, top: Point, is_turned: Bool = false }
  where trunk.is_in_reach(butt) and trunk.is_in_reach(top)

pub Placement is Json

pub fn placement(butt: Point, top: Point, is_turned: Bool) -> Placement {
  Placement { butt: trunk.kept_in_reach(butt), top: trunk.kept_in_reach(top), is_turned }
}

pub fn Placement.on(self, end: End) -> Point {
  if end == :butt { @butt } else { @top }
}

// Moves one end, and the other along with it unless that's pinned.
pub fn Placement.moved(self, end: End, step: Point, is_other_pinned: Bool = false) -> Placement {
  other_step = if is_other_pinned { geometry.origin } else { step }
  (butt_step, top_step) = if end == :butt { (step, other_step) } else { (other_step, step) }
  placement(@butt.plus(butt_step), @top.plus(top_step), @is_turned)
}

// Puts a timber's middle at a point on one end, and lays it parallel to the center of the rings.
pub fn along_the_grain(log: trunk.Trunk, end: End, middle: Point, is_turned: Bool) -> Placement {
  offset = middle.minus(log.end(end).center)
  placement(log.butt.center.plus(offset), log.top.center.plus(offset), is_turned)
}

// The finished timber, as if it ran the whole length of the log.
pub fn Design.finished_at(self, place: Placement) -> Blank {
  (across, up) = if place.is_turned { (@thickness, @width) } else { (@width, @thickness) }
  to_corner = Point { x: across / 2, y: up / 2 }
  Blank {
    butt: place.butt.minus(to_corner),
    top: place.top.minus(to_corner),
    width: across,
    height: up,
  }
}

pub fn Design.blank_at(self, place: Placement) -> Blank { @finished_at(place).grown_by(@allowance) }

// Timbers whose seats name the same blank share it, in order of `position` from the butt.
pub data Seat { blank: Int, position: Int }
pub Seat is Json

// A timber has room for just one place, so it can't be in the log twice. With no seat, it has a
// blank to itself.
pub data Timber { key number: Int, design: Design, place: Placement? = none, seat: Seat? = none }
pub Timber is Json

pub fn Timber.shares_with(self, other: Timber) -> Bool {
  @number == other.number or (@seat is not none and @seat?.blank == other.seat?.blank)
}

// Its own section with its allowance. The blank that it's cut from is its Row's, and may be larger.
pub fn Timber.rough_sawn(self) -> Blank? { @design.blank_at(try @place) }

pub fn Timber.title(self) -> Text { "{@number} · {@design.name}" }

pub fn Design.size_text(self) -> Text { "{@width} × {@thickness} × {@length.with_commas()}" }

// What's asked of the timber besides its size, in a few words each.
pub fn Design.demands(self) -> List<Text> {
  var demands = List<Text>()
  if @avoids_center { demands.push("no center") }
  if @avoids_sapwood { demands.push("no sapwood") }
  if @grain != :any_grain { demands.push(@grain.label.lower_ascii()) }
  demands
}
