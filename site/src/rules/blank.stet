// Geometry along the log. Everything runs straight from where it is on the butt end to where it is
// on the top end, so two flat drawings settle what happens in between.
import ./geometry { Point, Rectangle, Segment }

pub table End | label: Str {
  butt        | "Butt end"
  top         | "Top end"
}

// What the saw cuts out for a timber or a row of them, from one end of the log to the other. `butt`
// and `top` are its lower left corner on each end.
pub data Blank { butt: Point, top: Point, width: Int, height: Int }

// A line on one end, joined to a line on the other: a facet of the bark, say, or a crack.
pub data Strip { butt: Segment, top: Segment }

// A strip that has no width, such as the center of the rings.
pub fn thread(butt: Point, top: Point) -> Strip {
  Strip { butt: Segment { from: butt, to: butt }, top: Segment { from: top, to: top } }
}

pub fn Blank.on(self, end: End) -> Rectangle {
  corner = if end == :butt { @butt } else { @top }
  Rectangle { left: corner.x, right: corner.x + @width, lower: corner.y, upper: corner.y + @height }
}

// Its section at this distance along a log of this length, as a blank whose two ends are alike.
pub fn Blank.slice_at(self, distance: Int, length: Int) -> Blank {
  corner = @butt.toward(@top, distance, length)
  Blank { ..self, butt: corner, top: corner }
}

// Of its section, in square millimeters.
pub fn Blank.area(self) -> Int { @width * @height }

pub fn Blank.grown_by(self, margin: Int) -> Blank {
  step = Point { x: margin, y: margin }
  Blank {
    butt: @butt.minus(step),
    top: @top.minus(step),
    width: @width + 2 * margin,
    height: @height + 2 * margin,
  }
}

// The least blank that holds two which have the same middle line.
pub fn Blank.around(self, other: Blank) -> Blank {
  (wider, taller) = (
    if other.width > @width { other } else { self },
    if other.height > @height { other } else { self },
  )
  Blank {
    butt: Point { x: wider.butt.x, y: taller.butt.y },
    top: Point { x: wider.top.x, y: taller.top.y },
    width: wider.width,
    height: taller.height,
  }
}

// Whether one flat cut of this width fits between two blanks. It has to be on the same side of
// them at both ends, since a saw can't twist.
pub fn Blank.has_saw_room(self, other: Blank, kerf: Int) -> Bool {
  @is_left_of(other, kerf)
    or other.is_left_of(self, kerf)
    or @is_below(other, kerf)
    or other.is_below(self, kerf)
}

fn Blank.is_left_of(self, other: Blank, gap: Int) -> Bool {
  @butt.x + @width + gap <= other.butt.x and @top.x + @width + gap <= other.top.x
}

fn Blank.is_below(self, other: Blank, gap: Int) -> Bool {
  @butt.y + @height + gap <= other.butt.y and @top.y + @height + gap <= other.top.y
}

// Whether no part of a strip enters the blank, anywhere along the log. It may touch it.
pub fn Blank.misses(self, strip: Strip) -> Bool { @wall_against(strip) is not none }

// Looks for a flat wall with the blank on one side and the strip on the other, and returns the
// direction that it faces. If there's any such wall, there's one that lies along a face of the
// blank, or along two corners of the strip.
pub fn Blank.wall_against(self, strip: Strip) -> Point? {
  claim if result is some(facing) { @is_walled_off(strip, facing) }

  for facing in face_directions {
    if @is_walled_off(strip, facing) { return facing }
  }

  corners = [
    strip.butt.from.minus(@butt),
    strip.butt.to.minus(@butt),
    strip.top.from.minus(@top),
    strip.top.to.minus(@top),
  ]

  for from in corners {
    for to in corners {
      facing = Point { x: to.y - from.y, y: from.x - to.x }
      if @is_walled_off(strip, facing) { return facing }
    }
  }

  none
}

const face_directions = [
  Point { x: 1, y: 0 },
  Point { x: -1, y: 0 },
  Point { x: 0, y: 1 },
  Point { x: 0, y: -1 },
]

// Whether all four corners of the strip lie beyond the blank, in the direction that's given.
pub fn Blank.is_walled_off(self, strip: Strip, facing: Point) -> Bool {
  reach = max(facing.x, 0) * @width + max(facing.y, 0) * @height
  (facing.x != 0 or facing.y != 0)
    and distance_along(facing, @butt, strip.butt.from) >= reach
    and distance_along(facing, @butt, strip.butt.to) >= reach
    and distance_along(facing, @top, strip.top.from) >= reach
    and distance_along(facing, @top, strip.top.to) >= reach
}

fn distance_along(facing: Point, from: Point, to: Point) -> Int {
  facing.x * (to.x - from.x) + facing.y * (to.y - from.y)
}

// The solid between an outline on each end. The two have the same number of corners.
pub data Tube { butt: List<Point>, top: List<Point> }

pub fn Tube.facet(self, index: Int) -> Strip {
  Strip { butt: geometry.side(@butt, index), top: geometry.side(@top, index) }
}

// A blank is within the tube if its middle is, and no facet of the tube enters it.
pub fn Tube.holds(self, blank: Blank) -> Bool {
  geometry.encloses(@butt, blank.on(:butt).middle())
    and geometry.encloses(@top, blank.on(:top).middle())
    and @butt.size.all_below(index => blank.misses(@facet(index)))
}

// A part of the log's length, measured from the butt.
pub data Stretch { from: Int, to: Int }

pub fn Stretch.length(self) -> Int { max(@to - @from, 0) }
