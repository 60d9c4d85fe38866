// The log, as it was traced. Both ends share one set of directions, which are those of someone who
// faces the top end. Distances along the log are measured from the butt.
import json { Json }
import ./blank { End, Strip, Tube }
import ./geometry { Point, Segment }
import ./outline { Outline }

pub type Length = Int where 100 <= it <= 20_000, "must be from 100 to 20,000 mm"
pub type Depth = Int where 1 <= it <= 20_000, "must be from 1 to 20,000 mm"

// Nothing is marked or placed further from the ink cross than this, in either direction.
pub const max_offset = 3000

pub fn is_in_reach(point: Point) -> Bool {
  -max_offset <= point.x <= max_offset and -max_offset <= point.y <= max_offset
}

pub fn kept_in_reach(point: Point) -> Point {
  Point { x: point.x.clamp(-max_offset, max_offset), y: point.y.clamp(-max_offset, max_offset) }
}

// A crack runs in from its end along the grain, which is to say parallel to the center of the
// rings. On the end, it goes from one tip to the other by way of its bends.
pub data Crack { from: Point, bends: List<Point> = [], to: Point, depth: Depth }
  where is_in_reach(from) and is_in_reach(to) and bends.all(bend => is_in_reach(bend))

pub Crack is Json

pub fn crack_through(points: [Point], depth: Depth) -> Crack {
  require points.size >= 2

  last = points.size - 1
  Crack { from: points[0], bends: points[1..last].list(), to: points[last], depth }
}

pub fn Crack.points(self) -> List<Point> { [@from] + @bends + [@to] }

// A straight part of a crack.
pub data Split { from: Point, to: Point, depth: Depth }

pub fn Crack.splits(self) -> List<Split> {
  claim result.size == @bends.size + 1 and every split in result { split.depth == @depth }
  claim result[0].from == @from and result[@bends.size].to == @to
  claim every index, bend in @bends { result[index].to == bend and result[index + 1].from == bend }

  points = @points()
  List.filled_by(points.size - 1, index => {
    Split { from: points[index], to: points[index + 1], depth: @depth }
  })
}

// `sap_line` is where the pale sapwood meets the heartwood, and `center` is that of the rings.
pub data Section { bark: Outline, sap_line: Outline, center: Point, cracks: List<Crack> = [] }
  where is_in_reach(center)

pub Section is Json

pub fn oval_section(width: Int, height: Int, sapwood: Int) -> Section {
  bark = outline.oval(width, height)
  least = 2 * outline.min_radius
  sap_line = outline.oval(max(width - 2 * sapwood, least), max(height - 2 * sapwood, least))
  Section { bark, sap_line, center: geometry.origin }
}

pub fn Section.heartwood(self) -> Outline {
  claim every spoke in 0..outline.spoke_count {
    result.radii[spoke] == min(@sap_line.radii[spoke], @bark.radii[spoke])
  }

  @sap_line.kept_within(@bark)
}

pub fn Section.is_wood_at(self, point: Point) -> Bool { geometry.encloses(@bark.corners(), point) }

pub fn Section.holds_its_center(self) -> Bool { @is_wood_at(@center) }

pub data Trunk { length: Length, butt: Section, top: Section }
pub Trunk is Json

pub fn Trunk.end(self, end: End) -> edit Section {
  if end == :butt { @butt } else { @top }
}

// A crack that was taken to run the whole log still does. Any other keeps the depth that was
// entered.
pub fn Trunk.set_length(edit self, length: Length) {
  claim @length == length
  claim is_remeasured(old @butt, @butt, old @length, length)
  claim is_remeasured(old @top, @top, old @length, length)

  for edit crack in @butt.cracks {
    if crack.depth == @length { crack.depth = length }
  }

  for edit crack in @top.cracks {
    if crack.depth == @length { crack.depth = length }
  }

  @length = length
}

spec fn is_remeasured(before: Section, after: Section, old_length: Length, length: Length) -> Bool {
  after == Section { ..before, cracks: after.cracks }
    and after.cracks.size == before.cracks.size
    and every index, crack in before.cracks {
      after.cracks[index]
        == if crack.depth == old_length { Crack { ..crack, depth: length } } else { crack }
    }
}

pub fn Trunk.wood(self) -> Tube {
  Tube { butt: @butt.bark.corners(), top: @top.bark.corners() }
}

pub fn Trunk.heartwood(self) -> Tube {
  Tube { butt: @butt.heartwood().corners(), top: @top.heartwood().corners() }
}

pub fn Trunk.holds_its_center(self) -> Bool { @butt.holds_its_center() and @top.holds_its_center() }

pub fn Trunk.center_line(self) -> Strip { blank.thread(@butt.center, @top.center) }

pub fn Trunk.center_at(self, distance: Int) -> Point {
  @butt.center.toward(@top.center, distance, @length)
}

// The distance from the butt of a place that's this far in from an end.
pub fn Trunk.distance_in_from(self, end: End, depth: Int) -> Int {
  if end == :butt { min(depth, @length) } else { max(@length - depth, 0) }
}

// Where a point of a crack on one of the ends would be at this distance, if it ran that far.
fn Trunk.follow_grain(self, end: End, point: Point, distance: Int) -> Point {
  point.plus(@center_at(distance).minus(@end(end).center))
}

pub fn Trunk.split_at(self, end: End, split: Split, distance: Int) -> Segment {
  Segment {
    from: @follow_grain(end, split.from, distance),
    to: @follow_grain(end, split.to, distance),
  }
}

// What a crosscut at this distance would show.
pub fn Trunk.section_at(self, distance: Int) -> Section {
  var cracks = List<Crack>()
  for end in End.all {
    depth_here = if end == :butt { distance } else { @length - distance }
    for crack in @end(end).cracks {
      if crack.depth < depth_here { continue }
      points = crack.points().map(point => kept_in_reach(@follow_grain(end, point, distance)))
      cracks.push(crack_through(points, crack.depth))
    }
  }

  Section {
    bark: @butt.bark.toward(@top.bark, distance, @length),
    sap_line: @butt.heartwood().toward(@top.heartwood(), distance, @length),
    center: @center_at(distance),
    cracks,
  }
}

// In cubic millimeters. The prismoidal formula is exact for a solid whose sides run straight.
pub fn Trunk.volume(self) -> F64 {
  wood = @wood()
  doubled_middle = List.filled_by(wood.butt.size, index => wood.butt[index].plus(wood.top[index]))
  areas = geometry.area(wood.butt) + geometry.area(doubled_middle) + geometry.area(wood.top)
  areas / 6.0 * F64(@length)
}
