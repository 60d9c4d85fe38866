// The measurements that the carpenter inks on each end.
import ./blank { Blank, End }
import ./geometry { Rectangle }

// A blank's edges, as someone who faces that end measures them: to the right of the plumb line, and
// above the level line.
pub fn lines(sawn: Blank, end: End) -> Rectangle {
  claim result.right - result.left == sawn.width and result.upper - result.lower == sawn.height
  claim match end {
    :top => result.left == sawn.top.x and result.lower == sawn.top.y
    :butt => result.right == -sawn.butt.x and result.lower == sawn.butt.y
  }

  edges = sawn.on(end)
  if end == :top {
    edges
  } else {
    Rectangle { ..edges, left: -edges.right, right: -edges.left }
  }
}

// A carpenter's square is marked in sun, of which 33 make a meter.
pub type Unit = mm | sun

pub fn Unit.show(self, millimeters: Int) -> Text {
  match self {
    :mm => millimeters.with_commas()
    :sun => (F64(millimeters) * 0.033).to_fixed(2)
  }
}

pub fn Unit.sideways(self, millimeters: Int) -> Text { @signed(millimeters, "left", "right") }
pub fn Unit.upward(self, millimeters: Int) -> Text { @signed(millimeters, "down", "up") }

fn Unit.signed(self, millimeters: Int, negative: Str, positive: Str) -> Text {
  if millimeters == 0 { return "on the line" }
  "{@show(millimeters.abs())} {if millimeters < 0 { negative } else { positive }}"
}

expect Unit.sun.sideways(-303) == "10.00 left" and Unit.mm.upward(1200) == "1,200 up"
expect Unit.mm.sideways(0) == "on the line"
