import ./geometry { Point }
import ./samples { at, board, post, put, round_log }
import ./timbers { Design }

fn said_of(take plan: Plan, design: Design, butt: Point, top: Point) -> List<Text> {
  timber = put(edit plan, design, butt, top: top)
  sentences(plan, timber)
}

test "a fault is put at the end that has it" {
  expect said_of(round_log(), post, at(200, 0), at(200, 0))
    == ["Runs out of the log at the top end."]
  expect said_of(round_log(), post, at(250, 0), at(180, 0))
    == ["Runs out of the log at the butt end."]
  expect said_of(round_log(), post, at(250, 0), at(250, 0)) == ["Runs out of the log at both ends."]
}

// The board climbs from -40 to 120, so it's level with the center a quarter of the way along.
test "a fault that neither end shows is found inside the log" {
  clear_board = Design { ..board, avoids_center: true }
  expect said_of(round_log(), clear_board, at(0, -40), at(0, 120))
    == ["Within 15 mm of the center inside the log, about 1,000 mm from the butt."]
}

test "timbers that never meet may still leave no straight cut" {
  var plan = round_log()
  small = Design { ..post, width: 20, thickness: 20 }
  put(edit plan, small, at(0, 0))
  expect said_of(plan, small, at(90, 0), at(0, 90))
    == ["No straight cut passes between it and timber 1."]
  expect said_of(plan, small, at(90, 0), at(29, 0))
    == ["No room for the saw beside timber 1 at the top end."]
}
