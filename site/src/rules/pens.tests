import ../drawing/frames { Frame }
import ./blank { End }
import ./findings
import ./plans { Plan }
import ./samples { at, put, wide_log, wide_post }
import ./strokes { Stroke, along_oval, expect_distances }

// The stroke goes through the drawing's frame, as it does on the page.
fn draw(edit plan: Plan, pen: Pen, end: End, stroke: Stroke) {
  frame = Frame { end, extent: 512 }
  path = stroke.map(((right, up)) => frame.point_at(0.5 + right / 1024.0, 0.5 - up / 1024.0))
  pen.draw(edit plan.log.end(end), path, plan.log.length)
}

test "an oval is kept as it was drawn, either way round" {
  var plan = wide_log()
  draw(edit plan, :bark, :top, along_oval(700, 500, 0.0, each(360.0, -360.0)))
  expect_distances(plan.log.top.bark, :top, [
    (7.5, 347.0), (172.5, 347.0), (30.0, 314.0), (150.0, 314.0), (45.0, 288.0), (135.0, 288.0),
  ])
}

// The left post's sawn corner is 5 mm outside the oval, and the right one's is 4 mm inside it.
test "the posts that pass are those inside the line that was drawn, either way round" {
  var plan = wide_log()
  draw(edit plan, :bark, :top, along_oval(700, 500, 0.0, each(360.0, -360.0)))
  left = put(edit plan, wide_post, at(-221, 90))
  right = put(edit plan, wide_post, at(208, 90))
  expect findings.sentences(plan, left) == ["Runs out of the log at the top end."]
  expect findings.sentences(plan, right) == []
}

test "the butt's bark follows a circle that's off the ink cross" {
  var plan = wide_log()
  circle = along_oval(600, 600, 0.0, 360.0).map(((right, up)) => (right + 60.0, up))
  draw(edit plan, :bark, :butt, circle)
  expect_distances(plan.log.butt.bark, :butt, [
    (0.0, 360.0), (180.0, 240.0), (90.0, 294.0), (270.0, 294.0),
  ])
}

test "the sapwood line follows the pen, and leaves the bark alone" {
  var plan = wide_log()
  draw(edit plan, :sapwood, :top, along_oval(620, 420, 0.0, 360.0))
  expect_distances(plan.log.top.sap_line, :top, [(30.0, 272.0), (150.0, 272.0)])
  expect plan.log.top.bark == wide_log().log.top.bark
}
