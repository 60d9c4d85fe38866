import ./samples { at, board, post, put, round_log }

test "a timber snaps to a saw's width from its neighbor, at the tighter end" {
  var plan = round_log()
  put(edit plan, post, at(0, 0), top: at(3, 0))
  moving = put(edit plan, post, at(116, 20))
  place = Placement { butt: at(116, 20), top: at(116, 20) }
  expect snap(plan, moving, place, End.all, 8) == at(-3, 0)
  expect snap(plan, moving, place, [:butt], 8) == at(-6, 0)
  expect snap(plan, moving, place, End.all, 2) == at(0, 0)
  expect snap(plan, moving, Placement { butt: at(10, -105), top: at(10, -105) }, End.all, 8)
    == at(0, -5)

  // This one is far above its neighbor, so it has nothing to be beside.
  expect snap(plan, moving, Placement { butt: at(116, 150), top: at(116, 150) }, End.all, 8)
    == at(0, 0)
}

test "the smallest timber under the pointer is picked" {
  var plan = round_log()
  small = put(edit plan, board, at(0, 0))
  large = put(edit plan, post, at(0, 0), top: at(0, 100))
  expect row_at(plan, :butt, at(0, 0))?.timbers == [small]
  expect row_at(plan, :butt, at(0, 40))?.timbers == [large]
  expect row_at(plan, :top, at(0, 40)) is none
}
