import math { pi }

test "the rings of a round log are circles" {
  rings = rings_of(trunk.oval_section(600, 600, 40))
  expect rings.age_at(150.0, 0.0).is_near(0.5, 0.005)
  expect rings.age_at(-180.0, -240.0).is_near(1.0, 0.005)
  expect rings.outward_at(100.0, 100.0).is_near(pi / 4.0, 0.01)
}

test "rings crowd together on the side where the center is nearer the bark" {
  rings = rings_of(Section { ..trunk.oval_section(600, 600, 40), center: Point { x: 100, y: 0 } })
  expect rings.age_at(200.0, 0.0).is_near(0.5, 0.02)
  expect rings.age_at(-100.0, 0.0).is_near(0.5, 0.02)

  // Straight above the center, the bark's own outward direction leans asin(1/3) to the right.
  expect rings.outward_at(100.0, 150.0).to_degrees().is_near(70.5, 1.5)
}

test "a center that's outside the bark still gives rings" {
  rings = rings_of(Section { ..trunk.oval_section(600, 600, 40), center: Point { x: 900, y: 0 } })
  expect rings.age_at(2000.0, 0.0).is_finite() and rings.outward_at(2000.0, 0.0).is_finite()
}
