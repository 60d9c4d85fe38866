// The log that a first visit opens with. Most of its order is placed, and the rest is left to try.
import ./geometry { Point }
import ./orders { Order }
import ./outline { Outline }
import ./plans { Plan }
import ./timbers { Design }
import ./trunk { Crack, Section, Trunk }

const post = Design {
  name: "Hall post",
  width: 120,
  thickness: 120,
  length: 3300,
  avoids_center: true,
  avoids_sapwood: true,
  grain: :all_faces,
}

const beam = Design { name: "Ridge beam", width: 130, thickness: 105, length: 3300, allowance: 4 }

const door_board = Design {
  name: "Door board",
  width: 190,
  thickness: 33,
  length: 2400,
  allowance: 2,
  avoids_center: true,
  avoids_sapwood: true,
  grain: :wide_faces,
}

const lintel = Design {
  name: "Lintel",
  width: 120,
  thickness: 45,
  length: 3900,
  allowance: 2,
  avoids_center: true,
  grain: :wide_faces,
}

const rafter = Design {
  name: "Rafter",
  width: 60,
  thickness: 50,
  length: 3600,
  allowance: 2,
  avoids_center: true,
}

pub fn cypress() -> Plan {
  var plan = Plan { log: cypress_log(), order: Order() }
  add(edit plan, post, 3, [at(-136, 134), at(136, 134)])
  add(edit plan, beam, 1, [at(0, 0)])
  add(edit plan, door_board, 3, [at(-170, 41), at(-170, 0), at(-170, -41)])
  add(edit plan, door_board, 3, [at(170, 41), at(170, 0), at(170, -41)])
  add(edit plan, lintel, 2, [at(-27, 123), at(26, 123)], is_turned: true)
  add(edit plan, lintel, 2, [at(-27, -123), at(26, -123)], is_turned: true)
  add(edit plan, rafter, 6, [at(-34, 216), at(34, 216), at(-34, -216), at(34, -216)])
  plan
}

// Orders some timbers, and places the first of them at these offsets from the center of the rings.
fn add(edit plan: Plan, design: Design, quantity: Int, offsets: [Point], is_turned: Bool = false) {
  for index in 0..quantity {
    number = plan.order.add(design)
    middle = plan.log.top.center.plus(offsets.get(index) else continue)
    plan.order.place(number, timbers.along_the_grain(plan.log, :top, middle, is_turned))
  }
}

fn cypress_log() -> Trunk {
  butt = Section {
    bark: wavy(380.0, 1.5),
    sap_line: wavy(338.0, 1.7),
    center: at(16, -12),
    cracks: [
      Crack { from: at(16, -12), to: at(92, -62), depth: 800 },
      Crack { from: at(16, -12), to: at(-22, 28), depth: 500 },
      Crack { from: at(-284, -250), to: at(-150, -138), depth: 2200 },
    ],
  }

  top = Section {
    bark: wavy(332.0, 0.7),
    sap_line: wavy(300.0, 0.9),
    center: at(-6, 10),
    cracks: [Crack { from: at(304, -128), to: at(240, -102), depth: 450 }],
  }

  Trunk { length: 4200, butt, top }
}

// A circle, with the swellings that roots and limbs leave in a real trunk.
fn wavy(radius: F64, roughness: F64) -> Outline {
  outline.shaped(angle => {
    swell =
      7.0 * (2.0 * angle + 0.4).cos() + 4.0 * (3.0 * angle + 2.0).sin() + 2.5 * (7.0 * angle).sin()
    radius + roughness * swell
  })
}

fn at(x: Int, y: Int) -> Point { Point { x, y } }
