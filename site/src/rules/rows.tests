import json
import ./blank { End }
import ./geometry { Rectangle }
import ./samples { arm, at, beam, join, put, round_log, strut, three_arms }
import ./timbers { Design, Placement }

fn numbers_in(order: Order) -> List<List<Int>> { rows_in(order).map(row => row.numbers()) }

test "a blank is just wide and tall enough for each of its timbers" {
  var plan = round_log()
  put(edit plan, Design { ..beam, width: 201, thickness: 40 }, at(0, 150))
  join(edit plan, strut, 1, is_turned: true)
  join(edit plan, Design { ..arm, width: 20, thickness: 61, allowance: 20 }, 1)
  expect rows_in(plan.order).map(row => row.sawn.on(:top))
    == [Rectangle { left: -103, right: 104, lower: 100, upper: 201 }]

  plan.order.place(1, none)
  plan.order.place(3, none)
  expect rows_in(plan.order).map(row => row.sawn.on(:top))
    == [Rectangle { left: -78, right: 78, lower: 107, upper: 193 }]
}

test "timbers that only lie in the same place don't share" {
  var plan = round_log()
  for _ in 0..2 { put(edit plan, arm, at(150, 0)) }
  expect numbers_in(plan.order) == [[1], [2]]
}

test "a smaller quantity removes one timber, and its number brings no seat to the next" {
  var order = three_arms().order
  order.trade(3, :butt)
  order.revise(arm, arm, 2)
  expect numbers_in(order) == [[1, 2]]
  order.place(order.add(arm), Placement { butt: at(150, 0), top: at(150, 0) })
  expect numbers_in(order) == [[1, 2], [3]]
}

test "a saved order isn't loaded if timbers that share a blank lie in different places" {
  order = three_arms().order
  expect json.try_decode<Order>(json.encode(order)) == order

  elsewhere = each(none, Placement { butt: at(150, 0), top: at(151, 0) })
  stray = Timber { ..order.timbers[1], place: elsewhere }
  text = json.encode(order).replace(json.encode(order.timbers[1]), json.encode(stray))
  expect json.try_decode<Order>(text) is none
}

type Number = Int where 1 <= it <= 5
type Offset = Int where 0 <= it <= 2

type Step =
  | put(Number, Offset)
  | take_out(Number)
  | join(Number, host: Number, is_turned: Bool)
  | trade(Number, is_toward_butt: Bool)
  | move(Number, Offset, turns: Bool)

// A blank, as its place on the level line and its timbers, each of which may be turned.
data Plain { x: Int, held: List<(Int, Bool)> }

fn Plain.find(self, number: Int) -> Int? { @held.find_where(it => it.0 == number) }

fn leave(edit model: List<Plain>, number: Int) {
  for edit plain in model { plain.held.retain(it => it.0 != number) }
  model.retain(plain => not plain.held.is_empty())
}

test "however timbers are joined, traded and moved, the rows are those of a plain model" (
  steps: List<Step>,
) {
  var order = three_arms().order
  var model: List<Plain> = [Plain { x: 150, held: [(1, false), (2, false), (3, false)] }]
  for _ in 0..2 { _ = order.add(arm) }
  for step in steps {
    match step {
      :put(number, x) => {
        order.place(number, Placement { butt: at(x, 0), top: at(x, 0) })
        leave(edit model, number)
        model.push(Plain { x, held: [(number, false)] })
      }
      :take_out(number) => {
        order.place(number, none)
        leave(edit model, number)
      }
      :join(number, host, is_turned) => {
        if number == host or model.all(plain => plain.find(host) is none) { continue }
        order.join(number, host, is_turned)
        leave(edit model, number)
        for edit plain in model {
          if plain.find(host) is not none { plain.held.push((number, is_turned)) }
        }
      }
      :trade(number, is_toward_butt) => {
        order.trade(number, if is_toward_butt { End.butt } else { End.top })
        for edit plain in model {
          index = plain.find(number) else continue
          next = if is_toward_butt { index - 1 } else { index + 1 }
          if 0 <= next < plain.held.size { plain.held.swap(index, next) }
        }
      }
      :move(number, x, turns) => {
        was_turned = order.timbers[number - 1].place?.is_turned else continue
        order.move_blank(number, Placement {
          butt: at(x, 0),
          top: at(x, 0),
          is_turned: was_turned != turns,
        })

        for edit plain in model {
          if plain.find(number) is none { continue }
          plain = Plain { x, held: plain.held.map(it => (it.0, it.1 != turns)) }
        }
      }
    }

    found = rows_in(order).map(row => {
      held = row.timbers.map(timber => (timber.number, timber.place?.is_turned == true))
      Plain { x: row.sawn.on(:top).middle().x, held }
    })

    expect found.sorted_by(plain => plain.held[0].0) == model.sorted_by(plain => plain.held[0].0)
  }
}
