import ./geometry
import ./samples { wide_post }

fn three_posts() -> Order {
  var order = Order()
  for _ in 0..3 { _ = order.add(wide_post) }
  order
}

test "timbers keep their numbers when another is removed" {
  var order = three_posts()
  order.remove(2)
  expect order.add(wide_post) == 4
  expect order.timbers.map(timber => timber.number) == [1, 3, 4]
}

test "placing a timber again moves it" {
  var order = three_posts()
  there = Placement { butt: geometry.origin, top: geometry.origin }
  order.place(2, Placement { ..there, is_turned: true })
  order.place(2, there)
  expect order.timbers.map(timber => timber.place) == [none, there, none]
  order.take_all_out()
  expect order == three_posts()
}

test "a saved order that uses a number twice isn't loaded" {
  saved = json.encode(three_posts())
  expect json.try_decode<Order>(saved) == three_posts()
  expect json.try_decode<Order>(saved.replace(`"number":3`, `"number":1`)) is none
}

test "timbers can be added to an opened order that has the largest number there is" {
  saved = json.encode(three_posts()).replace(`"number":3`, `"number":9223372036854775807`)
  var order = json.try_decode<Order>(saved) else panic("any number is allowed")
  expect order.add(wide_post) == 3 and order.add(wide_post) == 4
}

test "a new timber gets a number of its own, whatever numbers a file has used" (used: Set<Int>) {
  var order = Order()
  for number in used { order.timbers.push(Timber { number, design: wide_post }) }
  expect not used.has(order.add(wide_post))
}

test "a smaller batch keeps the timbers that are placed, and a larger one gets new numbers" {
  var order = three_posts()
  _ = order.add(Design { ..wide_post, name: "Beam" })
  order.place(3, Placement { butt: geometry.origin, top: geometry.origin })
  longer = Design { ..wide_post, length: 3500 }
  order.revise(wide_post, longer, 2)
  expect order.batches()
      .map(batch => (batch.design.length, batch.timbers.map(timber => timber.number)))
    == [(3500, [1, 3]), (3000, [4])]
  order.revise(longer, longer, 3)
  expect order.timbers.map(timber => (timber.number, timber.place is none))
    == [(1, true), (3, false), (4, true), (5, true)]
}

type Kind = Int where 0 <= it <= 2
type Few = Int where 0 <= it <= 4

type Step =
  | order(Kind)
  | put(Few)
  | take_out(Few)
  | revise(before: Kind, after: Kind, quantity: Few)

fn design_of(kind: Kind) -> Design { Design { ..wide_post, width: 100 + kind } }

// The model is just how many of each design have been asked for.
test "however an order is changed, it holds what was asked for and keeps what was placed" (
  steps: List<Step>,
) {
  var order = three_posts(), asked = [0; 3]
  order.revise(wide_post, design_of(0), 3)
  asked[0] = 3
  for step in steps {
    earlier = copy order.timbers
    match step {
      :order(kind) => {
        _ = order.add(design_of(kind))
        asked[kind] += 1
      }
      :put(number) => order.place(number, Placement { butt: geometry.origin, top: geometry.origin })
      :take_out(number) => order.place(number, none)
      :revise(before, after, quantity) => {
        order.revise(design_of(before), design_of(after), quantity)
        asked[before] = 0
        asked[after] += quantity

        placed =
          earlier.filter(timber => timber.design == design_of(before) and timber.place is not none)
        kept =
          placed.first_items(quantity).map(timber => Timber { ..timber, design: design_of(after) })
        others = earlier.filter(timber => timber.design != design_of(before))
        expect (kept + others).all(timber => order.timbers.has(timber))
      }
    }

    for kind in 0..3 {
      batch = order.batches().filter(batch => batch.design == design_of(kind))
      expect batch.map(it => it.timbers.size) == [asked[kind]].filter(count => count > 0)
    }

    expect order.timbers.size == asked.sum()
  }
}
