import random
import ./checks
import ./geometry { Point }
import ./samples { at, post, put, round_log, short_board }
import ./timbers { Design, Timber }
import ./trunk

pub fn sentences(plan: Plan, timber: Timber) -> List<Text> {
  findings_of(plan, tallies.tally(plan), timber.number).map(finding => finding.sentence(plan))
}

fn said_of(take plan: Plan, design: Design, butt: Point, top: Point) -> List<Text> {
  timber = put(edit plan, design, butt, top: top)
  sentences(plan, timber)
}

test "a fault is put at the end that has it" {
  expect said_of(round_log(), post, at(200, 0), at(200, 0))
    == ["Runs out of the log at the top end."]
  expect said_of(round_log(), post, at(250, 0), at(180, 0))
    == ["Runs out of the log at the butt end."]
  expect said_of(round_log(), post, at(250, 0), at(250, 0)) == ["Runs out of the log at both ends."]
}

// The board climbs from -40 to 120, so it's level with the center a quarter of the way along.
test "a fault that neither end shows is found inside the log" {
  clear_board = Design { ..short_board, avoids_center: true }
  expect said_of(round_log(), clear_board, at(0, -40), at(0, 120))
    == ["Within 15 mm of the center inside the log, about 1,000 mm from the butt."]
}

test "timbers that never meet may still leave no straight cut" {
  var plan = round_log()
  small = Design { ..post, width: 20, thickness: 20 }
  put(edit plan, small, at(0, 0))
  expect said_of(plan, small, at(90, 0), at(0, 90))
    == ["No straight cut passes between it and timber 1."]
  expect said_of(plan, small, at(90, 0), at(29, 0))
    == ["No room for the saw beside timber 1 at the top end."]
}

test "every other fault has its sentence" {
  var plan = round_log()
  expect said_of(plan, Design { ..post, length: 4001 }, at(0, 0), at(0, 0))
    == ["Longer than the log, which is 4,000 mm."]
  expect said_of(plan, Design { ..post, avoids_sapwood: true }, at(170, 0), at(170, 0))
    == ["Runs into sapwood at the top end."]
  expect said_of(plan, post, at(-110, 0), at(110, 0))
    == ["Slants across the log by more than 1 in 20."]
  expect said_of(samples.wide_log(), Design { ..short_board, width: 478 }, at(-95, 0), at(95, 0))
    == ["Slants across the log by more than 1 in 22."]
  plan.log.top.cracks = [trunk.Crack { from: at(0, 0), to: at(0, 90), depth: 1500 }]
  expect said_of(plan, post, at(0, 0), at(0, 0)) == ["Cracks leave only 2,500 mm of it sound."]
}

test "a timber that shares a blank says what it lacks, or where the whole blank is at fault" {
  var plan = samples.three_arms()
  samples.join(edit plan, Design { ..post, width: 20, thickness: 20, length: 1500 }, 1)
  expect sentences(plan, plan.order.timbers[3]) == ["Lacks 1,112 mm of sound length in its blank."]
  plan.order.move_blank(1, timbers.placement(at(200, 0), at(300, 0), false))
  expect sentences(plan, plan.order.timbers[3]) == ["Runs out of the log at the top end."]
}

// The slow way to say where a fault lies is to check a whole slice of the plan at each crosscut.
fn plain_findings(plan: Plan, slices: [Plan], timber: Timber) -> List<Finding> {
  checks.faults_of(plan, timber).map(fault => {
    if fault is not (:bark | :center | :sapwood | :neighbor(_)) {
      return Finding { fault, whereabouts: :no_one_place }
    }

    shows = slices.map(slice => {
      slice.order.find(timber.number) is some(thin) and checks.faults_of(slice, thin).has(fault)
    })

    showing = List.filled_by(40, index => index).filter(index => shows[index])
    whereabouts: Whereabouts = match (shows[0], shows[40]) {
      (true, true) => :at_both_ends
      (true, false) => :at_butt
      (false, true) => :at_top
      _ if showing.is_empty() => :no_one_place
      else => :inside(100 * showing[showing.size / 2])
    }

    Finding { fault, whereabouts }
  })
}

// Blanks slant far enough to pass one another and the center, in a log whose ends are unlike.
test "each timber's faults are put where slices of the whole plan show them" (seed: Int) {
  var plan = samples.jumble(seed), rng = random.new(seed)
  plan.log.butt = trunk.oval_section(rng.between(400, 800), rng.between(400, 800), 60)
  plan.log.top.center = at(rng.between(-150, 150), rng.between(-150, 150))
  for row in samples.rows_in(plan) {
    place = plan.order.timbers[row[0] - 1].place else panic("it's in a row")
    drift = at(rng.between(-250, 250), rng.between(-250, 250))
    plan.order.move_blank(row[0], place.moved(:top, drift, is_other_pinned: true))
  }

  slices = List.filled_by(41, index => samples.slice_of(plan, 100 * index))
  counted = tallies.tally(plan)
  for timber in plan.order.timbers {
    expect findings_of(plan, counted, timber.number) == plain_findings(plan, slices, timber)
  }
}
