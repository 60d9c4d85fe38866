// Where along the log each of a timber's faults lies, and how to say it to the carpenter.
import ./blank { Blank }
import ./faults { Fault }
import ./orders { Order }
import ./plans { Plan }
import ./rows { Row }
import ./tallies { Tally }
import ./trunk { Trunk }

pub type Whereabouts = at_butt | at_top | at_both_ends | inside(distance: Int) | no_one_place

pub data Finding { fault: Fault, whereabouts: Whereabouts }

// `counted` is the plan's tally, which is too much work to do again for each timber of a long list.
pub fn findings_of(plan: Plan, counted: Tally, number: Int) -> List<Finding> {
  verdict = counted.verdict_on(number)
    else return [Finding { fault: :not_placed, whereabouts: :no_one_place }]
  row = row_of_placed(counted, number)
  verdict.faults.map(fault => {
    whereabouts = match fault {
      :bark | :center | :sapwood => locate(plan, at => is_unfit_at(plan, row, fault, at))
      :neighbor(other) => {
        beside = row_of_placed(counted, other)
        locate(plan, at => is_crowded_at(plan, row.sawn, beside.sawn, at))
      }
      else => Whereabouts.no_one_place
    }

    Finding { fault, whereabouts }
  })
}

fn row_of_placed(counted: Tally, number: Int) -> read Row {
  (counted.blank_of(number) else panic("a timber that's placed has a blank")).row
}

const stations = 40

// A fault that neither end shows is put in the middle of the crosscuts that do show it.
fn locate(plan: Plan, shows_at: fn(Int) -> Bool) -> Whereabouts {
  length = plan.log.length
  match (shows_at(0), shows_at(length)) {
    (true, true) => :at_both_ends
    (true, false) => :at_butt
    (false, true) => :at_top
    (false, false) => {
      distances = List.filled_by(stations, station => length * station / stations)
      showing = distances.filter(distance => shows_at(distance))
      :inside(showing.get(showing.size / 2) else return :no_one_place)
    }
  }
}

// Whether a blank would have this fault in a log that was all like its crosscut at this distance.
fn is_unfit_at(plan: Plan, row: Row, fault: Fault, distance: Int) -> Bool {
  (section, length) = (plan.log.section_at(distance), plan.log.length)
  disk = Plan { ..plan, log: Trunk { length, butt: section, top: section }, order: Order() }
  faults.wood_faults(disk, Row { ..row, sawn: row.sawn.slice_at(distance, length) }).has(fault)
}

fn is_crowded_at(plan: Plan, sawn: Blank, other: Blank, distance: Int) -> Bool {
  length = plan.log.length
  not sawn.slice_at(distance, length).has_saw_room(other.slice_at(distance, length), plan.kerf)
}

pub fn Finding.sentence(self, plan: Plan) -> Text {
  place = @whereabouts.phrase()
  match @fault {
    :not_placed => "Not placed."
    :too_long => "Longer than the log, which is {plan.log.length.with_commas()} mm."
    :bark => "Runs out of the log{place}."
    :center => "Within {plan.center_margin} mm of the center{place}."
    :stray_center => "The center is outside the bark, and must be marked again."
    :sapwood => "Runs into sapwood{place}."
    :cracked(sound_length) => "Cracks leave only {sound_length.with_commas()} mm of it sound."
    :cannot_be_squared(needed, spare) => {
      "Needs {needed.with_commas()} mm for squaring its slanted ends, and has {spare.with_commas()} mm to spare."
    }
    :lacks(length) => "Lacks {length.with_commas()} mm of sound length in its blank."
    :too_steep(one_in) => "Slants across the log by more than 1 in {one_in}."
    :neighbor(number) if @whereabouts == :no_one_place => {
      "No straight cut passes between it and timber {number}."
    }
    :neighbor(number) => "No room for the saw beside timber {number}{place}."
  }
}

fn Whereabouts.phrase(self) -> Text {
  match self {
    :at_butt => " at the butt end"
    :at_top => " at the top end"
    :at_both_ends => " at both ends"
    :inside(distance) => " inside the log, about {distance.with_commas()} mm from the butt"
    :no_one_place => ""
  }
}
