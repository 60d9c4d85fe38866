// Where along the log each of a timber's faults lies, and how to say it to the carpenter.
import ./checks { Fault }
import ./plans { Plan }
import ./timbers { Timber }

pub type Whereabouts = at_butt | at_top | at_both_ends | inside(distance: Int) | no_one_place

pub data Finding { fault: Fault, whereabouts: Whereabouts }

pub fn findings(plan: Plan, timber: Timber) -> List<Finding> {
  checks.faults(plan, timber)
    .map(fault => Finding { fault, whereabouts: locate(plan, timber.number, fault) })
}

const stations = 40

// A fault that neither end shows is put in the middle of the crosscuts that do show it.
fn locate(plan: Plan, number: Int, fault: Fault) -> Whereabouts {
  if fault is not (:bark | :center | :sapwood | :neighbor(_)) { return :no_one_place }
  length = plan.log.length
  match (shows_at(plan, number, fault, 0), shows_at(plan, number, fault, length)) {
    (true, true) => :at_both_ends
    (true, false) => :at_butt
    (false, true) => :at_top
    (false, false) => {
      distances = List.filled_by(stations, station => length * station / stations)
      showing = distances.filter(distance => shows_at(plan, number, fault, distance))
      :inside(showing.get(showing.size / 2) else return :no_one_place)
    }
  }
}

fn shows_at(plan: Plan, number: Int, fault: Fault, distance: Int) -> Bool {
  slice = plan.slice_at(distance)
  slice.order.find(number) is some(timber) and checks.faults(slice, timber).has(fault)
}

pub fn Finding.sentence(self, plan: Plan) -> Text {
  place = @whereabouts.phrase()
  match @fault {
    :not_placed => "Not placed."
    :too_long => "Longer than the log, which is {plan.log.length.with_commas()} mm."
    :bark => "Runs out of the log{place}."
    :center => "Within {plan.center_margin} mm of the center{place}."
    :stray_center => "The center is outside the bark, and must be marked again."
    :sapwood => "Runs into sapwood{place}."
    :cracked(sound_length) => "Cracks leave only {sound_length.with_commas()} mm of it sound."
    :cannot_be_squared(needed, spare) => {
      "Needs {needed.with_commas()} mm for squaring its slanted ends, and has {spare.with_commas()} mm to spare."
    }
    :lacks(length) => "Lacks {length.with_commas()} mm of sound length in its blank."
    :too_steep(one_in) => "Slants across the log by more than 1 in {one_in}."
    :neighbor(number) if @whereabouts == :no_one_place => {
      "No straight cut passes between it and timber {number}."
    }
    :neighbor(number) => "No room for the saw beside timber {number}{place}."
  }
}

fn Whereabouts.phrase(self) -> Text {
  match self {
    :at_butt => " at the butt end"
    :at_top => " at the top end"
    :at_both_ends => " at both ends"
    :inside(distance) => " inside the log, about {distance.with_commas()} mm from the butt"
    :no_one_place => ""
  }
}

pub fn sentences(plan: Plan, timber: Timber) -> List<Text> {
  findings(plan, timber).map(finding => finding.sentence(plan))
}

pub fn lock_sentence(group: [Int]) -> Text {
  require group.size >= 2

  last = group.size - 1
  others = group[..last].map(number => "{number}").join(", ")
  "Timbers {others} and {group[last]} are locked: no through cut parts them."
}
