// The tries that "Place the missing" makes. No one way suits every log, so they mix several.
import random
import ./geometry { Point }
import ./spots { Habit, Pull }
import ./timbers { Timber }
import ./trunk { Trunk }

// Where the timbers gather. The side is drawn at random, once for the whole try.
pub type Goal = center | bark | side

// With the grain is best, but if the center wanders, more may fit straight down the log.
pub type Lean = with_grain | straight

// What a timber takes if it could join a blank, but none that gives it its grain: any new wood, new
// wood only if that gives the grain, or the spare length all the same.
pub type SecondBest = new_wood | better_grain | spare_length

// With no `disorder`, the thickest timber is placed first. With a disorder of 3, a timber may go
// before one that has up to four times its section. The seed makes a try the same every time.
pub data Strategy { seed: Int, goal: Goal, lean: Lean, disorder: Int, second_best: SecondBest }

// The orderly tries come first, since the search stops at a perfect layout and keeps the earlier of
// two that are as good.
pub const tries: List<Strategy> = [
  Strategy { seed: 0, goal: :center, lean: :with_grain, disorder: 0, second_best: :better_grain },
  Strategy { seed: 1, goal: :bark, lean: :with_grain, disorder: 0, second_best: :spare_length },
  Strategy { seed: 2, goal: :side, lean: :straight, disorder: 0, second_best: :better_grain },
  Strategy { seed: 3, goal: :side, lean: :with_grain, disorder: 0, second_best: :spare_length },
  Strategy { seed: 4, goal: :center, lean: :with_grain, disorder: 1, second_best: :spare_length },
  Strategy { seed: 5, goal: :bark, lean: :straight, disorder: 1, second_best: :better_grain },
  Strategy { seed: 6, goal: :side, lean: :with_grain, disorder: 1, second_best: :spare_length },
  Strategy { seed: 7, goal: :side, lean: :with_grain, disorder: 1, second_best: :better_grain },
  Strategy { seed: 8, goal: :center, lean: :straight, disorder: 2, second_best: :better_grain },
  Strategy { seed: 9, goal: :bark, lean: :with_grain, disorder: 2, second_best: :spare_length },
  Strategy { seed: 10, goal: :side, lean: :with_grain, disorder: 2, second_best: :better_grain },
  Strategy { seed: 11, goal: :side, lean: :straight, disorder: 2, second_best: :spare_length },
  Strategy { seed: 12, goal: :center, lean: :with_grain, disorder: 3, second_best: :spare_length },
  Strategy { seed: 13, goal: :bark, lean: :with_grain, disorder: 3, second_best: :better_grain },
  Strategy { seed: 14, goal: :side, lean: :straight, disorder: 3, second_best: :spare_length },
  Strategy { seed: 15, goal: :side, lean: :with_grain, disorder: 3, second_best: :better_grain },
]

// The step from a timber's middle on the top end to its middle on the butt.
pub fn Lean.step_in(self, log: Trunk) -> Point {
  match self {
    :with_grain => log.butt.center.minus(log.top.center)
    :straight => geometry.origin
  }
}

pub fn Strategy.habit(self, log: Trunk, edit rng: random.Rng) -> Habit {
  pull: Pull = match @goal {
    :center => :inward
    :bark => :outward
    :side => :toward(Point { x: rng.between(-100, 100), y: rng.between(-100, 100) })
  }

  Habit { pull, lean: @lean.step_in(log) }
}

// The order in which to place these timbers.
pub fn Strategy.in_turn(self, waiting: [Timber], edit rng: random.Rng) -> List<Timber> {
  var weighed = waiting.map(timber => {
    section = F64(timber.design.width * timber.design.thickness)
    Weighed { timber, bulk: section * (1.0 + rng.float() * F64(@disorder)) }
  })

  weighed.sort_with((a, b) => a.goes_before(b))
  weighed.map(it => it.timber)
}

data Weighed { timber: Timber, bulk: F64 }

// Of two that are as thick, the longer goes first, and the shorter may fit after it.
fn Weighed.goes_before(self, other: Weighed) -> Bool {
  @bulk > other.bulk or (@bulk == other.bulk and @timber.design.length > other.timber.design.length)
}
