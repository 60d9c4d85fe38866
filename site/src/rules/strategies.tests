// Carries the pattern of the tries on to any number, for the generated tests.
pub fn numbered(number: Int) -> Strategy {
  round = number / 4
  Strategy {
    seed: number,
    goal: [Goal.center, :bark, :side, :side][number % 4],
    lean: if number % 3 == 2 { :straight } else { :with_grain },
    disorder: round,
    second_best: if (number + round) % 2 == 0 { :better_grain } else { :spare_length },
  }
}

test "the tries are four rounds of four, each in more disorder than the last" {
  expect tries == List.filled_by(16, number => numbered(number))
}
