// The first 10 units pay ¥30, the next 20 pay ¥24, and the rest pay ¥18.50.
pub fn usual_ladder() -> Ladder { ladder_of([(10, 30), (20, 24)], 18.50) }

pub fn ladder_of(
  steps: [(Units, Rate)],
  standard_rate: Rate,
  break_days: BreakDays = 30,
) -> Ladder {
  Ladder { steps: steps.map(((units, rate)) => Step { units, rate }), standard_rate, break_days }
}

test "each step has to pay less than the one before it" {
  (high, low) = (Step { units: 5, rate: 30 }, Step { units: 5, rate: 20 })
  expect steps_down([high, low], 19.99)
  expect not steps_down([high, low], 20)
  expect not steps_down([low, high], 10)
  expect not steps_down([high, high], 10)
}
