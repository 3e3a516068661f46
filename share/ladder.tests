// The first 10 units pay ¥30, the next 20 pay ¥24, and the rest pay ¥18.50, so that sums have fen.
pub fn usual_ladder() -> Ladder { ladder_of([(10, 30), (20, 24)], 18.50) }

// The same steps pay ¥30, ¥25 and ¥20, so that a long case is easy to work out by hand.
pub fn round_ladder() -> Ladder { ladder_of([(10, 30), (20, 25)], 20) }

pub fn ladder_of(
  steps: [(Units, Rate)],
  standard_rate: Rate,
  break_days: BreakDays = 30,
) -> Ladder {
  Ladder { steps: steps.map(((units, rate)) => Step { units, rate }), standard_rate, break_days }
}

test "each step has to pay less than the one before it" {
  (high, low) = (Step { units: 5, rate: 30 }, Step { units: 5, rate: 20 })
  expect steps_down([high, low], 19.99)
  expect not steps_down([high, low], 20)
  expect not steps_down([low, high], 10)
  expect not steps_down([high, high], 10)
}

fn runs(practice: Practice, units: Units) -> List<(Int, Yuan)> {
  usual_ladder().split(practice, units).map(part => (part.units, part.rate))
}

test "a run that crosses a step is split at the exact unit" {
  expect runs(0, 10) == [(10, 30)]
  expect runs(0, 11) == [(10, 30), (1, 24)]
  expect runs(9, 2) == [(1, 30), (1, 24)]
  expect runs(10, 20) == [(20, 24)]
  expect runs(7, 40) == [(3, 30), (20, 24), (17, 18.50)]
  expect runs(5_000, 3) == [(3, 18.50)]
}

test "a break goes back to the start of the step before" {
  ladder = usual_ladder()
  expect ladder.step_back(each(0, 9, 10, 29)) == 0
  expect ladder.step_back(each(30, 5_000)) == 10
}
