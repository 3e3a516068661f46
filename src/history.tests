import ../share/ladder { ladder_of, usual_ladder }

// Day 1 is 1 March 2027.
fn day(number: Int) -> Date {
  Date { year: 2027, month: 2, day: 28 }.plus_days(number) else never
}

fn build(
  edit history: History,
  number: Int,
  units: Units,
  ladder: Ladder = usual_ladder(),
) -> Price {
  history.add(Work { date: day(number), units, ladder })
}

test "each day goes on from the one before" {
  var history = History()
  expect build(edit history, 1, 8).pay() == 240
  second = build(edit history, 2, 25)
  expect second.pay() == 595.50  // 2 × 30 + 20 × 24 + 3 × 18.50
  expect second.extra() == 133 and second.days_away is none
}

test "a break of 30 days moves a worker back, and one of 29 doesn't" {
  var history = History()
  _ = build(edit history, 1, 100)
  expect build(edit history, 30, 1).pay() == 18.50
  after_break = build(edit history, 60, 21)
  expect after_break.pay() == 498.50 and after_break.days_away == 30  // 20 × 24 + 18.50
}

test "a break of years is still one step" {
  var history = History()
  _ = build(edit history, 1, 100)
  expect build(edit history, 5_000, 1).pay() == 24
}

test "a late day takes the first units, and carries what that does to later days" {
  var history = History()
  _ = build(edit history, 2, 12)
  _ = build(edit history, 3, 5)
  late = build(edit history, 1, 4)
  expect late.parts == [Part { step: 0, units: 4, rate: 30 }]
  expect late.corrections == [Correction { date: day(2), amount: -24 }]
  expect late.pay() == 96
}

test "each later day whose pay changes has its own correction, and no other day has" {
  var history = History()
  for (number, units) in [(2, 9), (3, 10), (4, 10), (5, 10)] {
    _ = build(edit history, number, units)
  }

  // They ended on units 9, 19, 29 and 39, and now end on 12, 22, 32 and 42.
  expect build(edit history, 1, 3).corrections == [
    Correction { date: day(2), amount: -12 },
    Correction { date: day(3), amount: -6 },
    Correction { date: day(4), amount: -11 },
    Correction { date: day(5), amount: -5.50 },
  ]
  expect build(edit history, 0, 1).corrections.map(it => it.date) == [day(2), day(4)]
}

test "a late day's corrections use the rates that the later days were accepted at" {
  var history = History()
  _ = build(edit history, 2, 12)
  late = build(edit history, 1, 4, ladder_of([(10, 90)], 50))
  expect late.corrections == [Correction { date: day(2), amount: -24 }]
}

test "a late day can show that a break never happened" {
  var history = History()
  _ = build(edit history, 1, 100)
  _ = build(edit history, 41, 20)
  expect build(edit history, 21, 1).pay() == -91.50  // 18.50 − 20 × (24 − 18.50)
}

test "a recount pays the day's own difference, and corrects later days" {
  var history = History()
  _ = build(edit history, 1, 120)
  _ = build(edit history, 2, 10)
  price = history.recount(day(1), 12, usual_ladder())
  expect pay_of(price.replaced) == 2_445 and pay_of(price.parts) == 348
  expect price.corrections == [Correction { date: day(2), amount: 55 }]
  expect price.pay() == -2_042 and price.extra() == -44  // 8 fewer units on the second step
  expect history.recount(day(1), 12, usual_ladder()).pay() == 0
}

test "a recount takes off what the day earns now, and not what it was first paid" {
  var history = History()
  _ = build(edit history, 2, 10)
  _ = build(edit history, 1, 10)
  expect history.recount(day(2), 0, usual_ladder()).pay() == -240
}

test "a recount to 0 can uncover a break" {
  var history = History()
  for (number, units) in [(1, 100), (21, 1), (41, 20)] { _ = build(edit history, number, units) }
  expect history.recount(day(21), 0, usual_ladder()).pay() == 91.50 and history.days_worked() == 2
}

// ## Against a plain model

type DayNumber = Int where 1 <= it <= 40
type FewUnits = Int where 1 <= it <= 9
data Drawn { number: DayNumber, units: FewUnits, has_new_rates: Bool }

fn Drawn.ladder(self) -> Ladder {
  if @has_new_rates {
    ladder_of([(2, 50), (9, 7.25)], 7, 4)
  } else {
    ladder_of([(5, 30), (3, 24), (6, 20)], 18.50, 6)
  }
}

// Lists the step of every unit that has a learning rate, and pays one unit at a time.
fn unit_by_unit(days: [Drawn]) -> Yuan {
  var total: Yuan = 0, built = 0, last: Int? = none
  for drawn in days.sorted_by(it => it.number) {
    ladder = drawn.ladder()
    var steps = List<Int>()
    for step, learning in ladder.steps { steps.grow_by(learning.units, step) }
    if last is some(before) and drawn.number - before >= ladder.break_days {
      step = steps.get(built) else ladder.steps.size
      built = steps.find(step - 1) else 0
    }

    for _ in 0..drawn.units {
      total += if steps.get(built) is some(step) {
        ladder.steps[step].rate
      } else {
        ladder.standard_rate
      }

      built += 1
    }

    last = drawn.number
  }

  total
}

test "days that come in any order pay what a count of each unit does" (days: List<Drawn>) {
  var history = History(), total: Yuan = 0
  for drawn in days {
    total += build(edit history, drawn.number, drawn.units, drawn.ladder()).pay()
  }

  expect total == unit_by_unit(days)
}

test "days that are recounted or emptied pay what a count of each unit does" (
  recounts: List<(Drawn, Bool)>,
) {
  var history = History(), total: Yuan = 0, standing = List<Drawn>()
  for (drawn, is_emptied) in recounts {
    units = if is_emptied { 0 } else { drawn.units }
    total += history.recount(day(drawn.number), units, drawn.ladder()).pay()
    standing.retain(it => it.number != drawn.number)
    if not is_emptied { standing.push(drawn) }
    expect total == unit_by_unit(standing)
  }
}
