fn month_of(number: Int) -> YearMonth {
  YearMonth { year: 2026, month: 10 }.plus_months(number) else never
}

test "a shortfall waits through empty months, and is taken from pay until it's covered" {
  var pay = Map<YearMonth, Yuan>()
  for (number, amount) in [(5, 70), (1, -80), (0, 500), (4, 30), (6, -1), (7, 1)] {
    pay[month_of(number)] = Yuan.units(amount * 100)
  }

  balances = List.filled_by(9, number => Balance(pay, month_of(number)))
  expect balances.map(it => it.brought_forward) == [0, 0, -80, -80, -80, -50, 0, -1, 0]
  expect balances.map(it => it.to_pay) == [500, 0, 0, 0, 0, 20, 0, 0, 0]
}

test "someone who has never been paid has nothing brought forward" {
  expect Balance(Map(), month_of(0)) == Balance { brought_forward: 0, to_pay: 0 }
}
