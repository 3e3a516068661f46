// Which counts and ladders an amendment is priced by.
import time { YearMonth }
import ../share/ladder { Built, Ladder, Yuan, ladder_of }
import ../share/priced_work { PricedWork }
import ./helpers/dates { in_2027, march }
import ./months
import ./sheet { Acceptance, Amendment, Decided, Line, Recount }
import ./state { Model }

// One worker's days on K1, whose first ten units pay ¥30 and the rest ¥20 until it's raised.
data Bench { sheets: Map<Date, Sheet> = Map(), ladder: Ladder = ladder_of([(10, 30)], 20) }

fn Bench.raise(edit self) { @ladder = ladder_of([(10, 300)], 200) }

fn Bench.state(self) -> State {
  var db = State {}
  db.models.put("k1", Model { name: "K1", ladder: @ladder })
  db
}

fn Bench.book(self) -> Book { Book(@state().directory(), @sheets) }

fn Bench.estimate(self, day: Int) -> Yuan { @book().waiting_prices(march(day)).sum(it => it.pay()) }

fn Bench.month(self, month: YearMonth, first_open: YearMonth?) -> List<PricedWork> {
  months.work_in(@book(), @state().directory(), month, first_open)
}

// Hands in a sheet, or amends the one that's there.
fn Bench.write(edit self, day: Int, units: Built) {
  if edit @sheets.get(march(day)) is some(saved) {
    line = Recount { model_id: "k1", was: saved.standing("k1"), units }
    saved.waiting_amendment = Amendment {
      lines: [line],
      reason: "A slip.",
      by: "ann",
      at: march(day).start_of_day(),
    }
  } else {
    @sheets[march(day)] = Sheet { lines: [Line { model_id: "k1", units }] }
  }
}

fn Bench.accept(edit self, day: Int, units: Built) {
  @write(day, units)
  acceptance = Acceptance {
    prices: @book().waiting_prices(march(day)),
    by: "sue",
    at: march(day).start_of_day(),
  }

  edit saved = @sheets[march(day)]
  if saved.waiting_amendment.take() is some(amendment) {
    saved.amendments.push(Decided { amendment, outcome: :accepted(acceptance) })
  } else {
    saved.status = :accepted(acceptance)
  }
}

test "a waiting amendment counts for later days, and not for earlier ones" {
  var bench = Bench {}
  bench.accept(2, 10)
  bench.write(2, 4)
  bench.write(1, 3)
  bench.write(3, 5)
  expect bench.estimate(1) == 60    // 3 × 30, less 3 × 10 from the ten that were accepted
  expect bench.estimate(2) == -150  // 4 × 30, less 7 × 30 and 3 × 20
  expect bench.estimate(3) == 130
  expect bench.book().history("k1").units_built() == 12
}

test "a day keeps its ladder, even once it has been emptied" {
  var bench = Bench {}
  bench.accept(2, 10)
  bench.raise()
  bench.accept(2, 0)
  expect bench.book().history("k1").days_worked() == 0
  bench.write(2, 11)
  expect bench.estimate(2) == 320
}

test "an emptied day gives its ladder to a late one only until the amendment is accepted" {
  var bench = Bench {}
  bench.accept(2, 10)
  bench.raise()
  bench.write(1, 1)
  bench.write(2, 0)
  expect bench.estimate(1) == 20
  _ = bench.sheets.swap_remove(march(1))
  bench.accept(2, 0)
  bench.write(1, 1)
  expect bench.estimate(1) == 300
}

test "a month lists each amendment after its sheet, with the differences that it makes" {
  var bench = Bench {}
  for units in [10, 0, 3] { bench.accept(2, units) }
  bench.write(2, 5)
  month = in_2027(3)
  rows = bench.month(month, none)
  expect rows.map(it => (it.days, it.units, it.pay))
    == [(1, 10, 300), (-1, -10, -300), (1, 3, 90), (0, 2, 60)]
  expect months.pay_by_month(bench.book())[month] == 90

  // Once March is closed, the one that's waiting moves on.
  april = month.plus_months(1) else never
  expect bench.month(month, april) == rows[..3]
  expect bench.month(april, april) == rows[3..]
}
