// What the claims mean by the right price for a sheet. None of this is built, and it mustn't be
// merged with book.stet, which is proved against it.
part proofs/ledger

import time { Date, YearMonth }
import ../share/price { Price }
import ./history { Work, is_price_of, ladder_among, later_than, with_day }
import ./sheet { Line, Sheet }
import ./state { Directory }

// One worker's sheets in work-date order, and the models as they are now.
pub spec data Ledger { sheets: [(Date, Sheet)], directory: Directory }

pub spec fn Ledger.of(sheets: Map<Date, Sheet>, directory: Directory) -> Ledger {
  opaque

  claim result.is_in_order() and identical(result.directory, directory)
  claim every (date, saved) in result.sheets { identical(sheets.get(date), some(saved)) }
  claim every date, saved in sheets { result.sheets.has((date, saved)) }

  Ledger { sheets: sheets.keys().sorted().map(date => (date, sheets[date])), directory }
}

pub spec fn Ledger.is_in_order(self) -> Bool {
  every j in 0..@sheets.size {
    every i in 0..j { @sheets[i].0 < @sheets[j].0 }
  }
}

// Accepted work keeps its own ladder.
pub spec fn accepted_work(date: Date, saved: Sheet, model_id: Str) -> Work? {
  :accepted(acceptance) = saved.status else return none
  i = try saved.lines.find_where(line => line.model_id == model_id)
  Work { date, units: saved.lines[i].units, ladder: (try acceptance.prices.get(i)).ladder }
}

// Waiting work has the ladder of the next accepted day, or else today's. Returned work doesn't
// count.
pub spec fn work_on(
  date: Date,
  saved: Sheet,
  model_id: Str,
  accepted: [Work],
  directory: Directory,
) -> Work? {
  if saved.status is not :waiting { return accepted_work(date, saved, model_id) }
  i = try saved.lines.find_where(line => line.model_id == model_id)
  current = (try directory.models.row(model_id)).ladder
  Work { date, units: saved.lines[i].units, ladder: ladder_among(accepted, date, current) }
}

pub spec fn Ledger.accepted_on(self, model_id: Str) -> [Work] {
  @sheets.filter_map(((date, saved)) => accepted_work(date, saved, model_id))
}

pub spec fn Ledger.days_on(self, model_id: Str) -> [Work] {
  @days_given(@accepted_on(model_id), model_id)
}

spec fn Ledger.days_given(self, accepted: [Work], model_id: Str) -> [Work] {
  @sheets.filter_map(((date, saved)) => work_on(date, saved, model_id, accepted, @directory))
}

// A waiting sheet is priced among all the accepted ones, and the waiting ones before it.
pub spec fn Ledger.counted_for(self, date: Date) -> Ledger {
  Ledger { ..self, sheets: @sheets.filter(((other, saved)) => counts_for(date, other, saved)) }
}

spec fn counts_for(date: Date, other: Date, saved: Sheet) -> Bool {
  saved.status is :accepted(_) or (saved.status is :waiting and other < date)
}

// There's a price for each line, in order, for that line's units on the right ladder.
pub spec fn Ledger.are_prices_of(self, prices: [Price], date: Date, lines: [Line]) -> Bool {
  prices.size == lines.size and every i, line in lines {
    is_line_price(prices[i], date, line, @counted_for(date).days_on(line.model_id), @directory)
  }
}

pub spec fn is_line_price(
  price: Price,
  date: Date,
  line: Line,
  others: [Work],
  directory: Directory,
) -> Bool {
  opaque

  claim if result { price.units() == line.units }

  model = directory.models.row(line.model_id) else return false
  ladder = ladder_among(others, date, model.ladder)
  is_price_of(price, Work { date, units: line.units, ladder }, others)
}

// A quote counts every waiting sheet. So it's what a new sheet for that day would be paid, if no
// sheet for that day or a later one is waiting, and the rates and the other sheets stay as they
// are.
pub proof fn Ledger.a_quote_is_what_would_be_paid(
  self,
  quoted: Price,
  paid: Price,
  date: Date,
  line: Line,
) {
  require every (other, saved) in @sheets { other < date or saved.status is not :waiting }
  require is_line_price(quoted, date, line, @days_on(line.model_id), @directory)
  require is_line_price(paid, date, line, @counted_for(date).days_on(line.model_id), @directory)
  claim quoted.fen() == paid.fen()

  @accepted_days_count(date, line.model_id)
  @all_count_for(date, @accepted_on(line.model_id), line.model_id)
  history.same_amounts(quoted.corrections, paid.corrections)
}

// The harm to rule out is that new rates reach accepted work by way of a sheet that's still
// waiting. Whatever the models are changed to, no correction to an accepted day changes. Nor does
// the pay for units that climb the ladder ahead of accepted ones, since that would price the same
// steps again.
pub proof fn Ledger.new_rates_leave_accepted_work_alone(
  self,
  changed: Directory,
  was: Price,
  now: Price,
  date: Date,
  line: Line,
) {
  spec after = Ledger { ..self, directory: changed }

  require @is_in_order()
  require is_line_price(was, date, line, @counted_for(date).days_on(line.model_id), @directory)
  require is_line_price(now, date, line, after.counted_for(date).days_on(line.model_id), changed)

  claim now.corrections == was.corrections
  claim if @has_accepted_work_after(date, line.model_id) { now.fen() == was.fen() }

  (id, accepted) = (line.model_id, @accepted_on(line.model_id))
  @accepted_days_count(date, id)
  after.accepted_days_count(date, id)
  @later_days_are_accepted(date, accepted, id)
  after.later_days_are_accepted(date, accepted, id)
  if any day in accepted { day.date > date } { @ignores_rates(changed, date, accepted, id) }
  history.same_amounts(was.corrections, now.corrections)
}

spec fn Ledger.has_accepted_work_after(self, date: Date, model_id: Str) -> Bool {
  any (other, saved) in @sheets {
    other > date
      and saved.status is :accepted(acceptance)
      and acceptance.prices.size == saved.lines.size
      and saved.lines.any(line => line.model_id == model_id)
  }
}

// ## What's owed

pub spec data PaidDay { date: Date, units: Int, fen: Int }

// Only an accepted sheet is paid, and at the prices and in the month that were saved with it.
pub spec fn paid_day(date: Date, saved: Sheet, month: YearMonth) -> PaidDay? {
  Sheet { lines, status, .. } = saved
  :accepted(acceptance) = status else return none
  if (acceptance.paid_late_in else date.year_month()) != month { return none }
  PaidDay {
    date,
    units: lines.sum(line => line.units),
    fen: acceptance.prices.sum(price => price.fen()),
  }
}

pub spec fn Ledger.paid_in(self, month: YearMonth) -> [PaidDay] {
  @sheets.filter_map(((date, saved)) => paid_day(date, saved, month))
}

pub spec fn Ledger.fen_in(self, month: YearMonth) -> Int { @paid_in(month).sum(day => day.fen) }

// A negative sum is brought forward to the next month.
pub spec fn Ledger.brought_forward(self, month: YearMonth) -> Int {
  decreases month.year * 12 + month.month

  previous = month.plus_months(-1) else return 0
  min(@brought_forward(previous) + @fen_in(previous), 0)
}

pub spec fn Ledger.to_pay(self, month: YearMonth) -> Int {
  max(@brought_forward(month) + @fen_in(month), 0)
}

pub proof fn Ledger.a_sheet_is_paid_in_one_month(self, date: Date, saved: Sheet, month: YearMonth) {
  require @is_in_order(), @sheets.has((date, saved))
  claim @paid_in(month).count(day => day.date == date)
    == if saved.status is :accepted(acceptance) and acceptance.month(date) == month { 1 } else { 0 }
  decreases @sheets.size

  if @sheets[0].0 == date {
    @rest().pays_only_its_own_days(date, month)
  } else {
    @rest().a_sheet_is_paid_in_one_month(date, saved, month)
  }
}

// No money is made or lost by bringing it forward. With a month after the last that pays anything,
// this covers all of the worker's accepted sheets.
pub proof fn Ledger.pay_is_paid_or_brought_forward(self, month: YearMonth) {
  claim @to_pay_before(month) + @brought_forward(month) == @earned_before(month)
  claim @to_pay(month) >= 0 and @brought_forward(month) <= 0
  decreases month.year * 12 + month.month

  if month.plus_months(-1) is some(previous) {
    @pay_is_paid_or_brought_forward(previous)
    @one_more_month(previous, month)
  }
}

spec fn Ledger.to_pay_before(self, month: YearMonth) -> Int {
  decreases month.year * 12 + month.month

  previous = month.plus_months(-1) else return 0
  @to_pay_before(previous) + @to_pay(previous)
}

spec fn Ledger.earned_before(self, month: YearMonth) -> Int {
  @sheets.sum(((date, saved)) => match saved.status {
    :accepted(it) if it.month(date) < month => it.prices.sum(price => price.fen())
    else => 0
  })
}
