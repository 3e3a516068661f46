// What the claims mean by the right price for a sheet or an amendment. None of this is built, and
// it mustn't be merged with book.stet, which is proved against it.
part proofs/ledger

import time { Date, YearMonth }
import ../share/ladder { Ladder }
import ../share/price { Price }
import ./history {
  Work, is_price_of, is_recount_of, ladder_among, later_than, listed, with_day, with_recount,
  work_of,
}
import ./sheet { Counted, Decided, Line, Recount, Sheet }
import ./state { Directory }

// One worker's sheets in work-date order, and the models as they are now.
pub spec data Ledger { sheets: [(Date, Sheet)], directory: Directory }

pub spec fn Ledger.of(sheets: Map<Date, Sheet>, directory: Directory) -> Ledger {
  opaque

  claim result.is_in_order() and identical(result.directory, directory)
  claim every (date, saved) in result.sheets { identical(sheets.get(date), some(saved)) }
  claim every date, saved in sheets { result.sheets.has((date, saved)) }

  Ledger { sheets: sheets.keys().sorted().map(date => (date, sheets[date])), directory }
}

pub spec fn Ledger.is_in_order(self) -> Bool {
  every j in 0..@sheets.size {
    every i in 0..j { @sheets[i].0 < @sheets[j].0 }
  }
}

// A model's count and ladder are from the last accepted amendment that has it, or else the sheet.
pub spec fn accepted_count(saved: Sheet, model_id: Str) -> Counted? {
  count_after(saved, saved.amendments, model_id)
}

pub spec fn count_after(saved: Sheet, amendments: [Decided], model_id: Str) -> Counted? {
  :accepted(acceptance) = saved.status else return none
  if amendments.filter_map(it => amended_count(it, model_id)).last() is some(last) { return last }
  i = try saved.lines.find_where(line => line.model_id == model_id)
  Counted { units: saved.lines[i].units, ladder: (try acceptance.prices.get(i)).ladder }
}

spec fn amended_count(decided: Decided, model_id: Str) -> Counted? {
  :accepted(acceptance) = decided.outcome else return none
  i = try decided.amendment.lines.find_where(line => line.model_id == model_id)
  Counted { units: decided.amendment.lines[i].units, ladder: (try acceptance.prices.get(i)).ladder }
}

// Accepted work keeps its own ladder.
pub spec fn accepted_work(date: Date, saved: Sheet, model_id: Str) -> Work? {
  counted = try accepted_count(saved, model_id)
  work_of(date, counted.units, counted.ladder)
}

// The counts that are waiting. Whatever has been returned doesn't count.
pub spec fn asked_for(saved: Sheet) -> [Recount] {
  if saved.status is :waiting {
    return saved.lines.map(line => Recount { model_id: line.model_id, was: 0, units: line.units })
  }

  if saved.status is :accepted(_) and saved.waiting_amendment is some(it) { it.lines } else { [] }
}

pub spec fn is_waiting(saved: Sheet) -> Bool {
  saved.status is :waiting or (saved.status is :accepted(_) and saved.waiting_amendment is not none)
}

// A model that has ever been accepted on the day keeps its ladder. Any other has that of the next
// accepted day, or else today's.
pub spec fn ladder_on(
  date: Date,
  saved: Sheet,
  model_id: Str,
  accepted: [Work],
  directory: Directory,
) -> Ladder? {
  if accepted_count(saved, model_id) is some(counted) { return counted.ladder }
  ladder_among(accepted, date, (try directory.models.row(model_id)).ladder)
}

// The day's work, if whatever is waiting is accepted.
pub spec fn work_on(
  date: Date,
  saved: Sheet,
  model_id: Str,
  accepted: [Work],
  directory: Directory,
) -> Work? {
  i = asked_for(saved).find_where(line => line.model_id == model_id)
    else return accepted_work(date, saved, model_id)
  work_of(
    date,
    asked_for(saved)[i].units,
    try ladder_on(date, saved, model_id, accepted, directory),
  )
}

pub spec fn Ledger.accepted_on(self, model_id: Str) -> [Work] {
  @sheets.filter_map(((date, saved)) => accepted_work(date, saved, model_id))
}

pub spec fn Ledger.days_on(self, model_id: Str) -> [Work] {
  @days_given(none, @accepted_on(model_id), model_id)
}

// What's waiting is priced among all the accepted work, and whatever is waiting before it.
pub spec fn Ledger.days_for(self, date: Date, model_id: Str) -> [Work] {
  @days_given(date, @accepted_on(model_id), model_id)
}

spec fn Ledger.days_given(self, until: Date?, accepted: [Work], model_id: Str) -> [Work] {
  @sheets.filter_map(((date, saved)) => if until is some(end) and date >= end {
    accepted_work(date, saved, model_id)
  } else {
    work_on(date, saved, model_id, accepted, @directory)
  })
}

// There's a price for each waiting line, in order, for that line's units on the right ladder.
pub spec fn Ledger.are_prices_of(self, prices: [Price], date: Date, saved: Sheet) -> Bool {
  prices.size == asked_for(saved).size and every i, line in asked_for(saved) {
    is_line_price(prices[i], date, saved, line, @days_for(date, line.model_id), @directory)
  }
}

pub spec fn is_line_price(
  price: Price,
  date: Date,
  saved: Sheet,
  line: Recount,
  days: [Work],
  directory: Directory,
) -> Bool {
  opaque

  claim if result { price.units() == line.units }

  ladder = ladder_on(date, saved, line.model_id, days, directory) else return false
  is_recount_of(price, date, line.units, ladder, days)
}

// A quote counts all that's waiting. So it's what a new sheet for that day would be paid, if
// nothing for that day or a later one is waiting, and the rates and the other sheets stay as they
// are.
pub proof fn Ledger.a_quote_is_what_would_be_paid(
  self,
  quoted: Price,
  paid: Price,
  date: Date,
  saved: Sheet,
  line: Line,
) {
  spec days = @days_on(line.model_id)
  spec asked = Recount { model_id: line.model_id, was: 0, units: line.units }

  require every (other, it) in @sheets { other < date or not is_waiting(it) }
  require saved.status is :waiting, every day in days { day.date != date }
  require @directory.models.row(line.model_id) is some(model)
    and is_price_of(
      quoted,
      Work { date, units: line.units, ladder: ladder_among(days, date, model.ladder) },
      days,
    )
  require is_line_price(paid, date, saved, asked, @days_for(date, line.model_id), @directory)

  claim quoted.fen() == paid.fen()

  @all_count_for(date, @accepted_on(line.model_id), line.model_id)
  current = (@directory.models.row(line.model_id) else never).ladder
  work = Work { date, units: line.units, ladder: ladder_among(days, date, current) }
  history.same_on_a_free_day(quoted, paid, work, days)
}

// The harm to rule out is that new rates reach accepted work by way of a sheet or an amendment
// that's still waiting. Whatever the models are changed to, no correction to an accepted day
// changes. Nor does the pay for recounting a day's accepted work, or for units that climb the
// ladder ahead of accepted ones, since that would price the same steps again.
pub proof fn Ledger.new_rates_leave_accepted_work_alone(
  self,
  changed: Directory,
  was: Price,
  now: Price,
  date: Date,
  saved: Sheet,
  line: Recount,
) {
  spec after = Ledger { ..self, directory: changed }
  spec id = line.model_id
  spec is_recounted = @sheets.has((date, saved)) and accepted_work(date, saved, id) is not none

  require @is_in_order(), @directory.models.row(id) is not none, changed.models.row(id) is not none
  require is_line_price(was, date, saved, line, @days_for(date, id), @directory)
  require is_line_price(now, date, saved, line, after.days_for(date, id), changed)

  claim now.corrections == was.corrections
  claim if is_recounted or @has_accepted_work_after(date, id) { now.fen() == was.fen() }
  claim if accepted_count(saved, id) is some(counted) { now.ladder == counted.ladder }

  accepted = @accepted_on(id)
  @later_days_are_accepted(date, accepted, id)
  after.later_days_are_accepted(date, accepted, id)
  if any day in accepted { day.date >= date } { @ignores_rates(changed, date, accepted, id) }
  history.same_amounts(was.corrections, now.corrections)
}

spec fn Ledger.has_accepted_work_after(self, date: Date, model_id: Str) -> Bool {
  any (other, saved) in @sheets {
    other > date and accepted_work(other, saved, model_id) is not none
  }
}

// ## What's owed

pub spec data PaidDay { date: Date, is_amendment: Bool, days: Int, units: Int, fen: Int }

// Only an accepted sheet is paid, and at the prices and in the month that were saved with it.
pub spec fn paid_day(date: Date, saved: Sheet, month: YearMonth) -> PaidDay? {
  Sheet { lines, status, .. } = saved
  :accepted(acceptance) = status else return none
  if (acceptance.paid_late_in else date.year_month()) != month { return none }
  PaidDay {
    date,
    is_amendment: false,
    days: 1,
    units: lines.sum(line => line.units),
    fen: acceptance.prices.sum(price => price.fen()),
  }
}

// An accepted amendment adds its differences. It takes away a day that it empties, and adds one
// that it fills.
pub spec fn paid_amendment(date: Date, decided: Decided, month: YearMonth) -> PaidDay? {
  :accepted(acceptance) = decided.outcome else return none
  if (acceptance.paid_late_in else date.year_month()) != month { return none }
  lines = decided.amendment.lines
  (was_empty, is_empty) = (lines.all(line => line.was == 0), lines.all(line => line.units == 0))
  PaidDay {
    date,
    is_amendment: true,
    days: if was_empty == is_empty { 0 } else if is_empty { -1 } else { 1 },
    units: lines.sum(line => line.units - line.was),
    fen: acceptance.prices.sum(price => price.fen()),
  }
}

pub spec fn paid_amendments(date: Date, amendments: [Decided], month: YearMonth) -> [PaidDay] {
  amendments.filter_map(it => paid_amendment(date, it, month))
}

pub spec fn paid_on(date: Date, saved: Sheet, month: YearMonth) -> [PaidDay] {
  opaque

  claim every day in result { day.date == date }

  if saved.status is not :accepted(_) { return [] }
  amendments = paid_amendments(date, saved.amendments, month)
  if paid_day(date, saved, month) is some(sheet) { [sheet] + amendments } else { amendments }
}

pub spec fn Ledger.paid_in(self, month: YearMonth) -> [PaidDay] {
  @sheets.flat_map(((date, saved)) => paid_on(date, saved, month))
}

pub spec fn Ledger.fen_in(self, month: YearMonth) -> Int { @paid_in(month).sum(day => day.fen) }

// A negative sum is brought forward to the next month.
pub spec fn Ledger.brought_forward(self, month: YearMonth) -> Int {
  decreases month.year * 12 + month.month

  previous = month.plus_months(-1) else return 0
  min(@brought_forward(previous) + @fen_in(previous), 0)
}

pub spec fn Ledger.to_pay(self, month: YearMonth) -> Int {
  max(@brought_forward(month) + @fen_in(month), 0)
}

spec fn count_of(paid: [PaidDay], date: Date, is_amendment: Bool) -> Int {
  paid.count(day => day.date == date and day.is_amendment == is_amendment)
}

pub proof fn Ledger.a_sheet_is_paid_in_one_month(self, date: Date, saved: Sheet, month: YearMonth) {
  require @is_in_order(), @sheets.has((date, saved))
  claim count_of(@paid_in(month), date, false)
    == if saved.status is :accepted(acceptance) and acceptance.month(date) == month { 1 } else { 0 }

  // So is each of its accepted amendments.
  claim if saved.status is :accepted(_) {
    count_of(@paid_in(month), date, true)
      == saved.amendments.count(it => it.outcome is :accepted(paid) and paid.month(date) == month)
  }

  @pays_a_day_once(date, saved, month, false)
  @pays_a_day_once(date, saved, month, true)
  pays_each_amendment_once(date, saved.amendments, month)
}

// No money is made or lost by bringing it forward. With a month after the last that pays anything,
// this covers all of the worker's accepted sheets and amendments.
pub proof fn Ledger.pay_is_paid_or_brought_forward(self, month: YearMonth) {
  claim @to_pay_before(month) + @brought_forward(month) == @earned_before(month)
  claim @to_pay(month) >= 0 and @brought_forward(month) <= 0
  decreases month.year * 12 + month.month

  if month.plus_months(-1) is some(previous) {
    @pay_is_paid_or_brought_forward(previous)
    @one_more_month(previous, month)
  }
}

spec fn Ledger.to_pay_before(self, month: YearMonth) -> Int {
  decreases month.year * 12 + month.month

  previous = month.plus_months(-1) else return 0
  @to_pay_before(previous) + @to_pay(previous)
}

spec fn Ledger.earned_before(self, month: YearMonth) -> Int {
  @sheets.sum(((date, saved)) => day_before(date, saved, month))
}

spec fn day_before(date: Date, saved: Sheet, month: YearMonth) -> Int {
  :accepted(first) = saved.status else return 0
  own = if first.month(date) < month { first.prices.sum(price => price.fen()) } else { 0 }
  own + amendments_before(date, saved.amendments, month)
}

spec fn amendments_before(date: Date, amendments: [Decided], month: YearMonth) -> Int {
  amendments.sum(decided => match decided.outcome {
    :accepted(it) if it.month(date) < month => it.prices.sum(price => price.fen())
    else => 0
  })
}
