// One worker's sheets and amendments, each with its price. Nothing here is saved.
import time { Date, YearMonth }
import ../share/ladder { Yuan }
import ../share/price { Price }
import ./balance { fen_for }
import ./histories { Histories }
import ./history { History }
import ./ledger {
  Ledger, PaidDay, Taken, accepted_work, is_waiting, paid_amendment, paid_amendments, paid_on,
  with_any,
}
import ./sheet { Acceptance, Amendment, Decided, Line, Recount, Sheet }
import ./state { Directory, State }

pub type Stage = waiting | returned | accepted

// A returned line has no price. `was` is the count that an amendment replaces.
pub data PricedLine { key model_id: Text, model: Text, was: Int = 0, units: Int, price: Price? }

// Who wrote or decided something, and when.
pub data Signature { by: Text, at: Moment }

// A sheet or an amendment as the page shows it. A waiting one's prices are estimates. An
// amendment's days, units, pay and extra are the differences that it makes, and its note is its
// reason.
pub data PricedSheet {
  key date: Date,
  stage: Stage,
  lines: List<PricedLine>,
  days: Int = 1,
  units: Int,
  pay: Yuan,
  extra: Yuan,
  note: Text,
  returned_for: Text?,
  decision: Signature?,
  amended: Signature? = none,  // who wrote the amendment, and when
}

// Whether this has what the worker wrote.
pub spec fn PricedSheet.has_entries_of(self, sheet: Sheet) -> Bool {
  @note == sheet.note
    and @units == sheet.lines.sum(line => line.units)
    and @lines.size == sheet.lines.size
    and every i, line in sheet.lines {
      @lines[i].model_id == line.model_id and @lines[i].units == line.units
    }
}

pub spec fn PricedSheet.shows(self, sheet: Sheet, prices: [Price]) -> Bool {
  @has_entries_of(sheet)
    and (every i, line in @lines { line.price == prices.get(i) })
    and @pay.units == prices.sum(price => price.fen())
}

// Whether this has what an amendment's author wrote.
pub spec fn PricedSheet.has_recounts_of(self, amendment: Amendment) -> Bool {
  @note == amendment.reason
    and @lines.size == amendment.lines.size
    and every i, line in amendment.lines {
      @lines[i].model_id == line.model_id
        and @lines[i].was == line.was
        and @lines[i].units == line.units
    }
}

pub spec fn PricedSheet.shows_amendment(self, amendment: Amendment, prices: [Price]) -> Bool {
  @has_recounts_of(amendment)
    and (every i, line in @lines { line.price == prices.get(i) })
    and @pay.units == prices.sum(price => price.fen())
}

pub spec fn PricedSheet.shows_waiting(self, saved: Sheet, prices: [Price]) -> Bool {
  if saved.status is :waiting { return @amended is none and @shows(saved, prices) }
  @amended is not none and saved.waiting_amendment is some(it) and @shows_amendment(it, prices)
}

pub type Book {
  pub readonly sheets: Map<Date, Sheet>,
  estimates: Map<Date, List<Price>>,
  histories: Histories,
}

// What's waiting is priced as it will be if it's accepted oldest first, and the rates stay.
pub fn Book.new(directory: Directory, take sheets: Map<Date, Sheet>) -> Book {
  spec ledger = Ledger.of(old sheets, directory)
  claim identical(result.sheets, old sheets) and result.follows(ledger)

  // The proof keeps the dates that have been taken in so far, as `done`.
  var histories = Histories(), estimates = Map<Date, List<Price>>()
  spec var done = Taken { accepted: SpecSet<Date>(), waiting: SpecSet<Date>() }
  proof ledger.no_dates(done)
  for date, saved in sheets {
    invariant every other: Date {
      done.accepted.has(other) == (sheets.has(other) and not _rest.has(other))
        and not done.waiting.has(other)
    }

    invariant every id: Text { histories.days_on(id) == ledger.days_among(done, id) }

    histories.remember(date, saved)
    prove every id: Text {
      histories.days_on(id) == with_any(ledger.days_among(done, id), accepted_work(date, saved, id))
    }

    spec next = Taken { ..done, accepted: done.accepted.with_key(date) }
    proof ledger.one_more_accepted(done, next, date, saved)
    prove every id: Text { histories.days_on(id) == ledger.days_among(next, id) }
    spec done = next
  }

  waiting = waiting_in(sheets)
  for at, date in waiting {
    invariant every other: Date {
      done.accepted.has(other) == sheets.has(other)
        and done.waiting.has(other) == waiting[..at].has(other)
    }

    invariant every id: Text { histories.days_on(id) == ledger.days_among(done, id) }
    invariant every other: Date { estimates.has(other) == waiting[..at].has(other) }
    invariant every other, prices in estimates {
      ledger.are_prices_of(prices, other, sheets[other])
    }

    proof ledger.dates_counted_for(date, done)
    estimates[date] = histories.add(date, sheets[date], directory)
    spec next = Taken { ..done, waiting: done.waiting.with_key(date) }
    proof ledger.one_more_waiting(done, next, date, sheets[date])
    prove every id: Text { histories.days_on(id) == ledger.days_among(next, id) }
    spec done = next
  }

  proof ledger.all_dates(done)
  Book { sheets, estimates, histories }
}

// Each model's history has just the accepted and waiting days, each with the right ladder. An
// accepted sheet has the prices that were saved, whatever is waiting has the right ones, and a
// returned sheet has none.
pub spec fn Book.follows(self, ledger: Ledger) -> Bool {
  (every model_id: Text { @history(model_id).days == ledger.days_on(model_id) })
    and every date, saved in @sheets {
      match saved.status {
        :accepted(acceptance) => @sheet_prices(date) == acceptance.prices
          and (saved.waiting_amendment is none
            or ledger.are_prices_of(@waiting_prices(date), date, saved))
        :waiting => ledger.are_prices_of(@sheet_prices(date), date, saved)
        :returned => @sheet_prices(date).is_empty()
      }
    }
}

pub spec fn Book.is_book_of(self, db: State, worker_id: Str) -> Bool {
  opaque
  @follows(db.ledger_of(worker_id))
    and every date: Date { identical(@sheets.get(date), db.sheet_on(worker_id, date)) }
}

fn waiting_in(sheets: Map<Date, Sheet>) -> List<Date> {
  claim every date: Date {
    result.has(date) == (sheets.get(date) is some(saved) and is_waiting(saved))
  }

  claim every j in 0..result.size {
    every i in 0..j { result[i] < result[j] }
  }

  sheets.filter((_, saved) => saved.has_waiting()).keys().sorted()
}

// Oldest first.
pub fn Book.waiting_dates(self) -> List<Date> { waiting_in(@sheets) }

// The accepted and waiting days on one model.
pub fn Book.history(self, model_id: Str) -> History { @histories.on(model_id) }

// One for each line of that day's sheet, whatever has been amended since. They're the saved prices
// if it's accepted, and estimates if it's waiting. A returned sheet has none.
pub fn Book.sheet_prices(self, date: Date) -> List<Price> {
  if @sheets.get(date)?.status is some(:accepted(acceptance)) { return acceptance.prices }
  @waiting_prices(date)
}

// An estimate for each line of the sheet or the amendment that's waiting on that day.
pub fn Book.waiting_prices(self, date: Date) -> List<Price> { @estimates.get(date) else [] }

pub fn Book.priced(self, directory: Directory, date: Date) -> PricedSheet? {
  claim match @sheets.get(date) {
    some(sheet) => result is some(shown)
      and shown.date == date
      and shown.stage == stage_of(sheet)
      and shown.days == 1
      and shown.amended is none
      and shown.shows(sheet, @sheet_prices(date))
    none => result is none
  }

  saved = try @sheets.get(date)
  prices = @sheet_prices(date)
  var lines = List<PricedLine>()
  for i, Line { model_id, units } in saved.lines {
    lines.push(PricedLine {
      model_id,
      model: directory.model(model_id).name,
      units,
      price: prices.get(i),
    })
  }

  PricedSheet {
    date,
    stage: stage_of(saved),
    lines,
    units: saved.lines.sum(line => line.units),
    pay: prices.sum(price => price.pay()),
    extra: prices.sum(price => price.extra()),
    note: saved.note,
    returned_for: saved.last_return?.reason,
    decision: decision_on(directory, saved),
  }
}

// The sheet or the amendment that's waiting on that day.
pub fn Book.waiting(self, directory: Directory, date: Date) -> PricedSheet? {
  claim if result is some(shown) {
    @sheets.get(date) is some(it) and shown.shows_waiting(it, @waiting_prices(date))
  }

  saved = try @sheets.get(date)
  if saved.status is :waiting { return @priced(directory, date) }
  priced_amendment(directory, date, try saved.waiting_amendment, @waiting_prices(date))
}

fn priced_amendment(
  directory: Directory,
  date: Date,
  amendment: Amendment,
  prices: [Price],
) -> PricedSheet {
  claim result.shows_amendment(amendment, prices) and result.stage is :waiting

  var lines = List<PricedLine>()
  for i, Recount { model_id, was, units } in amendment.lines {
    model = directory.model(model_id).name
    lines.push(PricedLine { model_id, model, was, units, price: prices.get(i) })
  }

  PricedSheet {
    date,
    stage: :waiting,
    lines,
    days: Int(amendment.lines.any(it => it.units > 0)) - Int(amendment.lines.any(it => it.was > 0)),
    units: amendment.lines.sum(line => line.units - line.was),
    pay: prices.sum(price => price.pay()),
    extra: prices.sum(price => price.extra()),
    note: amendment.reason,
    returned_for: none,
    decision: none,
    amended: Signature { by: directory.name_of(amendment.by), at: amendment.at },
  }
}

pub fn as_decided(directory: Directory, date: Date, decided: Decided) -> PricedSheet {
  claim result.is_settled()
    and paid_days([result]) == paid_amendments(date, [decided], decided.month(date))

  match decided.outcome {
    :accepted(it) => PricedSheet {
      ..priced_amendment(directory, date, decided.amendment, it.prices),
      stage: :accepted,
      decision: Signature { by: directory.name_of(it.by), at: it.at },
    }
    :returned(it, _) => PricedSheet {
      ..priced_amendment(directory, date, decided.amendment, []),
      stage: :returned,
      returned_for: it.reason,
      decision: Signature { by: directory.name_of(it.by), at: it.at },
    }
  }
}

pub fn Book.dates(self) -> List<Date> { @sheets.keys().sorted() }

// The sheets and amendments that belong to a month, in work-date order.
pub fn Book.month(
  self,
  directory: Directory,
  month: YearMonth,
  first_open: YearMonth?,
) -> List<PricedSheet> {
  claim paid_days(result) == @paid_among(@dates(), month)
  claim if first_open is some(open) and month < open {
    every sheet in result { sheet.is_settled() }
  }

  var found = List<PricedSheet>()
  dates = @dates()
  for at, date in dates {
    invariant paid_days(found) == @paid_among(dates[..at], month)

    found.append(@day_in_month(directory, date, month, first_open))
  }

  found
}

// A returned sheet may be handed in again, but a returned amendment can't be.
pub spec fn PricedSheet.is_settled(self) -> Bool {
  @stage is :accepted or (@stage is :returned and @amended is not none)
}

fn Book.day_in_month(
  self,
  directory: Directory,
  date: Date,
  month: YearMonth,
  first_open: YearMonth?,
) -> List<PricedSheet> {
  claim paid_days(result) == paid_on(date, @sheets[date], month)
  claim if first_open is some(open) and month < open {
    every sheet in result { sheet.is_settled() }
  }

  var found = List<PricedSheet>()
  saved = @sheets[date]
  if belongs_to(date, saved, first_open) == month {
    found.push(@priced(directory, date) else never)
  }

  if saved.status is not :accepted(_) { return found }
  spec own = paid_days(found)
  prove paid_on(date, saved, month) == own + paid_amendments(date, saved.amendments, month)
  for at, decided in saved.amendments {
    invariant paid_days(found) == own + paid_amendments(date, saved.amendments[..at], month)
    invariant every sheet in found { sheet.is_settled() }

    if decided.month(date) == month { found.push(as_decided(directory, date, decided)) }
  }

  prove paid_days(found) == paid_on(date, saved, month)
  if saved.waiting_amendment is some(amendment) and waits_in(date, first_open) == month {
    found.push(priced_amendment(directory, date, amendment, @waiting_prices(date)))
  }

  found
}

fn belongs_to(date: Date, saved: Sheet, first_open: YearMonth?) -> YearMonth {
  if saved.status is :accepted(acceptance) { return acceptance.month(date) }
  waits_in(date, first_open)
}

pub fn waits_in(date: Date, first_open: YearMonth?) -> YearMonth {
  moved_to(date, first_open) else date.year_month()
}

// Where a day that hasn't been accepted goes, if its own month is closed.
pub fn moved_to(date: Date, first_open: YearMonth?) -> YearMonth? {
  open = try first_open
  if date.year_month() < open { open } else { none }
}

// The accepted pay, for each month that pays any sheet or amendment.
pub fn Book.pay_by_month(self) -> Map<YearMonth, Yuan> {
  claim every month: YearMonth { fen_for(result, month) == @fen_among(@dates(), month) }

  var pay = Map<YearMonth, Yuan>()
  dates = @dates()
  for at, date in dates {
    invariant every month: YearMonth { fen_for(pay, month) == @fen_among(dates[..at], month) }

    add_day(edit pay, date, @sheets[date])
  }

  pay
}

fn add_day(edit pay: Map<YearMonth, Yuan>, date: Date, saved: Sheet) {
  claim every month: YearMonth {
    fen_for(pay, month) == fen_for(old pay, month) + paid_on(date, saved, month).sum(day => day.fen)
  }

  :accepted(first) = saved.status else return
  add_pay(edit pay, date, first)
  spec with_sheet = pay
  for at, decided in saved.amendments {
    invariant every month: YearMonth {
      fen_for(pay, month)
        == fen_for(with_sheet, month)
          + paid_amendments(date, saved.amendments[..at], month).sum(day => day.fen)
    }

    if decided.outcome is :accepted(acceptance) { add_pay(edit pay, date, acceptance) }
  }
}

fn add_pay(edit pay: Map<YearMonth, Yuan>, date: Date, acceptance: Acceptance) {
  pay.get_or_insert(acceptance.month(date), 0) += acceptance.prices.sum(price => price.pay())
}

spec fn Book.paid_among(self, dates: [Date], month: YearMonth) -> [PaidDay] {
  dates.flat_map(date => paid_on(date, @sheets[date], month))
}

spec fn Book.fen_among(self, dates: [Date], month: YearMonth) -> Int {
  dates.flat_map(date => paid_on(date, @sheets[date], month)).sum(day => day.fen)
}

pub proof fn Book.pays_as_saved(self, db: State, worker_id: Str) {
  require @is_book_of(db, worker_id)

  spec ledger = db.ledger_of(worker_id)
  claim every month: YearMonth { @paid_among(@dates(), month) == ledger.paid_in(month) }

  prove every date: Date { identical(@sheets.get(date), db.sheet_on(worker_id, date)) }
  same_members_sorted(@dates(), ledger.sheets.map(it => it.0), (a, b) => a < b)
  prove every month: YearMonth { @paid_among(@dates(), month) == ledger.paid_in(month) } by {
    ledger.paid_by_date(@sheets, @dates(), month)
  }
}

pub spec fn paid_days(sheets: [PricedSheet]) -> [PaidDay] {
  sheets.filter(it => it.stage is :accepted).map(it => PaidDay {
    date: it.date,
    is_amendment: it.amended is not none,
    days: it.days,
    units: it.units,
    fen: it.pay.units,
  })
}

pub fn stage_of(saved: Sheet) -> Stage {
  match saved.status {
    :waiting => :waiting
    :returned => :returned
    :accepted(_) => :accepted
  }
}

fn decision_on(directory: Directory, saved: Sheet) -> Signature? {
  match saved.status {
    :waiting => none
    :returned => saved.last_return.map(it => Signature { by: directory.name_of(it.by), at: it.at })
    :accepted(it) => Signature { by: directory.name_of(it.by), at: it.at }
  }
}
