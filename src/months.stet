// Divides one worker's sheets and amendments into the months that pay them.
import time { Date, YearMonth }
import ../share/ladder { Yuan }
import ../share/priced_work { PricedWork }
import ./balance { fen_for }
import ./book { Book }
import ./ledger { PaidDay, paid_amendments, paid_on }
import ./present { is_settled, paid_days }
import ./sheet { Acceptance, Sheet }
import ./state { Directory, State }

// The sheets and amendments that belong to a month, in work-date order.
pub fn work_in(
  book: Book,
  directory: Directory,
  month: YearMonth,
  first_open: YearMonth?,
) -> List<PricedWork> {
  claim paid_days(result) == paid_among(book, book.dates(), month)
  claim if first_open is some(open) and month < open {
    every it in result { is_settled(it) }
  }

  var found = List<PricedWork>()
  dates = book.dates()
  for at, date in dates {
    invariant paid_days(found) == paid_among(book, dates[..at], month)

    found.append(day_in_month(book, directory, date, month, first_open))
  }

  found
}

fn day_in_month(
  book: Book,
  directory: Directory,
  date: Date,
  month: YearMonth,
  first_open: YearMonth?,
) -> List<PricedWork> {
  claim paid_days(result) == paid_on(date, book.sheets[date], month)
  claim if first_open is some(open) and month < open {
    every it in result { is_settled(it) }
  }

  var found = List<PricedWork>()
  saved = book.sheets[date]
  if belongs_to(date, saved, first_open) == month {
    found.push(present.sheet_on(book, directory, date) else never)
  }

  if saved.status is not :accepted(_) { return found }
  spec own = paid_days(found)
  prove paid_on(date, saved, month) == own + paid_amendments(date, saved.amendments, month)
  for at, decided in saved.amendments {
    invariant paid_days(found) == own + paid_amendments(date, saved.amendments[..at], month)
    invariant every it in found { is_settled(it) }

    if decided.month(date) == month {
      found.push(present.decided_amendment(directory, date, decided))
    }
  }

  prove paid_days(found) == paid_on(date, saved, month)
  if saved.waiting_amendment is some(amendment) and waits_in(date, first_open) == month {
    found.push(present.undecided_amendment(directory, date, amendment, book.waiting_prices(date)))
  }

  found
}

fn belongs_to(date: Date, saved: Sheet, first_open: YearMonth?) -> YearMonth {
  if saved.status is :accepted(acceptance) { return acceptance.month(date) }
  waits_in(date, first_open)
}

pub fn waits_in(date: Date, first_open: YearMonth?) -> YearMonth {
  moved_to(date, first_open) else date.year_month()
}

// Where a day that hasn't been accepted goes, if its own month is closed.
pub fn moved_to(date: Date, first_open: YearMonth?) -> YearMonth? {
  open = try first_open
  if date.year_month() < open { open } else { none }
}

// The accepted pay, for each month that pays any sheet or amendment.
pub fn pay_by_month(book: Book) -> Map<YearMonth, Yuan> {
  claim every month: YearMonth {
    fen_for(result, month) == fen_among(book, book.dates(), month)
  }

  var pay = Map<YearMonth, Yuan>()
  dates = book.dates()
  for at, date in dates {
    invariant every month: YearMonth { fen_for(pay, month) == fen_among(book, dates[..at], month) }

    add_day(edit pay, date, book.sheets[date])
  }

  pay
}

fn add_day(edit pay: Map<YearMonth, Yuan>, date: Date, saved: Sheet) {
  claim every month: YearMonth {
    fen_for(pay, month) == fen_for(old pay, month) + paid_on(date, saved, month).sum(day => day.fen)
  }

  :accepted(first) = saved.status else return
  add_pay(edit pay, date, first)
  spec with_sheet = pay
  for at, decided in saved.amendments {
    invariant every month: YearMonth {
      fen_for(pay, month)
        == fen_for(with_sheet, month)
          + paid_amendments(date, saved.amendments[..at], month).sum(day => day.fen)
    }

    if decided.outcome is :accepted(acceptance) { add_pay(edit pay, date, acceptance) }
  }
}

fn add_pay(edit pay: Map<YearMonth, Yuan>, date: Date, acceptance: Acceptance) {
  pay.get_or_insert(acceptance.month(date), 0) += acceptance.prices.sum(price => price.pay())
}

// ## Proofs

spec fn paid_among(book: Book, dates: [Date], month: YearMonth) -> [PaidDay] {
  dates.flat_map(date => paid_on(date, book.sheets[date], month))
}

spec fn fen_among(book: Book, dates: [Date], month: YearMonth) -> Int {
  dates.flat_map(date => paid_on(date, book.sheets[date], month)).sum(day => day.fen)
}

pub proof fn pays_as_saved(book: Book, db: State, worker_id: Str) {
  require book.is_book_of(db, worker_id)

  spec ledger = db.ledger_of(worker_id)
  claim every month: YearMonth {
    paid_among(book, book.dates(), month) == ledger.paid_in(month)
  }

  prove every date: Date {
    identical(book.sheets.get(date), db.sheet_on(worker_id, date))
  }

  same_members_sorted(book.dates(), ledger.sheets.map(it => it.0), (a, b) => a < b)
  prove every month: YearMonth {
    paid_among(book, book.dates(), month) == ledger.paid_in(month)
  } by {
    ledger.paid_by_date(book.sheets, book.dates(), month)
  }
}
