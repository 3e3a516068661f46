// Prices one worker's sheets and amendments. Nothing here is saved. present.stet sets those prices
// out for the page, and months.stet divides them into months.
import time { Date }
import ../share/price { Price }
import ./histories { Histories }
import ./history { History }
import ./ledger { Ledger, Taken, accepted_work, is_waiting, with_any }
import ./sheet { Sheet }
import ./state { Directory, State }

pub type Book {
  pub readonly sheets: Map<Date, Sheet>,
  estimates: Map<Date, List<Price>>,
  histories: Histories,
}

// What's waiting is priced as it will be if it's accepted oldest first, and the rates stay.
pub fn Book.new(directory: Directory, take sheets: Map<Date, Sheet>) -> Book {
  spec ledger = Ledger.of(old sheets, directory)
  claim identical(result.sheets, old sheets) and result.follows(ledger)

  // The proof keeps the dates that have been taken in so far, as `done`.
  var histories = Histories(), estimates = Map<Date, List<Price>>()
  spec var done = Taken { accepted: SpecSet<Date>(), waiting: SpecSet<Date>() }
  proof ledger.no_dates(done)
  for date, saved in sheets {
    invariant every other: Date {
      done.accepted.has(other) == (sheets.has(other) and not _rest.has(other))
        and not done.waiting.has(other)
    }

    invariant every id: Text { histories.days_on(id) == ledger.days_among(done, id) }

    histories.remember(date, saved)
    prove every id: Text {
      histories.days_on(id) == with_any(ledger.days_among(done, id), accepted_work(date, saved, id))
    }

    spec next = Taken { ..done, accepted: done.accepted.with_key(date) }
    proof ledger.one_more_accepted(done, next, date, saved)
    prove every id: Text { histories.days_on(id) == ledger.days_among(next, id) }
    spec done = next
  }

  waiting = waiting_in(sheets)
  for at, date in waiting {
    invariant every other: Date {
      done.accepted.has(other) == sheets.has(other)
        and done.waiting.has(other) == waiting[..at].has(other)
    }

    invariant every id: Text { histories.days_on(id) == ledger.days_among(done, id) }
    invariant every other: Date { estimates.has(other) == waiting[..at].has(other) }
    invariant every other, prices in estimates {
      ledger.are_prices_of(prices, other, sheets[other])
    }

    proof ledger.dates_counted_for(date, done)
    estimates[date] = histories.add(date, sheets[date], directory)
    spec next = Taken { ..done, waiting: done.waiting.with_key(date) }
    proof ledger.one_more_waiting(done, next, date, sheets[date])
    prove every id: Text { histories.days_on(id) == ledger.days_among(next, id) }
    spec done = next
  }

  proof ledger.all_dates(done)
  Book { sheets, estimates, histories }
}

// Each model's history has just the accepted and waiting days, each with the right ladder. An
// accepted sheet has the prices that were saved, whatever is waiting has the right ones, and a
// returned sheet has none.
pub spec fn Book.follows(self, ledger: Ledger) -> Bool {
  (every model_id: Text { @history(model_id).days == ledger.days_on(model_id) })
    and every date, saved in @sheets {
      match saved.status {
        :accepted(acceptance) => @sheet_prices(date) == acceptance.prices
          and (saved.waiting_amendment is none
            or ledger.are_prices_of(@waiting_prices(date), date, saved))
        :waiting => ledger.are_prices_of(@sheet_prices(date), date, saved)
        :returned => @sheet_prices(date).is_empty()
      }
    }
}

pub spec fn Book.is_book_of(self, db: State, worker_id: Str) -> Bool {
  opaque
  @follows(db.ledger_of(worker_id))
    and every date: Date { identical(@sheets.get(date), db.sheet_on(worker_id, date)) }
}

fn waiting_in(sheets: Map<Date, Sheet>) -> List<Date> {
  claim every date: Date {
    result.has(date) == (sheets.get(date) is some(saved) and is_waiting(saved))
  }

  claim every j in 0..result.size {
    every i in 0..j { result[i] < result[j] }
  }

  sheets.filter((_, saved) => saved.has_waiting()).keys().sorted()
}

// Oldest first.
pub fn Book.dates(self) -> List<Date> { @sheets.keys().sorted() }

// The same, for just the days that have a sheet or an amendment waiting.
pub fn Book.waiting_dates(self) -> List<Date> { waiting_in(@sheets) }

// The accepted and waiting days on one model.
pub fn Book.history(self, model_id: Str) -> History { @histories.on(model_id) }

// One for each line of that day's sheet, whatever has been amended since. They're the saved prices
// if it's accepted, and estimates if it's waiting. A returned sheet has none.
pub fn Book.sheet_prices(self, date: Date) -> List<Price> {
  if @sheets.get(date)?.status is some(:accepted(acceptance)) { return acceptance.prices }
  @waiting_prices(date)
}

// An estimate for each line of the sheet or the amendment that's waiting on that day.
pub fn Book.waiting_prices(self, date: Date) -> List<Price> { @estimates.get(date) else [] }
