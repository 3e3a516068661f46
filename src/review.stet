// The supervisor's queue, accepting or returning a sheet or an amendment, and accepting a day.
part proofs/review

import calls { Seen }
import time { Date }
import server/backend { Staff, Tx, User }
import ../share/priced_work { PricedWork }
import ../share/tally { Tally, WorkCount }
import ./access
import ./account
import ./amendments { no_longer_waiting }
import ./book { Book }
import ./ledger { is_waiting }
import ./months { moved_to, waits_in }
import ./present { has_entries_of, has_recounts_of, shows_amendment, shows_sheet, shows_waiting }
import ./sheet { Acceptance, Decided, Outcome, Reason, Return, Sheet, count_waiting }
import ./state { State, amendments_accepted, fen_accepted, filed, sheet_in, sheets_accepted }

// One worker's waiting sheets and amendments, oldest first.
pub data Pile {
  key worker_id: Text,
  worker: Text,
  work: List<PricedWork>,
  may_decide: Bool,
  amended_by_me: List<Date>,  // Another supervisor has to decide on these.
}

pub data Returned { worker_id: Text, worker: Text, date: Date, reason: Text, is_mine: Bool }

pub data Queue { piles: List<Pile>, returned: List<Returned> }

// The worker with the oldest sheet comes first.
export query queue(staff: Staff, db: State) -> Queue {
  user = User.of_staff(staff)
  var piles = List<Pile>()
  for worker_id in workers_waiting(db) {
    book = access.book_of(db, user, worker_id)
    dates = book.waiting_dates()
    piles.push(Pile {
      worker_id,
      worker: account.name_of(db, worker_id),
      work: dates.filter_map(date => present.waiting_on(book, db.directory(), date)),
      may_decide: access.may_decide(user.id, worker_id),
      amended_by_me: dates.filter(date => access.is_amending(user.id, book.sheets[date])),
    })
  }

  var returned = List<Returned>()
  for row in db.sheets.all_by(it => it.returned) {
    (worker_id, date) = row.key()
    reason = access.open(user, row.value()).last_return?.reason else ""
    returned.push(Returned {
      worker_id,
      worker: account.name_of(db, worker_id),
      date,
      reason,
      is_mine: worker_id == user.id,
    })
  }

  Queue { piles, returned }
}

fn workers_waiting(db: State) -> Set<Text> {
  Set.of(db.sheets.all_by(it => it.waiting).map(row => row.key().0))
}

export query waiting_count(_: Staff, db: State) -> Int {
  db.sheets.all_by(it => it.waiting).count()
}

// How many waiting sheets and amendments a change to this model's rates would reach. That leaves
// out any that comes before accepted work on the model, or whose day already has a ladder for it.
export query waiting_with_model(staff: Staff, db: State, model_id: Text) -> WorkCount {
  var reached = List<Sheet>()
  for worker_id in workers_waiting(db) {
    var since_accepted = List<Sheet>()
    for _, sheet in access.sheets_of(db, User.of_staff(staff), worker_id) {
      if sheet.counted(model_id) is some(counted) {
        if counted.units > 0 { since_accepted.clear() }
      } else if sheet.waiting_lines().any(line => line.model_id == model_id) {
        since_accepted.push(sheet)
      }
    }

    reached.append(since_accepted)
  }

  count_waiting(reached)
}

// The supervisor accepts the figures that they saw. If the sheet, the rates or the worker's other
// sheets have changed those, nothing is saved.
export mutation accept(
  staff: Staff,
  edit db: State,
  edit tx: Tx,
  worker_id: Text,
  seen: Seen<PricedWork>,
) {
  claim if succeeds {
    db.sheet_on(worker_id, seen.value.date) is some(sheet) and is_accepted_as(sheet, seen.value)
  }

  accepted = as_accepted(db, staff, tx, worker_id, seen)
  db.sheets.put((worker_id, seen.value.date), filed(worker_id, accepted))
}

// `seen` has what the supervisor was asked about, by worker. Whatever would be refused alone is
// left as it is, so that one sheet that has changed doesn't hold up the rest.
export mutation accept_day(
  staff: Staff,
  edit db: State,
  edit tx: Tx,
  date: Date,
  seen: Seen<Map<Text, PricedWork>>,
) -> Tally {
  // The tally is what this adds to all of the accepted work.
  claim if succeeds { is_added(result, old db, db) }

  // Nothing changes but what was seen for that date, and that's accepted as it was seen.
  claim if succeeds {
    every key: (Text, Date) {
      identical(db.sheets.row(key), (old db).sheets.row(key))
        or (key.1 == date
          and seen.value.get(key.0) is some(shown)
          and db.sheet_on(key.0, date) is some(sheet)
          and is_accepted_as(sheet, shown))
    }
  }

  // Each is judged by the data as this request found it, just as if it had been sent alone.
  before = copy db
  var tally = Tally {}
  for worker_id, shown in seen.value {
    invariant is_added(tally, before, db)
    invariant every key: (Text, Date) {
      identical(db.sheets.row(key), before.sheets.row(key))
        or (key.1 == date
          and not _rest.has(key.0)
          and seen.value.get(key.0) is some(it)
          and db.sheets.row(key) is some(row)
          and row.owner == key.0
          and is_accepted_as(sheet_in(row), it)
          and is_acceptance(before, tx.user_id, tx.now, key.0, date, sheet_in(row)))
    }

    if shown.date != date { continue }
    accepted = as_accepted(before, staff, tx, worker_id, Seen.of(shown)) catch calls.CallError(_) {
      continue
    }

    db.sheets.put((worker_id, date), filed(worker_id, accepted))
    tally.add(shown)
  }

  tally
}

// The worker's sheet, as it will be once what's waiting on it has been accepted.
fn as_accepted(db: State, staff: Staff, tx: Tx, worker_id: Str, seen: Seen<PricedWork>) -> Sheet {
  claim if succeeds { is_accepted_as(result, seen.value) }
  claim if succeeds {
    is_acceptance(db, tx.user_id, tx.now, worker_id, seen.value.date, result)
  }

  claim if succeeds {
    db.sheet_on(worker_id, seen.value.date) is some(was)
      and seen.value.is_amendment() == (was.status is not :waiting)
  }

  (book, saved) = open_to_decide(db, staff, tx, worker_id, seen)
  date = seen.value.date
  if book.waiting_dates().first() != date {
    fail calls.invalid("An earlier sheet of theirs is waiting. Accept or return that one first.")
  }

  prove every earlier: Date {
    if earlier < date and db.sheet_on(worker_id, earlier) is some(other) { not is_waiting(other) }
  }

  prove db.ledger_of(worker_id).are_prices_of(book.waiting_prices(date), date, saved)
  acceptance = Acceptance {
    prices: book.waiting_prices(date),
    by: tx.user_id,
    at: tx.now,
    paid_late_in: moved_to(date, db.first_open_month()),
  }

  if saved.status is :waiting {
    Sheet {
      lines: saved.lines,
      note: saved.note,
      status: :accepted(acceptance),
      last_return: saved.last_return,
    }
  } else {
    with_outcome(saved, :accepted(acceptance))
  }
}

export mutation send_back(
  staff: Staff,
  edit db: State,
  edit tx: Tx,
  worker_id: Text,
  seen: Seen<PricedWork>,
  reason: Reason,
) {
  claim if succeeds {
    db.sheet_on(worker_id, seen.value.date) is some(sheet)
      and is_returned_as(sheet, seen.value, reason)
  }

  (_, saved) = open_to_decide(db, staff, tx, worker_id, seen)
  last_return = Return { reason, by: tx.user_id, at: tx.now }
  returned = if saved.status is :waiting {
    Sheet { lines: saved.lines, note: saved.note, status: :returned, last_return }
  } else {
    with_outcome(saved, :returned(last_return, waits_in(seen.value.date, db.first_open_month())))
  }

  db.sheets.put((worker_id, seen.value.date), filed(worker_id, returned))
}

fn with_outcome(saved: Sheet, outcome: Outcome) -> Sheet {
  amendment = saved.waiting_amendment else panic("no amendment is waiting")
  Sheet {
    ..saved,
    amendments: saved.amendments + [Decided { amendment, outcome }],
    waiting_amendment: none,
  }
}

fn open_to_decide(
  db: State,
  staff: Staff,
  tx: Tx,
  worker_id: Str,
  seen: Seen<PricedWork>,
) -> (Book, Sheet) {
  claim if succeeds { worker_id != tx.user_id and is_waiting(result.1) }
  claim if succeeds { result.1.waiting_amendment?.by != tx.user_id }
  claim if succeeds {
    db.sheets.row((worker_id, seen.value.date)) is some(row) and identical(result.1, sheet_in(row))
  }

  claim if succeeds { result.0.is_book_of(db, worker_id) }
  claim if succeeds {
    shows_waiting(seen.value, result.1, result.0.waiting_prices(seen.value.date))
  }

  saved = access.sheet_to_decide(db, staff, tx, worker_id, seen.value.date)
  match saved.status {
    :accepted(_) if seen.value.is_amendment() => if saved.waiting_amendment is none {
      fail calls.invalid(no_longer_waiting)
    }
    :accepted(_) => fail calls.invalid("That sheet has already been accepted.")
    :returned => fail calls.invalid("That sheet has already been returned.")
    :waiting => {}
  }

  book = access.book_of(db, User.of_staff(staff), worker_id)
  seen.check_unchanged(present.waiting_on(book, db.directory(), seen.value.date) else never)
  (book, saved)
}
