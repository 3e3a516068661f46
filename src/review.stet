// The supervisor's queue, and accepting or returning a sheet.
import calls { Seen }
import time { Date }
import server/backend { Staff, Tx, User }
import ./access
import ./account
import ./book { Book, PricedSheet, moved_to }
import ./sheet { Acceptance, Reason, Return, Sheet, Status }
import ./state { State, filed, sheet_in }

// One worker's waiting sheets, oldest first.
pub data Pile { key worker_id: Text, worker: Text, sheets: List<PricedSheet>, may_decide: Bool }

pub data Returned { worker_id: Text, worker: Text, date: Date, reason: Text, is_mine: Bool }

pub data Queue { piles: List<Pile>, returned: List<Returned> }

// The worker with the oldest sheet comes first.
export query queue(staff: Staff, db: State) -> Queue {
  user = User.of_staff(staff)
  var piles = List<Pile>()
  for worker_id in workers_waiting(db) {
    book = access.book_of(db, user, worker_id)
    piles.push(Pile {
      worker_id,
      worker: account.name_of(db, worker_id),
      sheets: book.waiting_dates().filter_map(date => book.waiting(db.directory(), date)),
      may_decide: access.may_decide(user.id, worker_id),
    })
  }

  var returned = List<Returned>()
  for row in db.sheets.all_by(it => it.returned) {
    (worker_id, date) = row.key()
    reason = access.open(user, row.value()).last_return?.reason else ""
    returned.push(Returned {
      worker_id,
      worker: account.name_of(db, worker_id),
      date,
      reason,
      is_mine: worker_id == user.id,
    })
  }

  Queue { piles, returned }
}

fn workers_waiting(db: State) -> Set<Text> {
  Set.of(db.sheets.all_by(it => it.waiting).map(row => row.key().0))
}

export query waiting_count(_: Staff, db: State) -> Int {
  db.sheets.all_by(it => it.waiting).count()
}

// How many waiting sheets a change to this model's rates would reach. That leaves out any that
// comes before accepted work on the model (see `History.ladder_for`).
export query waiting_with_model(staff: Staff, db: State, model_id: Text) -> Int {
  var reached = 0
  for worker_id in workers_waiting(db) {
    var since_accepted = 0
    for _, sheet in access.sheets_of(db, User.of_staff(staff), worker_id) {
      if not sheet.lines.any(line => line.model_id == model_id) { continue }
      match sheet.status {
        :accepted(_) => since_accepted = 0
        :waiting => since_accepted += 1
        :returned => {}
      }
    }

    reached += since_accepted
  }

  reached
}

// The supervisor accepts the figures that they saw. If the sheet, the rates or the worker's other
// sheets have changed those, nothing is saved.
export mutation accept(
  staff: Staff,
  edit db: State,
  edit tx: Tx,
  worker_id: Text,
  seen: Seen<PricedSheet>,
) {
  claim if succeeds {
    db.sheet_on(worker_id, seen.value.date) is some(sheet)
      and sheet.status is :accepted(acceptance)
      and seen.value.shows(sheet, acceptance.prices)
  }

  (book, saved) = open_to_decide(db, staff, tx, worker_id, seen)
  date = seen.value.date
  if book.waiting_dates().first() != date {
    fail calls.invalid("An earlier sheet of theirs is waiting. Accept or return that one first.")
  }

  prove every earlier: Date {
    earlier >= date or db.sheet_on(worker_id, earlier)?.status != some(:waiting)
  }

  prove db.ledger_of(worker_id).are_prices_of(book.prices(date), date, saved)
  status = Status.accepted(Acceptance {
    prices: book.prices(date),
    by: tx.user_id,
    at: tx.now,
    paid_late_in: moved_to(date, db.first_open_month()),
  })

  db.sheets.put((worker_id, date), filed(worker_id, Sheet { ..saved, status }))
}

export mutation send_back(
  staff: Staff,
  edit db: State,
  edit tx: Tx,
  worker_id: Text,
  seen: Seen<PricedSheet>,
  reason: Reason,
) {
  claim if succeeds {
    db.sheet_on(worker_id, seen.value.date) is some(sheet)
      and sheet.status is :returned
      and sheet.last_return?.reason == reason
      and seen.value.has_entries_of(sheet)
  }

  (_, saved) = open_to_decide(db, staff, tx, worker_id, seen)
  returned = Sheet {
    ..saved,
    status: :returned,
    last_return: Return { reason, by: tx.user_id, at: tx.now },
  }

  db.sheets.put((worker_id, seen.value.date), filed(worker_id, returned))
}

fn open_to_decide(
  db: State,
  staff: Staff,
  tx: Tx,
  worker_id: Str,
  seen: Seen<PricedSheet>,
) -> (Book, Sheet) {
  claim if succeeds { worker_id != tx.user_id and result.1.status is :waiting }
  claim if succeeds {
    db.sheets.row((worker_id, seen.value.date)) is some(row) and identical(result.1, sheet_in(row))
  }

  claim if succeeds { result.0.is_book_of(db, worker_id) }
  claim if succeeds { seen.value.shows(result.1, result.0.prices(seen.value.date)) }

  saved = access.sheet_to_decide(db, staff, tx, worker_id, seen.value.date)
  match saved.status {
    :accepted(_) => fail calls.invalid("That sheet has already been accepted.")
    :returned => fail calls.invalid("That sheet has already been returned.")
    :waiting => {}
  }

  book = access.book_of(db, User.of_staff(staff), worker_id)
  seen.check_unchanged(book.priced(db.directory(), seen.value.date) else never)
  (book, saved)
}
