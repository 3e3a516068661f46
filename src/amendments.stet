// An accepted day, and writing or withdrawing an amendment to it. review.stet decides on those.
import calls { Edit, Seen }
import time { Date }
import server/backend { Now, Tx, User }
import ../share/calendar { today }
import ../share/priced_work { PricedWork }
import ./access
import ./book { Book }
import ./counts { Count, counts_for, lines_of, on_offer, why_out_of_reach }
import ./present
import ./sheet { Amendment, Line, Reason, Recount, Recounts, Sheet }
import ./state { Directory, State, filed }

// The form begins with no reason, so that isn't a `Reason` yet.
pub data Rewrite { counts: List<Count>, reason: Text }

pub data AcceptedDay {
  worker_id: Text,
  worker: Text,
  sheet: PricedWork,
  decided: List<PricedWork>,  // oldest first
  standing: List<Line>,
  waiting: PricedWork?,
  entry: Rewrite,
  model_names: Map<Text, Text>,
  closed_because: Text?,  // If there's a reason, this user can't write or change an amendment.
}

export query day(user: User, db: State, now: Now, worker_id: Text, date: Date) -> AcceptedDay {
  _ = access.accepted_sheet(db, user, worker_id, date)
  AcceptedDay(
    db.directory(),
    access.book_of(db, user, worker_id),
    user.id,
    worker_id,
    date,
    today(now),
  )
}

pub fn AcceptedDay.new(
  directory: Directory,
  book: Book,
  user_id: Str,
  worker_id: Str,
  date: Date,
  current_date: Date,
) -> AcceptedDay {
  saved = book.sheets[date]
  built = saved.model_ids().filter(id => saved.standing(id) > 0)
  AcceptedDay {
    worker_id,
    worker: directory.name_of(worker_id),
    sheet: present.sheet_on(book, directory, date) else never,
    decided: saved.amendments.map(it => present.decided_amendment(directory, date, it)),
    standing: built.map(model_id => Line { model_id, units: saved.standing(model_id) }),
    waiting: present.waiting_on(book, directory, date),
    entry: entry_for(directory, saved),
    model_names: directory.model_names(),
    closed_because: why_closed(saved, user_id, date, current_date),
  }
}

// Every Amendment has a reason, but an estimate is asked for before that's typed. This stands in
// for it. It makes no difference to the price, and is neither saved nor shown.
const reason_to_come: Reason = "…"

// What the amendment would pay as it's typed. That's none while it changes nothing.
export query estimate(
  user: User,
  db: State,
  now: Now,
  worker_id: Text,
  date: Date,
  counts: List<Count>,
) -> PricedWork? {
  saved = access.accepted_sheet(db, user, worker_id, date)
  lines = try recounts(db.directory(), saved, counts)
  var all_sheets = access.sheets_of(db, user, worker_id)
  all_sheets[date] = Sheet {
    ..saved,
    waiting_amendment: Amendment { lines, reason: reason_to_come, by: user.id, at: now },
  }

  present.waiting_on(Book(db.directory(), all_sheets), db.directory(), date)
}

// This also changes the user's own amendment, if that's waiting.
export mutation write(
  user: User,
  edit db: State,
  edit tx: Tx,
  worker_id: Text,
  date: Date,
  change: Edit<Rewrite>,
) -> Rewrite {
  saved = access.accepted_sheet(db, user, worker_id, date)
  if why_closed(saved, tx.user_id, date, today(tx.now)) is some(why) { fail calls.forbidden(why) }

  (lines, reason) = as_typed(db.directory(), saved, change)
  amended = Sheet {
    ..saved,
    waiting_amendment: Amendment { lines, reason, by: tx.user_id, at: tx.now },
  }

  db.sheets.put((worker_id, date), filed(worker_id, amended))
  entry_for(db.directory(), amended)
}

export mutation withdraw(
  user: User,
  edit db: State,
  edit tx: Tx,
  worker_id: Text,
  date: Date,
  seen: Seen<Rewrite>,
) {
  saved = access.accepted_sheet(db, user, worker_id, date)
  if saved.waiting_amendment is none { fail calls.invalid(no_longer_waiting) }
  if not access.is_amending(tx.user_id, saved) { fail calls.forbidden(someone_elses) }
  seen.check_unchanged(entry_for(db.directory(), saved))
  db.sheets.put((worker_id, date), filed(worker_id, Sheet { ..saved, waiting_amendment: none }))
}

pub const no_longer_waiting = "That amendment has already been accepted, returned or withdrawn."
const someone_elses = "Someone else's amendment to this day is waiting."

// An amendment that's already there can be changed however old its day has become.
fn why_closed(saved: Sheet, user_id: Str, date: Date, current_date: Date) -> Str? {
  if saved.waiting_amendment is none { return why_out_of_reach(date, current_date) }
  if access.is_amending(user_id, saved) { none } else { someone_elses }
}

fn entry_for(directory: Directory, saved: Sheet) -> Rewrite {
  Rewrite {
    counts: counts_for(directory, saved),
    reason: saved.waiting_amendment.map(it => Text(it.reason)) else "",
  }
}

fn as_typed(directory: Directory, saved: Sheet, change: Edit<Rewrite>) -> (Recounts, Reason) {
  typed = change.over(entry_for(directory, saved))
  lines =
    recounts(directory, saved, typed.counts) else fail calls.invalid("Change at least one count.")
  reason = Reason.of(typed.reason)
    else fail calls.invalid("Give a reason, in up to 300 characters.", field: "reason")
  (lines, reason)
}

// Returns none if these are the counts that stand. A model that's left out has 0.
fn recounts(directory: Directory, saved: Sheet, counts: [Count]) -> Recounts? {
  offered = on_offer(directory, saved)
  built = lines_of(counts, offered)
  var lines = List<Recount>()
  for model_id, _ in offered {
    was = saved.standing(model_id)
    units = built?.first_where(it => it.model_id == model_id)?.units else 0
    if was > 0 or units > 0 { lines.push(Recount { model_id, was, units }) }
  }

  if lines.all(line => line.units == line.was) { return none }
  Recounts.of(lines) else panic("each model is offered once")
}
