// An assembler's own sheets: filling one in, handing it in and withdrawing it.
import calls { Edit, Seen }
import time { Date }
import server/backend { Now, Tx, User }
import server/private_rows { Private }
import ../share/calendar { today }
import ../share/priced_work { PricedWork, Stage }
import ./access
import ./amendments { AcceptedDay }
import ./book { Book }
import ./counts { Count, counts_for, lines_of, on_offer, why_out_of_reach }
import ./present { stage_of }
import ./sheet { Note, Return, Sheet }
import ./state { Directory, State, filed }

pub data Entry { counts: List<Count>, note: Note }

// One of the last seven days, and what became of its sheet.
pub data RecentDay { key date: Date, stage: Stage? }

pub data Day {
  date: Date,
  today: Date,
  sheet: PricedWork?,
  accepted: AcceptedDay?,
  entry: Entry,
  model_names: Map<Text, Text>,  // Retired ones too, since one may be retired as a count is typed.
  closed_because: Text?,         // If there's a reason, no sheet can be handed in for this day.
  week: List<RecentDay>,
  to_put_right: List<Date>,  // The other days whose sheets have been returned.
  not_amended: List<Date>,   // The other days whose latest amendment was returned this week.
}

// With no date, this is today.
export query day(user: User, db: State, now: Now, date: Date?) -> Day {
  chosen = date else today(now)
  access.check_may_hand_in(db, user, chosen)
  day_in(db.directory(), access.sheets_of(db, user, user.id), user.id, chosen, today(now))
}

fn day_in(
  directory: Directory,
  sheets: Map<Date, Sheet>,
  user_id: Str,
  date: Date,
  current_date: Date,
) -> Day {
  saved = sheets.get(date)
  week = (current_date.plus_days(-6) else never).through(current_date)
  book = Book(directory, sheets)
  Day {
    date,
    today: current_date,
    sheet: present.sheet_on(book, directory, date),
    accepted: if saved?.status is some(:accepted(_)) {
      AcceptedDay(directory, book, user_id, user_id, date, current_date)
    } else {
      none
    },
    entry: entry_for(directory, saved),
    model_names: directory.model_names(),
    closed_because: why_closed(saved, date, current_date),
    week: week.map(recent => RecentDay { date: recent, stage: sheets.get(recent).map(stage_of) }),
    to_put_right: sheets.filter((other, it) => other != date and it.status is :returned).keys(),
    not_amended: sheets
      .filter((other, it) => other != date and has_return_since(it, week[0]))
      .keys(),
  }
}

fn has_return_since(saved: Sheet, date: Date) -> Bool {
  some(:returned(last, _)) = saved.amendments.last()?.outcome else return false
  saved.waiting_amendment is none and today(last.at) >= date
}

// What the day would pay if it were handed in as it's typed. That's none while it's blank.
export query estimate(user: User, db: State, date: Date, counts: List<Count>) -> PricedWork? {
  var sheets = access.sheets_of(db, user, user.id)
  sheets[date] = Sheet {
    lines: try lines_of(counts, on_offer(db.directory(), access.own_sheet(db, user, date))),
  }

  present.sheet_on(Book(db.directory(), sheets), db.directory(), date)
}

export mutation hand_in(
  user: User,
  edit db: State,
  edit tx: Tx,
  date: Date,
  change: Edit<Entry>,
) -> Entry {
  access.check_may_hand_in(db, user, date)
  saved = access.own_sheet(db, user, date)
  if why_closed(saved, date, today(tx.now)) is some(reason) { fail calls.forbidden(reason) }

  handed_in = sheet_from(db.directory(), saved, change, access.own_last_return(db, user, date))
  db.sheets.put((tx.user_id, date), filed(tx.user_id, handed_in))
  entry_for(db.directory(), handed_in)
}

fn sheet_from(
  directory: Directory,
  saved: Sheet?,
  change: Edit<Entry>,
  last_return: Return?,
) -> Sheet {
  claim if succeeds {
    identical(result, Sheet { lines: result.lines, note: result.note, last_return })
  }

  typed = change.over(entry_for(directory, saved))
  lines = lines_of(typed.counts, on_offer(directory, saved))
    else fail calls.invalid("Enter how many you built of at least one model.")
  Sheet { lines, note: typed.note, last_return }
}

export mutation withdraw(user: User, edit db: State, edit tx: Tx, date: Date, seen: Seen<Entry>) {
  saved = access.own_sheet(db, user, date) else return
  if saved.status is :accepted(_) { fail calls.forbidden(already_accepted) }
  seen.check_unchanged(entry_for(db.directory(), saved))
  db.sheets.remove((tx.user_id, date))
  db.withdrawn.put((tx.user_id, date), Private(tx.user_id, saved))
}

const already_accepted = "This sheet has been accepted, so it can't be changed."

// A sheet that's already there can be put right however old it has become.
fn why_closed(saved: Sheet?, date: Date, current_date: Date) -> Str? {
  if saved is some(existing) {
    return if existing.status is :accepted(_) { already_accepted } else { none }
  }

  why_out_of_reach(date, current_date)
}

fn entry_for(directory: Directory, saved: Sheet?) -> Entry {
  Entry { counts: counts_for(directory, saved), note: saved?.note else "" }
}
