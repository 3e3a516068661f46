// What a worker has earned in a month, by work date.
import calls
import time { Date, YearMonth }
import server/backend { Now, User }
import ../share/calendar { today }
import ../share/ladder { Yuan }
import ./access
import ./book { PricedSheet }
import ./state { State }

// All but `waiting` count only accepted sheets.
pub data Totals { days: Int, units: Int, pay: Yuan, extra: Yuan, waiting: Yuan }

pub fn Totals.new(sheets: [PricedSheet]) -> Totals {
  accepted = sheets.filter(sheet => sheet.stage is :accepted)
  Totals {
    days: accepted.size,
    units: accepted.sum(sheet => sheet.units),
    pay: accepted.sum(sheet => sheet.pay),
    extra: accepted.sum(sheet => sheet.extra),
    waiting: sheets.filter(sheet => sheet.stage is :waiting).sum(sheet => sheet.pay),
  }
}

pub data Statement {
  worker: Text,
  month: YearMonth,
  today: Date,
  sheets: List<PricedSheet>,
  totals: Totals,
}

// With no `worker_id` this is the user's own, and with no `month` it's this month's.
export query statement(
  user: User,
  db: State,
  now: Now,
  worker_id: Text?,
  month: YearMonth?,
) -> Statement {
  id = worker_id else user.id
  chosen = month else today(now).year_month()
  sheets = access.book_of(db, user, id).month(db.directory(), chosen)
  worker = db.names.get(id) else fail calls.not_found("There's no such person.")
  Statement { worker, month: chosen, today: today(now), totals: Totals(sheets), sheets }
}
