// What a worker has earned in a month, which includes any late sheets and amendments.
import calls
import time { Date, YearMonth }
import server/backend { Now, User }
import ../share/calendar { today }
import ../share/ladder { Yuan }
import ../share/priced_work { PricedWork }
import ./access
import ./balance { Balance, follows_ledger }
import ./ledger { PaidDay }
import ./months
import ./present { is_settled, paid_days }
import ./state { State }

// All but `waiting` count only accepted sheets and amendments. Any of them can be negative.
pub data Totals { days: Int, units: Int, pay: Yuan, extra: Yuan, waiting: Yuan }

pub fn Totals.new(work: [PricedWork]) -> Totals {
  claim result.are_for(paid_days(work))

  accepted = work.filter(it => it.stage is :accepted)
  Totals {
    days: accepted.sum(it => it.days),
    units: accepted.sum(it => it.units),
    pay: accepted.sum(it => it.pay),
    extra: accepted.sum(it => it.extra),
    waiting: work.filter(it => it.stage is :waiting).sum(it => it.pay),
  }
}

pub spec fn Totals.are_for(self, paid: [PaidDay]) -> Bool {
  @days == paid.sum(day => day.days)
    and @units == paid.sum(day => day.units)
    and @pay.units == paid.sum(day => day.fen)
}

// A statement and the payroll both come from this.
pub fn month_of(
  db: State,
  user: User,
  worker_id: Str,
  month: YearMonth,
) -> (List<PricedWork>, Balance) {
  claim if succeeds { paid_days(result.0) == db.paid_in(worker_id, month) }
  claim if succeeds { result.1.is_for(db.ledger_of(worker_id), month) }

  // No estimate is left in a closed month, where it could change.
  claim if succeeds and db.is_closed(month) {
    every it in result.0 { is_settled(it) }
  }

  book = access.book_of(db, user, worker_id)
  pay = months.pay_by_month(book)
  proof months.pays_as_saved(book, db, worker_id)
  proof follows_ledger(pay, db.ledger_of(worker_id), month)
  (months.work_in(book, db.directory(), month, db.first_open_month()), Balance(pay, month))
}

pub data Statement {
  worker_id: Text,
  worker: Text,
  month: YearMonth,
  today: Date,
  is_closed: Bool,
  work: List<PricedWork>,
  totals: Totals,
  balance: Balance,
}

// With no `worker_id` this is the user's own, and with no `month` it's this month's.
export query statement(
  user: User,
  db: State,
  now: Now,
  worker_id: Text?,
  month: YearMonth?,
) -> Statement {
  claim if succeeds {
    result.month == (month else today(now).year_month())
      and paid_days(result.work) == db.paid_in(worker_id else user.id, result.month)
      and result.totals.are_for(db.paid_in(worker_id else user.id, result.month))
      and result.balance.is_for(db.ledger_of(worker_id else user.id), result.month)
  }

  id = worker_id else user.id
  chosen = month else today(now).year_month()
  (work, balance) = month_of(db, user, id, chosen)
  worker = db.names.get(id) else fail calls.not_found("There's no such person.")
  Statement {
    worker_id: id,
    worker,
    month: chosen,
    today: today(now),
    is_closed: db.closing_of(chosen) is not none,
    totals: Totals(work),
    balance,
    work,
  }
}
