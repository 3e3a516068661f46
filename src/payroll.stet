// Everyone's pay for a month, and closing the month once it's paid.
import calls { Seen }
import fields
import time { Date, YearMonth }
import server/backend { Now, Request, Staff, Tx, User }
import server/members { Member }
import ../share/calendar { today }
import ../share/priced_work { PricedWork, Signature }
import ../share/tally { WorkCount }
import ./access
import ./balance { Balance, total_of }
import ./earnings { Totals }
import ./people
import ./present { paid_days }
import ./sheet { count_waiting }
import ./state { Closing, database, State }

pub data Payslip {
  key worker_id: Text,
  worker: Text,
  email: Text,
  totals: Totals,
  balance: Balance,
}

pub Payslip is fields.Fields  // for the page's table

pub data Payroll {
  month: YearMonth,
  today: Date,
  payslips: List<Payslip>,
  totals: Totals,
  balance: Balance,
  moved_by_closing: WorkCount,
  accepted: AcceptedFigures,
  closed: Signature?,
}

// What a supervisor has to have seen to close a month. Names, waiting sheets and empty payslips are
// left out, since they may change without changing what anyone is paid.
pub data AcceptedFigures { month: YearMonth, by_worker: List<(Text, Totals, Balance)> }

fn AcceptedFigures.new(month: YearMonth, payslips: [Payslip]) -> AcceptedFigures {
  by_worker = payslips
    .map(slip => (slip.worker_id, Totals { ..slip.totals, waiting: 0 }, slip.balance))
    .filter(((_, totals, balance)) => totals != Totals([]) or balance.brought_forward != 0)
  AcceptedFigures { month, by_worker }
}

// This has every assembler, and also anyone who has left or been promoted if they have a sheet or
// an amendment in that month, or an amount brought forward.
export query for_month(staff: Staff, request: Request, now: Now, month: YearMonth?) -> Payroll {
  chosen = month else today(now).year_month()
  accounts = database.members().list().items
  database.read(request, db => payroll_of(db, User.of_staff(staff), accounts, chosen, today(now)))
}

fn payroll_of(
  db: State,
  user: User,
  accounts: [Member],
  month: YearMonth,
  current_date: Date,
) -> Payroll {
  // Each payslip has what's on that worker's own statement.
  claim if succeeds {
    every slip in result.payslips { slip.totals.are_for(db.paid_in(slip.worker_id, month)) }
  }

  claim if succeeds {
    every slip in result.payslips { slip.balance.is_for(db.ledger_of(slip.worker_id), month) }
  }

  claim if succeeds {
    every slip in result.payslips { db.names.row(slip.worker_id) == slip.worker }
  }

  // Nobody is paid twice, and nobody who has a name is left unpaid.
  claim if succeeds { result.payslips.all_distinct(slip => slip.worker_id) }
  claim if succeeds {
    every (id, _) in db.names.entries() {
      has_nothing_in(db, id, month) or result.payslips.any(slip => slip.worker_id == id)
    }
  }

  claim if succeeds {
    result.totals.pay.units == result.payslips.sum(slip => slip.totals.pay.units)
  }

  claim if succeeds {
    result.balance.to_pay.units == result.payslips.sum(slip => slip.balance.to_pay.units)
  }

  assemblers = Set.of(accounts.filter(people.is_assembling).map(it => it.id))
  emails = Map.of(accounts, it => (it.id, it.name))
  var payslips = List<Payslip>(), all_work = List<PricedWork>()
  everyone = db.names.all().to_list()
  for at, (worker_id, worker) in everyone {
    invariant every slip in payslips {
      slip.totals.are_for(db.paid_in(slip.worker_id, month))
        and slip.balance.is_for(db.ledger_of(slip.worker_id), month)
        and db.names.row(slip.worker_id) == slip.worker
    }

    invariant payslips.all_distinct(slip => slip.worker_id)
    invariant every slip in payslips {
      every i in at..everyone.size { everyone[i].0 != slip.worker_id }
    }

    invariant every i in 0..at {
      has_nothing_in(db, everyone[i].0, month)
        or payslips.any(slip => slip.worker_id == everyone[i].0)
    }

    invariant paid_days(all_work).sum(day => day.fen) == payslips.sum(slip => slip.totals.pay.units)

    (work, balance) = earnings.month_of(db, user, worker_id, month)
    if work.is_empty() and balance.brought_forward == 0 and not assemblers.has(worker_id) {
      continue
    }

    email = emails.get(worker_id) else panic("an account that has been used is never removed")
    payslips.push(Payslip { worker_id, worker, email, totals: Totals(work), balance })
    all_work.append(work)
  }

  Payroll {
    month,
    today: current_date,
    payslips,
    totals: Totals(all_work),
    balance: total_of(payslips.map(slip => slip.balance)),
    moved_by_closing: moved_by_closing(db, user, month),
    accepted: AcceptedFigures(month, payslips),
    closed: db.closing_of(month).map(it => db.directory().signature(it.by, it.at)),
  }
}

spec fn has_nothing_in(db: State, worker_id: Str, month: YearMonth) -> Bool {
  db.paid_in(worker_id, month).is_empty() and db.ledger_of(worker_id).brought_forward(month) == 0
}

// Earlier months close too, so this is everything that's waiting from before the month's end.
fn moved_by_closing(db: State, user: User, month: YearMonth) -> WorkCount {
  if db.closing_of(month) is not none { return WorkCount {} }
  rows = db.sheets.all_by(it => it.waiting).through(month.last_day()).values()
  count_waiting(rows.map(row => access.open(user, row)))
}

// This also closes any earlier months that are open, so long as they pay nothing.
export mutation close(staff: Staff, edit db: State, edit tx: Tx, seen: Seen<AcceptedFigures>) {
  (user, month) = (User.of_staff(staff), seen.value.month)
  if month >= today(tx.now).year_month() { fail calls.invalid("That month hasn't ended yet.") }
  if db.closing_of(month) is not none { fail calls.invalid("That month has already been closed.") }
  if first_to_close(db, user) is some(earlier) and earlier < month {
    fail calls.invalid(`Close {month} first, since it pays accepted sheets.`)
      .with_value("month", "{earlier}")
      .with_code("{earlier}")  // so that the page can put it in words
  }

  seen.check_unchanged(payroll_of(db, user, tx.members.list().items, month, today(tx.now)).accepted)
  db.closings.insert(month, Closing { by: tx.user_id, at: tx.now })
}

// The earliest open month that pays any accepted sheet or amendment.
fn first_to_close(db: State, user: User) -> YearMonth? {
  var paying = Set<YearMonth>()
  for row in db.sheets.all() {
    (date, saved) = (row.key().1, access.open(user, row.value()))
    if saved.status is :accepted(acceptance) { paying.add(acceptance.month(date)) }
    for decided in saved.amendments {
      if decided.outcome is :accepted(acceptance) { paying.add(acceptance.month(date)) }
    }
  }

  paying.into_list().filter(month => db.closing_of(month) is none).min()
}
