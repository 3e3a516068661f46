// Everyone's pay for a month.
import fields
import time { Date, YearMonth }
import server/backend { Now, Request, Staff, User }
import server/members { Member }
import ../share/calendar { today }
import ./balance { Balance, total_of }
import ./book { PricedSheet, paid_days }
import ./earnings { Totals }
import ./people
import ./state { database, State }

pub data Payslip {
  key worker_id: Text,
  worker: Text,
  email: Text,
  totals: Totals,
  balance: Balance,
}

pub Payslip is fields.Fields  // for the page's table

pub data Payroll {
  month: YearMonth,
  today: Date,
  payslips: List<Payslip>,
  totals: Totals,
  balance: Balance,
}

// This has every assembler, and also anyone who has left or been promoted if they have a sheet
// in that month or an amount brought forward.
export query for_month(staff: Staff, request: Request, now: Now, month: YearMonth?) -> Payroll {
  chosen = month else today(now).year_month()
  accounts = database.members().list().items
  database.read(request, db => payroll_of(db, User.of_staff(staff), accounts, chosen, today(now)))
}

fn payroll_of(
  db: State,
  user: User,
  accounts: [Member],
  month: YearMonth,
  current_date: Date,
) -> Payroll {
  // Each payslip has what's on that worker's own statement.
  claim if succeeds {
    every slip in result.payslips { slip.totals.are_for(db.paid_in(slip.worker_id, month)) }
  }

  claim if succeeds {
    every slip in result.payslips { db.names.row(slip.worker_id) == slip.worker }
  }

  // Nobody is paid twice, and nobody who has a name is left unpaid.
  claim if succeeds { result.payslips.all_distinct(slip => slip.worker_id) }
  claim if succeeds {
    every (id, _) in db.names.entries() {
      db.paid_in(id, month).is_empty() or result.payslips.any(slip => slip.worker_id == id)
    }
  }

  claim if succeeds {
    result.totals.pay.units == result.payslips.sum(slip => slip.totals.pay.units)
  }

  assemblers = Set.of(accounts.filter(people.is_assembling).map(it => it.id))
  emails = Map.of(accounts, it => (it.id, it.name))
  var payslips = List<Payslip>(), all_sheets = List<PricedSheet>()
  everyone = db.names.all().to_list()
  for at, (worker_id, worker) in everyone {
    invariant every slip in payslips {
      slip.totals.are_for(db.paid_in(slip.worker_id, month))
        and db.names.row(slip.worker_id) == slip.worker
    }

    invariant payslips.all_distinct(slip => slip.worker_id)
    invariant every slip in payslips {
      every i in at..everyone.size { everyone[i].0 != slip.worker_id }
    }

    invariant every i in 0..at {
      db.paid_in(everyone[i].0, month).is_empty()
        or payslips.any(slip => slip.worker_id == everyone[i].0)
    }

    invariant paid_days(all_sheets).sum(day => day.fen)
      == payslips.sum(slip => slip.totals.pay.units)

    (sheets, balance) = earnings.month_of(db, user, worker_id, month)
    if sheets.is_empty() and balance.brought_forward == 0 and not assemblers.has(worker_id) {
      continue
    }

    email = emails.get(worker_id) else panic("an account that has been used is never removed")
    payslips.push(Payslip { worker_id, worker, email, totals: Totals(sheets), balance })
    all_sheets.append(sheets)
  }

  Payroll {
    month,
    today: current_date,
    payslips,
    totals: Totals(all_sheets),
    balance: total_of(payslips.map(slip => slip.balance)),
  }
}
