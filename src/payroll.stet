// Everyone's pay for a month.
import fields
import time { Date, YearMonth }
import server/backend { Now, Request, Staff, User }
import ../share/calendar { today }
import ./access
import ./book { PricedSheet }
import ./earnings { Totals }
import ./people
import ./state { database }

pub data Payslip { key worker_id: Text, worker: Text, totals: Totals }

pub Payslip is fields.Fields  // for the page's table

pub data Payroll { month: YearMonth, today: Date, payslips: List<Payslip>, totals: Totals }

// This has every assembler, and also anyone who has left or been promoted if they worked that
// month.
export query for_month(staff: Staff, request: Request, now: Now, month: YearMonth?) -> Payroll {
  chosen = month else today(now).year_month()
  assemblers = Set.of(people.assembler_ids(staff))
  database.read(request, db => {
    var payslips = List<Payslip>(), all_sheets = List<PricedSheet>()
    for (worker_id, worker) in db.names.all().to_list() {
      sheets = access.book_of(db, User.of_staff(staff), worker_id).month(db.directory(), chosen)
      if sheets.is_empty() and not assemblers.has(worker_id) { continue }
      payslips.push(Payslip { worker_id, worker, totals: Totals(sheets) })
      all_sheets.append(sheets)
    }

    Payroll { month: chosen, today: today(now), payslips, totals: Totals(all_sheets) }
  })
}
