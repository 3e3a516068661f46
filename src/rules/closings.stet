// The rules on closing a month.
part of state

fn check_closings(before: State, after: State, edit tx: saved_state.Tx) {
  State { closings, .. } = after
  is_supervisor = tx.role >= Role.supervisor.rank()

  stays_closed = closings.all_changes(before.closings, (month, _, _) => not before.is_closed(month))
  kept_closings = tx.keeps_rule("a closed month stays as it was closed", stays_closed)
  proved require kept_closings

  closed_by_supervisor = closings.all_changes(before.closings, (_, _, closing) => {
    is_supervisor and closing == Closing { by: tx.user_id, at: tx.now }
  })

  kept_closers =
    tx.keeps_rule("a supervisor closes a month, in their own name", closed_by_supervisor)
  proved require kept_closers

  has_ended = closings.all_changes(
    before.closings,
    (month, _, _) => month < calendar.today(tx.now).year_month(),
  )
  kept_endings = tx.keeps_rule("a month is closed only once it has ended", has_ended)
  proved require kept_endings

  is_in_order = closings.all_changes(before.closings, (month, _, _) => skips_no_pay(before, month))
  tx.guard_rule("months that pay anything are closed in order", is_in_order)
}

// This is what the rules and the claims mean by closed.
pub fn State.is_closed(self, month: YearMonth) -> Bool {
  @closings.all().keys().any(closed => month <= closed)
}

// Whether `month` is the first that's open, counting from `earliest`.
pub fn is_first_open(db: State, month: YearMonth, earliest: YearMonth) -> Bool {
  not db.is_closed(month)
    and (month == earliest
      or (earliest < month
        and db.closings.all().keys().any(closed => closed.months_until(month) == 1)))
}

// Whether all that's accepted is paid in a month that's closed, or in this one or a later one.
fn skips_no_pay(db: State, month: YearMonth) -> Bool {
  for row in db.sheets.all() {
    (date, saved) = (row.key().1, inside(row.value()))
    if saved.status is :accepted(it) and is_open_before(db, it.month(date), month) { return false }
    for decided in saved.amendments {
      if decided.outcome is :accepted(it) and is_open_before(db, it.month(date), month) {
        return false
      }
    }
  }

  true
}

fn is_open_before(db: State, paid_in: YearMonth, month: YearMonth) -> Bool {
  paid_in < month and db.closing_of(paid_in) is none
}

// ## Proofs

// What was accepted stays as it was, and a new acceptance is paid in a month that was open.
spec fn spares_closed_months(before: State, after: State, worker_id: Str, date: Date) -> Bool {
  if before.sheet_on(worker_id, date) is some(was) and was.status is :accepted(_) {
    now = after.sheet_on(worker_id, date) else return false
    return now.lines == was.lines
      and now.status == was.status
      and (now.amendments == was.amendments
        or (now.amendments.last() is some(last)
          and now.amendments == was.amendments + [last]
          and not before.is_closed(last.month(date))))
  }

  saved = after.sheet_on(worker_id, date) else return true
  :accepted(acceptance) = saved.status else return true
  saved.amendments.is_empty() and not before.is_closed(acceptance.month(date))
}

// Every change is proved to meet the first condition, so no request alters a closed month's
// payslip.
pub proof fn a_closed_month_never_changes(
  before: State,
  after: State,
  worker_id: Str,
  month: YearMonth,
) {
  require every date: Date { spares_closed_months(before, after, worker_id, date) }
  require before.is_closed(month)

  spec was = before.ledger_of(worker_id)
  spec now = after.ledger_of(worker_id)
  claim now.paid_in(month) == was.paid_in(month)
  claim now.brought_forward(month) == was.brought_forward(month)
  claim now.to_pay(month) == was.to_pay(month)

  decreases month.year * 12 + month.month

  prove every date: Date {
    before.paid_for(worker_id, date, month) == after.paid_for(worker_id, date, month)
  } by {
    a_closed_day_never_changes(before, after, worker_id, date, month)
  }

  pays_each_day_of(before, after, worker_id, month)
  pays_each_day_of(after, before, worker_id, month)
  now.pays_the_same_as(was, month)
  if month.plus_months(-1) is some(previous) {
    a_closed_month_never_changes(before, after, worker_id, previous)
  }
}

proof fn a_closed_day_never_changes(
  before: State,
  after: State,
  worker_id: Str,
  date: Date,
  month: YearMonth,
) {
  require spares_closed_months(before, after, worker_id, date), before.is_closed(month)
  claim before.paid_for(worker_id, date, month) == after.paid_for(worker_id, date, month)
}

proof fn pays_each_day_of(a: State, b: State, worker_id: Str, month: YearMonth) {
  require every date: Date {
    a.paid_for(worker_id, date, month) == b.paid_for(worker_id, date, month)
  }

  claim a.ledger_of(worker_id).is_paid_by(b.ledger_of(worker_id), month)
}
