// The rules that every change to the saved data has to follow.
part of state

pub State is saved_state.Stored {
  keeps_members = true
  keeps_jobs = true
  staff_role = Role.supervisor.rank()  // The lowest rank for an export that takes `Staff`.

  // This runs after every change, whichever mutation made it. If a rule is broken, nothing is
  // saved. Each `proved require` has `stet prove` show that no mutation can break that rule.
  fn rules(before: State, after: State, edit tx: saved_state.Tx) {
    State { names, models, rate_changes, sheets, withdrawn, closings } = after
    is_supervisor = tx.role >= Role.supervisor.rank()
    is_admin = tx.role >= Role.admin.rank()

    names_by_admin = names.all_changes(before.names, (_, _, name) => is_admin or name is none)
    kept_names = tx.keeps_rule("only an admin sets a name", names_by_admin)
    proved require kept_names

    // A name goes when its invitation is withdrawn.
    removed_by_supervisor = names.all_old_rows(before.names, _ => is_supervisor)
    kept_removals = tx.keeps_rule("only a supervisor removes a name", removed_by_supervisor)
    proved require kept_removals

    names_differ =
      names.all_new_values(before.names, name => name, name => after.called(name).size == 1)
    tx.guard_rule("nobody is given a name that someone else has", names_differ)

    models_by_supervisor = models.all_changes(before.models, (_, _, _) => is_supervisor)
    kept_models = tx.keeps_rule("only a supervisor changes a model", models_by_supervisor)
    proved require kept_models

    models_differ = models.all_new_values(
      before.models,
      model => model.name,
      name => after.models_called(name).size == 1,
    )
    tx.guard_rule("no model is given a name that another has", models_differ)

    none_removed = models.all_changes(before.models, (_, _, model) => model is not none)
    kept_every_model = tx.keeps_rule("a model is never deleted", none_removed)
    proved require kept_every_model

    is_recorded = models.all_changes(before.models, (id, old_model, new_model) => {
      old_model?.ladder == new_model?.ladder
        or rate_changes.count_under(id) == before.rate_changes.count_under(id) + 1
    })

    history_is_fixed = rate_changes.all_old_rows(before.rate_changes, _ => false)
    kept_history =
      tx.keeps_rule("every change of rates stays on record", is_recorded and history_is_fixed)
    proved require kept_history

    records_are_true = rate_changes.all_changes(before.rate_changes, ((id, _), _, new_record) => {
      record = new_record else return true
      record.by == tx.user_id
        and record.at == tx.now
        and models.get(id)?.ladder == record.ladder
        and before.models.get(id)?.ladder != record.ladder
    })

    kept_records =
      tx.keeps_rule("a record of rates has the new ladder, who set it and when", records_are_true)
    proved require kept_records

    is_filed_rightly = sheets.all_changes(before.sheets, ((worker_id, date), old_row, new_row) => {
      row = new_row else return true
      row.owner == worker_id and (old_row is not none or date <= calendar.today(tx.now))
    })

    kept_filing =
      tx.keeps_rule("a sheet is in its worker's name, for a day that has come", is_filed_rightly)
    proved require kept_filing

    // Only its amendments may change, and those have rules of their own.
    accepted_is_final = sheets.all_changes(before.sheets, (_, old_row, new_row) => {
      not is_accepted(old_row) or is_same_sheet(old_row, new_row)
    })

    kept_accepted = tx.keeps_rule("an accepted sheet never changes", accepted_is_final)
    proved require kept_accepted

    no_own_decision = sheets.all_changes(before.sheets, ((worker_id, _), old_row, new_row) => {
      row = new_row else return true
      is_accepted(old_row) or worker_id != tx.user_id or inside(row).status is :waiting
    })

    kept_decisions = tx.keeps_rule("nobody accepts or returns their own sheet", no_own_decision)
    proved require kept_decisions

    others_only_decide = sheets.all_changes(before.sheets, ((worker_id, _), old_row, new_row) => {
      is_accepted(old_row)
        or worker_id == tx.user_id
        or (is_supervisor and is_decision(old_row, new_row))
    })

    kept_authors = tx.keeps_rule(
      "only its worker writes a sheet, and only a supervisor decides on it",
      others_only_decide,
    )
    proved require kept_authors

    signed_truly = sheets.all_changes(before.sheets, (_, old_row, new_row) => {
      is_accepted(old_row) or is_signed_truly(inside(new_row else return true), tx.user_id, tx.now)
    })

    kept_signatures = tx.keeps_rule("a decision says who made it, and when", signed_truly)
    proved require kept_signatures

    on_sheets = sheets.all_changes(before.sheets, (key, _, _) => keeps_return(before, after, key))
    on_withdrawn =
      withdrawn.all_changes(before.withdrawn, (key, _, _) => keeps_return(before, after, key))
    kept_returns = tx.keeps_rule(
      "a day's last return stays on record until its next",
      on_sheets and on_withdrawn,
    )
    proved require kept_returns

    withdrawn_by_worker = withdrawn.all_changes(before.withdrawn, ((worker_id, _), _, new_row) => {
      worker_id == tx.user_id and new_row?.owner == worker_id
    })

    kept_withdrawn =
      tx.keeps_rule("a withdrawn sheet stays in its worker's name", withdrawn_by_worker)
    proved require kept_withdrawn

    models_exist = sheets.all_new_values(
      before.sheets,
      row => inside(row).lines,
      lines => lines.all(line => models.has(line.model_id)),
    )
    tx.guard_rule("a sheet's models exist", models_exist)

    is_paid_when_open = sheets.all_changes(before.sheets, ((_, date), old_row, new_row) => {
      if is_accepted(old_row) { return true }
      :accepted(acceptance) = inside(new_row else return true).status else return true
      is_first_open(before, acceptance.month(date), date.year_month())
    })

    kept_months = tx.keeps_rule(
      "a sheet is paid in its own month, or else the first open one",
      is_paid_when_open,
    )
    proved require kept_months

    stays_closed =
      closings.all_changes(before.closings, (month, _, _) => not before.is_closed(month))
    kept_closings = tx.keeps_rule("a closed month stays as it was closed", stays_closed)
    proved require kept_closings

    closed_by_supervisor = closings.all_changes(before.closings, (_, _, closing) => {
      is_supervisor and closing == Closing { by: tx.user_id, at: tx.now }
    })

    kept_closers =
      tx.keeps_rule("a supervisor closes a month, in their own name", closed_by_supervisor)
    proved require kept_closers

    has_ended = closings.all_changes(
      before.closings,
      (month, _, _) => month < calendar.today(tx.now).year_month(),
    )
    kept_endings = tx.keeps_rule("a month is closed only once it has ended", has_ended)
    proved require kept_endings

    is_in_order =
      closings.all_changes(before.closings, (month, _, _) => skips_no_pay(before, month))
    tx.guard_rule("months that pay anything are closed in order", is_in_order)

    is_priced_rightly = sheets.all_changes(before.sheets, ((worker_id, date), old_row, new_row) => {
      if is_accepted(old_row) { return true }
      :accepted(acceptance) = inside(new_row else return true).status else return true
      book = book_for_rules(before, worker_id)
      book.waiting_dates().first() == date and acceptance.prices == book.sheet_prices(date)
    })

    tx.guard_rule("sheets are accepted oldest first, at what their ladders pay", is_priced_rightly)
    check_amendments(before, after, edit tx)

    // The checks of prices use the same Book as the route does. The proof goes by ledger.stet
    // instead.
    if not tx.skips_proof {
      proved require every worker_id: Text {
        every date: Date { is_rightly_accepted(before, after, worker_id, date) }
      }

      proved require every worker_id: Text {
        every date: Date { spares_closed_months(before, after, worker_id, date) }
      }
    }
  }

  // These are true of every row, so a new release also tests them on the rows that it finds.
  fn invariants(before: State, after: State, edit checks: saved_state.Checks) {
    prices_match = after.sheets.all_new_values(
      before.sheets,
      row => Sheet { lines: inside(row).lines, status: inside(row).status },
      sheet => has_a_price_for_each_line(sheet),
    )

    kept_prices = checks.keeps_rule(
      "an accepted sheet has a price for each line, for that line's units",
      prices_match,
    )
    proved require kept_prices

    // The payroll goes through the names, so it would miss a worker who had none.
    are_named = after.sheets.all_changes(before.sheets, ((id, _), _, _) => after.names.has(id))
    stay_named = after.names.all_changes(before.names, (id, _, name) => {
      name is not none or after.sheets.count_under(id) == 0
    })

    checks.guard_rule("everyone who has a sheet has a name", are_named and stay_named)
  }
}

fn has_a_price_for_each_line(sheet: Sheet) -> Bool {
  :accepted(Acceptance { prices, .. }) = sheet.status else return true
  prices.size == sheet.lines.size
    and every i, line in sheet.lines { prices[i].units() == line.units }
}

// If this change accepted the sheet or an amendment, that was the oldest that the worker had
// waiting, and has the right prices.
pub spec fn is_rightly_accepted(before: State, after: State, worker_id: Str, date: Date) -> Bool {
  saved = after.sheet_on(worker_id, date) else return true
  :accepted(acceptance) = saved.status else return true
  was = before.sheet_on(worker_id, date) else return false
  if was.status is :accepted(_) {
    return every i, decided in saved.amendments {
      if i >= was.amendments.size and decided.outcome is :accepted(amended) {
        was.waiting_amendment == decided.amendment and is_due(before, worker_id, date, was, amended)
      }
    }
  }

  saved.lines == was.lines
    and was.status is :waiting
    and is_due(before, worker_id, date, was, acceptance)
}

pub spec fn is_due(
  db: State,
  worker_id: Str,
  date: Date,
  saved: Sheet,
  acceptance: Acceptance,
) -> Bool {
  db.ledger_of(worker_id).are_prices_of(acceptance.prices, date, saved) and every earlier: Date {
    if earlier < date and db.sheet_on(worker_id, earlier) is some(other) {
      not ledger.is_waiting(other)
    }
  }
}

// What was accepted stays as it was, and a new acceptance is paid in a month that was open.
spec fn spares_closed_months(before: State, after: State, worker_id: Str, date: Date) -> Bool {
  if before.sheet_on(worker_id, date) is some(was) and was.status is :accepted(_) {
    now = after.sheet_on(worker_id, date) else return false
    return now.lines == was.lines
      and now.status == was.status
      and (now.amendments == was.amendments
        or (now.amendments.last() is some(last)
          and now.amendments == was.amendments + [last]
          and not before.is_closed(last.month(date))))
  }

  saved = after.sheet_on(worker_id, date) else return true
  :accepted(acceptance) = saved.status else return true
  saved.amendments.is_empty() and not before.is_closed(acceptance.month(date))
}

// Every change is proved to meet the first condition, so no request alters a closed month's
// payslip.
pub proof fn a_closed_month_never_changes(
  before: State,
  after: State,
  worker_id: Str,
  month: YearMonth,
) {
  require every date: Date { spares_closed_months(before, after, worker_id, date) }
  require before.is_closed(month)

  spec was = before.ledger_of(worker_id)
  spec now = after.ledger_of(worker_id)
  claim now.paid_in(month) == was.paid_in(month)
  claim now.brought_forward(month) == was.brought_forward(month)
  claim now.to_pay(month) == was.to_pay(month)

  decreases month.year * 12 + month.month

  prove every date: Date {
    before.paid_for(worker_id, date, month) == after.paid_for(worker_id, date, month)
  } by {
    a_closed_day_never_changes(before, after, worker_id, date, month)
  }

  pays_each_day_of(before, after, worker_id, month)
  pays_each_day_of(after, before, worker_id, month)
  now.pays_the_same_as(was, month)
  if month.plus_months(-1) is some(previous) {
    a_closed_month_never_changes(before, after, worker_id, previous)
  }
}

proof fn a_closed_day_never_changes(
  before: State,
  after: State,
  worker_id: Str,
  date: Date,
  month: YearMonth,
) {
  require spares_closed_months(before, after, worker_id, date), before.is_closed(month)
  claim before.paid_for(worker_id, date, month) == after.paid_for(worker_id, date, month)
}

proof fn pays_each_day_of(a: State, b: State, worker_id: Str, month: YearMonth) {
  require every date: Date {
    a.paid_for(worker_id, date, month) == b.paid_for(worker_id, date, month)
  }

  claim a.ledger_of(worker_id).is_paid_by(b.ledger_of(worker_id), month)
}

// The rules have to read everyone's sheets. Nothing else can call this.
fn inside(row: Private<Sheet>) -> Sheet {
  claim identical(result, sheet_in(row))

  row.read(private_rows.read_as(row.owner)) else never
}

fn book_for_rules(db: State, worker_id: Str) -> Book {
  Book(db.directory(), Map.of(db.rows_of(worker_id), (((_, date), row)) => (date, inside(row))))
}

fn is_accepted(row: Private<Sheet>?) -> Bool {
  inside(row else return false).status is :accepted(_)
}

fn is_same_sheet(old_row: Private<Sheet>?, new_row: Private<Sheet>?) -> Bool {
  (was, now) = (inside(old_row else return false), inside(new_row else return false))
  now == Sheet { ..was, amendments: now.amendments, waiting_amendment: now.waiting_amendment }
}

// Whether a waiting sheet was accepted or returned, with what its worker wrote left alone.
fn is_decision(old_row: Private<Sheet>?, new_row: Private<Sheet>?) -> Bool {
  (was, now) = (inside(old_row else return false), inside(new_row else return false))
  was.status is :waiting
    and now.status is not :waiting
    and now.lines == was.lines
    and now.note == was.note
}

// Only a new return replaces the last, so a worker can't make one up or rub one out.
fn keeps_return(before: State, after: State, key: (Text, Date)) -> Bool {
  (after.sheets.get(key) is some(row) and inside(row).status is :returned)
    or last_return_on(after, key) == last_return_on(before, key)
}

fn last_return_on(db: State, key: (Text, Date)) -> Return? {
  inside(db.sheets.get(key) else try db.withdrawn.get(key)).last_return
}

// This is what the rules and the claims mean by closed.
pub fn State.is_closed(self, month: YearMonth) -> Bool {
  @closings.all().keys().any(closed => month <= closed)
}

// Whether `month` is the first that's open, counting from `earliest`.
pub fn is_first_open(db: State, month: YearMonth, earliest: YearMonth) -> Bool {
  not db.is_closed(month)
    and (month == earliest
      or (earliest < month
        and db.closings.all().keys().any(closed => closed.months_until(month) == 1)))
}

// Whether all that's accepted is paid in a month that's closed, or in this one or a later one.
fn skips_no_pay(db: State, month: YearMonth) -> Bool {
  for row in db.sheets.all() {
    (date, saved) = (row.key().1, inside(row.value()))
    if saved.status is :accepted(it) and is_open_before(db, it.month(date), month) { return false }
    for decided in saved.amendments {
      if decided.outcome is :accepted(it) and is_open_before(db, it.month(date), month) {
        return false
      }
    }
  }

  true
}

fn is_open_before(db: State, paid_in: YearMonth, month: YearMonth) -> Bool {
  paid_in < month and db.closing_of(paid_in) is none
}

fn is_signed_truly(sheet: Sheet, user_id: Str, now: Moment) -> Bool {
  match sheet.status {
    :waiting => true
    :returned => sheet.last_return is some(it) and it.by == user_id and it.at == now
    :accepted(it) => it.by == user_id and it.at == now
  }
}
