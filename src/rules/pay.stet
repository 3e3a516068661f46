// The rules on what an accepted sheet pays, and in which month.
part of state

fn check_pay(before: State, after: State, edit tx: saved_state.Tx) {
  State { sheets, .. } = after

  is_paid_when_open = sheets.all_changes(before.sheets, ((_, date), old_row, new_row) => {
    if is_accepted(old_row) { return true }
    :accepted(acceptance) = inside(new_row else return true).status else return true
    is_first_open(before, acceptance.month(date), date.year_month())
  })

  kept_months =
    tx.keeps_rule("a sheet is paid in its own month, or else the first open one", is_paid_when_open)
  proved require kept_months

  is_priced_rightly = sheets.all_changes(before.sheets, ((worker_id, date), old_row, new_row) => {
    if is_accepted(old_row) { return true }
    :accepted(acceptance) = inside(new_row else return true).status else return true
    book = book_for_rules(before, worker_id)
    book.waiting_dates().first() == date and acceptance.prices == book.sheet_prices(date)
  })

  tx.guard_rule("sheets are accepted oldest first, at what their ladders pay", is_priced_rightly)
}

fn each_line_is_priced(before: State, after: State) -> Bool {
  after.sheets.all_new_values(
    before.sheets,
    row => Sheet { lines: inside(row).lines, status: inside(row).status },
    sheet => has_a_price_for_each_line(sheet),
  )
}

fn has_a_price_for_each_line(sheet: Sheet) -> Bool {
  :accepted(Acceptance { prices, .. }) = sheet.status else return true
  prices.size == sheet.lines.size
    and every i, line in sheet.lines { prices[i].units() == line.units }
}

fn book_for_rules(db: State, worker_id: Str) -> Book {
  Book(db.directory(), Map.of(db.rows_of(worker_id), (((_, date), row)) => (date, inside(row))))
}

// ## Proofs

// If this change accepted the sheet or an amendment, that was the oldest that the worker had
// waiting, and has the right prices.
pub spec fn is_rightly_accepted(before: State, after: State, worker_id: Str, date: Date) -> Bool {
  saved = after.sheet_on(worker_id, date) else return true
  :accepted(acceptance) = saved.status else return true
  was = before.sheet_on(worker_id, date) else return false
  if was.status is :accepted(_) {
    return every i, decided in saved.amendments {
      if i >= was.amendments.size and decided.outcome is :accepted(amended) {
        was.waiting_amendment == decided.amendment and is_due(before, worker_id, date, was, amended)
      }
    }
  }

  saved.lines == was.lines
    and was.status is :waiting
    and is_due(before, worker_id, date, was, acceptance)
}

pub spec fn is_due(
  db: State,
  worker_id: Str,
  date: Date,
  saved: Sheet,
  acceptance: Acceptance,
) -> Bool {
  db.ledger_of(worker_id).are_prices_of(acceptance.prices, date, saved) and every earlier: Date {
    if earlier < date and db.sheet_on(worker_id, earlier) is some(other) {
      not ledger.is_waiting(other)
    }
  }
}
