// The rules on who writes a sheet, and who decides on it.
part of state

fn check_sheets(before: State, after: State, edit tx: saved_state.Tx) {
  State { models, sheets, .. } = after
  is_supervisor = tx.role >= Role.supervisor.rank()

  is_filed_rightly = sheets.all_changes(before.sheets, ((worker_id, date), old_row, new_row) => {
    row = new_row else return true
    row.owner == worker_id and (old_row is not none or date <= calendar.today(tx.now))
  })

  kept_filing =
    tx.keeps_rule("a sheet is in its worker's name, for a day that has come", is_filed_rightly)
  proved require kept_filing

  // Only its amendments may change, and those have rules of their own.
  accepted_is_final = sheets.all_changes(before.sheets, (_, old_row, new_row) => {
    not is_accepted(old_row) or is_same_sheet(old_row, new_row)
  })

  kept_accepted = tx.keeps_rule("an accepted sheet never changes", accepted_is_final)
  proved require kept_accepted

  no_own_decision = sheets.all_changes(before.sheets, ((worker_id, _), old_row, new_row) => {
    row = new_row else return true
    is_accepted(old_row) or worker_id != tx.user_id or inside(row).status is :waiting
  })

  kept_decisions = tx.keeps_rule("nobody accepts or returns their own sheet", no_own_decision)
  proved require kept_decisions

  others_only_decide = sheets.all_changes(before.sheets, ((worker_id, _), old_row, new_row) => {
    is_accepted(old_row)
      or worker_id == tx.user_id
      or (is_supervisor and is_decision(old_row, new_row))
  })

  kept_authors = tx.keeps_rule(
    "only its worker writes a sheet, and only a supervisor decides on it",
    others_only_decide,
  )
  proved require kept_authors

  signed_truly = sheets.all_changes(before.sheets, (_, old_row, new_row) => {
    is_accepted(old_row) or is_signed_truly(inside(new_row else return true), tx.user_id, tx.now)
  })

  kept_signatures = tx.keeps_rule("a decision says who made it, and when", signed_truly)
  proved require kept_signatures

  models_exist = sheets.all_new_values(
    before.sheets,
    row => inside(row).lines,
    lines => lines.all(line => models.has(line.model_id)),
  )
  tx.guard_rule("a sheet's models exist", models_exist)
}

fn is_same_sheet(old_row: Private<Sheet>?, new_row: Private<Sheet>?) -> Bool {
  (was, now) = (inside(old_row else return false), inside(new_row else return false))
  now == Sheet { ..was, amendments: now.amendments, waiting_amendment: now.waiting_amendment }
}

// Whether a waiting sheet was accepted or returned, with what its worker wrote left alone.
fn is_decision(old_row: Private<Sheet>?, new_row: Private<Sheet>?) -> Bool {
  (was, now) = (inside(old_row else return false), inside(new_row else return false))
  was.status is :waiting
    and now.status is not :waiting
    and now.lines == was.lines
    and now.note == was.note
}

fn is_signed_truly(sheet: Sheet, user_id: Str, now: Moment) -> Bool {
  match sheet.status {
    :waiting => true
    :returned => sheet.last_return is some(it) and it.by == user_id and it.at == now
    :accepted(it) => it.by == user_id and it.at == now
  }
}
