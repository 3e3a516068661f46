// The rules that keep a sheet's return on record, even once the sheet is withdrawn.
part of state

fn check_returns(before: State, after: State, edit tx: saved_state.Tx) {
  State { sheets, withdrawn, .. } = after

  on_sheets = sheets.all_changes(before.sheets, (key, _, _) => keeps_return(before, after, key))
  on_withdrawn =
    withdrawn.all_changes(before.withdrawn, (key, _, _) => keeps_return(before, after, key))
  kept_returns =
    tx.keeps_rule("a day's last return stays on record until its next", on_sheets and on_withdrawn)
  proved require kept_returns

  withdrawn_by_worker = withdrawn.all_changes(before.withdrawn, ((worker_id, _), _, new_row) => {
    worker_id == tx.user_id and new_row?.owner == worker_id
  })

  kept_withdrawn =
    tx.keeps_rule("a withdrawn sheet stays in its worker's name", withdrawn_by_worker)
  proved require kept_withdrawn
}

// Only a new return replaces the last, so a worker can't make one up or rub one out.
fn keeps_return(before: State, after: State, key: (Text, Date)) -> Bool {
  (after.sheets.get(key) is some(row) and inside(row).status is :returned)
    or last_return_on(after, key) == last_return_on(before, key)
}

fn last_return_on(db: State, key: (Text, Date)) -> Return? {
  inside(db.sheets.get(key) else try db.withdrawn.get(key)).last_return
}
