// What review.stet's claims mean by accepting and returning. None of this is built.
part of review

// Whether the sheet, or else its latest amendment, has been accepted just as it was shown.
spec fn is_accepted_as(sheet: Sheet, shown: PricedWork) -> Bool {
  if shown.kind is :sheet(_) {
    return sheet.status is :accepted(acceptance) and shows_sheet(shown, sheet, acceptance.prices)
  }

  sheet.amendments.last() is some(Decided { amendment, outcome: :accepted(acceptance) })
    and shows_amendment(shown, amendment, acceptance.prices)
}

// The same for a return, which saves no prices.
spec fn is_returned_as(sheet: Sheet, shown: PricedWork, reason: Reason) -> Bool {
  if shown.kind is :sheet(_) {
    return sheet.status is :returned
      and sheet.last_return?.reason == reason
      and has_entries_of(shown, sheet)
  }

  sheet.amendments.last() is some(Decided { amendment, outcome: :returned(why, _) })
    and why.reason == reason
    and has_recounts_of(shown, amendment)
}

// What the proofs of `State.rules` need to know about a sheet that `by` has accepted.
spec fn is_acceptance(
  db: State,
  by: Str,
  at: Moment,
  worker_id: Str,
  date: Date,
  now: Sheet,
) -> Bool {
  was = db.sheet_on(worker_id, date) else return false
  acceptance = added_acceptance(was, now) else return false
  worker_id != by
    and was.waiting_amendment?.by != by
    and acceptance.by == by
    and acceptance.at == at
    and state.is_first_open(db, acceptance.month(date), date.year_month())
    and state.is_due(db, worker_id, date, was, acceptance)
}

// This is none unless the only difference is that what was waiting has been accepted.
spec fn added_acceptance(was: Sheet, now: Sheet) -> Acceptance? {
  if now.lines != was.lines or now.note != was.note { return none }
  if now.last_return != was.last_return or now.waiting_amendment is not none { return none }
  :accepted(first) = now.status else return none
  if was.status is :waiting {
    return if now.amendments.is_empty() { some(first) } else { none }
  }

  last = try now.amendments.last()
  :accepted(acceptance) = last.outcome else return none
  is_new = now.amendments == was.amendments + [last] and was.waiting_amendment == last.amendment
  if is_new and now.status == was.status { acceptance } else { none }
}

// Whether the tally is just what the change added to all of the accepted work.
spec fn is_added(tally: Tally, before: State, after: State) -> Bool {
  tally.count.sheets == after.sheets.sum_change(before.sheets, sheets_accepted)
    and tally.count.amendments == after.sheets.sum_change(before.sheets, amendments_accepted)
    and tally.pay.units == after.sheets.sum_change(before.sheets, fen_accepted)
}
