// The rules on writing an amendment, deciding on it and paying it.
part of state

fn check_amendments(before: State, after: State, edit tx: saved_state.Tx) {
  is_supervisor = tx.role >= Role.supervisor.rank()

  on_accepted_days = after.sheets.all_changes(before.sheets, (_, old_row, new_row) => {
    now = inside(new_row else return true)
    is_accepted(old_row) or (now.amendments.is_empty() and now.waiting_amendment is none)
  })

  kept_days = tx.keeps_rule("only an accepted day is amended", on_accepted_days)
  proved require kept_days

  only_added = all_amended(before, after, (_, was, now) => {
    (now.amendments.size == was.amendments.size or now.amendments.size == was.amendments.size + 1)
      and now.amendments[..was.amendments.size] == was.amendments
  })

  kept_decided = tx.keeps_rule("a decided amendment never changes", only_added)
  proved require kept_decided

  by_its_author = all_amended(before, after, ((worker_id, _), was, now) => {
    if newly_decided(was, now) is some(decided) {
      return was.waiting_amendment == decided.amendment and now.waiting_amendment is none
    }

    if was.waiting_amendment is some(earlier) and earlier.by != tx.user_id { return false }
    written = now.waiting_amendment else return true
    written.by == tx.user_id and written.at == tx.now and (worker_id == tx.user_id or is_supervisor)
  })

  kept_authors =
    tx.keeps_rule("an amendment is its author's, who is its worker or a supervisor", by_its_author)
  proved require kept_authors

  by_another = all_amended(before, after, ((worker_id, _), was, now) => {
    decided = newly_decided(was, now) else return true
    is_supervisor
      and tx.user_id != worker_id
      and tx.user_id != decided.amendment.by
      and match decided.outcome {
        :accepted(it) => it.by == tx.user_id and it.at == tx.now
        :returned(it, _) => it.by == tx.user_id and it.at == tx.now
      }
  })

  kept_deciders = tx.keeps_rule("every amendment takes two people", by_another)
  proved require kept_deciders

  is_paid_when_open = all_amended(before, after, ((_, date), was, now) => {
    decided = newly_decided(was, now) else return true
    is_first_open(before, decided.month(date), date.year_month())
  })

  kept_months = tx.keeps_rule(
    "an amendment goes to its own month, or else the first open one",
    is_paid_when_open,
  )
  proved require kept_months

  is_a_recount = all_amended(before, after, (_, _, now) => {
    written = now.waiting_amendment else return true
    written.lines.all(line => after.models.has(line.model_id)) and changes_what_stands(written, now)
  })

  tx.guard_rule("an amendment changes the counts that stand, on models that exist", is_a_recount)

  is_priced_rightly = all_amended(before, after, ((worker_id, date), was, now) => {
    some(:accepted(acceptance)) = newly_decided(was, now)?.outcome else return true
    book = book_for_rules(before, worker_id)
    book.waiting_dates().first() == date and acceptance.prices == book.waiting_prices(date)
  })

  tx.guard_rule("amendments are accepted in turn, at what their ladders pay", is_priced_rightly)
}

// Tests each accepted day that this change touched, as it was and as it is now.
fn all_amended(
  before: State,
  after: State,
  is_allowed: fn((Text, Date), Sheet, Sheet) -> Bool,
) -> Bool {
  after.sheets.all_changes(before.sheets, (key, old_row, new_row) => {
    (was, now) = (inside(old_row else return true), inside(new_row else return true))
    was.status is not :accepted(_) or is_allowed(key, was, now)
  })
}

fn newly_decided(was: Sheet, now: Sheet) -> Decided? { now.amendments.get(was.amendments.size) }

fn changes_what_stands(amendment: Amendment, saved: Sheet) -> Bool {
  lines = amendment.lines
  lines.any(line => line.units != line.was)
    and lines.all(line => line.was == saved.standing(line.model_id))
    and saved.model_ids().all(id => saved.standing(id) == 0 or lines.any(it => it.model_id == id))
}
