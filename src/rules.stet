// The rules that every change to the saved data has to follow. Each subject has a file in rules/,
// so add a new rule to that file's `check_` function.
part of state

pub State is saved_state.Stored {
  keeps_members = true
  keeps_jobs = true
  staff_role = Role.supervisor.rank()  // The lowest rank for an export that takes `Staff`.

  // This runs after every change, whichever mutation made it. If a rule is broken, nothing is
  // saved. Each `proved require` has `stet prove` show that no mutation can break that rule.
  fn rules(before: State, after: State, edit tx: saved_state.Tx) {
    // A new table won't compile until it's listed here, so that it isn't left without rules.
    State { names: _, models: _, rate_changes: _, sheets: _, withdrawn: _, closings: _ } = after

    check_names(before, after, edit tx)
    check_models(before, after, edit tx)
    check_rates(before, after, edit tx)
    check_sheets(before, after, edit tx)
    check_returns(before, after, edit tx)
    check_closings(before, after, edit tx)
    check_pay(before, after, edit tx)
    check_amendments(before, after, edit tx)

    // These two cover both sheets and amendments. The checks of prices above use the same Book as
    // the route does, so the proof goes by ledger.stet instead.
    if not tx.skips_proof {
      proved require every worker_id: Text {
        every date: Date { is_rightly_accepted(before, after, worker_id, date) }
      }

      proved require every worker_id: Text {
        every date: Date { spares_closed_months(before, after, worker_id, date) }
      }
    }
  }

  // These are true of every row, so a new release also tests them on the rows that it finds.
  fn invariants(before: State, after: State, edit checks: saved_state.Checks) {
    kept_prices = checks.keeps_rule(
      "an accepted sheet has a price for each line, for that line's units",
      each_line_is_priced(before, after),
    )
    proved require kept_prices

    checks.guard_rule("everyone who has a sheet has a name", each_worker_is_named(before, after))
  }
}

// The rules have to read everyone's sheets. Nothing else can call this.
fn inside(row: Private<Sheet>) -> Sheet {
  claim identical(result, sheet_in(row))

  row.read(private_rows.read_as(row.owner)) else never
}

fn is_accepted(row: Private<Sheet>?) -> Bool {
  inside(row else return false).status is :accepted(_)
}
