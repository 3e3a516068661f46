// The rules on people's names.
part of state

fn check_names(before: State, after: State, edit tx: saved_state.Tx) {
  State { names, .. } = after
  is_supervisor = tx.role >= Role.supervisor.rank()
  is_admin = tx.role >= Role.admin.rank()

  names_by_admin = names.all_changes(before.names, (_, _, name) => is_admin or name is none)
  kept_names = tx.keeps_rule("only an admin sets a name", names_by_admin)
  proved require kept_names

  // A name goes when its invitation is withdrawn.
  removed_by_supervisor = names.all_old_rows(before.names, _ => is_supervisor)
  kept_removals = tx.keeps_rule("only a supervisor removes a name", removed_by_supervisor)
  proved require kept_removals

  names_differ =
    names.all_new_values(before.names, name => name, name => after.called(name).size == 1)
  tx.guard_rule("nobody is given a name that someone else has", names_differ)
}

// The payroll goes through the names, so it would miss a worker who had none.
fn each_worker_is_named(before: State, after: State) -> Bool {
  are_named = after.sheets.all_changes(before.sheets, ((id, _), _, _) => after.names.has(id))
  stay_named = after.names.all_changes(before.names, (id, _, name) => {
    name is not none or after.sheets.count_under(id) == 0
  })

  are_named and stay_named
}
