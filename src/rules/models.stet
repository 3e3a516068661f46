// The rules on models, and on the history of their rates.
part of state

fn check_models(before: State, after: State, edit tx: saved_state.Tx) {
  State { models, .. } = after
  is_supervisor = tx.role >= Role.supervisor.rank()

  models_by_supervisor = models.all_changes(before.models, (_, _, _) => is_supervisor)
  kept_models = tx.keeps_rule("only a supervisor changes a model", models_by_supervisor)
  proved require kept_models

  models_differ = models.all_new_values(
    before.models,
    model => model.name,
    name => after.models_called(name).size == 1,
  )
  tx.guard_rule("no model is given a name that another has", models_differ)

  none_removed = models.all_changes(before.models, (_, _, model) => model is not none)
  kept_every_model = tx.keeps_rule("a model is never deleted", none_removed)
  proved require kept_every_model
}

fn check_rates(before: State, after: State, edit tx: saved_state.Tx) {
  State { models, rate_changes, .. } = after

  is_recorded = models.all_changes(before.models, (id, old_model, new_model) => {
    old_model?.ladder == new_model?.ladder
      or rate_changes.count_under(id) == before.rate_changes.count_under(id) + 1
  })

  history_is_fixed = rate_changes.all_old_rows(before.rate_changes, _ => false)
  kept_history =
    tx.keeps_rule("every change of rates stays on record", is_recorded and history_is_fixed)
  proved require kept_history

  records_are_true = rate_changes.all_changes(before.rate_changes, ((id, _), _, new_record) => {
    record = new_record else return true
    record.by == tx.user_id
      and record.at == tx.now
      and models.get(id)?.ladder == record.ladder
      and before.models.get(id)?.ladder != record.ladder
  })

  kept_records =
    tx.keeps_rule("a record of rates has the new ladder, who set it and when", records_are_true)
  proved require kept_records
}
