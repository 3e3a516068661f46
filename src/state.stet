// What the server saves, and the rules that it follows. Rows are held in memory, and each change is
// synced to a log on disk before the reply is sent.
import unicode
import server/members
import server/saved_state
import server/store
import ../share/ladder { Ladder }
import ./roles { Role }

// A form shows the message that follows each `where`.
pub type UserName = Text
  where not it.is_blank() and it.char_count() <= 100, "Enter a name of up to 100 characters."

pub type ModelName = Text
  where not it.is_blank() and it.char_count() <= 60, "Enter a name of up to 60 characters."

pub data Model { name: ModelName, ladder: Ladder, is_retired: Bool = false }

// Who gave a model this ladder, and when.
pub data RateChange { ladder: Ladder, by: Text, at: Moment }

pub data ModelIndexes { name: store.Index<Text> }

pub ModelIndexes is store.Indexes<Text, Model> {
  fn add_keys(edit self, _id: Text, model: Model) { @name.add_unique(unicode.name_key(model.name)) }
}

pub type State {
  // By user id. Show these to others, and not email addresses.
  pub names: store.Table<Text, UserName> = store.Table(),
  pub models: store.Table<Text, Model, store.InMemory, ModelIndexes> = store.Table(),  // by id
  pub rate_changes: store.Table<(Text, Text), RateChange> = store.Table(),  // by model and id
}

pub State is store.Tables

pub const database = saved_state.Database<State>.new()

// Users sign in with an email address that they've shown is theirs. Their session is in a cookie.
pub const store_options: saved_state.Options = saved_state.Options {
  members: members.Options {
    token_transport: :cookie,
    names: :confirmed_emails,
    top_role: Role.admin.rank(),  // so that an admin who leaves can be removed by another
  },
}

pub State is saved_state.Stored {
  keeps_members = true
  keeps_jobs = true
  staff_role = Role.supervisor.rank()  // The lowest rank for an export that takes `Staff`.

  // This runs after every change, whichever mutation made it. If a rule is broken, nothing is
  // saved. Each `proved require` has `stet prove` show that no mutation can break that rule.
  fn rules(before: State, after: State, edit tx: saved_state.Tx) {
    State { names, models, rate_changes } = after
    is_supervisor = tx.role >= Role.supervisor.rank()

    only_own_name = names.all_changes(before.names, (member_id, _, _) => member_id == tx.user_id)
    tx.guard_rule("only a supervisor can set someone else's name", only_own_name or is_supervisor)

    models_by_supervisor = models.all_changes(before.models, (_, _, _) => is_supervisor)
    kept_models = tx.keeps_rule("only a supervisor changes a model", models_by_supervisor)
    proved require kept_models

    none_removed = models.all_changes(before.models, (_, _, model) => model is not none)
    kept_every_model = tx.keeps_rule("a model is never deleted", none_removed)
    proved require kept_every_model

    is_recorded = models.all_changes(before.models, (id, old_model, new_model) => {
      old_model?.ladder == new_model?.ladder
        or rate_changes.count_under(id) > before.rate_changes.count_under(id)
    })

    history_is_fixed = rate_changes.all_old_rows(before.rate_changes, _ => false)
    kept_history =
      tx.keeps_rule("every change of rates stays on record", is_recorded and history_is_fixed)
    proved require kept_history
  }
}
