// The models of engraver and their ladders, which supervisors set.
import calls { Edit }
import server/backend { Staff, Tx }
import ../share/ladder { Ladder }
import ./account
import ./state { State }

pub type ModelName = state.ModelName

pub data Details { name: ModelName, ladder: Ladder, is_retired: Bool = false }
pub data Model { key id: Text, details: Details }
pub data RateChange { key id: Text, ladder: Ladder, by: Text, at: Moment }

fn Details.new(saved: state.Model) -> Details {
  Details { name: saved.name, ladder: saved.ladder, is_retired: saved.is_retired }
}

pub fn find(db: State, id: Str) -> state.Model {
  db.models.get(id) else fail calls.not_found("There's no such model.")
}

// In the order of their names.
export query list(_: Staff, db: State) -> List<Model> {
  db.models.all_by(it => it.name).map(row => Model { id: row.key(), details: Details(row.value()) })
}

export query one(_: Staff, db: State, id: Text) -> Model {
  Model { id, details: Details(find(db, id)) }
}

// The newest comes first.
export query rate_changes(_: Staff, db: State, id: Text) -> List<RateChange> {
  db.rate_changes.all().under(id).reversed().map(row => {
    state.RateChange { ladder, by, at } = row.value()
    RateChange { id: row.key().1, ladder, by: account.name_of(db, by), at }
  })
}

// Returns the new model's id.
export mutation add(_: Staff, edit db: State, edit tx: Tx, details: Details) -> Text {
  id = tx.new_id()
  save(edit db, edit tx, id, details)
  id
}

export mutation update(
  _: Staff,
  edit db: State,
  edit tx: Tx,
  id: Text,
  change: Edit<Details>,
) -> Details {
  details = change.over(Details(find(db, id)))
  save(edit db, edit tx, id, details)
  details
}

fn save(edit db: State, edit tx: Tx, id: Str, details: Details) {
  Details { name, ladder, is_retired } = details
  check_name_is_free(db, id, name)
  if db.models.get(id)?.ladder != ladder {
    db.rate_changes.insert((id, tx.new_id()), state.RateChange {
      ladder,
      by: tx.user_id,
      at: tx.now,
    })
  }

  db.models.put(id, state.Model { name, ladder, is_retired })
}

// A model may keep its name, so that one which already has a twin can still be given rates or
// retired.
fn check_name_is_free(db: State, id: Str, name: Str) {
  if db.models.get(id)?.name != name and db.models_called(name).any(other_id => other_id != id) {
    fail calls.invalid("Another model has that name.", field: "name")
  }
}
