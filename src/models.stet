// The models of engraver and their ladders, which supervisors set.
import calls
import unicode
import server/backend { Staff, Tx }
import ../share/ladder { Ladder }
import ./state { State }

pub type ModelName = state.ModelName

pub data Details { name: ModelName, ladder: Ladder }
pub data Model { key id: Text, details: Details }

// In the order of their names.
export query list(_: Staff, db: State) -> List<Model> {
  db.models.all_by(it => it.name).map(row => {
    saved = row.value()
    Model { id: row.key(), details: Details { name: saved.name, ladder: saved.ladder } }
  })
}

// Returns the new model's id.
export mutation add(_: Staff, edit db: State, edit tx: Tx, details: Details) -> Text {
  id = tx.new_id()
  check_name_is_free(db, id, details.name)
  db.models.insert(id, state.Model { name: details.name, ladder: details.ladder })
  id
}

fn check_name_is_free(db: State, id: Str, name: Str) {
  (holder_id, _) = db.models.find(it => it.name, unicode.name_key(name)) else return
  if holder_id != id {
    fail calls.invalid("Another model has that name.", field: "name")
  }
}
