// Where a worker stands on each model's ladder, counting their waiting sheets too.
import time { Date }
import server/backend { Now, User }
import ../share/calendar { today }
import ../share/ladder { Ladder, Practice }
import ./access
import ./book { Book }
import ./state { Directory, State }

pub data Place {
  key model_id: Text,
  model: Text,
  ladder: Ladder,
  practice: Practice,  // This is what a unit that's built today would begin from.
  units_built: Int,
  last_built: Date?,
  days_away: Int?,  // This is there if they've been away long enough to move back.
}

// With no `worker_id`, these are the user's own. The model that they built last comes first.
export query list(user: User, db: State, now: Now, worker_id: Text?) -> List<Place> {
  places_in(access.book_of(db, user, worker_id else user.id), db.directory(), today(now))
}

fn places_in(book: Book, directory: Directory, date: Date) -> List<Place> {
  var places = List<Place>()
  for (model_id, model) in directory.models.all_by(it => it.name).to_list() {
    if model.is_retired { continue }
    history = book.history(model_id)
    standing = history.standing()
    places.push(Place {
      model_id,
      model: model.name,
      ladder: model.ladder,
      practice: standing.practice_on(date, model.ladder),
      units_built: history.units_built(),
      last_built: standing.last_built,
      days_away: standing.long_break(date, model.ladder),
    })
  }

  places.sorted_by(place => (place.last_built is none, -(place.last_built?.day_number() else 0)))
}
