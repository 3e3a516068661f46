// A worker's place on each ladder.
import icons { Icon }
import locale
import messages
import ../../src/places { Place }
import ./format { yuan }
import ./layout { Shell }
import ./staircase { Staircase }

table Say                              | text: Literal? {
  title                                | `My ladders`
  intro                                | `Your first units of a model pay the most. Sheets that are waiting count here too.`
  no_models                            | `There are no models yet.`
  next_unit                            | `for the next unit`
  left_on_step(count: Int, rate: Text) | `{count, number} more at this rate, and then {rate}.`
  standard                             | `This is the standard rate.`
  never_built                          | `Not built yet`
  built(count: Int, day: Text)         | `{count, number} built, most recently on {day}`
  moved_back(days: Int)                | `Back one step after {days} days away`
  moves_back(day: Text)                | `Moves back a step if not built again before {day}.`
}

Say is translated

view LaddersScreen() at "/ladders" in Shell {
  live own_places = await Server.places.list(none)

  <title>{say(:title)}</title>
  <header><hgroup><h1>{say(:title)}</h1><p>{say(:intro)}</p></hgroup></header>
  <PlaceCards all_places={@own_places}/>
}

pub view PlaceCards(all_places: List<Place>) {
  if all_places.is_empty() { <p class="empty">{say(:no_models)}</p> }
  <div class="cards">
    for place in all_places { <PlaceCard place={place}/> }
  </div>
}

view PlaceCard(place: Place) {
  live step = place.ladder.step_at(place.practice)

  <article class="card stack place">
    <div class="heading">
      <hgroup><h2>{place.model}</h2><p class="record">{record(place)}</p></hgroup>
      <p class="next">
        <b>{yuan(place.ladder.rate_of(@step))}</b> <small>{say(:next_unit)}</small>
      </p>
    </div>
    <Staircase ladder={place.ladder} practice={place.practice}/>
    <div>
      <p class="outlook">{outlook(place, @step)}</p>
      if place.days_away is some(days) {
        <p class="break extra-pay"><Icon name={icons.undo_2}/>{say(:moved_back(days))}</p>
      } else if place.last_built?.plus_days(place.ladder.break_days) is some(date) {
        <p class="break muted">{say(:moves_back(locale.date(date)))}</p>
      }
    </div>
  </article>
}

fn record(place: Place) -> Text {
  last = place.last_built else return say(:never_built)
  say(:built(place.units_built, locale.date(last)))
}

fn outlook(place: Place, step: Size) -> Text {
  if step == place.ladder.steps.size { return say(:standard) }
  left = place.ladder.start_of(step + 1) - place.practice
  say(:left_on_step(left, yuan(place.ladder.rate_of(step + 1))))
}
