// What a sheet's form and an amendment's both need: a count for each model, and a day in reach.
import calls
import time { Date }
import ../share/calendar { max_days_late }
import ../share/ladder { Built, Units }
import ./sheet { Line, Lines, Sheet }
import ./state { Directory }

// A form has a count for each model on offer, which is blank or 0 if none were built.
pub data Count { key model_id: Text, units: Built? }

// What a day's form begins with.
pub fn counts_for(directory: Directory, saved: Sheet?) -> List<Count> {
  on_offer(directory, saved)
    .keys()
    .map(model_id => Count { model_id, units: latest_count(saved, model_id) })
}

// The names of the models that may be on this day, by id. A retired one stays if it's there.
pub fn on_offer(directory: Directory, saved: Sheet?) -> Map<Text, Text> {
  var names = Map<Text, Text>()
  for (id, model) in directory.models.all_by(it => it.name).to_list() {
    if not model.is_retired or latest_count(saved, id) is not none { names[id] = model.name }
  }

  names
}

// A day's form is its sheet until that's accepted, and an amendment from then on.
fn latest_count(saved: Sheet?, model_id: Str) -> Built? {
  sheet = try saved
  match sheet.status {
    :waiting | :returned => count_as_written(sheet, model_id)
    :accepted(_) => count_as_amended(sheet, model_id)
  }
}

fn count_as_written(sheet: Sheet, model_id: Str) -> Built? {
  (try sheet.lines.first_where(line => line.model_id == model_id)).units
}

// That's the waiting amendment's, or else the one that stands.
fn count_as_amended(sheet: Sheet, model_id: Str) -> Built? {
  if sheet.waiting_lines().first_where(it => it.model_id == model_id) is some(line) {
    return line.units
  }

  if sheet.standing(model_id) > 0 { sheet.standing(model_id) } else { none }
}

// Returns none if nothing was built.
pub fn lines_of(counts: [Count], offered: Map<Text, Text>) -> Lines? {
  lines = counts.filter_map(count => Units.of(count.units else 0)
    .map(units => Line { model_id: count.model_id, units }))
  if lines.is_empty() { return none }
  if not lines.all(line => offered.has(line.model_id)) {
    fail calls.invalid("One of those models is no longer on offer.")
  }

  Lines.of(lines) else fail calls.invalid("A sheet can list each model only once.")
}

// Why no new sheet or amendment can be written for this day, if there's a reason.
pub fn why_out_of_reach(date: Date, current_date: Date) -> Str? {
  if date > current_date { return "That day hasn't come yet." }
  if time.days_between(date, current_date) > max_days_late { return "That day is over a year ago." }
  none
}
