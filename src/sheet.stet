// An assembler's sheet for one day, and the amendments to it, as they're saved.
import time { Date, YearMonth }
import ../share/ladder { Built, Ladder, Units }
import ../share/price { Price }
import ../share/tally { WorkCount }
import ./ledger

pub type Note = Text where it.char_count() <= 300, "Keep the note to 300 characters."

pub type Reason = Text
  where not it.is_blank() and it.char_count() <= 300, "Give a reason, in up to 300 characters."

pub data Line { model_id: Text, units: Units }

// Each model has one line.
pub type Lines = List<Line>
  where not it.is_empty() and Set.of(it.map(line => line.model_id)).size == it.size

pub proof fn models_differ(lines: Lines) { claim lines.all_distinct(line => line.model_id) }

pub data Return { reason: Reason, by: Text, at: Moment }

// There's a price for each line of the sheet or the amendment, in the same order.
// If the day's own month had been closed, `paid_late_in` is the month that pays it.
pub data Acceptance { prices: List<Price>, by: Text, at: Moment, paid_late_in: YearMonth? = none }

pub fn Acceptance.month(self, work_date: Date) -> YearMonth {
  @paid_late_in else work_date.year_month()
}

pub type Status = waiting | returned | accepted(Acceptance)

// One model's count as it stood, and as it should be.
pub data Recount { model_id: Text, was: Built, units: Built }

// Each model that's on the day, before or after, has one line.
pub type Recounts = List<Recount> where Set.of(it.map(line => line.model_id)).size == it.size

pub data Amendment { lines: Recounts, reason: Reason, by: Text, at: Moment }

// A returned amendment can't be handed in again, so it stays in the month where it was waiting.
pub type Outcome = accepted(Acceptance) | returned(Return, YearMonth)

pub data Decided { amendment: Amendment, outcome: Outcome }

pub fn Decided.month(self, work_date: Date) -> YearMonth {
  match @outcome {
    :accepted(acceptance) => acceptance.month(work_date)
    :returned(_, month) => month
  }
}

// `last_return` stays when the day is handed in again, even after a withdrawal, so the supervisor
// can see what they asked.
pub data Sheet {
  lines: Lines,
  note: Note = "",
  status: Status = :waiting,
  last_return: Return? = none,

  // Once the sheet is accepted, only these change.
  amendments: List<Decided> = [],  // oldest first
  waiting_amendment: Amendment? = none,
}

// Whether the sheet itself is waiting, or an amendment to it.
pub fn Sheet.has_waiting(self) -> Bool {
  @status is :waiting or (@status is :accepted(_) and @waiting_amendment is not none)
}

// Each of these days has something waiting.
pub fn count_waiting(days: [Sheet]) -> WorkCount {
  var count = WorkCount {}
  for day in days { count.add(day.waiting_amendment is not none) }
  count
}

pub fn Sheet.waiting_lines(self) -> List<Recount> {
  claim result == ledger.asked_for(self)
  claim result.all_distinct(line => line.model_id)

  match @status {
    :waiting => @lines.map(line => Recount { model_id: line.model_id, was: 0, units: line.units })
    :returned => []
    :accepted(_) => @waiting_amendment?.lines else []
  }
}

pub data Counted { units: Built, ladder: Ladder }

// The count that now stands. This is none unless the model has ever been accepted on this day.
pub fn Sheet.counted(self, model_id: Str) -> Counted? {
  claim result == ledger.accepted_count(self, model_id)

  :accepted(first) = @status else return none
  var latest: Counted? = none
  if @lines.find_where(line => line.model_id == model_id) is some(i) {
    latest = Counted { units: @lines[i].units, ladder: first.prices[i].ladder }
  }

  for Decided { amendment, outcome } in @amendments {
    :accepted(acceptance) = outcome else continue
    i = amendment.lines.find_where(line => line.model_id == model_id) else continue
    latest = Counted { units: amendment.lines[i].units, ladder: acceptance.prices[i].ladder }
  }

  latest
}

pub fn Sheet.standing(self, model_id: Str) -> Built { @counted(model_id)?.units else 0 }

// The models on the sheet, and on any amendment that has been decided.
pub fn Sheet.model_ids(self) -> List<Text> {
  claim result.all_distinct(id => id)
  claim every id: Text { result.has(id) or ledger.accepted_count(self, id) is none }

  var ids = @lines.map(line => line.model_id)
  for at, decided in @amendments {
    invariant ids.all_distinct(id => id)
    invariant every id: Text {
      ids.has(id) or ledger.count_after(self, @amendments[..at], id) is none
    }

    add_models(edit ids, decided.amendment.lines)
  }

  ids
}

fn add_models(edit ids: List<Text>, lines: [Recount]) {
  proved require ids.all_distinct(id => id)
  claim ids.all_distinct(id => id)
  claim (every id in old ids { ids.has(id) }) and every line in lines { ids.has(line.model_id) }

  for line in lines {
    if not ids.has(line.model_id) { ids.push(line.model_id) }
  }
}
