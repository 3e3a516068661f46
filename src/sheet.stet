// An assembler's sheet for one day, as it's saved.
import time { Date, YearMonth }
import ../share/ladder { Units }
import ../share/price { Price }

pub type Note = Text where it.char_count() <= 300, "Keep the note to 300 characters."

pub type Reason = Text
  where not it.is_blank() and it.char_count() <= 300, "Give a reason, in up to 300 characters."

pub data Line { model_id: Text, units: Units }

// Each model has one line.
pub type Lines = List<Line>
  where not it.is_empty() and Set.of(it.map(line => line.model_id)).size == it.size

pub proof fn models_differ(lines: Lines) { claim lines.all_distinct(line => line.model_id) }

pub data Return { reason: Reason, by: Text, at: Moment }

// There's a price for each of the sheet's lines, in the same order (see `State.invariants`).
// If the sheet's own month had been closed, `paid_late_in` is the month that pays it.
pub data Acceptance { prices: List<Price>, by: Text, at: Moment, paid_late_in: YearMonth? = none }

pub fn Acceptance.month(self, work_date: Date) -> YearMonth {
  @paid_late_in else work_date.year_month()
}

pub type Status = waiting | returned | accepted(Acceptance)

// `last_return` stays when the day is handed in again, even after a withdrawal, so the supervisor
// can see what they asked.
pub data Sheet {
  lines: Lines,
  note: Note = "",
  status: Status = :waiting,
  last_return: Return? = none,
}
