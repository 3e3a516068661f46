// Book.new takes in one sheet at a time, and not in date order. These lemmas follow it.
part of ledger

// The days on a model, from just the sheets for these dates.
pub spec fn Ledger.days_among(self, dates: SpecSet<Date>, model_id: Str) -> [Work] {
  opaque
  Ledger { ..self, sheets: @sheets.filter(it => dates.has(it.0)) }.days_on(model_id)
}

pub spec fn with_any(days: [Work], work: Work?) -> [Work] {
  if work is some(day) { with_day(days, day) } else { days }
}

pub proof fn Ledger.no_dates(self) {
  claim every model_id: Text { @days_among(SpecSet<Date>(), model_id) == [] }
}

pub proof fn Ledger.one_more_date(self, dates: SpecSet<Date>, date: Date, saved: Sheet) {
  require @is_in_order(), @sheets.has((date, saved)), not dates.has(date)
  claim every model_id: Text {
    @days_among(dates.with_key(date), model_id)
      == with_any(@days_among(dates, model_id), work_on(date, saved, model_id, @directory))
  } by {
    @one_more_date_on(dates, date, saved, model_id)
  }
}

proof fn Ledger.one_more_date_on(
  self,
  dates: SpecSet<Date>,
  date: Date,
  saved: Sheet,
  model_id: Str,
) {
  require @is_in_order(), @sheets.has((date, saved)), not dates.has(date)
  claim @days_among(dates.with_key(date), model_id)
    == with_any(@days_among(dates, model_id), work_on(date, saved, model_id, @directory))

  at = @sheets.find_where(it => it.0 == date) else never
  (earlier, later) =
    (Ledger { ..self, sheets: @sheets[..at] }, Ledger { ..self, sheets: @sheets[at + 1..] })
  (head, tail) = (earlier.days_among(dates, model_id), later.days_among(dates, model_id))
  @divides_at(at, dates, model_id)
  @divides_at(at, dates.with_key(date), model_id)
  earlier.ignores(date, dates, model_id)
  later.ignores(date, dates, model_id)
  earlier.has_its_own_dates(dates, model_id)
  later.has_its_own_dates(dates, model_id)
  if work_on(date, saved, model_id, @directory) is some(work) {
    history.goes_between(head, work, tail)
  }
}

proof fn Ledger.divides_at(self, at: Int, dates: SpecSet<Date>, model_id: Str) {
  require 0 <= at < @sheets.size

  spec middle = if dates.has(@sheets[at].0) {
    work_on(@sheets[at].0, @sheets[at].1, model_id, @directory)
  } else {
    none
  }

  claim @days_among(dates, model_id)
    == Ledger { ..self, sheets: @sheets[..at] }.days_among(dates, model_id)
      + with_any([], middle)
      + Ledger { ..self, sheets: @sheets[at + 1..] }.days_among(dates, model_id)

  prove @sheets == @sheets[..at] + [@sheets[at]] + @sheets[at + 1..]
}

proof fn Ledger.ignores(self, date: Date, dates: SpecSet<Date>, model_id: Str) {
  require every (other, _) in @sheets { other != date }
  claim @days_among(dates.with_key(date), model_id) == @days_among(dates, model_id)
}

proof fn Ledger.has_its_own_dates(self, dates: SpecSet<Date>, model_id: Str) {
  claim every day in @days_among(dates, model_id) {
    any (date, _) in @sheets { date == day.date }
  }
}

pub proof fn Ledger.dates_counted_for(self, date: Date, dates: SpecSet<Date>) {
  require every (other, saved) in @sheets { dates.has(other) == counts_for(date, other, saved) }
  claim every model_id: Text {
    @days_among(dates, model_id) == @counted_for(date).days_on(model_id)
  }
}

pub proof fn Ledger.all_dates(self, dates: SpecSet<Date>) {
  require every (date, saved) in @sheets { dates.has(date) or saved.status is :returned }
  claim every model_id: Text { @days_among(dates, model_id) == @days_on(model_id) } by {
    @all_dates_on(dates, model_id)
  }
}

proof fn Ledger.all_dates_on(self, dates: SpecSet<Date>, model_id: Str) {
  require every (date, saved) in @sheets { dates.has(date) or saved.status is :returned }
  claim @days_among(dates, model_id) == @days_on(model_id)
  decreases @sheets.size

  if @sheets.size > 0 {
    Ledger { ..self, sheets: @sheets[1..] }.all_dates_on(dates, model_id)
  }
}

pub proof fn Ledger.is_same_as(self, other: Ledger) {
  require @is_in_order(), other.is_in_order(), identical(@directory, other.directory)
  require every it in @sheets { other.sheets.has(it) }, every it in other.sheets { @sheets.has(it) }
  claim identical(self, other)

  same_members_sorted(@sheets, other.sheets, (a, b) => a.0 < b.0)
}

proof fn Ledger.all_count_for(self, date: Date, model_id: Str) {
  require every (other, saved) in @sheets { other < date or saved.status is not :waiting }
  claim @counted_for(date).days_on(model_id) == @days_on(model_id)
  decreases @sheets.size

  if @sheets.size > 0 {
    Ledger { ..self, sheets: @sheets[1..] }.all_count_for(date, model_id)
  }
}
