// Book.new takes in one sheet at a time, and not in date order. These lemmas follow it.
part of ledger

// The dates whose accepted work has been taken in so far, and those whose waiting work has.
pub spec data Taken { accepted: SpecSet<Date>, waiting: SpecSet<Date> }

pub spec fn Taken.work(
  self,
  date: Date,
  saved: Sheet,
  model_id: Str,
  accepted: [Work],
  directory: Directory,
) -> Work? {
  claim if result is some(work) { work.date == date }

  if @waiting.has(date) { return work_on(date, saved, model_id, accepted, directory) }
  if @accepted.has(date) { accepted_work(date, saved, model_id) } else { none }
}

spec fn Taken.differs_only_on(self, other: Taken, date: Date) -> Bool {
  every day: Date {
    day == date
      or (@accepted.has(day) == other.accepted.has(day)
        and @waiting.has(day) == other.waiting.has(day))
  }
}

// The days on a model, from just what has been taken in.
pub spec fn Ledger.days_among(self, taken: Taken, model_id: Str) -> [Work] {
  opaque
  @among(taken, @accepted_on(model_id), model_id)
}

// The lemmas cut the sheets into pieces, so they're given the whole ledger's accepted days.
spec fn Ledger.among(self, taken: Taken, accepted: [Work], model_id: Str) -> [Work] {
  opaque
  @sheets.filter_map(((date, saved)) => taken.work(date, saved, model_id, accepted, @directory))
}

pub spec fn with_any(days: [Work], work: Work?) -> [Work] {
  opaque
  if work is some(day) { with_day(days, day) } else { days }
}

pub proof fn Ledger.no_dates(self, taken: Taken) {
  require every date: Date { not taken.accepted.has(date) and not taken.waiting.has(date) }
  claim every model_id: Text { @days_among(taken, model_id) == [] }
}

pub proof fn Ledger.one_more_accepted(self, taken: Taken, next: Taken, date: Date, saved: Sheet) {
  require taken.differs_only_on(next, date), next.accepted.has(date), not next.waiting.has(date)
  require @is_in_order(), @sheets.has((date, saved))
  require not taken.accepted.has(date), not taken.waiting.has(date)

  claim every model_id: Text {
    @days_among(next, model_id)
      == with_any(@days_among(taken, model_id), accepted_work(date, saved, model_id))
  } by {
    @one_date_changes(taken, next, date, saved, @accepted_on(model_id), model_id)
  }
}

pub proof fn Ledger.one_more_waiting(self, taken: Taken, next: Taken, date: Date, saved: Sheet) {
  require taken.differs_only_on(next, date), next.waiting.has(date), taken.accepted.has(date)
  require every id: Text {
    later_than(@days_among(taken, id), date) == later_than(@accepted_on(id), date)
  }

  require @is_in_order(), @sheets.has((date, saved))

  claim every model_id: Text {
    @days_among(next, model_id) == with_recount(
      @days_among(taken, model_id),
      date,
      work_on(date, saved, model_id, @days_among(taken, model_id), @directory),
    )
  } by {
    prove work_on(date, saved, model_id, @days_among(taken, model_id), @directory)
      == work_on(date, saved, model_id, @accepted_on(model_id), @directory)
    @one_date_changes(taken, next, date, saved, @accepted_on(model_id), model_id)
  }

  claim every model_id: Text {
    asked_for(saved).any(line => line.model_id == model_id)
      or @days_among(next, model_id) == @days_among(taken, model_id)
  } by {
    @one_date_changes(taken, next, date, saved, @accepted_on(model_id), model_id)
  }
}

proof fn Ledger.one_date_changes(
  self,
  taken: Taken,
  next: Taken,
  date: Date,
  saved: Sheet,
  accepted: [Work],
  model_id: Str,
) {
  spec was = taken.work(date, saved, model_id, accepted, @directory)
  spec now = next.work(date, saved, model_id, accepted, @directory)

  require @is_in_order(), @sheets.has((date, saved)), taken.differs_only_on(next, date)

  claim @among(next, accepted, model_id)
    == with_recount(@among(taken, accepted, model_id), date, now)
  claim if was == now {
    @among(next, accepted, model_id) == @among(taken, accepted, model_id)
  }

  claim if was is none {
    @among(next, accepted, model_id) == with_any(@among(taken, accepted, model_id), now)
  }

  at = @sheets.find_where(it => it.0 == date) else never
  (earlier, later) =
    (Ledger { ..self, sheets: @sheets[..at] }, Ledger { ..self, sheets: @sheets[at + 1..] })
  (head, tail) = (earlier.among(taken, accepted, model_id), later.among(taken, accepted, model_id))
  @divides_at(at, taken, accepted, model_id)
  @divides_at(at, next, accepted, model_id)
  earlier.ignores(date, taken, next, accepted, model_id)
  later.ignores(date, taken, next, accepted, model_id)
  earlier.has_its_own_dates(taken, accepted, model_id)
  later.has_its_own_dates(taken, accepted, model_id)
  history.goes_between(head, date, was, now, tail)
}

proof fn Ledger.divides_at(self, at: Int, taken: Taken, accepted: [Work], model_id: Str) {
  require 0 <= at < @sheets.size
  claim @among(taken, accepted, model_id)
    == Ledger { ..self, sheets: @sheets[..at] }.among(taken, accepted, model_id)
      + listed(taken.work(@sheets[at].0, @sheets[at].1, model_id, accepted, @directory))
      + Ledger { ..self, sheets: @sheets[at + 1..] }.among(taken, accepted, model_id)

  prove @sheets == @sheets[..at] + [@sheets[at]] + @sheets[at + 1..]
}

proof fn Ledger.ignores(
  self,
  date: Date,
  taken: Taken,
  next: Taken,
  accepted: [Work],
  model_id: Str,
) {
  require taken.differs_only_on(next, date), every (other, _) in @sheets { other != date }
  claim @among(next, accepted, model_id) == @among(taken, accepted, model_id)
  decreases @sheets.size

  if @sheets.size > 0 { @rest().ignores(date, taken, next, accepted, model_id) }
}

proof fn Ledger.has_its_own_dates(self, taken: Taken, accepted: [Work], model_id: Str) {
  claim every day in @among(taken, accepted, model_id) {
    any (date, _) in @sheets { date == day.date }
  }
}

// All the accepted work has been taken in, and whatever is waiting before `until`.
pub spec fn Ledger.is_taken_until(self, taken: Taken, until: Date?) -> Bool {
  every (date, saved) in @sheets {
    taken.accepted.has(date)
      and taken.waiting.has(date)
        == (is_waiting(saved) and not (until is some(end) and date >= end))
  }
}

pub proof fn Ledger.dates_counted_for(self, date: Date, taken: Taken) {
  require @is_taken_until(taken, date)
  claim every model_id: Text { @days_among(taken, model_id) == @days_for(date, model_id) } by {
    @taken_until(taken, date, @accepted_on(model_id), model_id)
  }

  claim every model_id: Text {
    later_than(@days_among(taken, model_id), date) == later_than(@accepted_on(model_id), date)
  } by {
    @later_days_are_accepted(date, @accepted_on(model_id), model_id)
  }
}

pub proof fn Ledger.all_dates(self, taken: Taken) {
  require @is_taken_until(taken, none)
  claim every model_id: Text { @days_among(taken, model_id) == @days_on(model_id) } by {
    @taken_until(taken, none, @accepted_on(model_id), model_id)
  }
}

proof fn Ledger.taken_until(self, taken: Taken, until: Date?, accepted: [Work], model_id: Str) {
  require @is_taken_until(taken, until)
  claim @among(taken, accepted, model_id) == @days_given(until, accepted, model_id)
  decreases @sheets.size

  if @sheets.size > 0 { @rest().taken_until(taken, until, accepted, model_id) }
}

proof fn Ledger.later_days_are_accepted(self, date: Date, accepted: [Work], model_id: Str) {
  claim later_than(@days_given(date, accepted, model_id), date)
    == later_than(@accepted_on(model_id), date)
  decreases @sheets.size

  if @sheets.size > 0 { @rest().later_days_are_accepted(date, accepted, model_id) }
}

spec fn Ledger.rest(self) -> Ledger { Ledger { ..self, sheets: @sheets[1..] } }

// With accepted work on this day or after, none of the days before it goes by today's ladder.
proof fn Ledger.ignores_rates(
  self,
  changed: Directory,
  date: Date,
  accepted: [Work],
  model_id: Str,
) {
  require any day in accepted { day.date >= date }
  require @directory.models.row(model_id) is not none, changed.models.row(model_id) is not none
  claim Ledger { ..self, directory: changed }.days_given(date, accepted, model_id)
    == @days_given(date, accepted, model_id)
  decreases @sheets.size

  (first, saved) = @sheets.first() else return
  @rest().ignores_rates(changed, date, accepted, model_id)
  if first < date {
    prove work_on(first, saved, model_id, accepted, changed)
      == work_on(first, saved, model_id, accepted, @directory)
  }
}

pub proof fn Ledger.is_same_as(self, other: Ledger) {
  require @is_in_order(), other.is_in_order(), identical(@directory, other.directory)
  require every it in @sheets { other.sheets.has(it) }, every it in other.sheets { @sheets.has(it) }
  claim identical(self, other)

  same_members_sorted(@sheets, other.sheets, (a, b) => a.0 < b.0)
}

proof fn Ledger.all_count_for(self, date: Date, accepted: [Work], model_id: Str) {
  require every (other, saved) in @sheets { other < date or not is_waiting(saved) }
  claim @days_given(date, accepted, model_id) == @days_given(none, accepted, model_id)
  decreases @sheets.size

  if @sheets.size > 0 { @rest().all_count_for(date, accepted, model_id) }
}

// ## Months

pub proof fn Ledger.paid_by_date(self, sheets: Map<Date, Sheet>, dates: [Date], month: YearMonth) {
  require dates.size == @sheets.size
  require every i, date in dates {
    date == @sheets[i].0 and identical(sheets.get(date), some(@sheets[i].1))
  }

  claim @paid_in(month) == dates.flat_map(date => paid_on(date, sheets[date], month))
  decreases @sheets.size

  if @sheets.size > 0 { @rest().paid_by_date(sheets, dates[1..], month) }
}

// Whatever this pays for a day in that month, the other does too.
pub spec fn Ledger.is_paid_by(self, other: Ledger, month: YearMonth) -> Bool {
  every ours in @sheets {
    paid_on(ours.0, ours.1, month).is_empty() or any theirs in other.sheets {
      theirs.0 == ours.0 and paid_on(theirs.0, theirs.1, month) == paid_on(ours.0, ours.1, month)
    }
  }
}

pub proof fn Ledger.pays_the_same_as(self, other: Ledger, month: YearMonth) {
  require @is_in_order(), other.is_in_order()
  require @is_paid_by(other, month), other.is_paid_by(self, month)
  claim @paid_in(month) == other.paid_in(month)
  decreases @sheets.size + other.sheets.size

  if @sheets.is_empty() and other.sheets.is_empty() { return }
  @pays_its_first_day(month)
  other.pays_its_first_day(month)
  if other.sheets.is_empty() or (@sheets.size > 0 and @sheets[0].0 < other.sheets[0].0) {
    prove paid_on(@sheets[0].0, @sheets[0].1, month).is_empty()
    @rest().pays_the_same_as(other, month)
  } else if @sheets.is_empty() or other.sheets[0].0 < @sheets[0].0 {
    prove paid_on(other.sheets[0].0, other.sheets[0].1, month).is_empty()
    @pays_the_same_as(other.rest(), month)
  } else {
    prove paid_on(@sheets[0].0, @sheets[0].1, month)
      == paid_on(other.sheets[0].0, other.sheets[0].1, month)
    @rest().pays_the_same_as(other.rest(), month)
  }
}

proof fn Ledger.pays_its_first_day(self, month: YearMonth) {
  claim if @sheets.first() is some((date, saved)) {
    @paid_in(month) == paid_on(date, saved, month) + @rest().paid_in(month)
  }

  if @sheets.size > 0 { prove @sheets == [@sheets[0]] + @sheets[1..] }
}

proof fn Ledger.pays_a_day_once(
  self,
  date: Date,
  saved: Sheet,
  month: YearMonth,
  is_amendment: Bool,
) {
  require @is_in_order(), @sheets.has((date, saved))
  claim count_of(@paid_in(month), date, is_amendment)
    == count_of(paid_on(date, saved, month), date, is_amendment)
  decreases @sheets.size

  @pays_its_first_day(month)
  if @sheets[0].0 == date {
    @rest().pays_only_its_own_days(date, month)
    prove count_of(@rest().paid_in(month), date, is_amendment) == 0
    prove identical(@sheets[0].1, saved)
  } else {
    @rest().pays_a_day_once(date, saved, month, is_amendment)
    prove count_of(paid_on(@sheets[0].0, @sheets[0].1, month), date, is_amendment) == 0
  }
}

proof fn pays_each_amendment_once(date: Date, amendments: [Decided], month: YearMonth) {
  claim count_of(paid_amendments(date, amendments, month), date, false) == 0
  claim count_of(paid_amendments(date, amendments, month), date, true)
    == amendments.count(it => it.outcome is :accepted(paid) and paid.month(date) == month)

  if amendments.size > 0 { pays_each_amendment_once(date, amendments[1..], month) }
}

proof fn Ledger.pays_only_its_own_days(self, date: Date, month: YearMonth) {
  require every (other, _) in @sheets { other != date }
  claim every day in @paid_in(month) { day.date != date }
  decreases @sheets.size

  if @sheets.size > 0 { @rest().pays_only_its_own_days(date, month) }
}

proof fn Ledger.one_more_month(self, previous: YearMonth, month: YearMonth) {
  require previous.months_until(month) == 1
  claim @earned_before(month) == @earned_before(previous) + @fen_in(previous)
  decreases @sheets.size

  (date, saved) = @sheets.first() else return
  @rest().one_more_month(previous, month)
  one_more_month_of(date, saved.amendments, previous, month)
  prove day_before(date, saved, month)
    == day_before(date, saved, previous) + paid_on(date, saved, previous).sum(day => day.fen)
}

proof fn one_more_month_of(
  date: Date,
  amendments: [Decided],
  previous: YearMonth,
  month: YearMonth,
) {
  require previous.months_until(month) == 1
  claim amendments_before(date, amendments, month)
    == amendments_before(date, amendments, previous)
      + paid_amendments(date, amendments, previous).sum(day => day.fen)

  if amendments.size > 0 { one_more_month_of(date, amendments[1..], previous, month) }
}
