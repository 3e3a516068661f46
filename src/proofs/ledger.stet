// Book.new takes in one sheet at a time, and not in date order. These lemmas follow it.
part of ledger

// The days on a model, from just the sheets for these dates.
pub spec fn Ledger.days_among(self, dates: SpecSet<Date>, model_id: Str) -> [Work] {
  opaque
  @among(dates, @accepted_on(model_id), model_id)
}

// The lemmas cut the sheets into pieces, so they're given the whole ledger's accepted days.
spec fn Ledger.among(self, dates: SpecSet<Date>, accepted: [Work], model_id: Str) -> [Work] {
  opaque
  Ledger { ..self, sheets: @sheets.filter(it => dates.has(it.0)) }.days_given(accepted, model_id)
}

pub spec fn with_any(days: [Work], work: Work?) -> [Work] {
  if work is some(day) { with_day(days, day) } else { days }
}

pub proof fn Ledger.no_dates(self) {
  claim every model_id: Text { @days_among(SpecSet<Date>(), model_id) == [] }
}

pub proof fn Ledger.one_more_date(self, dates: SpecSet<Date>, date: Date, saved: Sheet) {
  require @is_in_order(), @sheets.has((date, saved)), not dates.has(date)
  claim every model_id: Text {
    @days_among(dates.with_key(date), model_id) == with_any(
      @days_among(dates, model_id),
      work_on(date, saved, model_id, @accepted_on(model_id), @directory),
    )
  } by {
    @one_more_date_on(dates, date, saved, @accepted_on(model_id), model_id)
  }
}

proof fn Ledger.one_more_date_on(
  self,
  dates: SpecSet<Date>,
  date: Date,
  saved: Sheet,
  accepted: [Work],
  model_id: Str,
) {
  require @is_in_order(), @sheets.has((date, saved)), not dates.has(date)
  claim @among(dates.with_key(date), accepted, model_id) == with_any(
    @among(dates, accepted, model_id),
    work_on(date, saved, model_id, accepted, @directory),
  )

  at = @sheets.find_where(it => it.0 == date) else never
  (earlier, later) =
    (Ledger { ..self, sheets: @sheets[..at] }, Ledger { ..self, sheets: @sheets[at + 1..] })
  (head, tail) = (earlier.among(dates, accepted, model_id), later.among(dates, accepted, model_id))
  @divides_at(at, dates, accepted, model_id)
  @divides_at(at, dates.with_key(date), accepted, model_id)
  earlier.ignores(date, dates, accepted, model_id)
  later.ignores(date, dates, accepted, model_id)
  earlier.has_its_own_dates(dates, accepted, model_id)
  later.has_its_own_dates(dates, accepted, model_id)
  if work_on(date, saved, model_id, accepted, @directory) is some(work) {
    history.goes_between(head, work, tail)
  }
}

proof fn Ledger.divides_at(self, at: Int, dates: SpecSet<Date>, accepted: [Work], model_id: Str) {
  require 0 <= at < @sheets.size

  spec middle = if dates.has(@sheets[at].0) {
    work_on(@sheets[at].0, @sheets[at].1, model_id, accepted, @directory)
  } else {
    none
  }

  claim @among(dates, accepted, model_id)
    == Ledger { ..self, sheets: @sheets[..at] }.among(dates, accepted, model_id)
      + with_any([], middle)
      + Ledger { ..self, sheets: @sheets[at + 1..] }.among(dates, accepted, model_id)

  prove @sheets == @sheets[..at] + [@sheets[at]] + @sheets[at + 1..]
}

proof fn Ledger.ignores(self, date: Date, dates: SpecSet<Date>, accepted: [Work], model_id: Str) {
  require every (other, _) in @sheets { other != date }
  claim @among(dates.with_key(date), accepted, model_id) == @among(dates, accepted, model_id)
}

proof fn Ledger.has_its_own_dates(self, dates: SpecSet<Date>, accepted: [Work], model_id: Str) {
  claim every day in @among(dates, accepted, model_id) {
    any (date, _) in @sheets { date == day.date }
  }
}

pub proof fn Ledger.dates_counted_for(self, date: Date, dates: SpecSet<Date>) {
  require every (other, saved) in @sheets { dates.has(other) == counts_for(date, other, saved) }
  claim every model_id: Text {
    @days_among(dates, model_id) == @counted_for(date).days_on(model_id)
  } by {
    @accepted_days_count(date, model_id)
  }

  claim every model_id: Text {
    later_than(@days_among(dates, model_id), date) == later_than(@accepted_on(model_id), date)
  } by {
    @later_days_are_accepted(date, @accepted_on(model_id), model_id)
  }
}

proof fn Ledger.accepted_days_count(self, date: Date, model_id: Str) {
  claim @counted_for(date).accepted_on(model_id) == @accepted_on(model_id)
  decreases @sheets.size

  if @sheets.size > 0 { @rest().accepted_days_count(date, model_id) }
}

proof fn Ledger.later_days_are_accepted(self, date: Date, accepted: [Work], model_id: Str) {
  claim later_than(@counted_for(date).days_given(accepted, model_id), date)
    == later_than(@accepted_on(model_id), date)
  decreases @sheets.size

  if @sheets.size > 0 { @rest().later_days_are_accepted(date, accepted, model_id) }
}

spec fn Ledger.rest(self) -> Ledger { Ledger { ..self, sheets: @sheets[1..] } }

// With accepted work after this day, none of the days that count for it goes by today's ladder.
proof fn Ledger.ignores_rates(
  self,
  changed: Directory,
  date: Date,
  accepted: [Work],
  model_id: Str,
) {
  require any day in accepted { day.date > date }
  require @directory.models.row(model_id) is not none, changed.models.row(model_id) is not none
  claim Ledger { ..self, directory: changed }.counted_for(date).days_given(accepted, model_id)
    == @counted_for(date).days_given(accepted, model_id)
  decreases @sheets.size

  (first, saved) = @sheets.first() else return
  @rest().ignores_rates(changed, date, accepted, model_id)
  if counts_for(date, first, saved) {
    prove work_on(first, saved, model_id, accepted, changed)
      == work_on(first, saved, model_id, accepted, @directory)
  }
}

pub proof fn Ledger.all_dates(self, dates: SpecSet<Date>) {
  require every (date, saved) in @sheets { dates.has(date) or saved.status is :returned }
  claim every model_id: Text { @days_among(dates, model_id) == @days_on(model_id) } by {
    @all_dates_on(dates, @accepted_on(model_id), model_id)
  }
}

proof fn Ledger.all_dates_on(self, dates: SpecSet<Date>, accepted: [Work], model_id: Str) {
  require every (date, saved) in @sheets { dates.has(date) or saved.status is :returned }
  claim @among(dates, accepted, model_id) == @days_given(accepted, model_id)
  decreases @sheets.size

  if @sheets.size > 0 { @rest().all_dates_on(dates, accepted, model_id) }
}

pub proof fn Ledger.is_same_as(self, other: Ledger) {
  require @is_in_order(), other.is_in_order(), identical(@directory, other.directory)
  require every it in @sheets { other.sheets.has(it) }, every it in other.sheets { @sheets.has(it) }
  claim identical(self, other)

  same_members_sorted(@sheets, other.sheets, (a, b) => a.0 < b.0)
}

proof fn Ledger.all_count_for(self, date: Date, accepted: [Work], model_id: Str) {
  require every (other, saved) in @sheets { other < date or saved.status is not :waiting }
  claim @counted_for(date).days_given(accepted, model_id) == @days_given(accepted, model_id)
  decreases @sheets.size

  if @sheets.size > 0 { @rest().all_count_for(date, accepted, model_id) }
}

// ## Months

pub proof fn Ledger.paid_by_date(self, sheets: Map<Date, Sheet>, dates: [Date], month: YearMonth) {
  require dates.size == @sheets.size
  require every i, date in dates {
    date == @sheets[i].0 and identical(sheets.get(date), some(@sheets[i].1))
  }

  claim @paid_in(month) == dates.filter_map(date => paid_day(date, sheets[date], month))
  decreases @sheets.size

  if @sheets.size > 0 { @rest().paid_by_date(sheets, dates[1..], month) }
}

pub proof fn Ledger.pays_the_same_as(self, other: Ledger, month: YearMonth) {
  require @is_in_order(), other.is_in_order()
  require every it in @sheets { paid_day(it.0, it.1, month) is none or other.sheets.has(it) }
  require every it in other.sheets { paid_day(it.0, it.1, month) is none or @sheets.has(it) }
  claim @paid_in(month) == other.paid_in(month)

  (ours, theirs) = (@only_paid(month), other.only_paid(month))
  same_members_sorted(ours.sheets, theirs.sheets, (a, b) => a.0 < b.0)
  @others_pay_nothing(month)
  other.others_pay_nothing(month)  // The argument is the same on both sides.
}

spec fn Ledger.only_paid(self, month: YearMonth) -> Ledger {
  Ledger { ..self, sheets: @sheets.filter(it => paid_day(it.0, it.1, month) is not none) }
}

proof fn Ledger.others_pay_nothing(self, month: YearMonth) {
  claim @only_paid(month).paid_in(month) == @paid_in(month)
  decreases @sheets.size

  if @sheets.size > 0 { @rest().others_pay_nothing(month) }
}

proof fn Ledger.pays_only_its_own_days(self, date: Date, month: YearMonth) {
  require every (other, _) in @sheets { other != date }
  claim @paid_in(month).count(day => day.date == date) == 0
  decreases @sheets.size

  if @sheets.size > 0 { @rest().pays_only_its_own_days(date, month) }
}

proof fn Ledger.one_more_month(self, previous: YearMonth, month: YearMonth) {
  require previous.months_until(month) == 1
  claim @earned_before(month) == @earned_before(previous) + @fen_in(previous)
  decreases @sheets.size

  if @sheets.size > 0 { @rest().one_more_month(previous, month) }
}
