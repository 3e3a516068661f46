// One worker's days on one model, and how they climb its ladder in work-date order.
import time { Date }
import ../share/ladder { Built, Ladder, Part, Practice, Units, Yuan, full_practice, pay_of }
import ../share/price { Correction, Price, fen_in }

// Each day keeps the ladder that it was priced by, so later rates can't reach it.
pub data Work { date: Date, units: Units, ladder: Ladder }

// A model that's amended to 0 wasn't built that day.
pub fn work_of(date: Date, units: Built, ladder: Ladder) -> Work? {
  claim if units == 0 { result is none } else { result == Work { date, units, ladder } }

  Work { date, units: try Units.of(units), ladder }
}

// Where a worker stands after some days of work.
pub data Standing { practice: Practice = 0, last_built: Date? = none }

// How long the worker will have been away by `date`, if that's long enough to move them back.
pub fn Standing.long_break(self, date: Date, ladder: Ladder) -> Int? {
  spec gap = date.day_number() - (@last_built else date).day_number()
  claim result == if gap >= ladder.break_days { some(gap) } else { none }

  days_away = time.days_between(try @last_built, date)
  if days_away >= ladder.break_days { days_away } else { none }
}

pub fn Standing.practice_on(self, date: Date, ladder: Ladder) -> Practice {
  spec is_back_from_break =
    @last_built is some(last) and date.day_number() - last.day_number() >= ladder.break_days
  claim result == if is_back_from_break { ladder.step_back(@practice) } else { @practice }

  if @long_break(date, ladder) is none { @practice } else { ladder.step_back(@practice) }
}

fn Standing.parts_of(self, work: Work) -> List<Part> {
  work.ladder.split(@practice_on(work.date, work.ladder), work.units)
}

fn Standing.pay_for(self, work: Work) -> Yuan {
  claim result.units == due(self, work)

  pay_of(@parts_of(work))
}

fn Standing.after(self, work: Work) -> Standing {
  // Every unit counts as practice, until there's more than any ladder has room for.
  claim result.practice == min(@practice_on(work.date, work.ladder) + work.units, full_practice)
  claim result.last_built == work.date

  practice = @practice_on(work.date, work.ladder) + work.units
  Standing { practice: min(practice, full_practice), last_built: work.date }
}

fn Standing.after_any(self, work: Work?) -> Standing {
  if work is some(day) { @after(day) } else { self }
}

pub type History { pub readonly days: List<Work> = [] }
  claim every i in 1..@days.size { @days[i - 1].date <= @days[i].date }

pub fn History.new() -> History { History {} }

// Where the worker stands after the last of these days.
pub fn History.standing(self) -> Standing {
  claim result == reached(Standing {}, @days)

  climb(@days)
}

pub fn History.days_worked(self) -> Int { @days.size }
pub fn History.units_built(self) -> Int { @days.sum(day => day.units) }

// The ladder that a new day is priced on. A late day climbs ahead of days that already have their
// prices, so it takes the next one's ladder. The `current` one would let new rates reach those
// days.
pub fn History.ladder_for(self, date: Date, current: Ladder) -> Ladder {
  claim result == ladder_among(@days, date, current)

  @days.get(@place_of(date))?.ladder else current
}

// Puts a day that already has its price among the others.
pub fn History.remember(edit self, take work: Work) {
  claim @days == with_day(old @days, work)

  @days.insert(@place_of(work.date), work)
}

// Puts more work among the others, after any that's on the same day, and returns its price.
pub fn History.add(edit self, work: Work) -> Price {
  claim is_price_of(result, work, old @days)
  claim @days == with_day(old @days, work)

  // In whatever order the days come, their prices add up to what they'd earn in work-date order.
  claim earned(Standing {}, @days) == earned(Standing {}, old @days) + result.fen()
  claim is_permutation(@days, old @days + [work])
  claim result.units() == work.units

  // A day that's on time has no corrections.
  claim if every day in old @days { day.date <= work.date } { result.corrections.is_empty() }

  place = @place_of(work.date)
  standing = climb(@days[..place])
  price = price_of_change(standing, none, work, work.ladder, @days[place..])

  proof earned_in_two(Standing {}, @days, place)
  @days.insert(place, work)
  prove @days[..place] == (old @days)[..place] and @days[place..][1..] == (old @days)[place..]
  prove earned(standing, @days[place..])
    == due(standing, work) + earned(standing.after(work), (old @days)[place..])
  proof earned_in_two(Standing {}, @days, place)
  price
}

// Sets a day's count, and returns the difference that it makes. A sheet is a recount from 0.
pub fn History.recount(edit self, date: Date, units: Built, ladder: Ladder) -> Price {
  claim is_recount_of(result, date, units, ladder, old @days)
  claim @days == with_recount(old @days, date, work_of(date, units, ladder))
  claim result.units() == units

  // However often days are recounted, the prices add up to what they earn in work-date order.
  claim earned(Standing {}, @days) == earned(Standing {}, old @days) + result.fen()

  // The latest day has no corrections.
  claim if every day in old @days { day.date <= date } { result.corrections.is_empty() }

  (start, end) = @span_of(date)
  (was, now) = (copy @days[start..end].first(), work_of(date, units, ladder))
  price = price_of_change(climb(@days[..start]), was, now, ladder, @days[end..])
  spec earlier = @days[..start]
  spec later = @days[end..]
  prove @days == earlier + listed(was) + later
  @days.remove_range(start, end)
  if now is some(work) { @days.insert(start, work) }
  prove @days == earlier + listed(now) + later
  proof earned_around(earlier, was, later)
  proof earned_around(earlier, now, later)
  price
}

// Where that day is, or else where it would go.
fn History.span_of(self, date: Date) -> (Size, Size) {
  claim result.0 <= result.1 <= min(result.0 + 1, @days.size)
  claim @days[..result.0] == earlier_than(@days, date)
    and @days[result.1..] == later_than(@days, date)
  claim @days[result.0..result.1] == on_day(@days, date)

  end = @place_of(date)
  start = if end > 0 and @days[end - 1].date == date { end - 1 } else { end }
  if start > 0 and @days[start - 1].date == date { panic("a worker has one sheet for each day") }
  proof spans(@days, start, end, date)
  (start, end)
}

// Most days come after all the others, so this looks from the end.
fn History.place_of(self, date: Date) -> Size {
  claim result <= @days.size
  claim @days[..result] == up_to(@days, date) and @days[result..] == later_than(@days, date)

  last_before = @days.find_last_where(day => day.date <= date) else return 0
  proof divides_at(@days, last_before + 1, date)
  last_before + 1
}

fn climb(days: [Work]) -> Standing {
  claim result == reached(Standing {}, days)

  var standing = Standing {}
  for done, work in days {
    invariant reached(standing, days[done..]) == reached(Standing {}, days)

    standing = standing.after(work)
  }

  standing
}

// What it pays to put `now` in the place of `was`, on a day that begins from `start`.
fn price_of_change(
  start: Standing,
  was: Work?,
  now: Work?,
  ladder: Ladder,
  later: [Work],
) -> Price {
  claim result.ladder == ladder and result.corrections.size <= later.size
  claim result.days_away
    == if now is some(work) { start.long_break(work.date, ladder) } else { none }
  claim are_parts_of(result.parts, now, start) and are_parts_of(result.replaced, was, start)
  claim in_fen(result.corrections) == differences(later, start.after_any(was), start.after_any(now))
  claim result.fen() == earned_from(start, now, later) - earned_from(start, was, later)

  Price {
    ladder,
    days_away: if now is some(work) { start.long_break(work.date, ladder) } else { none },
    parts: if now is some(work) { start.parts_of(work) } else { [] },
    corrections: corrections(later, start.after_any(was), start.after_any(now)),
    replaced: if was is some(work) { start.parts_of(work) } else { [] },
  }
}

// How the pay of each `later` day differs if they begin from `now`, and not from `was`.
fn corrections(later: [Work], was: Standing, now: Standing) -> List<Correction> {
  claim fen_in(result) == earned(now, later) - earned(was, later)
  claim result.size <= later.size
  claim in_fen(result) == differences(later, was, now)

  var found = List<Correction>(), unchanged = was, changed = now
  for done, work in later {
    invariant fen_in(found) + earned(changed, later[done..]) - earned(unchanged, later[done..])
      == earned(now, later) - earned(was, later)
    invariant in_fen(found) + differences(later[done..], unchanged, changed)
      == differences(later, was, now)

    amount = changed.pay_for(work) - unchanged.pay_for(work)
    if amount != 0 { found.push(Correction { date: work.date, amount }) }
    unchanged = unchanged.after(work)
    changed = changed.after(work)
  }

  found
}

// ## What the claims mean by work-date order

// A day's own units go on from the days before it. Each later day whose pay that changes has one
// correction, for just that amount.
pub spec fn is_price_of(price: Price, work: Work, others: [Work]) -> Bool {
  start = reached(Standing {}, up_to(others, work.date))
  price.ladder == work.ladder
    and price.days_away == start.long_break(work.date, work.ladder)
    and price.parts == work.ladder.split(start.practice_on(work.date, work.ladder), work.units)
    and price.replaced.is_empty()
    and in_fen(price.corrections)
      == differences(later_than(others, work.date), start, start.after(work))
}

// The same for a count that takes the place of whatever the day had.
pub spec fn is_recount_of(
  price: Price,
  date: Date,
  units: Built,
  ladder: Ladder,
  days: [Work],
) -> Bool {
  start = reached(Standing {}, earlier_than(days, date))
  (was, now) = (on_day(days, date).first(), work_of(date, units, ladder))
  price.ladder == ladder
    and price.days_away == (if units > 0 { start.long_break(date, ladder) } else { none })
    and are_parts_of(price.parts, now, start)
    and are_parts_of(price.replaced, was, start)
    and in_fen(price.corrections)
      == differences(later_than(days, date), start.after_any(was), start.after_any(now))
}

spec fn are_parts_of(parts: [Part], work: Work?, start: Standing) -> Bool {
  day = work else return parts.is_empty()
  parts == day.ladder.split(start.practice_on(day.date, day.ladder), day.units)
}

pub spec fn with_recount(days: [Work], date: Date, work: Work?) -> [Work] {
  earlier_than(days, date) + listed(work) + later_than(days, date)
}

pub spec fn listed(work: Work?) -> [Work] {
  if work is some(day) { [day] } else { [] }
}

pub spec fn ladder_among(others: [Work], date: Date, current: Ladder) -> Ladder {
  later_than(others, date).first()?.ladder else current
}

pub spec fn with_day(days: [Work], work: Work) -> [Work] {
  up_to(days, work.date) + [work] + later_than(days, work.date)
}

pub spec fn earlier_than(days: [Work], date: Date) -> [Work] { days.filter(day => day.date < date) }
pub spec fn on_day(days: [Work], date: Date) -> [Work] { days.filter(day => day.date == date) }
pub spec fn up_to(days: [Work], date: Date) -> [Work] { days.filter(day => day.date <= date) }
pub spec fn later_than(days: [Work], date: Date) -> [Work] { days.filter(day => day.date > date) }

spec data Difference { date: Date, fen: Int }

spec fn in_fen(corrections: [Correction]) -> [Difference] {
  corrections.map(it => Difference { date: it.date, fen: it.amount.units })
}

spec fn differences(days: [Work], was: Standing, now: Standing) -> [Difference] {
  first = days.first() else return []
  fen = due(now, first) - due(was, first)
  rest = differences(days[1..], was.after(first), now.after(first))
  if fen == 0 { rest } else { [Difference { date: first.date, fen }] + rest }
}

// What one day earns, in fen.
spec fn due(start: Standing, work: Work) -> Int {
  start.parts_of(work).sum(part => part.rate.units * part.units)
}

// What the days earn if each is priced from where the one before it ended.
spec fn earned(start: Standing, days: [Work]) -> Int {
  first = days.first() else return 0
  due(start, first) + earned(start.after(first), days[1..])
}

spec fn reached(start: Standing, days: [Work]) -> Standing {
  first = days.first() else return start
  reached(start.after(first), days[1..])
}

proof fn earned_in_two(start: Standing, days: [Work], place: Int) {
  require 0 <= place <= days.size
  claim earned(start, days)
    == earned(start, days[..place]) + earned(reached(start, days[..place]), days[place..])

  if place > 0 { earned_in_two(start.after(days[0]), days[1..], place - 1) }
}

spec fn earned_from(start: Standing, work: Work?, later: [Work]) -> Int {
  day = work else return earned(start, later)
  due(start, day) + earned(start.after(day), later)
}

proof fn earned_around(earlier: [Work], work: Work?, later: [Work]) {
  spec days = earlier + listed(work) + later
  claim earned(Standing {}, days)
    == earned(Standing {}, earlier) + earned_from(reached(Standing {}, earlier), work, later)

  earned_in_two(Standing {}, days, earlier.size)
  prove days[..earlier.size] == earlier and days[earlier.size..] == listed(work) + later
  if work is some(day) { prove ([day] + later)[1..] == later }
}

proof fn spans(days: [Work], start: Int, end: Int, date: Date) {
  require 0 <= start <= end <= days.size
  require every i, day in days {
    (day.date < date) == (i < start) and (day.date <= date) == (i < end)
  }

  claim days[..start] == earlier_than(days, date) and days[end..] == later_than(days, date)
  claim days[start..end] == on_day(days, date)

  if end > 0 { spans(days[1..], max(start - 1, 0), end - 1, date) }
}

// An order adds to a day's work and a sheet replaces it, which is the same if there's none.
pub proof fn same_on_a_free_day(added: Price, recounted: Price, work: Work, days: [Work]) {
  require every day in days { day.date != work.date }
  require is_price_of(added, work, days),
    is_recount_of(recounted, work.date, work.units, work.ladder, days)
  claim added.fen() == recounted.fen()

  prove up_to(days, work.date) == earlier_than(days, work.date)
    and on_day(days, work.date).is_empty()

  same_amounts(added.corrections, recounted.corrections)
}

proof fn divides_at(days: [Work], place: Int, date: Date) {
  require 0 <= place <= days.size
  require every i, day in days { (day.date <= date) == (i < place) }
  claim days[..place] == up_to(days, date) and days[place..] == later_than(days, date)

  if place > 0 { divides_at(days[1..], place - 1, date) }
}

pub proof fn goes_between(earlier: [Work], date: Date, was: Work?, now: Work?, later: [Work]) {
  require every day in earlier { day.date < date }, every day in later { day.date > date }
  require (was?.date else date) == date, (now?.date else date) == date
  claim with_recount(earlier + listed(was) + later, date, now) == earlier + listed(now) + later
  claim if now is some(work) { with_day(earlier + later, work) == earlier + [work] + later }

  divides_at(earlier + later, earlier.size, date)
  spans(earlier + listed(was) + later, earlier.size, earlier.size + listed(was).size, date)
}

pub proof fn same_amounts(a: [Correction], b: [Correction]) {
  claim if in_fen(a) == in_fen(b) { fen_in(a) == fen_in(b) }
}
