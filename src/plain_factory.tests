// A slow, plain factory, written from the rules in README.md and NOTES.md, for factory.tests to
// compare the server with. It shares the server's types and none of its functions, so don't
// call those here.
import time { Date, YearMonth }
import ../share/ladder { Built, Ladder, Part, Units, Yuan }
import ../share/price { Correction, Price }
import ../share/priced_work { Stage }
import ../share/tally { Tally, WorkCount }
import ./balance { Balance }

pub type Worker = ann | bo
pub type Machine = k1 | k2

// `price` is there once the sheet has been accepted.
pub data PlainLine { machine: Machine, was: Built = 0, units: Built, price: Price? = none }

// An amendment is one of these too, with an author and a number above 0.
pub data PlainSheet {
  worker: Worker,
  date: Date,
  lines: List<PlainLine>,
  number: Int = 0,
  author: Text? = none,
  stage: Stage = :waiting,
  decision: (Text, Date)? = none,  // who made it, and when
  moved_to: YearMonth? = none,     // if it missed its own month
}

pub fn PlainSheet.month(self) -> YearMonth { @moved_to else @date.year_month() }

// Nothing happens before this.
pub const first_month = YearMonth { year: 2026, month: 12 }

// The sheets are in work-date order. Each closed month has who closed it, and when.
pub data PlainFactory {
  today: Date,
  ladders: Map<Machine, Ladder>,
  sheets: List<PlainSheet> = [],
  closed: Map<YearMonth, (Text, Date)> = Map(),
}

pub fn PlainFactory.sheet(self, worker: Worker, date: Date) -> PlainSheet? {
  @sheets.first_where(it => it.worker == worker and it.date == date)
}

pub fn PlainFactory.remove(edit self, sheet: PlainSheet) {
  @sheets.retain(it => (it.worker, it.date, it.number) != (sheet.worker, sheet.date, sheet.number))
}

pub fn PlainFactory.put(edit self, take sheet: PlainSheet) {
  @remove(sheet)
  @sheets.push(sheet)
  @sheets.sort_by(it => (it.date, it.number))
  @move_late_sheets()
}

fn PlainFactory.move_late_sheets(edit self) {
  for edit sheet in @sheets {
    if sheet.stage is :returned and sheet.number > 0 { continue }
    while sheet.stage is not :accepted and @closed.has(sheet.month()) {
      sheet.moved_to = sheet.month().plus_months(1)
    }
  }
}

// Returns how the refusal begins, if there is one.
pub fn PlainFactory.close(edit self, month: YearMonth, by: Str) -> Text? {
  if month.last_day() >= @today { return "That month hasn't ended" }
  if @closed.has(month) { return "That month has already been closed" }
  open = first_month.through(month).filter(it => not @closed.has(it))
  for earlier in open[..open.size - 1] {
    if @sheets.any(it => it.stage is :accepted and it.month() == earlier) {
      return "Close {earlier} first"
    }
  }

  @close_through(month, by)
  none
}

fn PlainFactory.close_through(edit self, month: YearMonth, by: Str) {
  for closing in first_month.through(month) {
    if not @closed.has(closing) { @closed[closing] = (Text(by), @today) }
  }

  @move_late_sheets()
}

// Closes a copy of the factory, and returns the waiting work that's then in another month.
pub fn PlainFactory.moved_by_closing(self, month: YearMonth) -> List<PlainSheet> {
  var after = copy self
  after.close_through(month, "anyone")
  @sheets.filter(it => it.stage is :waiting and not after.sheets.has(it))
}

pub fn PlainFactory.waiting(self, worker: Worker) -> List<PlainSheet> {
  @sheets.filter(it => it.worker == worker and it.stage is :waiting)
}

pub fn PlainFactory.accept(edit self, sheet: PlainSheet, by: Str) {
  lines = sheet.lines.map(line => PlainLine { ..line, price: @price(sheet, line) })
  @put(PlainSheet { ..sheet, lines, stage: :accepted, decision: (Text(by), @today) })
}

// Accepts, one at a time, all of a day that this supervisor may.
pub fn PlainFactory.accept_day(edit self, date: Date, by: Str) -> Tally {
  due = Worker.all
    .filter_map(worker => copy @waiting(worker).first())
    .filter(it => it.date == date and it.author != by)
  tally = Tally {
    count: WorkCount {
      sheets: due.count(it => it.number == 0),
      amendments: due.count(it => it.number > 0),
    },
    pay: due.sum(it => @pay(it)),
  }

  for sheet in due { @accept(sheet, by) }
  tally
}

fn PlainFactory.accepted_on(self, worker: Worker, date: Date) -> List<PlainSheet> {
  @sheets.filter(it => it.worker == worker and it.date == date and it.stage is :accepted)
}

// Returns none if the counts are those that stand.
pub fn PlainFactory.amendment(
  self,
  day: PlainSheet,
  counts: [PlainLine],
  author: Str,
) -> PlainSheet? {
  standing = @accepted_on(day.worker, day.date).last() else panic("it isn't accepted")
  lines = Machine.all.map(machine => PlainLine {
    machine,
    was: standing.lines.first_where(it => it.machine == machine)?.units else 0,
    units: counts.first_where(it => it.machine == machine)?.units else 0,
  })

  if lines.all(it => it.was == it.units) { return none }
  PlainSheet {
    worker: day.worker,
    date: day.date,
    lines: lines.filter(it => it.was + it.units > 0),
    number: @sheets.count(
      it => it.worker == day.worker and it.date == day.date and it.stage is not :waiting
    ),
    author,
  }
}

// ## Pay

pub data Run { date: Date, units: Units, ladder: Ladder }

// The worker's accepted days on a machine, and whatever is waiting before `until`.
pub fn PlainFactory.runs(self, worker: Worker, machine: Machine, until: Date) -> List<Run> {
  var runs = List<Run>()
  for sheet in @sheets {
    is_counted = sheet.stage is :accepted or (sheet.stage is :waiting and sheet.date < until)
    if sheet.worker == worker and is_counted {
      runs.retain(it => it.date != sheet.date)
      line = sheet.lines.first_where(it => it.machine == machine and it.units > 0) else continue
      ladder = line.price?.ladder else @ladder_for(sheet, machine)
      runs.push(Run { date: sheet.date, units: line.units, ladder })
    }
  }

  runs
}

pub fn PlainFactory.price(self, sheet: PlainSheet, line: PlainLine) -> Price? {
  if sheet.stage is not :waiting { return line.price }
  others = @runs(sheet.worker, line.machine, sheet.date)
  price_instead(others, sheet.date, line.units, @ladder_for(sheet, line.machine))
}

// The ladder that the machine was first accepted at on that day, or else on the next day it was
// built.
pub fn PlainFactory.kept_ladder(self, sheet: PlainSheet, machine: Machine) -> Ladder? {
  lines = @accepted_on(sheet.worker, sheet.date).flat_map(it => it.lines)
  if lines.first_where(it => it.machine == machine) is some(line) { return line.price?.ladder }
  @runs(sheet.worker, machine, first_month.first_day())
    .first_where(it => it.date > sheet.date)?.ladder
}

fn PlainFactory.ladder_for(self, sheet: PlainSheet, machine: Machine) -> Ladder {
  @kept_ladder(sheet, machine) else @ladders[machine]
}

// Counts every unit before and after a day is given this count.
fn price_instead(runs: [Run], date: Date, units: Built, ladder: Ladder) -> Price {
  var changed = runs.filter(it => it.date != date)
  if units > 0 { changed.push(Run { date, units, ladder }) }
  (was, now) = (by_date(runs), by_date(changed.sorted_by(it => it.date)))
  corrections = runs.filter(it => it.date != date).map(it => Correction {
    date: it.date,
    amount: pay_for(now[it.date].parts) - pay_for(was[it.date].parts),
  })

  Price {
    ladder,
    days_away: now.get(date)?.days_away,
    parts: now.get(date)?.parts else [],
    corrections: corrections.filter(it => it.amount != 0),
    replaced: was.get(date)?.parts else [],
  }
}

fn by_date(runs: [Run]) -> Map<Date, Counted> {
  var found = Map<Date, Counted>()
  for i, counted in count_each_unit(runs) { found[runs[i].date] = counted }
  found
}

// For an order, which adds to whatever its day has.
pub fn price_among(others: [Run], run: Run) -> Price {
  place = others.count(other => other.date <= run.date)
  var all = others.map(other => other)
  all.insert(place, run)
  (was, now) = (count_each_unit(others), count_each_unit(all))
  var corrections = List<Correction>()
  for i in place..others.size {
    amount = pay_for(now[i + 1].parts) - pay_for(was[i].parts)
    if amount != 0 {
      corrections.push(Correction { date: others[i].date, amount })
    }
  }

  Counted { days_away, parts, .. } = now[place]
  Price { ladder: run.ladder, days_away, parts, corrections }
}

pub data Counted { began_at: Int, days_away: Int?, parts: List<Part> }

// Lists the step of every unit that has a learning rate, and goes along that one unit at a time.
pub fn count_each_unit(runs: [Run]) -> List<Counted> {
  var counted = List<Counted>(), built = 0
  for i, Run { date, units, ladder } in runs {
    var steps = List<Size>()
    for step, learning in ladder.steps { steps.grow_by(learning.units, step) }
    gap = if i > 0 { date.day_number() - runs[i - 1].date.day_number() } else { 0 }
    days_away = if gap >= ladder.break_days { some(gap) } else { none }
    if days_away is not none {
      reached = steps.get(built) else ladder.steps.size
      built = if reached == 0 { 0 } else { steps.find(reached - 1) else never }
    }

    var parts = List<Part>()
    for unit in built..built + units {
      step = steps.get(unit) else ladder.steps.size
      if parts.last()?.step == step {
        parts[parts.size - 1].units += 1
      } else {
        rate = ladder.steps.get(step)?.rate else ladder.standard_rate
        parts.push(Part { step, units: 1, rate })
      }
    }

    counted.push(Counted { began_at: built, days_away, parts })
    built += units
  }

  counted
}

pub fn pay_for(parts: [Part]) -> Yuan { parts.sum(part => part.rate * part.units) }

pub fn total_for(price: Price) -> Yuan {
  pay_for(price.parts)
    - pay_for(price.replaced)
    + price.corrections.sum(correction => correction.amount)
}

pub fn PlainFactory.pay(self, sheet: PlainSheet) -> Yuan {
  sheet.lines.filter_map(line => @price(sheet, line)).sum(total_for)
}

// Writes out each of the worker's payslips, from the first month to this one.
pub fn PlainFactory.balance(self, worker: Worker, month: YearMonth) -> Balance {
  var balance = Balance { brought_forward: 0, to_pay: 0 }, sum: Yuan = 0
  for current in first_month.through(month) {
    balance.brought_forward = if sum < 0 { sum } else { 0 }
    paid =
      @sheets.filter(it => it.worker == worker and it.stage is :accepted and it.month() == current)
    sum = balance.brought_forward + paid.sum(sheet => @pay(sheet))
    balance.to_pay = if sum < 0 { 0 } else { sum }
  }

  balance
}

pub fn PlainFactory.extra(self, sheet: PlainSheet) -> Yuan {
  standard_pay = sheet.lines.filter_map(
    line => (try @price(sheet, line)).ladder.standard_rate * (line.units - line.was)
  )
  @pay(sheet) - standard_pay.sum()
}
