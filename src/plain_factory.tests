// A slow, plain factory, written from NOTES.md, for factory.tests to compare the server with. It
// shares the server's types and none of its functions, so don't call those here.
import time { Date, YearMonth }
import ../share/ladder { Ladder, Part, Units, Yuan }
import ../share/price { Correction, Price }
import ./balance { Balance }
import ./book { Stage }

pub type Worker = ann | bo
pub type Machine = k1 | k2

// `price` is there once the sheet has been accepted.
pub data PlainLine { machine: Machine, units: Units, price: Price? = none }

pub data PlainSheet {
  worker: Worker,
  date: Date,
  lines: List<PlainLine>,
  stage: Stage = :waiting,
  decision: (Text, Date)? = none,  // who made it, and when
  moved_to: YearMonth? = none,     // if it missed its own month
}

pub fn PlainSheet.month(self) -> YearMonth { @moved_to else @date.year_month() }

// Nothing happens before this.
pub const first_month = YearMonth { year: 2026, month: 12 }

// The sheets are in work-date order. Each closed month has who closed it, and when.
pub data PlainFactory {
  today: Date,
  ladders: Map<Machine, Ladder>,
  sheets: List<PlainSheet> = [],
  closed: Map<YearMonth, (Text, Date)> = Map(),
}

pub fn PlainFactory.sheet(self, worker: Worker, date: Date) -> PlainSheet? {
  @sheets.first_where(it => it.worker == worker and it.date == date)
}

pub fn PlainFactory.remove(edit self, worker: Worker, date: Date) {
  @sheets.retain(it => it.worker != worker or it.date != date)
}

pub fn PlainFactory.put(edit self, take sheet: PlainSheet) {
  @remove(sheet.worker, sheet.date)
  @sheets.push(sheet)
  @sheets.sort_by(it => it.date)
  @move_late_sheets()
}

fn PlainFactory.move_late_sheets(edit self) {
  for edit sheet in @sheets {
    while sheet.stage is not :accepted and @closed.has(sheet.month()) {
      sheet.moved_to = sheet.month().plus_months(1)
    }
  }
}

// Returns how the refusal begins, if there is one.
pub fn PlainFactory.close(edit self, month: YearMonth, by: Str) -> Text? {
  if month.last_day() >= @today { return "That month hasn't ended" }
  if @closed.has(month) { return "That month has already been closed" }
  open = first_month.through(month).filter(it => not @closed.has(it))
  for earlier in open[..open.size - 1] {
    if @sheets.any(it => it.stage is :accepted and it.month() == earlier) {
      return "Close {earlier} first"
    }
  }

  for closing in open { @closed[closing] = (Text(by), @today) }
  @move_late_sheets()
  none
}

pub fn PlainFactory.waiting(self, worker: Worker) -> List<PlainSheet> {
  @sheets.filter(it => it.worker == worker and it.stage is :waiting)
}

pub fn PlainFactory.accept(edit self, sheet: PlainSheet, by: Str) {
  lines = sheet.lines.map(line => PlainLine { ..line, price: @price(sheet, line) })
  @put(PlainSheet { ..sheet, lines, stage: :accepted, decision: (Text(by), @today) })
}

// ## Pay

pub data Run { date: Date, units: Units, ladder: Ladder }

// The worker's accepted days on a machine, and the waiting ones that `counts` picks.
pub fn PlainFactory.runs(
  self,
  worker: Worker,
  machine: Machine,
  counts: fn(Date) -> Bool,
) -> List<Run> {
  var runs = List<Run>()
  for sheet in @sheets {
    line = sheet.lines.first_where(it => it.machine == machine) else continue
    is_counted = sheet.stage is :accepted or (sheet.stage is :waiting and counts(sheet.date))
    if sheet.worker == worker and is_counted {
      ladder = line.price?.ladder else @ladder_for(sheet, machine)
      runs.push(Run { date: sheet.date, units: line.units, ladder })
    }
  }

  runs
}

pub fn PlainFactory.price(self, sheet: PlainSheet, line: PlainLine) -> Price? {
  if sheet.stage is not :waiting { return line.price }
  others = @runs(sheet.worker, line.machine, date => date < sheet.date)
  price_among(others, Run {
    date: sheet.date,
    units: line.units,
    ladder: @ladder_for(sheet, line.machine),
  })
}

// The price of the worker's first accepted day on that machine after this sheet.
pub fn PlainFactory.next_accepted(self, sheet: PlainSheet, machine: Machine) -> Price? {
  later = @sheets.filter(it => it.worker == sheet.worker and it.date > sheet.date)
  later
    .flat_map(it => it.lines)
    .filter(it => it.machine == machine)
    .filter_map(it => it.price)
    .first()
}

fn PlainFactory.ladder_for(self, sheet: PlainSheet, machine: Machine) -> Ladder {
  @next_accepted(sheet, machine)?.ladder else @ladders[machine]
}

pub fn price_among(others: [Run], run: Run) -> Price {
  place = others.count(other => other.date <= run.date)
  var all = others.map(other => other)
  all.insert(place, run)
  (was, now) = (count_each_unit(others), count_each_unit(all))
  var corrections = List<Correction>()
  for i in place..others.size {
    amount = pay_for(now[i + 1].parts) - pay_for(was[i].parts)
    if amount != 0 {
      corrections.push(Correction { date: others[i].date, amount })
    }
  }

  Counted { days_away, parts, .. } = now[place]
  Price { ladder: run.ladder, days_away, parts, corrections }
}

pub data Counted { began_at: Int, days_away: Int?, parts: List<Part> }

// Lists the step of every unit that has a learning rate, and goes along that one unit at a time.
pub fn count_each_unit(runs: [Run]) -> List<Counted> {
  var counted = List<Counted>(), built = 0
  for i, Run { date, units, ladder } in runs {
    var steps = List<Size>()
    for step, learning in ladder.steps { steps.grow_by(learning.units, step) }
    gap = if i > 0 { date.day_number() - runs[i - 1].date.day_number() } else { 0 }
    days_away = if gap >= ladder.break_days { some(gap) } else { none }
    if days_away is not none {
      reached = steps.get(built) else ladder.steps.size
      built = if reached == 0 { 0 } else { steps.find(reached - 1) else never }
    }

    var parts = List<Part>()
    for unit in built..built + units {
      step = steps.get(unit) else ladder.steps.size
      if parts.last()?.step == step {
        parts[parts.size - 1].units += 1
      } else {
        rate = ladder.steps.get(step)?.rate else ladder.standard_rate
        parts.push(Part { step, units: 1, rate })
      }
    }

    counted.push(Counted { began_at: built, days_away, parts })
    built += units
  }

  counted
}

pub fn pay_for(parts: [Part]) -> Yuan { parts.sum(part => part.rate * part.units) }

pub fn total_for(price: Price) -> Yuan {
  pay_for(price.parts) + price.corrections.sum(correction => correction.amount)
}

pub fn PlainFactory.pay(self, sheet: PlainSheet) -> Yuan {
  sheet.lines.filter_map(line => @price(sheet, line)).sum(total_for)
}

// Writes out each of the worker's payslips, from the first month to this one.
pub fn PlainFactory.balance(self, worker: Worker, month: YearMonth) -> Balance {
  var balance = Balance { brought_forward: 0, to_pay: 0 }, sum: Yuan = 0
  for current in first_month.through(month) {
    balance.brought_forward = if sum < 0 { sum } else { 0 }
    paid =
      @sheets.filter(it => it.worker == worker and it.stage is :accepted and it.month() == current)
    sum = balance.brought_forward + paid.sum(sheet => @pay(sheet))
    balance.to_pay = if sum < 0 { 0 } else { sum }
  }

  balance
}

pub fn PlainFactory.extra(self, sheet: PlainSheet) -> Yuan {
  standard_pay =
    sheet.lines.filter_map(line => (try @price(sheet, line)).ladder.standard_rate * line.units)
  @pay(sheet) - standard_pay.sum()
}
