// Takes the server and a plain factory through the same drawn actions, and compares every figure
// that the server reports after each one.
import time { Date, YearMonth }
import server/scenarios { TestClient, kill, move_clock, start }
import ../share/ladder { Ladder, Yuan, ladder_of }
import ../share/priced_work { PricedWork }
import ../share/tally { WorkCount }
import ./account { signed_in }
import ./counts { Count }
import ./earnings { Totals }
import ./helpers/actions {
  accept_all, accepting, accepting_day, add_model, amend, amending, change_model, closing,
  handing_in, returning, withdrawing, withdrawing_amendment,
}
import ./helpers/dates { in_2027, march }
import ./main { play }
import ./people { invited }
import ./plain_factory { Machine, PlainFactory, PlainLine, PlainSheet, Run, Worker }
import ./review
import ./payroll
import ./places
import ./orders
import ./amendments
import ./models
import ./sheets

with scenarios

// The ladders and the breaks are short, so that a few days cross steps and move workers back.
type Rates = long | steep | flat

table Rates.ladder(self) -> Ladder {
  :long  => ladder_of([(5, 30), (3, 24), (6, 20)], 18.50, 3)
  :steep => ladder_of([(2, 50), (9, 7.25)], 7, 2)
  :flat  => ladder_of([(7, 12.01)], 12, 4)
}

table Supervisor | shown_name: Str {
  admin          | "Admin"
  sue            | "sue"
}

const end_of_time = Date { year: 9999, month: 12, day: 31 }

type DaysAgo = Int where 0 <= it <= 8
type MonthsAgo = Int where 0 <= it <= 2
type DaysAhead = Int where 0 <= it <= 3
type FewUnits = Int where 1 <= it <= 9
type Built = one(Machine, FewUnits) | both(FewUnits, FewUnits) | both_reversed(FewUnits, FewUnits)

// A u8 picks one of the sheets that there are.
type Action =
  | hand_in(Worker, DaysAgo, Built)
  | put_right(u8, Built)
  | withdraw(u8)
  | amend(u8, Built?, Supervisor?)  // With no supervisor, the worker writes it.
  | accept_and_amend(Worker, u8, Built?)
  | accept(u8, Supervisor)
  | accept_oldest(Worker, Supervisor)
  | accept_day(u8, Supervisor)
  | send_back(u8, Supervisor)
  | set_rates(Machine, Rates, Supervisor)
  | order(Worker, Machine, FewUnits, DaysAhead)
  | close(MonthsAgo, Supervisor)
  | next_day
  | next_month
  | crash

// Every round adds work, since the other actions would otherwise have little to act on.
data Round { worker: Worker, days_ago: DaysAgo, built: Built, then: Action }
type Rounds = List<Round> where 12 <= it.size <= 16

test "the server agrees with a plain factory" (rounds: Rounds) {
  set_time_limit(5m)
  work_through(rounds)
}

// A quick run draws only a few short inputs, which seldom have any of this.
test "the server and the plain factory agree on late days, after returns and new rates" {
  work_through([
    Round { worker: :ann, days_ago: 6, built: :both(4, 3), then: :accept_oldest(:ann, :sue) },
    Round { worker: :ann, days_ago: 2, built: :both_reversed(6, 9), then: :accept(0, :admin) },
    Round { worker: :ann, days_ago: 1, built: :one(:k1, 7), then: :accept_oldest(:ann, :sue) },
    Round { worker: :bo, days_ago: 3, built: :both(9, 9), then: :set_rates(:k1, :flat, :sue) },
    Round { worker: :ann, days_ago: 4, built: :both(3, 1), then: :send_back(0, :admin) },
    Round { worker: :ann, days_ago: 8, built: :one(:k1, 2), then: :put_right(2, :both(5, 2)) },
    Round { worker: :bo, days_ago: 5, built: :one(:k2, 1), then: :accept(2, :sue) },
    Round { worker: :ann, days_ago: 0, built: :one(:k2, 4), then: :withdraw(0) },
    Round { worker: :bo, days_ago: 0, built: :one(:k1, 3), then: :set_rates(:k2, :long, :admin) },
    Round { worker: :ann, days_ago: 2, built: :one(:k1, 1), then: :order(:ann, :k2, 8, 0) },
    Round { worker: :bo, days_ago: 1, built: :both(2, 2), then: :crash },
    Round { worker: :bo, days_ago: 7, built: :one(:k1, 9), then: :order(:bo, :k2, 5, 3) },
  ])
}

test "the server and the plain factory agree on closed months, late sheets and negative pay" {
  work_through([
    Round { worker: :ann, days_ago: 5, built: :one(:k2, 9), then: :accept_oldest(:ann, :sue) },
    Round { worker: :ann, days_ago: 3, built: :one(:k2, 9), then: :accept_oldest(:ann, :sue) },
    Round { worker: :bo, days_ago: 2, built: :one(:k1, 4), then: :close(0, :sue) },
    Round { worker: :bo, days_ago: 1, built: :both(2, 2), then: :close(1, :sue) },
    Round { worker: :ann, days_ago: 4, built: :one(:k2, 1), then: :accept_oldest(:ann, :admin) },
    Round { worker: :bo, days_ago: 0, built: :one(:k1, 3), then: :send_back(0, :admin) },
    Round { worker: :bo, days_ago: 6, built: :one(:k1, 1), then: :next_month },
    Round { worker: :bo, days_ago: 1, built: :one(:k2, 5), then: :next_month },
    Round { worker: :ann, days_ago: 0, built: :one(:k1, 1), then: :close(1, :admin) },
    Round { worker: :bo, days_ago: 3, built: :one(:k1, 2), then: :close(2, :admin) },
    Round { worker: :bo, days_ago: 2, built: :one(:k1, 2), then: :close(1, :sue) },
    Round { worker: :bo, days_ago: 0, built: :one(:k1, 2), then: :close(2, :sue) },
  ])
}

test "the server and the plain factory agree on amendments among late days, new rates and closings" {
  work_through([
    Round { worker: :ann, days_ago: 8, built: :one(:k1, 9), then: :accept_oldest(:ann, :sue) },
    Round { worker: :ann, days_ago: 6, built: :one(:k1, 2), then: :accept_oldest(:ann, :sue) },
    Round { worker: :ann, days_ago: 4, built: :both(9, 9), then: :accept_and_amend(:ann, 1, none) },
    Round { worker: :ann, days_ago: 7, built: :both(1, 1), then: :set_rates(:k1, :flat, :sue) },
    Round { worker: :ann, days_ago: 2, built: :one(:k1, 3), then: :amend(0, :one(:k2, 4), :sue) },
    Round { worker: :bo, days_ago: 3, built: :one(:k1, 5), then: :accept_oldest(:ann, :sue) },
    Round { worker: :bo, days_ago: 2, built: :one(:k1, 5), then: :send_back(0, :admin) },
    Round { worker: :bo, days_ago: 1, built: :one(:k1, 5), then: :close(1, :sue) },
    Round {
      worker: :ann,
      days_ago: 0,
      built: :one(:k2, 1),
      then: :accept_and_amend(:ann, 2, :both(7, 7)),
    },
    Round {
      worker: :bo,
      days_ago: 0,
      built: :one(:k1, 5),
      then: :accept_and_amend(:bo, 0, :one(:k2, 3)),
    },
    Round { worker: :bo, days_ago: 5, built: :one(:k2, 2), then: :set_rates(:k2, :long, :admin) },
    Round { worker: :ann, days_ago: 5, built: :one(:k1, 1), then: :crash },
  ])
}

test "the server and the plain factory agree on whole days, with amendments and earlier days waiting" {
  work_through([
    Round { worker: :ann, days_ago: 4, built: :both(4, 3), then: :crash },
    Round { worker: :bo, days_ago: 4, built: :both(9, 9), then: :accept_day(0, :sue) },
    Round { worker: :ann, days_ago: 2, built: :one(:k1, 7), then: :amend(0, :one(:k1, 9), :sue) },
    Round { worker: :bo, days_ago: 2, built: :one(:k2, 3), then: :accept_day(1, :admin) },
    Round { worker: :bo, days_ago: 0, built: :one(:k1, 2), then: :amend(1, none, none) },
    Round { worker: :ann, days_ago: 0, built: :one(:k2, 5), then: :close(1, :sue) },
    Round { worker: :ann, days_ago: 1, built: :one(:k2, 1), then: :accept_day(0, :sue) },
    Round { worker: :ann, days_ago: 6, built: :both(2, 2), then: :set_rates(:k1, :flat, :sue) },
    Round { worker: :bo, days_ago: 6, built: :both(8, 8), then: :accept_day(0, :sue) },
    Round { worker: :bo, days_ago: 1, built: :one(:k1, 4), then: :accept_day(0, :admin) },
    Round { worker: :bo, days_ago: 3, built: :one(:k2, 6), then: :send_back(1, :sue) },
    Round { worker: :bo, days_ago: 3, built: :one(:k2, 7), then: :accept_day(1, :admin) },
  ])
}

fn work_through(rounds: [Round]) {
  play(() => {
    var factory = open_factory()
    for round in rounds {
      factory.act(:hand_in(round.worker, round.days_ago, round.built))
      factory.act(round.then)
      factory.compare()
    }

    for worker in Worker.all { factory.accept_all(worker) }
    factory.compare()

    // Someone who has been promoted or has left is still owed for the months that they worked.
    admin = factory.supervisors[:admin]
    admin.send(Server.people.set_role(factory.worker_ids[:ann], :supervisor))
    admin.send(Server.people.set_disabled(factory.worker_ids[:bo], true))
    for month in factory.months() {
      owed = Worker.all.filter(
        it => not factory.sheets_in(month, [it]).is_empty()
          or factory.plain.balance(it, month).brought_forward < 0
      )
      factory.compare_payroll(month, owed)
    }
  })
}

data Factory {
  plain: PlainFactory,
  workers: Map<Worker, TestClient>,
  worker_ids: Map<Worker, Text>,
  supervisors: Map<Supervisor, TestClient>,
  model_ids: Map<Machine, Text>,
  rate_changes: List<(Machine, Ladder, Text, Date)>,  // oldest first, with who made each and when
}

fn open_factory() -> Factory {
  (admin, (ann, ann_id), (bo, bo_id)) = (signed_in("admin"), invited("ann"), invited("bo"))
  ladders =
    Map.of([(Machine.k1, Rates.long), (Machine.k2, Rates.steep)], it => (it.0, it.1.ladder()))
  Factory {
    model_ids: Map.of(Machine.all, it => (it, add_model(admin, it.name, ladders[it]))),
    rate_changes: Machine.all.map(it => (it, ladders[it], Text("Admin"), march(1))),
    plain: PlainFactory { today: march(1), ladders },
    workers: Map.of([(Worker.ann, ann), (Worker.bo, bo)], it => it),
    worker_ids: Map.of([(Worker.ann, ann_id), (Worker.bo, bo_id)], it => it),
    supervisors: Map.of(
      [(Supervisor.admin, admin), (Supervisor.sue, invited("sue", :supervisor).0)],
      it => it,
    ),
  }
}

// ## Acting

fn Factory.act(edit self, action: Action) {
  match action {
    :hand_in(worker, days_ago, built) =>
      @hand_in(worker, @plain.today.plus_days(-days_ago) else never, lines_of(built))
    :put_right(pick, built) => if picked(@plain.sheets, pick) is some(sheet) {
      @hand_in(sheet.worker, sheet.date, lines_of(built))
    }
    :withdraw(pick) => if picked(@plain.sheets, pick) is some(sheet) { @withdraw(sheet) }
    :amend(pick, built, by) => @amend(Worker.all, pick, built, by)
    :accept_and_amend(worker, pick, built) => {
      @accept_all(worker)
      @amend([worker], pick, built, none)
    }
    :accept(pick, by) => if @picked_waiting(pick) is some(sheet) { @accept(sheet, by) }
    :accept_oldest(worker, by) => if @plain.waiting(worker).first() is some(sheet) {
      @accept(sheet, by)
    }
    :accept_day(pick, by) => if @picked_waiting(pick) is some(sheet) {
      tally = @plain.accept_day(sheet.date, by.shown_name)
      expect @supervisors[by].send(accepting_day(@supervisors[by], sheet.date)) == tally
    }
    :send_back(pick, by) => if @picked_waiting(pick) is some(sheet) {
      call = returning(@supervisors[by], sheet.worker.name, sheet.date)
      if sheet.author == by.shown_name {
        expect @supervisors[by].send(call) fails e and e.kind is :forbidden
        return
      }

      @supervisors[by].send(call)
      @plain.put(PlainSheet {
        ..sheet,
        stage: :returned,
        decision: (Text(by.shown_name), @plain.today),
      })
    }
    :set_rates(machine, rates, by) => {
      change_model(@supervisors[by], @model_ids[machine], model => model.ladder = rates.ladder())
      if @plain.ladders[machine] != rates.ladder() {
        @rate_changes.push((machine, rates.ladder(), Text(by.shown_name), @plain.today))
      }

      @plain.ladders[machine] = rates.ladder()
    }
    :order(worker, machine, units, days_ahead) => @order(worker, machine, units, days_ahead)
    :close(months_ago, by) =>
      @close(@plain.today.year_month().plus_months(-months_ago) else never, by)
    :next_day => @pass_days(1)
    :next_month => @pass_days(@plain.today.year_month().last_day().day - @plain.today.day + 1)
    :crash => {
      kill()
      start([])
    }
  }
}

fn picked(sheets: [PlainSheet], pick: u8) -> PlainSheet? {
  if sheets.is_empty() { none } else { sheets[Int(pick) % sheets.size] }
}

fn Factory.picked_waiting(self, pick: u8) -> PlainSheet? {
  picked(@plain.sheets.filter(it => it.stage is :waiting), pick)
}

fn lines_of(built: Built) -> List<PlainLine> {
  match built {
    :one(machine, units) => [PlainLine { machine, units }]
    :both(a, b) => [PlainLine { machine: :k1, units: a }, PlainLine { machine: :k2, units: b }]
    :both_reversed(a, b) => lines_of(:both(a, b)).reversed()
  }
}

fn Factory.hand_in(edit self, worker: Worker, date: Date, lines: List<PlainLine>) {
  (client, sheet) = (@workers[worker], PlainSheet { worker, date, lines })
  call = handing_in(client, date, sheet.lines.map(it => (@model_ids[it.machine], Int(it.units))))
  if @plain.sheet(worker, date)?.stage == some(:accepted) {
    expect client.send(call) fails e and e.kind is :forbidden
    return
  }

  counts = sheet.lines.map(it => Count { model_id: @model_ids[it.machine], units: it.units })
  estimate = client.send(Server.sheets.estimate(date, counts)) else panic("it isn't blank")
  _ = client.send(call)
  @plain.put(sheet)
  @compare_sheet(estimate, sheet)
}

fn Factory.amend(edit self, workers: [Worker], pick: u8, built: Built?, by: Supervisor?) {
  days =
    @plain.sheets.filter(it => workers.has(it.worker) and it.number == 0 and it.stage is :accepted)
  day = picked(days, pick) else return
  author = by.map(it => Text(it.shown_name)) else Text(day.worker.name)
  (client, worker_id, lines) =
    (@client_of(author), @worker_ids[day.worker], built.map(lines_of) else [])
  call = amending(client, worker_id, day.date, lines.map(it => (@model_ids[it.machine], it.units)))
  if @plain.waiting(day.worker).any(it => it.date == day.date and it.author != author) {
    expect client.send(call) fails e and e.kind is :forbidden
    return
  }

  counts = lines.map(it => Count { model_id: @model_ids[it.machine], units: it.units })
  estimate = client.send(Server.amendments.estimate(worker_id, day.date, counts))
  if @plain.amendment(day, lines, author) is some(amendment) {
    _ = client.send(call)
    @plain.put(amendment)
    @compare_sheet(estimate else panic("it changes a count"), amendment)
  } else {
    expect client.send(call) fails e and e.kind is :invalid and estimate is none
  }
}

fn Factory.client_of(self, name: Str) -> TestClient {
  if Worker.from_name(name) is some(worker) { return @workers[worker] }
  @supervisors[
    Supervisor.all.first_where(it => it.shown_name == name) else panic("nobody has that name")
  ]
}

fn Factory.withdraw(edit self, sheet: PlainSheet) {
  client = @workers[sheet.worker]
  if sheet.author is some(name) and sheet.stage is :waiting {
    author = @client_of(name)
    author.send(withdrawing_amendment(author, @worker_ids[sheet.worker], sheet.date))
    @plain.remove(sheet)
  } else if sheet.stage is :accepted or sheet.author is not none {
    expect client.send(withdrawing(client, sheet.date)) fails e and e.kind is :forbidden
  } else {
    client.send(withdrawing(client, sheet.date))
    @plain.remove(sheet)
  }
}

fn Factory.accept(edit self, sheet: PlainSheet, by: Supervisor) {
  call = accepting(@supervisors[by], sheet.worker.name, sheet.date)
  if sheet.author == by.shown_name {
    expect @supervisors[by].send(call) fails e and e.kind is :forbidden
  } else if @plain.waiting(sheet.worker)[0].date == sheet.date {
    @supervisors[by].send(call)
    @plain.accept(sheet, by.shown_name)
  } else {
    expect @supervisors[by].send(call) fails e and e.message.starts_with("An earlier sheet")
  }
}

fn Factory.accept_all(edit self, worker: Worker) {
  for sheet in @plain.waiting(worker) {
    @accept(sheet, if sheet.author == "sue" { :admin } else { :sue })
  }
}

fn Factory.close(edit self, month: YearMonth, by: Supervisor) {
  call = closing(@supervisors[by], month)
  if @plain.close(month, by.shown_name) is some(refusal) {
    expect @supervisors[by].send(call) fails e and e.message.starts_with(refusal)
  } else {
    @supervisors[by].send(call)
  }
}

// Everyone signs in again, since a long run would outlast their sessions.
fn Factory.pass_days(edit self, days: Int) {
  if days == 0 { return }
  move_clock(24h * days)
  for worker in Worker.all { @workers[worker] = signed_in(worker.name) }
  for supervisor in Supervisor.all { @supervisors[supervisor] = signed_in(supervisor.name) }
  @plain.today = @plain.today.plus_days(days) else never
}

// Gets a quote, has the work done and accepted, and expects the worker's pay to go up by as much.
fn Factory.order(edit self, worker: Worker, machine: Machine, units: FewUnits, days_ahead: Int) {
  date = @plain.today.plus_days(days_ahead) else never
  quotes = @supervisors[:sue].send(Server.orders.quotes(@model_ids[machine], units, date))
  quote = quotes.first_where(it => it.worker == worker.name) else panic("they weren't quoted")
  @pass_days(days_ahead)

  // The order is added to any work that's already waiting for that day.
  var lines = List<PlainLine>()
  if @plain.sheet(worker, date) is some(sheet) {
    if sheet.stage is :accepted { return }
    if sheet.stage is :waiting { lines = copy sheet.lines }
  }

  already_built = lines.first_where(it => it.machine == machine)?.units else 0
  lines.retain(it => it.machine != machine)
  lines.push(PlainLine { machine, units: already_built + units })

  before = @totals_in_all(worker)
  @hand_in(worker, date, lines)
  @accept_all(worker)
  expect @totals_in_all(worker).0 == before.0 + before.1 + quote.cost
}

// What the server says that the worker has been paid, and what's waiting.
fn Factory.totals_in_all(self, worker: Worker) -> (Yuan, Yuan) {
  var paid: Yuan = 0, waiting: Yuan = 0
  for month in @months() {
    totals = @workers[worker].send(Server.earnings.statement(none, month)).totals
    paid += totals.pay
    waiting += totals.waiting
  }

  (paid, waiting)
}

fn Factory.months(self) -> List<YearMonth> { in_2027(2).through(@plain.today.year_month()) }

// ## Comparing

fn Factory.compare(self) {
  for month in @months() {
    for worker in Worker.all { @compare_earnings(worker, month) }
    @compare_payroll(month, Worker.all)
  }

  for worker in Worker.all { @compare_places(worker) }
  for machine in Machine.all {
    @compare_quotes(machine)
    @compare_model(machine)
  }

  @compare_queue()
}

fn Factory.compare_sheet(self, shown: PricedWork, sheet: PlainSheet) {
  expect shown.date == sheet.date and shown.stage == sheet.stage
  expect shown.decision.map(it => (it.by, time.date(it.at))) == sheet.decision
  expect shown.lines.map(it => (it.model, it.units, it.price))
    == sheet.lines.map(it => (Text(it.machine.name), Int(it.units), @plain.price(sheet, it)))
  match shown.kind {
    :sheet(_) => expect sheet.author is none
    :amendment(_, written) => expect sheet.author == written.by
  }

  expect shown.lines.map(it => it.was) == sheet.lines.map(it => Int(it.was))
  expect shown.pay == @plain.pay(sheet) and shown.extra == @plain.extra(sheet)
}

fn Factory.compare_sheets(self, shown: [PricedWork], sheets: [PlainSheet]) {
  expect shown.size == sheets.size
  for i, sheet in sheets { @compare_sheet(shown[i], sheet) }
}

fn Factory.sheets_in(self, month: YearMonth, workers: [Worker]) -> List<PlainSheet> {
  @plain.sheets.filter(it => workers.has(it.worker) and it.month() == month)
}

fn Factory.totals_of(self, sheets: [PlainSheet]) -> Totals {
  var totals = Totals { days: 0, units: 0, pay: 0, extra: 0, waiting: 0 }
  for sheet in sheets {
    if sheet.stage is :waiting { totals.waiting += @plain.pay(sheet) }
    if sheet.stage is not :accepted { continue }
    if sheet.lines.any(line => line.units > 0) { totals.days += 1 }
    if sheet.lines.any(line => line.was > 0) { totals.days -= 1 }
    totals.units += sheet.lines.sum(line => line.units - line.was)
    totals.pay += @plain.pay(sheet)
    totals.extra += @plain.extra(sheet)
  }

  totals
}

fn counted_apart(work: [PlainSheet]) -> WorkCount {
  WorkCount {
    sheets: work.count(it => it.author is none),
    amendments: work.count(it => it.author is not none),
  }
}

fn Factory.compare_earnings(self, worker: Worker, month: YearMonth) {
  statement = @workers[worker].send(Server.earnings.statement(none, month))
  @compare_sheets(statement.work, @sheets_in(month, [worker]))
  expect statement.totals == @totals_of(@sheets_in(month, [worker]))
  expect statement.balance == @plain.balance(worker, month)
  expect statement.is_closed == @plain.closed.has(month)
}

fn Factory.compare_payroll(self, month: YearMonth, listed: [Worker]) {
  payroll = @supervisors[:sue].send(Server.payroll.for_month(month))
  expect payroll.totals == @totals_of(@sheets_in(month, Worker.all))
  payslips = payroll.payslips.sorted_by(it => it.worker[..])
  expect payslips.map(it => (it.worker_id, it.totals))
    == listed.map(it => (@worker_ids[it], @totals_of(@sheets_in(month, [it]))))
  expect payslips.map(it => it.email) == listed.map(it => "{it.name}@example.com")

  balances = listed.map(it => @plain.balance(it, month))
  expect payslips.map(it => it.balance) == balances
  expect payroll.balance.to_pay == balances.sum(it => it.to_pay)
  expect payroll.balance.brought_forward == balances.sum(it => it.brought_forward)
  expect payroll.moved_by_closing == counted_apart(@plain.moved_by_closing(month))
  expect payroll.closed.map(it => (it.by, time.date(it.at))) == @plain.closed.get(month)
}

fn Factory.compare_places(self, worker: Worker) {
  places = @workers[worker].send(Server.places.list(none))
  for machine in Machine.all {
    place = places.first_where(it => it.model == machine.name) else panic("it isn't retired")
    (runs, ladder) = (@plain.runs(worker, machine, end_of_time), @plain.ladders[machine])
    counted = plain_factory.count_each_unit(runs + [Run { date: @plain.today, units: 1, ladder }])
    next = counted[runs.size]
    expect place.practice == next.began_at and place.days_away == next.days_away
    expect place.units_built == runs.sum(it => it.units) and place.last_built == runs.last()?.date
    expect place.ladder == ladder
  }
}

fn Factory.compare_quotes(self, machine: Machine) {
  order = Run { date: @plain.today, units: 6, ladder: @plain.ladders[machine] }
  quotes = @supervisors[:sue].send(Server.orders.quotes(@model_ids[machine], order.units, none))
  expect quotes.size == 2 and quotes[0].cost <= quotes[1].cost
  for worker in Worker.all {
    quote = quotes.first_where(it => it.worker == worker.name) else panic("they weren't quoted")
    price = plain_factory.price_among(@plain.runs(worker, machine, end_of_time), order)
    expect quote.price == price and quote.cost == plain_factory.total_for(price)
  }
}

fn Factory.compare_model(self, machine: Machine) {
  (sue, id) = (@supervisors[:sue], @model_ids[machine])
  shown = sue.send(Server.models.rate_changes(id)).reversed()
  expect shown.map(it => (machine, it.ladder, it.by, time.date(it.at)))
    == @rate_changes.filter(it => it.0 == machine)

  waiting = @plain.sheets.filter(
    it => it.stage is :waiting and it.lines.any(line => line.machine == machine)
  )
  expect sue.send(Server.review.waiting_with_model(id))
    == counted_apart(waiting.filter(it => @plain.kept_ladder(it, machine) is none))
}

fn Factory.compare_queue(self) {
  queue = @supervisors[:sue].send(Server.review.queue())
  for worker in Worker.all {
    shown = queue.piles.filter(it => it.worker == worker.name).flat_map(it => it.work)
    @compare_sheets(shown, @plain.waiting(worker))
    expect queue.returned.filter(it => it.worker == worker.name).map(it => it.date)
      == @plain.sheets
        .filter(it => it.worker == worker and it.stage is :returned and it.author is none)
        .map(it => it.date)
  }
}
