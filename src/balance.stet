// An amendment or a late sheet's corrections can take a month's pay below zero. No wage is
// negative, so what's short is brought forward until later pay covers it.
import time { YearMonth }
import ../share/ladder { Yuan }
import ./ledger { Ledger }

pub data Balance { brought_forward: Yuan, to_pay: Yuan }

pub spec fn Balance.is_for(self, ledger: Ledger, month: YearMonth) -> Bool {
  @brought_forward.units == ledger.brought_forward(month) and @to_pay.units == ledger.to_pay(month)
}

// `pay` has one worker's accepted pay, for each month that pays any of their sheets.
pub fn Balance.new(pay: Map<YearMonth, Yuan>, month: YearMonth) -> Balance {
  claim result.brought_forward.units == short_before(pay, month)
  claim result.to_pay.units == max(short_before(pay, month) + fen_for(pay, month), 0)

  var brought_forward: Yuan = 0
  earlier_months = pay.keys().filter(other => other < month).sorted()
  proof none_at_first(pay, earlier_months.get(0) else month)
  for at, earlier in earlier_months {
    invariant brought_forward.units == short_before(pay, earlier_months.get(at) else month)

    brought_forward = min(brought_forward + pay[earlier], 0)
    proof waits_until(pay, earlier, earlier_months.get(at + 1) else month)
  }

  Balance { brought_forward, to_pay: max(brought_forward + (pay.get(month) else 0), 0) }
}

// The payroll's figures. One worker's shortfall takes nothing from what another is paid.
pub fn total_of(balances: [Balance]) -> Balance {
  Balance {
    brought_forward: balances.sum(it => it.brought_forward),
    to_pay: balances.sum(it => it.to_pay),
  }
}

// ## Proofs
// The ledger goes through every month, and the code skips those that pay nothing.

pub spec fn fen_for(pay: Map<YearMonth, Yuan>, month: YearMonth) -> Int {
  pay.get(month)?.units else 0
}

spec fn short_before(pay: Map<YearMonth, Yuan>, month: YearMonth) -> Int {
  decreases month.year * 12 + month.month

  previous = month.plus_months(-1) else return 0
  min(short_before(pay, previous) + fen_for(pay, previous), 0)
}

proof fn none_at_first(pay: Map<YearMonth, Yuan>, month: YearMonth) {
  require every other, _ in pay { other >= month }
  claim short_before(pay, month) == 0
  decreases month.year * 12 + month.month

  if month.plus_months(-1) is some(previous) { none_at_first(pay, previous) }
}

proof fn waits_until(pay: Map<YearMonth, Yuan>, from: YearMonth, month: YearMonth) {
  require from < month, every other, _ in pay { other <= from or other >= month }
  claim short_before(pay, month) == min(short_before(pay, from) + fen_for(pay, from), 0)
  decreases month.year * 12 + month.month

  previous = month.plus_months(-1) else return
  if from < previous { waits_until(pay, from, previous) }
}

pub proof fn follows_ledger(pay: Map<YearMonth, Yuan>, ledger: Ledger, month: YearMonth) {
  require every other: YearMonth { fen_for(pay, other) == ledger.fen_in(other) }
  claim short_before(pay, month) == ledger.brought_forward(month)
  decreases month.year * 12 + month.month

  if month.plus_months(-1) is some(previous) { follows_ledger(pay, ledger, previous) }
}
