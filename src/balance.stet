// A late sheet's corrections can take a month's pay below zero. No wage is negative, so what's
// short is brought forward until later pay covers it.
import time { YearMonth }
import ../share/ladder { Yuan }

pub data Balance { brought_forward: Yuan, to_pay: Yuan }

// `pay` has one worker's accepted pay, for each month that pays any of their sheets.
pub fn Balance.new(pay: Map<YearMonth, Yuan>, month: YearMonth) -> Balance {
  var brought_forward: Yuan = 0
  for earlier in pay.keys().sorted() {
    if earlier >= month { break }
    brought_forward = min(brought_forward + pay[earlier], 0)
  }

  Balance { brought_forward, to_pay: max(brought_forward + (pay.get(month) else 0), 0) }
}

// The payroll's figures. One worker's shortfall takes nothing from what another is paid.
pub fn total_of(balances: [Balance]) -> Balance {
  Balance {
    brought_forward: balances.sum(it => it.brought_forward),
    to_pay: balances.sum(it => it.to_pay),
  }
}
