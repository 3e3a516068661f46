// A worker's pay for a month.
import icons { Icon }
import locale
import messages
import time { YearMonth }
import ../../src/balance { Balance }
import ../../src/earnings { Statement, Totals }
import ./format { yuan }
import ./layout { Shell }
import ./month_chart { MonthChart }
import ./month_picker { MonthPicker }
import ./sheet_table { SheetTable }

table Say                      | text: Literal? {
  title                        | `My earnings`
  pay                          | `Accepted pay`
  brought_forward              | `Brought forward`
  to_pay                       | `To pay`
  from_later_pay(amount: Text) | `{amount} will be taken from later pay.`
  extra                        | `Of that, for learning`
  waiting                      | `Waiting (estimate)`
  units                        | `Units accepted`
  closed                       | `This month is closed. Any late sheet is paid in a later one.`
}

Say is translated

view EarningsScreen(edit month: YearMonth? = none) at "/earnings" in Shell {
  live statement = await Server.earnings.statement(none, @month)

  <title>{say(:title)}</title>
  <header>
    <h1>{say(:title)}</h1>
    <MonthPicker month={@statement.month} today={@statement.today} on.change={@month = value}/>
  </header>
  <MonthOfWork statement={@statement}/>
}

pub view MonthOfWork(statement: Statement, is_payslip: Bool = false) {
  if statement.is_closed {
    <p class="alert closed"><Icon name={icons.lock}/>{say(:closed)}</p>
  }
  <Figures totals={statement.totals} balance={statement.balance}/>
  <MonthChart month={statement.month} work={statement.work}/>
  <SheetTable statement={statement} is_payslip={is_payslip}/>
}

pub view Figures(totals: Totals, balance: Balance) {
  <dl class="stats">
    <div class="to-pay">
      <dt>{say(:to_pay)}</dt>
      <dd>{yuan(balance.to_pay)}</dd>
      if shortfall_note(totals, balance) is some(note) { <dd class="danger">{note}</dd> }
    </div>
    <div><dt>{say(:pay)}</dt><dd>{yuan(totals.pay)}</dd></div>
    <div><dt>{say(:extra)}</dt><dd class="extra-pay">{yuan(totals.extra)}</dd></div>
    <div><dt>{say(:brought_forward)}</dt><dd>{yuan(balance.brought_forward)}</dd></div>
    <div><dt>{say(:waiting)}</dt><dd>{yuan(totals.waiting)}</dd></div>
    <div><dt>{say(:units)}</dt><dd>{locale.number(totals.units)}</dd></div>
  </dl>
}

// This is right for the whole payroll too, where it's the sum of each worker's shortfall.
pub fn shortfall_note(totals: Totals, balance: Balance) -> Text? {
  shortfall = balance.to_pay - (totals.pay + balance.brought_forward)
  if shortfall > 0 { say(:from_later_pay(yuan(shortfall))) } else { none }
}
