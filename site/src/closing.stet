// Who closed a month's payroll, or else the button that closes it.
import calls { CallError }
import icons { Icon }
import messages
import time { YearMonth }
import widgets/dialog
import ../../share/tally { WorkCount }
import ../../src/payroll { Payroll }
import ./counting { how_many }
import ./format { factory_time, month_name, yuan }

table Say                           | text: Literal? {
  close_month                       | `Close this month`
  question(month: Text)             | `Close {month}?`
  final(amount: Text)               | `This month has {amount} to pay. Earlier months close with it, and this can't be undone.`
  waiting(work: Text, count: Int)   | `{work} {count, plural, one {is} other {are}} still waiting, and will move to the next month.`
  none_waiting                      | `Nothing is waiting in this month or an earlier one.`
  closed_by(name: Text, time: Text) | `Closed by {name}, {time}.`
}

Say is translated

pub view Closing(pay: Payroll) {
  live decision = calls.deciding_on(pay.accepted)

  fn close() {
    detail = "{what_will_move(pay.moved_by_closing)} {say(:final(yuan(pay.balance.to_pay)))}"
    question = say(:question(month_name(pay.month)))
    if await dialog.confirm(question, detail: detail, accept: say(:close_month)) {
      await Server.payroll.close(@decision.seen) catch e { fail with_month_in_words(e) }
    }
  }

  if pay.closed is some(closed) {
    <p class="alert closed">
      <Icon name={icons.lock}/>{say(:closed_by(closed.by, factory_time(closed.at)))}
    </p>
  } else if pay.month < pay.today.year_month() {
    <p><button on.click={await close()}><Icon name={icons.lock}/>{say(:close_month)}</button></p>
  }
}

fn what_will_move(waiting: WorkCount) -> Text {
  if waiting.total() == 0 { return say(:none_waiting) }
  say(:waiting(how_many(waiting), waiting.total()))
}

// The server names a month as 2027-01, since it doesn't know the reader's language.
fn with_month_in_words(refusal: CallError) -> CallError {
  month = YearMonth.parse(refusal.code else "") else return refusal
  calls.invalid(refusal.message.replace("{month}", month_name(month)))
}
