// The buttons that accept or return one sheet or amendment.
import calls
import messages
import widgets/dialog
import widgets/toasts
import ../../share/priced_work { PricedWork }
import ../../src/review
import ./format { pay_text, short_day }

table Say                                    | text: Literal? {
  accept                                     | `Accept`
  accept_sheet(name: Text, day: Text)        | `Accept {name}'s sheet for {day}`
  final(amount: Text)                        | `It pays {amount}, and can't be changed afterward.`
  accepted(name: Text, amount: Text)         | `Accepted {amount} for {name}.`
  accept_amendment(name: Text, day: Text)    | `Accept the amendment to {name}'s {day}`
  send_back_amendment(name: Text, day: Text) | `Return the amendment to {name}'s {day}`
  changes_pay(amount: Text)                  | `It changes their pay by {amount}.`
  oldest_first                               | `Decide the earlier day first`
  send_back                                  | `Return`
  send_back_sheet(name: Text, day: Text)     | `Return {name}'s sheet for {day}`
  reason                                     | `What should they put right?`
  confirm_return                             | `Return it`
  cancel                                     | `Cancel`
}

Say is translated

pub view DecisionButtons(worker_id: Text, worker: Text, work: PricedWork, is_oldest: Bool) {
  live decision = calls.deciding_on(work)
  live day = short_day(work.date)
  live is_sheet = not work.is_amendment()
  live accept_label = if @is_sheet {
    say(:accept_sheet(worker, @day))
  } else {
    say(:accept_amendment(worker, @day))
  }

  live return_label = if @is_sheet {
    say(:send_back_sheet(worker, @day))
  } else {
    say(:send_back_amendment(worker, @day))
  }

  var is_returning = false

  // The cards move up as they're decided, so without a question a second click could accept
  // another.
  fn accept() {
    amount = pay_text(work)
    detail = if @is_sheet { say(:final(amount)) } else { say(:changes_pay(amount)) }
    if await dialog.confirm(@accept_label, detail: detail, accept: say(:accept)) {
      await Server.review.accept(worker_id, @decision.seen)
      toasts.show(say(:accepted(worker, amount)), kind: :success)
    }
  }

  <div class="row">
    <button aria-label={@return_label} on.click={@is_returning = true}>{say(:send_back)}</button>
    if is_oldest {
      <button class="primary end" aria-label={@accept_label} on.click={await accept()}>
        {say(:accept)}
      </button>
    } else {
      <small class="muted end">{say(:oldest_first)}</small>
    }
  </div>
  if @is_returning {
    <dialog.Dialog aria-label={@return_label} on.close={@is_returning = false}>
      <form on.submit={await Server.review.send_back(worker_id, @decision.seen, form)}>
        <h2>{@return_label}</h2>
        <label>{say(:reason)} <textarea name="reason" required autofocus></textarea></label>
        <footer>
          <button type="button" on.click={@is_returning = false}>{say(:cancel)}</button>
          <button class="primary">{say(:confirm_return)}</button>
        </footer>
      </form>
    </dialog.Dialog>
  }
}
