// An accepted day's right counts, beside the difference that they'd make.
import calls
import editing { Draft }
import messages
import widgets/toasts
import ../../src/amendments { AcceptedDay }
import ./format { signed_yuan }
import ./receipt { Receipt }
import ./sheet_form { CountFields }

table Say    | text: Literal? {
  question   | `What are the right counts?`
  reason     | `Reason for the amendment`
  cancel     | `Cancel`
  hand_in    | `Hand in the amendment`
  handed_in  | `The amendment is waiting for a supervisor.`
  difference | `Difference in pay`
  unchanged  | `Change a count to see the difference that it makes.`
  bad_count  | `Enter a whole number from 0 to 9,999.`
}

Say is translated

pub view AmendmentForm(day: AcceptedDay, on.close) {
  var draft = Draft.of(day.entry)
  live counts = @draft.counts.filter_map(count => count.value())
  live latest = Server.amendments.estimate(day.worker_id, day.sheet.date, @counts)
  live estimate = calls.keep_previous(@latest)

  // A count that can't be read is left out of the estimate, which would price it as 0.
  live are_readable = @counts.size == @draft.counts.size

  <div class="columns">
    <form
      id="amendment"
      class="card full"
      edits={edit @draft}
      key={day.sheet.date}
      on.submit={
        await Server.amendments.write(day.worker_id, day.sheet.date, form)
        toasts.show(say(:handed_in), kind: :success)
        await on.close()
      }
    >
      <h2 tabindex="-1" autofocus>{say(:question)}</h2>
      <CountFields counts={edit @draft.counts} model_names={day.model_names}/>
      // On a phone the workings are out of sight, below the form.
      if @are_readable and @estimate.value is some(some(priced)) {
        <p class="row narrow-only">
          {say(:difference)} <b class="end">{signed_yuan(priced.pay)}</b>
        </p>
      }
      <label>
        {say(:reason)} <textarea rows="2" required value={edit @draft.reason}></textarea>
      </label>
      <footer>
        <button type="button" class="ghost" on.click={on.close()}>{say(:cancel)}</button>
        <button class="primary">{say(:hand_in)}</button>
      </footer>
    </form>
    <aside class="card stack pay" aria-label={say(:difference)} aria-busy={@estimate.is_stale}>
      <h2>{say(:difference)}</h2>
      if not @are_readable {
        <p class="muted">{say(:bad_count)}</p>
      } else if @latest.failure is some(refusal) {
        <p class="muted">{refusal.message}</p>
      } else if @estimate.value is some(some(priced)) {
        <Receipt sheet={priced}/>
      } else {
        <p class="muted">{say(:unchanged)}</p>
      }
    </aside>
  </div>
}
