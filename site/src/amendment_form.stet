// An accepted day's right counts, beside the difference that they'd make.
import calls
import editing { Draft }
import messages
import widgets/toasts
import ../../src/amendments { AcceptedDay }
import ./count_fields { CountFields }
import ./estimate { EstimateCard, EstimateLine, estimate_of }

table Say    | text: Literal? {
  question   | `What are the right counts?`
  reason     | `Reason for the amendment`
  cancel     | `Cancel`
  hand_in    | `Hand in the amendment`
  handed_in  | `The amendment is waiting for a supervisor.`
  difference | `Difference in pay`
  unchanged  | `Change a count to see the difference that it makes.`
}

Say is translated

pub view AmendmentForm(day: AcceptedDay, on.close) {
  var draft = Draft.of(day.entry)
  live counts = @draft.counts.value()
  live latest =
    Server.amendments.estimate(day.worker_id, day.sheet.date, @counts else day.entry.counts)
  live reply = calls.keep_previous(@latest)

  estimate = estimate_of(@counts, @latest.failure, @reply.value)

  <div class="columns">
    <form
      id="amendment"
      class="card full"
      edits={edit @draft}
      key={day.sheet.date}
      on.submit={
        await Server.amendments.write(day.worker_id, day.sheet.date, form)
        toasts.show(say(:handed_in), kind: :success)
        await on.close()
      }
    >
      <h2 tabindex="-1" autofocus>{say(:question)}</h2>
      <CountFields counts={edit @draft.counts} model_names={day.model_names}/>
      <EstimateLine estimate={estimate} label={say(:difference)}/>
      <label>
        {say(:reason)} <textarea rows="2" required value={edit @draft.reason}></textarea>
      </label>
      <footer>
        <button type="button" class="ghost" on.click={on.close()}>{say(:cancel)}</button>
        <button class="primary">{say(:hand_in)}</button>
      </footer>
    </form>
    <EstimateCard
      estimate={estimate}
      label={say(:difference)}
      prompt={say(:unchanged)}
      is_stale={@reply.is_stale}
    />
  </div>
}
