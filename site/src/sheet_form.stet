// The counts for one day, beside what they'd pay.
import calls
import editing { Draft }
import messages
import widgets/dialog
import widgets/toasts
import ../../src/sheets { Day }
import ./count_fields { CountFields }
import ./estimate { EstimateCard, EstimateLine, estimate_of }
import ./receipt { StageBadge }

table Say            | text: Literal? {
  question           | `How many did you build?`
  note               | `Note for the supervisor (optional)`
  hand_in            | `Hand in`
  hand_in_again      | `Hand in again`
  handed_in          | `Your sheet is with the supervisor.`
  withdraw           | `Withdraw`
  confirm_withdrawal | `Withdraw this sheet?`
  withdrawal_detail  | `You won't be paid for this day unless you hand it in again.`
  pay                | `Pay for this day`
  no_counts          | `Enter a number to see what the day pays.`
}

Say is translated

pub view SheetForm(day: Day) {
  var draft = Draft.of(day.entry)
  live counts = @draft.counts.value()
  live latest = Server.sheets.estimate(day.date, @counts else [])
  live reply = calls.keep_previous(@latest)

  estimate = estimate_of(@counts, @latest.failure, @reply.value)

  <div class="columns">
    <form
      id="sheet"
      class="card full"
      edits={edit @draft}
      key={day.date}
      on.submit={
        await Server.sheets.hand_in(day.date, form)
        toasts.show(say(:handed_in), kind: :success)
      }
    >
      <div class="row">
        <h2>{say(:question)}</h2>
        if day.sheet is some(sheet) { <span class="end"><StageBadge stage={sheet.stage}/></span> }
      </div>
      <CountFields counts={edit @draft.counts} model_names={day.model_names}/>
      <EstimateLine estimate={estimate} label={say(:pay)}/>
      <label>{say(:note)} <textarea rows="1" value={edit @draft.note}></textarea></label>
      <footer>
        if day.sheet is not none { <WithdrawButton day={day}/> }
        <button class="primary">
          {if day.sheet is none { say(:hand_in) } else { say(:hand_in_again) }}
        </button>
      </footer>
    </form>
    <EstimateCard
      estimate={estimate}
      label={say(:pay)}
      prompt={say(:no_counts)}
      is_stale={@reply.is_stale}
    />
  </div>
}

view WithdrawButton(day: Day) {
  live decision = calls.deciding_on(day.entry)

  <button
    type="button"
    class="ghost"
    on.click={
      if await dialog.confirm(
        say(:confirm_withdrawal),
        detail: say(:withdrawal_detail),
        accept: say(:withdraw),
        is_destructive: true,
      ) {
        await Server.sheets.withdraw(day.date, @decision.seen)
      }
    }
  >
    {say(:withdraw)}
  </button>
}
