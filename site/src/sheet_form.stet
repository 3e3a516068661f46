// The counts for one day, beside what they'd pay.
import calls { CallError }
import editing { Draft }
import messages
import widgets/dialog
import widgets/toasts
import ../../src/counts { Count }
import ../../src/sheets { Day }
import ./format { yuan }
import ./receipt { Receipt, StageBadge }

table Say            | text: Literal? {
  question           | `How many did you build?`
  note               | `Note for the supervisor (optional)`
  hand_in            | `Hand in`
  hand_in_again      | `Hand in again`
  handed_in          | `Your sheet is with the supervisor.`
  withdraw           | `Withdraw`
  confirm_withdrawal | `Withdraw this sheet?`
  withdrawal_detail  | `You won't be paid for this day unless you hand it in again.`
  pay                | `Pay for this day`
  no_counts          | `Enter a number to see what the day pays.`
  bad_count          | `Enter a whole number from 0 to 9,999.`
}

Say is translated

pub view SheetForm(day: Day) {
  var draft = Draft.of(day.entry)
  live counts = @draft.counts.value()
  live latest = Server.sheets.estimate(day.date, @counts else [])
  live estimate = calls.keep_previous(@latest)

  <div class="columns">
    <form
      id="sheet"
      class="card full"
      edits={edit @draft}
      key={day.date}
      on.submit={
        await Server.sheets.hand_in(day.date, form)
        toasts.show(say(:handed_in), kind: :success)
      }
    >
      <div class="row">
        <h2>{say(:question)}</h2>
        if day.sheet is some(sheet) { <span class="end"><StageBadge stage={sheet.stage}/></span> }
      </div>
      <CountFields counts={edit @draft.counts} model_names={day.model_names}/>
      // On a phone the workings are out of sight, below the form.
      if why_unpriced(@counts, @latest.failure) is some(problem) {
        <p class="danger narrow-only">{problem}</p>
      } else if @estimate.value is some(some(priced)) {
        <p class="row narrow-only">{say(:pay)} <b class="end">{yuan(priced.pay)}</b></p>
      }
      <label>{say(:note)} <textarea rows="1" value={edit @draft.note}></textarea></label>
      <footer>
        if day.sheet is not none { <WithdrawButton day={day}/> }
        <button class="primary">
          {if day.sheet is none { say(:hand_in) } else { say(:hand_in_again) }}
        </button>
      </footer>
    </form>
    <aside class="card stack pay" aria-label={say(:pay)} aria-busy={@estimate.is_stale}>
      <h2>{say(:pay)}</h2>
      if why_unpriced(@counts, @latest.failure) is some(problem) {
        <p class="danger">{problem}</p>
      } else if @estimate.value is some(some(priced)) {
        <Receipt work={priced}/>
      } else {
        <p class="muted">{say(:no_counts)}</p>
      }
    </aside>
  </div>
}

// `counts` is none if any of them can't be read. While there's a reason, the last estimate is for
// other counts, so it mustn't be shown.
//
// Call this in markup. The server panics as it draws a live value that reads the `failure` of a
// query whose arguments can change.
pub fn why_unpriced(counts: List<Count>?, failure: CallError?) -> Text? {
  if counts is none { say(:bad_count) } else { failure?.message }
}

pub view CountFields(edit counts: Draft<List<Count>>, model_names: Map<Text, Text>) {
  <div class="stack counts">
    for i, count in @counts {
      <div>
        <label class="count">
          <span>{model_names.get(count.model_id.text()) else ""}</span>
          <input inputmode="numeric" autocomplete="off" value={edit @counts[i].units}/>
        </label>
      </div>
    }
  </div>
}

view WithdrawButton(day: Day) {
  live decision = calls.deciding_on(day.entry)

  <button
    type="button"
    class="ghost"
    on.click={
      if await dialog.confirm(
        say(:confirm_withdrawal),
        detail: say(:withdrawal_detail),
        accept: say(:withdraw),
        is_destructive: true,
      ) {
        await Server.sheets.withdraw(day.date, @decision.seen)
      }
    }
  >
    {say(:withdraw)}
  </button>
}
