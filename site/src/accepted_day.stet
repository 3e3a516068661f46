// An accepted day: the counts that now stand, the sheet as it was accepted, and each amendment.
import calls
import icons { Icon }
import messages
import widgets/dialog
import ../../src/amendments { AcceptedDay }
import ./amendment_details { AmendmentDetails, NoteOrReason, Verdict }
import ./amendment_form { AmendmentForm }
import ./receipt { Receipt, StageBadge }

table Say              | text: Literal? {
  stands(counts: Text) | `The counts that now stand: {counts}`
  nothing_stands       | `As it now stands, nothing was built on this day.`
  amend                | `Amend this day`
  change               | `Change the amendment`
  withdraw             | `Withdraw`
  confirm_withdrawal   | `Withdraw this amendment?`
}

Say is translated

pub view AmendableDay(day: AcceptedDay) {
  var is_writing = false

  if @is_writing and day.closed_because is none {
    <AmendmentForm day={day} on.close={@is_writing = false}/>
  }
  <article class="card stack accepted">
    <DayRecord day={day}/>
    if day.closed_because is some(reason) {
      <p class="muted">{messages.translate(reason)}</p>
    } else if not @is_writing {
      <div class="row">
        <button on.click={@is_writing = true}>
          <Icon name={icons.pencil}/>{if day.waiting is none { say(:amend) } else { say(:change) }}
        </button>
        if day.waiting is not none { <WithdrawButton day={day}/> }
      </div>
    }
  </article>
}

pub view DayRecord(day: AcceptedDay) {
  live counts = day.standing.map(line => "{line.units} × {day.model_names[line.model_id]}")

  if day.decided.any(it => it.stage is :accepted) {
    <p class="alert standing">
      {if @counts.is_empty() { say(:nothing_stands) } else { say(:stands(@counts.join(", "))) }}
    </p>
  }
  <div><StageBadge stage={day.sheet.stage}/></div>
  <Receipt work={day.sheet}/>
  <NoteOrReason work={day.sheet}/>
  <Verdict work={day.sheet}/>
  for i, amendment in day.decided key i {
    <div class="entry"><AmendmentDetails amendment={amendment}/></div>
  }
  if day.waiting is some(amendment) {
    <div class="entry"><AmendmentDetails amendment={amendment}/></div>
  }
}

view WithdrawButton(day: AcceptedDay) {
  live decision = calls.deciding_on(day.entry)

  <button
    class="ghost"
    on.click={
      if await dialog.confirm(
        say(:confirm_withdrawal),
        accept: say(:withdraw),
        is_destructive: true,
      ) {
        await Server.amendments.withdraw(day.worker_id, day.sheet.date, @decision.seen)
      }
    }
  >
    {say(:withdraw)}
  </button>
}
