// One amendment: who wrote it and why, what it pays, and what became of it.
import messages
import ../../share/priced_work { PricedWork }
import ./format { factory_time }
import ./receipt { AmendmentBadge, Receipt, StageBadge }

table Say                             | text: Literal? {
  written_by(name: Text, time: Text)  | `Written by {name}, {time}.`
  accepted_by(name: Text, time: Text) | `Accepted by {name}, {time}.`
  returned_by(name: Text, time: Text, reason: Text) | `Returned by {name}, {time}: {reason}`
}

Say is translated

pub view AmendmentDetails(amendment: PricedWork) {
  <div class="stack amendment">
    <div class="row"><AmendmentBadge/><StageBadge stage={amendment.stage}/></div>
    <NoteOrReason work={amendment}/>
    <Receipt work={amendment}/>
    <Verdict work={amendment}/>
  </div>
}

pub view NoteOrReason(work: PricedWork) {
  match work.kind {
    :sheet(note) => if not note.is_blank() { <blockquote>{note}</blockquote> }
    :amendment(reason, written) => {
      <blockquote>{reason}</blockquote>
      <small class="muted signed">{say(:written_by(written.by, factory_time(written.at)))}</small>
    }
  }
}

pub view Verdict(work: PricedWork) {
  decision = work.decision else return

  if work.stage is :accepted {
    <small class="muted signed">{say(:accepted_by(decision.by, factory_time(decision.at)))}</small>
  } else {
    <p class="alert danger">
      {say(:returned_by(decision.by, factory_time(decision.at), work.returned_for else ""))}
    </p>
  }
}
