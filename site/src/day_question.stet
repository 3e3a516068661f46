// The one question that a supervisor answers to accept a day.
import calls { Seen }
import fields
import locale
import messages
import time { Date }
import extra/data_table
import widgets/dialog
import widgets/toasts
import ../../share/ladder { Yuan }
import ../../share/priced_work { PricedWork }
import ../../share/tally { Tally }
import ../../src/review
import ./counting { how_many }
import ./format { Amount, WithAmount, weekday_and_day, yuan }
import ./receipt { AmendmentBadge }

table Say                             | text: Literal? {
  question(day: Text)                 | `Accept {day}?`
  to_accept(work: Text, amount: Text) | `This accepts {amount} in all, for {work}.`
  none_ready                          | `There's nothing on this day that you can accept now.`
  held(work: Text)                    | `{work} will stay in the queue:`
  your_own                            | `It's your own work, so it needs another supervisor.`
  you_wrote                           | `You wrote this amendment, so it needs another supervisor.`
  earlier_day                         | `An earlier day of theirs has to be decided first.`
  listed                              | `To be accepted`
  worker                              | `Assembler`
  units                               | `Units`
  pay                                 | `Pay`
  cancel                              | `Cancel`
  accept                              | `Accept`
  accepted(work: Text, amount: Text)  | `Accepted {amount} for {work}.`
  none_accepted                       | `Nothing was accepted.`
  changed(count: Int)                 | `{count, plural, one {# was left out, since it had} other {# were left out, since they had}} changed or been decided in the meantime.`
}

Say is translated

// Why this supervisor can't accept something now.
pub type Hold = your_own | you_wrote | earlier_day

pub data Waiting { key worker_id: Text, worker: Text, work: PricedWork, hold: Hold? }

pub data WaitingDay { key date: Date, waiting: List<Waiting> }

pub view DayQuestion(day: WaitingDay, on.close) {
  live question = say(:question(weekday_and_day(day.date)))
  live ready = day.waiting.filter(it => it.hold is none)
  live held = day.waiting.filter(it => it.hold is not none)

  fn accept() {
    // allow(unchecked-edit): `day` was copied when the question opened, so no refresh changes it.
    seen = Seen.of(Map.of(@ready, it => (it.worker_id, it.work)))
    tally = await Server.review.accept_day(day.date, seen)
    report(tally, seen.value.size)
    await on.close()
  }

  <dialog.Dialog aria-label={@question} on.close={on.close()}>
    <form on.submit={await accept()}>
      <h2 tabindex="-1" autofocus>{@question}</h2>
      if @ready.is_empty() { <p>{say(:none_ready)}</p> } else { <ToAccept ready={@ready}/> }
      if not @held.is_empty() { <Held held={@held}/> }
      <footer>
        <button type="button" on.click={on.close()}>{say(:cancel)}</button>
        <button class="primary" disabled={@ready.is_empty()}>{say(:accept)}</button>
      </footer>
    </form>
  </dialog.Dialog>
}

// The figures are the server's, since it may have accepted less than was asked.
fn report(tally: Tally, asked: Int) {
  count = tally.count.total()
  accepted = if count == 0 {
    say(:none_accepted)
  } else {
    say(:accepted(how_many(tally.count), yuan(tally.pay)))
  }

  if count == asked {
    toasts.show(accepted, kind: :success, duration: 15s)
  } else {
    toasts.show("{accepted} {say(:changed(asked - count))}", kind: :warning, duration: 0s)
  }
}

data Row { id: Text, worker: Text, is_amendment: Bool, units: Int, pay: Yuan }

Row is fields.Fields

fn Row.new(waiting: Waiting) -> Row {
  Waiting { worker_id, worker, work, .. } = waiting
  Row { id: worker_id, worker, is_amendment: work.is_amendment(), units: work.units, pay: work.pay }
}

view ToAccept(ready: List<Waiting>) {
  live tally = Tally(ready.map(it => it.work))
  live total = yuan(@tally.pay)
  live columns = [
    data_table.column("worker", say(:worker), cell_class: "wrap"),
    data_table.column("units", say(:units)),
    data_table.column("pay", say(:pay)),
  ]

  live rows = ready.map(it => Row(it))
  live table =
    data_table.table(@rows, row => row.id, @columns, default_sort: "worker", is_paged: false)

  <p><WithAmount sentence={say(:to_accept(how_many(@tally.count), @total))} amount={@total}/></p>
  <data_table.Table table={@table} label={say(:listed)} cards={false} style.max-height="40vh">
    view cell(row, field) {
      match field {
        "worker" => {
          <span>{row.worker}</span>
          if row.is_amendment { " " <AmendmentBadge/> }
        }
        "units" => "{locale.number(row.units)}"
        else => <Amount text={yuan(row.pay)}/>
      }
    }
  </data_table.Table>
}

view Held(held: List<Waiting>) {
  <p>{say(:held(how_many(Tally(held.map(it => it.work)).count)))}</p>
  <ul class="list held">
    for waiting in held {
      hold = waiting.hold else continue
      <li><div>{waiting.worker}<small>{reason_for(hold)}</small></div></li>
    }
  </ul>
}

fn reason_for(hold: Hold) -> Text {
  match hold {
    :your_own => say(:your_own)
    :you_wrote => say(:you_wrote)
    :earlier_day => say(:earlier_day)
  }
}
