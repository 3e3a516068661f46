// The supervisor's queue of sheets, with a card for each worker.
import avatar { Avatar }
import icons { Icon }
import messages
import ../../share/priced_work { PricedWork }
import ../../share/tally { Tally }
import ../../src/review { Pile, Returned }
import ./amendment_details { AmendmentDetails, NoteOrReason }
import ./counting { how_many }
import ./decision { DecisionButtons }
import ./format { WithAmount, short_day, weekday_and_day, yuan }
import ./layout { Shell }
import ./receipt { Receipt }
import ./waiting_days { WaitingDays }

table Say                                       | text: Literal? {
  title                                         | `Sheets to review`
  summary(work: Text, count: Int, amount: Text) | `{work} {count, plural, one {is} other {are}} waiting, for {amount} in all.`
  all_done                                      | `Nothing is waiting. New sheets appear here as they're handed in.`
  second_try(reason: Text)                      | `Returned earlier: {reason}`
  put_right                                     | `Put it right`
  your_own                                      | `Another supervisor has to decide on your own sheets.`
  you_wrote                                     | `Another supervisor has to decide on an amendment that you wrote.`
  returned                                      | `Returned, and not yet handed in again`
}

Say is translated

view ReviewScreen() at "/review" in Shell {
  live queue = await Server.review.queue()
  live waiting = Tally(@queue.piles.flat_map(pile => pile.work))

  <title>{say(:title)}</title>
  <header>
    <hgroup>
      <h1>{say(:title)}</h1>
      if @waiting.count.total() > 0 {
        total = yuan(@waiting.pay)
        summary = say(:summary(how_many(@waiting.count), @waiting.count.total(), total))
        <p><WithAmount sentence={summary} amount={total}/></p>
      }
    </hgroup>
  </header>
  if @waiting.count.total() == 0 {
    <p class="empty"><Icon name={icons.clipboard_check}/>{say(:all_done)}</p>
  }
  <WaitingDays piles={@queue.piles}/>
  <div class="cards">
    for pile in @queue.piles { <PileCard pile={pile}/> }
  </div>
  if not @queue.returned.is_empty() {
    <section>
      <h2>{say(:returned)}</h2>
      <ul class="list returned">
        for sheet in @queue.returned key (sheet.worker_id, sheet.date) {
          <ReturnedRow sheet={sheet}/>
        }
      </ul>
    </section>
  }
}

view PileCard(pile: Pile) {
  <article class="card stack pile">
    <h2 class="row"><Avatar name={pile.worker} aria-hidden="true"/><span>{pile.worker}</span></h2>
    for i, work in pile.work {
      <div class="stack sheet">
        <WorkDetails work={work}/>
        if pile.amended_by_me.has(work.date) {
          <p class="muted">{say(:you_wrote)}</p>
        } else if pile.may_decide {
          <DecisionButtons
            worker_id={pile.worker_id}
            worker={pile.worker}
            work={work}
            is_oldest={i == 0}
          />
        } else {
          <p class="muted">{say(:your_own)}</p>
        }
      </div>
    }
  </article>
}

view WorkDetails(work: PricedWork) {
  <h3>{weekday_and_day(work.date)}</h3>
  if work.is_amendment() {
    <AmendmentDetails amendment={work}/>
  } else {
    if work.returned_for is some(reason) {
      <p class="alert warning">{say(:second_try(reason))}</p>
    }
    <NoteOrReason work={work}/>
    <Receipt work={work}/>
  }
}

view ReturnedRow(sheet: Returned) {
  <li>
    <div>"{sheet.worker}, {short_day(sheet.date)}" <small>{sheet.reason}</small></div>
    if sheet.is_mine { <a href="/sheet?date={sheet.date}">{say(:put_right)}</a> }
  </li>
}
