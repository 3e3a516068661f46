// The work dates that have anything waiting, each with a button that accepts the day.
import messages
import time { Date }
import ../../share/tally { Tally }
import ../../src/review { Pile }
import ./counting { how_many }
import ./day_question { DayQuestion, Hold, Waiting, WaitingDay }
import ./format { Amount, weekday_and_day, yuan }

table Say               | text: Literal? {
  accept                | `Accept this day`
  accept_day(day: Text) | `Accept this day: {day}`
}

Say is translated

// Oldest first.
fn days_of(piles: [Pile]) -> List<WaitingDay> {
  var days = Map<Date, WaitingDay>()
  for pile in piles {
    for work in pile.work {
      edit day = days.get_or_insert(work.date, WaitingDay { date: work.date, waiting: [] })
      hold = hold_on(pile, work.date)
      day.waiting.push(Waiting { worker_id: pile.worker_id, worker: pile.worker, work, hold })
    }
  }

  days.values().sorted_by(day => day.date)
}

fn hold_on(pile: Pile, date: Date) -> Hold? {
  if not pile.may_decide { return :your_own }
  if pile.amended_by_me.has(date) { return :you_wrote }
  if pile.work.any(it => it.date < date) { :earlier_day } else { none }
}

pub view WaitingDays(piles: List<Pile>) {
  live days = days_of(piles)

  // This is a copy, so that the question doesn't change as it's being read.
  var asked: WaitingDay? = none

  if not @days.is_empty() {
    <ul class="list waiting-days">
      for day in @days { <DayRow day={day} on.accept={@asked = day}/> }
    </ul>
  }
  if @asked is some(day) { <DayQuestion day={day} on.close={@asked = none}/> }
}

view DayRow(day: WaitingDay, on.accept) {
  live tally = Tally(day.waiting.map(it => it.work))

  <li>
    <div>
      {weekday_and_day(day.date)}
      <small>
        "{how_many(@tally.count)} · " <Amount text={yuan(@tally.pay)}/>
      </small>
    </div>
    <button aria-label={say(:accept_day(weekday_and_day(day.date)))} on.click={on.accept()}>
      {say(:accept)}
    </button>
  </li>
}
