// What people do in a scene. A helper whose name ends in -ing only prepares the call, from what its
// user would see now, so that a test can send it later, twice or as someone else.
import calls { Edit, Seen }
import test_tabs { BrowserTab }
import time { Date, YearMonth }
import server/scenarios { TestClient }
import ../../share/ladder { Built, Ladder, usual_ladder }
import ../../share/priced_work { PricedWork }
import ../../share/tally { Tally }
import ../account { signed_in }
import ../amendments { Rewrite }
import ../counts { Count }
import ../models { Details, ModelName }
import ../payroll { Payroll }
import ../review
import ../sheet { Note }
import ../sheets { Entry }

// ## Models

// Returns the model's id.
pub fn add_model(supervisor: TestClient, name: ModelName, ladder: Ladder = usual_ladder()) -> Text {
  supervisor.send(Server.models.add(Details { name, ladder }))
}

pub fn change_model(supervisor: TestClient, id: Str, change: fn(edit Details)) {
  saved = supervisor.send(Server.models.one(id)).details
  var changed = copy saved
  change(edit changed)
  _ = supervisor.send(Server.models.update(id, Edit.of(saved, changed)))
}

// ## Sheets

pub fn handing_in(
  worker: TestClient,
  date: Date,
  built: [(Text, Int)],
  note: Note = "",
) -> calls.ExportCall<Entry> {
  counts = built.map(((model_id, units)) => Count { model_id, units: Built.of(units) })
  Server.sheets.hand_in(date, Edit.of(worker.send(Server.sheets.day(date)).entry, Entry {
    counts,
    note,
  }))
}

pub fn build(worker: TestClient, date: Date, model_id: Str, units: Int) {
  _ = worker.send(handing_in(worker, date, [(Text(model_id), units)]))
}

pub fn sheet_on(worker: TestClient, date: Date) -> PricedWork {
  worker.send(Server.sheets.day(date)).sheet else panic("there's no sheet for that day")
}

pub fn withdrawing(worker: TestClient, date: Date) -> calls.ExportCall<()> {
  Server.sheets.withdraw(date, Seen.of(worker.send(Server.sheets.day(date)).entry))
}

// ## Amendments

pub fn amending(
  author: TestClient,
  worker_id: Str,
  date: Date,
  built: [(Text, Built)],
  reason: Str = "A slip.",
) -> calls.ExportCall<Rewrite> {
  counts = built.map(((model_id, units)) => Count { model_id, units })
  was = author.send(Server.amendments.day(worker_id, date)).entry
  Server.amendments.write(worker_id, date, Edit.of(was, Rewrite { counts, reason }))
}

pub fn amend(author: TestClient, worker_id: Str, date: Date, model_id: Str, units: Built) {
  _ = author.send(amending(author, worker_id, date, [(Text(model_id), units)]))
}

pub fn withdrawing_amendment(
  author: TestClient,
  worker_id: Str,
  date: Date,
) -> calls.ExportCall<()> {
  seen = Seen.of(author.send(Server.amendments.day(worker_id, date)).entry)
  Server.amendments.withdraw(worker_id, date, seen)
}

// ## Reviewing

pub fn in_queue(supervisor: TestClient, worker: Str, date: Date) -> (Text, Seen<PricedWork>) {
  piles = supervisor.send(Server.review.queue()).piles
  pile = piles.first_where(it => it.worker == worker) else panic("they have no sheets waiting")
  (
    pile.worker_id,
    Seen.of(pile.work.first_where(it => it.date == date) else panic("that isn't waiting")),
  )
}

pub fn accepting(supervisor: TestClient, worker: Str, date: Date) -> calls.ExportCall<()> {
  (worker_id, seen) = in_queue(supervisor, worker, date)
  Server.review.accept(worker_id, seen)
}

pub fn returning(supervisor: TestClient, worker: Str, date: Date) -> calls.ExportCall<()> {
  (worker_id, seen) = in_queue(supervisor, worker, date)
  Server.review.send_back(worker_id, seen, "Count again.")
}

pub fn accept_all(supervisor: TestClient) {
  for pile in supervisor.send(Server.review.queue()).piles {
    for waiting in pile.work {
      supervisor.send(Server.review.accept(pile.worker_id, Seen.of(waiting)))
    }
  }
}

pub fn waiting_on(supervisor: TestClient, date: Date) -> Map<Text, PricedWork> {
  var waiting = Map<Text, PricedWork>()
  for pile in supervisor.send(Server.review.queue()).piles {
    for work in pile.work {
      if work.date == date { waiting[pile.worker_id] = work }
    }
  }

  waiting
}

// Unlike the page, this asks for all that's waiting, even what the supervisor can't accept.
pub fn accepting_day(supervisor: TestClient, date: Date) -> calls.ExportCall<Tally> {
  Server.review.accept_day(date, Seen.of(waiting_on(supervisor, date)))
}

// ## The payroll

// Sue signs in afresh, so this still works after a test has let months pass.
pub fn payroll_for(month: YearMonth) -> Payroll {
  signed_in("sue").send(Server.payroll.for_month(month))
}

pub fn closing(supervisor: TestClient, month: YearMonth) -> calls.ExportCall<()> {
  Server.payroll.close(Seen.of(supervisor.send(Server.payroll.for_month(month)).accepted))
}

// The rows of the last download. The writer may quote any cell beside an email address.
pub fn file_from(tab: BrowserTab) -> List<Text> {
  file = tab.downloads().last() else panic("nothing was downloaded")
  file.text().lines().map(row => row.replace("\"", ""))
}
