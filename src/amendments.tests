import server/scenarios { TestClient, move_clock }
import ../share/ladder { Built, Yuan }
import ./account { joined, signed_in }
import ./earnings { Totals }
import ./main { play }
import ./payroll { add_round_model }
import ./people { invited }
import ./review { accept_all, returning }
import ./sheets { build, february }

with scenarios

pub fn amending(
  author: TestClient,
  worker_id: Str,
  date: Date,
  built: [(Text, Built)],
  reason: Str = "A slip.",
) -> calls.ExportCall<Rewrite> {
  counts = built.map(((model_id, units)) => Count { model_id, units })
  was = author.send(Server.amendments.day(worker_id, date)).entry
  Server.amendments.write(worker_id, date, Edit.of(was, Rewrite { counts, reason }))
}

pub fn amend(author: TestClient, worker_id: Str, date: Date, model_id: Str, units: Built) {
  _ = author.send(amending(author, worker_id, date, [(Text(model_id), units)]))
}

pub fn withdrawing_amendment(
  author: TestClient,
  worker_id: Str,
  date: Date,
) -> calls.ExportCall<()> {
  seen = Seen.of(author.send(Server.amendments.day(worker_id, date)).entry)
  Server.amendments.withdraw(worker_id, date, seen)
}

// Sue and Tom are supervisors.
pub data Floor { ann: TestClient, ann_id: Text, sue: TestClient, tom: TestClient, k1: Text }

// It's 3 March, and these days of Ann's have been accepted.
pub fn floor_with(accepted: [(Date, Int)]) -> Floor {
  move_clock(48h)
  ((ann, ann_id), (sue, _), (tom, _)) =
    (invited("ann"), invited("sue", :supervisor), invited("tom", :supervisor))
  k1 = add_round_model(sue)
  for (date, units) in accepted { build(ann, date, k1, units) }
  accept_all(sue)
  Floor { ann, ann_id, sue, tom, k1 }
}

fn Floor.day(self, date: Date) -> AcceptedDay { @ann.send(Server.amendments.day(@ann_id, date)) }

// Her earnings in a month of 2027.
fn Floor.totals(self, month: Int) -> Totals {
  @sue.send(Server.earnings.statement(@ann_id, time.YearMonth { year: 2027, month })).totals
}

test "an amendment needs new counts that are in range, and a reason" {
  play(() => {
    Floor { ann, ann_id, k1, .. } = floor_with([(february(10), 14)])
    expect amend(ann, ann_id, february(10), k1, 14) fails e
      and e.message == "Change at least one count."
    for reason in [Text(""), " \n", "x".repeat(301)] {
      expect ann.send(amending(ann, ann_id, february(10), [(k1, 4)], reason: reason)) fails e
        and e.message == "Give a reason, in up to 300 characters."
    }

    expect ann.send(amending(ann, ann_id, february(10), [(k1, 4), (k1, 5)])) fails e
      and e.kind is :invalid
    expect amend(ann, ann_id, february(10), "k9", 1) fails e and e.kind is :invalid

    // The types won't let a typed call send this.
    for (units, status) in [(10_000, 400), (-1, 400), (9_999, 200)] {
      body = `{"worker_id":"ANN","date":"2027-02-10","change":{"was":{"counts":[{"model_id":"K1",`
        + `"units":14}],"reason":""},"now":{"counts":[{"model_id":"K1","units":#}],"reason":"x"}}}`
      sent =
        body.replace("#", "{units}").replace(`"K1"`, "\"{k1}\"").replace(`"ANN"`, "\"{ann_id}\"")
      expect ann.post("/_calls/amendments/write", sent).status() == status
    }
  })
}

test "only an accepted day is amended, and not by another assembler" {
  play(() => {
    Floor { ann, ann_id, sue, k1, .. } = floor_with([(february(10), 14)])
    for day in [11, 12] { build(ann, february(day), k1, 14) }
    sue.send(returning(sue, "ann", february(12)))
    was = ann.send(Server.amendments.day(ann_id, february(10))).entry
    change = Edit.of(was, Rewrite { counts: [], reason: "I was away." })
    for day in 11..=13 {
      expect ann.send(Server.amendments.write(ann_id, february(day), change)) fails e
        and e.message == "Only a day that has been accepted can be amended."
    }

    bo = joined("bo")
    for day in 10..=13 {
      expect bo.send(Server.amendments.write(ann_id, february(day), change)) fails e
        and e.kind is :forbidden
    }
  })
}

test "a day can be amended for 365 days, and a waiting amendment changed after that" {
  play(() => {
    (first, second) = (Date { year: 2026, month: 3, day: 3 }, Date { year: 2026, month: 3, day: 4 })
    Floor { ann, ann_id, sue, k1, .. } = floor_with([(first, 14), (second, 1)])
    move_clock(7h)  // to just after midnight in Shenzhen
    for author in [copy ann, sue] {
      expect amend(author, ann_id, first, k1, 4) fails e
        and e.message == "That day is over a year ago."
    }

    amend(ann, ann_id, second, k1, 4)
    move_clock(24h)
    amend(ann, ann_id, second, k1, 5)
  })
}

test "a worker sees a supervisor's amendment, and only its author changes or withdraws it" {
  play(() => {
    floor = floor_with([(february(10), 14)])
    Floor { ann, ann_id, sue, tom, k1 } = floor
    counts = [Count { model_id: k1, units: 4 }]
    expect sue.send(Server.amendments.estimate(ann_id, february(10), counts))?.pay == -280
    amend(sue, ann_id, february(10), k1, 4)
    waiting = floor.day(february(10)).waiting else panic("nothing is waiting")
    expect waiting.amended?.by == "sue" and waiting.note == "A slip." and waiting.pay == -280
    expect floor.totals(2).waiting == -280 and sue.send(Server.review.waiting_count()) == 1
    expect joined("bo").send(Server.amendments.day(ann_id, february(10))) fails e
      and e.kind is :forbidden
    for other in [copy ann, copy tom] {
      expect amend(other, ann_id, february(10), k1, 5) fails e and e.message == someone_elses
      expect other.send(withdrawing_amendment(other, ann_id, february(10))) fails e
        and e.message == someone_elses
    }

    sue.send(withdrawing_amendment(sue, ann_id, february(10)))
    expect floor.totals(2) == Totals { days: 1, units: 14, pay: 400, extra: 120, waiting: 0 }
    expect sue.send(Server.review.waiting_count()) == 0
    amend(ann, ann_id, february(10), k1, 5)
  })
}

test "a stale form neither replaces nor withdraws a later amendment" {
  play(() => {
    Floor { ann, ann_id, k1, .. } = floor_with([(february(10), 14)])
    amend(ann, ann_id, february(10), k1, 4)
    (change, withdrawal) = (
      amending(ann, ann_id, february(10), [(k1, 5)]),
      withdrawing_amendment(ann, ann_id, february(10)),
    )
    amend(ann, ann_id, february(10), k1, 6)
    expect ann.send(change) fails e and e.code == "changed_elsewhere"
    expect ann.send(withdrawal) fails e and e.code == "changed_elsewhere"
  })
}
