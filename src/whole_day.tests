// Accepting a day's sheets and amendments together.
import calls { Seen }
import tasks
import time { Date, YearMonth }
import server/scenarios { TestClient, anonymous }
import ../share/ladder { Yuan, ladder_of }
import ./account { joined, signed_in }
import ./amendments { Floor, amend, floor_with }
import ./book { PricedSheet }
import ./closing { closing }
import ./main { play }
import ./models { add_model, change_model }
import ./payroll { Payroll }
import ./review { Tally, accept_all, accepting, returning }
import ./sheets { build, february, handing_in, sheet_on, withdrawing }
import ./state { march }
import ./people

with scenarios

fn waiting_on(supervisor: TestClient, date: Date) -> Map<Text, PricedSheet> {
  var waiting = Map<Text, PricedSheet>()
  for pile in supervisor.send(Server.review.queue()).piles {
    for sheet in pile.sheets {
      if sheet.date == date { waiting[pile.worker_id] = sheet }
    }
  }

  waiting
}

// Unlike the page, this asks for all that's waiting, even what the supervisor can't accept.
pub fn accepting_day(supervisor: TestClient, date: Date) -> calls.ExportCall<Tally> {
  Server.review.accept_day(date, Seen.of(waiting_on(supervisor, date)))
}

fn sheets_for(sheets: Int, pay: Yuan) -> Tally { Tally { sheets, amendments: 0, pay } }

// Ann's ¥400, Bo's ¥180 and Cy's ¥900 are waiting for 2 March. This also returns Bo and Cy.
fn three_sheets() -> (Floor, TestClient, TestClient) {
  (floor, bo, cy) = (floor_with([]), joined("bo"), joined("cy"))
  build(floor.ann, march(2), floor.k1, 14)
  build(bo, march(2), floor.k1, 6)
  build(cy, march(2), floor.k1, 35)
  (floor, bo, cy)
}

// For a month of 2027.
fn payroll_for(supervisor: TestClient, month: Int) -> Payroll {
  supervisor.send(Server.payroll.for_month(YearMonth { year: 2027, month }))
}

fn waiting_count(supervisor: TestClient) -> Int { supervisor.send(Server.review.waiting_count()) }

test "only a supervisor accepts a day, and a second request accepts nothing" {
  play(() => {
    sue = three_sheets().0.sue
    expect joined("di").send(accepting_day(sue, march(2))) fails e and e.kind is :forbidden
    expect anonymous().send(accepting_day(sue, march(2))) fails e and e.kind is :signed_out
    expect waiting_count(sue) == 3

    call = accepting_day(sue, march(2))
    expect sue.send(call) == sheets_for(3, 1_480)
    expect sue.send(call) == sheets_for(0, 0)
    expect payroll_for(sue, 3).balance.to_pay == 1_480
  })
}

test "a day is accepted without whatever has changed since the supervisor saw it" {
  play(() => {
    (Floor { ann, sue, tom, k1, .. }, _, _) = three_sheets()
    call = accepting_day(sue, march(2))
    match each("count", "note", "withdrawn", "returned", "accepted") {
      "count" => build(ann, march(2), k1, 140)
      "note" => {
        _ = ann.send(handing_in(ann, march(2), [(k1, 14)], note: "Two are faulty."))
      }
      "withdrawn" => ann.send(withdrawing(ann, march(2)))
      "returned" => tom.send(returning(tom, "ann", march(2)))
      else => tom.send(accepting(tom, "ann", march(2)))
    }

    di = joined("di")
    build(di, march(2), k1, 1)
    hers = ann.send(Server.sheets.day(march(2))).sheet
    expect sue.send(call) == sheets_for(2, 1_080)
    expect ann.send(Server.sheets.day(march(2))).sheet == hers
    expect sheet_on(di, march(2)).stage is :waiting
  })
}

test "a day is accepted without whatever has been repriced since the supervisor saw it" {
  play(() => {
    (Floor { ann, sue, tom, k1, .. }, bo, _) = three_sheets()
    k2 = add_model(sue, "K2")
    build(bo, march(2), k2, 6)
    call = accepting_day(sue, march(2))
    change_model(tom, k2, model => model.ladder = ladder_of([(15, 100)], 1))
    build(ann, march(1), k1, 5)
    tom.send(accepting(tom, "ann", march(1)))
    expect sue.send(call) == sheets_for(1, 900) and waiting_count(sue) == 2
  })
}

test "accepting a day leaves other dates, and anyone who has an earlier one waiting" {
  play(() => {
    (Floor { ann, sue, k1, .. }, bo, _) = three_sheets()
    build(ann, march(1), k1, 8)
    build(bo, march(3), k1, 6)
    of_another_day = Seen.of(waiting_on(sue, march(1)))
    expect sue.send(Server.review.accept_day(march(2), of_another_day)) == sheets_for(0, 0)
    expect sue.send(accepting_day(sue, march(2))) == sheets_for(2, 1_080)
    expect waiting_count(sue) == 3 and sheet_on(bo, march(3)).pay == 170

    expect sue.send(accepting_day(sue, march(1))) == sheets_for(1, 240)
    expect sue.send(accepting_day(sue, march(2))) == sheets_for(1, 360)
  })
}

test "accepting a day leaves the supervisor's own sheet" {
  play(() => {
    (Floor { ann, ann_id, .. }, _, _) = three_sheets()
    signed_in("admin").send(Server.people.set_role(ann_id, :supervisor))
    expect ann.send(accepting_day(ann, march(2))) == sheets_for(2, 1_080)
    expect sheet_on(ann, march(2)).stage is :waiting
  })
}

test "an amendment that's accepted with its day still takes two people" {
  play(() => {
    Floor { ann, ann_id, sue, tom, k1 } = floor_with([(march(2), 14)])
    amend(sue, ann_id, march(2), k1, 4)
    build(joined("bo"), march(2), k1, 6)
    signed_in("admin").send(Server.people.set_role(ann_id, :supervisor))
    expect sue.send(accepting_day(sue, march(2))) == sheets_for(1, 180)
    expect ann.send(accepting_day(ann, march(2))) == sheets_for(0, 0)
    expect tom.send(accepting_day(tom, march(2))) == Tally { sheets: 0, amendments: 1, pay: -280 }
  })
}

// February is closed, with ¥2,800 to pay. Ann's amendment of −¥2,200 and Bo's ¥400 are waiting for
// the 10th.
fn late_day() -> Floor {
  floor = floor_with([(february(10), 120), (february(11), 10)])
  floor.sue.send(closing(floor.sue, february(1).year_month()))
  amend(floor.ann, floor.ann_id, february(10), floor.k1, 12)
  build(joined("bo"), february(10), floor.k1, 14)
  floor
}

test "a late day pays the same in the same month, together or one at a time" {
  play(() => {
    sue = late_day().sue
    if each(true, false) {
      expect sue.send(accepting_day(sue, february(10)))
        == Tally { sheets: 1, amendments: 1, pay: -1_800 }
    } else {
      accept_all(sue)
    }

    expect payroll_for(sue, 2).balance.to_pay == 2_800
    [hers, his] = payroll_for(sue, 3).payslips.sorted_by(it => it.worker[..]) else panic("not two")
    expect hers.totals.pay == -2_200 and hers.balance.to_pay == 0 and his.balance.to_pay == 400
  })
}

test "two supervisors who accept a day as a sheet changes are each told just what they accepted" {
  play(() => {
    (Floor { ann, sue, tom, k1, .. }, bo, cy) = three_sheets()
    (supervisors, call) = ([copy sue, copy tom], accepting_day(sue, march(2)))
    change = handing_in(ann, march(2), [(k1, 140)])
    told = simulate(only: [], () => tasks.map_index(3, i => {
      if i < 2 { return supervisors[i].send(call) }
      _ = ann.post_call(change)
      sheets_for(0, 0)
    }))

    sheets = [ann, bo, cy].map(worker => sheet_on(worker, march(2)))
    expect (sheets[0].stage, sheets[0].units) is (:accepted, 14) | (:waiting, 140)
    expect sheets[1..].all(it => it.stage is :accepted)
    for i, name in ["sue", "tom"] {
      theirs = sheets.filter(it => it.decision?.by == name)
      expect told[i] == sheets_for(theirs.size, theirs.sum(it => it.pay))
    }
  })
}

test "a day is accepted whole and once, even if the server crashes or its disk fails" {
  play(() => {
    sue = three_sheets().0.sue
    (same_call, call) = (sue.with_header("idempotency-key", "one"), accepting_day(sue, march(2)))
    _ = simulate(() => same_call.post_call(call))
    expect waiting_count(sue) is 0 | 3
    expect same_call.send(call) == sheets_for(3, 1_480)
    expect payroll_for(sue, 3).balance.to_pay == 1_480
  })
}
