// Accepting a day's sheets and amendments together.
import calls { Seen }
import tasks
import test_tabs { BrowserTab, css }
import time
import server/scenarios { TestClient, anonymous, kill, start, wait }
import ../share/ladder { Yuan, ladder_of, round_ladder }
import ../share/tally { Tally, WorkCount }
import ./account { joined, signed_in }
import ./helpers/actions {
  accept_all, accepting, accepting_day, add_model, amend, build, change_model, closing, handing_in,
  payroll_for, returning, sheet_on, waiting_on, withdrawing,
}
import ./helpers/dates { february, in_2027, march }
import ./helpers/floor { Floor, floor_with_a_slip, open_floor }
import ./main { play }
import ./payroll { Payroll }
import ./people { invited }
import ./review
import ./sheets

with scenarios

fn sheets_for(sheets: Int, pay: Yuan) -> Tally {
  Tally { count: WorkCount { sheets, amendments: 0 }, pay }
}

// Ann's ¥400, Bo's ¥180 and Cy's ¥900 are waiting for 2 March. This also returns Bo and Cy.
fn three_sheets() -> (Floor, TestClient, TestClient) {
  (floor, bo, cy) = (open_floor(round_ladder()), joined("bo"), joined("cy"))
  build(floor.ann, march(2), floor.k1, 14)
  build(bo, march(2), floor.k1, 6)
  build(cy, march(2), floor.k1, 35)
  (floor, bo, cy)
}

fn waiting_count(supervisor: TestClient) -> Int { supervisor.send(Server.review.waiting_count()) }

test "only a supervisor accepts a day, and a second request accepts nothing" {
  play(() => {
    sue = three_sheets().0.sue
    expect joined("di").send(accepting_day(sue, march(2))) fails e and e.kind is :forbidden
    expect anonymous().send(accepting_day(sue, march(2))) fails e and e.kind is :signed_out
    expect waiting_count(sue) == 3

    call = accepting_day(sue, march(2))
    expect sue.send(call) == sheets_for(3, 1_480)
    expect sue.send(call) == sheets_for(0, 0)
    expect payroll_for(in_2027(3)).balance.to_pay == 1_480
  })
}

test "a day is accepted without whatever has changed since the supervisor saw it" {
  play(() => {
    (Floor { ann, sue, tom, k1, .. }, _, _) = three_sheets()
    call = accepting_day(sue, march(2))
    match each("count", "note", "withdrawn", "returned", "accepted") {
      "count" => build(ann, march(2), k1, 140)
      "note" => {
        _ = ann.send(handing_in(ann, march(2), [(k1, 14)], note: "Two are faulty."))
      }
      "withdrawn" => ann.send(withdrawing(ann, march(2)))
      "returned" => tom.send(returning(tom, "ann", march(2)))
      else => tom.send(accepting(tom, "ann", march(2)))
    }

    di = joined("di")
    build(di, march(2), k1, 1)
    hers = ann.send(Server.sheets.day(march(2))).sheet
    expect sue.send(call) == sheets_for(2, 1_080)
    expect ann.send(Server.sheets.day(march(2))).sheet == hers
    expect sheet_on(di, march(2)).stage is :waiting
  })
}

test "a day is accepted without whatever has been repriced since the supervisor saw it" {
  play(() => {
    (Floor { ann, sue, tom, k1, .. }, bo, _) = three_sheets()
    k2 = add_model(sue, "K2")
    build(bo, march(2), k2, 6)
    call = accepting_day(sue, march(2))
    change_model(tom, k2, model => model.ladder = ladder_of([(15, 100)], 1))
    build(ann, march(1), k1, 5)
    tom.send(accepting(tom, "ann", march(1)))
    expect sue.send(call) == sheets_for(1, 900) and waiting_count(sue) == 2
  })
}

test "accepting a day leaves other dates, and anyone who has an earlier one waiting" {
  play(() => {
    (Floor { ann, sue, k1, .. }, bo, _) = three_sheets()
    build(ann, march(1), k1, 8)
    build(bo, march(3), k1, 6)
    of_another_day = Seen.of(waiting_on(sue, march(1)))
    expect sue.send(Server.review.accept_day(march(2), of_another_day)) == sheets_for(0, 0)
    expect sue.send(accepting_day(sue, march(2))) == sheets_for(2, 1_080)
    expect waiting_count(sue) == 3 and sheet_on(bo, march(3)).pay == 170

    expect sue.send(accepting_day(sue, march(1))) == sheets_for(1, 240)
    expect sue.send(accepting_day(sue, march(2))) == sheets_for(1, 360)
  })
}

test "accepting a day leaves the supervisor's own sheet" {
  play(() => {
    (Floor { ann, ann_id, .. }, _, _) = three_sheets()
    signed_in("admin").send(Server.people.set_role(ann_id, :supervisor))
    expect ann.send(accepting_day(ann, march(2))) == sheets_for(2, 1_080)
    expect sheet_on(ann, march(2)).stage is :waiting
  })
}

test "an amendment that's accepted with its day still takes two people" {
  play(() => {
    Floor { ann, ann_id, sue, tom, k1, .. } = open_floor(round_ladder(), [(march(2), 14)])
    amend(sue, ann_id, march(2), k1, 4)
    build(joined("bo"), march(2), k1, 6)
    signed_in("admin").send(Server.people.set_role(ann_id, :supervisor))
    expect sue.send(accepting_day(sue, march(2))) == sheets_for(1, 180)
    expect ann.send(accepting_day(ann, march(2))) == sheets_for(0, 0)
    expect tom.send(accepting_day(tom, march(2)))
      == Tally { count: WorkCount { sheets: 0, amendments: 1 }, pay: -280 }
  })
}

// February is closed, with ¥2,800 to pay. Ann's amendment of −¥2,200 and Bo's ¥400 are waiting for
// the 10th.
fn late_day() -> Floor {
  floor = floor_with_a_slip()
  floor.sue.send(closing(floor.sue, in_2027(2)))
  amend(floor.ann, floor.ann_id, february(10), floor.k1, 12)
  build(joined("bo"), february(10), floor.k1, 14)
  floor
}

test "a late day pays the same in the same month, together or one at a time" {
  play(() => {
    sue = late_day().sue
    if each(true, false) {
      expect sue.send(accepting_day(sue, february(10)))
        == Tally { count: WorkCount { sheets: 1, amendments: 1 }, pay: -1_800 }
    } else {
      accept_all(sue)
    }

    expect payroll_for(in_2027(2)).balance.to_pay == 2_800
    [hers, his] =
      payroll_for(in_2027(3)).payslips.sorted_by(it => it.worker[..]) else panic("not two")
    expect hers.totals.pay == -2_200 and hers.balance.to_pay == 0 and his.balance.to_pay == 400
  })
}

test "two supervisors who accept a day as a sheet changes are each told just what they accepted" {
  play(() => {
    (Floor { ann, sue, tom, k1, .. }, bo, cy) = three_sheets()
    (supervisors, call) = ([copy sue, copy tom], accepting_day(sue, march(2)))
    change = handing_in(ann, march(2), [(k1, 140)])
    told = simulate(only: [], () => tasks.map_index(3, i => {
      if i < 2 { return supervisors[i].send(call) }
      _ = ann.post_call(change)
      sheets_for(0, 0)
    }))

    sheets = [ann, bo, cy].map(worker => sheet_on(worker, march(2)))
    expect (sheets[0].stage, sheets[0].units) is (:accepted, 14) | (:waiting, 140)
    expect sheets[1..].all(it => it.stage is :accepted)
    for i, name in ["sue", "tom"] {
      theirs = sheets.filter(it => it.decision?.by == name)
      expect told[i] == sheets_for(theirs.size, theirs.sum(it => it.pay))
    }
  })
}

test "a day is accepted whole and once, even if the server crashes or its disk fails" {
  play(() => {
    sue = three_sheets().0.sue
    (same_call, call) = (sue.with_header("idempotency-key", "one"), accepting_day(sue, march(2)))
    _ = simulate(() => same_call.post_call(call))
    expect waiting_count(sue) is 0 | 3
    expect same_call.send(call) == sheets_for(3, 1_480)
    expect payroll_for(in_2027(3)).balance.to_pay == 1_480
  })
}

// ## Through the page

const monday = "Accept this day: Mon · Mar 1, 2027"
const tuesday = "Accept this day: Tue · Mar 2, 2027"

fn days_in(tab: BrowserTab) -> List<Text> { tab.texts(css(".waiting-days li > div")) }

fn question_in(tab: BrowserTab) -> List<Text> {
  tab.texts(css("dialog form :is(h2, p, tbody tr:has(.wrap), li)"))
}

fn confirm(tab: BrowserTab) { tab.click(css("dialog button", text: "Accept")) }

test "a supervisor is asked once about a day, and can cancel or confirm" with test_tabs {
  play(() => {
    (Floor { ann, sue, .. }, bo, cy) = three_sheets()
    tab = sue.open_tab("/review")
    tab.click(tuesday)
    expect question_in(tab) == [
      "Accept Tue · Mar 2, 2027?",
      "This accepts ¥1,480.00 in all, for 3 sheets.",
      "ann 14 ¥400.00",
      "bo 6 ¥180.00",
      "cy 35 ¥900.00",
    ]
    tab.click("Cancel")
    expect question_in(tab).is_empty() and waiting_count(sue) == 3

    tab.click(tuesday)
    confirm(tab)
    expect tab.is_visible("Accepted ¥1,480.00 for 3 sheets.")
    expect tab.has_text(css(".empty"), "Nothing is waiting.")
    expect days_in(tab).is_empty() and question_in(tab).is_empty()

    kill()
    start([])
    for worker in [ann, bo, cy] {
      expect sheet_on(worker, march(2)).decision.map(it => (it.by, time.date(it.at)))
        == some((Text("sue"), march(3)))
    }

    Payroll { totals, balance, .. } = payroll_for(in_2027(3))
    expect totals.units == 55 and totals.extra == 380 and balance.to_pay == 1_480
  })
}

test "a returned sheet stays out of its day, which is listed again once it's put right"
    with test_tabs {
  play(() => {
    (Floor { ann, sue, tom, k1, .. }, bo, cy) = three_sheets()
    hers = sue.open_tab("/review")
    hers.click("Return cy's sheet for Mar 2")
    hers.type("What should they put right?", "I count 5.")
    hers.click("Return it")
    hers.click(tuesday)
    confirm(hers)
    expect hers.is_visible("Accepted ¥580.00 for 2 sheets.") and days_in(hers).is_empty()
    expect sheet_on(cy, march(2)).stage is :returned

    build(cy, march(2), k1, 5)
    his = tom.open_tab("/review")
    expect days_in(his) == ["Tue · Mar 2, 2027 1 sheet · ¥150.00"]
    his.click(tuesday)
    confirm(his)
    expect his.is_visible("Accepted ¥150.00 for 1 sheet.")
    expect [ann, bo, cy].filter_map(it => sheet_on(it, march(2)).decision?.by)
      == ["sue", "sue", "tom"]
    expect payroll_for(in_2027(3)).balance.to_pay == 730
  })
}

test "the days are listed in date order, and accepting one leaves the others" with test_tabs {
  play(() => {
    Floor { ann, sue, k1, .. } = open_floor(round_ladder())
    build(joined("cy"), march(2), k1, 4)
    build(ann, march(1), k1, 8)
    build(joined("bo"), march(1), k1, 12)
    tab = sue.open_tab("/review")
    expect days_in(tab)
      == ["Mon · Mar 1, 2027 2 sheets · ¥590.00", "Tue · Mar 2, 2027 1 sheet · ¥120.00"]
    tab.click(monday)
    confirm(tab)
    expect tab.is_visible("Accepted ¥590.00 for 2 sheets.")
    expect days_in(tab) == ["Tue · Mar 2, 2027 1 sheet · ¥120.00"]

    // Ann's card now comes first, with a day on each side of Cy's.
    for date in [march(3), february(28)] { build(ann, date, k1, 1) }
    tab.reload()
    expect days_in(tab).map(it => Text(it.first_bytes(3))) == ["Sun", "Tue", "Wed"]
  })
}

test "a late sheet and an amendment are accepted on a phone, for a negative total" with test_tabs {
  play(() => {
    Floor { ann, sue, .. } = late_day()
    tab = sue.open_tab("/review")
    tab.resize(each(390, 320), 700)
    expect tab.is_visible("1 sheet and 1 amendment are waiting, for −¥1,800.00 in all.")
    tab.click("Accept this day: Wed · Feb 10, 2027")
    expect question_in(tab)[1..] == [
      "This accepts −¥1,800.00 in all, for 1 sheet and 1 amendment.",
      "ann Amendment -108 −¥2,200.00",
      "bo 14 ¥400.00",
    ]
    expect not tab.overflows_horizontally(css("html, dialog, dialog :has(> table), dialog td"))
    confirm(tab)
    expect tab.is_visible("Accepted −¥1,800.00 for 1 sheet and 1 amendment.")
    expect ann.open_tab("/earnings").texts(css(".to-pay"))
      == ["To pay ¥0.00 ¥2,200.00 will be taken from later pay."]
  })
}

test "the question leaves out what this supervisor can't accept, and says why" with test_tabs {
  play(() => {
    (Floor { ann, ann_id, sue, k1, .. }, bo, _) = three_sheets()
    (di, di_id) = invited("di")
    build(di, march(2), k1, 2)
    sue.send(accepting(sue, "di", march(2)))
    signed_in("admin").send(Server.people.set_role(ann_id, :supervisor))
    amend(ann, di_id, march(2), k1, 1)
    build(bo, march(1), k1, 1)
    tab = ann.open_tab("/review")
    tab.click(tuesday)
    expect question_in(tab)[1..] == [
      "This accepts ¥900.00 in all, for 1 sheet.",
      "cy 35 ¥900.00",
      "2 sheets and 1 amendment will stay in the queue:",
      "bo An earlier day of theirs has to be decided first.",
      "ann It's your own work, so it needs another supervisor.",
      "di You wrote this amendment, so it needs another supervisor.",
    ]
    confirm(tab)
    expect tab.is_visible("Accepted ¥900.00 for 1 sheet.") and waiting_count(sue) == 4

    tab.click(tuesday)
    expect question_in(tab)[1] == "There's nothing on this day that you can accept now."
    expect tab.is_disabled(css("dialog button", text: "Accept"))
  })
}

test "what changes or arrives while the question is open stays in the queue" with test_tabs {
  play(() => {
    (Floor { ann, sue, k1, .. }, _, _) = three_sheets()
    tab = sue.open_tab("/review")
    tab.click(tuesday)
    asked = question_in(tab)
    build(ann, march(2), k1, 140)
    build(joined("di"), march(2), k1, 1)
    wait(each(0s, 15s))
    expect question_in(tab) == asked
    confirm(tab)
    expect tab.is_visible(
      "Accepted ¥1,080.00 for 2 sheets. "
        + "1 was left out, since it had changed or been decided in the meantime."
    )
    expect days_in(tab) == ["Tue · Mar 2, 2027 2 sheets · ¥3,030.00"]
  })
}

test "a supervisor is told if another accepted the day while they were being asked" with test_tabs {
  play(() => {
    (Floor { sue, tom, .. }, _, _) = three_sheets()
    tab = sue.open_tab("/review")
    tab.click(tuesday)
    _ = tom.send(accepting_day(tom, march(2)))
    wait(15s)
    confirm(tab)
    expect tab.has_text(css("body"), "Nothing was accepted. 3 were left out")
  })
}

test "a lost reply doesn't change what the supervisor is told" with test_tabs {
  play(() => {
    tab = three_sheets().0.sue.open_tab("/review")
    tab.click(tuesday)
    tab.set_network(:lost_reply(1))
    confirm(tab)
    wait(5s)
    expect tab.is_visible("Accepted ¥1,480.00 for 3 sheets.")
  })
}

test "one confirmation on a phone accepts 200 sheets" with test_tabs {
  set_time_limit(5m)
  play(() => {
    Floor { sue, k1, .. } = open_floor(round_ladder())
    for number in 1..=200 { build(joined("w{number.zero_pad(3)}"), march(2), k1, 12) }
    tab = sue.open_tab("/review")
    tab.resize(390, 700)
    tab.click(tuesday)
    expect question_in(tab)[1..3]
      == ["This accepts ¥70,000.00 in all, for 200 sheets.", "w001 12 ¥350.00"]
    tab.scroll_by(css("dialog .data-table"), 0.0, 100_000.0)
    expect question_in(tab).last() == "w200 12 ¥350.00"
    button = tab.bounding_box(css("dialog button", text: "Accept"))
    expect button.y + button.height <= 700.0

    confirm(tab)
    expect tab.is_visible("Accepted ¥70,000.00 for 200 sheets.") and waiting_count(sue) == 0
    expect payroll_for(in_2027(3)).balance.to_pay == 70_000
  })
}
