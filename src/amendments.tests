import tasks
import test_tabs { css }
import server/scenarios { TestClient, kill, move_clock, start, wait }
import ../share/ladder { Yuan, ladder_of, round_ladder }
import ../share/tally { WorkCount }
import ./account { joined, signed_in }
import ./earnings { Totals }
import ./helpers/actions {
  accept_all, accepting, add_model, amend, amending, build, change_model, closing, file_from,
  payroll_for, returning, sheet_on, withdrawing_amendment,
}
import ./helpers/dates { february, in_2027, january, march }
import ./helpers/floor { Floor, floor_with_a_slip, open_floor }
import ./main { play }
import ./payroll
import ./people { invited }
import ./review
import ./orders
import ./places

with scenarios

fn Floor.day(self, date: Date) -> AcceptedDay { @ann.send(Server.amendments.day(@ann_id, date)) }

// Her earnings in a month of 2027.
fn Floor.totals(self, month: Int) -> Totals {
  @sue.send(Server.earnings.statement(@ann_id, in_2027(month))).totals
}

test "an amendment needs new counts that are in range, and a reason" {
  play(() => {
    Floor { ann, ann_id, k1, .. } = open_floor(round_ladder(), [(february(10), 14)])
    expect amend(ann, ann_id, february(10), k1, 14) fails e
      and e.message == "Change at least one count."
    for reason in [Text(""), " \n", "x".repeat(301)] {
      expect ann.send(amending(ann, ann_id, february(10), [(k1, 4)], reason: reason)) fails e
        and e.message == "Give a reason, in up to 300 characters."
    }

    expect ann.send(amending(ann, ann_id, february(10), [(k1, 4), (k1, 5)])) fails e
      and e.kind is :invalid
    expect amend(ann, ann_id, february(10), "k9", 1) fails e and e.kind is :invalid

    // The types won't let a typed call send this.
    for (units, status) in [(10_000, 400), (-1, 400), (9_999, 200)] {
      body = `{"worker_id":"ANN","date":"2027-02-10","change":{"was":{"counts":[{"model_id":"K1",`
        + `"units":14}],"reason":""},"now":{"counts":[{"model_id":"K1","units":#}],"reason":"x"}}}`
      sent =
        body.replace("#", "{units}").replace(`"K1"`, "\"{k1}\"").replace(`"ANN"`, "\"{ann_id}\"")
      expect ann.post("/_calls/amendments/write", sent).status() == status
    }
  })
}

test "only an accepted day is amended, and not by another assembler" {
  play(() => {
    Floor { ann, ann_id, sue, k1, .. } = open_floor(round_ladder(), [(february(10), 14)])
    for day in [11, 12] { build(ann, february(day), k1, 14) }
    sue.send(returning(sue, "ann", february(12)))
    was = ann.send(Server.amendments.day(ann_id, february(10))).entry
    change = Edit.of(was, Rewrite { counts: [], reason: "I was away." })
    for day in 11..=13 {
      expect ann.send(Server.amendments.write(ann_id, february(day), change)) fails e
        and e.message == "Only a day that has been accepted can be amended."
    }

    bo = joined("bo")
    for day in 10..=13 {
      expect bo.send(Server.amendments.write(ann_id, february(day), change)) fails e
        and e.kind is :forbidden
    }
  })
}

test "a day can be amended for 365 days, and a waiting amendment changed after that" {
  play(() => {
    (first, second) = (Date { year: 2026, month: 3, day: 3 }, Date { year: 2026, month: 3, day: 4 })
    Floor { ann, ann_id, sue, k1, .. } = open_floor(round_ladder(), [(first, 14), (second, 1)])
    move_clock(7h)  // to just after midnight in Shenzhen
    for author in [copy ann, sue] {
      expect amend(author, ann_id, first, k1, 4) fails e
        and e.message == "That day is over a year ago."
    }

    amend(ann, ann_id, second, k1, 4)
    move_clock(24h)
    amend(ann, ann_id, second, k1, 5)
  })
}

test "a worker sees a supervisor's amendment, and only its author changes or withdraws it" {
  play(() => {
    floor = open_floor(round_ladder(), [(february(10), 14)])
    Floor { ann, ann_id, sue, tom, k1, .. } = floor
    counts = [Count { model_id: k1, units: 4 }]
    expect sue.send(Server.amendments.estimate(ann_id, february(10), counts))?.pay == -280
    amend(sue, ann_id, february(10), k1, 4)
    waiting = floor.day(february(10)).waiting else panic("nothing is waiting")
    expect waiting.kind is :amendment("A slip.", written) and written.by == "sue"
    expect waiting.pay == -280
    expect floor.totals(2).waiting == -280 and sue.send(Server.review.waiting_count()) == 1
    expect joined("bo").send(Server.amendments.day(ann_id, february(10))) fails e
      and e.kind is :forbidden
    for other in [copy ann, copy tom] {
      expect amend(other, ann_id, february(10), k1, 5) fails e and e.message == someone_elses
      expect other.send(withdrawing_amendment(other, ann_id, february(10))) fails e
        and e.message == someone_elses
    }

    sue.send(withdrawing_amendment(sue, ann_id, february(10)))
    expect floor.totals(2) == Totals { days: 1, units: 14, pay: 400, extra: 120, waiting: 0 }
    expect sue.send(Server.review.waiting_count()) == 0
    amend(ann, ann_id, february(10), k1, 5)
  })
}

test "a stale form neither replaces nor withdraws a later amendment" {
  play(() => {
    Floor { ann, ann_id, k1, .. } = open_floor(round_ladder(), [(february(10), 14)])
    amend(ann, ann_id, february(10), k1, 4)
    (change, withdrawal) = (
      amending(ann, ann_id, february(10), [(k1, 5)]),
      withdrawing_amendment(ann, ann_id, february(10)),
    )
    amend(ann, ann_id, february(10), k1, 6)
    expect ann.send(change) fails e and e.code == "changed_elsewhere"
    expect ann.send(withdrawal) fails e and e.code == "changed_elsewhere"
  })
}

// ## Deciding and paying

// For each line of the waiting amendment, the day's own difference and then its corrections.
fn differences(client: TestClient, worker_id: Str, date: Date) -> List<Yuan> {
  waiting =
    client.send(Server.amendments.day(worker_id, date)).waiting else panic("nothing is waiting")
  var amounts = List<Yuan>()
  for price in waiting.lines.filter_map(line => line.price) {
    amounts.push(price.pay() - price.corrections.sum(it => it.amount))
    amounts.append(price.corrections.map(it => it.amount))
  }

  amounts
}

// An amendment's author, whoever decided on it, and its reason.
fn who_and_why(work: PricedWork) -> Text {
  :amendment(reason, written) = work.kind else panic("it's a sheet")
  "{written.by}, {work.decision?.by else ""}: {reason}"
}

test "a slip is amended, and amended again" {
  play(() => {
    floor = floor_with_a_slip()
    Floor { ann, ann_id, sue, tom, k1, .. } = floor
    amend(ann, ann_id, february(10), k1, 12)
    expect differences(ann, ann_id, february(10)) == [-2_250, 50]
    expect floor.totals(2).pay == 2_800 and floor.totals(2).waiting == -2_200
    expect ann.send(Server.places.list(none))[0].practice == 22
    accept_all(sue)
    expect floor.totals(2) == Totals { days: 2, units: 22, pay: 600, extra: 160, waiting: 0 }
    expect payroll_for(in_2027(2)).totals == floor.totals(2)
      and payroll_for(in_2027(2)).balance.to_pay == 600
    expect sheet_on(ann, february(10)).pay == 2_600 and sheet_on(ann, february(11)).pay == 200
    expect sue.send(Server.orders.quotes(k1, 10, none))[0].cost == 240

    _ = ann.send(amending(ann, ann_id, february(10), [(k1, 21)], reason: "Back to front."))
    expect differences(ann, ann_id, february(10)) == [225, -5]
    accept_all(tom)
    expect floor.totals(2) == Totals { days: 2, units: 31, pay: 820, extra: 200, waiting: 0 }
    shown = floor.day(february(10))
    expect shown.sheet.units == 120 and shown.standing == [Line { model_id: k1, units: 21 }]
    expect shown.decided.map(who_and_why) == ["ann, sue: A slip.", "ann, tom: Back to front."]
    kill()
    start([])
    expect floor.day(february(10)) == shown
  })
}

test "an amendment to a closed month keeps its rates, and is paid in the first open one" {
  play(() => {
    floor = floor_with_a_slip()
    Floor { ann, ann_id, sue, k1, .. } = floor
    sue.send(closing(sue, in_2027(2)))
    as_closed = payroll_for(in_2027(2))
    change_model(sue, k1, model => model.ladder = ladder_of([(10, 40), (20, 35)], 30))
    amend(ann, ann_id, february(10), k1, 12)
    expect floor.totals(3).waiting == -2_200
    expect sue.send(Server.review.waiting_with_model(k1)) == WorkCount { sheets: 0, amendments: 0 }
    accept_all(sue)
    expect payroll_for(in_2027(2)) == as_closed and as_closed.balance.to_pay == 2_800
    expect as_closed.totals.days == 2 and as_closed.totals.units == 130
    expect floor.totals(3) == Totals { days: 0, units: -108, pay: -2_200, extra: -40, waiting: 0 }
    expect payroll_for(in_2027(3)).balance.to_pay == 0

    move_clock(24h * 30)
    expect signed_in("ann").send(Server.earnings.statement(none, none)).balance.brought_forward
      == -2_200
  })
}

test "a month with nothing but an amendment is closed in its turn, on the figures that were seen" {
  play(() => {
    Floor { ann, ann_id, k1, .. } = floor_with_a_slip()
    amend(ann, ann_id, february(10), k1, each(0, 12))
    move_clock(24h * 60)
    sue = signed_in("sue")
    sue.send(closing(sue, in_2027(2)))
    stale = closing(sue, in_2027(3))
    accept_all(sue)
    expect sue.send(stale) fails e and e.code == "changed_elsewhere"
    expect sue.send(closing(sue, in_2027(4))) fails e
      and e.message.starts_with("Close 2027-03 first")
  })
}

test "emptying a leaver's day uncovers a break, and filling it again adds the day back" {
  play(() => {
    (Floor { sue, tom, k1, .. }, (bo, bo_id)) = (open_floor(round_ladder()), invited("bo"))
    for (date, units) in [(january(4), 40), (january(20), 1), (february(10), 30)] {
      build(bo, date, k1, units)
    }

    accept_all(sue)
    sue.send(Server.people.set_disabled(bo_id, true))
    amend(sue, bo_id, january(20), k1, 0)
    expect differences(sue, bo_id, january(20)) == [-20, 100]
    for decision in [accepting(sue, "bo", january(20)), returning(sue, "bo", january(20))] {
      expect sue.send(decision) fails e and e.message.starts_with("Another supervisor")
    }

    accept_all(tom)
    expect payroll_for(in_2027(1)).totals
      == Totals { days: 1, units: 40, pay: 1_100, extra: 300, waiting: 0 }
    expect payroll_for(in_2027(2)).totals.pay == 600

    amend(tom, bo_id, january(20), k1, 1)
    accept_all(sue)
    expect payroll_for(in_2027(1)).totals
      == Totals { days: 2, units: 41, pay: 1_020, extra: 200, waiting: 0 }
  })
}

test "a retired model is recounted but not added, and a new one is priced as a late sheet" {
  play(() => {
    floor = open_floor(round_ladder(), [(february(10), 8)])
    Floor { ann, ann_id, sue, k1, .. } = floor
    k2 = add_model(sue, "K2", ladder_of([(5, 50)], 40))
    build(ann, february(12), k2, 5)
    accept_all(sue)
    change_model(sue, k1, model => model.is_retired = true)
    change_model(sue, k2, model => model.ladder = ladder_of([(5, 60)], 45))
    expect ann.send(amending(ann, ann_id, february(12), [(k1, 1), (k2, 5)])) fails e
      and e.message == "One of those models is no longer on offer."
    amend(ann, ann_id, february(10), k1, 9)
    _ = ann.send(amending(ann, ann_id, february(10), [(k1, 0), (k2, 8)]))
    expect differences(ann, ann_id, february(10)) == [-240, 370, -50]
    accept_all(sue)
    expect floor.totals(2) == Totals { days: 2, units: 13, pay: 570, extra: 50, waiting: 0 }
    expect amend(ann, ann_id, february(10), k1, 8) fails e and e.kind is :invalid
  })
}

test "a retired model that's amended to 0 can be put back once it's on offer, at the day's rates" {
  play(() => {
    floor = open_floor(round_ladder(), [(february(10), 14)])
    Floor { ann, ann_id, sue, k1, .. } = floor
    change_model(sue, k1, model => model.is_retired = true)
    amend(ann, ann_id, february(10), k1, 0)
    accept_all(sue)
    expect amend(ann, ann_id, february(10), k1, 14) fails e
      and e.message == "One of those models is no longer on offer."

    change_model(sue, k1, model => {
      model.is_retired = false
      model.ladder = ladder_of([(10, 50)], 10)
    })

    amend(ann, ann_id, february(10), k1, 14)
    accept_all(sue)
    expect floor.day(february(10)).decided.map(it => (it.stage, it.pay))
      == [(:accepted, -400), (:accepted, 400)]
    expect floor.totals(2).units == 14 and payroll_for(in_2027(2)).balance.to_pay == 400
  })
}

test "an amendment waits in date order, is decided as it was seen, and counts for nothing once returned" {
  play(() => {
    floor = open_floor(round_ladder(), [(february(10), 14)])
    Floor { ann, ann_id, sue, k1, .. } = floor
    build(ann, february(12), k1, 6)
    amend(ann, ann_id, february(10), k1, 30)
    expect differences(ann, ann_id, february(10)) == [400]
      and sheet_on(ann, february(12)).pay == 120
    expect sue.send(accepting(sue, "ann", february(12))) fails e
      and e.message.starts_with("An earlier sheet")
    expect amend(sue, ann_id, february(10), k1, 5) fails e and e.message == someone_elses

    stale = [accepting(sue, "ann", february(10)), returning(sue, "ann", february(10))]
    amend(ann, ann_id, february(10), k1, 28)
    expect differences(ann, ann_id, february(10)) == [350]
    for decision in stale {
      expect sue.send(decision) fails e and e.code == "changed_elsewhere"
    }

    sue.send(returning(sue, "ann", february(10)))
    for decision in stale {
      expect sue.send(decision) fails e and e.message == no_longer_waiting
    }

    expect sheet_on(ann, february(12)).pay == 150
    sue.send(accepting(sue, "ann", february(12)))
    expect floor.totals(2) == Totals { days: 2, units: 20, pay: 550, extra: 150, waiting: 0 }

    // Writing another and withdrawing it doesn't rub out the return.
    amend(ann, ann_id, february(10), k1, 28)
    ann.send(withdrawing_amendment(ann, ann_id, february(10)))
    expect floor.day(february(10)).decided.map(it => it.returned_for else "") == ["Count again."]
  })
}

test "a worker who is promoted still can't decide on an amendment to their day" {
  play(() => {
    Floor { ann, ann_id, sue, k1, .. } = open_floor(round_ladder(), [(february(10), 14)])
    amend(sue, ann_id, february(10), k1, 4)
    signed_in("admin").send(Server.people.set_role(ann_id, :supervisor))
    for decision in [accepting(ann, "ann", february(10)), returning(ann, "ann", february(10))] {
      expect ann.send(decision) fails e and e.message.starts_with("Another supervisor")
    }
  })
}

test "a month isn't closed on the figures from before an amendment" {
  play(() => {
    Floor { ann, ann_id, sue, tom, k1, .. } = floor_with_a_slip()
    amend(ann, ann_id, february(10), k1, 12)
    seen = payroll_for(in_2027(2))
    expect seen.balance.to_pay == 2_800 and seen.moved_by_closing.amendments == 1
    accept_all(tom)
    expect sue.send(Server.payroll.close(Seen.of(seen.accepted))) fails e
      and e.code == "changed_elsewhere"
    sue.send(closing(sue, seen.month))
    expect payroll_for(in_2027(2)).closed is not none
      and payroll_for(in_2027(2)).balance.to_pay == 600
  })
}

test "of two supervisors and an author who act on one amendment at once, just one succeeds" {
  play(() => {
    floor = open_floor(round_ladder(), [(february(10), 14)])
    Floor { ann, ann_id, sue, tom, k1, .. } = floor
    amend(ann, ann_id, february(10), k1, 4)
    racers = [
      (sue, accepting(sue, "ann", february(10))),
      (tom, accepting(tom, "ann", february(10))),
      (ann, withdrawing_amendment(ann, ann_id, february(10))),
    ]

    worked = simulate(
      only: [],
      () => tasks.map_index(racers.size, i => racers[i].0.post_call(racers[i].1).status() == 200),
    )
    expect worked.count(it => it) == 1 and floor.totals(2).pay == if worked[2] { 400 } else { 120 }
  })
}

test "an amendment is paid once, even if the server crashes or its disk fails" {
  play(() => {
    floor = open_floor(round_ladder(), [(february(10), 14)])
    Floor { ann, ann_id, sue, k1, .. } = floor
    amend(ann, ann_id, february(10), k1, 4)
    (same_call, call) =
      (sue.with_header("idempotency-key", "one"), accepting(sue, "ann", february(10)))
    _ = simulate(() => same_call.post_call(call))
    same_call.send(call)
    expect floor.totals(2).pay == 120
  })
}

// ## Through the page

test "the queue shows an amendment among the sheets, for another supervisor to decide"
    with test_tabs {
  play(() => {
    floor = floor_with_a_slip()
    Floor { ann, ann_id, sue, tom, k1, .. } = floor
    build(ann, february(12), k1, 1)
    amend(sue, ann_id, february(10), k1, 12)
    (hers, his) = (sue.open_tab("/review"), tom.open_tab("/review"))
    expect hers.is_visible("Another supervisor has to decide on an amendment that you wrote.")
    expect hers.texts(css(".pile button")) == ["Return"]  // for the later sheet
    expect his.is_visible("1 sheet and 1 amendment are waiting, for −¥2,175.00 in all.")
    expect his.texts(css(".waiting-count")) == ["2"]
    expect his.texts(css(".amendment :is(.badge, blockquote, .signed, .sum)")) == [
      "Amendment",
      "Waiting",
      "A slip.",
      "Written by sue, Mar 3, 2027, 5:00 PM.",
      "K1 120 → 12 units",
      "Step 1 10 × ¥30.00 ¥300.00",
      "Step 2 2 × ¥25.00 ¥50.00",
      "Less what 120 units earned −¥2,600.00",
      "Correction to Feb 11 ¥50.00",
      "Estimated difference −¥2,200.00",
    ]
    his.click("Accept the amendment to ann's Feb 10")
    expect his.is_visible("It changes their pay by −¥2,200.00.")
    his.click(css("dialog button", text: "Accept"))
    expect floor.totals(2).pay == 600 and his.is_visible("Accept ann's sheet for Feb 12")
  })
}

test "the queue's summary counts sheets and amendments apart" with test_tabs {
  play(() => {
    Floor { ann, ann_id, sue, k1, .. } = floor_with_a_slip()
    amend(ann, ann_id, february(10), k1, 119)
    tab = sue.open_tab("/review")
    expect tab.is_visible("1 amendment is waiting, for −¥20.00 in all.")
    amend(ann, ann_id, february(11), k1, 9)
    tab.reload()
    expect tab.is_visible("2 amendments are waiting, for −¥40.00 in all.")
    for day in 12..=14 { build(ann, february(day), k1, 1) }
    tab.reload()
    expect tab.is_visible("3 sheets and 2 amendments are waiting, for ¥20.00 in all.")
    tab.visit("/review?lang=zh")
    expect tab.is_visible("3 张计件单和 2 张更正单待审核，共 ¥20.00。")
  })
}

test "the warning about new rates counts sheets and amendments apart" with test_tabs {
  play(() => {
    Floor { ann, ann_id, sue, .. } = floor_with_a_slip()
    k2 = add_model(sue, "K2")
    amend(ann, ann_id, february(10), k2, 1)
    tab = sue.open_tab("/models/{k2}")
    expect tab.has_text(css(".alert"), "will also apply to 1 amendment that is waiting.")
    for day in [12, 13] { build(ann, february(day), k2, 1) }
    tab.reload()
    expect tab.has_text(css(".alert"), "apply to 2 sheets and 1 amendment that are waiting.")
  })
}

test "a worker amends a day from its sheet, and sees it priced, returned and accepted"
    with test_tabs {
  play(() => {
    Floor { ann, sue, tom, .. } = floor_with_a_slip()
    tab = ann.open_tab("/sheet?date=2027-02-10")
    tab.click("Amend this day")
    expect tab.value("K1") == "120" and tab.count(css("aside .total")) == 0
    tab.type("K1", "10000")
    expect tab.has_text(css("aside"), "Enter a whole number")
      and tab.count(css("aside .total")) == 0
    tab.type("K1", "121")
    expect tab.texts(css("aside .total")) == ["Estimated difference +¥20.00"]
    tab.type("Reason for the amendment", "One more.")
    tab.click("Hand in the amendment")
    sue.send(returning(sue, "ann", february(10)))

    tab.visit("/sheet")
    tab.click("The amendment to Feb 10 was returned. See why")
    expect tab.texts(css(".alert")) == ["Returned by sue, Mar 3, 2027, 5:00 PM: Count again."]
    tab.click("Amend this day")
    tab.type("K1", "12")
    tab.type("Reason for the amendment", "An extra 0.")
    tab.click("Hand in the amendment")
    accept_all(tom)
    tab.reload()
    expect tab.texts(css(".standing")) == ["The counts that now stand: 12 × K1"]
    expect tab.texts(css(".total")) == ["Total ¥2,600.00", "Difference −¥2,200.00"]
    expect tab.texts(css("blockquote")) == ["One more.", "An extra 0."]
    expect tab.texts(css(".signed"))
      == ["Accepted by sue", "Written by ann", "Written by ann", "Accepted by tom"].map(
        it => "{it}, Mar 3, 2027, 5:00 PM."
      )
  })
}

test "the Sheet screen points to a returned amendment for seven days, and its day keeps it"
    with test_tabs {
  play(() => {
    Floor { ann, ann_id, sue, k1, .. } = open_floor(round_ladder(), [(february(10), 14)])
    amend(ann, ann_id, february(10), k1, 12)
    sue.send(returning(sue, "ann", february(10)))
    pointer = "The amendment to Feb 10 was returned. See why"
    expect ann.open_tab("/sheet").is_visible(pointer)
    move_clock(24h * 6)
    tab = signed_in("ann").open_tab("/sheet")
    expect tab.value("Work date") == "2027-03-09" and tab.is_visible(pointer)

    move_clock(24h)
    tab.visit("/sheet")
    expect tab.value("Work date") == "2027-03-10" and not tab.is_visible(pointer)
    tab.visit("/sheet?date=2027-02-10")
    expect tab.texts(css(".amendment :is(.badge, .model, .alert)")) == [
      "Amendment",
      "Returned",
      "K1 14 → 12 units",
      "Returned by sue, Mar 3, 2027, 5:00 PM: Count again.",
    ]
    expect tab.texts(css(".total")) == ["Total ¥400.00"] and tab.is_visible("Amend this day")
  })
}

test "the author changes or withdraws an amendment, and the page offers that to nobody else"
    with test_tabs {
  play(() => {
    floor = open_floor(round_ladder(), [(february(10), 14)])
    Floor { ann, ann_id, sue, k1, .. } = floor
    amend(ann, ann_id, february(10), k1, 30)
    tab = ann.open_tab("/sheet?date=2027-02-10")
    tab.click("Change the amendment")
    expect tab.value("K1") == "30" and tab.value("Reason for the amendment") == "A slip."
    tab.type("K1", "28")
    tab.click("Hand in the amendment")
    expect floor.totals(2).waiting == 350
    tab.click("Withdraw")
    tab.click(css("dialog button", text: "Withdraw"))
    expect floor.totals(2).waiting == 0 and tab.is_visible("Amend this day")

    amend(sue, ann_id, february(10), k1, 4)
    wait(15s)
    expect tab.has_text(css(".amendment"), "Written by sue")
      and tab.count(css("article button")) == 0
  })
}

test "an amendment to today's sheet isn't lost at midnight" with test_tabs {
  play(() => {
    floor = open_floor(round_ladder(), [(march(3), 14)])
    tab = floor.ann.open_tab("/sheet")
    tab.click("Amend this day")
    tab.type("K1", "4")
    move_clock(7h)
    build(floor.ann, march(1), floor.k1, 1)
    wait(15s)
    expect tab.is_visible("Sheet for Mar 3") and tab.value("K1") == "4"

    // Once it's handed in, the screen moves on to the new day.
    tab.type("Reason for the amendment", "An extra 1.")
    tab.click("Hand in the amendment")
    wait(1s)
    expect floor.day(march(3)).waiting?.units == -10 and tab.value("Work date") == "2027-03-04"
  })
}

test "earnings, their chart, the payroll and its file all have an amendment" with test_tabs {
  play(() => {
    Floor { ann, ann_id, sue, k1, .. } = floor_with_a_slip()
    amend(ann, ann_id, february(10), k1, 12)
    tab = ann.open_tab("/earnings?month=2027-02")
    expect tab.texts(css(".stats dd"))
      == ["¥2,800.00", "¥2,800.00", "¥200.00", "¥0.00", "−¥2,200.00", "130"]
    expect tab.texts(css(".day.waiting")) == ["10"]
    accept_all(sue)
    tab.reload()
    expect tab.texts(css(".stats dd")) == ["¥600.00", "¥600.00", "¥160.00", "¥0.00", "¥0.00", "22"]
    expect tab.texts(css("tbody tr:has(button)")) == [
      "Thu · Feb 11, 2027 10 × K1 Accepted – ¥200.00",
      "Wed · Feb 10, 2027 Amendment 120 → 12 × K1 Accepted −¥40.00 −¥2,200.00",
      "Wed · Feb 10, 2027 120 × K1 Accepted ¥200.00 ¥2,600.00",
    ]
    expect tab.has_text(css("figure"), "Best day ¥400.00.")

    office = sue.open_tab("/payroll?month=2027-02")
    expect office.texts(css("tbody tr")) == ["ann 2 22 – ¥160.00 ¥600.00 – ¥600.00"]
    office.click("Download CSV")
    expect file_from(office)[1] == "ann,ann@example.com,2,22,160.00,600.00,0.00,600.00"
  })
}

test "a supervisor amends a leaver's closed month from their payslip, and it's listed as late"
    with test_tabs {
  play(() => {
    Floor { ann_id, sue, tom, .. } = floor_with_a_slip()
    sue.send(closing(sue, in_2027(2)))
    sue.send(Server.people.set_disabled(ann_id, true))
    tab = sue.open_tab("/payroll?month=2027-02")
    for target in ["ann", "Wed · Feb 10, 2027", "Open this day to amend it", "Amend this day"] {
      tab.click(target)
    }

    tab.type("K1", "12")
    expect tab.texts(css("aside .total")) == ["Estimated difference −¥2,200.00"]
    tab.type("Reason for the amendment", "An extra 0.")
    tab.click("Hand in the amendment")
    accept_all(tom)

    tab.visit("/payroll/{ann_id}")
    expect tab.texts(css(".to-pay")) == ["To pay ¥0.00 ¥2,200.00 will be taken from later pay."]
    expect tab.texts(css("tbody tr:has(button)"))
      == ["Wed · Feb 10, 2027 Amendment Late 120 → 12 × K1 Accepted −¥40.00 −¥2,200.00"]
    tab.click("Wed · Feb 10, 2027")
    expect tab.texts(css("dialog :is(.standing, .total)"))
      == ["The counts that now stand: 12 × K1", "Total ¥2,600.00", "Difference −¥2,200.00"]
  })
}
