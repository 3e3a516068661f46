import tasks
import test_tabs { css }
import server/scenarios { becomes_true, wait }
import ../share/ladder { ladder_of, round_ladder, usual_ladder }
import ./account { joined, signed_in }
import ./helpers/actions {
  accept_all, accepting, add_model, build, change_model, handing_in, in_queue, returning, sheet_on,
  withdrawing,
}
import ./helpers/dates { february, january, march }
import ./helpers/floor { Floor, open_floor }
import ./main { play }
import ./people { invited }
import ./places

with scenarios

test "a change of rates reaches waiting work, and not accepted work" {
  play(() => {
    Floor { admin, ann, k1, .. } = open_floor(usual_ladder())
    build(ann, february(24), k1, 12)
    accept_all(admin)
    as_accepted = sheet_on(ann, february(24))
    build(ann, february(25), k1, 5)
    change_model(admin, k1, model => model.ladder = ladder_of([(15, 100)], 1, 2))
    expect sheet_on(ann, february(24)) == as_accepted and as_accepted.pay == 348
    expect sheet_on(ann, february(25)).pay == 302  // Units 13 to 15 pay 100, and two more pay 1.
  })
}

test "a late day corrects each accepted line at the rates that it was accepted at" {
  play(() => {
    Floor { admin, ann, k1, .. } = open_floor(usual_ladder())
    k2 = add_model(admin, "K2", ladder_of([(5, 50)], 40))
    _ = ann.send(handing_in(ann, february(24), [(k1, 10), (k2, 5)]))
    accept_all(admin)
    change_model(admin, k2, model => model.ladder = ladder_of([(5, 100)], 1))
    build(ann, february(23), k2, 2)
    accept_all(admin)
    expect sheet_on(ann, february(23)).pay == 80  // 2 × 50 − 2 × (50 − 40)
    expect sheet_on(ann, february(24)).pay == 550
  })
}

test "a change of rates doesn't reach accepted work by way of a late day's break" {
  play(() => {
    Floor { admin, ann, k1, .. } = open_floor(usual_ladder())
    build(ann, february(1), k1, 100)
    build(ann, february(11), k1, 20)
    accept_all(admin)
    build(ann, february(6), k1, 1)
    expect sheet_on(ann, february(6)).lines[0].price?.corrections == some([])
    change_model(admin, k1, model => model.ladder.break_days = 5)
    accept_all(admin)
    expect sheet_on(ann, february(6)).lines[0].price?.corrections == some([])
  })
}

test "a cut in rates doesn't take back accepted pay when a late day is handed in" {
  play(() => {
    Floor { admin, ann, k1, .. } = open_floor(usual_ladder())
    build(ann, february(24), k1, 30)
    accept_all(admin)
    change_model(admin, k1, model => model.ladder = ladder_of([(10, 11)], 10))
    build(ann, february(23), k1, 10)
    accept_all(admin)

    // The 30 learning units have been paid for, so ten more units add 10 × 18.50.
    expect sheet_on(ann, february(23)).pay == 185
  })
}

test "an accepted sheet can't be changed, withdrawn, returned or accepted again" {
  play(() => {
    Floor { admin, ann, k1, .. } = open_floor(usual_ladder())
    build(ann, february(24), k1, 12)
    decisions = [accepting(admin, "ann", february(24)), returning(admin, "ann", february(24))]
    accept_all(admin)
    expect build(ann, february(24), k1, 13) fails e
      and e.message == "This sheet has been accepted, so it can't be changed."
    expect ann.send(withdrawing(ann, february(24))) fails e and e.kind is :forbidden
    for decision in decisions {
      expect admin.send(decision) fails e and e.message == "That sheet has already been accepted."
    }
  })
}

test "a later sheet waits for an earlier one, unless that's returned" {
  play(() => {
    Floor { admin, ann, k1, .. } = open_floor(usual_ladder())
    build(ann, february(24), k1, 4)
    build(ann, february(25), k1, 12)
    expect admin.send(accepting(admin, "ann", february(25))) fails e
      and e.message.starts_with("An earlier sheet")
    admin.send(returning(admin, "ann", february(24)))
    admin.send(accepting(admin, "ann", february(25)))
    expect sheet_on(ann, february(24)).pay == 0 and sheet_on(ann, february(25)).pay == 348

    // The two days then pay what 15 units in a row do: 10 × 30 + 5 × 24.
    build(ann, february(24), k1, 3)
    accept_all(admin)
    expect sheet_on(ann, february(24)).pay == 72 and sheet_on(ann, february(25)).pay == 348
  })
}

test "a sheet that's withdrawn and handed in afresh still shows that it was returned" {
  play(() => {
    Floor { admin, ann, k1, .. } = open_floor(usual_ladder())
    build(ann, february(24), k1, 21)
    admin.send(returning(admin, "ann", february(24)))
    if each(false, true) { build(ann, february(24), k1, 12) }
    ann.send(withdrawing(ann, february(24)))
    expect admin.send(Server.review.queue()) == Queue { piles: [], returned: [] }

    build(ann, february(24), k1, 21)
    expect in_queue(admin, "ann", february(24)).1.value.returned_for == "Count again."
  })
}

test "nothing is accepted if its figures have changed since the supervisor saw them" {
  play(() => {
    Floor { admin, ann, k1, .. } = open_floor(usual_ladder())
    build(ann, february(24), k1, 4)
    build(ann, february(25), k1, 8)
    seen_first = accepting(admin, "ann", february(24))
    seen_second = accepting(admin, "ann", february(25))
    build(ann, february(24), k1, 40)
    expect admin.send(seen_first) fails e and e.code == "changed_elsewhere"
    ann.send(withdrawing(ann, february(24)))
    expect admin.send(seen_first) fails e and e.message == "That sheet has been withdrawn."
    expect admin.send(seen_second) fails e and e.code == "changed_elsewhere"

    at_old_rates = accepting(admin, "ann", february(25))
    change_model(admin, k1, model => model.ladder = ladder_of([(15, 100)], 1))
    expect admin.send(at_old_rates) fails e and e.code == "changed_elsewhere"
  })
}

test "nobody decides on their own sheet, even after a promotion" {
  play(() => {
    Floor { admin, ann, ann_id, k1, .. } = open_floor(usual_ladder())
    build(ann, february(24), k1, 4)
    decisions = [accepting(admin, "ann", february(24)), returning(admin, "ann", february(24))]
    for decision in decisions { expect ann.send(decision) fails e and e.kind is :forbidden }
    admin.send(Server.people.set_role(ann_id, :supervisor))
    for decision in decisions {
      expect ann.send(decision) fails e and e.message.starts_with("Another supervisor")
    }

    expect not ann.send(Server.review.queue()).piles[0].may_decide
  })
}

// The two races invite only those who take part, since a shorter scene is tried in more orders.
test "of two supervisors and a worker who act on one sheet at once, just one succeeds" {
  play(() => {
    (admin, ann, (sue, _)) = (signed_in("admin"), joined("ann"), invited("sue", :supervisor))
    build(ann, february(24), add_model(admin, "K1"), 4)
    racers = [
      (admin, accepting(admin, "ann", february(24))),
      (sue, accepting(sue, "ann", february(24))),
      (ann, withdrawing(ann, february(24))),
    ]

    simulate(only: [], () => {
      replies = tasks.map_index(racers.size, i => racers[i].0.post_call(racers[i].1))
      expect replies.count(reply => reply.status() < 300) == 1
    })
  })
}

test "a return that races a withdrawal is either refused or kept" {
  play(() => {
    (admin, ann) = (signed_in("admin"), joined("ann"))
    k1 = add_model(admin, "K1")
    build(ann, february(24), k1, 4)
    racers = [
      (copy admin, returning(admin, "ann", february(24))),
      (copy ann, withdrawing(ann, february(24))),
    ]
    replies = simulate(
      only: [],
      () => tasks.map_index(racers.size, i => racers[i].0.post_call(racers[i].1).status()),
    )
    expect replies == [200, 200] or replies == [404, 200]
    build(ann, february(24), k1, 4)
    expect (sheet_on(ann, february(24)).returned_for is not none) == (replies[0] == 200)
  })
}

test "a sheet is accepted once, even if the server crashes or its disk fails" {
  play(() => {
    Floor { admin, ann, k1, .. } = open_floor(usual_ladder())
    build(ann, february(24), k1, 8)
    (same_call, call) =
      (admin.with_header("idempotency-key", "one"), accepting(admin, "ann", february(24)))
    _ = simulate(() => same_call.post_call(call))
    same_call.send(call)
    build(ann, february(25), k1, 3)
    expect sheet_on(ann, february(24)).stage is :accepted and sheet_on(ann, february(25)).pay == 84
  })
}

// ## Through the page

test "a sheet goes to the supervisor, back to its worker, and is then accepted" with test_tabs {
  play(() => {
    Floor { admin, ann, k1, .. } = open_floor(usual_ladder())
    (office, bench) = (admin.open_tab("/"), ann.open_tab("/"))
    expect office.has_text(css(".empty"), "Nothing is waiting.")
    _ = ann.send(handing_in(ann, february(26), [(k1, 21)], note: "Line 2"))
    expect becomes_true(15s, () => office.is_visible("1 sheet is waiting, for ¥564.00 in all."))
    expect office.is_visible("Line 2")
    office.click("Return ann's sheet for Feb 26")
    office.type("What should they put right?", "I count 12.")
    office.click("Return it")
    expect office.texts(css(".returned li")) == ["ann, Feb 26 I count 12."]

    wait(15s)
    bench.click("Your sheet for Feb 26 was returned. Put it right")
    expect bench.is_visible("Admin returned this sheet: I count 12.")
      and bench.count(css(".alert")) == 1
    bench.type("K1", "12")
    bench.click("Hand in again")
    expect becomes_true(15s, () => office.is_visible("Returned earlier: I count 12."))
    office.click("Accept ann's sheet for Feb 26")
    expect office.is_visible("It pays ¥348.00, and can't be changed afterward.")
    office.click(css("dialog button", text: "Accept"))
    expect becomes_true(15s, () => bench.is_visible("Feb 26: Accepted"))
    expect bench.texts(css(".total")) == ["Total ¥348.00"] and not bench.is_visible("Hand in again")
  })
}

test "the queue puts the oldest first, and explains a break and a correction" with test_tabs {
  play(() => {
    Floor { admin, ann, k1, .. } = open_floor(usual_ladder())
    bo = joined("bo")
    build(bo, january(4), k1, 90)
    build(ann, february(24), k1, 12)
    accept_all(admin)
    build(ann, february(23), k1, 4)
    build(ann, february(25), k1, 1)
    build(bo, february(22), k1, 2)
    tab = admin.open_tab("/review")
    expect tab.texts(css(".pile h2 > :last-child")) == ["bo", "ann"]
    expect tab.texts(css(".total b")) == ["¥48.00", "¥96.00", "¥24.00"]
    expect tab.is_visible("3 sheets are waiting, for ¥168.00 in all.")
    expect tab.texts(css(".waiting-count")) == ["3"]
    expect tab.texts(css(".break")) == ["Back one step after 49 days away"]
    expect tab.texts(css(".correction")) == ["Correction to Feb 24 −¥24.00"]
    expect not tab.is_visible("Accept ann's sheet for Feb 25")

    tab.visit("/models/{k1}")
    expect tab.has_text(css(".alert"), "2 sheets that are waiting")  // but not Ann's late one
    tab.visit("/models/{add_model(admin, "K2")}")
    expect tab.count(css(".alert")) == 0
  })
}

test "new steps go by a worker's count since a break, and not by all that they've built"
    with test_tabs {
  play(() => {
    Floor { ann, sue, k1, .. } = open_floor(round_ladder(), [(january(10), 100), (march(2), 5)])
    as_accepted = [january(10), march(2)].map(date => sheet_on(ann, date))
    expect as_accepted.map(it => it.pay) == [2_200, 125]
    change_model(sue, k1, model => model.ladder = ladder_of([(20, 40), (10, 28)], 20))
    place = ann.send(Server.places.list(none))[0]
    expect place.practice == 15 and place.units_built == 105

    tab = ann.open_tab("/sheet")
    tab.type("K1", "10")
    tab.click("Hand in")
    expect tab.is_visible("Mar 3: Waiting")
    expect tab.texts(css(".receipt :is(.part, .total)"))
      == ["Step 1 5 × ¥40.00 ¥200.00", "Step 2 5 × ¥28.00 ¥140.00", "Estimated total ¥340.00"]
    expect [january(10), march(2)].map(date => sheet_on(ann, date)) == as_accepted
  })
}

test "a sheet that changes while the supervisor is being asked isn't accepted" with test_tabs {
  play(() => {
    Floor { admin, ann, k1, .. } = open_floor(usual_ladder())
    build(ann, february(26), k1, 8)
    tab = admin.open_tab("/review")
    tab.click("Accept ann's sheet for Feb 26")
    build(ann, february(26), k1, 800)
    wait(each(0s, 15s))
    tab.click(css("dialog button", text: "Accept"))
    expect tab.has_text(css("body"), "changed since")
    expect sheet_on(ann, february(26)).stage is :waiting
  })
}

test "someone who has been promoted can put right a sheet that was returned" with test_tabs {
  play(() => {
    Floor { admin, ann, ann_id, k1, .. } = open_floor(usual_ladder())
    build(ann, february(24), k1, 4)
    admin.send(returning(admin, "ann", february(24)))
    admin.send(Server.people.set_role(ann_id, :supervisor))
    tab = ann.open_tab("/")
    tab.click("Put it right")
    tab.type("K1", "3")
    tab.click("Hand in again")
    accept_all(admin)
    expect sheet_on(ann, february(24)).pay == 90
  })
}
