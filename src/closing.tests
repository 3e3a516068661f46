// Closing a month, and what becomes of the sheets that miss it.
import calls { Seen }
import tasks
import test_tabs { css }
import time { Date, YearMonth }
import server/scenarios { TestClient, kill, move_clock, start, wait }
import ../share/ladder { Yuan, round_ladder }
import ./account { joined, signed_in }
import ./helpers/actions {
  accept_all, accepting, amend, build, closing, file_from, payroll_for, returning, withdrawing,
}
import ./helpers/dates { february, in_2027, january, march }
import ./helpers/floor { Floor, open_floor }
import ./main { play }
import ./payroll
import ./people { invited }
import ./earnings

with scenarios

const december = YearMonth { year: 2026, month: 12 }

fn close(month: YearMonth) {
  admin = signed_in("admin")
  admin.send(closing(admin, month))
}

// A payslip's days, units, accepted pay, amount brought forward and amount to pay.
fn payslip(worker: Str, month: YearMonth) -> (Int, Int, Yuan, Yuan, Yuan) {
  slip = payroll_for(month).payslips.first_where(it => it.worker == worker)
    else panic("they have no payslip")
  (
    slip.totals.days,
    slip.totals.units,
    slip.totals.pay,
    slip.balance.brought_forward,
    slip.balance.to_pay,
  )
}

// Ann's 14 units on 10 February have been accepted at ¥400.
fn with_february_accepted() -> Floor { open_floor(round_ladder(), [(february(10), 14)]) }

// From 3 March, that's 2 April.
fn pass_30_days() { move_clock(24h * 30) }

test "a supervisor closes a month that has ended, once" {
  play(() => {
    Floor { admin, sue, ann, .. } = with_february_accepted()
    expect ann.send(closing(admin, in_2027(2))) fails e and e.kind is :forbidden
    for month in [in_2027(3), YearMonth { year: 9999, month: 12 }] {
      expect close(month) fails e and e.message == "That month hasn't ended yet."
    }

    expect payroll_for(in_2027(2)).closed is none
    sue.send(closing(sue, in_2027(2)))
    closed = payroll_for(in_2027(2)).closed else panic("it's open")
    expect closed.by == "sue" and time.date(closed.at) == march(3)

    move_clock(1h)
    for month in [in_2027(2), in_2027(1)] {
      expect close(month) fails e and e.message == "That month has already been closed."
      expect payroll_for(month).closed == closed
    }

    expect ann.send(Server.earnings.statement(none, in_2027(2))).is_closed
    expect not ann.send(Server.earnings.statement(none, in_2027(3))).is_closed
  })
}

test "a month ends at midnight in Shenzhen" {
  play(() => {
    move_clock(24h * 30 + 6h + 50m)
    expect close(in_2027(3)) fails e and e.message == "That month hasn't ended yet."
    move_clock(10m)
    close(in_2027(3))
  })
}

test "a late sheet is paid in the first open month, and stays there" {
  play(() => {
    Floor { admin, ann, k1, .. } = with_february_accepted()
    close(in_2027(2))
    as_closed = payroll_for(in_2027(2))
    build(ann, february(12), k1, 6)
    expect payroll_for(in_2027(3)).totals.waiting == 150 and payroll_for(in_2027(2)) == as_closed

    accept_all(admin)
    expect payslip("ann", in_2027(2)) == (1, 14, 400, 0, 400)
    expect payslip("ann", in_2027(3)) == (1, 6, 150, 0, 150)
    statement = ann.send(Server.earnings.statement(none, in_2027(3)))
    expect statement.work.map(it => it.date) == [february(12)] and statement.totals.extra == 30

    pass_30_days()
    close(in_2027(3))
    kill()
    start([])
    expect payslip("ann", in_2027(2)) == (1, 14, 400, 0, 400)
    expect payslip("ann", in_2027(3)) == (1, 6, 150, 0, 150)
    expect payslip("ann", in_2027(4)) == (0, 0, 0, 0, 0)
    expect payroll_for(in_2027(2)).closed == as_closed.closed
  })
}

test "waiting and returned sheets move on with each closing, until they're accepted" {
  play(() => {
    Floor { admin, ann, k1, .. } = open_floor(round_ladder())
    for day in 10..=12 { build(ann, february(day), k1, 1) }
    admin.send(returning(admin, "ann", february(11)))
    for (closed, open) in [(2, 3), (3, 4)] {
      expect payroll_for(in_2027(closed)).moved_by_closing.sheets == 2
      close(in_2027(closed))
      expect signed_in("ann").send(Server.earnings.statement(none, in_2027(closed))).work == []
      expect signed_in("ann").send(Server.earnings.statement(none, in_2027(open))).work.size == 3
      pass_30_days()
    }

    // It's now May, and April is still open.
    build(signed_in("ann"), february(11), k1, 2)
    signed_in("ann").send(withdrawing(signed_in("ann"), february(12)))
    accept_all(signed_in("admin"))
    expect payslip("ann", in_2027(4)) == (2, 3, 90, 0, 90)
    pass_30_days()
    expect close(in_2027(5)) fails e and e.message.starts_with("Close 2027-04 first")
  })
}

// Bo's January and February are closed, and Cy's December is handed in after that. Returns the
// admin, Bo, his id and K1's.
fn close_two_months() -> (TestClient, TestClient, Text, Text) {
  Floor { admin, k1, .. } = open_floor(round_ladder())
  (bo, bo_id) = invited("bo")
  build(bo, january(4), k1, 40)
  build(bo, february(10), k1, 30)
  accept_all(admin)
  expect close(in_2027(2)) fails e
    and e.message == "Close 2027-01 first, since it pays accepted sheets."
  expect payroll_for(december).closed is none

  close(in_2027(1))
  move_clock(1m)
  close(in_2027(2))
  build(joined("cy"), Date { year: 2026, month: 12, day: 15 }, k1, 2)
  accept_all(admin)
  (admin, bo, bo_id, k1)
}

test "months that pay anything close in order, and the others close along with them" {
  play(() => {
    _ = close_two_months()
    expect payroll_for(december).closed == payroll_for(in_2027(1)).closed
    expect payroll_for(december).closed != payroll_for(in_2027(2)).closed
    expect payroll_for(december).closed is not none and payroll_for(december).totals.pay == 0
    expect payslip("cy", in_2027(3)) == (1, 2, 60, 0, 60)
  })
}

test "a late sheet's corrections leave closed months alone, and are brought forward" {
  play(() => {
    (admin, bo, bo_id, k1) = close_two_months()
    build(bo, january(20), k1, 1)
    accept_all(admin)
    expect payslip("bo", in_2027(1)) == (1, 40, 1_000, 0, 1_000)
    expect payslip("bo", in_2027(2)) == (1, 30, 700, 0, 700)
    expect payslip("bo", in_2027(3)) == (1, 1, -80, 0, 0)
    expect payroll_for(in_2027(3)).balance.to_pay == 60

    pass_30_days()
    signed_in("admin").send(Server.people.set_disabled(bo_id, true))
    expect payslip("bo", in_2027(4)) == (0, 0, 0, -80, 0)
    signed_in("admin").send(Server.people.set_disabled(bo_id, false))
    build(signed_in("bo"), in_2027(4).first_day(), k1, 10)
    accept_all(signed_in("admin"))
    expect payslip("bo", in_2027(4)) == (1, 10, 250, -80, 170)
  })
}

test "a month isn't closed on accepted figures that have changed" {
  play(() => {
    Floor { admin, sue, ann, k1, .. } = with_february_accepted()
    build(ann, february(12), k1, 6)
    seen = payroll_for(in_2027(2))
    expect seen.totals.pay == 400 and seen.moved_by_closing.sheets == 1
    accept_all(admin)
    expect sue.send(Server.payroll.close(Seen.of(seen.accepted))) fails e
      and e.code == "changed_elsewhere"
    expect payroll_for(in_2027(2)).closed is none
    close(in_2027(2))
    expect payslip("ann", in_2027(2)) == (2, 20, 550, 0, 550)
  })
}

test "a month isn't closed on an amount brought forward that has changed" {
  play(() => {
    Floor { admin, ann, k1, .. } = open_floor(round_ladder())
    build(ann, Date { year: 2026, month: 12, day: 20 }, k1, 40)
    build(ann, february(1), k1, 20)
    accept_all(admin)
    stale = closing(admin, in_2027(2))
    build(ann, january(10), k1, 1)
    accept_all(admin)
    for month in [december, in_2027(1)] { close(month) }
    expect admin.send(stale) fails e and e.code == "changed_elsewhere"
    expect payslip("ann", in_2027(2)) == (1, 20, 500, -80, 420)
  })
}

test "a new sheet, a new name or a new assembler doesn't hold up a closing" {
  play(() => {
    Floor { admin, ann, k1, .. } = with_february_accepted()
    call = closing(admin, in_2027(2))
    build(ann, february(12), k1, 6)
    build(joined("bo"), february(12), k1, 6)
    ann_id = payroll_for(in_2027(2)).payslips[0].worker_id
    _ = admin.send(Server.people.rename(ann_id, calls.Edit.of("ann", "Annie")))
    admin.send(call)
  })
}

test "a sheet that's accepted as two supervisors close its month is paid once" {
  play(() => {
    Floor { admin, sue, ann, k1, .. } = with_february_accepted()
    build(ann, february(12), k1, 6)
    racers = [
      (admin, accepting(admin, "ann", february(12))),
      (admin, closing(admin, in_2027(2))),
      (sue, closing(sue, in_2027(2))),
    ]

    worked = simulate(
      only: [],
      () => tasks.map_index(racers.size, i => racers[i].0.post_call(racers[i].1).status() == 200),
    )
    expect worked[0] and not (worked[1] and worked[2])
    is_closed = worked[1] or worked[2]
    expect (payroll_for(in_2027(2)).closed is not none) == is_closed
    expect [2, 3].map(month => payroll_for(in_2027(month)).balance.to_pay)
      == if is_closed { [400, 150] } else { [550, 0] }
  })
}

test "a month is closed once, even if the server crashes or its disk fails" {
  play(() => {
    Floor { admin, ann, k1, .. } = with_february_accepted()
    build(ann, february(12), k1, 6)
    (same_call, call) = (admin.with_header("idempotency-key", "one"), closing(admin, in_2027(2)))
    _ = simulate(() => same_call.post_call(call))
    same_call.send(call)
    expect payroll_for(in_2027(2)).closed?.by == "Admin"
    expect payroll_for(in_2027(3)).totals.waiting == 150
  })
}

// ## Through the page

test "a supervisor is asked first, and the payroll then says who closed it" with test_tabs {
  play(() => {
    Floor { admin, sue, ann, k1, .. } = with_february_accepted()
    build(ann, february(12), k1, 6)
    tab = sue.open_tab("/payroll")
    expect not tab.is_visible("Close this month")
    tab.click("Previous month")
    tab.click("Close this month")
    expect tab.has_text(css("dialog"), "Close February 2027?")
      and tab.has_text(css("dialog"), "1 sheet is still waiting")
      and tab.has_text(css("dialog"), "This month has ¥400.00 to pay.")
    tab.click("Cancel")
    expect payroll_for(in_2027(2)).closed is none

    tab.click("Close this month")
    tab.click(css("dialog button", text: "Close this month"))
    expect tab.texts(css(".closed")) == ["Closed by sue, Mar 3, 2027, 5:00 PM."]
    expect not tab.is_visible("Close this month")
    expect tab.texts(css("tbody tr")) == ["ann 1 14 – ¥120.00 ¥400.00 – ¥400.00"]

    accept_all(admin)
    build(ann, march(1), k1, 2)
    bench = ann.open_tab("/earnings")
    expect bench.texts(css("tbody tr:has(button)")) == [
      "Mon · Mar 1, 2027 2 × K1 Waiting ¥10.00 ¥50.00",
      "Fri · Feb 12, 2027 Late 6 × K1 Accepted ¥30.00 ¥150.00",
    ]
    expect bench.count(css(".closed")) == 0 and bench.has_text(css("figure"), "Best day ¥50.00.")
    bench.click("Previous month")
    expect bench.has_text(css(".closed"), "This month is closed.")
    expect bench.texts(css("tbody tr:has(button)"))
      == ["Wed · Feb 10, 2027 14 × K1 Accepted ¥120.00 ¥400.00"]
  })
}

test "a returned sheet isn't counted in the question, but moves on with the waiting one"
    with test_tabs {
  play(() => {
    Floor { ann, sue, k1, .. } = with_february_accepted()
    for day in [11, 12] { build(ann, february(day), k1, 6) }
    sue.send(returning(sue, "ann", february(11)))
    tab = sue.open_tab("/payroll?month=2027-02")
    tab.click("Close this month")
    expect tab.has_text(
      css("dialog"),
      "1 sheet is still waiting, and will move to the next month. This month has ¥400.00 to pay.",
    )

    tab.click(css("dialog button", text: "Close this month"))
    expect ann.open_tab("/earnings").texts(css("tbody tr:has(button)")) == [
      "Fri · Feb 12, 2027 Late 6 × K1 Waiting ¥30.00 ¥150.00",
      "Thu · Feb 11, 2027 Late 6 × K1 Returned – –",
    ]
  })
}

test "the question counts what's waiting in earlier months, and amendments apart" with test_tabs {
  play(() => {
    Floor { admin, sue, ann, k1, .. } = open_floor(round_ladder())
    (bo, bo_id) = invited("bo")
    build(bo, february(10), k1, 120)
    accept_all(admin)
    build(joined("cy"), march(2), k1, 4)
    tab = sue.open_tab("/payroll?month=2027-02")
    tab.click("Close this month")
    without_them = tab.texts(css("dialog"))[0]

    for day in [20, 21] { build(ann, january(day), k1, 14) }
    amend(bo, bo_id, february(10), k1, 12)
    tab.reload()
    tab.click("Close this month")
    expect tab.has_text(
      css("dialog"),
      "2 sheets and 1 amendment are still waiting, and will move to the next month. "
        + "This month has ¥2,600.00 to pay.",
    )
    expect without_them.contains("Nothing is waiting in this month or an earlier one.")

    tab.click(css("dialog button", text: "Close this month"))
    expect [1, 2].all(month => payroll_for(in_2027(month)).closed is not none)
    expect payroll_for(in_2027(3)).totals.waiting == -1_380
  })
}

test "a sheet that's accepted while the supervisor is being asked keeps the month open"
    with test_tabs {
  play(() => {
    Floor { admin, sue, ann, k1, .. } = with_february_accepted()
    build(ann, february(12), k1, 6)
    tab = sue.open_tab("/payroll?month=2027-02")
    tab.click("Close this month")
    accept_all(admin)
    wait(each(0s, 15s))
    tab.click(css("dialog button", text: "Close this month"))
    expect tab.has_text(css("body"), "changed since") and payroll_for(in_2027(2)).closed is none

    tab.click("Close this month")
    expect tab.has_text(
      css("dialog"),
      "Nothing is waiting in this month or an earlier one. This month has ¥550.00 to pay.",
    )
    tab.click(css("dialog button", text: "Close this month"))
    expect payroll_for(in_2027(2)).closed is not none
  })
}

test "the page names the month to close first, in the reader's language" with test_tabs {
  play(() => {
    Floor { admin, ann, k1, .. } = with_february_accepted()
    build(ann, january(4), k1, 1)
    accept_all(admin)
    (language, button, refusal) = each(
      ("en", "Close this month", "Close January 2027 first, since it pays accepted sheets."),
      ("zh", "本月结账", "2027年1月有已通过的计件单，请先为该月结账。"),
    )

    tab = admin.open_tab("/payroll?month=2027-02&lang={language}")
    tab.click(button)
    tab.click(css("dialog button", text: button))
    expect tab.has_text(css("body"), refusal)
  })
}

test "the payroll, its file and the worker's earnings show what's brought forward" with test_tabs {
  play(() => {
    (admin, bo, _, k1) = close_two_months()
    build(bo, january(20), k1, 1)
    accept_all(admin)
    pass_30_days()
    build(signed_in("bo"), in_2027(4).first_day(), k1, 10)
    accept_all(signed_in("admin"))

    (office, bench) =
      (signed_in("admin").open_tab("/payroll"), signed_in("bo").open_tab("/earnings"))
    for tab in [copy office, bench] {
      expect tab.texts(css(".stats div"))[..4] == [
        "To pay ¥170.00",
        "Accepted pay ¥250.00",
        "Of that, for learning ¥50.00",
        "Brought forward −¥80.00",
      ]
    }

    expect office.texts(css("tbody tr"))[1] == "bo 1 10 – ¥50.00 ¥250.00 −¥80.00 ¥170.00"
    office.click("Download CSV")
    expect file_from(office)[2] == "bo,bo@example.com,1,10,50.00,250.00,-80.00,170.00"
  })
}
