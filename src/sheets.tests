import test_tabs { css }
import server/scenarios { kill, move_clock, start, wait }
import ./account { joined, signed_in }
import ./helpers/actions { add_model, build, change_model, handing_in, sheet_on, withdrawing }
import ./helpers/dates { february, march }
import ./main { play }

with scenarios

test "waiting sheets are priced in work-date order, however they were handed in" {
  play(() => {
    (ann, k1) = (joined("ann"), add_model(signed_in("admin"), "K1"))
    build(ann, february(26), k1, 10)
    expect sheet_on(ann, february(26)).pay == 300
    build(ann, february(25), k1, 4)
    expect sheet_on(ann, february(25)).pay == 120 and sheet_on(ann, february(26)).pay == 276
    ann.send(withdrawing(ann, february(25)))
    expect sheet_on(ann, february(26)).pay == 300
  })
}

test "each worker climbs each model's ladder by themselves" {
  play(() => {
    (admin, ann, bo) = (signed_in("admin"), joined("ann"), joined("bo"))
    (k1, k2) = (add_model(admin, "K1"), add_model(admin, "K2"))
    build(bo, february(25), k2, 50)
    build(ann, february(25), k1, 50)
    _ = ann.send(handing_in(ann, february(26), [(k1, 2), (k2, 3)]))
    expect sheet_on(ann, february(26)).pay == 127  // 2 × 18.50 + 3 × 30
  })
}

test "a day can be handed in from midnight in Shenzhen until a year later" {
  play(() => {
    (ann, k1) = (joined("ann"), add_model(signed_in("admin"), "K1"))
    build(ann, Date { year: 2026, month: 3, day: 1 }, k1, 1)
    expect build(ann, Date { year: 2026, month: 2, day: 28 }, k1, 1) fails e
      and e.message == "That day is over a year ago."
    move_clock(6h + 50m)
    expect build(ann, march(2), k1, 1) fails e and e.message == "That day hasn't come yet."
    move_clock(10m)
    build(ann, march(2), k1, 1)
    build(ann, Date { year: 2026, month: 3, day: 1 }, k1, 2)
  })
}

test "a sheet that's blank, repeats a model or names an unknown one is refused" {
  play(() => {
    (ann, k1) = (joined("ann"), add_model(signed_in("admin"), "K1"))
    for built in [List<(Text, Int)>(), [(k1, 0)], [(k1, 1), (k1, 2)], [("k9", 1)]] {
      expect ann.send(handing_in(ann, march(1), built)) fails e and e.kind is :invalid
    }

    expect ann.send(Server.sheets.day(none)).sheet is none
  })
}

test "a retired model can't be added to a sheet, but can be put right on one" {
  play(() => {
    (admin, ann) = (signed_in("admin"), joined("ann"))
    k1 = add_model(admin, "K1")
    build(ann, february(26), k1, 5)
    change_model(admin, k1, model => model.is_retired = true)
    build(ann, february(26), k1, 6)
    expect build(ann, march(1), k1, 1) fails e and e.message.contains("no longer on offer")
  })
}

test "a supervisor can't hand in a sheet" {
  play(() => {
    (admin, ann) = (signed_in("admin"), joined("ann"))
    k1 = add_model(admin, "K1")
    expect admin.send(handing_in(ann, march(1), [(k1, 1)])) fails e and e.kind is :forbidden
  })
}

test "a screen that's out of date can't overwrite or withdraw a newer sheet" {
  play(() => {
    (ann, k1) = (joined("ann"), add_model(signed_in("admin"), "K1"))
    build(ann, march(1), k1, 5)
    (late_save, late_withdrawal) =
      (handing_in(ann, march(1), [(k1, 7)]), withdrawing(ann, march(1)))
    build(ann, march(1), k1, 6)
    expect ann.send(late_save) fails e and e.code == "changed_elsewhere"
    expect ann.send(late_withdrawal) fails e and e.code == "changed_elsewhere"
  })
}

test "a sheet outlasts a crash, and sending it again changes nothing" {
  play(() => {
    (ann, k1) = (joined("ann"), add_model(signed_in("admin"), "K1"))
    (same_call, call) =
      (ann.with_header("idempotency-key", "one"), handing_in(ann, march(1), [(k1, 5)]))
    _ = same_call.send(call)
    kill()
    start([])
    _ = same_call.send(call)
    expect sheet_on(ann, march(1)).units == 5
  })
}

// ## Through the page

test "an assembler sees the day split as they type, and hands it in" with test_tabs {
  play(() => {
    (admin, ann) = (signed_in("admin"), joined("ann"))
    (k1, _, _) = (add_model(admin, "K1"), add_model(admin, "K2"), add_model(admin, "K3"))
    build(ann, february(26), k1, 8)
    tab = ann.open_tab("/")
    tab.type("K1", "25")
    tab.type("K2", "0")
    tab.type("K3", "1")
    expect tab.texts(css(".receipt p")) == [
      "K1 25 units",
      "Step 1 2 × ¥30.00 ¥60.00",
      "Step 2 20 × ¥24.00 ¥480.00",
      "Standard 3 × ¥18.50 ¥55.50",
      "K3 1 unit",
      "Step 1 1 × ¥30.00 ¥30.00",
      "Estimated total ¥625.50",
    ]
    expect tab.is_visible("¥144.50 of it is extra for learning")
      and tab.is_visible("Mar 1: No sheet")

    tab.click("Hand in")
    expect tab.is_visible("Mar 1: Waiting") and sheet_on(ann, march(1)).units == 26
    expect tab.texts(css(".week b")) == ["23", "24", "25", "26", "27", "28", "1"]
    tab.click("Feb 26: Waiting")
    expect tab.value("K1") == "8" and tab.value("K3") == ""
  })
}

test "an assembler's mistakes are explained, and they can withdraw a sheet" with test_tabs {
  play(() => {
    tab = joined("ann").open_tab("/")
    expect tab.has_text(css(".empty"), "There are no models yet")
    _ = add_model(signed_in("admin"), "K1")
    tab.reload()
    tab.click("Hand in")
    expect tab.is_visible("Enter how many you built of at least one model.")
    tab.type("K1", "10000")
    tab.click("Hand in")
    expect tab.is_visible("Enter a whole number from 0 to 9,999.")
    tab.type("K1", "4")
    tab.click("Hand in")
    tab.click("Withdraw")
    tab.click(css("dialog button", text: "Withdraw"))
    expect tab.is_visible("Mar 1: No sheet") and tab.value("K1") == ""

    tab.visit("/sheet?date=2027-03-02")
    expect tab.is_visible("That day hasn't come yet.") and not tab.is_visible("Hand in")
  })
}

test "a sheet for another day is handed in, whatever the network does" with test_tabs {
  play(() => {
    (ann, _) = (joined("ann"), add_model(signed_in("admin"), "K1"))
    tab = ann.open_tab("/sheet")
    tab.type("Work date", "2027-02-10")
    tab.type("K1", "4")
    tab.set_network(each(:lost_request(1), :lost_reply(1), :repeat(5s)))
    tab.click("Hand in")
    wait(45s)
    expect tab.is_visible("Hand in again") and sheet_on(ann, february(10)).units == 4
  })
}

test "counts that are typed before midnight are handed in for that day" with test_tabs {
  play(() => {
    (ann, _) = (joined("ann"), add_model(signed_in("admin"), "K1"))
    move_clock(6h + 58m)
    tab = ann.open_tab("/")
    tab.type("K1", "8")
    wait(5m)
    expect tab.value("K1") == "8" and tab.is_visible("Sheet for Mar 1")
    tab.click("Hand in")
    wait(1s)
    expect sheet_on(ann, march(1)).units == 8 and tab.value("Work date") == "2027-03-02"
  })
}

type Event =
  | midnight
  | new_model
  | new_rates
  | retirement
  | restart
  | reload
  | reload_after_midnight

// Midnight comes in five minutes.
test "whatever happens while a count is typed, it stays beside its model and its day"
    with test_tabs {
  play(() => {
    (admin, ann) = (signed_in("admin"), joined("ann"))
    (k1, _) = (add_model(admin, "K1"), add_model(admin, "K2"))
    move_clock(6h + 55m)
    tab = ann.open_tab("/")
    tab.type("K1", "8")
    match Event.all[each(0..Event.all.size)] {
      :midnight => move_clock(10m)
      :new_model => _ = add_model(admin, "K0")
      :new_rates => change_model(admin, k1, model => model.ladder.standard_rate = 1)
      :retirement => change_model(admin, k1, model => model.is_retired = true)
      :restart => {
        kill()
        start([])
      }
      :reload => tab.reload()
      :reload_after_midnight => {
        move_clock(10m)
        tab.reload()
      }
    }

    wait(1m)
    expect tab.value("K1") == "8" and tab.value("Work date") == "2027-03-01"
  })
}

test "a sheet with nothing left to hand in moves on to the new day" with test_tabs {
  play(() => {
    (ann, _) = (joined("ann"), add_model(signed_in("admin"), "K1"))
    tab = ann.open_tab("/")
    if each(false, true) {
      tab.type("K1", "8")
      tab.click("Hand in")
    }

    move_clock(8h)
    wait(1m)
    expect tab.value("Work date") == "2027-03-02" and tab.value("K1") == ""
  })
}

test "an assembler can work in Chinese, refusals included" with test_tabs {
  play(() => {
    (ann, _) = (joined("ann"), add_model(signed_in("admin"), "K1"))
    tab = ann.open_tab("/account")
    tab.click("中文")
    tab.click("计件单")
    tab.click("提交")
    expect tab.is_visible("请至少填写一个机型的台数。")
    tab.type("K1", "11")
    expect tab.texts(css(".part")) == ["第 1 档 10 × ¥30.00 ¥300.00", "第 2 档 1 × ¥24.00 ¥24.00"]
    tab.visit("/sheet?date=2027-03-02")
    expect tab.is_visible("这一天还没到。")
  })
}
