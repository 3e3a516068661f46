import calls { Edit }
import test_tabs { css }
import server/scenarios { move_clock }
import ../share/ladder { round_ladder, usual_ladder }
import ./account { joined, signed_in }
import ./earnings { work_through_february }
import ./helpers/actions { accept_all, accepting, build, file_from }
import ./helpers/dates { february, january, march }
import ./helpers/floor { Floor, open_floor }
import ./main { play }
import ./people { invited }
import ./orders
import ./places
import ./sheets

with scenarios

test "the payroll has each assembler, and someone who has left while they're owed" with test_tabs {
  play(() => {
    Floor { admin, ann, k1, .. } = open_floor(usual_ladder())
    ((bo, bo_id), _) = (invited("bo"), joined("cy"))
    work_through_february(admin, ann, k1)
    build(bo, february(10), k1, 11)
    admin.send(Server.people.set_disabled(bo_id, true))
    admin.send(accepting(admin, "bo", february(10)))

    tab = admin.open_tab("/payroll")
    expect tab.texts(css("tbody tr")) == ["ann 1 1 – – ¥18.50 – ¥18.50", "cy 0 0 – – ¥0.00 – ¥0.00"]
    tab.click("Previous month")
    expect tab.texts(css(".stats dd"))
      == ["¥1,058.00", "¥1,058.00", "¥299.50", "¥0.00", "¥37.00", "41"]
    expect tab.texts(css("tbody tr")) == [
      "ann 2 30 ¥37.00 ¥179.00 ¥734.00 – ¥734.00",
      "bo 1 11 – ¥120.50 ¥324.00 – ¥324.00",
      "cy 0 0 – – ¥0.00 – ¥0.00",
    ]

    tab.click("Download CSV")
    expect tab.downloads()[0].name == "payroll-2027-02.csv"
    expect tab.downloads()[0].body.starts_with("\u{feff}")
    expect file_from(tab) == [
      "Assembler,Email,Days,Units,Extra for learning,Accepted pay,Brought forward,To pay",
      "ann,ann@example.com,2,30,179.00,734.00,0.00,734.00",
      "bo,bo@example.com,1,11,120.50,324.00,0.00,324.00",
      "cy,cy@example.com,0,0,0.00,0.00,0.00,0.00",
    ]

    tab.click("bo")
    expect tab.texts(css(".stats dd")) == ["¥324.00", "¥324.00", "¥120.50", "¥0.00", "¥0.00", "11"]
    expect tab.is_visible("19 more at this rate, and then ¥18.50.")
  })
}

test "the file keeps each worker's pay beside their address, whatever they're called"
    with test_tabs {
  play(() => {
    Floor { admin, ann, ann_id, k1, .. } = open_floor(round_ladder())
    (bo, bo_id) = invited("bo")
    build(ann, february(10), k1, 40)
    build(bo, february(10), k1, 2)
    accept_all(admin)
    for (id, was, now) in [(ann_id, "ann", "x"), (bo_id, "bo", "ann"), (ann_id, "x", "bo")] {
      _ = admin.send(Server.people.rename(id, Edit.of(was, now)))
    }

    tab = admin.open_tab("/payroll?month=2027-02")
    tab.click("Download CSV")
    expect file_from(tab)[1..] == [
      "bo,ann@example.com,1,40,200.00,1000.00,0.00,1000.00",
      "ann,bo@example.com,1,2,20.00,60.00,0.00,60.00",
    ]
  })
}

test "the payroll's file, a payslip and a worker's day are in Chinese too" with test_tabs {
  play(() => {
    Floor { sue, ann_id, .. } = open_floor(round_ladder(), [(february(10), 14)])
    tab = sue.open_tab("/payroll?month=2027-02&lang=zh")
    tab.click("下载 CSV")
    expect file_from(tab) == [
      "装配员,邮箱,天数,台数,学习补贴,已通过的工资,上月结转,应发工资",
      "ann,ann@example.com,1,14,120.00,400.00,0.00,400.00",
    ]
    tab.visit("/payroll/{ann_id}/2027-02-10")
    tab.click("当月工资单")
    expect tab.is_visible("当前档位") and tab.texts(css(".to-pay")) == ["应发工资 ¥400.00"]
  })
}

test "a negative month pays nothing, takes nothing from others, and is brought forward"
    with test_tabs {
  play(() => {
    Floor { admin, ann, k1, .. } = open_floor(round_ladder())
    (bo, bo_id) = invited("bo")
    build(bo, Date { year: 2026, month: 12, day: 20 }, k1, 40)
    build(bo, february(1), k1, 20)  // 20 × 25, after a break
    build(ann, january(9), k1, 2)
    accept_all(admin)
    build(bo, january(10), k1, 1)  // 20, less the 20 × 5 for a break that never happened
    accept_all(admin)
    admin.send(Server.people.set_disabled(bo_id, true))

    tab = admin.open_tab("/payroll?month=2027-01")
    note = "¥80.00 will be taken from later pay."
    expect tab.texts(css(".stats dd"))[..5] == ["¥60.00", note, "−¥20.00", "−¥80.00", "¥0.00"]
    expect tab.texts(css("tbody tr"))
      == ["ann 1 2 – ¥20.00 ¥60.00 – ¥60.00", "bo 1 1 – −¥100.00 −¥80.00 – ¥0.00 {note}"]
    tab.click("Next month")
    expect tab.texts(css(".stats dd"))[..4] == ["¥420.00", "¥500.00", "¥100.00", "−¥80.00"]
    tab.click("Next month")
    expect tab.texts(css("tbody tr")) == ["ann 0 0 – – ¥0.00 – ¥0.00"]
  })
}

test "every figure goes by the day in Shenzhen, when it's still last month in UTC" {
  play(() => {
    k1 = open_floor(usual_ladder(), today: march(2)).k1
    build(signed_in("ann"), march(2), k1, 100)
    move_clock(24h * 29 + 7h)  // to just after midnight on 1 April
    (admin, ann) = (signed_in("admin"), signed_in("ann"))
    expect admin.send(Server.payroll.for_month(none)).month.month == 4
    expect ann.send(Server.earnings.statement(none, none)).month.month == 4
    expect ann.send(Server.sheets.day(none)).date.month == 4
    expect ann.send(Server.places.list(none))[0].days_away == 30
    expect admin.send(Server.orders.quotes(k1, 1, none))[0].price.days_away == 30
    expect admin.send(Server.orders.quotes(k1, 1, march(31))) fails e and e.kind is :invalid
  })
}

test "an assembler who opens the payroll, or a workmate's page, is refused" with test_tabs {
  play(() => {
    (ann, (_, bo_id)) = (joined("ann"), invited("bo"))
    expect ann.send(Server.payroll.for_month(none)) fails e and e.kind is :forbidden
    expect ann.open_tab("/payroll/{bo_id}")
      .is_visible("You can only see your own ladders and earnings.")
  })
}
