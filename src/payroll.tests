import test_tabs { css }
import server/scenarios { move_clock }
import ./account { joined, signed_in }
import ./earnings { work_through_february }
import ./main { play }
import ./people { invited }
import ./review { accepting, small_factory }
import ./sheets { build, february }
import ./state { march }
import ./orders
import ./places

with scenarios

test "the payroll has each assembler, and someone who has left while they're owed" with test_tabs {
  play(() => {
    (admin, ann, k1) = small_factory()
    ((bo, bo_id), _) = (invited("bo"), joined("cy"))
    work_through_february(admin, ann, k1)
    build(bo, february(10), k1, 11)
    admin.send(Server.people.set_disabled(bo_id, true))
    admin.send(accepting(admin, "bo", february(10)))

    tab = admin.open_tab("/payroll")
    expect tab.texts(css("tbody tr")) == ["ann 1 1 – – ¥18.50", "cy 0 0 – – ¥0.00"]
    tab.click("Previous month")
    expect tab.texts(css(".stats dd")) == ["¥1,058.00", "¥299.50", "¥37.00", "41"]
    expect tab.texts(css("tbody tr"))
      == ["ann 2 30 ¥37.00 ¥179.00 ¥734.00", "bo 1 11 – ¥120.50 ¥324.00", "cy 0 0 – – ¥0.00"]

    tab.click("Download CSV")
    expect tab.downloads()[0].name == "payroll-2027-02.csv"
    expect tab.downloads()[0].body.starts_with("\u{feff}")
    expect tab.downloads()[0].text().lines() == [
      "Assembler,Days,Units,Extra for learning,Accepted pay",
      "ann,2,30,179.00,734.00",
      "bo,1,11,120.50,324.00",
      "cy,0,0,0.00,0.00",
    ]

    tab.click("bo")
    expect tab.texts(css(".stats dd")) == ["¥324.00", "¥120.50", "¥0.00", "11"]
    expect tab.is_visible("19 more at this rate, and then ¥18.50.")
  })
}

test "every figure goes by the day in Shenzhen, when it's still last month in UTC" {
  play(() => {
    (_, _, k1) = small_factory()
    move_clock(24h)
    build(signed_in("ann"), march(2), k1, 100)
    move_clock(24h * 29 + 7h)  // to just after midnight on 1 April
    (admin, ann) = (signed_in("admin"), signed_in("ann"))
    expect admin.send(Server.payroll.for_month(none)).month.month == 4
    expect ann.send(Server.earnings.statement(none, none)).month.month == 4
    expect ann.send(Server.sheets.day(none)).date.month == 4
    expect ann.send(Server.places.list(none))[0].days_away == 30
    expect admin.send(Server.orders.quotes(k1, 1, none))[0].price.days_away == 30
    expect admin.send(Server.orders.quotes(k1, 1, march(31))) fails e and e.kind is :invalid
  })
}

test "an assembler who opens the payroll, or a workmate's page, is refused" with test_tabs {
  play(() => {
    (ann, (_, bo_id)) = (joined("ann"), invited("bo"))
    expect ann.send(Server.payroll.for_month(none)) fails e and e.kind is :forbidden
    expect ann.open_tab("/payroll/{bo_id}")
      .is_visible("You can only see your own ladders and earnings.")
  })
}
