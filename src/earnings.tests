import test_tabs { css }
import server/scenarios { TestClient }
import ../share/ladder { usual_ladder }
import ./helpers/actions { accept_all, build, returning }
import ./helpers/dates { february, january, march }
import ./helpers/floor { Floor, open_floor }
import ./main { play }
import ./people { invited }

with scenarios

// Ann has accepted work on each side of February's edges, and a returned and a waiting sheet.
pub fn work_through_february(admin: TestClient, ann: TestClient, k1: Str) {
  build(ann, january(31), k1, 4)   // 4 × 30
  build(ann, february(1), k1, 10)  // 6 × 30 + 4 × 24
  build(ann, february(2), k1, 20)  // 16 × 24 + 4 × 18.50
  build(ann, march(1), k1, 1)
  accept_all(admin)
  build(ann, february(27), k1, 99)
  admin.send(returning(admin, "ann", february(27)))
  build(ann, february(28), k1, 2)  // 2 × 18.50
}

test "a month adds up its accepted sheets, and keeps waiting ones apart" with test_tabs {
  play(() => {
    Floor { admin, ann, k1, .. } = open_floor(usual_ladder())
    work_through_february(admin, ann, k1)
    tab = ann.open_tab("/earnings")
    expect tab.texts(css(".stats dd")) == ["¥18.50", "¥18.50", "¥0.00", "¥0.00", "¥0.00", "1"]
      and tab.is_disabled("Next month")

    tab.click("Previous month")
    expect tab.texts(css(".stats dd")) == ["¥734.00", "¥734.00", "¥179.00", "¥0.00", "¥37.00", "30"]
    expect tab.texts(css("tbody tr:has(button)")) == [
      "Sun · Feb 28, 2027 2 × K1 Waiting – ¥37.00",
      "Sat · Feb 27, 2027 99 × K1 Returned – –",
      "Tue · Feb 2, 2027 20 × K1 Accepted ¥88.00 ¥458.00",
      "Mon · Feb 1, 2027 10 × K1 Accepted ¥91.00 ¥276.00",
    ]
    tab.click("Mon · Feb 1, 2027")
    expect tab.texts(css("dialog .part"))
      == ["Step 1 6 × ¥30.00 ¥180.00", "Step 2 4 × ¥24.00 ¥96.00"]

    tab.visit("/earnings?month=2026-12")
    expect tab.is_visible("There are no sheets for this month.")
  })
}

test "each day's column is as tall as its pay, with its extra on top" with test_tabs {
  play(() => {
    Floor { admin, ann, k1, .. } = open_floor(usual_ladder())
    work_through_february(admin, ann, k1)
    tab = ann.open_tab("/earnings?month=2027-02")
    expect tab.count(css(".day")) == 28 and tab.texts(css(".day.waiting")) == ["28"]

    full_height = tab.bounding_box(css(".day:nth-child(2) .pay-bar")).height
    for (day, part, amount) in [
      (1, "standard", 185.0), (1, "extra", 91.0), (2, "standard", 370.0), (28, "standard", 37.0),
    ] {
      height = tab.bounding_box(css(".day:nth-child({day}) .{part}")).height
      expect (height - full_height * amount / 458.0).abs() < 1.0
    }
  })
}

test "an assembler is refused anyone else's earnings, whether or not they exist" {
  play(() => {
    Floor { admin, ann, .. } = open_floor(usual_ladder())
    (_, bo_id) = invited("bo")
    for id in [copy bo_id, "nobody"] {
      expect ann.send(Server.earnings.statement(id, none)) fails e
        and e.message == "You can only see your own ladders and earnings."
    }

    expect admin.send(Server.earnings.statement(bo_id, none)).worker == "bo"
  })
}
