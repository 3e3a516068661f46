import test_tabs { css }
import server/scenarios
import ../share/ladder { round_ladder, usual_ladder }
import ./account { joined, signed_in }
import ./helpers/actions { accept_all, add_model, build }
import ./helpers/dates { february, march }
import ./helpers/floor { Floor, open_floor }
import ./main { play }
import ./people { invited }

with scenarios

test "an order is priced for each assembler, cheapest first" with test_tabs {
  play(() => {
    Floor { admin, ann, k1, .. } = open_floor(usual_ladder(), today: march(1))
    (bo, _, (di, di_id)) = (joined("bo"), joined("cy"), invited("di"))
    _ = add_model(admin, "A0")
    build(ann, february(5), k1, 100)
    build(bo, february(25), k1, 12)
    build(di, february(25), k1, 500)
    accept_all(admin)
    build(bo, february(26), k1, 13)
    admin.send(Server.people.set_disabled(di_id, true))

    tab = admin.open_tab("/orders")
    tab.type("Model", "K1")
    tab.type("Units", "40")
    expect tab.texts(css("tbody tr")) == [
      "ann ¥740.00 – 100 1",     // 40 × 18.50
      "bo ¥767.50 ¥27.50 25 4",  // 5 × 24 + 35 × 18.50
      "cy ¥965.00 ¥225.00 0 –",  // 10 × 30 + 20 × 24 + 10 × 18.50
    ]
    expect tab.is_visible("ann · ¥740.00")
      and tab.is_visible("That's ¥225.00 less than the most expensive.")

    standard = tab.bounding_box(css("tbody tr:last-child .standard")).width
    extra = tab.bounding_box(css("tbody tr:last-child .extra")).width
    expect (extra / standard - 225.0 / 740.0).abs() < 0.01

    // By then Ann will have been away for 30 days.
    tab.type("Start date (today if blank)", "2027-03-07")
    expect tab.texts(css("tbody tr"))[1] == "ann After a break ¥850.00 ¥82.50 100 1"
    expect tab.is_visible("bo · ¥767.50")

    tab.type("Model", "A0")
    expect tab.is_visible("2 others cost the same.")
  })
}

test "an order's units follow its address, through a reload, a link and Back" with test_tabs {
  play(() => {
    tab = open_floor(round_ladder(), [(february(25), 14)]).sue.open_tab("/orders")
    expect tab.value("Units") == "100" and tab.is_visible("ann · ¥2,080.00")
    tab.type("Units", "250")
    expect tab.is_visible("ann · ¥5,080.00")
    tab.reload()
    expect tab.value("Units") == "250" and tab.is_visible("ann · ¥5,080.00")
    tab.click("Orders")
    expect tab.value("Units") == "100" and tab.is_visible("ann · ¥2,080.00")
    tab.back()
    expect tab.value("Units") == "250" and tab.is_visible("ann · ¥5,080.00")
  })
}

test "of two who cost the same, the one who has built more comes first" {
  play(() => {
    Floor { admin, ann, k1, .. } = open_floor(usual_ladder())
    build(ann, february(25), k1, 40)
    build(joined("bo"), february(25), k1, 60)
    expect admin.send(Server.orders.quotes(k1, 10, none)).map(it => it.worker) == ["bo", "ann"]
  })
}

test "an order that can't be priced says why" with test_tabs {
  play(() => {
    admin = signed_in("admin")
    tab = admin.open_tab("/orders")
    expect tab.is_visible("Add a model first.")
    _ = add_model(admin, "K1")
    tab.reload()
    expect tab.has_text(css(".empty"), "There are no assemblers yet.")
    tab.type("Start date (today if blank)", "2027-02-28")
    expect tab.is_visible("That start date has already passed.")
    tab.type("Units", "0")
    expect tab.is_visible("Enter a whole number from 1 to 9,999.")
  })
}

test "an assembler can't compare costs" {
  play(() => {
    Floor { ann, k1, .. } = open_floor(usual_ladder())
    expect ann.send(Server.orders.quotes(k1, 40, none)) fails e and e.kind is :forbidden
  })
}
