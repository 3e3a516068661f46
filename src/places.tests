import test_tabs { css }
import server/scenarios
import ../share/ladder { usual_ladder }
import ./helpers/actions { accept_all, add_model, build, change_model, returning }
import ./helpers/dates { february, january, march }
import ./helpers/floor { Floor, open_floor }
import ./main { play }
import ./people { invited }

with scenarios

test "an assembler sees their next rate on each model, and what a break does to it" with test_tabs {
  play(() => {
    Floor { admin, ann, k1, .. } = open_floor(usual_ladder(), today: march(1))
    (k2, k3, _) = (add_model(admin, "K2"), add_model(admin, "K3"), add_model(admin, "K0"))
    change_model(admin, add_model(admin, "Old"), model => model.is_retired = true)
    build(ann, january(30), k1, 90)
    build(ann, february(22), k2, 30)
    build(ann, february(23), k3, 12)
    accept_all(admin)
    build(ann, february(24), k3, 3)
    build(ann, february(25), k3, 50)
    admin.send(returning(admin, "ann", february(25)))

    tab = ann.open_tab("/ladders")
    expect tab.texts(css(".place h2")) == ["K3", "K2", "K1", "K0"]
    expect tab.texts(css(".next b")) == ["¥24.00", "¥18.50", "¥24.00", "¥30.00"]
    expect tab.texts(css(".record")) == [
      "15 built, most recently on Feb 24, 2027",
      "30 built, most recently on Feb 22, 2027",
      "90 built, most recently on Jan 30, 2027",
      "Not built yet",
    ]
    expect tab.texts(css(".outlook")) == [
      "15 more at this rate, and then ¥18.50.",
      "This is the standard rate.",
      "20 more at this rate, and then ¥18.50.",
      "10 more at this rate, and then ¥24.00.",
    ]
    expect tab.texts(css(".break")) == [
      "Moves back a step if not built again before Mar 26, 2027.",
      "Moves back a step if not built again before Mar 24, 2027.",
      "Back one step after 30 days away",
    ]
    expect tab.texts(css("[aria-current=step] .range")) == ["11–30", "31+", "11–30", "1–10"]

    // Five of that step's twenty units are done.
    bar = tab.bounding_box(css(".place:first-child [aria-current=step] .bar"))
    done = tab.bounding_box(css(".place:first-child [aria-current=step] .done"))
    expect (done.width - bar.width / 4.0).abs() < 1.0
  })
}

test "a break that's over a year off says which year it begins in" with test_tabs {
  play(() => {
    Floor { admin, ann, k1, .. } = open_floor(usual_ladder())
    change_model(admin, k1, model => model.ladder.break_days = 400)
    build(ann, february(28), k1, 50)
    expect ann.open_tab("/ladders").texts(css(".break"))
      == ["Moves back a step if not built again before Apr 3, 2028."]
  })
}

test "only a supervisor sees someone else's ladders" {
  play(() => {
    Floor { admin, ann, k1, .. } = open_floor(usual_ladder())
    (bo, bo_id) = invited("bo")
    build(bo, february(24), k1, 7)
    expect ann.send(Server.places.list(bo_id)) fails e and e.kind is :forbidden
    expect ann.send(Server.places.list(none))[0].practice == 0
    expect admin.send(Server.places.list(bo_id))[0].practice == 7
  })
}
