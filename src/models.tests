import test_tabs { css }
import server/scenarios { anonymous }
import ../share/ladder { ladder_of, usual_ladder }
import ./account { signed_in }
import ./helpers/actions { add_model, change_model }
import ./main { play }
import ./people { invited }

with scenarios

test "two models can't share a name, however it's spaced or capitalized" {
  play(() => {
    admin = signed_in("admin")
    _ = add_model(admin, "Falcon 10W")
    expect add_model(admin, " falcon 10w") fails e and e.message == "Another model has that name."
    expect add_model(admin, each("Falcon  10W", "Ｆａｌｃｏｎ １０Ｗ")) fails e
      and e.message == "Another model has that name."
    k1 = add_model(admin, "K1")
    expect change_model(admin, k1, model => model.name = "FALCON 10W") fails e
      and e.kind is :invalid
    change_model(admin, k1, model => model.name = "k1")
  })
}

test "a model that an earlier release gave a twin may keep its name" {
  var db = State {}
  for name in ["K1", "K 1"] {
    db.models.put(name, state.Model { name, ladder: usual_ladder() })
  }

  check_name_is_free(db, "K1", "K1")
  expect check_name_is_free(db, "K1", "k1") fails e and e.kind is :invalid
}

test "only a supervisor adds a model" {
  play(() => {
    expect add_model(invited("ann").0, "K1") fails e and e.kind is :forbidden
    expect add_model(anonymous(), "K1") fails e and e.kind is :signed_out
    _ = add_model(invited("sue", :supervisor).0, "K1")
  })
}

test "the models are listed by name" with test_tabs {
  play(() => {
    admin = signed_in("admin")
    tab = admin.open_tab("/models")
    expect tab.has_text(css(".empty"), "There are no models yet")
    for name in ["K2", "K1"] { _ = add_model(admin, name) }
    tab.reload()
    expect tab.texts(css(".card h2")) == ["K1", "K2"]
  })
}

test "a supervisor types a ladder, is told if it doesn't step down, and sees it drawn"
    with test_tabs {
  play(() => {
    tab = signed_in("admin").open_tab("/models")
    tab.click("New model")
    tab.type("Name", "K1")
    tab.type("Units on step 1", "10")
    tab.type("Rate on step 1 (¥)", "40")
    tab.click("Add a step")
    tab.type("Units on step 2", "25")
    tab.type("Rate on step 2 (¥)", "45")
    tab.type("Standard rate (¥)", "10")
    tab.click("Add this model")
    expect tab.is_visible("Each step has to pay less than the one before it.")

    tab.type("Rate on step 2 (¥)", "20.5")
    tab.click("Add a step")
    tab.click("Remove the last step")
    tab.click("Add this model")
    expect tab.address() == "/models" and tab.is_visible("Back one step after 30 days away")
    expect tab.texts(css(".staircase .rate")) == ["¥40.00", "¥20.50", "¥10.00"]
    expect tab.texts(css(".staircase .range")) == ["1–10", "11–35", "36+"]
    expect tab.has_text(css("li:nth-child(3) .bar[style*='25%']"), "¥10.00")
    expect tab.count(css("li:nth-child(1) .extra[style*='75%']")) == 1
  })
}

test "a change of rates is on record, and retiring a model isn't one" with test_tabs {
  play(() => {
    k1 = add_model(signed_in("admin"), "K1")
    tab = invited("sue", :supervisor).0.open_tab("/models")
    tab.click("K1")
    tab.type("Standard rate (¥)", "20")
    tab.click("Save changes")
    tab.click("Retired: no longer offered on sheets")
    tab.click("Save changes")
    expect tab.address() == "/models/{k1}"
    expect tab.texts(css(".history li")) == [
      "10 × ¥30.00 → 20 × ¥24.00 → ¥20.00 sue, Mar 1, 2027, 5:00 PM Long break: 30 days",
      "10 × ¥30.00 → 20 × ¥24.00 → ¥18.50 Admin, Mar 1, 2027, 5:00 PM Long break: 30 days",
    ]
    tab.click("Models")
    expect tab.is_visible("Retired")
  })
}

test "one supervisor's rates don't overwrite another's unseen" {
  play(() => {
    (admin, (sue, _)) = (signed_in("admin"), invited("sue", :supervisor))
    k1 = add_model(admin, "K1")
    seen = sue.send(Server.models.one(k1)).details
    change_model(admin, k1, model => model.ladder = ladder_of([(5, 50)], 40))
    late_save = Server.models.update(k1, Edit.of(seen, Details { ..seen, name: "K1 Pro" }))
    expect sue.send(late_save) fails e and e.code == "changed_elsewhere"
  })
}
