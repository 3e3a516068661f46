import test_tabs { css }
import server/scenarios { TestClient, anonymous }
import ../share/ladder { usual_ladder }
import ./account { signed_in }
import ./main { play }
import ./people { invited }

with scenarios

// Returns the model's id.
pub fn add_model(supervisor: TestClient, name: ModelName, ladder: Ladder = usual_ladder()) -> Text {
  supervisor.send(Server.models.add(Details { name, ladder }))
}

test "two models can't share a name, however it's spaced or capitalized" {
  play(() => {
    admin = signed_in("admin")
    _ = add_model(admin, "Falcon 10W")
    expect add_model(admin, " falcon 10w") fails e and e.message == "Another model has that name."
  })
}

test "only a supervisor adds a model" {
  play(() => {
    expect add_model(invited("ann").0, "K1") fails e and e.kind is :forbidden
    expect add_model(anonymous(), "K1") fails e and e.kind is :signed_out
    _ = add_model(invited("sue", :supervisor).0, "K1")
  })
}

test "the models are listed by name" with test_tabs {
  play(() => {
    admin = signed_in("admin")
    tab = admin.open_tab("/models")
    expect tab.has_text(css(".empty"), "There are no models yet")
    for name in ["K2", "K1"] { _ = add_model(admin, name) }
    tab.reload()
    expect tab.texts(css(".card h2")) == ["K1", "K2"]
  })
}

test "a supervisor types a ladder, is told if it doesn't step down, and sees it drawn"
    with test_tabs {
  play(() => {
    tab = signed_in("admin").open_tab("/models")
    tab.click("New model")
    tab.type("Name", "K1")
    tab.type("Units on step 1", "10")
    tab.type("Rate on step 1 (¥)", "40")
    tab.click("Add a step")
    tab.type("Units on step 2", "25")
    tab.type("Rate on step 2 (¥)", "45")
    tab.type("Standard rate (¥)", "10")
    tab.click("Add this model")
    expect tab.is_visible("Each step has to pay less than the one before it.")

    tab.type("Rate on step 2 (¥)", "20.5")
    tab.click("Add a step")
    tab.click("Remove the last step")
    tab.click("Add this model")
    expect tab.address() == "/models" and tab.is_visible("Back one step after 30 days away")
    expect tab.texts(css(".staircase .rate")) == ["¥40.00", "¥20.50", "¥10.00"]
    expect tab.texts(css(".staircase .range")) == ["1–10", "11–35", "36+"]
    expect tab.has_text(css("li:nth-child(3) .bar[style*='25%']"), "¥10.00")
    expect tab.count(css("li:nth-child(1) .extra[style*='75%']")) == 1
  })
}
