import test_tabs { css }
import server/scenarios { TestClient, anonymous }
import ../share/ladder { usual_ladder }
import ./account { signed_in }
import ./main { play }
import ./people { invited }

with scenarios

// Returns the model's id.
pub fn add_model(supervisor: TestClient, name: ModelName, ladder: Ladder = usual_ladder()) -> Text {
  supervisor.send(Server.models.add(Details { name, ladder }))
}

test "two models can't share a name, however it's spaced or capitalized" {
  play(() => {
    admin = signed_in("admin")
    _ = add_model(admin, "Falcon 10W")
    expect add_model(admin, " falcon 10w") fails e and e.message == "Another model has that name."
  })
}

test "only a supervisor adds a model" {
  play(() => {
    expect add_model(invited("ann").0, "K1") fails e and e.kind is :forbidden
    expect add_model(anonymous(), "K1") fails e and e.kind is :signed_out
    _ = add_model(invited("sue", :supervisor).0, "K1")
  })
}

test "the models are listed by name, with their rates" with test_tabs {
  play(() => {
    admin = signed_in("admin")
    tab = admin.open_tab("/models")
    expect tab.has_text(css(".empty"), "There are no models yet")
    for name in ["K2", "K1"] { _ = add_model(admin, name) }
    tab.reload()
    expect tab.texts(css(".card h2")) == ["K1", "K2"]
    expect tab.texts(css(".card p"))[0] == "CN¥30.00 → CN¥24.00 → CN¥18.50"
  })
}
