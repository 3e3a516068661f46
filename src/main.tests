// Scenes run the real main on a simulated network, disk and clock.
import test_tabs { css, open_tab }
import server/scenarios
import ./account { joined, mailed_code, sign_in_by_form, signed_in }  // `joined` is for stet eval.

// Starts the server and runs a scene. Put any settings that the server needs here, as in "LIMIT=5".
pub fn play(scene: fn()) {
  settings: [Str] = [
    "ADMIN_EMAIL=admin@example.com",
    "ADMIN_PASSWORD=a-password",
    "SMTP={scenarios.mail_relay_address("smtp")}",
    "MAIL_FROM=app@example.com",
    "SITE_URL=https://app.example",
  ]

  scenarios.run(main, settings: settings, scene)
}

test "the example in README.md pays what it says" with scenarios, test_tabs {
  play(() => {
    office = signed_in("admin").open_tab("/")
    for target in ["Models", "New model", "Add a step"] { office.click(target) }
    for (field, text) in [
      ("Name", "K1"), ("Units on step 1", "10"), ("Rate on step 1 (¥)", "30"),
      ("Units on step 2", "20"), ("Rate on step 2 (¥)", "25"), ("Standard rate (¥)", "20"),
    ] {
      office.type(field, text)
    }

    expect office.value("Long break (days)") == "30"
    for target in ["Add this model", "People", "Invite someone"] { office.click(target) }
    office.type("Their name", "Ann")
    office.type("Their email", "ann@example.com")
    since = scenarios.checkpoint()
    office.click("Invite")

    bench = open_tab("/reset#{mailed_code("ann", since)}", browser: "private")
    bench.type("Password", "a-password")
    for target in ["Set password", "Sign in with it"] { bench.click(target) }
    sign_in_by_form(bench, "ann", "a-password")
    bench.type("K1", "14")
    expect bench.texts(css(".part, .total"))
      == ["Step 1 10 × ¥30.00 ¥300.00", "Step 2 4 × ¥25.00 ¥100.00", "Estimated total ¥400.00"]
    bench.click("Hand in")

    office.click(css("nav a[href='/review']"))
    office.click("Accept Ann's sheet for Mar 1")
    office.click(css("dialog button", text: "Accept"))
    office.click("Payroll")
    expect office.texts(css("tbody tr")) == ["Ann 1 14 – ¥120.00 ¥400.00 – ¥400.00"]
    bench.click("Earnings")
    expect bench.texts(css(".to-pay")) == ["To pay ¥400.00"]
  })
}
