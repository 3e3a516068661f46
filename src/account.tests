// Scenes get their users from `joined` and `signed_in`, and from people.tests.
import test_tabs { BrowserTab, open_tab }
import server/scenarios { Checkpoint, TestClient, anonymous, as_user, becomes_true, last_as_reply }
import ./main { play }
import ./people { invited }

// `Server.FILE.NAME(…)` makes the call that the page would. A client's `send` sends it and returns
// the result, or fails as it would on the page. `post_call` returns the whole reply.
pub fn joined(name: Str) -> TestClient { invited(name).0 }

// Returns the code in the newest mail to them, which starts with that or with a link that ends in
// it.
pub fn mailed_code(name: Str, since: Checkpoint) -> Text {
  to_them: Text = "MAIL {name.lower_ascii()}@example.com"
  expect becomes_true(20s, () => not since.outgoing_calls(to_them).is_empty())
  line = copy last_as_reply(since.outgoing_calls(to_them)).body.lines()[0]
  Text(line.cut('#').1 else line)
}

// The settings in `play` add an admin, who is `signed_in("admin")`.
pub fn signed_in(name: Str) -> TestClient {
  signing_in = Server.account.sign_in("{name}@example.com", "a-password")
  as_user(name).with_login(anonymous().post_call(signing_in))
}

pub fn sign_in_by_form(tab: BrowserTab, name: Str, password: Str) {
  tab.type("Email", "{name}@example.com")
  tab.type("Password", password)
  tab.click("Sign in")
}

test "signing in takes the right password, which its owner can change" with scenarios, test_tabs {
  play(() => {
    (_, tab) = (joined("ann"), open_tab("/"))
    expect tab.is_visible("Learning a New Model") and tab.is_visible("中文")
    sign_in_by_form(tab, "ann", "a-wrong-one")
    expect tab.is_visible("Those details don't match an account.")
    sign_in_by_form(tab, "ann", "a-password")
    tab.visit("/account")
    tab.type("Current password", "a-password")
    tab.type("New password", "another-password")
    tab.click("Change password")
    expect tab.is_visible("Your password has been changed.")
  })
}

test "a stranger can't make an account, or invite themselves" with scenarios {
  play(() => {
    expect anonymous().post("/_calls/account/join", "\{}").status() >= 400
    inviting = Server.people.invite("Mal", "mal@example.com", :assembler)
    expect anonymous().send(inviting) fails e and e.kind is :signed_out
    expect anonymous().send(Server.account.sign_in("mal@example.com", "a-password")) fails _
  })
}

type Word = Text where 1 <= it.size <= 20

// A visitor is asked to sign in at the address that they opened, so that may be any screen's.
test "a change of language keeps the rest of the address" (value: Word, code: Word?)
    with scenarios, test_tabs {
  play(() => {
    (visitor, ann) = (open_tab("/", browser: "visitor"), joined("ann").open_tab("/"))
    query = "month=2027-02&note={value.percent_encode()}"
    fragment = code.map(it => "#{it.percent_encode()}") else ""
    for (tab, path) in [
      (copy visitor, "/"), (copy visitor, "/payroll"), (copy visitor, "/forgot-password"),
      (visitor, "/reset"), (copy ann, "/account"), (ann, "/payroll"),
    ] {
      tab.visit("{path}?{query}&lang=en{fragment}")
      for (link, language) in [("中文", "zh"), ("English", "en")] {
        tab.click(link)
        expect tab.address() == "{path}?lang={language}&{query}{fragment}"
      }
    }
  })
}
