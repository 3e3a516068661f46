import test_tabs { open_tab }
import server/scenarios { anonymous, checkpoint }
import ./account { joined, mailed_code, sign_in_by_form, signed_in }
import ./main { play }
import ./people

test "a mailed link replaces a forgotten password, and works once" with scenarios, test_tabs {
  play(() => {
    (old_session, tab, since) = (joined("ann"), open_tab("/"), checkpoint())
    tab.click("Forgot your password?")
    tab.type("Email", "ann@example.com")
    tab.click("Send a link")
    code = mailed_code("ann", since)

    tab.visit("/reset#{code}")
    tab.type("Password", "another-password")
    tab.click("Set password")
    tab.click("Sign in with it")
    sign_in_by_form(tab, "ann", "another-password")
    expect tab.is_visible("Sign out")
    expect old_session.send(Server.account.me()) fails e and e.kind is :signed_out
    expect anonymous().send(Server.reset.set_password(code, "a-third-password")) fails _
  })
}

test "an invitation still works, once, after a change to Chinese" with scenarios, test_tabs {
  play(() => {
    since = checkpoint()
    signed_in("admin").send(Server.people.invite("cy", "cy@example.com", :assembler))
    code = mailed_code("cy", since)
    tab = open_tab("/reset#{code}")
    tab.click("中文")
    tab.type("密码", "a-password")
    tab.click("保存密码")
    expect tab.is_visible("密码已设置。")

    for (language, field, button, refusal) in [
      ("zh", "密码", "保存密码", "此链接已使用或已过期。"),
      ("en", "Password", "Set password", "This link has been used or has expired."),
    ] {
      tab.visit("/reset?lang={language}#{code}")
      tab.type(field, "another-password")
      tab.click(button)
      expect tab.is_visible(refusal)
    }

    expect signed_in("cy").send(Server.account.me()).name == "cy"
  })
}

test "a link for a forgotten password still works after a change to English"
    with scenarios, test_tabs {
  play(() => {
    (_, since) = (joined("ann"), checkpoint())
    anonymous().send(Server.reset.send_link("ann@example.com"))
    tab = open_tab("/reset?lang=zh#{mailed_code("ann", since)}")
    tab.click("English")
    tab.type("Password", "another-password")
    tab.click("Set password")
    tab.click("Sign in with it")
    sign_in_by_form(tab, "ann", "another-password")
    expect tab.is_visible("Sign out")
  })
}
