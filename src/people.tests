import test_tabs { css }
import server/scenarios { TestClient, anonymous, checkpoint, wait }
import ./account { mailed_code, signed_in }
import ./main { play }
import ./people
import ./reset
import ./roles { Role }

// Returns someone whom the admin has invited, and their account's id.
pub fn invited(name: Str, role: Role = :assembler) -> (TestClient, Text) {
  (admin, since) = (signed_in("admin"), checkpoint())
  admin.send(Server.people.invite(name, "{name}@example.com", role))
  anonymous().send(Server.reset.set_password(mailed_code(name, since), "a-password"))
  (signed_in(name), id_of(admin, name))
}

fn id_of(staff: TestClient, name: Str) -> Text {
  everyone = staff.send(Server.people.list())
  copy (everyone.first_where(it => it.email == "{name}@example.com") else panic("not listed")).id
}

test "an admin invites someone as a supervisor, demotes them, and disables them"
    with scenarios, test_tabs {
  play(() => {
    (office, since) = (signed_in("admin").open_tab("/account"), checkpoint())
    office.click("People")
    office.click("Invite someone")
    office.type("Their name", "ann")
    office.type("Their email", "ann@example.com")
    office.type("Their role", "supervisor")
    office.click("Invite")
    anonymous().send(Server.reset.set_password(mailed_code("ann", since), "a-password"))

    ann = signed_in("ann")
    expect ann.send(Server.people.list()).size == 2
    office.click("Manage ann")
    office.click("Make Assembler")
    expect ann.send(Server.people.list()) fails e and e.kind is :forbidden
    office.click("Manage ann")
    office.click("Disable")
    expect ann.send(Server.people.list()) fails e and e.kind is :signed_out
  })
}

test "staff can't give a role, or change their equals or an admin" with scenarios {
  play(() => {
    ((ann, _), _) = (invited("ann", :supervisor), invited("bo", :supervisor))
    inviting = Server.people.invite("cy", "cy@example.com", :supervisor)
    expect ann.send(inviting) fails e and e.kind is :forbidden
    for person in ann.send(Server.people.list()) {
      expect ann.send(Server.people.set_disabled(person.id, true)) fails e and e.kind is :forbidden
    }
  })
}

test "an admin can disable another, even the first, but not themselves" with scenarios {
  play(() => {
    ((ann, ann_id), first) = (invited("ann", :admin), signed_in("admin"))
    ann.send(Server.people.set_disabled(id_of(ann, "admin"), true))
    expect first.send(Server.people.list()) fails e and e.kind is :signed_out
    expect ann.send(Server.people.set_disabled(ann_id, true)) fails e and e.kind is :forbidden
  })
}

test "only an admin invites, invites again or renames, and a supervisor still disables"
    with scenarios {
  play(() => {
    (admin, (sue, sue_id), (ann, ann_id)) =
      (signed_in("admin"), invited("sue", :supervisor), invited("ann"))
    first_mail = checkpoint()
    admin.send(Server.people.invite("bo", "bo@example.com", :assembler))
    _ = mailed_code("bo", first_mail)

    (everyone, since) = (admin.send(Server.people.list()), checkpoint())
    invitations = ["cy", "bo"].map(it => Server.people.invite(it, "{it}@example.com", :assembler))
    renamings = [
      Server.people.rename(ann_id, Edit.of("ann", "Annie")),
      Server.people.rename(sue_id, Edit.of("sue", "Susan")),
    ]

    for call in invitations { expect sue.send(call) fails e and e.kind is :forbidden }
    for call in renamings { expect sue.send(call) fails e and e.kind is :forbidden }
    wait(1m)
    expect since.outgoing_calls("MAIL cy@example.com").is_empty()
      and since.outgoing_calls("MAIL bo@example.com").is_empty()
    expect admin.send(Server.people.list()) == everyone

    for call in invitations { admin.send(call) }
    expect mailed_code("cy", since) != mailed_code("bo", since)
    expect renamings.map(call => Text(admin.send(call))) == ["Annie", "Susan"]

    sue.send(Server.people.set_disabled(ann_id, true))
    expect ann.send(Server.account.me()) fails e and e.kind is :signed_out
    sue.send(Server.people.set_disabled(ann_id, false))
    expect signed_in("ann").send(Server.account.me()).name == "Annie"
    sue.send(Server.people.withdraw(id_of(sue, "bo")))
    expect sue.send(Server.people.list()).size == 4
  })
}

test "a supervisor isn't offered a way to invite or rename" with scenarios, test_tabs {
  play(() => {
    ((sue, _), _) = (invited("sue", :supervisor), invited("ann"))
    tab = sue.open_tab("/people")
    for control in ["Invite someone", "Manage sue", "Manage Admin"] {
      expect not tab.is_visible(control)
    }

    tab.click("Manage ann")
    expect tab.texts(css("[role=menuitem]")) == ["Disable"]
  })
}

test "an admin puts a name right, but can't make it someone else's" with scenarios, test_tabs {
  play(() => {
    (admin, _, _) = (signed_in("admin"), invited("ann"), invited("bo"))
    tab = admin.open_tab("/people")
    tab.click("Manage ann")
    tab.click("Rename")
    tab.type("Their name", "BO")
    tab.click("Save")
    expect tab.has_text(css("dialog"), "Someone already has that name.")
    tab.type("Their name", "李伟")
    tab.click("Save")
    expect tab.is_visible("Manage 李伟") and tab.is_visible("Manage Admin")

    expect admin.send(Server.people.invite("李伟", "li@example.com", :assembler)) fails e
      and e.kind is :invalid
    expect admin.send(Server.people.list()).size == 3
  })
}

test "two people can't have names that only their spaces tell apart" with scenarios {
  play(() => {
    admin = signed_in("admin")
    (first, second) =
      each(("Li Wei", "Li  Wei"), ("Li Wei", "Li Wei\u{200b}"), ("李伟", "李\u{3000}伟"))
    admin.send(Server.people.invite(first, "li@example.com", :assembler))
    expect admin.send(Server.people.invite(second, "wei@example.com", :assembler)) fails e
      and e.message.starts_with("Someone already has that name.")
  })
}

test "an invitation can be withdrawn, but not once it's used" with scenarios {
  play(() => {
    (admin, (_, ann_id)) = (signed_in("admin"), invited("ann"))
    admin.send(Server.people.invite("bo", "bo@example.com", :assembler))
    admin.send(Server.people.withdraw(id_of(admin, "bo")))
    expect admin.send(Server.people.withdraw(ann_id)) fails e and e.code == "in_use"
    expect admin.send(Server.people.list()).map(it => Text(it.name)) == ["Admin", "ann"]
  })
}

test "each admin that's added by the settings gets a name of their own" with scenarios {
  play(() => {
    for name in ["ann", "bo"] {
      scenarios.kill()
      scenarios.start(["ADMIN_EMAIL={name}@example.com"])
    }

    names = signed_in("bo").send(Server.people.list()).map(it => Text(it.name))
    expect names == ["Admin", "Admin 2", "Admin 3"]
  })
}
