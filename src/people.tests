import test_tabs { css }
import server/scenarios { TestClient, anonymous, checkpoint }
import ./account { mailed_code, signed_in }
import ./main { play }
import ./people
import ./reset
import ./roles { Role }

// Returns someone whom the admin has invited, and their account's id.
pub fn invited(name: Str, role: Role = :assembler) -> (TestClient, Text) {
  (admin, since) = (signed_in("admin"), checkpoint())
  admin.send(Server.people.invite(name, "{name}@example.com", role))
  anonymous().send(Server.reset.set_password(mailed_code(name, since), "a-password"))
  (signed_in(name), id_of(admin, name))
}

fn id_of(staff: TestClient, name: Str) -> Text {
  everyone = staff.send(Server.people.list())
  copy (everyone.first_where(it => it.email == "{name}@example.com") else panic("not listed")).id
}

test "an admin invites someone as a supervisor, demotes them, and disables them"
    with scenarios, test_tabs {
  play(() => {
    (office, since) = (signed_in("admin").open_tab("/account"), checkpoint())
    office.click("People")
    office.click("Invite someone")
    office.type("Their name", "ann")
    office.type("Their email", "ann@example.com")
    office.type("Their role", "supervisor")
    office.click("Invite")
    anonymous().send(Server.reset.set_password(mailed_code("ann", since), "a-password"))

    ann = signed_in("ann")
    expect ann.send(Server.people.list()).size == 2
    office.click("Manage ann")
    office.click("Make Assembler")
    expect ann.send(Server.people.list()) fails e and e.kind is :forbidden
    office.click("Manage ann")
    office.click("Disable")
    expect ann.send(Server.people.list()) fails e and e.kind is :signed_out
  })
}

test "staff can't give a role, or change their equals or an admin" with scenarios {
  play(() => {
    ((ann, _), _) = (invited("ann", :supervisor), invited("bo", :supervisor))
    inviting = Server.people.invite("cy", "cy@example.com", :supervisor)
    expect ann.send(inviting) fails e and e.kind is :forbidden
    for person in ann.send(Server.people.list()) {
      expect ann.send(Server.people.set_disabled(person.id, true)) fails e and e.kind is :forbidden
    }
  })
}

test "an admin can disable another, even the first, but not themselves" with scenarios {
  play(() => {
    ((ann, ann_id), first) = (invited("ann", :admin), signed_in("admin"))
    ann.send(Server.people.set_disabled(id_of(ann, "admin"), true))
    expect first.send(Server.people.list()) fails e and e.kind is :signed_out
    expect ann.send(Server.people.set_disabled(ann_id, true)) fails e and e.kind is :forbidden
  })
}

test "a supervisor puts a name right, but can't make it someone else's" with scenarios, test_tabs {
  play(() => {
    ((sue, _), _, _) = (invited("sue", :supervisor), invited("ann"), invited("bo"))
    tab = sue.open_tab("/people")
    tab.click("Manage ann")
    tab.click("Rename")
    tab.type("Their name", "BO")
    tab.click("Save")
    expect tab.has_text(css("dialog"), "Someone already has that name.")
    tab.type("Their name", "李伟")
    tab.click("Save")
    expect tab.is_visible("Manage 李伟") and not tab.is_visible("Manage Admin")

    expect sue.send(Server.people.invite("李伟", "li@example.com", :assembler)) fails e
      and e.kind is :invalid
    expect sue.send(Server.people.list()).size == 4
    expect sue.send(Server.people.rename(id_of(sue, "admin"), Edit.of("Admin", "Boss"))) fails e
      and e.kind is :forbidden
  })
}

test "two people can't have names that only their spaces tell apart" with scenarios {
  play(() => {
    admin = signed_in("admin")
    (first, second) =
      each(("Li Wei", "Li  Wei"), ("Li Wei", "Li Wei\u{200b}"), ("李伟", "李\u{3000}伟"))
    admin.send(Server.people.invite(first, "li@example.com", :assembler))
    expect admin.send(Server.people.invite(second, "wei@example.com", :assembler)) fails e
      and e.message.starts_with("Someone already has that name.")
  })
}

test "an invitation can be withdrawn, but not once it's used" with scenarios {
  play(() => {
    (admin, (_, ann_id)) = (signed_in("admin"), invited("ann"))
    admin.send(Server.people.invite("bo", "bo@example.com", :assembler))
    admin.send(Server.people.withdraw(id_of(admin, "bo")))
    expect admin.send(Server.people.withdraw(ann_id)) fails e and e.code == "in_use"
    expect admin.send(Server.people.list()).map(it => Text(it.name)) == ["Admin", "ann"]
  })
}

test "each admin that's added by the settings gets a name of their own" with scenarios {
  play(() => {
    for name in ["ann", "bo"] {
      scenarios.kill()
      scenarios.start(["ADMIN_EMAIL={name}@example.com"])
    }

    names = signed_in("bo").send(Server.people.list()).map(it => Text(it.name))
    expect names == ["Admin", "Admin 2", "Admin 3"]
  })
}
