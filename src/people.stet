// What supervisors and admins do to other people's accounts. Each can change those of a lower rank,
// and admins can also demote or disable each other. Nobody can change their own, so an admin is
// always left. Only an admin invites someone or changes a name.
//
// Nothing here sets a password or an address, since whoever can do that can sign in as anyone, and
// read what's private to them. People choose their own passwords, by a link that's mailed to them.
import calls { Edit }
import fields
import server/backend { After, Staff, Tx }
import server/members { Member }
import server/password_reset
import ./access
import ./account { UserName }
import ./account_mail
import ./roles
import ./roles { Role }
import ./state { database, State }

// If the role went to whoever joined first, a stranger could take over a new server. If no admin
// can sign in, a new ADMIN_EMAIL adds another, who can then disable the old ones.
pub fn add_first_admin() {
  members.add_admin_from_env_with(
    "ADMIN_EMAIL",
    "ADMIN_PASSWORD",
    database,
    Role.admin.rank(),
    (draft, admin) => {
      // The proof of the rules can't see this for itself.
      if draft.tx.role < Role.admin.rank() { panic("this change is the new admin's own") }
      draft.state.names.insert(admin.id, name_for_new_admin(draft.state))
    },
  )
}

fn name_for_new_admin(db: State) -> UserName {
  var name: Text = "Admin", number = 1
  while not db.called(name).is_empty() {
    number += 1
    name = "Admin {number}"
  }

  UserName.of(name) else never
}

pub data Person {
  key id: Text,
  name: UserName,
  email: Text,
  role: Role,
  is_invited: Bool,
  is_disabled: Bool,
  may_change: Bool,
}

pub Person is fields.Fields  // for the page's table

export query list(staff: Staff) -> List<Person> {
  database.members().list().items.filter_map(member => Person {
    id: member.id,
    name: try database.state().names.get(member.id),  // It has gone if they were just removed.
    email: member.name,
    role: roles.with_rank(member.role),
    is_invited: member.invited,
    is_disabled: member.disabled,
    may_change: access.may_manage(staff, member),
  })
}

// Those who could be given work, which leaves out anyone who has been disabled.
pub fn assembler_ids(_: Staff) -> List<Text> {
  database.members().list().items.filter(is_assembling).map(member => member.id)
}

pub fn is_assembling(member: Member) -> Bool {
  roles.with_rank(member.role) is :assembler and not member.disabled
}

// Adds a member, and mails them a link. Until they've used it, inviting them again sends a new one.
// Checking the mail settings needs a port, which a transaction can't use. So this returns `After`,
// and Invitation's `save` is the transaction.
export mutation invite(_: Staff, name: UserName, email: Text, role: Role) -> After<Invitation, ()> {
  account_mail.check_can_send()
  After(Invitation { name, email, role })
}

data Invitation { name: UserName, email: Text, role: Role }

Invitation is backend.Change {
  fn save(self, staff: Staff, edit db: State, edit tx: Tx) {
    claim if succeeds { old tx.role >= Role.admin.rank() }

    access.check_may_name_people(tx)
    member = password_reset.invite(edit tx, @email, members.as_staff(staff), database)
    members.set_role(edit tx, member.id, @role.rank(), members.as_staff(staff), database)
    set_name(edit db, member.id, @name)
  }
}

export mutation rename(
  _: Staff,
  edit db: State,
  edit tx: Tx,
  id: Text,
  change: Edit<UserName>,
) -> UserName {
  access.check_may_name_people(tx)
  if tx.members.get(id) is none { fail calls.not_found("There's no such person.") }
  name = change.over(db.names.get(id) else panic("every account is given a name"))
  set_name(edit db, id, name)
  name
}

// The queue and the payroll's screen show only names, so two that are alike could get the wrong
// person paid.
fn set_name(edit db: State, id: Str, name: UserName) {
  if db.called(name).any(other_id => other_id != id) {
    fail calls.invalid(
      "Someone already has that name. Add a staff number to tell them apart.",
      field: "name",
    )
  }

  db.names.put(id, name)
}

// Removes someone who hasn't accepted, which ends their link and frees their address.
export mutation withdraw(staff: Staff, edit db: State, edit tx: Tx, id: Text) {
  members.withdraw_invitation(edit tx, id, members.as_staff(staff), database)
  db.names.remove(id)
}

export mutation set_role(staff: Staff, edit _db: State, edit tx: Tx, id: Text, role: Role) {
  roles.check_at_least(staff.role, :admin)
  members.set_role(edit tx, id, role.rank(), members.as_staff(staff), database)
}

// For someone who has left. They're signed out and can't sign in, and their rows stay.
export mutation set_disabled(
  staff: Staff,
  edit _db: State,
  edit tx: Tx,
  id: Text,
  is_disabled: Bool,
) {
  if is_disabled {
    members.disable(edit tx, id, members.as_staff(staff), database)
  } else {
    members.enable(edit tx, id, members.as_staff(staff), database)
  }
}
