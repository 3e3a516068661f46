// The supervisor's list of accounts. For anyone else the query is refused, and they get the error
// page.
import icons { Icon }
import messages
import extra/data_table
import widgets/menus
import ../../src/account
import ../../src/people { Person }
import ../../src/roles { Role }
import ./layout { Shell }
import ./people_dialogs { InviteDialog, RenameDialog, role_name }

table Say            | text: Literal? {
  title              | `People`
  invite             | `Invite someone`
  name               | `Name`
  email              | `Email`
  role               | `Role`
  actions            | `Actions`
  invited            | `Invited`
  disabled           | `Disabled`
  manage(name: Text) | `Manage {name}`
  rename             | `Rename`
  make(role: Text)   | `Make {role}`
  enable             | `Enable`
  disable            | `Disable`
  withdraw           | `Withdraw the invitation`
}

Say is translated

view PeopleScreen() at "/people" in Shell {
  live everyone = await Server.people.list()
  live me = await Server.account.me()
  var is_inviting = false
  live columns = [
    data_table.column("name", say(:name)),
    data_table.column("email", say(:email)),
    data_table.column("role", say(:role)),
    data_table.actions_column(say(:actions)),
  ]
  live table = data_table.table(@everyone, person => person.id, @columns, default_sort: "name")

  <title>{say(:title)}</title>
  <header>
    <h1>{say(:title)}</h1>
    if @me.is_admin {
      <button class="primary" on.click={@is_inviting = true}>
        <Icon name={icons.user_plus}/>{say(:invite)}
      </button>
    }
  </header>
  <div class="row"><data_table.Search table={@table}/></div>
  <data_table.Table table={@table} label={say(:title)}>
    view cell(person, field) {
      match field {
        "name" => <NameCell person={person}/>
        "email" => "{person.email}"
        "role" => "{role_name(person.role)}"
        else => <PersonMenu person={person} is_admin={@me.is_admin}/>
      }
    }
  </data_table.Table>
  if @table.page_count > 1 { <data_table.Footer table={@table}/> }
  if @is_inviting {
    <InviteDialog on.close={@is_inviting = false}/>
  }
}

view NameCell(person: Person) {
  "{person.name} "
  if person.is_disabled {
    <span class="badge danger">{say(:disabled)}</span>
  } else if person.is_invited {
    <span class="badge">{say(:invited)}</span>
  }
}

view PersonMenu(person: Person, is_admin: Bool) {
  var is_renaming = false

  if is_admin or person.may_change {
    <menus.Menu class="ghost icon" aria-label={say(:manage(person.name))}>
      view label() { <Icon name={icons.ellipsis}/> }
      if is_admin {
        <menus.MenuItem on.click={@is_renaming = true}>{say(:rename)}</menus.MenuItem>
      }
      if person.may_change { <AccountItems person={person} is_admin={is_admin}/> }
    </menus.Menu>
  }
  if @is_renaming {
    <RenameDialog person={person} on.close={@is_renaming = false}/>
  }
}

view AccountItems(person: Person, is_admin: Bool) {
  for role in Role.all.filter(it => is_admin and it != person.role) key role {
    <menus.MenuItem on.click={await Server.people.set_role(person.id, role)}>
      {say(:make(role_name(role)))}
    </menus.MenuItem>
  }
  <menus.MenuItem on.click={await Server.people.set_disabled(person.id, not person.is_disabled)}>
    {if person.is_disabled { say(:enable) } else { say(:disable) }}
  </menus.MenuItem>
  if person.is_invited {
    <menus.MenuItem on.click={await Server.people.withdraw(person.id)}>
      {say(:withdraw)}
    </menus.MenuItem>
  }
}
