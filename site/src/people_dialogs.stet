// The admin's forms that invite someone, and put their name right.
import editing { Draft }
import messages
import widgets/dialog
import widgets/toasts
import ../../src/people { Person }
import ../../src/roles { Role }
import ./layout { Field }

table Say       | text: Literal? {
  invite_title  | `Invite someone`
  name          | `Their name`
  email         | `Their email`
  role          | `Their role`
  admin_warning | `An admin can demote or disable any other admin, including you.`
  invite        | `Invite`
  invited       | `They'll get a link by email to choose a password.`
  rename_title  | `Rename`
  save          | `Save`
  cancel        | `Cancel`
  assembler     | `Assembler`
  supervisor    | `Supervisor`
  admin         | `Admin`
}

Say is translated

pub fn role_name(role: Role) -> Text {
  match role {
    :assembler => say(:assembler)
    :supervisor => say(:supervisor)
    :admin => say(:admin)
  }
}

pub view InviteDialog(on.close) {
  <dialog.Dialog aria-label={say(:invite_title)} on.close={on.close()}>
    <form
      on.submit={
        await Server.people.invite(form)
        toasts.show(say(:invited), kind: :success)
        on.close()
      }
    >
      <h2>{say(:invite_title)}</h2>
      <Field label={say(:name)} name="name" required autocomplete="off"/>
      <Field label={say(:email)} name="email" type="email" required autocomplete="off"/>
      <label>
        {say(:role)}
        <select name="role">
          for role in Role.all key role {
            <option value={role}>{role_name(role)}</option>
          }
        </select>
      </label>
      <small class="muted">{say(:admin_warning)}</small>
      <footer>
        <button type="button" on.click={on.close()}>{say(:cancel)}</button>
        <button class="primary">{say(:invite)}</button>
      </footer>
    </form>
  </dialog.Dialog>
}

pub view RenameDialog(person: Person, on.close) {
  var draft = Draft.of(person.name)

  <dialog.Dialog aria-label={say(:rename_title)} on.close={on.close()}>
    <form
      edits={edit @draft}
      key={person.id}
      on.submit={
        await Server.people.rename(person.id, form)
        on.close()
      }
    >
      <h2>{say(:rename_title)}</h2>
      <Field label={say(:name)} value={edit @draft} required autocomplete="off"/>
      <footer>
        <button type="button" on.click={on.close()}>{say(:cancel)}</button>
        <button class="primary">{say(:save)}</button>
      </footer>
    </form>
  </dialog.Dialog>
}
