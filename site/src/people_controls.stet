// How the teacher invites someone, and changes their account.
import editing { Draft }
import icons { Icon }
import messages { translate }
import widgets/dialog { AlertDialog }
import widgets/menus
import widgets/toasts
import ../../src/people { Person }
import ../../src/roles { Role }
import ./layout { Field }
import ./words { role_name }

table Say                     | text: Literal? {
  change(name: Text)          | `Change {name}`
  correct_address(name: Text) | `Correct the address of {name}`
  make_teacher(name: Text)    | `Make {name} a teacher?`
  rename(name: Text)          | `Rename {name}`
  withdraw(name: Text)        | `Withdraw the invitation to {name}?`
}

Say is translated

const invited_roles: List<Role> = [:student, :senior]
const given_roles: List<Role> = [:student, :senior, :teacher]

pub view InviteDialog(on.close) {
  <AlertDialog aria-label={translate("Invite someone")} on.close={on.close()}>
    <h2>{translate("Invite someone")}</h2>
    <form
      on.submit={
        await Server.people.invite(form)
        form.reset()
        toasts.show(translate("The invitation is on its way."), kind: :success)
        on.close()
      }
    >
      <Field label={translate("Their name")} name="name" required autocomplete="off" autofocus/>
      <Field
        label={translate("Their email")}
        name="email"
        type="email"
        required
        autocomplete="off"
      />
      <label>
        {translate("Their role")}
        <select name="role">
          for role in invited_roles key role { <option value={role}>{role_name(role)}</option> }
        </select>
      </label>
      <footer>
        <button type="button" on.click={on.close()}>{translate("Cancel")}</button>
        <button class="primary">{translate("Invite")}</button>
      </footer>
    </form>
  </AlertDialog>
}

pub view RenameDialog(person: Person, on.close) {
  var draft = Draft.of(person.name)

  <AlertDialog aria-label={say(:rename(person.name))} on.close={on.close()}>
    <h2>{say(:rename(person.name))}</h2>
    <p class="muted">{person.email}</p>
    <form
      edits={edit @draft}
      key={person.id}
      on.submit={
        await Server.people.rename(person.id, form)
        on.close()
      }
    >
      <Field label={translate("Their name")} value={edit @draft} required autofocus/>
      <footer>
        <button type="button" on.click={on.close()}>{translate("Cancel")}</button>
        <button class="primary">{translate("Save")}</button>
      </footer>
    </form>
  </AlertDialog>
}

pub view AddressDialog(person: Person, on.close) {
  var draft = Draft.of(person.email)

  <AlertDialog aria-label={say(:correct_address(person.name))} on.close={on.close()}>
    <h2>{say(:correct_address(person.name))}</h2>
    <p class="muted">
      if person.is_disabled {
        {
          translate(
            "No link is sent while their account is disabled. Enable it afterward, and invite them again."
          )
        }
      } else {
        {translate("A link is mailed to the new address, and every earlier link stops working.")}
      }
    </p>
    <form
      edits={edit @draft}
      key={person.id}
      on.submit={
        await Server.people.correct_address(person.id, form)
        toasts.show(translate("The address has been corrected."), kind: :success)
        on.close()
      }
    >
      <Field
        label={translate("Their email")}
        type="email"
        value={edit @draft}
        required
        autocomplete="off"
        autofocus
      />
      <footer>
        <button type="button" on.click={on.close()}>{translate("Cancel")}</button>
        <button class="primary">{translate("Save")}</button>
      </footer>
    </form>
  </AlertDialog>
}

pub view PersonMenu(person: Person, on.rename, on.correct_address) {
  action give(role: Role) {
    skip if running

    if role is :teacher and person.role is not :teacher {
      is_sure = await dialog.confirm(
        say(:make_teacher(person.name)),
        detail: translate(
          "A teacher sees everything, and can change anyone's role, including yours."
        ),
      )
      if not is_sure { return }
    }

    await Server.people.set_role(person.id, role)
  }

  action withdraw() {
    skip if running

    is_sure = await dialog.confirm(
      say(:withdraw(person.name)),
      detail: translate("Any notes about them will be deleted."),
      accept: translate("Withdraw it"),
      is_destructive: true,
    )
    if is_sure { await Server.people.withdraw(person.id) }
  }

  <menus.Menu class="ghost icon" aria-label={say(:change(person.name))}>
    view label() { <Icon name={icons.ellipsis}/> }
    <menus.MenuItem on.click={on.rename()}>{translate("Rename")}</menus.MenuItem>
    if person.is_invited {
      <menus.MenuItem on.click={on.correct_address()}>
        {translate("Correct the address")}
      </menus.MenuItem>
    }
    if person.may_change {
      <hr/>
      for role in given_roles key role {
        <menus.RadioItem checked={role == person.role} on.click={give(role)}>
          {role_name(role)}
        </menus.RadioItem>
      }
      <hr/>
      <menus.MenuItem on.click={Server.people.set_disabled(person.id, not person.is_disabled)}>
        if person.is_disabled {
          {translate("Enable the account")}
        } else {
          {translate("Disable the account")}
        }
      </menus.MenuItem>
      if person.is_invited {
        <menus.MenuItem on.click={withdraw()}>
          {translate("Withdraw the invitation")}
        </menus.MenuItem>
      }
    }
  </menus.Menu>
}
