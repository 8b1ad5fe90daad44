// A user's own account.
import editing { Draft }
import messages { translate }
import widgets/toasts
import ../../src/account
import ./layout { Field, Shell }
import ./words { role_name }

view AccountScreen() at "/account" in Shell {
  live me = await Server.account.me()

  <title>{translate("Your account")}</title>
  <header>
    <hgroup><h1>{translate("Your account")}</h1><p>{role_name(@me.role)}</p></hgroup>
  </header>
  <div class="columns account">
    if @me.role is :teacher { <NameForm name={@me.name}/> } else { <NameCard name={@me.name}/> }
    <PasswordForm/>
  </div>
}

view NameCard(name: Str) {
  <div class="card stack own-name">
    <p class="eyebrow">{translate("What the circle calls you")}</p>
    <h2>{name}</h2>
    <p class="muted">{translate("To change your name, ask the teacher.")}</p>
  </div>
}

view NameForm(name: account.UserName) {
  var draft = Draft.of(name)

  <form
    class="card"
    edits={edit @draft}
    key={1}
    on.submit={
      await Server.account.rename(form)
      toasts.show(translate("Your name has been changed."), kind: :success)
    }
  >
    <Field label={translate("What the circle calls you")} value={edit @draft} required/>
    <button>{translate("Change name")}</button>
  </form>
}

view PasswordForm() {
  var is_changed = false

  <form
    class="card"
    on.submit={
      @is_changed = false
      await Server.account.change_password(form)
      form.reset()
      @is_changed = true
    }
  >
    <Field
      label={translate("Current password")}
      name="old_password"
      type="password"
      required
      autocomplete="current-password"
    />
    <Field
      label={translate("New password")}
      name="new_password"
      type="password"
      required
      autocomplete="new-password"
    />
    <button>{translate("Change password")}</button>
    <p role="status">
      if @is_changed { {translate("Your password has been changed.")} }
    </p>
  </form>
}
