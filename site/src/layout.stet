// What the screens share.
import avatar { Avatar }
import icons { Icon }
import messages { translate }
import router
import widgets/dialog
import widgets/toasts
import ../../src/account
import ../../src/roles { Role }
import ./figure { Figure }
import ./sign_in { SignInAgain }
import ./words

// Goes around every screen, including the sign-in form.
pub view Layout(children: view()) {
  <title>{translate("One Correction Each Morning")}</title>
  if Server.session_ended { <SignInAgain/> }

  // An invisible screen keeps its typing and its scroll position.
  <div class.signed-out={Server.session_ended}>children()</div>

  // The last title wins, and the screen's may be private.
  if Server.session_ended { <title>{translate("Sign in again")}</title> }
}

// Goes around the screens for someone who hasn't signed in.
pub view Porch(children: view()) in Layout { <Entrance>children()</Entrance> }

pub view Entrance(children: view()) {
  <main class="entrance">
    <div>
      <Figure/>
      <h1>{translate("One Correction Each Morning")}</h1>
      <p class="cue">
        {translate("Many eyes watch the form. You take home one thing to practice.")}
      </p>
      <LanguageLink/>
    </div>
    <div class="card stack">children()</div>
  </main>
}

// Goes around the screens that need an account.
pub view Shell(children: view()) in Layout {
  live me = await Server.account.me()

  task live { await Server.follow_changes() }

  <div class="shell">
    <header>
      <a class="brand" href="/"><Figure/>{translate("One Correction")}</a>
      <Navigation role={@me.role}/>
      <div class="row">
        <LanguageLink/>
        <a href="/account" aria-label={translate("Your account")}><Avatar name={@me.name}/></a>
        <button class="ghost" on.click={Server.sign_out("/")}>{translate("Sign out")}</button>
      </div>
    </header>
    <main class="flow">children()</main>
  </div>
  <dialog.ConfirmDialog/>
  <toasts.ToastList/>
}

// Each language is named in itself, for someone who can't read the other.
view LanguageLink() {
  (tag, name) = if words.is_chinese() { ("en", "English") } else { ("zh-TW", "中文") }

  // The query says which day a checklist is for, and the fragment has the code from a mailed link.
  fragment = router.fragment()
  to: Href = if fragment.is_empty() { "?lang={tag}" } else { "?lang={tag}#{fragment}" }

  <a class="button ghost icon" href={router.with_current_query(to)} aria-label={name} title={name}>
    <Icon name={icons.languages}/>
  </a>
}

// A student has just the one screen, so there's nowhere to go.
view Navigation(role: Role) {
  if role is :senior {
    <nav>
      <NavLink href="/" section="" icon={icons.sunrise} label={translate("My correction")}/>
      <NavLink href="/notes" section="notes" icon={icons.notebook_pen} label={translate("Notes")}/>
    </nav>
  } else if role is :teacher {
    <nav>
      <NavLink
        href="/students"
        section="students"
        icon={icons.book_open}
        label={translate("Students")}
      />
      <NavLink href="/notes" section="notes" icon={icons.notebook_pen} label={translate("Notes")}/>
      <NavLink href="/faults" section="faults" icon={icons.workflow} label={translate("Faults")}/>
      <NavLink href="/people" section="people" icon={icons.users} label={translate("People")}/>
    </nav>
  }
}

// `section` is how the addresses of the link's screens begin.
view NavLink(section: Str, icon: icons.Drawing, label: Str, ...a) {
  live is_current = (router.segments().first() else "") == section

  <a aria-current={if @is_current { "page" }} ...>
    <Icon name={icon}/>{label}
  </a>
}

// An input and its label. If what's typed is refused, Stet puts the reason after the label, inside
// the div.
pub view Field(label: Str, ...input) {<div><label>{label} <input .../></label></div>}

pub view LongField(label: Str, hint: Str, ...textarea) {
  <div><label>{label} <textarea ...></textarea></label><small class="muted">{hint}</small></div>
}

pub view BackLink(label: Str, ...a) {<a class="back" ...><Icon name={icons.arrow_left}/>{label}</a>}
