// The teacher's list of accounts. For anyone else the query is refused, and they get the error
// page.
import avatar { Avatar }
import icons { Icon }
import messages { translate }
import extra/data_table
import ../../src/people { Person }
import ./layout { Shell }
import ./people_controls { AddressDialog, InviteDialog, PersonMenu, RenameDialog }
import ./words { role_name }

table Say               | text: Literal? {
  let_in(name: Text)    | `Let {name} in`
  rename(name: Text)    | `Rename {name}`
  turn_away(name: Text) | `Turn {name} away`
}

Say is translated

view PeopleScreen() at "/people" in Shell {
  live everyone = await Server.people.list()
  live waiting = @everyone.filter(person => is_waiting(person))
  var is_inviting = false
  var renaming_id: Text? = none
  var readdressing_id: Text? = none

  <title>{translate("People")}</title>
  <header>
    <hgroup>
      <h1>{translate("People")}</h1>
      <p>{translate("Senior members take notes, and are students too.")}</p>
    </hgroup>
    <button class="primary" on.click={@is_inviting = true}>
      <Icon name={icons.user_plus}/>{translate("Invite someone")}
    </button>
  </header>
  if @is_inviting { <InviteDialog on.close={@is_inviting = false}/> }
  if @everyone.first_where(person => person.id == @renaming_id) is some(person) {
    <RenameDialog key={person.id} person={person} on.close={@renaming_id = none}/>
  }
  if @everyone.first_where(person => person.id == @readdressing_id) is some(person) {
    <AddressDialog key={person.id} person={person} on.close={@readdressing_id = none}/>
  }
  if not @waiting.is_empty() {
    <div class="card waiting">
      <h2>{translate("Waiting to be let in")}</h2>
      <ul class="list">
        for person in @waiting {
          <NewcomerRow person={person} on.rename={@renaming_id = person.id}/>
        }
      </ul>
    </div>
  }
  <PeopleTable
    people={@everyone.filter(person => not is_waiting(person))}
    on.rename={@renaming_id = value}
    on.correct_address={@readdressing_id = value}
  />
}

fn is_waiting(person: Person) -> Bool { person.role is :newcomer and not person.is_disabled }

view NewcomerRow(person: Person, on.rename) {
  <li>
    <div>{person.name}<small>{person.email}</small></div>
    <button class="ghost" aria-label={say(:rename(person.name))} on.click={on.rename()}>
      {translate("Rename")}
    </button>
    <button
      class="ghost"
      aria-label={say(:turn_away(person.name))}
      on.click={await Server.people.set_disabled(person.id, true)}
    >
      {translate("Turn away")}
    </button>
    <button
      aria-label={say(:let_in(person.name))}
      on.click={await Server.people.set_role(person.id, :student)}
    >
      {translate("Let in")}
    </button>
  </li>
}

view PeopleTable(people: List<Person>, on.rename: Text, on.correct_address: Text) {
  live columns = [
    data_table.column("name", translate("Name")),
    data_table.column("email", translate("Email")),
    data_table.column("role", translate("Role")),
    data_table.actions_column(translate("Changes")),
  ]
  live table =
    data_table.table(people, person => copy person.id, @columns, default_sort: "-role,name")

  <data_table.Table table={@table} label={translate("People")} class="people">
    view cell(person, field) {
      match field {
        "name" => <PersonName person={person}/>
        "email" => "{person.email}"
        "role" => <Standing person={person}/>
        else => <PersonMenu
          person={person}
          on.rename={on.rename(person.id)}
          on.correct_address={on.correct_address(person.id)}
        />
      }
    }
  </data_table.Table>
  if @table.page_count > 1 { <data_table.Footer table={@table}/> }
}

// Someone who has left is no longer in the list of students, so this is the way to their record.
view PersonName(person: Person) {
  <span class="person">
    <Avatar name={person.name} aria-hidden="true"/>
    if person.role is :student | :senior {
      <a href="/students/{person.id}">{person.name}</a>
    } else {
      "{person.name}"
    }
    if person.has_namesake {
      <span class="badge warning">{translate("Name like another's")}</span>
    }
  </span>
}

view Standing(person: Person) {
  <span class="row">
    <span>{role_name(person.role)}</span>
    if person.is_invited { <span class="badge">{translate("Invited")}</span> }
    if person.is_disabled { <span class="badge warning">{translate("Disabled")}</span> }
  </span>
}
