// Where an observer picks the student to take notes on, after practice.
import avatar { Avatar }
import icons { Icon }
import locale
import messages { translate }
import ../../src/notes { Practice, SheetRow }
import ./layout { Shell }

table Say           | text: Literal? {
  noted(count: Int) | `{count, plural, =0 {Nothing noted} one {# fault noted} other {# faults noted}}`
}

Say is translated

view NotesScreen(edit practice: Practice = :today) at "/notes" in Shell {
  live sheet = await Server.notes.sheet(@practice)

  <title>{translate("Practice notes")}</title>
  <header>
    <hgroup><h1>{translate("Practice notes")}</h1><p>{locale.date(@sheet.day, :full)}</p></hgroup>
    <div class="segmented" role="group" aria-label={translate("Which practice")}>
      <button aria-pressed={@practice is :yesterday} on.click={@practice = :yesterday}>
        {translate("Yesterday")}
      </button>
      <button aria-pressed={@practice is :today} on.click={@practice = :today}>
        {translate("Today")}
      </button>
    </div>
  </header>
  if @sheet.students.is_empty() {
    <p class="empty">{translate("There's nobody to take notes on yet.")}</p>
  } else {
    <p class="muted">
      {translate(
        "Note everything that you saw. Each student is shown just one correction, and never who noted what."
      )}
    </p>
    <ul class="roster">
      for student in by_name(@sheet.students) {
        <StudentTile student={student} practice={@practice}/>
      }
    </ul>
  }
}

pub fn by_name(take students: List<SheetRow>) -> List<SheetRow> {
  locale.sort_by(edit students, student => copy student.name)
  students
}

view StudentTile(student: SheetRow, practice: Practice) {
  <li>
    <a
      class="card"
      class.is-noted={not student.notes.is_empty()}
      href="/notes/{student.id}?practice={practice.name}"
    >
      <Avatar name={student.name} aria-hidden="true"/>
      <span><b>{student.name}</b><small>{say(:noted(student.notes.size))}</small></span>
      if student.is_watched { <span class="badge primary">{translate("Watched")}</span> }
      <Icon name={if student.notes.is_empty() { icons.chevron_right } else { icons.check }}/>
    </a>
  </li>
}
