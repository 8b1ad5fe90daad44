// The teacher's first screen, with every student's correction.
import avatar { Avatar }
import locale
import messages { translate }
import time { Date }
import extra/data_table
import ../../src/circle { StudentRow }
import ./layout { Shell }
import ./pin_controls { Pinned }
import ./record_rows { LooksGone }

table Say             | text: Literal? {
  waiting(count: Int) | `{count, plural, one {# person is} other {# people are}} waiting to be let in.`
  ready(count: Int)   | `{count, plural, =0 {No student has} one {# student has} other {# students have}} a fault that looks gone.`
}

Say is translated

view CircleScreen() at "/students" in Shell {
  live overview = await Server.circle.overview()
  live students = @overview.students

  <title>{translate("The circle")}</title>
  <header>
    <hgroup><h1>{translate("The circle")}</h1><p>{locale.date(@overview.today, :full)}</p></hgroup>
  </header>
  if @overview.waiting > 0 {
    <p class="alert warning"><a href="/people">{say(:waiting(@overview.waiting))}</a></p>
  }
  if @students.is_empty() {
    <FirstSteps/>
  } else {
    <dl class="stats">
      <Stat label={translate("Students")} count={@students.size}/>
      <Stat
        label={translate("Noted today")}
        count={@students.count(it => it.last_noted == @overview.today)}
      />
      <Stat label={translate("Open faults")} count={@students.sum(it => it.open)}/>
      <Stat label={translate("Resolved")} count={@students.sum(it => it.resolved)}/>
    </dl>
    <p class="row">
      <span>{say(:ready(@students.count(it => it.is_ready)))}</span>
      <a class="button" href="/students/ready">{translate("Ready to resolve")}</a>
    </p>
    <div class="circle">
      <StudentTable students={@students} today={@overview.today}/>
      <SharedCorrections students={@students}/>
    </div>
  }
}

view Stat(label: Str, count: Int) {
  <div><dt>{label}</dt><dd>{locale.number(count)}</dd></div>
}

view FirstSteps() {
  <ol class="card first-steps">
    <li>
      <a href="/faults">
        {translate("List the common faults, and link each to those that it leads to.")}
      </a>
    </li>
    <li>
      <a href="/people">{translate("Invite your students, and choose the senior members.")}</a>
    </li>
    <li>
      {translate(
        "After practice, senior members note what they saw. Each student is shown one correction."
      )}
    </li>
  </ol>
}

view StudentTable(students: List<StudentRow>, today: Date) {
  live columns = [
    data_table.column("name", translate("Student")),
    data_table.column("correction", translate("Correction")),
    data_table.column("open", translate("Open")),
    data_table.column("resolved", translate("Resolved"), cell_class: "wide-only"),
    data_table.column("last_noted", translate("Last noted")),
    data_table.column("last_watched", translate("Last watched")),
  ]
  live table =
    data_table.table(students, student => copy student.id, @columns, default_sort: "name")

  <div class="stack">
    <data_table.Search table={@table}/>
    <data_table.Table table={@table} label={translate("Students")}>
      view cell(student, field) {
        match field {
          "name" => <a class="row-link person" href="/students/{student.id}">
            <Avatar name={student.name} aria-hidden="true"/><span class="name">{student.name}</span>
          </a>
          "correction" => {
            "{student.correction else "—"}"
            if student.correction_is_pinned { " " <Pinned/> }
            if student.correction_looks_gone { " " <LooksGone/> }
          }
          "last_noted" => if student.last_noted is some(day) {
            "{locale.relative_date(day, today)}"
          } else {
            "—"
          }
          "last_watched" => if student.last_watched is some(day) {
            "{locale.relative_date(day, today)}"
          } else {
            {translate("never")}
          }
          else => "{@table.cell_text(student, field)}"
        }
      }
    </data_table.Table>
    if @table.page_count > 1 { <data_table.Footer table={@table}/> }
  </div>
}

// A correction that several students share is worth teaching to the whole group.
view SharedCorrections(students: List<StudentRow>) {
  live counts = count_corrections(students)

  <aside class="card stack">
    <h2>{translate("What to teach next")}</h2>
    <p class="muted">{translate("How many students have each correction.")}</p>
    if @counts.is_empty() { <p>{translate("Nobody has a correction.")}</p> }
    <ul class="bars">
      for (name, count) in @counts key name {
        <li>
          <span>{name}</span><b>{count}</b><i style.width="{count * 100 / @counts[0].1}%"></i>
        </li>
      }
    </ul>
  </aside>
}

// The commonest is first.
fn count_corrections(students: [StudentRow]) -> List<(Text, Int)> {
  var counts = Map<Text, Int>()
  for student in students {
    if student.correction is some(name) { counts.get_or_insert(name, 0) += 1 }
  }

  counts.map((name, count) => (copy name, count)).sorted_by(((name, count)) => (-count, copy name))
}
