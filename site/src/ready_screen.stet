// The students who have faults that look gone, where the teacher resolves those together.
import editing { Draft }
import icons { Icon }
import locale
import messages { translate }
import widgets/toasts
import ../../share/chart { Chart }
import ../../share/correction
import ../../share/fault { FaultId }
import ../../src/ready { GoneFault, NeededPractices, ReadyStudent }
import ./double_taps { resolve_pause }
import ./layout { BackLink, Field, Shell }
import ./record_rows { absence_text }

table Say                              | text: Literal? {
  how(needed: Int)                     | `A fault is listed here once its student has been watched on {needed, plural, one {# day} other {# days}} since it was last seen. Observers record that by ticking “I watched their whole form” on the checklist.`
  fault_in(fault: Text, name: Text)    | `{fault} in {name}`
  would_be(fault: Text)                | `Their correction would then be {fault}.`
  resolve(count: Int)                  | `{count, plural, =0 {Nothing selected} one {Resolve # fault} other {Resolve # faults}}`
  resolve_for(label: Text, name: Text) | `{label} for {name}`
  resolved(name: Text, faults: Text)   | `Resolved for {name}: {faults}.`
}

Say is translated

// By student and fault. This outlasts the screen, so that a fault isn't selected for her again when
// it leaves the list and returns, or when she comes back from a student's page.
var deselected = Set<(Text, FaultId)>()

view ReadyScreen() at "/students/ready" in Shell {
  live ready = await Server.ready.list()
  live pause = resolve_pause()

  <title>{translate("Ready to resolve")}</title>
  <BackLink href="/students" label={translate("All students")}/>
  <header><h1>{translate("Ready to resolve")}</h1></header>
  if @ready.students.is_empty() {
    <div class="empty">
      <p>{translate("No fault looks gone.")}</p>
      <p>{say(:how(@ready.needed))}</p>
    </div>
  }
  <ul class="ready">
    for student in in_order(@ready.students, @ready.chart) {
      <StudentCard student={student} chart={@ready.chart} pause={@pause}/>
    }
  </ul>
  <NeededForm needed={@ready.needed}/>
}

// Those whose correction looks gone come first, since they're practicing the wrong thing.
fn in_order(take students: List<ReadyStudent>, chart: Chart) -> List<ReadyStudent> {
  locale.sort_by(edit students, student => copy student.name)
  students.sorted_by(student => {
    chosen = correction.choose_with_pin(chart.links, student.open, student.pin)
    not student.gone.any(fault => fault.id == chosen)
  })
}

view StudentCard(student: ReadyStudent, chart: Chart, pause: resolve_pause) {
  live selected = student.gone.filter(fault => not @deselected.has((student.id, fault.id)))
  live selected_ids = @selected.map(fault => fault.id)
  live chosen = correction.choose_with_pin(chart.links, student.open, student.pin)
  live chosen_next =
    correction.choose_without(chart.links, student.open, student.pin, @selected_ids)
  live label = say(:resolve(@selected.size))

  fn resolve() {
    done = say(:resolved(student.name, locale.list(@selected_ids.map(id => chart.name_of(id)))))
    evidence = @selected.map(fault => copy fault.evidence)
    await pause.after(() => await Server.ready.resolve(student.id, evidence))
    toasts.show(done, kind: :success)
  }

  <li class="card">
    <h2><a href="/students/{student.id}">{student.name}</a></h2>
    for fault in student.gone {
      <GoneBox
        student={student}
        fault={fault}
        name={chart.name_of(fault.id)}
        is_correction={fault.id == @chosen}
      />
    }
    <footer>
      <p class="outcome" aria-live="polite">
        if @chosen_next is some(next) {
          {say(:would_be(chart.name_of(next)))}
        } else {
          {translate("They would then have no correction.")}
        }
      </p>
      <button
        class="primary"
        aria-label={say(:resolve_for(@label, student.name))}
        disabled={@selected.is_empty() or pause.is_on}
        on.click={await resolve()}
      >
        <Icon name={icons.check}/>{@label}
      </button>
    </footer>
  </li>
}

view GoneBox(student: ReadyStudent, fault: GoneFault, name: Str, is_correction: Bool) {
  live box = (copy student.id, fault.id)

  <div class="fault-box">
    <label>
      <input
        type="checkbox"
        aria-label={say(:fault_in(name, student.name))}
        checked={not @deselected.has(@box)}
        on.change={
          if checked { _ = @deselected.swap_remove(@box) } else { _ = @deselected.add(@box) }
        }
      />
      <span><b>{name}</b><small>{absence_text(fault.absence)}</small></span>
      if is_correction { <span class="badge seal">{translate("Correction")}</span> }
    </label>
  </div>
}

view NeededForm(needed: NeededPractices) {
  var draft = Draft.of(needed)

  <section>
    <h2>{translate("When a fault looks gone")}</h2>
    <p class="muted">
      {translate(
        "A clear practice is a day, since the fault was last seen, on which someone watched the student's whole form. This number is for the whole circle."
      )}
    </p>
    <form
      class="needed"
      edits={edit @draft}
      key="needed"
      on.submit={
        await Server.ready.set_needed(form)
        toasts.show(translate("The number has been saved."), kind: :success)
      }
    >
      <Field label={translate("Clear practices needed")} inputmode="numeric" value={edit @draft}/>
      <button>{translate("Save")}</button>
    </form>
  </section>
}
