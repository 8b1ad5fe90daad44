// The boxes that an observer ticks for one student. Each tick is saved as it's made.
import editing { Draft }
import icons { Icon }
import locale
import messages { translate }
import time { Date }
import ../../share/fault { BodyArea, Fault, ListedFault }
import ../../src/faults
import ../../src/notes { Practice, Remark, SheetRow, Tick }
import ./layout { BackLink, Shell }
import ./notes_screen { by_name }
import ./words { area_name }

table Say               | text: Literal? {
  next(name: Text)      | `Next: {name}`
  remark_on(name: Text) | `Remark on {name}`
}

Say is translated

view ChecklistScreen(id: Text, practice: Practice = :today) at "/notes/{id}" in Shell {
  live sheet = await Server.notes.sheet(practice)
  live listed = await Server.faults.list()
  live students = by_name(@sheet.students)

  <BackLink href="/notes?practice={practice.name}" label={translate("All students")}/>
  if @students.find_where(student => student.id == id) is some(position) {
    <Checklist student={@students[position]} day={@sheet.day} listed={@listed}/>
    <NextBar next={@students.get(position + 1)} practice={practice}/>
  } else {
    <p class="empty">{translate("That person isn't a student in the circle.")}</p>
  }
}

view Checklist(student: SheetRow, day: Date, listed: List<ListedFault>) {
  <title>{student.name}</title>
  <header><hgroup><h1>{student.name}</h1><p>{locale.date(day, :full)}</p></hgroup></header>
  if listed.is_empty() {
    <p class="empty">{translate("The teacher hasn't listed any faults yet.")}</p>
  }
  <div class="checklist">
    for area in BodyArea.all if listed.any(it => it.fault.area == area) {
      <section>
        <h2 class="eyebrow">{area_name(area)}</h2>
        for each in listed if each.fault.area == area {
          <FaultBox
            fault={each.fault}
            tick={Tick { student_id: student.id, fault_id: each.id, day }}
            remark={student.notes.first_where(note => note.fault_id == each.id)?.remark}
          />
        }
      </section>
    }
  </div>
}

view NextBar(next: SheetRow?, practice: Practice) {
  <footer class="next-bar">
    <span class="muted">{translate("Each tick is saved at once.")}</span>
    if next is some(student) {
      <a class="button primary" href="/notes/{student.id}?practice={practice.name}">
        {say(:next(student.name))}
        <Icon name={icons.arrow_right}/>
      </a>
    } else {
      <a class="button primary" href="/notes?practice={practice.name}">{translate("Finish")}</a>
    }
  </footer>
}

// `remark` is none until the box's tick has been saved.
view FaultBox(fault: Fault, tick: Tick, remark: Remark?) {
  live is_seen = Server.notes.set_seen.pending_for(tick)?.is_seen else (remark is not none)
  var is_remarking = false

  <div class="fault-box" class.is-seen={@is_seen}>
    <label>
      <input
        type="checkbox"
        aria-label={fault.name}
        checked={@is_seen}
        on.change={
          @is_remarking = false
          Server.notes.set_seen(tick, checked)
        }
      />
      <span><b>{fault.name}</b><small>{fault.sign}</small></span>
    </label>
    if @is_seen and remark is some(saved) {
      label = say(:remark_on(fault.name))
      if @is_remarking {
        <RemarkForm tick={tick} remark={saved} label={label} on.close={@is_remarking = false}/>
      } else {
        <button class="link" aria-label={label} on.click={@is_remarking = true}>
          <Icon name={icons.pencil}/>
          if saved.is_blank() {
            {translate("Add a remark for the teacher")}
          } else {
            <q>{saved}</q>
          }
        </button>
      }
    }
  </div>
}

view RemarkForm(tick: Tick, remark: Remark, label: Str, on.close) {
  var draft = Draft.of(remark)

  <form
    class="row"
    edits={edit @draft}
    key={"{tick.student_id} {tick.fault_id} {tick.day}"}
    on.submit={
      await Server.notes.set_remark(tick, form)
      on.close()
    }
  >
    <div><input aria-label={label} value={edit @draft} autofocus/></div>
    <button>{translate("Save")}</button>
  </form>
}
