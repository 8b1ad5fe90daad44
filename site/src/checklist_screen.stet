// The boxes that an observer ticks for one student. checklist_saving.stet saves what they enter,
// and says when they may leave.
import editing { Draft }
import form_state
import icons { Icon }
import locale
import messages { translate }
import notices { Notices }
import time { Date }
import widgets/dialog
import ../../share/fault { BodyArea, Fault, ListedFault }
import ../../src/faults
import ../../src/notes { MarkBox, Practice, Remark, SheetRow, Tick }
import ./checklist_saving { checklist_exit, remark_form_id, remark_sender, unsaved_box }
import ./layout { BackLink, Shell }
import ./notes_screen { by_name }
import ./words { area_name }

table Say               | text: Literal? {
  next(name: Text)      | `Next: {name}`
  remark_on(name: Text) | `Remark on {name}`
  untick(name: Text)    | `Untick {name} and delete its remark?`
}

Say is translated

view ChecklistScreen(id: Text, practice: Practice = :today) at "/notes/{id}" in Shell {
  live sheet = await Server.notes.sheet(practice)
  live listed = await Server.faults.list()
  live students = by_name(@sheet.students)

  <BackLink href="/notes?practice={practice.name}" label={translate("All students")}/>
  if @students.find_where(student => student.id == id) is some(position) {
    <Checklist student={@students[position]} day={@sheet.day} listed={@listed}/>
    <NextBar next={@students.get(position + 1)} practice={practice}>
      <WatchedBox student={@students[position]} day={@sheet.day}/>
    </NextBar>
  } else {
    <p class="empty">{translate("That person isn't a student in the circle.")}</p>
  }
}

view Checklist(student: SheetRow, day: Date, listed: List<ListedFault>) {
  live exit = checklist_exit(listed.map(it => it.id))

  <title>{student.name}</title>
  <header><hgroup><h1>{student.name}</h1><p>{locale.date(day, :full)}</p></hgroup></header>
  if listed.is_empty() {
    <p class="empty">{translate("The teacher hasn't listed any faults yet.")}</p>
  }
  <fieldset class="checklist" disabled={checklist_saving.is_moving_on}>
    for area in BodyArea.all if listed.any(it => it.fault.area == area) {
      <section>
        <h2 class="eyebrow">{area_name(area)}</h2>
        for each in listed if each.fault.area == area {
          <FaultBox
            fault={each.fault}
            student_name={student.name}
            tick={Tick { student_id: student.id, fault_id: each.id, day }}
            remark={student.notes.first_where(note => note.fault_id == each.id)?.remark}
            exit={@exit}
          />
        }
      </section>
    }
  </fieldset>
}

// This stays in sight, however far down the checklist they are.
view NextBar(next: SheetRow?, practice: Practice, children: view()) {
  <footer class="next-bar">
    // At the foot of the window, these would cover the boxes that they ask to have ticked again.
    <Notices class="alert danger unsaved">
      view show(notice) {
        if notice.code == unsaved_box {
          <span>{notice.text}</span><notices.Buttons notice={notice}/>
        }
      }
    </Notices>
    children()
    <span class="muted">{translate("Each tick is saved at once.")}</span>
    if next is some(student) {
      <a class="button primary" href="/notes/{student.id}?practice={practice.name}">
        {say(:next(student.name))}
        <Icon name={icons.arrow_right}/>
      </a>
    } else {
      <a class="button primary" href="/notes?practice={practice.name}">{translate("Finish")}</a>
    }
  </footer>
}

view WatchedBox(student: SheetRow, day: Date) {
  live box = MarkBox { student_id: student.id, day }
  live is_watched = Server.notes.set_watched.pending_for(@box)?.is_watched else student.is_watched
  label = translate("I watched their whole form")

  <div class="fault-box watched-box" class.is-watched={@is_watched}>
    <label>
      <input
        type="checkbox"
        aria-label={label}
        checked={@is_watched}
        disabled={checklist_saving.is_moving_on}
        on.change={checklist_saving.save_box(:mark(@box), checked, label, student.name)}
      />
      <span><b>{label}</b><small>{translate("Whatever is unticked wasn't seen.")}</small></span>
    </label>
  </div>
}

// `remark` is none until the box's tick has been saved.
view FaultBox(fault: Fault, student_name: Str, tick: Tick, remark: Remark?, exit: checklist_exit) {
  live is_seen = Server.notes.set_seen.pending_for(tick)?.is_seen else (remark is not none)
  var is_remarking = false

  fn untick() {
    (form_id, saved) = (remark_form_id(tick.fault_id), Text(remark else ""))
    if not saved.is_blank() or form_state.is_dirty(form_id) {
      is_sure = await dialog.confirm(
        say(:untick(fault.name)),
        accept: translate("Untick it"),
        is_destructive: true,
      )
      if not is_sure { return }

      // Otherwise the page would warn that what was typed may not have been saved.
      if form_state.is_dirty(form_id) { await form_state.enter(form_id, "remark", saved) }
    }

    @is_remarking = false
    checklist_saving.save_box(:tick(tick), false, fault.name, student_name)
  }

  <div class="fault-box" class.is-seen={@is_seen}>
    <label>
      <input
        type="checkbox"
        aria-label={fault.name}
        checked={@is_seen}
        on.change={
          if not checked { return await untick() }
          @is_remarking = false
          checklist_saving.save_box(:tick(tick), true, fault.name, student_name)
        }
      />
      <span><b>{fault.name}</b><small>{fault.sign}</small></span>
    </label>
    if @is_seen and remark is some(saved) {
      label = say(:remark_on(fault.name))
      if @is_remarking {
        <RemarkForm
          tick={tick}
          remark={saved}
          label={label}
          exit={exit}
          on.close={@is_remarking = false}
        />
      } else {
        <button class="link" aria-label={label} on.click={@is_remarking = true}>
          <Icon name={icons.pencil}/>
          if saved.is_blank() {
            {translate("Add a remark for the teacher")}
          } else {
            <q>{saved}</q>
          }
        </button>
      }
    }
  </div>
}

view RemarkForm(tick: Tick, remark: Remark, label: Str, exit: checklist_exit, on.close) {
  live id = remark_form_id(tick.fault_id)
  var draft = Draft.of(remark)
  var is_saved = false
  live sender = remark_sender(@id, exit)

  <form
    id={@id}
    class="row"
    edits={edit @draft}
    key={"{tick.student_id} {tick.fault_id} {tick.day}"}
    on.input={exit.cancel()}
    on.submit={
      // No `catch` would run for text that doesn't fit, or that has changed on another device.
      on_exit(() => if not @is_saved { @sender.stay() })
      await Server.notes.set_remark(tick, form)
      @is_saved = true
      on.close()
    }
  >
    <div><input name="remark" aria-label={label} value={edit @draft} autofocus/></div>
    <button>{translate("Save")}</button>
  </form>
}
