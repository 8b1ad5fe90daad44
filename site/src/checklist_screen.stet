// The boxes that an observer ticks for one student. Each tick or mark is saved as it's made, and
// each remark by the time that they leave. Leaving waits for all of those.
import calls { CallError }
import editing { Draft }
import form_state
import icons { Icon }
import locale
import messages { translate }
import notices { Notices }
import router { hold_before_leaving }
import time { Date }
import widgets/dialog
import ../../share/fault { BodyArea, Fault, FaultId, ListedFault }
import ../../src/faults
import ../../src/notes { MarkBox, Practice, Remark, SheetRow, Tick }
import ./layout { BackLink, Shell }
import ./notes_screen { by_name }
import ./words { area_name }

table Say                                        | text: Literal? {
  next(name: Text)                               | `Next: {name}`
  remark_on(name: Text)                          | `Remark on {name}`
  untick(name: Text)                             | `Untick {name} and delete its remark?`
  not_saved(box: Text, name: Text, reason: Text) | `Your change to “{box}” wasn't saved for {name}. {reason}`
  in_doubt(box: Text, name: Text)                | `Your change to “{box}” may not have been saved for {name}. Please check.`
}

Say is translated

type Box = tick(Tick) | mark(MarkBox)

const unsaved_box = "unsaved_box"  // The code of a notice from `save_box`.
var failed_saves = 0

// A notice can outlast the checklist, so it says whose box it's about.
action save_box(box: Box, is_on: Bool, label: Text, student_name: Text) {
  overlap if running

  {
    match box {
      :tick(tick) => await Server.notes.set_seen(tick, is_on)
      :mark(mark) => await Server.notes.set_watched(mark, is_on)
    }
  } catch error {
    @failed_saves += 1
    message = if error.kind is :uncertain {
      say(:in_doubt(label, student_name))
    } else {
      say(:not_saved(label, student_name, error.message))
    }

    // After a sign-in, the page would reword a `:signed_out` notice, and drop the name.
    kind = if error.kind is :signed_out { calls.CallErrorKind.failed } else { error.kind }
    fail CallError { ..error, kind, message, code: unsaved_box }
  }
}

// The checklist stays up while the next screen loads. It's too late then to hold the move for a
// save, so it takes nothing more.
live is_moving_on = router.url != router.shown_url()

view ChecklistScreen(id: Text, practice: Practice = :today) at "/notes/{id}" in Shell {
  live sheet = await Server.notes.sheet(practice)
  live listed = await Server.faults.list()
  live students = by_name(@sheet.students)

  <BackLink href="/notes?practice={practice.name}" label={translate("All students")}/>
  if @students.find_where(student => student.id == id) is some(position) {
    <Checklist student={@students[position]} day={@sheet.day} listed={@listed}/>
    <NextBar next={@students.get(position + 1)} practice={practice}>
      <WatchedBox student={@students[position]} day={@sheet.day}/>
    </NextBar>
  } else {
    <p class="empty">{translate("That person isn't a student in the circle.")}</p>
  }
}

view Checklist(student: SheetRow, day: Date, listed: List<ListedFault>) {
  live is_typing = listed.any(it => form_state.is_dirty(remark_form_id(it.id)))
  live is_unsaved = @is_typing or save_box.running

  // While a move is held, each remark's form sends itself, and cancels the move if that fails.
  live leaving = hold_before_leaving(@is_unsaved, translate("Leave without saving your changes?"))

  task leave_once_saved {
    run while @leaving.is_held

    failed_before = @failed_saves
    await until @failed_saves != failed_before or not @is_unsaved
    if @failed_saves == failed_before { @leaving.go_on() } else { @leaving.cancel() }
  }

  <title>{student.name}</title>
  <header><hgroup><h1>{student.name}</h1><p>{locale.date(day, :full)}</p></hgroup></header>
  if listed.is_empty() {
    <p class="empty">{translate("The teacher hasn't listed any faults yet.")}</p>
  }
  <fieldset class="checklist" disabled={@is_moving_on}>
    for area in BodyArea.all if listed.any(it => it.fault.area == area) {
      <section>
        <h2 class="eyebrow">{area_name(area)}</h2>
        for each in listed if each.fault.area == area {
          <FaultBox
            fault={each.fault}
            student_name={student.name}
            tick={Tick { student_id: student.id, fault_id: each.id, day }}
            remark={student.notes.first_where(note => note.fault_id == each.id)?.remark}
            leaving={@leaving}
          />
        }
      </section>
    }
  </fieldset>
}

// This stays in sight, however far down the checklist they are.
view NextBar(next: SheetRow?, practice: Practice, children: view()) {
  <footer class="next-bar">
    // At the foot of the window, these would cover the boxes that they ask to have ticked again.
    <Notices class="alert danger unsaved">
      view show(notice) {
        if notice.code == unsaved_box {
          <span>{notice.text}</span><notices.Buttons notice={notice}/>
        }
      }
    </Notices>
    children()
    <span class="muted">{translate("Each tick is saved at once.")}</span>
    if next is some(student) {
      <a class="button primary" href="/notes/{student.id}?practice={practice.name}">
        {say(:next(student.name))}
        <Icon name={icons.arrow_right}/>
      </a>
    } else {
      <a class="button primary" href="/notes?practice={practice.name}">{translate("Finish")}</a>
    }
  </footer>
}

view WatchedBox(student: SheetRow, day: Date) {
  live box = MarkBox { student_id: student.id, day }
  live is_watched = Server.notes.set_watched.pending_for(@box)?.is_watched else student.is_watched
  label = translate("I watched their whole form")

  <div class="fault-box watched-box" class.is-watched={@is_watched}>
    <label>
      <input
        type="checkbox"
        aria-label={label}
        checked={@is_watched}
        disabled={@is_moving_on}
        on.change={save_box(:mark(@box), checked, label, student.name)}
      />
      <span><b>{label}</b><small>{translate("Whatever is unticked wasn't seen.")}</small></span>
    </label>
  </div>
}

// `remark` is none until the box's tick has been saved.
view FaultBox(
  fault: Fault,
  student_name: Str,
  tick: Tick,
  remark: Remark?,
  leaving: hold_before_leaving,
) {
  live is_seen = Server.notes.set_seen.pending_for(tick)?.is_seen else (remark is not none)
  var is_remarking = false

  fn untick() {
    (form_id, saved) = (remark_form_id(tick.fault_id), Text(remark else ""))
    if not saved.is_blank() or form_state.is_dirty(form_id) {
      is_sure = await dialog.confirm(
        say(:untick(fault.name)),
        accept: translate("Untick it"),
        is_destructive: true,
      )
      if not is_sure { return }

      // Otherwise the page would warn that what was typed may not have been saved.
      if form_state.is_dirty(form_id) { await form_state.enter(form_id, "remark", saved) }
    }

    @is_remarking = false
    save_box(:tick(tick), false, fault.name, student_name)
  }

  <div class="fault-box" class.is-seen={@is_seen}>
    <label>
      <input
        type="checkbox"
        aria-label={fault.name}
        checked={@is_seen}
        on.change={
          if not checked { return await untick() }
          @is_remarking = false
          save_box(:tick(tick), true, fault.name, student_name)
        }
      />
      <span><b>{fault.name}</b><small>{fault.sign}</small></span>
    </label>
    if @is_seen and remark is some(saved) {
      label = say(:remark_on(fault.name))
      if @is_remarking {
        <RemarkForm
          tick={tick}
          remark={saved}
          label={label}
          leaving={leaving}
          on.close={@is_remarking = false}
        />
      } else {
        <button class="link" aria-label={label} on.click={@is_remarking = true}>
          <Icon name={icons.pencil}/>
          if saved.is_blank() {
            {translate("Add a remark for the teacher")}
          } else {
            <q>{saved}</q>
          }
        </button>
      }
    }
  </div>
}

fn remark_form_id(fault_id: FaultId) -> Text { "remark-{fault_id}" }

view RemarkForm(tick: Tick, remark: Remark, label: Str, leaving: hold_before_leaving, on.close) {
  live id = remark_form_id(tick.fault_id)
  var draft = Draft.of(remark)
  var is_saved = false

  // The reason is shown in this form, which may be far from the link that was tapped.
  fn stay() {
    if leaving.is_held { Window.scroll_into_view(@id) }
    leaving.cancel()
  }

  task save_to_leave {
    run while leaving.is_held

    if form_state.is_dirty(@id) { Window.click_match("#{@id} > button", 0) }
  }

  <form
    id="remark-{tick.fault_id}"
    class="row"
    edits={edit @draft}
    key={"{tick.student_id} {tick.fault_id} {tick.day}"}
    on.input={leaving.cancel()}
    on.submit={
      // No `catch` would run for text that doesn't fit, or that has changed on another device.
      on_exit(() => if not @is_saved { stay() })
      await Server.notes.set_remark(tick, form)
      @is_saved = true
      on.close()
    }
  >
    <div><input name="remark" aria-label={label} value={edit @draft} autofocus/></div>
    <button>{translate("Save")}</button>
  </form>
}
