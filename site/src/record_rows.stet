// The rows of a student's record, with the teacher's buttons.
import calls
import icons { Icon }
import locale
import messages { translate }
import widgets/dialog
import widgets/toasts
import ../../src/absence { Absence }
import ../../src/students { OpenFault, ResolvedFault, ShownNote }
import ./double_taps { resolve_pause }
import ./pin_controls { PinButton, Pinned }

table Say                           | text: Literal? {
  resolve(name: Text)               | `Resolve {name}`
  is_resolved(name: Text)           | `{name} is resolved.`
  undo(name: Text)                  | `Undo resolving {name}`
  explains(count: Int)              | `{count, plural, one {Explains # other} other {Explains # others}}`
  explained_by(names: Text)         | `Explained by {names}`
  notes(count: Int)                 | `{count, plural, one {# note} other {# notes}}`
  last_seen(day: Text)              | `Last seen {day}`
  clear(count: Int)                 | `{count, plural, one {# clear practice} other {# clear practices}}`
  remove(observer: Text, day: Text) | `Remove the note by {observer} on {day}`
}

Say is translated

// `causes` has the names of the other open faults that lead to this one.
pub view OpenFaultRow(
  fault: OpenFault,
  name: Str,
  causes: List<Text>,
  is_correction: Bool,
  is_pinned: Bool,
  pause: resolve_pause,
) {
  live decision = calls.deciding_on(fault.evidence)

  <li class="card">
    <div class="row">
      <h3><a href="/faults/{fault.id}">{name}</a></h3>
      if is_correction { <span class="badge seal">{translate("Correction")}</span> }
      if is_correction and is_pinned { <Pinned/> }
      if fault.absence.looks_gone { <LooksGone/> }
      if not fault.explains.is_empty() {
        <span class="badge">{say(:explains(fault.explains.size))}</span>
      }
      <div class="row end">
        <PinButton
          class="ghost"
          student_id={fault.evidence.student_id}
          fault_id={fault.id}
          name={name}
          is_pinned={is_pinned}
        />
        <button
          class.primary={is_correction}
          aria-label={say(:resolve(name))}
          disabled={pause.is_on}
          on.click={
            await pause.after(() => await Server.students.resolve(@decision.seen))
            toasts.show(say(:is_resolved(name)), kind: :success)
          }
        >
          <Icon name={icons.check}/>
          {translate("Resolve")}
        </button>
      </div>
    </div>
    <p class="absence">{absence_text(fault.absence)}</p>
    if not causes.is_empty() {
      <p class="muted because">{say(:explained_by(locale.list(causes)))}</p>
    }
    if fault.notes.size <= 3 {
      <NoteList student_id={fault.evidence.student_id} notes={fault.notes}/>
    } else {
      <FoldedNotes student_id={fault.evidence.student_id} notes={fault.notes}/>
    }
  </li>
}

pub view LooksGone() {
  <span class="badge success">{translate("Looks gone")}</span>
}

pub fn absence_text(absence: Absence) -> Text {
  "{say(:last_seen(locale.date(absence.last_seen)))} · {say(:clear(absence.clear_practices))}"
}

pub view ResolvedRow(student_id: Str, resolved: ResolvedFault, name: Str) {
  <li>
    <div>
      <b>{name}</b>
      <small>{locale.date(resolved.day)}</small>
      if not resolved.notes.is_empty() {
        <FoldedNotes student_id={student_id} notes={resolved.notes}/>
      }
    </div>
    <button
      class="ghost small"
      aria-label={say(:undo(name))}
      on.click={await Server.students.undo_resolution(student_id, resolved.id)}
    >
      {translate("Undo")}
    </button>
  </li>
}

view FoldedNotes(student_id: Str, notes: List<ShownNote>) {
  <details class="more-notes">
    <summary>{say(:notes(notes.size))}</summary>
    <NoteList student_id={student_id} notes={notes}/>
  </details>
}

view NoteList(student_id: Str, notes: List<ShownNote>) {
  <ul class="notes">
    for note in notes { <NoteRow student_id={student_id} note={note}/> }
  </ul>
}

view NoteRow(student_id: Str, note: ShownNote) {
  live day = locale.date(note.day, :month_and_day)

  fn remove() {
    is_sure = await dialog.confirm(
      translate("Remove this note as a mistake?"),
      detail: translate("If the fault was there and has gone, resolve it instead."),
      accept: translate("Remove it"),
      is_destructive: true,
    )
    if is_sure { await Server.students.remove_note(student_id, note.id) }
  }

  <li>
    <p>
      <span class="muted">"{@day} · "</span>
      {note.observer}
      if not note.remark.is_blank() { " " <q>{note.remark}</q> }
    </p>
    <button
      class="ghost icon small"
      aria-label={say(:remove(note.observer, @day))}
      on.click={await remove()}
    >
      <Icon name={icons.x}/>
    </button>
  </li>
}
