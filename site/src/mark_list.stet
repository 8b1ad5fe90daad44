// Who watched a student's whole form, and on which days, for the teacher.
import icons { Icon }
import locale
import messages { translate }
import widgets/dialog
import ../../src/students { ShownMark }

table Say                           | text: Literal? {
  remove(observer: Text, day: Text) | `Remove the mark by {observer} on {day}`
}

Say is translated

// A student gains a mark or two at every practice, for years.
const marks_at_first = 10

pub view MarkList(student_id: Str, marks: List<ShownMark>) {
  var shows_all = false
  live shown = if @shows_all { marks.size } else { min(marks.size, marks_at_first) }

  <section class="marks">
    <h2>{translate("Who watched")}</h2>
    if marks.is_empty() {
      <p class="muted">{translate("Nobody has watched their whole form yet.")}</p>
    }
    <ul class="notes">
      for mark in marks[..@shown] key "{mark.day} {mark.observer_id}" {
        <MarkRow student_id={student_id} mark={mark}/>
      }
    </ul>
    if @shown < marks.size {
      <button class="link" on.click={@shows_all = true}>{translate("Show earlier marks")}</button>
    }
  </section>
}

view MarkRow(student_id: Str, mark: ShownMark) {
  live day = locale.date(mark.day)

  fn remove() {
    is_sure = await dialog.confirm(
      translate("Remove this mark as a mistake?"),
      accept: translate("Remove it"),
      is_destructive: true,
    )
    if is_sure {
      await Server.students.remove_mark(student_id, mark.day, mark.observer_id)
    }
  }

  <li>
    <p><span class="muted">"{@day} · "</span>{mark.observer}</p>
    <button
      class="ghost icon small"
      aria-label={say(:remove(mark.observer, @day))}
      on.click={await remove()}
    >
      <Icon name={icons.x}/>
    </button>
  </li>
}
