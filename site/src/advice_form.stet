// The teacher's own word to a student about their correction.
import editing { Draft }
import icons { Icon }
import messages { translate }
import ../../share/fault { FaultId, Guidance }
import ../../src/students
import ./layout { LongField }

pub view AdviceEditor(student_id: Str, fault_id: FaultId, advice: Guidance) {
  var is_editing = false

  if @is_editing {
    <AdviceForm
      student_id={student_id}
      fault_id={fault_id}
      advice={advice}
      on.close={@is_editing = false}
    />
  } else {
    if not advice.is_blank() { <blockquote class="advice guidance">{advice}</blockquote> }
    <button class="link" on.click={@is_editing = true}>
      <Icon name={icons.pencil}/>
      if advice.is_blank() {
        {translate("Add a personal word")}
      } else {
        {translate("Edit your word")}
      }
    </button>
  }
}

view AdviceForm(student_id: Str, fault_id: FaultId, advice: Guidance, on.close) {
  var draft = Draft.of(advice)

  <form
    edits={edit @draft}
    key={"{student_id} {fault_id}"}
    on.submit={
      await Server.students.advise(student_id, fault_id, form)
      on.close()
    }
  >
    <LongField
      label={translate("Your word")}
      hint={translate("They see it whenever this fault is their correction.")}
      value={edit @draft}
      autofocus
    />
    <footer>
      <button type="button" on.click={on.close()}>{translate("Cancel")}</button>
      <button>{translate("Save")}</button>
    </footer>
  </form>
}
