// The dialogs in which the teacher adds a fault and edits one.
import editing { Draft }
import messages { translate }
import router
import widgets/dialog { AlertDialog }
import ../../share/fault { BodyArea, Fault, ListedFault }
import ../../src/faults
import ./layout { Field, LongField }
import ./words { area_name }

// This goes on to the new fault's screen, where it can be linked.
pub view NewFaultDialog(on.close) {
  var draft = Draft<Fault>.blank()

  <AlertDialog aria-label={translate("A new fault")} on.close={on.close()}>
    <h2>{translate("A new fault")}</h2>
    <form
      edits={edit @draft}
      key={1}
      on.submit={
        id = await Server.faults.add(form)
        form.reset()
        router.push("/faults/{id}")
      }
    >
      <FaultFields fault={edit @draft} on.cancel={on.close()}/>
    </form>
  </AlertDialog>
}

pub view EditFaultDialog(listed: ListedFault, on.close) {
  var draft = Draft.of(listed.fault)

  <AlertDialog aria-label={translate("Edit this fault")} on.close={on.close()}>
    <h2>{translate("Edit this fault")}</h2>
    <form
      edits={edit @draft}
      key={listed.id}
      on.submit={
        await Server.faults.update(listed.id, form)
        on.close()
      }
    >
      <FaultFields fault={edit @draft} on.cancel={on.close()}/>
    </form>
  </AlertDialog>
}

view FaultFields(edit fault: Draft<Fault>, on.cancel) {
  <Field label={translate("Fault name")} value={edit @fault.name} required autofocus/>
  <label>
    {translate("Part of the body")}
    <select value={edit @fault.area}>
      for area in BodyArea.all { <option value={area.name}>{area_name(area)}</option> }
    </select>
  </label>
  <LongField
    label={translate("What to look for")}
    hint={translate("Senior members see this as they take notes.")}
    value={edit @fault.sign}
  />
  <LongField
    label={translate("How to practice")}
    hint={translate("A student sees this while the fault is their correction.")}
    value={edit @fault.cue}
  />
  <footer>
    <button type="button" on.click={on.cancel()}>{translate("Cancel")}</button>
    <button class="primary">{translate("Save")}</button>
  </footer>
}
