// One fault, as the teacher sees it.
import calls
import icons { Icon }
import messages { translate }
import router
import widgets/dialog
import ../../share/fault { FaultId, ListedFault }
import ../../src/faults
import ../../src/links
import ./fault_forms { EditFaultDialog }
import ./fault_map { FaultMap }
import ./layout { BackLink, Shell }
import ./link_list { LinkList }
import ./words { area_name }

view FaultScreen(id: FaultId) at "/faults/{id}" in Shell {
  live listed = await Server.faults.one(id)
  live chart = await Server.links.chart()
  live fault = @listed.fault
  live family = @chart.family_of(id)
  var is_editing = false

  <title>{@fault.name}</title>
  <BackLink href="/faults" label={translate("All faults")}/>
  <header>
    <hgroup><h1>{@fault.name}</h1><p>{area_name(@fault.area)}</p></hgroup>
    <button on.click={@is_editing = true}><Icon name={icons.pencil}/>{translate("Edit")}</button>
    <DeleteButton listed={@listed}/>
  </header>
  if @is_editing {
    <EditFaultDialog listed={@listed} on.close={@is_editing = false}/>
  }
  <div class="columns">
    <GuidanceText title={translate("What to look for")} text={@fault.sign}/>
    <GuidanceText title={translate("How to practice")} text={@fault.cue}/>
  </div>
  <div class="columns">
    <LinkList chart={@chart} id={id} side={:causes}/>
    <LinkList chart={@chart} id={id} side={:effects}/>
  </div>
  if not @family.is_empty() { <FaultMap chart={@chart} ids={@family} chosen={id}/> }
}

view GuidanceText(title: Str, text: Str) {
  <div>
    <h2 class="eyebrow">{title}</h2>
    if text.is_blank() {
      <p class="muted">{translate("Nothing has been written yet.")}</p>
    } else {
      <p class="guidance">{text}</p>
    }
  </div>
}

view DeleteButton(listed: ListedFault) {
  live decision = calls.deciding_on(listed)

  <button
    class="ghost"
    on.click={
      is_sure = await dialog.confirm(
        translate("Delete this fault and its links?"),
        accept: translate("Delete it"),
        is_destructive: true,
      )
      if is_sure {
        await Server.faults.delete(@decision.seen)
        router.replace("/faults")
      }
    }
  >
    <Icon name={icons.trash_2}/>
    {translate("Delete")}
  </button>
}
