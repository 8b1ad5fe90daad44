// The teacher's list of faults.
import icons { Icon }
import messages { translate }
import ../../share/fault { BodyArea, ListedFault }
import ../../src/common_faults { Language }
import ../../src/links
import ./fault_forms { NewFaultDialog }
import ./fault_map { FaultMap }
import ./layout { Shell }
import ./words { area_name, is_chinese }

view FaultsScreen() at "/faults" in Shell {
  live chart = await Server.links.chart()
  var is_adding = false

  <title>{translate("Faults")}</title>
  <header>
    <hgroup>
      <h1>{translate("Faults")}</h1>
      <p>{translate("What goes wrong, and what it leads to.")}</p>
    </hgroup>
    <button class="primary" on.click={@is_adding = true}>
      <Icon name={icons.plus}/>
      {translate("Add a fault")}
    </button>
  </header>
  if @is_adding { <NewFaultDialog on.close={@is_adding = false}/> }
  if @chart.faults.is_empty() {
    <NoFaults/>
  } else {
    if not @chart.links.is_empty() { <FaultMap chart={@chart} ids={@chart.linked()}/> }
    <div class="areas">
      for area in BodyArea.all {
        <AreaList area={area} listed={@chart.faults.filter(it => it.fault.area == area)}/>
      }
    </div>
  }
}

view NoFaults() {
  live language: Language = if is_chinese() { :chinese } else { :english }

  <div class="empty">
    <p>
      {translate(
        "List the faults that you often see, or start from some common ones and make them your own."
      )}
    </p>
    <button on.click={await Server.common_faults.load(@language)}>
      {translate("Start from common faults")}
    </button>
  </div>
}

view AreaList(area: BodyArea, listed: List<ListedFault>) {
  if not listed.is_empty() {
    <section>
      <h2 class="eyebrow">{area_name(area)}</h2>
      <ul class="list">
        for each in listed {
          <li>
            <div>
              <a href="/faults/{each.id}">{each.fault.name}</a><small>{each.fault.sign}</small>
            </div>
          </li>
        }
      </ul>
    </section>
  }
}
