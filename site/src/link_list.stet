// A fault's direct causes or effects, with a form to add one.
import icons { Icon }
import messages { translate }
import ../../share/causes { Link }
import ../../share/chart { Chart }
import ../../share/fault { BodyArea, FaultId, ListedFault }
import ../../src/links
import ./words { area_name }

pub type Side = causes | effects

table Say            | text: Literal? {
  unlink(name: Text) | `Remove the link with {name}`
}

Say is translated

pub view LinkList(chart: Chart, id: FaultId, side: Side) {
  live linked = chart.faults.filter(other => chart.links.has(link_with(id, side, other.id)))
  live offered = chart.faults.filter(other => other.id != id and not @linked.has(other))

  fn add_link(other: FaultId) {
    link = link_with(id, side, other)
    await Server.links.add(link.cause, link.effect)
  }

  <section class="card stack {side.name}">
    <h2>
      if side is :causes { {translate("Can come from")} } else { {translate("Can lead to")} }
    </h2>
    if @linked.is_empty() {
      <p class="muted">{translate("Nothing so far.")}</p>
    } else {
      <ul class="list">
        for other in @linked {
          <LinkRow other={other} link={link_with(id, side, other.id)}/>
        }
      </ul>
    }
    if not @offered.is_empty() {
      <form
        class="row link-form"
        on.submit={
          await add_link(form)
          form.reset()
        }
      >
        <div>
          <FaultSelect
            offered={@offered}
            aria-label={
              if side is :causes { translate("Another cause") } else { translate("Another effect") }
            }
          />
        </div>
        <button>
          if side is :causes { {translate("Add cause")} } else { {translate("Add effect")} }
        </button>
      </form>
    }
  </section>
}

fn link_with(id: FaultId, side: Side, other: FaultId) -> Link {
  match side {
    :causes => Link { cause: other, effect: id }
    :effects => Link { cause: id, effect: other }
  }
}

view LinkRow(other: ListedFault, link: Link) {
  <li>
    <div><a href="/faults/{other.id}">{other.fault.name}</a></div>
    <button
      class="ghost icon"
      aria-label={say(:unlink(other.fault.name))}
      on.click={await Server.links.remove(link.cause, link.effect)}
    >
      <Icon name={icons.x}/>
    </button>
  </li>
}

view FaultSelect(offered: List<ListedFault>, ...select) {
  <select name="other" required ...>
    <option value="">{translate("Choose a fault…")}</option>
    for area in BodyArea.all if offered.any(it => it.fault.area == area) {
      <optgroup label={area_name(area)}>
        for other in offered if other.fault.area == area {
          <option value={other.id}>{other.fault.name}</option>
        }
      </optgroup>
    }
  </select>
}
