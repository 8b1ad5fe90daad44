// A drawing of faults, with an arrow from each to those that it leads to.
import messages { translate }
import extra/zoomable { Zoomable }
import ../../share/causes
import ../../share/chart { Chart }
import ../../share/fault { FaultId }
import ./map_layout { PlacedFault, Point, Route, box_height, box_width }

// `chosen` is drawn in red, and so are the arrows that follow from it. The faults in `faint` are
// only there to complete a chain.
pub view FaultMap(
  chart: Chart,
  ids: List<FaultId>,
  chosen: FaultId? = none,
  faint: List<FaultId> = [],
) {
  live map = map_layout.arrange(ids, chart.links)
  live following = if chosen is some(id) {
    causes.effects_of(chart.links, id).keys() + [id]
  } else {
    []
  }

  live width = @map.width + 2 * margin

  <Zoomable label={translate("Which faults lead to which")} class="fault-map" most={4.0}>
    <svg
      viewBox="{-margin} {-margin} {@width} {@map.height + 2 * margin}"
      style.max-width="{@width}px"
    >
      for route in @map.routes {
        <Arrow route={route} chart={chart} is_marked={@following.has(route.link.cause)}/>
      }
      for placed in @map.faults {
        <FaultBox
          placed={placed}
          name={chart.name_of(placed.id)}
          class.is-chosen={placed.id == chosen}
          class.is-faint={faint.has(placed.id)}
        />
      }
    </svg>
  </Zoomable>
}

const margin = 24

view FaultBox(placed: PlacedFault, name: Str, ...a) {
  <foreignObject
    x={placed.at.x}
    y={placed.at.y - box_height / 2}
    width={box_width}
    height={box_height}
  >
    <a href="/faults/{placed.id}" title={name} draggable="false" ...><span>{name}</span></a>
  </foreignObject>
}

view Arrow(route: Route, chart: Chart, is_marked: Bool) {
  end = route.stops.last() else return

  <g
    class="arrow"
    class.marked={is_marked}
    role="img"
    aria-label="{chart.name_of(route.link.cause)} → {chart.name_of(route.link.effect)}"
  >
    <path d={curve(route.stops)}/>
    <path class="tip" d="M{end.x - 1} {end.y}l-9 -5v10z"/>
  </g>
}

// It leaves each stop by its right edge, and bends over to the left edge of the next.
fn curve(stops: [Point]) -> Text {
  var path = ""
  for i in 1..stops.size {
    (from, to) = (stops[i - 1], stops[i])
    (start, end) = (from.x + box_width, to.x - 9)
    middle = (start + end) / 2
    path.add(if i == 1 { "M{start} {from.y}" } else { "H{start}" })
    path.add("C{middle} {from.y} {middle} {to.y} {end} {to.y}")
  }

  path
}
