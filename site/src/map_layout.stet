// Arranges faults for drawing, with each to the right of its causes. A link that skips a column
// gets a slot of its own there, so that it never runs behind another fault.
import ../../share/causes { Link, Links }
import ../../share/fault { FaultId }

pub const box_width = 180
pub const box_height = 48
const column_width = 260
const row_gap = 14

// A box's left edge, and the height of its middle.
pub data Point { x: Int, y: Int }

pub data PlacedFault { key id: FaultId, at: Point }

// `stops` has the boxes at both ends, and the slots between them.
pub data Route { key link: Link, stops: List<Point> }

pub data Arrangement { faults: List<PlacedFault>, routes: List<Route>, width: Int, height: Int }

// `neighbors` has the positions of the slots that this one is joined to.
data Slot { column: Int, height: Int, y: Int, neighbors: List<Int> = [] }

// Links to faults that aren't in `ids` are left out.
pub fn arrange(ids: [FaultId], all_links: Links) -> Arrangement {
  links = all_links.filter(link => ids.has(link.cause) and ids.has(link.effect))
  columns = columns_of(ids, links)
  var slots = List<Slot>()
  for i, id in ids {
    slots.push(Slot { column: columns.get(id) else 0, height: box_height, y: i * box_height })
  }

  paths = links.map(
    link => join(edit slots, ids.find(link.cause) else never, ids.find(link.effect) else never)
  )
  settle(edit slots)
  points = slots.map(slot => Point { x: slot.column * column_width, y: slot.y })
  Arrangement {
    faults: List.filled_by(ids.size, i => PlacedFault { id: ids[i], at: points[i] }),
    routes: List.filled_by(links.size, i => Route {
      link: links[i],
      stops: paths[i].map(slot => points[slot]),
    }),
    width: points.map(point => point.x + box_width).max() else 0,
    height: slots.map(slot => slot.y + slot.height / 2).max() else 0,
  }
}

// A fault's column is the length of the longest chain that leads to it. No chain is longer than the
// list of faults, since there are no loops.
fn columns_of(ids: [FaultId], links: [Link]) -> Map<FaultId, Int> {
  var columns = Map<FaultId, Int>()
  for _ in ids {
    for link in links {
      after_cause = (columns.get(link.cause) else 0) + 1
      columns[link.effect] = max(columns.get(link.effect) else 0, after_cause)
    }
  }

  columns
}

// Adds a slot in each column between two others, and returns all the slots along the way.
fn join(edit slots: List<Slot>, first: Int, last: Int) -> List<Int> {
  var path: List<Int> = [first]
  for column in slots[first].column + 1..slots[last].column {
    path.push(slots.size)
    slots.push(Slot { column, height: 0, y: slots[first].y })
  }

  path.push(last)
  for i in 1..path.size {
    slots[path[i - 1]].neighbors.push(path[i])
    slots[path[i]].neighbors.push(path[i - 1])
  }

  path
}

// Draws each slot toward its neighbors, round after round, which straightens links and uncrosses
// most of them.
fn settle(edit slots: List<Slot>) {
  last_column = slots.map(slot => slot.column).max() else return
  for _ in 0..24 {
    for column in 0..=last_column { settle_column(edit slots, column) }
  }

  top = slots.map(slot => slot.y - slot.height / 2).min() else return
  for edit slot in slots { slot.y -= top }
}

fn settle_column(edit slots: List<Slot>, column: Int) {
  var wanted = List<(Int, Int)>()
  for i, slot in slots {
    if slot.column == column { wanted.push((wanted_y(slots, slot), i)) }
  }

  // Each slot is pushed down until it's clear of the one above, and then they all move back up by
  // the average push.
  var clear_from: Int? = none, total_push = 0
  for (y, i) in wanted.sorted() {
    half = slots[i].height / 2
    slots[i].y = if clear_from is some(edge) { max(y, edge + half) } else { y }
    total_push += slots[i].y - y
    clear_from = slots[i].y + half + row_gap
  }

  for (_, i) in wanted { slots[i].y -= total_push / wanted.size }
}

// Every slot is drawn a little toward the top too, so that unconnected groups don't stay far apart.
fn wanted_y(slots: [Slot], slot: Slot) -> Int {
  if slot.neighbors.is_empty() { return slot.y * 3 / 4 }
  slot.neighbors.sum(other => slots[other].y) / slot.neighbors.size * 15 / 16
}
