import ../../share/causes { SmallId, accepted }

test "nothing overlaps or is cut off, and each link runs left to right between its faults" (
  pairs: List<(SmallId, SmallId)>,
) {
  links = accepted(pairs)
  Arrangement { faults, routes, width, height } = arrange([1, 2, 3, 4, 5, 6], links)
  expect routes.map(route => route.link) == links
  for one in faults {
    expect 0 <= one.at.x <= width - box_width
    expect box_height / 2 <= one.at.y <= height - box_height / 2
    for other in faults {
      if other.id != one.id and other.at.x == one.at.x {
        expect (other.at.y - one.at.y).abs() > box_height
      }
    }
  }

  for Route { link, stops } in routes {
    expect stops.first() == faults[link.cause - 1].at and stops.last() == faults[link.effect - 1].at
    for i in 1..stops.size { expect stops[i].x == stops[i - 1].x + column_width }
    for bend in stops[1..stops.size - 1] {
      expect faults.all(it => it.at.x != bend.x or (it.at.y - bend.y).abs() > box_height / 2)
    }
  }
}

test "an empty map has no size" { expect arrange([], []).height == 0 }
