import ./geometry { direction, from_degrees }

fn hull_at(x: Int, y: Int, degrees: Int) -> Rect {
  Rect {
    center: meters(x, y),
    facing: direction(from_degrees(degrees)),
    half_length: 40 * meter,
    half_width: 10 * meter,
  }
}

fn dry_spots(harbor: Harbor, hull: Rect) -> List<Spot> {
  Spot.all.filter(spot => not harbor.has_water(hull, spot))
}

test "a tug lies square to the hull, just outside its spot" {
  expect tug_position(hull_at(100, 100, 0), :d) == upright(126, 110, 134, 126)
  expect tug_position(hull_at(100, 100, 0), :k) == upright(44, 90, 60, 98)
  expect tug_position(hull_at(100, 100, 90), :d).center == meters(82, 130)
}

// The south quay's edge is at 8, and the hull's side is 10 from its middle.
test "a tug needs more than 16 meters between hull and quay" {
  expect dry_spots(:quay, hull_at(236, 35, 0)) == []
  expect dry_spots(:quay, hull_at(236, 34, 0)) == [:g, :h, :i, :j]
  expect dry_spots(:quay, hull_at(236, 34, 180)) == [:a, :b, :c, :d]
}

test "only the spots that a pier is near are lost" {
  expect dry_spots(:quay, hull_at(146, 70, 0)) == [:h]

  // The piers begin at 112, and the tugs at B and I reach to 114.
  expect dry_spots(:dock, hull_at(228, 120, 90)) == [:b, :c, :d, :e, :f, :g, :h, :i]
}

test "a tug can't reach over a thin pier to the water beyond it" {
  expect not Harbor.dock.has_water(hull_at(237, 120, 90), :g)
}

test "each berth is open water" {
  harbor = each(Harbor.all)
  berth = harbor.berth()
  inside = Rect { ..berth, half_length: berth.half_length - 1, half_width: berth.half_width - 1 }
  expect harbor.obstacle(inside) is none
}
