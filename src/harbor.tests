import ./geometry { direction, from_degrees }

fn hull_at(x: Int, y: Int, degrees_from_east: Int) -> Rect {
  Rect {
    center: meters(x, y),
    facing: direction(from_degrees(degrees_from_east)),
    half_length: 40 * meter,
    half_width: 10 * meter,
  }
}

fn dry_spots(harbor: Harbor, hull: Rect) -> List<Spot> {
  Spot.all.filter(spot => not harbor.has_water(hull, spot))
}

test "a tug lies square to the hull, just outside its spot" {
  expect tug_position(hull_at(100, 100, 0), :d) == upright(126, 110, 134, 126)
  expect tug_position(hull_at(100, 100, 0), :k) == upright(44, 90, 60, 98)
  expect tug_position(hull_at(100, 100, 90), :d).center == meters(82, 130)
}

// The water at each spot from A to L, in meters from her middle: its after and forward edges, and
// then its starboard and port ones.
const waters: List<(F64, F64, F64, F64)> = [
  (-34.0, -26.0, 10.0, 26.0),
  (-14.0, -6.0, 10.0, 26.0),
  (6.0, 14.0, 10.0, 26.0),
  (26.0, 34.0, 10.0, 26.0),
  (40.0, 56.0, 2.0, 10.0),
  (40.0, 56.0, -10.0, -2.0),
  (26.0, 34.0, -26.0, -10.0),
  (6.0, 14.0, -26.0, -10.0),
  (-14.0, -6.0, -26.0, -10.0),
  (-34.0, -26.0, -26.0, -10.0),
  (-56.0, -40.0, -10.0, -2.0),
  (-56.0, -40.0, 2.0, 10.0),
]

// A plain model of a tug's corners, in meters. It uses none of geometry.stet.
fn model_corners(x: Int, y: Int, degrees_from_east: Int, spot: Spot) -> List<(F64, F64)> {
  (aft, fore, starboard, port) = waters[Int(spot)]
  angle = F64(degrees_from_east).to_radians()
  [(fore, port), (aft, port), (aft, starboard), (fore, starboard)].map(
    ((ahead, to_port)) => (
      F64(x) + ahead * angle.cos() - to_port * angle.sin(),
      F64(y) + ahead * angle.sin() + to_port * angle.cos(),
    )
  )
}

test "every spot's water is where the model has it, at every heading" {
  for degrees_from_east in -360..=360 {
    for spot in Spot.all {
      corners = tug_position(hull_at(130, 70, degrees_from_east), spot).corners()
      for at, (x, y) in model_corners(130, 70, degrees_from_east, spot) {
        expect (F64(corners[at].x) - x * 1000.0).abs() < 3.0
        expect (F64(corners[at].y) - y * 1000.0).abs() < 3.0
      }
    }
  }
}

// Whether a point is within `margin` meters of land, going by the edges that the chart shows.
fn is_ashore(harbor: Harbor, x: F64, y: F64, margin: F64) -> Bool {
  is_off_chart = min(min(x, 312.0 - x), min(y, 176.0 - y)) < -margin
  if is_off_chart { return false }
  if min(min(x - 4.0, 308.0 - x), min(y - 8.0, 168.0 - y)) < margin { return true }
  match harbor {
    :quay => (x - 156.0).abs() < 8.0 + margin and y < 56.0 + margin
    :mole => (x - 152.0).abs() < 8.0 + margin and y > 88.0 - margin
    :dock => min((x - 202.0).abs(), (x - 254.0).abs()) < 6.0 + margin and y > 112.0 - margin
  }
}

// Sounds the outline every 10 cm or less. No pier is small enough to fit inside it.
fn touches_land(harbor: Harbor, corners: [(F64, F64)], margin: F64) -> Bool {
  for at, (x, y) in corners {
    (next_x, next_y) = corners[(at + 1) % 4]
    for step in 0..160 {
      share = F64(step) / 160.0
      if is_ashore(harbor, x + (next_x - x) * share, y + (next_y - y) * share, margin) {
        return true
      }
    }
  }

  false
}

test "all over each harbor, a spot is refused just when its tug would touch land" {
  harbor = each(Harbor.all)
  for x in 20..300 by 17 {
    for y in 20..160 by 11 {
      degrees_from_east = x * 7 + y * 13
      for spot in Spot.all {
        corners = model_corners(x, y, degrees_from_east, spot)
        if harbor.has_water(hull_at(x, y, degrees_from_east), spot) {
          expect not touches_land(harbor, corners, -0.003)
        } else {
          expect touches_land(harbor, corners, 0.053)
        }
      }
    }
  }
}

// The south quay's edge is at 8, and the hull's side is 10 from its middle.
test "a tug needs more than 16 meters between hull and quay" {
  expect dry_spots(:quay, hull_at(236, 35, 0)) == []
  expect dry_spots(:quay, hull_at(236, 34, 0)) == [:g, :h, :i, :j]
  expect dry_spots(:quay, hull_at(236, 34, 180)) == [:a, :b, :c, :d]
}

test "only the spots that a pier is near are lost" {
  expect dry_spots(:quay, hull_at(146, 70, 0)) == [:h]

  // The piers begin at 112, and the tugs at B and I reach to 114.
  expect dry_spots(:dock, hull_at(228, 120, 90)) == [:b, :c, :d, :e, :f, :g, :h, :i]
}

test "a tug can't reach over a thin pier to the water beyond it" {
  expect not Harbor.dock.has_water(hull_at(237, 120, 90), :g)
}

test "each berth is open water" {
  harbor = each(Harbor.all)
  berth = harbor.berth()
  inside = Rect { ..berth, half_length: berth.half_length - 1, half_width: berth.half_width - 1 }
  expect harbor.obstacle(inside) is none
}

test "each berth faces east, even the dock's" {
  expect each(Harbor.all).berth().facing == direction(0)
}
