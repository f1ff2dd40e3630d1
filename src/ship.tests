import ./geometry { to_degrees }
import ./tug { Order, combined }

// Tests place her by degrees counterclockwise from east, as the code does. So 0 is what the chart
// calls heading 090, and 90 is its 000.
pub fn ship_at(x: Int, y: Int, degrees_from_east: Int, velocity: Vector = Vector {}) -> Ship {
  Ship { position: meters(x, y), heading: from_degrees(degrees_from_east), velocity }
}

// Twice her kinetic energy, divided by her mass.
fn Ship.energy(self) -> Int {
  @velocity.dot(@velocity) + @spin * @spin / unit * inertia / unit
}

test "she enters every harbor in open water" {
  harbor = each(Harbor.all)
  expect harbor.obstacle(entering(harbor).hull()) is none
}

test "her momentum carries over" {
  var ship = ship_at(100, 100, 0, meters(10, 0))
  expect ship.sail(:quay, Effort {}) == []
  expect ship == ship_at(110, 100, 0, Vector { x: 9500 })
}

test "three tugs at full power need three turns to stop her" {
  var ship = ship_at(100, 100, 0, meters(14, 0))
  for _ in 0..3 {
    expect ship.velocity.x > 0
    _ = ship.sail(:quay, Effort { ahead: -9 })
  }

  expect ship.velocity.x < 0
}

test "a push acts in the ship's own frame, and both slides and swings her" {
  var ship = ship_at(150, 110, 90)
  _ = ship.sail(:quay, Order.work(:push, :d, 2).effort())
  expect ship.position == meters(151, 110)
  expect to_degrees(ship.heading).to_fixed(1) == "87.0"
}

// From the picture in the help: where each spot from A to L is, in meters ahead and to port, and
// which way a push there sends her.
const pushes: List<(F64, F64, F64, F64)> = [
  (-30.0, 10.0, 0.0, -1.0),
  (-10.0, 10.0, 0.0, -1.0),
  (10.0, 10.0, 0.0, -1.0),
  (30.0, 10.0, 0.0, -1.0),
  (40.0, 6.0, -1.0, 0.0),
  (40.0, -6.0, -1.0, 0.0),
  (30.0, -10.0, 0.0, 1.0),
  (10.0, -10.0, 0.0, 1.0),
  (-10.0, -10.0, 0.0, 1.0),
  (-30.0, -10.0, 0.0, 1.0),
  (-40.0, -6.0, 1.0, 0.0),
  (-40.0, 6.0, 1.0, 0.0),
]

type Degrees = Int where -360 <= it <= 360
type Pace = Int where -14 <= it <= 14  // Any faster, and she could reach a pier within the turn.

// The model is in meters and radians, and adds up the tugs one by one. The code rounds each of a
// turn's 50 steps, by up to 1 mm and 0.00001 radians.
test "in open water, she moves as a plain model says" (
  degrees_from_east: Degrees,
  east: Pace,
  north: Pace,
  swing: Pace,
  orders: [Order; 5],
) {
  heading = F64(degrees_from_east).to_radians()
  var x_speed = F64(east), y_speed = F64(north), spin = F64(swing).to_radians()
  for order in orders {
    :work(action, spot, power) = order else continue
    (ahead, to_port, forward, leftward) = pushes[Int(spot)]
    gain = F64(power) * if action is :push { 0.5 } else { -0.5 }
    x_speed += gain * (forward * heading.cos() - leftward * heading.sin())
    y_speed += gain * (forward * heading.sin() + leftward * heading.cos())
    spin += gain * (ahead * leftward - to_port * forward) * 12.0 / (80.0 * 80.0 + 20.0 * 20.0)
  }

  var ship = ship_at(236, 88, degrees_from_east, meters(east, north))
  ship.spin = from_degrees(swing)
  expect ship.sail(:quay, combined(orders)) == []
  expect (F64(ship.position.x) / 1000.0 - (236.0 + x_speed)).abs() < 0.052
  expect (F64(ship.position.y) / 1000.0 - (88.0 + y_speed)).abs() < 0.052
  expect (F64(ship.heading) / 100_000.0 - (heading + spin)).abs() < 0.00052
  expect (F64(ship.velocity.x) / 1000.0 - x_speed * 0.95).abs() < 0.003
  expect (F64(ship.velocity.y) / 1000.0 - y_speed * 0.95).abs() < 0.003
  expect (F64(ship.spin) / 100_000.0 - spin * 0.85).abs() < 0.00003
}

test "she bounces off a wall, however fast she comes" {
  var ship = ship_at(265, 100, 0, meters(each(4, 20, 100), 0))
  blow = ship.sail(:quay, Effort {})[0]
  expect blow.pier == "east wall" and blow.point.x == half_length
  expect ship.velocity.x < 0
}

test "a pier's corner strikes her side, and swings her" {
  var ship = ship_at(128, 66, 10, meters(0, -4))
  [blow] = ship.sail(:quay, Effort {}) else panic("expected one blow")
  expect blow.pier == "jetty" and 3900 < blow.speed < 4000
  expect (blow.point.minus(meters(18, -10))).length() < meter
  expect ship.spin > 0
}

test "she slides along a quay that she's pressed against" {
  var ship = ship_at(100, 157, 0, meters(10, 0))
  for _ in 0..5 { _ = ship.sail(:quay, Effort { to_port: 2 }) }
  expect ship.position.x > 138 * meter
}

test "she can be pulled off a quay after she has lain against it" {
  var ship = ship_at(150, 150, each(0, 1, 10))
  for _ in 0..30 { _ = ship.sail(:quay, Effort { to_port: 3 }) }
  for _ in 0..4 { _ = ship.sail(:quay, Effort { to_port: -3 }) }
  expect ship.position.y < 148 * meter
}

const basin: Rect = geometry.upright(3, 7, 309, 169)

// Each set of orders is held for several turns, which is what drives her into corners.
fn expect_sane_motion(harbor: Harbor, plan: [[Order; 5]]) {
  var ship = entering(harbor)
  for orders in plan {
    for _ in 0..6 {
      var pushed = copy ship
      pushed.accelerate(combined(orders))
      blows = ship.sail(harbor, combined(orders))
      expect harbor.obstacle(ship.hull()) is none
      expect ship.hull().corners().all(corner => basin.contains(corner))
      expect ship.energy() <= pushed.energy() + meter * meter

      // One pier can't hold her still for a whole turn. It takes two, to wedge her.
      expect blows.size < steps_per_turn or blows.any(blow => blow.pier != blows[0].pier)
    }
  }
}

test "piers stop her without holding or flinging her" (harbor: Harbor, plan: List<[Order; 5]>) {
  expect_sane_motion(harbor, plan.first_items(10))
}

test "she comes off the mole when she swings round to lie flat against it" {
  expect_sane_motion(:mole, [
    [:work(:pull, :a, 1), :work(:push, :i, 1), :rest, :rest, :rest],
    [:rest; 5],
  ])
}

test "she stops dead when she's wedged between two piers, and can be pushed back out" {
  var ship = Ship {
    position: Vector { x: 133_966, y: 48_513 },
    heading: -162_860,
    velocity: meters(3, 0),
    spin: 3728,
  }

  _ = ship.sail(:mole, Effort {})
  expect ship.velocity == Vector {} and ship.spin == 0
  for _ in 0..2 { _ = ship.sail(:mole, Order.work(:push, :a, 3).effort()) }
  expect ship.sail(:mole, Effort {}) == []
  expect ship.position.x < 130 * meter
}
