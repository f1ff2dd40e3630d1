import ./geometry { to_degrees }
import ./tug { Order, combined }

fn ship_at(x: Int, y: Int, degrees: Int, velocity: Vector = Vector {}) -> Ship {
  Ship { position: meters(x, y), heading: from_degrees(degrees), velocity }
}

// Twice her kinetic energy, divided by her mass.
fn Ship.energy(self) -> Int {
  @velocity.dot(@velocity) + @spin * @spin / unit * inertia / unit
}

test "she enters every harbor in open water" {
  harbor = each(Harbor.all)
  expect harbor.obstacle(entering(harbor).hull()) is none
}

test "her momentum carries over" {
  var ship = ship_at(100, 100, 0, meters(10, 0))
  expect ship.sail(:quay, Effort {}) == []
  expect ship == ship_at(110, 100, 0, Vector { x: 9500 })
}

test "three tugs at full power need three turns to stop her" {
  var ship = ship_at(100, 100, 0, meters(14, 0))
  for _ in 0..3 {
    expect ship.velocity.x > 0
    _ = ship.sail(:quay, Effort { ahead: -9 })
  }

  expect ship.velocity.x < 0
}

test "a push acts in the ship's own frame, and both slides and swings her" {
  var ship = ship_at(150, 110, 90)
  _ = ship.sail(:quay, Order.work(:push, :d, 2).effort())
  expect ship.position == meters(151, 110)
  expect to_degrees(ship.heading).to_fixed(1) == "87.0"
}

test "she bounces off a wall, however fast she comes" {
  var ship = ship_at(265, 100, 0, meters(each(4, 20, 100), 0))
  blow = ship.sail(:quay, Effort {})[0]
  expect blow.pier == "east wall" and blow.point.x == half_length
  expect ship.velocity.x < 0
}

test "a pier's corner strikes her side, and swings her" {
  var ship = ship_at(128, 66, 10, meters(0, -4))
  [blow] = ship.sail(:quay, Effort {}) else panic("expected one blow")
  expect blow.pier == "jetty" and 3900 < blow.speed < 4000
  expect (blow.point.minus(meters(18, -10))).length() < meter
  expect ship.spin > 0
}

test "she slides along a quay that she's pressed against" {
  var ship = ship_at(100, 157, 0, meters(10, 0))
  for _ in 0..5 { _ = ship.sail(:quay, Effort { to_port: 2 }) }
  expect ship.position.x > 138 * meter
}

test "she can be pulled off a quay after she has lain against it" {
  var ship = ship_at(150, 150, each(0, 1, 10))
  for _ in 0..30 { _ = ship.sail(:quay, Effort { to_port: 3 }) }
  for _ in 0..4 { _ = ship.sail(:quay, Effort { to_port: -3 }) }
  expect ship.position.y < 148 * meter
}

const basin: Rect = geometry.upright(3, 7, 309, 169)

// Each set of orders is held for several turns, which is what drives her into corners.
fn expect_sane_motion(harbor: Harbor, plan: [[Order; 5]]) {
  var ship = entering(harbor)
  for orders in plan {
    for _ in 0..6 {
      var pushed = copy ship
      pushed.accelerate(combined(orders))
      blows = ship.sail(harbor, combined(orders))
      expect harbor.obstacle(ship.hull()) is none
      expect ship.hull().corners().all(corner => basin.contains(corner))
      expect ship.energy() <= pushed.energy() + meter * meter

      // One pier can't hold her still for a whole turn. It takes two, to wedge her.
      expect blows.size < steps_per_turn or blows.any(blow => blow.pier != blows[0].pier)
    }
  }
}

test "piers stop her without holding or flinging her" (harbor: Harbor, plan: List<[Order; 5]>) {
  expect_sane_motion(harbor, plan.first_items(10))
}

test "she comes off the mole when she swings round to lie flat against it" {
  expect_sane_motion(:mole, [
    [:work(:pull, :a, 1), :work(:push, :i, 1), :rest, :rest, :rest],
    [:rest; 5],
  ])
}

test "she stops dead when she's wedged between two piers, and can be pushed back out" {
  var ship = Ship {
    position: Vector { x: 133_966, y: 48_513 },
    heading: -162_860,
    velocity: meters(3, 0),
    spin: 3728,
  }

  _ = ship.sail(:mole, Effort {})
  expect ship.velocity == Vector {} and ship.spin == 0
  for _ in 0..2 { _ = ship.sail(:mole, Order.work(:push, :a, 3).effort()) }
  expect ship.sail(:mole, Effort {}) == []
  expect ship.position.x < 130 * meter
}
