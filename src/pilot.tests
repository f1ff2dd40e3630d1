// An autopilot for three tugs, which shows that the harbors can be won.
import ./geometry { Vector, from_degrees, meter, meters }
import ./harbor { Harbor }
import ./tug { Action, Effort, Order, Spot, combined }
import ./voyage { Voyage }

// `x` and `y` are in meters.
data Waypoint { x: Int, y: Int, degrees_from_east: Int }

fn route(harbor: Harbor) -> List<Waypoint> {
  points: List<(Int, Int, Int)> = match harbor {
    :quay => [(225, 85, 0), (236, 25, 0)]
    :mole => [(130, 55, -10), (225, 65, 0), (240, 151, 0)]
    :dock => [(228, 60, 90), (228, 120, 90)]
  }

  points.map(((x, y, degrees_from_east)) => Waypoint { x, y, degrees_from_east })
}

// Returns the orders of each turn, until the voyage ends.
pub fn plan(harbor: Harbor) -> List<List<Order>> {
  waypoints = route(harbor)
  var voyage = Voyage(harbor), turns = List<List<Order>>(), leg = 0
  while voyage.outcome() is none {
    if leg < waypoints.size - 1 and has_reached(voyage, waypoints[leg]) { leg += 1 }
    orders = closest_orders(voyage, wanted_effort(voyage, waypoints[leg]))
    voyage.play(orders)
    turns.push(orders)
  }

  turns
}

fn has_reached(voyage: Voyage, to: Waypoint) -> Bool {
  meters(to.x, to.y).minus(voyage.ship.position).length() < 15 * meter
    and (from_degrees(to.degrees_from_east) - voyage.ship.heading).abs() < from_degrees(10)
}

// Aims to cover a quarter of what's left in the next turn, within a speed limit.
fn wanted_effort(voyage: Voyage, to: Waypoint) -> Effort {
  ship = voyage.ship
  offset = meters(to.x, to.y).minus(ship.position)
  velocity: Vector = offset.scaled(12 * meter, max(offset.length(), 48 * meter))
  gain = velocity.minus(ship.velocity).into_frame(ship.hull().facing)
  angle = from_degrees(to.degrees_from_east) - ship.heading
  spin = (angle / 4).clamp(from_degrees(-10), from_degrees(10))
  Effort { ahead: gain.x / 500, to_port: gain.y / 500, swing: (spin - ship.spin) / 88 }
}

// Improves one tug's order at a time.
fn closest_orders(voyage: Voyage, wanted: Effort) -> List<Order> {
  var choices: List<Order> = [:rest]
  for spot in Spot.all.filter(spot => voyage.allows(:work(:push, spot, 1))) {
    for action in Action.all {
      for power in 1..=3 { choices.push(:work(action, spot, power)) }
    }
  }

  var orders: List<Order> = [:rest, :rest, :rest]
  for tug in [0, 1, 2, 0, 1, 2] {
    orders[tug] = :rest
    orders[tug] = choices.min_by(choice => error(combined(orders + [choice]), wanted)) else :rest
  }

  orders
}

fn error(effort: Effort, wanted: Effort) -> Int {
  slide = (effort.ahead - wanted.ahead).pow(2) + (effort.to_port - wanted.to_port).pow(2)
  slide * 500 + (effort.swing - wanted.swing).pow(2)
}
