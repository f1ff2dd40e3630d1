// What a tug can be ordered to do, and what the orders of a turn add up to.

pub table Side | ahead: Int | to_port: Int {  // The direction from the hull out to a tug.
  port         | 0          | 1
  bow          | 1          | 0
  starboard    | 0          | -1
  stern        | -1         | 0
}

// The spots go clockwise round the hull, and are given in meters from its middle. None is in line
// with the middle, so a tug can't slide the ship without swinging her.
pub table Spot | side: Side | ahead: Int | to_port: Int {
  a            | :port      | -30        | 10
  b            | :port      | -10        | 10
  c            | :port      | 10         | 10
  d            | :port      | 30         | 10
  e            | :bow       | 40         | 6
  f            | :bow       | 40         | -6
  g            | :starboard | 30         | -10
  h            | :starboard | 10         | -10
  i            | :starboard | -10        | -10
  j            | :starboard | -30        | -10
  k            | :stern     | -40        | -6
  l            | :stern     | -40        | 6
}

pub fn Spot.letter(self) -> Text { @name.upper_ascii() }

pub type Power = Int where 1 <= it <= 3

pub table Action | outward: Int {
  push           | -1
  pull           | 1
}

pub type Order = rest | work(action: Action, spot: Spot, power: Power)

pub fn Order.words(self) -> Text {
  :work(action, spot, power) = self else return "rest"
  "{action.name} {spot.letter()} {power}"
}

// A force in the ship's own frame, in units of power. `swing` is its moment about her middle, in
// power times meters, and is positive if it turns the bow to port.
pub data Effort { ahead: Int = 0, to_port: Int = 0, swing: Int = 0 }

// A tug always works square to the hull.
pub fn Order.effort(self) -> Effort {
  :work(action, spot, power) = self else return Effort {}
  ahead = spot.side.ahead * action.outward * power
  to_port = spot.side.to_port * action.outward * power
  Effort { ahead, to_port, swing: spot.ahead * to_port - spot.to_port * ahead }
}

// These are sums of whole numbers, and nothing is rounded until they're complete. That's what makes
// the sequence of the orders irrelevant, and lets opposite ones cancel exactly.
pub fn combined(orders: [Order]) -> Effort {
  Effort {
    ahead: orders.sum(order => order.effort().ahead),
    to_port: orders.sum(order => order.effort().to_port),
    swing: orders.sum(order => order.effort().swing),
  }
}

pub proof fn sequence_is_irrelevant(orders: [Order], shuffled: [Order]) {
  require is_permutation(orders, shuffled)
  claim combined(orders) == combined(shuffled)
}

// A plan may leave out the tugs that rest, and give the others in any sequence.
pub proof fn resting_tugs_are_irrelevant(planned: [Order], resting: [Order], by_seat: [Order]) {
  require every order in resting { order is :rest }
  require is_permutation(planned + resting, by_seat)
  claim combined(planned) == combined(by_seat)
}

spec fn slides_and_swings(effort: Effort) -> Bool {
  (effort.ahead != 0 or effort.to_port != 0) and effort.swing != 0
}

pub proof fn every_tug_slides_and_swings(action: Action, spot: Spot, power: Power) {
  claim slides_and_swings(Order.work(action, spot, power).effort())
}

// Two tugs work equally hard, in opposite directions along one line. They may do the same thing
// from facing spots, or one may push where the other pulls.
pub spec fn are_opposed(one: Order, other: Order) -> Bool {
  :work(action, spot, power) = one else return false
  :work(other_action, other_spot, other_power) = other else return false
  power == other_power
    and if action == other_action { face_each_other(spot, other_spot) } else { spot == other_spot }
}

spec fn face_each_other(one: Spot, other: Spot) -> Bool {
  match one.side {
    :port => other.side == :starboard and one.ahead == other.ahead
    :starboard => other.side == :port and one.ahead == other.ahead
    :bow => other.side == :stern and one.to_port == other.to_port
    :stern => other.side == :bow and one.to_port == other.to_port
  }
}

// Whatever the other tugs do, two that are opposed might as well have rested.
pub proof fn opposed_tugs_cancel(orders: [Order], one: Size, other: Size) {
  require one < orders.size, other < orders.size, are_opposed(orders[one], orders[other])
  claim combined(orders) == combined(orders.with_item_at(one, :rest).with_item_at(other, :rest))
}
