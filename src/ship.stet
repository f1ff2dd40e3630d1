// How the ship moves: the tugs change her momentum at the start of a turn, she coasts through it in
// small steps, and she bounces off any pier in her way.
import ./geometry { Rect, Vector, direction, from_degrees, meter, meters, unit }
import ./harbor { Harbor, Pier, tug_position }
import ./tug { Effort, Spot }

const half_length = 40 * meter
const half_beam = 10 * meter

// Her moment of inertia divided by her mass, taking her for a uniform slab.
const inertia = (half_length * half_length + half_beam * half_beam) / 3

const speed_per_power = meter / 2
const percent_of_slide_kept = 95
const percent_of_swing_kept = 85
const steps_per_turn = 50

// Fenders always push back at least this fast, so that she can't stick to a pier.
const fender_speed = meter / 10

// `velocity` and `spin` are how much `position` and `heading` change in a turn.
pub data Ship { position: Vector, heading: Int, velocity: Vector = Vector {}, spin: Int = 0 }

// One touch of a pier. `point` is where, in the ship's own frame, and `speed` is how fast that
// point was closing. `energy` is in speed squared, and is less for a blow that she can swing away
// from.
pub data Blow { pier: Text, point: Vector, speed: Size, energy: Size }

pub fn entering(harbor: Harbor) -> Ship {
  heading = from_degrees(90 - harbor.course)
  Ship {
    position: meters(harbor.entry_x, harbor.entry_y),
    heading,
    velocity: direction(heading).scaled(harbor.speed * meter, unit),
  }
}

pub fn Ship.hull(self) -> Rect {
  Rect { center: @position, facing: direction(@heading), half_length, half_width: half_beam }
}

// Moves her through one turn, and returns the blows that she took.
pub fn Ship.sail(edit self, harbor: Harbor, effort: Effort) -> List<Blow> {
  claim if harbor.is_open_water((old self).hull()) { harbor.is_open_water(@hull()) }

  // The tugs act once, and she takes every step of the turn.
  claim Ship.accelerate.calls.size == 1 and Ship.accelerate(_, effort) called
  claim Ship.step.calls.size == steps_per_turn

  // It returns the blow of every step that had one, and no others.
  claim every blow in result { Ship.step(_, _) returned some(blow) }
  claim every Ship.step(_, _) returned touch {
    if touch is some(blow) { result.has(blow) }
  }

  @accelerate(effort)
  var blows = List<Blow>()
  for _ in 0..steps_per_turn {
    invariant if harbor.is_open_water((old self).hull()) { harbor.is_open_water(@hull()) }

    if @step(harbor) is some(blow) { blows.push(blow) }
  }

  is_wedged = blows.size == steps_per_turn
  @velocity = if is_wedged { Vector {} } else { @velocity.scaled(percent_of_slide_kept, 100) }
  @spin = if is_wedged { 0 } else { @spin * percent_of_swing_kept / 100 }
  blows
}

pub data Passage { ship: Ship, blows: List<Blow> }

// `sail`, in a form that claims can call.
pub fn Ship.sailed(self, harbor: Harbor, effort: Effort) -> Passage {
  var ship = copy self
  blows = ship.sail(harbor, effort)
  Passage { ship, blows }
}

fn Ship.accelerate(edit self, effort: Effort) {
  claim if effort == Effort {} { self == old self }
  claim @position == old @position and @heading == old @heading

  // However small a swing is, rounding doesn't lose it.
  claim (@spin - old @spin).sign() == effort.swing.sign()

  gain = Vector { x: effort.ahead, y: effort.to_port }.scaled(speed_per_power, 1)
  @velocity = @velocity.plus(gain.out_of_frame(direction(@heading)))
  @spin += effort.swing * meter * speed_per_power * unit / inertia
}

// A step that would touch a pier isn't taken. She stays where she is, and bounces.
fn Ship.step(edit self, harbor: Harbor) -> Blow? {
  claim @hull() == (old self).hull() or harbor.is_open_water(@hull())

  // A pier never changes her course without a blow, and a blow names a pier that was in her way.
  claim match result {
    none => self == (old self).coasted() and harbor.is_open_water(@hull())
    some(blow) => any pier in harbor.piers() {
      pier.name == blow.pier and not (old self).coasted().hull().is_apart_from(pier.rect)
    }
  }

  next = @coasted()
  if harbor.obstacle(next.hull()) is some(pier) { return @bounce(pier, next.hull()) }
  self = next
  none
}

// Where one step takes her, if nothing is in the way.
fn Ship.coasted(self) -> Ship {
  Ship {
    ..self,
    position: @position.plus(@velocity.scaled(1, steps_per_turn)),
    heading: @heading + @spin / steps_per_turn,
  }
}

// The point that struck comes off at a quarter of its speed.
fn Ship.bounce(edit self, pier: Pier, blocked_hull: Rect) -> Blow {
  claim @position == old @position and @heading == old @heading and result.pier == pier.name

  point = contact_point(blocked_hull, pier.rect)
  normal = contact_normal(@hull(), pier.rect)
  lever = point.out_of_frame(direction(@heading)).turned_left().dot(normal) / unit
  speed = max(0, -(@velocity.dot(normal) + @spin * lever) / unit)
  resistance = inertia + lever * lever
  impulse = (speed + max(speed / 4, fender_speed)) * inertia / resistance
  @velocity = @velocity.plus(normal.scaled(impulse, unit))
  @spin += impulse * lever * unit / inertia
  Blow { pier: pier.name, point, speed, energy: speed * inertia / resistance * speed }
}

// The corner, of hull or pier, that's deepest inside the other, in the ship's own frame.
fn contact_point(hull: Rect, pier: Rect) -> Vector {
  of_hull = pier.deepest(hull.corners())
  of_pier = hull.deepest(pier.corners())
  hull.to_local(if pier.depth(of_hull) >= hull.depth(of_pier) { of_hull } else { of_pier })
}

// The direction in which a pier pushes back a hull that's about to touch it. That's square to
// whichever edge, of hull or pier, has the most water beyond it.
fn contact_normal(hull: Rect, pier: Rect) -> Vector {
  pier_axis = pier.best_axis(hull)
  hull_axis = hull.best_axis(pier).reversed()
  if pier.gap(hull, pier_axis) >= pier.gap(hull, hull_axis) { pier_axis } else { hull_axis }
}

// At every spot and heading, a tug's water begins at the hull, and reaches 16 m out from it and 4 m
// along it each way. The figures are written out, so that they don't share a slip with the code.
pub proof fn tug_lies_against_the_hull(ship: Ship, spot: Spot) {
  claim if ship.hull() returns hull and tug_position(hull, spot) returns tug {
    lies_against(hull, spot, tug)
  }
}

spec fn lies_against(hull: Rect, spot: Spot, tug: Rect) -> Bool {
  (ahead, to_port) = match spot.side {
    :port => (spot.ahead * 1000, hull.half_width + 8000)
    :starboard => (spot.ahead * 1000, -hull.half_width - 8000)
    :bow => (hull.half_length + 8000, spot.to_port * 1000)
    :stern => (-hull.half_length - 8000, spot.to_port * 1000)
  }

  is_square_on = if spot.side is :port | :starboard {
    tug.half_length == 4000 and tug.half_width == 8000 and ahead.abs() < hull.half_length
  } else {
    tug.half_length == 8000 and tug.half_width == 4000 and to_port.abs() < hull.half_width
  }

  // Its center is rounded, by less than a millimeter each way.
  is_square_on
    and tug.facing == hull.facing
    and (tug.center.x * unit - hull.point_x(ahead, to_port, 1)).abs() < unit
    and (tug.center.y * unit - hull.point_y(ahead, to_port, 1)).abs() < unit
}
