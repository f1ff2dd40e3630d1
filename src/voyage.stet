// One attempt to berth the ship: where she is, what she has scraped, and how it ends.
import ./geometry { Vector, from_degrees, meter }
import ./harbor { Harbor, tug_position }
import ./ship { Blow, Ship }
import ./tug { Order, combined }

pub const turns_of_tide = 60
const full_damage = 100

// To be made fast, she has to be slower than both of these.
const mooring_speed = meter
const mooring_spin = from_degrees(1)

// All the blows of one turn between one part of the hull and one pier. `speed` is the fastest of
// them, and `orders` are what the tugs did in that turn.
pub data Scrape {
  turn: Int,
  pier: Text,
  part: Text,
  speed: Size,
  energy: Size,
  orders: List<Order>,
}

// In percent. A hit in line with her middle, at 10 meters a turn, holes her.
pub fn Scrape.damage(self) -> Int { @energy / (meter * meter) }

pub type Outcome = berthed | holed | out_of_tide

pub type Edge = north | east | south | west

pub type Voyage {
  pub readonly harbor: Harbor,
  pub readonly ship: Ship,
  pub readonly turns_played: Int = 0,
  pub readonly scrapes: List<Scrape> = [],
}
  claim @harbor.is_open_water(@ship.hull())
  // A scrape that has been recorded is never changed or lost.
  claim every method { @scrapes.starts_with(old @scrapes) }

pub fn Voyage.new(harbor: Harbor) -> Voyage {
  entering = ship.entering(harbor)
  if harbor.obstacle(entering.hull()) is not none { panic("the harbor's entrance is blocked") }
  Voyage { harbor, ship: entering }
}

pub fn Voyage.allows(self, order: Order) -> Bool {
  claim result
    == if order is :work(_, spot, _) {
      @harbor.is_open_water(tug_position(@ship.hull(), spot))
    } else {
      true
    }

  match order {
    :rest => true
    :work(_, spot, _) => @harbor.has_water(@ship.hull(), spot)
  }
}

pub fn Voyage.play(edit self, orders: [Order]) {
  proved require every order in orders { @allows(order) }
  claim @ship == (old @ship).sailed(@harbor, combined(orders)).ship
  claim @harbor == old @harbor and @turns_played == old @turns_played + 1
  claim account_for(
    @scrapes[old @scrapes.size..],
    (old @ship).sailed(@harbor, combined(orders)).blows,
    @turns_played,
    orders,
  )

  blows = @ship.sail(@harbor, combined(orders))
  @turns_played += 1
  @scrapes.append(scrapes_from(blows, @turns_played, orders))
}

// `play`, in a form that claims can call.
pub fn Voyage.after(self, orders: [Order]) -> Voyage {
  proved require every order in orders { @allows(order) }

  var voyage = copy self
  voyage.play(orders)
  voyage
}

// Every blow is in a scrape, every scrape comes from a blow, and none of their energy is lost.
spec fn account_for(scrapes: [Scrape], blows: [Blow], turn: Int, orders: [Order]) -> Bool {
  (every blow in blows {
    any scrape in scrapes { scrape.is_where(blow) and scrape.speed >= blow.speed }
  })
    and (every scrape in scrapes {
      any blow in blows { scrape.is_where(blow) and scrape.speed == blow.speed }
    })
    and (every scrape in scrapes { scrape.turn == turn and scrape.orders == orders })
    and scrapes.sum(scrape => scrape.energy) == blows.sum(blow => blow.energy)
}

spec fn Scrape.is_where(self, blow: Blow) -> Bool {
  @pier == blow.pier and @part == hull_part(blow.point)
}

fn scrapes_from(blows: [Blow], turn: Int, orders: [Order]) -> List<Scrape> {
  claim account_for(result, blows, turn, orders)

  var scrapes = List<Scrape>()
  for at, Blow { pier, point, speed, energy } in blows {
    invariant account_for(scrapes, blows[..at], turn, orders)

    part = hull_part(point)
    if edit scrapes.first_where(known => known.pier == pier and known.part == part)
        is some(scrape) {
      scrape.speed = max(scrape.speed, speed)
      scrape.energy += energy
    } else {
      scrapes.push(Scrape { turn, pier, part, speed, energy, orders: copy orders })
    }
  }

  scrapes
}

fn hull_part(point: Vector) -> Text {
  side = if point.y >= 0 { "port" } else { "starboard" }
  if point.x > 20 * meter { return "{side} bow" }
  if point.x < -20 * meter { "{side} quarter" } else { "{side} side" }
}

// The scrapes of the turn that was played last.
pub fn Voyage.latest_scrapes(self) -> List<Scrape> {
  @scrapes.filter(scrape => scrape.turn == @turns_played)
}

pub fn Voyage.damage(self) -> Int { @scrapes.sum(scrape => scrape.damage()) }

pub fn Voyage.is_in_berth(self) -> Bool {
  @ship.hull().corners().all(corner => @harbor.berth().contains(corner))
}

// How far her farthest corner is beyond that edge of the berth. It's negative if she's short of it.
pub fn Voyage.overhang(self, edge: Edge) -> Int {
  // A berth faces east whichever way she's to lie in it, so its length runs east and west.
  berth = @harbor.berth()
  distances = @ship.hull().corners().map(corner => {
    offset = corner.minus(berth.center)
    match edge {
      :north => offset.y - berth.half_width
      :east => offset.x - berth.half_length
      :south => -offset.y - berth.half_width
      :west => -offset.x - berth.half_length
    }
  })

  distances.max() else panic("she has no corners")
}

// If she isn't wholly in the berth, there's an overhang to explain it, and otherwise there's none.
pub proof fn overhangs_agree_with_the_berth(voyage: Voyage) {
  claim if voyage.is_in_berth() returns is_in_berth
      and voyage.overhang(:north) returns north
      and voyage.overhang(:east) returns east
      and voyage.overhang(:south) returns south
      and voyage.overhang(:west) returns west {
    is_in_berth == (north <= 0 and east <= 0 and south <= 0 and west <= 0)
  }
}

// Returns none while the voyage goes on.
pub fn Voyage.outcome(self) -> Outcome? {
  is_still = @ship.velocity.length() < mooring_speed and @ship.spin.abs() < mooring_spin
  if @damage() >= full_damage { return :holed }
  if @is_in_berth() and is_still { return :berthed }
  if @turns_played >= turns_of_tide { :out_of_tide } else { none }
}

// Nothing calls this. It's here for its claim: all that moves the ship is the tugs' combined
// effort, so the rules that tug.stet proves about that hold of her motion too.
pub fn same_effort_moves_her_alike(voyage: Voyage, one: [Order], other: [Order]) -> Bool {
  require one.all(order => voyage.allows(order)), other.all(order => voyage.allows(order))
  claim if combined(one) == combined(other) { result }

  var first = copy voyage, second = copy voyage
  first.play(one)
  second.play(other)
  first.ship == second.ship
}
