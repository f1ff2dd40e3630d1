import ./geometry { meters }
import ./ship { ship_at }
import ./tug { Power }

// At the quay, with her middle at `x` and `y`, which are in meters.
pub fn voyage_at(
  x: Int,
  y: Int,
  degrees_from_east: Int,
  velocity: Vector = Vector {},
  spin: Int = 0,
) -> Voyage {
  Voyage { harbor: :quay, ship: Ship { ..ship_at(x, y, degrees_from_east, velocity), spin } }
}

// She's at rest, and `offset` is from the berth's middle to hers.
pub fn near_berth(
  harbor: Harbor,
  offset: Vector,
  degrees_from_east: Int,
  turns_played: Int = 0,
) -> Voyage {
  position = harbor.berth().center.plus(offset)
  Voyage { harbor, ship: Ship { position, heading: from_degrees(degrees_from_east) }, turns_played }
}

// She has come in, and all have rested for that many turns.
pub fn adrift(harbor: Harbor, turns: Int) -> Voyage {
  var voyage = Voyage(harbor)
  for _ in 0..turns { voyage.play([]) }
  voyage
}

test "she's berthed only when all of her is in the berth, and nearly still" {
  expect voyage_at(236, 24, each(0, 180), Vector { x: 999 }).outcome() == :berthed
  expect voyage_at(236, 24, 0, Vector { x: 800, y: 600 }).outcome() is none
  expect voyage_at(236, 24, 0, spin: from_degrees(-1)).outcome() is none
  expect voyage_at(249, 24, 0).outcome() is none
  expect voyage_at(236, 28, 5).outcome() is none
}

test "the tide runs out after 60 turns" {
  var voyage = voyage_at(100, 100, 0)
  for _ in 0..60 {
    expect voyage.outcome() is none
    voyage.play([])
  }

  expect voyage.outcome() == :out_of_tide
}

test "a scrape records when, where, how hard and what the tugs did" {
  var voyage = voyage_at(100, 145, 10, meters(0, 4))
  voyage.play([:rest])
  expect voyage.scrapes == []
  voyage.play([:work(:push, :k, 1)])
  [scrape] = voyage.scrapes else panic("expected one scrape")
  expect scrape.turn == 2 and scrape.pier == "north quay" and scrape.part == "port bow"
  expect scrape.speed / 100 == 40 and scrape.damage() == 4
  expect scrape.orders == [:work(:push, :k, 1)]
}

test "a hard blow holes her" {
  var voyage = voyage_at(265, 100, 0, meters(12, 0))
  voyage.play([])
  expect voyage.outcome() == :holed
}

test "a hit at 10 meters a turn only holes her at once if she can't swing away" {
  var bow_on = voyage_at(265, 100, 0, meters(10, 0))
  bow_on.play([])
  expect bow_on.damage() == 84 and bow_on.outcome() is none and bow_on.ship.spin > 0

  // The jetty's corner takes her amidships.
  var amidships = voyage_at(172, 64, -45, Vector { x: -7080, y: -7080 })
  amidships.play([])
  expect amidships.outcome() == :holed
}

test "each turn in which she touches is in the account" (harbor: Harbor, plan: List<Order>) {
  var voyage = Voyage(harbor)
  for order in plan.first_items(10) {
    for _ in 0..6 {
      orders = [order, order, order].filter(each => voyage.allows(each))
      var ship = copy voyage.ship
      blows = ship.sail(harbor, combined(orders))
      voyage.play(orders)
      scrapes = voyage.scrapes.filter(scrape => scrape.turn == voyage.turns_played)
      expect Set.of(scrapes.map(scrape => scrape.pier)) == Set.of(blows.map(blow => blow.pier))
      expect scrapes.sum(scrape => scrape.energy) == blows.sum(blow => blow.energy)
    }
  }
}

test "opposed tugs leave her moving exactly as she would have" (harbor: Harbor, power: Power) {
  var pushed = Voyage(harbor), alone = Voyage(harbor)
  for _ in 0..2 {
    pushed.play([:work(:push, :d, power), :work(:pull, :k, 1), :work(:push, :g, power)])
    alone.play([:work(:pull, :k, 1)])
  }

  expect pushed.ship == alone.ship
}

test "she's never berthed by a crew that does nothing" {
  var voyage = Voyage(each(Harbor.all))
  while voyage.outcome() is none { voyage.play([]) }
  expect voyage.outcome() != :berthed
}
