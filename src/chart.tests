import ./tug { Order }
import ./voyage { adrift, near_berth, voyage_at }

test "the opening chart" {
  expect draw(Voyage(:quay)) == """
    ##############################################################################
    #                                                                            #
    #                                                                            #
    #                                                                            #
    #        A    B    C                                                         #
    #    L oooo             D                                                    #
    #      ooooooooooooooooo>>>  E                                               #
    #   K  ooooooooooooooooo>>>                                                  #
    #        J             o>>> F                                                #
    #             I    H    G                                                    #
    #                                                                            #
    #                                                                            #
    #                                                                            #
    #                                                                            #
    #                                                                            #
    #                                    ####                                    #
    #                                    ####                                    #
    #                                    ####     ..........................     #
    #                                    ####     ..........................     #
    #                                    ####     ..........................     #
    #                                    ####     ..........................     #
    ##############################################################################
    Slide  13.9 m/turn: 13.9 ahead, 0.0 sideways
    Swing  0.0 deg/turn, heading 095
    Berth  175.7 m ahead, 80.9 m to starboard, lying 090 or 270
    Damage 0%, with 60 turns of tide left

    """
}

test "the figures give the swing, and the spots with no water" {
  var voyage = adrift(:mole, 4)
  voyage.play([:work(:push, :d, 1)])
  expect figures(voyage).contains("Swing  1.2 deg/turn to starboard, heading 121\n")
  expect figures(voyage).ends_with("55 turns of tide left\nNo water for a tug at D.\n")
}

test "the chart has a letter for just the spots with water" (harbor: Harbor, plan: List<Order>) {
  var voyage = Voyage(harbor)
  for order in plan.first_items(6) {
    for _ in 0..5 {
      voyage.play([order, order].filter(each => voyage.allows(each)))
    }

    drawn = picture(harbor, voyage.ship.hull())
    expect drawn.lines().size == 22 and drawn.lines().all(line => line.size == 78)
    expect drawn.has('o')
    for spot in Spot.all {
      expect drawn.contains(spot.letter()) == voyage.allows(:work(:push, spot, 1))
    }
  }
}

expect figures(Voyage(:dock)).contains(", lying 000 or 180\n")
expect tenths(-1999) == "1.9"
expect relative(Vector { x: -2500, y: 400 }, " m") == "2.5 m astern, 0.4 m to port"
expect relative(Vector { x: -20, y: -100 }) == "0.0 ahead, 0.1 to starboard"

test "a mark covers water, berth, hull or an earlier mark, but never a letter" {
  hull = Voyage(:quay).ship.hull()
  (water, berth) = (meters(6, 12), meters(236, 24))
  letter = tug_position(hull, :a).center
  marked = picture(:quay, hull, [water, berth, hull.center, letter, berth])
  plain = picture(:quay, hull)
  changed = List.filled_by(plain.size, at => at).filter(at => marked[at] != plain[at])
  expect changed.map(at => "{Char(plain[at])}{Char(marked[at])}") == ["o2", ".4", " +"]
}

// The lines under the chart that begin with "She".
fn remarks(voyage: Voyage) -> List<Text> {
  figures(voyage).lines().filter(line => line.starts_with("She")).map(line => "{line}")
}

test "the figures say how far she overhangs each edge of the berth" {
  north = "She overhangs the berth by 2.0 m to the north."
  expect remarks(near_berth(:quay, meters(0, 8), 0)) == [north]
  expect draw(near_berth(:quay, meters(-13, 8), 0))
    .ends_with("at G H I J.\n{north}\nShe overhangs the berth by 1.0 m to the west.\n")
  expect remarks(near_berth(:quay, Vector { y: 6010 }, 0))
    == ["She overhangs the berth by 0.1 m to the north."]
  expect remarks(near_berth(:quay, meters(0, 4), 5))
    == ["She overhangs the berth by 1.5 m to the north."]
}

test "they give no overhang if her middle is outside the berth, or the game is over" {
  expect remarks(near_berth(:quay, meters(0, 17), 0)) == []
  berthed = near_berth(:quay, meters(0, 5), 0)
  expect berthed.outcome() == :berthed and remarks(berthed) == []
  expect remarks(near_berth(:quay, meters(0, 8), 0, turns_played: 60)) == []
}

test "they say when she's in the berth, but too fast to be made fast" {
  sliding = voyage_at(236, 24, 0, meters(1, 0))
  advice = "She's in the berth. Get her slide and swing under 1.0 to make her fast."
  expect sliding.ship.position == Harbor.quay.berth().center and sliding.outcome() is none
  expect figures(sliding).contains("1.0 ahead, 0.0 sideways\nSwing  0.0 deg/turn, heading 090\n")
  expect remarks(sliding) == [advice] and figures(sliding).ends_with("\n{advice}\n")
}

// A plain model of how far she's over each edge, in millimeters. It doesn't use her corners.
fn model_overhangs(harbor: Harbor, offset: Vector, degrees_from_east: Int) -> List<(Text, F64)> {
  (half_across, half_up) = if harbor is :dock { (20_000.0, 48_000.0) } else { (52_000.0, 16_000.0) }
  angle = F64(degrees_from_east).to_radians()
  (sin, cos) = (angle.sin().abs(), angle.cos().abs())
  across = 40_000.0 * cos + 10_000.0 * sin - half_across
  up = 40_000.0 * sin + 10_000.0 * cos - half_up
  (x, y) = (F64(offset.x), F64(offset.y))
  [("north", up + y), ("east", across + x), ("south", up - y), ("west", across - x)]
}

fn expect_overhangs_are_explained(harbor: Harbor, offset: Vector, degrees_from_east: Int) {
  voyage = near_berth(harbor, offset, degrees_from_east)
  var lines = remarks(voyage)
  if not harbor.berth().contains(voyage.ship.position) {
    expect lines == []
    return
  }

  // She's still, so either she's berthed or the crew are told why not.
  expect lines.is_empty() == (voyage.outcome() == :berthed)

  // Her corners are rounded, by less than 2 mm.
  for (edge, exact) in model_overhangs(harbor, offset, degrees_from_east) {
    if lines.first() is some(line) and line.strip_suffix(" m to the {edge}.") is some(start) {
      shown = start.trim_prefix("She overhangs the berth by ").to_float() else panic("no distance")
      expect shown > 0.0 and exact - 2.0 < shown * 1000.0 < exact + 102.0
      _ = lines.remove(0)
    } else {
      expect exact < 2.0
    }
  }

  expect lines == []
}

test "all over each berth, the overhangs are the model's, in order" {
  harbor = each(Harbor.all)
  for x in -54_000..54_000 by 2_731 {
    for y in -50_000..50_000 by 1_913 {
      // She lies at any angle, and then nearly square to the berth.
      for degrees in [90 - x - y, (1 - x - y) * 90 - y % 7] {
        expect_overhangs_are_explained(harbor, Vector { x, y }, degrees.floor_mod(360))
      }
    }
  }
}

test "a millimeter's overhang is explained, and so is one with her middle on the edge" {
  edge = each(meters(0, 6), meters(12, 0), meters(-12, 0), meters(0, 16), meters(52, 0))
  nudge = each(-1..=1)
  expect_overhangs_are_explained(:quay, edge.plus(Vector { x: nudge, y: nudge }), each(0, 180))
}
