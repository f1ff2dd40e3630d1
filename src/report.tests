import ./pilot

const captains: List<Text> = ["ann", "bob"]

fn scrape(turn: Int, part: Str, speed: Size, damage: Size, order: Order) -> Scrape {
  Scrape { turn, pier: "mole", part, speed, energy: damage * 1_000_000, orders: [:rest, order] }
}

expect account([], captains) == "Not a scratch on her.\n"

test "the account gives each scrape, under the orders of its turn" {
  scrapes = [
    scrape(4, "port bow", 9250, 22, :work(:push, :j, 3)),
    scrape(4, "port quarter", 3000, 2, :work(:push, :j, 3)),
    scrape(9, "port side", 400, 0, :rest),
  ]

  expect account(scrapes, captains) == """
    The harbor master's account, of 3 scrapes:
      Turn 4: ann rest, bob push J 3.
        Her port bow smashed into the mole at 9.2 m/turn: 22% damage.
        Her port quarter struck the mole at 3.0 m/turn: 2% damage.
      Turn 9: ann rest, bob rest.
        Her port side brushed the mole at 0.4 m/turn: only paint.

    """
}

test "a plot has its turns, scrapes and outcome, and then the chart with her track" {
  ram: List<Order> = [:work(:push, :k, 3), :work(:push, :l, 3), :work(:push, :h, 3)]
  expect plotted(Plot(Voyage(:mole), 3, [ram, ram, [:rest], [:work(:push, :d, 1)]])) == """
    === Plot from turn 1 ===
    Turn 1: push K 3, push L 3, push H 3. Slide 12.4, swing 1.2 to port, heading 119.
    Turn 2: push K 3, push L 3, push H 3. Slide 14.8, swing 2.3 to port, heading 116.
    Turn 3: rest. Slide 5.0, swing 8.3 to starboard, heading 118.
    Would scrape: Her port bow smashed into the mole at 14.3 m/turn: 187% damage.
    She'd be holed in turn 3.
    ##############################################################################
    #                                   ####       ..........................    #
    #                                   ####       ..........................    #
    #                                   ####       ..........................    #
    #                                   ####       ..........................    #
    #                                   ####                                     #
    #              L     A              ####                                     #
    #             K  +oooo   B          ####                                     #
    #               oooo1ooooo   C      ####                                     #
    #                  oooo2o3oooo      ####                                     #
    #               J      oooooooooo   ####                                     #
    #                    I    oooooo>>>                                          #
    #                        H    o>>>  E                                        #
    #                             G    F                                         #
    #                                                                            #
    #                                                                            #
    #                                                                            #
    #                                                                            #
    #                                                                            #
    #                                                                            #
    #                                                                            #
    ##############################################################################
    Slide  5.0 m/turn: 0.1 ahead, 5.0 to starboard
    Swing  8.3 deg/turn to starboard, heading 118
    Berth  95.7 m ahead, 113.1 m to port, lying 090 or 270
    Damage 187%, with 57 turns of tide left
    No water for a tug at D.
    This is only a plot. It's still turn 1.

    """
}

test "a plot says when she'd be berthed" {
  turns = pilot.plan(:quay)
  var voyage = Voyage(:quay)
  for orders in turns[..turns.size - 1] { voyage.play(orders) }
  expect plotted(Plot(voyage, 3, copy turns.last_items(1)))
    .contains(".\nShe'd be berthed in turn {turns.size}.\n####")
}

test "a plot counts the damage that she has, but only names scrapes that are to come" {
  var voyage = Voyage(:quay)
  while voyage.scrapes.is_empty() { voyage.play([]) }
  text = plotted(Plot(voyage, 3, plot.all_rest))
  expect text.contains("Damage 15%") and not text.contains("Would scrape")
}
