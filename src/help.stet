// What the server tells a newcomer.

pub const greeting: Str = """
  FOUR TUGS, ONE SHIP
  Agree on a ship's name with your friends, and each type: join SHIP NAME
  Type help for the commands.

  """

pub const commands: Str = """
  Commands:
    join SHIP NAME    join your friends, who all name the same ship
    rejoin SHIP KEY   take back your tug after your connection has dropped
    start [HARBOR]    begin, with 3 to 5 captains: quay (easiest), mole or dock
    start [HARBOR] blind
                      begin a game with no plots and no lookout
    push SPOT POWER   your secret order: a spot from A to L, a power from 1 to 3
    pull SPOT POWER   the same, the other way
    rest              do nothing this turn
    change ORDER      replace your sealed order, as in: change push d 3
    say MESSAGE       speak; during a game, only the captain with the radio may
    chart             see the chart again
    plot [PLAN]       see the next six turns, privately; it seals nothing
    show [PLAN]       send a plot to everyone, if you have the radio
    help, quit

  The spots, where tugs work square to the hull:

                  A     B     C     D        port
              L +---------------------+ E
      stern     |                  >>>|     bow
              K +---------------------+ F
                  J     I     H     G        starboard

  Each point of power adds 0.5 m/turn to her slide. It also adds to her swing:
  1.5 deg/turn at A D G J, 0.5 at B C H I, and 0.3 at E F K L. So push D 2 sends
  her to starboard and swings her bow that way, and push A 2 with it cancels the
  swing. She keeps 95% of her slide and 85% of her swing from turn to turn.

  On the chart, north is up, # is a pier, and a character is 4 m wide by 8 high.
  A tug needs 16 m of water, and only the spots that have it get their letter.

  A plan is 1 to 6 turns, with then between turns and commas between orders:
    plot push e 3, push f 3 then push d 2
  Each order takes a tug, and needs water where she'd be. Tugs that it leaves out
  rest, and all rest once it runs out. A plot stops early if the game would end.
  On its chart, + marks her middle now, and 1 to 6 her middle after each turn.
  Plot as often as you like, sealed or not.

  A bare plot begins with your own sealed order, if you have one, and otherwise
  all rest. Sealed orders play no part in a typed plan, or in any show. So plot
  rest always gives the plain drift, and a bare show keeps your order secret.

  If she'd scrape within six turns with all resting, the lookout says so under
  the chart. A blind game has no plots and no lookout until it ends.

  To win, end a turn with the whole hull in the dotted berth, and her slide and
  swing both under 1.0. You lose at 100% damage, or after 60 turns.

  """
