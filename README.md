# Four Tugs, One Ship

This is the server for a cooperative game that three to five friends play over plain TCP. You're
tugboat captains, and have to berth a ship that's far too heavy to stop quickly. Each turn you all
secretly choose a spot on her hull and a push or a pull, and only one of you may speak.

## A first turn

Build the server and start it. It prints `listening on 127.0.0.1:9000`, and runs until you stop it.

    stet build
    tmp/main --listen 127.0.0.1:9000

One server hosts many ships at once. To let other machines in, listen on `0.0.0.0:9000`.

Each player needs a line-by-line client. To try it by yourself, run this in three more terminals, one
each for ann, bob and cy:

    nc 127.0.0.1 9000

The three of them join the same ship, and then any of them starts the game.

| Who | Types |
|-|-|
| ann | `join hesper ann` |
| bob | `join hesper bob` |
| cy | `join hesper cy` |
| ann | `start` |

Everyone is sent the first chart. The ship is drawn in `o`, with arrows at her bow, and the letters
are the spots where a tug can work. The piers are `#`, and the berth is dotted.

    The hesper is coming in. Your task: lay her along the south quay, beyond the jetty.

    === Turn 1 ===
    ##############################################################################
    #                                                                            #
    #                                                                            #
    #                                                                            #
    #        A    B    C                                                         #
    #    L oooo             D                                                    #
    #      ooooooooooooooooo>>>  E                                               #
    #   K  ooooooooooooooooo>>>                                                  #
    #        J             o>>> F                                                #
    #             I    H    G                                                    #
    #                                                                            #
    #                                                                            #
    #                                                                            #
    #                                                                            #
    #                                                                            #
    #                                    ####                                    #
    #                                    ####                                    #
    #                                    ####     ..........................     #
    #                                    ####     ..........................     #
    #                                    ####     ..........................     #
    #                                    ####     ..........................     #
    ##############################################################################
    Slide  13.9 m/turn: 13.9 ahead, 0.0 sideways
    Swing  0.0 deg/turn, heading 095
    Berth  175.7 m ahead, 80.9 m to starboard, lying 090 or 270
    Damage 0%, with 60 turns of tide left
    ann has the radio. Waiting for ann, bob, cy.

She's coming in fast. ann has the radio, so she asks the others to push on the bow. Then each captain
seals an order.

| Who | Types |
|-|-|
| ann | `say Slow her down at E and F.` |
| ann | `rest` |
| bob | `push e 3` |
| cy | `push f 3` |

The last order plays the turn, and only then does everyone learn what the others did. This is what ann
sees, with the picture left out. The ship has slowed, and the radio has passed to bob.

    [radio] ann: Slow her down at E and F.
    Sealed: rest.
    bob is ready.
    cy is ready.
    Orders: ann rest, bob push E 3, cy push F 3.

    === Turn 2 ===
    ...
    Slide  10.4 m/turn: 10.4 ahead, 0.0 sideways
    Swing  0.0 deg/turn, heading 095
    Berth  164.7 m ahead, 80.9 m to starboard, lying 090 or 270
    Damage 0%, with 59 turns of tide left
    bob has the radio. Waiting for ann, bob, cy.

## Playing

You win by ending a turn with the whole hull in the berth, sliding less than 1 m and swinging less than
1 degree a turn. You lose at 100% damage, or when the tide runs out after 60 turns. Either way, you get
an account of each scrape.

| Type | To |
|-|-|
| `join SHIP NAME` | Join your friends, who all name the same ship |
| `start`, `start mole`, `start dock` | Begin a game at the quay, or in one of the two harder harbors |
| `push d 2`, `pull k 3` | Seal your order, with a spot from A to L and a power from 1 to 3 |
| `rest` | Do nothing this turn |
| `change push d 3`, `change rest` | Replace the order that you've sealed in this turn |
| `say ease off` | Speak, if you have the radio |
| `chart` | See the chart again |
| `plot`, `plot PLAN` | See the next six turns, without anyone else being told |
| `show`, `show PLAN` | Send a plot to everyone, if you have the radio |
| `rejoin SHIP KEY` | Take back your tug if you're cut off |
| `help` | See these commands, and how much each spot slides and swings her |
| `quit` | Leave |

A turn has no clock, and is played when every order is in. A plain order always counts for the turn in
which it arrives, even if you haven't yet seen that turn's chart. So use `change` for second thoughts,
since a change that comes too late is refused.

The chart is too coarse to show a small overhang. So while her middle is in the berth but some of her
hull isn't, it has a line for each edge that she's over:

    She overhangs the berth by 2.0 m to the north.

NOTES.md has the finer rules.

### Looking ahead

A plot shows what the next six turns would bring, and seals nothing. It gives her slide, swing and
scrapes turn by turn, and then the chart as it would be. There, `+` marks her middle now, and `1` to `6`
mark her middle after each turn.

A plan is one to six turns, with `then` between turns and commas between a turn's orders. The tugs that
it leaves out rest, and all rest once it runs out.

    plot push e 3, push f 3 then push d 2

A bare `plot` takes your own sealed order as its plan, and if you have none, all rest. It follows a
`change`, and after `rejoin` it reminds you of an order that still stands. Sealed orders play no part in
a typed plan or in any `show`. So `plot rest` always gives the plain drift, and a bare `show` is
`show rest`, which keeps your order secret.

If she'd scrape anything in the next six turns with all resting, each turn's chart warns you:

    Lookout: if all rest, she hits the mole in turn 4.

For a game with no plots and no lookout, begin it with `start blind`, or `start mole blind` and so on.

### Leaving and coming back

When you join, you're told a `rejoin` line with a key of your own. If you're cut off during a game,
connect again and type that line. Meanwhile nobody waits for you, and your tug rests unless you'd sealed
an order.

If your link dies without closing, as when Wi-Fi is lost, you count as having left within 60 seconds. An
outage of 10 seconds or less drops nobody, and nor does thinking between lines, however long it takes.

If your whole crew is cut off, you have 10 minutes to `rejoin`, and the unfinished turn starts afresh.
If you miss the end of a game, a `rejoin` within 10 minutes gets you its final chart and account, even
if the next game has started.

To give up a game, you all `quit`. It's then forgotten at once, with no ending, and the ship's name is
free. If any of you last left in another way, it's kept for the 10 minutes.

## Limits

- Piers are checked 50 times a turn, and what's said below about touching a pier holds at those steps.
  So when one corner meets another, a scrape can be missed or misjudged.
- A scrape gives the speed of its fastest touch, but the damage of all its touches.
- Drops are taken one at a time. So if a whole crew is cut off, and those who hadn't sealed all drop
  before someone who had, that turn is played. The first captain back may play on alone.
- Traffic isn't encrypted. A stranger could stall a crew, crowd out kept games or fill the server.
- Captains are trusted friends. Nothing stops one from signalling by timing or by rejoining, or from
  sending a flood of talk or of shown plots that disconnects a crewmate.

## What's proved

The proofs are about one ship's game: what each command does to it, and who is to be told what. They
say nothing of a command that panics, as on an overflow. Each point here says just what's proved, and
"What's only tested" has the rest.

- **Sequence.** Swapping two captains' orders or changes, before the turn is played, leaves the game
  exactly the same. The tugs' combined effort doesn't depend on who gave which order, and the same
  effort always moves the ship the same way.
- **Canceling.** Two equal and opposite tugs on one line add exactly nothing to that effort, whatever
  the others do.
- **Slide and swing.** Every working tug adds both a sliding and a turning force to that effort. The
  effort acts on her once a turn, and any turning force changes her swing in that direction.
- **Water.** An order is only accepted or played if its tug's patch of water touches no pier. At every
  spot and heading, that patch is 16 m by 8 and lies against the hull, to the millimeter.
- **Orders.** Given water, a plain order is accepted just when its sender has sealed none in this turn,
  and a change just when they have. Either goes in its sender's seat and no other. A change is answered
  to its sender alone, and never plays the turn. The turn is played just when someone's there and
  everyone who's there has sealed an order. The sealed orders are the ones that move the ship, and the
  ones that everyone's report is made from.
- **Secrecy.** Until the turn is played, the others are told the same whichever order you sealed, and
  whether or not you changed it, through any run of commands, leaving and rejoining. That covers
  their plots, anyone's `show`, the lookout and their refusals too, but not timing.
- **Plots.** A plot follows its plan for six turns, or until the game would end. Each of its orders has
  water, and each turn has just the motion, scrapes and outcome that playing those orders in that
  sequence gives. The motion is the same whichever captains give them. A bare `plot` is always answered
  in a game that isn't blind, and a plan with more orders in a turn than there are tugs is always
  refused.
- **Your own order.** While you have an order sealed, your bare `plot` is just what you'd get by typing
  that order as its plan. With none sealed, all rest. Nothing is added to a typed plan or to a `show`.
- **Who sees a plot.** `plot` is answered to its sender alone. `show` is accepted only from the radio's
  holder, who can show any plan that they could plot, and everyone who's there is sent it. Neither
  changes any game or sealed order, on any ship.
- **Blind games.** A game is blind just if it was started so, and stays so until it ends. Its plots and
  shows are all refused.
- **Seats.** Three to five captains can start a game, and no other number. Each has one seat, which
  keeps its name and key until the game ends or is forgotten. Leaving takes out that captain alone.
  `rejoin` gets you the seat that has your key, and no other.
- **Kept games.** When the last captain leaves, no turn is played. If all are marked as having quit, the
  game and its seats are forgotten, and any earlier ending stays. Otherwise the ship, scrapes, tide, radio
  and keys are as they were, and no order stays sealed. Leaving marks that captain alone, and rejoining
  clears their mark.
- **Kept endings.** The ending that's kept is the one that the crew was last sent. Each key of that game
  unlocks it for 10 minutes after the end, and no other key does. A captain who takes back their place
  with such a key is sent it, even in a new game.
- **The radio.** During a game, only its holder's `say` is accepted. It moves only when a turn is
  played, and then to the next captain who's there. Whoever else comes and goes, a captain who stays
  has it within as many turns as there are seats.
- **Scrapes.** Every touch of a pier is recorded in a scrape, with its pier, its turn and that turn's
  orders, and no scrape is made up or lost. Everyone who's there at the end gets an account that has
  each scrape, in order.
- **Overhangs.** She's wholly in the berth just when she overhangs none of its edges.
- **Closed connections.** Once the server has decided to close a connection, its commands change
  nothing.

## What's checked as it runs

- The hull is never inside a pier. That holds because it's checked at the start and at every step.
- A connection is checked not to have a seat already, each time that it joins or rejoins.

## What's only tested

- **Lines and messages.** Tests cover reading a line, passing it to the right ship, noticing a dropped
  connection and delivering the messages, even with split lines, slow readers, a shutdown or captains
  who act at once. They also cover the words and charts in those messages, such as which captain is
  named beside an order. A script plays 60 five-captain games at once on the built server.
- **Who's told what.** Generated commands are run against a plain model of a crew, to see that the right
  players get the right charts, orders and speech. Two runs that differ in one order have to look the
  same to everyone else. Other tests show that only you hear of your refused order, or see your key.
- **Her motion.** A plain model checks how strong each order is, which way it acts, and how she slides,
  swings and coasts in open water. Generated voyages check her bounces, including that piers neither
  hold nor fling her.
- **Water.** A plain model checks each spot's water at every whole degree and all over each harbor. The
  tests show that the hull points along her heading, that the piers are where the chart has them, and
  that open water isn't refused.
- **Scrapes and outcomes.** Tests cover where on the hull she was hit, how hard, the damage, and that the
  account lists each scrape under the right turn and orders. They also cover whether she's berthed,
  holed or out of tide, and an autopilot's three tugs win each harbor without a scratch.
- **Overhangs.** A plain model checks which edges the chart names, and the distances that it gives.
- **Plots.** The whole answer to a generated plan is compared with what a crew are told when they go on
  to play it. That shows that a plan with tugs and water is answered, and that its scrapes are the same
  whichever captains give its orders. A plot's marks and the sequence of its refusals have tests of
  their own. The model of a crew checks which order a bare `plot` begins with as captains come and go.
- **The lookout.** It's checked against the model of a crew, against a plot of all resting, and against
  what then happens to a drifting ship. Tests also show that a blind game has none.
- **Coming back.** The model of a crew checks that only `quit` counts as quitting, how long a deserted
  ship is kept with her game or her ending, and the whole answer to each `rejoin`. So it checks that a
  captain with no place is sent the ending too, and that nobody else is. The limit of 1,000 deserted
  ships has tests of its own, one of them on the built server.
- **Dead links.** test/dead_links.py and slow/thinking.py cut links to the built server. The 60 seconds
  and the 10 rest on the server's system keeping TCP's timers, and have only been tested on Linux's
  loopback.

It's neither proved nor tested that no two captains share a key, or that nobody can guess one. Each key
is 128 random bits.

## The code

These are the modules in src/, from the bottom up.

| Module | What it has |
|-|-|
| `geometry` | Points, angles and rectangles |
| `tug` | Orders, and the forces that they add up to |
| `harbor` | The piers and berths, and the water that a tug needs |
| `ship` | Her motion and her bounces |
| `voyage` | Her scrapes, and how a game ends |
| `plot` | Plans, plots and the lookout |
| `game` | The rules of a turn: sealed orders and the radio |
| `crew` | One ship's captains, as they come, play and go |
| `state` | All the ships, and each connection's outbox |
| `talk` | One connection, and what it's told about long lines, silence and shutdown |
| `main` | The options and the listener |

`command` reads what players type, and `chart`, `report`, `refusal` and `help` have the rest of the words
that they're sent. Four files are only there for the proofs: `game_terms` and `sequence` are parts of
`game`, and `crew_terms` and `secrecy` are parts of `crew`.

A module's tests are beside it, in a .tests file of the same name. These tests and helpers span several
modules.

| Where | What it has |
|-|-|
| src/main.tests, src/scenes/ | Scenes, which run the whole server on a simulated network, and their helpers in players.tests |
| src/party.tests | A harness that runs five players' commands with no network |
| src/crew_model.tests | The plain model of a crew, and the tests against it |
| src/plot_truth.tests | Crews who play a plan to see that its plot was true |
| src/pilot.tests | The autopilot |
| test/, slow/ | Scripts that run the built server |

To check everything, run `stet prove --thorough`, and then `stet test --thorough --scripts`. That leaves
out slow/thinking.py, which says at its top how to run it.
