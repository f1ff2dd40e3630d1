# Four Tugs, One Ship

A cooperative game for three to five friends, served over plain TCP. You're tugboat captains, and
have to berth a ship that's far too heavy to stop quickly. Each turn you all secretly choose a spot
on her hull and a push or a pull, and only one of you may speak.

## Running it

    stet build
    tmp/main --listen 127.0.0.1:9000

Listen on `0.0.0.0:9000` to let other machines in. Traffic isn't encrypted. One server hosts many
ships at once.

## Playing

Each player connects with a line-by-line client, such as `nc 127.0.0.1 9000`, and joins the same ship
under their own name:

    join hesper ann

When three to five have joined, anyone types `start`, or `start mole` or `start dock` for a harder
harbor. Everyone gets a chart each turn. Here's part of one, with the ship, the lettered spots, a
jetty and the dotted berth:

    #        A    B    C
    #    L oooo             D
    #      ooooooooooooooooo>>>  E
    #   K  ooooooooooooooooo>>>
    #        J             o>>> F
    #             I    H    G

    #                                    ####     ..........................     #
    #                                    ####     ..........................     #
    ##############################################################################
    Slide  13.9 m/turn: 13.9 ahead, 0.0 sideways
    Swing  0.0 deg/turn, heading 095
    Berth  175.7 m ahead, 80.9 m to starboard, lying 090 or 270
    Damage 0%, with 60 turns of tide left
    ann has the radio. Waiting for ann, bob, cy.

| Type | To |
|-|-|
| `push d 2`, `pull k 3` | Seal your order: a spot from A to L, and a power from 1 to 3 |
| `rest` | Do nothing this turn |
| `change push d 3`, `change rest` | Replace the order that you've sealed in this turn |
| `say ease off` | Speak, if you have the radio |
| `chart` | See the chart again |
| `plot` | See the next six turns, beginning with your own sealed order if you have one. Nobody else is told |
| `plot push e 3, push f 3 then push d 2` | See them as they'd be if the tugs followed just that plan |
| `show`, `show push d 2` | Send everyone the plot of all resting, or of that plan, if you have the radio |
| `rejoin SHIP KEY` | Take back your tug if you're cut off. You get the key when you join |
| `help` | See these commands, and how much each spot slides and swings her |
| `quit` | Leave |

The turn is played when every order is in. You win by ending a turn with the whole hull in the berth,
sliding less than 1 m and swinging less than 1 degree a turn. You lose at 100% damage, or when the tide
runs out after 60 turns. Either way, you get an account of each scrape. NOTES.md has the finer rules.

The chart is too coarse to show a small overhang. So while her middle is in the berth but some of her
hull isn't, it has a line for each edge that she's over:

    She overhangs the berth by 2.0 m to the north.

A plain order always counts for the turn in which it arrives, even if you haven't yet seen that
turn's chart. So use `change` for second thoughts: if it comes too late, it's refused.

A plan is one to six turns, with `then` between turns and commas between a turn's orders. A plot gives
her slide, swing and scrapes turn by turn, and then the chart as it would be. There, `+` marks her
middle now, and `1` to `6` her middle after each turn. It seals nothing.

Once you've sealed an order, a bare `plot` is just what `plot ORDER` gives: the other tugs rest, and
all rest from the next turn on. It follows a `change`, and after `rejoin` it reminds you of an order
that still stands. With nothing sealed, all rest. Sealed orders play no part in a typed plan or in any
`show`, so `plot rest` always gives the plain drift, and a bare `show` keeps your order secret.

If she'd scrape anything in the next six turns with all resting, each turn's chart warns you:

    Lookout: if all rest, she hits the mole in turn 4.

For a game with no plots and no lookout, begin it with `start blind`, or `start mole blind` and so on.

If your link dies without closing, as when Wi-Fi is lost, you count as having left within 60 seconds. An
outage of 10 seconds or less drops nobody, and nor does thinking, however long it takes.

Nobody waits for a captain who has left: their tug rests, unless they'd sealed an order. If your whole
crew is cut off, you have 10 minutes to `rejoin`, and the unfinished turn starts afresh.
If you miss the end of a game, `rejoin` within 10 minutes gets you its final chart and account, even if
the next game has started.

To give up a game, you all `quit`. It's then forgotten at once, with no ending, and the ship's name is
free. If any of you last left in another way, it's kept for the 10 minutes.

## Limits

- Piers are checked 50 times a turn. "Every touch" and "never inside a pier", below, hold at those steps.
  So corner against corner, a scrape can be missed or misjudged.
- A scrape gives its fastest touch, and the damage of all its touches.
- Drops are taken one at a time. So if a whole crew is cut off, and those who hadn't sealed all drop before
  someone who had, that turn is played. The first captain back may play on alone.
- A stranger could stall a crew, crowd out kept games or fill the server.
- Captains are trusted friends. Nothing stops one from signalling by timing or by rejoining, or from
  sending a flood of talk or of shown plots that disconnects a crewmate.

## What's proved

The proofs are about one ship's game: what each command does to it, and who is to be told what.
Reading a line, passing it to the right ship, noticing a dropped connection and delivering the messages
are only tested. So are the words and charts in those messages, such as which captain is named beside
an order. The proofs also say nothing of a command that panics, as on an overflow.

- **Sequence.** Swapping two captains' orders or changes, before the turn is played, leaves the game
  exactly the same. The tugs' combined effort doesn't depend on who gave which order, and the same
  effort always moves the ship the same way.
- **Canceling.** Two equal and opposite tugs on one line add exactly nothing to that effort, whatever
  the others do.
- **Slide and swing.** Every working tug adds both a sliding and a turning force to that effort. The
  effort acts on her once a turn, and any turning force changes her swing in that direction. How strong
  each order is and which way it acts, the change in her slide, and how far she moves are only tested.
- **Water.** An order is only accepted or played if its tug's patch of water touches no pier. At every
  spot and heading, that patch is 16 m by 8 and lies against the hull, to the millimeter. That the hull
  points along her heading, that the piers are where the chart shows them, and that open water isn't
  refused are only tested.
- **Orders.** Given water, a plain order is accepted just when its sender has sealed none in this turn,
  and a change just when they have. Either goes in its sender's seat and no other. A change is answered
  to its sender alone, and never plays the turn. The turn is played just when someone's there and
  everyone who's there has sealed an order. The sealed orders are the ones that move the ship, and the
  ones that everyone's report is made from.
- **Secrecy.** Until the turn is played, the others are told the same whichever order you sealed, and
  whether or not you changed it, through any run of commands, leaving and rejoining. That covers
  their plots, anyone's `show`, the lookout and refusals too, but not timing. That only you hear of your
  own refused order, or see your key, is only tested.
- **Plots.** A plot follows its plan for six turns, or until the game would end. Each of its orders has
  water, and each turn has just the motion, scrapes and outcome that playing those orders gives. The
  motion is the same whichever captains give them. That the scrapes are too is only tested. A bare
  `plot` is always answered in a game that isn't blind, and a plan with more orders in a turn than
  there are tugs is always refused. That every other plan with water is answered is only tested.
- **Your own order.** While you have an order sealed, your bare `plot` is just what you'd get by typing
  that order as its plan. With none sealed, all rest. Nothing is added to a typed plan or to a `show`.
- **Who sees a plot.** `plot` is answered to its sender alone. `show` is accepted only from the radio's
  holder, who can show any plan that they could plot, and everyone who's there is sent it. Neither
  changes any game or sealed order, on any ship.
- **Blind games.** A game is blind just if it was started so, and stays so until it ends. Its plots and
  shows are all refused. That it has no lookout is only tested.
- **Seats.** Three to five captains can start a game, and no other number. Each has one seat, which
  keeps its name and key until the game ends or is forgotten. Leaving takes out that captain alone.
  `rejoin` gets you the seat that has your key, and no other. That no two captains share a key, and that
  nobody can guess one, isn't proved: each is 128 random bits.
- **Kept games.** When the last captain leaves, no turn is played. If all are marked as having quit, the
  game and its seats are forgotten, and any earlier ending stays. Otherwise the ship, scrapes, tide, radio
  and keys are as they were, and no order stays sealed. Leaving marks that captain alone, and rejoining
  clears their mark. That only `quit` counts as quitting, and how long the server keeps a deserted ship,
  with her game or her ending, are only tested.
- **Kept endings.** The ending that's kept is the one that the crew was last sent. Each key of that game
  unlocks it for 10 minutes after the end, and no other key does. A captain who takes back their place
  with such a key is sent it, even in a new game. That one who has no place is too, and that nobody else
  is, are only tested.
- **The radio.** During a game, only its holder's `say` is accepted. It moves only when a turn is
  played, and then to the next captain who's there. Whoever else comes and goes, a captain who stays
  has it within as many turns as there are seats.
- **Scrapes.** Every touch of a pier is recorded in a scrape, with its pier, its turn and that turn's
  orders, and no scrape is made up or lost. Everyone who's there at the end gets an account that has
  each scrape, in order. Where on the hull she was hit, how hard, the damage, and that the account
  lists each scrape under the right turn and orders are only tested.
- **Overhangs.** She's wholly in the berth just when she overhangs none of its edges. Which edges the
  chart names, and the distances that it gives, are only tested, against a plain model.
- **Closed connections.** Once the server has decided to close a connection, its commands change
  nothing.

## What's checked as it runs

- The hull is never inside a pier. That holds because it's checked at the start and at every step.
- A connection that joins or rejoins doesn't already have a seat.

## What's only tested

- The right players get the right charts, orders and speech, against a plain model of a crew, with
  generated commands. Two such runs that differ in one order look the same to everyone else.
- When a deserted ship is forgotten, and the whole answer to each `rejoin`, against that same model.
  The limit of 1,000 ships has tests of its own, one of them on the built server.
- A plot's whole answer but for its marks, against what a crew are told when they go on to play its
  plan, with generated plans. Its marks and the sequence of its refusals have tests of their own.
- Which order a bare `plot` begins with as captains come and go, against the model of a crew.
- The lookout, against the model of a crew and against what then happens to a drifting ship.
- Each spot's water, against a plain model, at every whole degree and all over each harbor.
- Her slide, swing and momentum in open water, against a plain model, with generated orders.
- Bounces, including that piers neither hold nor fling her, with generated voyages.
- Whether she's berthed, holed or out of tide, and that an autopilot's three tugs can win each harbor
  without a scratch.
- Dead links and outages, on the built server, by test/dead_links.py and slow/thinking.py. The two
  times rest on the server's system keeping TCP's timers, and have only been tested on Linux's loopback.
- The chart, the commands, captains who act at once, split lines, slow readers and shutdown. A script
  plays 60 five-captain games at once on the built server.

## The code

From the bottom up, src/ has `geometry`, `tug` (orders and forces), `harbor`, `ship` (motion),
`voyage` (scrapes and outcome), `plot` (plans and the lookout), `game` (sealed orders and the radio),
`crew`, `state` (all the ships and outboxes) and `talk` (one connection). `command` reads what players
type, and `chart`, `report`, `refusal` and `help` have the words that they're sent. `crew_terms` and
`secrecy` are parts of `crew`, and are only there for its proofs.
