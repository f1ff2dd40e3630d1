# Four Tugs, One Ship

A cooperative game for three to five friends, served over plain TCP. You're tugboat captains, and
have to berth a ship that's far too heavy to stop quickly. Each turn you all secretly choose a spot
on her hull and a push or a pull, and only one of you may speak.

## Running it

    stet build
    tmp/main --listen 127.0.0.1:9000

Listen on `0.0.0.0:9000` to let other machines in. Traffic isn't encrypted. One server hosts many
ships at once.

## Playing

Each player connects with a line-by-line client, such as `nc 127.0.0.1 9000`, and joins the same ship
under their own name:

    join hesper ann

When three to five have joined, anyone types `start`, or `start mole` or `start dock` for a harder
harbor. Everyone gets a chart each turn. Here's part of one, with the ship, the lettered spots, a
jetty and the dotted berth:

    #        A    B    C
    #    L oooo             D
    #      ooooooooooooooooo>>>  E
    #   K  ooooooooooooooooo>>>
    #        J             o>>> F
    #             I    H    G

    #                                    ####     ..........................     #
    #                                    ####     ..........................     #
    ##############################################################################
    Slide  13.9 m/turn: 13.9 ahead, 0.0 sideways
    Swing  0.0 deg/turn, heading 095
    Berth  175.7 m ahead, 80.9 m to starboard, lying 090 or 270
    Damage 0%, with 60 turns of tide left
    ann has the radio. Waiting for ann, bob, cy.

| Type | To |
|-|-|
| `push d 2`, `pull k 3` | Seal your order: a spot from A to L, and a power from 1 to 3 |
| `rest` | Do nothing this turn |
| `say ease off` | Speak, if you have the radio |
| `chart` | See the chart again |
| `rejoin SHIP KEY` | Take back your tug if you're cut off. You get the key when you join |
| `help` | See these commands, and how much each spot slides and swings her |
| `quit` | Leave |

The turn is played when every order is in. You win by ending a turn with the whole hull in the berth,
sliding less than 1 m and swinging less than 1 degree a turn. You lose at 100% damage, or when the tide
runs out after 60 turns. Either way, you get an account of each scrape. NOTES.md has the finer rules.

## What's proved

- Swapping two captains' submissions leaves the game exactly the same, and the tugs' combined effort
  doesn't depend on their sequence.
- Two equal and opposite tugs on one line add exactly nothing to that effort, whatever the others do,
  and the same effort always moves the ship the same way.
- Every working tug adds to both the slide and the swing.
- An order is accepted just when its tug's rectangle of water is clear of every pier, and no other
  order is ever played. Two rectangles that count as clear of each other share no point. That the
  tug's rectangle is in the right place, and that open water isn't refused, are only tested.
- A game has three to five seats. A turn is played just when no connected captain is awaited, and
  then the radio goes to the next one who's there. During a game, only its holder's `say` is accepted.
  Keeping track of who's connected is only tested.
- The hull is never inside a pier. That holds because it's checked at the start and at every step.

## What's only tested

- That nothing the others see depends on your sealed order, with generated commands.
- Momentum and bounces, including that piers neither hold nor fling her, with generated voyages.
- That every touch reaches the account, and how a game ends.
- That three tugs can win each harbor without a scratch, by an autopilot.
- The chart, the commands, rejoining, captains who act at once, slow readers and shutdown. A script
  plays 60 five-captain games at once on the built server.

## The code

From the bottom up, src/ has `geometry`, `tug` (orders and forces), `harbor`, `ship` (motion),
`voyage` (scrapes and outcome), `game` (sealed orders and the radio), `crew`, `state` (all the ships
and outboxes) and `talk` (one connection). `command` reads what players type, and `chart`, `report`,
`refusal` and `help` have the words that they're sent.
