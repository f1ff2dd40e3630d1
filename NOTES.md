# Notes

## Rules that must always hold

1. The order in which captains submit a turn's orders never changes the ship's motion.
2. Equal and opposite pushes along one line cancel exactly.
3. A tug can't take a position where there's no water for it between hull and pier.
4. Nobody learns my order before the turn is played, and it isn't played without me while I'm there.
5. In each turn only one captain may speak, and the radio goes round, missing nobody who stays.
6. The ship never ends up inside a pier, and every scrape is in the final account.
7. A game starts with three to five captains, and each has one seat of their own until it ends.
8. My order goes in my seat, and the orders that a turn reports are the ones that moved the ship.
9. A change never becomes an order for a turn in which its sender had sealed none, and the others
   learn nothing of it before the turn is played.
10. A ship never moves while nobody is there, and a kept game goes on exactly as if that turn had
    just begun.
11. Only a key from that game gets its seat.
12. A plot is true: a crew who play its orders get just the motion, scrapes and outcome that it showed.
13. Plotting changes nothing in the game, so my order stays sealed as it was. No plot or lookout gives
    it away to anyone else.
14. Only the radio's holder can put a plot in front of the others.
15. Once I've sealed, my bare `plot` is just what I'd get by typing my order as its plan.
16. A dead link never holds up my crew for more than a minute, and I'm never dropped just for thinking
    between lines. Ten minutes' silence partway through a line does close my connection.
17. For 10 minutes after a game ends, its keys and no others get its ending, unless a later ending or
    the limit of 1,000 ships has displaced it. A connection that's already aboard is refused any
    `rejoin`, so it takes another connection to get the ending.
18. My crewmates' quitting never loses me a game that I haven't quit.

## Other rules that a player would notice

These are the ones that neither SPEC.md nor README.md gives.

### Turns

- Between games, anyone who knows a ship's name can join her. During a game, nobody new can.
- A second plain order in a turn is refused, and so is a change with nothing sealed, both before water
  is looked for. A refusal replaces no sealed order. The others are told once that a captain is ready.
- The radio starts with the first captain to join, and goes round in order of joining. It's silent while
  its holder is away. Between games, everyone may speak.

### The ship

- Tugs give their whole effort at the start of a turn, from where the chart showed them. A tug needs
  16 m out from the hull by 8 m along it, whether it pushes or pulls. Two may share a spot.
- She strikes a pier at one corner, hers or the pier's, so even a dead square hit swings her. That
  point bounces off at a quarter of the speed at which it struck, and at 0.1 m/turn at least. If she's
  wedged between two piers for a whole turn, she stops dead.
- All the touches in one turn between one part of the hull and one pier are one scrape. Its damage
  goes with the square of the speed, and is less if she can swing away. At 10 m/turn, a hit in line
  with her middle holes her, and one bow-on to a wall does 84%. Being holed outranks being berthed in
  the same turn.
- Overhangs are given in the order north, east, south, west, each to her farthest corner and rounded up
  to a tenth. Plots' charts and blind games have them too, but not a chart on which the game is over.

### Plots

- Any captain may plot, sealed or not, as often as they like. A plot begins with the current turn, and
  gives each turn's orders in the sequence typed, her figures at its end and its scrapes. Then come any
  outcome, and the chart after the last plotted turn, with no lookout or radio line. Its marks are
  placed in cells as the letters are. One covers water, berth, hull or an earlier mark, but never a
  letter. `show PLAN` sends that same answer, under a radio line.
- A plot or a show is refused, to its sender alone, for the first of these that applies: a malformed
  plan or one of over six turns; not being aboard, or no game; a blind game; `show` without the radio;
  more orders in any turn than the game has captains, counting rests and captains who are away; an
  order with no water where she'd be as its turn begins, and the plan's first is named. Turns after
  the game would end need no water, but still can't have too many orders.
- The lookout names the first scrape that `plot rest` would have, even a brush, just above the radio
  line of each turn's chart. That includes `chart` and `rejoin`, but not the ending.
- A blind game says so under its task. The next `start` chooses afresh.

### Leaving and coming back

- A seat is held for its key only during a game, which goes on even with fewer than three captains
  there. Rejoining closes the seat's old connection.
- A kept game's 10 minutes run from each time that its last captain leaves, even by `quit`. Meanwhile
  it's still under way. Its sealed orders are discarded, so the first captain back is awaited.
- A ship keeps only her latest ending, which never stops anyone joining or starting. Every `rejoin` that
  it's kept for gets it, seen or not, without the advice to type `start`. A captain who still has a place
  aboard takes it back first, and the others hear only that. If a new game is under way, the ending is
  followed by a line that says so, and then the current chart. One who has no place is told how to join,
  and isn't aboard, and nobody else is told.
- At most 1,000 ships with nobody connected are kept, for a game or an ending, and the longest deserted
  is forgotten first. Fetching an ending doesn't count as being connected. The keys of whatever is
  forgotten are refused. Nothing survives a restart.

### Lines and connections

- Names are 1 to 20 letters, digits or dashes, and are shown in lower case. A line is at most 1000
  bytes, with no control characters. A longer one is refused once, when it ends, and none of it is
  obeyed. Notices keep coming while a line is unfinished.
- A connection is closed if it's silent for 10 minutes before joining, or if it falls more than 64 KB
  behind in reading. A client that has left so much unread that its system takes no more for 25 seconds
  counts as a dead link.
