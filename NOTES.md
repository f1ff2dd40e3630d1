# Notes

## Rules that must always hold

1. The order in which captains submit a turn's orders never changes the ship's motion.
2. Equal and opposite pushes along one line cancel exactly.
3. A tug can't take a position where there's no water for it between hull and pier.
4. Nobody learns my order before the turn is played, and it isn't played without me while I'm there.
5. In each turn only one captain may speak, and the radio goes round, missing nobody who stays.
6. The ship never ends up inside a pier, and every scrape is in the final account.
7. A game starts with three to five captains, and each has one seat of their own until it ends.
8. My order goes in my seat, and the orders that a turn reports are the ones that moved the ship.
9. A change never becomes an order for a turn in which its sender had sealed none, and the others
   learn nothing of it before the turn is played.
10. A ship never moves while nobody is there, and a kept game goes on exactly as if that turn had
    just begun.
11. Only a key from that game gets its seat or its kept ending.
12. A plot is true: a crew who play its orders get just the motion, scrapes and outcome that it showed.
13. Plotting changes nothing in the game, so my order stays sealed as it was. No plot or lookout gives
    it away to anyone else.
14. Only the radio's holder can put a plot in front of the others.
15. Once I've sealed, my bare `plot` is just what I'd get by typing my order as its plan.
16. A dead link never holds up my crew for more than a minute, and I'm never dropped just for thinking
    between lines. Ten minutes' silence partway through a line does close my connection.
17. For 10 minutes after a game ends, its keys and no others get its ending, unless a later ending or
    the limit of 1,000 ships has displaced it. A connection that's already aboard is refused any
    `rejoin`, so it takes another connection to get the ending.
18. My crewmates' quitting never loses me a game that I haven't quit.

## Other rules that a player would notice

- Only `change` replaces a sealed order, until the last one is in. A change with nothing sealed in
  this turn is refused, and so is a second plain order, both before water is looked for. The others
  are told once that a captain is ready, and nothing of a change.
- A refused order leaves the earlier one standing, and only its sender hears of it.
- Two tugs may share a spot.
- Orders are shown to everyone once the turn is played.
- A turn has no clock: it waits for every captain who's there.
- Short of berthing, a game ends when she's holed or the tide runs out.
- The radio starts with the first captain to join, and moves on each turn in order of joining. Between
  games, everyone may speak, and any captain may start.
- The radio only moves when a turn is played. It's silent while its holder is away.
- Captains are trusted friends, so the server doesn't police signalling or how much they say.
- Tugs give their whole effort at the start of a turn, from where the chart showed them. A tug needs
  16 m out from the hull by 8 m along it, whether it pushes or pulls.
- She strikes a pier at one corner, hers or the pier's, so even a dead square hit swings her. That
  point bounces off at a quarter of the speed at which it struck, and at 0.1 m/turn at least. If she's
  wedged between two piers for a whole turn, she stops dead.
- All the touches in one turn between one part of the hull and one pier are one scrape. Its damage
  goes with the square of the speed, and is less if she can swing away. At 10 m/turn, a hit in line
  with her middle holes her, and one bow-on to a wall does 84%. Being holed outranks being berthed in
  the same turn.
- Overhangs are given in the order north, east, south, west, each to her farthest corner and rounded up
  to a tenth. Plots' charts and blind games have them too, but not a chart on which the game is over.
- A plot covers six turns, beginning with the current one, and stops early where the game would end.
  Any captain may plot, sealed or not, as often as they like. Tugs that the plan leaves out rest, and
  all rest once it runs out.
- A bare `plot` begins with its sender's sealed order as it stands now, even after a `change` or a
  `rejoin`. With none, all rest. Sealed orders play no other part in any plot.
- A plot gives each turn's orders in the sequence typed, her figures at its end and its scrapes. Then
  come any outcome, and the chart after the last plotted turn, with no lookout or radio line. Its marks
  are placed in cells as the letters are. One covers water, berth, hull or an earlier mark, but never
  a letter.
- `show PLAN` sends the same answer as `plot PLAN` to every captain who's there, under a radio line. A
  bare `show` is `show rest`, whatever its sender has sealed, since anything else would give their
  order away. A show counts as speaking, and seals nothing.
- A plot or a show is refused, to its sender alone, for the first of these that applies: a malformed
  plan or one of over six turns; not being aboard, or no game; a blind game; `show` without the radio;
  more orders in any turn than the game has captains, counting rests and captains who are away; an
  order with no water where she'd be as its turn begins, and the plan's first is named. Turns after
  the game would end need no water, but still can't have too many orders.
- If `plot rest` would have any scrape, even a brush, the lookout names the first, just above the
  radio line of each turn's chart. That includes `chart` and `rejoin`, but not the ending.
- A blind game has no plots and no lookout, and says so under its task. It stays blind until it ends,
  even if it's deserted and kept. The next `start` chooses afresh.
- A captain who leaves isn't waited for and doesn't get the radio. An order that they'd sealed stands
  while anyone's there, and after that their tug rests. The game goes on even with fewer than three.
- A seat is held for its key until the game ends or is forgotten. Rejoining closes the seat's old
  connection.
- Once the server has decided to close a connection, nothing more that it sends is obeyed.
- Nobody new can join during a game. Between games, anyone who knows a ship's name can.
- When a game's last captain leaves, and every one of its captains last left by `quit`, it's forgotten
  at once. Its seats are gone, it has no ending, and the name is free. An earlier ending is still kept.
- Any other game is kept for 10 minutes from each time that its last captain leaves, even by `quit`.
  Meanwhile it's still under way. Its sealed orders are discarded, so the first captain back is
  awaited. Drops are taken one at a time, so if those who are awaited go first, the turn is still played.
- For 10 minutes after a game ends, every `rejoin` with one of its keys gets its ending, seen or not,
  from the final chart through the account, without the advice to type `start`. A captain who still has
  a place aboard takes it back first, and the others hear only that. If a new game is under way, the
  ending is followed by a line that says so, and then the current chart. One who has no place is told
  how to join, and isn't aboard, and nobody else is told.
- Only a ship's latest ending is kept, and it never stops anyone joining or starting.
- At most 1,000 ships with nobody connected are kept, for a game or an ending, and the longest deserted
  is forgotten first. Fetching an ending doesn't count as being connected. The keys of whatever is
  forgotten are refused. Nothing survives a restart.
- Names are 1 to 20 letters, digits or dashes, and are shown in lower case. A line is at most 1000
  bytes, with no control characters. A longer one is refused once, when it ends, and none of it is
  obeyed. Notices keep coming while a line is unfinished.
- A connection is closed if it's silent for 10 minutes before joining or partway through a line, or if
  it falls more than 64 KB behind in reading. A client that has left so much unread that its system
  takes no more for 25 seconds counts as a dead link.
