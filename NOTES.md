# Notes

## Open questions

None.

## Rules that must always hold

1. The order in which captains submit a turn's orders never changes the ship's motion.
2. Equal and opposite pushes along one line cancel exactly.
3. A tug can't take a position where there's no water for it between hull and pier.
4. Nobody learns my order before the turn is played, and it isn't played without me while I'm there.
5. In each turn only one captain may speak, and the radio goes round, missing nobody who stays.
6. The ship never ends up inside a pier, and every scrape is in the final account.
7. A game starts with three to five captains, and each has one seat of their own until it ends.
8. My order goes in my seat, and the orders that a turn reports are the ones that moved the ship.
9. A change never becomes an order for a turn in which its sender had sealed none, and the others
   learn nothing of it before the turn is played.
10. A ship never moves while nobody is there, and a kept game goes on exactly as if that turn had
    just begun.
11. Only a key from that game gets its seat or its kept ending.

## Other rules that a player would notice

- Only `change` replaces a sealed order, until the last one is in. A change with nothing sealed in
  this turn is refused, and so is a second plain order, both before water is looked for. The others
  are told once that a captain is ready, and nothing of a change.
- A refused order leaves the earlier one standing, and only its sender hears of it.
- Two tugs may share a spot.
- Orders are shown to everyone once the turn is played.
- A turn has no clock: it waits for every captain who's there.
- Short of berthing, a game ends when she's holed or the tide runs out.
- The radio starts with the first captain to join, and moves on each turn in order of joining. Between
  games, everyone may speak, and any captain may start.
- The radio only moves when a turn is played. It's silent while its holder is away.
- Captains are trusted friends, so the server doesn't police signalling or how much they say.
- Tugs give their whole effort at the start of a turn, from where the chart showed them. A tug needs
  16 m out from the hull by 8 m along it, whether it pushes or pulls.
- She strikes a pier at one corner, hers or the pier's, so even a dead square hit swings her. That
  point bounces off at a quarter of the speed at which it struck, and at 0.1 m/turn at least. If she's
  wedged between two piers for a whole turn, she stops dead.
- All the touches in one turn between one part of the hull and one pier are one scrape. Its damage
  goes with the square of the speed, and is less if she can swing away. At 10 m/turn, a hit in line
  with her middle holes her, and one bow-on to a wall does 84%. Being holed outranks being berthed in
  the same turn.
- A captain who leaves isn't waited for and doesn't get the radio. An order that they'd sealed stands
  while anyone's there, and after that their tug rests. The game goes on even with fewer than three.
- A seat is held for its key until the game ends or is forgotten. Rejoining closes the seat's old
  connection.
- Once the server has decided to close a connection, nothing more that it sends is obeyed.
- Nobody new can join during a game. Between games, anyone who knows a ship's name can.
- A game is kept for 10 minutes from each time that its last captain leaves, by dropping or by `quit`.
  Meanwhile it's still under way. Its sealed orders are discarded, so the first captain back is
  awaited. Drops are taken one at a time, so if those who are awaited go first, the turn is still played.
- For 10 minutes after a game ends, `rejoin` with any of its keys gets its ending, from the final chart
  through the account, without the advice to type `start`. A captain who still has a place aboard takes
  it back first, and gets no ending if a new game is under way. One who hasn't gets it either way, is
  told how to join, and isn't aboard, and nobody else is told.
- Only a ship's latest ending is kept, and it never stops anyone joining or starting.
- At most 1,000 ships with nobody connected are kept, for a game or an ending, and the longest deserted
  is forgotten first. Fetching an ending doesn't count as being connected. The keys of whatever is
  forgotten are refused. Nothing survives a restart.
- Names are 1 to 20 letters, digits or dashes, and are shown in lower case. A line is at most 1000
  bytes, with no control characters. A longer one is refused once, when it ends, and none of it is
  obeyed. Notices keep coming while a line is unfinished.
- A connection is closed if it's silent for 10 minutes before joining or partway through a line, or if
  it falls more than 64 KB behind in reading.
