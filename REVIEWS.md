# Reviews

## 2027-01-08, of 696c31d

**No bug found.** I read the code and its claims, and tried these on the built server:

- 438 random games of three to five captains, in every harbor, each played by two crews who submit
  in different sequences and sometimes rejoin. Their charts always agreed. Each turn's slide, swing,
  heading and scrapes were as plotted, a bare `plot` matched `plot ORDER`, and a bare `show` matched
  `show rest`. Every spot without a letter was refused. All 2,137 scrapes were in their accounts, and
  the damage added up.
- Lines of 1,000 and 1,001 bytes, with LF and CR LF, and one of 3 MB. Emoji, bad UTF-8, escape codes,
  huge numbers, malformed plans, lines that look like HTTP, and 3,000 commands sent at once.
- A stranger, a repeated order, a captain who stops reading, a crew dropping in every sequence, a
  restart, 5,000 captains at once, the 1,001st deserted ship, and the 10-minute limits in real time.

I also ran over a million voyages through a throwaway copy of her motion, and replayed the oddest on
the server. No pier flung her or held her by itself, and she could always be freed when wedged.

### For the owner to decide

I saw each of these happen. NOTES.md allows them all, but they could hurt a player. Worst first, with
ann, bob and cy as the crew:

1. **A blip can still play a turn.** ann seals `push d 3`, and all three are cut off together. If ann's
   connection closes last, the turn is played with bob and cy resting, and she rejoins at turn 2. In
   the other four sequences it starts afresh, which is all that README.md used to say. Should a drop
   wait a few seconds before it plays the turn?
2. **The first captain back plays alone.** After all three drop, ann rejoins and types her order again.
   The turn is played at once, before bob and cy are back. Should a kept game wait for them?
3. **A stranger can stall a crew for good.** Between games, eve joins by the ship's name, types `start`
   and gives no order. Turn 1 then waits for her, and the crew's only way out is another ship's name.
4. **A stranger can wipe every kept game.** One script started and deserted 1,000 ships in under a
   second, and a crew who had just been cut off lost their game. This and 3 matter on `0.0.0.0`.
5. **A captain can still miss the account.** If the server hasn't noticed that cy's connection is dead
   when the game ends, and ann types `start`, then cy's `rejoin` gets only the new game's chart.
6. **Quitting doesn't free a ship's name.** If all three `quit` a hopeless game, `join` under that name
   is refused as "already under way" until the kept game lapses.
7. **A wedged ship's account can look wrong.** A scrape gives its fastest touch, but the damage of all
   its touches. Between the mole and the south quay, I got "at 2.2 m/turn: 7% damage", and then
   "at 0.5 m/turn: 6% damage" for the same bow and quay. Should it say how many touches there were?
