# Reviews

## 2027-01-08, of 696c31d

**No bug found.** I read the code and its claims, and tried these on the built server:

- 438 random games of three to five captains, in every harbor, each played by two crews who submit
  in different sequences and sometimes rejoin. Their charts always agreed. Each turn's slide, swing,
  heading and scrapes were as plotted, a bare `plot` matched `plot ORDER`, and a bare `show` matched
  `show rest`. Every spot without a letter was refused. All 2,137 scrapes were in their accounts, and
  the damage added up.
- Lines of 1,000 and 1,001 bytes, with LF and CR LF, and one of 3 MB. Emoji, bad UTF-8, escape codes,
  huge numbers, malformed plans, lines that look like HTTP, and 3,000 commands sent at once.
- A stranger, a repeated order, a captain who stops reading, a crew dropping in every sequence, a
  restart, 5,000 captains at once, the 1,001st deserted ship, and the 10-minute limits in real time.

I also ran over a million voyages through a throwaway copy of her motion, and replayed the oddest on
the server. No pier flung her or held her by itself, and she could always be freed when wedged.

### For the owner to decide

I saw each of these happen. NOTES.md allows them all, but they could hurt a player. Worst first, with
ann, bob and cy as the crew:

1. **A blip can still play a turn.** ann seals `push d 3`, and all three are cut off together. If ann's
   connection closes last, the turn is played with bob and cy resting, and she rejoins at turn 2. In
   the other four sequences it starts afresh, which is all that README.md used to say. Should a drop
   wait a few seconds before it plays the turn?
2. **The first captain back plays alone.** After all three drop, ann rejoins and types her order again.
   The turn is played at once, before bob and cy are back. Should a kept game wait for them?
3. **A stranger can stall a crew for good.** Between games, eve joins by the ship's name, types `start`
   and gives no order. Turn 1 then waits for her, and the crew's only way out is another ship's name.
4. **A stranger can wipe every kept game.** One script started and deserted 1,000 ships in under a
   second, and a crew who had just been cut off lost their game. This and 3 matter on `0.0.0.0`.
5. **A captain can still miss the account.** If the server hasn't noticed that cy's connection is dead
   when the game ends, and ann types `start`, then cy's `rejoin` gets only the new game's chart.
6. **Quitting doesn't free a ship's name.** If all three `quit` a hopeless game, `join` under that name
   is refused as "already under way" until the kept game lapses.
7. **A wedged ship's account can look wrong.** A scrape gives its fastest touch, but the damage of all
   its touches. Between the mole and the south quay, I got "at 2.2 m/turn: 7% damage", and then
   "at 0.5 m/turn: 6% damage" for the same bow and quay. Should it say how many touches there were?

## 2027-01-08, of 0733299

**One bug found.** I looked where the review above didn't, and tried these on the built server:

- Links that die without closing, half-closed ones, an order followed at once by a reset, and 20
  connections rejoining with one key at once.
- A full server, a shutdown partway through a line, and a game beside 100 captains who flood `plot`.
- 400 games by one crew on the same connections, and then 15,000 visitors. Memory stayed flat.
- Telnet's opening bytes, a byte order mark, tabs, no-break spaces, joiners and direction marks.

I also checked 11 million voyages, in a throwaway copy of her motion, against where and how hard she'd
first touch if she moved smoothly. I replayed 62 of the oddest on the server, which agreed with the
copy on their last turn's damage.

### Bug: a crew waits almost 16 minutes for a captain who's cut off

- **Input.** ann, bob and cy join, and ann types `start`. cy's link then dies with no close or reset, as
  when Wi-Fi is lost. ann and bob type `rest`. To get this on loopback, I gave cy's own client socket a
  filter that drops every packet (`SO_ATTACH_FILTER`, with the one instruction `ret 0`).
- **Right answer.** They soon hear that cy has left, and turn 1 is played with cy resting. README.md
  says "Nobody waits for a captain who's cut off", and NOTES.md has a turn wait only for those who are
  there. Neither gives a time, and noticing must take a little, but this is an everyday way to be cut off.
- **What it did.** "cy has left." and the turn came after 944 seconds, with no word meanwhile. The crew
  have no command to go on without cy. In another game, where nobody typed anything after the link died,
  "cy has left." took 192 seconds.

### For the owner to decide

1. **She can look berthed and not be.** At the quay, I stopped her 8 m north of the berth's middle. All
   of her drawn hull was within the dotted berth, with slide 0.0 and swing 0.4, but the game went on
   and didn't say why. She was 2 m over its edge, which the chart is too coarse to show. Should the
   figures say when she overhangs?
2. **Corner against corner, a scrape can be badly misjudged.** She's checked at 50 steps a turn, and not
   between them. It's rare and too fine to see on the chart, and a plot foretells it, so I don't count
   it as a bug. But it can decide a game. Both of these are from turn 1 at the mole:
   - `push k 3, push k 3 then push k 2, push k 2, pull l 3 then push k 3, push k 3` holes her, "at 13.6
     m/turn: 181% damage". In steps 20 times finer, her bow just clears the mole, and her side brushes
     it at 1.0 m/turn.
   - Three turns of `push l 3, push l 3, push d 3` and two of `push l 3, push l 3, pull b 2` leave her
     with no scrape. Yet between two steps of turn 5, her stern cuts 16 cm into the mole. In the finer
     steps, that holes her. So README.md's "every touch" and "never inside a pier" hold only at steps.
3. **A full server keeps a captain from their own seat.** With room for 160 connections, bob dropped and
   a stranger took every free one by joining ships. bob's `rejoin` got "The server is full." Nobody who
   has joined is timed out, even with no game, so that can last. This matters on `0.0.0.0`.
