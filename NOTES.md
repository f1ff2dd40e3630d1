# Notes

## Open questions

- **May two tugs work the same spot?** Here they may. Refusing the second would give away the
  first one's secret, and would make it matter who submitted first.
- **Do orders stay secret for good?** Here they're shown to everyone once the turn is played, so
  that a crew can learn from it.
- **Is there a clock on a turn?** Here there's none: a turn waits for every connected captain.
- **What ends a game, short of berthing?** Here the hull can be holed, or the tide can run out.

## Rules that must always hold

1. The order in which captains submit never changes the ship's motion.
2. Equal and opposite pushes along one line cancel exactly.
3. A tug can't take a position where there's no water for it between hull and pier.
4. Nobody learns my order before the turn is played, and it isn't played without me.
5. During a game only one captain may speak, and the radio goes round.
6. The ship never ends up inside a pier, and every scrape is in the final account.
7. A game starts with three to five captains.
