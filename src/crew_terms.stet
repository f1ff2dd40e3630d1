// The terms that crew.stet's claims are written in.
part of crew

spec fn are_distinct(captains: [Captain]) -> Bool {
  every seat, captain in captains {
    every earlier in 0..seat {
      captains[earlier].name != captain.name and captains[earlier].client != captain.client
    }
  }
}

spec fn keep_their_seats(before: [Captain], after: [Captain]) -> Bool {
  after.size == before.size and every seat, captain in before {
    after[seat].name == captain.name and after[seat].key == captain.key
  }
}

// The captain has joined or rejoined on that connection, and hasn't left since.
spec fn Crew.is_here(self, captain: Captain) -> Bool {
  any seat in 0..@captains.size { @captains[seat] == captain and @is_present(seat) }
}

spec fn Crew.has_same_company(self, other: Crew) -> Bool {
  every captain: Captain { @is_here(captain) == other.is_here(captain) }
}

// Every captain who's there, apart from the one in `seat`, has sealed an order.
spec fn are_others_ready(game: Game, seat: Int) -> Bool {
  every other in 0..game.seat_count() { other == seat or not game.is_awaited(other) }
}

spec fn are_others_away(game: Game, seat: Int) -> Bool {
  every other in 0..game.seat_count() { other == seat or game.is_away(other) }
}

spec fn have_others_quit(game: Game, seat: Int) -> Bool {
  every other, presence in game.presences() { other == seat or presence is :quit }
}

// The game is as if this turn had just begun, and it won't lapse for 10 minutes.
spec fn Crew.has_kept(self, game: Game, now: MonotonicTime) -> Bool {
  @game is some(kept) and kept.is_start_of_turn(game) and every later: MonotonicTime {
    if later - now < 10m { not @has_lapsed(later) }
  }
}

// The turn hasn't been played, and these orders are sealed.
spec fn Crew.is_waiting(self, voyage: Voyage, sealed: [Order?]) -> Bool {
  @game is some(game) and game.voyage == voyage and game.sealed_orders() == sealed
}

// The sealed orders have moved the ship, and everyone here has been sent the report of those same
// orders. If that ended the game, they've been sent its ending too, and the same ending is kept.
spec fn Crew.has_played(
  self,
  before: Voyage,
  sealed: [Order?],
  names: [Text],
  now: MonotonicTime,
  notices: [Notice],
) -> Bool {
  orders = sealed.map(order => order else :rest)
  if orders.size > max_captains or names.size != orders.size { return false }
  if not every order in orders { before.allows(order) } { return false }
  voyage = before.after(orders)
  played = report.turn_played(voyage, orders, names)
  if voyage.outcome() is some(outcome) {
    ending = report.ending(voyage, outcome, names)
    @game is none
      and @tells_everyone(notices, played + ending + report.how_to_play_again)
      and @ending is some(kept)
      and kept.text == ending
      and kept.at == now
  } else {
    @game is some(game)
      and game.voyage == voyage
      and @tells_everyone(notices, played + report.turn_opening(game, names))
  }
}

spec fn Crew.tells_everyone(self, notices: [Notice], text: [u8]) -> Bool {
  every seat, captain in @captains {
    if @is_present(seat) {
      any notice in notices { notice.to == captain.client and notice.text == text }
    }
  }
}
