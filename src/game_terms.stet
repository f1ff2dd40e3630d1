// The terms that claims about a game are written in.
part of game

pub spec fn Game.seat_count(self) -> Int { @seats.size }

pub spec fn Game.presences(self) -> [Presence] { @seats.map(seat => seat.presence) }

// Only claims can call this, so it gives nothing away.
pub spec fn Game.sealed_orders(self) -> [Order?] { @seats.map(seat => seat.sealed) }

// The same captains have sealed an order in both games. Those in the `secret` seats may be any at
// all, and the rest are the same.
pub spec fn Game.differs_only_in_orders(self, other: Game, secret: [Size]) -> Bool {
  @voyage == other.voyage
    and @radio == other.radio
    and @is_blind == other.is_blind
    and @seats.size == other.seats.size
    and every at, seat in @seats {
      seat.presence == other.seats[at].presence
        and (seat.sealed is none) == (other.seats[at].sealed is none)
        and (secret.has(at) or seat.sealed == other.seats[at].sealed)
    }
}

// The order goes in its own captain's seat, and nothing else changes.
pub spec fn only_order_changes(before: Game, after: Game, seat: Size, order: Order) -> Bool {
  was = before.seats.get(seat) else return false
  after.seats == before.seats.with_item_at(seat, Seat { ..was, sealed: order })
    and after.voyage == before.voyage
    and after.radio == before.radio
}

// Leaving or coming back doesn't touch the ship, the radio, any order or anyone else's seat.
pub spec fn only_presence_changes(
  before: Game,
  after: Game,
  seat: Size,
  presence: Presence,
) -> Bool {
  was = before.seats.get(seat) else return false
  after.voyage == before.voyage
    and after.radio == before.radio
    and after.seats == before.seats.with_item_at(seat, Seat { ..was, presence })
}

// It's the same turn as in `other`, with the same ship, scrapes and radio, and nothing is sealed.
pub spec fn Game.is_start_of_turn(self, other: Game) -> Bool {
  @voyage == other.voyage and @radio == other.radio and every seat in @seats { seat.sealed is none }
}

// The most turns that can be played before `seat` has the radio.
spec fn Game.wait_for_radio(self, seat: Int) -> Int {
  if seat >= @radio { seat - @radio } else { seat + @seats.size - @radio }
}

// For a captain who stays, each turn shortens the wait and nothing lengthens it. It can only end as
// a turn begins, and the radio is then theirs until that turn is played.
spec fn radio_misses_nobody(before: Game, after: Game) -> Bool {
  after.seats.size == before.seats.size and every seat in 0..before.seats.size {
    was = before.wait_for_radio(seat)
    now = after.wait_for_radio(seat)
    before.seats[seat].is_away()
      or after.seats[seat].is_away()
      or if after.voyage.turns_played == before.voyage.turns_played {
        now == was
      } else {
        now < was or was == 0
      }
  }
}

// Going round the table from `current`, `next` is the first captain who's there. It can only be
// `current` again if nobody else is.
spec fn is_next_present(seats: [Seat], current: Int, next: Int) -> Bool {
  0 <= next < seats.size
    and (next == current or not seats[next].is_away())
    and every seat in 0..seats.size {
      if is_between(current, seat, next) { seats[seat].is_away() }
    }
}

spec fn is_between(from: Int, seat: Int, to: Int) -> Bool {
  if from < to { from < seat < to } else { seat > from or seat < to }
}
