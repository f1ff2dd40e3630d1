// The rules of a turn: sealed orders, and who has the radio. Captains are known here by their
// seats. The sealed orders are private to this module, and only `play_turn` gives them out.
import ./harbor { Harbor }
import ./refusal { Refusal }
import ./tug { Order }
import ./voyage { Voyage }

pub const min_captains = 3
pub const max_captains = 5

type Seat { sealed: Order? = none, is_away: Bool = false }

fn Seat.is_awaited(self) -> Bool { @sealed is none and not @is_away }

pub type Game { pub readonly voyage: Voyage, seats: List<Seat>, pub readonly radio: Size = 0 }
  claim 3 <= @seats.size <= 5 and @radio < @seats.size
  claim every seat in @seats { @voyage.allows(seat.sealed else :rest) }

pub fn Game.new(harbor: Harbor, captains: Size) -> Game fails Refusal {
  claim succeeds == (3 <= captains <= 5)

  if captains < min_captains { fail Refusal.too_few_captains }
  if captains > max_captains { fail Refusal.crew_full }
  Game { voyage: Voyage(harbor), seats: List.filled(captains, Seat {}) }
}

pub fn Game.is_away(self, seat: Size) -> Bool { @seats[seat].is_away }
pub fn Game.is_awaited(self, seat: Size) -> Bool { @seats[seat].is_awaited() }

// Replaces any order that the captain has already given in this turn.
pub fn Game.seal(edit self, seat: Size, order: Order) fails Refusal {
  claim succeeds == (old @voyage).allows(order)
  claim if fails { self == old self }
  claim @voyage == old @voyage and @radio == old @radio

  if not @voyage.allows(order) { fail Refusal.no_water }
  @seats[seat].sealed = order
}

// If nobody is awaited, plays the turn and returns each seat's order. A captain who's away, and
// left no order, rests.
pub fn Game.play_turn(edit self) -> List<Order>? {
  claim (result is none) == (old @seats).any(seat => seat.is_awaited())
  claim if result is none { self == old self }
  claim if result is some(orders) {
    orders == (old @seats).map(seat => seat.sealed else :rest)
      and @seats.all(seat => seat.sealed is none)
  }

  claim if result is not none { is_next_present(@seats, old @radio, @radio) }

  if @seats.any(seat => seat.is_awaited()) { return none }
  orders = @seats.map(seat => seat.sealed else :rest)
  @voyage.play(orders)
  for edit seat in @seats { seat.sealed = none }
  @radio = next_present(@seats, @radio)
  orders
}

// A sealed order stands, but the radio moves on.
pub fn Game.mark_away(edit self, seat: Size) {
  @seats[seat].is_away = true
  if seat == @radio { @radio = next_present(@seats, @radio) }
}

pub fn Game.mark_back(edit self, seat: Size) { @seats[seat].is_away = false }

// Going round the table from `current`, `next` is the first captain who's there. It can only be
// `current` again if nobody else is.
spec fn is_next_present(seats: [Seat], current: Int, next: Int) -> Bool {
  0 <= next < seats.size
    and (next == current or not seats[next].is_away)
    and every seat in 0..seats.size {
      if is_between(current, seat, next) { seats[seat].is_away }
    }
}

spec fn is_between(from: Int, seat: Int, to: Int) -> Bool {
  if from < to { from < seat < to } else { seat > from or seat < to }
}

fn next_present(seats: [Seat], current: Size) -> Size {
  require current < seats.size
  claim is_next_present(seats, current, result)

  for step in 1..seats.size {
    next = (current + step) % seats.size
    if not seats[next].is_away { return next }
  }

  current
}

// Nothing calls this. It's here for its claim: swapping two captains' submissions leaves the game
// exactly the same, and any other sequence is a series of such swaps.
pub fn sealing_commutes(game: Game, one: (Size, Order), other: (Size, Order)) -> Bool {
  require one.0 != other.0
  claim result

  var forward = copy game, backward = copy game
  forward.seal(one.0, one.1) catch _ {}
  forward.seal(other.0, other.1) catch _ {}
  backward.seal(other.0, other.1) catch _ {}
  backward.seal(one.0, one.1) catch _ {}
  forward == backward
}
