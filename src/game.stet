// The rules of a turn: sealed orders, and who has the radio. Captains are known here by their
// seats. The sealed orders are private to this module. Only `play_turn` gives them out, apart from
// a captain's own, which is in their `plot_own_order`.
part game_terms, sequence

import ./harbor { Harbor }
import ./plot { Plan, Plot, all_rest }
import ./refusal { Refusal }
import ./tug { Order }
import ./voyage { Voyage }

pub const min_captains = 3
pub const max_captains = 5

// A captain is here, or else this says how they last left.
pub type Presence = here | dropped | quit
pub type Departure = Presence where it is not :here

type Seat { sealed: Order? = none, presence: Presence = :here }

fn Seat.is_away(self) -> Bool { @presence is not :here }
fn Seat.is_awaited(self) -> Bool { @sealed is none and not @is_away() }

pub type Game {
  pub readonly voyage: Voyage,
  seats: List<Seat>,
  pub readonly radio: Size = 0,
  pub readonly is_blind: Bool,  // There are no plots and no lookout.
}
  claim 3 <= @seats.size <= 5 and @radio < @seats.size
  claim every seat in @seats { @voyage.allows(seat.sealed else :rest) }
  // A turn has one speaker: nothing but playing it moves the radio.
  claim every method {
    if @voyage.turns_played == old @voyage.turns_played { @radio == old @radio }
  }
  // Whoever else comes and goes, the radio can't miss a captain who stays.
  claim every method { radio_misses_nobody(old self, self) }
  claim every method { @is_blind == old @is_blind }

pub fn Game.new(harbor: Harbor, captains: Size, is_blind: Bool = false) -> Game fails Refusal {
  claim succeeds == (3 <= captains <= 5)
  claim if succeeds {
    result.is_blind == is_blind
      and result.seats.size == captains
      and result.seats.all(seat => seat.sealed is none and not seat.is_away())
  }

  if captains < min_captains { fail Refusal.too_few_captains }
  if captains > max_captains { fail Refusal.crew_full }
  Game { voyage: Voyage(harbor), seats: List.filled(captains, Seat {}), is_blind }
}

pub fn Game.is_away(self, seat: Size) -> Bool { @seats[seat].is_away() }
pub fn Game.has_sealed(self, seat: Size) -> Bool { @seats[seat].sealed is not none }
pub fn Game.is_awaited(self, seat: Size) -> Bool { @seats[seat].is_awaited() }

pub fn Game.have_all_quit(self) -> Bool { @seats.all(seat => seat.presence is :quit) }

pub fn Game.present_seats(self) -> List<Size> { positions(@seats.map(seat => not seat.is_away())) }
pub fn Game.awaited_seats(self) -> List<Size> { positions(@seats.map(seat => seat.is_awaited())) }

fn positions(flags: [Bool]) -> List<Size> {
  claim result.size <= flags.size
  claim every at: Size { result.has(at) == (flags.get(at) == true) }
  claim every later in 0..result.size {
    every earlier in 0..later { result[earlier] < result[later] }
  }

  var found = List<Size>()
  for at, is_set in flags {
    if is_set { found.push(at) }
  }

  found
}

pub fn Game.plot(self, plan: Plan) -> Plot fails Refusal {
  claim if succeeds { result.is_true_to(@voyage, plan) }
  claim if plan.any(orders => orders.size > @seats.size) { fails }
  claim if plan.is_empty() { succeeds }
  claim if plan is [[order]] and @voyage.allows(order) { succeeds }

  Plot(@voyage, @seats.size, plan)
}

// This shows the captain's sealed order, if they have one, so nobody else may be sent it.
pub fn Game.plot_own_order(self, seat: Size) -> Plot fails Refusal {
  claim succeeds

  if @seats[seat].sealed is some(order) { @plot([[order]]) } else { @plot(all_rest) }
}

// Takes a captain's first order of this turn.
pub fn Game.seal(edit self, seat: Size, order: Order) fails Refusal {
  claim succeeds == ((old @seats)[seat].sealed is none and (old @voyage).allows(order))
  claim if fails { self == old self }
  claim if succeeds { only_order_changes(old self, self, seat, order) }

  if @has_sealed(seat) { fail Refusal.already_sealed }
  if not @voyage.allows(order) { fail Refusal.no_water }
  @seats[seat].sealed = order
}

// A change that comes after its turn was played finds nothing to replace.
pub fn Game.change(edit self, seat: Size, order: Order) fails Refusal {
  claim succeeds == ((old @seats)[seat].sealed is not none and (old @voyage).allows(order))
  claim if fails { self == old self }
  claim if succeeds { only_order_changes(old self, self, seat, order) }

  if not @has_sealed(seat) { fail Refusal.nothing_to_change(@voyage.turns_played + 1) }
  if not @voyage.allows(order) { fail Refusal.no_water }
  @seats[seat].sealed = order
}

// If nobody is awaited, plays the turn and returns each seat's order. A captain who's away, and
// left no order, rests.
pub fn Game.play_turn(edit self) -> List<Order>? {
  claim (result is none) == (old @seats).any(seat => seat.sealed is none and not seat.is_away())
  claim if result is none { self == old self }
  claim if result is some(orders) {
    orders == (old @seats).map(seat => seat.sealed else :rest)
      and @seats == (old @seats).map(seat => Seat { ..seat, sealed: none })
  }

  // The orders that it returns are the ones that moved her.
  claim if result is some(orders) { @voyage == (old @voyage).after(orders) }

  claim if result is not none { is_next_present(@seats, old @radio, @radio) }

  if @seats.any(seat => seat.is_awaited()) { return none }
  orders = @seats.map(seat => seat.sealed else :rest)
  @voyage.play(orders)
  for edit seat in @seats { seat.sealed = none }
  @radio = next_present(@seats, @radio)
  orders
}

fn next_present(seats: [Seat], current: Size) -> Size {
  require current < seats.size
  claim is_next_present(seats, current, result)

  for step in 1..seats.size {
    next = (current + step) % seats.size
    if not seats[next].is_away() { return next }
  }

  current
}

// A sealed order stands. If the radio's holder leaves, it isn't passed on until the next turn.
pub fn Game.mark(edit self, seat: Size, presence: Presence) {
  claim only_presence_changes(old self, self, seat, presence)

  @seats[seat].presence = presence
}

pub fn Game.restart_turn(edit self) {
  claim @is_start_of_turn(old self)
  claim @seats == (old @seats).map(seat => Seat { ..seat, sealed: none })

  for edit seat in @seats { seat.sealed = none }
}
