// The captains of one ship, between games and during one. Each method returns what the connected
// players are to be told.
part crew_terms, secrecy

import codec
import sha256
import ./command { Command, Name }
import ./game { Departure, Game, max_captains, only_order_changes, only_presence_changes }
import ./harbor { Harbor }
import ./plot { Plan }
import ./refusal { Refusal }
import ./report
import ./tug { Order }
import ./voyage { Voyage }

const keeping_time = 10m

// Identifies a connection. An id is never used again.
pub type ClientId = Int

pub data Notice { to: ClientId, text: Text }

// What a `rejoin` gets. A captain who still has a place is back aboard, and `replaced` is the
// connection that held it, if that's still open. A dead one can look so. A captain whose place has
// gone stays ashore, and is just sent the ending.
pub type Welcome = aboard(notices: List<Notice>, replaced: ClientId?) | ashore(Notice)

// `key` is only told to this captain, and lets them take their seat back from a new connection.
type Captain { name: Name, key: Text, client: ClientId }

// How a game ended, with the keys of all its captains, for any who missed it.
type Ending { text: Text, keys: List<Text>, at: MonotonicTime }

// A captain's place in the list is their seat in the game, so the list doesn't change during one.
pub type Crew {
  ship: Name,
  captains: List<Captain> = [],
  game: Game? = none,
  game_deserted_at: MonotonicTime = MonotonicTime.distant_past(),
  ending: Ending? = none,
}
  claim @captains.size <= max_captains
  // Captains and seats match one to one, and no two captains share a name or a connection.
  claim if @game is some(game) { game.seat_count() == @captains.size }
  claim are_distinct(@captains)
  // While a game goes on, each seat stays with the same name and key.
  claim every method {
    if old @game is not none and @game is not none { keep_their_seats(old @captains, @captains) }
  }
  // Whoever comes and goes, a game is blind from start to end, or not at all.
  claim every method {
    if old @game is some(before) and @game is some(after) { after.is_blind == before.is_blind }
  }
  // The ending that's kept is the latest game's, and has just that game's keys. A game that's
  // forgotten with its seats has none.
  claim every method {
    if old @game is not none and @game is none {
      (@ending is some(ending) and ending.keys == (old @captains).map(captain => captain.key))
        or (@captains.is_empty() and @ending == old @ending)
    } else {
      @ending == old @ending
    }
  }

pub fn Crew.new(take ship: Name) -> Crew { Crew { ship } }

pub fn Crew.is_deserted(self) -> Bool {
  claim result == every seat in 0..@captains.size { not @is_present(seat) }

  @present().is_empty()
}

// Nobody is here, and there's nothing left to come back for.
pub fn Crew.has_lapsed(self, now: MonotonicTime) -> Bool {
  has_kept_game = @game is not none and is_recent(@game_deserted_at, now)
  has_kept_ending = @ending is some(ending) and is_recent(ending.at, now)
  not has_kept_game and not has_kept_ending and @is_deserted()
}

fn is_recent(time: MonotonicTime, now: MonotonicTime) -> Bool { now - time < keeping_time }

pub fn Crew.join(edit self, client: ClientId, take name: Name) -> List<Notice> fails Refusal {
  require @captains.all(captain => captain.client != client)
  claim succeeds
    == (old @game is none
      and old @captains.size < 5
      and (old @captains).all(captain => captain.name != name))
  claim if old @game is not none { fails :under_way }
  claim if fails { self == old self }
  claim if succeeds {
    @captains.last() is some(added)
      and added.name == name
      and added.client == client
      and @captains == old @captains + [added]
  }

  if @game is not none { fail Refusal.under_way }
  if @captains.any(captain => captain.name == name) { fail Refusal.name_taken }
  if @captains.size >= max_captains { fail Refusal.crew_full }
  key = codec.hex(Random.bytes(16))
  @captains.push(Captain { name, key, client })
  notices: List<Notice> = [Notice { to: client, text: report.how_to_rejoin(@ship, key) }]
  notices + @tell_all(report.joined(name, @ship, @names()))
}

pub fn Crew.rejoin(edit self, client: ClientId, key: Str, now: MonotonicTime) -> Welcome
    fails Refusal {
  require @captains.all(captain => captain.client != client)
  claim succeeds
    == ((old @captains).any(captain => captain.key == key)
      or (old self).ending_for(key, now) is not none)

  // The new connection gets the seat that has this key, and no other seat changes.
  claim if (old @captains).find_where(captain => captain.key == key) is some(own) {
    succeeds
      and result is :aboard(_, _)
      and @captains == (old @captains).with_item_at(own, Captain { ..(old @captains)[own], client })
      and (if old @game is some(game) {
        @game is some(changed) and only_presence_changes(game, changed, own, :here)
      })
      and every seat in 0..@captains.size {
        @is_present(seat) == (seat == own or (old self).is_present(seat))
      }
  } else {
    self == old self and if succeeds { result is :ashore(notice) and notice.to == client }
  }

  // A key that unlocks the kept ending is sent it, whatever has happened since.
  claim if succeeds and result is :aboard(notices, _) {
    if (old self).ending_for(key, now) is some(text) { notices.has(Notice { to: client, text }) }
  }

  ending = @ending_for(key, now)
  seat = @captains.find_where(captain => sha256.constant_time_eq(captain.key, key)) else {
    text = ending else fail Refusal.wrong_key
    return :ashore(Notice { to: client, text: text + report.how_to_go_aboard })
  }

  replaced: ClientId? = if @is_present(seat) { @captains[seat].client } else { none }
  @captains[seat].client = client
  if edit @game is some(game) { game.mark(seat, :here) }

  var notices = @tell_all(report.rejoined(@captains[seat].name))
  if take ending is some(text) {
    notices.push(Notice { to: client, text })
    if @game is not none {
      notices.push(Notice { to: client, text: report.new_game_under_way })
    }
  }

  if @game is not none { notices += @chart(client) }
  :aboard(notices, replaced)
}

fn Crew.ending_for(self, key: Str, now: MonotonicTime) -> Text? {
  claim if @ending is some(kept) and kept.keys.any(each => each == key) and now - kept.at < 10m {
    result == kept.text
  } else {
    result is none
  }

  ending = try @ending
  has_key = ending.keys.any(each => sha256.constant_time_eq(each, key))
  if has_key and is_recent(ending.at, now) { ending.text } else { none }
}

pub fn Crew.leave(
  edit self,
  client: ClientId,
  departure: Departure,
  now: MonotonicTime,
) -> List<Notice> {
  // This captain goes and the others stay, even if that ends the game.
  claim every captain: Captain {
    @is_here(captain) == ((old self).is_here(captain) and captain.client != client)
  }

  // How this captain left is recorded, and it doesn't count for anyone else.
  claim if old @game is some(game) and @game is some(changed) {
    changed.presences() == game.presences().with_item_at((old self).seat_of(client), departure)
  }

  // What becomes of the game depends on the other captains.
  claim if old @game is some(game) {
    own = (old self).seat_of(client)
    if not are_others_ready(game, own) {
      // One of them has yet to give an order, and the turn isn't played without it.
      not @is_deserted()
        and @is_waiting(game.voyage, game.sealed_orders())
        and result == @tell_all("{(old @captains)[own].name} has left.\n")
    } else if departure is :quit and have_others_quit(game, own) {
      // All have quit, so the game is forgotten.
      @game is none and @captains.is_empty() and @ending == old @ending
    } else if are_others_away(game, own) {
      // Nobody is left, so she doesn't move, and the game is kept for whoever comes back.
      @captains == old @captains and @is_deserted() and @has_kept(game, now)
    } else {
      // Those who stay are ready, and aren't kept waiting for this captain.
      not @is_deserted()
        and @has_played(game.voyage, game.sealed_orders(), (old self).names(), now, result)
    }
  } else {
    @game is none
  }

  seat = @seat_of(client)
  news = report.left(@captains[seat].name)

  // A seat is only held during a game.
  edit game = @game else {
    _ = @captains.remove(seat)
    return @tell_all(news)
  }

  game.mark(seat, departure)
  if @is_deserted() {
    @keep_or_forget_game(now)
    return []
  }

  notices = @tell_all(news)
  notices + @advance(now)
}

// Deals with a game whose last captain has just left.
fn Crew.keep_or_forget_game(edit self, now: MonotonicTime) {
  edit game = @game else return
  if game.have_all_quit() {
    @game = none
    @captains = []
  } else {
    game.restart_turn()
    @game_deserted_at = now
  }
}

pub fn Crew.start(edit self, harbor: Harbor, is_blind: Bool) -> List<Notice> fails Refusal {
  claim succeeds == (old @game is none and 3 <= old @captains.size <= 5)
  claim if succeeds { @game is some(game) and game.is_blind == is_blind } else { self == old self }
  claim @has_same_company(old self)

  if @game is not none { fail Refusal.under_way }
  game = Game(harbor, @captains.size, is_blind)
  opening = report.game_opening(@ship, game, @names())
  @game = game
  @tell_all(opening)
}

pub fn Crew.give_order(
  edit self,
  client: ClientId,
  order: Order,
  now: MonotonicTime,
) -> List<Notice> fails Refusal {
  claim succeeds
    == (old @game is some(game)
      and not game.has_sealed((old self).seat_of(client))
      and game.voyage.allows(order))
  claim if fails and old @game is some(game) {
    if game.has_sealed((old self).seat_of(client)) {
      fails :already_sealed
    } else {
      fails :no_water
    }
  }

  claim if fails { self == old self }
  claim @has_same_company(old self)

  // The order goes in its sender's seat, and the turn is played just when it's the last one in.
  claim if succeeds and old @game is some(game) {
    seat = (old self).seat_of(client)
    sealed = game.sealed_orders().with_item_at(seat, order)
    if are_others_ready(game, seat) {
      @has_played(game.voyage, sealed, (old self).names(), now, result)
    } else {
      @captains == old @captains
        and @game is some(changed)
        and only_order_changes(game, changed, seat, order)
        and result == acknowledge(@captains[seat], order, @present())
    }
  }

  seat = @seat_of(client)
  edit game = @game else fail Refusal.no_game
  game.seal(seat, order)
  notices = acknowledge(@captains[seat], order, @present())
  notices + @advance(now)
}

pub fn Crew.change_order(edit self, client: ClientId, order: Order) -> List<Notice> fails Refusal {
  claim succeeds
    == (old @game is some(game)
      and game.has_sealed((old self).seat_of(client))
      and game.voyage.allows(order))
  claim if fails { self == old self }
  claim @captains == old @captains

  // It replaces its sender's order, and never plays the turn.
  claim if succeeds and old @game is some(game) {
    @game is some(changed) and only_order_changes(game, changed, (old self).seat_of(client), order)
  }

  // Nobody else hears of it, or it could be used to signal to them.
  claim if succeeds { result is [notice] and notice.to == client }

  seat = @seat_of(client)
  edit game = @game else fail Refusal.no_game
  game.change(seat, order)
  [receipt(client, order)]
}

fn acknowledge(sender: Captain, order: Order, present: [Captain]) -> List<Notice> {
  claim result.filter(notice => notice.to != sender.client) == announce_ready(sender, present)

  [receipt(sender.client, order)] + announce_ready(sender, present)
}

fn receipt(client: ClientId, order: Order) -> Notice {
  Notice { to: client, text: report.sealed(order) }
}

fn announce_ready(sender: Captain, present: [Captain]) -> List<Notice> {
  others = present.filter(captain => captain.client != sender.client)
  others.map(captain => Notice { to: captain.client, text: report.ready(sender.name) })
}

pub fn Crew.say(self, client: ClientId, message: Str) -> List<Notice> fails Refusal {
  claim if @game is some(game) { succeeds == (@seat_of(client) == game.radio) }

  @tell_all(report.said(@speaker(client), message))
}

// Returns the captain's name, if they may speak.
fn Crew.speaker(self, client: ClientId) -> Name fails Refusal {
  seat = @seat_of(client)
  if @game is some(game) and seat != game.radio {
    fail Refusal.radio_held(@captains[game.radio].name)
  }

  @captains[seat].name
}

pub fn Crew.chart(self, client: ClientId) -> List<Notice> fails Refusal {
  game = @game else fail Refusal.no_game
  [Notice { to: client, text: report.turn_opening(game, @names()) }]
}

pub fn Crew.plot(self, client: ClientId, plan: Plan) -> List<Notice> fails Refusal {
  // It's a plot of just what's typed.
  claim if succeeds {
    @game is some(game)
      and not game.is_blind
      and result == [Notice { to: client, text: report.plotted(game.plot(plan)) }]
  }

  claim if @game is some(game) and not game.is_blind {
    if plan.is_empty() or (plan is [[order]] and game.voyage.allows(order)) { succeeds }
  }

  game = @game_to_plot()
  [Notice { to: client, text: report.plotted(game.plot(plan)) }]
}

pub fn Crew.plot_own_order(self, client: ClientId) -> List<Notice> fails Refusal {
  claim succeeds == (@game is some(game) and not game.is_blind)

  // It's a plot of its sender's sealed order, if there is one, and otherwise of all resting.
  claim if succeeds and @game is some(game) {
    if game.sealed_orders()[@seat_of(client)] is some(order) {
      result == [Notice { to: client, text: report.plotted(game.plot([[order]])) }]
    } else {
      result == [Notice { to: client, text: report.plotted(game.plot([])) }]
    }
  }

  game = @game_to_plot()
  [Notice { to: client, text: report.plotted(game.plot_own_order(@seat_of(client))) }]
}

// Sends a plot to everyone, so it has nobody's sealed order, not even its sender's.
pub fn Crew.show(self, client: ClientId, plan: Plan) -> List<Notice> fails Refusal {
  claim if succeeds {
    @game is some(game)
      and not game.is_blind
      and @seat_of(client) == game.radio
      and @tells_everyone(result, report.shown(@captains[game.radio].name, game.plot(plan)))
  }

  // The radio's holder can show whatever they could plot.
  claim if @game is some(game)
      and @seat_of(client) == game.radio
      and @plot(client, plan) returns _ {
    succeeds
  }

  game = @game_to_plot()
  name = @speaker(client)
  @tell_all(report.shown(name, game.plot(plan)))
}

fn Crew.game_to_plot(self) -> read Game fails Refusal {
  game = @game else fail Refusal.no_game
  if game.is_blind { fail Refusal.blind_game }
  game
}

// Plays the turn if nobody is awaited, and ends the game if that decides it.
fn Crew.advance(edit self, now: MonotonicTime) -> List<Notice> {
  claim @has_same_company(old self)
  claim @is_deserted() == (old self).is_deserted()
  claim if old @game is some(before) and @game is some(after) {
    after.presences() == before.presences()
  }

  claim if old @game is some(game)
      and every seat in 0..game.seat_count() { not game.is_awaited(seat) } {
    @has_played(game.voyage, game.sealed_orders(), (old self).names(), now, result)
  } else {
    self == old self and result.is_empty()
  }

  names = @names()
  edit game = @game else return []
  orders = game.play_turn() else return []
  played = report.turn_played(game.voyage, orders, names)
  outcome = game.voyage.outcome() else {
    opening = report.turn_opening(game, names)
    return @tell_all(played + opening)
  }

  ending = report.ending(game.voyage, outcome, names)
  @ending = Ending { text: ending, keys: @captains.map(captain => captain.key), at: now }
  @captains = @present()
  @game = none
  @tell_all(played + ending + report.how_to_play_again)
}

fn Crew.seat_of(self, client: ClientId) -> Size {
  claim result < @captains.size and @captains[result].client == client

  @captains.find_where(captain => captain.client == client) else panic("the client isn't aboard")
}

fn Crew.names(self) -> List<Text> {
  claim result.size == @captains.size
    and every seat, name in result { name == @captains[seat].name }

  @captains.map(captain => "{captain.name}")
}

fn Crew.is_present(self, seat: Size) -> Bool { not (@game is some(game) and game.is_away(seat)) }

fn Crew.present(self) -> List<Captain> {
  claim every captain: Captain { result.has(captain) == @is_here(captain) }
  claim are_distinct(result) and result.size <= @captains.size

  game = @game else return @captains
  game.present_seats().map(seat => @captains[seat])
}

fn Crew.tell_all(self, text: Str) -> List<Notice> {
  claim @tells_everyone(result, text)

  @present().map(captain => Notice { to: captain.client, text })
}
