// Proves that a crew gives away no order before its turn is played. Nothing calls this code.
//
// It compares two worlds. The first two functions show that a captain's choice leaves them
// differing only in what's sealed in that captain's seat, which is `secret`. The third shows that
// nobody else can then tell them apart, and that they stay that alike, so it covers any run of
// commands.
part of crew

type Reply<T> = told(T) | refused(Refusal)

// Whichever of two orders a captain seals, the others are told the same.
pub fn sealing_tells_nothing(
  crew: Crew,
  client: ClientId,
  order: Order,
  other_order: Order,
  now: MonotonicTime,
) -> ProofOnly<Bool> fails nothing {
  claim result

  secret = [crew.seat_of(client)]
  var one = copy crew, other = copy crew

  // A refused order isn't sealed, and has no notices.
  told = one.give_order(client, order, now) catch _ { return proof_only(true) }
  other_told = other.give_order(client, other_order, now) catch _ { return proof_only(true) }
  prove crew.waits_for_nobody_but(client) or one.differs_only_in_orders(other, secret)
  proof_only(
    crew.waits_for_nobody_but(client)
      or (told.filter(notice => notice.to != client)
          == other_told.filter(notice => notice.to != client)
        and one.differs_only_in_orders(other, secret))
  )
}

// The others can't even tell whether a captain has changed their order.
pub fn changing_tells_nothing(crew: Crew, client: ClientId, order: Order) -> ProofOnly<Bool>
    fails nothing {
  claim result

  secret = [crew.seat_of(client)]
  var changed = copy crew
  told = changed.change_order(client, order) catch _ { return proof_only(changed == crew) }
  proof_only(
    told.all(notice => notice.to == client) and changed.differs_only_in_orders(crew, secret)
  )
}

// Whatever has been sealed in the secret seats, a command gets the same notices or the same
// refusal, apart from the words of those seats' own bare plots. This has to make the calls that
// `State.run` makes on a crew.
pub fn commands_tell_nothing(
  edit one: Crew,
  edit other: Crew,
  secret: [Size],
  client: ClientId,
  command: Command,
  now: MonotonicTime,
) -> ProofOnly<Bool> fails nothing {
  proved require one.differs_only_in_orders(other, secret)
  claim result

  is_same = match command {
    :order(order) => return ordering_tells_nothing(edit one, edit other, secret, client, order, now)
    :quit => return leaving_tells_nothing(edit one, edit other, secret, client, :quit, now)
    :rejoin(_, key) =>
      return rejoining_tells_nothing(edit one, edit other, secret, client, key, now)
    :join(_, name) => reply(() => one.join(client, name)) == reply(() => other.join(client, name))
    :start(harbor, is_blind) =>
      reply(() => one.start(harbor, is_blind)) == reply(() => other.start(harbor, is_blind))
    :change(order) =>
      reply(() => one.change_order(client, order)) == reply(() => other.change_order(client, order))
    :chart => reply(() => one.chart(client)) == reply(() => other.chart(client))
    :plot(plan) => return plotting_tells_nothing(one, other, secret, client, plan)
    :plot_own_order => return plotting_own_order_tells_nothing(one, other, secret, client)
    :show(plan) => return showing_tells_nothing(one, other, secret, client, plan)
    :say(text) => reply(() => one.say(client, text)) == reply(() => other.say(client, text))
    :help => true
  }

  prove one.differs_only_in_orders(other, secret)
  proof same_roll_call(one, other, secret)
  prove if command is :chart { is_same }
  prove if command is :say(_) { is_same }
  proof_only(is_same and one.differs_only_in_orders(other, secret))
}

// Even the last captain learns nothing from an order that's refused.
fn ordering_tells_nothing(
  edit one: Crew,
  edit other: Crew,
  secret: [Size],
  client: ClientId,
  order: Order,
  now: MonotonicTime,
) -> ProofOnly<Bool> fails nothing {
  proved require one.differs_only_in_orders(other, secret)
  claim result

  spec is_last = one.waits_for_nobody_but(client)
  seat = one.seat_of(client)
  other_seat = other.seat_of(client)
  prove seat == other_seat
  told = reply(() => one.give_order(client, order, now))
  other_told = reply(() => other.give_order(client, order, now))
  spec plays_turn = is_last and told is :told(_) and other_told is :told(_)
  proof same_roll_call(one, other, secret)
  proof_only(plays_turn or (told == other_told and one.differs_only_in_orders(other, secret)))
}

// A typed plan is plotted alike, even for a captain whose own order differs.
fn plotting_tells_nothing(
  one: Crew,
  other: Crew,
  secret: [Size],
  client: ClientId,
  plan: Plan,
) -> ProofOnly<Bool> fails nothing {
  proved require one.differs_only_in_orders(other, secret)
  claim result

  told = reply(() => one.plot(client, plan))
  other_told = reply(() => other.plot(client, plan))
  proof_only(told == other_told)
}

// A bare plot may show a captain their own order, but it's sent to nobody else.
fn plotting_own_order_tells_nothing(
  one: Crew,
  other: Crew,
  secret: [Size],
  client: ClientId,
) -> ProofOnly<Bool> fails nothing {
  proved require one.differs_only_in_orders(other, secret)
  claim result

  told = reply(() => one.plot_own_order(client))
  other_told = reply(() => other.plot_own_order(client))
  proof_only(
    told == other_told
      or (secret.has(one.seat_of(client))
        and told is :told([notice])
        and other_told is :told([other_notice])
        and notice.to == client
        and other_notice.to == client)
  )
}

// A show goes to everyone, so even a bare one mustn't depend on its sender's order.
fn showing_tells_nothing(
  one: Crew,
  other: Crew,
  secret: [Size],
  client: ClientId,
  plan: Plan,
) -> ProofOnly<Bool> fails nothing {
  proved require one.differs_only_in_orders(other, secret)
  claim result

  told = reply(() => one.show(client, plan))
  other_told = reply(() => other.show(client, plan))
  proof_only(told == other_told)
}

// This covers a dropped connection too.
fn leaving_tells_nothing(
  edit one: Crew,
  edit other: Crew,
  secret: [Size],
  client: ClientId,
  departure: Departure,
  now: MonotonicTime,
) -> ProofOnly<Bool> fails nothing {
  proved require one.differs_only_in_orders(other, secret)
  claim result

  spec plays_turn = one.waits_for_nobody_but(client)
  seat = one.seat_of(client)
  other_seat = other.seat_of(client)
  prove seat == other_seat
  prove plays_turn or (one.game is some(game) and not are_others_ready(game, seat))
  prove plays_turn or (other.game is some(game) and not are_others_ready(game, seat))
  told = one.leave(client, departure, now)
  other_told = other.leave(client, departure, now)
  prove plays_turn or not (one.is_deserted() or other.is_deserted())
  prove plays_turn or one.differs_only_in_orders(other, secret)
  proof same_roll_call(one, other, secret)
  proof_only(plays_turn or (told == other_told and one.differs_only_in_orders(other, secret)))
}

fn rejoining_tells_nothing(
  edit one: Crew,
  edit other: Crew,
  secret: [Size],
  client: ClientId,
  key: Str,
  now: MonotonicTime,
) -> ProofOnly<Bool> fails nothing {
  proved require one.differs_only_in_orders(other, secret)
  claim result

  told = reply(() => one.rejoin(client, key, now))
  other_told = reply(() => other.rejoin(client, key, now))
  prove (told is :told(_)) == (other_told is :told(_))

  prove one.differs_only_in_orders(other, secret)
  proof same_roll_call(one, other, secret)
  proof_only(told == other_told and one.differs_only_in_orders(other, secret))
}

fn reply<T>(act: fn() -> T fails Refusal) -> Reply<T> {
  :told(act() catch refusal { return :refused(refusal) })
}

spec fn Crew.differs_only_in_orders(self, other: Crew, secret: [Size]) -> Bool {
  @ship == other.ship
    and @captains == other.captains
    and @ending == other.ending
    and @game is some(game)
    and other.game is some(other_game)
    and game.differs_only_in_orders(other_game, secret)
}

spec fn Crew.waits_for_nobody_but(self, client: ClientId) -> Bool {
  @game is some(game)
    and any seat, captain in @captains { captain.client == client and are_others_ready(game, seat) }
}

// Who's told, and who's named as awaited, don't depend on the orders.
proof fn same_roll_call(one: Crew, other: Crew, secret: [Size]) {
  claim if one.differs_only_in_orders(other, secret)
      and one.game is some(game)
      and other.game is some(other_game) {
    game.present_seats() == other_game.present_seats()
      and game.awaited_seats() == other_game.awaited_seats()
      and one.present() == other.present()
      and one.names() == other.names()
  }
}
