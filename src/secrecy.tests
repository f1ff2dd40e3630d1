// Nobody learns another captain's order or key, whatever the players do.
import ./party { CrewSize, Party, Player, Step, Turns }
import ./plot { all_rest }
import ./tug { Spot }

// In one world I give `mine`, and rest if it's refused. In the other I rest, and then try to change
// that to `other`.
fn expect_order_is_secret(party: Party, me: Player, mine: Order, other: Order, steps: [Step]) {
  var one = copy party, two = copy party
  one.act(:order(me, mine))
  if one.told[me].ends_with(Refusal.no_water.line()) { one.act(:order(me, :rest)) }
  if two.hear(:order(me, :rest))[me].contains("Orders:") { return }
  two.act(:change(me, other))
  one.commands_run = two.commands_run
  for player in 0..5 { expect player == me or one.told[player] == two.told[player] }

  for step in steps {
    var heard = one.hear(step), other_heard = two.hear(step)
    if step == :plot_own_order(me) and heard[me].starts_with("=== Plot") {
      // This is the one place where my order shows, and only to me.
      expect other_heard[me].starts_with("=== Plot")
      heard[me] = ""
      other_heard[me] = ""
    }

    for player in 0..5 {
      expect heard[player].cut_text("Orders:").0 == other_heard[player].cut_text("Orders:").0
    }

    if heard.any(text => text.contains("Orders:")) { return }
    expect heard == other_heard
  }
}

test "until a turn is played, nothing that others can see depends on my order" (
  harbor: Harbor,
  size: CrewSize,
  turns: Turns,
  history: List<Step>,
  me: Player,
  mine: Order,
  other: Order,
  steps: List<Step>,
) {
  var party = Party(harbor, size, turns)
  party.act_out(history.first_items(5))
  expect_order_is_secret(party, me % size, mine, other, steps.first_items(40))
}

test "an order is secret from every seat, where some spots have no water" {
  party = Party(:mole, 4, 5)
  expect party.told[0].contains("No water for a tug at")
  me = each(0..4)
  spy = (me + 1) % 4
  var steps: List<Step> = [:join(4), :rejoin(4), :start(spy, :quay), :say(spy), :chart(spy)]
  steps += [:plot_own_order(spy), :plot_own_order(me), :plot(me, [[:work(:pull, :d, 1)]]), :show(1)]
  steps += [:change(spy, :rest), :order(spy, :work(:pull, :d, 1))]  // Both are refused.
  steps += Spot.all.map(spot => Step.order(spy, :work(:pull, spot, 1)))
  steps += Spot.all.map(spot => Step.change(spy, :work(:pull, spot, 1)))
  steps += [:reconnect(me), :drop(me), :drop(spy), :rejoin(spy), :rejoin(me), :all_order(:rest)]
  for spot in Spot.all {
    expect_order_is_secret(party, me, :work(:push, spot, 3), :rest, steps)
  }
}

// secrecy.stet only covers the calls that it lists. This draws from Command itself, so it covers
// whatever `State.run` does, even for a command that's added later.
test "no answer depends on my sealed order, but for my own bare plot" (
  me: Player,
  mine: Order,
  commands: List<Command>,
) {
  var one = Party(size: 5)
  var two = copy one
  one.act(:order(me, mine))
  two.act(:order(me, :rest))
  for command in commands.first_items(20) + [:plot_own_order, :show(all_rest)] {
    for sender in 0..5 {
      shows_my_order = sender == me and command is :plot_own_order
      typed: Command = if shows_my_order { :plot([[mine]]) } else { command }
      expect one.answers(sender, command) == two.answers(sender, typed)
    }
  }
}

test "a key is told to its own captain and nobody else" (size: CrewSize, steps: List<Step>) {
  var party = Party(size: size)
  party.act_out(steps.first_items(40))
  for owner in 0..size {
    key = party.key_of(owner)
    for player in 0..5 { expect party.told[player].contains(key) == (player == owner) }
  }
}
