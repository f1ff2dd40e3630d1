import ./harbor { Harbor }
import ./tug { Order }

type Player = Int where 0 <= it < 5

type Step =
  | join(Player)
  | rejoin(Player)
  | drop(Player)
  | start(Player, Harbor)
  | order(Player, Order)
  | all_order(Order)
  | say(Player)
  | chart(Player)

// Five players of one ship, with all that each has been told.
type Party { state: State, ids: List<ClientId>, told: List<Text> }

// The first three have started a game.
fn Party.new() -> Party {
  var state = State {}
  ids = List.filled_by(5, _ => state.connect())
  var party = Party { state, ids, told: List.filled(5, "") }
  for player in 0..3 { party.act(:join(player)) }
  party.act(:start(0, :quay))
  party
}

fn Party.run(edit self, player: Player, command: Command) {
  var tx = Tx.for_test(), draft = copy @state
  draft.run(edit tx, @ids[player], command) catch refusal {
    @told[player].add(refusal.line())
    return
  }

  @state = draft
}

fn Party.act(edit self, step: Step) {
  match step {
    :join(player) => @run(player, :join("hesper", "p{player}"))
    :rejoin(player) => @run(player, :rejoin("hesper", @key_of(player)))
    :drop(player) => {
      var tx = Tx.for_test()
      @state.disconnect(edit tx, @ids[player])
      @ids[player] = @state.connect()
    }
    :start(player, harbor) => @run(player, :start(harbor))
    :order(player, order) => @run(player, :order(order))
    :all_order(order) => {
      for player in 0..5 { @run(player, :order(order)) }
    }
    :say(player) => @run(player, :say("over"))
    :chart(player) => @run(player, :chart)
  }

  for player in 0..5 { @told[player].add(@state.take_outbox(@ids[player]).text) }
}

fn Party.key_of(self, player: Player) -> Text {
  advice = @told[player].lines().last_where(line => line.contains("rejoin hesper")) else return ""
  advice.last_bytes(32)
}

test "until a turn is played, nothing that others can see depends on my order" (
  mine: Order,
  other: Order,
  steps: List<Step>,
) {
  var one = Party()
  var two = copy one
  one.act(:order(0, mine))
  two.act(:order(0, :rest))
  two.act(:order(0, other))
  for step in steps.first_items(40) {
    if step is :join(_) { continue }  // Each join makes a random key, which would differ.
    one.act(step)
    two.act(step)
    if one.told.any(text => text.contains("Orders:")) { return }
    expect one.told[1..] == two.told[1..]
  }
}

test "whoever comes and goes, a game has one speaker and never stalls" (steps: List<Step>) {
  var party = Party()
  for step in steps.first_items(40) {
    party.act(step)
    var probe = Party { ..party, told: List.filled(5, "") }
    for player in 0..5 { probe.act(:chart(player)) }
    if not probe.told.any(text => text.contains("=== Turn")) { continue }

    for player in 0..5 { probe.act(:say(player)) }
    probe.act(:all_order(:rest))
    for text in probe.told.filter(text => text.contains("=== Turn")) {
      expect text.count("[radio]") == 1 and text.contains("Orders:")
    }
  }

  for player in 0..5 { party.act(:drop(player)) }
  expect party.state.crews.is_empty()
}
