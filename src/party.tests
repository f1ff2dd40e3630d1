// A harness that runs players' commands straight on a State, with no network.
import clock { FakeClock, FakeRandom }
import shared_state { Tx }
import ./command { Command }
import ./crew { ClientId, Crew }
import ./harbor { Harbor }
import ./plot { Plan, all_rest }
import ./state { State, crew_of, empty_state }
import ./tug { Order }

pub type Player = Int where 0 <= it < 5
pub type CrewSize = Int where 3 <= it <= 5
pub type Turns = Int where 0 <= it <= 20
pub type Minutes = Int where 1 <= it <= 10

pub type Step =
  | join(Player)
  | rejoin(Player)
  | reconnect(Player)  // Rejoins while the old connection is still open.
  | drop(Player)
  | quit(Player)
  | all_drop
  | wait(Minutes)
  | start(Player, Harbor)
  | start_blind(Player, Harbor)
  | order(Player, Order)
  | change(Player, Order)
  | all_order(Order)
  | say(Player)
  | chart(Player)
  | plot(Player, Plan)
  | plot_own_order(Player)
  | show(Player)

pub const full_ahead: Step = :all_order(:work(:push, :k, 3))

// From turn 1 at the quay, this holes her with turns to spare, as even one tug does it in 11.
// Orders that come after the end are refused.
pub const wreck: List<Step> = List.filled(14, full_ahead)

// Five players of one ship, with all that each has been told.
pub data Party {
  state: State,
  ids: List<ClientId>,
  told: List<Text>,
  commands_run: u64 = 0,
  minutes: Int = 0,
}

// The first few have started a game, and let her drift for some turns, which takes her near piers.
pub fn Party.new(harbor: Harbor = :quay, size: CrewSize = 3, turns: Turns = 0) -> Party {
  var state = empty_state()
  ids = List.filled_by(5, _ => state.connect())
  var party = Party { state, ids, told: List.filled(5, "") }
  for player in 0..size { party.act(:join(player)) }
  party.act(:start(0, harbor))
  for _ in 0..turns { party.act(:all_order(:rest)) }
  party
}

pub fn Party.run(edit self, player: Player, command: Command) {
  var tx = Tx.for_test(), draft = copy @state
  @commands_run += 1

  // Two parties that have run as many commands make the same keys.
  with Random = FakeRandom { seed: @commands_run }, Clock = clock_at(@minutes) {
    draft.run(edit tx, @ids[player], command) catch refusal {
      @told[player].add(refusal.line())
      return
    }
  }

  @state = draft
}

pub fn Party.drop(edit self, player: Player) {
  @read_outboxes()  // An earlier drop in the same step may have played a turn.
  @disconnect(@ids[player])
  @ids[player] = @state.connect()
}

fn Party.disconnect(edit self, id: ClientId) {
  var tx = Tx.for_test()
  with Clock = clock_at(@minutes) { @state.disconnect(edit tx, id) }
}

fn clock_at(minutes: Int) -> FakeClock {
  FakeClock { passed: (1m * minutes).micros(), frozen: true }
}

pub fn Party.act(edit self, step: Step) {
  match step {
    :join(player) => @run(player, :join("hesper", "p{player}"))
    :rejoin(player) => @run(player, :rejoin("hesper", @key_of(player)))
    :reconnect(player) => {
      stale = replace(edit @ids[player], @state.connect())
      @run(player, :rejoin("hesper", @key_of(player)))
      @disconnect(stale)
    }
    :drop(player) => @drop(player)
    :quit(player) => {
      @run(player, :quit)
      @drop(player)
    }
    :all_drop => for player in 0..5 { @drop(player) }
    :wait(minutes) => @minutes += minutes
    :start(player, harbor) => @run(player, :start(harbor, false))
    :start_blind(player, harbor) => @run(player, :start(harbor, true))
    :order(player, order) => @run(player, :order(order))
    :change(player, order) => @run(player, :change(order))
    :all_order(order) => {
      for player in 0..5 { @run(player, :order(order)) }
    }
    :say(player) => @run(player, :say("over"))
    :chart(player) => @run(player, :chart)
    :plot(player, plan) => @run(player, :plot(plan))
    :plot_own_order(player) => @run(player, :plot_own_order)
    :show(player) => @run(player, :show(all_rest))
  }

  @read_outboxes()
}

pub fn Party.act_out(edit self, steps: [Step]) {
  for step in steps { @act(step) }
}

pub fn Party.read_outboxes(edit self) {
  for player in 0..5 { @told[player].add(@state.take_outbox(@ids[player]).text) }
}

pub fn Party.key_of(self, player: Player) -> Text {
  advice = @told[player].lines().last_where(line => line.contains("rejoin hesper")) else return ""
  advice.last_bytes(32)
}

// Takes a step, and returns what each player was told because of it.
pub fn Party.hear(edit self, step: Step) -> List<Text> {
  sizes = @told.map(text => text.size)
  @act(step)
  List.filled_by(5, player => "{@told[player][sizes[player]..]}")
}

// A copy to try things on, whose players have been told nothing so far.
pub fn Party.probe(self) -> Party { Party { ..self, told: List.filled(5, "") } }

// What each player would be told because of a command.
pub fn Party.answers(self, sender: Player, command: Command) -> List<Text> {
  var probe = @probe()
  probe.run(sender, command)
  probe.read_outboxes()
  probe.told
}

// What a new connection would be told if it rejoined with this key.
pub fn Party.welcome(self, key: Str) -> Text {
  var probe = @probe()
  probe.ids[0] = probe.state.connect()
  probe.read_outboxes()
  probe.answers(0, :rejoin("hesper", key))[0]
}

pub fn Party.crew(self) -> Crew? { crew_of(@state, "hesper") }
