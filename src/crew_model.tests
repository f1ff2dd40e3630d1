// Checks a Party against a plain model of one ship's crew. The model is written from README.md and
// NOTES.md, and uses neither Crew nor Game.
import ./chart
import ./harbor { Harbor }
import ./party { CrewSize, Minutes, Party, Player, Step, full_ahead, wreck }
import ./plot { Plan }
import ./refusal { Refusal }
import ./report
import ./tug { Order }
import ./voyage { Voyage }

type Model {
  crew: List<Player> = [],  // in order of joining
  is_here: [Bool; 5] = [false; 5],
  last_left_by_quit: [Bool; 5] = [false; 5],
  voyage: Voyage? = none,
  is_blind: Bool = false,
  minutes_deserted: Int = 0,
  ending: Text = "",
  minutes_since_end: Int = 0,
  finishers: List<Player> = [],  // Their newest key is from the game that ended last.
  orders: Map<Player, Order> = Map(),
  rota: List<Player> = [],  // The first has the radio.
  news: List<Text> = [],    // What everyone here should have been told by the last step.
}

fn Model.act(edit self, step: Step) {
  match step {
    :join(player) => if @voyage is none and not @is_here[player] {
      @crew.push(player)
      @finishers.retain(finisher => finisher != player)
      @is_here[player] = true
    }
    :rejoin(player) | :reconnect(player) => @is_here[player] = @crew.has(player)
    :drop(player) | :quit(player) => if @is_here[player] {
      @is_here[player] = false
      @last_left_by_quit[player] = step is :quit(_)
    }
    :all_drop => for player in 0..5 { @act(:drop(player)) }
    :wait(minutes) => {
      @minutes_deserted += minutes
      @minutes_since_end += minutes
    }
    :start(player, harbor) | :start_blind(player, harbor) => if @is_here[player]
        and @voyage is none
        and @crew.size >= 3 {
      @voyage = Voyage(harbor)
      @is_blind = step is :start_blind(_, _)
      @rota = @crew
    }
    :order(player, order) | :change(player, order) => if @is_here[player]
        and @orders.has(player) == (step is :change(_, _))
        and @voyage is some(voyage)
        and voyage.allows(order) {
      @orders[player] = order
    }
    :all_order(order) => for player in 0..5 { @act(:order(player, order)) }
    :say(player) => if @is_here[player] and (@voyage is none or @rota[0] == player) {
      @news.push("[radio] p{player}: over")
    }
    :show(player) => if @is_here[player]
        and @voyage is not none
        and not @is_blind
        and @rota[0] == player {
      @news.push("[radio] p{player} shows a plot.")
    }
    :chart(_) | :plot(_, _) | :plot_own_order(_) => {}
  }

  if @is_here.has(true) {
    @minutes_deserted = 0
    if @voyage is not none and @awaited().is_empty() { @play_turn() }
  } else {
    @orders.clear()
    have_all_quit = @crew.all(player => @last_left_by_quit[player])
    if have_all_quit or @minutes_deserted >= 10 { @voyage = none }
  }

  if @voyage is none { @crew = @crew.filter(player => @is_here[player]) }
}

fn Model.awaited(self) -> List<Player> {
  @crew.filter(player => @is_here[player] and not @orders.has(player))
}

fn Model.pass_radio(edit self) { @rota = @rota[1..] + @rota[..1] }

fn Model.play_turn(edit self) {
  var voyage = @voyage else panic("there's no game")
  as_submitted = voyage.after(@orders.values())
  voyage.play(@crew.map(player => @orders.get(player) else :rest))  // The account goes by seat.
  expect voyage.ship == as_submitted.ship and voyage.damage() == as_submitted.damage()
  @voyage = if voyage.outcome() is none { voyage } else { none }
  if voyage.outcome() is some(outcome) {
    names = @crew.map(player => "p{player}")
    @ending = report.ending(voyage, outcome, names)
    @minutes_since_end = 0
    @finishers = @crew
  }

  given = @crew.map(player => "p{player} {(@orders.get(player) else :rest).words()}")
  @news.push("Orders: {given.join(", ")}.")
  @orders.clear()

  @pass_radio()
  while not @is_here[@rota[0]] { @pass_radio() }
}

// How the reply to a player's `chart` should end.
fn Model.view(self, player: Player) -> Text {
  if not @is_here[player] { return Refusal.not_aboard.line() }
  voyage = @voyage else return Refusal.no_game.line()
  awaited = @awaited().map(each => "p{each}").join(", ")
  "{chart.draw(voyage)}{@lookout()}p{@rota[0]} has the radio. Waiting for {awaited}.\n"
}

fn Model.lookout(self) -> Text {
  if @is_blind { return "" }
  var voyage = @voyage else panic("there's no game")
  for _ in 0..6 {
    voyage.play([])
    if voyage.scrapes.first_where(scrape => scrape.turn == voyage.turns_played) is some(scrape) {
      return "Lookout: if all rest, she hits the {scrape.pier} in turn {voyage.turns_played}.\n"
    }

    if voyage.outcome() is not none { break }
  }

  ""
}

// What a player would have to type to get the same as their bare `plot`.
fn Model.plan_of(self, player: Player) -> Plan { [[@orders.get(player) else :rest]] }

// The whole reply to a player's `rejoin` from a new connection.
fn Model.welcome(self, player: Player) -> Text {
  has_ending = @finishers.has(player) and @minutes_since_end < 10
  if not @crew.has(player) {
    if not has_ending { return Refusal.wrong_key.line() }
    return "{@ending}To go aboard again, type: join SHIP NAME\n"
  }

  var text = "p{player} is back.\n{if has_ending { @ending } else { "" }}"
  voyage = @voyage else return text
  if has_ending {
    text.add("That was your last game. A new one is under way.\n")
  }

  var back = copy self
  back.is_here[player] = true
  "{text}\n=== Turn {voyage.turns_played + 1} ===\n{back.view(player)}"
}

// Returns all that the first player was told.
fn expect_model_agrees(harbor: Harbor, size: CrewSize, steps: [Step]) -> Text {
  var party = Party(harbor, size), model = Model {}
  for player in 0..size { model.act(:join(player)) }
  model.act(:start(0, harbor))

  // A step's news is expected by just those who are here after it. But partway through `all_drop`
  // a turn may be played, and heard by players who then go. So each drop is a step of its own.
  drops = List.filled_by(5, player => Step.drop(player))
  for step in steps.flat_map(step => if step is :all_drop { drops } else { [step] }) {
    model.news.clear()
    model.act(step)
    for player, heard in party.hear(step) {
      news =
        heard.lines().filter(line => line.starts_with("Orders:") or line.starts_with("[radio]"))
      expect news.join("\n") == if model.is_here[player] { model.news.join("\n") } else { "" }
      expect party.hear(:chart(player))[player].ends_with(model.view(player))
      expect party.welcome(party.key_of(player)) == model.welcome(player)
      expect party.answers(player, :plot_own_order)
        == party.answers(player, :plot(model.plan_of(player)))
    }
  }

  party.told[0]
}

test "seats, orders and the radio agree with the model" (
  harbor: Harbor,
  size: CrewSize,
  steps: List<Step>,
) {
  _ = expect_model_agrees(harbor, size, steps.first_items(40))
}

test "they agree after a blip, whatever came before it and however long it lasts" (
  size: CrewSize,
  before: List<Step>,
  minutes: Minutes,
  first_back: Player,
  after: List<Step>,
) {
  blip: List<Step> = [:all_drop, :wait(minutes), :rejoin(first_back)]
  _ = expect_model_agrees(:quay, size, before.first_items(10) + blip + after.first_items(10))
}

test "they agree on who gets an ending, whoever missed it and whatever follows" (
  size: CrewSize,
  absent: List<Player>,
  meanwhile: List<Step>,
  after: List<Step>,
) {
  drops = absent.first_items(2).map(player => Step.drop(player))
  steps = drops + wreck + meanwhile.first_items(8) + wreck + after.first_items(8)
  _ = expect_model_agrees(:quay, size, steps + [:wait(5), :all_drop, :wait(4), :wait(1)])
}

test "they agree on who gets an ending once the next game has started" (
  size: CrewSize,
  meanwhile: List<Step>,
  after: List<Step>,
) {
  steps = wreck + meanwhile.first_items(4) + [:start(0, :quay)] + after.first_items(8)
  _ = expect_model_agrees(:quay, size, steps + [:wait(9), :wait(1)])
}

test "they agree when everyone who's left quits, however the others went" (
  size: CrewSize,
  has_ending: Bool,
  before: List<Step>,
  after: List<Step>,
) {
  first_game: List<Step> = if has_ending { wreck } else { [] }
  quits = List.filled_by(5, player => Step.quit(player))
  steps = first_game + [:start(0, :quay)] + before.first_items(6) + quits + after.first_items(4)
  _ = expect_model_agrees(:quay, size, steps + [:join(4)])
}

test "they agree in a blind game, through a blip and into the next game" (
  size: CrewSize,
  meanwhile: List<Step>,
) {
  ahead = List.filled(2, full_ahead)
  blip: List<Step> = [:all_drop, :wait(9), :rejoin(1), :rejoin(0), :rejoin(2)]
  blind = wreck + [:start_blind(0, :mole)] + ahead + blip + meanwhile.first_items(8)
  _ = expect_model_agrees(:quay, size, blind + wreck + [:start(0, :mole)] + ahead)
}

// Generated games seldom last until their end.
test "they agree through a wreck that a leaver brings on, and into the next game" {
  leaver = each(1..4)
  var steps = List<Step>()
  for _ in 0..16 {
    for player in 0..4 {
      order: Order = if player == 0 { :work(:push, :k, 2) } else { :work(:push, :l, 1) }
      if player != leaver { steps.push(:order(player, order)) }
    }

    steps += [:drop(leaver), :rejoin(leaver)]
  }

  steps += [:join(4), :join(leaver), :reconnect(0), :start(4, :dock)]
  for _ in 0..6 {
    steps += [:order(leaver, :work(:pull, :b, 1)), :say(leaver), :all_order(:rest)]
  }

  told = expect_model_agrees(:quay, 4, steps)
  (_, afterward) = told.cut_text("She's holed")
  expect (afterward else "").contains("=== Turn 7 ===")
}
