// What only State decides: which connections are still obeyed, and which deserted ships are kept.
import ./party { Party, Player, Step, wreck }

// These give other modules' tests what they need of a State's private fields.
pub fn empty_state() -> State { State {} }
pub fn crew_of(state: State, ship: Str) -> Crew? { state.crews.get(ship) }
pub fn has_no_ships(state: State) -> Bool { state.crews.is_empty() and state.deserted.is_empty() }

type Dismissal = quit | replaced | behind

// A line may already have arrived when its connection is sent away.
test "nobody hears from a connection that has been sent away, and it changes nothing" (
  is_under_way: Bool,
  me: Player,
  command: Command,
) {
  var party = Party(size: 4), tx = Tx.for_test()
  if not is_under_way {
    party.act_out([:all_drop, :wait(10)])
    for player in 0..4 { party.act(:join(player)) }
  }

  key = party.key_of(me)
  id = party.ids[me]
  match each(Dismissal.all) {
    :quit => party.run(me, :quit)
    :replaced => {
      if me == 4 { return }  // This player has no seat.
      party.ids[me] = party.state.connect()
      party.act(:rejoin(me))
    }
    :behind => for _ in 0..3 { party.state.tell(edit tx, id, "a".repeat(max_backlog)) }
  }

  for late in [command, :rejoin("hesper", key), :join("hesper", "late"), :order(:rest)] {
    var state = copy party.state
    state.run(edit tx, id, late) catch _ { continue }
    expect state.crews.keys() == ["hesper"]
    expect state.crews.at("hesper") == party.state.crews.at("hesper")
    for client in party.ids {
      expect state.clients.at(client) == party.state.clients.at(client)
    }
  }
}

// The last three players start a game on each of `count` other ships in turn, and drop.
fn Party.desert_ships(edit self, prefix: Str, count: Int) {
  for number in 0..count {
    for player in 2..5 { @run(player, :join("{prefix}-{number}", "p{player}")) }
    @run(2, :start(:quay, false))
    for player in 2..5 { @drop(player) }
  }
}

test "only the 1,000 ships that were deserted last are kept" {
  var party = Party()
  party.act(:all_drop)
  party.desert_ships("early", 999)

  // While someone is aboard she doesn't count, and then she goes to the back of the line.
  expect party.hear(:rejoin(0))[0].contains("=== Turn 1 ===")
  party.desert_ships("middle", 2)
  expect party.state.crews.size() == 1001
  expect not party.state.crews.has("early-0") and party.state.crews.has("early-1")
  party.act(:drop(0))
  expect party.state.crews.size() == 1000 and not party.state.crews.has("early-1")
  expect party.hear(:rejoin(0))[0].contains("=== Turn 1 ===")
}

test "a game that all have quit doesn't crowd out a kept one" {
  var party = Party()
  party.act(:quit(2))
  party.desert_ships("early", 1000)
  for player in 0..2 { party.act(:quit(player)) }
  expect party.state.crews.has("early-0") and not party.state.crews.has("hesper")
}

test "a kept ending counts as one of the 1,000, and reading it doesn't save it" {
  var party = Party()
  party.act_out(wreck + [:all_drop])
  party.desert_ships("later", 999)
  expect party.hear(:rejoin(0))[0].contains("=== The end ===")
  party.desert_ships("last", 1)
  expect party.hear(:rejoin(0))[0] == Refusal.wrong_key.line()
}

test "an ending that has lapsed doesn't crowd out a game that was deserted before it" {
  var party = Party()
  party.act_out(wreck + [:drop(2), :wait(9)])
  expect party.told[0].contains("=== The end ===")
  party.desert_ships("early", 1)
  party.act_out([:all_drop, :wait(1)])
  party.desert_ships("later", 999)
  expect party.state.crews.has("early-0") and not party.state.crews.has("hesper")
}

// Generated runs seldom have a captain leave twice.
test "only the way that each captain last left decides whether a game is kept" {
  var party = Party(), have_all_quit = true
  for player in 0..3 {
    party.act(each(Step.quit(player), Step.drop(player)))
    party.act(:rejoin(player))
  }

  for player in 0..3 {
    step = each(Step.quit(player), Step.drop(player))
    party.act(step)
    if step is :drop(_) { have_all_quit = false }
  }

  expect party.state.crews.is_empty() == have_all_quit
  expect party.state.deserted.is_empty() == have_all_quit
  for player in 0..3 {
    expect party.welcome(party.key_of(player)).contains("=== Turn 1 ===") == not have_all_quit
  }
}
