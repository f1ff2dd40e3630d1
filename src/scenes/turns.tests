// A game from start to end, with its orders and its radio, as players see it.
import tasks
import server/scenarios { close, wait }
import ../harbor { Harbor }
import ../pilot
import ./players {
  catch_up, chart_in, ending_in, gather, receive, rest_for, send, start_game, trio, with_server,
  wreck,
}

with scenarios

test "a game needs three captains, and takes nobody new once it has started" {
  with_server(() => {
    gather("hesper", ["ann", "bob"])
    expect send("ann", "start\n") == "No: it takes at least three captains.\n"
    expect send("ann", "{each("rest", "change rest", "chart", "plot", "show")}\n")
      .starts_with("No: no game is under way.")
    gather("hesper", ["cy"])
    opening = send("cy", "start dock\n")
    expect opening.contains("=== Turn 1 ===\n####")
    expect opening.ends_with("ann has the radio. Waiting for ann, bob, cy.\n")
    expect receive("ann").ends_with(opening) and receive("bob").ends_with(opening)
    expect send("dee", "join hesper dee\n").ends_with("No: that ship is already under way.\n")
    expect send("ann", "start\n") == "No: that ship is already under way.\n"
  })
}

test "a malformed start is told how to start a blind game too" {
  with_server(() => {
    gather("hesper", trio)
    for line in ["start blind mole\n", "start harbor\n"] {
      expect send("ann", line)
        == "No: type it as: start quay, start mole or start dock, with blind at the end for a blind game\n"
    }

    expect send("bob", "chart\n").starts_with("No: no game is under way.")
    expect send("ann", "start mole blind\n").contains("north quay.\nThis game is blind")
  })
}

test "orders are secret until the last is in, and only the radio's holder speaks" {
  with_server(() => {
    start_game()
    expect send("bob", "say me first\n") == "No: only ann may speak this turn.\n"
    expect send("bob", "push a 1\nchange push e 3\n") == "Sealed: push A 1.\nSealed: push E 3.\n"
    expect send("ann", "say brake\n") == "bob is ready.\n[radio] ann: brake\n"
    expect send("ann", "chart\n").ends_with("ann has the radio. Waiting for ann, cy.\n")
    _ = send("ann", "pull k 2\n")
    expect receive("cy") == "bob is ready.\n[radio] ann: brake\nann is ready.\n"

    played = send("cy", "rest\n").trim_prefix("Sealed: rest.\n")
    expect played.starts_with("Orders: ann pull K 2, bob push E 3, cy rest.\n\n=== Turn 2 ===\n")
    expect receive("ann") == "cy is ready.\n{played}"
    expect send("ann", "say more\n") == "No: only bob may speak this turn.\n"
    expect send("bob", "say my turn\n").ends_with("[radio] bob: my turn\n")
  })
}

test "captains who submit at once get the same chart as those who take turns" {
  with_server(() => {
    orders = ["push a 3\n", "pull e 2\n", "push h 1\n"]
    start_game(ship: "other", names: ["x", "y", "z"])
    for seat, name in ["x", "y", "z"] { _ = send(name, orders[seat]) }
    expected = chart_in(receive("x"), "Turn 2")

    start_game()
    _ = simulate(only: [], () => tasks.map_index(3, seat => send(trio[seat], orders[seat])))
    for name in trio { expect chart_in(send(name, "chart\n"), "Turn 2") == expected }
  })
}

test "a plain order counts for the turn in which it arrives" {
  with_server(() => {
    start_game()
    _ = send("ann", "push k 3\n")
    rest_for(1, ["bob", "cy"])
    told = send("ann", "push e 3\n")
    expect told.contains("Orders: ann push K 3, bob rest, cy rest.\n")
    expect told.ends_with("Waiting for ann, bob, cy.\nSealed: push E 3.\n")
    rest_for(1, ["bob", "cy"])
    expect receive("ann").contains("Orders: ann push E 3, bob rest, cy rest.\n")
  })
}

test "a change that comes after the last order is refused, and nobody else hears" {
  with_server(() => {
    start_game()
    _ = send("ann", "push a 1\n")
    rest_for(1, ["bob", "cy"])
    catch_up(trio)
    expect send("ann", "change push d 3\n") == "No: you have no order to change in turn 2.\n"
    expect receive("bob") == "" and receive("cy") == ""

    rest_for(1, ["bob", "cy"])
    told = send("ann", "chart\n")
    expect told.contains("=== Turn 2 ===") and told.ends_with("Waiting for ann.\n")
  })
}

test "only a change replaces a sealed order, and only its sender hears of it" {
  with_server(() => {
    start_game()
    _ = send("ann", "push a 1\n")
    expect send("ann", "push b 2\n")
      == "No: your order is already sealed. To replace it, type: change ORDER\n"
    expect send("ann", "change push d 3\n") == "Sealed: push D 3.\n"
    for line in ["change\n", "change push z 9\n"] {
      expect send("ann", line) == "No: type it as: change ORDER\n"
    }

    for name in ["bob", "cy"] { expect receive(name) == "ann is ready.\n" }
    _ = send("bob", "rest\n")
    for told in [send("cy", "rest\n"), receive("ann"), receive("bob")] {
      expect told.contains("Orders: ann push D 3, bob rest, cy rest.\n")
    }
  })
}

test "a change needs water, which is looked for last" {
  with_server(() => {
    start_game()
    while not send("ann", "chart\n")
        .lines()
        .any(line => line.starts_with("No water") and line.has('E')) {
      rest_for(1, trio)
    }

    expect send("ann", "change push e 1\n").starts_with("No: you have no order to change in turn")
    _ = send("ann", "rest\n")
    expect send("ann", "push e 1\n").starts_with("No: your order is already sealed.")
    expect send("ann", "change push e 1\n").starts_with("No: there's no water for a tug")
    rest_for(1, ["bob", "cy"])
    expect receive("ann").contains("Orders: ann rest, bob rest, cy rest.\n")
  })
}

test "a change that races the last order is played in its own turn, or refused" {
  with_server(() => {
    start_game()
    _ = send("bob", "rest\n")
    _ = send("ann", "push a 1\n")
    lines = ["change push d 3\n", "", "rest\n"]
    replies = simulate(only: [], () => tasks.map_index(3, seat => send(trio[seat], lines[seat])))
    told = replies[0] + send("ann", "chart\n")
    is_late = told.contains("No: you have no order to change in turn 2.\n")
    expect told.contains("Sealed: push D 3.\n") == not is_late
    expect told.contains(if is_late { "Orders: ann push A 1," } else { "Orders: ann push D 3," })
    expect told.ends_with("bob has the radio. Waiting for ann, bob, cy.\n")
  })
}

test "a turn doesn't wait for a captain who has left" {
  with_server(() => {
    start_game()
    _ = send("bob", "push a 1\n")
    _ = send("cy", "rest\n")
    close("ann")
    told = receive("cy")
    expect told.starts_with("ann has left.\nOrders: ")
    expect told.contains("Orders: ann rest, bob push A 1, cy rest.\n")
    expect told.ends_with("bob has the radio. Waiting for bob, cy.\n")

    // Once they've all been gone for 10 minutes, the ship's name is free again.
    close("bob")
    close("cy")
    wait(10m + 1s)
    expect send("dee", "join hesper dee\n").ends_with("Captains: dee.\n")
  })
}

test "the radio doesn't miss a captain when its holder's leaving ends the turn" {
  with_server(() => {
    start_game(names: ["ann", "bob", "cy", "di"])
    rest_for(1, ["bob", "cy", "di"])
    _ = send("ann", "quit\n")
    told = receive("di")
    expect told.starts_with("ann has left.\nOrders: ") and told.contains("=== Turn 2 ===")
    expect told.ends_with("bob has the radio. Waiting for bob, cy, di.\n")
    expect send("cy", "say me?\n").ends_with("No: only bob may speak this turn.\n")
    expect send("bob", "say brake\n").ends_with("[radio] bob: brake\n")
  })
}

test "the radio misses nobody when two captains quit as two give orders" {
  with_server(() => {
    names: List<Text> = ["ann", "bob", "cy", "di"]
    start_game(names: names)
    lines = ["quit\n", "push a 1\n", "pull b 2\n", "quit\n"]
    _ = simulate(only: [], () => tasks.map_index(4, seat => send(names[seat], lines[seat])))
    told = send("cy", "chart\n")
    expect told.contains("=== Turn 2 ===")
    expect told.ends_with("bob has the radio. Waiting for bob, cy.\n")
  })
}

test "a captain who speaks and then leaves doesn't give the turn a second speaker" {
  with_server(() => {
    start_game()
    _ = send("ann", "say what shall we do?\nquit\n")
    expect send("bob", "say brake\n").ends_with("No: only ann may speak this turn.\n")
    expect not receive("cy").contains("brake")
  })
}

test "a wreck ends with an account of each scrape, and the crew can play again" {
  with_server(() => {
    start_game()
    close("cy")
    (during, ending) = wreck().cut_text("=== The end ===")
    account = ending else ""
    expect account.contains("She's holed")
      and account.contains("ann push K 3, bob push L 3, cy rest")
    alarms = during.lines().filter_map(line => line.strip_prefix("Scrape! "))
    expect alarms.size > 0
    expect alarms == account.lines().filter_map(line => line.strip_prefix("    "))
    expect receive("ann").ends_with(account)

    expect send("bob", "say oops\n") == "[radio] bob: oops\n"
    expect send("dee", "join hesper dee\n").ends_with("Captains: ann, bob, dee.\n")
    expect send("dee", "start mole\n").contains("Damage 0%, with 60 turns of tide left")
  })
}

test "the tide is counted down to its last turn, and then to none" {
  with_server(() => {
    start_game()
    rest_for(59, trio)
    last_turn = send("cy", "chart\n")
    expect last_turn.starts_with("\n=== Turn 60 ===\n")
    expect last_turn.contains("\nDamage 15%, with 1 turn of tide left\n")
    rest_for(1, trio)
    expect ending_in(receive("ann")).contains("\nDamage 15%, with 0 turns of tide left\n")
  })
}

test "three captains can berth her in every harbor, with 20 turns to spare" {
  harbor = each(Harbor.all)
  turns = pilot.plan(harbor)
  expect turns.size <= 40
  with_server(() => {
    start_game("start {harbor.name}")
    var told = ""
    for orders in turns {
      for seat, name in trio { told = send(name, "{orders[seat].words()}\n") }
    }

    expect told.contains("All fast! She's berthed after {turns.size} turns, with 0% damage.\n")
    expect told.contains("Not a scratch on her.\n")
  })
}
