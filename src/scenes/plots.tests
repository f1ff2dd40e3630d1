// Plots, shows, the lookout and blind games, as players see them.
import tasks
import server/scenarios { close }
import ../pilot
import ./players {
  catch_up, chart_in, ending_in, gather, receive, rest_for, send, start_game, trio, with_server,
  wreck,
}

with scenarios

const first_turn_at_rest: Str = "\nTurn 1: rest. Slide 13.2, swing 0.0, heading 095.\n"

// Plays a turn that sets her on course for the mole, and returns what cy is told.
fn push_toward_the_mole() -> Text {
  _ = send("ann", "push g 3\n")
  _ = send("bob", "push j 3\n")
  send("cy", "push h 3\n")
}

test "a bare plot shows its sender alone where she'd drift" {
  with_server(() => {
    start_game()
    told = send("bob", "plot\n")
    expect told.starts_with(
      "=== Plot from turn 1 ===\nTurn 1: rest. Slide 13.2, swing 0.0, heading 095.\n"
    )
    expect told.contains("\nTurn 6: rest. Slide 10.2, swing 0.0, heading 095.\n####")
    expect told.ends_with(
      "Damage 0%, with 54 turns of tide left\nThis is only a plot. It's still turn 1.\n"
    )
    expect receive("ann") == "" and receive("cy") == ""
    expect send("ann", "chart\n").ends_with("Waiting for ann, bob, cy.\n")

    rest_for(6, trio)
    var marked = chart_in(send("cy", "chart\n"), "Turn 7").lines().map(line => "{line}")
    columns = [18, 21, 24, 27, 30, 33, 36]
    for at, mark in ["+", "1", "2", "3", "4", "5", "6"] {
      edit row = marked[if at == 0 { 6 } else { 7 }]
      row = "{row[..columns[at] - 1]}{mark}{row[columns[at]..]}"
    }

    expect chart_in(told, "Plot from turn 1") == marked.join("\n")
  })
}

test "a plot follows a typed plan, and sealed orders play no part in it" {
  with_server(() => {
    start_game()
    drift = send("bob", "plot\n")
    _ = send("ann", "push a 3\n")
    _ = send("bob", "pull k 2\n")
    expect send("bob", "plot rest\n") == drift

    lines = send("bob", "plot push e 3,push f 3 then PUSH D 2\n").lines().map(line => "{line}")
    expect lines[1] == "Turn 1: push E 3, push F 3. Slide 10.4, swing 0.0, heading 095."
    expect lines[2] == "Turn 2: push D 2. Slide 9.9, swing 2.5 to starboard, heading 098."
    expect lines[6] == "Turn 6: rest. Slide 8.1, swing 1.3 to starboard, heading 106."
    for told in [send("cy", "rest\n"), receive("ann"), receive("bob")] {
      expect told.contains("Orders: ann push A 3, bob pull K 2, cy rest.\n")
    }
  })
}

test "a bare plot warns a captain of where their sealed order leads" {
  with_server(() => {
    start_game("start mole")
    drift = send("bob", "plot\n")
    expect drift.lines()[1] == "Turn 1: rest. Slide 9.4, swing 0.0, heading 120."
    expect not drift.contains("Would scrape")

    _ = send("bob", "push g 3\n")
    told = send("bob", "plot\n")
    lines = told.lines()
    expect lines[1] == "Turn 1: push G 3. Slide 9.6, swing 3.8 to port, heading 115."
    expect lines[2] == "Turn 2: rest. Slide 9.1, swing 3.2 to port, heading 112."
    expect lines[4].starts_with("Turn 4: ")
    expect lines[5] == "Would scrape: Her port bow smashed into the mole at 8.1 m/turn: 65% damage."
    expect told == send("bob", "plot push g 3\n")
  })
}

test "a bare plot has nobody else's order, and leaves its own sealed" {
  with_server(() => {
    start_game()
    _ = send("ann", "push a 3\n")
    _ = send("bob", "pull k 2\n")
    told = send("bob", "plot\n")
    expect told.contains("\nTurn 1: pull K 2. Slide 12.3, swing 0.5 to starboard, heading 096.\n")
    expect told.contains("\nTurn 6: rest. Slide 9.5, swing 0.2 to starboard, heading 097.\n")
    for report in [send("cy", "rest\n"), receive("ann"), receive("bob")] {
      expect report.contains("Orders: ann push A 3, bob pull K 2, cy rest.\n")
    }
  })
}

test "a bare plot follows a change, unless that's refused" {
  with_server(() => {
    start_game()
    _ = send("bob", "push d 2\nchange push e 3\n")
    told = send("bob", "plot\n")
    expect told.contains("\nTurn 1: push E 3. Slide 11.8, swing 0.7 to port, heading 094.\n")
    expect send("bob", "change push z 9\n").starts_with("No: ")
    expect send("bob", "plot\n") == told
    _ = send("bob", "change rest\n")
    expect send("bob", "plot\n").contains(first_turn_at_rest)
  })
}

test "a sealed order isn't added to a typed plan, or to the next turn's plot" {
  with_server(() => {
    start_game()
    _ = send("bob", "push d 2\n")
    expect send("bob", "plot rest\n").contains(first_turn_at_rest)
    expect send("bob", "plot push e 3, push f 3, rest\n")
      .contains("\nTurn 1: push E 3, push F 3, rest. Slide 10.4, swing 0.0, heading 095.\n")
    _ = send("ann", "rest\n")
    for told in [send("cy", "rest\n"), receive("ann"), receive("bob")] {
      expect told.contains("Orders: ann rest, bob push D 2, cy rest.\n")
    }

    expect send("bob", "plot\n").lines()[1]
      == "Turn 2: rest. Slide 12.6, swing 2.1 to starboard, heading 101."
  })
}

test "after a rejoin, a bare plot has an order that stands, but no discarded one" {
  with_server(() => {
    rejoin = start_game()[1]
    _ = send("bob", "push d 2\n")
    close("bob")
    _ = send("bob", rejoin)
    expect send("bob", "plot\n")
      .contains("\nTurn 1: push D 2. Slide 13.3, swing 2.5 to starboard, heading 098.\n")

    for name in ["bob", "ann", "cy"] { close(name) }
    _ = send("bob", rejoin)
    expect send("bob", "plot\n").contains(first_turn_at_rest)
  })
}

test "a blind game has no plot of a sealed order" {
  with_server(() => {
    start_game("start blind")
    expect send("bob", "push d 2\n").ends_with("Sealed: push D 2.\n")
    expect send("bob", "plot\n") == "No: this game is blind.\n"
  })
}

test "a bare show doesn't give away its sender's sealed order" {
  with_server(() => {
    start_game()
    shown = "[radio] ann shows a plot.\n{send("ann", "plot rest\n")}"
    _ = send("ann", "push d 2\n")
    expect send("ann", "show\n") == shown
    for name in ["bob", "cy"] { expect receive(name) == "ann is ready.\n{shown}" }
  })
}

test "a bare plot that races the last order has its sender's order only in its turn" {
  with_server(() => {
    start_game()
    _ = send("ann", "push a 3\n")
    _ = send("bob", "pull k 2\n")
    lines = ["plot\n", "plot\n", "rest\n"]
    replies = simulate(only: [], () => tasks.map_index(3, seat => send(trio[seat], lines[seat])))
    for seat, order in ["push A 3", "pull K 2"] {
      told = replies[seat] + receive(trio[seat])
      is_in_time = told.cut_text("Orders:").0.contains("=== Plot")
      opening: Text = if is_in_time { "1 ===\nTurn 1: {order}. " } else { "2 ===\nTurn 2: rest. " }
      expect told.count("=== Plot") == 1 and told.contains("=== Plot from turn {opening}")
    }

    expect not (replies[2] + receive("cy")).contains("=== Plot")
  })
}

test "a plot that holes her does her no harm" {
  with_server(() => {
    start_game("start mole")
    before = send("ann", "chart\n")
    ram = "push k 3, push l 3, push h 3"
    told = send("ann", "plot {ram} then {ram} then rest then push d 1\n")
    expect told.count("\nTurn ") == 3
    expect told.contains("into the mole at 14.3 m/turn: 187% damage.\nShe'd be holed in turn 3.\n")
    expect told.contains("No water for a tug at D.\n")
    expect send("ann", "chart\n") == before
  })
}

test "a plan needs water in the turns to come, and a plot stops with the tide" {
  with_server(() => {
    start_game()
    rest_for(19, trio)
    expect send("cy", "plot rest then rest then push e 1\n").starts_with("=== Plot from turn 20")
    expect send("cy", "plot rest then rest then rest then push e 1, push f 1\n")
      == "No: there'd be no water for a tug at E in turn 23.\n"

    rest_for(38, trio)
    told = send("cy", "plot\n")
    expect told.starts_with("=== Plot from turn 58 ===\n") and told.count("\nTurn ") == 3
    expect told.contains("\nShe'd be aground in turn 60.\n####")
  })
}

test "a plan may use the tug of a captain who's away, but no more than she has" {
  with_server(() => {
    start_game()
    close("cy")
    expect send("ann", "plot rest, rest, push a 1\n").contains("Turn 1: rest, rest, push A 1. ")
    expect send("ann", "plot rest then rest, rest, rest, push a 1\n")
      == "No: this ship has only 3 tugs.\n"
    for plan in ["then", "rest,", "push z 9", "rest{" then rest".repeat(6)}"] {
      expect send("ann", "plot {plan}\n")
        == "No: type it as: plot ORDER, ORDER then ORDER, for up to 6 turns\n"
    }

    expect receive("bob") == "cy has left.\n"
  })
}

test "only the radio's holder can show a plot, and it seals nothing" {
  with_server(() => {
    start_game()
    expect send("bob", "show\n") == "No: only ann may speak this turn.\n"
    expect receive("ann") == "" and receive("cy") == ""

    plan = "push e 3, push f 3 then push d 2\n"
    shown = "[radio] ann shows a plot.\n{send("bob", "plot {plan}")}"
    expect send("ann", "show {plan}") == shown
    expect receive("bob") == shown and receive("cy") == shown
    expect send("cy", "chart\n").ends_with("ann has the radio. Waiting for ann, bob, cy.\n")
  })
}

test "a show is refused for its form, then the radio, then tugs, then water" {
  with_server(() => {
    start_game()
    rest_for(24, trio)
    catch_up(trio)
    crowded = "show push e 1 then rest, rest, rest, rest\n"
    expect send("bob", "show then\n")
      == "No: type it as: show ORDER, ORDER then ORDER, for up to 6 turns\n"
    expect send("bob", crowded) == "No: only ann may speak this turn.\n"
    expect send("ann", crowded) == "No: this ship has only 3 tugs.\n"
    expect send("ann", "show push e 1\n") == "No: there'd be no water for a tug at E in turn 25.\n"
    expect receive("bob") == "" and receive("cy") == ""
  })
}

test "shows that race the last order only get through in their sender's turn" {
  with_server(() => {
    start_game()
    rest_for(1, ["ann", "bob"])
    lines = ["show\n", "show\n", "rest\n"]
    replies = simulate(only: [], () => tasks.map_index(3, seat => send(trio[seat], lines[seat])))
    told = List.filled_by(3, seat => replies[seat] + receive(trio[seat]))
    for seat, other in ["bob", "ann"] {
      is_refused = told[seat].contains("No: only {other} may speak this turn.\n")
      heading = "[radio] {trio[seat]} shows a plot.\n"
      for text in told {
        expect text.contains(heading) == not is_refused
        expect text.contains("{heading}=== Plot from turn {seat + 1} ===\n") == not is_refused
      }
    }
  })
}

test "a plot and the lookout foretell the very scrape that she gets" {
  with_server(() => {
    start_game("start mole")
    expect not send("cy", "chart\n").contains("Lookout")
    scrape = "Her port bow smashed into the mole at 9.4 m/turn: 80% damage.\n"
    turn = "Turn 4: rest. Slide 1.4, swing 6.7 to starboard, heading 120.\n"
    expect send("cy", "plot push g 3, push j 3, push h 3\n")
      .contains("{turn}Would scrape: {scrape}")
    expect push_toward_the_mole()
      .contains("\nLookout: if all rest, she hits the mole in turn 4.\nbob has the radio.")
    expect not send("cy", "plot\n").contains("Lookout")

    rest_for(2, trio)
    catch_up(["ann"])
    rest_for(1, trio)
    expect receive("ann").contains("Scrape! {scrape}\n=== Turn 5 ===\n")
  })
}

test "the lookout is on a turn's chart however it's got, and isn't in the ending" {
  with_server(() => {
    rejoins = start_game()
    rest_for(18, trio)
    expect not send("ann", "chart\n").contains("Lookout")
    rest_for(1, trio)
    warning = "\nLookout: if all rest, she hits the east wall in turn 25.\nbob has the radio."
    for told in [receive("ann"), send("cy", "chart\n"), send("cy-2", rejoins[2])] {
      expect told.contains("=== Turn 20 ===") and told.contains(warning)
    }

    close("cy-2")
    expect not ending_in(wreck()).contains("Lookout")
  })
}

test "a blind game has no plots and no lookout, even once it's deserted" {
  with_server(() => {
    rejoins = gather("hesper", trio)
    opening = "north quay.\nThis game is blind: no plots and no lookout.\n\n=== Turn 1 ===\n"
    for told in [send("ann", "start mole blind\n"), receive("bob"), receive("cy")] {
      expect told.contains(opening)
    }

    told = push_toward_the_mole()
    expect told.contains("=== Turn 2 ===") and not told.contains("Lookout")
    for name in trio { close(name) }
    back = send("ann", rejoins[0])
    expect back.ends_with("bob has the radio. Waiting for ann.\n") and not back.contains("Lookout")
    for line in ["plot\n", "show\n", "plot rest, rest, rest, rest\n"] {
      expect send("ann", line) == "No: this game is blind.\n"
    }

    expect send("ann", "plot then\n").starts_with("No: type it as: plot ORDER")
    for seat in 1..3 { _ = send(trio[seat], rejoins[seat]) }
    catch_up(["bob"])
    expect send("bob", "show\n") == "No: this game is blind.\n"

    while not receive("ann").contains("=== The end ===") { rest_for(1, trio) }
    expect send("ann", "plot\n").starts_with("No: no game is under way.")
    expect not send("ann", "start\n").contains("blind")
    expect send("ann", "plot\n").starts_with("=== Plot from turn 1 ===\n")
  })
}

test "an overhang is on a turn's chart, blind or not, and on a plot's" {
  turns = pilot.plan(:quay)
  is_blind = each(false, true)
  with_server(() => {
    start_game(if is_blind { "start blind" } else { "start" })
    var charts = "", plots = ""
    typed = turns.map(orders => orders.map(order => order.words()).join(", "))
    for at, orders in turns {
      plots += send("ann", "plot {typed[at..].first_items(6).join(" then ")}\n")
      for seat in 0..2 { _ = send(trio[seat], "{orders[seat].words()}\n") }
      charts += send("cy", "{orders[2].words()}\n")
    }

    expect charts.contains("\nShe overhangs the berth by ")
    expect plots.contains(" m to the north.\nThis is only a plot.") == not is_blind
  })
}
