// Coming back: held seats, kept games and kept endings, as players see them.
import tasks
import server/scenarios { close, wait, write_bytes }
import ../help
import ./players {
  catch_up, chart_in, ending_in, gather, join, receive, rest_for, send, start_game, trio,
  with_server, wreck,
}

with scenarios

const no_seat: Str = "No: no seat on that ship is being held for that key.\n"
const go_aboard: Str = "To go aboard again, type: join SHIP NAME\n"
const last_game: Str = "That was your last game. A new one is under way.\n"

test "only a captain's own key gets their seat back, and they're waited for again" {
  with_server(() => {
    rejoin = start_game()[2]
    close("cy")
    for guess in ["hesper cy", "hesper {"0".repeat(32)}", "other 0"] {
      expect send("new", "rejoin {guess}\n").ends_with("is being held for that key.\n")
    }

    expect send("bob", rejoin).ends_with("No: you've already joined a ship.\n")
    expect send("new", rejoin).starts_with("cy is back.\n\n=== Turn 1 ===\n")
    _ = send("ann", "rest\n")
    expect not send("bob", "rest\n").contains("Orders:")
    expect send("new", "pull a 1\n").contains("Orders: ann rest, bob rest, cy pull A 1.\n")
  })
}

test "rejoining replaces a connection that looks open, and keeps its order" {
  with_server(() => {
    rejoin = start_game()[2]
    _ = send("cy", "push c 2\n")
    _ = simulate(only: [], () => tasks.map_index(2, i => send("new-{i}", rejoin)))
    reply = write_bytes("cy", "", 1s)
    expect reply.bytes() == "You've rejoined from another connection.\n"
    expect reply.is_closed()

    expect send("ann", "rest\n") == "cy is ready.\ncy is back.\ncy is back.\nSealed: rest.\n"
    expect send("bob", "rest\n").contains("Orders: ann rest, bob rest, cy push C 2.\n")
  })
}

test "a connection that has been replaced can't take the seat back as it closes" {
  with_server(() => {
    rejoins = start_game()[2].repeat(300)
    replies = simulate(only: [], () => tasks.map_index(2, i => write_bytes("new-{i}", rejoins, 1s)))
    expect replies.count(reply => reply.is_closed()) == 1
    expect receive("ann") == "cy is back.\ncy is back.\n"
  })
}

test "no seat is held for a captain who quits before a game" {
  with_server(() => {
    rejoin = gather("hesper", trio)[2]
    expect send("cy", "quit\n") == "Fair winds.\n"
    expect receive("ann") == "cy has left.\n" and receive("bob") == "cy has left.\n"
    expect send("cy-2", rejoin) == "{help.greeting}{no_seat}"
    expect send("ann", "start\n") == "No: it takes at least three captains.\n"
  })
}

test "a rejoin can be typed in capitals, key and all" {
  with_server(() => {
    rejoin = start_game()[2]
    chart = send("ann", "chart\n")
    expect chart.starts_with("\n=== Turn 1 ===\n")
    close("cy")
    expect send("cy", rejoin.upper_ascii()) == "{help.greeting}cy is back.\n{chart}"
  })
}

test "a turn is played if all who hadn't sealed drop first, and the next is kept" {
  with_server(() => {
    rejoin = start_game()[1]
    _ = send("ann", "push d 3\n")
    close("bob")
    close("cy")
    orders = "Orders: ann push D 3, bob rest, cy rest.\n"
    expect receive("ann").starts_with("bob has left.\ncy has left.\n{orders}\n=== Turn 2 ===\n")

    close("ann")
    told = send("bob", rejoin)
    expect told.starts_with("{help.greeting}bob is back.\n\n=== Turn 2 ===\n")
    expect told.contains("\nSwing  3.8 deg/turn to starboard, heading 100\n")
    expect told.ends_with("ann has the radio. Waiting for bob.\n")
  })
}

test "a game is kept when its whole crew drops, and its turn starts afresh" {
  with_server(() => {
    start_game(ship: "steady", names: ["x", "y", "z"])
    rest_for(3, ["x", "y", "z"])
    var steady = receive("x")
    rest_for(1, ["x", "y", "z"])
    steady += receive("x")

    rejoins = start_game()
    rest_for(3, trio)
    _ = send("ann", "push a 1\n")
    for name in trio { close(name) }
    expect send("dee", "join hesper dee\n").ends_with("No: that ship is already under way.\n")

    wait(9m)
    told = send("ann", rejoins[0])
    expect chart_in(told, "Turn 4") == chart_in(steady, "Turn 4")
    expect told.ends_with("ann has the radio. Waiting for ann.\n")
    for seat in 1..3 { _ = send(trio[seat], rejoins[seat]) }
    rest_for(1, trio)
    expect chart_in(receive("ann"), "Turn 5") == chart_in(steady, "Turn 5")
  })
}

test "a game is kept for 10 minutes from each time that its last captain leaves" {
  with_server(() => {
    rejoins = start_game()
    for name in trio { close(name) }
    for _ in 0..each(0, 2) {
      wait(9m + 55s)
      expect send("bob", rejoins[1]).ends_with("ann has the radio. Waiting for bob.\n")
      close("bob")
    }

    wait(each(10m + 1s, 11m))
    expect send("ann", rejoins[0]).ends_with(no_seat)
    expect send("dee", "join hesper dee\n").ends_with("Captains: dee.\n")
  })
}

test "captains who come back at once are all awaited, and a stranger is kept out" {
  with_server(() => {
    lines = start_game() + ["join hesper dee\n"]
    _ = send("ann", "push a 1\n")
    for name in trio { close(name) }
    replies = simulate(only: [], () => tasks.map_index(4, i => send("new-{i}", lines[i])))
    expect replies[3].ends_with("No: that ship is already under way.\n")
    told = send("new-0", "chart\n")
    expect told.contains("=== Turn 1 ===") and told.ends_with("Waiting for ann, bob, cy.\n")
  })
}

test "a captain who was cut off at the end can get the ending for 10 minutes" {
  with_server(() => {
    rejoin = start_game()[2]
    close("cy")
    rest_for(60, ["ann", "bob"])
    ending = ending_in(receive("ann"))
    expect ending.contains("The tide has gone, and she's aground after 60 turns.\n")
    expect ending.contains("Her port bow struck the east wall at 4.0 m/turn: 15% damage.\n")
    for name in ["ann", "bob"] { _ = send(name, "quit\n") }

    wait(9m)
    expect send("cy", rejoin) == "{help.greeting}{ending}{go_aboard}"
    expect send("cy", "join hesper cy\n").ends_with("Captains: cy.\n")
    expect send("stranger", "rejoin hesper {"0".repeat(32)}\n") == "{help.greeting}{no_seat}"
    wait(2m)
    expect send("late", rejoin) == "{help.greeting}{no_seat}"
  })
}

test "a captain with a place gets the ending too, even if a new game is under way" {
  with_server(() => {
    rejoins = start_game()
    close("cy")
    ending = ending_in(wreck())
    newcomer = join("hesper", "dee")
    expect send("ann-2", rejoins[0]) == "{help.greeting}ann is back.\n{ending}"
    expect send("dee-2", newcomer) == "{help.greeting}dee is back.\n"
    expect receive("bob").ends_with("ann is back.\ndee is back.\n")

    _ = send("ann-2", "start\n")
    told = send("ann-3", rejoins[0])
    expect told.starts_with("{help.greeting}ann is back.\n{ending}{last_game}\n=== Turn 1 ===\n")
    catch_up(["bob"])
    expect send("cy", rejoins[2]) == "{help.greeting}{ending}{go_aboard}"
    expect send("cy", "rest\n") == "No: join a ship first: join SHIP NAME\n"
    expect receive("bob") == ""
  })
}

test "a captain whose dead link was given a seat in the next game still gets the ending" {
  with_server(() => {
    rejoin = start_game()[2]
    ending = ending_in(wreck(resting: ["cy"]))
    expect ending.contains("She's holed, and settles on the harbor floor after 9 turns.\n")
    expect ending.ends_with(
      "Her port bow smashed into the east wall at 31.3 m/turn: 914% damage.\n"
    )
    newcomer = join("hesper", "di")
    _ = send("ann", "start\n")
    catch_up(["bob", "di"])
    chart = send("ann", "chart\n")
    expect chart.starts_with("\n=== Turn 1 ===\n")

    for name in ["cy-2", "cy-3"] {
      expect send(name, rejoin) == "{help.greeting}cy is back.\n{ending}{last_game}{chart}"
      for other in ["ann", "bob", "di"] { expect receive(other) == "cy is back.\n" }
    }

    expect send("di-2", newcomer) == "{help.greeting}di is back.\n{chart}"
    wait(11m)
    expect send("cy-4", rejoin) == "{help.greeting}cy is back.\n{chart}"
  })
}

test "a connection that's already aboard is refused a rejoin, even for the ending" {
  with_server(() => {
    rejoin = start_game()[2]
    ending = ending_in(wreck(resting: ["cy"]))
    expect ending.contains("She's holed, and settles on the harbor floor after 9 turns.\n")
    catch_up(trio)
    expect send("cy", rejoin) == "No: you've already joined a ship.\n"
    expect receive("ann") == "" and receive("bob") == ""
    expect send("cy-2", rejoin) == "{help.greeting}cy is back.\n{ending}"
  })
}

test "only a ship's latest ending is kept" {
  with_server(() => {
    first_key = start_game()[2]
    close("cy")
    _ = wreck()
    second_key = join("hesper", "cy")
    _ = send("ann", "start mole\n")
    close("cy")
    ending = ending_in(wreck())
    expect send("cy", first_key) == "{help.greeting}{no_seat}"
    expect send("cy", second_key) == "{ending}{go_aboard}"
  })
}

test "a game that all its captains quit is forgotten at once" {
  with_server(() => {
    rejoins = start_game()
    for name in trio {
      expect send(name, "quit\n").ends_with("Fair winds.\n")
      close(name)
    }

    expect send("ann", rejoins[0]) == "{help.greeting}{no_seat}"
    gather("hesper", trio)
    expect send("ann", "start\n").ends_with("ann has the radio. Waiting for ann, bob, cy.\n")
  })
}

test "a game is kept for a captain who dropped, even if he once quit it" {
  with_server(() => {
    rejoin = start_game()[2]
    if each(false, true) {
      _ = send("cy", "quit\n")
      close("cy")
      expect send("cy", rejoin).contains("cy is back.\n")
    }

    close("cy")
    for name in ["ann", "bob"] { _ = send(name, "quit\n") }
    expect send("dee", "join hesper dee\n").ends_with("No: that ship is already under way.\n")
    expect send("cy", rejoin).contains("cy is back.\n\n=== Turn 1 ===\n")
  })
}

test "quitting a game doesn't lose the ending of the one before" {
  with_server(() => {
    rejoin = start_game()[2]
    ending = ending_in(wreck(resting: ["cy"]))
    _ = send("ann", "start\n")
    for name in trio { _ = send(name, "quit\n") }
    expect send("dee", "join hesper dee\n").ends_with("Captains: dee.\n")

    wait(9m)
    expect send("cy-2", rejoin) == "{help.greeting}{ending}{go_aboard}"
    expect receive("dee") == ""
    wait(1m)
    expect send("cy-2", rejoin) == no_seat
  })
}

test "a rejoin that races the last quits either keeps the game or finds it gone" {
  with_server(() => {
    rejoin = start_game()[2]
    _ = send("cy", "quit\n")
    close("cy")
    lines = ["quit\n", "quit\n", rejoin]
    replies = simulate(only: [], () => tasks.map_index(3, seat => send(trio[seat], lines[seat])))
    told = replies[2] + receive("cy")
    joined = send("dee", "join hesper dee\n")
    if told.contains("cy is back.\n") {
      expect send("cy", "chart\n").ends_with("Waiting for cy.\n")
      expect joined.ends_with("No: that ship is already under way.\n")
    } else {
      expect told == "{help.greeting}{no_seat}" and joined.ends_with("Captains: dee.\n")
    }
  })
}
