// What players do in a scene, which runs the real main on a simulated network and clock. Each
// connection has a name, and a captain's first is named after them.
import server/scenarios { write_bytes }
import ../main

pub const trio: List<Text> = ["ann", "bob", "cy"]

pub fn with_server(scene: fn()) {
  scenarios.run(main.main, settings: ["--listen", "127.0.0.1:8090"], scene)
}

// Sends text on the named connection, which stays open, and returns what arrives within a second.
pub fn send(connection: Str, text: Str) -> Text {
  write_bytes(connection, text, 1s).bytes().utf8_lossy()
}

pub fn receive(connection: Str) -> Text { send(connection, "") }

// Reads all that has been sent to these connections, so that a test sees only what comes next.
pub fn catch_up(connections: [Text]) {
  for connection in connections { _ = receive(connection) }
}

// Returns the line that the captain was told to rejoin with.
pub fn join(ship: Str, name: Str) -> Text {
  (_, advice) = send(name, "join {ship} {name}\n").cut_text("connect again and type: ")
  "{(advice else panic("no key was given")).lines()[0]}\n"
}

// The captains join in turn, and read all that they're told. Returns their `rejoin` lines.
pub fn gather(ship: Str, names: [Text]) -> ignorable List<Text> {
  rejoins = names.map(name => join(ship, name))
  for name in names { expect not receive(name).contains("rejoin") }
  rejoins
}

// They gather, the first types `line`, and all read the first chart. Returns their `rejoin` lines.
pub fn start_game(
  line: Str = "start",
  ship: Str = "hesper",
  names: [Text] = trio,
) -> ignorable List<Text> {
  rejoins = gather(ship, names)
  opening = send(names[0], "{line}\n")
  expect opening.contains("=== Turn 1 ===") and not opening.contains("rejoin")
  catch_up(names)
  rejoins
}

pub fn rest_for(turns: Int, names: [Text]) {
  for _ in 0..turns {
    for name in names { _ = send(name, "rest\n") }
  }
}

// ann and bob drive her ahead until she's holed, and the others who are there have to be listed as
// `resting`. Returns all that bob is told meanwhile.
pub fn wreck(resting: [Text] = []) -> Text {
  var told = ""
  while not told.contains("=== The end ===") {
    _ = send("ann", "push k 3\n")
    told += send("bob", "push l 3\n")
    rest_for(1, resting)
    told += receive("bob")
  }

  told
}

// The chart under that title, such as "Turn 2", from its top through the damage.
pub fn chart_in(text: Str, title: Str) -> Text {
  below = text.cut_text("=== {title} ===\n").1 else panic("there's no {title}")
  top = below.find_bytes("####") else panic("there's no chart")
  below[top..].cut_text("of tide left").0
}

// From the final chart through the account.
pub fn ending_in(text: Str) -> Text {
  (_, ending) = text.cut_text("\n=== The end ===\n")
  "\n=== The end ===\n{(ending else panic("the game hasn't ended")).cut_text("Type start").0}"
}
