// Runs the built server on real sockets. PROGRAM is its path, and PORT is a free port.
import exec
import net
import settings
import unix

// Reads until `marker` has arrived, and returns all that came.
fn read_through(client: net.Conn, marker: Str) -> Text {
  var bytes = List<u8>()
  while not bytes.contains(marker) {
    bytes.extend(client.next() else panic("the connection closed before: {marker}"))
  }

  bytes.utf8_lossy()
}

// Returns once the server has closed its end too.
fn hang_up(client: net.Conn) {
  Net.shutdown(client)
  while client.next() is not none {}
}

fn expect_reply(port: net.Port, line: Str, reply: Str) {
  client = net.connect("127.0.0.1", port)
  client.add("{line}quit\n".bytes)
  _ = read_through(client, reply)
}

fn expect_plots(told: Str, count: Int) {
  if told.count("\nTurn 6: push K 3, pull K 3") != count { panic("a plot is missing") }
}

// The captains are c0, c1 and so on. `last_rejoin` is the line that the last can rejoin with.
type Crew { clients: List<net.Conn>, last_rejoin: Text }

fn join_crew(port: net.Port, ship: Str, size: Int) -> Crew {
  var clients = List<net.Conn>(), told = ""
  for captain in 0..size {
    client = net.connect("127.0.0.1", port)
    client.add("join {ship} c{captain}\n".bytes)
    told = read_through(client, "c{captain} joins")
    clients.push(client)
  }

  (_, advice) = told.cut_text("connect again and type: ")
  Crew { clients, last_rejoin: "{(advice else panic("no key was given")).lines()[0]}\n" }
}

fn start_full_crew(port: net.Port, ship: Str) -> List<net.Conn> {
  crew = join_crew(port, ship, 5)
  crew.clients[0].add("start dock\n".bytes)
  for client in crew.clients { _ = read_through(client, "c0 has the radio.") }
  crew.clients
}

fn send_long_lines(port: net.Port) {
  client = net.connect("127.0.0.1", port)
  longest = "a".repeat(996)
  client.add("join hesper ann\nsay {longest}\n".bytes)
  _ = read_through(client, "[radio] ann: {longest}\n")
  client.add("say {"a".repeat(10 << 20)}\n".bytes)
  _ = read_through(client, "No: a line can be at most 1000 bytes long.\n")
  client.add("quit\n".bytes)
  _ = read_through(client, "Fair winds.\n")
}

// Sixty full crews play at once, until the tide runs out. Their pushes cancel, and she drifts.
fn play_longest_games(port: net.Port) {
  var clients = List<net.Conn>()
  for ship in 0..60 {
    crew = join_crew(port, "ship-{ship}", 5)
    crew.clients[4].add("start mole\n".bytes)
    clients.append(take crew.clients)
  }

  orders = ["push k 3\n", "pull k 3\n", "push l 1\n", "pull l 1\n", "rest\n"]
  for turn in 1..=60 {
    for client in clients { _ = read_through(client, "=== Turn {turn} ===") }
    for index, client in clients { client.add(orders[index % 5].bytes) }
  }

  for client in clients { _ = read_through(client, "she's aground after 60 turns.") }
}

// A full crew each ask for 50 plots of the longest plan at once, and then it's shown 50 times.
fn plot_longest_plans(port: net.Port) {
  clients = start_full_crew(port, "plotters")
  turn = "push k 3, pull k 3, push l 1, pull l 1, push a 1"
  plan = "{turn}{" then {turn}".repeat(5)}\n"
  for client in clients { client.add("{"plot {plan}".repeat(50)}chart\n".bytes) }
  for client in clients { expect_plots(read_through(client, "c0 has the radio."), 50) }
  for _ in 0..50 {
    clients[0].add("show {plan}".bytes)
    for client in clients {
      expect_plots(read_through(client, "It's still turn 1.\n"), 1)
    }
  }
}

// Four of a full crew each seal an order, and then ask for 20 bare plots at once.
fn plot_sealed_orders(port: net.Port) {
  clients = start_full_crew(port, "sealers")
  orders = ["push A 1", "pull D 2", "push K 3", "pull L 1"]
  for seat, order in orders {
    clients[seat].add("{order}\n{"plot\n".repeat(20)}chart\n".bytes)
  }

  for seat, order in orders {
    told = read_through(clients[seat], "c0 has the radio.")
    if told.count("\nTurn 1: {order}. ") != 20 { panic("a sealed order wasn't plotted") }
  }
}

// Three captains start a game, and hang up. Returns the line that c2 can rejoin with.
fn desert_ship(port: net.Port, ship: Str) -> Text {
  crew = join_crew(port, ship, 3)
  crew.clients[0].add("start\n".bytes)
  for client in crew.clients { hang_up(client) }
  crew.last_rejoin
}

// Three captains start a game, and all quit.
fn give_up_game(port: net.Port, ship: Str) {
  crew = join_crew(port, ship, 3)
  crew.clients[0].add("start\n".bytes)
  for client in crew.clients {
    client.add("quit\n".bytes)
    hang_up(client)
  }
}

fn desert_too_many_ships(port: net.Port) {
  rejoins = List.filled_by(1001, ship => desert_ship(port, "deserted-{ship}"))

  // A game that all have quit leaves its name free, and takes no kept game's place.
  for _ in 0..2 { give_up_game(port, "given-up") }
  expect_reply(port, rejoins[0], "No: no seat on that ship is being held for that key.\n")
  expect_reply(port, rejoins[1], "c0 has the radio. Waiting for c2.\n")
}

fn main() {
  program = Env.get("PROGRAM") else panic("PROGRAM isn't set")
  port = settings.port("PORT") else panic("PORT isn't set")
  command = exec.any_program(program, ["--listen", "127.0.0.1:{port}"])
  :started(server) = exec.start(command, exec.Start { output: :pipe, error: :inherit })
    else panic("the server didn't start")
  if Exec.stream(server, :output)?.next() is none { panic("the server didn't start") }

  send_long_lines(port)
  desert_too_many_ships(port)
  plot_longest_plans(port)
  plot_sealed_orders(port)
  play_longest_games(port)

  // On Windows, :term is a kill.
  stopped = exec.stop(server, :term, 10s)
  if stopped is not :exited(0) and Process.system() is not :windows {
    panic("the server didn't stop cleanly")
  }
}
