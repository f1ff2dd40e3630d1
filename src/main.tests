// These tests run the real main on a simulated network and clock.
import tasks
import server/scenarios { checkpoint, close, send_sigterm, wait, write_bytes }
import ./help

fn with_server(scenario: fn()) {
  scenarios.run(main, settings: ["--listen", "127.0.0.1:8090"], scenario)
}

// Sends text on the named connection, which stays open, and returns what arrives within a second.
fn send(connection: Str, text: Str) -> Text {
  write_bytes(connection, text, 1s).bytes().utf8_lossy()
}

fn receive(connection: Str) -> Text { send(connection, "") }

// Has each captain join on a connection of the same name, and reads all that they're told.
fn gather(ship: Str, names: [Str]) {
  for name in names { _ = send(name, "join {ship} {name}\n") }
  for name in names { _ = receive(name) }
}

test "friends gather on a ship and talk, and another ship hears nothing" with scenarios {
  with_server(() => {
    gather("other", ["zed"])
    expect receive("ann") == help.greeting
    expect send("ann", "say hello\n") == "No: join a ship first: join SHIP NAME\n"
    gather("hesper", ["ann", "bob"])
    expect send("ann", "join other ann\n") == "No: you've already joined a ship.\n"
    expect send("ann", "say Hello\r\n") == "[radio] ann: Hello\n"
    expect receive("bob") == "[radio] ann: Hello\n"
    expect receive("zed") == ""
  })
}

test "a name is held until its captain leaves" with scenarios {
  with_server(() => {
    gather("hesper", ["ann", "bob"])
    expect send("new", "join hesper BOB\n").ends_with("already has a captain of that name.\n")
    close("bob")
    expect receive("ann") == "bob has left.\n"
    expect send("new", "join hesper bob\n").starts_with("bob joins the hesper. Captains: ann, bob.")
  })
}

test "of seven who join at once, five get a tug" with scenarios {
  with_server(() => {
    replies = simulate(only: [], () => tasks.map_index(7, i => send("{i}", "join hesper c{i}\n")))
    expect replies.count(reply => reply.contains("joins the hesper")) == 5
    expect replies.count(reply => reply.ends_with("already has five captains.\n")) == 2
  })
}

test "a typo, an overlong line or a long silence doesn't end a connection" with scenarios {
  with_server(() => {
    gather("hesper", ["ann"])
    expect send("ann", "hlep\n") == "No: that isn't a command. Type help for the list.\n"
    expect send("ann", "say {"a".repeat(5000)}\n") == "No: a line can be at most 1000 bytes long.\n"
    wait(2h)
    expect send("ann", "\nhelp\n") == help.commands

    reply = write_bytes("ann", "quit\nhelp\n", 1s)
    expect reply.bytes() == "Fair winds.\n"
    expect reply.is_closed()
  })
}

test "a captain who stops reading is dropped, and doesn't hold up the others" with scenarios {
  with_server(() => {
    gather("hesper", ["ann", "bob"])
    speech = "a".repeat(900)
    for _ in 0..10 {
      expect send("ann", "say {speech}\n".repeat(20)).count(speech) == 20
    }

    wait(2m)
    expect receive("ann") == "bob has left.\n"
  })
}

test "a shutdown tells the captains, and doesn't wait for them" with scenarios {
  with_server(() => {
    gather("hesper", ["ann"])
    since = checkpoint()
    send_sigterm()
    expect since.exit_codes() == [0]
    expect receive("ann") == "The server is shutting down.\n"
  })
}
