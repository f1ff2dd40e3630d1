// Connections, lines and joining, as players see them. scenes/ has the scenes of a game.
import tasks
import server/scenarios { checkpoint, close, send_sigterm, wait, write_bytes }
import ./help
import ./scenes/players { catch_up, gather, receive, send, start_game, with_server }

with scenarios

const too_long: Str = "No: a line can be at most 1000 bytes long.\n"

type PieceSize = Int where 1 <= it <= 3000

// bob sends a `help` that's padded with blanks, so any tail of his line could pass for a command.
fn expect_notices_during_line(sizes: [PieceSize], line_end: Str) {
  gather("hesper", ["ann", "bob"])
  for size in sizes {
    expect send("bob", " ".repeat(size)) == ""
    _ = send("ann", "say hello\n")
    expect receive("bob") == "[radio] ann: hello\n"
  }

  answer = if sizes.sum() + "help".size > 1000 { too_long } else { help.commands }
  expect send("bob", "help{line_end}say over\n") == "{answer}[radio] bob: over\n"
}

test "friends gather on a ship and talk, and another ship hears nothing" {
  with_server(() => {
    gather("other", ["zed"])
    expect receive("ann") == help.greeting
    expect send("ann", "say hello\n") == "No: join a ship first: join SHIP NAME\n"
    expect send("ann", "change rest\n") == "No: join a ship first: join SHIP NAME\n"
    expect send("ann", "{each("plot", "show")}\n") == "No: join a ship first: join SHIP NAME\n"
    gather("hesper", ["ann", "bob"])
    expect send("ann", "join other ann\n") == "No: you've already joined a ship.\n"
    expect send("ann", "say Hello\r\n") == "[radio] ann: Hello\n"
    expect receive("bob") == "[radio] ann: Hello\n"
    expect receive("zed") == ""
  })
}

test "a name is held until its captain leaves" {
  with_server(() => {
    gather("hesper", ["ann", "bob"])
    expect send("new", "join hesper BOB\n").ends_with("already has a captain of that name.\n")
    close("bob")
    expect receive("ann") == "bob has left.\n"
    expect send("new", "join hesper bob\n").ends_with("bob joins the hesper. Captains: ann, bob.\n")
  })
}

test "of seven who join at once, five get a tug" {
  with_server(() => {
    replies = simulate(only: [], () => tasks.map_index(7, i => send("{i}", "join hesper c{i}\n")))
    expect replies.count(reply => reply.contains("joins the hesper")) == 5
    expect replies.count(reply => reply.ends_with("already has five captains.\n")) == 2
  })
}

test "a join is refused for its form, then a game, then a name that's taken, then a full crew" {
  with_server(() => {
    gather("hesper", ["ann", "bob", "cy", "di", "ed"])
    catch_up(["new"])
    expect send("new", "join hesper ANN\n") == "No: that ship already has a captain of that name.\n"
    expect send("new", "join hesper flo\n") == "No: that ship already has five captains.\n"

    _ = send("ann", "start\n")
    for name in ["ANN", "flo"] {
      expect send("new", "join hesper {name}\n") == "No: that ship is already under way.\n"
    }

    expect send("new", "join hesper ann!\n") == "No: a name is 1 to 20 letters, digits or dashes.\n"
  })
}

test "a one-word command isn't obeyed with more words after it" {
  with_server(() => {
    start_game()
    for line in ["rest now\n", "chart 2\n", "help me\n", "quit now\n"] {
      expect send("ann", line) == "No: that isn't a command. Type help for the list.\n"
    }

    expect receive("bob") == "" and receive("cy") == ""
    expect send("ann", "chart\n").ends_with("Waiting for ann, bob, cy.\n")
  })
}

test "a typo, an overlong line or a long silence doesn't end a connection" {
  with_server(() => {
    gather("hesper", ["ann"])
    expect send("ann", "hlep\n") == "No: that isn't a command. Type help for the list.\n"
    expect send("ann", "say {"a".repeat(5000)}\n") == "No: a line can be at most 1000 bytes long.\n"
    wait(2h)
    expect send("ann", "\nhelp\n") == help.commands

    reply = write_bytes("ann", "quit\nhelp\n", 1s)
    expect reply.bytes() == "Fair winds.\n"
    expect reply.is_closed()
  })
}

test "an unfinished long line doesn't stop a captain's notices" {
  with_server(() => {
    start_game()
    expect send("bob", "x".repeat(1500)) == ""
    _ = send("ann", "say hello\n")
    expect receive("bob") == "[radio] ann: hello\n"
    expect send("bob", " rest\n") == too_long
    expect send("bob", "chart\n").ends_with("Waiting for ann, bob, cy.\n")
  })
}

test "however a line is split, notices get through and it's answered once" (
  sizes: List<PieceSize>,
) {
  with_server(() => expect_notices_during_line(sizes.first_items(6), "\n"))
}

test "the same goes for a line that's close to the limit" {
  with_server(() => expect_notices_during_line([each(996..=1002)], each("\n", "\r\n")))
}

test "a captain who's silent partway through a line of any length is sent away" {
  with_server(() => {
    gather("hesper", ["ann", "bob"])
    _ = send("bob", "x".repeat(each(500, 1500)))
    wait(9m)
    _ = send("ann", "say hello\n")
    wait(2m)
    expect receive("bob") == "[radio] ann: hello\nYou've been quiet for too long. Goodbye.\n"
  })
}

test "a silent visitor who never joins is sent away" {
  with_server(() => {
    _ = send("visitor", "help\n")
    wait(11m)
    expect receive("visitor") == "You've been quiet for too long. Goodbye.\n"
  })
}

test "a captain who stops reading is dropped, and doesn't hold up the others" {
  with_server(() => {
    gather("hesper", ["ann", "bob"])
    speech = "a".repeat(900)
    for _ in 0..10 {
      expect send("ann", "say {speech}\n".repeat(20)).count(speech) == 20
    }

    wait(2m)
    expect receive("ann") == "bob has left.\n"
  })
}

test "a shutdown tells the captains, and doesn't wait for them" {
  with_server(() => {
    gather("hesper", ["ann"])
    since = checkpoint()
    send_sigterm()
    expect since.exit_codes() == [0]
    expect receive("ann") == "The server is shutting down.\n"
  })
}
