// Handles one connection: it runs each line that comes in, and sends what's put in its outbox.
import net
import shared_state
import tasks
import server/listener
import ./command
import ./crew { ClientId }
import ./state { Shared, output_added }

const max_line_size = 1000

pub const options: listener.Options = listener.Options {
  idle_timeout: 10m,  // This is lifted once a client has joined a ship.
  read_timeout: 10m,
  shutdown_timeout: 4s,
  files_per_connection: 0,
  memory_per_connection: 128 << 10,
  limits: tasks.Limits { cpu: :per_slice(10s), memory: 4 << 20 },
}

// However the connection ends, even in a panic, its Session is dropped, and that runs the cleanup.
unique type Session { id: ClientId } cleanup disconnect(id)

fn disconnect(id: ClientId) {
  shared_state.change(Shared, (state, tx) => state.disconnect(edit tx, id))
}

pub fn handle_connection(edit connection: listener.Connection) {
  session = Session { id: shared_state.change(Shared, (state, _) => state.connect()) }
  loop {
    outbox = shared_state.change(Shared, (state, _) => state.take_outbox(session.id))
    connection.send(outbox.text)
    if outbox.is_last { return }

    // A captain may wait long for the others. TCP keepalive drops a dead one.
    if shared_state.read(Shared, state => state.is_aboard(session.id)) {
      connection.idle_timeout = forever
    }

    connection.mark_idle()
    if next_line(edit connection, session.id) is some(line) { run_line(session.id, line) }
  }
}

// Returns none if there's output to send first.
fn next_line(edit connection: listener.Connection, id: ClientId) -> List<u8>? {
  connection.read_line_or(
    max_line_size,
    output_added.derive(id),
    () => shared_state.read(Shared, state => state.has_output(id)),
  ) catch :too_long {
    connection.skip_line()
    tell(id, "No: a line can be at most {max_line_size} bytes long.\n")
    none
  }
}

fn run_line(id: ClientId, line: [u8]) {
  {
    parsed = command.parse(line) else return
    shared_state.change(Shared, (state, tx) => state.run(edit tx, id, parsed))
  } catch refusal {
    tell(id, refusal.line())
  }
}

fn tell(id: ClientId, text: Str) {
  shared_state.change(Shared, (state, tx) => state.tell(edit tx, id, text))
}

// The listener calls this whenever a connection ends, unless handle_connection returned normally.
pub fn send_goodbye(socket: net.Conn, reason: listener.EndReason) {
  match reason {
    :full => _ = Net.write(socket, "The server is full. Try again later.\n")
    :draining => _ = Net.write(socket, "The server is shutting down.\n")
    :idle => _ = Net.write(socket, "You've been quiet for too long. Goodbye.\n")
    :too_long | :stopped(_) | :closed | :aborted => {}
  }
}
