// Handles one connection: it runs each line that comes in, and sends what's put in its outbox.
import net
import shared_state
import sockets { OptionValue, SocketOption }
import tasks
import server/listener
import ./command
import ./crew { ClientId }
import ./state { Shared, output_added }

const max_line_size = 1000

pub const options: listener.Options = listener.Options {
  idle_timeout: 10m,  // This is lifted once a client has joined a ship.
  read_timeout: 10m,
  shutdown_timeout: 4s,
  files_per_connection: 0,
  memory_per_connection: 128 << 10,
  limits: tasks.Limits { cpu: :per_slice(10s), memory: 4 << 20 },
}

// A link is dead once the client's system hasn't acknowledged anything for 25 seconds. It answers
// keepalive probes by itself, so players neither see them nor have to type.
//
// Sending to a dead link restarts that wait once, so twice it has to be under a minute. TCP doubles
// its pause before each retry, so it also has to be over twice the 10-second outage that we allow.
const dead_link_options: List<(SocketOption, OptionValue)> = [
  (:keepalive_idle, :time(5s)),
  (:keepalive_interval, :time(2s)),
  (:keepalive_probes, :number(10)),
  (:user_timeout, :time(25s)),  // There are no probes while anything that was sent is outstanding.
]

fn watch_for_dead_link(socket: net.Conn) {
  for (option, value) in dead_link_options {
    if Sockets.set_option(socket, option, value) is :failed(reason) {
      Log.line("can't set {option} ({reason}), so a dead link may go unnoticed for minutes")
    }
  }
}

// However the connection ends, even in a panic, its Session is dropped, and that runs the cleanup.
unique type Session { id: ClientId } cleanup disconnect(id)

fn disconnect(id: ClientId) {
  shared_state.change(Shared, (state, tx) => state.disconnect(edit tx, id))
}

pub fn handle_connection(edit connection: listener.Connection) {
  watch_for_dead_link(connection.socket)
  session = Session { id: shared_state.change(Shared, (state, _) => state.connect()) }
  var is_overlong = false  // The start of the line that's arriving has been dropped.
  loop {
    outbox = shared_state.change(Shared, (state, _) => state.take_outbox(session.id))
    connection.send(outbox.text)
    if outbox.is_last { return }

    // A captain may wait long for the others, or think for as long as they like.
    if shared_state.read(Shared, state => state.is_aboard(session.id)) {
      connection.idle_timeout = forever
    }

    connection.mark_idle()
    arrived = next_line(edit connection, session.id) catch :too_long {
      drop_line_so_far(edit connection)
      is_overlong = true
      continue
    }

    line = arrived else continue
    if is_overlong {
      tell(session.id, "No: a line can be at most {max_line_size} bytes long.\n")
      is_overlong = false
    } else {
      run_line(session.id, line)
    }
  }
}

// Returns none if there's output to send first.
fn next_line(edit connection: listener.Connection, id: ClientId) -> List<u8>? {
  connection.read_line_or(
    max_line_size,
    output_added.derive(id),
    () => shared_state.read(Shared, state => state.has_output(id)),
  )
}

// This mustn't wait for the line's end, as nothing could be sent meanwhile. It leaves one byte, so
// that the line still counts as unfinished, and `read_timeout` applies.
fn drop_line_so_far(edit connection: listener.Connection) {
  connection.skip(connection.buffered().find_or_end('\n') - 1)
}

fn run_line(id: ClientId, line: [u8]) {
  {
    parsed = command.parse(line) else return
    shared_state.change(Shared, (state, tx) => state.run(edit tx, id, parsed))
  } catch refusal {
    tell(id, refusal.line())
  }
}

fn tell(id: ClientId, text: Str) {
  shared_state.change(Shared, (state, tx) => state.tell(edit tx, id, text))
}

// The listener calls this whenever a connection ends, unless handle_connection returned normally.
pub fn send_goodbye(socket: net.Conn, reason: listener.EndReason) {
  match reason {
    :full => _ = Net.write(socket, "The server is full. Try again later.\n")
    :draining => _ = Net.write(socket, "The server is shutting down.\n")
    :idle => _ = Net.write(socket, "You've been quiet for too long. Goodbye.\n")
    :too_long | :stopped(_) | :closed | :aborted => {}
  }
}
