// Handles one connection: it runs each line that arrives, and sends whatever is in its outbox.
import net
import shared_state
import tasks
import server/listener
import ./command { Refusal }
import ./room { ClientId }
import ./state { Shared }

const max_line_size = 512

pub const options: listener.Options = listener.Options {
  max_connections: state.max_clients,
  idle_timeout: 30m,
  shutdown_timeout: 4s,
  files_per_connection: 0,
  memory_per_connection: 256 << 10,
  limits: tasks.Limits { cpu: :per_slice(10s), memory: 8 << 20 },
}

// However the connection ends, even in a panic, its Session is dropped, and that runs the cleanup.
unique type Session { client: ClientId } cleanup disconnect(client)

fn disconnect(client: ClientId) {
  shared_state.change(Shared, (all, tx) => all.disconnect(edit tx, client))
}

pub fn handle_connection(edit connection: listener.Connection) {
  session = Session { client: shared_state.change(Shared, (all, tx) => all.connect(edit tx)) }
  loop {
    outbox = shared_state.change(Shared, (all, _) => all.take_outbox(session.client))

    // A rival's talk can fill the socket, and then a pause in reading mustn't cost the connection.
    if outbox.talk_size > 0 { connection.write_timeout = options.idle_timeout }
    connection.send(outbox.text)
    if outbox.is_last { return }

    connection.mark_idle()
    line = connection.read_line_or(
      max_line_size,
      state.output_signal(session.client),
      () => shared_state.read(Shared, all => all.has_output(session.client)),
    ) catch :too_long {
      refuse_long_line(edit connection, session.client)
      continue
    }

    if line is some(bytes) { run_line(session.client, bytes.utf8_lossy()) }
  }
}

// A long remark is refused like any other. Anything else that's so long ends the connection.
fn refuse_long_line(edit connection: listener.Connection, client: ClientId) {
  start = connection.buffered().first_items(max_line_size).utf8_lossy()
  if not command.is_remark(start) { fail listener.EndReason.too_long }
  connection.skip_line()
  refusal = Refusal { message: command.remark_limits }
  shared_state.change(Shared, (all, tx) => all.refuse(edit tx, client, refusal))
}

fn run_line(client: ClientId, line: Str) {
  shared_state.change(Shared, (all, tx) => all.run(edit tx, client, command.parse(line))) catch e {
    shared_state.change(Shared, (all, tx) => all.refuse(edit tx, client, e))
  }
}

// The listener calls this whenever a connection ends, unless handle_connection returned normally.
pub fn send_goodbye(socket: net.Conn, reason: listener.EndReason) {
  match reason {
    :full => _ = Net.write(socket, "The server is full. Try again later.\n")
    :draining => _ = Net.write(socket, "The server is closing down.\n")
    :idle => _ = Net.write(socket, "You've been quiet for too long. Over and out.\n")
    :too_long => _ = Net.write(socket, "That line is too long. Over and out.\n")
    :stopped(_) | :closed | :aborted => {}
  }
}
