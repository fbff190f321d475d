// Handles one connection. One task runs each line that arrives, and another sends whatever is in
// the outbox, so a line never waits for a socket that rivals' talk has filled.
import net
import shared_state
import tasks
import server/listener
import ./lines { Line }
import ./room { ClientId }
import ./state { Shared }

const max_stall = 30m  // How long a line, or the end of a connection, waits for the client to read.
const max_turn = 25us  // A burst of lines is run for this long before others get a turn.
const quiet_time = 25m
const notice_time = 5m

const quiet_notice =
  "You've been quiet for 25 minutes. Press Enter within 5 minutes to stay connected."

pub const options: listener.Options = listener.Options {
  max_connections: state.max_clients,
  idle_timeout: forever,    // `next_line` times a quiet client, so as to warn it.
  evict_when_full: :never,  // That would cut one off with no warning.
  shutdown_timeout: 4s,
  files_per_connection: 0,
  memory_per_connection: 256 << 10,
  limits: tasks.Limits { cpu: :per_slice(10s), memory: 8 << 20 },
}

// However the connection ends, even in a panic, its Session is dropped, and that runs the cleanup.
unique type Session { client: ClientId } cleanup disconnect(client)

fn disconnect(client: ClientId) {
  shared_state.change(Shared, (all, tx) => all.disconnect(edit tx, client))
}

pub fn handle(edit connection: listener.Connection) {
  client = shared_state.change(Shared, (all, tx) => all.connect(edit tx))
  session = Session { client }
  socket = connection.socket
  (ending, stopped) =
    tasks.race(() => run_lines(edit connection, client), () => send_output(socket, client))

  var sender = stopped else fail listener.EndReason.aborted
  sender.load(client)
  drop(session)  // Rivals are told now, however long the last of the output takes.
  if sender.flush(after_talk: max_stall) is not :sent { fail listener.EndReason.aborted }
  if ending is some(reason) { fail reason }
}

// Returns why the lines stopped, or none if the client has been hung up on.
fn run_lines(edit connection: listener.Connection, client: ClientId) -> listener.EndReason? {
  var turn_began = Clock.monotonic()
  while not is_closing(client) {
    line = (next_line(edit connection, client) catch reason { return reason }) else break
    wait_for_room(client) catch reason { return reason }
    state.run_line(client, line)

    if Clock.monotonic() - turn_began >= max_turn {
      _ = tasks.sleep(0s)
      turn_began = Clock.monotonic()
    }
  }

  none
}

fn is_closing(client: ClientId) -> Bool { shared_state.read(Shared, all => all.is_closing(client)) }

// Keeps the quiet time, which only a whole line starts afresh. Returns none if the client is hung
// up on first.
fn next_line(edit connection: listener.Connection, client: ClientId) -> Line? {
  connection.mark_idle()
  var line = Line()
  var outcome = read_rest(edit connection, edit line, client, quiet_time)
  if outcome is :timed_out {
    shared_state.change(Shared, (all, tx) => all.tell(edit tx, client, quiet_notice))
    outcome = read_rest(edit connection, edit line, client, notice_time)
  }

  match outcome {
    :input => line
    :condition_met => none
    :timed_out => fail listener.EndReason.idle
  }
}

// Adds to `line` until it's whole, the client is hung up on, or the time is up.
fn read_rest(
  edit connection: listener.Connection,
  edit line: Line,
  client: ClientId,
  time: Duration,
) -> listener.InputWaitResult {
  deadline = Clock.monotonic() + time
  loop {
    connection.skip(line.add(connection.buffered()))
    if line.ends_connection() { fail listener.EndReason.too_long }
    if line.is_whole { return :input }
    outcome = wait_for_input(edit connection, client, deadline)
    if outcome is not :input { return outcome }
  }
}

// The listener's own timeouts won't do, since they count from the last byte and can't be resumed.
fn wait_for_input(
  edit connection: listener.Connection,
  client: ClientId,
  deadline: MonotonicTime,
) -> listener.InputWaitResult {
  left = deadline - Clock.monotonic()
  if left <= 0s { return :timed_out }
  outcome =
    connection.wait_for_more_input_or(state.input_signal(client), left, () => is_closing(client))
  if outcome is :timed_out and Net.peek(connection.socket) is :has_input {
    connection.fill_buffer()  // It arrived while the server was held up.
    return :input
  }

  outcome
}

// A client that sends commands faster than it reads their answers is slowed down, and loses none.
fn wait_for_room(client: ClientId) {
  has_room = state.input_signal(client).wait_until(max_stall, () => {
    shared_state.read(Shared, all => all.has_room_for_answer(client))
  })

  if not has_room { fail listener.EndReason.aborted }
}

// Output that has left a client's outbox, and isn't in its socket yet.
type Sender { socket: net.ConnId, unsent: List<u8> = [], has_carried_talk: Bool = false }

// Runs until it's canceled, and returns what's left to send. Returns none if a write fails.
fn send_output(socket: net.ConnId, client: ClientId) -> Sender? {
  var sender = Sender { socket }
  signal = state.output_signal(client)
  while signal.wait_until(forever, () => shared_state.read(Shared, all => all.has_output(client))) {
    sender.load(client)
    match sender.flush(after_talk: forever) {
      :sent => {}
      :canceled => break
      :closed | :timed_out | :malformed => return none
    }
  }

  sender
}

fn Sender.load(edit self, client: ClientId) {
  outbox = shared_state.change(Shared, (all, tx) => all.take_outbox(edit tx, client))
  @unsent.extend(outbox.text)
  if outbox.has_talk() { @has_carried_talk = true }
}

// Gives up on a client that reads nothing for a minute. But once a rival's talk may be what fills
// the socket, the client has `after_talk`.
fn Sender.flush(edit self, after_talk: Duration) -> Net.write {
  patience = if @has_carried_talk { after_talk } else { options.write_timeout }
  (outcome, size) = net.write_counted(@socket, @unsent, patience)
  @unsent = copy @unsent[size..]
  outcome
}

// The listener calls this whenever a connection ends, unless `handle` returned normally.
pub fn send_goodbye(socket: net.Conn, reason: listener.EndReason) {
  match reason {
    :full => _ = Net.write(socket, "The server is full. Try again later.\n")
    :draining => _ = Net.write(socket, "The server is closing down.\n")
    :idle => _ = Net.write(socket, "You've been quiet for too long. Over and out.\n")
    :too_long => _ = Net.write(socket, "That line is too long. Over and out.\n")
    :stopped(_) | :closed | :aborted => {}
  }
}
