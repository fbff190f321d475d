// The state that all connections share. A change runs on a draft, so if it's refused or panics, the
// state stays as it was and the other connections carry on.
import shared_state { SharedState, Table, Tx, Visitor }
import tasks
import ./command { Command }

const max_outbox_size = 128 << 10  // A client that falls further behind than this is disconnected.
const output_added = tasks.Notify.new()

const welcome = """
  DON'T TOUCH THAT DIAL
  Run a radio station from a ship, and steal your rivals' listeners. Type `help` to begin.
  """

pub type ClientId = Int

// What a client has yet to be sent. If `is_last` is set, its connection ends after that.
pub data Outbox { text: Text = "", is_last: Bool = false }

type Client { outbox: Outbox = Outbox {} }

pub shared port Shared = SharedState<State>

pub type State { clients: Table<ClientId, Client> = Table(), last_client: ClientId = 0 }

fn State.visit_tables(edit self, edit visitor: Visitor) { @clients.visit(edit visitor) }

pub fn new() -> SharedState<State> { shared_state.new(State {}, State.visit_tables) }

// Wakes a client's task when there's something in its outbox.
pub fn output_signal(client: ClientId) -> tasks.Notify { output_added.derive(client) }

pub fn State.connect(edit self, edit tx: Tx) -> ClientId {
  @last_client += 1
  @clients.put(@last_client, Client {})
  @tell(edit tx, @last_client, welcome)
  @last_client
}

pub fn State.disconnect(edit self, client: ClientId) { @clients.remove(client) }

pub fn State.run(edit self, edit tx: Tx, client: ClientId, order: Command) {
  match order {
    :help => @tell(edit tx, client, command.help)
    :quit => @hang_up(edit tx, client, "Over and out.")
  }
}

// Queues one or more lines for a client. `text` has no final newline.
pub fn State.tell(edit self, edit tx: Tx, client: ClientId, text: Str) {
  edit outbox = @clients.at_to_edit(client).outbox
  if outbox.is_last { return }
  outbox.is_last = outbox.text.size + text.size > max_outbox_size
  outbox.text.add(if outbox.is_last { "You fell too far behind." } else { text })
  outbox.text.push('\n')
  tx.wake_all(output_signal(client))
}

fn State.hang_up(edit self, edit tx: Tx, client: ClientId, last_words: Str) {
  @tell(edit tx, client, last_words)
  @clients.at_to_edit(client).outbox.is_last = true
}

pub fn State.has_output(self, client: ClientId) -> Bool { @clients.at(client).outbox.text != "" }

pub fn State.take_outbox(edit self, client: ClientId) -> Outbox {
  replace(edit @clients.at_to_edit(client).outbox, Outbox {})
}
