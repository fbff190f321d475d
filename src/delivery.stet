// Fills and empties the clients' outboxes, and wakes the connections' tasks that wait for that.
part of state

const max_traffic = 20  // A client that types nothing is told of this many comings and goings.
const output_added = tasks.Notify.new()
const input_released = tasks.Notify.new()

// Wakes the task that writes to a client when there's something in its outbox.
pub fn output_signal(client: ClientId) -> tasks.Notify { output_added.derive(client) }

// Wakes the task that reads from a client when there's room for an answer, or it's time to stop.
pub fn input_signal(client: ClientId) -> tasks.Notify { input_released.derive(client) }

// Queues one or more lines for a client. `text` has no final newline.
pub fn State.tell(edit self, edit tx: Tx, client: ClientId, text: Str) {
  @clients.at_to_edit(client).outbox.add_news(text)
  tx.wake_all(output_signal(client))
  if @is_closing(client) { tx.wake_all(input_signal(client)) }
}

fn State.deliver(edit self, edit tx: Tx, letter: Letter) {
  match letter.kind {
    :news => @tell(edit tx, letter.client, letter.text)
    :traffic => @tell_of_traffic(edit tx, letter.client, letter.text)
    :talk => {
      @clients.at_to_edit(letter.client).outbox.add_talk(letter.text)
      tx.wake_all(output_signal(letter.client))
    }
  }
}

// Traffic is rationed, or anyone could fill a player's screen and outbox by coming and going.
fn State.tell_of_traffic(edit self, edit tx: Tx, client: ClientId, text: Str) {
  @clients.at_to_edit(client).traffic += 1
  traffic = @clients.at(client).traffic
  if traffic <= max_traffic {
    @tell(edit tx, client, text)
  } else if traffic == max_traffic + 1 {
    @tell(edit tx, client, "Stations keep coming and going. Press Enter to catch up.")
  }
}

fn State.hang_up(edit self, edit tx: Tx, client: ClientId, last_words: Str) {
  @tell(edit tx, client, last_words)
  @clients.at_to_edit(client).outbox.close()
  tx.wake_all(input_signal(client))
}

pub fn State.is_closing(self, client: ClientId) -> Bool { @clients.at(client).outbox.is_last }

// A client's next line has to wait until this is true.
pub fn State.has_room_for_answer(self, client: ClientId) -> Bool {
  @clients.at(client).outbox.has_room_for_answer()
}

pub fn State.has_output(self, client: ClientId) -> Bool { @clients.at(client).outbox.text != "" }

pub fn State.take_outbox(edit self, edit tx: Tx, client: ClientId) -> Outbox {
  if not @has_room_for_answer(client) { tx.wake_all(input_signal(client)) }
  @clients.at_to_edit(client).outbox.take_all()
}
