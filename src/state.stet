// The state that all connections share. A change runs on a draft, so if it's refused or panics, the
// state stays as it was and the other connections carry on.
import shared_state { SharedState, Table, Tx, Visitor }
import tasks
import ./command { Command, Refusal, StationName }
import ./room { ClientId, Letter, Room }

pub const max_clients = 2000
const max_outbox_size = 128 << 10  // A client that falls further behind than this is disconnected.
const max_traffic = 20  // A client that types nothing is told of this many comings and goings.
const max_listed = 20
const output_added = tasks.Notify.new()
const input_released = tasks.Notify.new()

const welcome = """
  DON'T TOUCH THAT DIAL
  Run a radio station from a ship, and steal your rivals' listeners. Type `help` to begin.
  """

// What a client has yet to be sent. If `is_last` is set, its connection ends after that.
pub data Outbox {
  text: Text = "",
  is_last: Bool = false,
  talk_size: Size = 0,      // How much of the text is there because rivals talked.
  answered_size: Size = 0,  // How much of the rest was there once the latest line was answered.
  has_missed_talk: Bool = false,
}

type Client {
  outbox: Outbox = Outbox {},
  room: Int? = none,
  traffic: Int = 0,  // How many comings and goings there have been since its last command.
}

pub shared port Shared = SharedState<State>

pub type State {
  clients: Table<ClientId, Client> = Table(),
  rooms: Table<Int, Room> = Table(),
  max_rooms: Int = max_clients,  // So whenever they're all taken, one of them is deserted.
  last_client: ClientId = 0,
  last_room: Int = 0,
}

fn State.visit_tables(edit self, edit visitor: Visitor) {
  @clients.visit(edit visitor)
  @rooms.visit(edit visitor)
}

pub fn new() -> SharedState<State> { shared_state.new(State {}, State.visit_tables) }

// Wakes the task that writes to a client when there's something in its outbox.
pub fn output_signal(client: ClientId) -> tasks.Notify { output_added.derive(client) }

// Wakes the task that reads from a client when there's room for an answer, or it's time to stop.
pub fn input_signal(client: ClientId) -> tasks.Notify { input_released.derive(client) }

pub fn State.connect(edit self, edit tx: Tx) -> ClientId {
  @last_client += 1
  @clients.put(@last_client, Client {})
  @tell(edit tx, @last_client, welcome)
  @last_client
}

pub fn State.disconnect(edit self, edit tx: Tx, client: ClientId) {
  if @clients.at(client).room is some(number) {
    @change_room(edit tx, number, here => here.disconnect(client, Clock.monotonic()))
  }

  @clients.remove(client)
}

pub fn State.run(edit self, edit tx: Tx, client: ClientId, request: Command) {
  if @is_closing(client) { return }
  @clients.at_to_edit(client).traffic = 0
  match request {
    :help => @show(edit tx, client, command.help)
    :rules => @show(edit tx, client, command.rules)
    :quit => {
      if @clients.at(client).room is not none { @leave(edit tx, client) }
      @hang_up(edit tx, client, "Over and out.")
    }
    :games => @show(edit tx, client, @open_games())
    :host(name) => @host(edit tx, client, name)
    :private(name) => @host(edit tx, client, name, room.draw_code())
    :join(number, name) => @join(edit tx, client, number, name)
    :join_private(number, name, code) => {
      if @rooms.get(number)?.is_private() == false { fail Refusal { message: command.join_usage } }
      @join(edit tx, client, number, command.station_name(name), code)
    }
    :rejoin(number, key) => @rejoin(edit tx, client, number, key)
    :leave => @leave(edit tx, client)
    :aboard(order) =>
      @change_room(edit tx, @room_of(client), here => here.obey(client, order, Clock.monotonic()))
  }
}

// Aboard, this goes through the room as an order, so that it takes the controls back from the mate.
fn State.show(edit self, edit tx: Tx, client: ClientId, page: Str) {
  number = @clients.at(client).room else return @tell(edit tx, client, page)
  @change_room(edit tx, number, here => here.obey(client, :show(page), Clock.monotonic()))
}

// Answers a line that was refused, once that line's own changes have been dropped. The line still
// shows that its player is back, so if the mate is standing in for them, it counts as Enter.
pub fn State.refuse(edit self, edit tx: Tx, client: ClientId, refusal: Refusal) {
  @tell(edit tx, client, "! {refusal.message}")
  number = @clients.at(client).room else return
  if not @rooms.at(number).is_mate_standing_in(client) { return }
  @run(edit tx, client, :aboard(:look)) catch _ { panic("a player can always look") }
}

// Runs beside the connections until the server stops. A panic ends only the game that it's in.
pub fn keep_time() {
  while tasks.sleep(1s) is :woke {
    now = Clock.monotonic()
    due = shared_state.read(Shared, all => {
      all.rooms.keys_where((_, here) => here.is_due(now) or here.has_expired(now))
    })

    for number in due {
      tasks.isolated(() => {
        shared_state.change(Shared, (all, tx) => all.check_clock(edit tx, number, now))
      }) catch stop {
        Log.line("game {number} was stopped: {stop}")
        shared_state.change(Shared, (all, tx) => all.scrap(edit tx, number))
      }
    }
  }
}

fn State.check_clock(edit self, edit tx: Tx, number: Int, now: MonotonicTime) {
  found = @rooms.get(number) else return  // It has closed since it was found to be due.
  if found.has_expired(now) { return @rooms.remove(number) }
  @change_room(edit tx, number, here => here.check_clock(now))
}

fn State.scrap(edit self, edit tx: Tx, number: Int) {
  @rooms.remove(number)
  for client in @clients.keys_where((_, each) => each.room == number) {
    @clients.at_to_edit(client).room = none
    @tell(edit tx, client, "Your game was stopped by a fault in the server.")
  }
}

fn State.open_games(self) -> Text {
  numbers = @rooms.keys_where((_, here) => here.is_listed()).sorted()
  if numbers.is_empty() { return "No game is waiting. Open one with `host NAME`." }
  numbers.last_items(max_listed).map(number => @rooms.at(number).listing()).join("\n")
}

fn State.host(edit self, edit tx: Tx, client: ClientId, name: StationName, code: Text? = none) {
  @leave_finished_game(edit tx, client)
  if @rooms.size() >= @max_rooms { @close_least_missed() }
  @last_room += 1
  @rooms.put(@last_room, Room(@last_room, code))
  @join(edit tx, client, @last_room, name, code)
}

// Someone who opens games and drops them fills the server with unplayed ones, so those go first.
fn State.close_least_missed(edit self) {
  deserted = @rooms.keys_where((_, here) => here.is_deserted())
  number = deserted.min_by(each => (@rooms.at(each).steps_at_stake(), each))
    else fail Refusal { message: "The server has no room for another game. Try again later." }
  @rooms.remove(number)
}

fn State.rejoin(edit self, edit tx: Tx, client: ClientId, number: Int, key: Str) {
  if @clients.at(client).room == number { fail Refusal { message: "You're already in that game." } }
  @leave_finished_game(edit tx, client)
  station = @rooms.get(number)?.station_with_key(key)
    else return @hang_up(edit tx, client, "No game has that number and key. Over and out.")

  displaced = @change_room(edit tx, number, here => here.rejoin(client, station, Clock.monotonic()))
  @clients.at_to_edit(client).room = number
  if displaced is some(other) {
    @clients.at_to_edit(other).room = none
    @hang_up(edit tx, other, "Your station has been rejoined from another connection.")
  }
}

fn State.join(
  edit self,
  edit tx: Tx,
  client: ClientId,
  number: Int,
  name: StationName,
  code: Text? = none,
) {
  @leave_finished_game(edit tx, client)
  if not @rooms.has(number) {
    fail Refusal { message: "There's no such game. Try `games`." }
  }

  @change_room(edit tx, number, here => here.join(client, name, code))
  @clients.at_to_edit(client).room = number
}

fn State.leave(edit self, edit tx: Tx, client: ClientId) {
  @change_room(edit tx, @room_of(client), here => here.leave(client, Clock.monotonic()))
  @clients.at_to_edit(client).room = none
  @tell(edit tx, client, "You're back on shore.")
}

fn State.leave_finished_game(edit self, edit tx: Tx, client: ClientId) {
  number = @clients.at(client).room else return
  if not @rooms.at(number).is_over() { fail Refusal { message: "`leave` this game first." } }
  @leave(edit tx, client)
}

fn State.room_of(self, client: ClientId) -> Int {
  @clients.at(client).room else fail Refusal { message: "You're not in a game. Try `help`." }
}

// Every change to a room goes through here, so that its letters are sent and it closes when empty.
fn State.change_room<R: Owned, E>(
  edit self,
  edit tx: Tx,
  number: Int,
  change: fn(edit Room) -> R fails E,
) -> R {
  edit here = @rooms.at_to_edit(number)
  outcome = change(edit here)
  letters = here.take_letters()
  if here.is_abandoned() { @rooms.remove(number) }
  for letter in letters { @deliver(edit tx, letter) }
  outcome
}

fn State.deliver(edit self, edit tx: Tx, letter: Letter) {
  match letter.kind {
    :news => @tell(edit tx, letter.client, letter.text)
    :traffic => @tell_of_traffic(edit tx, letter.client, letter.text)
    :talk => {
      @clients.at_to_edit(letter.client).outbox.add_talk(letter.text)
      tx.wake_all(output_signal(letter.client))
    }
  }
}

// Traffic is rationed, or anyone could fill a player's screen and outbox by coming and going.
fn State.tell_of_traffic(edit self, edit tx: Tx, client: ClientId, text: Str) {
  @clients.at_to_edit(client).traffic += 1
  traffic = @clients.at(client).traffic
  if traffic <= max_traffic {
    @tell(edit tx, client, text)
  } else if traffic == max_traffic + 1 {
    @tell(edit tx, client, "Stations keep coming and going. Press Enter to catch up.")
  }
}

// Queues one or more lines for a client. `text` has no final newline.
pub fn State.tell(edit self, edit tx: Tx, client: ClientId, text: Str) {
  @clients.at_to_edit(client).outbox.add(text)
  tx.wake_all(output_signal(client))
  if @is_closing(client) { tx.wake_all(input_signal(client)) }
}

// Talk doesn't count here, or a rival could fill the outbox and let the game's news overflow it.
// Nor do earlier answers, which `has_room_for_answer` limits.
fn Outbox.add(edit self, text: Str) {
  claim @is_last == (old @is_last or (old self).news_size() + text.size > max_outbox_size)

  if @is_last { return }
  @is_last = @text.size - @talk_size - @answered_size + text.size > max_outbox_size
  @text.add(if @is_last { "You fell too far behind." } else { text })
  @text.push('\n')
}

// A remark that doesn't fit is left out, since nobody may get a rival disconnected by talking.
fn Outbox.add_talk(edit self, text: Str) {
  claim @is_last == old @is_last and @news_size() == (old self).news_size()
  claim @has_room_for_answer() == (old self).has_room_for_answer()
  claim if not @is_last and old @text.size - @answered_size + text.size <= max_outbox_size {
    @text.bytes == old @text.bytes + text.bytes + ['\n']
  }

  fits = @text.size - @answered_size + text.size <= max_outbox_size
  if @is_last or (@has_missed_talk and not fits) { return }
  if not fits { @has_missed_talk = true }
  line = if fits { text } else { "You're too far behind, and have missed some remarks." }
  @text.add(line)
  @text.push('\n')
  @talk_size += line.size + 1
}

spec fn Outbox.news_size(self) -> Int { @text.size - @talk_size - @answered_size }

fn Outbox.has_room_for_answer(self) -> Bool { @text.size - @talk_size <= max_outbox_size }

fn State.hang_up(edit self, edit tx: Tx, client: ClientId, last_words: Str) {
  @tell(edit tx, client, last_words)
  @clients.at_to_edit(client).outbox.is_last = true
  tx.wake_all(input_signal(client))
}

pub fn State.is_closing(self, client: ClientId) -> Bool { @clients.at(client).outbox.is_last }

// A client's next line has to wait until this is true.
pub fn State.has_room_for_answer(self, client: ClientId) -> Bool {
  @clients.at(client).outbox.has_room_for_answer()
}

// Call this after each line, so that its answer takes none of the room for news or talk.
pub fn State.finish_answer(edit self, client: ClientId) {
  edit outbox = @clients.at_to_edit(client).outbox
  outbox.answered_size = outbox.text.size - outbox.talk_size
}

pub fn State.has_output(self, client: ClientId) -> Bool { @clients.at(client).outbox.text != "" }

pub fn State.take_outbox(edit self, client: ClientId) -> Outbox {
  edit outbox = @clients.at_to_edit(client).outbox
  replace(edit outbox, Outbox { is_last: outbox.is_last })
}
