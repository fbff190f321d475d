// The state that all connections share. A change runs on a draft, so if it's refused or panics, the
// state stays as it was and the other connections carry on.
part delivery

import clock
import shared_state { SharedState, Table, Tx, Visitor }
import tasks
import ./command { Command, Refusal, StationName }
import ./lines { Line }
import ./outbox { Outbox }
import ./room { ClientId, Letter, Room }

pub const max_clients = 2000
const max_listed = 20

const welcome = """
  DON'T TOUCH THAT DIAL
  Run a radio station from a ship, and steal your rivals' listeners. Type `help` to begin.
  """

type Client {
  outbox: Outbox = Outbox(),
  room: Int? = none,
  traffic: Int = 0,  // How many comings and goings there have been since its last command.
}

pub shared port Shared = SharedState<State>

pub type State {
  clients: Table<ClientId, Client> = Table(),
  rooms: Table<Int, Room> = Table(),
  max_rooms: Int = max_clients,  // So whenever they're all taken, one of them is deserted.
  last_client: ClientId = 0,
  last_room: Int = 0,
}

fn State.visit_tables(edit self, edit visitor: Visitor) {
  @clients.visit(edit visitor)
  @rooms.visit(edit visitor)
}

pub fn new() -> SharedState<State> { shared_state.new(State {}, State.visit_tables) }

pub fn State.connect(edit self, edit tx: Tx) -> ClientId {
  @last_client += 1
  @clients.put(@last_client, Client {})
  @tell(edit tx, @last_client, welcome)
  @last_client
}

pub fn State.disconnect(edit self, edit tx: Tx, client: ClientId) {
  if @clients.at(client).room is some(number) {
    @change_room(edit tx, number, here => here.disconnect(client, Clock.monotonic()))
  }

  @clients.remove(client)
}

// Runs one of a client's lines, and queues its answer.
pub fn run_line(client: ClientId, line: Line) {
  request = line.parse() catch refusal { return refuse(client, refusal) }
  run_command(client, request)
}

fn run_command(client: ClientId, request: Command) {
  answer(client, (all, tx) => all.run(edit tx, client, request)) catch refusal {
    refuse(client, refusal)
  }
}

fn refuse(client: ClientId, refusal: Refusal) {
  answer(client, (all, tx) => all.refuse(edit tx, client, refusal))
}

// Every line is answered through here. If `change` fails, all that it did is dropped.
fn answer<E>(
  client: ClientId,
  change: pure fn(edit State, edit Tx) fails E allowing clock.Rerunnable,
) {
  shared_state.change(Shared, (all, tx) => {
    change(edit all, edit tx)
    all.clients.at_to_edit(client).outbox.finish_answer()
  })
}

fn State.run(edit self, edit tx: Tx, client: ClientId, request: Command) {
  if @is_closing(client) { return }
  @clients.at_to_edit(client).traffic = 0
  match request {
    :help => @show(edit tx, client, command.help)
    :rules => @show(edit tx, client, command.rules)
    :quit => {
      if @clients.at(client).room is not none { @leave(edit tx, client) }
      @hang_up(edit tx, client, "Over and out.")
    }
    :games => @show(edit tx, client, @open_games())
    :host(name) => @host(edit tx, client, name)
    :private(name) => @host(edit tx, client, name, room.draw_code())
    :join(number, name, code) => @join(edit tx, client, number, name, code)
    :rejoin(number, key) => @rejoin(edit tx, client, number, key)
    :leave => @leave(edit tx, client)
    :aboard(order) =>
      @change_room(edit tx, @room_of(client), here => here.obey(client, order, Clock.monotonic()))
  }
}

// Aboard, this goes through the room as an order, so that it takes the controls back from the mate.
fn State.show(edit self, edit tx: Tx, client: ClientId, page: Str) {
  number = @clients.at(client).room else return @tell(edit tx, client, page)
  @change_room(edit tx, number, here => here.obey(client, :show(page), Clock.monotonic()))
}

// Answers a line that was refused, once that line's own changes have been dropped. The line still
// shows that its player is back, so if the mate is standing in for them, it counts as Enter.
fn State.refuse(edit self, edit tx: Tx, client: ClientId, refusal: Refusal) {
  @tell(edit tx, client, "! {refusal.message}")
  number = @clients.at(client).room else return
  if not @rooms.at(number).is_mate_standing_in(client) { return }
  @run(edit tx, client, :aboard(:look)) catch _ { panic("a player can always look") }
}

// Runs beside the connections until the server stops. A panic ends only the game that it's in.
pub fn keep_time() {
  while tasks.sleep(1s) is :woke {
    now = Clock.monotonic()
    due = shared_state.read(Shared, all => {
      all.rooms.keys_where((_, here) => here.is_due(now) or here.has_expired(now))
    })

    for number in due {
      tasks.isolated(() => {
        shared_state.change(Shared, (all, tx) => all.check_clock(edit tx, number, now))
      }) catch stop {
        Log.line("game {number} was stopped: {stop}")
        shared_state.change(Shared, (all, tx) => all.scrap(edit tx, number))
      }
    }
  }
}

fn State.check_clock(edit self, edit tx: Tx, number: Int, now: MonotonicTime) {
  found = @rooms.get(number) else return  // It has closed since it was found to be due.
  if found.has_expired(now) { return @rooms.remove(number) }
  @change_room(edit tx, number, here => here.check_clock(now))
}

fn State.scrap(edit self, edit tx: Tx, number: Int) {
  @rooms.remove(number)
  for client in @clients.keys_where((_, each) => each.room == number) {
    @clients.at_to_edit(client).room = none
    @tell(edit tx, client, "Your game was stopped by a fault in the server.")
  }
}

fn State.open_games(self) -> Text {
  numbers = @rooms.keys_where((_, here) => here.is_listed()).sorted()
  if numbers.is_empty() { return "No game is waiting. Open one with `host NAME`." }
  numbers.last_items(max_listed).map(number => @rooms.at(number).listing()).join("\n")
}

fn State.host(edit self, edit tx: Tx, client: ClientId, name: StationName, code: Text? = none) {
  @leave_finished_game(edit tx, client)
  if @rooms.size() >= @max_rooms { @close_least_missed() }
  @last_room += 1
  @rooms.put(@last_room, Room(@last_room, code))
  @seat(edit tx, client, @last_room, name, code)
}

// Someone who opens games and drops them fills the server with unplayed ones, so those go first.
fn State.close_least_missed(edit self) {
  deserted = @rooms.keys_where((_, here) => here.is_deserted())
  number = deserted.min_by(each => (@rooms.at(each).steps_at_stake(), each))
    else fail Refusal { message: "The server has no room for another game. Try again later." }
  @rooms.remove(number)
}

// An open game takes no code, so `join 1 St. Mary` is told to give a one-word name, and not that
// "St." is a bad one. The parser can't tell that the game is open, so the name is checked here.
fn State.join(edit self, edit tx: Tx, client: ClientId, number: Int, word: Str, code: Text?) {
  if code is not none and @rooms.get(number)?.is_private() == false {
    fail Refusal { message: command.join_usage }
  }

  name = command.station_name(word)
  @leave_finished_game(edit tx, client)
  if not @rooms.has(number) {
    fail Refusal { message: "There's no such game. Try `games`." }
  }

  @seat(edit tx, client, number, name, code)
}

fn State.seat(
  edit self,
  edit tx: Tx,
  client: ClientId,
  number: Int,
  name: StationName,
  code: Text?,
) {
  @change_room(edit tx, number, here => here.join(client, name, code))
  @clients.at_to_edit(client).room = number
}

fn State.rejoin(edit self, edit tx: Tx, client: ClientId, number: Int, key: Str) {
  if @clients.at(client).room == number { fail Refusal { message: "You're already in that game." } }
  @leave_finished_game(edit tx, client)
  station = @rooms.get(number)?.station_with_key(key)
    else return @hang_up(edit tx, client, "No game has that number and key. Over and out.")

  displaced = @change_room(edit tx, number, here => here.rejoin(client, station, Clock.monotonic()))
  @clients.at_to_edit(client).room = number
  if displaced is some(other) {
    @clients.at_to_edit(other).room = none
    @hang_up(edit tx, other, "Your station has been rejoined from another connection.")
  }
}

fn State.leave(edit self, edit tx: Tx, client: ClientId) {
  @change_room(edit tx, @room_of(client), here => here.leave(client, Clock.monotonic()))
  @clients.at_to_edit(client).room = none
  @tell(edit tx, client, "You're back on shore.")
}

fn State.leave_finished_game(edit self, edit tx: Tx, client: ClientId) {
  number = @clients.at(client).room else return
  if not @rooms.at(number).is_over() { fail Refusal { message: "`leave` this game first." } }
  @leave(edit tx, client)
}

fn State.room_of(self, client: ClientId) -> Int {
  @clients.at(client).room else fail Refusal { message: "You're not in a game. Try `help`." }
}

// Every change to a room goes through here, so that its letters are sent and it closes when empty.
fn State.change_room<R: Owned, E>(
  edit self,
  edit tx: Tx,
  number: Int,
  change: fn(edit Room) -> R fails E,
) -> R {
  edit here = @rooms.at_to_edit(number)
  outcome = change(edit here)
  letters = here.take_letters()
  if here.is_abandoned() { @rooms.remove(number) }
  for letter in letters { @deliver(edit tx, letter) }
  outcome
}
