// A game and the people at it: who has which station, and what each of them is told.
import ./cards { max_stations }
import ./command { Order, Refusal, StationName }

const computer_names: List<StationName> = ["Neptune", "Kraken", "Mermaid", "Barnacle"]

pub type ClientId = Int

pub data Letter { client: ClientId, text: Text }

// A seat with no client is run by the computer.
data Seat { name: Text, client: ClientId? = none }

// The seats are in their order on the dial.
pub type Room { number: Int, seats: List<Seat> = [], letters: List<Letter> = [] }

pub fn Room.new(number: Int) -> Room { Room { number } }

// Returns what the room has had to say since this was last called.
pub fn Room.take_letters(edit self) -> List<Letter> { replace(edit @letters, []) }

pub fn Room.is_open(self) -> Bool { @seats.size < max_stations }

// Whether every player has left for good.
pub fn Room.is_abandoned(self) -> Bool { @seats.all(seat => seat.client is none) }

pub fn Room.listing(self) -> Text { "Game {@number}: {@names().join(", ")}" }

pub fn Room.join(edit self, client: ClientId, name: StationName) {
  @add_seat(Seat { name, client })
  @look(@station_of(client))
}

pub fn Room.leave(edit self, client: ClientId) {
  seat = @seats.remove(@station_of(client))
  @announce("{seat.name} has sailed away.")
}

pub fn Room.obey(edit self, client: ClientId, order: Order) {
  station = @station_of(client)
  match order {
    :bot => @add_computer()
    :look => @look(station)
  }
}

fn Room.add_seat(edit self, take seat: Seat) {
  if not @is_open() {
    fail Refusal { message: "That game has no room for another station." }
  }

  if @has_name(seat.name) {
    fail Refusal { message: "That game already has a {seat.name}." }
  }

  @announce("{seat.name} drops anchor.")
  @seats.push(seat)
}

fn Room.add_computer(edit self) {
  name = computer_names.first_where(each => not @has_name(each))
    else fail Refusal { message: "That game has no room for another station." }
  @add_seat(Seat { name })
}

fn Room.look(edit self, station: Int) {
  @tell(station, "{@listing()}. You are {@seats[station].name}.")
  @tell(station, "Rivals can `join {@number} NAME`, or you can add a `bot`.")
}

fn Room.names(self) -> List<Text> { @seats.map(seat => seat.name) }

fn Room.has_name(self, name: Str) -> Bool {
  @seats.any(seat => seat.name.equals_no_case_ascii(name))
}

fn Room.station_of(self, client: ClientId) -> Int {
  @seats.find_where(seat => seat.client == client) else panic("a client's room has a seat for it")
}

fn Room.tell(edit self, station: Int, text: Str) {
  if @seats[station].client is some(client) { @letters.push(Letter { client, text }) }
}

fn Room.announce(edit self, text: Str) {
  for station in 0..@seats.size { @tell(station, text) }
}
