// A game and the people at it. This file has the data, and the claims that cover every change to
// it. Each subject has a part, with its code and the terms of its claims.
part admission, letters, orders, prompts, remarks, secrecy, timekeeping

import clock { random_id }
import codec
import sha256
import ./cards { max_stations }
import ./command { Order, Refusal, Remark, StationName }
import ./draft
import ./game { Foul, Game, min_stations }
import ./pace { Pace }
import ./rehearsal { Guesses }
import ./schedule { Entry, Fault }
import ./screens

const kept_deserted = 30m

pub type ClientId = Int

data Seat {
  name: Text,
  key: Text? = none,  // What its player rejoins with. Without one, the computer runs the station.
  client: ClientId? = none,  // Its player's connection, while they have one.
  is_away: Bool = false,  // Its player ran out of time, and isn't waited for until they're back.
  pace: Pace = Pace {},
}

pub type Room {
  number: Int,
  code: Text?,                          // What it takes to join, if the game is private.
  seats: List<Seat> = [],               // In their order on the dial.
  game: Game? = none,                   // None while the stations gather.
  deadline: MonotonicTime? = none,      // The clock runs only while a player is kept waiting.
  last_parting: MonotonicTime? = none,  // When a player last disconnected or left.
  letters: List<Letter> = [],

  // When the stations that have left made their latest remarks. A newcomer starts with these, or
  // anyone could talk without limit by coming and going.
  remarks_left_behind: List<MonotonicTime> = [],

  // What each station has guessed this hour. These are secret, and are kept out of the game so that
  // they can't affect it.
  guesses: List<Guesses> = rehearsal.no_guesses(),
}
  claim every pub method {
    if (old self).is_on_time() { @is_on_time() and keeps_deadline(old self, self) }
  }

  // Once the game has started, a player stays one, until they themselves leave.
  claim every pub method except [leave] {
    every station, seat in old @seats {
      if old @game is not none { @seats.get(station)?.key == seat.key }
    }
  }

  // Only these two can start the clock, and they claim how long it then has to run.
  claim every pub method except [obey, leave] {
    if old @deadline is none { @deadline is none }
  }

  // Only the clock hands a player's turn to the mate. The other two claim it of everyone else.
  claim every pub method except [check_clock, obey, leave] {
    every station in 0..(old @seats).size { keeps_waiting_for(old self, self, station) }
  }

  // Losing contact and rejoining leave a station's count of remarks alone.
  claim every pub method except [obey, leave] {
    every station, seat in old @seats {
      if old @game is not none { @seats.get(station)?.pace == seat.pace }
    }
  }

  // A code lasts as long as its game.
  claim every pub method { @code == old @code }

  // Nothing is sent to an outsider. Letters are taken after every change, so each starts with none.
  claim every pub method {
    if (old @letters).is_empty() { @writes_only_aboard() }
  }

  // There's no other way aboard.
  claim every pub method except [join, rejoin] { lets_in_only(old self, self, none) }

pub fn Room.new(number: Int, code: Text?) -> Room {
  claim result.is_on_time() and result.code == code and result.seats.is_empty()

  Room { number, code }
}

pub fn Room.is_over(self) -> Bool { @game?.stage() == :over }

// Whether every player has left for good.
pub fn Room.is_abandoned(self) -> Bool { @players().is_empty() }

// Whether no player is connected.
pub fn Room.is_deserted(self) -> Bool { @seats.all(seat => seat.client is none) }

pub fn Room.has_expired(self, now: MonotonicTime) -> Bool {
  @is_deserted() and @last_parting is some(parting) and parting + kept_deserted <= now
}

// How many steps of play its players would lose if the room closed now.
pub fn Room.steps_at_stake(self) -> Int {
  play = @game else return 0
  if @is_over() {
    0
  } else {
    play.takings.size * (draft.rounds + 1) + play.draft.rounds_done
  }
}

fn Room.check_not_started(self) {
  if @game is not none { fail Refusal { message: "That game has already started." } }
}

fn Room.started(self) -> edit Game fails Refusal {
  @game else fail Refusal { message: "The game hasn't started. Try `start`." }
}

fn Room.everyone(self) -> List<Int> { List.filled_by(@seats.size, station => station) }

// The stations that people run.
fn Room.players(self) -> List<Int> {
  claim every station in result { @is_player(station) }
  claim every station in 0..@seats.size {
    if @is_player(station) { result.has(station) }
  }

  @everyone().filter(station => @seats[station].key is not none)
}

fn Room.names(self) -> List<Text> { @seats.map(seat => seat.name) }

fn Room.station_of(self, client: ClientId) -> Int {
  @seats.find_where(seat => seat.client == client) else panic("a client's room has a seat for it")
}
