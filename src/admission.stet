// Who gets aboard and who goes ashore: joining, with a code if need be, leaving and rejoining.
part of room

const code_size = 8
const computer_names: List<StationName> = ["Neptune", "Kraken", "Mermaid", "Barnacle"]

// Lower-case letters and digits, straight from the system, so no other game says anything of them.
pub fn draw_code() -> Text { random_id(36.pow(code_size)).to_radix(36, width: code_size) }

pub fn Room.is_private(self) -> Bool { @code is not none }

pub fn Room.is_listed(self) -> Bool {
  claim if @code is not none { not result }

  @has_free_station() and not @is_private()
}

fn Room.has_free_station(self) -> Bool { @game is none and @seats.size < max_stations }

pub fn Room.join(edit self, client: ClientId, name: StationName, code: Text?) {
  claim lets_in_only(old self, self, client)

  // Whoever hasn't got the code learns nothing else of the game, and leaves no trace in it.
  claim if old @code is some(own) and code?.lower_ascii() != own {
    fails Refusal { message: "That game is private. Check its code." } and identical(self, old self)
  } else {
    succeeds == ((old self).has_free_station() and not (old self).has_name(name))
  }

  claim if succeeds {
    @seats.last()?.pace == Pace { inherited: old @remarks_left_behind }
  }

  if not @admits(code) {
    fail Refusal { message: "That game is private. Check its code." }
  }

  key = codec.hex(Random.bytes(16))
  @add_seat(Seat { name, key, client, pace: Pace { inherited: @remarks_left_behind } })
  @look(@station_of(client))
}

fn Room.admits(self, code: Text?) -> Bool {
  own = @code else return true
  code is some(given) and sha256.constant_time_eq(own, given.lower_ascii())
}

fn Room.add_computer(edit self) {
  name = computer_names.first_where(each => not @has_name(each))
    else fail Refusal { message: "That game has no room for another station." }
  @add_seat(Seat { name })
}

fn Room.add_seat(edit self, take seat: Seat) {
  @check_not_started()
  if not @has_free_station() {
    fail Refusal { message: "That game has no room for another station." }
  }

  if @has_name(seat.name) {
    fail Refusal { message: "That game already has a {seat.name}." }
  }

  @tell_each(@everyone(), "{seat.name} drops anchor.", :traffic)
  @seats.push(seat)
}

fn Room.has_name(self, name: Str) -> Bool {
  @seats.any(seat => seat.name.equals_no_case_ascii(name))
}

pub fn Room.leave(edit self, client: ClientId, now: MonotonicTime) {
  claim allows_fair_time(old self, self, now)
  claim every station, seat in old @seats {
    if seat.client != client { keeps_waiting_for(old self, self, station) }
  }

  claim every station, seat in old @seats {
    if old @game is not none and seat.client != client { @seats.get(station) == seat }
  }

  station = @station_of(client)
  if @game is none {
    seat = @seats.remove(station)
    @remarks_left_behind = pace.recent(@remarks_left_behind + seat.pace.own, now)
    return @tell_each(@everyone(), "{seat.name} has sailed away.", :traffic)
  }

  @seats[station] = Seat { name: @seats[station].name }
  @last_parting = now
  if @is_over() { return }
  @tell_each(@everyone(), "{@seats[station].name} has sailed away, and the computer takes over.")
  @move_on(now)
}

// Once the game has started, a station is kept for its player, who is on the clock as usual.
pub fn Room.disconnect(edit self, client: ClientId, now: MonotonicTime) {
  if @game is none { return @leave(client, now) }
  station = @station_of(client)
  @seats[station].client = none
  @last_parting = now
  if not @is_over() {
    @tell_each(@everyone(), "{@seats[station].name} has lost contact.", :traffic)
  }
}

pub fn Room.station_with_key(self, key: Str) -> Int? {
  // Only the whole key opens a station, and with it that station's plan.
  claim if result is some(station) {
    @seats[station].key is some(own) and own == key
  } else {
    every seat in @seats { not (seat.key is some(own) and own == key) }
  }

  @seats.find_where(seat => seat.key is some(own) and sha256.constant_time_eq(own, key))
}

// Returns the connection that had the station until now, which may not have noticed that it's dead.
pub fn Room.rejoin(edit self, client: ClientId, station: Int, now: MonotonicTime) -> ClientId? {
  claim lets_in_only(old self, self, client)

  displaced = replace(edit @seats[station].client, client)
  @welcome_back(station)
  @look(station)
  @warn_of_clock(station, now)
  displaced
}

// ---- The terms of the claims, which stay apart from the code that they check ----

spec fn Room.is_aboard(self, client: ClientId) -> Bool {
  any seat in @seats { seat.client == client }
}

spec fn lets_in_only(before: Room, after: Room, newcomer: ClientId?) -> Bool {
  every seat in after.seats {
    if seat.client is some(client) { before.is_aboard(client) or newcomer == client }
  }
}
