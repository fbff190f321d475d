// A game and the people at it: who has which station, and what each of them is told.
part admission, remarks, secrecy, timekeeping

import clock { random_id }
import codec
import sha256
import ./cards { max_stations }
import ./command { Order, Refusal, Remark, StationName }
import ./draft
import ./game { Foul, Game, min_stations }
import ./pace { Pace }
import ./rehearsal { Guesses }
import ./schedule { Entry, Fault }
import ./screens

const kept_deserted = 30m

pub type ClientId = Int

// Traffic is news of someone coming or going, and talk is a rival's remark. Others can keep
// causing either.
pub type LetterKind = news | traffic | talk

pub data Letter { client: ClientId, text: Text, kind: LetterKind = :news }

data Seat {
  name: Text,
  key: Text? = none,  // What its player rejoins with. Without one, the computer runs the station.
  client: ClientId? = none,  // Its player's connection, while they have one.
  is_away: Bool = false,  // Its player ran out of time, and isn't waited for until they're back.
  pace: Pace = Pace {},
}

pub type Room {
  number: Int,
  code: Text?,                          // What it takes to join, if the game is private.
  seats: List<Seat> = [],               // In their order on the dial.
  game: Game? = none,                   // None while the stations gather.
  deadline: MonotonicTime? = none,      // The clock runs only while a player is kept waiting.
  last_parting: MonotonicTime? = none,  // When a player last disconnected or left.
  letters: List<Letter> = [],

  // When the stations that have left made their latest remarks. A newcomer starts with these, or
  // anyone could talk without limit by coming and going.
  remarks_left_behind: List<MonotonicTime> = [],

  // What each station has guessed this hour. These are secret, and are kept out of the game so that
  // they can't affect it.
  guesses: List<Guesses> = rehearsal.no_guesses(),
}
  claim every pub method {
    if (old self).is_on_time() { @is_on_time() and keeps_deadline(old self, self) }
  }

  // Once the game has started, a player stays one, until they themselves leave.
  claim every pub method except [leave] {
    every station, seat in old @seats {
      if old @game is not none { @seats.get(station)?.key == seat.key }
    }
  }

  // Only these two can start the clock, and they claim how long it then has to run.
  claim every pub method except [obey, leave] {
    if old @deadline is none { @deadline is none }
  }

  // Only the clock hands a player's turn to the mate. The other two claim it of everyone else.
  claim every pub method except [check_clock, obey, leave] {
    every station in 0..(old @seats).size { keeps_waiting_for(old self, self, station) }
  }

  // Losing contact and rejoining leave a station's count of remarks alone.
  claim every pub method except [obey, leave] {
    every station, seat in old @seats {
      if old @game is not none { @seats.get(station)?.pace == seat.pace }
    }
  }

  // A code lasts as long as its game.
  claim every pub method { @code == old @code }

  // Nothing is sent to an outsider. Letters are taken after every change, so each starts with none.
  claim every pub method {
    if (old @letters).is_empty() { @writes_only_aboard() }
  }

  // There's no other way aboard.
  claim every pub method except [join, rejoin] { lets_in_only(old self, self, none) }

pub fn Room.new(number: Int, code: Text?) -> Room {
  claim result.is_on_time() and result.code == code and result.seats.is_empty()

  Room { number, code }
}

// Returns what the room has had to say since this was last called.
pub fn Room.take_letters(edit self) -> List<Letter> { replace(edit @letters, []) }

pub fn Room.is_over(self) -> Bool { @game?.stage() == :over }

// Whether every player has left for good.
pub fn Room.is_abandoned(self) -> Bool { @players().is_empty() }

// Whether no player is connected.
pub fn Room.is_deserted(self) -> Bool { @seats.all(seat => seat.client is none) }

pub fn Room.has_expired(self, now: MonotonicTime) -> Bool {
  @is_deserted() and @last_parting is some(parting) and parting + kept_deserted <= now
}

// How many steps of play its players would lose if the room closed now.
pub fn Room.steps_at_stake(self) -> Int {
  play = @game else return 0
  if @is_over() {
    0
  } else {
    play.takings.size * (draft.rounds + 1) + play.draft.rounds_done
  }
}

pub fn Room.listing(self) -> Text { "Game {@number}: {@names().join(", ")}" }

pub fn Room.obey(edit self, client: ClientId, order: Order, now: MonotonicTime) {
  claim allows_fair_time(old self, self, now)

  // Nobody can decide or plan for another station.
  claim every other, seat in old @seats {
    if seat.client != client { keeps_choices_of(old self, self, other) }
  }

  // Enter always gives a player the controls, and only their own decision can end their turn.
  claim if order is :look { succeeds }
  claim if succeeds { not @is_mate_standing_in(client) }
  claim every each, seat in old @seats {
    if seat.client != client or order is not (:pick(_) | :ready) {
      keeps_waiting_for(old self, self, each)
    }
  }

  // Enter gains no time, and if the clock is running on a player, it ends by saying what's left.
  claim if order is :look { @deadline == old @deadline }
  claim if order is :look and @deadline is some(due) and @is_awaited(@station_of(client)) {
    @letters.last() == Letter { client, text: screens.clock_warning(due - now) }
  }

  // Guessing and rehearsing change nothing in the game, and no trial gains time or ends the step.
  claim if order is :rehearse(_) | :guess(_, _) { identical(@game, old @game) }
  claim if is_trial(order) { @deadline == old @deadline and @step() == (old self).step() }

  // A remark gets through unless it's too fast. It's counted, and otherwise does nothing but take
  // the controls back.
  claim if order is :say(_) {
    succeeds == ((old @seats)[(old self).station_of(client)].pace.count_at(now) < 10)
  }

  claim if order is :say(_) and succeeds { only_talked(old self, self, client, now) }
  claim if order is :say(remark) and succeeds and (old @letters).is_empty() {
    (old self).is_delivery_of(@letters, client, remark)
  }

  station = @station_of(client)
  was_away = @seats[station].is_away
  if was_away { @welcome_back(station) }
  @carry_out(station, order, now) catch e {
    fail match e {
      Refusal(refusal) => refusal
      Foul(foul) => Refusal { message: screens.foul(foul) }
      Fault(fault) => Refusal { message: screens.fault(fault) }
    }
  }

  if was_away or order is :look { @warn_of_clock(station, now) }
}

// Until the step ends, this station's pick and plan stay as they were.
spec fn keeps_choices_of(before: Room, after: Room, station: Int) -> Bool {
  was = before.game else return true
  after.step() > before.step()
    or (after.game is some(play) and game.keeps_choices(was, play, station))
}

fn Room.carry_out(edit self, station: Int, order: Order, now: MonotonicTime) {
  claim if (old self).writes_only_aboard() { @writes_only_aboard() }
  claim allows_fair_time(old self, self, now)
  claim every other in 0..@seats.size {
    if other != station { keeps_choices_of(old self, self, other) }
  }

  claim if order is :rehearse(_) | :guess(_, _) { identical(@game, old @game) }
  claim if is_trial(order) { @deadline == old @deadline and @step() == (old self).step() }

  match order {
    :bot => @add_computer()
    :start => @start()
    :pick(number) => {
      @started().pick(station, number)
      @finish_turn(station, now)
    }
    :plan(entries) => {
      @started().plan(station, entries)
      @show_plan(station)
    }
    :rehearse(is_full) => @rehearse(station, is_full)
    :guess(rival, entries) => @guess(station, rival, entries)
    :swap(one, other) => {
      @started().swap(station, one, other)
      @rehearse(station, is_full: false)
    }
    :ready => {
      @started().ready(station)
      @finish_turn(station, now)
    }
    :look => @look(station)
    :hands => @tell(station, screens.hands(@started(), @names()))
    :report =>
      @tell(station, screens.last_hour(@started(), @names(), station) else "Nothing has aired.")
    :say(remark) => @say(station, remark, now)
    :show(page) => @tell(station, page)
  }
}

fn Room.start(edit self) {
  claim if (old self).writes_only_aboard() { @writes_only_aboard() }

  @check_not_started()
  if @seats.size < min_stations { fail Refusal { message: "You need a rival. Try `bot`." } }
  @game = Game(@seats.size, Random.below(Int.max_value()))
  for station in 0..@seats.size {
    invariant if (old self).writes_only_aboard() { @writes_only_aboard() }

    key = @seats[station].key else continue
    @tell(station, "If you're cut off, connect again and type: rejoin {@number} {key}")
  }

  @announce(screens.briefing(@started(), @names()))
  @prompt_everyone()
}

fn Room.check_not_started(self) {
  if @game is not none { fail Refusal { message: "That game has already started." } }
}

fn Room.started(self) -> edit Game fails Refusal {
  @game else fail Refusal { message: "The game hasn't started. Try `start`." }
}

fn Room.rehearse(edit self, station: Int, is_full: Bool) {
  guesses = rehearsal.orders(@guesses[station], @started().draft.hands)
  tried = @started().rehearse(station, guesses)
  @tell(station, screens.rehearsal(tried, @names(), station, guesses, is_full))
}

fn Room.guess(edit self, station: Int, name: Str, entries: [Entry]) {
  @started().check_turn(station, :planning)
  rival = @rival_named(station, name)
    else fail Refusal { message: "You have no rival of that name." }
  hand = @started().draft.hands[rival]
  _ = schedule.arrange(hand, entries) catch Fault.not_yours(number) {
    fail Refusal { message: "{@seats[rival].name} doesn't hold card {number}." }
  }

  @guesses[station][rival] = entries
  @tell(station, screens.guess(@seats[rival].name, rehearsal.order(entries, hand)))
}

// The stations that people run.
fn Room.players(self) -> List<Int> {
  claim every station in result { @is_player(station) }
  claim every station in 0..@seats.size {
    if @is_player(station) { result.has(station) }
  }

  everyone = List.filled_by(@seats.size, station => station)
  everyone.filter(station => @seats[station].key is not none)
}

fn Room.prompt_everyone(edit self) {
  for station in 0..@seats.size { @tell(station, @prompt(station)) }
}

fn Room.look(edit self, station: Int) { @tell(station, "{@heading(station)}\n{@prompt(station)}") }

fn Room.heading(self, station: Int) -> Text {
  title = "{@listing()}. You are {@seats[station].name}."
  if @game is some(play) and not @is_over() {
    "{title}\n{screens.briefing(play, @names())}"
  } else {
    title
  }
}

// This, the reply to `plan` and a rehearsal are all that show a plan before it airs.
fn Room.prompt(self, station: Int) -> Text {
  play = @game else return "Rivals can `{@invitation()}`, or you can add a `bot`. Then `start`."
  plan = screens.own_plan(play, station)
  if play.has_decided(station) {
    if plan is some(own) { "{own}\n{@waiting_for()}" } else { @waiting_for() }
  } else {
    choices = screens.prompt(play, @names(), station)
    if plan is some(own) { "{choices}\n{own}" } else { choices }
  }
}

// This is all that shows the code.
fn Room.invitation(self) -> Text {
  if @code is some(code) { "join {@number} NAME {code}" } else { "join {@number} NAME" }
}

fn Room.show_plan(edit self, station: Int) {
  if @game is some(play) and screens.own_plan(play, station) is some(text) { @tell(station, text) }
}

fn Room.waiting_for(self) -> Text {
  "Waiting for {@awaited().map(rival => @seats[rival].name).join(", ")}."
}

fn Room.names(self) -> List<Text> { @seats.map(seat => seat.name) }

fn Room.rival_named(self, station: Int, name: Str) -> Int? {
  found = try @seats.find_where(seat => seat.name.equals_no_case_ascii(name))
  if found == station { none } else { found }
}

fn Room.station_of(self, client: ClientId) -> Int {
  @seats.find_where(seat => seat.client == client) else panic("a client's room has a seat for it")
}

fn Room.tell(edit self, station: Int, text: Str) {
  if @seats[station].client is some(client) { @letters.push(Letter { client, text }) }
}

fn Room.announce(edit self, text: Str) {
  claim if (old self).writes_only_aboard() { @writes_only_aboard() }

  @letters.append(letters_to(@seats, List.filled_by(@seats.size, station => station), text))
}

fn Room.announce_traffic(edit self, text: Str) {
  @letters.append(@seats.filter_map(seat => Letter {
    client: try seat.client,
    text,
    kind: :traffic,
  }))
}

fn letters_to(seats: [Seat], stations: [Int], text: Str) -> List<Letter> {
  stations.filter_map(station => Letter { client: try seats[station].client, text })
}
