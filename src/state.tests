// World, which plays against the state with no network, and can be copied to compare two futures.
// Each subject's tests use it from a file of their own. Those here are of the server as a whole.
import clock { FakeRandom }
import sim
import ./game { Game }
import ./reading { cards_on, last_after }

// ---- Typing and reading ----

// A server's state, and what its four callers have read.
pub type World {
  all: State,
  clients: List<ClientId> = [],
  pub seen: List<Text> = ["", "", "", ""],
  pub hands: List<List<Text>> = [[], [], [], []],
}

pub fn World.new(take all: State = State {}) -> World {
  var world = World { all }, tx = Tx.for_test()
  for _ in 0..4 { world.clients.push(world.all.connect(edit tx)) }
  world
}

fn line_of(text: Str) -> Line {
  var line = Line()
  _ = line.add("{text}\n")
  expect not line.ends_connection()
  line
}

// Runs a line as the server does. Nobody reads, so the answer stays in the caller's outbox.
pub fn World.type_in(edit self, caller: Caller, line: Str) {
  expect @has_room_for_answer(caller)  // Or else the server would have this line wait.
  with Shared = shared_state.new(replace(edit @all, State {}), State.visit_tables) {
    run_line(@clients[caller], line_of(line))
    @all = shared_state.read(Shared, all => all)
  }
}

// The same, for a line that has been parsed.
pub fn World.run(edit self, caller: Caller, request: Command) {
  with Shared = shared_state.new(replace(edit @all, State {}), State.visit_tables) {
    run_command(@clients[caller], request)
    @all = shared_state.read(Shared, all => all)
  }
}

// Queues news that isn't the answer to a line of the caller's.
pub fn World.tell(edit self, caller: Caller, news: Str) {
  var tx = Tx.for_test()
  @all.tell(edit tx, @clients[caller], news)
}

// Returns what a caller hasn't read yet. One who has been hung up on then connects again.
pub fn World.read(edit self, caller: Caller) -> Text {
  var tx = Tx.for_test()
  outbox = @all.take_outbox(edit tx, @clients[caller])
  @seen[caller].add(outbox.text)
  if outbox.is_last { @drop(caller) }
  outbox.text
}

pub fn World.deliver(edit self) {
  for caller in 0..4 { _ = @read(caller) }
}

// Types a line, and then everyone reads.
pub fn World.send(edit self, caller: Caller, line: Str) {
  @type_in(caller, line)
  @deliver()
}

// Sends a line, and returns just what its sender is then sent.
pub fn World.ask(edit self, caller: Caller, line: Str) -> Text {
  before = @seen[caller].size
  @send(caller, line)
  @seen[caller][before..]
}

// The caller's connection ends, and they open another.
pub fn World.drop(edit self, caller: Caller) {
  var tx = Tx.for_test()
  @all.disconnect(edit tx, @clients[caller])
  @clients[caller] = @all.connect(edit tx)
}

// Returns the world with blank screens, so that they show only what happens next.
pub fn World.cleared(take self) -> World {
  @seen = List.filled(4, "")
  self
}

pub fn World.first_room(self) -> read Room { @all.rooms.at(1) }

// How far the first game has got, or none if it has closed.
pub fn World.step(self) -> Int? { @all.rooms.get(1)?.steps_at_stake() }

pub fn World.is_in_first_game(self, caller: Caller) -> Bool {
  @all.clients.at(@clients[caller]).room == 1
}

pub fn World.is_closing(self, caller: Caller) -> Bool { @all.is_closing(@clients[caller]) }

pub fn World.has_room_for_answer(self, caller: Caller) -> Bool {
  @all.has_room_for_answer(@clients[caller])
}

pub fn World.replace_game(edit self, take play: Game) {
  room.replace_game(edit @all.rooms.at_to_edit(1), play)
}

// Whether the server has the same record of each connection in both worlds.
pub fn World.has_same_clients(self, other: World) -> Bool {
  @clients.all(client => @all.clients.at(client) == other.all.clients.at(client))
}

// ---- Moves for generated tests ----

pub type Caller = Int where 0 <= it <= 3
pub type Choice = Int where 0 <= it <= 9

pub type Move =
  | host
  | join
  | bot
  | start
  | pick(Choice)
  | plan(Choice)
  | ready
  | look
  | leave
  | rejoin

// The line for a move, which is often a valid one.
pub fn line_for(caller: Caller, move: Move, seen: Str, latest_room: Int) -> Text {
  numbers = cards_on(seen)
  match move {
    :host => "host Ship{caller}"
    :join => "join {latest_room} Ship{caller}"
    :bot => "bot"
    :start => "start"
    :pick(choice) => "pick {numbers.get(choice % 4) else "{choice}"}"
    :plan(choice) => "plan -1 {numbers.first_items(choice).join(" ")}"
    :ready => "ready"
    :look => "look"
    :leave => "leave"
    :rejoin => last_after(seen, "type: ") else "rejoin 1 x"
  }
}

pub fn World.make(edit self, caller: Caller, move: Move) {
  @send(caller, line_for(caller, move, @seen[caller], @all.last_room))
}

// Anything that a caller can try, or that can happen to them.
pub type Probe =
  | make(Move)
  | ask(Question)
  | plan_card_of(Caller, Choice)
  | trial(Trial)
  | say
  | mistype
  | reconnect
  | drop
  | pass_time

pub type Trial = rehearse | rehearse_full | guess(Caller, Choice) | swap(Choice, Choice)
pub type Question = games | hands | report | help | rules | quit
pub type Probes = List<(Caller, Probe)> where it.size <= 12
pub type Trials = List<(Player, Trial)> where it.size <= 8
pub type Hour = Int where 1 <= it <= 3
pub type Player = Int where 0 <= it <= 2  // A caller who has a station.
pub type Other = Int where 1 <= it <= 3   // Any caller but the first.

// The fourth station is the computer's, and its hand isn't known here.
fn World.trial_line(self, caller: Caller, trial: Trial) -> Text {
  match trial {
    :rehearse => "rehearse"
    :rehearse_full => "rehearse full"
    :guess(3, choice) => "guess Neptune -{choice + 1}"
    :guess(rival, choice) => {
      "guess Ship{rival} {@hands[rival].last_items(choice).join(" ")}"
    }
    :swap(one, other) => {
      "swap {@hands[caller].get(one) else "{one}"} {@hands[caller].get(other) else "{other}"}"
    }
  }
}

pub fn World.attempt(edit self, caller: Caller, probe: Probe) {
  var tx = Tx.for_test()
  match probe {
    :make(move) => @make(caller, move)
    :ask(question) => @send(caller, question.name)
    :plan_card_of(holder, choice) =>
      @send(caller, "plan {@hands[holder].get(choice) else "{choice}"}")
    :trial(trial) => @send(caller, @trial_line(caller, trial))
    :say => @send(caller, "say Ahoy")
    :mistype => @send(caller, "pcik 3")
    :reconnect => {
      @drop(caller)
      @make(caller, :rejoin)
    }
    :drop => @drop(caller)
    :pass_time => {
      for number in @all.rooms.keys() { @all.check_clock(edit tx, number, Clock.monotonic() + 6m) }
    }
  }

  @deliver()
}

// ---- Worlds to start from ----

// Three players are in a game that hasn't started, and the fourth caller is on shore.
pub fn World.gathered() -> World {
  var world = World()
  for caller, move in [Move.host, :join, :join] { world.make(caller, move) }
  world
}

// Three players and the computer are at their first pick.
pub fn World.started() -> World {
  var world = World.gathered()
  for move in [Move.bot, :start] { world.make(0, move) }
  world
}

// Caller 0 and the computer are at their first pick.
pub fn World.against_computer() -> World {
  var world = World.gathered()
  for caller in [1, 2] { world.make(caller, :leave) }
  for move in [Move.bot, :start] { world.make(0, move) }
  world
}

// Three players and the computer have drafted for this hour.
pub fn World.drafted(hour: Hour) -> World {
  var world = World.started()
  for played in 0..hour {
    moves = if played == 0 { List<Move>() } else { [:plan(5), :ready] }
    for move in moves + List.filled(10, Move.pick(0)) {
      for caller in 0..3 { world.make(caller, move) }
    }
  }

  world.hands = world.seen.map(cards_on)
  world
}

// Caller 1 has run out of time once, and caller 0 is now waiting for caller 2.
pub fn World.with_player_away() -> World {
  var world = World.started()
  for caller in [0, 2] { world.make(caller, :pick(0)) }
  world.attempt(0, :pass_time)
  world.make(0, :pick(0))
  world
}

// ---- The server as a whole ----

const readme: [u8] = embed "../README.md"

test "the README's first hour runs as shown, in any deal" (seed: u64)
    with Random = FakeRandom { seed } {
  text = readme.utf8_lossy()
  example = text.cut_text("Second terminal\n").1 else panic("there's no example")
  var world = World()
  for row in example.cut_text("\n\n").0.lines() {
    for terminal, line in row.split_text("   ").filter(cell => not cell.is_blank()) {
      expect not world.ask(terminal, line).starts_with("! ")
    }
  }

  for screen in world.seen[..2] {
    expect screen.contains("=== On the air: the breakfast show")
      and screen.contains("=== Hour 2 of 3")
    expect screen.ends_with("Type `pick NUMBER`.\n")
  }
}

test "a full server closes the deserted game with the least play in it" {
  var world = World(State { max_rooms: 3 })
  world.send(0, "host Present")
  for last in ["pick 1", "look", "look", "look"] {
    for line in ["host Gone", "bot", "start", last] { world.send(1, line) }
    world.drop(1)
  }

  expect world.all.rooms.keys().sorted() == [1, 2, 5]
}

test "scrapping a game sends its players ashore, and leaves other games alone" {
  var world = World(), tx = Tx.for_test()
  for caller in 0..2 {
    for line in ["host Lulu", "bot", "start"] { world.send(caller, line) }
  }

  world.all.scrap(edit tx, 1)
  expect world.ask(0, "host Again")
    .starts_with("Your game was stopped by a fault in the server.\nGame 3: Again.")
  expect world.ask(1, "look").starts_with("Game 2: Lulu, Neptune.")
}

// Types each line on the state that `keep_time` watches, and returns all that the client is sent.
fn type_live(client: ClientId, typed: Str) -> Text {
  for line in typed.lines() { run_line(client, line_of(line)) }
  sent = shared_state.change(Shared, (all, tx) => all.take_outbox(edit tx, client).text)
  expect not sent.lines().any(line => line.starts_with("! "))
  sent
}

test "a check that fails on the timer stops its own game, and the other clocks run on"
    with Shared = new() {
  // In each game, the first player has picked, and the second is on the clock.
  var games = List<(ClientId, ClientId)>()
  for number in 1..=2 {
    (quick, slow) =
      shared_state.change(Shared, (all, tx) => { (all.connect(edit tx), all.connect(edit tx)) })

    _ = type_live(quick, "host Lulu")
    _ = type_live(slow, "join {number} Rex\nstart")
    _ = type_live(quick, "pick 1")
    expect type_live(slow, "") == "A rival is waiting. You have 5 minutes.\n"
    games.push((quick, slow))
  }

  damaged = each(0, 1)
  shared_state.change(Shared, (all, _) => room.damage(edit all.rooms.at_to_edit(damaged + 1)))
  sim.allow_panics(1)
  tasks.cancel_when(() => {
    _ = tasks.sleep(302s)
    for client in [games[damaged].0, games[damaged].1] {
      expect type_live(client, "") == "Your game was stopped by a fault in the server.\n"
      expect type_live(client, "host Again").contains("You are Again.")
    }

    (quick, slow) = games[1 - damaged]
    screen = type_live(quick, "")
    expect screen.starts_with("Rex is out of time") and screen.contains("Pick 2 of 10")

    _ = type_live(slow, "look")
    expect type_live(quick, "pick {cards_on(screen)[0]}").ends_with("Waiting for Rex.\n")
    _ = tasks.sleep(62s)
    later = type_live(quick, "")
    expect later.starts_with("Rex is out of time") and later.contains("Pick 3 of 10")
  }, keep_time)
}

type Step = make(Caller, Move) | drop(Caller) | pass_time | play_on(Caller, Choice)

fn probes_for(step: Step) -> List<(Caller, Probe)> {
  match step {
    :make(caller, move) => [(caller, :make(move))]
    :drop(caller) => [(caller, :drop)]
    :pass_time => [(0, :pass_time)]

    // A long run of play, so that games reach their later hours and their end.
    :play_on(caller, choice) => {
      turn: List<Probe> = [:make(:pick(choice)), :make(:plan(choice)), :make(:ready), :pass_time]
      List.filled(2 * choice, turn).flat_map(probes => probes.map(probe => (caller, probe)))
    }
  }
}

test "whatever four callers do, nothing panics, and no key reaches a rival" (steps: List<Step>) {
  var world = World.gathered()
  for (caller, probe) in ([Step.make(0, :start)] + steps).flat_map(probes_for) {
    world.attempt(caller, probe)
    for client in world.clients {
      if world.all.clients.at(client).room is some(number) { expect world.all.rooms.has(number) }
    }
  }

  keys = world.seen.flat_map(text => text.lines().filter(line => line.contains("type: rejoin")))
  expect Set.of(keys.map(line => "{line}")).size == keys.size
}
