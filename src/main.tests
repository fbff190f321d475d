// Scenes run the real main on a simulated network and clock, so a wait takes no time and a race can
// be repeated. Each subject's tests use these helpers from a file of their own.
import net
import tasks
import server/scenarios { Checkpoint, checkpoint, wait, write_bytes }
import ./reading { cards_on, rows_on, without_rows }

// ---- Typing and reading ----

pub fn with_server(scenario: fn()) {
  scenarios.run(main, settings: ["--listen", "127.0.0.1:8090"], scenario)
}

// Sends a line on the named connection, which stays open, and returns what arrives within a second.
pub fn send(player: Str, line: Str) -> Text {
  write_bytes(player, "{line}\n", 1s).bytes().utf8_lossy()
}

pub fn receive(player: Str) -> Text { write_bytes(player, "", 1s).bytes().utf8_lossy() }

// Waits until this long after the checkpoint.
pub fn wait_until(began: Checkpoint, time: Duration) {
  wait(time - Duration.from_ms(checkpoint().at - began.at))
}

// This many of one line, to send at once.
pub fn burst(count: Int, line: Str) -> Text { "{line}\n".repeat(count - 1) + line }

// The speaker and each of the others get this line, and nothing else.
pub fn expect_heard(speaker: Str, line: Str, others: [Str], heard: Str) {
  expect send(speaker, line) == "{heard}\n"
  for other in others { expect receive(other) == "{heard}\n" }
}

// A connection on which, unlike with `send`, a player can type without reading.
pub type Terminal { pub socket: net.Conn }

pub fn Terminal.open() -> Terminal {
  Terminal { socket: net.connect("127.0.0.1", 8090) catch _ { panic("the server isn't up") } }
}

pub fn Terminal.type_in(self, line: Str) { expect Net.write(@socket, "{line}\n") is :sent }

// Returns all that arrives, until there's a pause.
pub fn Terminal.catch_up(self) -> Text {
  var bytes = List<u8>()
  while tasks.limit_waits(100ms, () => Net.read(@socket, edit bytes, 1 << 20)) is :ok(_) {}
  bytes.utf8_lossy()
}

// ---- Playing ----

pub fn pick_from(player: Str, screen: Str) -> Text { send(player, "pick {cards_on(screen)[0]}") }

// Six of a hand's cards, which always fit in the hour.
pub fn order_from(screen: Str) -> Text {
  hand = cards_on(screen)
  [9, 0, 8, 1, 7, 2].map(at => hand[at]).join(" ")
}

// The first opens game 1 and the rest join it, each on a connection that has their station's name.
pub fn gather(names: [Str]) {
  for at, name in names {
    _ = send(name, if at == 0 { "host {name}" } else { "join 1 {name}" })
  }
}

// Ann is Caroline and Bob is Veronica. Returns what each sees at the start.
pub fn start_duel() -> (Text, Text) {
  _ = send("ann", "host Caroline")
  _ = send("bob", "join 1 Veronica")
  (send("ann", "start"), receive("bob"))
}

// Plays the first draft of a duel, and returns what each sees at its end.
pub fn draft_duel() -> (Text, Text) { draft_from(start_duel()) }

pub fn draft_from(crates: (Text, Text)) -> (Text, Text) {
  var screens = crates
  for _ in 0..10 {
    expect pick_from("ann", screens.0) == "Waiting for Veronica.\n"
    screens.1 = pick_from("bob", screens.1)
    screens.0 = receive("ann")
  }

  screens
}

// Plays all three hours, and returns what each sees at the end. `plan_from` is shown a hand.
pub fn play_duel(crates: (Text, Text), plan_from: fn(Str) -> Text) -> (Text, Text) {
  var screens = crates
  for _ in 0..3 {
    (mine, theirs) = draft_from(screens)
    _ = send("ann", "plan {plan_from(mine)}\nready")
    screens.1 = send("bob", "plan {plan_from(theirs)}\nready")
    screens.0 = receive("ann")
  }

  screens
}

// ---- Whole rounds and games ----

test "a player can play a whole game against the computer, and then host another" with scenarios {
  with_server(() => {
    _ = send("ann", "host Lulu")
    expect send("ann", "pick 1") == "! The game hasn't started. Try `start`.\n"
    expect send("ann", "start") == "! You need a rival. Try `bot`.\n"
    _ = send("ann", "bot")
    var screen = send("ann", "start")
    expect send("bob", "join 1 Rex").ends_with("! That game has already started.\n")
    for hour in 1..=3 {
      expect screen.contains("=== Hour {hour} of 3")
      for _ in 0..10 { screen = pick_from("ann", screen) }
      expect send("ann", "plan -60").contains(":00-:59      silence 60 min")
      screen = send("ann", "ready")
      expect screen.lines().count(line => line.starts_with(":")) == 60
      expect screen.starts_with(send("ann", "report"))
    }

    expect screen.contains("Closedown. Neptune rules the waves")
    expect send("ann", "ready") == "! The game is over.\n"
    expect send("ann", "host Lulu").contains("Game 2: Lulu.")
  })
}

test "players who pick at once each get their card, and the round ends once" with scenarios {
  with_server(() => {
    _ = start_duel()
    players = ["ann", "bob"]
    replies = simulate(only: [], () => tasks.map_index(2, i => {
      send(players[i], "pick {1 + 14 * i}") + receive(players[i])
    }))

    expect replies.all(reply => reply.count("Pick ") == 1 and reply.contains("Pick 2 of 10"))
    hands = send("ann", "hands").lines().map(line => "{line}")
    expect hands.size == 4 and hands[1].starts_with("   1 ") and hands[3].starts_with("  15 ")
  })
}

test "four players who plan at once each air their own plan, under their own name" with scenarios {
  with_server(() => {
    names = ["Tom", "Lulu", "Sal", "Rex"]  // Not in the order of the alphabet.
    gather(names)
    var screen = send("Tom", "start")
    var hands = List<List<Text>>()
    for round in 0..=10 {
      screens =
        names.map(name => if name == "Tom" { screen + receive(name) } else { receive(name) })
      hands = screens.map(cards_on)
      if round == 10 { break }
      for at in reverse 0..4 { screen = pick_from(names[at], screens[at]) }
    }

    // Each airs one card in a minute of its own, before the first swell can come.
    replies = simulate(only: [], () => tasks.map_index(4, at => {
      send(names[at], "plan -{at + 1} {hands[at][0]}\nready") + receive(names[at])
    }))

    report = send("Sal", "report")
    for at, name in names {
      own = send(name, "report")
      expect replies[at].contains(own) and without_rows(own) == without_rows(report)
      expect rows_on(own).size == 3 and rows_on(own)[1].words().get(1) == hands[at][0]
    }

    expect report.contains("\nmin  Tom            Lulu           Sal            Rex\n")
    rows = report.lines().filter(line => line.starts_with(":")).map(line => line.words().list())
    for at in 0..4 {
      expect rows.find_where(row => row[2 + 2 * at] != "...") == at + 1
    }
  })
}
