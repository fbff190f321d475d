// These tests run the real main on a simulated network and clock, so a wait takes no time and a
// race can be repeated.
import net
import tasks
import server/scenarios { Checkpoint, checkpoint, send_sigterm, wait, write_bytes }
import ./reading {
  cards_on, code_on, not_plain, quiet_warning, rejoin_line, rows_on, too_quiet, without_rows,
}

pub fn with_server(scenario: fn()) {
  scenarios.run(main, settings: ["--listen", "127.0.0.1:8090"], scenario)
}

// Sends a line on the named connection, which stays open, and returns what arrives within a second.
pub fn send(player: Str, line: Str) -> Text {
  write_bytes(player, "{line}\n", 1s).bytes().utf8_lossy()
}

pub fn receive(player: Str) -> Text { write_bytes(player, "", 1s).bytes().utf8_lossy() }

// Waits until this long after the checkpoint.
pub fn wait_until(began: Checkpoint, time: Duration) {
  wait(time - Duration.from_ms(checkpoint().at - began.at))
}

// This many of one line, to send at once.
pub fn burst(count: Int, line: Str) -> Text { "{line}\n".repeat(count - 1) + line }

// The speaker and each of the others get this line, and nothing else.
pub fn expect_heard(speaker: Str, line: Str, others: [Str], heard: Str) {
  expect send(speaker, line) == "{heard}\n"
  for other in others { expect receive(other) == "{heard}\n" }
}

// A connection on which, unlike with `send`, a player can type without reading.
pub type Terminal { pub socket: net.Conn }

pub fn Terminal.open() -> Terminal {
  Terminal { socket: net.connect("127.0.0.1", 8090) catch _ { panic("the server isn't up") } }
}

pub fn Terminal.type_in(self, line: Str) { expect Net.write(@socket, "{line}\n") is :sent }

// Returns all that arrives, until there's a pause.
pub fn Terminal.catch_up(self) -> Text {
  var bytes = List<u8>()
  while tasks.limit_waits(100ms, () => Net.read(@socket, edit bytes, 1 << 20)) is :ok(_) {}
  bytes.utf8_lossy()
}

pub fn pick_from(player: Str, screen: Str) -> Text { send(player, "pick {cards_on(screen)[0]}") }

// Six of a hand's cards, which always fit in the hour.
pub fn order_from(screen: Str) -> Text {
  hand = cards_on(screen)
  [9, 0, 8, 1, 7, 2].map(at => hand[at]).join(" ")
}

// The first opens game 1 and the rest join it, each on a connection that has their station's name.
pub fn gather(names: [Str]) {
  for at, name in names {
    _ = send(name, if at == 0 { "host {name}" } else { "join 1 {name}" })
  }
}

// Ann is Caroline and Bob is Veronica. Returns what each sees at the start.
pub fn start_duel() -> (Text, Text) {
  _ = send("ann", "host Caroline")
  _ = send("bob", "join 1 Veronica")
  (send("ann", "start"), receive("bob"))
}

// Plays the first draft of a duel, and returns what each sees at its end.
pub fn draft_duel() -> (Text, Text) { draft_from(start_duel()) }

pub fn draft_from(crates: (Text, Text)) -> (Text, Text) {
  var screens = crates
  for _ in 0..10 {
    expect pick_from("ann", screens.0) == "Waiting for Veronica.\n"
    screens.1 = pick_from("bob", screens.1)
    screens.0 = receive("ann")
  }

  screens
}

test "a player is greeted, forgiven a typo, and can hang up" with scenarios {
  with_server(() => {
    expect receive("ann").starts_with("DON'T TOUCH THAT DIAL\n")
    expect send("ann", "hlep") == "! I don't know that command. Try `help`.\n"
    expect send("ann", "help\r").contains("quit")

    reply = write_bytes("ann", "quit\nhelp\n", 1s)
    expect reply.bytes() == "Over and out.\n"
    expect reply.is_closed()
  })
}

test "an endless line closes the connection" with scenarios {
  with_server(() => {
    _ = receive("ann")
    expect send("ann", "x".repeat(600)) == "That line is too long. Over and out.\n"
  })
}

test "a shutdown tells an idle player, and doesn't wait for them" with scenarios {
  with_server(() => {
    _ = receive("ann")
    since = checkpoint()
    send_sigterm()
    expect since.exit_codes() == [0]
    expect checkpoint().at - since.at < 1000
    expect receive("ann") == "The server is closing down.\n"
  })
}

test "a player can play a whole game against the computer, and then host another" with scenarios {
  with_server(() => {
    _ = send("ann", "host Lulu")
    expect send("ann", "pick 1") == "! The game hasn't started. Try `start`.\n"
    expect send("ann", "start") == "! You need a rival. Try `bot`.\n"
    _ = send("ann", "bot")
    var screen = send("ann", "start")
    expect send("bob", "join 1 Rex").ends_with("! That game has already started.\n")
    for hour in 1..=3 {
      expect screen.contains("=== Hour {hour} of 3")
      for _ in 0..10 { screen = pick_from("ann", screen) }
      expect send("ann", "plan -60").contains(":00-:59      silence 60 min")
      screen = send("ann", "ready")
      expect screen.lines().count(line => line.starts_with(":")) == 60
      expect screen.starts_with(send("ann", "report"))
    }

    expect screen.contains("Closedown. Neptune rules the waves")
    expect send("ann", "ready") == "! The game is over.\n"
    expect send("ann", "host Lulu").contains("Game 2: Lulu.")
  })
}

test "players who pick at once each get their card, and the round ends once" with scenarios {
  with_server(() => {
    _ = start_duel()
    players = ["ann", "bob"]
    replies = simulate(only: [], () => tasks.map_index(2, i => {
      send(players[i], "pick {1 + 14 * i}") + receive(players[i])
    }))

    expect replies.all(reply => reply.count("Pick ") == 1 and reply.contains("Pick 2 of 10"))
    hands = send("ann", "hands").lines().map(line => "{line}")
    expect hands.size == 4 and hands[1].starts_with("   1 ") and hands[3].starts_with("  15 ")
  })
}

test "a player who is silent for half an hour is disconnected, and can rejoin" with scenarios {
  with_server(() => {
    line = rejoin_line(send("ann", "host Lulu\nbot\nstart"))
    wait(29m)
    expect receive("ann") == quiet_warning
    wait(2m)
    expect receive("ann") == too_quiet
    expect send("ann-again", line).contains("Pick 1 of 10")
  })
}

test "four players who plan at once each air their own plan, under their own name" with scenarios {
  with_server(() => {
    names = ["Tom", "Lulu", "Sal", "Rex"]  // Not in the order of the alphabet.
    gather(names)
    var screen = send("Tom", "start")
    var hands = List<List<Text>>()
    for round in 0..=10 {
      screens =
        names.map(name => if name == "Tom" { screen + receive(name) } else { receive(name) })
      hands = screens.map(cards_on)
      if round == 10 { break }
      for at in reverse 0..4 { screen = pick_from(names[at], screens[at]) }
    }

    // Each airs one card in a minute of its own, before the first swell can come.
    replies = simulate(only: [], () => tasks.map_index(4, at => {
      send(names[at], "plan -{at + 1} {hands[at][0]}\nready") + receive(names[at])
    }))

    report = send("Sal", "report")
    for at, name in names {
      own = send(name, "report")
      expect replies[at].contains(own) and without_rows(own) == without_rows(report)
      expect rows_on(own).size == 3 and rows_on(own)[1].words().get(1) == hands[at][0]
    }

    expect report.contains("\nmin  Tom            Lulu           Sal            Rex\n")
    rows = report.lines().filter(line => line.starts_with(":")).map(line => line.words().list())
    for at in 0..4 {
      expect rows.find_where(row => row[2 + 2 * at] != "...") == at + 1
    }
  })
}

test "a remark that's longer than a line may be is refused, and none of it is run" with scenarios {
  with_server(() => {
    _ = start_duel()
    text = each("x".repeat(509), "海".repeat(170), "{" ".repeat(20_000)}leave")
    expect send("ann", "Say {text}\nsay Sorry") == "{not_plain}Caroline says: Sorry\n"
    expect receive("bob") == "Caroline says: Sorry\n"
    expect send("ann", "say{"x".repeat(600)}") == "That line is too long. Over and out.\n"
  })
}

// The player is sent nothing until just before this time, and then this.
fn expect_sent_at(player: Str, began: Checkpoint, time: Duration, text: Str) {
  wait_until(began, time - 3s)
  expect receive(player) == ""
  wait_until(began, time + 1s)
  expect receive(player) == text
}

test "a host who waits for a friend is warned, and Enter keeps her game" with scenarios {
  with_server(() => {
    began = checkpoint()
    code = code_on(send("ann", "private Caroline"))
    expect_sent_at("ann", began, 25m, quiet_warning)
    wait_until(began, 29m)
    expect send("ann", "").starts_with("Game 1: Caroline.")
    wait_until(began, 40m)
    expect send("bob", "join 1 Veronica {code}").contains("You are Veronica.")
    expect receive("ann") == "Veronica drops anchor.\n"
    for minute in 41..=59 {
      wait_until(began, 1m * minute - 30s)
      expect_heard("bob", "say Hello?", ["ann"], "Veronica says: Hello?")
      if minute == 54 { expect_sent_at("ann", began, 54m, quiet_warning) }
    }

    expect_sent_at("ann", began, 59m, too_quiet)
    expect receive("bob") == "Caroline has sailed away.\n"
  })
}

test "a caller who types nothing is warned at 25 minutes, and cut off at 30" with scenarios {
  with_server(() => {
    began = checkpoint()
    _ = receive("ann")
    expect_sent_at("ann", began, 25m, quiet_warning)
    expect_sent_at("ann", began, 30m, too_quiet)
  })
}

type Lull = Int where 1 <= it <= 20  // In minutes.

// What Ann can do before a lull. Only the first two finish a line.
type Stir = presses_enter | ends_a_long_remark | types_a_letter | starts_a_long_remark | nothing
type Stirs = List<(Stir, Lull)> where it.size <= 6

test "whatever is typed or sent, the warning comes 25 minutes after my last line, and the end at 30" (
  stirs: Stirs,
) with scenarios {
  with_server(() => {
    _ = send("ann", "host Caroline")
    _ = send("bob", "join 1 Veronica")
    var quiet_for = 0
    for (stir, lull) in stirs {
      // Each part ends with a space, so that a long line always begins with the word `say`.
      typed = match stir {
        :presses_enter => "\n"
        :ends_a_long_remark => "say {"x".repeat(600)}\n"
        :types_a_letter => "say x "
        :starts_a_long_remark => "say {"x".repeat(600)} "
        :nothing => ""
      }

      _ = write_bytes("ann", typed, 1s)
      if typed.ends_with("\n") { quiet_for = 0 }
      expect not send("bob", "say Hello?").contains("quiet")
      wait(1m * lull + 1s)

      var expected = "Veronica says: Hello?\n"
      if quiet_for < 25 <= quiet_for + lull { expected.add(quiet_warning) }
      quiet_for += lull
      if quiet_for >= 30 { expected.add(too_quiet) }
      reply = write_bytes("ann", "", 1s)
      expect reply.bytes() == expected and reply.is_closed() == (quiet_for >= 30)
      if reply.is_closed() { break }
    }
  })
}

test "a server that was frozen still gives five minutes' warning" with scenarios {
  with_server(() => {
    _ = receive("ann")
    began = checkpoint()
    scenarios.main_host().pause(40m)
    wait_until(began, 40m + 1s)
    expect receive("ann") == quiet_warning
    expect_sent_at("ann", began, 45m, too_quiet)
  })
}

test "a full server doesn't cut off a quiet caller to make room" with scenarios {
  with_server(() => {
    _ = receive("ann")
    others = List.filled_by(1999, _ => {
      other = Terminal.open()
      other.type_in("games")
      other
    })

    wait(1m)
    expect receive("bob") == "The server is full. Try again later.\n"
    expect receive("ann") == "" and others.size == 1999
  })
}

test "an Enter that was sent in time counts, though the server was frozen" with scenarios {
  with_server(() => {
    _ = send("ann", "host Caroline")
    wait(26m)
    expect receive("ann") == quiet_warning
    scenarios.main_host().pause(10m)
    expect send("ann", "") == ""
    wait(10m)
    reply = write_bytes("ann", "", 1s)
    expect reply.bytes().starts_with("Game 1: Caroline.") and not reply.is_closed()
  })
}
