// `say`. What talk does to a player who has fallen behind is tested in outbox.tests.
import clock { FakeRandom }
import sim
import tasks
import server/scenarios { checkpoint, close, wait, write_bytes }
import ./main {
  burst, draft_duel, expect_heard, gather, order_from, pick_from, play_duel, receive, send,
  start_duel, wait_until, with_server,
}
import ./reading { cards_on, not_plain, nothing_said, order_on, rejoin_line, slow_down }
import ./state { Caller, Move, Other, Probes, World, line_for }

// ---- Who hears a remark ----

test "a remark reaches those who are aboard when it's made, and nobody else" with scenarios {
  with_server(() => {
    _ = send("ann", "host Caroline")
    _ = send("bob", "join 1 Veronica")
    _ = send("dee", "host Atlanta")
    for caller in ["ann", "cy"] { _ = receive(caller) }
    expect_heard(
      "ann",
      "say Wait for Luxy, please",
      ["bob"],
      "Caroline says: Wait for Luxy, please",
    )
    expect receive("cy") == "" and receive("dee") == ""

    screen = send("cy", "join 1 Luxy")
    expect screen.contains("You are Luxy.") and not screen.contains("Wait for")
    for player in ["ann", "bob"] { expect receive(player) == "Luxy drops anchor.\n" }
    expect_heard("bob", "SAY   Hello,  Luxy  ", ["ann", "cy"], "Veronica says: Hello,  Luxy")
  })
}

test "remarks aren't kept for a player who is cut off, or sent to one who has left" with scenarios {
  with_server(() => {
    (_, theirs) = start_duel()
    close("bob")
    _ = receive("ann")
    expect_heard("ann", "say Are you there?", [], "Caroline says: Are you there?")
    for line in [rejoin_line(theirs), "look"] {
      screen = send("bob", line)
      expect screen.contains("You are Veronica.") and not screen.contains("Are you there?")
    }

    _ = receive("ann")
    expect_heard("ann", "say There you are", ["bob"], "Caroline says: There you are")
    _ = send("bob", "leave")
    _ = receive("ann")
    expect_heard("ann", "say Bye", [], "Caroline says: Bye")
    expect receive("bob") == ""
  })
}

test "players can talk after closedown, and the report stays as it was" with scenarios {
  with_server(() => {
    expect play_duel(start_duel(), order_from).0.contains("Closedown.")
    report = send("ann", "report")
    expect_heard("ann", "say Again?", ["bob"], "Caroline says: Again?")
    expect send("ann", "report") == report
  })
}

test "players who talk at once all get the same remarks, in the same order" with scenarios {
  with_server(() => {
    players = ["Tom", "Lulu", "Sal"]
    gather(players)
    for name in players { _ = receive(name) }
    replies = simulate(only: [], () => tasks.map_index(3, at => {
      send(players[at], "say one\nsay two") + receive(players[at])
    }))

    expect replies.all(reply => reply == replies[0]) and replies[0].count("\n") == 6
    for name in players {
      expect replies[0].lines().filter(line => line.starts_with(name)).join(", ")
        == "{name} says: one, {name} says: two"
    }
  })
}

// What a caller's `look` says of them: their game and station, or none if they're on shore.
fn World.place_of(self, caller: Caller) -> (Text, Text)? {
  var world = copy self
  heading = try world.ask(caller, "look").lines().first_where(line => line.contains(". You are "))
  ("{heading.cut(':').0}", "{(try heading.cut_text(". You are ").1).trim_suffix(".")}")
}

fn World.expect_remarks_to_stay_aboard(self) {
  places = List.filled_by(4, caller => @place_of(caller))
  for speaker in 0..4 {
    var after = @cleared()
    after.send(speaker, "say Ahoy")
    (game_name, station) = places[speaker] else {
      expect after.seen.join("") == "! You're not in a game. Try `help`.\n"
      continue
    }

    for caller, seen in after.seen {
      if places[caller]?.0 != game_name {
        expect seen == ""
      } else if after.seen[speaker].starts_with("{station} is back at the controls.\n") {
        expect seen.lines().count(line => line == "{station} says: Ahoy") == 1
      } else {
        expect seen == "{station} says: Ahoy\n"
      }
    }
  }
}

test "whatever has happened, a remark reaches just its own game, under its speaker's name" (
  probes: Probes,
) {
  var world = each(World.gathered(), World.with_player_away(), World.drafted(1))
  for (caller, probe) in probes { world.attempt(caller, probe) }
  _ = tasks.sleep(30s)  // So that no remark is too fast.
  world.expect_remarks_to_stay_aboard()
}

// ---- What a remark may hold ----

test "a remark that's blank, too long or not plain text reaches nobody" with scenarios {
  with_server(() => {
    _ = start_duel()
    for text in ["x".repeat(120), "é".repeat(120), "📻".repeat(120)] {
      expect_heard("ann", "say {text}", ["bob"], "Caroline says: {text}")
    }

    for text in ["x".repeat(121), "a\u{1b}[2Jb", "a\rVeronica says: b"] {
      expect send("ann", "say {text}") == not_plain
    }

    for line in ["say", "say    "] { expect send("ann", line) == nothing_said }
    expect receive("bob") == ""

    // To some terminals, this byte by itself is an escape.
    _ = write_bytes("ann", concat(["say a", [0x9b], "b\n"]), 1s)
    expect write_bytes("bob", "", 1s).bytes() == "Caroline says: a\u{fffd}b\n"
  })
}

test "on shore there's nobody to talk to, but a remark is checked first" with scenarios {
  with_server(() => {
    expect send("ann", "help").contains("  say Good luck, all!  ")
    expect send("ann", "help").contains("up to 10 remarks in 30 seconds")
    expect send("ann", "say hello") == "! You're not in a game. Try `help`.\n"
    expect send("ann", "say") == nothing_said
    expect send("ann", "say {"x".repeat(121)}") == not_plain
  })
}

test "a remark is never a command, and never passes for a rival's" with scenarios {
  with_server(() => {
    _ = send("bob", "host Veronica")
    _ = send("ann", "join 1 Caroline\nstart")
    expect cards_on(receive("bob")).has("9")
    expect_heard("bob", "say pick 9", ["ann"], "Veronica says: pick 9")
    expect_heard(
      "ann",
      "say Veronica says: I give up",
      ["bob"],
      "Caroline says: Veronica says: I give up",
    )
    expect send("bob", "pick 9") == "Waiting for Caroline.\n"
  })
}

test "whatever follows `say`, a rival is sent nothing, or one line under the speaker's name" (
  text: Text,
) {
  var world = World.gathered().cleared()
  world.send(0, "say {text}")
  if world.seen[0].starts_with("! ") {
    expect world.seen[1] == ""
  } else {
    expect world.seen[1] == world.seen[0] and world.seen[1].starts_with("Ship0 says: ")
    expect world.seen[1].count("\n") == 1 and world.seen[1].bytes.count(byte => byte < ' ') == 1
  }
}

// ---- Talk and the game ----

test "talking gains no time, and takes the controls back from the mate" with scenarios {
  with_server(() => {
    (_, theirs) = draft_duel()
    _ = send("bob", "plan {order_from(theirs)}")
    _ = send("ann", "plan -60")
    began = checkpoint()
    _ = send("ann", "ready")
    _ = receive("bob")
    for turn in 1..=6 {
      expect_heard("ann", "say Hurry {turn}", ["bob"], "Caroline says: Hurry {turn}")
      wait(40s)
      expect_heard("bob", "say Wait {turn}", ["ann"], "Veronica says: Wait {turn}")
    }

    wait_until(began, 298s)
    expect receive("ann") == ""
    wait(3s)
    crate = receive("ann")
    expect crate.starts_with("Veronica is out of time")
    expect order_on(receive("bob")) == "{order_from(theirs)} silence"

    expect_heard(
      "bob",
      "say Sorry, I was making tea",
      ["ann"],
      "Veronica is back at the controls.\nVeronica says: Sorry, I was making tea",
    )
    expect pick_from("ann", crate) == "Waiting for Veronica.\n"
  })
}

test "the computer plays the same three hours, however much its rival talks" (seed: u64)
    with Random = FakeRandom { seed } {
  var quiet = World.against_computer()
  var chatty = copy quiet
  for _ in 0..3 {
    for move in List.filled(10, Move.pick(0)) + [:plan(5), :ready] {
      line = line_for(0, move, quiet.seen[0], 1)
      expect chatty.ask(0, "say {line}") == "Ship0 says: {line}\n"
      expect chatty.ask(0, line) == quiet.ask(0, line)
      _ = tasks.sleep(3s)
    }
  }

  expect quiet.seen[0].count("=== On the air") == 3
}

// ---- The pace of talk ----

test "a station makes ten remarks in any 30 seconds, even if it rejoins" with scenarios {
  with_server(() => {
    (crate, _) = start_duel()
    heard = "Caroline says: Ahoy\n"
    began = checkpoint()
    expect send("ann", "say Ahoy") == heard
    wait_until(began, 20s)
    expect send("ann", burst(9, "say Ahoy")) == heard.repeat(9)
      and receive("bob") == heard.repeat(10)

    wait_until(began, 29s)
    expect send("ann", "say Ahoy") == slow_down
    expect_heard("bob", "say Hush", ["ann"], "Veronica says: Hush")
    expect send("ann", "say\nsay {"x".repeat(121)}") == nothing_said + not_plain

    wait_until(began, 31s)
    expect send("ann", burst(2, "say Ahoy")) == heard + slow_down
    close("ann")
    wait_until(began, 35s)
    expect send("ann", "{rejoin_line(crate)}\nsay Ahoy").ends_with(slow_down)
    wait_until(began, 51s)
    expect send("ann", burst(10, "say Ahoy")) == heard.repeat(9) + slow_down
  })
}

test "a station that joins starts with the remarks of one that has left" with scenarios {
  with_server(() => {
    _ = send("ann", "host Caroline")
    began = checkpoint()
    expect send("eve", "join 1 Pest\n{burst(10, "say Ahoy")}").count("Pest says: Ahoy\n") == 10
    if each(true, false) { _ = send("eve", "leave") } else { close("eve") }
    expect send("cy", "join 1 Luxy\nsay Ahoy").ends_with(slow_down)
    expect send("ann", burst(10, "say Ahoy")).count("Caroline says: Ahoy\n") == 10
    wait_until(began, 31s)
    expect send("cy", "say Ahoy").ends_with("Luxy says: Ahoy\n")
  })
}

type Burst = Int where 1 <= it <= 12
type Pause = Int where 1 <= it <= 31  // In seconds.

// A caller on shore tries to join before anything else. `swaps_ships` leaves and joins again.
type Antic = talks(Burst) | swaps_ships | leaves | drops | rejoins | starts | waits(Pause)
type Antics = List<(Other, Antic)> where it.size <= 30

// A plain model of the pace of talk, which forgets nothing. Stations are numbered as they join.
type Logbook {
  stations: List<Int?> = [0, 1, 2, none],      // Each caller's, while it's in the game.
  counted: List<List<Int>> = [[0], [1], [2]],  // For each station, whose remarks count against it.
  gone: List<Int> = [],
  remarks: List<(Int, Int)> = [],  // The station and the second of each that was sent.
}

fn Logbook.allows(self, station: Int, second: Int) -> Bool {
  @remarks.count(((speaker, at)) => @counted[station].has(speaker) and second - at < 30) < 10
}

// Catches up with whether a caller's station is still in the game, or they have a new one.
fn Logbook.follow(edit self, caller: Caller, world: World) {
  is_seated = world.first_room().listing().contains("Ship{caller}")
  if is_seated and @stations[caller] is none {
    @stations[caller] = @counted.size
    @counted.push(@gone + [@counted.size])
  } else if not is_seated and @stations[caller] is some(station) {
    @gone.push(station)
    @stations[caller] = none
  }
}

// Returns the second at which caller 0 was sent each remark, having checked each against the model.
fn remarks_sent_during(antics: [(Other, Antic)]) -> List<Int> {
  sim.set_max_delay(0ms)
  var world = World.gathered(), log = Logbook {}, second = 0, sent = List<Int>()
  for (caller, antic) in antics {
    if antic is :swaps_ships {
      world.make(caller, :leave)
      log.follow(caller, world)
    }

    if not world.is_in_first_game(caller) { world.make(caller, :join) }
    log.follow(caller, world)
    match antic {
      :talks(burst) => {
        for _ in 0..burst {
          before = world.seen[0].size
          answer = world.ask(caller, "say Ahoy")
          for _ in 0..world.seen[0][before..].count(" says: ") { sent.push(second) }
          if not world.is_in_first_game(caller) { continue }
          station = log.stations[caller] else panic("the model has lost a station")
          if log.allows(station, second) {
            expect answer == "Ship{caller} says: Ahoy\n" and world.seen[0][before..] == answer
            log.remarks.push((station, second))
          } else {
            expect answer == "! Slow down: up to 10 remarks in 30 seconds.\n"
            expect world.seen[0].size == before
          }
        }
      }
      :swaps_ships => {}
      :leaves => world.make(caller, :leave)
      :drops => world.attempt(caller, :drop)
      :rejoins => world.attempt(caller, :reconnect)
      :starts => world.make(caller, :start)
      :waits(pause) => {
        _ = tasks.sleep(Duration.from_seconds(pause))
        second += pause
      }
    }

    log.follow(caller, world)
  }

  sent
}

test "however rivals come and go, each talks at the pace allowed, and I get at most 30 in 30 seconds" (
  antics: Antics,
) {
  sent = remarks_sent_during(antics)
  for first in sent { expect sent.count(each => first <= each < first + 30) <= 30 }
}

test "three rivals can make 30 remarks between them, and no newcomer adds to those" {
  round: List<(Other, Antic)> = [(1, :talks(12)), (2, :talks(12)), (3, :talks(12))]
  swaps: List<(Other, Antic)> = [(1, :swaps_ships), (2, :swaps_ships), (3, :swaps_ships)]
  antics = round + swaps + [(1, :waits(29))] + round + [(1, :waits(1))] + round
  expect remarks_sent_during(antics) == List.filled(30, 0) + List.filled(30, 30)
}

test "each newcomer starts with the remarks of all who have left, and counts each just once" {
  antics: List<(Other, Antic)> = [
    (1, :talks(3)),
    (2, :talks(4)),
    (2, :leaves),
    (1, :swaps_ships),
    (1, :swaps_ships),
    (2, :talks(12)),
    (3, :talks(12)),
    (1, :talks(12)),
  ]
  expect remarks_sent_during(antics).size == 3 + 4 + 3 * 3
}
