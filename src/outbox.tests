// What happens to a player who falls behind in reading.
import tasks
import server/scenarios { checkpoint, wait }
import ./command
import ./main {
  Terminal, burst, expect_heard, order_from, pick_from, receive, send, start_duel, wait_until,
  with_server,
}
import ./reading { cards_on, hand_on, not_plain, order_on, quiet_warning, rejoin_line, slow_down }
import ./state { Move, Other, Probe, World }

const limit = 128 << 10

const rivals: List<Text> = ["Caroline", "Luxy", "Atlanta"]

// Veronica and her rivals make this many picks. Returns what she then sees, and what they do.
fn draft_with_rivals(veronica: Terminal, picks: Int) -> (Text, List<Text>) {
  veronica.type_in("host Veronica")
  _ = veronica.catch_up()
  for rival in rivals { _ = send(rival, "join 1 {rival}") }
  veronica.type_in("start")
  var hers = veronica.catch_up(), theirs = rivals.map(rival => receive(rival))
  for _ in 0..picks {
    for at, rival in rivals { _ = pick_from(rival, theirs[at]) }
    veronica.type_in("pick {cards_on(hers)[0]}")
    hers = veronica.catch_up()
    theirs = rivals.map(rival => receive(rival))
  }

  (hers, theirs)
}

// Every 31 seconds or so, each rival makes ten of the longest remarks. Returns all that they're
// sent.
fn chatter(rounds: Int) -> Text {
  var sent = ""
  for _ in 0..rounds {
    for rival in rivals { sent.add(send(rival, burst(10, "say {"📻".repeat(120)}"))) }
    for rival in rivals { sent.add(send(rival, "hands")) }
    wait(31s)
  }

  sent
}

// Veronica reads nothing, but speaks up each minute.
fn chatter_for_an_hour(veronica: Terminal) {
  for _ in 0..60 {
    expect not chatter(2).contains("Veronica has lost contact.")
    veronica.type_in("say still here")
    for rival in rivals { expect receive(rival) == "Veronica says: still here\n" }
  }
}

// ---- Her own answers and news ----

test "a client that doesn't read its news is disconnected, and its outbox stops growing" {
  var world = World()
  for _ in 0..200 { world.tell(0, command.rules) }
  expect world.is_closing(0)
  text = world.read(0)
  expect text.ends_with("You fell too far behind.\n") and text.size < limit + 100
}

test "news has all of its 128 KB, whatever was unread when the last line was answered" {
  var world = World()
  world.tell(0, "x".repeat(limit / 2))
  world.type_in(0, each("games", "gmaes"))
  extra = each(0, 1)
  world.tell(0, "x".repeat(limit + extra))
  expect world.is_closing(0) == (extra == 1)
}

// Caller 0 asks for the rules until a line would have to wait. Returns how many times that was.
fn World.fill_with_answers(edit self) -> Int {
  var count = 0
  while @has_room_for_answer(0) and not @is_closing(0) {
    @type_in(0, "rules")
    count += 1
  }

  count
}

test "a client that doesn't read its answers has to wait, and loses none" {
  var world = World()
  _ = world.read(0)
  page = world.ask(0, "rules")
  count = world.fill_with_answers()
  expect count == limit / page.size + 1 and not world.is_closing(0)
  expect world.read(0) == page.repeat(count) and world.has_room_for_answer(0)
}

test "a player who sends many commands at once gets every answer, however slowly she reads"
    with scenarios {
  with_server(() => {
    veronica = Terminal.open()
    _ = draft_with_rivals(veronica, 0)
    _ = chatter(each(0, 16))
    veronica.type_in("{"rules\n".repeat(1000)}quit")
    var bytes = List<u8>()
    while Net.read(veronica.socket, edit bytes, 5000) is :ok(_) { wait(1s) }
    screen = bytes.utf8_lossy()
    expect screen.count("THE DIAL.") == 1000 and screen.ends_with("Over and out.\n")
  })
}

test "behind a full load of talk, a player can leave nearly 128 KB of her own answers unread"
    with scenarios {
  with_server(() => {
    veronica = Terminal.open()
    _ = draft_with_rivals(veronica, 0)
    _ = chatter(16)
    count = (127 << 10) / send("Luxy", "rules").size
    veronica.type_in("{"rules\n".repeat(count)}say Done")
    expect receive("Luxy") == "Veronica says: Done\n"
    expect veronica.catch_up().count("THE DIAL.") == count
  })
}

test "a player who fills her connection by herself, and reads nothing, loses it after a minute"
    with scenarios {
  with_server(() => {
    veronica = Terminal.open()
    _ = draft_with_rivals(veronica, 0)
    veronica.type_in("{"rules\n".repeat(1000)}say Done")
    wait(55s)
    expect receive("Luxy") == ""
    wait(10s)
    expect receive("Luxy") == "Veronica has lost contact.\n"
  })
}

// ---- Rivals' talk ----

test "a player who keeps reading gets every remark, without typing anything" with scenarios {
  with_server(() => {
    _ = start_duel()
    text = "📻".repeat(120)
    for _ in 0..45 {
      echo = send("bob", burst(10, "say {text}"))
      expect echo == "Veronica says: {text}\n".repeat(10) and receive("ann") == echo
      wait(30s)
    }
  })
}

test "a rival's talk doesn't disconnect a player who has stopped reading" with scenarios {
  with_server(() => {
    _ = send("ann", "host Caroline")
    _ = send("bob", "join 1 Veronica")
    _ = receive("ann")
    began = checkpoint()
    text = "📻".repeat(120)
    for _ in 0..45 {
      expect send("bob", burst(10, "say {text}")) == "Veronica says: {text}\n".repeat(10)
      wait(30s)
    }

    _ = send("bob", "start")
    wait_until(began, 29m)
    screen = receive("ann")
    expect screen.count("You're too far behind, and have missed some remarks.\n") == 1
    expect screen.contains("type: rejoin 1 ")
      and screen.ends_with("Type `pick NUMBER`.\n{quiet_warning}")
    expect_heard("bob", "say Still there?", ["ann"], "Veronica says: Still there?")
    expect pick_from("ann", screen) == "Waiting for Veronica.\n"
  })
}

test "a rival's talk leaves a slow reader just as much room for everything else" {
  var world = World()
  world.send(0, "host Lulu")
  world.send(1, "join 1 Rex")
  var quiet = copy world
  for _ in 0..1200 {
    world.type_in(1, "say {"x".repeat(120)}")
    expect world.read(1).starts_with("Rex says: ")
    _ = tasks.sleep(3s)
  }

  // With 200 pages of news she's disconnected, and with 80 she isn't.
  for _ in 0..each(0, 80, 200) {
    world.tell(0, command.rules)
    quiet.tell(0, command.rules)
  }

  world.type_in(0, "say Sorry")
  quiet.type_in(0, "say Sorry")
  expect world.fill_with_answers() == quiet.fill_with_answers()

  (talk, rest) = world.read(0).cut_text("missed some remarks.\n")
  expect rest == quiet.read(0)
  expect limit - 100 < talk.size < limit + 100
}

test "ten of 10,000 remarks are sent, and a rival who isn't reading still gets her card"
    with scenarios {
  with_server(() => {
    veronica = Terminal.open()
    (hers, theirs) = draft_with_rivals(veronica, 1)
    text = "x".repeat(120)
    for batch in 0..10 {
      answers = send("Caroline", burst(1000, "say {text}"))
      sent = if batch == 0 { 10 } else { 0 }
      expect answers == "Caroline says: {text}\n".repeat(sent) + slow_down.repeat(1000 - sent)
    }

    for at, rival in rivals { _ = pick_from(rival, theirs[at]) }
    wait(2s)
    card = cards_on(hers)[3]
    veronica.type_in("pick {card}")
    news = receive("Caroline")
    expect news.starts_with("Veronica took ") and not news.contains("out of time")
    expect hand_on(send("Caroline", "hands"), "Veronica").has(card)
    expect veronica.catch_up()
      .starts_with("{"Caroline says: {text}\n".repeat(10)}A rival is waiting. You have 1 minute.\n")
  })
}

test "after an hour of talk that she hasn't read, a player's pick counts at once" with scenarios {
  with_server(() => {
    veronica = Terminal.open()
    (hers, theirs) = draft_with_rivals(veronica, 1)
    chatter_for_an_hour(veronica)
    for at, rival in rivals { _ = pick_from(rival, theirs[at]) }
    wait(2s)
    card = cards_on(hers)[3]
    veronica.type_in("pick {card}")
    expect receive("Atlanta").starts_with("Veronica took ")
    expect hand_on(send("Atlanta", "hands"), "Veronica").has(card)

    screen = veronica.catch_up()
    expect screen.count("Veronica says: still here\n") == 60
    expect screen.count("You're too far behind, and have missed some remarks.\n") == 1
    expect screen.contains("A rival is waiting. You have 1 minute.\nVeronica took ")
    expect screen.contains("Pick 3 of 10") and screen.ends_with("Type `pick NUMBER`.\n")
  })
}

test "after an hour of talk that she hasn't read, a player's own plan airs" with scenarios {
  with_server(() => {
    veronica = Terminal.open()
    (hers, _) = draft_with_rivals(veronica, 10)
    chatter_for_an_hour(veronica)
    for rival in rivals { _ = send(rival, "plan -60\nready") }
    wait(2s)
    veronica.type_in("plan {order_from(hers)}\nready")
    report = receive("Atlanta")
    expect report.starts_with("\n=== On the air: the breakfast show ===")

    aired = veronica.catch_up().cut_text("Type `ready`, or `plan` again.\n").1 else ""
    expect order_on(aired) == "{order_from(hers)} silence"
    expect aired.lines().count(line => line.starts_with(":")) == 60
    expect aired.contains("=== Hour 2 of 3") and aired.ends_with("Type `pick NUMBER`.\n")
  })
}

type Rounds = Int where 0 <= it <= 16
type Kilobytes = Int where 1 <= it <= 100
type Typed = enter | hands | rules | typo | long_remark

// What can go on while Veronica falls behind.
type Lag = rivals_talk(Rounds) | types(Typed) | reads(Kilobytes) | takes_a_break
type Lags = List<Lag> where it.size <= 6

// A line, and a part of its answer that's in no other.
fn line_and_answer(typed: Typed) -> (Text, Text) {
  match typed {
    :enter => ("", "You are Veronica.")
    :hands => ("hands", "Atlanta holds ")
    :rules => ("rules", "THE DIAL.")
    :typo => ("pcik 3", "! I don't know that command.")
    :long_remark => ("say {"海".repeat(400)}", not_plain)
  }
}

test "however far talk has put a player behind, her lines are run at once, and all are answered" (
  first: Rounds,
  lags: Lags,
) with scenarios {
  with_server(() => {
    veronica = Terminal.open()
    _ = draft_with_rivals(veronica, 0)
    var bytes = List<u8>()
    for turn, lag in [Lag.rivals_talk(first)] + lags {
      match lag {
        :rivals_talk(rounds) => _ = chatter(rounds)
        :types(typed) => veronica.type_in(line_and_answer(typed).0)
        :reads(size) =>
          _ = tasks.limit_waits(100ms, () => Net.read(veronica.socket, edit bytes, size << 10))
        :takes_a_break => wait(2m)
      }

      // Lines are run in order, so this vouches for any that she typed before it.
      veronica.type_in("say {turn}")
      for rival in rivals { expect receive(rival) == "Veronica says: {turn}\n" }
    }

    screen = bytes.utf8_lossy() + veronica.catch_up()
    expect screen.count("Veronica says: ") == 1 + lags.size
    for typed in Typed.all {
      expect screen.count(line_and_answer(typed).1) == lags.count(lag => lag == :types(typed))
    }
  })
}

// ---- Comings and goings ----

// Caller 1 joins and leaves 15 times, and nobody reads.
fn World.come_and_go(edit self) {
  for _ in 0..15 {
    for line in ["join 1 Rex", "leave"] { @type_in(1, line) }
  }
}

test "a player is told of twenty comings and goings, and of more once they press Enter" {
  var world = World()
  world.send(0, "host Lulu")
  for _ in 0..2 {
    world.come_and_go()
    expect world.read(0)
      == "Rex drops anchor.\nRex has sailed away.\n".repeat(10)
        + "Stations keep coming and going. Press Enter to catch up.\n"
    expect world.ask(0, "").starts_with("Game 1: Lulu. You are Lulu.")
  }

  // The game's own news gets through regardless.
  world.come_and_go()
  for line in ["join 1 Rex", "start", "pick 15", "leave"] { world.type_in(1, line) }
  text = world.read(0)
  expect text.contains("type: rejoin 1 ") and text.contains("Pick 1 of 10")
  expect text.contains("A rival is waiting.") and text.contains("the computer takes over")
}

test "a rival who keeps rejoining doesn't get a slow reader disconnected" {
  var world = World()
  world.send(0, "host Lulu")
  world.send(1, "join 1 Interference")
  line = rejoin_line(world.ask(1, "start"))
  for _ in 0..2000 {
    world.drop(1)
    world.type_in(1, line)
    expect world.is_in_first_game(1)
  }

  expect not world.is_closing(0)
}

test "a stranger who keeps joining and leaving doesn't cost a slow reader their game"
    with scenarios {
  with_server(() => {
    _ = send("ann", "host Lulu")
    for _ in 0..10 { _ = send("eve", "join 1 Interference\nleave\n".repeat(400)) }
    expect not receive("ann").contains("You fell too far behind.")
    expect send("bob", "join 1 Rex").contains("Game 1: Lulu, Rex.")
  })
}

type Phase = gathering | drafting | planning

fn World.at(phase: Phase) -> World {
  match phase {
    :gathering => World.gathered()
    :drafting => World.started()
    :planning => World.drafted(1)
  }
}

type Routine = List<(Other, Probe)> where it.size <= 4

// Caller 0 types nothing while the others repeat a routine. The start of a game and the end of a
// step have a lot to tell, but there are only so many of those. In between, a screenful is plenty,
// and 30 remarks, since all this takes less than 30 seconds.
fn World.expect_no_flood(take self, routine: [(Other, Probe)]) {
  var lines = 0, remarks = 0
  for _ in 0..40 {
    for (caller, probe) in routine {
      @seen[0] = ""
      @attempt(caller, probe)
      has_moved_on = ["Type `pick", "Type `plan", "Closedown"].any(it => @seen[0].contains(it))
      added = @seen[0].count("\n") - @seen[0].count(" says: Ahoy\n")
      lines = if has_moved_on { 0 } else { lines + added }
      remarks += @seen[0].count(" says: Ahoy\n")
      expect lines <= 30 and remarks <= 30
    }
  }
}

test "no two things that a rival or a stranger keeps doing will flood a player" {
  world = World.at(each(Phase.all))
  probes = [Move.join, :bot, :pick(0), :plan(5), :ready, :look, :leave, :rejoin].map(
    move => Probe.make(move)
  ) + [:ask(:quit), :say, :mistype, :reconnect, :drop, :pass_time]
  caller = each(1, 3)
  for at, first in probes {
    for second in probes[at..] { world.expect_no_flood([(caller, first), (caller, second)]) }
  }
}

test "whatever the others keep doing, a player isn't flooded" (phase: Phase, routine: Routine) {
  World.at(phase).expect_no_flood(routine)
}
