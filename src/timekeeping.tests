// The clock, its warnings, and taking the controls back from the mate.
import tasks
import server/scenarios { checkpoint, close, wait }
import ./command { Command }
import ./main {
  draft_duel, draft_from, pick_from, receive, send, start_duel, wait_until, with_server,
}
import ./reading { cards_on, hand_on, rejoin_line, without_rows }
import ./state { Caller, Choice, Move, Probe, Probes, Question, World }

// ---- When time runs out ----

test "the mate stands in for a slow player, until they come back" with scenarios {
  with_server(() => {
    (first, theirs) = start_duel()
    _ = pick_from("ann", first)
    _ = pick_from("bob", theirs)
    _ = pick_from("ann", receive("ann"))
    expect receive("bob") == "A rival is waiting. You have 1 minute.\n"
    wait(55s)
    expect receive("ann") == ""

    wait(6s)
    third = receive("ann")
    expect third.starts_with(
      "Veronica is out of time, so the ship's mate stands in.\nCaroline took "
    )
    fourth = pick_from("ann", third)
    expect fourth.contains("Pick 4 of 10")

    expect receive("bob").contains("Press Enter")
    expect send("bob", "").contains("Pick 4 of 10")
    expect pick_from("ann", fourth) == "Veronica is back at the controls.\nWaiting for Veronica.\n"
  })
}

test "a player who runs out of time airs the plan that they had made" with scenarios {
  with_server(() => {
    _ = draft_duel()
    _ = send("bob", "plan -60")
    _ = send("ann", "plan -60\nready")
    wait(295s)
    expect receive("ann") == ""
    wait(6s)
    expect receive("ann").count("   0 ...          0 ...\n") >= 52  // Eight minutes have swells.
  })
}

test "the clock runs only while a rival is waiting" with scenarios {
  with_server(() => {
    (first, _) = start_duel()
    wait(6m)
    expect pick_from("ann", first) == "Waiting for Veronica.\n"
    _ = send("ann", "leave")
    expect receive("bob").ends_with("the computer takes over.\n")
    wait(6m)
    expect receive("bob") == ""
  })
}

test "a vanished player holds up the game just once" with scenarios {
  with_server(() => {
    (first, _) = start_duel()
    close("bob")
    _ = pick_from("ann", first)
    wait(301s)
    expect pick_from("ann", receive("ann")).contains("Pick 3 of 10")
  })
}

test "the clock runs on while nobody is connected" with scenarios {
  with_server(() => {
    (first, _) = start_duel()
    _ = pick_from("ann", first)
    for player in ["ann", "bob"] { close(player) }
    wait(301s)
    expect send("ann", rejoin_line(first)).contains("Pick 2 of 10")
  })
}

// What the rivals can do while Ann waits. Bob never picks.
type Stalling =
  | bob_looks
  | bob_mistypes
  | bob_drops
  | bob_rejoins
  | cy_picks
  | cy_rejoins
  | cy_leaves
  | ann_rejoins

type Stallings = List<Stalling> where it.size <= 8

// Ann makes the second pick of a game of three, and her rivals then do these things, five seconds
// apart.
fn expect_round_to_end_on_time(stallings: [Stalling]) {
  _ = send("ann", "host Lulu")
  _ = send("bob", "join 1 Rex")
  _ = send("cy", "join 1 Sal")
  screens = [send("ann", "start"), receive("bob"), receive("cy")]
  var players: List<Text> = ["ann", "bob", "cy"]
  for at in 0..2 { _ = pick_from(players[at], screens[at]) }
  cys_crate = pick_from("cy", screens[2])
  anns_crate = receive("ann")

  began = checkpoint()
  expect pick_from("ann", anns_crate) == "Waiting for Rex, Sal.\n"
  var seen = ""
  for turn, stalling in stallings {
    wait(5s)
    seen.add(receive(players[0]))
    match stalling {
      :bob_looks => _ = send(players[1], "look")
      :bob_mistypes => _ = send(players[1], "pick 99")
      :bob_drops => {
        _ = receive(players[1])  // This connects him again if he has already dropped.
        close(players[1])
      }
      :cy_picks => _ = pick_from(players[2], cys_crate)
      :cy_leaves => _ = send(players[2], "leave")
      :ann_rejoins | :bob_rejoins | :cy_rejoins => {
        at = if stalling is :ann_rejoins { 0 } else if stalling is :bob_rejoins { 1 } else { 2 }
        players[at] = "caller-{turn}"
        seen.add(send(players[at], rejoin_line(screens[at])))
      }
    }
  }

  wait_until(began, 58s)
  seen.add(receive(players[0]))
  expect not seen.contains("Pick 3 of 10")
  wait(3s)
  screen = receive(players[0])
  expect screen.contains("Rex is out of time") and screen.contains("Pick 3 of 10")
}

test "the clock runs on when a player rejoins, and when another rival decides" with scenarios {
  stalling = each(Stalling.bob_rejoins, :ann_rejoins, :cy_picks)
  with_server(() => expect_round_to_end_on_time([stalling]))
}

test "whatever slow rivals do, a round ends a minute after its first pick" (stallings: Stallings)
    with scenarios {
  with_server(() => expect_round_to_end_on_time(stallings))
}

// ---- Warnings ----

test "Enter ends with the time that's left to pick, and adds none" with scenarios {
  with_server(() => {
    (first, theirs) = start_duel()
    _ = pick_from("ann", first)
    _ = pick_from("bob", theirs)
    second = receive("ann")
    unhurried = send("bob", "look")
    expect not unhurried.contains("A rival is waiting.")

    began = checkpoint()
    _ = pick_from("ann", second)
    _ = receive("bob")
    wait_until(began, 20.5s)
    expect send("bob", "") == "{unhurried}A rival is waiting. You have 39 seconds.\n"
    expect not send("ann", "look").contains("A rival is waiting.")
    wait_until(began, 58s)
    expect receive("ann") == ""
    wait_until(began, 61s)
    expect receive("ann").starts_with("Veronica is out of time")
  })
}

test "`look` ends with the time that's left to plan, once, and so does a rejoin" with scenarios {
  with_server(() => {
    crates = start_duel()
    _ = draft_from(crates)
    unhurried = send("bob", "look")
    _ = send("ann", "plan -60\nready")
    _ = receive("bob")
    wait(90s)
    hurried = "{unhurried}A rival is waiting. You have 3 minutes.\n"
    expect send("bob", "look") == hurried
    expect send("bob-again", rejoin_line(crates.1)).ends_with(hurried)
  })
}

test "a player who rejoins while a rival is waiting is told how long they have" with scenarios {
  with_server(() => {
    (first, theirs) = start_duel()
    close("bob")
    _ = pick_from("ann", first)
    wait(150s)
    expect send("bob", rejoin_line(theirs)).ends_with("A rival is waiting. You have 2 minutes.\n")
  })
}

// Bob runs out of time in a game of three, and is still away 50 seconds into the next round's
// clock.
fn miss_most_of_a_round() {
  _ = send("ann", "host Lulu")
  _ = send("bob", "join 1 Rex")
  _ = send("cy", "join 1 Sal\nstart\npick 29")
  _ = send("ann", "pick 1")
  wait(301s)
  _ = pick_from("ann", receive("ann"))
  wait(50s)
}

test "a player who takes the controls back in mid-round is told how long they have" with scenarios {
  with_server(() => {
    miss_most_of_a_round()
    expect send("bob", "").ends_with("A rival is waiting. You have 9 seconds.\n")
  })
}

test "a refusal in mid-round warns of the time that's left, and adds none" with scenarios {
  with_server(() => {
    miss_most_of_a_round()
    expect send("bob", "pick 99").ends_with("A rival is waiting. You have 9 seconds.\n")
    wait(10s)
    expect receive("bob").contains("Rex is out of time")
  })
}

test "whatever has happened, Enter ends with one warning if my time can run out, and else has none" (
  probes: Probes,
) {
  var world = each(World.started(), World.with_player_away(), World.drafted(1))
  for (caller, probe) in probes { world.attempt(caller, probe) }
  for caller in 0..4 {
    var after = copy world
    answer = after.ask(caller, "")
    after = after.cleared()
    after.attempt(0, :pass_time)
    has_run_out = after.seen[caller].contains("Press Enter to take the controls again.")
    expect answer.count("A rival is waiting.") == if has_run_out { 1 } else { 0 }
    expect answer.lines().last()?.starts_with("A rival is waiting. You have ") == has_run_out
  }
}

// After these probes the clock runs out. Whoever loses their turn to the mate, then or earlier, has
// to have been warned in that step and on that connection.
fn World.expect_fair_warning(take self, probes: [(Caller, Probe)]) {
  for (caller, probe) in probes { @attempt(caller, probe) }
  @attempt(0, :pass_time)
  fresh_starts = ["DON'T TOUCH THAT DIAL", "back on shore", " took ", "=== On the air"]
  for seen in @seen {
    var is_warned = false
    for line in seen.lines() {
      if fresh_starts.any(start => line.contains(start)) { is_warned = false }
      if line.starts_with("A rival is waiting.") { is_warned = true }
      if line == "Press Enter to take the controls again." { expect is_warned }
    }
  }
}

test "however a player comes back, they're warned before they run out of time" {
  questions = [Question.hands, :report, :help, :rules, :games].map(question => Probe.ask(question))
  probe = each(questions + [:make(:look), :make(:plan(5)), :say, :reconnect])
  World.with_player_away().expect_fair_warning([(1, probe)])
  World.drafted(1).expect_fair_warning([(0, :make(:plan(5))), (0, :make(:ready)), (1, probe)])
}

test "whatever anyone does, nobody runs out of time without a warning" (probes: Probes) {
  World.with_player_away().expect_fair_warning(probes)
}

// ---- Taking the controls back ----

// Bob runs out of time on the second pick. Returns Ann's third crate, and the one that Bob missed.
fn miss_second_pick() -> (Text, Text) {
  (first, theirs) = start_duel()
  _ = pick_from("ann", first)
  missed = pick_from("bob", theirs)
  _ = pick_from("ann", receive("ann"))
  wait(61s)
  expect receive("bob").contains("Veronica is out of time")
  (receive("ann"), missed)
}

test "a pick that comes too late takes the controls back, so the next one is waited for"
    with scenarios {
  with_server(() => {
    (third, missed) = miss_second_pick()
    screen = pick_from("bob", missed)
    refusal = "! Card {cards_on(missed)[0]} isn't in your crate.\n"
    expect screen == "{refusal}Veronica is back at the controls.\n{send("bob", "")}"
    expect screen.contains("Pick 3 of 10") and not screen.contains("A rival is waiting.")
    expect receive("ann") == "Veronica is back at the controls.\n"

    expect pick_from("ann", third) == "Waiting for Veronica.\n"
    expect receive("bob") == "A rival is waiting. You have 1 minute.\n"
    card = cards_on(screen)[5]
    expect send("bob", "pick {card}").contains("Pick 4 of 10")
    expect hand_on(send("bob", "hands"), "Veronica").has(card)
  })
}

test "a `ready` that comes too late takes the controls back, and the hour stands" with scenarios {
  with_server(() => {
    _ = draft_duel()
    _ = send("ann", "plan -60\nready")
    wait(301s)
    crate = receive("ann")
    report = send("ann", "report")
    expect without_rows(receive("bob")).contains(without_rows(report))
      and report.contains("$ Veronica earns")

    screen = send("bob", "ready")
    expect screen.starts_with("! The draft isn't over yet.\n")
    expect screen.contains("=== Hour 2 of 3") and screen.contains("Pick 1 of 10")
    expect pick_from("ann", crate) == "Veronica is back at the controls.\nWaiting for Veronica.\n"
    expect send("ann", "report") == report
  })
}

test "a typo takes the controls back, and a second one changes nothing" with scenarios {
  with_server(() => {
    _ = miss_second_pick()
    refusal = "! I don't know that command. Try `help`.\n"
    expect send("bob", "pcik 3").starts_with("{refusal}Veronica is back at the controls.\n")
    expect send("bob", "pcik 3") == refusal
    expect receive("ann") == "Veronica is back at the controls.\n"
  })
}

test "asking for the help, the rules or the games takes the controls back" with scenarios {
  with_server(() => {
    line = each("help", "rules", "games")
    _ = receive("cy")
    usual = send("cy", line)
    (third, _) = miss_second_pick()
    expect send("bob", line) == "Veronica is back at the controls.\n{usual}"
    expect receive("ann") == "Veronica is back at the controls.\n"
    expect send("bob", line) == usual and receive("ann") == ""
    expect pick_from("ann", third) == "Waiting for Veronica.\n"
    expect receive("bob") == "A rival is waiting. You have 1 minute.\n"
  })
}

test "a late pick that races a rival's next one takes the controls back just once" with scenarios {
  with_server(() => {
    (third, _) = miss_second_pick()
    (players, lines) = (["ann", "bob"], ["pick {cards_on(third)[0]}", "pick 99\npick 99"])
    replies = simulate(only: [], () => tasks.map_index(2, i => {
      send(players[i], lines[i]) + receive(players[i])
    }))

    expect replies.all(reply => reply.count("Veronica is back at the controls.") == 1)
    expect replies[0].contains("Waiting for Veronica.") != replies[0].contains("Pick 4 of 10")
    expect replies[0].contains("Waiting for Veronica.")
      == replies[1].contains("A rival is waiting.")
  })
}

// Between them, the parser, the server, the room and the game refuse these in a started game.
const bad_lines: List<Text> = [
  "pcik 3",
  "pick",
  "host Bad!",
  "join 99 Rex",
  "join 1 Radio London",
  "start",
  "pick 99",
  "plan 99",
  "say",
  "say a\rb",
]

type Lapse = none_yet | missed_pick | missed_pick_and_waited_for | missed_plan | missed_last_plan

// Caller 1 is the one who has run out of time.
fn World.after(lapse: Lapse) -> World {
  var world = match lapse {
    :none_yet => return World.started()
    :missed_pick_and_waited_for => return World.with_player_away()
    :missed_pick => World.started()
    :missed_plan => World.drafted(1)
    :missed_last_plan => World.drafted(3)
  }

  for caller in [0, 2] { world.decide(caller) }
  world.attempt(0, :pass_time)
  world
}

// Makes a pick or locks in a plan. Whichever isn't due is refused.
fn World.decide(edit self, caller: Caller) {
  for move in [Move.pick(0), :plan(0), :ready] { @make(caller, move) }
}

// Returns what everyone has been sent, once the clock has run out and they've all pressed Enter.
fn World.sequel(take self) -> List<Text> {
  @attempt(0, :pass_time)
  for caller in 0..4 { @send(caller, "") }
  @seen
}

// After its `!` line, a refusal is Enter if that would relieve the mate, and otherwise nothing.
fn World.expect_refusals_to_be_enter(self, caller: Caller) {
  var entered = @cleared()
  entered.send(caller, "")
  is_relief = entered.seen[caller].contains("is back at the controls.")
  expected = if is_relief { entered } else { @cleared() }
  sequel = expected.sequel()
  for line in bad_lines {
    if line == "start" and entered.seen[caller].contains("Then `start`.") { continue }
    var refused = @cleared()
    refused.send(caller, line)
    (first, rest) = refused.seen[caller].cut('\n')
    expect first.starts_with("! ")
    refused.seen[caller] = "{rest else ""}"
    expect refused.seen == expected.seen and refused.has_same_clients(expected)
    expect refused.sequel() == sequel
  }
}

test "whatever has happened, a refusal relieves the mate as Enter does, or else changes nothing" (
  probes: Probes,
) {
  var world = World.after(each(Lapse.all))
  for (caller, probe) in probes { world.attempt(caller, probe) }
  for caller in 0..4 { world.expect_refusals_to_be_enter(caller) }
}

// `request` is any command that there is, or that's added later.
test "whatever a player asks, the mate then no longer stands in for them" (request: Command) {
  var world = World.after(each(Lapse.all))
  world.run(1, request)
  world.deliver()
  expect not world.ask(1, "").contains("is back at the controls.")
}

type Rival = Int where it == 0 or it == 2
type Hurries = List<(Rival, Probe)> where it.size <= 8

test "however rivals hurry, a player who was refused is waited for until time runs out" (
  choice: Choice,
  hurries: Hurries,
) {
  var world = World.after(each(Lapse.all))
  world.send(1, bad_lines[choice % bad_lines.size])
  step = world.first_room().steps_at_stake()
  for (rival, probe) in hurries {
    if probe is not :pass_time { world.attempt(rival, probe) }
  }

  for rival in [0, 2] { world.decide(rival) }
  expect world.step() == step
  world.expect_fair_warning([])
}
