// That the whole server keeps a plan secret, where secrecy.stet proves it of one room.
import clock { FakeRandom }
import server/scenarios
import ./main { draft_duel, receive, send, with_server }
import ./reading { cards_on, rejoin_line }
import ./state { Caller, Hour, Move, Player, Probe, Probes, Question, Trial, Trials, World }

test "a rival is told nothing of a plan until it airs" with scenarios {
  with_server(() => {
    mine = cards_on(draft_duel().0)
    before = send("bob", "look\nhands\nreport")
    expect send("ann", "plan -7 {mine[0]}").contains(":00-:06      silence  7 min")
    expect send("ann", "ready") == "Waiting for Veronica.\n"
    expect receive("bob") == "A rival is waiting. You have 5 minutes.\n"
    warning = "A rival is waiting. You have 4 minutes.\n"
    expect send("bob", "look\nhands\nreport")
      == before.replace("Caroline holds", "{warning}Caroline holds")

    expect send("bob", "plan {mine[0]}") == "! You don't hold card {mine[0]}.\n"
    expect send("bob", "plan -60 -1") == "! That's 61 minutes, which is 1 too many.\n"
    expect send("bob", "plan -60\nready").contains(":04   0 ...          0 ...\n")
    expect receive("ann").contains("=== On the air: the breakfast show ===")
  })
}

test "a player who rejoins is shown their own plan" {
  var world = World.drafted(1)
  owner = each(0..3)
  for caller in 0..3 { world.send(caller, "plan -{20 + caller}") }
  world.seen[owner] = rejoin_line(world.seen[owner])
  world.drop(owner)
  world.send(owner, world.seen[owner])
  expect world.seen[owner].contains("  :00-:{19 + owner}      silence {20 + owner} min")
}

// Returns what the others are sent until the hour airs, if `owner` plans these cards of their hand.
fn World.leaks(take self, owner: Player, choices: [Int], probes: [(Caller, Probe)]) -> List<Text> {
  numbers = choices.map(at => @hands[owner][at])
  secret = "plan -{choices.size} {numbers.join(" ")}"
  @send(owner, secret)
  expect @seen[owner].ends_with("Type `ready`, or `plan` again.\n")

  step = @first_room().steps_at_stake()
  var seen = copy @seen
  with Random = FakeRandom.new() {
    for (caller, probe) in probes {
      is_replanning = caller == owner and probe is :make(:plan(_))
      if is_replanning { @send(owner, secret) } else { @attempt(caller, probe) }
      if @step() != step { break }
      seen = @seen
    }
  }

  seen.remove(owner)
  seen
}

// The two plans have no card in common, and differ in their lengths and their gaps.
fn World.expect_no_leak(self, owner: Player, probes: [(Caller, Probe)]) {
  expect @leaks(owner, [0, 1], probes) == @leaks(owner, [9, 7, 5, 3, 2], probes)
}

test "no command's reply depends on a rival's plan, before or after either is ready" {
  world = World.drafted(1)
  owner = each(0..3)
  moves = [Move.host, :join, :bot, :start, :pick(0), :plan(5), :ready, :look, :leave, :rejoin]
  probes = moves.map(move => Probe.make(move))
    + Question.all.map(question => Probe.ask(question))
    + [Trial.rehearse, :rehearse_full, :guess(owner, 3), :swap(0, 4)].map(it => Probe.trial(it))
    + [:plan_card_of(owner, 0), :say, :mistype, :reconnect, :drop, :pass_time]
  ready = each(List<Caller>(), [owner], [(owner + 1) % 3], [owner, (owner + 1) % 3])
  opening = ready.flat_map(caller => [(caller, Probe.make(:plan(5))), (caller, Probe.make(:ready))])
  for caller in 0..4 {
    for probe in probes { world.expect_no_leak(owner, opening + [(caller, probe)]) }
  }
}

test "whatever anyone does in any hour, nothing that they're sent depends on a rival's plan" (
  hour: Hour,
  owner: Player,
  probes: Probes,
) {
  World.drafted(hour).expect_no_leak(owner, probes)
}

test "no rival learns of a player's trials, even by rehearsing" (trials: Trials) {
  var world = World.drafted(1)
  for caller in 0..3 { world.make(caller, :plan(5)) }
  for (caller, trial) in trials {
    var before = world.cleared()
    world = before
    world.attempt(caller, :trial(trial))
    for other in [0, 1, 2, 3].filter(each => each != caller) {
      expect world.seen[other] == ""
      for line in ["rehearse", "look"] { expect world.ask(other, line) == before.ask(other, line) }
    }
  }
}

test "a trial while the mate stands in shows rivals just what Enter does" {
  var world = World.started()
  for _ in 0..10 {
    for caller in [0, 2] { world.make(caller, :pick(0)) }
    world.attempt(0, :pass_time)
  }

  var entered = world.cleared(), tried = world.cleared()
  entered.send(1, "")
  tried.attempt(1, :trial(each(Trial.rehearse, :guess(3, 4), :swap(0, 1))))
  expect entered.seen[0] == "Ship1 is back at the controls.\n"
  for other in [0, 2, 3] { expect tried.seen[other] == entered.seen[other] }
}
