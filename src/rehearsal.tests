// `rehearse`, `guess` and `swap`. That they tell rivals nothing is tested in secrecy.tests.
import clock { FakeRandom }
import tasks
import server/scenarios { checkpoint, close, wait }
import ./game
import ./main {
  draft_duel, draft_from, order_from, pick_from, receive, send, start_duel, wait_until, with_server,
}
import ./reading { cards_on, order_on, rejoin_line, rows_on }
import ./samples { advert, fan, record }
import ./state { Player, Trial, Trials, World }

const caroline = 0
const veronica = 1

fn carolines_hand() -> List<Card> {
  List.filled_by(6, at => record(at + 1, :soul, [4, 6, 5, 9, 10, 7][at]))
    + [record(7, :folk, 4), record(8, :folk, 4), advert(9, 6, 3), advert(10, 4, 2)]
}

// In the order drafted.
fn veronicas_hand() -> List<Card> {
  [advert(9, 9, 4), advert(10, 6, 3)]
    + List.filled_by(4, at => record(at + 1, :soul, 10))
    + [record(5, :folk, 8), advert(11, 4, 2), record(6, :beat, 7), record(7, :chatter, 3)]
}

// Ten records that nobody likes.
fn filler(first: Int) -> List<Card> { List.filled_by(10, at => record(first + at, :beat, 6)) }

// Caroline and Veronica have drafted these hands. Six soul fans start on Caroline, in a calm sea.
fn World.duel(hers: List<Card>, theirs: List<Card>) -> World {
  var world = World()
  world.send(caroline, "host Caroline")
  for line in ["join 1 Veronica", "start"] { world.send(veronica, line) }
  audience = [1, 2, 3, 3, 4, 5].map(patience => fan("Fan{patience}", :soul, patience, 0))
  world.replace_game(game.rigged(Forecast { stations: 2, audience, swells: [] }, [hers, theirs]))
  world
}

// ---- When a plan can be tried ----

// Each of the commands for trying a plan gets the refusal that `plan` does.
fn expect_trials_refused(player: Str, refusal: Str) {
  for line in ["plan 1", "rehearse", "rehearse full", "guess Rex", "guess Nobody 1", "swap 1 2"] {
    expect send(player, line) == "! {refusal}\n"
  }
}

test "rehearsing, guessing and swapping are allowed just when a plan is" with scenarios {
  with_server(() => {
    _ = receive("cy")
    expect_trials_refused("cy", "You're not in a game. Try `help`.")
    crates = start_duel()
    expect_trials_refused("ann", "The draft isn't over yet.")

    _ = draft_from(crates)
    for line in ["rehearse", "swap 1 2"] { expect send("ann", line) == "! Make a `plan` first.\n" }
    expect send("ann", "guess Veronica -5") == "Guess for Veronica: -5\n"
    _ = send("ann", "plan -60")
    expect send("ann", "rehearse").starts_with("=== Rehearsal ===\nGuess for Veronica: -5\n")
    expect receive("bob") == ""

    _ = send("ann", "ready")
    expect_trials_refused("ann", "You've already decided, and that's final.")
    _ = send("bob", "plan -60\nready")
    expect_trials_refused("bob", "The draft isn't over yet.")

    _ = send("cy", "host Sal\nbot")
    expect_trials_refused("cy", "The game hasn't started. Try `start`.")
    var screen = send("cy", "start")
    for _ in 0..3 {
      for _ in 0..10 { screen = pick_from("cy", screen) }
      screen = send("cy", "plan -60\nready")
    }

    expect_trials_refused("cy", "The game is over.")
  })
}

test "the help, the rules and the reply to a plan tell of rehearsing" with scenarios {
  with_server(() => {
    _ = draft_duel()
    for line in ["help", "rules", "plan -60"] {
      screen = send("ann", line)
      expect ["rehearse", "guess", "swap"].all(word => screen.contains(word))
    }
  })
}

test "rivals who guess, swap and rehearse at once each get what they would alone" with scenarios {
  with_server(() => {
    (anns, bobs) = draft_duel()
    players = ["ann", "bob"]
    scripts = [(anns, "Veronica", bobs), (bobs, "Caroline", anns)].map(((own, rival, theirs)) => {
      hand = cards_on(own)
      "plan {order_from(own)}\nguess {rival} {order_from(theirs)}\nswap {hand[0]} {hand[9]}"
    })

    replies = simulate(only: [], () => tasks.map_index(2, i => send(players[i], scripts[i])))
    for i, player in players {
      expect replies[i].contains("Would take: ") and replies[i] == send(player, scripts[i])
    }
  })
}

// ---- Rehearsals ----

test "a rehearsal shows who would hear an advertisement, and what it would earn" {
  var world = World.duel(carolines_hand(), filler(20))
  world.send(caroline, "plan 9")
  expect world.ask(caroline, "guess veronica -60") == "Guess for Veronica: -60\n"
  expect world.ask(caroline, "rehearse").lines() == [
    "=== Rehearsal ===",
    "Guess for Veronica: -60",
    "  :00-:02   9  advert  Brand 9                  6 -> 4   4 x $6 = $24",
    "  :03-:59      silence                          0 -> 0",
    "Would take: Caroline $24, Veronica $0.",
  ]
}

test "a full rehearsal adds the account, before the rows" {
  var world = World.duel(carolines_hand(), filler(20))
  world.send(caroline, "plan 1 9")
  (heading, rest) = world.ask(caroline, "rehearse").cut_text("  :00-")
  full = world.ask(caroline, "rehearse full")
  expect full.starts_with("{heading}Caroline starts with Fan1, ")
  expect full.ends_with(" to the off switch.\n  :00-{rest else panic("there are no rows")}")
  expect full.lines().count(line => line.starts_with(":")) == 60
}

test "a rehearsal has a guess for each rival, and everyone's takings, in dial order" {
  var world = World.drafted(1)
  world.send(1, "plan -60")
  lines = world.ask(1, "rehearse").lines().map(line => line.words().list().join(" "))
  expect lines[1..4].map(line => line.cut(':').0)
    == ["Guess for Ship0", "Guess for Ship2", "Guess for Neptune"]
  expect lines[4] == ":00-:59 silence 0 -> 0 ~ swell"
  expect lines[5].words().filter(word => not word.starts_with("$")).join(" ")
    == "Would take: Ship0 Ship1 Ship2 Neptune"
}

test "a rehearsal is the same whatever a rival does, and the rival is sent nothing" {
  var world = World.duel(carolines_hand(), filler(20))
  world.send(caroline, "plan 1 9")
  first = world.ask(caroline, "rehearse full")
  for line in ["plan 20 21", "guess Caroline 2 10", "swap 20 22", "rehearse", "ready"] {
    expect not world.ask(veronica, line).starts_with("!")
    world = world.cleared()
    expect world.ask(caroline, "rehearse full") == first
    for own in ["guess Veronica 20", "guess Veronica", "swap 1 9", "swap 1 9"] {
      expect not world.ask(caroline, own).starts_with("!")
    }

    expect world.seen[veronica] == ""
  }
}

// The lines from "Lulu starts with" to the last of a player's own rows.
fn account_and_rows(screen: Str) -> List<Text> {
  lines = screen.lines().map(line => "{line}")
  first = lines.find_where(line => line.contains(" starts with ")) else panic("there's no account")
  last = lines.find_last_where(line => line.starts_with("  :")) else panic("there are no rows")
  lines[first..last + 1]
}

test "an hour airs as it was rehearsed, if the guess was right" with scenarios {
  with_server(() => {
    first = draft_duel()
    _ = send("ann", "plan {order_from(first.0)}\nready")
    bobs = send("bob", "plan {order_from(first.1)}\nready")
    (mine, theirs) = draft_from((receive("ann"), bobs))
    old_report = send("ann", "report")

    _ = send("ann", "plan {order_from(mine)}\nguess Veronica {order_from(theirs)}")
    rehearsed = send("ann", "rehearse full")
    expect send("ann", "report") == old_report

    _ = send("bob", "plan {order_from(theirs)}\nready")
    expect receive("ann") == "A rival is waiting. You have 5 minutes.\n"
    real = send("ann", "ready")
    expect account_and_rows(real) == account_and_rows(rehearsed)
    expect real.starts_with(send("ann", "report"))

    scores = real.lines().filter(line => line.contains(" + $")).map(line => line.words().list())
    expect rehearsed.ends_with("Would take: Caroline {scores[0][3]}, Veronica {scores[1][3]}.\n")
    expect order_on(receive("bob")) == "{order_from(theirs)} silence"
  })
}

test "if everyone airs what a rehearsal's guesses said, it's just as it was rehearsed" (
  seed: u64,
  viewer: Player,
  trials: Trials,
) with Random = FakeRandom { seed } {
  var world = World.gathered()
  world.make(0, :start)
  for round in 0..10 {
    for caller in 0..3 { world.make(caller, :pick(round)) }
  }

  world.hands = world.seen.map(cards_on)
  world.make(viewer, :plan(7))
  for (_, trial) in trials { world.attempt(viewer, :trial(trial)) }
  rehearsed = world.ask(viewer, "rehearse full").lines().map(line => "{line}")
  for line in rehearsed[1..3] {
    (name, order) = line.trim_prefix("Guess for Ship").cut(':')
    rival = name.to_int() else panic("no rival was named")
    for typed in ["plan{order else ""}", "ready"] { world.send(rival, typed) }
  }

  world.send(viewer, "ready")
  (account, scores) = world.ask(viewer, "report").cut_text("\nTakings so far:\n")
  expect account.lines()[2..].join("\n") == rehearsed[3..rehearsed.size - 1].join("\n")
  takings = (scores else "").lines().map(line => line.words().list().join(" "))
  expect rehearsed.last() == "Would take: {takings.join(", ")}."
}

// Plays out the game, with these trials before each `ready`. Returns all else that's sent.
fn World.played_out(take self, trials: [(Player, Trial)]) -> List<Text> {
  players = [0, 1, 2].filter(caller => @is_in_first_game(caller))
  while not @first_room().is_over() {
    for _ in 0..10 {
      for caller in players { @make(caller, :pick(0)) }
    }

    @hands = @seen.map(cards_on)
    for caller in players { @make(caller, :plan(5)) }
    for (caller, trial) in trials {
      before = copy @seen[caller]
      @attempt(caller, :trial(trial))
      @seen[caller] = before
    }

    for caller in players { @make(caller, :ready) }
  }

  @seen
}

test "the computer plays the same three hours, however much its rival rehearses" {
  world = World.against_computer()
  var trials = List<(Player, Trial)>()
  for choice in 0..10 {
    trials.append([(0, :guess(3, choice)), (0, :rehearse), (0, :rehearse_full)])
  }

  plain = world.played_out([])
  expect plain[0].count("=== On the air") == 3
  expect world.played_out(trials) == plain
}

test "whoever guesses and rehearses, all else that's sent in the game is the same" (
  trials: Trials,
) {
  world = World.started()
  expect world.played_out(trials.filter(it => it.1 is not :swap(_, _))) == world.played_out([])
}

// ---- Guesses ----

test "the usual guess alternates programmes with advertisements, and skips what won't fit" {
  var world = World.duel(filler(20), veronicas_hand())
  world.send(caroline, "plan 20")
  expect world.ask(caroline, "rehearse").lines()[1] == "Guess for Veronica: 1 9 2 10 3 11 4 5 7"
}

test "a guess outlasts a new plan, until a bare `guess` brings the usual one back" {
  var world = World.duel(filler(20), veronicas_hand())
  world.send(caroline, "plan 20")
  usual = world.ask(caroline, "rehearse")
  expect world.ask(caroline, "guess Veronica 7 -2 9") == "Guess for Veronica: 7 -2 9\n"
  world.send(caroline, "plan 20")
  expect world.ask(caroline, "rehearse").lines()[1] == "Guess for Veronica: 7 -2 9"

  // Caroline's record drives all six fans to Veronica, and five of them can bear card 11.
  expect world.ask(caroline, "guess VERONICA 1 11 -5") == "Guess for Veronica: 1 11 -5\n"
  expect world.ask(caroline, "rehearse").ends_with("Would take: Caroline $0, Veronica $20.\n")

  expect world.ask(caroline, "guess Veronica") == "Guess for Veronica: 1 9 2 10 3 11 4 5 7\n"
  expect world.ask(caroline, "rehearse") == usual
}

test "a guess needs a rival and an order that they could air, or the earlier one stands" {
  var world = World.duel(carolines_hand()[..8] + filler(20)[..2], filler(9))
  expect world.ask(caroline, "guess Veronica 10 9") == "Guess for Veronica: 10 9\n"
  world.send(caroline, "plan 7")
  before = world.ask(caroline, "rehearse")
  (line, refusal) = each(
    ("guess Caroline", "You have no rival of that name."),
    ("guess caroline 7", "You have no rival of that name."),
    ("guess Nobody 1", "You have no rival of that name."),
    ("guess Bad! 9", "You have no rival of that name."),
    ("guess veronica 9 7", "Veronica doesn't hold card 7."),
    ("guess Veronica 9 9", "Card 9 can only air once."),
    ("guess Veronica 9 -55", "That's 61 minutes, which is 1 too many."),
  )
  expect world.ask(caroline, line) == "! {refusal}\n"
  expect world.ask(caroline, "rehearse") == before
}

test "a guess is for one rival, person or computer, and is its maker's alone" {
  var world = World.drafted(1)
  for caller in 0..2 { world.send(caller, "plan -60") }
  (mine, theirs) =
    (world.ask(0, "rehearse").lines().map(line => "{line}"), world.ask(1, "rehearse"))
  world.send(0, "guess neptune -7")
  world.send(0, "guess ship2 -8")
  expect world.ask(0, "rehearse").lines()[1..4]
    == [mine[1], "Guess for Ship2: -8", "Guess for Neptune: -7"]
  expect world.ask(1, "rehearse") == theirs
}

test "a guess outlasts a rejoin but not the hour, and swapping gains no time" with scenarios {
  with_server(() => {
    crates = start_duel()
    (mine, _) = draft_from(crates)
    _ = send("ann", "plan {order_from(mine)}\nguess Veronica -7")
    before = send("ann", "rehearse")
    close("ann")
    _ = send("ann", rejoin_line(crates.0))
    expect send("ann", "rehearse") == before

    began = checkpoint()
    _ = send("bob", "plan -60\nready")
    hand = cards_on(mine)
    var latest = ""
    for at in [0, 8, 1, 7, 2] {
      wait(50s)
      latest = send("ann", "swap {hand[9]} {hand[at]}")
      expect latest.ends_with(send("ann", "rehearse"))
    }

    wait_until(began, 298s)
    expect receive("bob") == ""
    wait(3s)
    bobs = receive("bob")
    expect bobs.starts_with("Caroline is out of time")
    aired = rows_on(receive("ann"))
    expect aired.map(row => row[..46]) == rows_on(latest).map(row => row[..46])
    expect aired.map(row => row[..46]) != rows_on(before).map(row => row[..46])

    anns = send("ann", "")
    _ = receive("bob")
    (_, theirs) = draft_from((anns, bobs))
    guess = send("ann", "plan -60\nrehearse").lines().first_where(line => line.starts_with("Guess"))
      else panic("there's no guess")
    expect "{guess}\n" == send("ann", "guess Veronica")
    expect guess.words().list()[3..].all(number => cards_on(theirs).has("{number}"))
  })
}

// ---- Swaps ----

test "a swap exchanges two cards or brings one in, and the last one that fitted airs" {
  var world = World.duel(carolines_hand(), filler(20))
  world.send(caroline, "plan 1 2 -40 3 -5")
  first = world.ask(caroline, "swap 1 3")
  expect order_on(first) == "3 2 silence 1 silence" and first == world.ask(caroline, "rehearse")
  expect first.contains("  :11-:50      silence") and first.contains("  :55-:59      silence")

  second = world.ask(caroline, "swap 4 1")
  expect order_on(second) == "3 2 silence 4" and second.contains("  :51-:59   4  ")
  no_pair = "Give two different cards, with at least one in your plan."
  for (line, refusal) in [
    ("swap 4 5", "That's 61 minutes, which is 1 too many."),
    ("swap 3 3", no_pair),
    ("swap 5 6", no_pair),
    ("swap 3 20", "You don't hold card 20."),
    ("swap 20 5", "You don't hold card 20."),
    ("swap 20 20", "You don't hold card 20."),
  ] {
    expect world.ask(caroline, line) == "! {refusal}\n"
  }

  world.send(caroline, "ready")
  world.send(veronica, "plan -60")
  world.send(veronica, "ready")
  expect order_on(world.ask(caroline, "report")) == "3 2 silence 4"
}

test "all the silence after the last card gives way to a swap, and no other gap does" {
  var world = World.duel(carolines_hand(), filler(20))
  world.send(caroline, each("plan -1 -2 1 -50 -2 -1", "plan -1 -2 1 -3", "plan -1 -2 1"))
  screen = world.ask(caroline, "swap 1 5")
  expect order_on(screen) == "silence silence 5 silence" and screen.contains("  :03-:12   5  ")
}

test "a plan of silence has nothing to swap" {
  var world = World.duel(carolines_hand(), filler(20))
  world.send(caroline, "plan -60")
  expect world.ask(caroline, "swap 1 2").starts_with("! Give two different cards")
}
