// Getting aboard and going ashore: open and private games, and rejoining.
import clock { FakeRandom }
import tasks
import server/scenarios { close, wait, write_bytes }
import ./main { draft_duel, pick_from, play_duel, receive, send, start_duel, with_server }
import ./reading { cards_on, code_on, last_after, rejoin_line }
import ./state { Caller, Choice, Probe, World }

// ---- Open games ----

test "players gather in a game, which closes when the last one goes" with scenarios {
  with_server(() => {
    expect send("ann", "host Lulu").contains("Game 1: Lulu. You are Lulu.\n")
    expect send("ann", "host Again") == "! `leave` this game first.\n"
    expect send("bob", "games").ends_with("\nGame 1: Lulu\n")
    expect send("bob", "bot") == "! You're not in a game. Try `help`.\n"
    expect send("bob", "join 2 Rex") == "! There's no such game. Try `games`.\n"
    expect send("bob", "join 1 LULU") == "! That game already has a LULU.\n"
    expect send("bob", "join 1 Neptune").starts_with("Game 1: Lulu, Neptune. You are Neptune.\n")
    expect send("ann", "bot") == "Neptune drops anchor.\nKraken drops anchor.\n"

    close("ann")
    expect receive("bob") == "Kraken drops anchor.\nLulu has sailed away.\n"
    expect send("bob", "leave") == "You're back on shore.\n"
    expect send("bob", "games").starts_with("No game is waiting.")
  })
}

// `simulate` runs this many times. With `only: []` just the order of the server's tasks changes.
test "five players who join at once get the three free stations" with scenarios {
  with_server(() => {
    _ = send("ann", "host Lulu")
    replies = simulate(only: [], () => tasks.map_index(5, i => send("guest-{i}", "join 1 Ship{i}")))
    expect replies.count(reply => reply.contains("You are Ship")) == 3
    expect replies.count(reply => reply.contains("no room for another station")) == 2
  })
}

test "`games` lists the newest 20 that are waiting and have a free station" with scenarios {
  with_server(() => {
    for number in 1..=22 { _ = send("host-{number}", "host Lulu") }
    _ = receive("ann")
    expect send("ann", "games") == List.filled_by(20, at => "Game {at + 3}: Lulu\n").join("")
    _ = send("host-22", "bot\nbot\nbot")
    _ = send("host-21", "bot\nstart")
    expect send("ann", "games") == List.filled_by(20, at => "Game {at + 1}: Lulu\n").join("")
  })
}

// ---- Private games ----

const keep_out = "! That game is private. Check its code.\n"

test "a stranger can't start a private game before the host's friend arrives" with scenarios {
  with_server(() => {
    screen = send("ann", "private Caroline")
    expect screen.contains("Game 1: Caroline. You are Caroline.\nRivals can `join 1 NAME ")
    code = code_on(screen)
    expect send("eve", "games").ends_with("\nNo game is waiting. Open one with `host NAME`.\n")
    for line in ["join 1 Pest", "join 1 Caroline", "join 1 Pest {code[..7]}"] {
      expect send("eve", line) == keep_out
    }

    expect send("eve", "bot\nstart") == "! You're not in a game. Try `help`.\n".repeat(2)
    expect receive("ann") == ""
    expect send("eve", "join 1 Veronica {code.upper_ascii()}").contains("You are Veronica.")
    expect receive("ann") == "Veronica drops anchor.\n"
  })
}

test "a code outlasts the player who opened the game, and is never a key" with scenarios {
  with_server(() => {
    code = code_on(send("ann", "private Caroline"))
    _ = send("bob", "join 1 Veronica {code}")
    _ = send("ann", "leave")
    expect send("ann", "games").starts_with("No game is waiting.")
    expect code_on(send("bob", "look")) == code

    line = rejoin_line(send("bob", "bot\nstart"))
    expect send("ann", "join 1 Caroline {code}") == "! That game has already started.\n"
    expect send("ann", "join 1 Caroline") == keep_out

    guess = write_bytes("ann", "rejoin 1 {code}\n", 1s)
    expect guess.bytes() == "No game has that number and key. Over and out.\n"
    expect guess.is_closed()
    expect send("bob-again", line).contains("You are Veronica.")
  })
}

test "an open game takes no code, and a private one takes a one-word name" with scenarios {
  with_server(() => {
    expect send("ann", "host Caroline").contains("Rivals can `join 1 NAME`, or")
    _ = receive("bob")
    for line in ["join 1 Radio London", "join 1 St. Mary", "join the first game"] {
      expect send("bob", line) == "! Give the game and a one-word name: `join 1 Veronica`.\n"
    }

    expect send("bob", "join 1 London").contains("You are London.")
    expect send("bob", "start").contains("Pick 1 of 10")

    _ = receive("cy")
    for name in ["Radio London", ""] {
      expect send("cy", "private {name}")
        == "! Give your station a one-word name: `private Caroline`.\n"
      expect send("cy", "host {name}") == "! Give your station a one-word name: `host Caroline`.\n"
    }

    expect send("cy", "private Bad!") == send("cy", "host Bad!")

    expect send("bob", "private Again") == "! `leave` this game first.\n"
    expect send("cy", "private London").starts_with("Game 2: London.")
  })
}

test "a join with several faults is told of the first" with scenarios {
  with_server(() => {
    _ = send("ann", "host Caroline")
    _ = send("bob", "private Veronica")
    _ = receive("cy")
    usage = "Give the game and a one-word name: `join 1 Veronica`."
    bad_name = "A name is 1 to 12 letters or digits."
    for (caller, line, refusal) in [
      ("cy", "join x Luxy", "That needs a number. Try `help`."),
      ("cy", "join x Bad!", "That needs a number. Try `help`."),
      ("cy", "join x Luxy abc", usage),
      ("cy", "join 1 Bad! abc", usage),
      ("cy", "join 9 Bad!", bad_name),
      ("cy", "join 9 Bad! abc", bad_name),
      ("cy", "join 2 Bad! abc", bad_name),
      ("cy", "join 9 Luxy abc", "There's no such game. Try `games`."),
      ("bob", "join 1 Luxy abc", usage),
      ("bob", "join 1 Bad!", bad_name),
      ("bob", "join 1 Luxy", "`leave` this game first."),
      ("bob", "join 9 Luxy", "`leave` this game first."),
      ("ann", "join 2 Luxy abc", "`leave` this game first."),
    ] {
      expect send(caller, line) == "! {refusal}\n"
    }
  })
}

test "each private game has a code of its own, of eight lower-case letters or digits"
    with scenarios {
  with_server(() => {
    codes = List.filled_by(30, at => code_on(send("host-{at}", "private Lulu")))
    expect Set.of(codes).size == 30 and codes.all(code => code.size == 8)
    expect codes.join("").bytes.all(byte => byte is 'a'..='z' | '0'..='9')
    expect Set.of(codes.join("").bytes).size > 30
    expect send("eve", "join 1 Pest {codes[1]}").ends_with(keep_out)
  })
}

test "private games don't crowd an open one off the list" with scenarios {
  with_server(() => {
    _ = send("ann", "host Lulu")
    for at in 0..20 { _ = send("host-{at}", "private Rex") }
    expect send("ann", "games") == "Game 1: Lulu\n"
  })
}

test "a friend with the code is refused as they would be in an open game" with scenarios {
  with_server(() => {
    code = code_on(send("ann", "private Lulu"))
    expect send("ann", "join 1 Rex {code}") == "! `leave` this game first.\n"
    expect send("bob", "join 1 LULU {code}").ends_with("! That game already has a LULU.\n")
    expect send("bob", "join 1 Bad! {code}") == "! A name is 1 to 12 letters or digits.\n"
    _ = send("ann", "bot\nbot\nbot")
    expect send("bob", "join 1 Rex {code}") == "! That game has no room for another station.\n"
    _ = send("ann", "leave")
    expect send("bob", "join 1 Rex {code}") == "! There's no such game. Try `games`.\n"
  })
}

test "of friends and strangers who join at once, only the friends get in" with scenarios {
  with_server(() => {
    code = code_on(send("ann", "private Lulu"))
    replies = simulate(only: [], () => tasks.map_index(6, i => {
      send("guest-{i}", "join 1 Ship{i} {if i % 2 == 0 { code } else { "" }}")
    }))

    for i, reply in replies {
      expect if i % 2 == 0 { reply.contains("You are Ship{i}.") } else { reply.ends_with(keep_out) }
    }
  })
}

// Callers 0 and 1 are in a private game, and have given these commands since. Returns its code too.
fn World.among_friends(lines: [Str]) -> (World, Text) {
  var world = World()
  world.send(0, "private Ship0")
  code = code_on(world.seen[0])
  world.send(1, "join 1 Ship1 {code}")
  expect world.seen[1].contains("You are Ship1.")
  for line in lines { world.send(1, line) }
  (world, code)
}

type Guess = blank | start_of(Choice) | end_of(Choice) | one_wrong(Choice) | longer | own_code
type Intrusion = probe(Probe) | open_private | join_with(Guess) | rejoin_with(Guess)
type Intrusions = List<(Caller, Intrusion)> where it.size <= 16

// These come far closer to the code than a stranger could.
fn wrong_code(guess: Guess, code: Str, seen: Str) -> Text {
  match guess {
    :blank => ""
    :start_of(choice) => code[..choice % 8]
    :end_of(choice) => code[1 + choice % 8..]
    :one_wrong(choice) => {
      at = choice % 8
      "{code[..at]}{if code[at] == 'x' { "y" } else { "x" }}{code[at + 1..]}"
    }
    :longer => "{code}0"
    :own_code => (last_after(seen, " NAME ") else "00000000").cut('`').0
  }
}

fn World.intrude(edit self, caller: Caller, intrusion: Intrusion, code: Str) {
  match intrusion {
    :probe(probe) => @attempt(caller, probe)
    :open_private => @send(caller, "private Ship{caller}")
    :join_with(guess) => @send(caller, "join 1 Ship0 {wrong_code(guess, code, @seen[caller])}")
    :rejoin_with(guess) => @send(caller, "rejoin 1 {wrong_code(guess, code, @seen[caller])}")
  }
}

test "whatever anyone does, strangers don't enter, disturb or hear of a private game" (
  seed: u64,
  intrusions: Intrusions,
) with Random = FakeRandom { seed } {
  (gathered, code) = World.among_friends(each<List<Str>>([], ["bot", "bot"], ["start"]))
  var world = gathered
  for (caller, intrusion) in intrusions {
    before = copy world
    world.intrude(caller, intrusion, code)
    for stranger in 2..4 {
      expect not world.is_in_first_game(stranger)
      expect not world.seen[stranger].contains(code)
      expect not world.seen[stranger].contains("Game 1:")
    }

    if caller < 2 or intrusion is :probe(:pass_time) { continue }
    for friend in 0..2 {
      if before.is_in_first_game(friend) { expect world.seen[friend] == before.seen[friend] }
    }
  }
}

test "every wrong code gets the same refusal, whoever is aboard and however far they've got" {
  (world, code) = World.among_friends(each<List<Str>>([], ["bot", "bot"], ["start"]))
  var guesses: List<Guess> = [:blank, :longer]
  for at in 0..8 { guesses.append([:start_of(at), :end_of(at), :one_wrong(at)]) }
  name = each("Ship0", "Pest")
  for guess in guesses {
    var tried = world.cleared()
    tried.send(2, "join 1 {name} {wrong_code(guess, code, "")}")
    expect tried.seen == ["", "", "! That game is private. Check its code.\n", ""]
  }
}

// ---- Leaving and rejoining ----

test "the computer takes over from a player who leaves" with scenarios {
  with_server(() => {
    _ = pick_from("ann", start_duel().0)
    _ = send("bob", "leave")
    screen = receive("ann")
    expect screen.starts_with(
      "Veronica has sailed away, and the computer takes over.\nCaroline took "
    )
    expect pick_from("ann", screen).contains("Pick 3 of 10")
  })
}

test "a player who leaves without `ready` airs the plan that they had made" with scenarios {
  with_server(() => {
    (_, hers) = draft_duel()
    expect send("bob", "pick {cards_on(hers)[0]}") == "! The draft is over. It's time to `plan`.\n"
    _ = send("bob", "plan -60\nleave")
    expect receive("ann") == "Veronica has sailed away, and the computer takes over.\n"

    report = send("ann", "plan -60\nready")
    minutes = report.lines().filter(line => line.starts_with(":"))
    expect minutes.size == 60 and minutes.all(row => row.words().last() is some("..." | "~~~~~~"))
    expect report.contains("\n  Veronica      $0\n")
  })
}

test "a player who is cut off gets their station back with its key" with scenarios {
  with_server(() => {
    (first, theirs) = start_duel()
    close("bob")
    expect receive("ann") == "Veronica has lost contact.\n"
    expect pick_from("ann", first) == "Waiting for Veronica.\n"

    guess = write_bytes("eve", "rejoin 1 {"0".repeat(32)}\n", 1s)
    expect guess.bytes().ends_with("No game has that number and key. Over and out.\n")
    expect guess.is_closed()

    screen = send("bob", rejoin_line(theirs))
    expect screen.contains("You are Veronica.") and cards_on(screen) == cards_on(theirs)
    expect pick_from("bob", screen).contains("Pick 2 of 10")
  })
}

test "a player who is aboard can't rejoin, and keeps their connection" with scenarios {
  with_server(() => {
    (_, hers) = start_duel()
    expect send("bob", rejoin_line(hers)) == "! You're already in that game.\n"
    expect send("bob", "rejoin 9 abc") == "! `leave` this game first.\n"
    expect send("bob", "report") == "Nothing has aired.\n"
    expect receive("ann") == ""
  })
}

test "after closedown a player can rejoin and leave, and rivals aren't told" with scenarios {
  with_server(() => {
    crates = start_duel()
    endings = play_duel(crates, _ => "-60")
    verdict = "\nClosedown. Caroline and Veronica share the waves, with $0.\n"
    expect endings.0.ends_with(verdict) and endings.1.ends_with(verdict)

    close("bob")
    expect send("bob", rejoin_line(crates.1)).ends_with(verdict)
    expect send("bob", "leave") == "You're back on shore.\n"
    expect receive("ann") == ""
  })
}

test "connections that rejoin at once leave just one at the controls" with scenarios {
  with_server(() => {
    line = rejoin_line(start_duel().1)
    replies = simulate(only: [], () => tasks.map_index(3, i => {
      send("bob-{i}", line) + receive("bob-{i}")
    }))

    expect replies.count(reply => reply.contains("from another connection")) == 2
    expect receive("bob").contains("from another connection")
  })
}

test "a key has 32 digits, and nothing but the whole of it will do" with scenarios {
  with_server(() => {
    (ann, bob) = start_duel()
    line = rejoin_line(bob)
    expect line.size == "rejoin 1 ".size + 32 and line != rejoin_line(ann)

    _ = send("cy", "host Sal\nbot\nstart")
    guess = each(line[..10], line[..line.size - 1], "{line}0", line.replace("rejoin 1", "rejoin 2"))
    expect send("eve", guess).ends_with("No game has that number and key. Over and out.\n")
    expect receive("bob") == ""
  })
}

test "a key stops working when its player quits" with scenarios {
  with_server(() => {
    line = rejoin_line(start_duel().1)
    _ = send("bob", "quit")
    expect receive("ann").contains("the computer takes over")
    expect send("bob-again", line).contains("No game has that number and key.")
  })
}

test "a deserted game is kept for half an hour" with scenarios {
  with_server(() => {
    line = rejoin_line(send("ann", "host Lulu\nbot\nstart"))
    close("ann")
    wait(29m)
    expect send("ann", line).contains("Pick 1 of 10")
    close("ann")
    wait(31m)
    expect send("ann", line).contains("No game has that number and key.")
  })
}
