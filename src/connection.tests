// One connection, from its greeting to its end.
import tasks
import server/scenarios { Checkpoint, checkpoint, send_sigterm, wait, write_bytes }
import ./main { Terminal, burst, expect_heard, receive, send, start_duel, wait_until, with_server }
import ./reading { code_on, not_plain, quiet_warning, rejoin_line, too_quiet }

// ---- Lines ----

test "a player is greeted, forgiven a typo, and can hang up" with scenarios {
  with_server(() => {
    expect receive("ann").starts_with("DON'T TOUCH THAT DIAL\n")
    expect send("ann", "hlep") == "! I don't know that command. Try `help`.\n"
    expect send("ann", "help\r").contains("quit")

    reply = write_bytes("ann", "quit\nhelp\n", 1s)
    expect reply.bytes() == "Over and out.\n"
    expect reply.is_closed()
  })
}

test "an endless line closes the connection" with scenarios {
  with_server(() => {
    _ = receive("ann")
    expect send("ann", "x".repeat(600)) == "That line is too long. Over and out.\n"
  })
}

test "a line may have 512 bytes before its LF or CR LF, and no more" with scenarios {
  with_server(() => {
    ending = each("\n", "\r\n")
    _ = receive("ann")
    help = send("ann", "help")
    expect write_bytes("ann", "help".pad_end(512) + ending, 1s).bytes() == help

    reply = write_bytes("ann", "help".pad_end(513) + ending, 1s)
    expect reply.bytes() == "That line is too long. Over and out.\n" and reply.is_closed()
  })
}

test "a line may arrive in parts" with scenarios {
  with_server(() => {
    _ = receive("ann")
    help = send("ann", "help")
    (first, rest) = each(("he", "lp"), ("help".pad_end(512) + "\r", ""))
    expect write_bytes("ann", first, 1s).bytes() == ""
    expect send("ann", rest) == help
  })
}

test "a caller who closes their sending side gets every answer, and nothing more" with scenarios {
  with_server(() => {
    _ = receive("ann")
    help = send("ann", "help")
    caller = Terminal.open()
    _ = caller.catch_up()
    caller.type_in(burst(200, "help"))
    Net.shutdown(caller.socket)
    expect caller.catch_up() == help.repeat(200)
    var more = List<u8>()
    expect tasks.limit_waits(1s, () => Net.read(caller.socket, edit more, 1)) is :closed
  })
}

test "a remark that's longer than a line may be is refused, and none of it is run" with scenarios {
  with_server(() => {
    _ = start_duel()
    text = each("x".repeat(509), "海".repeat(170), "{" ".repeat(20_000)}leave")
    expect send("ann", "Say {text}\nsay Sorry") == "{not_plain}Caroline says: Sorry\n"
    expect receive("bob") == "Caroline says: Sorry\n"
    expect send("ann", "say{"x".repeat(600)}") == "That line is too long. Over and out.\n"
  })
}

test "a shutdown tells an idle player, and doesn't wait for them" with scenarios {
  with_server(() => {
    _ = receive("ann")
    since = checkpoint()
    send_sigterm()
    expect since.exit_codes() == [0]
    expect checkpoint().at - since.at < 1000
    expect receive("ann") == "The server is closing down.\n"
  })
}

// ---- Quiet callers ----

// The player is sent nothing until just before this time, and then this.
fn expect_sent_at(player: Str, began: Checkpoint, time: Duration, text: Str) {
  wait_until(began, time - 3s)
  expect receive(player) == ""
  wait_until(began, time + 1s)
  expect receive(player) == text
}

test "a caller who types nothing is warned at 25 minutes, and cut off at 30" with scenarios {
  with_server(() => {
    began = checkpoint()
    _ = receive("ann")
    expect_sent_at("ann", began, 25m, quiet_warning)
    expect_sent_at("ann", began, 30m, too_quiet)
  })
}

test "a player who is silent for half an hour is disconnected, and can rejoin" with scenarios {
  with_server(() => {
    line = rejoin_line(send("ann", "host Lulu\nbot\nstart"))
    wait(29m)
    expect receive("ann") == quiet_warning
    wait(2m)
    expect receive("ann") == too_quiet
    expect send("ann-again", line).contains("Pick 1 of 10")
  })
}

test "a host who waits for a friend is warned, and Enter keeps her game" with scenarios {
  with_server(() => {
    began = checkpoint()
    code = code_on(send("ann", "private Caroline"))
    expect_sent_at("ann", began, 25m, quiet_warning)
    wait_until(began, 29m)
    expect send("ann", "").starts_with("Game 1: Caroline.")
    wait_until(began, 40m)
    expect send("bob", "join 1 Veronica {code}").contains("You are Veronica.")
    expect receive("ann") == "Veronica drops anchor.\n"
    for minute in 41..=59 {
      wait_until(began, 1m * minute - 30s)
      expect_heard("bob", "say Hello?", ["ann"], "Veronica says: Hello?")
      if minute == 54 { expect_sent_at("ann", began, 54m, quiet_warning) }
    }

    expect_sent_at("ann", began, 59m, too_quiet)
    expect receive("bob") == "Caroline has sailed away.\n"
  })
}

type Lull = Int where 1 <= it <= 20  // In minutes.

// What Ann can do before a lull. Only the first two finish a line.
type Stir = presses_enter | ends_a_long_remark | types_a_letter | starts_a_long_remark | nothing
type Stirs = List<(Stir, Lull)> where it.size <= 6

test "whatever is typed or sent, the warning comes 25 minutes after my last line, and the end at 30" (
  stirs: Stirs,
) with scenarios {
  with_server(() => {
    _ = send("ann", "host Caroline")
    _ = send("bob", "join 1 Veronica")
    var quiet_for = 0
    for (stir, lull) in stirs {
      // Each part ends with a space, so that a long line always begins with the word `say`.
      typed = match stir {
        :presses_enter => "\n"
        :ends_a_long_remark => "say {"x".repeat(600)}\n"
        :types_a_letter => "say x "
        :starts_a_long_remark => "say {"x".repeat(600)} "
        :nothing => ""
      }

      _ = write_bytes("ann", typed, 1s)
      if typed.ends_with("\n") { quiet_for = 0 }
      expect not send("bob", "say Hello?").contains("quiet")
      wait(1m * lull + 1s)

      var expected = "Veronica says: Hello?\n"
      if quiet_for < 25 <= quiet_for + lull { expected.add(quiet_warning) }
      quiet_for += lull
      if quiet_for >= 30 { expected.add(too_quiet) }
      reply = write_bytes("ann", "", 1s)
      expect reply.bytes() == expected and reply.is_closed() == (quiet_for >= 30)
      if reply.is_closed() { break }
    }
  })
}

test "a server that was frozen still gives five minutes' warning" with scenarios {
  with_server(() => {
    _ = receive("ann")
    began = checkpoint()
    scenarios.main_host().pause(40m)
    wait_until(began, 40m + 1s)
    expect receive("ann") == quiet_warning
    expect_sent_at("ann", began, 45m, too_quiet)
  })
}

test "an Enter that was sent in time counts, though the server was frozen" with scenarios {
  with_server(() => {
    _ = send("ann", "host Caroline")
    wait(26m)
    expect receive("ann") == quiet_warning
    scenarios.main_host().pause(10m)
    expect send("ann", "") == ""
    wait(10m)
    reply = write_bytes("ann", "", 1s)
    expect reply.bytes().starts_with("Game 1: Caroline.") and not reply.is_closed()
  })
}

test "a full server doesn't cut off a quiet caller to make room" with scenarios {
  with_server(() => {
    _ = receive("ann")
    others = List.filled_by(1999, _ => {
      other = Terminal.open()
      other.type_in("games")
      other
    })

    wait(1m)
    expect receive("bob") == "The server is full. Try again later.\n"
    expect receive("ann") == "" and others.size == 1999
  })
}
