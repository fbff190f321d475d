// These tests run the real main on a simulated network and clock, so a wait takes no time and a
// race can be repeated.
import tasks
import server/scenarios { checkpoint, close, send_sigterm, write_bytes }

fn with_server(scenario: fn()) {
  scenarios.run(main, settings: ["--listen", "127.0.0.1:8090"], scenario)
}

// Sends a line on the named connection, which stays open, and returns what arrives within a second.
fn send(player: Str, line: Str) -> Text { write_bytes(player, "{line}\n", 1s).bytes().utf8_lossy() }

fn receive(player: Str) -> Text { write_bytes(player, "", 1s).bytes().utf8_lossy() }

test "a player is greeted, forgiven a typo, and can hang up" with scenarios {
  with_server(() => {
    expect receive("ann").starts_with("DON'T TOUCH THAT DIAL\n")
    expect send("ann", "hlep") == "! I don't know that command. Try `help`.\n"
    expect send("ann", "help\r").contains("quit")

    reply = write_bytes("ann", "quit\nhelp\n", 1s)
    expect reply.bytes() == "Over and out.\n"
    expect reply.is_closed()
  })
}

test "an endless line closes the connection" with scenarios {
  with_server(() => {
    _ = receive("ann")
    expect send("ann", "x".repeat(600)) == "That line is too long. Over and out.\n"
  })
}

test "a shutdown tells an idle player, and doesn't wait for them" with scenarios {
  with_server(() => {
    _ = receive("ann")
    since = checkpoint()
    send_sigterm()
    expect since.exit_codes() == [0]
    expect checkpoint().at - since.at < 1000
    expect receive("ann") == "The server is closing down.\n"
  })
}

test "players gather in a game, which closes when the last one goes" with scenarios {
  with_server(() => {
    expect send("ann", "host Lulu").contains("Game 1: Lulu. You are Lulu.\n")
    expect send("ann", "host Again") == "! `leave` this game first.\n"
    expect send("bob", "games").ends_with("\nGame 1: Lulu\n")
    expect send("bob", "bot") == "! You're not in a game. Try `help`.\n"
    expect send("bob", "join 2 Rex") == "! There's no such game. Try `games`.\n"
    expect send("bob", "join 1 LULU") == "! That game already has a LULU.\n"
    expect send("bob", "join 1 Neptune").starts_with("Game 1: Lulu, Neptune. You are Neptune.\n")
    expect send("ann", "bot") == "Neptune drops anchor.\nKraken drops anchor.\n"

    close("ann")
    expect receive("bob") == "Kraken drops anchor.\nLulu has sailed away.\n"
    expect send("bob", "leave") == "You're back on shore.\n"
    expect send("bob", "games").starts_with("No game is waiting.")
  })
}

// `simulate` runs this many times. With `only: []` just the order of the server's tasks changes.
test "five players who join at once get the three free stations" with scenarios {
  with_server(() => {
    _ = send("ann", "host Lulu")
    replies = simulate(only: [], () => tasks.map_index(5, i => send("guest-{i}", "join 1 Ship{i}")))
    expect replies.count(reply => reply.contains("You are Ship")) == 3
    expect replies.count(reply => reply.contains("no room for another station")) == 2
  })
}
