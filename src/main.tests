// These tests run the real main on a simulated network and clock, so a wait takes no time and a
// race can be repeated.
import server/scenarios { checkpoint, send_sigterm, write_bytes }

fn with_server(scenario: fn()) {
  scenarios.run(main, settings: ["--listen", "127.0.0.1:8090"], scenario)
}

// Sends a line on the named connection, which stays open, and returns what arrives within a second.
fn send(player: Str, line: Str) -> Text { write_bytes(player, "{line}\n", 1s).bytes().utf8_lossy() }

fn receive(player: Str) -> Text { write_bytes(player, "", 1s).bytes().utf8_lossy() }

test "a player is greeted, forgiven a typo, and can hang up" with scenarios {
  with_server(() => {
    expect receive("ann").starts_with("DON'T TOUCH THAT DIAL\n")
    expect send("ann", "hlep") == "! I don't know that command. Try `help`.\n"
    expect send("ann", "help\r").contains("quit")

    reply = write_bytes("ann", "quit\nhelp\n", 1s)
    expect reply.bytes() == "Over and out.\n"
    expect reply.is_closed()
  })
}

test "an endless line closes the connection" with scenarios {
  with_server(() => {
    _ = receive("ann")
    expect send("ann", "x".repeat(600)) == "That line is too long. Over and out.\n"
  })
}

test "a shutdown tells an idle player, and doesn't wait for them" with scenarios {
  with_server(() => {
    _ = receive("ann")
    since = checkpoint()
    send_sigterm()
    expect since.exit_codes() == [0]
    expect checkpoint().at - since.at < 1000
    expect receive("ann") == "The server is closing down.\n"
  })
}
