// Plays 200 whole games at once on the built server, each with three players and a computer.
// Half of them are private. The server's path is in PROGRAM, and a free port in PORT.
import exec
import net
import settings
import tasks

const games = 200
const players = 3
const slow_down = "! Slow down: up to 10 remarks in 30 seconds.\n"

type Player { socket: net.Conn, unread: Text = "" }

fn Player.send(self, line: Str) { @socket.add("{line}\n".bytes) }

// Returns what arrives up to the next `marker`.
fn Player.read_to(edit self, marker: Str) -> Text {
  while not @unread.contains(marker) {
    @unread.add((@socket.next() else panic("the server hung up")).utf8_lossy())
  }

  (before, after) = @unread.cut_text(marker)
  screen: Text = before
  @unread = "{after else ""}"
  if screen.contains("\n! ") { panic("a command was refused") }
  screen
}

// The numbers of the cards in the last list on a screen.
fn cards_on(screen: Str) -> List<Text> {
  last_list = screen.split_text("\n\n").last() else panic("an empty screen")
  rows = last_list.lines().filter(line => line.starts_with("  "))
  rows.map(row => "{row.words().first() else panic("a blank row")}")
}

fn gather(port: net.Port, opening: Str) -> List<Player> {
  var crew = List<Player>()
  for _ in 0..players { crew.push(Player { socket: net.connect("127.0.0.1", port) }) }
  crew[0].send("{opening} Ship0")
  _ = crew[0].read_to("Rivals can `join ")
  invitation = crew[0].read_to("`")
  for at in 1..players {
    crew[at].send("join {invitation.replace("NAME", "Ship{at}")}")
    _ = crew[at].read_to("You are")
  }

  crew[0].send("bot\nstart")
  crew
}

fn play_game(port: net.Port, opening: Str) {
  var crew = gather(port, opening)
  for _ in 0..3 {
    for round in 0..10 {
      for edit player in crew {
        crate = cards_on(player.read_to("Type `pick"))
        player.send("pick {crate[round % 2 * (crate.size - 1)]}")
      }
    }

    // Six cards always fit in the hour.
    for edit player in crew {
      hand = cards_on(player.read_to("Type `plan"))
      player.send("plan {[9, 0, 8, 1, 7, 2].map(at => hand[at]).join(" ")}")
      player.send("guess Neptune -60\nswap {hand[9]} {hand[0]}\nrehearse full\nready")
    }
  }

  var endings = Set<Text>()
  for edit player in crew {
    _ = player.read_to("=== On the air: the midnight show")
    ending = player.read_to("the waves")

    // Each player has rows of their own, and the rest is the same for all.
    endings.add(ending.lines().filter(line => not line.starts_with("  :")).join("\n"))
  }

  if endings.size != 1 { panic("the players were told different results") }
}

// The longest plan and guess, and far more rehearsals at once than an outbox could hold.
fn rehearse_at_length(port: net.Port) {
  var player = Player { socket: net.connect("127.0.0.1", port) }
  player.send("host Lulu\nbot\nbot\nbot\nstart")
  for _ in 0..10 {
    player.send("pick {cards_on(player.read_to("Type `pick"))[0]}")
  }

  gaps = " -1".repeat(60)
  player.send("plan{gaps}\nguess Kraken{gaps}{"\nrehearse full".repeat(1000)}")
  for _ in 0..1000 {
    if not player.read_to("Would take: ").contains("Guess for Kraken:{gaps}\n") {
      panic("a guess was lost")
    }
  }

  player.send("guess Kraken{" -1".repeat(166)}")
  _ = player.read_to("\n! That's 166 minutes")
}

// The longest remark, far more often than is allowed.
fn talk_at_length(port: net.Port) {
  var crew = gather(port, "host")
  remark = "📻".repeat(120)
  for batch in 0..100 {
    crew[0].send("say {remark}{"\nsay {remark}".repeat(99)}")
    for at in 0..100 {
      is_sent = batch == 0 and at < 10
      _ = crew[0].read_to(if is_sent { "Ship0 says: {remark}\n" } else { slow_down })
    }
  }

  crew[0].send("say {remark.repeat(2000)}")
  _ = crew[0].read_to("! A remark is up to 120 characters")

  // The third player has read none of it.
  crew[2].send("say Still here")
  _ = crew[0].read_to("Ship2 says: Still here\n")
  if crew[2].read_to("Ship2 says: Still here\n").count("Ship0 says: {remark}\n") != 10 {
    panic("a rival wasn't sent just ten remarks")
  }
}

fn main() {
  program = Env.get("PROGRAM") else panic("PROGRAM isn't set")
  port = settings.port("PORT") else panic("PORT isn't set")
  command = exec.any_program(program, ["--listen", "127.0.0.1:{port}"])
  :started(server) = exec.start(command, exec.Start { output: :pipe, error: :inherit })
    else panic("the server didn't start")
  if Exec.stream(server, :output)?.next() is none { panic("the server didn't start") }

  _ = tasks.map_index(games, at => play_game(port, if at % 2 == 0 { "host" } else { "private" }))

  // The longest line that's allowed, with the most entries that it can hold.
  var caller = Player { socket: net.connect("127.0.0.1", port) }
  caller.send("plan{" 1".repeat(253)}")
  _ = caller.read_to("! You're not in a game.")

  // The longest code that a line can hold.
  var host = Player { socket: net.connect("127.0.0.1", port) }
  host.send("private Lulu")
  _ = host.read_to("Game {games + 1}: Lulu.")
  caller.send("join {games + 1} Pest ".pad_end(511, 'X'))
  _ = caller.read_to("! That game is private.")

  rehearse_at_length(port)
  talk_at_length(port)

  if exec.stop(server, :term, 10s) is not :exited(0) { panic("the server didn't stop cleanly") }
}
