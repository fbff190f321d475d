// What a player can type.

// Rivals see a station's name in their reports, so it can't hold anything that passes for more.
pub type StationName = Text
  where 1 <= it.size <= 12 and it.bytes.all(byte => byte.is_letter() or byte.is_digit())

pub type Command =
  | help
  | quit
  | games
  | host(StationName)
  | join(room: Int, name: StationName)
  | leave
  | aboard(Order)

// A command that's for the game that the player is in.
pub type Order = bot | look

// A command that can't be carried out, with what to tell the player. It changes nothing.
pub data Refusal { message: Text }

pub const help = """
  Finding a game
    games              list the games that are waiting for stations
    host NAME          open a game, and give your station a name
    join GAME NAME     join one
    bot                add a station that the computer runs
  At any time
    look               where things stand, and what you have to decide (or just press Enter)
    leave              give up your station
    help, quit
  """

pub fn parse(line: Str) -> Command fails Refusal {
  words = line.words().list()
  verb = (words.first() else return :aboard(:look)).lower_ascii()
  match (verb[..], words[1..]) {
    ("help", []) => :help
    ("quit", []) => :quit
    ("games", []) => :games
    ("host", [name]) => :host(station_name(name))
    ("host", _) => fail Refusal { message: "Give your station a one-word name: `host Caroline`." }
    ("join", [room, name]) => :join(number(room), station_name(name))
    ("join", _) => fail Refusal { message: "Give the game and a one-word name: `join 1 Veronica`." }
    ("leave", []) => :leave
    ("bot", []) => :aboard(:bot)
    ("look", []) => :aboard(:look)
    else => fail Refusal { message: "I don't know that command. Try `help`." }
  }
}

fn station_name(word: Str) -> StationName {
  StationName.of(word) else fail Refusal { message: "A name is 1 to 12 letters or digits." }
}

fn number(word: Str) -> Int {
  word.to_int() else fail Refusal { message: "That needs a number. Try `help`." }
}

expect parse("  HELP ") == :help
expect parse("help me") fails Refusal { .. }
expect parse("") == :aboard(:look)
expect parse("join 3 Radio390") == :join(3, "Radio390")
expect parse("join 99999999999999999999 Rex") fails Refusal { .. }
expect parse("host {each("ThirteenChars", "a->b", "\u{1b}c", "Café")}") fails Refusal { .. }
