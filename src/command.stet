// What a player can type.

pub type Command = help | quit

// A command that can't be carried out, with what to tell the player. It changes nothing.
pub data Refusal { message: Text }

pub const help = """
  help               this list
  quit               hang up
  """

pub fn parse(line: Str) -> Command fails Refusal {
  words = line.words().list()
  verb = (words.first() else "").lower_ascii()
  match (verb[..], words.last_items(max(words.size - 1, 0))) {
    ("help", []) => :help
    ("quit", []) => :quit
    else => fail Refusal { message: "I don't know that command. Try `help`." }
  }
}

expect parse("  HELP ") == :help
expect parse("help me") fails Refusal { .. }
