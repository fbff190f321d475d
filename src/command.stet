// What a player can type.
import unicode
import ./cards { Minutes }
import ./schedule { Entry }

// Rivals see a station's name in their reports, so it can't hold anything that passes for more.
pub type StationName = Text
  where 1 <= it.size <= 12 and it.bytes.all(byte => byte.is_letter() or byte.is_digit())

// Rivals see a remark too, so it can't start a line of its own or rewrite the name before it.
pub type Remark = Text where 1 <= it.char_count() <= 120 and is_plain(it)

pub type Command =
  | help
  | rules
  | quit
  | games
  | host(StationName)
  | private(StationName)
  | join(room: Int, name: Text, code: Text?)  // `State.join` checks the name, and says why.
  | rejoin(room: Int, key: Text)
  | leave
  | aboard(Order)

// A command that's for the game that the player is in.
pub type Order =
  | bot
  | start
  | pick(Int)
  | plan(List<Entry>)
  | rehearse(is_full: Bool)
  | guess(rival: Text, entries: List<Entry>)  // With no entries, it's the usual guess again.
  | swap(one: Int, other: Int)
  | ready
  | look
  | hands
  | report
  | say(Remark)
  | show(page: Text)  // The answer to a command that needs no game, such as `help`.

// A command that can't be carried out, with what to tell the player. Its changes are dropped.
pub data Refusal { message: Text }

pub const join_usage = "Give the game and a one-word name: `join 1 Veronica`."
pub const remark_limits = "A remark is up to 120 characters of plain text."

pub const help = """
  Finding a game
    games                list the open games that are waiting for stations
    host NAME            open a game, and give your station a name
    join GAME NAME       join one
    private NAME         open a game that isn't listed, with a code to give your friends
    join GAME NAME CODE  join one of those
    bot                  add a station that the computer runs (anyone aboard can)
    start                begin, with two to four stations (anyone aboard can)
    rejoin GAME KEY      get your station back after you've been cut off
  Playing
    pick NUMBER          take a card from the crate
    plan 7 23 -2 4       air these cards in order, where -2 is two minutes of silence
    rehearse             try your plan in private, against a guess at each rival's
    rehearse full        the same, with the minute-by-minute account
    guess NAME 15 9 -2 8 say what you think a rival will air, for your rehearsals
    guess NAME           go back to the usual guess
    swap 7 4             exchange two cards in your plan, or bring one in, and rehearse
    ready                lock in your plan
    hands                what every station has drafted
    report               the account of the last hour again
  At any time
    rules                how to play
    look                 where things stand, and what you have to decide (or just press Enter)
    say Good luck, all!  talk to the players of your game, in up to 120 characters
                         (up to 10 remarks in 30 seconds)
    leave                give up your station
    quit                 leave, and hang up
  """

pub const rules = """
  Two to four ships broadcast to twelve listeners for three hours. The most money wins.

  DRAFT. Each hour, everyone takes a card from a crate and passes it on, ten times. A card is a
  record (beat, soul or folk), some chatter or an advert. Everyone sees what you take.

  PLAN. Arrange your cards in secret. You needn't use them all. They can't run past the hour, and
  any minutes that you don't fill are silence.

  REHEARSE. Until you're ready, `rehearse` shows what your plan would earn if each rival aired your
  `guess` for them. The usual guess alternates their programmes with their adverts, in the order
  drafted. `swap` changes two cards and rehearses again. Rivals see nothing, and the clock runs on.

  LISTENERS. Each likes two things, and stays while you play either. Anything else is dull, adverts
  too. Patience is how many dull minutes in a row they'll sit through: one more and they're bored.
  Silence bores them at once, and a swell that fades your signal drives everyone away.

  THE DIAL. A listener who leaves turns to the next station that's playing something they like. If
  there's none, they switch off until there is.

  MONEY. An advert pays its fee for each listener who hears every minute of it. So play your best
  record during a rival's break, and then sell to the listeners that it brings you.

  THE CLOCK. Once a rival is waiting, you have a minute to pick, or five for a plan or an hour's
  first pick. Then the ship's mate plays for you until you press Enter.
  """

pub fn parse(line: Str) -> Command fails Refusal {
  words = line.words().list()
  verb = (words.first() else return :aboard(:look)).lower_ascii()
  match (verb[..], words[1..]) {
    ("help", []) => :help
    ("rules", []) => :rules
    ("quit", []) => :quit
    ("games", []) => :games
    ("host", [name]) => :host(station_name(name))
    ("private", [name]) => :private(station_name(name))
    ("host" | "private", _) => fail Refusal {
      message: "Give your station a one-word name: `{verb} Caroline`.",
    }
    ("join", [room, name]) => :join(number(room), name, none)
    ("join", [room, name, code]) if room.to_int() is some(game) => :join(game, name, code)
    ("join", _) => fail Refusal { message: join_usage }
    ("rejoin", [room, key]) => :rejoin(number(room), key)
    ("leave", []) => :leave
    ("bot", []) => :aboard(:bot)
    ("start", []) => :aboard(:start)
    ("pick", [card]) => :aboard(:pick(number(card)))
    ("pick", _) => fail Refusal { message: "Give one card's number: `pick 7`." }
    ("plan", []) => fail Refusal { message: "Give the cards in order: `plan 7 23 -2 4`." }
    ("plan", entries) => :aboard(:plan(entries.map(entry)))
    ("rehearse", []) => :aboard(:rehearse(false))
    ("rehearse", [word]) if word.equals_no_case_ascii("full") => :aboard(:rehearse(true))
    ("rehearse", _) => fail Refusal { message: "Type `rehearse`, or `rehearse full`." }
    ("guess", [rival, ..]) if words[2..].all(word => word.to_int() is not none) =>
      :aboard(:guess(rival, words[2..].map(entry)))
    ("guess", _) => fail Refusal {
      message: "Give a rival, and their cards in order: `guess Veronica 15 9 -2 8`.",
    }
    ("swap", [one, other]) if is_card(one) and is_card(other) =>
      :aboard(:swap(number(one), number(other)))
    ("swap", _) => fail Refusal { message: "Give two cards' numbers: `swap 7 4`." }
    ("ready", []) => :aboard(:ready)
    ("look", []) => :aboard(:look)
    ("hands", []) => :aboard(:hands)
    ("report", []) => :aboard(:report)
    ("say", _) => :aboard(:say(remark(line.trim_start()[verb.size..])))
    else => fail Refusal { message: "I don't know that command. Try `help`." }
  }
}

pub fn station_name(word: Str) -> StationName {
  StationName.of(word) else fail Refusal { message: "A name is 1 to 12 letters or digits." }
}

fn remark(rest: Str) -> Remark {
  text = unicode.trim(rest)
  if text.is_empty() {
    fail Refusal { message: "Give something to say: `say Good luck`." }
  }

  Remark.of(text) else fail Refusal { message: remark_limits }
}

fn is_plain(text: Str) -> Bool { not text.char_list().any(is_control) }

// `Char.is_unsafe_to_print` would also refuse the direction marks of ordinary Arabic and Hebrew.
table is_control(char: Char) -> Bool {
  '\u{0}'..='\u{1f}'      => true
  '\u{7f}'..='\u{9f}'     => true
  '\u{2028}'..='\u{202e}' => true  // Line and paragraph separators, embeddings and overrides.
  '\u{2066}'..='\u{2069}' => true  // Isolates.
  else                    => false
}

fn entry(word: Str) -> Entry {
  gap = word.strip_prefix("-") else return :card(number(word))
  :gap(Minutes.of(number(gap)) else fail Refusal { message: "A gap is from -1 to -60." })
}

fn is_card(word: Str) -> Bool { word.to_int() is not none and not word.starts_with("-") }

fn number(word: Str) -> Int {
  word.to_int() else fail Refusal { message: "That needs a number. Try `help`." }
}

expect parse("  HELP ") == :help
expect parse("help me") fails Refusal { .. }
expect parse("") == :aboard(:look)
expect parse("plan 7 -2 4") == :aboard(:plan([:card(7), :gap(2), :card(4)]))
expect parse("plan {each("-0", "-61", "--1", "-", "x")}") fails Refusal { .. }
expect parse("REHEARSE Full") == :aboard(:rehearse(true))

expect parse("rehearse {each("7", "fully", "full full")}") fails Refusal {
  message: "Type `rehearse`, or `rehearse full`.",
}

expect parse("guess rex 7 -2") == :aboard(:guess("rex", [:card(7), :gap(2)]))
expect parse("guess Rex -61") fails Refusal { message: "A gap is from -1 to -60." }

expect parse("guess {each("", "Radio London", "Rex 7 x")}") fails Refusal {
  message: "Give a rival, and their cards in order: `guess Veronica 15 9 -2 8`.",
}

expect parse("swap 7 4") == :aboard(:swap(7, 4))

expect parse("swap {each("", "7", "7 4 2", "7 x", "-2 4")}") fails Refusal {
  message: "Give two cards' numbers: `swap 7 4`.",
}

expect parse("join 3 Radio390") == :join(3, "Radio390", none)
expect parse("join 3 Rex AbCd1234") == :join(3, "Rex", "AbCd1234")
expect parse("join 3 Radio London abcd1234") fails Refusal { .. }
expect parse("join 99999999999999999999 Rex") fails Refusal { .. }
expect parse("host {each("ThirteenChars", "a->b", "\u{1b}c", "Café")}") fails Refusal { .. }

expect parse(" SAY \t Hello,  Luxy \u{3000}\r") == :aboard(:say("Hello,  Luxy"))
expect parse("say say") == :aboard(:say("say"))
expect parse("sayonara") fails Refusal { message: "I don't know that command. Try `help`." }

expect parse("say{each("", "   ", " \u{a0}")}") fails Refusal {
  message: "Give something to say: `say Good luck`.",
}

test "a remark has up to 120 characters, however many bytes they take" {
  letter = each("x", "é", "海", "📻")
  expect parse("say  {letter.repeat(120)} ") is :aboard(:say(said)) and said == letter.repeat(120)
  expect parse("say {letter.repeat(121)}") fails Refusal {
    message: "A remark is up to 120 characters of plain text.",
  }
}

test "a remark may hold the joiners and marks that some languages need" {
  text = each("می\u{200c}روم", "👩\u{200d}✈", "שלום!\u{200f}", "a\u{200e}\u{61c}b", "Oui\u{a0}!")
  expect parse("say {text}") is :aboard(:say(said)) and said == text
}

test "a remark holds nothing else that's unsafe to send to a terminal" {
  for code in 0..0x2100 {
    char = Char.of(u32(code)) else panic("these are all characters")
    is_mark = code is 0x61c | 0x200e | 0x200f
    expect (Remark.of("a{char}b") is none) == (char.is_unsafe_to_print() and not is_mark)
  }
}
