// For the tests: lines that several of them expect, and ways to read what a player has been sent.

pub const nothing_said = "! Give something to say: `say Good luck`.\n"
pub const not_plain = "! A remark is up to 120 characters of plain text.\n"
pub const slow_down = "! Slow down: up to 10 remarks in 30 seconds.\n"

pub const quiet_warning =
  "You've been quiet for 25 minutes. Press Enter within 5 minutes to stay connected.\n"

pub const too_quiet = "You've been quiet for too long. Over and out.\n"

// The numbers of the cards in the last list on a screen.
pub fn cards_on(screen: Str) -> List<Text> {
  rows = (screen.split_text("\n\n").last() else "").lines().filter(line => line.starts_with("  "))
  rows.filter_map(row => "{try (try row.words().first()).to_int()}")
}

// The numbers of one station's cards, in the answer to `hands`.
pub fn hand_on(screen: Str, station: Str) -> List<Text> {
  rest = screen.cut_text("{station} holds ").1 else panic("that station wasn't listed")
  cards_on(rest.cut_text(" holds ").0)
}

// Only a player's own rows begin with a time, after two spaces.
pub fn rows_on(screen: Str) -> List<Text> {
  screen.lines().filter(line => line.starts_with("  :")).map(line => "{line}")
}

pub fn without_rows(screen: Str) -> Text {
  screen.lines().filter(line => not line.starts_with("  :")).join("\n")
}

// The card numbers and silences in the rows on a screen, as in "3 2 silence 1 silence".
pub fn order_on(screen: Str) -> Text { rows_on(screen).map(row => row.words().list()[1]).join(" ") }

// What follows the last `marker` on a screen, up to the end of its line.
pub fn last_after(screen: Str, marker: Str) -> Text? {
  "{try screen.lines().filter_map(line => line.cut_text(marker).1).last()}"
}

pub fn rejoin_line(screen: Str) -> Text {
  last_after(screen, "connect again and type: ") else panic("no key was given")
}

// The code in the line that a private game's players are shown.
pub fn code_on(screen: Str) -> Text {
  (last_after(screen, " NAME ") else panic("no code was given")).cut('`').0
}
