// What a player is shown of a game. `names` has one name for each station.
import ./broadcast { Broadcast }
import ./cards { Card }
import ./draft { rounds }
import ./forecast { Forecast }
import ./game { Foul, Game, hours }
import ./report { clock }
import ./sales
import ./schedule { Entry, Fault, Item, Schedule }

const hour_titles: [Text; hours] = ["the breakfast show", "the teatime show", "the midnight show"]

// The columns of a line about a card or a silence. Each width includes the gap after its text, and
// is stated just once, so no column has to know where another ends. These lines are from a plan and
// from a report's rows, which have to fit in 80 columns:
//
//   :05-:07   2  advert   3 min  Gleamo Toothpaste          ~ swell
//   :05-:07   2  advert  Gleamo Toothpaste        2 -> 0   0 x $6 = $0   ~ swell
table Column | width: Int {
  number     | 4
  kind       | 8
  length     | 8
  title      | 24  // The longest has 23 letters.
  audience   | 10
  earnings   | 14  // This fits $0, which is all that's earned on a row that a mark follows.
}

// The audience and the weather for the hour that's being prepared.
pub fn briefing(play: Game, names: [Text]) -> Text {
  hour = play.takings.size
  var lines: List<Text> = ["", "=== Hour {hour + 1} of {hours}: {hour_titles[hour]} ==="]
  lines.push("  listener  likes          patience  tuned to")
  for home in play.forecast.audience {
    name = home.listener.name.pad_end(10)
    likes = home.listener.likes.map(style => style.name).join(", ").pad_end(15)
    lines.push("  {name}{likes}{home.listener.patience} min     {names[home.first_station]}")
  }

  lines.push("The dial runs {names.join(" > ")}, and round again.")
  for station, name in names {
    lines.push("{name} will fade at {swells(play.forecast, station)}.")
  }

  lines.join("\n")
}

fn swells(forecast: Forecast, station: Int) -> Text {
  own = forecast.swells.filter(swell => swell.station == station)
  own.map(swell => span(swell.start, swell.end)).join(" and ")
}

fn span(start: Int, end: Int) -> Text { "{clock(start)}-{clock(end - 1)}" }

// What a station has to decide now, with the cards that it may use.
pub fn prompt(play: Game, names: [Text], station: Int) -> Text {
  hand = play.draft.hands[station]
  match play.stage() {
    :drafting => [
      "",
      "Pick {play.draft.rounds_done + 1} of {rounds}. You hold {summary(hand)}. In the crate:",
      card_list(play.forecast, play.draft.crates[station]),
      "Type `pick NUMBER`.",
    ].join("\n")
    :planning => [
      "",
      "Arrange your hour. You fade at {swells(play.forecast, station)}, and hold {summary(hand)}:",
      card_list(play.forecast, hand),
      "Type `plan` and the card numbers in order. A gap such as -3 is three minutes of silence.",
    ].join("\n")
    :over => verdict(play, names)
  }
}

fn summary(hand: [Card]) -> Text {
  if hand.is_empty() { return "nothing" }
  adverts = hand.count(card => card.content is :advert(_))
  "{hand.sum(card => card.minutes)} min, with {adverts.with_noun("advert", "adverts")}"
}

pub fn hands(play: Game, names: [Text]) -> Text {
  var lines = List<Text>()
  for station, hand in play.draft.hands {
    lines.push("{names[station]} holds {summary(hand)}.")
    if not hand.is_empty() { lines.push(card_list(play.forecast, hand)) }
  }

  lines.join("\n")
}

// What each station is told of the step that has just ended.
pub fn news(play: Game, names: [Text]) -> List<Text> {
  if play.stage() is not :over and play.draft.rounds_done > 0 {
    return List.filled(names.size, picks(play, names))
  }

  aired = play.last_broadcast else panic("a step has ended")
  account = report.account(aired, names).join("\n")
  next_hour = if play.stage() is :over { "" } else { "\n{briefing(play, names)}" }
  List.filled_by(names.size, station => {
    hour_report(play, names, account, rows(aired, station)) + next_hour
  })
}

fn picks(play: Game, names: [Text]) -> Text {
  List
    .filled_by(names.size, station => {
      card = play.draft.hands[station].last() else panic("a round has been played")
      "{names[station]} took {card.title} ({kind(card)}, {card.minutes} min)."
    })
    .join("\n")
}

fn card_list(forecast: Forecast, list: [Card]) -> Text {
  list
    .sorted_by(card => (kind(card), card.number))
    .map(card => {
      var line = "  "
      add_item(edit line, :card(card), with_length: true)
      "{line}     {appeal(forecast, card)}"
    })
    .join("\n")
}

fn add_item(edit line: Text, item: Item, with_length: Bool) {
  (number, what, title) = match item {
    :card(card) => (two_wide(card.number), kind(card), card.title[..])
    :silence(_) => ("", "silence", "")
  }

  add_column(edit line, :number, number)
  add_column(edit line, :kind, what)
  if with_length {
    add_column(edit line, :length, "{two_wide(item.minutes())} min")
  }

  add_column(edit line, :title, title)
}

// All that goes in a column is ASCII, so its size is its width.
fn add_column(edit line: Text, column: Column, text: Str) {
  line.add(text)
  for _ in text.size..column.width { line.push(' ') }
}

fn two_wide(number: Int) -> Text {
  if number < 10 { " {number}" } else { "{number}" }
}

fn kind(card: Card) -> Text {
  match card.content {
    :programme(style) => style.name
    :advert(_) => "advert"
  }
}

fn appeal(forecast: Forecast, card: Card) -> Text {
  match card.content {
    :programme(style) => forecast.fans_of(style).with_noun("fan", "fans")
    :advert(fee) => "${fee} a head, {forecast.patient_for(card.minutes)} can bear it"
  }
}

// This is secret, so it's only for the station's own player.
pub fn own_plan(play: Game, station: Int) -> Text? {
  order = running_order(play.forecast, station, try play.plan_of(station))
  if play.has_decided(station) { return order }
  [
    order,
    "Try it in private with `rehearse`, `guess NAME 15 9 -2 8` and `swap 7 4`.",
    "Type `ready`, or `plan` again.",
  ].join("\n")
}

fn running_order(forecast: Forecast, station: Int, plan: Schedule) -> Text {
  lines = draw_plan(forecast, station, plan, (line, slot) => {
    add_item(edit line, plan.items[slot.index], with_length: true)
    line.add("   ")
  })

  lines.join("\n")
}

// A row for each item of a station's hour: who heard its first minute and its last, and what it
// earned.
fn rows(aired: Broadcast, station: Int) -> List<Text> {
  plan = aired.schedules[station]
  draw_plan(aired.forecast, station, plan, (line, slot) => {
    first = aired.audience_of(station, slot.start).size
    last = aired.audience_of(station, slot.end - 1).size
    earnings = match sales.sale(aired, station, slot.index) {
      some(sold) => "{sold.hearers.size} x ${sold.fee} = ${sold.dollars}"
      none => ""
    }

    add_item(edit line, plan.items[slot.index], with_length: false)
    add_column(edit line, :audience, "{two_wide(first)} -> {last}")
    add_column(edit line, :earnings, earnings)
  })
}

// The item at `index` of a plan airs from `start` until just before `end`.
type Slot { index: Int, start: Int, end: Int }

// A line for each item, with its span, the caller's columns, and a mark if a swell hits it.
fn draw_plan(
  forecast: Forecast,
  station: Int,
  plan: Schedule,
  add_columns: fn(edit Text, Slot),
) -> List<Text> {
  List.filled_by(plan.items.size, index => {
    start = plan.start_of(index)
    end = start + plan.items[index].minutes()
    var line = "  {span(start, end)}  "
    add_columns(edit line, Slot { index, start, end })
    if is_hit(forecast, station, start, end) { line.add("~ swell") }
    line.truncate(line.trim_end().size)
    line
  })
}

fn is_hit(forecast: Forecast, station: Int, start: Int, end: Int) -> Bool {
  List.filled_by(end - start, at => forecast.is_faded(station, start + at)).has(true)
}

// This is secret, so it's only for the viewer. `guesses` has an order for every station.
pub fn rehearsal(
  tried: Broadcast,
  names: [Text],
  viewer: Int,
  guesses: [List<Entry>],
  is_full: Bool,
) -> Text {
  var lines: List<Text> = ["=== Rehearsal ==="]
  for station, name in names {
    if station != viewer { lines.push(guess(name, guesses[station])) }
  }

  if is_full { lines.append(report.account(tried, names)) }
  lines.append(rows(tried, viewer))
  takings =
    List.filled_by(names.size, station => { "{names[station]} ${sales.takings(tried, station)}" })

  lines.push("Would take: {takings.join(", ")}.")
  lines.join("\n")
}

pub fn guess(rival: Str, order: [Entry]) -> Text {
  words = order.map(entry => match entry {
    :card(number) => "{number}"
    :gap(minutes) => "-{minutes}"
  })

  "Guess for {rival}: {words.join(" ")}"
}

// The account of the latest hour, the viewer's own rows and the scores, or none if nothing has
// aired.
pub fn last_hour(play: Game, names: [Text], viewer: Int) -> Text? {
  aired = try play.last_broadcast
  hour_report(play, names, report.account(aired, names).join("\n"), rows(aired, viewer))
}

fn hour_report(play: Game, names: [Text], account: Str, own_rows: [Text]) -> Text {
  var lines: List<Text> = ["", "=== On the air: {hour_titles[play.takings.size - 1]} ==="]
  lines.push(account)
  lines.extend(own_rows)
  lines.push("Takings so far:")
  for station, name in names {
    hourly = play.takings.map(paid => "${paid[station]}").join(" + ")
    total = if play.takings.size > 1 { " = ${play.total(station)}" } else { "" }
    lines.push("  {name.pad_end(14)}{hourly}{total}")
  }

  lines.join("\n")
}

fn verdict(play: Game, names: [Text]) -> Text {
  leaders = play.leaders()
  winners = leaders.map(station => names[station]).join(" and ")
  verb = if leaders.size == 1 { "rules" } else { "share" }
  "\nClosedown. {winners} {verb} the waves, with ${play.total(leaders[0])}."
}

// It rounds down, so a player has at least as long as they're told. The clock is only checked once
// a second, so `left` can be just below zero.
pub fn clock_warning(left: Duration) -> Text {
  seconds = max(left.seconds(), 0)
  time = if seconds < 60 {
    seconds.with_noun("second", "seconds")
  } else {
    (seconds / 60).with_noun("minute", "minutes")
  }

  "A rival is waiting. You have {time}."
}

pub fn foul(committed: Foul) -> Text {
  match committed {
    :wrong_stage(:drafting) => "The draft isn't over yet."
    :wrong_stage(:planning) => "The draft is over. It's time to `plan`."
    :wrong_stage(:over) => "The game is over."
    :already_decided => "You've already decided, and that's final."
    :not_in_crate(number) => "Card {number} isn't in your crate."
    :no_plan => "Make a `plan` first."
    :nothing_to_swap => "Give two different cards, with at least one in your plan."
  }
}

pub fn fault(found: Fault) -> Text {
  match found {
    :not_yours(number) => "You don't hold card {number}."
    :repeated(number) => "Card {number} can only air once."
    :too_long(minutes) => "That's {minutes} minutes, which is {minutes - schedule.hour} too many."
  }
}
