// What a player is shown of a game. `names` has one name for each station.
import ./broadcast { Broadcast }
import ./cards { Card }
import ./draft { rounds }
import ./forecast { Forecast }
import ./game { Foul, Game, hours }
import ./report { clock }
import ./sales
import ./schedule { Entry, Fault, Item, Schedule }

const hour_titles: [Text; hours] = ["the breakfast show", "the teatime show", "the midnight show"]

// The audience and the weather for the hour that's being prepared.
pub fn briefing(play: Game, names: [Text]) -> Text {
  hour = play.takings.size
  var lines: List<Text> = ["", "=== Hour {hour + 1} of {hours}: {hour_titles[hour]} ==="]
  lines.push("  listener  likes          patience  tuned to")
  for home in play.forecast.audience {
    name = home.listener.name.pad_end(10)
    likes = home.listener.likes.map(style => style.name).join(", ").pad_end(15)
    lines.push("  {name}{likes}{home.listener.patience} min     {names[home.first_station]}")
  }

  lines.push("The dial runs {names.join(" > ")}, and round again.")
  for station, name in names {
    lines.push("{name} will fade at {swells(play.forecast, station)}.")
  }

  lines.join("\n")
}

fn swells(forecast: Forecast, station: Int) -> Text {
  own = forecast.swells.filter(swell => swell.station == station)
  own.map(swell => span(swell.start, swell.end)).join(" and ")
}

fn span(start: Int, end: Int) -> Text { "{clock(start)}-{clock(end - 1)}" }

// What a station has to decide now, with the cards that it may use.
pub fn prompt(play: Game, names: [Text], station: Int) -> Text {
  hand = play.draft.hands[station]
  match play.stage() {
    :drafting => [
      "",
      "Pick {play.draft.rounds_done + 1} of {rounds}. You hold {summary(hand)}. In the crate:",
      card_list(play.forecast, play.draft.crates[station]),
      "Type `pick NUMBER`.",
    ].join("\n")
    :planning => [
      "",
      "Arrange your hour. You fade at {swells(play.forecast, station)}, and hold {summary(hand)}:",
      card_list(play.forecast, hand),
      "Type `plan` and the card numbers in order. A gap such as -3 is three minutes of silence.",
    ].join("\n")
    :over => verdict(play, names)
  }
}

fn summary(hand: [Card]) -> Text {
  if hand.is_empty() { return "nothing" }
  adverts = hand.count(card => card.content is :advert(_))
  "{hand.sum(card => card.minutes)} min, with {adverts.with_noun("advert", "adverts")}"
}

pub fn hands(play: Game, names: [Text]) -> Text {
  var lines = List<Text>()
  for station, hand in play.draft.hands {
    lines.push("{names[station]} holds {summary(hand)}.")
    if not hand.is_empty() { lines.push(card_list(play.forecast, hand)) }
  }

  lines.join("\n")
}

// What each station is told of the step that has just ended.
pub fn news(play: Game, names: [Text]) -> List<Text> {
  if play.stage() is not :over and play.draft.rounds_done > 0 {
    return List.filled(names.size, picks(play, names))
  }

  aired = play.last_broadcast else panic("a step has ended")
  account = report.account(aired, names).join("\n")
  next_hour = if play.stage() is :over { "" } else { "\n{briefing(play, names)}" }
  List.filled_by(names.size, station => {
    hour_report(play, names, account, rows(aired, station)) + next_hour
  })
}

fn picks(play: Game, names: [Text]) -> Text {
  List
    .filled_by(names.size, station => {
      card = play.draft.hands[station].last() else panic("a round has been played")
      "{names[station]} took {card.title} ({kind(card)}, {card.minutes} min)."
    })
    .join("\n")
}

fn card_list(forecast: Forecast, list: [Card]) -> Text {
  list
    .sorted_by(card => (kind(card), card.number))
    .map(card => { "  {card_line(card).pad_end(49)}{appeal(forecast, card)}" })
    .join("\n")
}

fn card_line(card: Card) -> Text {
  number = "{card.number}".pad_start(2)
  minutes = "{card.minutes}".pad_start(2)
  "{number}  {kind(card).pad_end(8)}{minutes} min  {card.title}"
}

fn kind(card: Card) -> Text {
  match card.content {
    :programme(style) => style.name
    :advert(_) => "advert"
  }
}

fn appeal(forecast: Forecast, card: Card) -> Text {
  match card.content {
    :programme(style) => forecast.fans_of(style).with_noun("fan", "fans")
    :advert(fee) => "${fee} a head, {forecast.patient_for(card.minutes)} can bear it"
  }
}

// This is secret, so it's only for the station's own player.
pub fn own_plan(play: Game, station: Int) -> Text? {
  order = running_order(play.forecast, station, try play.plan_of(station))
  if play.has_decided(station) { return order }
  [
    order,
    "Try it in private with `rehearse`, `guess NAME 15 9 -2 8` and `swap 7 4`.",
    "Type `ready`, or `plan` again.",
  ].join("\n")
}

// A schedule, with a warning on whatever a swell will hit.
fn running_order(forecast: Forecast, station: Int, plan: Schedule) -> Text {
  List
    .filled_by(plan.items.size, index => {
      start = plan.start_of(index)
      end = start + plan.items[index].minutes()
      line = "  {span(start, end)}  {item_line(plan.items[index])}"
      if is_hit(forecast, station, start, end) { "{line.pad_end(58)}~ swell" } else { line }
    })
    .join("\n")
}

fn is_hit(forecast: Forecast, station: Int, start: Int, end: Int) -> Bool {
  List.filled_by(end - start, at => forecast.is_faded(station, start + at)).has(true)
}

fn item_line(item: Item) -> Text {
  match item {
    :card(card) => card_line(card)
    :silence(minutes) => "    silence {"{minutes}".pad_start(2)} min"
  }
}

// A row for each item of a station's hour: who heard its first minute and its last, and what it
// earned. An advertisement that a swell hits earns $0, which leaves room for the warning.
fn rows(aired: Broadcast, station: Int) -> List<Text> {
  plan = aired.schedules[station]
  List.filled_by(plan.items.size, index => {
    start = plan.start_of(index)
    end = start + plan.items[index].minutes()
    first = "{aired.audience_of(station, start).size}".pad_start(2)
    last = aired.audience_of(station, end - 1).size
    var line = "  {span(start, end)}  {item_name(plan.items[index]).pad_end(36)}{first} -> {last}"
    if sales.sale(aired, station, index) is some(sold) {
      line = "{line.pad_end(57)}{sold.hearers.size} x ${sold.fee} = ${sold.dollars}"
    }

    if is_hit(aired.forecast, station, start, end) { "{line.pad_end(71)}~ swell" } else { line }
  })
}

fn item_name(item: Item) -> Text {
  :card(card) = item else return "    silence"
  "{"{card.number}".pad_start(2)}  {kind(card).pad_end(8)}{card.title}"
}

// This is secret, so it's only for the viewer. `guesses` has an order for every station.
pub fn rehearsal(
  tried: Broadcast,
  names: [Text],
  viewer: Int,
  guesses: [List<Entry>],
  is_full: Bool,
) -> Text {
  var lines: List<Text> = ["=== Rehearsal ==="]
  for station, name in names {
    if station != viewer { lines.push(guess(name, guesses[station])) }
  }

  if is_full { lines.append(report.account(tried, names)) }
  lines.append(rows(tried, viewer))
  takings =
    List.filled_by(names.size, station => { "{names[station]} ${sales.takings(tried, station)}" })

  lines.push("Would take: {takings.join(", ")}.")
  lines.join("\n")
}

pub fn guess(rival: Str, order: [Entry]) -> Text {
  words = order.map(entry => match entry {
    :card(number) => "{number}"
    :gap(minutes) => "-{minutes}"
  })

  "Guess for {rival}: {words.join(" ")}"
}

// The account of the latest hour, the viewer's own rows and the scores, or none if nothing has
// aired.
pub fn last_hour(play: Game, names: [Text], viewer: Int) -> Text? {
  aired = try play.last_broadcast
  hour_report(play, names, report.account(aired, names).join("\n"), rows(aired, viewer))
}

fn hour_report(play: Game, names: [Text], account: Str, own_rows: [Text]) -> Text {
  var lines: List<Text> = ["", "=== On the air: {hour_titles[play.takings.size - 1]} ==="]
  lines.push(account)
  lines.extend(own_rows)
  lines.push("Takings so far:")
  for station, name in names {
    hourly = play.takings.map(paid => "${paid[station]}").join(" + ")
    total = if play.takings.size > 1 { " = ${play.total(station)}" } else { "" }
    lines.push("  {name.pad_end(14)}{hourly}{total}")
  }

  lines.join("\n")
}

fn verdict(play: Game, names: [Text]) -> Text {
  leaders = play.leaders()
  winners = leaders.map(station => names[station]).join(" and ")
  verb = if leaders.size == 1 { "rules" } else { "share" }
  "\nClosedown. {winners} {verb} the waves, with ${play.total(leaders[0])}."
}

// It rounds down, so a player has at least as long as they're told. The clock is only checked once
// a second, so `left` can be just below zero.
pub fn clock_warning(left: Duration) -> Text {
  seconds = max(left.seconds(), 0)
  time = if seconds < 60 {
    seconds.with_noun("second", "seconds")
  } else {
    (seconds / 60).with_noun("minute", "minutes")
  }

  "A rival is waiting. You have {time}."
}

pub fn foul(committed: Foul) -> Text {
  match committed {
    :wrong_stage(:drafting) => "The draft isn't over yet."
    :wrong_stage(:planning) => "The draft is over. It's time to `plan`."
    :wrong_stage(:over) => "The game is over."
    :already_decided => "You've already decided, and that's final."
    :not_in_crate(number) => "Card {number} isn't in your crate."
    :no_plan => "Make a `plan` first."
    :nothing_to_swap => "Give two different cards, with at least one in your plan."
  }
}

pub fn fault(found: Fault) -> Text {
  match found {
    :not_yours(number) => "You don't hold card {number}."
    :repeated(number) => "Card {number} can only air once."
    :too_long(minutes) => "That's {minutes} minutes, which is {minutes - schedule.hour} too many."
  }
}
