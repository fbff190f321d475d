// The minute-by-minute account of a broadcast. `names` has one name for each station.
import ./broadcast { Broadcast, Move }
import ./dial { Sound }
import ./sales
import ./schedule { hour }

const column_width = 15

pub fn account(aired: Broadcast, names: [Text]) -> List<Text> {
  require names.size == aired.schedules.size

  var lines = List<Text>()
  for station, name in names {
    lines.push("{name} starts with {people(aired, aired.audience_of(station, -1))}.")
  }

  lines.push(row("min", names))
  for minute in 0..hour {
    cells = List.filled_by(names.size, station => cell(aired, station, minute))
    lines.push(row(clock(minute), cells))
    lines.append(move_lines(aired, names, minute))
    lines.append(sale_lines(aired, names, minute))
  }

  lines + poaching_lines(aired, names)
}

pub fn clock(minute: Int) -> Text { ":{minute.zero_pad(2)}" }

fn row(label: Str, cells: [Text]) -> Text {
  "{label}  {cells.map(text => text.pad_end(column_width)).join("")}".trim_end()
}

fn cell(aired: Broadcast, station: Int, minute: Int) -> Text {
  count = "{aired.audience_of(station, minute).size}"
  "{count.pad_start(2)} {label(aired.air[minute][station])}"
}

fn label(sound: Sound) -> Text {
  match sound {
    :programme(style) => style.name
    :advert => "ADVERT"
    :silence => "..."
    :faded => "~~~~~~"
  }
}

// Listeners who make the same move for the same reason share a line.
fn move_lines(aired: Broadcast, names: [Text], minute: Int) -> List<Text> {
  by_story = aired.moves_in(minute).group_by(move => story(aired, names, minute, move))
  by_story.map((told, moves) => "       {told}: {people(aired, moves.map(move => move.listener))}")
}

fn story(aired: Broadcast, names: [Text], minute: Int, move: Move) -> Text {
  route = [move.from, move.to].map(end => if end is some(at) { names[at] } else { "(off)" })
  why = match move.reason {
    :faded => "faded in a swell"
    :bored => "bored by {bore(aired, move.from else panic("the bored were listening"), minute)}"
    :switched_on => {
      "drawn in by {label(aired.air[minute][move.to else panic("they switched on to a station")])}"
    }
  }

  "{route.join(" -> ")}, {why}"
}

fn bore(aired: Broadcast, station: Int, minute: Int) -> Text {
  :card(card) = aired.schedules[station].item_at(minute) else return "dead air"
  if card.content is :advert(_) { "the {card.title} advert" } else { "\"{card.title}\"" }
}

// An advertisement is paid for in its last minute.
fn sale_lines(aired: Broadcast, names: [Text], minute: Int) -> List<Text> {
  var lines = List<Text>()
  for station, plan in aired.schedules {
    sold = sales.sale(aired, station, plan.index_at(minute)) else continue
    if minute != sold.start + sold.card.minutes - 1 { continue }
    earned = "{names[station]} earns ${sold.dollars} from {sold.card.title}"
    lines.push("     $ {earned} ({sold.hearers.size} x ${sold.fee}): {people(aired, sold.hearers)}")
  }

  lines
}

fn poaching_lines(aired: Broadcast, names: [Text]) -> List<Text> {
  moves = List.filled_by(hour, minute => aired.moves_in(minute)).flat_map(it => it)
  List.filled_by(names.size, loser => {
    var losses = List<Text>()
    for winner, name in names {
      count = moves.count(move => move.from == loser and move.to == winner)
      if winner != loser { losses.push("{count} to {name}") }
    }

    switched_off = moves.count(move => move.from == loser and move.to is none)
    "{names[loser]} lost {losses.join(", ")} and {switched_off} to the off switch."
  })
}

fn people(aired: Broadcast, listeners: [Int]) -> Text {
  if listeners.is_empty() { return "nobody" }
  listeners.map(listener => aired.forecast.audience[listener].listener.name).join(", ")
}
