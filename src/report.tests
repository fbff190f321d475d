import random
import ./cards
import ./forecast { Swell }
import ./samples { commercial_break, fan, record, running }
import ./schedule { Entry, Schedule }

test "the account shows each minute, each move with its reason, and each payment" {
  lines = account(commercial_break([Swell { station: 1, start: 0, end: 1 }]), ["Lulu", "Rex"])
  expect lines[..25].join("\n") == """
    Lulu starts with Ann, Bob.
    Rex starts with Cy.
    min  Lulu           Rex
    :00   2 soul         0 ~~~~~~
           Rex -> (off), faded in a swell: Cy
    :01   2 soul         0 soul
    :02   2 soul         0 soul
    :03   2 soul         0 soul
    :04   2 soul         0 soul
    :05   2 ADVERT       0 soul
    :06   2 ADVERT       0 soul
    :07   1 ADVERT       1 soul
           Lulu -> Rex, bored by the Brand 2 advert: Ann
         $ Lulu earns $6 from Brand 2 (1 x $6): Bob
    :08   0 ...          2 soul
           Lulu -> Rex, bored by dead air: Bob
    :09   0 ...          2 soul
    :10   0 ...          2 ADVERT
    :11   0 ...          2 ADVERT
         $ Rex earns $8 from Brand 4 (2 x $4): Ann, Bob
    :12   0 ...          0 ...
           Rex -> (off), bored by dead air: Ann, Bob
    :13   0 ...          0 ...
    :14   0 ...          0 ...
    :15   0 ...          0 ...
    """
  expect lines.last_items(3).join("\n") == """
    :59   0 ...          0 ...
    Lulu lost 2 to Rex and 0 to the off switch.
    Rex lost 0 to Lulu and 3 to the off switch.
    """
}

pub fn random_broadcast(seed: Int, stations: Size) -> Broadcast {
  var rng = random.new(seed), schedules = List<Schedule>()
  for crate in cards.deal(edit rng, stations) {
    var entries = List<Entry>(), filled = 0
    for card in rng.sample(crate, crate.size) {
      is_gap = rng.chance(0.1)
      filled += card.minutes
      if filled > 60 { break }
      entries.push(if is_gap { :gap(card.minutes) } else { :card(card.number) })
    }

    schedules.push(schedule.arrange(crate, entries))
  }

  broadcast.play(forecast.draw(edit rng, stations), schedules)
}

// What should happen in an hour. A station of -1 is a radio that's off.
data Expected {
  on_air: List<List<cards.Card?>>,  // By station and then by minute, whether or not it fades.
  heard: List<List<Int>>,           // By minute and then by listener.
  moves: List<ExpectedMove>,
  payers: Map<Int, List<Text>>,  // By the advertisement's number.
  takings: List<Int>,
}

data ExpectedMove { who: Text, minute: Int, from: Int, to: Int, why: Text }

fn is_in_swell(aired: Broadcast, station: Int, minute: Int) -> Bool {
  aired.forecast.swells.any(it => it.station == station and it.start <= minute < it.end)
}

fn word_for(card: cards.Card?) -> Text {
  match card?.content {
    none => "..."
    some(:advert(_)) => "ADVERT"
    some(:programme(style)) => style.name
  }
}

fn boredom_with(playing: cards.Card?) -> Text {
  card = playing else return "bored by dead air"
  match card.content {
    :advert(_) => "bored by the {card.title} advert"
    :programme(_) => "bored by \"{card.title}\""
  }
}

// The rules again, as README.md words them, using nothing of dial's, broadcast's or sales'.
fn model(aired: Broadcast) -> Expected {
  stations = aired.schedules.size
  var on_air = List<List<cards.Card?>>()
  for plan in aired.schedules {
    on_air.push(plan.items.flat_map(item => match item {
      :card(card) => List<cards.Card?>.filled(card.minutes, card)
      :silence(minutes) => List<cards.Card?>.filled(minutes, none)
    }))
  }

  var heard = List.filled(60, List<Int>()), takings = List.filled(stations, 0)
  var moves = List<ExpectedMove>(), payers = Map<Int, List<Text>>()
  for home in aired.forecast.audience {
    who = home.listener.name
    var at: Int = home.first_station, is_on = true, dull = 0, advert_minutes = Map<Int, Int>()
    for minute in 0..60 {
      clear = List.filled_by(stations, station => not is_in_swell(aired, station, minute))
      liked = List.filled_by(stations, station => {
        clear[station]
          and on_air[station][minute]?.content is some(:programme(style))
          and home.listener.likes.has(style)
      })

      dull = if liked[at] { 0 } else { dull + 1 }
      if not is_on or not clear[at] or on_air[at][minute] is none or dull > home.listener.patience {
        next = List.filled_by(stations, turn => (at + turn + 1) % stations).filter(it => liked[it])
        from = if is_on { at } else { -1 }
        to = next.first() else -1
        if from != to {
          why = if not is_on {
            "drawn in by {word_for(on_air[to][minute])}"
          } else if clear[at] {
            boredom_with(on_air[at][minute])
          } else {
            "faded in a swell"
          }

          moves.push(ExpectedMove { who, minute, from, to, why })
        }

        is_on = not next.is_empty()
        at = next.first() else at
        dull = 0
      }

      heard[minute].push(if is_on { at } else { -1 })
      if is_on and on_air[at][minute] is some(card) and card.content is :advert(fee) {
        advert_minutes.increment(card.number)
        if advert_minutes.get(card.number) == card.minutes {
          takings[at] += fee
          payers.get_or_insert(card.number, []).push(who)
        }
      }
    }
  }

  Expected { on_air, heard, moves, payers, takings }
}

fn listed(people: [Text]) -> Text {
  if people.is_empty() { "nobody" } else { people.join(", ") }
}

// The row for a minute, and the lines below it. Runs of spaces are left to the example above.
fn Expected.lines_for(self, aired: Broadcast, names: [Text], minute: Int) -> List<Text> {
  cells = List.filled_by(names.size, station => {
    is_faded = is_in_swell(aired, station, minute)
    word = if is_faded { "~~~~~~" } else { word_for(@on_air[station][minute]) }
    "{@heard[minute].count(at => at == station)} {word}"
  })

  var lines: List<Text> = [":{minute.zero_pad(2)} {cells.join(" ")}"]
  stories = @moves.filter(move => move.minute == minute).group_by(move => {
    "{names.get(move.from) else "(off)"} -> {names.get(move.to) else "(off)"}, {move.why}"
  })

  for told, moves in stories { lines.push("{told}: {listed(moves.map(move => move.who))}") }
  for station, name in names {
    card = @on_air[station][minute] else continue
    :advert(fee) = card.content else continue
    if minute < 59 and @on_air[station][minute + 1] == card { continue }
    payers = @payers.get(card.number) else []
    price = "({payers.size} x ${fee})"
    lines.push("$ {name} earns ${payers.size * fee} from {card.title} {price}: {listed(payers)}")
  }

  lines
}

fn Expected.lines(self, aired: Broadcast, names: [Text]) -> List<Text> {
  var lines = List<Text>()
  for station, name in names {
    homes = aired.forecast.audience.filter(home => home.first_station == station)
    lines.push("{name} starts with {listed(homes.map(home => home.listener.name))}.")
  }

  lines.push("min {names.join(" ")}")
  for minute in 0..60 { lines.append(@lines_for(aired, names, minute)) }
  for station, name in names {
    lost = @moves.filter(move => move.from == station).map(move => names.get(move.to) else "")
    rivals = names.filter(rival => rival != name)
    losses = rivals.map(rival => "{lost.count(to => to == rival)} to {rival}").join(", ")
    lines.push("{name} lost {losses} and {lost.count(to => to == "")} to the off switch.")
  }

  lines
}

// A station's rows, without their runs of spaces.
pub fn model_rows(aired: Broadcast, station: Int) -> List<Text> {
  expected = model(aired)
  var rows = List<Text>(), first = 0
  for item in aired.schedules[station].items {
    last = first + item.minutes() - 1
    playing = expected.on_air[station][first]
    name = if playing is some(card) {
      "{card.number} {word_for(card).lower_ascii()} {card.title}"
    } else {
      "silence"
    }

    counts = [first, last].map(minute => "{expected.heard[minute].count(at => at == station)}")
    var line = ":{first.zero_pad(2)}-:{last.zero_pad(2)} {name} {counts.join(" -> ")}"
    if playing is some(card) and card.content is :advert(fee) {
      payers = (expected.payers.get(card.number) else []).size
      line.add(" {payers} x ${fee} = ${payers * fee}")
    }

    if aired.forecast.swells.any(
      it => it.station == station and it.start <= last and first < it.end
    ) {
      line.add(" ~ swell")
    }

    rows.push(line)
    first = last + 1
  }

  rows
}

// What a player can work out from the printed account alone: who heard what, and the takings.
fn read_back(lines: [Text], names: [Text], everyone: [Text]) -> (List<List<Int>>, List<Int>) {
  var places = Map<Text, Int>(), heard = List<List<Int>>(), takings = List.filled(names.size, 0)
  for line in lines {
    match line.words().list() {
      [name, "starts", "with", ..] => {
        for who in (line.trim_suffix(".").cut_text(" with ").1 else "").split_text(", ") {
          places[who] = names.find(name) else panic("no such station")
        }
      }
      [from, "->", to, ..] => {
        for who in (line.cut_last(':').1 else "").trim().split_text(", ") {
          expect places.get(who) == (names.find(from) else -1)
          places[who] = names.find(to.trim_suffix(",")) else -1
        }

        _ = heard.pop()
      }
      ["$", name, "earns", dollars, ..] => {
        edit total = takings[names.find(name) else panic("no such station")]
        total += dollars[1..].to_int() else panic("no amount")
      }
      else => {}
    }

    if line.starts_with(":") or line.contains(" -> ") {
      heard.push(everyone.map(who => places.get(who) else panic("a listener was left out")))
    }
  }

  (heard, takings)
}

test "the printed account tells the same story as a plain model of the rules" (seed: Int) {
  stations = each(2..=4)
  aired = random_broadcast(seed, stations)
  names = List.filled_by(stations, station => "Ship{station}")
  everyone = aired.forecast.audience.map(home => home.listener.name)
  expected = model(aired)
  expect read_back(account(aired, names), names, everyone) == (expected.heard, expected.takings)
  expect List.filled_by(stations, station => sales.takings(aired, station)) == expected.takings
}

test "every count, reason, payer and loss in the account is the model's" (seed: Int) {
  stations = each(2..=4)
  aired = random_broadcast(seed, stations)
  names = List.filled_by(stations, station => "Ship{station}")
  printed = account(aired, names).map(line => line.words().list().join(" "))
  expected = model(aired).lines(aired, names)
  for at, line in expected { expect printed.get(at) == line }
  expect printed.size == expected.size
}

test "a reason names the record that bored them, or the style that drew them in" {
  audience: List<forecast.Household> = [fan("Ann", :soul, 1, 0)]
  aired = broadcast.play(forecast.Forecast { stations: 2, audience, swells: [] }, [
    running([record(1, :folk, 9)]),
    running([record(2, :beat, 3), record(3, :soul, 57)]),
  ])
  expect account(aired, ["Lulu", "Rex"]).filter(line => line.contains("->")) == [
    `       Lulu -> (off), bored by "Tune 1": Ann`,
    "       (off) -> Rex, drawn in by soul: Ann",
  ]
}
