import ./forecast { Swell }
import ./samples { advert, commercial_break, fan, record, running }

const names: List<Text> = ["Lulu", "Rex"]

fn stormy() -> Forecast {
  audience: List<forecast.Household> = [fan("Ann", :soul, 2, 0), fan("Bob", :folk, 3, 1)]
  Forecast { stations: 2, audience, swells: [Swell { station: 0, start: 9, end: 11 }] }
}

test "a list of cards says how many listeners each would suit" {
  expect card_list(stormy(), [record(1, :soul, 10), advert(12, 6, 3)]).lines() == [
    "  12  advert   3 min  Brand 12                     $6 a head, 1 can bear it",
    "   1  soul    10 min  Tune 1                       1 fan",
  ]
}

test "a running order shows the silence, and what a swell will hit" {
  plan = running([record(1, :soul, 9), advert(2, 4, 2)])
  expect running_order(stormy(), 0, plan).lines() == [
    "  :00-:08   1  soul     9 min  Tune 1",
    "  :09-:10   2  advert   2 min  Brand 2                    ~ swell",
    "  :11-:59      silence 49 min",
  ]
}

test "a row says who heard its first minute and its last, and what an advertisement earned" {
  expect rows(commercial_break([Swell { station: 0, start: 30, end: 32 }]), 0) == [
    "  :00-:04   1  soul    Tune 1                   2 -> 2",
    "  :05-:07   2  advert  Brand 2                  2 -> 1   1 x $6 = $6",
    "  :08-:59      silence                          0 -> 0                 ~ swell",
  ]
}

test "the widest rows fit in 80 columns" {
  audience = List.filled(12, fan("Ann", :chatter, 5, 0))
  swells: List<Swell> = [Swell { station: 0, start: 9, end: 11 }]
  title = "Requests from the Shore"
  hand: List<Card> = [
    Card { ..advert(54, 20, 4), title },
    Card { ..record(55, :chatter, 5), title },
    Card { ..advert(56, 20, 4), title },
  ]
  expect rows(broadcast.play(Forecast { stations: 1, audience, swells }, [running(hand)]), 0) == [
    "  :00-:03  54  advert  Requests from the Shore 12 -> 12  12 x $20 = $240",
    "  :04-:08  55  chatter Requests from the Shore 12 -> 12",
    "  :09-:12  56  advert  Requests from the Shore  0 -> 0   0 x $20 = $0  ~ swell",
    "  :13-:59      silence                          0 -> 0",
  ]
}

test "every row is the model's, and fits in 80 columns" (seed: Int) {
  stations = each(2..=4)
  aired = report.random_broadcast(seed, stations)
  for station in 0..stations {
    printed = rows(aired, station)
    expect squeezed(printed.join("\n")) == report.model_rows(aired, station)
    expect printed.all(line => line.size <= 80)
  }
}

test "a clock warning never promises more time than there is" {
  (left, told) = each(
    (5m, "5 minutes"),
    (119.9s, "1 minute"),
    (59.9s, "59 seconds"),
    (1s, "1 second"),
    (0s - 1.5s, "0 seconds"),
  )
  expect clock_warning(left) == "A rival is waiting. You have {told}."
}

test "the screens follow a game from the briefing to the verdict" {
  var play = Game(2, 7)
  expect briefing(play, names).contains("Hour 1 of 3")
  expect prompt(play, names, 0).contains("Pick 1 of 10. You hold nothing.")
  expect last_hour(play, names, 0) is none

  while play.stage() is :drafting { play.advance() }
  expect prompt(play, names, 0).contains("Arrange your hour.")
  expect hands(play, names).lines().size == 22

  while play.stage() is not :over {
    if play.stage() is :planning { play.plan(0, []) }
    play.advance()
  }

  expect (last_hour(play, names, 0) else "").contains("  Lulu          $0 + $0 + $0 = $0\n")
  expect prompt(play, names, 0) == "\nClosedown. Rex rules the waves, with ${play.total(1)}."
}

const fleet: List<Text> = ["Lulu", "Rex", "Sal", "Tom"]

// Every station airs as much of its hand as fits, so each earns a different amount.
fn Game.air_hour(edit self) {
  while @stage() is :drafting { @advance() }
  for station in 0..@stations() {
    var order = copy @draft.hands[station]
    while order.sum(card => card.minutes) > 60 { order.remove(0) }
    @plan(station, order.map(card => :card(card.number)))
  }

  @advance()
}

fn squeezed(screen: Str) -> List<Text> { screen.lines().map(line => line.words().list().join(" ")) }

// Adds up the payments to a station that a report prints.
fn earnings_in(screen: Str, name: Str) -> Int {
  screen.lines().sum(line => match line.words().list() {
    ["$", who, "earns", dollars, ..] if who == name => dollars[1..].to_int() else panic("no amount")
    else => 0
  })
}

test "the scores and the verdict add up the payments that the reports printed" (seed: Int) {
  crew = fleet[..each(2..=4)]
  var play = Game(crew.size, seed), earned = List.filled(crew.size, List<Int>())
  for hour in 1..=3 {
    play.air_hour()
    screen = last_hour(play, crew, 0) else panic("an hour has aired")
    expect news(play, crew)[0].starts_with(screen)

    var scores: List<Text> = ["Takings so far:"]
    for station, name in crew {
      earned[station].push(earnings_in(screen, name))
      hourly = earned[station].map(dollars => "${dollars}").join(" + ")
      scores.push(
        if hour == 1 { "{name} {hourly}" } else { "{name} {hourly} = ${earned[station].sum()}" }
      )
    }

    expect squeezed(screen).last_items(scores.size) == scores
  }

  totals = earned.map(hourly => hourly.sum())
  best = totals.max() else panic("there are stations")
  winners = crew.filter(name => totals[crew.find(name) else panic("it's in the crew")] == best)
  verb = if winners.size == 1 { "rules" } else { "share" }
  expect prompt(play, crew, 0)
    == "\nClosedown. {winners.join(" and ")} {verb} the waves, with ${best}."
}

test "a station's report has its own rows between the account and the scores" (seed: Int) {
  crew = fleet[..each(2..=4)]
  var play = Game(crew.size, seed)
  play.air_hour()
  aired = play.last_broadcast else panic("an hour has aired")
  for station in 0..crew.size {
    screen = last_hour(play, crew, station) else panic("an hour has aired")
    middle = report.account(aired, crew) + rows(aired, station)
    expect screen.contains(" ===\n{middle.join("\n")}\nTakings so far:\n")
    expect news(play, crew)[station].starts_with(screen)
  }
}

test "a tie is announced as shared" {
  expect verdict(Game(2, 1), names) == "\nClosedown. Lulu and Rex share the waves, with $0."
}

test "the briefing tells of the audience and the swells that the hour then has" (seed: Int) {
  crew = fleet[..each(2..=4)]
  var play = Game(crew.size, seed)
  told = squeezed(briefing(play, crew))
  play.air_hour()
  aired = play.last_broadcast else panic("an hour has aired")
  for home in aired.forecast.audience {
    who = home.listener
    likes = "{who.likes[0].name}, {who.likes[1].name}"
    expect told.has("{who.name} {likes} {who.patience} min {crew[home.first_station]}")
  }

  for station, name in crew {
    minutes = List.filled_by(60, minute => minute)
    faded = minutes.filter(minute => aired.air[minute][station] is :faded).map(clock)
    expect told.has("{name} will fade at {faded[0]}-{faded[1]} and {faded[2]}-{faded[3]}.")
  }
}

fn numbers_on(screen: Str) -> List<Int> {
  screen.lines().filter_map(line => (try line.words().first()).to_int()).sorted()
}

fn numbers_of(pile: [Card]) -> List<Int> { pile.map(card => card.number).sorted() }

test "each station is shown its own crate and hand, and who took what" (seed: Int) {
  var play = Game(fleet.size, seed)
  while play.stage() is :drafting {
    for station, crate in play.draft.crates {
      expect numbers_on(prompt(play, fleet, station)) == numbers_of(crate)
    }

    play.advance()
    for station, line in news(play, fleet)[0].lines() {
      card = play.draft.hands[station].last() else panic("a round has been played")
      expect line.starts_with("{fleet[station]} took {card.title} (")
    }
  }

  listing = hands(play, fleet).lines()
  for station, hand in play.draft.hands {
    expect numbers_on(prompt(play, fleet, station)) == numbers_of(hand)
    expect listing[11 * station].starts_with("{fleet[station]} holds ")
    expect numbers_on(listing[11 * station..11 * station + 11].join("\n")) == numbers_of(hand)
  }
}
