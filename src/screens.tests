import ./forecast { Swell }
import ./samples { advert, fan, record, running }

const names: List<Text> = ["Lulu", "Rex"]

fn stormy() -> Forecast {
  audience: List<forecast.Household> = [fan("Ann", :soul, 2, 0), fan("Bob", :folk, 3, 1)]
  Forecast { stations: 2, audience, swells: [Swell { station: 0, start: 9, end: 11 }] }
}

test "a list of cards says how many listeners each would suit" {
  expect card_list(stormy(), [record(1, :soul, 10), advert(12, 6, 3)]).lines() == [
    "  12  advert   3 min  Brand 12                     $6 a head, 1 can bear it",
    "   1  soul    10 min  Tune 1                       1 fan",
  ]
}

test "a running order shows the silence, and what a swell will hit" {
  plan = running([record(1, :soul, 9), advert(2, 4, 2)])
  expect running_order(stormy(), 0, plan).lines() == [
    "  :00-:08   1  soul     9 min  Tune 1",
    "  :09-:10   2  advert   2 min  Brand 2                    ~ swell",
    "  :11-:59      silence 49 min",
  ]
}

test "the screens follow a game from the briefing to the verdict" {
  var play = Game(2, 7)
  expect briefing(play, names).contains("Hour 1 of 3")
  expect prompt(play, names, 0).contains("Pick 1 of 10. You hold nothing.")
  expect last_hour(play, names) is none

  while play.stage() is :drafting { play.advance() }
  expect prompt(play, names, 0).contains("Arrange your hour.")
  expect hands(play, names).lines().size == 22

  while play.stage() is not :over {
    if play.stage() is :planning { play.plan(0, []) }
    play.advance()
  }

  expect (last_hour(play, names) else "").contains("  Lulu          $0 + $0 + $0 = $0\n")
  expect prompt(play, names, 0) == "\nClosedown. Rex rules the waves, with ${play.total(1)}."
}
