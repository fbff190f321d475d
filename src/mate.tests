import ./draft { Draft }
import ./samples { advert, fan, record }

test "the mate passes over what nobody would listen to" {
  outlook = Forecast { stations: 2, audience: [fan("Ann", :soul, 2, 0)], swells: [] }
  expect pick(outlook, [], [record(1, :folk, 9), advert(2, 10, 3), record(3, :soul, 4)]) == 3
}

test "rehearsing earns more than just alternating the cards" {
  var rng = random.new(1), rehearsed = 0, plain = 0
  for _ in 0..20 {
    outlook = forecast.draw(edit rng, 2)
    var drafted = Draft(cards.deal(edit rng, 2))
    while not drafted.is_over() {
      picks = List.filled_by(2, at => pick(outlook, drafted.hands[at], drafted.crates[at]))
      drafted.play_round(picks)
    }

    aired = broadcast.play(outlook, [
      plan(edit rng, outlook, drafted.hands, 0),
      fit(alternate(drafted.hands[1])),
    ])
    rehearsed += sales.takings(aired, 0)
    plain += sales.takings(aired, 1)
  }

  expect rehearsed > plain * 5 / 4
}

test "when one sort of card runs out, the usual guess goes on with the other" {
  adverts = List.filled_by(3, at => advert(10 + at, 4, 2))
  expect usual_guess(adverts) == [:card(10), :card(11), :card(12)]
  expect usual_guess(adverts + [record(1, :soul, 5)]) == [:card(1), :card(10), :card(11), :card(12)]
}
