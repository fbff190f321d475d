// The ship's mate, who runs the computer's stations and stands in for an absent player. The mate is
// given only what every player can see, and never a rival's schedule.
import random { Rng }
import ./broadcast
import ./cards { Card }
import ./forecast { Forecast }
import ./sales
import ./schedule { Entry, Schedule, hour }

const enough_adverts = 5
const rehearsals = 150  // More would make a stronger opponent, and keep other games waiting longer.

// Returns the number of the card to take.
pub fn pick(forecast: Forecast, hand: [Card], crate: [Card]) -> Int {
  best = crate.max_by(card => worth(forecast, hand, card)) else panic("a crate outlasts the draft")
  best.number
}

// A rough score, on which a typical record and a typical advertisement are about equal.
fn worth(forecast: Forecast, hand: [Card], card: Card) -> Int {
  match card.content {
    :programme(style) => forecast.fans_of(style) * (2 + card.minutes / 2)
    :advert(fee) => {
      patient = forecast.patient_for(card.minutes)
      if hand.count(is_advert) < enough_adverts { fee * patient } else { fee }
    }
  }
}

// Guesses that each rival will alternate programmes with advertisements, and rehearses against
// that, keeping each swap of two cards that pays at least as well.
pub fn plan(edit rng: Rng, forecast: Forecast, hands: [List<Card>], station: Int) -> Schedule {
  require 0 <= station < hands.size
  claim result.is_drawn_from(hands[station])

  var guesses = hands.map(hand => fit(alternate(hand)))
  var best = alternate(hands[station])
  var best_takings = sales.takings(broadcast.play(forecast, guesses), station)
  for _ in 0..rehearsals {
    invariant every card in best { hands[station].has(card) }

    var order = best
    order.swap(rng.below(order.size), rng.below(order.size))
    guesses[station] = fit(order)
    takings = sales.takings(broadcast.play(copy forecast, copy guesses), station)
    if takings >= best_takings {
      best = order
      best_takings = takings
    }
  }

  fit(best)
}

// What the mate expects a rival to air from this hand. A player's rehearsals start from it too.
pub fn usual_guess(hand: [Card]) -> List<Entry> { fitting(alternate(hand)) }

fn is_advert(card: Card) -> Bool { card.content is :advert(_) }

fn alternate(hand: [Card]) -> List<Card> {
  claim every card in result { hand.has(card) }

  programmes = hand.filter(card => not is_advert(card))
  adverts = hand.filter(is_advert)
  var order = List<Card>()
  for at in 0..hand.size {
    if programmes.get(at) is some(card) { order.push(card) }
    if adverts.get(at) is some(card) { order.push(card) }
  }

  order
}

fn fit(order: [Card]) -> Schedule {
  claim result.is_drawn_from(order)

  schedule.arrange(order, fitting(order)) catch _ { panic("these cards fit in the hour") }
}

// The cards in order, leaving out any that would run past the hour.
fn fitting(order: [Card]) -> List<Entry> {
  var entries = List<Entry>(), filled = 0
  for card in order {
    if filled + card.minutes > hour { continue }
    entries.push(:card(card.number))
    filled += card.minutes
  }

  entries
}
