// A private try of a plan. It's given what every player can see, and one player's own plan and
// guesses, and never a rival's.
import ./broadcast { Broadcast }
import ./cards { Card, max_stations }
import ./forecast { Forecast }
import ./mate
import ./schedule { Entry, Schedule }

// What one player has typed as their guess for each station, if anything.
pub type Guesses = List<List<Entry>>

// Every player's guesses as an hour begins.
pub fn no_guesses() -> List<Guesses> { List.filled(max_stations, List.filled(max_stations, [])) }

// What the player expects a station to air from this hand.
pub fn order(typed: [Entry], hand: [Card]) -> List<Entry> {
  if typed.is_empty() { mate.usual_guess(hand) } else { typed }
}

pub fn orders(guesses: Guesses, hands: [List<Card>]) -> List<List<Entry>> {
  List.filled_by(hands.size, station => order(guesses[station], hands[station]))
}

// Plays `own` on its station, and the order that's expected on each of the others.
pub fn play(
  forecast: Forecast,
  hands: [List<Card>],
  station: Int,
  own: Schedule,
  expected: [List<Entry>],
) -> Broadcast {
  claim result.forecast == forecast and result.schedules.size == hands.size
  claim every each, plan in result.schedules {
    if each == station {
      plan == own
    } else {
      plan == schedule.arrange(hands[each], expected[each])
    }
  }

  schedules = List.filled_by(hands.size, each => {
    if each == station { return own }
    schedule.arrange(hands[each], expected[each]) catch _ { panic("a guess has no fault") }
  })

  broadcast.play(forecast, schedules)
}
