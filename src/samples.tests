// Cards, listeners and broadcasts for tests.
import ./broadcast { Broadcast }
import ./cards { Card, Fee, Minutes, Style }
import ./dial { Listener, Patience }
import ./forecast { Forecast, Household, Swell }
import ./schedule { Schedule }

pub fn record(number: Int, style: Style, minutes: Minutes) -> Card {
  Card { number, title: "Tune {number}", minutes, content: :programme(style) }
}

pub fn advert(number: Int, fee: Fee, minutes: Minutes) -> Card {
  Card { number, title: "Brand {number}", minutes, content: :advert(fee) }
}

pub fn fan(name: Str, style: Style, patience: Patience, first_station: Size) -> Household {
  Household { listener: Listener { name, likes: [style], patience }, first_station }
}

// Airs the cards in this order.
pub fn running(order: List<Card>) -> Schedule {
  schedule.arrange(order, order.map(card => :card(card.number))) catch _ { panic("a bad sample") }
}

// Station 0 takes a commercial break from :05 to :07, while station 1 plays soul until :09.
pub fn commercial_break(swells: List<Swell> = []) -> Broadcast {
  audience: List<Household> = [
    fan("Ann", :soul, 2, 0),
    fan("Bob", :soul, 3, 0),
    fan("Cy", :folk, 1, 1),
  ]
  broadcast.play(Forecast { stations: 2, audience, swells }, [
    running([record(1, :soul, 5), advert(2, 6, 3)]),
    running([record(3, :soul, 10), advert(4, 4, 2)]),
  ])
}
