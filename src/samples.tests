// Cards for tests.
import ./cards { Card, Fee, Minutes, Style }

pub fn record(number: Int, style: Style, minutes: Minutes) -> Card {
  Card { number, title: "Tune {number}", minutes, content: :programme(style) }
}

pub fn advert(number: Int, fee: Fee, minutes: Minutes) -> Card {
  Card { number, title: "Brand {number}", minutes, content: :advert(fee) }
}
