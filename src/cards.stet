// The cards that stations draft: records, chatter and advertisements.
import random { Rng }

pub const max_stations = 4
pub const crate_size = 14

// What a listener can like. The first three are kinds of record.
pub type Style = beat | soul | folk | chatter

// An advertisement's fee is in dollars, for each listener who hears all of it.
pub type Content = programme(Style) | advert(fee: Fee)
pub type Fee = Int where 1 <= it <= 20
pub type Minutes = Int where 1 <= it <= 60

// No two cards of one hour have the same number.
pub data Card { number: Int, title: Text, minutes: Minutes, content: Content }

const beat_titles: List<Text> = [
  "Twist Till Tuesday",
  "Shake the Gangplank",
  "My Baby Drives a Tram",
  "Yeah Yeah Maybe",
  "Carnaby Stomp",
  "Parka Full of Rain",
  "Do the Limpet",
  "Loud in Lowestoft",
]

const soul_titles: List<Text> = [
  "Anchor My Heart",
  "Ain't No Tide",
  "Last Bus to Wigan",
  "Three Miles from You",
  "Salt in My Tears",
  "Sweet Static",
  "Hold On, Harbour",
  "Mercy, Mr Postmaster",
]

const folk_titles: List<Text> = [
  "The Herring's Lament",
  "Fourteen More Verses",
  "A Damp Morning in May",
  "Blowin' Off Frinton",
  "The Cobbler's Widow",
  "Ballad of the Bypass",
  "Turnips, O!",
  "Who'll Mend My Net?",
]

const chatter_titles: List<Text> = [
  "Requests from the Shore",
  "The Cook's Horoscope",
  "Seasick Sports Desk",
  "Ask the Captain",
  "Gull of the Week",
  "Rude About the Minister",
  "Letters in Bottles",
  "Guess That Noise",
]

const advert_titles: List<Text> = [
  "Gleamo Toothpaste",
  "Bulldog Hair Oil",
  "Mrs Pym's Pickles",
  "Zip Scooters",
  "Nod-Off Cocoa",
  "Everdry Macs",
  "Lucky Lil's Bingo",
  "Fizzo Sherbet",
  "Captain Cod Fingers",
  "Wonder Nylons",
  "Sunny Sands Camp",
  "Tick-Tock Watches",
  "Purr Cat Food",
  "Big Win Pools",
  "Sudsy Soap Flakes",
  "Muscles by Post",
  "Snug Long Johns",
  "Bracer Tonic Wine",
  "Pocket Transistors",
  "Crumbly's Biscuits",
  "Kwik-Kurl Rollers",
  "Steady Tum Tablets",
  "Learn Guitar Fast",
  "Foghorn Cough Drops",
]

// Returns one crate for each station. Every crate has two cards of each style and six
// advertisements, so only their lengths and fees are luck. With fewer advertisements, the best
// draft would be just to keep them from a rival.
pub fn deal(edit rng: Rng, stations: Int) -> List<List<Card>> {
  require 1 <= stations <= max_stations

  var crates = List.filled(stations, List<Card>())
  for style in Style.all {
    for at, title in rng.sample(titles_of(style), 2 * stations) {
      minutes = if style is :chatter { rng.between(3, 6) } else { rng.between(4, 10) }
      add_card(edit crates, at % stations, title, minutes, :programme(style))
    }
  }

  for at, title in rng.sample(advert_titles, 6 * stations) {
    minutes = rng.between(2, 4)
    fee = usual_fee(minutes) + rng.between(-1, 1)
    add_card(edit crates, at % stations, title, minutes, :advert(fee))
  }

  crates
}

fn add_card(edit crates: [List<Card>], crate: Int, title: Str, minutes: Minutes, content: Content) {
  number = crate * crate_size + crates[crate].size + 1
  crates[crate].push(Card { number, title, minutes, content })
}

fn titles_of(style: Style) -> [Text] {
  match style {
    :beat => beat_titles
    :soul => soul_titles
    :folk => folk_titles
    :chatter => chatter_titles
  }
}

// A longer advertisement pays more, since fewer listeners will sit through it.
table usual_fee(minutes: Int) -> Int {
  2    => 4
  3    => 6
  else => 9
}

test "crates are full, and no number or title is dealt twice" (seed: Int) {
  stations = each(2..=max_stations)
  var rng = random.new(seed)
  crates = deal(edit rng, stations)
  expect crates.map(crate => crate.size) == List.filled(stations, crate_size)
  expect crates.all(crate => crate.count(card => card.content is :advert(_)) == 6)

  dealt = crates.flat_map(crate => crate)
  expect Set.of(dealt.map(card => card.number)).size == dealt.size
  expect Set.of(dealt.map(card => card.title)).size == dealt.size
}
