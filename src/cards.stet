// The cards that stations draft: records, chatter and advertisements.
import random { Rng }

pub const max_stations = 4
pub const crate_size = 14

// What a listener can like. The first three are kinds of record.
pub type Style = beat | soul | folk | chatter

// An advertisement's fee is in dollars, for each listener who hears all of it.
pub type Content = programme(Style) | advert(fee: Fee)
pub type Fee = Int where 1 <= it <= 20
pub type Minutes = Int where 1 <= it <= 60

// No two cards of one hour have the same number.
pub data Card { number: Int, title: Text, minutes: Minutes, content: Content }

// How many cards in these crates or hands have this number.
pub spec fn copies_in(piles: [List<Card>], number: Int) -> Int {
  piles.sum(pile => pile.count(card => card.number == number))
}

const beat_titles: List<Text> = [
  "Twist Till Tuesday",
  "Shake the Gangplank",
  "My Baby Drives a Tram",
  "Yeah Yeah Maybe",
  "Carnaby Stomp",
  "Parka Full of Rain",
  "Do the Limpet",
  "Loud in Lowestoft",
]

const soul_titles: List<Text> = [
  "Anchor My Heart",
  "Ain't No Tide",
  "Last Bus to Wigan",
  "Three Miles from You",
  "Salt in My Tears",
  "Sweet Static",
  "Hold On, Harbour",
  "Mercy, Mr Postmaster",
]

const folk_titles: List<Text> = [
  "The Herring's Lament",
  "Fourteen More Verses",
  "A Damp Morning in May",
  "Blowin' Off Frinton",
  "The Cobbler's Widow",
  "Ballad of the Bypass",
  "Turnips, O!",
  "Who'll Mend My Net?",
]

const chatter_titles: List<Text> = [
  "Requests from the Shore",
  "The Cook's Horoscope",
  "Seasick Sports Desk",
  "Ask the Captain",
  "Gull of the Week",
  "Rude About the Minister",
  "Letters in Bottles",
  "Guess That Noise",
]

const advert_titles: List<Text> = [
  "Gleamo Toothpaste",
  "Bulldog Hair Oil",
  "Mrs Pym's Pickles",
  "Zip Scooters",
  "Nod-Off Cocoa",
  "Everdry Macs",
  "Lucky Lil's Bingo",
  "Fizzo Sherbet",
  "Captain Cod Fingers",
  "Wonder Nylons",
  "Sunny Sands Camp",
  "Tick-Tock Watches",
  "Purr Cat Food",
  "Big Win Pools",
  "Sudsy Soap Flakes",
  "Muscles by Post",
  "Snug Long Johns",
  "Bracer Tonic Wine",
  "Pocket Transistors",
  "Crumbly's Biscuits",
  "Kwik-Kurl Rollers",
  "Steady Tum Tablets",
  "Learn Guitar Fast",
  "Foghorn Cough Drops",
]

// Returns one crate for each station. Every crate has two cards of each style and six
// advertisements, so only their lengths and fees are luck. With fewer advertisements, the best
// draft would be just to keep them from a rival.
pub fn deal(edit rng: Rng, stations: Int) -> List<List<Card>> {
  require 1 <= stations <= max_stations
  claim result.size == stations
  claim every number: Int { copies_in(result, number) <= 1 }

  var crates = List.filled(stations, List<Card>())
  for styles_done, style in Style.all {
    invariant crates.size == stations and is_numbered(crates)
    invariant every crate in crates { crate.size == 2 * styles_done }

    for at, title in rng.sample(titles_of(style), 2 * stations) {
      invariant every crate in 0..stations {
        crates[crate].size == 2 * styles_done + share(at, crate, stations)
      }

      minutes = if style is :chatter { rng.between(3, 6) } else { rng.between(4, 10) }
      add_card(edit crates, at % stations, title, minutes, :programme(style))
    }
  }

  for at, title in rng.sample(advert_titles, 6 * stations) {
    invariant every crate in 0..stations { crates[crate].size == 8 + share(at, crate, stations) }

    minutes = rng.between(2, 4)
    fee = usual_fee(minutes) + rng.between(-1, 1)
    add_card(edit crates, at % stations, title, minutes, :advert(fee))
  }

  crates
}

fn add_card(edit crates: [List<Card>], crate: Int, title: Str, minutes: Minutes, content: Content) {
  proved require 0 <= crate < crates.size
    and crates[crate].size < crate_size
    and is_numbered(crates)
  claim is_numbered(crates)

  number = crate * crate_size + crates[crate].size + 1
  crates[crate].push(Card { number, title, minutes, content })
}

// Each crate has its own run of numbers, and has used the first of them once each.
spec fn is_numbered(crates: [List<Card>]) -> Bool {
  every number: Int {
    is_used = number >= 1
      and crates.get((number - 1) / crate_size) is some(crate)
      and (number - 1) % crate_size < crate.size
    copies_in(crates, number) == if is_used { 1 } else { 0 }
  }
}

// How many of the first `dealt` cards go to this crate, when they're dealt round the table.
spec fn share(dealt: Int, crate: Int, stations: Int) -> Int {
  if stations < 1 { return 0 }
  dealt / stations + if crate < dealt % stations { 1 } else { 0 }
}

fn titles_of(style: Style) -> [Text] {
  match style {
    :beat => beat_titles
    :soul => soul_titles
    :folk => folk_titles
    :chatter => chatter_titles
  }
}

// A longer advertisement pays more, since fewer listeners will sit through it.
table usual_fee(minutes: Int) -> Int {
  2    => 4
  3    => 6
  else => 9
}

test "crates are full, and no number or title is dealt twice" (seed: Int) {
  stations = each(2..=max_stations)
  var rng = random.new(seed)
  crates = deal(edit rng, stations)
  expect crates.map(crate => crate.size) == List.filled(stations, crate_size)
  expect crates.all(crate => crate.count(card => card.content is :advert(_)) == 6)

  dealt = crates.flat_map(crate => crate)
  expect Set.of(dealt.map(card => card.number)).size == dealt.size
  expect Set.of(dealt.map(card => card.title)).size == dealt.size
}
