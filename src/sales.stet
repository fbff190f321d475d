// What the advertisers pay for a broadcast.
import ./broadcast { Broadcast }
import ./cards { Card, Fee }
import ./schedule { hour }

// One airing of an advertisement, with the listeners who heard all of it.
pub data Sale { card: Card, start: Int, fee: Fee, hearers: List<Int>, dollars: Int }

// Returns the sale for one item of a station's schedule, or none if it isn't an advertisement.
pub fn sale(aired: Broadcast, station: Int, index: Int) -> Sale? {
  require 0 <= station < aired.schedules.size
  require 0 <= index < aired.schedules[station].items.size
  claim (result?.dollars else 0) == owed(aired, station, index)

  // Every advertisement has a sale, even if nobody heard it, and the sale says what aired and when.
  spec item = aired.schedules[station].items[index]
  claim (result is not none) == (item is :card(card) and card.content is :advert(_))
  claim if result is some(sold) {
    item == :card(sold.card)
      and sold.card.content == :advert(sold.fee)
      and aired.schedules[station].covers(index, sold.start)
      and not aired.schedules[station].covers(index, sold.start - 1)
  }

  // An advertiser is never charged for someone who missed a minute.
  claim if result is some(sold) {
    sold.dollars == sold.fee * sold.hearers.size and every listener in sold.hearers {
      heard_all(aired, listener, station, sold.start, sold.start + sold.card.minutes)
    }
  }

  plan = aired.schedules[station]
  :card(card) = plan.items[index] else return none
  :advert(fee) = card.content else return none
  start = plan.start_of(index)
  hearers = aired.listeners().filter(listener => {
    stayed(aired, listener, station, start, start + card.minutes)
  })

  Sale { card, start, fee, hearers, dollars: fee * hearers.size }
}

fn stayed(aired: Broadcast, listener: Int, station: Int, start: Int, end: Int) -> Bool {
  require 0 <= listener < aired.forecast.audience.size and 0 <= start and end <= hour
  claim result == heard_all(aired, listener, station, start, end)

  for minute in start..end {
    if aired.heard(listener, minute) != station { return false }
  }

  true
}

pub fn takings(aired: Broadcast, station: Int) -> Int {
  require 0 <= station < aired.schedules.size
  claim result == owed_to(aired, station)

  var total = 0
  for index in 0..aired.schedules[station].items.size {
    if sale(aired, station, index) is some(sold) { total += sold.dollars }
  }

  total
}

// Nobody pays for an advertisement that a swell touched, even for one minute.
pub proof fn a_faded_advert_pays_nothing(aired: Broadcast, station: Int, index: Int, minute: Int) {
  require 0 <= station < aired.schedules.size and 0 <= minute < hour
  require aired.schedules[station].covers(index, minute)
  require aired.forecast.has_swell(station, minute)
  claim owed(aired, station, index) == 0
}

// Whoever is charged for had an advertisement coming out of their radio in each of its minutes.
pub proof fn a_paid_advert_reached_the_shore(
  aired: Broadcast,
  station: Int,
  index: Int,
  minute: Int,
) {
  require 0 <= station < aired.schedules.size and 0 <= minute < hour
  require aired.schedules[station].covers(index, minute)
  require owed(aired, station, index) > 0
  claim aired.air[minute][station] is :advert
}

pub spec fn owed_to(aired: Broadcast, station: Int) -> Int {
  plan = aired.schedules.get(station) else return 0
  range_list(0, plan.items.size).sum(index => owed(aired, station, index))
}

// An advertisement is owed its fee for each listener who heard every minute of it.
spec fn owed(aired: Broadcast, station: Int, index: Int) -> Int {
  plan = aired.schedules.get(station) else return 0
  item = plan.items.get(index) else return 0
  :card(card) = item else return 0
  :advert(fee) = card.content else return 0
  start = plan.items[..index].sum(earlier => earlier.minutes())
  fee * range_list(0, aired.forecast.audience.size).count(listener => {
    heard_all(aired, listener, station, start, start + card.minutes)
  })
}

spec fn heard_all(aired: Broadcast, listener: Int, station: Int, start: Int, end: Int) -> Bool {
  every minute in start..end { aired.was_hearing(listener, minute, station) }
}
