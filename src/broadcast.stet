// Plays all the schedules together, and records what each listener heard.
part promises

import ./cards { Card }
import ./dial { Reason, Sound, Tuning, obeys_rules }
import ./forecast { Forecast, Household }
import ./schedule { Item, Schedule, hour }

// `air[minute][station]` is what reached the shore. Each listener has a trail, which holds their
// tuning before the hour and then in each minute, so they hear at most one station at a time.
pub type Broadcast {
  pub readonly forecast: Forecast,
  pub readonly schedules: List<Schedule>,
  pub readonly air: List<List<Sound>>,
  trails: List<List<Tuning>>,
}
  claim @schedules.size == @forecast.stations
  claim @air.size == hour and @trails.size == @forecast.audience.size
  claim every minute, sounds in @air {
    sounds.size == @schedules.size and every station, sound in sounds {
      is_sound_of(@forecast, @schedules[station], station, minute, sound)
    }
  }
  claim every listener, trail in @trails { is_trail_of(@forecast.audience[listener], @air, trail) }

// A swell drowns whatever is playing. Otherwise the shore hears the item whose turn it is.
spec fn is_sound_of(
  forecast: Forecast,
  plan: Schedule,
  station: Int,
  minute: Int,
  sound: Sound,
) -> Bool {
  if forecast.has_swell(station, minute) { return sound is :faded }
  every index, item in plan.items {
    if plan.covers(index, minute) { sounds_like(item, sound) }
  }
}

spec fn sounds_like(item: Item, sound: Sound) -> Bool {
  match item {
    :silence(_) => sound is :silence
    :card(Card { content: :advert(_), .. }) => sound is :advert
    :card(Card { content: :programme(style), .. }) => sound == :programme(style)
  }
}

// A listener starts on their own station with all their patience, and then obeys the rules.
spec fn is_trail_of(home: Household, air: [List<Sound>], trail: [Tuning]) -> Bool {
  trail.size == air.size + 1
    and trail[0] == Tuning { dial: home.first_station, is_on: true, dull_minutes: 0, reason: none }
    and every minute, sounds in air {
      obeys_rules(home.listener, trail[minute], sounds, trail[minute + 1])
    }
}

// A listener's move as a minute begins. A station of none is a radio that's off.
pub data Move { listener: Int, from: Int?, to: Int?, reason: Reason }

pub fn play(take forecast: Forecast, take schedules: List<Schedule>) -> Broadcast {
  require schedules.size == forecast.stations
  claim result.schedules == old schedules and result.forecast == old forecast

  air = List.filled_by(hour, minute => {
    List.filled_by(
      schedules.size,
      station => sound_of(forecast, schedules[station], station, minute),
    )
  })

  trails = forecast.audience.map(home => follow(home, air))
  Broadcast { forecast, schedules, air, trails }
}

fn sound_of(forecast: Forecast, plan: Schedule, station: Int, minute: Int) -> Sound {
  require 0 <= minute < hour
  claim is_sound_of(forecast, plan, station, minute, result)

  if forecast.is_faded(station, minute) { return :faded }
  :card(card) = plan.item_at(minute) else return :silence
  match card.content {
    :programme(style) => :programme(style)
    :advert(_) => :advert
  }
}

fn follow(home: Household, air: [List<Sound>]) -> List<Tuning> {
  claim is_trail_of(home, air, result)

  var trail: List<Tuning> = [Tuning { dial: home.first_station }]
  for minute, sounds in air { trail.push(home.listener.tune(trail[minute], sounds)) }

  trail
}

pub fn Broadcast.listeners(self) -> List<Int> { List.filled_by(@trails.size, listener => listener) }

// The station that a listener heard in this minute. Minute -1 is just before the hour.
pub fn Broadcast.heard(self, listener: Int, minute: Int) -> Int? {
  require 0 <= listener < @forecast.audience.size and -1 <= minute < hour
  claim every station: Int {
    (result == station) == @was_hearing(listener, minute, station)
  }

  @trails[listener][minute + 1].station()
}

// Like `heard`, for claims, which need an answer for any numbers.
pub spec fn Broadcast.was_hearing(self, listener: Int, minute: Int, station: Int) -> Bool {
  trail = @trails.get(listener) else return false
  tuning = trail.get(minute + 1) else return false
  tuning.is_on and tuning.dial == station
}

pub fn Broadcast.audience_of(self, station: Int, minute: Int) -> List<Int> {
  require -1 <= minute < hour
  claim result == range_list(0, @forecast.audience.size)
    .filter(listener => @was_hearing(listener, minute, station))

  @listeners().filter(listener => @heard(listener, minute) == station)
}

pub fn Broadcast.move_of(self, listener: Int, minute: Int) -> Move? {
  require 0 <= listener < @forecast.audience.size and 0 <= minute < hour

  // Every change of station is a move with a reason, and nothing else is.
  claim (result is none) == (@heard(listener, minute) == @heard(listener, minute - 1))
  claim if result is some(move) {
    move.listener == listener
      and move.from == @heard(listener, minute - 1)
      and move.to == @heard(listener, minute)
      and move.reason == @trails[listener][minute + 1].reason
  }

  reason = try @trails[listener][minute + 1].reason
  Move { listener, from: @heard(listener, minute - 1), to: @heard(listener, minute), reason }
}

pub fn Broadcast.moves_in(self, minute: Int) -> List<Move> {
  require 0 <= minute < hour
  claim every listener in 0..@forecast.audience.size {
    if @move_of(listener, minute) is some(move) { result.has(move) }
  }

  @listeners().filter_map(listener => @move_of(listener, minute))
}
