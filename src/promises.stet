// What players can rely on in any hour. Nothing calls these. They speak only of what was on the air
// and who heard it, so they don't depend on how a Tuning counts its dull minutes.
part of broadcast

pub proof fn listeners_start_as_forecast(aired: Broadcast, listener: Int) {
  require 0 <= listener < aired.forecast.audience.size
  claim aired.heard(listener, -1) == aired.forecast.audience[listener].first_station
}

pub proof fn nobody_hears_a_fade_or_silence(
  aired: Broadcast,
  listener: Int,
  minute: Int,
  station: Int,
) {
  require 0 <= minute < hour and aired.was_hearing(listener, minute, station)
  claim 0 <= station < aired.schedules.size
  claim aired.air[minute][station] is :programme(_) | :advert
}

pub proof fn nobody_leaves_what_they_like(
  aired: Broadcast,
  listener: Int,
  minute: Int,
  station: Int,
) {
  require 0 <= minute < hour and aired.was_hearing(listener, minute - 1, station)
  require aired.would_enjoy(listener, minute, station)
  claim aired.was_hearing(listener, minute, station)
}

// Someone who is bored has met silence, or has sat through their whole patience on that station and
// is offered one more dull minute.
pub proof fn every_reason_is_true(aired: Broadcast, listener: Int, minute: Int) {
  require 0 <= listener < aired.forecast.audience.size and 0 <= minute < hour
  claim if aired.move_of(listener, minute) is some(move) {
    patience = aired.forecast.audience[listener].listener.patience
    match move.reason {
      :faded => move.from is some(from) and aired.air[minute][from] is :faded
      :switched_on => move.from is none and move.to is not none
      :bored => move.from is some(from)
        and aired.air[minute][from] is not :faded
        and not aired.would_enjoy(listener, minute, from)
        and (aired.air[minute][from] is :silence
          or aired.sat_through(listener, from, minute - patience, minute))
    }
  }

  claim if aired.move_of(listener, minute)?.to is some(to) {
    aired.would_enjoy(listener, minute, to)
  }

  dull_minutes_were_sat_through(aired, listener, minute)
}

pub proof fn nobody_outlasts_their_patience(
  aired: Broadcast,
  listener: Int,
  station: Int,
  start: Int,
  end: Int,
) {
  require 0 <= listener < aired.forecast.audience.size and 0 <= start <= end <= hour
  require aired.sat_through(listener, station, start, end)
  claim end - start <= aired.forecast.audience[listener].listener.patience

  dull_minutes_are_counted(aired, listener, station, start, end)
}

// There's no luck in an hour, so a rehearsal of the same schedules comes out the same.
pub proof fn schedules_leave_no_choice(a: Broadcast, b: Broadcast) {
  require a.forecast == b.forecast and a.schedules == b.schedules
  claim a == b

  prove every minute in 0..hour { a.air[minute] == b.air[minute] } by { sounds_agree(a, b, minute) }
  prove every listener in 0..a.trails.size { a.trails[listener] == b.trails[listener] } by {
    trails_agree(a.forecast.audience[listener], a.air, a.trails[listener], b.trails[listener], hour)
  }
}

proof fn sounds_agree(a: Broadcast, b: Broadcast, minute: Int) {
  require a.forecast == b.forecast and a.schedules == b.schedules and 0 <= minute < hour
  claim a.air[minute] == b.air[minute]

  prove every station in 0..a.schedules.size {
    a.air[minute][station] == b.air[minute][station]
  } by {
    prove a.schedules[station].covers(a.schedules[station].index_at(minute), minute)
  }
}

proof fn trails_agree(home: Household, air: [List<Sound>], a: [Tuning], b: [Tuning], end: Int) {
  require is_trail_of(home, air, a) and is_trail_of(home, air, b) and 0 <= end <= air.size
  decreases end
  claim every at in 0..end + 1 { a[at] == b[at] }

  if end > 0 {
    trails_agree(home, air, a, b, end - 1)
    dial.rules_leave_no_choice(home.listener, a[end - 1], air[end - 1], a[end], b[end])
  }
}

spec fn Broadcast.would_enjoy(self, listener: Int, minute: Int, station: Int) -> Bool {
  home = @forecast.audience.get(listener) else return false
  sounds = @air.get(minute) else return false
  sounds.get(station) is some(sound) and home.listener.enjoys(sound)
}

// Whether they heard the station in each of these minutes, and enjoyed none of them.
spec fn Broadcast.sat_through(self, listener: Int, station: Int, start: Int, end: Int) -> Bool {
  start >= 0 and every minute in start..end {
    @was_hearing(listener, minute, station) and not @would_enjoy(listener, minute, station)
  }
}

proof fn dull_minutes_were_sat_through(aired: Broadcast, listener: Int, end: Int) {
  require 0 <= listener < aired.forecast.audience.size and 0 <= end <= hour
  decreases end

  spec last = aired.trails[listener][end]
  claim aired.sat_through(listener, last.dial, end - last.dull_minutes, end)

  if end > 0 { dull_minutes_were_sat_through(aired, listener, end - 1) }
}

proof fn dull_minutes_are_counted(
  aired: Broadcast,
  listener: Int,
  station: Int,
  start: Int,
  end: Int,
) {
  require 0 <= listener < aired.forecast.audience.size and 0 <= start <= end <= hour
  require aired.sat_through(listener, station, start, end)
  decreases end
  claim aired.trails[listener][end].dull_minutes >= end - start

  if end > start {
    dull_minutes_are_counted(aired, listener, station, start, end - 1)
  }
}
