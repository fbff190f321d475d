// How one listener works the dial, minute by minute.
import ./cards { Style }

// How many dull minutes in a row a listener will sit through.
pub type Patience = Int where 1 <= it <= 5

pub data Listener { name: Text, likes: List<Style>, patience: Patience }

// What reaches the shore from one station in one minute.
pub type Sound = programme(Style) | advert | silence | faded

pub type Reason = bored | faded | switched_on

// A listener's radio during one minute. Stations are numbered from 0, in their order on the dial.
pub data Tuning {
  dial: Size,  // It stays where it was while the radio is off.
  is_on: Bool = true,
  dull_minutes: Size = 0,  // How many there have been in a row, counting this one.
  reason: Reason? = none,  // Why the listener moved as this minute began.
}

// The one station that's being heard, if any.
pub fn Tuning.station(self) -> Int? {
  claim if result is some(station) { @is_on and station == @dial } else { not @is_on }

  if @is_on { @dial } else { none }
}

pub fn Listener.enjoys(self, sound: Sound) -> Bool {
  claim result == any style in @likes { sound == :programme(style) }

  sound is :programme(style) and @likes.has(style)
}

// Returns the tuning for a minute in which each station makes one of `sounds`.
pub fn Listener.tune(self, last: Tuning, sounds: [Sound]) -> Tuning {
  require last.dial < sounds.size
  claim result.dial < sounds.size
  claim obeys_rules(self, last, sounds, result)

  reason = if last.is_on { @complaint(last, sounds[last.dial]) } else { Reason.switched_on }
  if reason is none {
    dull_minutes = if @enjoys(sounds[last.dial]) { 0 } else { last.dull_minutes + 1 }
    return Tuning { dial: last.dial, dull_minutes }
  }

  if @next_liked(last.dial, sounds) is some(dial) { return Tuning { dial, reason } }
  Tuning { dial: last.dial, is_on: false, reason: if last.is_on { reason } else { none } }
}

// All the rules for one minute. Between them, they allow only one tuning to follow `last`.
pub spec fn obeys_rules(listener: Listener, last: Tuning, sounds: [Sound], now: Tuning) -> Bool {
  last.dial < sounds.size
    and now.dial < sounds.size
    and is_explained(listener, last, sounds, now)
    and stays_while_content(listener, last, sounds, now)
    and stops_at_first_liked(listener, last, sounds, now)
}

// Nobody leaves what they like, hears a faded station, or sits through silence. Boredom counts the
// dull minutes in a row, and never outlasts patience.
spec fn stays_while_content(
  listener: Listener,
  last: Tuning,
  sounds: [Sound],
  now: Tuning,
) -> Bool {
  before = sounds.get(last.dial) else return false
  heard = sounds.get(now.dial) else return false
  is_dull = now.is_on and not listener.enjoys(heard)
  (if last.is_on and listener.enjoys(before) { now.station() == last.station() })
    and (if now.is_on { heard is not :faded and heard is not :silence })
    and now.dull_minutes == (if is_dull { last.dull_minutes + 1 } else { 0 })
    and now.dull_minutes <= listener.patience
}

// The dial stops at the first station that they like. If there's none, and only then, the radio is
// off and the dial stays where it was.
spec fn stops_at_first_liked(
  listener: Listener,
  last: Tuning,
  sounds: [Sound],
  now: Tuning,
) -> Bool {
  if not now.is_on {
    return now.dial == last.dial and not sounds.any(sound => listener.enjoys(sound))
  }

  now.reason is none or every other, sound in sounds {
    if listener.enjoys(sound) {
      turns(last.dial, now.dial, sounds.size) <= turns(last.dial, other, sounds.size)
    }
  }
}

// A listener moves exactly when there's a reason, the reason is true, and they move to something
// that they like.
spec fn is_explained(listener: Listener, last: Tuning, sounds: [Sound], now: Tuning) -> Bool {
  sound = sounds.get(last.dial) else return false
  reason = now.reason else return now.station() == last.station()
  is_true = match reason {
    :faded => last.is_on and sound is :faded
    :bored => last.is_on
      and sound is not :faded
      and not listener.enjoys(sound)
      and (sound is :silence or last.dull_minutes >= listener.patience)
    :switched_on => not last.is_on and now.is_on
  }

  is_true
    and now.station() != last.station()
    and (not now.is_on or (sounds.get(now.dial) is some(found) and listener.enjoys(found)))
}

// Why the listener won't stay for this sound, or none if they will.
fn Listener.complaint(self, last: Tuning, sound: Sound) -> Reason? {
  if sound is :faded { return :faded }
  if @enjoys(sound) { return none }
  if sound is :silence or last.dull_minutes >= @patience { :bored } else { none }
}

// The dial turns upward and wraps around, so the station that it starts on is tried last.
fn Listener.next_liked(self, from: Size, sounds: [Sound]) -> Size? {
  require from < sounds.size
  claim (result is none) == (not sounds.any(sound => @enjoys(sound)))
  claim if result is some(found) {
    found < sounds.size and @enjoys(sounds[found]) and every other in 0..sounds.size {
      if @enjoys(sounds[other]) {
        turns(from, found, sounds.size) <= turns(from, other, sounds.size)
      }
    }
  }

  for dial in from + 1..sounds.size {
    if @enjoys(sounds[dial]) { return dial }
  }

  for dial in 0..from + 1 {
    if @enjoys(sounds[dial]) { return dial }
  }

  none
}

spec fn turns(from: Int, to: Int, stations: Int) -> Int {
  if to > from { to - from } else { to - from + stations }
}

pub proof fn rules_leave_no_choice(
  listener: Listener,
  last: Tuning,
  sounds: [Sound],
  a: Tuning,
  b: Tuning,
) {
  require obeys_rules(listener, last, sounds, a) and obeys_rules(listener, last, sounds, b)
  claim a == b
}
