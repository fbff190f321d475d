// `say`. How fast a station may talk is in pace.stet.
part of room

fn Room.say(edit self, station: Int, remark: Remark, now: MonotonicTime) {
  if not @seats[station].pace.allows_remark(now) {
    fail Refusal { message: "Slow down: up to 10 remarks in 30 seconds." }
  }

  @seats[station].pace = @seats[station].pace.after_remark(now)
  text = remark_line(@seats[station].name, remark)
  @tell(station, text)
  @tell_each(@everyone().filter(each => each != station), text, :talk)
}

fn remark_line(name: Str, remark: Remark) -> Text { "{name} says: {remark}" }

// ---- The terms of the claims, which stay apart from the code that they check ----

// The game, the guesses and the clock are as they were, and so are the seats, but that the speaker
// has the controls, and has made one more remark.
spec fn only_talked(before: Room, after: Room, speaker: ClientId, now: MonotonicTime) -> Bool {
  station = before.station_of(speaker)
  was = before.seats[station]
  seat = Seat { ..was, is_away: false, pace: was.pace.after_remark(now) }
  seats = before.seats.with_item_at(station, seat)
  identical(after, Room { ..before, seats, letters: after.letters })
}

// Each connected player is sent the remark under the speaker's name. Nothing else is sent, unless
// the speaker was away.
spec fn Room.is_delivery_of(self, letters: [Letter], speaker: ClientId, remark: Remark) -> Bool {
  own = @seats[@station_of(speaker)]
  line = remark_line(own.name, remark)
  (own.is_away or every letter in letters { letter.text == line }) and every seat in @seats {
    seat.client is none
      or any letter in letters { letter.client == seat.client and letter.text == line }
  }
}
