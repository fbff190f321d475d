// The terms of Room's claims about `say`.
part of room

// The game, the guesses and the clock are as they were, and so are the seats, but that the speaker
// has the controls, and has made one more remark.
spec fn only_talked(before: Room, after: Room, speaker: ClientId, now: MonotonicTime) -> Bool {
  station = before.station_of(speaker)
  was = before.seats[station]
  seat = Seat { ..was, is_away: false, pace: was.pace.after_remark(now) }
  seats = before.seats.with_item_at(station, seat)
  identical(after, Room { ..before, seats, letters: after.letters })
}

// Each connected player is sent the remark under the speaker's name. Nothing else is sent, unless
// the speaker was away.
spec fn Room.is_delivery_of(self, letters: [Letter], speaker: ClientId, remark: Remark) -> Bool {
  own = @seats[@station_of(speaker)]
  line = remark_line(own.name, remark)
  (own.is_away or every letter in letters { letter.text == line }) and every seat in @seats {
    seat.client is none
      or any letter in letters { letter.client == seat.client and letter.text == line }
  }
}
