// The terms of Room's claims about its clock, which stops a slow rival from holding up a game.
part of room

// The clock runs exactly while a player is waiting, and then there's someone to wait for.
spec fn Room.is_on_time(self) -> Bool {
  @has_a_seat_each()
    and (@deadline is not none) == @is_anyone_waiting()
    and (not @is_anyone_waiting() or @is_anyone_awaited())
}

// Until a step ends, its decisions stand, and so does its deadline while anyone is waiting.
spec fn keeps_deadline(before: Room, after: Room) -> Bool {
  if after.step() != before.step() { return after.step() > before.step() }
  (before.deadline is none or after.deadline == before.deadline or not after.is_anyone_waiting())
    and every station in 0..before.seats.size {
      if before.is_done(station) { after.is_done(station) }
    }
}

// A player who has the controls keeps them, and until they've decided, the step doesn't end.
spec fn keeps_waiting_for(before: Room, after: Room, station: Int) -> Bool {
  if before.game is none or before.seats.get(station)?.is_away != false { return true }
  after.seats.get(station)?.is_away == false
    and (not before.is_awaited(station) or after.step() == before.step())
}

// A clock that starts has from one to five minutes to run.
spec fn allows_fair_time(before: Room, after: Room, now: MonotonicTime) -> Bool {
  due = after.deadline else return true
  before.deadline is not none or now + 1m <= due <= now + 5m
}

spec fn Room.has_run_out(self, now: MonotonicTime) -> Bool { @deadline is some(due) and now >= due }

// This grows whenever a round of picks ends or an hour airs.
spec fn Room.step(self) -> Int {
  play = @game else return 0
  play.takings.size * (draft.rounds + 1) + play.draft.rounds_done
}

spec fn Room.has_a_seat_each(self) -> Bool {
  @game is none or @game?.forecast.stations == @seats.size
}

spec fn Room.is_anyone_waiting(self) -> Bool {
  any station in 0..@seats.size { @is_player(station) and @is_done(station) }
}

spec fn Room.is_anyone_awaited(self) -> Bool {
  any station in 0..@seats.size { @is_awaited(station) }
}

spec fn Room.is_awaited(self, station: Int) -> Bool {
  @is_player(station) and not @seats[station].is_away and not @is_done(station)
}

spec fn Room.is_player(self, station: Int) -> Bool { @seats.get(station)?.key is not none }

spec fn Room.is_done(self, station: Int) -> Bool { @game is some(play) and play.is_done(station) }
