// When a step ends, and the clock, which stops a slow rival from holding up a game.
part of room

const pick_time = 1m
const thinking_time = 5m  // For a plan, and for an hour's first pick, which follows a long read.

fn Room.finish_turn(edit self, station: Int, now: MonotonicTime) {
  if not @awaited().is_empty() { @tell(station, @waiting_for()) }
  @move_on(now)
}

// Once a player has decided, this ends the step, or else puts the others on the clock. So a game
// never runs on by itself, and never hurries a player whom nobody is waiting for.
fn Room.move_on(edit self, now: MonotonicTime) {
  claim if (old self).writes_only_aboard() { @writes_only_aboard() }
  claim @seats == old @seats
  claim @step() >= (old self).step()
  claim if @step() == (old self).step() {
    identical(self, Room { ..old self, deadline: @deadline, letters: @letters })
      and @letters
        == old @letters
          + if old @deadline is none and @deadline is not none {
            (old self).clock_notices()
          } else {
            []
          }
  }

  claim if (old self).has_a_seat_each() { @is_on_time() and keeps_deadline(old self, self) }
  claim (@step() > (old self).step())
    == ((old self).is_anyone_waiting() and not (old self).is_anyone_awaited())

  claim allows_fair_time(old self, self, now)
  claim if @step() == (old self).step() {
    @deadline
      == if (old self).is_anyone_waiting() {
        old @deadline else now + (old self).time_allowed()
      } else {
        none
      }
  }

  if not @players().any(station => @has_decided(station)) {
    @deadline = none
  } else if @awaited().is_empty() {
    @end_step()
  } else if @deadline is none {
    @start_clock(now)
  }
}

fn Room.end_step(edit self) {
  claim @step() > (old self).step() and @deadline is none
  claim if (old self).has_a_seat_each() { @has_a_seat_each() and not @is_anyone_waiting() }
  claim if (old self).writes_only_aboard() { @writes_only_aboard() }

  @deadline = none
  @guesses = rehearsal.no_guesses()  // They're only made in an hour's last step.
  names = @names()
  edit play = @game else panic("only a game that has started moves on")
  play.advance()
  news = screens.news(play, names)
  for station, text in news { @tell(station, text) }
  @prompt_everyone()
}

// The stations whose players have yet to decide.
fn Room.awaited(self) -> List<Int> {
  claim every station in result { @is_awaited(station) }
  claim every station in 0..@seats.size {
    if @is_awaited(station) { result.has(station) }
  }

  present = @players().filter(station => not @seats[station].is_away)
  if @game is some(play) { play.undecided(present) } else { present }
}

fn Room.has_decided(self, station: Int) -> Bool {
  @game is some(play) and play.has_decided(station)
}

fn Room.start_clock(edit self, now: MonotonicTime) {
  @tell_each(@awaited(), screens.clock_warning(@time_allowed()))
  @deadline = now + @time_allowed()
}

fn Room.time_allowed(self) -> Duration {
  play = @game else panic("only a game that has started has a clock")
  if 0 < play.draft.rounds_done < draft.rounds { pick_time } else { thinking_time }
}

// For a player who has missed the clock's notice, or whose `look` has pushed it off the screen.
fn Room.warn_of_clock(edit self, station: Int, now: MonotonicTime) {
  due = @deadline else return
  if not @has_decided(station) { @tell(station, screens.clock_warning(due - now)) }
}

pub fn Room.is_due(self, now: MonotonicTime) -> Bool {
  claim result == @has_run_out(now)

  @deadline is some(due) and due <= now
}

pub fn Room.check_clock(edit self, now: MonotonicTime) {
  // When time is up the step ends, whatever the slow have done, and until then nothing happens.
  claim if (old self).is_on_time() and (old self).has_run_out(now) { @step() > (old self).step() }
  claim if not (old self).has_run_out(now) { identical(self, old self) }

  // A player who has decided keeps the controls.
  claim every station, seat in old @seats {
    if not (old self).is_awaited(station) { @seats.get(station) == seat }
  }

  if not @is_due(now) { return }
  for station in @awaited() {
    @seats[station].is_away = true
    @tell_each(@everyone(), "{@seats[station].name} is out of time, so the ship's mate stands in.")
    @tell(station, "Press Enter to take the controls again.")
  }

  @move_on(now)
}

pub fn Room.is_mate_standing_in(self, client: ClientId) -> Bool {
  @seats[@station_of(client)].is_away and not @is_over()
}

fn Room.welcome_back(edit self, station: Int) {
  @seats[station].is_away = false
  if not @is_over() {
    @tell_each(@everyone(), "{@seats[station].name} is back at the controls.", :traffic)
  }
}

// ---- The terms of the claims, which stay apart from the code that they check ----

// The clock runs exactly while a player is waiting, and then there's someone to wait for.
spec fn Room.is_on_time(self) -> Bool {
  @has_a_seat_each()
    and (@deadline is not none) == @is_anyone_waiting()
    and (not @is_anyone_waiting() or @is_anyone_awaited())
}

// Until a step ends, its decisions stand, and so does its deadline while anyone is waiting.
spec fn keeps_deadline(before: Room, after: Room) -> Bool {
  if after.step() != before.step() { return after.step() > before.step() }
  (before.deadline is none or after.deadline == before.deadline or not after.is_anyone_waiting())
    and every station in 0..before.seats.size {
      if before.is_done(station) { after.is_done(station) }
    }
}

// A player who has the controls keeps them, and until they've decided, the step doesn't end.
spec fn keeps_waiting_for(before: Room, after: Room, station: Int) -> Bool {
  if before.game is none or before.seats.get(station)?.is_away != false { return true }
  after.seats.get(station)?.is_away == false
    and (not before.is_awaited(station) or after.step() == before.step())
}

// A clock that starts has from one to five minutes to run.
spec fn allows_fair_time(before: Room, after: Room, now: MonotonicTime) -> Bool {
  due = after.deadline else return true
  before.deadline is not none or now + 1m <= due <= now + 5m
}

// Everyone who is waited for is warned as the clock starts.
spec fn Room.clock_notices(self) -> List<Letter> {
  letters_to(@seats, @awaited(), screens.clock_warning(@time_allowed()), :news)
}

spec fn Room.has_run_out(self, now: MonotonicTime) -> Bool { @deadline is some(due) and now >= due }

// This grows whenever a round of picks ends or an hour airs.
spec fn Room.step(self) -> Int {
  play = @game else return 0
  play.takings.size * (draft.rounds + 1) + play.draft.rounds_done
}

spec fn Room.has_a_seat_each(self) -> Bool {
  @game is none or @game?.forecast.stations == @seats.size
}

spec fn Room.is_anyone_waiting(self) -> Bool {
  any station in 0..@seats.size { @is_player(station) and @is_done(station) }
}

spec fn Room.is_anyone_awaited(self) -> Bool {
  any station in 0..@seats.size { @is_awaited(station) }
}

spec fn Room.is_awaited(self, station: Int) -> Bool {
  @is_player(station) and not @seats[station].is_away and not @is_done(station)
}

spec fn Room.is_player(self, station: Int) -> Bool { @seats.get(station)?.key is not none }

spec fn Room.is_done(self, station: Int) -> Bool { @game is some(play) and play.is_done(station) }
