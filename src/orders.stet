// Carries out what a player aboard has typed.
part of room

pub fn Room.obey(edit self, client: ClientId, order: Order, now: MonotonicTime) {
  claim allows_fair_time(old self, self, now)

  // Nobody can decide or plan for another station.
  claim every other, seat in old @seats {
    if seat.client != client { keeps_choices_of(old self, self, other) }
  }

  // Enter always gives a player the controls, and only their own decision can end their turn.
  claim if order is :look { succeeds }
  claim if succeeds { not @is_mate_standing_in(client) }
  claim every each, seat in old @seats {
    if seat.client != client or order is not (:pick(_) | :ready) {
      keeps_waiting_for(old self, self, each)
    }
  }

  // Enter gains no time, and if the clock is running on a player, it ends by saying what's left.
  claim if order is :look { @deadline == old @deadline }
  claim if order is :look and @deadline is some(due) and @is_awaited(@station_of(client)) {
    @letters.last() == Letter { client, text: screens.clock_warning(due - now), kind: :news }
  }

  // Guessing and rehearsing change nothing in the game, and no trial gains time or ends the step.
  claim if order is :rehearse(_) | :guess(_, _) { identical(@game, old @game) }
  claim if is_trial(order) { @deadline == old @deadline and @step() == (old self).step() }

  // A remark gets through unless it's too fast. It's counted, and otherwise does nothing but take
  // the controls back.
  claim if order is :say(_) {
    succeeds == ((old @seats)[(old self).station_of(client)].pace.count_at(now) < 10)
  }

  claim if order is :say(_) and succeeds { only_talked(old self, self, client, now) }
  claim if order is :say(remark) and succeeds and (old @letters).is_empty() {
    (old self).is_delivery_of(@letters, client, remark)
  }

  station = @station_of(client)
  was_away = @seats[station].is_away
  if was_away { @welcome_back(station) }
  @carry_out(station, order, now) catch e {
    fail match e {
      Refusal(refusal) => refusal
      Foul(foul) => Refusal { message: screens.foul(foul) }
      Fault(fault) => Refusal { message: screens.fault(fault) }
    }
  }

  if was_away or order is :look { @warn_of_clock(station, now) }
}

fn Room.carry_out(edit self, station: Int, order: Order, now: MonotonicTime) {
  claim if (old self).writes_only_aboard() { @writes_only_aboard() }
  claim allows_fair_time(old self, self, now)
  claim every other in 0..@seats.size {
    if other != station { keeps_choices_of(old self, self, other) }
  }

  claim if order is :rehearse(_) | :guess(_, _) { identical(@game, old @game) }
  claim if is_trial(order) { @deadline == old @deadline and @step() == (old self).step() }

  match order {
    :bot => @add_computer()
    :start => @start()
    :pick(number) => {
      @started().pick(station, number)
      @finish_turn(station, now)
    }
    :plan(entries) => {
      @started().plan(station, entries)
      @show_plan(station)
    }
    :rehearse(is_full) => @rehearse(station, is_full)
    :guess(rival, entries) => @guess(station, rival, entries)
    :swap(one, other) => {
      @started().swap(station, one, other)
      @rehearse(station, is_full: false)
    }
    :ready => {
      @started().ready(station)
      @finish_turn(station, now)
    }
    :look => @look(station)
    :hands => @tell(station, screens.hands(@started(), @names()))
    :report =>
      @tell(station, screens.last_hour(@started(), @names(), station) else "Nothing has aired.")
    :say(remark) => @say(station, remark, now)
    :show(page) => @tell(station, page)
  }
}

fn Room.start(edit self) {
  claim if (old self).writes_only_aboard() { @writes_only_aboard() }

  @check_not_started()
  if @seats.size < min_stations { fail Refusal { message: "You need a rival. Try `bot`." } }
  @game = Game(@seats.size, Random.below(Int.max_value()))
  for station in 0..@seats.size {
    invariant if (old self).writes_only_aboard() { @writes_only_aboard() }

    key = @seats[station].key else continue
    @tell(station, "If you're cut off, connect again and type: rejoin {@number} {key}")
  }

  @tell_each(@everyone(), screens.briefing(@started(), @names()))
  @prompt_everyone()
}

fn Room.rehearse(edit self, station: Int, is_full: Bool) {
  guesses = rehearsal.orders(@guesses[station], @started().draft.hands)
  tried = @started().rehearse(station, guesses)
  @tell(station, screens.rehearsal(tried, @names(), station, guesses, is_full))
}

fn Room.guess(edit self, station: Int, name: Str, entries: [Entry]) {
  @started().check_turn(station, :planning)
  rival = @rival_named(station, name)
    else fail Refusal { message: "You have no rival of that name." }
  hand = @started().draft.hands[rival]
  _ = schedule.arrange(hand, entries) catch Fault.not_yours(number) {
    fail Refusal { message: "{@seats[rival].name} doesn't hold card {number}." }
  }

  @guesses[station][rival] = entries
  @tell(station, screens.guess(@seats[rival].name, rehearsal.order(entries, hand)))
}

fn Room.rival_named(self, station: Int, name: Str) -> Int? {
  found = try @seats.find_where(seat => seat.name.equals_no_case_ascii(name))
  if found == station { none } else { found }
}

// ---- The terms of the claims, which stay apart from the code that they check ----

spec fn is_trial(order: Order) -> Bool { order is :rehearse(_) | :guess(_, _) | :swap(_, _) }

// Until the step ends, this station's pick and plan stay as they were.
spec fn keeps_choices_of(before: Room, after: Room, station: Int) -> Bool {
  was = before.game else return true
  after.step() > before.step()
    or (after.game is some(play) and game.keeps_choices(was, play, station))
}
