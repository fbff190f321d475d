// Proves that until an hour airs, nothing that a room tells anyone depends on a rival's plan or
// guesses. Each function compares two rooms. Nothing calls this code.
part of room

// The rooms are alike but for what's in `owner`'s plan and guesses, and what its own player is
// sent.
spec fn are_twins(a: Room, b: Room, owner: Int) -> Bool {
  one = a.game else return false
  other = b.game else return false
  seat = a.seats.get(owner) else return false
  game.differ_only_in_plan(one, other, owner)
    and a.number == b.number
    and a.code == b.code
    and a.seats == b.seats
    and a.has_a_seat_each()
    and a.deadline == b.deadline
    and differ_only_at(a.guesses, b.guesses, owner)
    and a.letters.filter(letter => letter.client != seat.client)
      == b.letters.filter(letter => letter.client != seat.client)
}

spec fn differ_only_at(a: [Guesses], b: [Guesses], owner: Int) -> Bool {
  other = b.get(owner) else return false
  owner < a.size and b == a.with_item_at(owner, other)
}

// A room's letters are taken after every change, so that's how the next one finds it.
spec fn are_idle_twins(a: Room, b: Room, owner: Int) -> Bool {
  are_twins(a, b, owner) and a.letters.is_empty() and b.letters.is_empty()
}

// The hour that was being planned has aired in both rooms, so its plans are no longer secret.
spec fn have_aired(a: Room, b: Room, step: Int) -> Bool { a.step() > step and b.step() > step }

// Which of two plans a player makes is all that's then different.
pub fn planning_tells_nothing(
  edit a: Room,
  edit b: Room,
  owner: Int,
  client: ClientId,
  one: List<Entry>,
  other: List<Entry>,
  now: MonotonicTime,
) -> ProofOnly<Bool> fails nothing {
  proved require are_idle_twins(a, b, owner) and a.station_of(client) == owner
  claim result

  spec deadline = a.deadline
  prove b.station_of(client) == owner
  a.obey(client, :plan(one), now) catch _ { return proof_only(true) }
  b.obey(client, :plan(other), now) catch _ { return proof_only(true) }
  prove b.deadline == deadline and a.seats == b.seats
  proof_only(are_twins(a, b, owner))
}

// After a player has guessed, swapped or rehearsed, the room is the twin of what it was before.
pub fn nobody_learns_of_a_trial(
  edit here: Room,
  owner: Int,
  client: ClientId,
  order: Order,
  now: MonotonicTime,
) -> ProofOnly<Bool> fails nothing {
  proved require are_idle_twins(here, here, owner) and here.station_of(client) == owner
  proved require is_trial(order)
  proved require not here.seats[owner].is_away  // Or else rivals are told that they're back.
  claim if order is :rehearse(_) { result }
  claim if order is :guess(_, _) { result }
  claim if order is :swap(_, _) { result }

  proof {
    unfold try_order
    unfold Room.obey
    unfold Room.carry_out
  }

  spec before = here
  _ = try_order(edit here, client, order, now)
  proof_only(are_twins(before, here, owner))
}

pub fn rehearsing_tells_nothing(
  edit a: Room,
  edit b: Room,
  owner: Int,
  client: ClientId,
  is_full: Bool,
  now: MonotonicTime,
) -> ProofOnly<Bool> fails nothing {
  proved require are_idle_twins(a, b, owner)
  claim result

  proof {
    unfold try_order
    unfold Room.obey
    unfold Room.carry_out
    unfold Room.rehearse
  }

  station = a.station_of(client)
  prove b.station_of(client) == station
  prove station == owner or a.guesses.get(station) == b.guesses.get(station)
  order = Order.rehearse(is_full)
  is_same = try_order(edit a, client, order, now) == try_order(edit b, client, order, now)
  prove a.seats == b.seats and a.deadline == b.deadline
  prove a.game is some(x) and b.game is some(y) and game.differ_only_in_plan(x, y, owner)
  prove station == owner or a.letters == b.letters
  prove if station == owner {
    a.letters.filter(letter => letter.client != client)
      == b.letters.filter(letter => letter.client != client)
  }

  proof_only(is_same and are_twins(a, b, owner))
}

pub fn guessing_tells_nothing(
  edit a: Room,
  edit b: Room,
  owner: Int,
  client: ClientId,
  rival: Text,
  entries: List<Entry>,
  now: MonotonicTime,
) -> ProofOnly<Bool> fails nothing {
  proved require are_idle_twins(a, b, owner)
  claim result

  proof {
    unfold try_order
    unfold Room.obey
    unfold Room.carry_out
    unfold Room.guess
  }

  station = a.station_of(client)
  prove b.station_of(client) == station
  prove station == owner or a.guesses.get(station) == b.guesses.get(station)
  order = Order.guess(rival, entries)
  is_same = try_order(edit a, client, order, now) == try_order(edit b, client, order, now)
  prove a.seats == b.seats and a.deadline == b.deadline
  prove is_same
  prove a.game is some(x) and b.game is some(y) and game.differ_only_in_plan(x, y, owner)
  prove differ_only_at(a.guesses, b.guesses, owner)
  prove station == owner or a.letters == b.letters
  prove if station == owner {
    a.letters.filter(letter => letter.client != client)
      == b.letters.filter(letter => letter.client != client)
  }

  proof_only(is_same and are_twins(a, b, owner))
}

// Whether a swap is refused depends on the plan, but only its owner is told.
pub fn swapping_tells_nothing(
  edit a: Room,
  edit b: Room,
  owner: Int,
  client: ClientId,
  one: Int,
  other: Int,
  now: MonotonicTime,
) -> ProofOnly<Bool> fails nothing {
  proved require are_idle_twins(a, b, owner)
  claim result

  proof {
    unfold try_order
    unfold Room.obey
    unfold Room.carry_out
    unfold Game.swap
    unfold Room.rehearse
  }

  station = a.station_of(client)
  prove b.station_of(client) == station
  prove station == owner or a.guesses.get(station) == b.guesses.get(station)
  order = Order.swap(one, other)
  is_same = try_order(edit a, client, order, now) == try_order(edit b, client, order, now)
  prove a.seats == b.seats and a.deadline == b.deadline
  prove is_same or station == owner
  prove a.game is some(x) and b.game is some(y) and game.differ_only_in_plan(x, y, owner)
  prove differ_only_at(a.guesses, b.guesses, owner)
  prove station == owner or a.letters == b.letters
  prove if station == owner {
    a.letters.filter(letter => letter.client != client)
      == b.letters.filter(letter => letter.client != client)
  }

  proof_only((is_same or station == owner) and are_twins(a, b, owner))
}

// The trials have their own proofs, above.
pub fn an_order_tells_nothing(
  edit a: Room,
  edit b: Room,
  owner: Int,
  client: ClientId,
  order: Order,
  now: MonotonicTime,
) -> ProofOnly<Bool> fails nothing {
  proved require are_idle_twins(a, b, owner) and not is_trial(order)

  // Together, these cover all the rest. As one claim, they'd have too many paths to search.
  claim if order is :bot { result }
  claim if order is :pick(_) { result }
  claim if order is :plan(_) { result }
  claim if order is :ready { result }
  claim if order is :look { result }
  claim if order is :hands { result }
  claim if order is :report { result }
  claim if order is :say(_) { result }
  claim if order is :show(_) { result }
  claim if order is not (:bot
      | :pick(_)
      | :plan(_)
      | :ready
      | :look
      | :hands
      | :report
      | :say(_)
      | :show(_)) {
    result
  }

  proof {
    unfold try_order
    unfold Room.obey
    unfold Room.carry_out
    unfold screens.last_hour
    unfold Room.heading
  }

  spec step = a.step()
  prove b.station_of(client) == a.station_of(client)
  is_same = try_order(edit a, client, order, now) == try_order(edit b, client, order, now)
  proof_only(is_same and (are_twins(a, b, owner) or have_aired(a, b, step)))
}

fn try_order(edit here: Room, client: ClientId, order: Order, now: MonotonicTime) -> Refusal? {
  here.obey(client, order, now) catch refusal { return refusal }
  none
}

pub fn joining_tells_nothing(
  edit a: Room,
  edit b: Room,
  owner: Int,
  client: ClientId,
  name: StationName,
  code: Text?,
) -> ProofOnly<Bool> fails nothing {
  proved require are_idle_twins(a, b, owner)
  claim result

  is_same = try_joining(edit a, client, name, code) == try_joining(edit b, client, name, code)
  proof_only(is_same and are_twins(a, b, owner))
}

fn try_joining(edit here: Room, client: ClientId, name: StationName, code: Text?) -> Refusal? {
  here.join(client, name, code) catch refusal { return refusal }
  none
}

pub fn rejoining_tells_nothing(
  edit a: Room,
  edit b: Room,
  owner: Int,
  client: ClientId,
  station: Int,
  now: MonotonicTime,
) -> ProofOnly<Bool> fails nothing {
  proved require are_idle_twins(a, b, owner)
  claim result

  is_same = a.rejoin(client, station, now) == b.rejoin(client, station, now)
  prove a.seats == b.seats and a.deadline == b.deadline
  prove is_same
  proof_only(is_same and are_twins(a, b, owner))
}

pub fn leaving_tells_nothing(
  edit a: Room,
  edit b: Room,
  owner: Int,
  client: ClientId,
  now: MonotonicTime,
) -> ProofOnly<Bool> fails nothing {
  proved require are_idle_twins(a, b, owner)
  claim result

  spec step = a.step()
  a.leave(client, now)
  b.leave(client, now)
  proof_only(are_twins(a, b, owner) or have_aired(a, b, step))
}

pub fn losing_contact_tells_nothing(
  edit a: Room,
  edit b: Room,
  owner: Int,
  client: ClientId,
  now: MonotonicTime,
) -> ProofOnly<Bool> fails nothing {
  proved require are_idle_twins(a, b, owner)
  claim result

  a.disconnect(client, now)
  b.disconnect(client, now)
  proof_only(are_twins(a, b, owner))
}

pub fn the_clock_tells_nothing(
  edit a: Room,
  edit b: Room,
  owner: Int,
  now: MonotonicTime,
) -> ProofOnly<Bool> fails nothing {
  proved require are_idle_twins(a, b, owner)
  proved require a.is_on_time() and b.is_on_time()
  claim result

  spec step = a.step()
  a.check_clock(now)
  b.check_clock(now)
  proof_only(are_twins(a, b, owner) or have_aired(a, b, step))
}

// This is all that the rest of the server asks of a room without changing it.
pub proof fn asking_tells_nothing(a: Room, b: Room, owner: Int, key: Str, client: ClientId) {
  require are_twins(a, b, owner)
  claim a.listing() == b.listing() and a.is_listed() == b.is_listed()
  claim a.is_private() == b.is_private() and a.is_over() == b.is_over()
  claim a.is_abandoned() == b.is_abandoned() and a.is_deserted() == b.is_deserted()
  claim a.steps_at_stake() == b.steps_at_stake()
  claim a.is_mate_standing_in(client) == b.is_mate_standing_in(client)
  claim a.station_with_key(key) == b.station_with_key(key)
}
