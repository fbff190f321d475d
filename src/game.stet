// One game, from the first pick to the final score. It knows nothing of connections or clocks.
//
// A game moves in steps: ten rounds of picks and then one of planning, for each hour. In a step the
// stations decide at the same time and in secret, and `advance` then carries out their decisions.
import random { Rng }
import ./broadcast { Broadcast }
import ./cards { Card, max_stations }
import ./draft { Draft, has_gained }
import ./forecast { Forecast }
import ./mate
import ./rehearsal
import ./sales
import ./schedule { Entry, Fault, Schedule }

pub const hours = 3
pub const min_stations = 2

pub type Stage = drafting | planning | over

pub type Foul =
  | wrong_stage(Stage)
  | already_decided
  | not_in_crate(number: Int)
  | no_plan
  | nothing_to_swap

// What a station has decided in this step. Rivals may only learn whether it has.
data Desk { pick: Int? = none, is_ready: Bool = false }

pub type Game {
  pub readonly forecast: Forecast,
  pub readonly draft: Draft,
  pub readonly takings: List<List<Int>> = [],  // For each hour that has aired, by station.
  pub readonly last_broadcast: Frozen<Broadcast>? = none,
  desks: List<Desk>,
  plans: List<Schedule?>,  // Kept apart from the desks, so that a proof can tell what reads them.
  rng: Rng,
}
  claim @desks.size == @forecast.stations and @draft.hands.size == @forecast.stations
  claim @plans.size == @forecast.stations
  claim @takings.size <= hours and every paid in @takings { paid.size == @desks.size }

  // A plan is made only once the draft is over, and only from the station's own hand.
  claim every station, made in @plans {
    if made is some(plan) {
      @draft.is_over() and plan.is_drawn_from(@draft.hands[station])
    }
  }

  // Once the game is over, there's nothing left to decide.
  claim if @takings.size == hours {
    every desk in @desks { desk == Desk {} }
  }

  // A decision changes nothing that's public until the step ends.
  claim every pub method except [advance] {
    identical(self, Game { ..old self, desks: @desks, plans: @plans })
  }

pub fn Game.new(stations: Size, seed: i128) -> Game {
  require min_stations <= stations <= max_stations
  claim result.forecast.stations == stations and every desk in result.desks { desk == Desk {} }

  var rng = random.new(seed)
  outlook = forecast.draw(edit rng, stations)
  crates = cards.deal(edit rng, stations)
  Game {
    forecast: outlook,
    draft: Draft(crates),
    desks: List.filled(stations, Desk {}),
    plans: List.filled(stations, none),
    rng,
  }
}

pub fn Game.stations(self) -> Size { @forecast.stations }

pub fn Game.stage(self) -> Stage {
  if @takings.size == hours { :over } else if @draft.is_over() { :planning } else { :drafting }
}

// This is secret. Only the station's own player may be shown it.
pub fn Game.plan_of(self, station: Int) -> read Schedule? { @plans[station] }

pub fn Game.has_decided(self, station: Int) -> Bool {
  claim result == @is_done(station)

  @desks[station].pick is not none or @desks[station].is_ready
}

pub fn Game.undecided(self, stations: [Int]) -> List<Int> {
  stations.filter(station => not @has_decided(station))
}

// Like `has_decided`, for claims, which need an answer for any number.
pub spec fn Game.is_done(self, station: Int) -> Bool {
  @desks.get(station) is some(desk) and (desk.is_ready or desk.pick is not none)
}

pub fn Game.total(self, station: Int) -> Int {
  require 0 <= station < @stations()
  claim result == @takings.sum(paid => paid[station])

  @takings.sum(paid => paid[station])
}

// Stations that tie for the most money share the win.
pub fn Game.leaders(self) -> List<Int> {
  claim every station in 0..@stations() {
    result.has(station) == every rival in 0..@stations() { @total(rival) <= @total(station) }
  }

  everyone = List.filled_by(@stations(), station => station)
  everyone.filter(station => everyone.all(rival => @total(rival) <= @total(station)))
}

spec fn Game.foul_in(self, station: Int, stage: Stage) -> Foul? {
  if @stage() != stage { return :wrong_stage(@stage()) }
  if @is_done(station) { :already_decided } else { none }
}

pub fn Game.check_turn(self, station: Int, stage: Stage) {
  if @stage() != stage { fail Foul.wrong_stage(@stage()) }
  if @has_decided(station) { fail Foul.already_decided }
}

pub fn Game.pick(edit self, station: Int, number: Int) {
  require 0 <= station < @stations()
  claim if succeeds {
    @desks == (old @desks).with_item_at(station, Desk { ..old @desks[station], pick: number })
  }

  claim if fails { @desks == old @desks }
  claim @plans == old @plans
  claim if (old self).foul_in(station, :drafting) is some(foul) {
    fails foul
  } else {
    fails == not @draft.crates[station].any(card => card.number == number)
  }

  @check_turn(station, :drafting)
  if @draft.offered(station, number) is none { fail Foul.not_in_crate(number) }
  @desks[station].pick = number
}

// A plan can be replaced until the station is ready.
pub fn Game.plan(edit self, station: Int, entries: [Entry]) {
  require 0 <= station < @stations()
  claim if succeeds {
    plan = schedule.arrange(@draft.hands[station], entries)
    not @is_done(station) and @plans == (old @plans).with_item_at(station, plan)
  }

  claim if fails { @plans == old @plans }
  claim @desks == old @desks
  claim if (old self).foul_in(station, :planning) is some(foul) {
    fails Foul(found) and found == foul
  } else if schedule.arrange(@draft.hands[station], entries) fails Fault(fault) {
    fails Fault(found) and found == fault
  } else {
    succeeds
  }

  @check_turn(station, :planning)
  @plans[station] = schedule.arrange(@draft.hands[station], entries)
}

// Exchanges two cards of a station's plan, or puts one from its hand in the place of another.
pub fn Game.swap(edit self, station: Int, one: Int, other: Int) {
  require 0 <= station < @stations()
  claim @desks == old @desks
  claim if fails { @plans == old @plans }
  claim if succeeds {
    @plans == (old @plans).with_item_at(station, @plans[station])
      and old @plans[station] is some(before)
      and @plans[station] is some(after)
      and after == schedule.arrange(@draft.hands[station], before.exchanging(one, other))
      and schedule.is_swap(before, after, one, other)
  }

  claim if (old self).foul_in(station, :planning) is some(foul) {
    fails Foul(found) and found == foul
  }

  @check_turn(station, :planning)
  before = @plans[station] else fail Foul.no_plan
  hand = @draft.hands[station]
  if not hand.any(card => card.number == one) { fail Fault.not_yours(one) }
  if not hand.any(card => card.number == other) { fail Fault.not_yours(other) }
  if one == other or not (before.has_card(one) or before.has_card(other)) {
    fail Foul.nothing_to_swap
  }

  @plans[station] = schedule.arrange(hand, before.exchanging(one, other))
}

pub fn Game.ready(edit self, station: Int) {
  require 0 <= station < @stations()
  claim if succeeds {
    @desks == (old @desks).with_item_at(station, Desk { ..old @desks[station], is_ready: true })
  }

  claim if fails { @desks == old @desks }
  claim @plans == old @plans
  claim if (old self).foul_in(station, :planning) is some(foul) {
    fails foul
  } else if @plans[station] is none {
    fails Foul.no_plan
  } else {
    succeeds
  }

  @check_turn(station, :planning)
  if @plans[station] is none { fail Foul.no_plan }
  @desks[station].is_ready = true
}

// Plays a station's plan against a guess at each rival's. `guesses` has an order for every station,
// from that station's hand, and its own isn't used. This is secret, as the plan is.
pub fn Game.rehearse(self, station: Int, guesses: [List<Entry>]) -> Broadcast {
  require 0 <= station < @stations() and guesses.size == @stations()
  claim if succeeds {
    @plans[station] is some(own)
      and identical(result, rehearsal.play(@forecast, @draft.hands, station, own, guesses))
  }

  claim if @foul_in(station, :planning) is some(foul) {
    fails foul
  } else if @plans[station] is none {
    fails Foul.no_plan
  } else {
    succeeds
  }

  @check_turn(station, :planning)
  own = @plans[station] else fail Foul.no_plan
  rehearsal.play(@forecast, @draft.hands, station, own, guesses)
}

// Ends the step. The mate supplies any pick or plan that's missing.
pub fn Game.advance(edit self) {
  require @stage() is not :over
  claim @stations() == old @stations() and every desk in @desks { desk == Desk {} }
  claim every plan in @plans { plan is none }
  claim if old @stage() is :drafting {
    has_drafted(old self, self)
  } else {
    has_aired(old self, self)
  }

  if @stage() is :drafting { @finish_round() } else { @go_on_air() }
}

// Each station gets the card that it picked, and no money changes hands.
spec fn has_drafted(before: Game, after: Game) -> Bool {
  after.takings == before.takings
    and after.forecast == before.forecast
    and after.draft.rounds_done == before.draft.rounds_done + 1
    and every station, desk in before.desks {
      if desk.pick is some(number) {
        has_gained(
          before.draft.hands[station],
          after.draft.hands[station],
          before.draft.crates[station],
          number,
        )
      }
    }
}

// Each station airs its own plan, or the mate's if it has none, from its own hand and to the
// audience that was forecast. It's paid what it's owed for that, and earlier takings stand.
spec fn has_aired(before: Game, after: Game) -> Bool {
  aired = after.last_broadcast else return false
  paid = after.takings.last() else return false
  aired.forecast == before.forecast
    and after.takings == before.takings + [paid]
    and every station, made in before.plans {
      is_right_to_air(aired.schedules[station], made, before.draft.hands[station])
        and paid.get(station) == sales.owed_to(aired, station)
    }
}

spec fn is_right_to_air(plan: Schedule, made: Schedule?, hand: [Card]) -> Bool {
  plan.is_drawn_from(hand) and (made is none or made == plan)
}

fn Game.finish_round(edit self) {
  require @stage() is :drafting

  picks = List.filled_by(@stations(), station => {
    @desks[station].pick else mate.pick(@forecast, @draft.hands[station], @draft.crates[station])
  })

  @desks = List.filled(@stations(), Desk {})
  @draft.play_round(picks)
}

fn Game.go_on_air(edit self) {
  require @stage() is :planning
  claim has_aired(old self, self)

  // The mate is told what every player knows, and nothing that's made from a plan.
  claim before mate.plan(_, outlook, hands, _) {
    outlook == old @forecast and hands == old @draft.hands
  }

  var schedules = List<Schedule>()
  for station, made in @plans {
    invariant schedules.size == station
      and every done, plan in schedules { is_right_to_air(plan, @plans[done], @draft.hands[done]) }

    schedules.push(made else mate.plan(edit @rng, @forecast, @draft.hands, station))
  }

  aired = broadcast.play(@forecast, schedules)
  stations = @stations()
  @desks = List.filled(stations, Desk {})
  @plans = List.filled(stations, none)
  @takings.push(List.filled_by(stations, station => sales.takings(aired, station)))
  @last_broadcast = Frozen.of(aired)
  if @takings.size < hours {
    @forecast = forecast.draw(edit @rng, stations)
    @draft = Draft(cards.deal(edit @rng, stations))
  }
}

// If every station airs what was rehearsed, the hour is the very one that was rehearsed, and pays
// what the rehearsal said. Nothing calls this.
pub fn a_rehearsal_tells_the_truth(
  edit play: Game,
  station: Int,
  guesses: [List<Entry>],
) -> ProofOnly<Bool> fails nothing {
  claim result

  tried = play.rehearse(station, guesses) catch _ { return proof_only(true) }
  play.advance()
  aired = play.last_broadcast else return proof_only(false)
  paid = play.takings.last() else return proof_only(false)
  if aired.schedules != tried.schedules { return proof_only(true) }
  proof broadcast.schedules_leave_no_choice(aired, tried)
  proof_only(
    aired == tried and every each, dollars in paid { dollars == sales.owed_to(tried, each) },
  )
}

// Two games at the planning stage, which are alike but for what's in `owner`'s plan.
pub spec fn differ_only_in_plan(a: Game, b: Game, owner: Int) -> Bool {
  one = a.plans.get(owner) else return false
  other = b.plans.get(owner) else return false
  a.stage() is :planning
    and identical(b, Game { ..a, plans: b.plans })
    and b.plans == a.plans.with_item_at(owner, other)
    and (one is none) == (other is none)
}

pub spec fn keeps_choices(before: Game, after: Game, station: Int) -> Bool {
  after.desks.get(station) == before.desks.get(station)
    and after.plans.get(station) == before.plans.get(station)
}
