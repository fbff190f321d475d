// One game, from the first pick to the final score. It knows nothing of connections or clocks.
//
// A game moves in steps: ten rounds of picks and then one of planning, for each hour. In a step the
// stations decide at the same time and in secret, and `advance` then carries out their decisions.
import random { Rng }
import ./broadcast { Broadcast }
import ./cards { max_stations }
import ./draft { Draft }
import ./forecast { Forecast }
import ./mate
import ./sales
import ./schedule { Entry, Schedule }

pub const hours = 3
pub const min_stations = 2

pub type Stage = drafting | planning | over

pub type Foul = wrong_stage(Stage) | already_decided | not_in_crate(number: Int) | no_plan

// What a station has decided in this step. Only its own player may be shown it.
pub data Desk { pick: Int? = none, plan: Schedule? = none, is_ready: Bool = false }

pub type Game {
  pub readonly forecast: Forecast,
  pub readonly draft: Draft,
  pub readonly takings: List<List<Int>> = [],  // For each hour that has aired, by station.
  pub readonly last_broadcast: Frozen<Broadcast>? = none,
  desks: List<Desk>,
  rng: Rng,
}

pub fn Game.new(stations: Size, seed: i128) -> Game {
  require min_stations <= stations <= max_stations

  var rng = random.new(seed)
  outlook = forecast.draw(edit rng, stations)
  crates = cards.deal(edit rng, stations)
  Game { forecast: outlook, draft: Draft(crates), desks: List.filled(stations, Desk {}), rng }
}

pub fn Game.stations(self) -> Size { @desks.size }

pub fn Game.stage(self) -> Stage {
  if @takings.size == hours { :over } else if @draft.is_over() { :planning } else { :drafting }
}

pub fn Game.desk(self, station: Int) -> read Desk { @desks[station] }

pub fn Game.has_decided(self, station: Int) -> Bool {
  @desks[station].pick is not none or @desks[station].is_ready
}

pub fn Game.total(self, station: Int) -> Int { @takings.sum(paid => paid[station]) }

// Stations that tie for the most money share the win.
pub fn Game.leaders(self) -> List<Int> {
  everyone = List.filled_by(@stations(), station => station)
  everyone.filter(station => everyone.all(rival => @total(rival) <= @total(station)))
}

fn Game.check_turn(self, station: Int, stage: Stage) {
  if @stage() != stage { fail Foul.wrong_stage(@stage()) }
  if @has_decided(station) { fail Foul.already_decided }
}

pub fn Game.pick(edit self, station: Int, number: Int) {
  @check_turn(station, :drafting)
  if @draft.offered(station, number) is none { fail Foul.not_in_crate(number) }
  @desks[station].pick = number
}

// A plan can be replaced until the station is ready.
pub fn Game.plan(edit self, station: Int, entries: [Entry]) {
  @check_turn(station, :planning)
  @desks[station].plan = schedule.arrange(@draft.hands[station], entries)
}

pub fn Game.ready(edit self, station: Int) {
  @check_turn(station, :planning)
  if @desks[station].plan is none { fail Foul.no_plan }
  @desks[station].is_ready = true
}

// Ends the step. The mate supplies any pick or plan that's missing.
pub fn Game.advance(edit self) {
  require @stage() is not :over

  if @stage() is :drafting { @finish_round() } else { @go_on_air() }
  @desks = List.filled(@stations(), Desk {})
}

fn Game.finish_round(edit self) {
  picks = List.filled_by(@stations(), station => {
    @desks[station].pick else mate.pick(@forecast, @draft.hands[station], @draft.crates[station])
  })

  @draft.play_round(picks)
}

fn Game.go_on_air(edit self) {
  var schedules = List<Schedule>()
  for station, desk in @desks {
    schedules.push(desk.plan else mate.plan(edit @rng, @forecast, @draft.hands, station))
  }

  aired = broadcast.play(@forecast, schedules)
  @takings.push(List.filled_by(@stations(), station => sales.takings(aired, station)))
  @last_broadcast = Frozen.of(aired)
  if @stage() is not :over {
    @forecast = forecast.draw(edit @rng, @stations())
    @draft = Draft(cards.deal(edit @rng, @stations()))
  }
}
