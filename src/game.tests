fn drafted(seed: Int) -> Game {
  var game = Game(3, seed)
  while game.stage() is :drafting { game.advance() }
  game
}

// A game that's ready to plan its first hour, with this audience and these hands.
pub fn rigged(outlook: Forecast, hands: List<List<Card>>) -> Game {
  Game { ..Game(hands.size, 1), forecast: outlook, draft: draft.ended_with(hands) }
}

fn Game.aired(self) -> read Broadcast { @last_broadcast else panic("nothing has aired") }

test "a pick has to come from the station's own crate, and is final" {
  var game = Game(2, 1)
  expect game.pick(0, 15) fails :not_in_crate(15)
  expect game.plan(0, []) fails :wrong_stage(:drafting)

  game.pick(0, 3)
  expect game.pick(0, 4) fails :already_decided
  expect (game.has_decided(0), game.has_decided(1)) == (true, false)

  game.advance()
  expect game.draft.hands[0].map(card => card.number) == [3]
  expect not game.has_decided(0)
}

test "a station airs its latest plan, from its own hand" {
  var game = drafted(1)
  mine = game.draft.hands[0][0]
  theirs = game.draft.hands[1][0].number
  expect game.ready(0) fails :no_plan

  game.plan(0, [:gap(5)])
  game.plan(0, [:card(mine.number)])
  expect game.plan(0, [:card(theirs)]) fails :not_yours(_)
  game.ready(0)
  expect game.plan(0, []) fails :already_decided

  game.advance()
  expect game.aired().schedules[0].items == [:card(mine), :silence(60 - mine.minutes)]
}

test "the mate plans the same hour whatever a rival has planned" (seed: Int) {
  var quiet = drafted(seed), busy = drafted(seed)
  quiet.plan(0, [])
  busy.plan(0, busy.draft.hands[0][..5].map(card => :card(card.number)))
  quiet.advance()
  busy.advance()
  expect quiet.aired().schedules[1..] == busy.aired().schedules[1..]
}

test "three hours are played, and the most money wins" {
  var game = Game(2, 7), steps = 0, earned = 0
  while game.stage() is not :over {
    is_planning = game.stage() is :planning
    if is_planning { game.plan(0, []) }
    game.advance()
    steps += 1
    if is_planning { earned += sales.takings(game.aired(), 1) }
  }

  expect steps == 33
  expect (game.total(0), game.total(1)) == (0, earned)
  expect game.leaders() == [1]
  expect game.pick(0, 1) fails :wrong_stage(:over)
}

test "a tie is shared" { expect Game(3, 1).leaders() == [0, 1, 2] }
