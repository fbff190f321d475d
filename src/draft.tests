import random
import ./samples { record }

fn numbers(piles: [List<Card>]) -> List<List<Int>> {
  piles.map(pile => pile.map(card => card.number))
}

test "each station keeps its pick, and gets the crate from the station below it" {
  var draft = Draft(List.filled_by(3, at => [record(at, :soul, 5), record(10 + at, :folk, 5)]))
  expect draft.offered(0, 1) is none

  draft.play_round([0, 11, 2])
  expect numbers(draft.hands) == [[0], [11], [2]]
  expect numbers(draft.crates) == [[12], [10], [1]]
}

test "no card is lost or held twice" (seed: Int) {
  var rng = random.new(seed)
  var draft = Draft(cards.deal(edit rng, each(2..=4)))
  dealt = numbers(draft.crates).flat_map(it => it).sorted()
  while not draft.is_over() {
    var picks = List<Int>()
    for crate in draft.crates { picks.push(crate[rng.below(crate.size)].number) }
    draft.play_round(picks)
    expect numbers(draft.crates + draft.hands).flat_map(it => it).sorted() == dealt
  }

  expect draft.hands.all(hand => hand.size == 10)
}

// A draft that has ended with these hands.
pub fn ended_with(hands: List<List<Card>>) -> Draft {
  expect hands.all(hand => hand.size == rounds)
  Draft { crates: List.filled(hands.size, []), hands, rounds_done: rounds }
}
