// The draft. In each round, every station takes one card from its crate and passes the rest on.
import ./cards { Card, copies_in }

pub const rounds = 10

// `crates[station]` is the crate that a station holds now. Hands are public.
pub type Draft {
  pub readonly crates: List<List<Card>>,
  pub readonly hands: List<List<Card>>,
  pub readonly rounds_done: Size = 0,
}
  claim @hands.size == @crates.size and @rounds_done <= rounds
  claim every hand in @hands { hand.size == @rounds_done }

  // A card is in one place at most.
  claim every number: Int { copies_in(@crates, number) + copies_in(@hands, number) <= 1 }

pub proof fn nobody_else_has_my_card(draft: Draft, me: Int, rival: Int, mine: Card, theirs: Card) {
  require 0 <= me < draft.hands.size and 0 <= rival < draft.hands.size and me != rival
  require draft.hands[me].has(mine) and draft.hands[rival].has(theirs)
  claim mine.number != theirs.number

  prove copies_in(draft.hands.with_item_at(me, []), mine.number) <= 0
}

pub fn Draft.new(take crates: List<List<Card>>) -> Draft {
  proved require every number: Int { copies_in(crates, number) <= 1 }
  claim result.crates == old crates and result.rounds_done == 0

  hands = List.filled(crates.size, List<Card>())
  Draft { crates, hands }
}

pub fn Draft.is_over(self) -> Bool { @rounds_done == rounds }

pub fn Draft.offered(self, station: Int, number: Int) -> read Card? {
  @crates[station].first_where(card => card.number == number)
}

// `picks` has the number of the card that each station takes. Crates then pass up the dial.
pub fn Draft.play_round(edit self, picks: [Int]) {
  require picks.size == @crates.size and not @is_over()
  claim @rounds_done == old @rounds_done + 1 and @hands.size == picks.size

  // Each station keeps what it had, and gains the card that it chose from its own crate.
  claim every station, number in picks {
    has_gained(old @hands[station], @hands[station], old @crates[station], number)
  }

  // No card is lost.
  claim every number: Int {
    copies_in(@crates, number) + copies_in(@hands, number)
      == copies_in(old @crates, number) + copies_in(old @hands, number)
  }

  for station, number in picks {
    invariant @crates.size == picks.size and @hands.size == picks.size
    invariant every each: Int {
      copies_in(@crates, each) + copies_in(@hands, each)
        == copies_in(old @crates, each) + copies_in(old @hands, each)
    }

    invariant every done in 0..station {
      has_gained(old @hands[done], @hands[done], old @crates[done], picks[done])
    }

    invariant every later in station..picks.size {
      @hands[later] == old @hands[later] and @crates[later] == old @crates[later]
    }

    at = @crates[station].find_where(card => card.number == number)
      else panic("a pick is checked when it's made")
    @hands[station].push(@crates[station].remove(at))
  }

  if @crates.pop() is some(last) { @crates.insert(0, last) }
  @rounds_done += 1
}

pub spec fn has_gained(before: [Card], after: [Card], crate: [Card], number: Int) -> Bool {
  after.last() is some(card)
    and after == before + [card]
    and card.number == number
    and crate.has(card)
}
