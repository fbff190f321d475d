// The draft. In each round, every station takes one card from its crate and passes the rest on.
import ./cards { Card }

pub const rounds = 10

// `crates[station]` is the crate that a station holds now. Hands are public.
pub type Draft {
  pub readonly crates: List<List<Card>>,
  pub readonly hands: List<List<Card>>,
  pub readonly rounds_done: Size = 0,
}

pub fn Draft.new(take crates: List<List<Card>>) -> Draft {
  hands = List.filled(crates.size, List<Card>())
  Draft { crates, hands }
}

pub fn Draft.is_over(self) -> Bool { @rounds_done == rounds }

pub fn Draft.offered(self, station: Int, number: Int) -> read Card? {
  @crates[station].first_where(card => card.number == number)
}

// `picks` has the number of the card that each station takes. Crates then pass up the dial.
pub fn Draft.play_round(edit self, picks: [Int]) {
  require picks.size == @crates.size and not @is_over()

  for station, number in picks {
    at = @crates[station].find_where(card => card.number == number)
      else panic("a pick is checked when it's made")
    @hands[station].push(@crates[station].remove(at))
  }

  if @crates.pop() is some(last) { @crates.insert(0, last) }
  @rounds_done += 1
}
