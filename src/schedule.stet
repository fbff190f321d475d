// A station's hour of airtime.
import ./cards { Card, Minutes }

pub const hour = 60

// What a player asks for: a card by its number, or a gap.
pub type Entry = card(number: Int) | gap(Minutes)

pub type Item = card(Card) | silence(Minutes)

pub type Fault = not_yours(number: Int) | repeated(number: Int) | too_long(minutes: Int)

pub fn Item.minutes(self) -> Minutes {
  claim if self is :card(card) { result == card.minutes } else { self == :silence(result) }

  match self {
    :card(card) => card.minutes
    :silence(minutes) => minutes
  }
}

pub fn Item.is_card(self, number: Int) -> Bool { self is :card(card) and card.number == number }

pub type Schedule { pub readonly items: List<Item> }
  // Every schedule fills exactly the hour.
  claim @items.sum(item => item.minutes()) == 60

  // No card airs twice.
  claim every number: Int {
    @items.count(item => item is :card(card) and card.number == number) <= 1
  }

pub spec fn Schedule.is_drawn_from(self, hand: [Card]) -> Bool {
  every item in @items {
    if item is :card(card) { hand.has(card) }
  }
}

// Lays the entries end to end, and fills the rest of the hour with silence.
pub fn arrange(hand: [Card], entries: [Entry]) -> Schedule fails Fault {
  // It airs what was asked for, in that order, and only from this hand.
  claim if succeeds {
    result.items.size >= entries.size
      and every at in 0..entries.size { is_as_asked(result.items[at], entries[at], hand) }
  }

  claim if succeeds {
    every at in entries.size..result.items.size { result.items[at] is :silence(_) }
  }

  claim if succeeds { result.is_drawn_from(hand) }

  // A plan is only refused for a fault that it really has.
  claim if fails Fault.not_yours(number) {
    is_asked_for(entries, number, 1) and not hand.any(card => card.number == number)
  }

  claim if fails Fault.repeated(number) { is_asked_for(entries, number, 2) }
  claim if fails Fault.too_long(minutes) {
    minutes > 60 and minutes == entries.sum(entry => length_of(entry, hand))
  }

  var items = List<Item>()
  for at, entry in entries {
    invariant items.sum(item => item.minutes()) == entries[..at].sum(done => length_of(done, hand))

    match entry {
      :gap(minutes) => items.push(:silence(minutes))
      :card(number) => {
        card = hand.first_where(held => held.number == number) else fail Fault.not_yours(number)
        if items.any(item => item.is_card(number)) { fail Fault.repeated(number) }
        items.push(:card(card))
      }
    }
  }

  filled = items.sum(item => item.minutes())
  if filled > hour { fail Fault.too_long(filled) }
  if filled < hour { items.push(:silence(hour - filled)) }
  Schedule { items }
}

spec fn is_asked_for(entries: [Entry], number: Int, times: Int) -> Bool {
  entries.count(entry => entry == :card(number)) >= times
}

spec fn length_of(entry: Entry, hand: [Card]) -> Int {
  match entry {
    :gap(minutes) => minutes
    :card(number) => hand.first_where(card => card.number == number)?.minutes else 0
  }
}

spec fn is_as_asked(item: Item, entry: Entry, hand: [Card]) -> Bool {
  match entry {
    :gap(minutes) => item == :silence(minutes)
    :card(number) => item is :card(card) and card.number == number and hand.has(card)
  }
}

pub fn Schedule.has_card(self, number: Int) -> Bool { @items.any(item => item.is_card(number)) }

// The entries that ask for this schedule, with each of two cards in the other's place. They stop at
// the last card, so that the silence after it can stretch or shrink.
pub fn Schedule.exchanging(self, one: Int, other: Int) -> List<Entry> {
  last_card = @items.find_last_where(item => item is :card(_)) else return []
  @items[..last_card + 1].map(item => match item {
    :silence(minutes) => :gap(minutes)
    :card(card) if card.number == one => :card(other)
    :card(card) if card.number == other => :card(one)
    :card(card) => :card(card.number)
  })
}

// Up to the last card, the two have changed places and all else is as it was. Then there's silence.
pub spec fn is_swap(before: Schedule, after: Schedule, one: Int, other: Int) -> Bool {
  opaque

  last_card = before.items.find_last_where(item => item is :card(_)) else return false
  end = last_card + 1
  after.items.size >= end
    and (every at in 0..end {
      is_swapped_item(before.items[at], after.items[at], one, other)
    })
    and every at in end..after.items.size { after.items[at] is :silence(_) }
}

spec fn is_swapped_item(was: Item, now: Item, one: Int, other: Int) -> Bool {
  :card(card) = was else return now == was
  number = if card.number == one { other } else if card.number == other { one } else { card.number }
  now is :card(placed) and placed.number == number
}

// The minute in which the item at `index` begins.
pub fn Schedule.start_of(self, index: Int) -> Int {
  require 0 <= index <= @items.size

  @items[..index].sum(item => item.minutes())
}

// Whether the item at `index` is due on the air in this minute.
pub spec fn Schedule.covers(self, index: Int, minute: Int) -> Bool {
  item = @items.get(index) else return false
  start = @items[..index].sum(earlier => earlier.minutes())
  start <= minute < start + item.minutes()
}

// The index of the item that's on the air in this minute.
pub fn Schedule.index_at(self, minute: Int) -> Int {
  require 0 <= minute < hour
  claim 0 <= result < @items.size
  claim @start_of(result) <= minute < @start_of(result) + @items[result].minutes()

  // Exactly one item is due in each minute.
  claim every index in 0..@items.size { @covers(index, minute) == (index == result) }

  var end = 0
  for index, item in @items {
    invariant end == @items[..index].sum(done => done.minutes()) and end <= minute

    end += item.minutes()
    if minute < end { return index }
  }

  panic("a schedule fills the hour")
}

pub fn Schedule.item_at(self, minute: Int) -> read Item {
  require 0 <= minute < hour

  @items[@index_at(minute)]
}
