// A station's hour of airtime.
import ./cards { Card, Minutes }

pub const hour = 60

// What a player asks for: a card by its number, or a gap.
pub type Entry = card(number: Int) | gap(Minutes)

pub type Item = card(Card) | silence(Minutes)

pub type Fault = not_yours(number: Int) | repeated(number: Int) | too_long(minutes: Int)

pub fn Item.minutes(self) -> Minutes {
  claim if self is :card(card) { result == card.minutes } else { self == :silence(result) }

  match self {
    :card(card) => card.minutes
    :silence(minutes) => minutes
  }
}

pub fn Item.is_card(self, number: Int) -> Bool { self is :card(card) and card.number == number }

pub type Schedule { pub readonly items: List<Item> }
  // Every schedule fills exactly the hour.
  claim @items.sum(item => item.minutes()) == 60

// Lays the entries end to end, and fills the rest of the hour with silence.
pub fn arrange(hand: [Card], entries: [Entry]) -> Schedule fails Fault {
  // It airs what was asked for, in that order, and only from this hand.
  claim if succeeds {
    result.items.size >= entries.size
      and every at in 0..entries.size { is_as_asked(result.items[at], entries[at], hand) }
  }

  claim if succeeds {
    every at in entries.size..result.items.size { result.items[at] is :silence(_) }
  }

  // No card airs twice.
  claim if succeeds {
    every number: Int { result.items.count(item => item.is_card(number)) <= 1 }
  }

  var items = List<Item>()
  for entry in entries {
    match entry {
      :gap(minutes) => items.push(:silence(minutes))
      :card(number) => {
        card = hand.first_where(held => held.number == number) else fail Fault.not_yours(number)
        if items.any(item => item.is_card(number)) { fail Fault.repeated(number) }
        items.push(:card(card))
      }
    }
  }

  filled = items.sum(item => item.minutes())
  if filled > hour { fail Fault.too_long(filled) }
  if filled < hour { items.push(:silence(hour - filled)) }
  Schedule { items }
}

spec fn is_as_asked(item: Item, entry: Entry, hand: [Card]) -> Bool {
  match entry {
    :gap(minutes) => item == :silence(minutes)
    :card(number) => item is :card(card) and card.number == number and hand.has(card)
  }
}

// The minute in which the item at `index` begins.
pub fn Schedule.start_of(self, index: Int) -> Int {
  require 0 <= index <= @items.size

  @items[..index].sum(item => item.minutes())
}

// Whether the item at `index` is due on the air in this minute.
pub spec fn Schedule.covers(self, index: Int, minute: Int) -> Bool {
  item = @items.get(index) else return false
  start = @items[..index].sum(earlier => earlier.minutes())
  start <= minute < start + item.minutes()
}

// The index of the item that's on the air in this minute.
pub fn Schedule.index_at(self, minute: Int) -> Int {
  require 0 <= minute < hour
  claim 0 <= result < @items.size
  claim @start_of(result) <= minute < @start_of(result) + @items[result].minutes()

  // Exactly one item is due in each minute.
  claim every index in 0..@items.size { @covers(index, minute) == (index == result) }

  var end = 0
  for index, item in @items {
    invariant end == @items[..index].sum(done => done.minutes()) and end <= minute

    end += item.minutes()
    if minute < end { return index }
  }

  panic("a schedule fills the hour")
}

pub fn Schedule.item_at(self, minute: Int) -> read Item {
  require 0 <= minute < hour

  @items[@index_at(minute)]
}
