import ./forecast { Swell }
import ./samples { commercial_break }

fn Broadcast.all_moves(self) -> List<(Int, Move)> {
  List.filled_by(hour, minute => @moves_in(minute).map(move => (minute, move))).flat_map(it => it)
}

test "a commercial break sends the impatient to a rival" {
  expect commercial_break().all_moves() == [
    (1, Move { listener: 2, from: 1, to: none, reason: :bored }),
    (7, Move { listener: 0, from: 0, to: 1, reason: :bored }),
    (8, Move { listener: 1, from: 0, to: 1, reason: :bored }),
    (12, Move { listener: 0, from: 1, to: none, reason: :bored }),
    (12, Move { listener: 1, from: 1, to: none, reason: :bored }),
  ]
}

test "a swell empties a station, and those who left don't come back when it passes" {
  aired = commercial_break([Swell { station: 0, start: 2, end: 4 }])
  expect aired.moves_in(2) == [
    Move { listener: 0, from: 0, to: 1, reason: :faded },
    Move { listener: 1, from: 0, to: 1, reason: :faded },
  ]
  expect aired.audience_of(0, 1) == [0, 1]
  expect aired.audience_of(1, 4) == [0, 1]
}
