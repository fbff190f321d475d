import ./samples { advert, record }

fn hand() -> List<Card> { [record(1, :soul, 7), advert(2, 5, 3), record(3, :folk, 50)] }

test "unfilled minutes are silence" {
  expect arrange(hand(), []) == Schedule { items: [:silence(60)] }

  plan = arrange(hand(), [:card(2), :gap(4), :card(1)])
  expect plan.items == [:card(hand()[1]), :silence(4), :card(hand()[0]), :silence(46)]
  expect [0, 2, 3, 6, 7, 13, 14, 59].map(minute => plan.index_at(minute))
    == [0, 0, 1, 1, 2, 2, 3, 3]
}

test "a schedule may fill the hour, but not run over" {
  expect arrange(hand(), [:card(3), :card(2), :card(1)]).items.size == 3
  expect arrange(hand(), [:card(3), :card(2), :gap(1), :card(1)]) fails :too_long(61)
}

test "a card has to be in the hand, and airs once" {
  expect arrange(hand(), [:card(1), :card(4)]) fails :not_yours(4)
  expect arrange(hand(), [:card(2), :card(1), :card(2)]) fails :repeated(2)
}
