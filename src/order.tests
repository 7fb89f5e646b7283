test "the moved choices trade places, and the others stay" {
  order = Order.of([5, 1, 3])
  expect List.filled_by(7, rank => order.choice_at(rank)) == [0, 5, 2, 1, 4, 3, 6]
  expect List.filled_by(7, choice => order.rank_of(choice)) == [0, 3, 2, 5, 4, 1, 6]
}

expect Order.of([]) == Order.declared()
