// The condition that nobody has both choices of any pair.
fn no_pair(pairs: [(Int, Int)]) -> Condition {
  :opposite(:any_of(pairs.map(((a, b)) => :all_of([:chose(a, [1]), :chose(b, [1])]))))
}

const far_apart: List<(Int, Int)> = List.filled_by(20, n => (n, n + 20))

test "choices that a long condition ties together are put side by side" {
  order = order_for([no_pair(far_apart)])
  for (a, b) in far_apart { expect order.rank_of(b) == order.rank_of(a) + 1 }
}

test "the declared order is kept where it's quick" {
  expect order_for([no_pair(far_apart[..5])]) == Order.declared()
  expect order_for(far_apart.map(pair => no_pair([pair]))) == Order.declared()

  backward = no_pair(List.filled_by(60, n => (2 * n, 2 * n + 1)).reversed())
  expect order_for([backward]) == Order.declared()

  // These pairs overlap a little, which takes more than a few forks, but not far more than it
  // might.
  overlapping = [no_pair(List.filled_by(200, n => (2 * n, 2 * n + 3)))]
  expect not fits(overlapping, Order.declared(), few_forks)
  expect order_for(overlapping) == Order.declared()
}

test "two sets of ties that cross are both kept short" {
  neighbors = List.filled_by(19, n => [(n, n + 1), (n + 20, n + 21)]).flat_map(two => copy two)
  order = order_for([no_pair(neighbors), no_pair(far_apart)])
  for (a, b) in neighbors + far_apart { expect (order.rank_of(a) - order.rank_of(b)).abs() <= 3 }
}
