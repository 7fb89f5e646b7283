// An order in which to ask about the choices. A choice's rank is its position in that order.

import ./conditions { option_of }

// A choice that's past the end of these lists keeps the position that it was declared in.
pub type Order { ranks: List<Size>, choices: List<Size> }
  claim @ranks.size == @choices.size
  claim every choice, rank in @ranks { rank < @choices.size and @choices[rank] == choice }
  claim every rank, choice in @choices { choice < @ranks.size and @ranks[choice] == rank }

pub fn Order.declared() -> Order { Order { ranks: [], choices: [] } }

// These choices trade places so as to come in this order, and the others stay where they are.
pub fn Order.of(moved: [Int]) -> Order {
  declared = List.filled_by((moved.max() else -1) + 1, at => Size(at))
  var order = Order { ranks: declared, choices: declared }
  for at, rank in moved.sorted() { order.trade(moved[at], order.choices[rank]) }
  order
}

fn Order.trade(edit self, a: Int, b: Int) {
  @choices.swap(@ranks[a], @ranks[b])
  @ranks.swap(a, b)
}

pub fn Order.rank_of(self, choice: Int) -> Int { @ranks.get(choice) else choice }

pub fn Order.choice_at(self, rank: Int) -> Int { @choices.get(rank) else rank }

// The listener's options, by the ranks of their choices.
pub spec fn Order.ranked(self, listener: [Int]) -> [Int] { rearranged(listener, @choices) }

// The listener who has these options by rank.
pub spec fn Order.unranked(self, options: [Int]) -> [Int] { rearranged(options, @ranks) }

spec fn rearranged(options: [Int], sources: [Size]) -> [Int] {
  opaque

  claim result.size == max(options.size, sources.size)
  claim every at, option in result { option == option_of(options, sources.get(at) else at) }
  claim every at: Int {
    option_of(result, at) == option_of(options, sources.get(at) else at)
  }

  range_list(0, max(options.size, sources.size))
    .map(at => option_of(options, sources.get(at) else at))
}
