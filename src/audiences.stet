// Sets of listeners, kept as a decision diagram so that nobody has to list them one by one.
//
// A fork sends a listener one way if their option for a choice is below some position, and the
// other way if it isn't. Forks are shared, and along any path they're in order of the choice's
// rank and then of position. So each set has just one form, and `==` tells whether two audiences
// have the same listeners.

part audiences_proofs

import ./conditions { Choice, Condition, option_of }
import ./order { Order }

// A set of listeners. It only has a meaning in the Diagram that it came from.
pub type Audience = nobody | everybody | fork(Size)

// A position in a list, which has room for 2^48 items.
type Position = Int where 0 <= it < 1 << 48

data Fork { rank: Position, split: Position, below: Audience, above: Audience }

pub type Diagram {
  order: Order,
  forks: List<Fork> = [],
  positions: Map<Fork, Size> = Map(),
  selected: Map<(Audience, Audience, Audience), Audience> = Map(),  // `select`'s earlier answers
}
  claim every at, fork in @forks { is_among(fork.below, at) and is_among(fork.above, at) }
  claim are_ordered(@forks)
  claim every fork, at in @positions { at < @forks.size and @forks[at] == fork }
  claim every question, found in @selected { is_selection(@forks, question, found) }
  claim every question, found in @selected { starts_no_earlier(@forks, question, found) }

// A larger cache would only take memory.
const max_cached = 1_000_000

// The order changes no answer, but it decides how many forks an audience takes.
pub fn Diagram.new(take order: Order = Order.declared()) -> Diagram { Diagram { order } }

// This measures the work that has been done, since no fork is ever removed.
pub fn Diagram.fork_count(self) -> Size { @forks.size }

fn is_among(audience: Audience, fork_count: Int) -> Bool {
  audience is not :fork(at) or at < fork_count
}

// The audience refers to no fork that this diagram lacks.
pub fn Diagram.knows(self, audience: Audience) -> Bool { is_among(audience, @forks.size) }

pub spec fn Diagram.includes(self, audience: Audience, listener: [Int]) -> Bool {
  leads_in(@forks, audience, @order.ranked(listener))
}

pub spec fn Diagram.is_within(self, part: Audience, whole: Audience) -> Bool {
  every listener: [Int] {
    if @includes(part, listener) { @includes(whole, listener) }
  }
}

// One of the audience's listeners. Only `:nobody` has none.
pub spec fn Diagram.member(self, audience: Audience) -> [Int] {
  opaque

  claim result.size <= 1 << 48
  claim every option in result { -1 <= option < 1 << 48 }
  claim if @knows(audience) and audience is not :nobody { @includes(audience, result) } by {
    found = member_of(@forks, audience)
    member_is_in(@forks, audience)
    ignores_earlier_forks(@forks, audience, -1, 0, found, @order.ranked(result))
  }

  @order.unranked(member_of(@forks, audience))
}

// The audiences of an earlier diagram are still here, with the same listeners.
pub spec fn Diagram.extends(self, earlier: Diagram) -> Bool {
  identical(@order, earlier.order) and earlier.forks.is_prefix_of(@forks)
}

// This and the private functions below take a listener's options by rank.
spec fn leads_in(forks: [Fork], audience: Audience, listener: [Int]) -> Bool {
  decreases forks.size

  :fork(at) = audience else return audience is :everybody
  at < forks.size and leads_in(forks[..at], forks[at].side_of(listener), listener)
}

spec fn Fork.side_of(self, listener: [Int]) -> Audience {
  if option_of(listener, @rank) < @split { @below } else { @above }
}

// The audience's top fork, if it has one, is at this rank and split or comes after them.
spec fn starts_from(forks: [Fork], audience: Audience, rank: Int, split: Int) -> Bool {
  :fork(at) = audience else return true
  top = forks.get(at) else return false
  top.rank > rank or (top.rank == rank and top.split >= split)
}

// Those who are below a split have nothing more to be asked about its choice.
spec fn is_ordered(forks: [Fork], fork: Fork) -> Bool {
  starts_from(forks, fork.below, fork.rank + 1, 0)
    and starts_from(forks, fork.above, fork.rank, fork.split + 1)
}

spec fn starts_no_earlier(
  forks: [Fork],
  question: (Audience, Audience, Audience),
  found: Audience,
) -> Bool {
  found is not :fork(_)
    or starts_after(forks, found, question.0)
    or starts_after(forks, found, question.1)
    or starts_after(forks, found, question.2)
}

spec fn starts_after(forks: [Fork], audience: Audience, other: Audience) -> Bool {
  other is :fork(at)
    and forks.get(at) is some(top)
    and starts_from(forks, audience, top.rank, top.split)
}

// `found` is the right answer to a call of `select`.
spec fn is_selection(
  forks: [Fork],
  question: (Audience, Audience, Audience),
  found: Audience,
) -> Bool {
  (test, inside, outside) = question
  is_among(test, forks.size)
    and is_among(inside, forks.size)
    and is_among(outside, forks.size)
    and is_among(found, forks.size)
    and every listener: [Int] {
      leads_in(forks, found, listener)
        == if leads_in(forks, test, listener) {
          leads_in(forks, inside, listener)
        } else {
          leads_in(forks, outside, listener)
        }
    }
}

proof fn later_forks_change_nothing(
  forks: [Fork],
  more: [Fork],
  audience: Audience,
  listener: [Int],
) {
  about forks.is_prefix_of(more), leads_in(more, audience, listener)

  require forks.is_prefix_of(more), is_among(audience, forks.size)

  claim leads_in(more, audience, listener) == leads_in(forks, audience, listener)
}

pub fn Diagram.both(edit self, a: Audience, b: Audience) -> Audience {
  claim @extends(old self) and @knows(result)
  claim every listener: [Int] {
    @includes(result, listener) == (@includes(a, listener) and @includes(b, listener))
  }

  @select(a, b, :nobody)
}

pub fn Diagram.either(edit self, a: Audience, b: Audience) -> Audience {
  claim @extends(old self) and @knows(result)
  claim every listener: [Int] {
    @includes(result, listener) == (@includes(a, listener) or @includes(b, listener))
  }

  @select(a, :everybody, b)
}

pub fn Diagram.without(edit self, a: Audience, b: Audience) -> Audience {
  claim @extends(old self) and @knows(result)
  claim every listener: [Int] {
    @includes(result, listener) == (@includes(a, listener) and not @includes(b, listener))
  }

  @select(b, :nobody, a)
}

// Those who chose one of `options`.
pub fn Diagram.choosing(edit self, choice: Int, options: [Int]) -> Audience {
  claim @extends(old self) and @knows(result)
  claim every listener: [Int] {
    @includes(result, listener) == options.has(option_of(listener, choice))
  }

  rank = @order.rank_of(choice)
  var found = Audience.nobody
  for option in reverse options {
    up_to = @add(Fork { rank, split: option + 1, below: :everybody, above: :nobody })
    just = @add(Fork { rank, split: option, below: :nobody, above: up_to })
    found = @either(just, found)
  }

  found
}

pub fn Diagram.meeting(edit self, condition: Condition) -> Audience {
  claim @extends(old self) and @knows(result)
  claim every listener: [Int] { @includes(result, listener) == condition.is_met(listener) }

  match condition {
    :chose(choice, options) => @choosing(choice, options)
    :opposite(inner) => @without(:everybody, @meeting(inner))
    :all_of(parts) => {
      var found = Audience.everybody
      for at, part in reverse parts {
        invariant @extends(old self) and @knows(found)
        invariant every listener: [Int] {
          @includes(found, listener) == every i in at..parts.size { parts[i].is_met(listener) }
        }

        found = @both(@meeting(part), found)
      }

      found
    }
    :any_of(parts) => {
      var found = Audience.nobody
      for at, part in reverse parts {
        invariant @extends(old self) and @knows(found)
        invariant every listener: [Int] {
          @includes(found, listener) == any i in at..parts.size { parts[i].is_met(listener) }
        }

        found = @either(@meeting(part), found)
      }

      found
    }
  }
}

// Returns one of the audience's listeners, or none if it's empty. It has to be an audience whose
// listeners all have a real option for each of `choices`.
pub fn Diagram.example(self, audience: Audience, choices: [Choice]) -> List<Int>? {
  var listener = List.filled(choices.size, 0), rest = audience
  while rest is :fork(at) {
    fork = @forks[at]
    if fork.below is :nobody {
      listener[@order.choice_at(fork.rank)] = fork.split
      rest = fork.above
    } else {
      rest = fork.below
    }
  }

  if rest is :everybody { listener } else { none }
}

// Given a listener who isn't in the audience, returns choices such that nobody who agrees with them
// on all of those is in it either. None of the choices could be left out.
pub fn Diagram.choices_that_exclude(self, audience: Audience, listener: [Int]) -> List<Int> {
  var needed = List<Int>(), reachable: List<Audience> = [audience]
  for rank in 0..listener.size {
    choice = @order.choice_at(rank)
    var by_any_option = Set<Audience>()
    for start in reachable { @add_outcomes(edit by_any_option, start, rank) }

    if by_any_option.any(rest => @has(rest, listener)) {
      needed.push(choice)
      reachable = reachable.map(start => @outcome(start, rank, listener[choice]))
    } else {
      reachable = by_any_option.keys()
    }
  }

  needed.sorted()
}

pub fn Diagram.has(self, audience: Audience, listener: [Int]) -> Bool {
  var rest = audience
  while rest is :fork(at) {
    fork = @forks[at]
    rest = if listener[@order.choice_at(fork.rank)] < fork.split { fork.below } else { fork.above }
  }

  rest is :everybody
}

// Where the audience's top forks for `rank` lead for one option.
fn Diagram.outcome(self, audience: Audience, rank: Int, option: Int) -> Audience {
  var rest = audience
  while rest is :fork(at) and @forks[at].rank == rank {
    rest = if option < @forks[at].split { @forks[at].below } else { @forks[at].above }
  }

  rest
}

// Adds where they lead for every option.
fn Diagram.add_outcomes(self, edit outcomes: Set<Audience>, audience: Audience, rank: Int) {
  var rest = audience
  while rest is :fork(at) and @forks[at].rank == rank {
    outcomes.add(@forks[at].below)
    rest = @forks[at].above
  }

  outcomes.add(rest)
}

// Those of `inside` who are in `test`, and those of `outside` who aren't.
fn Diagram.select(edit self, test: Audience, inside: Audience, outside: Audience) -> Audience {
  require @knows(test), @knows(inside), @knows(outside)
  claim @extends(old self) and is_selection(@forks, (test, inside, outside), result)
  claim starts_no_earlier(@forks, (test, inside, outside), result)

  if test is :everybody or inside == outside { return inside }
  if test is :nobody { return outside }
  if inside is :everybody and outside is :nobody { return test }
  if @selected.get((test, inside, outside)) is some(known) { return known }

  (rank, split) = @first_fork(outside, @first_fork(inside, @first_fork(test, past_all_forks)))
  (test_below, test_above) = @sides(test, rank, split)
  (inside_below, inside_above) = @sides(inside, rank, split)
  (outside_below, outside_above) = @sides(outside, rank, split)
  below = @select(test_below, inside_below, outside_below)
  above = @select(test_above, inside_above, outside_above)
  found = @add(Fork { rank, split, below, above })

  if @selected.size >= max_cached { @selected.clear() }
  @selected[(test, inside, outside)] = found
  found
}

const past_all_forks = (Int.max_value(), Int.max_value())

// The rank and split of the audience's top fork, if that comes before `other`.
fn Diagram.first_fork(self, audience: Audience, other: (Int, Int)) -> (Int, Int) {
  :fork(at) = audience else return other
  own = (@forks[at].rank, @forks[at].split)
  if own < other { own } else { other }
}

// An audience that's the same below the split, and one that's the same above it. If the split comes
// no later than the audience's top fork, they have no fork for it.
fn Diagram.sides(self, audience: Audience, rank: Int, split: Int) -> (Audience, Audience) {
  require @knows(audience)
  claim @knows(result.0) and @knows(result.1)
  claim if starts_from(@forks, audience, rank, split) {
    starts_from(@forks, result.0, rank + 1, 0) and starts_from(@forks, result.1, rank, split + 1)
  }

  claim every listener: [Int] {
    leads_in(@forks, audience, listener) == leads_in(
      @forks,
      if option_of(listener, rank) < split { result.0 } else { result.1 },
      listener,
    )
  }

  :fork(at) = audience else return (audience, audience)
  fork = @forks[at]
  if fork.rank != rank { return (audience, audience) }
  below = if split <= fork.split { fork.below } else { audience }
  above = if split >= fork.split { fork.above } else { audience }
  (below, above)
}

fn Diagram.add(edit self, fork: Fork) -> Audience {
  require @knows(fork.below), @knows(fork.above)
  proved require is_ordered(@forks, fork)
  claim @extends(old self) and @knows(result)
  claim starts_from(@forks, result, fork.rank, fork.split)
  claim every listener: [Int] {
    leads_in(@forks, result, listener) == leads_in(old @forks, fork.side_of(listener), listener)
  }

  // A fork is left out if the listeners just above its split go where those below it do.
  if @sides(fork.above, fork.rank, fork.split).0 == fork.below { return fork.above }
  if @positions.get(fork) is some(at) { return :fork(at) }

  at = @forks.size
  @forks.push(fork)
  @positions[fork] = at
  :fork(at)
}
