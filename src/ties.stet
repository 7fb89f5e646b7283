// Picks an order for the choices that keeps the audiences of some conditions small.
//
// A long condition, such as that of a late `else if`, is made of short ones that each tie a few
// choices together. Its audience can double in size for each tie that reaches across the others.

import ./audiences { Audience, Diagram }
import ./conditions { Condition }
import ./order { Order }

// The choices that a short condition tests, sorted.
type Tie = List<Int>

// A condition is short if it tests no more choices than this. It's then quick in any order.
const max_tie_size = 8

// This many forks take no time worth saving.
const few_forks = 2_000

// Another order has to take this many times fewer forks than the declared one to be used.
const min_saving = 4

// The declared order may suit `--span` or the phrases in ways that the conditions don't show. So
// it's kept unless the other takes far fewer forks. They're tried in turn under a growing limit,
// since one of them might never finish.
pub fn order_for(conditions: [Condition]) -> Order {
  var ties = Set<Tie>()
  long = conditions.filter(condition => as_tie(condition, edit ties) is none)
  if ties.is_empty() or fits(long, Order.declared(), few_forks) { return Order.declared() }

  // Sorting the ties keeps them as they were declared, where nothing else decides.
  moved = side_by_side(ties.keys().sorted())
  if moved.is_sorted() { return Order.declared() }

  var limit = few_forks
  loop {
    if fits(long, Order.of(moved), limit / min_saving) { return Order.of(moved) }
    limit *= 2
    if fits(long, Order.declared(), limit) { return Order.declared() }
  }
}

// Returns none if the condition is long, and then adds the ties that it's made of.
fn as_tie(condition: Condition, edit ties: Set<Tie>) -> Tie? {
  match condition {
    :chose(choice, _) => [choice]
    :opposite(inner) => as_tie(inner, edit ties)
    :all_of(parts) | :any_of(parts) => {
      short = parts.filter_map(part => as_tie(part, edit ties))
      var whole = short.flat_map(tie => copy tie).sorted()
      whole.dedup()
      if short.size == parts.size and whole.size <= max_tie_size { return whole }
      ties.extend(short.filter(tie => tie.size > 1))
      none
    }
  }
}

// Lists the choices a tie at a time. It takes next the one with the fewest choices missing, and of
// those the one that begins the fewest others.
fn side_by_side(take ties: List<Tie>) -> List<Int> {
  var placed = Set<Int>()
  loop {
    var unbegun = Map<Int, Int>()
    for tie in ties {
      if tie.any(choice => placed.has(choice)) { continue }
      for choice in tie { unbegun.increment(choice) }
    }

    missing = ties.map(tie => tie.filter(choice => not placed.has(choice)))
    next = missing.min_by(choices => (choices.size, choices.sum(each => unbegun.get(each) else 0)))
      else return placed.keys()
    placed.extend(next)
    ties.retain(tie => not tie.all(choice => placed.has(choice)))
  }
}

fn fits(conditions: [Condition], order: Order, max_forks: Int) -> Bool {
  var diagram = Diagram.new(order)
  conditions.all(condition => meeting_within(edit diagram, condition, max_forks) is not none)
}

// Like `Diagram.meeting`, but it gives up once the diagram has too many forks.
fn meeting_within(edit diagram: Diagram, condition: Condition, max_forks: Int) -> Audience? {
  if diagram.fork_count() > max_forks { return none }
  match condition {
    :chose(choice, options) => diagram.choosing(choice, options)
    :opposite(inner) =>
      diagram.without(:everybody, try meeting_within(edit diagram, inner, max_forks))
    :all_of(parts) | :any_of(parts) => {
      is_all = condition is :all_of(_)
      var found = if is_all { Audience.everybody } else { Audience.nobody }
      for part in reverse parts {
        own = try meeting_within(edit diagram, part, max_forks)
        found = if is_all { diagram.both(own, found) } else { diagram.either(own, found) }
      }

      found
    }
  }
}
