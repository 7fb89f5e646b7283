// Sets of listeners, kept as a decision diagram so that nobody has to list them one by one.
//
// A fork sends a listener one way if their option for a choice is below some position, and the
// other way if it isn't. Forks are shared, and along any path they're in order of choice and then
// position. So each set has just one form, and `==` tells whether two audiences have the same
// listeners.

import ./conditions { Choice, Condition }

// A set of listeners. It only has a meaning in the Diagram that it came from.
pub type Audience = nobody | everybody | fork(Size)

data Fork { choice: Int, split: Int, below: Audience, above: Audience }

pub type Diagram {
  forks: List<Fork> = [],
  positions: Map<Fork, Size> = Map(),
  selected: Map<(Audience, Audience, Audience), Audience> = Map(),  // `select`'s earlier answers
}

// A larger cache would only take memory.
const max_cached = 1_000_000

pub fn Diagram.new() -> Diagram { Diagram {} }

pub fn Diagram.both(edit self, a: Audience, b: Audience) -> Audience { @select(a, b, :nobody) }

pub fn Diagram.either(edit self, a: Audience, b: Audience) -> Audience { @select(a, :everybody, b) }

pub fn Diagram.without(edit self, a: Audience, b: Audience) -> Audience { @select(b, :nobody, a) }

// Those who chose one of `options`.
pub fn Diagram.choosing(edit self, choice: Int, options: [Int]) -> Audience {
  var found = Audience.nobody
  for option in reverse options {
    up_to = @add(Fork { choice, split: option + 1, below: :everybody, above: :nobody })
    just = @add(Fork { choice, split: option, below: :nobody, above: up_to })
    found = @either(just, found)
  }

  found
}

pub fn Diagram.meeting(edit self, condition: Condition) -> Audience {
  match condition {
    :chose(choice, options) => @choosing(choice, options)
    :opposite(inner) => @without(:everybody, @meeting(inner))
    :all_of(parts) => {
      var found = Audience.everybody
      for part in reverse parts { found = @both(@meeting(part), found) }
      found
    }
    :any_of(parts) => {
      var found = Audience.nobody
      for part in reverse parts { found = @either(@meeting(part), found) }
      found
    }
  }
}

// Returns one of the audience's listeners, or none if it's empty. It has to be an audience whose
// listeners all have a real option for each of `choices`.
pub fn Diagram.example(self, audience: Audience, choices: [Choice]) -> List<Int>? {
  var listener = List.filled(choices.size, 0), rest = audience
  while rest is :fork(at) {
    fork = @forks[at]
    if fork.below is :nobody {
      listener[fork.choice] = fork.split
      rest = fork.above
    } else {
      rest = fork.below
    }
  }

  if rest is :everybody { listener } else { none }
}

// Given a listener who isn't in the audience, returns choices such that nobody who agrees with them
// on all of those is in it either. None of the choices could be left out.
pub fn Diagram.choices_that_exclude(self, audience: Audience, listener: [Int]) -> List<Int> {
  var needed = List<Int>(), reachable: List<Audience> = [audience]
  for choice, option in listener {
    var by_any_option = Set<Audience>()
    for start in reachable { @add_outcomes(edit by_any_option, start, choice) }

    if by_any_option.any(rest => @has(rest, listener)) {
      needed.push(choice)
      reachable = reachable.map(start => @outcome(start, choice, option))
    } else {
      reachable = by_any_option.keys()
    }
  }

  needed
}

pub fn Diagram.has(self, audience: Audience, listener: [Int]) -> Bool {
  var rest = audience
  while rest is :fork(at) {
    fork = @forks[at]
    rest = if listener[fork.choice] < fork.split { fork.below } else { fork.above }
  }

  rest is :everybody
}

// Where the audience's top forks for `choice` lead for one option.
fn Diagram.outcome(self, audience: Audience, choice: Int, option: Int) -> Audience {
  var rest = audience
  while rest is :fork(at) and @forks[at].choice == choice {
    rest = if option < @forks[at].split { @forks[at].below } else { @forks[at].above }
  }

  rest
}

// Adds where they lead for every option.
fn Diagram.add_outcomes(self, edit outcomes: Set<Audience>, audience: Audience, choice: Int) {
  var rest = audience
  while rest is :fork(at) and @forks[at].choice == choice {
    outcomes.add(@forks[at].below)
    rest = @forks[at].above
  }

  outcomes.add(rest)
}

// Those of `inside` who are in `test`, and those of `outside` who aren't.
fn Diagram.select(edit self, test: Audience, inside: Audience, outside: Audience) -> Audience {
  if test is :everybody or inside == outside { return inside }
  if test is :nobody { return outside }
  if inside is :everybody and outside is :nobody { return test }
  if @selected.get((test, inside, outside)) is some(known) { return known }

  (choice, split) = @first_fork(outside, @first_fork(inside, @first_fork(test, past_all_forks)))
  (test_below, test_above) = @sides(test, choice, split)
  (inside_below, inside_above) = @sides(inside, choice, split)
  (outside_below, outside_above) = @sides(outside, choice, split)
  below = @select(test_below, inside_below, outside_below)
  above = @select(test_above, inside_above, outside_above)
  found = @add(Fork { choice, split, below, above })

  if @selected.size >= max_cached { @selected.clear() }
  @selected[(test, inside, outside)] = found
  found
}

const past_all_forks = (Int.max_value(), Int.max_value())

// The choice and split of the audience's top fork, if that comes before `other`.
fn Diagram.first_fork(self, audience: Audience, other: (Int, Int)) -> (Int, Int) {
  :fork(at) = audience else return other
  own = (@forks[at].choice, @forks[at].split)
  if own < other { own } else { other }
}

// What's left of an audience on each side of a split that comes no later than its top fork.
fn Diagram.sides(self, audience: Audience, choice: Int, split: Int) -> (Audience, Audience) {
  :fork(at) = audience else return (audience, audience)
  fork = @forks[at]
  if fork.choice != choice { return (audience, audience) }
  (fork.below, if fork.split == split { fork.above } else { audience })
}

fn Diagram.add(edit self, fork: Fork) -> Audience {
  // A fork is left out if the listeners just above its split go where those below it do.
  if @sides(fork.above, fork.choice, fork.split).0 == fork.below { return fork.above }
  if @positions.get(fork) is some(at) { return :fork(at) }

  at = @forks.size
  @forks.push(fork)
  @positions[fork] = at
  :fork(at)
}
