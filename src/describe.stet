// Finds a short condition for an audience. It may say anything about impossible listeners.

import ./audiences { Audience, Diagram }
import ./conditions { Choice, Condition }
import ./markup { Passage }

// What a script's conditions are made from. It's the same for each of them.
pub data Context { possible: Audience, choices: [Choice], passages: [Passage] }

// The listener chose one of `options`.
data Test { choice: Int, options: List<Int> }

// Groups of tests, each of which lets through some of `wanted` and none of `unwanted`. `left` is
// those of `wanted` whom no group has let through yet.
type Cover { wanted: Audience, unwanted: Audience, left: Audience, groups: List<List<Test>> = [] }

// Listing who is in can take exponentially more groups than listing who is out, as it does for the
// last of many `else if` branches, and so can the reverse. So a search works on both in turn.
type Search { included: Cover, excluded: Cover }

// A search that needs more groups than this may need exponentially many.
const few_groups = 20

// If no short condition is found, it's built on those that the writer gave to the passages.
pub fn condition_for(edit diagram: Diagram, audience: Audience, context: Context) -> Condition {
  claim diagram.extends(old diagram)
  claim every listener: [Int] {
    if diagram.includes(context.possible, listener) {
      result.is_met(listener) == diagram.includes(audience, listener)
    }
  }

  inside = diagram.both(audience, context.possible)
  outside = diagram.without(context.possible, audience)
  found = short_condition(edit diagram, inside, outside, context.choices)
    else building_on(edit diagram, context.passages, inside, outside, context.choices)

  // The search isn't proved, so its answer is checked.
  if diagram.both(diagram.meeting(found), context.possible) != inside {
    panic("a condition picks the audience that it was made for")
  }

  found
}

fn short_condition(
  edit diagram: Diagram,
  inside: Audience,
  outside: Audience,
  choices: [Choice],
) -> Condition? {
  claim diagram.extends(old diagram)

  var search = Search(inside, outside)
  for _ in 0..few_groups {
    if search.grow(edit diagram, choices) is some(found) { return found }
  }

  none
}

// Begins with the conditions of passages that all of `inside` come to, and searches for the rest.
fn building_on(
  edit diagram: Diagram,
  passages: [Passage],
  inside: Audience,
  outside: Audience,
  choices: [Choice],
) -> Condition {
  claim diagram.extends(old diagram)

  var parts = Set<Condition>(), left = outside
  for passage in passages {
    audience = diagram.meeting(passage.when)
    if diagram.without(inside, audience) is not :nobody { continue }
    fewer = diagram.both(left, audience)
    if fewer != left { add_parts(edit parts, passage.when) }
    left = fewer
  }

  var search = Search(inside, left)
  loop {
    rest = search.grow(edit diagram, choices) else continue
    add_parts(edit parts, rest)
    return Condition.all(parts.keys())
  }
}

fn add_parts(edit parts: Set<Condition>, condition: Condition) {
  if condition is :all_of(inner) {
    for part in inner { add_parts(edit parts, part) }
  } else {
    parts.add(condition)
  }
}

fn Search.new(inside: Audience, outside: Audience) -> Search {
  Search {
    included: Cover { wanted: inside, unwanted: outside, left: inside },
    excluded: Cover { wanted: outside, unwanted: inside, left: outside },
  }
}

// Adds a group to each cover, and returns the condition once either is complete.
fn Search.grow(edit self, edit diagram: Diagram, choices: [Choice]) -> Condition? {
  claim diagram.extends(old diagram)

  if not @included.grow(edit diagram, choices) {
    return Condition.any(@included.groups.map(group => {
      Condition.all(group.map(test => test.condition(choices)))
    }))
  }

  if not @excluded.grow(edit diagram, choices) {
    return Condition.all(@excluded.groups.map(group => {
      Condition.any(group.map(test => test.opposite(choices).condition(choices)))
    }))
  }

  none
}

// Adds a group if one is needed, and returns whether more are needed after that.
fn Cover.grow(edit self, edit diagram: Diagram, choices: [Choice]) -> Bool {
  claim diagram.extends(old diagram)

  listener = diagram.example(@left, choices) else return false
  var group = diagram.choices_that_exclude(@unwanted, listener)
    .map(choice => { Test { choice, options: [listener[choice]] } })

  // Most audiences need just this one group, and then widening it would be slow and gain nothing.
  if diagram.without(@left, passing(edit diagram, group)) is not :nobody {
    for at in 0..group.size { @widen(edit diagram, edit group, at, choices) }
  }

  @left = diagram.without(@left, passing(edit diagram, group))
  @groups.push(group)
  @left is not :nobody
}

// Has one of the group's tests accept each option that lets in more of the wanted, and only them.
fn Cover.widen(self, edit diagram: Diagram, edit group: List<Test>, at: Int, choices: [Choice]) {
  claim diagram.extends(old diagram)

  others = diagram.both(passing(edit diagram, group[..at]), passing(edit diagram, group[at + 1..]))
  edit test = group[at]
  missed = diagram.without(@wanted, diagram.choosing(test.choice, test.options))
  gains = diagram.both(missed, others)
  if gains is :nobody { return }

  risks = diagram.both(@unwanted, others)
  for option, _ in choices[test.choice].options {
    chose = diagram.choosing(test.choice, [option])
    if diagram.both(gains, chose) is not :nobody and diagram.both(risks, chose) is :nobody {
      test.options.push(option)
    }
  }

  test.options.sort()
}

fn passing(edit diagram: Diagram, tests: [Test]) -> Audience {
  diagram.meeting(:all_of(tests.map(test => :chose(test.choice, test.options))))
}

fn Test.opposite(self, choices: [Choice]) -> Test {
  accepted = Set.of(@options)
  all = List.filled_by(choices[@choice].options.size, option => option)
  Test { choice: @choice, options: all.filter(option => not accepted.has(option)) }
}

// Names the options that are refused, if they're fewer.
fn Test.condition(self, choices: [Choice]) -> Condition {
  if 2 * @options.size <= choices[@choice].options.size { return :chose(@choice, @options) }
  :opposite(:chose(@choice, @opposite(choices).options))
}
