import random
import ./samples

test "an audience has just those who meet its condition" (seed: u64) {
  var rng = random.new(seed)
  var diagram = Diagram.new(samples.any_order(edit rng))
  condition = samples.condition(edit rng, 4)
  audience = diagram.meeting(condition)
  for listener in samples.listeners() {
    expect diagram.has(audience, listener) == condition.holds(listener)
  }
}

test "audiences are equal just when they have the same listeners" (seed: u64) {
  var rng = random.new(seed)
  var diagram = Diagram.new(samples.any_order(edit rng))
  var by_listeners = Map<List<Bool>, Audience>()
  by_rank = samples.listeners()
    .sorted_by(listener => List.filled_by(3, rank => listener[diagram.order.choice_at(rank)]))
  for _ in 0..30 {
    condition = Condition.all_of([samples.anyone(), samples.condition(edit rng, 3)])
    audience = diagram.meeting(condition)
    members = samples.listeners().map(listener => condition.holds(listener))
    expect by_listeners.get_or_insert(members, audience) == audience
    expect diagram.example(audience, samples.choices)
      == by_rank.first_where(listener => condition.holds(listener))
  }

  expect Set.of(by_listeners.values()).size == by_listeners.size
}

test "many choices don't need many forks" {
  var diagram = Diagram.new()
  pairs = List.filled_by(50, n => Condition.any_of([:chose(2 * n, [0]), :chose(2 * n + 1, [0])]))
  expect diagram.meeting(:all_of(pairs)) is :fork(_)
  expect diagram.forks.size < 1_000
}

test "the choices that exclude a listener are enough, and each is needed" (seed: u64) {
  var rng = random.new(seed)
  var diagram = Diagram.new(samples.any_order(edit rng))
  condition = Condition.all_of([samples.anyone(), samples.condition(edit rng, 3)])
  audience = diagram.meeting(condition)
  members = samples.listeners().filter(listener => condition.holds(listener))
  for outsider in samples.listeners().filter(listener => not condition.holds(listener)) {
    needed = diagram.choices_that_exclude(audience, outsider)
    differences = members.map(member => needed.filter(choice => member[choice] != outsider[choice]))
    expect differences.all(choices => not choices.is_empty())
    expect needed.all(choice => differences.has([choice]))
  }
}
