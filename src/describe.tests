import random
import scan
import ./printout
import ./samples

fn context_for(possible: Audience) -> Context {
  Context { possible, choices: samples.choices, passages: [] }
}

fn described(text: Str, impossible: Str = "goal is sleep and goal is focus") -> Text {
  var diagram = Diagram.new(), input = scan.new(text), rule = scan.new(impossible)
  audience = diagram.meeting(conditions.read(edit input, samples.choices))
  ruled_out = diagram.meeting(conditions.read(edit rule, samples.choices))
  possible = diagram.without(diagram.meeting(samples.anyone()), ruled_out)
  condition_for(edit diagram, audience, context_for(possible)).written(samples.choices)
}

expect described("goal is sleep or goal is calm") == "goal is sleep/calm"
expect described("goal is sleep/focus/calm") == "goal is not energy"
expect described("level is new and (time is noon or time is not noon)") == "level is new"
expect described("goal is calm or level is new") == "goal is calm or level is new"
expect described("level is new or level is expert") == ""

// The rule makes the second test needless.
expect described("goal is sleep and time is evening", "goal is sleep and time is not evening")
  == "goal is sleep"

test "the condition picks the same possible listeners" (seed: u64) {
  var rng = random.new(seed)
  var diagram = Diagram.new(samples.any_order(edit rng))
  wanted = samples.condition(edit rng, 4)
  allowed = Condition.all_of([samples.anyone(), samples.condition(edit rng, 2)])
  audience = diagram.meeting(wanted)
  possible = diagram.meeting(allowed)
  found = condition_for(edit diagram, audience, context_for(possible))
  for listener in samples.listeners() {
    if allowed.holds(listener) { expect found.holds(listener) == wanted.holds(listener) }
  }
}

test "the last of 30 branches has a short condition" {
  choices = List.filled_by(60, n => Choice { name: "c{n}", options: ["no", "yes"] })
  var diagram = Diagram.new()
  possible = diagram.meeting(:all_of(List.filled_by(60, choice => :chose(choice, [0, 1]))))
  earlier = List.filled_by(30, n => Condition.all_of([:chose(2 * n, [1]), :chose(2 * n + 1, [1])]))
  audience = diagram.meeting(:opposite(:any_of(earlier)))
  expect condition_for(edit diagram, audience, Context { possible, choices, passages: [] })
      is :all_of(parts)
    and parts.size == 30
}

test "a condition that's built on the writer's is printed for the same listeners" (seed: u64) {
  var rng = random.new(seed), diagram = Diagram.new()
  written = List.filled_by(4, _ => samples.condition(edit rng, 2))
  passages = written.map(when => {
    Passage { when: :all_of([when, Condition.always()]), content: :cut, at: 0 }
  })

  wanted = Condition.all_of([written[1], written[2], samples.condition(edit rng, 1)])
  possible = diagram.meeting(samples.anyone())
  inside = diagram.both(diagram.meeting(wanted), possible)
  outside = diagram.without(possible, inside)
  if inside is :nobody or outside is :nobody { return }  // The search ends at once for these.

  printed =
    building_on(edit diagram, passages, inside, outside, samples.choices).written(samples.choices)
  for listener in samples.listeners() {
    var answers = Map<Text, Text>()
    for at, choice in samples.choices { answers[choice.name] = choice.options[listener[at]] }
    expect printout.fits(printed, answers) == wanted.holds(listener)
  }
}
