import random { Rng }
import ./conditions { Condition }
import ./draw
import ./model { Sample, Sound }
import ./phrase

const header = """
  choice goal: sleep, focus
  choice time: morning, evening
  tones: soft
  """

fn steps_of(text: Str, rules: Str = "") -> List<Text> {
  parsed = script.parse("{header}\n{rules}\nscript\n{text}")
  expand(parsed).steps.map(step => {
    cue = match step.cue {
      :say(said) => said.written()
      :pause(length) => phrase.written_seconds(length)
    }

    if step.when == Condition.always() {
      cue
    } else {
      "{cue} if {step.when.written(parsed.choices)}"
    }
  })
}

expect steps_of("").is_empty()
expect steps_of("| a | | b |") == ["a", "b"]

test "variations multiply between cuts, and not across them" {
  expect steps_of(`{time} | {goal}`) == [
    "morning if time is morning",
    "evening if time is evening",
    "sleep if goal is sleep",
    "focus if goal is focus",
  ]

  expect steps_of(`{time} {goal}`).size == 4
}

test "impossible combinations are dropped" {
  expect steps_of(`{time} {goal}`, "never goal is sleep and time is morning") == [
    "morning focus if time is morning",
    "evening sleep if goal is sleep",
    "evening focus if goal is focus and time is evening",
  ]

  expect steps_of("a [if goal is sleep][if goal is focus] b [end][end]") == ["a"]
  expect steps_of("a", "never goal is sleep\nnever goal is focus") fails NoListeners {}
}

test "a cut in a branch is only for that branch's listeners" {
  expect steps_of("a [if goal is sleep] b | [end] c")
    == ["a b if goal is sleep", "c if goal is sleep", "a c if goal is focus"]
}

test "a pause is played as silence only at the ends of a phrase" {
  expect steps_of(`[pause 1s] a [pause 2s] {goal} [pause 3s] | [pause 4s]`) == [
    "1s",
    "a [pause 2s] sleep if goal is sleep",
    "a [pause 2s] focus if goal is focus",
    "3s",
    "4s",
  ]
}

test "branches that say the same thing make one step" {
  expect steps_of(`[if time is morning]Good {time}.[else]Good morning.[end]`) == ["Good morning."]
}

test "each listener hears what the model says, joined at the same places" (seed: u64) {
  sample = Sample.new(seed)
  plan = expand(script.parse(sample.source())) catch NoListeners(_) {
    expect sample.listeners().is_empty()
    return
  }

  for listener in sample.listeners() {
    heard = plan.steps.filter(step => step.when.holds(listener)).map(step => match step.cue {
      :say(said) => model.sounds_of(said)
      :pause(length) => List.filled(1, Sound.pause(length))
    })

    expect heard == sample.playback(listener)
  }

  for step in plan.steps {
    expect sample.listeners().any(listener => step.when.holds(listener))
  }
}

// spans.stet relies on this, to pass over a phrase's other variations.
test "a batch's phrases come together, and nobody hears two of them" (seed: u64) {
  var rng = random.new(seed)
  marks = ["a", "b", "|", "[pause 1s]"]
  text = List
    .filled_by(12, _ => {
      inner = List.filled_by(1 + rng.below(3), _ => draw.one_of(edit rng, marks)).join(" ")
      test = draw.one_of(edit rng, ["goal is sleep", "time is morning", "goal is not sleep", ""])
      if test.is_empty() { inner } else { "[if {test}] {inner} [end]" }
    })
    .join(" ")

  Plan { steps, batches } = expand(script.parse("{header}\nscript\n{text}"))
  expect batches.size == steps.size
  for _, members in List.filled_by(steps.size, at => at).group_by(at => batches[at]) {
    phrases = members.filter(at => steps[at].cue is :say(_))
    for count, at in phrases { expect at == phrases[0] + count }
    for listener in [[0, 0], [0, 1], [1, 0], [1, 1]] {
      expect phrases.count(at => steps[at].when.holds(listener)) <= 1
    }
  }
}

// An optional passage, whose words never run on into a neighbor's if that has its cuts alike.
fn optional_passage(edit rng: Rng, words: Str, is_cut_first: Bool) -> Text {
  var parts: List<Text> = match rng.below(6) {
    0 => ["|"]
    1 => []
    2 => ["|", words, "|"]
    else => if is_cut_first { ["|", words] } else { [words, "|"] }
  }

  for at in reverse 0..=parts.size {
    if rng.below(2) == 0 {
      parts.insert(at, draw.one_of(edit rng, ["[pause 1s]", "[pause 2s]"]))
    }
  }

  parts.join(draw.one_of(edit rng, [" ", ""]))
}

test "wherever their cuts and pauses are, optional passages' steps only add up" (seed: u64) {
  var rng = random.new(seed)
  declared = List.filled_by(12, n => "choice c{n}: no, yes\n").join("")
  cut_last_count = rng.below(13)
  passages = List
    .filled_by(12, n => {
      "[if c{n} is yes]{optional_passage(edit rng, "Tip {n}.", n >= cut_last_count)}[end]"
    })
    .join("\n")

  // Meanwhile, other listeners may be in the middle of a phrase.
  text = draw.one_of(edit rng, [
    "Hello. | {passages} | Bye.",
    "Hello. {if cut_last_count > 0 { "|" } else { "" }} {passages}",
    "Hello, [if goal is sleep] | {passages} | [else] friend, [end] and bye.",
  ])

  steps = steps_of(text, declared)
  expect steps.size <= 5 + text.count("Tip") + 2 * text.count("[pause")

  // No step depends on more than its own passage and a neighbor.
  for step in steps {
    expect (List.filled_by(12, n => "c{n} is").count(test => step.contains(test))) <= 2
  }
}

test "a branch's step takes at most a few times the tests that lead to it" (seed: u64) {
  var rng = random.new(seed)
  answers = List.filled_by(4, _ => draw.one_of(edit rng, ["no", "yes"]))
  declared = List.filled_by(9, n => "choice a{n}: no, yes\nchoice b{n}: no, yes\n").join("")
  var tests = List.filled_by(9, n => "a{n} is {answers[0]} and b{n} is {answers[1]}")
  for at, name in ["a", "b"] {
    all = List.filled_by(9, n => "{name}{n} is {answers[2 + at]}").join(" and ")
    if rng.below(2) == 0 { tests.insert(rng.below(tests.size + 1), all) }
  }

  words = draw.one_of(edit rng, ["", `{goal} {time}`])
  branches = List.filled_by(tests.size, n => "if {tests[n]}] Tip {n} {words}").join("[else ")
  text = "[{branches} [else] Rest {words} [end]"
  for step in steps_of(text, declared) { expect step.count(" is ") <= 8 * text.count(" is ") }
}
