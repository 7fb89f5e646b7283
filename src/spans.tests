import ./draw
import ./expand
import ./model { Sound }
import ./recorded
import ./script
import ./typist

fn resolved(edit diagram: Diagram, text: Str) -> List<ResolvedStep> {
  plan = expand.expand(script.parse(text))
  List.filled_by(plan.steps.size, at => {
    step = plan.steps[at]
    ResolvedStep { audience: diagram.meeting(step.when), cue: step.cue, batch: plan.batches[at] }
  })
}

// The numbers of phrases that each recording covers, in a script with no choices or pauses.
fn run_sizes(text: Str, recordings: [Str]) -> List<Int> {
  var diagram = Diagram.new()
  steps = resolved(edit diagram, "script\n{text}")
  catalog = Catalog.new(recorded.parse(recordings.map(words => "{words}: {words}").join("\n")))
  var sizes = List<Int>(), size = 0
  for going_on in choose(edit diagram, steps, catalog) {
    size += 1
    if going_on is :nobody { sizes.push(replace(edit size, 0)) }
  }

  sizes
}

test "fewer plays of new recordings come first" {
  expect run_sizes("a | b | c | d", ["a b c", "a", "b", "c d"]) == [1, 1, 2]

  // Twice one new recording is worse than once another.
  expect run_sizes("x | a | b | n | n", ["x a b", "a", "b n n"]) == [1, 1, 3]
}

test "fewer plays of any recording come next" {
  expect run_sizes("a | b | c | d", ["a b", "c", "d", "a", "b c d"]) == [1, 3]
}

test "a tie goes to the longer recording at the first difference" {
  expect run_sizes("a | b | c", ["b c", "a b"]) == [2, 1]
  expect run_sizes("a | a | a | a | a", ["a a", "a a a"]) == [3, 2]
}

test "each listener gets the runs that the model finds by trying every way" (seed: u64) {
  sample = draw.choppy_sample(seed)
  if sample.listeners().is_empty() { return }

  studio = draw.spanning_studio(seed, sample)
  catalog = Catalog.new(recorded.parse(typist.recorded_file(sample, studio)))
  var diagram = Diagram.new()
  steps = resolved(edit diagram, sample.source())
  going_on = choose(edit diagram, steps, catalog)
  for listener in sample.listeners() {
    var heard = List<List<Sound>>(), run = List<Sound>()
    for at, step in steps {
      if not diagram.has(step.audience, listener) { continue }
      match step.cue {
        :say(said) => run.append(model.sounds_of(said))
        :pause(length) => run.push(:pause(length))
      }

      if not diagram.has(going_on[at], listener) { heard.push(replace(edit run, [])) }
    }

    expect heard == sample.spanned_playback(listener, studio)
  }
}
