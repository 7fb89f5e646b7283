import ./model { Sample, Sound }
import ./recorded

// Compiles the sample where another one has been recorded. They often have phrases in common.
fn compile_after(sample: Sample, earlier: Sample) -> Program {
  existing = compile(script.parse(earlier.source()), Map()).recordings.needed
  compile(script.parse(sample.source()), existing)
}

test "the playback is the model's, and no recording is wasted" (seed: u64, earlier_seed: u64) {
  sample = Sample.new(seed)
  earlier = Sample.new(earlier_seed)
  if sample.listeners().is_empty() or earlier.listeners().is_empty() {
    expect compile_after(sample, earlier) fails expand.NoListeners {}
    return
  }

  program = compile_after(sample, earlier)
  list = program.recordings
  for listener in sample.listeners() {
    heard = program.actions_for(listener).map(action => match action {
      :play(name) => model.sounds_of(list.existing.get(name) else list.needed[name])
      :pause(length) => List.filled(1, Sound.pause(length))
    })

    expect heard == sample.playback(listener)
  }

  new = list.to_record().values().map(said => model.sounds_of(said))
  expect Set.of(new).size == new.size
  expect Set.of(new) == sample.phrases().difference(earlier.phrases())
  expect list.needed.size == sample.phrases().size
}

test "how a script is typed changes no recording, name or instruction" (seed: u64, other: u64) {
  sample = Sample.new(seed)
  if sample.listeners().is_empty() { return }

  first = compile(script.parse(sample.source()), Map())
  second = compile(script.parse(Sample { ..sample, layout_seed: other }.source()), Map())
  expect first.recordings.needed == second.recordings.needed
  expect first.instructions == second.instructions
}

test "a letter is recorded once, even if a mark comes between it and its accent" {
  (whole, start, accent) = each(
    ("caf\u{e9}", "cafe", "\u{301}"),
    ("\u{304c}", "\u{304b}", "\u{3099}"),
    ("\u{646}\u{651}\u{64e}", "\u{646}\u{651}", "\u{64e}"),  // Unicode reorders these two accents.
  )

  parsed = script.parse("choice a: x\nscript\n{whole} | {start}[if a is x]{accent}[end]")
  todo = compile(parsed, Map()).recordings.to_record()
  expect todo.size == 1
  expect compile(parsed, recorded.parse(recorded.written(todo))).recordings.to_record().is_empty()
}
