import random
import ./draw
import ./model { Sample, Sound }
import ./recorded
import ./warnings

// Compiles the sample where another one has been recorded. They often have phrases in common.
fn compile_after(sample: Sample, earlier: Sample) -> Program {
  existing = compile(script.parse(earlier.source()), Map()).recordings.needed
  compile(script.parse(sample.source()), existing)
}

test "the playback is the model's, and no recording is wasted" (seed: u64, earlier_seed: u64) {
  sample = Sample.new(seed)
  earlier = Sample.new(earlier_seed)
  if sample.listeners().is_empty() or earlier.listeners().is_empty() {
    expect compile_after(sample, earlier) fails expand.NoListeners {}
    return
  }

  program = compile_after(sample, earlier)
  list = program.recordings
  for listener in sample.listeners() {
    heard = program.actions_for(listener).map(action => match action {
      :play(name) => model.sounds_of(list.existing.get(name) else list.needed[name])
      :pause(length) => List.filled(1, Sound.pause(length))
    })

    expect heard == sample.playback(listener)
  }

  new = list.to_record().values().map(said => model.sounds_of(said))
  expect Set.of(new).size == new.size
  expect Set.of(new) == sample.phrases().difference(earlier.phrases())
  expect list.needed.size == sample.phrases().size
}

test "how a script is typed changes no recording, name or step" (seed: u64, other: u64) {
  sample = Sample.new(seed)
  if sample.listeners().is_empty() { return }

  first = compile(script.parse(sample.source()), Map())
  second = compile(script.parse(Sample { ..sample, layout_seed: other }.source()), Map())
  expect first.recordings.needed == second.recordings.needed
  expect first.steps == second.steps
}

test "a letter is recorded once, even if a mark comes between it and its accent" {
  (whole, start, accent) = each(
    ("caf\u{e9}", "cafe", "\u{301}"),
    ("\u{304c}", "\u{304b}", "\u{3099}"),
    ("\u{646}\u{651}\u{64e}", "\u{646}\u{651}", "\u{64e}"),  // Unicode reorders these two accents.
  )

  parsed = script.parse("choice a: x\nscript\n{whole} | {start}[if a is x]{accent}[end]")
  todo = compile(parsed, Map()).recordings.to_record()
  expect todo.size == 1
  expect compile(parsed, recorded.parse(recorded.written(todo))).recordings.to_record().is_empty()
}

// Each run takes seconds, so there are just enough of these to have each form of chain.
type ChainSeed = Int where 0 <= it < 12

// It fails by running out of time, since the work can double with each branch.
test "a chain compiles however its choices are declared, and picks the first branch" (
  seed: ChainSeed,
  span: Bool,
) {
  set_time_limit(120s)
  var rng = random.new(u64(seed))
  count = 24
  names = List.filled_by(count, n => ["a{n}", "b{n}", "c{n}"]).flat_map(three => copy three)
  shuffled = draw.some_of(edit rng, names + ["time"], names.size + 1)
  test = [
    "a@ is yes and b@ is yes",
    "b@ is not no and (a@ is yes or c@ is yes)",
    "time is yes and a@ is yes and b@ is yes",
  ][seed % 3]

  (link, last_end) = [("[else ", "[end]"), ("[else][", "[end]".repeat(count))][seed % 2]
  words = if seed < 6 { "Tip @." } else { `Tip @, {time}.` }
  branches = List.filled_by(count, n => "if {test}] {words} ".replace("@", "{n}")).join(link)

  // What comes first may mention the choices in an order that's no better than the declared one.
  lead = draw.one_of(edit rng, [0, count])
  asked = List.filled_by(lead, n => "[if a{n} is no and a{(n + 1) % count} is no] Oh. | [end]")
  declared = shuffled.map(name => "choice {name}: no, yes\n").join("")
  parsed = script.parse("{declared}script\n{asked.join("")}[{branches} [else] Rest. {last_end}")
  program = compile(parsed, Map(), span)
  expect program.choices.map(choice => choice.name) == shuffled
  expect warnings.unheard(parsed).is_empty()

  first = rng.below(count)
  refused = List.filled_by(first, n => "b{n}")
  listener = shuffled.map(name => if refused.has(name) { 0 } else { 1 })
  expect program.actions_for(listener) is [:play(name)]
    and program.recordings.needed[name].plain()
      == words.replace("@", "{first}").replace(`{time}`, "yes")
}
