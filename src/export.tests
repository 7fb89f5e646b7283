import ./conditions { Choice }
import ./draw
import ./model { Sample, Sound }
import ./phrase { Seconds }
import ./recorded
import ./script
import ./typist

// This reads a test as README.md says that an app should.
fn passes(test: json.Node, answers: Map<Text, Text>) -> Bool {
  for member in test.entries() {
    inner = member.value
    return match member.name {
      "chose" => {
        answer = answers[inner.at("choice").text()]
        inner.at("options").items().any(option => option.text() == answer)
      }
      "not" => not passes(inner, answers)
      "all" => inner.items().all(part => passes(part, answers))
      "any" => inner.items().any(part => passes(part, answers))
      else => panic("the format has four kinds of test")
    }
  }

  panic("a test has one member")
}

test "an app that has only the JSON plays what the model says" (seed: u64) {
  sample = Sample.new(seed)
  if sample.listeners().is_empty() { return }

  var studio = draw.studio(seed, sample)
  existing = recorded.parse(typist.recorded_file(sample, studio))
  exported = json.parse(to_json(program.compile(script.parse(sample.source()), existing)))
  choices = exported.at("choices").entries().map(member => {
    Choice { name: member.name, options: member.value.items().map(option => option.text()) }
  })

  expect choices == sample.choices

  expect exported.at("recordings").items().count() == sample.phrases().size
  for recording in exported.at("recordings").items() {
    name = recording.at("name").text()
    said = model.narrated(recording.at("words").text())
    if recording.at("reused").bool() {
      expect studio.get(name) == said
    } else {
      expect not studio.has(name) and not studio.values().has(said)
      studio[name] = said
    }
  }

  listeners = sample.listeners()
  for listener in sample.combinations() {
    answers = sample.answers(listener)
    is_refused = exported.at("never").items().any(rule => passes(rule, answers))
    expect is_refused == not listeners.has(listener)
    if is_refused { continue }

    var heard = List<List<Sound>>()
    for step in exported.at("steps").items() {
      if not passes(step.at("when"), answers) { continue }
      if step.at("play").opt_text() is some(name) {
        heard.push(studio[name])
      } else {
        heard.push([:pause(Seconds.units(step.at("pause_ms").int()))])
      }
    }

    expect heard == sample.playback(listener)
  }
}
