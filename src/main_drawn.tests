// Runs the real main on random scripts, and compares what it prints with the model.

import random
import unicode
import server/scenarios { run_command, write_file }
import ./draw
import ./main { failing, with_tool }
import ./main_retake { unlisted_warning }
import ./model { Sample, Sound, Studio }
import ./printout { Line }
import ./typist

// Has a random script in the file "drawn", and some recordings for it in "have".
fn with_drawn(seed: u64, scene: fn(Sample, Studio)) {
  sample = Sample.new(seed)
  studio = draw.studio(seed, sample)
  with_tool(() => {
    write_file("drawn", sample.source())
    write_file("have", typist.recorded_file(sample, studio))
    if sample.listeners().is_empty() {
      expect run_command("compile drawn")
        == failing(1, `drawn: the "never" lines rule out every listener`)
    } else {
      scene(sample, studio)
    }
  })
}

fn output_of(command: Str) -> Text {
  ran = run_command("{command} --recorded have")
  expect ran.exit_code == 0
  ran.stdout
}

// The lines of the recording list with its heading, and of the playback program without.
fn printed_parts(command: Str = "compile drawn") -> (List<Text>, List<Text>) {
  output = output_of(command)
  (list, some(playback)) = output.cut_text("\nPLAYBACK PROGRAM\n") else panic("it has both parts")
  (list.lines().map(line => copy line), playback.lines().map(line => copy line))
}

// What the recordings say, if the narrator reads the list.
fn narrated(list: [Text]) -> Studio {
  Map.of(list[1..].map(text => Line.of(text)), line => (line.subject, model.narrated(line.rest)))
}

fn sounds_for(line: Line, studio: Studio) -> List<Sound> {
  if line.verb == "play" { return studio[line.subject] }
  expect line.verb == "pause"
  [:pause(model.seconds(line.subject))]
}

test "the printed list and todo have each of the model's phrases once" (seed: u64) with scenarios {
  with_drawn(seed, (sample, studio) => {
    (list, _) = printed_parts()
    phrases = sample.phrases()
    expect list.size == 1 + phrases.size and Set.of(narrated(list).values()) == phrases

    new_count = phrases.difference(Set.of(studio.values())).size
    expect list[0] == "RECORDING LIST: {new_count} to record, {phrases.size - new_count} to reuse"

    var todo = if new_count > 0 { "\n" } else { "" }
    for text in list[1..] {
      line = Line.of(text)
      if studio.values().find(model.narrated(line.rest)) is some(at) {
        expect line.verb == "reuse" and line.subject == studio.keys()[at]
      } else {
        expect line.verb == "record" and not studio.has(line.subject)
        todo.add("{line.subject}: {line.rest}\n")
      }
    }

    expect output_of("todo drawn") == todo

    write_file("have", typist.recorded_file(sample, studio) + todo)
    expect output_of("todo drawn") == ""
  })
}

test "following the printed program plays what the model says" (seed: u64) with scenarios {
  with_drawn(seed, (sample, _) => {
    (list, lines) = printed_parts()
    declared = sample.choices.map(choice => "choice {choice.name}: {choice.options.join(", ")}")
    expect lines.starts_with(declared)

    studio = narrated(list)
    rules = lines.filter_map(line => line.strip_prefix("never "))
    steps = lines[declared.size + rules.size..].map(line => Line.of(line))
    expect steps.all(step => step.rest.is_empty() or step.rest.starts_with("if "))

    listeners = sample.listeners()
    for listener in sample.combinations() {
      given = sample.answers(listener)
      is_refused = rules.any(rule => printout.fits(rule, given))
      expect is_refused == not listeners.has(listener)
      if is_refused { continue }

      taken = steps.filter(step => step.rest.is_empty() or printout.fits(step.rest[3..], given))
      expect taken.map(step => sounds_for(step, studio)) == sample.playback(listener)
    }
  })
}

test "play prints what the model says, with the answers in any order" (seed: u64) with scenarios {
  with_drawn(seed, (sample, _) => {
    var rng = random.new(seed)
    studio = narrated(printed_parts().0)
    for listener in draw.some_of(edit rng, sample.combinations(), 3) {
      given = sample.answers(listener).map((choice, option) => " {choice}={option}")
      typed = draw.some_of(edit rng, given, given.size).join("")
      command = "play drawn{if rng.below(2) == 0 { unicode.nfd(typed) } else { typed }}"
      if not sample.listeners().has(listener) {
        refusal = run_command(command)
        expect refusal.exit_code == 2 and refusal.stdout == ""
        expect refusal.stderr.cut_text("reclist: the script says: never ").1 is some(rule)
          and printout.fits(rule, sample.answers(listener))
        continue
      }

      lines = output_of(command).lines().map(line => Line.of(line))
      expect lines.map(line => sounds_for(line, studio)) == sample.playback(listener)
      for line in lines {
        expect model.narrated(line.rest) == (studio.get(line.subject) else [])
      }
    }
  })
}

fn steps_in(playback: [Text]) -> List<Line> {
  playback.filter(line => line.words().first() is some("play" | "pause")).map(line => Line.of(line))
}

test "--span prints the model's playback, and lists just its recordings" (seed: u64)
    with scenarios {
  sample = draw.choppy_sample(seed)
  if sample.listeners().is_empty() { return }

  studio = draw.spanning_studio(seed, sample)
  with_tool(() => {
    write_file("drawn", sample.source())
    write_file("have", typist.recorded_file(sample, studio))
    (list, lines) = printed_parts("compile drawn --span")
    listed = narrated(list)
    steps = steps_in(lines)
    var heard = Set<List<Sound>>()
    for listener in sample.listeners() {
      given = sample.answers(listener)
      taken = steps.filter(step => step.rest.is_empty() or printout.fits(step.rest[3..], given))
      expected = sample.spanned_playback(listener, studio)
      expect taken.map(step => sounds_for(step, listed)) == expected
      heard.extend(expected.filter(sounds => model.is_phrase(sounds)))
    }

    first_uses = Set.of(steps.filter(step => step.verb == "play").map(step => step.subject))
    expect listed.keys() == first_uses.keys()
    expect list.size == 1 + heard.size and Set.of(listed.values()) == heard

    new_count = heard.difference(Set.of(studio.values())).size
    expect list[0] == "RECORDING LIST: {new_count} to record, {heard.size - new_count} to reuse"
  })
}

test "--span costs no take, and asks for none once todo is done" (seed: u64) with scenarios {
  sample = draw.choppy_sample(seed)
  if sample.listeners().is_empty() { return }

  have = typist.recorded_file(sample, draw.spanning_studio(seed, sample))
  with_tool(() => {
    write_file("drawn", sample.source())
    expect run_command("compile drawn --span") == run_command("compile drawn")

    write_file("have", have)
    todo = output_of("todo drawn --span")
    without_span = output_of("todo drawn")
    expect todo.lines().all(line => without_span.lines().has(line))

    write_file("have", have + todo)
    expect output_of("todo drawn --span") == ""
  })
}

test "--retake prints the model's playback, and asks for just the takes it lacks" (
  seed: u64,
  span: Bool,
) with scenarios {
  sample = draw.choppy_sample(seed)
  if sample.listeners().is_empty() { return }

  var rng = random.new(seed)
  studio = draw.spanning_studio(seed, sample)
  retakes = draw.some_of(edit rng, studio.keys(), rng.below(studio.size + 1))
  good = studio.filter((name, _) => not retakes.has(name))
  retaking = "drawn" + retakes.map(name => " --retake '{name}'").join("")
  options = if span { "{retaking} --span" } else { retaking }
  with_tool(() => {
    write_file("drawn", sample.source())
    write_file("have", typist.recorded_file(sample, studio))
    (list, lines) = printed_parts("compile {options}")
    listed = narrated(list)
    steps = steps_in(lines)
    var heard = Set<List<Sound>>()
    for listener in sample.listeners() {
      given = sample.answers(listener)
      taken = steps.filter(step => step.rest.is_empty() or printout.fits(step.rest[3..], given))
      played = taken.map(step => sounds_for(step, listed))
      scripted = sample.playback(listener)
      expect played == if span { sample.spanned_playback(listener, good) } else { scripted }
      expect model.in_one_go(played) == model.in_one_go(scripted)
      heard.extend(played.filter(sounds => model.is_phrase(sounds)))
    }

    first_uses = Set.of(steps.filter(step => step.verb == "play").map(step => step.subject))
    expect listed.keys() == first_uses.keys()
    expect list.size == 1 + heard.size and Set.of(listed.values()) == heard

    new_count = heard.difference(Set.of(good.values())).size
    expect list[0] == "RECORDING LIST: {new_count} to record, {heard.size - new_count} to reuse"

    var todo = if new_count > 0 { "\n" } else { "" }
    for text in list[1..] {
      line = Line.of(text)
      if good.values().find(listed[line.subject]) is some(at) {
        expect line.verb == "reuse" and line.subject == good.keys()[at]
      } else {
        // It has the name of its first spoiled take, or else one that isn't in the file.
        expect line.verb == "record"
        expect studio.keys().find(line.subject) == studio.values().find(listed[line.subject])
        todo.add("{line.subject}: {line.rest}\n")
      }
    }

    expect output_of("todo {options}") == todo

    without_span = output_of("todo {retaking}")
    expect todo.lines().all(line => without_span.lines().has(line))
  })
}

test "each retake is listed to record, or else warned of once and in order" (seed: u64, span: Bool)
    with scenarios {
  sample = draw.choppy_sample(seed)
  if sample.listeners().is_empty() { return }

  var rng = random.new(seed)
  studio = draw.spanning_studio(seed, sample)
  given = List.filled_by(rng.below(studio.size + 1), _ => draw.one_of(edit rng, studio.keys()))
  retaking = "drawn --recorded have" + given.map(name => " --retake '{name}'").join("")
  options = if span { "{retaking} --span" } else { retaking }
  answers = sample.answers(sample.listeners()[0]).map((choice, option) => " {choice}={option}")
  with_tool(() => {
    write_file("drawn", sample.source())
    write_file("have", typist.recorded_file(sample, studio))
    todo = run_command("todo {options}").stdout
    unlisted = Set.of(given).keys().filter(name => not todo.contains("\n{name}: "))
    for command in ["compile {options}", "todo {options}", "play {options}{answers.join("")}"] {
      ran = run_command(command)
      expect ran.exit_code == 0
      expect ran.stderr.lines().filter(line => line.starts_with("have:")).map(line => copy line)
        == unlisted.map(name => unlisted_warning(name))
    }
  })
}
