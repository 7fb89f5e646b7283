// Runs the real main on random scripts, and compares what it prints with the model.

import random
import unicode
import server/scenarios { CommandResult, run_command, write_file }
import ./draw
import ./main { failing, run_with_takes, with_tool }
import ./main_retake { unlisted_warning }
import ./model { Sample, Sound, Studio }
import ./printout { Line }
import ./typist

// A random script and some takes for it, with the options that they're run with.
data Trial {
  sample: Sample,
  studio: Studio,
  script_file: Text,
  recorded_file: Text,
  span: Bool = false,
  retakes: List<Text> = [],
}

fn Trial.new(sample: Sample, studio: Studio) -> Trial {
  recorded_file = typist.recorded_file(sample, studio)
  Trial { sample, studio, script_file: sample.source(), recorded_file }
}

fn plain_trial(seed: u64) -> Trial {
  sample = Sample.new(seed)
  Trial(sample, draw.studio(seed, sample))
}

// Some of its takes span cuts.
fn choppy_trial(seed: u64, span: Bool) -> Trial {
  sample = draw.choppy_sample(seed)
  Trial { ..Trial(sample, draw.spanning_studio(seed, sample)), span }
}

// Runs the scene, unless the script allows no listener and so has to be refused.
fn with_trial(trial: Trial, scene: fn()) {
  with_tool(() => {
    write_file("welcome", trial.script_file)
    if trial.sample.listeners().is_empty() {
      expect run_command("compile welcome")
        == failing(1, `welcome: the "never" lines rule out every listener`)
    } else {
      scene()
    }
  })
}

// Runs a command that has to succeed.
fn Trial.run(self, command: Str) -> CommandResult {
  options = @retakes.map(name => " --retake '{name}'").join("") + if @span { " --span" } else { "" }
  ran = run_with_takes("{command}{options}", @script_file, [@recorded_file])
  expect ran.exit_code == 0
  ran
}

fn Trial.todo(self) -> Text { @run("todo welcome").stdout }

fn Trial.good_takes(self) -> Studio { @studio.filter((name, _) => not @retakes.has(name)) }

// What the model says that the listener is played.
fn Trial.playback(self, listener: [Int]) -> List<List<Sound>> {
  if not @span { return @sample.playback(listener) }
  @sample.spanned_playback(listener, @good_takes())
}

// What `compile` printed.
data Printed {
  heading: Text,
  list: List<Line>,
  narrated: Studio,  // what the recordings say, if the narrator reads the list
  never_lines: List<Text>,
  steps: List<Line>,
}

fn Trial.compile(self) -> Printed {
  output = @run("compile welcome").stdout
  (top, some(bottom)) = output.cut_text("\nPLAYBACK PROGRAM\n") else panic("it has both parts")
  list = top.lines()[1..].map(line => Line.of(line))

  lines = bottom.lines().map(line => copy line)
  declared = @sample.choices.map(choice => "choice {choice.name}: {choice.options.join(", ")}")
  expect lines.starts_with(declared)

  never_lines = lines.filter_map(line => line.strip_prefix("never ")).map(rule => copy rule)
  steps = lines[declared.size + never_lines.size..].map(line => Line.of(line))
  expect steps.all(step => step.rest.is_empty() or step.rest.starts_with("if "))

  narrated = Map.of(list, line => (line.subject, model.narrated(line.rest)))
  Printed { heading: top.lines()[0], list, narrated, never_lines, steps }
}

fn Printed.sounds_for(self, step: Line) -> List<Sound> {
  if step.verb == "play" { return @narrated[step.subject] }
  expect step.verb == "pause"
  [:pause(model.seconds(step.subject))]
}

// The `never` lines refuse just whom the model does, and the steps play the rest what it says.
fn expect_playback(trial: Trial, printed: Printed) {
  sample = trial.sample
  listeners = sample.listeners()
  for listener in sample.combinations() {
    given = sample.answers(listener)
    is_refused = printed.never_lines.any(rule => printout.fits(rule, given))
    expect is_refused == not listeners.has(listener)
    if is_refused { continue }

    played = printed.steps
      .filter(step => step.rest.is_empty() or printout.fits(step.rest[3..], given))
      .map(step => printed.sounds_for(step))
    expect played == trial.playback(listener)
    expect model.in_one_go(played) == model.in_one_go(sample.playback(listener))
  }
}

// The list has each recording that the model plays once, in order of first use, and counts them.
fn expect_list(trial: Trial, printed: Printed) {
  played = trial.sample.listeners().flat_map(listener => trial.playback(listener))
  heard = Set.of(played.filter(sounds => model.is_phrase(sounds)))
  expect printed.list.size == heard.size and Set.of(printed.narrated.values()) == heard

  first_uses = Set.of(printed.steps.filter(step => step.verb == "play").map(step => step.subject))
  expect printed.narrated.keys() == first_uses.keys()

  new_count = heard.difference(Set.of(trial.good_takes().values())).size
  expect printed.heading
    == "RECORDING LIST: {new_count} to record, {heard.size - new_count} to reuse"
}

// The list reuses each phrase's first good take, and `todo` prints just its other lines.
fn expect_todo(trial: Trial, printed: Printed) {
  good = trial.good_takes()
  var todo = ""
  for line in printed.list {
    said = model.narrated(line.rest)
    if good.values().find(said) is some(at) {
      expect line.verb == "reuse" and line.subject == good.keys()[at]
    } else {
      // It has the name of its first spoiled take, or else one that isn't in the file.
      expect line.verb == "record"
      expect trial.studio.keys().find(line.subject) == trial.studio.values().find(said)
      todo.add("{line.subject}: {line.rest}\n")
    }
  }

  expect trial.todo() == if todo.is_empty() { "" } else { "\n{todo}" }
}

fn expect_nothing_left_after_todo(trial: Trial) {
  expect Trial { ..trial, recorded_file: trial.recorded_file + trial.todo() }.todo() == ""
}

fn expect_span_to_cost_no_take(trial: Trial) {
  without_span = Trial { ..trial, span: false }.todo()
  expect trial.todo().lines().all(line => without_span.lines().has(line))
}

test "the printed list and todo have each of the model's phrases once" (seed: u64) with scenarios {
  trial = plain_trial(seed)
  with_trial(trial, () => {
    printed = trial.compile()
    expect_list(trial, printed)
    expect_todo(trial, printed)
    expect_nothing_left_after_todo(trial)
  })
}

test "following the printed program plays what the model says" (seed: u64) with scenarios {
  trial = plain_trial(seed)
  with_trial(trial, () => expect_playback(trial, trial.compile()))
}

test "play prints what the model says, with the answers in any order" (seed: u64) with scenarios {
  trial = plain_trial(seed)
  sample = trial.sample
  with_trial(trial, () => {
    var rng = random.new(seed)
    printed = trial.compile()
    for listener in draw.some_of(edit rng, sample.combinations(), 3) {
      given = sample.answers(listener).map((choice, option) => " {choice}={option}")
      typed = draw.some_of(edit rng, given, given.size).join("")
      command = "play welcome{if rng.below(2) == 0 { unicode.nfd(typed) } else { typed }}"
      if not sample.listeners().has(listener) {
        refusal = run_command(command)
        expect refusal.exit_code == 2 and refusal.stdout == ""
        expect refusal.stderr.cut_text("reclist: the script says: never ").1 is some(rule)
          and printout.fits(rule, sample.answers(listener))
        continue
      }

      lines = trial.run(command).stdout.lines().map(line => Line.of(line))
      expect lines.map(line => printed.sounds_for(line)) == sample.playback(listener)
      for line in lines {
        expect model.narrated(line.rest) == (printed.narrated.get(line.subject) else [])
      }
    }
  })
}

test "--span prints the model's playback, and lists just its recordings" (seed: u64)
    with scenarios {
  trial = choppy_trial(seed, span: true)
  with_trial(trial, () => {
    printed = trial.compile()
    expect_playback(trial, printed)
    expect_list(trial, printed)
  })
}

test "--span costs no take, and asks for none once todo is done" (seed: u64) with scenarios {
  trial = choppy_trial(seed, span: true)
  with_trial(trial, () => {
    expect run_command("compile welcome --span") == run_command("compile welcome")
    expect_span_to_cost_no_take(trial)
    expect_nothing_left_after_todo(trial)
  })
}

test "--retake prints the model's playback, and asks for just the takes it lacks" (
  seed: u64,
  span: Bool,
) with scenarios {
  var rng = random.new(seed), trial = choppy_trial(seed, span)
  trial.retakes = draw.some_of(edit rng, trial.studio.keys(), rng.below(trial.studio.size + 1))
  with_trial(trial, () => {
    printed = trial.compile()
    expect_playback(trial, printed)
    expect_list(trial, printed)
    expect_todo(trial, printed)
    expect_span_to_cost_no_take(trial)
  })
}

test "each retake is listed to record, or else warned of once and in order" (seed: u64, span: Bool)
    with scenarios {
  var rng = random.new(seed), trial = choppy_trial(seed, span)
  names = trial.studio.keys()
  trial.retakes = List.filled_by(rng.below(names.size + 1), _ => draw.one_of(edit rng, names))
  with_trial(trial, () => {
    todo = trial.todo()
    unlisted = Set.of(trial.retakes).keys().filter(name => not todo.contains("\n{name}: "))
    answers = trial.sample.answers(trial.sample.listeners()[0])
    typed = answers.map((choice, option) => " {choice}={option}").join("")
    for command in ["compile welcome", "todo welcome", "play welcome{typed}"] {
      warnings = trial.run(command).stderr.lines().map(line => copy line)
      expect warnings.filter(line => line.starts_with("have:"))
        == unlisted.map(name => unlisted_warning(name))
    }
  })
}
