// These tests run the real main on a simulated machine.
import random
import unicode
import server/scenarios { CommandResult, run_command, write_file }
import ./draw
import ./model { Sample, Sound, Studio }
import ./printout { Line }
import ./typist

const small = """
  choice goal: sleep, focus
  choice time: morning, evening
  never goal is sleep and time is morning
  tones: soft
  script
  Hello. [pause 1s] | [if goal is sleep] <soft>Hello.</soft> [else] Hello. [end]
  """

fn with_tool(scene: fn()) {
  files: [(Str, [u8])] = [("small", small)]
  scenarios.run(main, autostart: false, files: files, scene)
}

fn printing(lines: Str) -> CommandResult { CommandResult { stdout: "{lines}\n" } }

fn failing(exit_code: u8, message: Str) -> CommandResult {
  CommandResult { exit_code, stderr: "{message}\n" }
}

test "compile prints the recording list and the playback program" with scenarios {
  with_tool(() => {
    expect run_command("compile small") == printing("""
      RECORDING LIST: 2 to record, 0 to reuse
      record  hello-2d8bd7d9  Hello.
      record  hello-7178d0f2  <soft>Hello.</soft>

      PLAYBACK PROGRAM
      choice goal: sleep, focus
      choice time: morning, evening
      never goal is sleep and time is morning
      play   hello-2d8bd7d9
      pause  1s
      play   hello-7178d0f2  if goal is sleep
      play   hello-2d8bd7d9  if goal is focus
      """)
  })
}

test "a mistake in a script exits with 1, and says where it is" with scenarios {
  with_tool(() => {
    write_file("typo", "script\nHello \{nmae}")
    expect run_command("compile typo")
      == failing(1, `typo:2:8: there is no word or choice called "nmae"`)

    write_file("nobody", "choice a: b\nnever a is b\nscript")
    expect run_command("compile nobody")
      == failing(1, `nobody: the "never" lines rule out every listener`)

    write_file("deep", "choice a: b\nscript\n" + "[if a is b]".repeat(1_000))
    expect run_command("compile deep")
      == failing(1, "deep: marks or parentheses are nested too deeply")
  })
}

test "branches, tones and parentheses nest 500 deep, and no deeper" with scenarios {
  with_tool(() => {
    for depth in [500, 501] {
      for nested in [
        "{"[if a is b]".repeat(depth)}Hi{"[end]".repeat(depth)}",
        "{"<soft>".repeat(depth)}Hi{"</soft>".repeat(depth)}",
        "[if {"(".repeat(depth)}a is b{")".repeat(depth)}]Hi[end]",
      ] {
        write_file("deep", "choice a: b\ntones: soft\nscript\n{nested}")
        ran = run_command("compile deep")
        if depth == 500 {
          expect ran.exit_code == 0 and ran.stdout.starts_with("RECORDING LIST: 1 to record")
        } else {
          expect ran == failing(1, "deep: marks or parentheses are nested too deeply")
        }
      }
    }
  })
}

test "--json takes a never line that's nested 500 deep" with scenarios {
  with_tool(() => {
    rule = "{"(a is b or a is b and ".repeat(500)}a is b{")".repeat(500)}"
    write_file("deep", "choice a: b, c\nnever {rule}\nscript")
    chose = `{"chose":{"choice":"a","options":["b"]}}`
    opening = `{"any":[` + chose + `,{"all":[` + chose + ","
    nested = opening.repeat(500) + chose + "]}]}".repeat(500)
    expect run_command("compile deep --json")
      == printing(`{"choices":{"a":["b","c"]},"never":[` + nested + `],"recordings":[],"steps":[]}`)
  })
}

test "a file that can't be read, or a wrong command line, exits with 2" with scenarios {
  with_tool(() => {
    expect run_command("compile none") == failing(2, `reclist: "none": no such file or folder`)
    write_file("latin", [u8(0xe9)])
    expect run_command("compile latin").exit_code == 2
    expect run_command("compile").exit_code == 2
  })
}

test "a second --recorded is refused, so that neither file is ignored" with scenarios {
  with_tool(() => {
    write_file("may", "a: Hello.")
    write_file("june", "b: <soft>Hello.</soft>")
    ran = run_command("todo small --recorded may --recorded june")
    expect ran.stdout == "" and ran.exit_code == 2 and ran.stderr.contains("--recorded")
  })
}

test "existing recordings are marked, and played by their own names" with scenarios {
  with_tool(() => {
    write_file("have", "hi.wav: Hello.\nunused.wav: <warm>Hello.</warm>")
    lines = run_command("compile small --recorded have").stdout.lines()
    expect lines[..3] == [
      "RECORDING LIST: 1 to record, 1 to reuse",
      "reuse   hi.wav          Hello.",
      "record  hello-7178d0f2  <soft>Hello.</soft>",
    ]

    expect lines.last() == "play   hi.wav          if goal is focus"

    write_file("have", "hi.wav")
    expect run_command("compile small --recorded have")
      == failing(1, "have:1:1: expected a recording's name, a colon and its words")
  })
}

test "nothing is left to do once todo's lines are added to the file" with scenarios {
  with_tool(() => {
    write_file("have", "hi.wav: Hello.")
    todo = run_command("todo small --recorded have")
    expect todo == printing("\nhello-7178d0f2: <soft>Hello.</soft>")

    write_file("have", "hi.wav: Hello.{todo.stdout}")
    expect run_command("todo small --recorded have") == CommandResult {}
  })
}

test "play prints what one listener hears" with scenarios {
  with_tool(() => {
    write_file("have", "a: Hello.\nb: <soft>Hello.</soft>")
    expect run_command("play small time=evening goal=sleep --recorded have") == printing("""
      play   a   Hello.
      pause  1s
      play   b   <soft>Hello.</soft>
      """)
  })
}

test "the narrator is shown no junk for a mark that sets the direction of text" with scenarios {
  with_tool(() => {
    write_file("mixed", "script\nשלום \u{2066}Calm\u{2069}")
    write_file("have", "hi: שלום \u{2066}Calm\u{2069}")
    expect run_command("compile mixed --recorded have").stdout.lines()[1] == "reuse  hi  שלום Calm"
    expect run_command("play mixed --recorded have") == printing("play  hi  שלום Calm")
  })
}

test "play refuses a listener that the script doesn't cover" with scenarios {
  with_tool(() => {
    for (given, message) in [
      ("goal=sleep time=morning", "the script says: never goal is sleep and time is morning"),
      ("goal=sleep", "expected time=morning|evening"),
      ("goal=sleep goal=focus", "goal is given twice"),
      ("goal=run", `"run" isn't an option of goal`),
      ("mood=low", `there is no choice called "mood"`),
      ("sleep", `expected CHOICE=OPTION, not "sleep"`),
    ] {
      expect run_command("play small {given}") == failing(2, "reclist: {message}")
    }
  })
}

test "--json prints the same for an app" with scenarios {
  with_tool(() => {
    write_file("tiny", "choice a: x, y, z\nnever a is z\nscript\n[pause 0.25s][if a is x]Hi[end]")
    write_file("have", "hi: Hi")
    expect run_command("compile tiny --json --recorded have") == printing(
      [
        `{"choices":{"a":["x","y","z"]},"never":[{"chose":{"choice":"a","options":["z"]}}],`,
        `"recordings":[{"name":"hi","words":"Hi","reused":true}],`,
        `"steps":[{"when":{"all":[]},"pause_ms":250},`,
        `{"when":{"chose":{"choice":"a","options":["x"]}},"play":"hi"}]}`,
      ].join("")
    )
  })
}

test "warnings go to standard error, and don't stop the command" with scenarios {
  with_tool(() => {
    write_file("odd", "choice a: x, y\nnever a is y\nscript\nHi |.\n[if a is y] Bye [end]")
    write_file("have", "hi: Hi")
    expect run_command("todo odd --recorded have") == CommandResult {
      stdout: "\ncdb4ee2a: .\n",
      stderr: "odd:5:13: warning: no listener can come to this\n"
        + "odd: warning: cdb4ee2a is just \".\". Is a cut misplaced?\n",
    }

    write_file("have", "hi: Hi\nstop: .")
    expect run_command("todo odd --recorded have")
      == CommandResult { stderr: "odd:5:13: warning: no listener can come to this\n" }
  })
}

// Has a random script in the file "drawn", and some recordings for it in "have".
fn with_drawn(seed: u64, scene: fn(Sample, Studio)) {
  sample = Sample.new(seed)
  studio = draw.studio(seed, sample)
  with_tool(() => {
    write_file("drawn", sample.source())
    write_file("have", typist.recorded_file(sample, studio))
    if sample.listeners().is_empty() {
      expect run_command("compile drawn")
        == failing(1, `drawn: the "never" lines rule out every listener`)
    } else {
      scene(sample, studio)
    }
  })
}

fn output_of(command: Str) -> Text {
  ran = run_command("{command} --recorded have")
  expect ran.exit_code == 0
  ran.stdout
}

// The lines of the recording list with its heading, and of the playback program without.
fn printed_parts() -> (List<Text>, List<Text>) {
  output = output_of("compile drawn")
  (list, some(playback)) = output.cut_text("\nPLAYBACK PROGRAM\n") else panic("it has both parts")
  (list.lines().map(line => copy line), playback.lines().map(line => copy line))
}

// What the recordings say, if the narrator reads the list.
fn narrated(list: [Text]) -> Studio {
  Map.of(list[1..].map(text => Line.of(text)), line => (line.subject, model.narrated(line.rest)))
}

fn sounds_for(line: Line, studio: Studio) -> List<Sound> {
  if line.verb == "play" { return studio[line.subject] }
  expect line.verb == "pause"
  [:pause(model.seconds(line.subject))]
}

test "the printed list and todo have each of the model's phrases once" (seed: u64) with scenarios {
  with_drawn(seed, (sample, studio) => {
    (list, _) = printed_parts()
    phrases = sample.phrases()
    expect list.size == 1 + phrases.size and Set.of(narrated(list).values()) == phrases

    new_count = phrases.difference(Set.of(studio.values())).size
    expect list[0] == "RECORDING LIST: {new_count} to record, {phrases.size - new_count} to reuse"

    var todo = if new_count > 0 { "\n" } else { "" }
    for text in list[1..] {
      line = Line.of(text)
      if studio.values().find(model.narrated(line.rest)) is some(at) {
        expect line.verb == "reuse" and line.subject == studio.keys()[at]
      } else {
        expect line.verb == "record" and not studio.has(line.subject)
        todo.add("{line.subject}: {line.rest}\n")
      }
    }

    expect output_of("todo drawn") == todo

    write_file("have", typist.recorded_file(sample, studio) + todo)
    expect output_of("todo drawn") == ""
  })
}

test "following the printed program plays what the model says" (seed: u64) with scenarios {
  with_drawn(seed, (sample, _) => {
    (list, lines) = printed_parts()
    declared = sample.choices.map(choice => "choice {choice.name}: {choice.options.join(", ")}")
    expect lines.starts_with(declared)

    studio = narrated(list)
    rules = lines.filter_map(line => line.strip_prefix("never "))
    steps = lines[declared.size + rules.size..].map(line => Line.of(line))
    expect steps.all(step => step.rest.is_empty() or step.rest.starts_with("if "))

    listeners = sample.listeners()
    for listener in sample.combinations() {
      given = sample.answers(listener)
      is_refused = rules.any(rule => printout.fits(rule, given))
      expect is_refused == not listeners.has(listener)
      if is_refused { continue }

      taken = steps.filter(step => step.rest.is_empty() or printout.fits(step.rest[3..], given))
      expect taken.map(step => sounds_for(step, studio)) == sample.playback(listener)
    }
  })
}

test "play prints what the model says, with the answers in any order" (seed: u64) with scenarios {
  with_drawn(seed, (sample, _) => {
    var rng = random.new(seed)
    studio = narrated(printed_parts().0)
    for listener in draw.some_of(edit rng, sample.combinations(), 3) {
      given = sample.answers(listener).map((choice, option) => " {choice}={option}")
      typed = draw.some_of(edit rng, given, given.size).join("")
      command = "play drawn{if rng.below(2) == 0 { unicode.nfd(typed) } else { typed }}"
      if not sample.listeners().has(listener) {
        refusal = run_command(command)
        expect refusal.exit_code == 2 and refusal.stdout == ""
        expect refusal.stderr.cut_text("reclist: the script says: never ").1 is some(rule)
          and printout.fits(rule, sample.answers(listener))
        continue
      }

      lines = output_of(command).lines().map(line => Line.of(line))
      expect lines.map(line => sounds_for(line, studio)) == sample.playback(listener)
      for line in lines {
        expect model.narrated(line.rest) == (studio.get(line.subject) else [])
      }
    }
  })
}
