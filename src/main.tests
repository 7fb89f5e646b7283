// These tests run the real main on a simulated machine.
import random
import unicode
import server/scenarios { CommandResult, run_command, write_file }
import ./draw
import ./model { Sample, Sound, Studio }
import ./printout { Line }
import ./typist

const small = """
  choice goal: sleep, focus
  choice time: morning, evening
  never goal is sleep and time is morning
  tones: soft
  script
  Hello. [pause 1s] | [if goal is sleep] <soft>Hello.</soft> [else] Hello. [end]
  """

fn with_tool(scene: fn()) {
  files: [(Str, [u8])] = [("small", small)]
  scenarios.run(main, autostart: false, files: files, scene)
}

// Runs a command with the script in the file "welcome", and these lines as its --recorded file.
fn run_with_takes(command: Str, text: Str, takes: [Str]) -> CommandResult {
  write_file("welcome", text)
  write_file("have", takes.join("\n"))
  run_command("{command} --recorded have")
}

fn printing(lines: Str) -> CommandResult { CommandResult { stdout: "{lines}\n" } }

fn failing(exit_code: u8, message: Str) -> CommandResult {
  CommandResult { exit_code, stderr: "{message}\n" }
}

test "compile prints the recording list and the playback program" with scenarios {
  with_tool(() => {
    expect run_command("compile small") == printing("""
      RECORDING LIST: 2 to record, 0 to reuse
      record  hello-2d8bd7d9  Hello.
      record  hello-7178d0f2  <soft>Hello.</soft>

      PLAYBACK PROGRAM
      choice goal: sleep, focus
      choice time: morning, evening
      never goal is sleep and time is morning
      play   hello-2d8bd7d9
      pause  1s
      play   hello-7178d0f2  if goal is sleep
      play   hello-2d8bd7d9  if goal is focus
      """)
  })
}

test "a mistake in a script exits with 1, and says where it is" with scenarios {
  with_tool(() => {
    write_file("typo", "script\nHello \{nmae}")
    expect run_command("compile typo")
      == failing(1, `typo:2:8: there is no word or choice called "nmae"`)

    write_file("nobody", "choice a: b\nnever a is b\nscript")
    expect run_command("compile nobody")
      == failing(1, `nobody: the "never" lines rule out every listener`)

    write_file("deep", "choice a: b\nscript\n" + "[if a is b]".repeat(1_000))
    expect run_command("compile deep")
      == failing(1, "deep: marks or parentheses are nested too deeply")
  })
}

test "a wrapped line that begins with # is refused, and not skipped" with scenarios {
  with_tool(() => {
    advice = `a comment needs a space after its #. To say this mark, write \#`
    write_file("welcome", "script\nRest is your\n#1 priority tonight, so\nlie down.\n")
    expect run_command("todo welcome") == failing(1, "welcome:3:1: {advice}")
    expect run_with_takes("todo welcome", "script\nRest.", [
      "a.wav: Rest is your",
      "  #1 priority.",
    ]) == failing(1, "have:2:3: {advice}")
  })
}

test "a --recorded line that's wrapped onto an indented one is refused" with scenarios {
  with_tool(() => {
    have = ["a.wav: Remember this.", "  Step one: Breathe.", ""]
    expect run_with_takes("todo welcome", "script\nRemember this. | Breathe.\n", have)
      == failing(1, "have:2:3: this line is indented. Keep each recording on one line")
  })
}

test "a comment may be indented, and have several marks or no words" with scenarios {
  with_tool(() => {
    text =
      "#\n## Opening\nscript\nRest is your\n  # Stress the next word.\n\\#1 priority. | Breathe.\n"
    have = [
      "####",
      "  # From the studio: day one.",
      "rest.wav: Rest is your \\#1 priority.",
      "  ",
      "# old.wav: Breathe.",
      "slow.wav: Breathe.",
      "",
    ]
    expect run_with_takes("play welcome", text, have) == printing("""
      play  rest.wav  Rest is your \\#1 priority.
      play  slow.wav  Breathe.
      """)
  })
}

test "branches, tones and parentheses nest 500 deep, and no deeper" with scenarios {
  with_tool(() => {
    for depth in [500, 501] {
      for nested in [
        "{"[if a is b]".repeat(depth)}Hi{"[end]".repeat(depth)}",
        "{"<soft>".repeat(depth)}Hi{"</soft>".repeat(depth)}",
        "[if {"(".repeat(depth)}a is b{")".repeat(depth)}]Hi[end]",
      ] {
        write_file("deep", "choice a: b\ntones: soft\nscript\n{nested}")
        ran = run_command("compile deep")
        if depth == 500 {
          expect ran.exit_code == 0 and ran.stdout.starts_with("RECORDING LIST: 1 to record")
        } else {
          expect ran == failing(1, "deep: marks or parentheses are nested too deeply")
        }
      }
    }
  })
}

test "--json takes a never line that's nested 500 deep" with scenarios {
  with_tool(() => {
    rule = "{"(a is b or a is b and ".repeat(500)}a is b{")".repeat(500)}"
    write_file("deep", "choice a: b, c\nnever {rule}\nscript")
    chose = `{"chose":{"choice":"a","options":["b"]}}`
    opening = `{"any":[` + chose + `,{"all":[` + chose + ","
    nested = opening.repeat(500) + chose + "]}]}".repeat(500)
    expect run_command("compile deep --json")
      == printing(`{"choices":{"a":["b","c"]},"never":[` + nested + `],"recordings":[],"steps":[]}`)
  })
}

test "a file that can't be read, or a wrong command line, exits with 2" with scenarios {
  with_tool(() => {
    expect run_command("compile none") == failing(2, `reclist: "none": no such file or folder`)
    write_file("latin", [u8(0xe9)])
    expect run_command("compile latin").exit_code == 2
    expect run_command("compile").exit_code == 2
  })
}

test "a second --recorded is refused, so that neither file is ignored" with scenarios {
  with_tool(() => {
    write_file("may", "a: Hello.")
    write_file("june", "b: <soft>Hello.</soft>")
    ran = run_command("todo small --recorded may --recorded june")
    expect ran.stdout == "" and ran.exit_code == 2 and ran.stderr.contains("--recorded")
  })
}

test "existing recordings are marked, and played by their own names" with scenarios {
  with_tool(() => {
    write_file("have", "hi.wav: Hello.\nunused.wav: <warm>Hello.</warm>")
    lines = run_command("compile small --recorded have").stdout.lines()
    expect lines[..3] == [
      "RECORDING LIST: 1 to record, 1 to reuse",
      "reuse   hi.wav          Hello.",
      "record  hello-7178d0f2  <soft>Hello.</soft>",
    ]

    expect lines.last() == "play   hi.wav          if goal is focus"

    write_file("have", "hi.wav")
    expect run_command("compile small --recorded have")
      == failing(1, "have:1:1: expected a recording's name, a colon and its words")
  })
}

test "nothing is left to do once todo's lines are added to the file" with scenarios {
  with_tool(() => {
    write_file("have", "hi.wav: Hello.")
    todo = run_command("todo small --recorded have")
    expect todo == printing("\nhello-7178d0f2: <soft>Hello.</soft>")

    write_file("have", "hi.wav: Hello.{todo.stdout}")
    expect run_command("todo small --recorded have") == CommandResult {}
  })
}

test "play prints what one listener hears" with scenarios {
  with_tool(() => {
    write_file("have", "a: Hello.\nb: <soft>Hello.</soft>")
    expect run_command("play small time=evening goal=sleep --recorded have") == printing("""
      play   a   Hello.
      pause  1s
      play   b   <soft>Hello.</soft>
      """)
  })
}

test "the narrator is shown no junk for a mark that sets the direction of text" with scenarios {
  with_tool(() => {
    write_file("mixed", "script\nשלום \u{2066}Calm\u{2069}")
    write_file("have", "hi: שלום \u{2066}Calm\u{2069}")
    expect run_command("compile mixed --recorded have").stdout.lines()[1] == "reuse  hi  שלום Calm"
    expect run_command("play mixed --recorded have") == printing("play  hi  שלום Calm")
  })
}

test "play refuses a listener that the script doesn't cover" with scenarios {
  with_tool(() => {
    for (given, message) in [
      ("goal=sleep time=morning", "the script says: never goal is sleep and time is morning"),
      ("goal=sleep", "expected time=morning|evening"),
      ("goal=sleep goal=focus", "goal is given twice"),
      ("goal=run", `"run" isn't an option of goal`),
      ("mood=low", `there is no choice called "mood"`),
      ("sleep", `expected CHOICE=OPTION, not "sleep"`),
    ] {
      expect run_command("play small {given}") == failing(2, "reclist: {message}")
    }
  })
}

test "--json prints the same for an app" with scenarios {
  with_tool(() => {
    write_file("tiny", "choice a: x, y, z\nnever a is z\nscript\n[pause 0.25s][if a is x]Hi[end]")
    write_file("have", "hi: Hi")
    expect run_command("compile tiny --json --recorded have") == printing(
      [
        `{"choices":{"a":["x","y","z"]},"never":[{"chose":{"choice":"a","options":["z"]}}],`,
        `"recordings":[{"name":"hi","words":"Hi","reused":true}],`,
        `"steps":[{"when":{"all":[]},"pause_ms":250},`,
        `{"when":{"chose":{"choice":"a","options":["x"]}},"play":"hi"}]}`,
      ].join("")
    )
  })
}

test "warnings go to standard error, and don't stop the command" with scenarios {
  with_tool(() => {
    write_file("odd", "choice a: x, y\nnever a is y\nscript\nHi |.\n[if a is y] Bye [end]")
    write_file("have", "hi: Hi")
    expect run_command("todo odd --recorded have") == CommandResult {
      stdout: "\ncdb4ee2a: .\n",
      stderr: "odd:5:13: warning: no listener can come to this\n"
        + "odd: warning: cdb4ee2a is just \".\". Is a cut misplaced?\n",
    }

    write_file("have", "hi: Hi\nstop: .")
    expect run_command("todo odd --recorded have")
      == CommandResult { stderr: "odd:5:13: warning: no listener can come to this\n" }
  })
}

test "--span plays the pauses around a run, and not those inside it" with scenarios {
  with_tool(() => {
    text = """
      tones: soft
      script
      [pause 1s] Find a seat, | [pause 2s] <soft>and close | your eyes.</soft> [pause 3s] | Rest.
      """
    have = ["seat.wav: Find a seat, [pause 2s] <soft>and close your eyes.</soft>"]
    expect run_with_takes("play welcome --span", text, have) == printing("""
      pause  1s
      play   seat.wav       Find a seat, [pause 2s] <soft>and close your eyes.</soft>
      pause  3s
      play   rest-a7589399  Rest.
      """)
  })
}

test "--span still asks for a phrase that only some listeners have covered" with scenarios {
  with_tool(() => {
    text = """
      choice goal: sleep, focus
      script
      [if goal is sleep] Lie down, [else] Find a seat, [end] | and close your eyes.
      """
    have = ["seat.wav: Find a seat, and close your eyes."]
    expect run_with_takes("todo welcome --span", text, have) == printing("""

      lie-down-458e270d: Lie down,
      and-close-your-abda464a: and close your eyes.
      """)
  })
}

test "--span uses no recording with the wrong pauses or tones, or with part of a phrase"
    with scenarios {
  with_tool(() => {
    text = "tones: soft\nscript\nBreathe in, [pause 1s] | [pause 1s] and out. Rest now."
    have = [
      "none.wav: Breathe in, and out. Rest now.",
      "sum.wav: Breathe in, [pause 2s] and out. Rest now.",
      "tone.wav: Breathe in, [pause 1s] [pause 1s] and out. <soft>Rest now.</soft>",
      "part.wav: Breathe in, [pause 1s] [pause 1s] and out.",
    ]
    expect run_with_takes("todo welcome --span", text, have) == printing("""

      breathe-in-d168e777: Breathe in,
      and-out-rest-3b1c13ee: and out. Rest now.
      """)
  })
}

test "--span keeps a pause that only this listener has" with scenarios {
  with_tool(() => {
    text = """
      choice experience: new, returning
      script
      Welcome. | [if experience is new] [pause 2s] | [end] Sit down, | and rest.
      """
    have = ["all.wav: Welcome. Sit down, and rest.", "sit.wav: Sit down, and rest."]
    expect run_with_takes("play welcome experience=new --span", text, have) == printing("""
      play   welcome-3fc2118d  Welcome.
      pause  2s
      play   sit.wav           Sit down, and rest.
      """)
  })
}

test "--span sees the pause after a phrase that's played before someone else's cut" with scenarios {
  with_tool(() => {
    text = """
      choice a: x, y, z
      script
      In, [if a is y] [pause 1s] [else if a is x] | [else] hold, [end] | out.
      """
    have = ["slow.wav: In, [pause 1s] out."]
    expect run_with_takes("play welcome a=y --span", text, have)
      == printing("play  slow.wav  In, [pause 1s] out.")
  })
}

test "--span plays the fewest new recordings, and not the longest one" with scenarios {
  with_tool(() => {
    text = "script\nWelcome. | Sit down. | Breathe. | Rest."
    have = [
      "long.wav: Welcome. Sit down. Breathe.",
      "welcome.wav: Welcome.",
      "sit.wav: Sit down.",
      "end.wav: Breathe. Rest.",
    ]
    expect run_with_takes("play welcome --span", text, have) == printing("""
      play  welcome.wav  Welcome.
      play  sit.wav      Sit down.
      play  end.wav      Breathe. Rest.
      """)
  })
}

test "--span plays the fewest recordings, and lists no phrase that they cover" with scenarios {
  with_tool(() => {
    text = "script\nWelcome. | Sit down. | Breathe. | Rest."
    have = [
      "start.wav: Welcome. Sit down.",
      "breathe.wav: Breathe.",
      "rest.wav: Rest.",
      "welcome.wav: Welcome.",
      "end.wav: Sit down. Breathe. Rest.",
    ]
    expect run_with_takes("compile welcome --span", text, have) == printing("""
      RECORDING LIST: 0 to record, 2 to reuse
      reuse  welcome.wav  Welcome.
      reuse  end.wav      Sit down. Breathe. Rest.

      PLAYBACK PROGRAM
      play  welcome.wav
      play  end.wav
      """)
  })
}

test "--span settles a tie by the first recording that differs" with scenarios {
  with_tool(() => {
    text = "script\nWelcome. | [pause 1s] Sit down. | [pause 2s] Breathe."
    have = ["end.wav: Sit down. [pause 2s] Breathe.", "start.wav: Welcome. [pause 1s] Sit down."]
    expect run_with_takes("play welcome --span", text, have) == printing("""
      play   start.wav         Welcome. [pause 1s] Sit down.
      pause  2s
      play   breathe-e3763479  Breathe.
      """)
  })
}

test "--span keeps the JSON's form, and no new recording spans" with scenarios {
  with_tool(() => {
    text = """
      script
      In, | and out. | In, and out. | Well [pause 1s] | | [pause 0.5s] done. | [pause 2s]
      """
    have = ["done.wav: Well [pause 1s] [pause 0.5s] done."]
    expect run_with_takes("compile welcome --json --span", text, have) == printing(
      [
        `{"choices":{},"never":[],`,
        `"recordings":[{"name":"in-859390d8","words":"In,","reused":false},`,
        `{"name":"and-out-44438ace","words":"and out.","reused":false},`,
        `{"name":"in-and-out-701a4543","words":"In, and out.","reused":false},`,
        `{"name":"done.wav","words":"Well [pause 1s] [pause 0.5s] done.","reused":true}],`,
        `"steps":[{"when":{"all":[]},"play":"in-859390d8"},`,
        `{"when":{"all":[]},"play":"and-out-44438ace"},`,
        `{"when":{"all":[]},"play":"in-and-out-701a4543"},`,
        `{"when":{"all":[]},"play":"done.wav"},{"when":{"all":[]},"pause_ms":2000}]}`,
      ].join("")
    )
  })
}

test "with --span, two new cuts in 60 recorded variations need nothing" with scenarios {
  with_tool(() => {
    header =
      "choice a: a1, a2, a3\nchoice b: b1, b2, b3, b4\nchoice c: c1, c2, c3, c4, c5\nscript\n"
    have = run_with_takes("todo welcome --span", header + `{a} {b} {c}`, []).stdout
    list = run_with_takes("compile welcome --span", header + `{a} | {b} | {c}`, [have]).stdout
    expect list.starts_with("RECORDING LIST: 0 to record, 60 to reuse\n")

    plain = run_with_takes("compile welcome", header + `{a} | {b} | {c}`, [have])
    expect plain.exit_code == 0
    expect plain.stdout.starts_with("RECORDING LIST: 12 to record, 0 to reuse\n")
  })
}

const greeting = "choice time: morning, evening\nscript\nGood \{time}. | [pause 1s] | Rest."
const greeting_takes = ["morning.wav: Good morning.", "rest.wav: Rest."]

test "--retake lists a take to record, and it's still played by its name" with scenarios {
  with_tool(() => {
    expect run_with_takes("compile welcome --retake morning.wav", greeting, greeting_takes)
      == printing("""
        RECORDING LIST: 2 to record, 1 to reuse
        record  morning.wav            Good morning.
        record  good-evening-da545bd1  Good evening.
        reuse   rest.wav               Rest.

        PLAYBACK PROGRAM
        choice time: morning, evening
        play   morning.wav            if time is morning
        play   good-evening-da545bd1  if time is evening
        pause  1s
        play   rest.wav
        """)

    expect run_command("play welcome --recorded have --retake morning.wav time=morning")
      == printing("""
        play   morning.wav  Good morning.
        pause  1s
        play   rest.wav     Rest.
        """)
  })
}

test "todo prints each retake once, in the list's order and in its usual spelling" with scenarios {
  with_tool(() => {
    text = """
      tones: soft
      script
      Welcome. | Lie down, | <soft>and close [pause 1s] your eyes.</soft> | Rest.
      """
    have = [
      "take 7, soft.wav: <soft>and</soft>  <soft>close [pause 1.0s] your eyes.</soft>",
      "rest.wav: Rest.",
      "hello.wav: Welcome.",
    ]
    command = "todo welcome --retake 'take 7, soft.wav' --retake hello.wav --retake hello.wav"
    expect run_with_takes(command, text, have) == printing("""

      hello.wav: Welcome.
      lie-down-458e270d: Lie down,
      take 7, soft.wav: <soft>and close [pause 1s] your eyes.</soft>
      """)
  })
}

test "a retake isn't marked as reused in the JSON" with scenarios {
  with_tool(() => {
    text = "script\nRest. | Breathe. | Rest."
    have = ["breathe.wav: Breathe.", "rest.wav: Rest."]
    expect run_with_takes("compile welcome --retake rest.wav --json", text, have) == printing(
      [
        `{"choices":{},"never":[],`,
        `"recordings":[{"name":"rest.wav","words":"Rest.","reused":false},`,
        `{"name":"breathe.wav","words":"Breathe.","reused":true}],`,
        `"steps":[{"when":{"all":[]},"play":"rest.wav"},`,
        `{"when":{"all":[]},"play":"breathe.wav"},{"when":{"all":[]},"play":"rest.wav"}]}`,
      ].join("")
    )
  })
}

test "--retake takes a name that begins with a dash" with scenarios {
  with_tool(() => {
    expect run_with_takes("todo welcome --retake -old.wav", "script\nRest.", ["-old.wav: Rest."])
      == printing("\n-old.wav: Rest.")
  })
}

test "--retake refuses the first name that isn't exactly a recording's" with scenarios {
  with_tool(() => {
    refusal = "reclist: --retake: no --recorded file lists"
    for name in ["Morning.wav", " rest.wav", "cafe\u{301}", ""] {
      command = "todo welcome --retake rest.wav --retake '{name}' --retake A"
      expect run_with_takes(command, greeting, greeting_takes + ["caf\u{e9}: Coffee."])
        == failing(2, "{refusal} \"{name}\"")
    }

    expect run_command("compile welcome --retake rest.wav") == failing(2, "{refusal} \"rest.wav\"")
  })
}

fn unlisted_warning(name: Str) -> Text {
  "have: warning: {name} isn't in the recording list and won't be recorded again, so delete its line"
}

fn printing_and_warning_of(name: Str, lines: Str) -> CommandResult {
  CommandResult { ..printing(lines), stderr: "{unlisted_warning(name)}\n" }
}

test "each command warns of a spoiled take that won't be recorded again" with scenarios {
  with_tool(() => {
    text = "script\nSit down, | and rest."
    have = ["sit.wav: Sit down, and rest."]
    for command in ["compile welcome", "compile welcome --json", "todo welcome", "play welcome"] {
      without = run_with_takes("{command} --span", text, [])
      expect run_with_takes("{command} --span --retake sit.wav", text, have)
        == CommandResult { ..without, stderr: "{unlisted_warning("sit.wav")}\n" }
    }

    have_two = ["click.wav: Rest.", "good.wav: Rest."]
    expect run_with_takes("play welcome --retake click.wav", "script\nRest.", have_two)
      == printing_and_warning_of("click.wav", "play  good.wav  Rest.")
  })
}

test "with --span, a spoiled take is recorded again only for one phrase" with scenarios {
  with_tool(() => {
    text = "script\nWelcome. | Sit down, | and rest."
    have = ["welcome-3fc2118d: Welcome.", "sit.wav: Sit down, and rest."]
    expect run_with_takes("todo welcome --retake welcome-3fc2118d --span", text, have)
      == printing("\nwelcome-3fc2118d: Welcome.")

    // To record all of sit.wav would cost a take that isn't needed without --span.
    expect run_with_takes("todo welcome --retake sit.wav --span", text, have)
      == printing_and_warning_of(
        "sit.wav",
        "\nsit-down-f0c8bc1e: Sit down,\nand-rest-2d8b5109: and rest.",
      )
  })
}

test "--span plays a good take in place of a spoiled one" with scenarios {
  with_tool(() => {
    text = "script\nIn, | hold, | out."
    have = ["a: In, hold,", "b: out.", "c: In,", "d: hold, out.", "e: In, hold,"]
    expect run_with_takes("play welcome --span", text, have)
      == printing("play  a  In, hold,\nplay  b  out.")
    expect run_with_takes("play welcome --retake a --span", text, have)
      == printing_and_warning_of("a", "play  e  In, hold,\nplay  b  out.")
    expect run_with_takes("play welcome --retake b --span", text, have)
      == printing_and_warning_of("b", "play  c  In,\nplay  d  hold, out.")
  })
}

// Has a random script in the file "drawn", and some recordings for it in "have".
fn with_drawn(seed: u64, scene: fn(Sample, Studio)) {
  sample = Sample.new(seed)
  studio = draw.studio(seed, sample)
  with_tool(() => {
    write_file("drawn", sample.source())
    write_file("have", typist.recorded_file(sample, studio))
    if sample.listeners().is_empty() {
      expect run_command("compile drawn")
        == failing(1, `drawn: the "never" lines rule out every listener`)
    } else {
      scene(sample, studio)
    }
  })
}

fn output_of(command: Str) -> Text {
  ran = run_command("{command} --recorded have")
  expect ran.exit_code == 0
  ran.stdout
}

// The lines of the recording list with its heading, and of the playback program without.
fn printed_parts(command: Str = "compile drawn") -> (List<Text>, List<Text>) {
  output = output_of(command)
  (list, some(playback)) = output.cut_text("\nPLAYBACK PROGRAM\n") else panic("it has both parts")
  (list.lines().map(line => copy line), playback.lines().map(line => copy line))
}

// What the recordings say, if the narrator reads the list.
fn narrated(list: [Text]) -> Studio {
  Map.of(list[1..].map(text => Line.of(text)), line => (line.subject, model.narrated(line.rest)))
}

fn sounds_for(line: Line, studio: Studio) -> List<Sound> {
  if line.verb == "play" { return studio[line.subject] }
  expect line.verb == "pause"
  [:pause(model.seconds(line.subject))]
}

test "the printed list and todo have each of the model's phrases once" (seed: u64) with scenarios {
  with_drawn(seed, (sample, studio) => {
    (list, _) = printed_parts()
    phrases = sample.phrases()
    expect list.size == 1 + phrases.size and Set.of(narrated(list).values()) == phrases

    new_count = phrases.difference(Set.of(studio.values())).size
    expect list[0] == "RECORDING LIST: {new_count} to record, {phrases.size - new_count} to reuse"

    var todo = if new_count > 0 { "\n" } else { "" }
    for text in list[1..] {
      line = Line.of(text)
      if studio.values().find(model.narrated(line.rest)) is some(at) {
        expect line.verb == "reuse" and line.subject == studio.keys()[at]
      } else {
        expect line.verb == "record" and not studio.has(line.subject)
        todo.add("{line.subject}: {line.rest}\n")
      }
    }

    expect output_of("todo drawn") == todo

    write_file("have", typist.recorded_file(sample, studio) + todo)
    expect output_of("todo drawn") == ""
  })
}

test "following the printed program plays what the model says" (seed: u64) with scenarios {
  with_drawn(seed, (sample, _) => {
    (list, lines) = printed_parts()
    declared = sample.choices.map(choice => "choice {choice.name}: {choice.options.join(", ")}")
    expect lines.starts_with(declared)

    studio = narrated(list)
    rules = lines.filter_map(line => line.strip_prefix("never "))
    steps = lines[declared.size + rules.size..].map(line => Line.of(line))
    expect steps.all(step => step.rest.is_empty() or step.rest.starts_with("if "))

    listeners = sample.listeners()
    for listener in sample.combinations() {
      given = sample.answers(listener)
      is_refused = rules.any(rule => printout.fits(rule, given))
      expect is_refused == not listeners.has(listener)
      if is_refused { continue }

      taken = steps.filter(step => step.rest.is_empty() or printout.fits(step.rest[3..], given))
      expect taken.map(step => sounds_for(step, studio)) == sample.playback(listener)
    }
  })
}

test "play prints what the model says, with the answers in any order" (seed: u64) with scenarios {
  with_drawn(seed, (sample, _) => {
    var rng = random.new(seed)
    studio = narrated(printed_parts().0)
    for listener in draw.some_of(edit rng, sample.combinations(), 3) {
      given = sample.answers(listener).map((choice, option) => " {choice}={option}")
      typed = draw.some_of(edit rng, given, given.size).join("")
      command = "play drawn{if rng.below(2) == 0 { unicode.nfd(typed) } else { typed }}"
      if not sample.listeners().has(listener) {
        refusal = run_command(command)
        expect refusal.exit_code == 2 and refusal.stdout == ""
        expect refusal.stderr.cut_text("reclist: the script says: never ").1 is some(rule)
          and printout.fits(rule, sample.answers(listener))
        continue
      }

      lines = output_of(command).lines().map(line => Line.of(line))
      expect lines.map(line => sounds_for(line, studio)) == sample.playback(listener)
      for line in lines {
        expect model.narrated(line.rest) == (studio.get(line.subject) else [])
      }
    }
  })
}

fn steps_in(playback: [Text]) -> List<Line> {
  playback.filter(line => line.words().first() is some("play" | "pause")).map(line => Line.of(line))
}

test "--span prints the model's playback, and lists just its recordings" (seed: u64)
    with scenarios {
  sample = draw.choppy_sample(seed)
  if sample.listeners().is_empty() { return }

  studio = draw.spanning_studio(seed, sample)
  with_tool(() => {
    write_file("drawn", sample.source())
    write_file("have", typist.recorded_file(sample, studio))
    (list, lines) = printed_parts("compile drawn --span")
    listed = narrated(list)
    steps = steps_in(lines)
    var heard = Set<List<Sound>>()
    for listener in sample.listeners() {
      given = sample.answers(listener)
      taken = steps.filter(step => step.rest.is_empty() or printout.fits(step.rest[3..], given))
      expected = sample.spanned_playback(listener, studio)
      expect taken.map(step => sounds_for(step, listed)) == expected
      heard.extend(expected.filter(sounds => model.is_phrase(sounds)))
    }

    first_uses = Set.of(steps.filter(step => step.verb == "play").map(step => step.subject))
    expect listed.keys() == first_uses.keys()
    expect list.size == 1 + heard.size and Set.of(listed.values()) == heard

    new_count = heard.difference(Set.of(studio.values())).size
    expect list[0] == "RECORDING LIST: {new_count} to record, {heard.size - new_count} to reuse"
  })
}

test "--span costs no take, and asks for none once todo is done" (seed: u64) with scenarios {
  sample = draw.choppy_sample(seed)
  if sample.listeners().is_empty() { return }

  have = typist.recorded_file(sample, draw.spanning_studio(seed, sample))
  with_tool(() => {
    write_file("drawn", sample.source())
    expect run_command("compile drawn --span") == run_command("compile drawn")

    write_file("have", have)
    todo = output_of("todo drawn --span")
    without_span = output_of("todo drawn")
    expect todo.lines().all(line => without_span.lines().has(line))

    write_file("have", have + todo)
    expect output_of("todo drawn --span") == ""
  })
}

test "--retake prints the model's playback, and asks for just the takes it lacks" (
  seed: u64,
  span: Bool,
) with scenarios {
  sample = draw.choppy_sample(seed)
  if sample.listeners().is_empty() { return }

  var rng = random.new(seed)
  studio = draw.spanning_studio(seed, sample)
  retakes = draw.some_of(edit rng, studio.keys(), rng.below(studio.size + 1))
  good = studio.filter((name, _) => not retakes.has(name))
  retaking = "drawn" + retakes.map(name => " --retake '{name}'").join("")
  options = if span { "{retaking} --span" } else { retaking }
  with_tool(() => {
    write_file("drawn", sample.source())
    write_file("have", typist.recorded_file(sample, studio))
    (list, lines) = printed_parts("compile {options}")
    listed = narrated(list)
    steps = steps_in(lines)
    var heard = Set<List<Sound>>()
    for listener in sample.listeners() {
      given = sample.answers(listener)
      taken = steps.filter(step => step.rest.is_empty() or printout.fits(step.rest[3..], given))
      played = taken.map(step => sounds_for(step, listed))
      scripted = sample.playback(listener)
      expect played == if span { sample.spanned_playback(listener, good) } else { scripted }
      expect model.in_one_go(played) == model.in_one_go(scripted)
      heard.extend(played.filter(sounds => model.is_phrase(sounds)))
    }

    first_uses = Set.of(steps.filter(step => step.verb == "play").map(step => step.subject))
    expect listed.keys() == first_uses.keys()
    expect list.size == 1 + heard.size and Set.of(listed.values()) == heard

    new_count = heard.difference(Set.of(good.values())).size
    expect list[0] == "RECORDING LIST: {new_count} to record, {heard.size - new_count} to reuse"

    var todo = if new_count > 0 { "\n" } else { "" }
    for text in list[1..] {
      line = Line.of(text)
      if good.values().find(listed[line.subject]) is some(at) {
        expect line.verb == "reuse" and line.subject == good.keys()[at]
      } else {
        // It has the name of its first spoiled take, or else one that isn't in the file.
        expect line.verb == "record"
        expect studio.keys().find(line.subject) == studio.values().find(listed[line.subject])
        todo.add("{line.subject}: {line.rest}\n")
      }
    }

    expect output_of("todo {options}") == todo

    without_span = output_of("todo {retaking}")
    expect todo.lines().all(line => without_span.lines().has(line))
  })
}

test "each retake is listed to record, or else warned of once and in order" (seed: u64, span: Bool)
    with scenarios {
  sample = draw.choppy_sample(seed)
  if sample.listeners().is_empty() { return }

  var rng = random.new(seed)
  studio = draw.spanning_studio(seed, sample)
  given = List.filled_by(rng.below(studio.size + 1), _ => draw.one_of(edit rng, studio.keys()))
  retaking = "drawn --recorded have" + given.map(name => " --retake '{name}'").join("")
  options = if span { "{retaking} --span" } else { retaking }
  answers = sample.answers(sample.listeners()[0]).map((choice, option) => " {choice}={option}")
  with_tool(() => {
    write_file("drawn", sample.source())
    write_file("have", typist.recorded_file(sample, studio))
    todo = run_command("todo {options}").stdout
    unlisted = Set.of(given).keys().filter(name => not todo.contains("\n{name}: "))
    for command in ["compile {options}", "todo {options}", "play {options}{answers.join("")}"] {
      ran = run_command(command)
      expect ran.exit_code == 0
      expect ran.stderr.lines().filter(line => line.starts_with("have:")).map(line => copy line)
        == unlisted.map(name => unlisted_warning(name))
    }
  })
}
