// These tests run the real main on a simulated machine. main_span.tests, main_retake.tests and
// main_drawn.tests use the same helpers.

import server/scenarios { CommandResult, run_command, write_file }

const small = """
  choice goal: sleep, focus
  choice time: morning, evening
  never goal is sleep and time is morning
  tones: soft
  script
  Hello. [pause 1s] | [if goal is sleep] <soft>Hello.</soft> [else] Hello. [end]
  """

pub fn with_tool(scene: fn()) {
  files: [(Str, [u8])] = [("small", small)]
  scenarios.run(main, autostart: false, files: files, scene)
}

// Runs a command with the script in the file "welcome", and these lines as its --recorded file.
pub fn run_with_takes(command: Str, text: Str, takes: [Str]) -> CommandResult {
  write_file("welcome", text)
  write_file("have", takes.join("\n"))
  run_command("{command} --recorded have")
}

pub fn printing(lines: Str) -> CommandResult { CommandResult { stdout: "{lines}\n" } }

pub fn failing(exit_code: u8, message: Str) -> CommandResult {
  CommandResult { exit_code, stderr: "{message}\n" }
}

// What each command prints.

const three_goals = """
  choice goal: sleep, focus, calm
  choice time: morning, evening
  never goal is sleep and time is morning
  """

const settling = three_goals + "\n" + """
  tones: soft
  word aim by goal
    sleep: rest
    else: settle
  script
  [if time is evening] Tonight, [else] Today, [end] <soft>\{aim}.</soft> | [pause 1s] Begin.
  """

test "compile prints the recording list and the playback program" with scenarios {
  with_tool(() => {
    expect run_command("compile small") == printing("""
      RECORDING LIST: 2 to record, 0 to reuse
      record  hello-2d8bd7d9  Hello.
      record  hello-7178d0f2  <soft>Hello.</soft>

      PLAYBACK PROGRAM
      choice goal: sleep, focus
      choice time: morning, evening
      never goal is sleep and time is morning
      play   hello-2d8bd7d9
      pause  1s
      play   hello-7178d0f2  if goal is sleep
      play   hello-2d8bd7d9  if goal is focus
      """)
  })
}

test "options that share a word's row share its recordings and steps" with scenarios {
  with_tool(() => {
    expect run_with_takes("compile welcome", settling, ["begin.wav: Begin."]) == printing("""
      RECORDING LIST: 3 to record, 1 to reuse
      record  tonight-rest-855b6aa4    Tonight, <soft>rest.</soft>
      record  tonight-settle-63e28f40  Tonight, <soft>settle.</soft>
      record  today-settle-1090de2c    Today, <soft>settle.</soft>
      reuse   begin.wav                Begin.

      PLAYBACK PROGRAM
      choice goal: sleep, focus, calm
      choice time: morning, evening
      never goal is sleep and time is morning
      play   tonight-rest-855b6aa4    if goal is sleep
      play   tonight-settle-63e28f40  if goal is not sleep and time is evening
      play   today-settle-1090de2c    if time is morning
      pause  1s
      play   begin.wav
      """)
  })
}

test "--json prints the same for an app" with scenarios {
  with_tool(() => {
    write_file("tiny", "choice a: x, y, z\nnever a is z\nscript\n[pause 0.25s][if a is x]Hi[end]")
    write_file("have", "hi: Hi")
    expect run_command("compile tiny --json --recorded have") == printing(
      [
        `{"choices":{"a":["x","y","z"]},"never":[{"chose":{"choice":"a","options":["z"]}}],`,
        `"recordings":[{"name":"hi","words":"Hi","reused":true}],`,
        `"steps":[{"when":{"all":[]},"pause_ms":250},`,
        `{"when":{"chose":{"choice":"a","options":["x"]}},"play":"hi"}]}`,
      ].join("")
    )
  })
}

test "--json names the options that a step refuses, if they're fewer" with scenarios {
  with_tool(() => {
    text = "{three_goals}\nscript\n[if goal is focus/calm] Sit up. [end] | [pause 0.25s]\n"
    write_file("welcome", text)
    expect run_command("compile welcome --json") == printing(
      [
        `{"choices":{"goal":["sleep","focus","calm"],"time":["morning","evening"]},`,
        `"never":[{"all":[{"chose":{"choice":"goal","options":["sleep"]}},`,
        `{"chose":{"choice":"time","options":["morning"]}}]}],`,
        `"recordings":[{"name":"sit-up-1accaf0f","words":"Sit up.","reused":false}],`,
        `"steps":[{"when":{"not":{"chose":{"choice":"goal","options":["sleep"]}}},`,
        `"play":"sit-up-1accaf0f"},{"when":{"all":[]},"pause_ms":250}]}`,
      ].join("")
    )
  })
}

test "existing recordings are marked, and played by their own names" with scenarios {
  with_tool(() => {
    write_file("have", "hi.wav: Hello.\nunused.wav: <warm>Hello.</warm>")
    lines = run_command("compile small --recorded have").stdout.lines()
    expect lines[..3] == [
      "RECORDING LIST: 1 to record, 1 to reuse",
      "reuse   hi.wav          Hello.",
      "record  hello-7178d0f2  <soft>Hello.</soft>",
    ]

    expect lines.last() == "play   hi.wav          if goal is focus"

    write_file("have", "hi.wav")
    expect run_command("compile small --recorded have")
      == failing(1, "have:1:1: expected a recording's name, a colon and its words")
  })
}

test "a take matches however it's typed, but not with its tones in another order" with scenarios {
  with_tool(() => {
    text = """
      tones: soft, slow
      script
      <soft>Lie</soft> <soft>down.</soft> | Caf\u{e9}. |
      <soft><slow>Rest.</slow></soft> | <slow><soft>Rest.</soft></slow>
      """
    have = [
      "lie.wav: <soft>Lie down.</soft>",
      "cafe.wav: Cafe\u{301}.",
      "rest.wav: <soft><slow>Rest.</slow></soft>",
    ]
    expect run_with_takes("todo welcome", text, have)
      == printing("\nrest-bc289b1e: <slow><soft>Rest.</soft></slow>")
  })
}

test "a new recording gets another name if a take has its usual one" with scenarios {
  with_tool(() => {
    expect run_with_takes("todo welcome", "script\nRest.\n", ["rest-a7589399: Wake up."])
      == printing("\nrest-a7589399-2: Rest.")
  })
}

test "nothing is left to do once todo's lines are added to the file" with scenarios {
  with_tool(() => {
    write_file("have", "hi.wav: Hello.")
    todo = run_command("todo small --recorded have")
    expect todo == printing("\nhello-7178d0f2: <soft>Hello.</soft>")

    write_file("have", "hi.wav: Hello.{todo.stdout}")
    expect run_command("todo small --recorded have") == CommandResult {}
  })
}

test "play prints what one listener hears" with scenarios {
  with_tool(() => {
    write_file("have", "a: Hello.\nb: <soft>Hello.</soft>")
    expect run_command("play small time=evening goal=sleep --recorded have") == printing("""
      play   a   Hello.
      pause  1s
      play   b   <soft>Hello.</soft>
      """)
  })
}

test "the narrator is shown no junk for a mark that sets the direction of text" with scenarios {
  with_tool(() => {
    write_file("mixed", "script\nשלום \u{2066}Calm\u{2069}")
    write_file("have", "hi: שלום \u{2066}Calm\u{2069}")
    expect run_command("compile mixed --recorded have").stdout.lines()[1] == "reuse  hi  שלום Calm"
    expect run_command("play mixed --recorded have") == printing("play  hi  שלום Calm")
  })
}

test "warnings go to standard error, and don't stop the command" with scenarios {
  with_tool(() => {
    write_file("odd", "choice a: x, y\nnever a is y\nscript\nHi |.\n[if a is y] Bye [end]")
    write_file("have", "hi: Hi")
    expect run_command("todo odd --recorded have") == CommandResult {
      stdout: "\ncdb4ee2a: .\n",
      stderr: "odd:5:13: warning: no listener can come to this\n"
        + "odd: warning: cdb4ee2a is just \".\". Is a cut misplaced?\n",
    }

    write_file("have", "hi: Hi\nstop: .")
    expect run_command("todo odd --recorded have")
      == CommandResult { stderr: "odd:5:13: warning: no listener can come to this\n" }
  })
}

test "words that a never line rules out are warned of, and not listed" with scenarios {
  with_tool(() => {
    text = "{three_goals}\nscript\nRest. |\n[if goal is sleep and time is morning] Nap. [end]\n"
    write_file("welcome", text)
    expect run_command("todo welcome") == CommandResult {
      stdout: "\nrest-a7589399: Rest.\n",
      stderr: "welcome:6:40: warning: no listener can come to this\n",
    }
  })
}

// Reading the files.

test "a mistake in a script exits with 1, and says where it is" with scenarios {
  with_tool(() => {
    write_file("typo", "script\nHello \{nmae}")
    expect run_command("compile typo")
      == failing(1, `typo:2:8: there is no word or choice called "nmae"`)

    write_file(
      "gap",
      "choice goal: sleep, focus, calm\nword aim by goal\n  sleep/calm: rest\nscript\n\{aim}\n",
    )
    expect run_command("compile gap") == failing(1, "gap:2:5: aim has no row for focus")

    write_file("nobody", "choice a: b\nnever a is b\nscript")
    expect run_command("compile nobody")
      == failing(1, `nobody: the "never" lines rule out every listener`)

    write_file("deep", "choice a: b\nscript\n" + "[if a is b]".repeat(1_000))
    expect run_command("compile deep")
      == failing(1, "deep: marks or parentheses are nested too deeply")
  })
}

test "a comment may be indented, and have several marks or no words" with scenarios {
  with_tool(() => {
    text =
      "#\n## Opening\nscript\nRest is your\n  # Stress the next word.\n\\#1 priority. | Breathe.\n"
    have = [
      "####",
      "  # From the studio: day one.",
      "rest.wav: Rest is your \\#1 priority.",
      "  ",
      "# old.wav: Breathe.",
      "slow.wav: Breathe.",
      "",
    ]
    expect run_with_takes("play welcome", text, have) == printing("""
      play  rest.wav  Rest is your \\#1 priority.
      play  slow.wav  Breathe.
      """)
  })
}

test "a wrapped line that begins with # is refused, and not skipped" with scenarios {
  with_tool(() => {
    advice = `a comment needs a space after its #. To say this mark, write \#`
    write_file("welcome", "script\nRest is your\n#1 priority tonight, so\nlie down.\n")
    expect run_command("todo welcome") == failing(1, "welcome:3:1: {advice}")
    expect run_with_takes("todo welcome", "script\nRest.", [
      "a.wav: Rest is your",
      "  #1 priority.",
    ]) == failing(1, "have:2:3: {advice}")
  })
}

test "a --recorded line that's wrapped onto an indented one is refused" with scenarios {
  with_tool(() => {
    have = ["a.wav: Remember this.", "  Step one: Breathe.", ""]
    expect run_with_takes("todo welcome", "script\nRemember this. | Breathe.\n", have)
      == failing(1, "have:2:3: this line is indented. Keep each recording on one line")
  })
}

test "branches, tones and parentheses nest 500 deep, and no deeper" with scenarios {
  with_tool(() => {
    for depth in [500, 501] {
      for nested in [
        "{"[if a is b]".repeat(depth)}Hi{"[end]".repeat(depth)}",
        "{"<soft>".repeat(depth)}Hi{"</soft>".repeat(depth)}",
        "[if {"(".repeat(depth)}a is b{")".repeat(depth)}]Hi[end]",
      ] {
        write_file("deep", "choice a: b\ntones: soft\nscript\n{nested}")
        ran = run_command("compile deep")
        if depth == 500 {
          expect ran.exit_code == 0 and ran.stdout.starts_with("RECORDING LIST: 1 to record")
        } else {
          expect ran == failing(1, "deep: marks or parentheses are nested too deeply")
        }
      }
    }
  })
}

test "--json takes a never line that's nested 500 deep" with scenarios {
  with_tool(() => {
    rule = "{"(a is b or a is b and ".repeat(500)}a is b{")".repeat(500)}"
    write_file("deep", "choice a: b, c\nnever {rule}\nscript")
    chose = `{"chose":{"choice":"a","options":["b"]}}`
    opening = `{"any":[` + chose + `,{"all":[` + chose + ","
    nested = opening.repeat(500) + chose + "]}]}".repeat(500)
    expect run_command("compile deep --json")
      == printing(`{"choices":{"a":["b","c"]},"never":[` + nested + `],"recordings":[],"steps":[]}`)
  })
}

// Wrong command lines.

test "a file that can't be read, or a wrong command line, exits with 2" with scenarios {
  with_tool(() => {
    expect run_command("compile none") == failing(2, `reclist: "none": no such file or folder`)
    write_file("latin", [u8(0xe9)])
    expect run_command("compile latin").exit_code == 2
    expect run_command("compile").exit_code == 2
  })
}

test "a second --recorded is refused, so that neither file is ignored" with scenarios {
  with_tool(() => {
    write_file("may", "a: Hello.")
    write_file("june", "b: <soft>Hello.</soft>")
    ran = run_command("todo small --recorded may --recorded june")
    expect ran.stdout == "" and ran.exit_code == 2 and ran.stderr.contains("--recorded")
  })
}

test "play refuses a listener that the script doesn't cover" with scenarios {
  with_tool(() => {
    for (given, message) in [
      ("goal=sleep time=morning", "the script says: never goal is sleep and time is morning"),
      ("goal=sleep", "expected time=morning|evening"),
      ("goal=sleep goal=focus", "goal is given twice"),
      ("goal=run", `"run" isn't an option of goal`),
      ("mood=low", `there is no choice called "mood"`),
      ("sleep", `expected CHOICE=OPTION, not "sleep"`),
    ] {
      expect run_command("play small {given}") == failing(2, "reclist: {message}")
    }

    write_file("welcome", settling)
    expect run_command("play welcome time=morning goal=sleep")
      == failing(2, "reclist: the script says: never goal is sleep and time is morning")
  })
}
