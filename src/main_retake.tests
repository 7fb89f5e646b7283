// Fixed examples of --retake, run through the real main.

import server/scenarios { CommandResult, run_command }
import ./main { failing, printing, run_with_takes, with_tool }

const greeting = "choice time: morning, evening\nscript\nGood \{time}. | [pause 1s] | Rest."
const greeting_takes = ["morning.wav: Good morning.", "rest.wav: Rest."]

pub fn unlisted_warning(name: Str) -> Text {
  "have: warning: {name} isn't in the recording list and won't be recorded again, so delete its line"
}

fn printing_and_warning_of(name: Str, lines: Str) -> CommandResult {
  CommandResult { ..printing(lines), stderr: "{unlisted_warning(name)}\n" }
}

test "--retake lists a take to record, and it's still played by its name" with scenarios {
  with_tool(() => {
    expect run_with_takes("compile welcome --retake morning.wav", greeting, greeting_takes)
      == printing("""
        RECORDING LIST: 2 to record, 1 to reuse
        record  morning.wav            Good morning.
        record  good-evening-da545bd1  Good evening.
        reuse   rest.wav               Rest.

        PLAYBACK PROGRAM
        choice time: morning, evening
        play   morning.wav            if time is morning
        play   good-evening-da545bd1  if time is evening
        pause  1s
        play   rest.wav
        """)

    expect run_command("play welcome --recorded have --retake morning.wav time=morning")
      == printing("""
        play   morning.wav  Good morning.
        pause  1s
        play   rest.wav     Rest.
        """)
  })
}

test "todo prints each retake once, in the list's order and in its usual spelling" with scenarios {
  with_tool(() => {
    text = """
      tones: soft
      script
      Welcome. | Lie down, | <soft>and close [pause 1s] your eyes.</soft> | Rest.
      """
    have = [
      "take 7, soft.wav: <soft>and</soft>  <soft>close [pause 1.0s] your eyes.</soft>",
      "rest.wav: Rest.",
      "hello.wav: Welcome.",
    ]
    command = "todo welcome --retake 'take 7, soft.wav' --retake hello.wav --retake hello.wav"
    expect run_with_takes(command, text, have) == printing("""

      hello.wav: Welcome.
      lie-down-458e270d: Lie down,
      take 7, soft.wav: <soft>and close [pause 1s] your eyes.</soft>
      """)
  })
}

test "a retake isn't marked as reused in the JSON" with scenarios {
  with_tool(() => {
    text = "script\nRest. | Breathe. | Rest."
    have = ["breathe.wav: Breathe.", "rest.wav: Rest."]
    expect run_with_takes("compile welcome --retake rest.wav --json", text, have) == printing(
      [
        `{"choices":{},"never":[],`,
        `"recordings":[{"name":"rest.wav","words":"Rest.","reused":false},`,
        `{"name":"breathe.wav","words":"Breathe.","reused":true}],`,
        `"steps":[{"when":{"all":[]},"play":"rest.wav"},`,
        `{"when":{"all":[]},"play":"breathe.wav"},{"when":{"all":[]},"play":"rest.wav"}]}`,
      ].join("")
    )
  })
}

test "--retake takes a name that begins with a dash" with scenarios {
  with_tool(() => {
    expect run_with_takes("todo welcome --retake -old.wav", "script\nRest.", ["-old.wav: Rest."])
      == printing("\n-old.wav: Rest.")
  })
}

test "--retake refuses the first name that isn't exactly a recording's" with scenarios {
  with_tool(() => {
    refusal = "reclist: --retake: no --recorded file lists"
    for name in ["Morning.wav", " rest.wav", "cafe\u{301}", ""] {
      command = "todo welcome --retake rest.wav --retake '{name}' --retake A"
      expect run_with_takes(command, greeting, greeting_takes + ["caf\u{e9}: Coffee."])
        == failing(2, "{refusal} \"{name}\"")
    }

    expect run_command("compile welcome --retake rest.wav") == failing(2, "{refusal} \"rest.wav\"")
  })
}

test "each command warns of a spoiled take that won't be recorded again" with scenarios {
  with_tool(() => {
    text = "script\nSit down, | and rest."
    have = ["sit.wav: Sit down, and rest."]
    for command in ["compile welcome", "compile welcome --json", "todo welcome", "play welcome"] {
      without = run_with_takes("{command} --span", text, [])
      expect run_with_takes("{command} --span --retake sit.wav", text, have)
        == CommandResult { ..without, stderr: "{unlisted_warning("sit.wav")}\n" }
    }

    have_two = ["click.wav: Rest.", "good.wav: Rest."]
    expect run_with_takes("play welcome --retake click.wav", "script\nRest.", have_two)
      == printing_and_warning_of("click.wav", "play  good.wav  Rest.")
  })
}

test "with --span, a spoiled take is recorded again only for one phrase" with scenarios {
  with_tool(() => {
    text = "script\nWelcome. | Sit down, | and rest."
    have = ["welcome-3fc2118d: Welcome.", "sit.wav: Sit down, and rest."]
    expect run_with_takes("todo welcome --retake welcome-3fc2118d --span", text, have)
      == printing("\nwelcome-3fc2118d: Welcome.")

    // To record all of sit.wav would cost a take that isn't needed without --span.
    expect run_with_takes("todo welcome --retake sit.wav --span", text, have)
      == printing_and_warning_of(
        "sit.wav",
        "\nsit-down-f0c8bc1e: Sit down,\nand-rest-2d8b5109: and rest.",
      )
  })
}

test "--span plays a good take in place of a spoiled one" with scenarios {
  with_tool(() => {
    text = "script\nIn, | hold, | out."
    have = ["a: In, hold,", "b: out.", "c: In,", "d: hold, out.", "e: In, hold,"]
    expect run_with_takes("play welcome --span", text, have)
      == printing("play  a  In, hold,\nplay  b  out.")
    expect run_with_takes("play welcome --retake a --span", text, have)
      == printing_and_warning_of("a", "play  e  In, hold,\nplay  b  out.")
    expect run_with_takes("play welcome --retake b --span", text, have)
      == printing_and_warning_of("b", "play  c  In,\nplay  d  hold, out.")
  })
}
