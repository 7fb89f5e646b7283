// Fixed examples of --span, run through the real main.

import server/scenarios
import ./main { printing, run_with_takes, with_tool }

test "--span plays the pauses around a run, and not those inside it" with scenarios {
  with_tool(() => {
    text = """
      tones: soft
      script
      [pause 1s] Find a seat, | [pause 2s] <soft>and close | your eyes.</soft> [pause 3s] | Rest.
      """
    have = ["seat.wav: Find a seat, [pause 2s] <soft>and close your eyes.</soft>"]
    expect run_with_takes("play welcome --span", text, have) == printing("""
      pause  1s
      play   seat.wav       Find a seat, [pause 2s] <soft>and close your eyes.</soft>
      pause  3s
      play   rest-a7589399  Rest.
      """)
  })
}

test "--span still asks for a phrase that only some listeners have covered" with scenarios {
  with_tool(() => {
    text = """
      choice goal: sleep, focus
      script
      [if goal is sleep] Lie down, [else] Find a seat, [end] | and close your eyes.
      """
    have = ["seat.wav: Find a seat, and close your eyes."]
    expect run_with_takes("todo welcome --span", text, have) == printing("""

      lie-down-458e270d: Lie down,
      and-close-your-abda464a: and close your eyes.
      """)
  })
}

test "--span uses no recording with the wrong pauses or tones, or with part of a phrase"
    with scenarios {
  with_tool(() => {
    text = "tones: soft\nscript\nBreathe in, [pause 1s] | [pause 1s] and out. Rest now."
    have = [
      "none.wav: Breathe in, and out. Rest now.",
      "sum.wav: Breathe in, [pause 2s] and out. Rest now.",
      "tone.wav: Breathe in, [pause 1s] [pause 1s] and out. <soft>Rest now.</soft>",
      "part.wav: Breathe in, [pause 1s] [pause 1s] and out.",
    ]
    expect run_with_takes("todo welcome --span", text, have) == printing("""

      breathe-in-d168e777: Breathe in,
      and-out-rest-3b1c13ee: and out. Rest now.
      """)
  })
}

test "--span keeps a pause that only this listener has" with scenarios {
  with_tool(() => {
    text = """
      choice experience: new, returning
      script
      Welcome. | [if experience is new] [pause 2s] | [end] Sit down, | and rest.
      """
    have = ["all.wav: Welcome. Sit down, and rest.", "sit.wav: Sit down, and rest."]
    expect run_with_takes("play welcome experience=new --span", text, have) == printing("""
      play   welcome-3fc2118d  Welcome.
      pause  2s
      play   sit.wav           Sit down, and rest.
      """)
  })
}

test "--span sees the pause after a phrase that's played before someone else's cut" with scenarios {
  with_tool(() => {
    text = """
      choice a: x, y, z
      script
      In, [if a is y] [pause 1s] [else if a is x] | [else] hold, [end] | out.
      """
    have = ["slow.wav: In, [pause 1s] out."]
    expect run_with_takes("play welcome a=y --span", text, have)
      == printing("play  slow.wav  In, [pause 1s] out.")
  })
}

test "--span plays the take with this listener's pause, and then their closing one" with scenarios {
  with_tool(() => {
    text = """
      choice pace: quick, slow, held
      script
      In, [if pace is slow] [pause 1s] [else if pace is quick] | [else] hold, [end] | out.
      [if pace is slow] | [pause 2s] [end]
      """
    have = ["quick.wav: In, out.", "slow.wav: In, [pause 1s] out."]
    expect run_with_takes("play welcome --span pace=slow", text, have) == printing("""
      play   slow.wav  In, [pause 1s] out.
      pause  2s
      """)
  })
}

test "--span plays the fewest new recordings, and not the longest one" with scenarios {
  with_tool(() => {
    text = "script\nWelcome. | Sit down. | Breathe. | Rest."
    have = [
      "long.wav: Welcome. Sit down. Breathe.",
      "welcome.wav: Welcome.",
      "sit.wav: Sit down.",
      "end.wav: Breathe. Rest.",
    ]
    expect run_with_takes("play welcome --span", text, have) == printing("""
      play  welcome.wav  Welcome.
      play  sit.wav      Sit down.
      play  end.wav      Breathe. Rest.
      """)
  })
}

test "--span plays the fewest recordings, and lists no phrase that they cover" with scenarios {
  with_tool(() => {
    text = "script\nWelcome. | Sit down. | Breathe. | Rest."
    have = [
      "start.wav: Welcome. Sit down.",
      "breathe.wav: Breathe.",
      "rest.wav: Rest.",
      "welcome.wav: Welcome.",
      "end.wav: Sit down. Breathe. Rest.",
    ]
    expect run_with_takes("compile welcome --span", text, have) == printing("""
      RECORDING LIST: 0 to record, 2 to reuse
      reuse  welcome.wav  Welcome.
      reuse  end.wav      Sit down. Breathe. Rest.

      PLAYBACK PROGRAM
      play  welcome.wav
      play  end.wav
      """)
  })
}

test "--span settles a tie by the first recording that differs" with scenarios {
  with_tool(() => {
    text = "script\nWelcome. | [pause 1s] Sit down. | [pause 2s] Breathe."
    have = ["end.wav: Sit down. [pause 2s] Breathe.", "start.wav: Welcome. [pause 1s] Sit down."]
    expect run_with_takes("play welcome --span", text, have) == printing("""
      play   start.wav         Welcome. [pause 1s] Sit down.
      pause  2s
      play   breathe-e3763479  Breathe.
      """)
  })
}

test "--span keeps the JSON's form, and no new recording spans" with scenarios {
  with_tool(() => {
    text = """
      script
      In, | and out. | In, and out. | Well [pause 1s] | | [pause 0.5s] done. | [pause 2s]
      """
    have = ["done.wav: Well [pause 1s] [pause 0.5s] done."]
    expect run_with_takes("compile welcome --json --span", text, have) == printing(
      [
        `{"choices":{},"never":[],`,
        `"recordings":[{"name":"in-859390d8","words":"In,","reused":false},`,
        `{"name":"and-out-44438ace","words":"and out.","reused":false},`,
        `{"name":"in-and-out-701a4543","words":"In, and out.","reused":false},`,
        `{"name":"done.wav","words":"Well [pause 1s] [pause 0.5s] done.","reused":true}],`,
        `"steps":[{"when":{"all":[]},"play":"in-859390d8"},`,
        `{"when":{"all":[]},"play":"and-out-44438ace"},`,
        `{"when":{"all":[]},"play":"in-and-out-701a4543"},`,
        `{"when":{"all":[]},"play":"done.wav"},{"when":{"all":[]},"pause_ms":2000}]}`,
      ].join("")
    )
  })
}

test "with --span, two new cuts in 60 recorded variations need nothing" with scenarios {
  with_tool(() => {
    header =
      "choice a: a1, a2, a3\nchoice b: b1, b2, b3, b4\nchoice c: c1, c2, c3, c4, c5\nscript\n"
    have = run_with_takes("todo welcome --span", header + `{a} {b} {c}`, []).stdout
    list = run_with_takes("compile welcome --span", header + `{a} | {b} | {c}`, [have]).stdout
    expect list.starts_with("RECORDING LIST: 0 to record, 60 to reuse\n")

    plain = run_with_takes("compile welcome", header + `{a} | {b} | {c}`, [have])
    expect plain.exit_code == 0
    expect plain.stdout.starts_with("RECORDING LIST: 12 to record, 0 to reuse\n")
  })
}
