import ./model { Sample }
import ./program
import ./script
import ./typist

const header = """
  choice goal: sleep, focus, calm
  never goal is calm
  word aim by goal
    sleep: rest
    focus:
    calm: be
  script
  """

fn unheard_lines(text: Str) -> List<Int> {
  unheard(script.parse("{header}\n{text}")).map(place => place.line - 7)
}

expect unheard_lines("a\n[if goal is calm]\n  b | c\n[end]") == [3]
expect unheard_lines("[if goal is sleep/focus] a\n[else] b [end]") == [2]
expect unheard_lines(`[if goal is calm]{aim}[end]`) == [1]

// Neither blank space nor a substitution's other rows are worth a warning.
expect unheard_lines("[if goal is calm]\n[end]").is_empty()
expect unheard_lines(`[if goal is sleep]{aim}[end] [if goal is focus]{aim}[end]`).is_empty()

test "a substitution that someone comes to gets no warning, even if it says nothing to them" {
  words = "choice time: am, pm\nword late by time\n  else: [if time is pm]tonight[end]"
  expect unheard(script.parse("{words}\nscript\n[if time is am]\{late}[end]")).is_empty()
}

test "warnings point only at what nobody comes to, and at the start of all of it" (seed: u64) {
  typed = typist.script(Sample.new(seed))
  warned = unheard(script.parse(typed.text)).map(place => (Int(place.line), Int(place.column)))
  missed = typed.spots.filter(spot => not spot.is_reached).map(spot => (spot.line, spot.column))
  for at, place in warned {
    expect missed.has(place)
    expect at == 0 or warned[at - 1].0 < place.0
  }

  for at, spot in typed.spots {
    if not spot.is_reached and (at == 0 or typed.spots[at - 1].is_reached) {
      expect warned.any(((line, column)) => line == spot.line and column <= spot.column)
    }
  }
}

test "a recording is wordless just if it has no letter or digit" (seed: u64) {
  sample = Sample.new(seed)
  if sample.listeners().is_empty() { return }

  // This is all else that a drawn script can say.
  signs = (`[]{}<>|#\/.:"-` + "\u{301}\u{323}\u{316}").char_list()
  expected = sample.phrases().filter(sounds => sounds.all(sound => {
    sound is not :word(parts)
      or parts.all(((text, _)) => text.char_list().all(char => signs.has(char)))
  }))

  needed = program.compile(script.parse(sample.source()), Map()).recordings.needed
  expect Set.of(wordless(needed).map((_, said) => model.sounds_of(said))) == expected
}

test "a number or a word in any alphabet is something to say" {
  needed = program.compile(
    script.parse("script\n3. | ½ | Ⅷ | 〇 | ようこそ | … | ?!"),
    Map(),
  ).recordings.needed
  expect wordless(needed).map((_, said) => said.plain()) == ["…", "?!"]
}
