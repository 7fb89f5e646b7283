fn say(text: Str, tones: [Text] = []) -> Piece { :text(TonedText { text, tones: copy tones }) }

fn phrase_of(pieces: [Piece]) -> Phrase {
  Stretch.of(pieces).phrase else panic("the test gives some words")
}

test "a phrase is the same however it was pieced together" {
  expect phrase_of([say("Good"), :space, say("morning.")])
    == phrase_of([:space, say("Good"), :space, :space, say("morning"), say("."), :space])
  expect phrase_of([say("In"), :pause(1), say("out")])
    == phrase_of([say("In"), :space, :pause(1), :space, say("out")])
}

test "words, tones and inner pauses each tell phrases apart" {
  phrases = [
    phrase_of([say("a"), :space, say("part")]),
    phrase_of([say("a"), say("part")]),
    phrase_of([say("A"), :space, say("part")]),
    phrase_of([say("a", ["soft"]), :space, say("part")]),
    phrase_of([say("a", ["soft"]), say("part")]),
    phrase_of([say("a"), :space, say("part", ["soft"])]),
    phrase_of([say("a", ["soft", "slow"]), :space, say("part")]),
    phrase_of([say("a", ["slow", "soft"]), :space, say("part")]),
    phrase_of([say("a"), :pause(1), say("part")]),
    phrase_of([say("a"), :pause(2), say("part")]),
  ]

  expect Set.of(phrases).size == phrases.size
  expect Set.of(phrases.map(phrase => phrase.written())).size == phrases.size
}

test "pauses at the ends aren't part of the phrase" {
  expect Stretch.of([:pause(1), :space, :pause(2), say("Rest."), :pause(3)])
    == Stretch { before: [1, 2], phrase: phrase_of([say("Rest.")]), after: [3] }
  expect Stretch.of([:space, :pause(1)]) == Stretch { before: [1], phrase: none, after: [] }
  expect Stretch.of([]) == Stretch { before: [], phrase: none, after: [] }
}

test "a phrase is written with its marks" {
  phrase = phrase_of([
    say("Breathe", ["soft"]),
    :pause(0.5),
    :pause(10),
    say("out", ["soft", "slow"]),
    :space,
    say("#1"),
  ])

  expect phrase.written() == `<soft>Breathe [pause 0.5s] [pause 10s] <slow>out</slow></soft> \#1`
  expect phrase.plain().words().list() == ["Breathe", "out", "#1"]
}
