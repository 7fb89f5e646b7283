import ./drafting
import ./expand
import ./recorded
import ./script

// Whether all of the text, across its cuts, is the recording, and whether it's just the start of
// it.
fn look_up(text: Str, recording: Str) -> (Bool, Bool) {
  var draft = List<Piece>()
  for step in expand.expand(script.parse("tones: soft\nscript\n{text}")).steps {
    draft = drafting.across_cut(draft, step.cue)
  }

  catalog = Catalog.new(recorded.parse("last: z z\ntake: {recording}\nfirst: A A"))
  (catalog.find(draft) is not none, catalog.goes_on_from(draft))
}

test "a run matches a recording that has a space in place of each cut" {
  (text, recording) = each(
    ("a|b | | c", "a b c"),
    ("<soft>a | b</soft> | c", "<soft>a</soft> <soft>b</soft> c"),
    ("a [pause 1s] | [pause 2s] | b", "a [pause 1s] [pause 2s] b"),
    ("e|\u{301}", "e \u{301}"),
  )

  expect look_up(text, recording) == (true, false)
}

test "a recording goes on from its first words and pauses" {
  text = each(
    "a",
    "a | b",
    "a | b | <soft>c</soft>",
    "a b <soft>c | d</soft>",
    "a b <soft>c d</soft> [pause 1s]",
  )
  expect look_up(text, "a b <soft>c d</soft> [pause 1s] e") == (false, true)
}

test "a run that differs in a word, a tone or a pause is neither a recording nor its start" {
  (text, recording) = each(
    ("a|b", "ab"),
    ("a | b", "a bc"),
    ("a | b", "a b<soft>c</soft>"),
    ("a | b", "a <soft>b</soft> c"),
    ("<soft>a | <soft>b</soft></soft>", "<soft>a b</soft>"),
    ("a | b", "a [pause 1s] b"),
    ("a | [pause 1s]", "a [pause 10s] b"),
    ("a [pause 1s] | [pause 1s] b", "a [pause 2s] b"),
    ("e|\u{301}", "\u{e9}"),
  )

  expect look_up(text, recording) == (false, false)
}
