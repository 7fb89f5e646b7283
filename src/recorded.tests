import random
import scan
import ./draw
import ./model { Sample }
import ./program
import ./script
import ./typist

test "spacing doesn't matter, and a line can be repeated" {
  found = parse("# May\ntake 1.wav : <low>Lie</low>  <low>down</low>\n\nb: \\#1\nb:\\#1")
  expect written(found) == "\ntake 1.wav: <low>Lie down</low>\nb: \\#1\n"
}

expect written(parse("")) == ""

// The words are put in one form, but the name has to stay that of the file.
expect written(parse("cafe\u{301}.wav: cafe\u{301}")) == "\ncafe\u{301}.wav: caf\u{e9}\n"
expect parse("a: <low>e</low><low>\u{301}</low>") == parse("a: <low>\u{e9}</low>")

test "no space or byte-order mark beside a name becomes part of it" {
  line = each("b.wav\u{a0}: Bye", "b.wav\u{3000}: Bye", "\u{feff}b.wav: Bye")
  expect parse("a.wav: Hello\n{line}").keys() == ["a.wav", "b.wav"]
}

test "a line is read or refused, unless it's blank or a comment" {
  start = List.filled_by(each(0..=3), _ => each(" ", "\t", "\u{a0}", "#", "b")).join("")
  line = start + each("", "b: Bye")
  name = unicode.trim(line.cut(':').0)
  text = "a: Hello\n{line}\nc: Rest"
  if model.is_blank_or_comment(line) {
    expect parse(text).keys() == ["a", "c"]
  } else if not line.starts_with("b") or name.contains("\t") or not line.contains(":") {
    expect parse(text) fails scan.ParseError { line: 2, .. }
  } else {
    expect parse(text).keys() == ["a", name, "c"]
  }
}

test "wherever a line is wrapped and indented, the file is refused" (seed: u64) {
  var rng = random.new(seed)
  sample = Sample.new(seed)
  drawn = typist.recorded_file(sample, draw.studio(seed, sample))
  text = drawn + "\nlast.wav: Do this. Step one: Breathe."
  words = text.split(' ').list()
  indent = draw.one_of(edit rng, ["\n ", "\r\n\t", "\u{2028}\u{a0}", "\n\u{feff}\u{3000} "])
  breaks = List.filled_by(words.size, at => at).filter(at => {
    at > 0 and words[at].get(0) is some(first) and first.is_letter()
  })

  at = draw.one_of(edit rng, breaks)
  expect parse(words[..at].join(" ") + indent + words[at..].join(" ")) fails scan.ParseError { .. }
}

test "what's written is read back as the same recordings" (seed: u64) {
  parsed = script.parse(Sample.new(seed).source())
  compiled = program.compile(parsed, Map()) catch _ { return }  // Some samples have no listeners.
  expect parse(written(compiled.recordings.needed)) == compiled.recordings.needed
}

test "a mistake is named and placed" {
  (text, message) = each(
    ("Hello\nb: Bye", "expected a recording's name, a colon and its words"),
    (": Hello", "expected a recording's name, a colon and its words"),
    ("b\u{1b}: Bye", "expected a recording's name, a colon and its words"),
    ("\u{3000}b.wav: Bye", "this line is indented. Keep each recording on one line"),
    ("b:", "expected the recording's words"),
    ("a: Bye", "a is already the name of a different recording"),
    ("b: One | two", "a recording has no cuts"),
    ("b: One [pause 1s]", "a recording can't begin or end with a pause"),
    ("b: [pause 1s] One", "a recording can't begin or end with a pause"),
    ("b: [if a is b]One[end]", `there is no choice called "a"`),
  )

  expect parse("a: Hello\n{text}") fails scan.ParseError { message, line: 2, .. }
}
