// The file that lists existing recordings, with a line such as `hello.wav: <warm>Hello.</warm>` for
// each.

import scan { Scanner }
import unicode
import ./drafting
import ./markup { Scope }
import ./phrase { Phrase, Piece, Stretch }
import ./recordings { Recordings }
import ./source

pub fn parse(file: Str) -> Recordings {
  text = source.clean(file)
  var input = scan.new(text), found = Recordings()
  loop {
    _ = input.eat_while("\n")
    if input.is_at_end() { return found }

    // This may be the second half of a wrapped line, which mustn't be taken for a recording.
    if not input.eat_chars_while(source.is_blank).is_empty() {
      fail input.error("this line is indented. Keep each recording on one line")
    }

    at = input.offset()
    name = unicode.trim(input.eat_chars_while(char => char is not ':' | '\n'))
    is_unprintable = name.char_list().any(char => char.is_unsafe_to_print())
    if name.is_empty() or is_unprintable or not input.eat(":") {
      fail input.error_at(at, "expected a recording's name, a colon and its words")
    }

    said = read_phrase(edit input)
    if found.get_or_insert(name, said) != said {
      fail input.error_at(at, "{name} is already the name of a different recording")
    }
  }
}

fn read_phrase(edit input: Scanner) -> Phrase {
  at = input.offset()
  var pieces = List<Piece>()

  // Other scripts may share the file, so it can have tones that this one doesn't declare.
  for passage in markup.read(edit input, Scope { tones: none }, :rest_of_line) {
    :say(said) = passage.content else fail input.error_at(passage.at, "a recording has no cuts")
    drafting.extend(edit pieces, said)
  }

  stretch = Stretch.of(pieces)
  said = stretch.phrase else fail input.error_at(at, "expected the recording's words")
  if not (stretch.before.is_empty() and stretch.after.is_empty()) {
    fail input.error_at(at, "a recording can't begin or end with a pause")
  }

  said
}

// Begins with a line break, so that it can be added to a file whose last line has none.
pub fn written(recordings: Recordings) -> Text {
  lines = recordings.map((name, said) => "{name}: {said.written()}\n")
  if lines.is_empty() { "" } else { "\n{lines.join("")}" }
}
