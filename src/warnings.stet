// Finds things that compile, but that a writer is unlikely to have meant.

import scan
import unicode
import ./audiences { Diagram }
import ./phrase { Phrase }
import ./program
import ./recordings { RecordingList, Recordings }
import ./script { Script }

// The places of the passages that no possible listener comes to, one for each line.
pub fn unheard(script: Script) -> List<scan.Position> {
  var diagram = Diagram.new(script.order)
  possible = diagram.meeting(script.possible())

  // A substitution's rows all have its place, and it's enough that someone comes to one of them.
  var reached = Set<Size>()
  for passage in script.passages {
    if diagram.both(diagram.meeting(passage.when), possible) is not :nobody {
      reached.add(passage.at)
    }
  }

  lines = scan.LineIndex.new(script.text)
  missed = script.passages.filter(passage => not reached.has(passage.at) and not passage.is_blank())
  var places = missed.map(passage => lines.position(passage.at))
  places.dedup_by(place => place.line)
  places
}

// The spoiled takes that nobody is asked to redo, in the order given.
pub fn unlisted(retakes: Set<Text>, list: RecordingList) -> List<Text> {
  claim every name: Text {
    result.has(name) == (retakes.has(name) and not list.needed.has(name))
  }

  retakes.keys().filter(name => not list.needed.has(name))
}

// A spoiled take is either left to record or warned of, and never both.
pub proof fn no_retake_is_missed(
  script: Script,
  takes: Recordings,
  span: Bool,
  retakes: Set<Text>,
) {
  claim if program.compile(script, takes, span, retakes) returns compiled {
    every name in retakes {
      compiled.recordings.to_record().has(name) != unlisted(retakes, compiled.recordings).has(name)
    }
  }
}

// The recordings that are only punctuation, as after a cut that comes just before a full stop.
pub fn wordless(recordings: Recordings) -> Recordings {
  recordings.filter((_, said) => not has_words(said))
}

fn has_words(said: Phrase) -> Bool {
  said.plain().char_list().any(char => unicode.is_letter(char) or is_numeral(char))
}

fn is_numeral(char: Char) -> Bool { unicode.category(char).label.starts_with("N") }
