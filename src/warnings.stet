// Finds things that compile, but that a writer is unlikely to have meant.

import scan
import unicode
import ./audiences { Diagram }
import ./phrase { Phrase }
import ./recordings { Recordings }
import ./script { Script }

// The places of the passages that no possible listener comes to, one for each line.
pub fn unheard(script: Script) -> List<scan.Position> {
  var diagram = Diagram.new()
  possible = diagram.meeting(script.possible())

  // A substitution's rows all have its place, and it's enough that someone comes to one of them.
  var reached = Set<Size>()
  for passage in script.passages {
    if diagram.both(diagram.meeting(passage.when), possible) is not :nobody {
      reached.add(passage.at)
    }
  }

  lines = scan.LineIndex.new(script.text)
  missed = script.passages.filter(passage => not reached.has(passage.at) and not passage.is_blank())
  var places = missed.map(passage => lines.position(passage.at))
  places.dedup_by(place => place.line)
  places
}

// The recordings that are only punctuation, as after a cut that comes just before a full stop.
pub fn wordless(recordings: Recordings) -> Recordings {
  recordings.filter((_, said) => not has_words(said))
}

fn has_words(said: Phrase) -> Bool {
  said.plain().char_list().any(char => unicode.is_letter(char) or is_numeral(char))
}

fn is_numeral(char: Char) -> Bool { unicode.category(char).label.starts_with("N") }
