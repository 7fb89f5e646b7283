// Gives each phrase a recording, which is shared with just the phrases that equal it.

import codec
import sha256
import unicode
import ./phrase { Phrase }

// Phrases, by the names of their recordings.
pub type Recordings = Map<Text, Phrase>

pub type RecordingList {
  pub readonly existing: Recordings,
  pub readonly spoiled: Recordings,  // takes that can't be reused, but that keep their names
  pub readonly needed: Recordings,   // both new and reused ones, in order of their first use
  names: Map<Phrase, Text>,          // for each phrase in those three
}
  // No phrase is recorded under two names.
  claim every name, said in @needed { @names.get(said) == name }

  // A name that exists already keeps its phrase.
  claim every name, said in @needed { @existing.get(name) is none or @existing.get(name) == said }

  // A phrase that has been recorded goes by the name of such a recording.
  claim every _, said in @existing { @names.get(said) is some(name) and @existing.has(name) }
  claim every said, name in @names {
    @needed.get(name) == said or @existing.get(name) == said or @spoiled.get(name) == said
  }

  // A spoiled take isn't an existing one, but its name keeps its phrase too.
  claim every name, _ in @spoiled { not @existing.has(name) }
  claim every name, said in @needed { @spoiled.get(name) is none or @spoiled.get(name) == said }

  // A spoiled take's phrase gets no new name.
  claim every _, said in @spoiled {
    @names.get(said) is some(name) and (@existing.has(name) or @spoiled.has(name))
  }

// The takes that count as existing recordings.
pub fn unspoiled(take takes: Recordings, retakes: Set<Text>) -> Recordings {
  claim every name: Text {
    result.get(name) == if retakes.has(name) { none } else { (old takes).get(name) }
  }

  takes.retain((name, _) => not retakes.has(name))
  takes
}

// `retakes` names those of the takes that are spoiled.
pub fn RecordingList.new(take takes: Recordings, retakes: Set<Text> = Set()) -> RecordingList {
  claim identical(result.existing, unspoiled(old takes, retakes)) and result.needed.is_empty()
  claim every name: Text {
    result.spoiled.get(name) == if retakes.has(name) { (old takes).get(name) } else { none }
  }

  spoiled = takes.filter((name, _) => retakes.has(name))
  existing = unspoiled(takes, retakes)

  var names = Map<Phrase, Text>()
  for name, said in existing {
    if not names.has(said) { names[said] = name }
  }

  // These come second, so that a phrase isn't recorded again if it has a good take too.
  for name, said in spoiled {
    invariant every words, own in names { existing.get(own) == words or spoiled.get(own) == words }

    if not names.has(said) { names[said] = name }
  }

  RecordingList { existing, spoiled, needed: Map(), names }
}

// Notes that the phrase is needed, and returns the name of its recording.
pub fn RecordingList.add(edit self, said: Phrase) -> Text {
  claim @needed.get(result) == said and @existing == old @existing
  claim every name, earlier in old @needed { @needed.get(name) == earlier }
  claim every name, _ in @needed { name == result or (old @needed).has(name) }

  name: Text = @names.get(said) else @unused_name(said)
  @names[said] = name
  @needed[name] = said
  name
}

pub fn RecordingList.to_record(self) -> Recordings {
  // The narrator reads all that's needed and isn't recorded yet, and reads it once.
  claim every name, said in @needed { result.get(name) == said or @existing.get(name) == said }
  claim every name, said in result { @needed.get(name) == said }
  claim every _, said in result {
    every _, recorded in @existing { said.sounds() != recorded.sounds() }
  }

  claim every a, said in result {
    every b, other in result { a == b or said.sounds() != other.sounds() }
  }

  @needed.filter((name, _) => not @existing.has(name))
}

fn RecordingList.unused_name(self, said: Phrase) -> Text {
  claim not @existing.has(result) and not @spoiled.has(result) and not @needed.has(result)

  usual = usual_name(said)
  var name = usual, count = 1
  while @existing.has(name) or @spoiled.has(name) or @needed.has(name) {
    count += 1
    name = "{usual}-{count}"
  }

  name
}

// A name comes from its phrase and not from a counter. So if the script is edited while the
// narrator works from an older list, a finished file's name doesn't pass to other words, unless
// their hashes collide.
fn usual_name(said: Phrase) -> Text {
  digest = codec.hex(sha256.sha256(said.written())).first_bytes(8)
  var letters = ""
  for byte in unicode.nfd(said.plain()).bytes {
    if byte.is_letter() or byte.is_digit() or byte == ' ' {
      letters.push_char(Char(byte.lower_ascii()))
    }
  }

  hint = letters.words().list().first_items(3).join("-").first_bytes(32)
  if hint.is_empty() { digest } else { "{hint}-{digest}" }
}
