// Looks up the existing recordings by what they say, or by how they begin.
//
// The drafts that are looked up have to be in a phrase's form, as `drafting.across_cut` gives them.

import ./meaning { is_recorded }
import ./phrase { Phrase, Piece }
import ./recordings { Recordings }

pub type Catalog {
  pub readonly existing: Recordings,
  phrases: Map<List<Piece>, Phrase>,
  spellings: List<Text>,  // sorted, so that those that begin alike are together
}
  claim every pieces, said in @phrases {
    said.pieces == pieces and is_recorded(said.sounds(), @existing)
  }

pub fn Catalog.new(existing: Recordings) -> Catalog {
  claim identical(result.existing, existing)

  var phrases = Map<List<Piece>, Phrase>()
  for _, said in existing { phrases[said.pieces] = said }
  Catalog {
    existing,
    phrases,
    spellings: existing.map((_, said) => spelling(said.pieces)).sorted(),
  }
}

// The recorded phrase that is just this draft.
pub fn Catalog.find(self, draft: [Piece]) -> read Phrase? {
  claim if result is some(said) {
    said.pieces == draft and is_recorded(said.sounds(), @existing)
  }

  @phrases.get(draft)
}

// Some recording begins with the draft's whole words and pauses, and has more after them.
pub fn Catalog.goes_on_from(self, draft: [Piece]) -> Bool {
  spelled = spelling(draft)
  start = if draft.last() is some(:text(_)) { "{spelled} " } else { spelled }
  @spellings.get(@spellings.partition_point(each => each < start)) is some(next)
    and next.starts_with(start)
}

// Unlike `Phrase.written`, this closes no tones, so a phrase's spelling begins with that of its
// first words. Line breaks and tabs mark the tones and pauses, since no word has those.
fn spelling(pieces: [Piece]) -> Text {
  var out = ""
  for piece in pieces {
    match piece {
      :text(toned) => out.add("\n{toned.tones.join(",")}\n{toned.text}")
      :space => out.add(" ")
      :pause(length) => out.add(" \t{length.units} ")
    }
  }

  out
}
