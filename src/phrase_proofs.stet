// The lemmas behind phrase.stet's claims.

part of phrase

pub spec fn has_no_text(pieces: [Piece]) -> Bool {
  every piece in pieces { piece is not :text(_) }
}

// There's a gap only between two words, so none is lost by splitting where one side has no words.
pub proof fn heard_apart(pieces: [Piece], at: Int) {
  require 0 <= at <= pieces.size, has_no_text(pieces[..at]) or has_no_text(pieces[at..])
  claim sounds_of(pieces) == sounds_of(pieces[..at]) + sounds_of(pieces[at..])

  if at < pieces.size { heard_apart(pieces[..pieces.size - 1], at) }
}

// The sounds end with a letter in these tones, or with such a letter and then gaps.
spec fn ends_in(heard: [Sound], tones: List<Text>) -> Bool {
  last = heard.last() else return false
  match last {
    :letter(_, own) => own == tones
    :gap => ends_in(heard[..heard.size - 1], tones)
    :silence(_) => false
  }
}

proof fn text_keeps_its_tones(earlier: [Sound], toned: TonedText, count: Int) {
  require 0 < count <= toned.text.size
  claim ends_in(earlier + sounds_in(toned)[..count], toned.tones)

  if count > 1 { text_keeps_its_tones(earlier, toned, count - 1) }
}

// The sounds show where their last text began, since that's where its tones did.
proof fn same_last_text(before_a: [Sound], a: TonedText, before_b: [Sound], b: TonedText) {
  require before_a + sounds_in(a) == before_b + sounds_in(b)
  require not ends_in(before_a, a.tones), not ends_in(before_b, b.tones)
  claim a == b and before_a == before_b

  spec all = before_a + sounds_in(a)
  prove all[all.size - 1] == sounds_in(a)[a.text.size - 1]  // One letter ends both texts.
  prove all[all.size - 1] == sounds_in(b)[b.text.size - 1]  // This is the other half of that.
  prove a.tones == b.tones                                  // They are that letter's tones.
  if a.text.size < b.text.size {
    // Then what's before `a` would end with a part of `b`, in the same tones.
    text_keeps_its_tones(before_b, b, b.text.size - a.text.size)
  } else if b.text.size < a.text.size {
    // The same goes the other way round.
    text_keeps_its_tones(before_a, a, a.text.size - b.text.size)
  }
}

// What's heard before a text that comes after these pieces.
spec fn lead_in(pieces: [Piece]) -> [Sound] {
  if pieces.last() is some(:space) { sounds_of(pieces) + [:gap] } else { sounds_of(pieces) }
}

proof fn last_text(pieces: [Piece], toned: TonedText) {
  require is_joined(pieces), pieces.last() == Piece.text(toned)

  spec earlier = pieces[..pieces.size - 1]
  claim is_joined(trimmed(earlier)) and trimmed(earlier).last() is not some(:space)
  claim sounds_of(trimmed(earlier)) == sounds_of(earlier)
  claim sounds_of(pieces) == lead_in(earlier) + sounds_in(toned)
  claim not ends_in(lead_in(earlier), toned.tones)
  claim (lead_in(earlier).last() is some(:gap)) == (earlier.last() is some(:space))
}

proof fn same_pieces(a: [Piece], b: [Piece]) {
  require is_joined(a), is_joined(b), a.last() is not some(:space), b.last() is not some(:space)
  require sounds_of(a) == sounds_of(b)
  decreases a.size
  claim a == b

  if a.size > 0 and b.size > 0 {
    rest_a = a[..a.size - 1]
    rest_b = b[..b.size - 1]
    if a[a.size - 1] is :text(text_a) and b[b.size - 1] is :text(text_b) {
      last_text(a, text_a)
      last_text(b, text_b)
      same_last_text(lead_in(rest_a), text_a, lead_in(rest_b), text_b)
      same_pieces(trimmed(rest_a), trimmed(rest_b))
    } else {
      same_pieces(rest_a, rest_b)
    }
  }
}

pub proof fn has_a_letter_at_each_end(said: Phrase) {
  claim said.sounds().first() is some(:letter(_, _)) and said.sounds().last() is some(:letter(_, _))
}
