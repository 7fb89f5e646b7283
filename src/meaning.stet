// What a script says to one listener. This is what the compiler is proved to preserve.
//
// A listener's draft is the pieces that they've come to since their last cut.

import ./markup { Passage }
import ./phrase { Phrase, Piece, Seconds, Stretch }

pub type Cue = say(Phrase) | pause(Seconds)

// A draft is played as its opening pauses, its phrase if it has one, and its closing pauses.
pub type Part = opening | words | closing

// Returns none if the draft has no words to say.
pub fn cues_in(draft: [Piece], part: Part) -> List<Cue>? {
  stretch = Stretch.of(draft)
  match part {
    :opening => stretch.before.map(length => :pause(length))
    :words => [:say(try stretch.phrase)]
    :closing => stretch.after.map(length => :pause(length))
  }
}

// What a listener should hear. They read their own passages in order, and at each of their cuts and
// at the end, all that they've read since the last one is played.
pub spec fn scripted(passages: [Passage], listener: [Int]) -> [Cue] {
  until_last_cut(passages, listener) + cues_of(since_last_cut(passages, listener))
}

pub spec fn until_last_cut(passages: [Passage], listener: [Int]) -> [Cue] {
  last = passages.last() else return []
  earlier = passages[..passages.size - 1]
  if last.when.is_met(listener) and last.content is :cut {
    until_last_cut(earlier, listener) + cues_of(since_last_cut(earlier, listener))
  } else {
    until_last_cut(earlier, listener)
  }
}

pub spec fn since_last_cut(passages: [Passage], listener: [Int]) -> [Piece] {
  last = passages.last() else return []
  draft = since_last_cut(passages[..passages.size - 1], listener)
  if last.when.is_met(listener) { after_reading(draft, last) } else { draft }
}

pub spec fn after_reading(draft: [Piece], passage: Passage) -> [Piece] {
  if passage.content is :say(pieces) { followed_by(draft, pieces) } else { [] }
}

// A space counts only after something that isn't one, and an accent joins the letter it touches.
pub spec fn followed_by(draft: [Piece], pieces: [Piece]) -> [Piece] {
  last = pieces.last() else return draft
  rest = followed_by(draft, pieces[..pieces.size - 1])
  if last is :space and (rest.size == 0 or rest[rest.size - 1] is :space) {
    rest
  } else if rest.last() is some(previous) and phrase.recomposed(previous, last) is some(whole) {
    rest.with_item_at(rest.size - 1, :text(whole))
  } else {
    rest + [last]
  }
}

pub spec fn cues_of(draft: [Piece]) -> [Cue] {
  if draft.size > 1 << 48 { return [] }  // No list in a real run is that long.
  part_of(draft, :opening) + part_of(draft, :words) + part_of(draft, :closing)
}

pub spec fn part_of(draft: List<Piece>, part: Part) -> [Cue] { cues_in(draft, part) else [] }
