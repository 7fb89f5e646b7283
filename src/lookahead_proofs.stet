// Shows that a draft which needn't wait for its cut is played the same without waiting.

part of lookahead

// What's played to a listener who has this draft, and has these passages left to read.
pub spec fn still_to_play(draft: [Piece], passages: [Passage], listener: [Int]) -> [Clip] {
  decreases passages.size

  first = passages.first() else return clips_of(draft)
  if not first.when.is_met(listener) { return still_to_play(draft, passages[1..], listener) }
  rest = still_to_play(after_reading(draft, first.content), passages[1..], listener)
  if first.content is :cut { clips_of(draft) + rest } else { rest }
}

// Reading forward from any passage gives the rest of what the script says.
pub proof fn completes_the_script(passages: [Passage], at: Int, listener: [Int]) {
  require 0 <= at <= passages.size
  decreases passages.size - at
  claim meaning.until_last_cut(passages[..at], listener)
      + still_to_play(meaning.since_last_cut(passages[..at], listener), passages[at..], listener)
    == meaning.scripted(passages, listener)

  if at < passages.size { completes_the_script(passages, at + 1, listener) }
}

// The listener comes to words before their first cut.
pub spec fn has_words_to_come(passages: [Passage], listener: [Int]) -> Bool {
  first = passages.first() else return false
  if not first.when.is_met(listener) { return has_words_to_come(passages[1..], listener) }
  :say(pieces) = first.content else return false
  not has_no_text(pieces) or has_words_to_come(passages[1..], listener)
}

// The audience has all who come to words before their first cut, and may have others.
pub spec fn has_all_awaiting_words(
  diagram: Diagram,
  audience: Audience,
  passages: [Passage],
) -> Bool {
  diagram.knows(audience) and every listener: [Int] {
    if has_words_to_come(passages, listener) { diagram.includes(audience, listener) }
  }
}

pub proof fn need_not_wait(draft: [Piece], passages: [Passage], listener: [Int]) {
  require has_no_text(draft) or not has_words_to_come(passages, listener)
  claim still_to_play(draft, passages, listener)
    == clips_of(draft) + still_to_play([], passages, listener)

  if has_no_text(draft) {
    opening_pauses_come_first(draft, [], passages, listener)
  } else {
    closing_pauses_come_last(draft, draft, [], passages, listener)
  }
}

proof fn opening_pauses_come_first(
  pauses: [Piece],
  draft: [Piece],
  passages: [Passage],
  listener: [Int],
) {
  require has_no_text(pauses)
  decreases passages.size
  claim still_to_play(pauses + draft, passages, listener)
    == clips_of(pauses) + still_to_play(draft, passages, listener)

  phrase.heard_apart(pauses + draft, pauses.size)
  played_apart(pauses + draft, pauses, draft)
  if passages.first() is some(first) {
    if not first.when.is_met(listener) {
      opening_pauses_come_first(pauses, draft, passages[1..], listener)
    } else if first.content is :say(pieces) {
      longer = followed_by(draft, pieces)
      pauses_stay_in_front(pauses, draft, pieces)
      opening_pauses_come_first(pauses, longer, passages[1..], listener)
      opening_pauses_come_first(pauses + [:space], longer, passages[1..], listener)
    }
  }
}

// A space that an empty draft would drop is kept after a pause.
proof fn pauses_stay_in_front(pauses: [Piece], draft: [Piece], pieces: [Piece]) {
  require has_no_text(pauses)
  claim followed_by(pauses + draft, pieces) == pauses + followed_by(draft, pieces)
    or followed_by(pauses + draft, pieces) == pauses + [:space] + followed_by(draft, pieces)

  if pieces.size > 0 {
    pauses_stay_in_front(pauses, draft, pieces[..pieces.size - 1])
  }
}

proof fn closing_pauses_come_last(
  whole: [Piece],
  draft: [Piece],
  pauses: [Piece],
  passages: [Passage],
  listener: [Int],
) {
  require has_no_text(pauses), not has_words_to_come(passages, listener)
  require sounds_of(whole) == sounds_of(draft) + sounds_of(pauses)
  decreases passages.size
  claim still_to_play(whole, passages, listener)
    == clips_of(draft) + still_to_play(pauses, passages, listener)

  played_apart(whole, draft, pauses)
  if passages.first() is some(first) {
    if not first.when.is_met(listener) {
      closing_pauses_come_last(whole, draft, pauses, passages[1..], listener)
    } else if first.content is :say(pieces) {
      pauses_go_behind(whole, pieces)
      pauses_go_behind(pauses, pieces)
      closing_pauses_come_last(
        followed_by(whole, pieces),
        draft,
        followed_by(pauses, pieces),
        passages[1..],
        listener,
      )
    }
  }
}

proof fn pauses_go_behind(draft: [Piece], pauses: [Piece]) {
  require has_no_text(pauses)
  claim sounds_of(followed_by(draft, pauses)) == sounds_of(draft) + sounds_of(pauses)
  claim if has_no_text(draft) { has_no_text(followed_by(draft, pauses)) }

  if pauses.size > 0 { pauses_go_behind(draft, pauses[..pauses.size - 1]) }
}

// A cut changes nothing if one side of it has no words.
proof fn played_apart(whole: [Piece], first: [Piece], second: [Piece]) {
  require sounds_of(whole) == sounds_of(first) + sounds_of(second)
  require has_no_text(first) or has_no_text(second)
  claim clips_of(whole) == clips_of(first) + clips_of(second)

  if has_no_text(first) {
    silence_first(sounds_of(first), sounds_of(second))
  } else {
    silence_last(sounds_of(first), sounds_of(second))
  }
}

spec fn clips_in(all: [Sound]) -> [Clip] {
  meaning.opening(all) + meaning.words(all) + meaning.closing(all)
}

proof fn silence_first(silence: [Sound], rest: [Sound]) {
  require every sound in silence { sound is not :letter(_, _) }
  claim clips_in(silence + rest) == clips_in(silence) + clips_in(rest)
}

proof fn silence_last(rest: [Sound], silence: [Sound]) {
  require every sound in silence { sound is not :letter(_, _) }
  claim clips_in(rest + silence) == clips_in(rest) + clips_in(silence)
}
