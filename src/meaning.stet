// What a script says to one listener. This is what the compiler is proved to preserve, so it's kept
// apart from the compiler's code. It calls only `phrase.recomposed`, which has a claim of its own.
//
// A listener's draft is the pieces that they've come to since their last cut.

part meaning_proofs

import ./markup { Content, Passage }
import ./phrase { Piece }
import ./recordings { Recordings }
import ./sounds { Sound, sounds_of }

// What's played in one go: the sounds of one recording, or one silence.
pub type Clip = List<Sound>

// What a listener should hear. They read their own passages in order, and at each of their cuts and
// at the end, all that they've read since the last one is played.
pub spec fn scripted(passages: [Passage], listener: [Int]) -> [Clip] {
  until_last_cut(passages, listener) + clips_of(since_last_cut(passages, listener))
}

pub spec fn until_last_cut(passages: [Passage], listener: [Int]) -> [Clip] {
  last = passages.last() else return []
  earlier = passages[..passages.size - 1]
  if last.when.is_met(listener) and last.content is :cut {
    until_last_cut(earlier, listener) + clips_of(since_last_cut(earlier, listener))
  } else {
    until_last_cut(earlier, listener)
  }
}

pub spec fn since_last_cut(passages: [Passage], listener: [Int]) -> [Piece] {
  last = passages.last() else return []
  draft = since_last_cut(passages[..passages.size - 1], listener)
  if last.when.is_met(listener) { after_reading(draft, last.content) } else { draft }
}

pub spec fn after_reading(draft: [Piece], content: Content) -> [Piece] {
  if content is :say(pieces) { followed_by(draft, pieces) } else { [] }
}

// A space counts only after something that isn't one, and an accent joins the letter it touches.
pub spec fn followed_by(draft: [Piece], pieces: [Piece]) -> [Piece] {
  last = pieces.last() else return draft
  rest = followed_by(draft, pieces[..pieces.size - 1])
  if last is :space and (rest.size == 0 or rest[rest.size - 1] is :space) {
    rest
  } else if rest.last() is some(previous) and phrase.recomposed(previous, last) is some(whole) {
    rest.with_item_at(rest.size - 1, :text(whole))
  } else {
    rest + [last]
  }
}

// A draft is played as its opening pauses, one recording if it has words, and its closing pauses.
pub spec fn clips_of(draft: [Piece]) -> [Clip] {
  all = sounds_of(draft)
  opening(all) + words(all) + closing(all)
}

pub spec fn opening(all: [Sound]) -> [Clip] { one_by_one(all[..first_letter(all) else all.size]) }

pub spec fn words(all: [Sound]) -> [Clip] {
  first = first_letter(all) else return []
  last = last_letter(all) else return []
  [all[first..last + 1]]
}

pub spec fn closing(all: [Sound]) -> [Clip] {
  last = last_letter(all) else return []
  one_by_one(all[last + 1..])
}

spec fn first_letter(all: [Sound]) -> Int? { all.find_where(sound => sound is :letter(_, _)) }

spec fn last_letter(all: [Sound]) -> Int? { all.find_last_where(sound => sound is :letter(_, _)) }

pub spec fn one_by_one(pauses: [Sound]) -> [Clip] { pauses.map(pause => alone(pause)) }

spec fn alone(sound: Sound) -> Clip { [sound] }

// With `--span`, what's played is all of the script's clips in order, divided into runs. A run of
// more than one is played from an existing recording.
pub spec fn is_joining(played: [Clip], clips: [Clip], existing: Recordings) -> Bool {
  last = played.last() else return clips.size == 0
  any start in 0..clips.size {
    last == in_one_go(clips[start..])
      and (start == clips.size - 1 or is_recorded(last, existing))
      and is_joining(played[..played.size - 1], clips[..start], existing)
  }
}

pub spec fn is_recorded(clip: [Sound], existing: Recordings) -> Bool {
  any _, said in existing { said.sounds() == clip }
}

// The clips with a space in place of each cut between them.
pub spec fn in_one_go(clips: [Clip]) -> [Sound] {
  last = clips.last() else return []
  spaced(in_one_go(clips[..clips.size - 1]), last)
}

// A space is heard only between two words.
pub spec fn spaced(first: [Sound], second: [Sound]) -> [Sound] {
  if first.last() is some(:letter(_, _)) and second.first() is some(:letter(_, _)) {
    first + [:gap] + second
  } else {
    first + second
  }
}
