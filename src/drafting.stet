// Builds up a draft, which is the pieces that a listener has come to since their last cut, and
// turns it into cues.

import ./groups { Groups }
import ./meaning { Clip, followed_by, one_by_one, spaced }
import ./phrase { Phrase, Piece, Seconds, Stretch }
import ./sounds { Sound, silences, sounds_of }

pub type Cue = say(Phrase) | pause(Seconds)

// Listeners, by their drafts.
pub type Drafts = Groups<List<Piece>>

// A draft is played as its opening pauses, its phrase if it has one, and its closing pauses.
pub type Part = opening | words | closing

pub fn extend(edit draft: List<Piece>, pieces: [Piece]) {
  claim draft == followed_by(old draft, pieces)

  for piece in pieces {
    // Spaces that part nothing are left out, or each way of laying out a script would be a draft.
    if piece is :space and (draft.is_empty() or draft.last() is some(:space)) { continue }
    if draft.last() is some(last) and phrase.recomposed(last, piece) is some(whole) {
      draft[draft.size - 1] = :text(whole)
    } else {
      draft.push(piece)
    }
  }
}

// The draft and then the cue, with a space in place of the cut between them. The result has a
// phrase's form, so it's the same wherever the cuts were.
pub fn across_cut(draft: [Piece], cue: Cue) -> List<Piece> {
  claim sounds_of(result) == spaced(sounds_of(draft), cue.clip())

  pieces: List<Piece> = match cue {
    :say(said) => said.pieces
    :pause(length) => [:pause(length)]
  }

  proof heard_with_a_space(draft, pieces)
  phrase.join_texts(draft + [:space] + pieces)
}

proof fn heard_with_a_space(first: [Piece], second: [Piece]) {
  require second.first() is some(:text(_) | :pause(_))
  claim sounds_of(second).size > 0
  claim sounds_of(first + [:space] + second) == spaced(sounds_of(first), sounds_of(second))

  if second.size > 1 { heard_with_a_space(first, second[..second.size - 1]) }
}

pub spec fn Cue.clip(self) -> Clip {
  match self {
    :say(said) => said.sounds()
    :pause(length) => [:silence(length)]
  }
}

pub spec fn clips(cues: [Cue]) -> [Clip] { cues.map(cue => cue.clip()) }

pub spec fn scripted_part(draft: [Piece], part: Part) -> [Clip] {
  match part {
    :opening => meaning.opening(sounds_of(draft))
    :words => meaning.words(sounds_of(draft))
    :closing => meaning.closing(sounds_of(draft))
  }
}

pub fn cues_in(draft: [Piece], part: Part) -> List<Cue> {
  claim clips(result) == scripted_part(draft, part)

  stretch = Stretch.of(draft)
  proof splits_at_its_words(sounds_of(draft), stretch)
  match part {
    :opening => stretch.before.map(length => :pause(length))
    :words => if stretch.phrase is some(said) { [:say(said)] } else { [] }
    :closing => stretch.after.map(length => :pause(length))
  }
}

proof fn splits_at_its_words(all: [Sound], stretch: Stretch) {
  require all == stretch.sounds(), stretch.phrase is not none or stretch.after.is_empty()
  claim meaning.opening(all) == one_by_one(silences(stretch.before))
  claim meaning.closing(all) == one_by_one(silences(stretch.after))
  claim if stretch.phrase is some(said) {
    meaning.words(all) == [said.sounds()]
  } else {
    meaning.words(all) == []
  }

  if stretch.phrase is some(said) { phrase.has_a_letter_at_each_end(said) }
}
