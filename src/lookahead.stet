// Finds the drafts that can be played before their listeners come to a cut.
//
// A draft that waits for its cut is split by each optional passage on the way, until telling its
// listeners apart depends on every choice. But it needn't wait if it has no words, or if no more
// words will join it, since what's left before the cut is then played the same by itself.

part lookahead_proofs

import ./audiences { Audience, Diagram }
import ./drafting { Drafts }
import ./groups { are_known, is_only_in }
import ./markup { Passage }
import ./meaning { Clip, after_reading, clips_of, followed_by }
import ./phrase { Piece, has_no_text, has_text }
import ./sounds { Sound, sounds_of }

// Exactly who has words to come can depend on every later choice. If one passage adds more forks
// than this, everybody is taken to have some, which only makes drafts wait.
const max_new_forks = 200

// For each passage, an audience with all who come to words, there or later, before their next cut.
pub fn with_words_to_come(edit diagram: Diagram, passages: [Passage]) -> List<Audience> {
  claim diagram.extends(old diagram) and result.size == passages.size
  claim every at, audience in result { has_all_awaiting_words(diagram, audience, passages[at..]) }

  var found = List.filled(passages.size, Audience.everybody), later = Audience.nobody
  for at, passage in reverse passages {
    invariant diagram.extends(old diagram)
      and has_all_awaiting_words(diagram, later, passages[at..])

    if passage.content is not :say(pieces) or has_text(pieces) {
      audience = diagram.meeting(passage.when)
      forks_before = diagram.fork_count()
      later = if passage.content is :cut {
        diagram.without(later, audience)
      } else {
        diagram.either(later, audience)
      }

      if diagram.fork_count() - forks_before > max_new_forks { later = :everybody }
    }

    found[at] = later
  }

  found
}

// The listeners of the drafts that needn't wait. A draft is taken whole or not at all, since
// splitting it would make its steps' conditions longer.
pub fn ready(edit diagram: Diagram, drafts: Drafts, awaiting_words: Audience) -> Audience {
  proved require are_known(diagram, drafts), diagram.knows(awaiting_words)
  claim diagram.extends(old diagram) and diagram.knows(result)
  claim every listener: [Int] {
    every own: List<Piece> {
      if is_only_in(old diagram, drafts, own, listener) and diagram.includes(result, listener) {
        has_no_text(own) or not (old diagram).includes(awaiting_words, listener)
      }
    }
  }

  var found = Audience.nobody
  for draft, group in drafts {
    invariant diagram.extends(old diagram) and diagram.knows(found)
    invariant every listener: [Int] {
      every own: List<Piece> {
        if is_only_in(old diagram, drafts, own, listener) and diagram.includes(found, listener) {
          has_no_text(own) or not (old diagram).includes(awaiting_words, listener)
        }
      }
    }

    if draft.is_empty() { continue }
    if not has_text(draft) or diagram.both(group, awaiting_words) is :nobody {
      found = diagram.either(found, group)
    }
  }

  found
}
