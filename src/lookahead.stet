// Finds the drafts that can be played before their listeners come to a cut.
//
// A draft that waits for its cut is split by each optional passage on the way, until telling its
// listeners apart depends on every choice. But it needn't wait if it has no words, or if no more
// words will join it, since what's left before the cut is then played the same by itself.

import ./audiences { Audience, Diagram }
import ./groups { Groups }
import ./markup { Passage }
import ./phrase { Piece, has_text }

// Exactly who has words to come can depend on every later choice. If one passage adds more forks
// than this, everybody is taken to have some, which only makes drafts wait.
const max_new_forks = 200

// For each passage, an audience with all who come to words, there or later, before their next cut.
pub fn with_words_to_come(edit diagram: Diagram, passages: [Passage]) -> List<Audience> {
  var found = List.filled(passages.size, Audience.everybody), later = Audience.nobody
  for at, passage in reverse passages {
    if passage.content is not :say(pieces) or has_text(pieces) {
      audience = diagram.meeting(passage.when)
      forks_before = diagram.fork_count()
      later = if passage.content is :cut {
        diagram.without(later, audience)
      } else {
        diagram.either(later, audience)
      }

      if diagram.fork_count() - forks_before > max_new_forks { later = :everybody }
    }

    found[at] = later
  }

  found
}

// The listeners of the drafts that needn't wait. A draft is taken whole or not at all, since
// splitting it would make its steps' conditions longer.
pub fn ready(edit diagram: Diagram, drafts: Groups<Piece>, speaking: Audience) -> Audience {
  var found = Audience.nobody
  for draft, group in drafts {
    if draft.is_empty() { continue }
    if not has_text(draft) or diagram.both(group, speaking) is :nobody {
      found = diagram.either(found, group)
    }
  }

  found
}
