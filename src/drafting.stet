// Builds up a draft, which is the pieces that a listener has come to since their last cut.

import ./meaning { followed_by }
import ./phrase { Piece }

pub fn extend(edit draft: List<Piece>, pieces: [Piece]) {
  claim draft == followed_by(old draft, pieces)

  for piece in pieces {
    // Spaces that part nothing are left out, or each way of laying out a script would be a draft.
    if piece is :space and (draft.is_empty() or draft.last() is some(:space)) { continue }
    if draft.last() is some(last) and phrase.recomposed(last, piece) is some(whole) {
      draft[draft.size - 1] = :text(whole)
    } else {
      draft.push(piece)
    }
  }
}
