// What some pieces sound like, however they were divided up. Only claims use this, and it calls
// none of the program's code.

import ./phrase { Piece, TonedText, Seconds }

// One byte of a word with its tones, the space between two words, or a pause.
pub spec type Sound = letter(u8, List<Text>) | gap | silence(Seconds)

// Spaces are heard only between two words, and then as one gap.
pub spec fn sounds_of(pieces: [Piece]) -> [Sound] {
  last = pieces.last() else return []
  earlier = pieces[..pieces.size - 1]
  so_far = sounds_of(earlier)
  match last {
    :space => so_far
    :pause(length) => so_far + [:silence(length)]
    :text(toned) => if earlier.last() is some(:space) and so_far.last() is some(:letter(_, _)) {
      so_far + [:gap] + sounds_in(toned)
    } else {
      so_far + sounds_in(toned)
    }
  }
}

pub spec fn sounds_in(toned: TonedText) -> [Sound] { letters(toned.text.bytes, toned.tones) }

pub spec fn letters(text: [u8], tones: List<Text>) -> [Sound] {
  text.map(byte => if byte == ' ' { Sound.gap } else { Sound.letter(byte, tones) })
}

pub spec fn silences(lengths: [Seconds]) -> [Sound] { lengths.map(length => Sound.silence(length)) }
