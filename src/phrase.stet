// What is said between two cuts, and when two such things are the same phrase.

part phrase_proofs

import unicode
import ./sounds { Sound, letters, silences, sounds_in, sounds_of }

pub type Seconds = Decimal(3)

pub type Words = Text where it.size > 0 and it[0] != ' ' and it[it.size - 1] != ' '

// Some text with no space in it, or in a Phrase several words. The outermost tone is first.
pub data TonedText { text: Words, tones: List<Text> = [] }

// Two texts with nothing between them are parts of one word, as in `{name}'s`.
pub type Piece = text(TonedText) | space | pause(Seconds)

pub fn has_text(pieces: [Piece]) -> Bool { pieces.any(piece => piece is :text(_)) }

// What a narrator records in one go. It has one form however the script pieced it together, so two
// phrases are equal just when their words, tones and inner pauses match.
pub type Phrase { pub readonly pieces: List<Piece> }
  claim @pieces.first() is some(:text(_)) and @pieces.last() is some(:text(_))
  claim is_joined(@pieces)

pub spec fn Phrase.sounds(self) -> [Sound] { sounds_of(@pieces) }

pub proof fn equal_just_if_they_sound_alike(a: Phrase, b: Phrase) {
  about a.sounds(), b.sounds()
  claim (a == b) == (a.sounds() == b.sounds())

  if a.sounds() == b.sounds() { same_pieces(a.pieces, b.pieces) }
}

// Texts with no pause between them differ in their tones, and a space only ever parts two texts.
spec fn is_joined(pieces: [Piece]) -> Bool {
  last = pieces.last() else return true
  earlier = pieces[..pieces.size - 1]
  is_joined(earlier) and match last {
    :space => earlier.last() is some(:text(_))
    :pause(_) => earlier.last() is not some(:space)
    :text(toned) => trimmed(earlier).last() is not some(:text(other)) or other.tones != toned.tones
  }
}

spec fn trimmed(pieces: [Piece]) -> [Piece] {
  if pieces.last() is some(:space) { pieces[..pieces.size - 1] } else { pieces }
}

// All that lies between two cuts. The pauses at its ends are played as silence and not recorded.
pub data Stretch { before: List<Seconds>, phrase: Phrase?, after: List<Seconds> }

pub spec fn Stretch.sounds(self) -> [Sound] {
  silences(@before) + (if @phrase is some(said) { said.sounds() } else { [] }) + silences(@after)
}

// These have a meaning in a script, unless they follow a backslash.
const marks = ascii_set(`[]{}<>|#\`)

pub fn is_mark(char: Char) -> Bool { u8.of(Int(char)) is some(byte) and marks.has(byte) }

// A letter and its accent may come in two pieces, with a mark such as `[if …]` between them. If
// these two could be that, this returns them as they'd be had they been typed together.
pub fn recomposed(first: Piece, second: Piece) -> TonedText? {
  claim if first is :text(a)
      and second is :text(b)
      and a.tones == b.tones
      and not b.text.is_ascii() {
    result is some(whole) and whole.tones == a.tones and whole.text == unicode.nfc(a.text + b.text)
  } else {
    result is none
  }

  :text(start) = first else return none
  :text(rest) = second else return none
  if rest.text.is_ascii() or start.tones != rest.tones { return none }
  TonedText { text: unicode.nfc(start.text + rest.text), tones: start.tones }
}

pub fn Stretch.of(pieces: [Piece]) -> Stretch {
  // No letter, tone, pause or space between words is lost, added or moved.
  claim result.sounds() == sounds_of(pieces)
  claim result.phrase is not none or result.after.is_empty()

  first = pieces.find_where(piece => piece is :text(_))
  last = pieces.find_last_where(piece => piece is :text(_))
  (some(start), some(end)) = (first, last)
    else return Stretch { before: pauses_in(pieces), phrase: none, after: [] }

  // The closing pauses are split off first, and then the opening ones.
  proof heard_apart(pieces, end + 1)
  proof heard_apart(pieces[..end + 1], start)
  Stretch {
    before: pauses_in(pieces[..start]),
    phrase: Phrase { pieces: join_texts(pieces[start..end + 1]) },
    after: pauses_in(pieces[end + 1..]),
  }
}

fn pauses_in(pieces: [Piece]) -> List<Seconds> {
  proved require has_no_text(pieces)
  claim silences(result) == sounds_of(pieces)

  var lengths = List<Seconds>()
  for piece in pieces {
    if piece is :pause(length) { lengths.push(length) }
  }

  lengths
}

// Joins neighbors that have the same tones, and keeps a space only where it parts two texts.
pub fn join_texts(pieces: [Piece]) -> List<Piece> {
  claim sounds_of(result) == sounds_of(pieces) and is_joined(result)
  claim if pieces.first() is some(:text(_)) { result.first() is some(:text(_)) }
  claim if pieces.last() is some(:text(_)) { result.last() is some(:text(_)) }

  var joined = List<Piece>(), is_after_space = false
  for at, piece in pieces {
    invariant sounds_of(joined) == sounds_of(pieces[..at]) and joined.last() is not some(:space)
    invariant is_after_space == (at > 0 and pieces[at - 1] is :space)

    match piece {
      :space => {}
      :pause(_) => joined.push(piece)
      :text(toned) => add_text(edit joined, toned, is_after_space)
    }

    is_after_space = piece is :space
  }

  joined
}

fn add_text(edit joined: List<Piece>, toned: TonedText, is_after_space: Bool) {
  proved require is_joined(joined), joined.last() is not some(:space)
  claim is_joined(joined) and joined.last() is some(:text(_))
  claim if (old joined).first() is none | some(:text(_)) { joined.first() is some(:text(_)) }
  claim if is_after_space and sounds_of(old joined).last() is some(:letter(_, _)) {
    sounds_of(joined) == sounds_of(old joined) + [:gap] + sounds_in(toned)
  } else {
    sounds_of(joined) == sounds_of(old joined) + sounds_in(toned)
  }

  if edit joined.last() is some(:text(previous)) {
    if previous.tones == toned.tones {
      return add_words(edit previous.text, toned.text, is_after_space)
    }

    if is_after_space { joined.push(:space) }
  }

  joined.push(:text(toned))
}

fn add_words(edit text: Text, more: Str, is_after_space: Bool) {
  if is_after_space { text.push(' ') }
  text.add(more)
}

// The words alone, with no tones or pauses.
pub fn Phrase.plain(self) -> Text {
  @pieces.map(piece => if piece is :text(toned) { copy toned.text } else { " " }).join("")
}

// The phrase as a script would spell it.
pub fn Phrase.written(self) -> Text {
  var out = "", gap = "", open = List<Text>()
  for piece in @pieces {
    match piece {
      :space => gap = " "
      :pause(length) => gap = "{gap.trim_end()} [pause {written_seconds(length)}] "
      :text(toned) => {
        while not toned.tones.starts_with(open) and open.pop() is some(tone) {
          out.add("</{tone}>")
        }

        out.add(replace(edit gap, ""))
        for tone in toned.tones[open.size..] { out.add("<{tone}>") }
        open = toned.tones
        add_escaped(edit out, toned.text)
      }
    }
  }

  for tone in reverse open { out.add("</{tone}>") }
  out
}

fn add_escaped(edit out: Text, text: Str) {
  for char in text.chars {
    if is_mark(char) { out.push('\\') }
    out.push_char(char)
  }
}

pub fn written_seconds(length: Seconds) -> Text { "{length.text().without_trailing_zeros()}s" }
