// The small things that every part of a script is made of: lines, comments and names.

import scan { Scanner }
import unicode

// Returns the text without comments, with the same line numbers, and with LF for each line break.
// Fails at a line that begins with `#` and isn't a comment.
pub fn clean(file: Str) -> Text {
  var text = ""
  for at, typed in unicode.split_where(file.replace("\r\n", "\n"), is_line_break) {
    if at > 0 { text.push('\n') }

    line = typed.trim_prefix("\u{feff}")  // Files that were joined each bring a byte-order mark.
    (indent, rest) = unicode.split_prefix_where(line, is_blank)
    (marks, after) = unicode.split_prefix_where(rest, char => char == '#')
    if marks.is_empty() {
      text.add(unicode.split_suffix_where(line, is_blank).0)
    } else if scan.new(after).peek() is some(next) and not is_blank(next) {
      text.add(indent)
      advice = `a comment needs a space after its #. To say this mark, write \#`
      fail scan.new(text).error_at(text.size, advice)
    }
  }

  text
}

// These are all of Unicode's, since text is often pasted from a word processor.
fn is_line_break(char: Char) -> Bool {
  char is '\n' | '\r' | '\u{b}' | '\u{c}' | '\u{85}' | '\u{2028}' | '\u{2029}'
}

// Any kind of space within a line.
pub fn is_blank(char: Char) -> Bool { char.is_space() and not is_line_break(char) }

pub fn skip_blanks(edit input: Scanner) { _ = input.eat_chars_while(is_blank) }

// Consumes `mark` if it comes next on this line.
pub fn eat_mark(edit input: Scanner, mark: Str) -> Bool {
  skip_blanks(edit input)
  input.eat(mark)
}

pub fn expect_mark(edit input: Scanner, mark: Str) {
  if not eat_mark(edit input, mark) { fail input.error("expected \"{mark}\"") }
}

pub fn expect_line_end(edit input: Scanner) {
  if not eat_mark(edit input, "\n") and not input.is_at_end() {
    fail input.error("expected the end of the line")
  }
}

fn is_name_char(char: Char) -> Bool {
  char is '_' | '-'
    or char.is_digit()
    or unicode.is_letter(char)
    or unicode.category(char).label.starts_with("M")  // These are accents and vowel signs.
}

// Consumes `keyword` if it comes next on this line as a whole name.
pub fn eat_keyword(edit input: Scanner, keyword: Str) -> Bool {
  skip_blanks(edit input)
  var ahead = input
  if ahead.eat_chars_while(is_name_char) != keyword { return false }
  input = ahead
  true
}

// A name, and where it starts, so that a message can point at it.
pub data Name { text: Text, at: Size }

// The result is the same however the name's accents were typed, and empty if no name comes next.
pub fn eat_name(edit input: Scanner) -> Text { unicode.nfc(input.eat_chars_while(is_name_char)) }

// `what` says what was expected, as in "a choice".
pub fn read_name(edit input: Scanner, what: Str) -> Name {
  skip_blanks(edit input)
  at = input.offset()
  text = eat_name(edit input)
  if text.is_empty() or ["and", "or", "not", "is", "else"].has(text) {
    fail input.error_at(at, "expected {what}")
  }

  Name { text, at }
}

// Reads one name or more, with `separator` between them.
pub fn read_names(edit input: Scanner, what: Str, separator: Str) -> List<Name> {
  var names: List<Name> = [read_name(edit input, what)]
  while eat_mark(edit input, separator) { names.push(read_name(edit input, what)) }
  names
}
