// Reads the spoken part of a script into a flat list of passages, each with its own condition.

import scan { Scanner }
import unicode
import ./audiences { Diagram }
import ./conditions { Choice, Condition }
import ./phrase { Piece, TonedText, Seconds }
import ./source
import ./ties

pub type Content = say(List<Piece>) | cut

// A listener's script is the passages whose conditions hold for them. `at` is an offset in the
// source.
pub data Passage { when: Condition, content: Content, at: Size }

pub fn Passage.is_blank(self) -> Bool {
  @content is :say(pieces) and pieces.all(piece => piece is :space)
}

// It's a cut, or it has pauses and no words.
pub fn Passage.is_break(self) -> Bool {
  @content is not :say(pieces) or not (@is_blank() or phrase.has_text(pieces))
}

// The names that the text may use. If `tones` is none, any tone is allowed.
pub data Scope {
  choices: List<Choice> = [],
  tones: List<Text>? = some([]),
  words: Map<Text, List<Passage>> = Map(),  // What each name in braces stands for.
}

pub type Extent = rest_of_line | rest_of_file

pub fn read(edit input: Scanner, scope: Scope, extent: Extent) -> List<Passage> {
  passages = read_block(edit input, scope, extent)
  if not has_ended(input, extent) {
    fail input.error(
      if input.rest.starts_with("</") { "no tone is open here" } else { "no [if] is open here" }
    )
  }

  passages
}

// Keeps the passages for just the listeners who meet `condition`.
//
// A substitution's rows all have its place. Those that the condition rules out are dropped, or they
// would multiply with each word that uses the last. But a place keeps its first passage that's
// blank and its first that isn't, so that it can be warned of.
pub fn only_if(take passages: List<Passage>, condition: Condition) -> List<Passage> {
  claim every listener: [Int] {
    contents_for(result, listener)
      == if condition.is_met(listener) { contents_for(old passages, listener) } else { [] }
  }

  var seen = Set<(Size, Bool)>(), tested: List<Condition> = [condition]
  var is_first = List<Bool>()
  for passage in passages {
    is_new = seen.add((passage.at, passage.is_blank()))
    if not is_new { tested.push(passage.when) }
    is_first.push(is_new)
  }

  var diagram = Diagram.new(ties.order_for(tested)), kept = List<Passage>()
  audience = diagram.meeting(condition)
  for index, passage in take passages {
    invariant diagram.knows(audience)
    invariant every listener: [Int] {
      diagram.includes(audience, listener) == condition.is_met(listener)
    }

    invariant every listener: [Int] {
      contents_for(kept, listener)
        == if condition.is_met(listener) {
          contents_for((old passages)[..index], listener)
        } else {
          []
        }
    }

    if is_first[index] or diagram.both(diagram.meeting(passage.when), audience) is not :nobody {
      Passage { when, content, at } = take passage
      kept.push(Passage { when: :all_of([condition, when]), content, at })
    }
  }

  kept
}

pub spec fn contents_for(passages: [Passage], listener: [Int]) -> [Content] {
  passages.filter(passage => passage.when.is_met(listener)).map(passage => passage.content)
}

fn has_ended(input: Scanner, extent: Extent) -> Bool {
  input.is_at_end() or (extent is :rest_of_line and input.peek_byte() == '\n')
}

// Consumes an opening bracket and `keyword`, if those come next.
fn eat_command(edit input: Scanner, keyword: Str) -> Bool {
  var ahead = input
  if not (ahead.eat("[") and source.eat_keyword(edit ahead, keyword)) { return false }
  input = ahead
  true
}

fn is_at_closing_mark(input: Scanner) -> Bool {
  var ahead = copy input
  eat_command(edit ahead, "else") or eat_command(edit ahead, "end") or ahead.eat("</")
}

fn read_block(edit input: Scanner, scope: Scope, extent: Extent) -> List<Passage> {
  max_depth 501  // The outermost block isn't nested in anything.

  var passages = List<Passage>()
  while not has_ended(input, extent) and not is_at_closing_mark(input) {
    at = input.offset()
    if input.eat("|") {
      passages.push(Passage { when: Condition.always(), content: :cut, at })
    } else if eat_command(edit input, "if") {
      passages.append(read_branches(edit input, scope, extent, at))
    } else if input.eat("<") {
      passages.append(read_toned(edit input, scope, extent, at))
    } else if input.eat("\{") {
      passages.append(read_substitution(edit input, scope, at))
    } else {
      add_piece(edit passages, read_piece(edit input), at)
    }
  }

  passages
}

// Pieces in a row share a passage, which is placed at the first one that isn't a space.
fn add_piece(edit passages: List<Passage>, take piece: Piece, at: Size) {
  if edit passages.last() is some(last) and last.when == Condition.always() {
    if edit last.content is :say(pieces) {
      if piece is :space and pieces.last() is some(:space) { return }
      if pieces is [:space] { last.at = at }
      return pieces.push(piece)
    }
  }

  passages.push(Passage { when: Condition.always(), content: :say([piece]), at })
}

fn read_piece(edit input: Scanner) -> Piece {
  if eat_command(edit input, "pause") { return :pause(read_pause(edit input)) }
  if input.eat("\n") or not input.eat_chars_while(source.is_blank).is_empty() { return :space }

  at = input.offset()
  if input.eat(`\`) {
    if input.peek() is some(char) and phrase.is_mark(char) {
      _ = input.next()
      return :text(TonedText { text: "{char}" })
    }

    fail input.error_at(at, `a backslash can only come before one of [ ] { } < > | # \`)
  }

  text = input.eat_chars_while(char => {
    not (char.is_space() or phrase.is_mark(char) or is_control(char))
  })

  // An accent shouldn't make a new phrase by the way that it was typed.
  if not text.is_empty() { return :text(TonedText { text: unicode.nfc(text) }) }

  fail input.error(match input.peek() else panic("a block reads no piece at the end") {
    '[' => "expected [if …], [else], [end] or [pause …]"
    '#' => `a comment needs a line of its own. To say this mark, write \#`
    char if is_control(char) => "a control character can't be spoken"
    char => "to say this mark, write \\{char}"
  })
}

fn is_control(char: Char) -> Bool { unicode.category(char).label == "Cc" }

fn read_pause(edit input: Scanner) -> Seconds {
  source.skip_blanks(edit input)
  at = input.offset()
  number = input.eat_chars_while(char => char.is_digit() or char == '.')
  if Seconds.read(number) is some(length) and length > 0 and source.eat_keyword(edit input, "s") {
    source.expect_mark(edit input, "]")
    return length
  }

  fail input.error_at(at, "expected a time such as 2s or 0.25s, above 0 and with up to 3 decimals")
}

// Reads from after `[if` through its `[end]`.
fn read_branches(edit input: Scanner, scope: Scope, extent: Extent, at: Size) -> List<Passage> {
  var passages = List<Passage>(), none_before = List<Condition>()
  loop {
    condition = conditions.read(edit input, scope.choices)
    source.expect_mark(edit input, "]")
    branch = read_block(edit input, scope, extent)
    passages.append(only_if(branch, Condition.all(copy none_before + [condition])))
    none_before.push(:opposite(condition))
    if not eat_command(edit input, "else") { break }
    if source.eat_keyword(edit input, "if") { continue }

    source.expect_mark(edit input, "]")
    passages.append(only_if(read_block(edit input, scope, extent), Condition.all(none_before)))
    break
  }

  if has_ended(input, extent) { fail input.error_at(at, "this [if] has no [end]") }
  if not eat_command(edit input, "end") { fail input.error("expected [end]") }
  source.expect_mark(edit input, "]")
  passages
}

// Reads from after the `<` of a tone through its closing mark.
fn read_toned(edit input: Scanner, scope: Scope, extent: Extent, at: Size) -> List<Passage> {
  tone = source.read_name(edit input, "a tone")
  if scope.tones is some(known) and not known.has(tone.text) {
    fail input.error_at(tone.at, "there is no tone called \"{tone.text}\"")
  }

  source.expect_mark(edit input, ">")
  var passages = read_block(edit input, scope, extent)
  closing = "</{tone.text}>"
  if has_ended(input, extent) { fail input.error_at(at, "this tone has no {closing}") }
  if not eat_closing_tone(edit input, tone.text) { fail input.error("expected {closing}") }

  for edit passage in passages {
    :say(pieces) = edit passage.content else continue
    for edit piece in pieces {
      if edit piece is :text(toned) { toned.tones.insert(0, tone.text) }
    }
  }

  passages
}

fn eat_closing_tone(edit input: Scanner, tone: Str) -> Bool {
  var ahead = input
  if not (ahead.eat("</") and source.eat_name(edit ahead) == tone and ahead.eat(">")) {
    return false
  }

  input = ahead
  true
}

// Reads from after an opening brace through the closing one.
fn read_substitution(edit input: Scanner, scope: Scope, at: Size) -> List<Passage> {
  name = source.read_name(edit input, "a word or a choice")
  passages = scope.words.get(name.text)
    else fail input.error_at(name.at, "there is no word or choice called \"{name.text}\"")
  source.expect_mark(edit input, "}")
  passages.map(passage => Passage { ..passage, at })
}
