// Reads a whole script: its declarations, and then what is spoken.

import scan { Scanner }
import ./conditions { Choice, Condition, option_of }
import ./markup { Passage, Scope }
import ./order { Order }
import ./phrase { TonedText }
import ./source { Name }
import ./ties

pub data Script {
  choices: List<Choice>,
  impossible: List<Condition>,  // No listener meets any of these.
  passages: List<Passage>,
  text: Text,    // The passages' offsets refer to this.
  order: Order,  // This is for its diagrams, and is never shown.
}

// The listener has a real option for each choice, in a combination that isn't ruled out.
pub spec fn Script.allows(self, listener: [Int]) -> Bool {
  (every at, choice in @choices { 0 <= option_of(listener, at) < choice.options.size })
    and every rule in @impossible { not rule.is_met(listener) }
}

pub fn Script.possible(self) -> Condition {
  claim every listener: [Int] { result.is_met(listener) == @allows(listener) }

  answered = List.filled_by(@choices.size, at => any_option(at, @choices[at]))
  :all_of([:all_of(answered), :opposite(:any_of(@impossible))])
}

fn any_option(at: Int, choice: Choice) -> Condition {
  claim every listener: [Int] {
    result.is_met(listener) == (0 <= option_of(listener, at) < choice.options.size)
  }

  options = List.filled_by(choice.options.size, option => option)
  :chose(at, options)
}

pub fn parse(file: Str) -> Script {
  text = source.clean(file)
  var input = scan.new(text)
  var scope = Scope {}, tones = List<Text>(), impossible = List<Condition>()
  loop {
    _ = input.skip_to_token()
    if source.eat_keyword(edit input, "script") { break }

    if source.eat_keyword(edit input, "choice") {
      declare_choice(edit input, edit scope)
    } else if source.eat_keyword(edit input, "tones") {
      source.expect_mark(edit input, ":")
      tones.append(read_distinct_names(edit input, "a tone"))
      scope.tones = tones
    } else if source.eat_keyword(edit input, "never") {
      impossible.push(conditions.read(edit input, scope.choices))
    } else if source.eat_keyword(edit input, "word") {
      declare_word(edit input, edit scope)
    } else {
      fail input.error(`expected "choice", "tones", "never", "word" or "script"`)
    }

    source.expect_line_end(edit input)
  }

  source.expect_line_end(edit input)
  passages = markup.read(edit input, scope, :rest_of_file)
  order = ties.order_for(passages.map(passage => passage.when) + [:any_of(impossible)])
  Script { choices: scope.choices, impossible, passages, text, order }
}

// Reads `goal: sleep, focus`. From then on, `{goal}` says the name of the listener's option.
fn declare_choice(edit input: Scanner, edit scope: Scope) {
  name = read_new_name(edit input, scope)
  source.expect_mark(edit input, ":")
  options = read_distinct_names(edit input, "an option")
  var spoken = List<Passage>()
  for option, text in options {
    when = Condition.chose(scope.choices.size, [option])
    spoken.push(Passage { when, content: :say([:text(TonedText { text })]), at: input.offset() })
  }

  scope.words[name] = spoken
  scope.choices.push(Choice { name, options })
}

// Reads `aim by goal`, and the indented rows below it, which have to cover each option once.
fn declare_word(edit input: Scanner, edit scope: Scope) {
  at = input.offset()
  name = read_new_name(edit input, scope)
  if not source.eat_keyword(edit input, "by") { fail input.error(`expected "by"`) }
  choice = conditions.read_known_choice(edit input, scope.choices)
  var is_covered = List.filled(scope.choices[choice].options.size, false)
  var spoken = List<Passage>(), has_else = false
  while eat_row_start(edit input) {
    options = read_row_options(edit input, scope.choices[choice], edit is_covered, edit has_else)
    source.expect_mark(edit input, ":")
    source.skip_blanks(edit input)
    var row = markup.read(edit input, scope, :rest_of_line)

    // Each of a row's listeners gets a passage, if only to show that they come to the word.
    if not row.any(passage => passage.when == Condition.always()) {
      row.push(Passage { when: Condition.always(), content: :say([]), at })
    }

    spoken.append(markup.only_if(row, :chose(choice, options)))
  }

  if is_covered.find(false) is some(missing) {
    source.expect_line_end(edit input)
    fail input.error_at(at, "{name} has no row for {scope.choices[choice].options[missing]}")
  }

  scope.words[name] = spoken
}

// Moves to the next line that isn't empty, if that one is indented.
fn eat_row_start(edit input: Scanner) -> Bool {
  var ahead = input
  if ahead.eat_while("\n").is_empty() { return false }
  if ahead.eat_chars_while(source.is_blank).is_empty() { return false }
  input = ahead
  true
}

// Reads `sleep/calm`, or `else` for all the options that have no row yet.
fn read_row_options(
  edit input: Scanner,
  choice: Choice,
  edit is_covered: List<Bool>,
  edit has_else: Bool,
) -> List<Int> {
  var options = List<Int>()
  at = input.offset()
  if source.eat_keyword(edit input, "else") {
    if replace(edit has_else, true) { fail repeated(input, Name { text: "else", at }) }
    for option, edit covered in is_covered {
      if not replace(edit covered, true) { options.push(option) }
    }

    return options
  }

  for name in source.read_names(edit input, "an option", "/") {
    option = conditions.find_option(input, choice, name)
    if replace(edit is_covered[option], true) { fail repeated(input, name) }
    options.push(option)
  }

  options
}

fn read_new_name(edit input: Scanner, scope: Scope) -> Text {
  name = source.read_name(edit input, "a name")
  if scope.words.has(name.text) { fail repeated(input, name) }
  name.text
}

fn read_distinct_names(edit input: Scanner, what: Str) -> List<Text> {
  var seen = Set<Text>()
  for name in source.read_names(edit input, what, ",") {
    if seen.has(name.text) { fail repeated(input, name) }
    seen.add(name.text)
  }

  seen.keys()
}

fn repeated(input: Scanner, name: Name) -> scan.ParseError {
  input.error_at(name.at, "\"{name.text}\" is given twice")
}
