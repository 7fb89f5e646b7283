// Reads a whole script: its declarations, and then what is spoken.

import scan { Scanner }
import ./conditions { Choice, Condition }
import ./markup { Passage, Scope }
import ./source { Name }

pub data Script {
  choices: List<Choice>,
  impossible: List<Condition>,  // No listener meets any of these.
  passages: List<Passage>,
  text: Text,  // The passages' offsets refer to this.
}

pub fn parse(file: Str) -> Script {
  text = source.clean(file)
  var input = scan.new(text)
  var scope = Scope {}, tones = List<Text>(), impossible = List<Condition>()
  loop {
    _ = input.skip_to_token()
    if source.eat_keyword(edit input, "script") { break }

    if source.eat_keyword(edit input, "choice") {
      read_choice(edit input, edit scope)
    } else if source.eat_keyword(edit input, "tones") {
      source.expect_mark(edit input, ":")
      tones.append(read_distinct_names(edit input, "a tone"))
      scope.tones = tones
    } else if source.eat_keyword(edit input, "never") {
      impossible.push(conditions.read(edit input, scope.choices))
    } else {
      fail input.error(`expected "choice", "tones", "never" or "script"`)
    }

    source.expect_line_end(edit input)
  }

  source.expect_line_end(edit input)
  passages = markup.read(edit input, scope, :rest_of_file)
  Script { choices: scope.choices, impossible, passages, text }
}

// Reads `goal: sleep, focus`.
fn read_choice(edit input: Scanner, edit scope: Scope) {
  name = read_new_name(edit input, scope)
  source.expect_mark(edit input, ":")
  options = read_distinct_names(edit input, "an option")
  scope.choices.push(Choice { name, options })
}

fn read_new_name(edit input: Scanner, scope: Scope) -> Text {
  name = source.read_name(edit input, "a name")
  if scope.choices.any(choice => choice.name == name.text) { fail repeated(input, name) }
  name.text
}

fn read_distinct_names(edit input: Scanner, what: Str) -> List<Text> {
  var seen = Set<Text>()
  for name in source.read_names(edit input, what, ",") {
    if seen.has(name.text) { fail repeated(input, name) }
    seen.add(name.text)
  }

  seen.keys()
}

fn repeated(input: Scanner, name: Name) -> scan.ParseError {
  input.error_at(name.at, "\"{name.text}\" is given twice")
}
