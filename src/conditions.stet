// What a listener chooses, and conditions on it.
//
// Choices and options are known by their positions. A listener is a list with an option for each
// choice.

import scan { Scanner }
import ./source { Name }

pub data Choice { name: Text, options: List<Text> }

pub type Condition =
  | chose(choice: Int, options: List<Int>)  // The listener chose one of these options.
  | opposite(Condition)
  | all_of(List<Condition>)
  | any_of(List<Condition>)

pub fn Condition.always() -> Condition { :all_of([]) }

// Like `:all_of` and `:any_of`, but a single part stands for itself.
pub fn Condition.all(take parts: List<Condition>) -> Condition {
  if parts.size == 1 { parts.remove(0) } else { :all_of(parts) }
}

pub fn Condition.any(take parts: List<Condition>) -> Condition {
  if parts.size == 1 { parts.remove(0) } else { :any_of(parts) }
}

// For proofs, a listener has an option even for a choice that doesn't exist.
pub spec fn option_of(listener: [Int], choice: Int) -> Int { listener.get(choice) else 0 }

pub spec fn Condition.is_met(self, listener: [Int]) -> Bool {
  match self {
    :chose(choice, options) => options.has(option_of(listener, choice))
    :opposite(inner) => not inner.is_met(listener)
    :all_of(parts) => every part in parts { part.is_met(listener) }
    :any_of(parts) => any part in parts { part.is_met(listener) }
  }
}

pub fn Condition.holds(self, listener: [Int]) -> Bool {
  claim result == @is_met(listener)

  match self {
    :chose(choice, options) => options.has(listener[choice])
    :opposite(inner) => not inner.holds(listener)
    :all_of(parts) => parts.all(part => part.holds(listener))
    :any_of(parts) => parts.any(part => part.holds(listener))
  }
}

// Reads a condition such as `goal is sleep/calm and not (time is morning or level is not new)`.
pub fn read(edit input: Scanner, choices: [Choice]) -> Condition {
  var alternatives = List<Condition>()
  loop {
    var parts: List<Condition> = [read_part(edit input, choices)]
    while source.eat_keyword(edit input, "and") { parts.push(read_part(edit input, choices)) }
    alternatives.push(Condition.all(parts))
    if not source.eat_keyword(edit input, "or") { return Condition.any(alternatives) }
  }
}

fn read_part(edit input: Scanner, choices: [Choice]) -> Condition {
  max_depth 501  // The outermost part isn't nested in anything.

  if source.eat_keyword(edit input, "not") { return :opposite(read_part(edit input, choices)) }
  if source.eat_mark(edit input, "(") {
    inner = read(edit input, choices)
    source.expect_mark(edit input, ")")
    return inner
  }

  choice = read_known_choice(edit input, choices)
  if not source.eat_keyword(edit input, "is") { fail input.error(`expected "is"`) }
  is_negated = source.eat_keyword(edit input, "not")
  names = source.read_names(edit input, "an option", "/")
  chose = Condition.chose(choice, names.map(name => find_option(input, choices[choice], name)))
  if is_negated { :opposite(chose) } else { chose }
}

pub fn read_known_choice(edit input: Scanner, choices: [Choice]) -> Int {
  name = source.read_name(edit input, "a choice")
  choices.find_where(choice => choice.name == name.text)
    else fail input.error_at(name.at, "there is no choice called \"{name.text}\"")
}

pub fn find_option(input: Scanner, choice: Choice, name: Name) -> Int {
  choice.options.find(name.text)
    else fail input.error_at(name.at, "\"{name.text}\" isn't an option of {choice.name}")
}

// The condition as a script would spell it, unless it has a list with no parts.
pub fn Condition.written(self, choices: [Choice]) -> Text {
  match self {
    :chose(choice, options) => written_test(choices[choice], "is", options)
    :opposite(:chose(choice, options)) => written_test(choices[choice], "is not", options)
    :opposite(inner) => "not ({inner.written(choices)})"
    :all_of(parts) => parts.map(part => part.written_as_part(choices)).join(" and ")
    :any_of(parts) => parts.map(part => part.written_as_part(choices)).join(" or ")
  }
}

fn Condition.written_as_part(self, choices: [Choice]) -> Text {
  if self is :all_of(_) | :any_of(_) { "({@written(choices)})" } else { @written(choices) }
}

fn written_test(choice: Choice, verb: Str, options: [Int]) -> Text {
  names = options.map(option => choice.options[option][..])
  "{choice.name} {verb} {names.join("/")}"
}
