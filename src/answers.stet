// Turns answers such as `goal=sleep` into a listener.

import unicode
import ./program { Program }

pub data BadAnswers { message: Text }

// Fails unless there is one answer for each choice, and the script allows them together.
pub fn listener_for(program: Program, answers: [Text]) -> List<Int> {
  // The playback program says nothing about a listener who is ruled out.
  claim if succeeds {
    result.size == program.choices.size
      and every rule in program.impossible { not rule.is_met(result) }
  }

  var given = Map<Text, Int>()
  for answer in answers {
    normal = unicode.nfc(answer)
    (name, some(option)) = normal.cut('=') else fail bad("expected CHOICE=OPTION, not \"{answer}\"")
    choice = program.choices.first_where(each => each.name == name)
      else fail bad("there is no choice called \"{name}\"")
    if given.has(name) { fail bad("{name} is given twice") }
    given[name] =
      choice.options.find(option) else fail bad("\"{option}\" isn't an option of {name}")
  }

  listener = program.choices.map(choice => {
    given.get(choice.name) else fail bad("expected {choice.name}={choice.options.join("|")}")
  })

  if program.impossible.first_where(rule => rule.holds(listener)) is some(rule) {
    fail bad("the script says: never {rule.written(program.choices)}")
  }

  listener
}

fn bad(message: Str) -> BadAnswers { BadAnswers { message } }
