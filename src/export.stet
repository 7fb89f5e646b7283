// A compiled program as JSON, for the app that plays it. README.md describes the format.

import json { Json, RawJson }
import ./conditions { Choice, Condition }
import ./program { Program }

data Export {
  choices: Map<Text, List<Text>>,
  never_when: List<RawJson>,
  recordings: List<Recording>,
  steps: List<ExportedStep>,
}

data Recording { name: Text, words: Text, reused: Bool }
data ExportedStep { when: RawJson, play: Text? = none, pause_ms: Int? = none }
data Chose { choice: Text, options: List<Text> }

Export is Json { never_when as "never" }
Chose is Json

pub fn to_json(program: Program) -> Text {
  list = program.recordings
  export = Export {
    choices: Map.of(program.choices, choice => (choice.name, choice.options)),
    never_when: program.impossible.map(rule => test_for(rule, program.choices)),
    recordings: list.needed.map((name, said) => {
      Recording { name, words: said.written(), reused: list.existing.has(name) }
    }),
    steps: program.steps.map(each => {
      when = test_for(each.when, program.choices)
      match each.action {
        :play(name) => ExportedStep { when, play: name }
        :pause(length) => ExportedStep { when, pause_ms: length.units }
      }
    }),
  }

  "{json.encode(export)}\n"
}

// This is written a level at a time, since a script can nest deeper than `json.encode_deep` allows.
fn test_for(condition: Condition, choices: [Choice]) -> RawJson {
  object = json.object()
  test = match condition {
    :chose(choice, options) => {
      names = options.map(option => choices[choice].options[option])
      object.put("chose", Chose { choice: choices[choice].name, options: names })
    }
    :opposite(inner) => object.json("not", test_for(inner, choices))
    :all_of(parts) => object.json_list("all", parts.map(part => test_for(part, choices)))
    :any_of(parts) => object.json_list("any", parts.map(part => test_for(part, choices)))
  }

  test.finish_raw()
}
