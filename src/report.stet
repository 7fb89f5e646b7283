// Lays out a compiled program for people to read.

import unicode
import ./conditions { Condition }
import ./phrase { Phrase }
import ./program { Action, Program }

pub fn full(program: Program) -> Text { "{recording_list(program)}\n{playback_program(program)}" }

// What the program plays to one listener, with each recording's words.
pub fn playback(program: Program, listener: [Int]) -> Text {
  columns(program.actions_for(listener).map(action => {
    action_row(
      action,
      if action is :play(name) { shown(program.recordings.needed[name]) } else { "" },
    )
  }))
}

fn recording_list(program: Program) -> Text {
  list = program.recordings
  new_count = list.to_record().size
  rows = list.needed.map((name, said) => {
    row(if list.existing.has(name) { "reuse" } else { "record" }, name, shown(said))
  })

  "RECORDING LIST: {new_count} to record, {rows.size - new_count} to reuse\n{columns(rows)}"
}

fn playback_program(program: Program) -> Text {
  var out = "PLAYBACK PROGRAM\n"
  for choice in program.choices {
    out.add("choice {choice.name}: {choice.options.join(", ")}\n")
  }

  for rule in program.impossible { out.add("never {rule.written(program.choices)}\n") }

  rows = program.steps.map(each => {
    is_for_all = each.when == Condition.always()
    action_row(each.action, if is_for_all { "" } else { "if {each.when.written(program.choices)}" })
  })

  out + columns(rows)
}

// Marks that set the direction of text are left out, since a table would print some as U+FFFD.
fn shown(said: Phrase) -> Text {
  written = said.written()
  unicode.split_where(written, char => char.is_unsafe_to_print()).join("")
}

fn action_row(action: Action, remark: Str) -> List<Text> {
  match action {
    :play(name) => row("play", name, remark)
    :pause(length) => row("pause", phrase.written_seconds(length), remark)
  }
}

fn row(verb: Str, subject: Str, rest: Str) -> List<Text> { [verb, subject, rest] }

fn columns(rows: [List<Text>]) -> Text { unicode.format_table(rows, [:left, :left, :left]) }
