// reclist turns a branching spoken script into recordings and a program that plays them.

import cli
import io
import scan
import system
import ./answers
import ./expand
import ./export
import ./program { Program }
import ./recorded
import ./recordings { Recordings }
import ./report
import ./script
import ./warnings

// Turns a branching spoken script into a recording list and a playback program.
data Options {
  command: Command,
  recorded: cli.File?,         // reuse the recordings that this file lists
  span: Bool,                  // let one of those recordings stand for several phrases in a row
  retakes: List<cli.AnyText>,  // record this spoiled take again, under the same name
}

type Command =
  | compile(script: cli.File, Format)  // print the recording list and the playback program
  | todo(script: cli.File)  // print just what's left to record, as lines for the --recorded file
  // print what one listener hears, given CHOICE=OPTION
  | play(script: cli.File, answers: List<Text>)

data Format {
  json: Bool,  // print them as JSON, for an app
}

Options is cli.Cli {
  command as "COMMAND", recorded as "--recorded FILE", retakes as "--retake NAME"
}

// A mistake in one of the user's files. The message says where it is.
data Mistake { message: Text }

// A name that was given to --retake, but that isn't in the --recorded file.
data UnknownTake { name: Text }

// Reads a file, and words what `parse` finds wrong with it.
fn read_file<T: Owned>(file: cli.File, parse: fn(Str) -> T fails scan.ParseError | TooDeep) -> T {
  text = io.read_text(file.path())
  parse(text) catch e {
    fail match e {
      scan.ParseError(at) => Mistake { message: "{file}:{at.line}:{at.column}: {at.message}" }
      TooDeep(_) => Mistake { message: "{file}: marks or parentheses are nested too deeply" }
    }
  }
}

fn compile(file: cli.File, options: Options) -> Program {
  parsed = read_file(file, text => script.parse(text))
  takes = if options.recorded is some(list) {
    read_file(list, text => recorded.parse(text))
  } else {
    Recordings()
  }

  retakes = Set.of(options.retakes.map(name => name.text()))
  for name in retakes {
    if not takes.has(name) { fail UnknownTake { name } }
  }

  compiled = program.compile(parsed, takes, options.span, retakes) catch expand.NoListeners(_) {
    fail Mistake { message: "{file}: the \"never\" lines rule out every listener" }
  }

  for at in warnings.unheard(parsed) {
    io.print_error("{file}:{at.line}:{at.column}: warning: no listener can come to this")
  }

  for name, said in warnings.wordless(compiled.recordings.to_record()) {
    io.print_error("{file}: warning: {name} is just \"{said.plain()}\". Is a cut misplaced?")
  }

  if options.recorded is some(list) {
    for name in warnings.unlisted(retakes, compiled.recordings) {
      io.print_error(
        "{list}: warning: {name} isn't in the recording list and won't be recorded again, "
          + "so delete its line"
      )
    }
  }

  compiled
}

fn run(options: Options) -> Text {
  match options.command {
    :compile(file, format) => {
      compiled = compile(file, options)
      if format.json { export.to_json(compiled) } else { report.full(compiled) }
    }
    :todo(file) => recorded.written(compile(file, options).recordings.to_record())
    :play(file, given) => {
      compiled = compile(file, options)
      report.playback(compiled, answers.listener_for(compiled, given))
    }
  }
}

fn main() -> u8 {
  options = cli.read<Options>("reclist", reject_repeats: true) catch e { return cli.report(e) }
  output = run(options) catch e {
    return match e {
      Mistake(mistake) => io.report(1, system.unquoted_line(mistake.message))
      answers.BadAnswers(bad) => io.report(2, "reclist: {system.unquoted_line(bad.message)}")
      UnknownTake(unknown) => {
        name = system.unquoted_line("\"{unknown.name}\"")
        io.report(2, "reclist: --retake: no --recorded file lists {name}")
      }
      io.Error(cause) => io.report(2, "reclist: {cause}")
    }
  }

  io.with_stdout(add => add(output)) catch e {
    return io.report(3, "reclist: output was lost: {e}")
  }

  0
}
