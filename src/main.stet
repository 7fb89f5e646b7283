// reclist turns a branching spoken script into recordings and a program that plays them.

import cli
import io
import scan
import system
import ./answers
import ./expand
import ./export
import ./program { Program }
import ./recorded
import ./recordings { RecordingList, Recordings }
import ./report
import ./script { Script }
import ./warnings

// Turns a branching spoken script into a recording list and a playback program.
data Options {
  command: Command,
  recorded: cli.File?,         // reuse the recordings that this file lists
  span: Bool,                  // let one of those recordings stand for several phrases in a row
  retakes: List<cli.AnyText>,  // record this spoiled take again, under the same name
}

type Command =
  | compile(script: cli.File, Format)  // print the recording list and the playback program
  | todo(script: cli.File)  // print just what's left to record, as lines for the --recorded file
  // print what one listener hears, given CHOICE=OPTION
  | play(script: cli.File, answers: List<Text>)

data Format {
  json: Bool,  // print them as JSON, for an app
}

Options is cli.Cli {
  command as "COMMAND", recorded as "--recorded FILE", retakes as "--retake NAME"
}

// A mistake in one of the user's files. The message says where it is.
data Mistake { message: Text }

// A name that was given to --retake, but that isn't in the --recorded file.
data UnknownTake { name: Text }

// Reads a file, and words what `parse` finds wrong with it.
fn read_file<T: Owned>(file: cli.File, parse: fn(Str) -> T fails scan.ParseError | TooDeep) -> T {
  text = io.read_text(file.path())
  parse(text) catch e {
    fail match e {
      scan.ParseError(at) => Mistake { message: "{file}:{at.line}:{at.column}: {at.message}" }
      TooDeep(_) => Mistake { message: "{file}: marks or parentheses are nested too deeply" }
    }
  }
}

fn read_takes(list: cli.File?) -> Recordings {
  file = list else return Recordings()
  read_file(file, text => recorded.parse(text))
}

// Fails at the first name that isn't a take's.
fn known_retakes(names: [cli.AnyText], takes: Recordings) -> Set<Text> {
  retakes = Set.of(names.map(name => name.text()))
  for name in retakes {
    if not takes.has(name) { fail UnknownTake { name } }
  }

  retakes
}

fn warn_of_script(file: cli.File, parsed: Script, list: RecordingList) {
  for at in warnings.unheard(parsed) {
    io.print_error("{file}:{at.line}:{at.column}: warning: no listener can come to this")
  }

  for name, said in warnings.wordless(list.to_record()) {
    io.print_error("{file}: warning: {name} is just \"{said.plain()}\". Is a cut misplaced?")
  }
}

fn warn_of_retakes(file: cli.File, retakes: Set<Text>, list: RecordingList) {
  for name in warnings.unlisted(retakes, list) {
    io.print_error(
      "{file}: warning: {name} isn't in the recording list and won't be recorded again, "
        + "so delete its line"
    )
  }
}

fn Command.output(self, compiled: Program) -> Text {
  match self {
    :compile(_, format) => if format.json {
      export.to_json(compiled)
    } else {
      report.full(compiled)
    }
    :todo(_) => recorded.written(compiled.recordings.to_record())
    :play(_, given) => report.playback(compiled, answers.listener_for(compiled, given))
  }
}

fn run(options: Options) -> Text {
  file = match options.command {
    :compile(named, _) | :todo(named) | :play(named, _) => named
  }

  parsed = read_file(file, text => script.parse(text))
  takes = read_takes(options.recorded)
  retakes = known_retakes(options.retakes, takes)
  compiled = program.compile(parsed, takes, options.span, retakes) catch expand.NoListeners(_) {
    fail Mistake { message: "{file}: the \"never\" lines rule out every listener" }
  }

  warn_of_script(file, parsed, compiled.recordings)
  if options.recorded is some(list) { warn_of_retakes(list, retakes, compiled.recordings) }
  options.command.output(compiled)
}

fn main() -> u8 {
  options = cli.read<Options>("reclist", reject_repeats: true) catch e { return cli.report(e) }
  output = run(options) catch e {
    return match e {
      Mistake(mistake) => io.report(1, system.unquoted_line(mistake.message))
      answers.BadAnswers(bad) => io.report(2, "reclist: {system.unquoted_line(bad.message)}")
      UnknownTake(unknown) => {
        name = system.unquoted_line("\"{unknown.name}\"")
        io.report(2, "reclist: --retake: no --recorded file lists {name}")
      }
      io.Error(cause) => io.report(2, "reclist: {cause}")
    }
  }

  io.with_stdout(add => add(output)) catch e {
    return io.report(3, "reclist: output was lost: {e}")
  }

  0
}
