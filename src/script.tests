import scan
import ./model
import ./phrase { Stretch }

const header = "choice goal: sleep, focus, calm\ntones: soft\n"

test "declarations come before the spoken text" {
  script = parse("# Welcome\n{header}\nnever goal is calm\nscript\nHello |")
  expect script.choices == [Choice { name: "goal", options: ["sleep", "focus", "calm"] }]
  expect script.impossible == [Condition.chose(0, [2])]
  expect script.passages.size == 2 and script.passages[1].content is :cut
}

expect parse("script").passages.is_empty()

// What is said for each goal, by a script with no cuts.
fn told(text: Str) -> List<Text> {
  passages = parse("{header}{text}").passages
  [0, 1, 2].map(goal => {
    pieces = passages.flat_map(passage => {
      if passage.when.holds([goal]) and passage.content is :say(said) { copy said } else { [] }
    })

    Stretch.of(pieces).phrase.map(said => said.written()) else ""
  })
}

expect told("script\nFor \{goal}.") == ["For sleep.", "For focus.", "For calm."]

test "a word's rows can be empty, and can hold marks and earlier words" {
  words = "word aim by goal\n  sleep:\n\n  # note\n  else: <soft>\{goal}</soft> now\n"
  expect told("{words}script\nFind \{aim}")
    == ["Find", "Find <soft>focus</soft> now", "Find <soft>calm</soft> now"]
}

test "a substitution joins the text that it touches, and takes on its tone" {
  expect told("word s by goal\n sleep/calm: s\n focus:\nscript\n<soft>breath\{s},</soft>")
    == ["<soft>breaths,</soft>", "<soft>breath,</soft>", "<soft>breaths,</soft>"]
}

test "a comment or a row ends at any kind of line break" {
  end = each("\n", "\r\n", "\r", "\u{b}", "\u{c}", "\u{85}", "\u{2028}", "\u{2029}")
  expect told("script\nDo\n# Stress this.{end}not\nhurry.")[0] == "Do not hurry."
  expect told("word aim by goal\n sleep: rest{end} focus: think\n else: be\nscript\n\{aim}")
    == ["rest", "think", "be"]
}

test "a line is spoken or refused, unless it's blank or a comment" {
  marks = List.filled_by(each(0..=4), _ => each(" ", "\u{a0}", "#", `\#`, "1"))
  line = marks.join("")
  text = "script\nDo\n{line}\nrest"
  if model.is_blank_or_comment(line) {
    expect told(text)[0] == "Do rest"
  } else if marks.find("#") is some(at) {
    column = marks[..at].join("").char_count() + 1
    expect parse("{header}{text}") fails scan.ParseError { line: 5, column, .. }
  } else {
    expect told(text)[0] == "Do {line.replace("\u{a0}", " ")} rest".words().list().join(" ")
  }
}

test "no kind of space at the ends of a row is part of it" {
  space = each(" ", "\u{a0}", "\u{3000}")
  expect told("word s by goal\n else:{space}s{space}\nscript\nbreath\{s}.")[0] == "breaths."
}

test "a word is accepted just if each option has one row, and no row follows an else" {
  labels = List.filled_by(each(0..=4), _ => each("sleep", "focus", "calm", "sleep/calm", "else"))
  named = labels.flat_map(label => label.split('/').list())
  is_complete = if labels.find("else") is some(at) {
    at == labels.size - 1
  } else {
    named.size == 3
  }

  text = "{header}word aim by goal\n{labels.map(label => " {label}: be\n").join("")}script"
  if is_complete and Set.of(named).size == named.size {
    _ = parse(text)
  } else {
    expect parse(text) fails scan.ParseError { .. }
  }
}

test "a row for each day that says the day doesn't make a passage for each pair of days" {
  days = List.filled_by(365, day => "{day + 1}")
  rows = days.map(day => " {day}: Day \{day}, tip {day}.\n").join("")
  script = parse("choice day: {days.join(", ")}\nword tip by day\n{rows}script\n\{tip}")
  expect script.passages.size <= 5 * days.size
}

test "however words on one choice are built on each other, their passages only add up" {
  forms = [
    " sleep: @ a\n focus: @ b\n calm: @ c",
    " sleep: <soft>@</soft> |\n else: @",
    " else: [if goal is sleep] @ a [else if goal is calm] @ b [else] @ [end]",
    " else: [if not goal is focus] @ [end] [if goal is not sleep and goal is focus] @ [end]",
  ]

  chosen = [forms[each(0..4)], forms[each(0..4)]]
  var text = "{header}word w0 by goal\n else: be\n"
  for n in 1..=10 {
    text.add("word w{n} by goal\n{chosen[n % 2].replace("@", "\{w{n - 1}}")}\n")
  }

  passages = parse("{text}script\n\{w10}").passages
  reached = passages.count(passage => [0, 1, 2].any(goal => passage.when.holds([goal])))
  expect passages.size <= 2 * reached
}

test "a mistake is named and placed" {
  (text, line, message) = each(
    ("Hello", 3, `expected "choice", "tones", "never", "word" or "script"`),
    ("script Hello", 3, "expected the end of the line"),
    ("choice goal: a", 3, `"goal" is given twice`),
    ("choice time: am, pm, am", 3, `"am" is given twice`),
    ("choice time:", 3, "expected an option"),
    ("choice time: am pm", 3, "expected the end of the line"),
    ("never time is am", 3, `there is no choice called "time"`),
    ("word aim by goal\n  sleep/calm: rest\nscript", 3, "aim has no row for focus"),
    ("word aim by goal\n  else: rest\n  calm: be", 5, `"calm" is given twice`),
    ("word aim by goal\n  else: rest\n  else: be", 5, `"else" is given twice`),
    ("word aim goal", 3, `expected "by"`),
    ("word goal by goal", 3, `"goal" is given twice`),
    ("word aim by goal\n  else: \{aim}", 4, `there is no word or choice called "aim"`),
    ("word aim by goal\n  else: <soft>a\n  b</soft>", 4, "this tone has no </soft>"),
    ("script\n# note\n\n<loud>Hi</loud>", 6, `there is no tone called "loud"`),
  )

  expect parse("{header}{text}") fails scan.ParseError { message, line, .. }
}
