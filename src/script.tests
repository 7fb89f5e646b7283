import scan

const header = "choice goal: sleep, focus, calm\ntones: soft\n"

test "declarations come before the spoken text" {
  script = parse("# Welcome\n{header}\nnever goal is calm\nscript\nHello |")
  expect script.choices == [Choice { name: "goal", options: ["sleep", "focus", "calm"] }]
  expect script.impossible == [Condition.chose(0, [2])]
  expect script.passages.size == 2 and script.passages[1].content is :cut
}

expect parse("script").passages.is_empty()

test "a mistake is named and placed" {
  (text, line, message) = each(
    ("Hello", 3, `expected "choice", "tones", "never" or "script"`),
    ("script Hello", 3, "expected the end of the line"),
    ("choice goal: a", 3, `"goal" is given twice`),
    ("choice time: am, pm, am", 3, `"am" is given twice`),
    ("choice time:", 3, "expected an option"),
    ("choice time: am pm", 3, "expected the end of the line"),
    ("never time is am", 3, `there is no choice called "time"`),
    ("script\n# note\n\n<loud>Hi</loud>", 6, `there is no tone called "loud"`),
  )

  expect parse("{header}{text}") fails scan.ParseError { message, line, .. }
}
