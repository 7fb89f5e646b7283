import scan

const sample: List<Choice> = [
  Choice { name: "goal", options: ["sleep", "focus", "calm"] },
  Choice { name: "time", options: ["morning", "evening"] },
]

fn parse(text: Str) -> Condition {
  var input = scan.new(text)
  condition = read(edit input, sample)
  source.expect_line_end(edit input)
  condition
}

// Has a 1 for each listener who meets the condition: sleep in the morning, sleep in the evening,
// focus in the morning, and so on.
fn truth_table(text: Str) -> Text {
  condition = parse(text)
  var table = ""
  for goal in 0..3 {
    for time in 0..2 {
      table.add(if condition.holds([goal, time]) { "1" } else { "0" })
    }
  }

  table
}

expect truth_table("goal is sleep") == "110000"
expect truth_table("goal is sleep/calm") == "110011"
expect truth_table("goal is not sleep/calm") == "001100"
expect truth_table("not goal is sleep and time is evening") == "000101"
expect truth_table("goal is sleep or goal is focus and time is evening") == "110100"
expect truth_table("(goal is sleep or goal is focus) and time is evening") == "010100"

test "a condition is written as it's read" {
  text = each(
    "goal is not sleep/calm",
    "(goal is sleep and time is evening) or goal is calm",
    "not (goal is sleep or time is evening) and goal is calm",
  )

  expect parse(text).written(sample) == text
}

test "a mistake is named and placed" {
  (text, column, message) = each(
    ("mood is low", 1, `there is no choice called "mood"`),
    ("goal is sleep/run", 15, `"run" isn't an option of goal`),
    ("goal = sleep", 6, `expected "is"`),
    ("goal is and", 9, "expected an option"),
    ("(goal is sleep", 15, `expected ")"`),
    ("", 1, "expected a choice"),
  )

  expect parse(text) fails scan.ParseError { message, column, .. }
}

expect parse("(".repeat(100_000)) fails TooDeep {}
