import scan
import ./phrase { Stretch }

fn parse(text: Str, extent: Extent = :rest_of_file) -> List<Passage> {
  var input = scan.new(text)
  choices: List<Choice> = [Choice { name: "goal", options: ["sleep", "focus", "calm"] }]
  read(edit input, Scope { choices, tones: some(["soft", "slow", "pos\u{e9}"]) }, extent)
}

// What the listener with this goal is told, with each cut shown as a word.
fn told(text: Str, goal: Int = 0) -> Text {
  pieces = parse(text).filter(passage => passage.when.holds([goal])).flat_map(passage => {
    match passage.content {
      :say(said) => copy said
      :cut => [:space, :text(TonedText { text: "/" }), :space]
    }
  })

  Stretch.of(pieces).phrase.map(said => said.written()) else ""
}

expect told("  One\n\ntwo\u{a0}|three.\t") == "One two / three."
expect told("In[pause 1.50s]out") == "In [pause 1.5s] out"
expect told(`\[1\] a\|b \\`) == `\[1\] a\|b \\`
expect told("<soft>a</soft> <soft>b <slow>c</slow></soft>") == "<soft>a b <slow>c</slow></soft>"
expect told("<soft>a | b</soft>") == "<soft>a</soft> / <soft>b</soft>"
expect told("<pose\u{301}>a</pose\u{301}>") == "<pos\u{e9}>a</pos\u{e9}>"
expect parse("a\n[oops", :rest_of_line).size == 1

test "the first branch that fits is taken" {
  text = "[if goal is sleep]a[else if goal is sleep/focus]b[else]c[end]!"
  expect [0, 1, 2].map(goal => told(text, goal)) == ["a!", "b!", "c!"]
}

test "branches nest, and hold cuts and tones" {
  text = "a [if goal is not sleep] <soft>b [if goal is calm] c </soft>[end] [end]"
  expect parse(text) fails scan.ParseError { message: "expected [end]", .. }

  mended = "a [if goal is not sleep] | <soft>b [if goal is calm] c [end]</soft> [end]"
  expect [0, 1, 2].map(goal => told(mended, goal))
    == ["a", "a / <soft>b</soft>", "a / <soft>b c</soft>"]
}

const bad_time = "expected a time such as 2s or 0.25s, above 0 and with up to 3 decimals"

test "a mistake is named and placed" {
  (text, column, message) = each(
    ("a [if goal is calm] b", 3, "this [if] has no [end]"),
    ("a [end]", 3, "no [if] is open here"),
    ("[if goal is calm][else][else][end]", 24, "expected [end]"),
    ("a <soft>b", 3, "this tone has no </soft>"),
    ("<soft>b</slow>", 8, "expected </soft>"),
    ("b</slow>", 2, "no tone is open here"),
    ("<loud>b</loud>", 2, `there is no tone called "loud"`),
    ("[wait 1s]", 1, "expected [if …], [else], [end] or [pause …]"),
    ("a # why", 3, `a comment needs a line of its own. To say this mark, write \#`),
    ("a ]", 3, `to say this mark, write \]`),
    (`a\n`, 2, `a backslash can only come before one of [ ] { } < > | # \`),
    ("a\u{1b}", 2, "a control character can't be spoken"),
    ("[pause 1]", 8, bad_time),
    ("[pause 0s]", 8, bad_time),
    ("[pause -1s]", 8, bad_time),
    ("[pause 500ms]", 8, bad_time),
    ("[pause 0.0005s]", 8, bad_time),
    ("[pause 99999999999999999999s]", 8, bad_time),
  )

  expect parse(text) fails scan.ParseError { message, column, .. }
}

expect parse("<soft>".repeat(100_000)) fails TooDeep {}
