// Reads the program's printed text as a person would, with none of the program's code.

pub data Line { verb: Text, subject: Text, rest: Text }

// Columns are two spaces or more apart, and the last may be missing.
pub fn Line.of(text: Str) -> Line {
  cells = text.split_text("  ").filter(cell => not cell.is_blank()).map(cell => cell.trim())
  if cells.size is not 2 | 3 { panic("a line has two or three columns") }
  Line { verb: cells[0], subject: cells[1], rest: cells.get(2) else "" }
}

// Whether a listener with these answers meets the printed condition.
pub fn fits(condition: Str, answers: Map<Text, Text>) -> Bool {
  // The innermost parentheses are replaced by their verdict first.
  if condition.cut(')') is (start, some(after)) and start.cut_last('(') is (before, some(inner)) {
    return fits("{before}{fits(inner, answers)}{after}", answers)
  }

  condition.split_text(" or ").any(alternative => {
    alternative.split_text(" and ").all(part => part_fits(part.words().list(), answers))
  })
}

fn part_fits(words: [Str], answers: Map<Text, Text>) -> Bool {
  match words {
    ["true"] => true
    ["false"] => false
    ["not", ..] => not part_fits(words[1..], answers)
    [choice, "is", options] => options.split('/').has(answers[choice])
    [choice, "is", "not", options] => not options.split('/').has(answers[choice])
    else => panic("a printed condition is one that a script could have")
  }
}
