import ./script

const header = """
  choice goal: sleep, focus, calm
  never goal is calm
  word aim by goal
    sleep: rest
    focus:
    calm: be
  script
  """

fn unheard_lines(text: Str) -> List<Int> {
  unheard(script.parse("{header}\n{text}")).map(place => place.line - 7)
}

expect unheard_lines("a\n[if goal is calm]\n  b | c\n[end]") == [3]
expect unheard_lines("[if goal is sleep/focus] a\n[else] b [end]") == [2]
expect unheard_lines(`[if goal is calm]{aim}[end]`) == [1]

// Neither blank space nor a substitution's other rows are worth a warning.
expect unheard_lines("[if goal is calm]\n[end]").is_empty()
expect unheard_lines(`[if goal is sleep]{aim}[end] [if goal is focus]{aim}[end]`).is_empty()
