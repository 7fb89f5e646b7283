// Types out one of the model's scripts, as README.md says that a writer should.

import ./model { Node, Rule, Sample, Word }

type Typist { sample: Sample, out: Text = "", is_in_row: Bool = false }

pub fn source(sample: Sample) -> Text {
  var typist = Typist { sample }
  typist.declarations()
  typist.nodes(sample.nodes)
  typist.out
}

fn Typist.add(edit self, text: Str) { @out.add(text) }

fn Typist.declarations(edit self) {
  sample = @sample
  for choice in sample.choices { @add("choice {choice.name}: {choice.options.join(", ")}\n") }
  if not sample.tones.is_empty() { @add("tones: {sample.tones.join(", ")}\n") }
  for word in sample.words { @word(word) }
  for rule in sample.impossible { @add("never {@spelled(rule)}\n") }
  @add("script\n")
}

fn Typist.word(edit self, word: Word) {
  @add("word {word.name} by {@sample.choices[word.choice].name}\n")
  @is_in_row = true
  for row in word.rows {
    @add(
      if row.options is some(listed) { "  {@listed(word.choice, listed)}: " } else { "  else: " }
    )
    @nodes(row.nodes)
    @add("\n")
  }

  @is_in_row = false
}

fn Typist.nodes(edit self, nodes: [Node]) {
  for node in nodes {
    match node {
      :text(text) => @add(if @is_in_row { text.replace("\n", " ") } else { text })
      :pause(length) => @add("[pause {length}s]")
      :cut => @add("|")
      :option(choice) => @add("\{{@sample.choices[choice].name}}")
      :word(word) => @add("\{{@sample.words[word].name}}")
      :tone(tone, inner) => {
        @add("<{tone}>")
        @nodes(inner)
        @add("</{tone}>")
      }
      :branches(branches, otherwise) => @branches(branches, otherwise)
    }
  }
}

fn Typist.branches(edit self, branches: [(Rule, List<Node>)], otherwise: [Node]) {
  for at, (rule, inner) in branches {
    @add("[{if at == 0 { "if" } else { "else if" }} {@spelled(rule)}]")
    @nodes(inner)
  }

  if not otherwise.is_empty() or branches.size > 1 { @add("[else]") }
  @nodes(otherwise)
  @add("[end]")
}

// It has no parentheses around an `and` that's inside an `or`, since `and` binds more tightly.
fn Typist.spelled(self, rule: Rule) -> Text {
  match rule {
    :is_one_of(choice, options) => "{@sample.choices[choice].name} is {@listed(choice, options)}"
    :is_none_of(choice, options) =>
      "{@sample.choices[choice].name} is not {@listed(choice, options)}"
    :opposite(inner) => "not {@enclosed(inner)}"
    :all(parts) => parts.map(part => @enclosed(part)).join(" and ")
    :any(parts) => parts.map(part => @spelled(part)).join(" or ")
  }
}

fn Typist.enclosed(self, rule: Rule) -> Text {
  if rule is :all(_) | :any(_) { "({@spelled(rule)})" } else { @spelled(rule) }
}

fn Typist.listed(self, choice: Int, options: [Int]) -> Text {
  options.map(option => @sample.choices[choice].options[option]).join("/")
}
