// Types out one of the model's scripts. Wherever README.md or NOTES.md allows several ways to type
// the same thing, it picks one at random.

import random { Rng }
import unicode
import ./draw
import ./model { Node, Rule, Sample, Studio, Word }
import ./phrase { Seconds }

// Where a letter, a pause, a cut or a substitution that isn't blank was typed below `script`.
pub data Spot { line: Int, column: Int, is_reached: Bool }

pub data Typed { text: Text, spots: List<Spot> }

const spaces: List<Text> = [" ", " ", "  ", "\t", " \t", "\u{a0}", "\u{202f} ", "\u{3000}"]

const line_breaks: List<Text> = [
  "\n",
  "\r\n",
  "\r",
  "\u{b}",
  "\u{c}",
  "\u{85}",
  "\u{2028}",
  "\u{2029}",
]

type Typist {
  sample: Sample,
  rng: Rng,
  out: Text = "",
  is_in_row: Bool = false,
  readers: List<List<Int>> = [],  // the listeners who come to what's being typed
  spots: List<Spot> = [],
}

pub fn script(sample: Sample) -> Typed {
  var typist = Typist { sample, rng: random.new(sample.layout_seed) }
  typist.add_any(["", "", "# never\n", "# A welcome\n\n"])
  typist.declarations()
  typist.readers = sample.listeners()
  typist.nodes(sample.nodes)
  typist.add_any(["", "\n", "\n# The end"])
  Typed { text: typist.finished(), spots: typist.spots }
}

pub fn recorded_file(sample: Sample, studio: Studio) -> Text {
  var typist = Typist { sample, rng: random.new(sample.layout_seed), is_in_row: true }
  for name, sounds in studio {
    typist.add(name)
    typist.blank()
    typist.add(":")
    for sound in sounds {
      typist.text(" ")
      match sound {
        :word(parts) => typist.nodes(parts.map(((text, tones)) => in_tones(text, tones)))
        :pause(length) => typist.pause(length)
      }
    }

    typist.new_line()
  }

  typist.finished()
}

// What was typed, with each line ended by any of Unicode's line breaks.
fn Typist.finished(edit self) -> Text {
  for at, line in replace(edit @out, "").split('\n') {
    if @out.ends_with("\r") { @add(" ") }  // An LF here would be part of the same break.
    if at > 0 { @add_any(line_breaks) }
    if @rng.below(4) == 0 { @add("\u{feff}") }  // A file, or one that was added to it, began here.
    @out.add(line)
  }

  @out
}

fn in_tones(text: Str, tones: [Text]) -> Node {
  if tones.is_empty() { :text(text) } else { :tone(tones[0], [in_tones(text, tones[1..])]) }
}

// Each accented letter is typed as one character, or as a letter and then its accents.
fn Typist.add(edit self, text: Str) {
  for char in text.chars {
    is_split = unicode.is_letter(char) and @rng.below(2) == 0
    @out.add(if is_split { unicode.nfd("{char}") } else { "{char}" })
  }
}

fn Typist.add_any(edit self, spellings: [Text]) { @out.add(draw.one_of(edit @rng, spellings)) }

fn Typist.blank(edit self) {
  if @rng.below(2) == 0 { @add_any(spaces) }
}

fn Typist.padded(edit self, text: Str) {
  @blank()
  @add(text)
  @blank()
}

fn Typist.new_line(edit self) {
  @blank()
  @add("\n")
  if @rng.below(2) == 0 {
    @blank()
    @add_any(["\n", "# a | [end] \\\n", "##\t<b\n", "#\n"])
  }
}

fn Typist.names(edit self, names: [Text], separator: Str) {
  for at, name in names {
    if at > 0 { @add(separator) }
    @padded(name)
  }
}

fn Typist.options(edit self, choice: Int, options: [Int]) {
  @names(options.map(option => @sample.choices[choice].options[option]), "/")
}

fn Typist.declarations(edit self) {
  sample = @sample
  early_tones = @rng.below(sample.tones.size + 1)
  @declare("tones", sample.tones[..early_tones])
  for choice in sample.choices { @declare("choice {choice.name}", choice.options) }
  @declare("tones", sample.tones[early_tones..])

  early_rules = @rng.below(sample.impossible.size + 1)
  for rule in sample.impossible[..early_rules] { @rule_out(rule) }
  for word in sample.words { @word(word) }
  for rule in sample.impossible[early_rules..] { @rule_out(rule) }
  @add("script")
  @new_line()
}

fn Typist.declare(edit self, what: Str, names: [Text]) {
  if names.is_empty() { return }
  @add("{what}:")
  @names(names, ",")
  @new_line()
}

fn Typist.rule_out(edit self, rule: Rule) {
  @add("never ")
  @rule(rule)
  @new_line()
}

fn Typist.word(edit self, word: Word) {
  @add("word {word.name} by {@sample.choices[word.choice].name}")
  @new_line()
  @is_in_row = true
  for row in word.rows {
    @add_any(spaces)
    if row.options is some(listed) { @options(word.choice, listed) } else { @add("else") }
    @add(":")
    @blank()
    @nodes(row.nodes)
    @new_line()
  }

  @is_in_row = false
}

fn Typist.note_spot(edit self) {
  if @is_in_row { return }
  last_line = @out.cut_last('\n').1 else ""
  column = last_line.char_count() + 1
  @spots.push(Spot { line: @out.count("\n") + 1, column, is_reached: not @readers.is_empty() })
}

fn Typist.nodes(edit self, nodes: [Node]) {
  for node in nodes {
    if node is :pause(_) | :cut | :option(_) | :word(_) and not @sample.is_blank([node]) {
      @note_spot()
    }

    match node {
      :text(text) => @text(text)
      :pause(length) => @pause(length)
      :cut => @add("|")
      :option(choice) => @add("\{{@sample.choices[choice].name}}")
      :word(word) => @add("\{{@sample.words[word].name}}")
      :tone(tone, inner) => {
        @add("<{tone}>")
        @nodes(inner)
        @add("</{tone}>")
      }
      :branches(branches, otherwise) => @branches(branches, otherwise)
    }
  }
}

fn Typist.text(edit self, text: Str) {
  for char in text.chars {
    if not char.is_space() { @note_spot() }
    match char {
      '\n' if not @is_in_row => @new_line()
      ' ' | '\n' => @add_any(spaces)
      '[' | ']' | '{' | '}' | '<' | '>' | '|' | '#' | '\\' => @add("\\{char}")
      else => @add("{char}")
    }
  }
}

fn Typist.pause(edit self, length: Seconds) {
  @add("[pause ")
  @add_any([length.text(), length.text().without_trailing_zeros()])
  @add("s]")
}

fn Typist.branches(edit self, branches: [(Rule, List<Node>)], otherwise: [Node]) {
  everyone = copy @readers
  var left = copy everyone
  for at, (rule, inner) in branches {
    @add(if at == 0 { "[if " } else { "[else if " })
    @rule(rule)
    @add("]")
    @readers = left.filter(listener => rule.fits(listener))
    left.retain(listener => not rule.fits(listener))
    @nodes(inner)
  }

  if not otherwise.is_empty() or @rng.below(2) == 0 { @add("[else]") }
  @readers = left
  @nodes(otherwise)
  @readers = everyone
  @add("[end]")
}

// An `and` that's inside an `or` needs no parentheses, since `and` binds more tightly.
fn Typist.rule(edit self, rule: Rule) {
  match rule {
    :is_one_of(choice, options) | :is_none_of(choice, options) => {
      @add("{@sample.choices[choice].name} is ")
      if rule is :is_none_of(_, _) { @add("not ") }
      @options(choice, options)
    }
    :opposite(inner) => {
      @add("not ")
      @part(inner, needs_parentheses: inner is :all(_) | :any(_))
    }
    :all(parts) => for at, part in parts {
      if at > 0 { @add(" and ") }
      @part(part, needs_parentheses: part is :any(_))
    }
    :any(parts) => for at, part in parts {
      if at > 0 { @add(" or ") }
      @part(part, needs_parentheses: false)
    }
  }
}

fn Typist.part(edit self, rule: Rule, needs_parentheses: Bool) {
  if not needs_parentheses and @rng.below(4) > 0 { return @rule(rule) }
  @add("(")
  @rule(rule)
  @add(")")
}
