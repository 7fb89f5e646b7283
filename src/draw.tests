// Draws random scripts for the model. They have few words, so that phrases often match.

import random { Rng }
import ./conditions { Choice }
import ./model { Node, Row, Rule, Sample, Studio, Word }
import ./phrase { Seconds }

// Some of these begin with a keyword, or are one that may also be a name.
const names: List<Text> = ["goal", "time", "order", "note", "if", "end", "by", "durée", "x_1", "a"]
const options: List<Text> = ["a", "b", "noon", "island", "script", "10-min", "été", "elsewhere"]
const tones: List<Text> = ["soft", "slow", "softer", "posé"]

const texts: List<Text> = ["a", "b ", " a b", " ", "\n", "noon", "é."]

// Each of these combines with the end of some other text, if the two touch.
const accents: List<Text> = ["\u{301}", "\u{301}", "\u{323}", "\u{316}"]

const rare_texts: List<Text> = [
  "[end]",
  `{a}`,
  "</soft>",
  "a|b",
  "\n#a",
  `\`,
  `\ `,
  "A",
  "1",
  ".",
  "a: \"b\"",
  "á",
  "ệ",
  "한",
]

pub fn sample(seed: u64) -> Sample {
  var rng = random.new(seed)
  var drawn = Sample { layout_seed: u64(rng.below(1_000_000)) }
  var unused = some_of(edit rng, names, names.size)
  drawn.tones = some_of(edit rng, tones, rng.below(4))
  for _ in 0..one_of(edit rng, [0, 1, 2, 2, 3, 3, 3, 3, 3, 4]) {
    count = one_of(edit rng, [1, 2, 2, 3, 3, 4, 5])
    drawn.choices.push(Choice {
      name: unused.remove(0),
      options: some_of(edit rng, options, count),
    })
  }

  if not drawn.choices.is_empty() {
    for _ in 0..rng.below(4) { drawn.words.push(word(edit rng, drawn, unused.remove(0))) }
    for _ in 0..rng.below(3) {
      drawn.impossible.push(:all([rule(edit rng, drawn, 1), rule(edit rng, drawn, 0)]))
    }
  }

  drawn.nodes = nodes(edit rng, drawn, 3)
  drawn
}

// Has some of the sample's phrases, a few of them twice, and others in just the wrong tone.
pub fn studio(seed: u64, drawn: Sample) -> Studio {
  var rng = random.new(seed), takes = Studio()
  for said in drawn.phrases() {
    for _ in 0..rng.below(3) {
      var sounds = said
      if rng.below(3) == 0 and edit sounds[0] is :word(parts) {
        for edit part in parts { part.1.insert(0, "loud") }
      }

      takes["take {takes.size}.wav"] = sounds
    }
  }

  takes
}

// A sample that goes on with more short phrases, so that recordings have more cuts to span.
pub fn choppy_sample(seed: u64) -> Sample {
  var rng = random.new(~seed), drawn = sample(seed)
  for _ in 0..rng.below(9) {
    drawn.nodes.append([:cut, :text(one_of(edit rng, texts))])
    if rng.below(2) == 0 { drawn.nodes.push(node(edit rng, drawn, 1)) }
  }

  drawn
}

// Also has runs of some listeners' phrases, which often overlap. A few lack their pauses.
pub fn spanning_studio(seed: u64, drawn: Sample) -> Studio {
  var rng = random.new(seed), takes = studio(seed, drawn)
  for listener in some_of(edit rng, drawn.listeners(), 4) {
    items = drawn.playback(listener)
    for start in 0..items.size {
      run = items[start..].first_items(one_of(edit rng, [2, 2, 2, 3, 3, 4, 5, items.size]))
      if not model.is_phrase(run[0]) or not model.is_phrase(run[run.size - 1]) { continue }

      var sounds = model.in_one_go(run)
      if rng.below(6) == 0 { sounds.retain(sound => sound is :word(_)) }
      if rng.below(2) == 0 { takes["take {takes.size}.wav"] = sounds }
    }
  }

  takes
}

pub fn one_of<T: Copy>(edit rng: Rng, items: [T]) -> T { items[rng.below(items.size)] }

pub fn some_of<T: Copy>(edit rng: Rng, items: [T], count: Int) -> List<T> {
  var shuffled = copy items
  rng.shuffle(edit shuffled)
  shuffled.truncate(count)
  shuffled
}

fn word(edit rng: Rng, declared: Sample, name: Str) -> Word {
  choice = rng.below(declared.choices.size)
  var left = List.filled_by(declared.choices[choice].options.size, option => option)
  rng.shuffle(edit left)
  var rows = List<Row>()
  while not left.is_empty() {
    said = nodes(edit rng, declared, 1)
    if rng.below(4) == 0 {
      rows.push(Row { options: none, nodes: said })
      break
    }

    rows.push(Row { options: left.split_off(max(left.size - 1 - rng.below(2), 0)), nodes: said })
  }

  Word { name, choice, rows }
}

fn rule(edit rng: Rng, declared: Sample, depth: Int) -> Rule {
  match if depth == 0 { 0 } else { rng.below(4) } {
    0 => {
      choice = rng.below(declared.choices.size)
      count = declared.choices[choice].options.size
      listed = List.filled_by(1 + rng.below(2), _ => rng.below(count))
      if rng.below(4) == 0 { :is_none_of(choice, listed) } else { :is_one_of(choice, listed) }
    }
    1 => :opposite(rule(edit rng, declared, depth - 1))
    2 => :all(List.filled_by(2 + rng.below(2), _ => rule(edit rng, declared, depth - 1)))
    else => :any(List.filled_by(2 + rng.below(2), _ => rule(edit rng, declared, depth - 1)))
  }
}

fn nodes(edit rng: Rng, declared: Sample, depth: Int) -> List<Node> {
  List.filled_by(rng.below(3 + 2 * depth), _ => node(edit rng, declared, depth))
}

fn node(edit rng: Rng, declared: Sample, depth: Int) -> Node {
  match rng.below(if depth == 0 { 9 } else { 14 }) {
    2 if rng.below(2) == 0 => :text(one_of(edit rng, accents))
    3 => :text(one_of(edit rng, rare_texts))
    4 => :pause(Seconds.units(one_of(edit rng, [500, 500, 1_000, 1_000, 1, 10_000])))
    5 | 6 => :cut
    7 if not declared.choices.is_empty() => :option(rng.below(declared.choices.size))
    8 if not declared.words.is_empty() => :word(rng.below(declared.words.size))
    9 | 10 if not declared.tones.is_empty() => {
      :tone(one_of(edit rng, declared.tones), nodes(edit rng, declared, depth - 1))
    }
    11..=13 if not declared.choices.is_empty() => {
      branches = List.filled_by(1 + rng.below(3), _ => {
        rule_depth = rng.below(3)
        (rule(edit rng, declared, rule_depth), nodes(edit rng, declared, depth - 1))
      })

      :branches(branches, nodes(edit rng, declared, depth - 1))
    }
    else => :text(one_of(edit rng, texts))
  }
}
