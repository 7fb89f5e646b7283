// Random scripts, and a slow, plain reading of what each of them says to one listener. It uses
// neither the parser nor the compiler.

import random
import ./conditions { Condition }
import ./phrase { Phrase, Seconds }
import ./samples

type Node =
  | text(Text)
  | pause(Seconds)
  | cut
  | time  // {time}
  | aim   // {aim}, which is declared in `header`
  | tone(Text, List<Node>)
  | branches(List<(Condition, List<Node>)>, otherwise: List<Node>)

pub type Sample { impossible: List<Condition>, nodes: List<Node> }

// A word is a list of letters, each with its tones.
pub type Sound = word(List<(Char, List<Text>)>) | pause(Seconds)

const header = """
  choice goal: sleep, focus, calm, energy
  choice level: new, expert
  choice time: morning, noon, evening
  tones: soft, slow
  word aim by goal
    sleep: <slow>a</slow>
    focus/calm: a | b
    else:
  """

pub fn Sample.new(seed: u64) -> Sample {
  var rng = random.new(seed)
  impossible = List.filled_by(rng.below(3), _ => {
    Condition.all_of([samples.condition(edit rng, 1), samples.condition(edit rng, 0)])
  })

  Sample { impossible, nodes: random_nodes(edit rng, 3) }
}

fn random_nodes(edit rng: random.Rng, depth: Int) -> List<Node> {
  List.filled_by(rng.below(3 + 2 * depth), _ => match rng.below(if depth == 0 { 9 } else { 13 }) {
    0..=3 => Node.text(["a", "b ", " a b", " ", "\n", "noon", "é."][rng.below(7)])
    4 => Node.pause(Seconds.units(500 + 500 * rng.below(2)))
    5 | 6 => Node.cut
    7 => Node.time
    8 => Node.aim
    9 => Node.tone(["soft", "slow"][rng.below(2)], random_nodes(edit rng, depth - 1))
    else => {
      branches = List.filled_by(1 + rng.below(2), _ => {
        (samples.condition(edit rng, 1), random_nodes(edit rng, depth - 1))
      })

      Node.branches(branches, random_nodes(edit rng, depth - 1))
    }
  })
}

pub fn Sample.source(self) -> Text {
  rules = @impossible.map(rule => "never {rule.written(samples.choices)}\n").join("")
  "{header}\n{rules}script\n{source_of(@nodes)}"
}

fn source_of(nodes: [Node]) -> Text {
  nodes
    .map(node => match node {
      :text(text) => copy text
      :pause(length) => "[pause {length}s]"
      :cut => "|"
      :time => `{time}`
      :aim => `{aim}`
      :tone(tone, inner) => "<{tone}>{source_of(inner)}</{tone}>"
      :branches(branches, otherwise) => {
        ifs = branches.map(
          ((when, inner)) => "if {when.written(samples.choices)}]{source_of(inner)}"
        )
        "[{ifs.join("[else ")}[else]{source_of(otherwise)}[end]"
      }
    })
    .join("")
}

pub fn Sample.listeners(self) -> List<List<Int>> {
  samples.listeners().filter(listener => not @impossible.any(rule => rule.holds(listener)))
}

// Writes down what it hears.
type Ear { stretches: List<List<Sound>> = [[]], is_in_word: Bool = false }

fn Ear.hear(edit self, text: Str, tones: [Text]) {
  edit sounds = @stretches[@stretches.size - 1]
  for char in text.chars {
    if not char.is_space() {
      if not @is_in_word { sounds.push(:word([])) }
      if edit sounds.last() is some(:word(letters)) { letters.push((char, copy tones)) }
    }

    @is_in_word = not char.is_space()
  }
}

fn Ear.wait(edit self, length: Seconds) {
  @stretches[@stretches.size - 1].push(:pause(length))
  @is_in_word = false
}

fn Ear.follow(edit self, nodes: [Node], listener: [Int], tones: [Text]) {
  for node in nodes {
    match node {
      :text(text) => @hear(text, tones)
      :pause(length) => @wait(length)
      :cut => {
        @stretches.push([])
        @is_in_word = false
      }
      :time => @hear(["morning", "noon", "evening"][listener[2]], tones)
      :aim => match listener[0] {
        0 => @hear("a", tones + ["slow"])
        1 | 2 => @follow([:text("a"), :cut, :text("b")], listener, tones)
        else => {}
      }
      :tone(tone, inner) => @follow(inner, listener, tones + [tone])
      :branches(branches, otherwise) => {
        taken = branches.first_where(((when, _)) => when.holds(listener))
        @follow(if taken is some(branch) { branch.1 } else { otherwise }, listener, tones)
      }
    }
  }
}

// What a perfect player would play: each item is one silence, or the sounds of one recording.
pub fn Sample.playback(self, listener: [Int]) -> List<List<Sound>> {
  var ear = Ear {}, played = List<List<Sound>>()
  ear.follow(@nodes, listener, [])
  for sounds in ear.stretches {
    for at, sound in sounds {
      is_inside = sounds[..at].any(s => s is :word(_)) and sounds[at..].any(s => s is :word(_))
      if is_inside { played[played.size - 1].push(sound) } else { played.push([sound]) }
    }
  }

  played
}

pub fn sounds_of(said: Phrase) -> List<Sound> {
  var ear = Ear {}
  for piece in said.pieces {
    match piece {
      :text(run) => ear.hear(run.text, run.tones)
      :space => ear.hear(" ", [])
      :pause(length) => ear.wait(length)
    }
  }

  ear.stretches[0]
}
