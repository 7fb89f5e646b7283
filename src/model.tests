// A slow, plain reading of what a script says to one listener. It calls none of the program's code.
// draw.tests makes its scripts, and typist.tests writes them out.

import scan
import unicode
import ./conditions { Choice }
import ./draw
import ./phrase { Phrase, Seconds }
import ./typist

// Choices, options and words are known by their positions.
pub type Rule =
  | is_one_of(choice: Int, options: List<Int>)
  | is_none_of(choice: Int, options: List<Int>)
  | opposite(Rule)
  | all(List<Rule>)
  | any(List<Rule>)

pub type Node =
  | text(Text)
  | pause(Seconds)
  | cut
  | option(choice: Int)
  | word(Int)
  | tone(Text, List<Node>)
  | branches(List<(Rule, List<Node>)>, otherwise: List<Node>)

// An `else` row has no options, and comes last.
pub data Row { options: List<Int>?, nodes: List<Node> }
pub data Word { name: Text, choice: Int, rows: List<Row> }

pub data Sample {
  choices: List<Choice> = [],
  tones: List<Text> = [],
  words: List<Word> = [],
  impossible: List<Rule> = [],
  nodes: List<Node> = [],
  layout_seed: u64,  // This decides how it's typed, and not what it means.
}

// A word has a part for each change of tones. Its accents are kept apart from their letters (NFD).
pub type Sound = word(List<(Text, List<Text>)>) | pause(Seconds)

pub fn Sample.new(seed: u64) -> Sample { draw.sample(seed) }

pub fn Sample.source(self) -> Text { typist.script(self).text }

pub fn Rule.fits(self, listener: [Int]) -> Bool {
  match self {
    :is_one_of(choice, options) => options.any(option => option == listener[choice])
    :is_none_of(choice, options) => options.all(option => option != listener[choice])
    :opposite(inner) => not inner.fits(listener)
    :all(parts) => parts.all(part => part.fits(listener))
    :any(parts) => parts.any(part => part.fits(listener))
  }
}

// Each way to answer the choices, whether or not it's ruled out.
pub fn Sample.combinations(self) -> List<List<Int>> {
  var found: List<List<Int>> = [[]]
  for choice in @choices {
    found = found.flat_map(start => List.filled_by(choice.options.size, option => start + [option]))
  }

  found
}

pub fn Sample.listeners(self) -> List<List<Int>> {
  @combinations().filter(listener => not @impossible.any(rule => rule.fits(listener)))
}

// The name of the listener's option, by the name of each choice.
pub fn Sample.answers(self, listener: [Int]) -> Map<Text, Text> {
  var answers = Map<Text, Text>()
  for at, choice in @choices { answers[choice.name] = choice.options[listener[at]] }
  answers
}

// The listener's row, without the spaces at its ends.
fn Word.row_for(self, listener: [Int]) -> List<Node> {
  row = @rows.first_where(each => each.options is not some(listed) or listed.has(listener[@choice]))
    else panic("the rows cover every option")
  start = row.nodes.find_where(node => not node.is_space()) else return []
  end = row.nodes.find_last_where(node => not node.is_space()) else return []
  var nodes = copy row.nodes[start..end + 1]
  if edit nodes.first() is some(:text(text)) { text = text.trim_start() }
  if edit nodes.last() is some(:text(text)) { text = text.trim_end() }
  nodes
}

fn Node.is_space(self) -> Bool { self is :text(text) and text.is_blank() }

// The nodes have nothing but spaces, in any branch or row.
pub fn Sample.is_blank(self, nodes: [Node]) -> Bool {
  nodes.all(node => match node {
    :text(_) => node.is_space()
    :pause(_) | :cut | :option(_) => false
    :word(word) => @words[word].rows.all(row => @is_blank(row.nodes))
    :tone(_, inner) => @is_blank(inner)
    :branches(branches, otherwise) =>
      branches.all(branch => @is_blank(branch.1)) and @is_blank(otherwise)
  })
}

// Writes down what it hears.
type Ear { stretches: List<List<Sound>> = [[]], is_in_word: Bool = false }

fn Ear.hear(edit self, text: Str, tones: [Text]) {
  edit sounds = @stretches[@stretches.size - 1]
  for char in text.chars {
    if not char.is_space() {
      if not @is_in_word { sounds.push(:word([])) }
      if edit sounds.last() is some(:word(parts)) {
        if parts.last() is not some(last) or last.1 != tones { parts.push(("", copy tones)) }
        edit letters = parts[parts.size - 1].0
        letters = unicode.nfd("{letters}{char}")
      }
    }

    @is_in_word = not char.is_space()
  }
}

fn Ear.wait(edit self, length: Seconds) {
  @stretches[@stretches.size - 1].push(:pause(length))
  @is_in_word = false
}

fn Ear.follow(edit self, sample: Sample, nodes: [Node], listener: [Int], tones: [Text]) {
  for node in nodes {
    match node {
      :text(text) => @hear(text, tones)
      :pause(length) => @wait(length)
      :cut => {
        @stretches.push([])
        @is_in_word = false
      }
      :option(choice) => @hear(sample.choices[choice].options[listener[choice]], tones)
      :word(word) => @follow(sample, sample.words[word].row_for(listener), listener, tones)
      :tone(tone, inner) => @follow(sample, inner, listener, tones + [tone])
      :branches(branches, otherwise) => {
        taken = branches.first_where(((when, _)) => when.fits(listener))
        @follow(sample, if taken is some(branch) { branch.1 } else { otherwise }, listener, tones)
      }
    }
  }
}

// What a perfect player would play: each item is one silence, or the sounds of one recording.
pub fn Sample.playback(self, listener: [Int]) -> List<List<Sound>> {
  var ear = Ear {}, played = List<List<Sound>>()
  ear.follow(self, @nodes, listener, [])
  for sounds in ear.stretches {
    for at, sound in sounds {
      is_inside = sounds[..at].any(s => s is :word(_)) and sounds[at..].any(s => s is :word(_))
      if is_inside { played[played.size - 1].push(sound) } else { played.push([sound]) }
    }
  }

  played
}

pub fn sounds_of(said: Phrase) -> List<Sound> {
  var ear = Ear {}
  for piece in said.pieces {
    match piece {
      :text(toned) => ear.hear(toned.text, toned.tones)
      :space => ear.hear(" ", [])
      :pause(length) => ear.wait(length)
    }
  }

  ear.stretches[0]
}

// Either file may skip a line only if it has no word, or its first word is nothing but `#` marks.
pub fn is_blank_or_comment(line: Str) -> Bool {
  words = unicode.split_where(line, char => char.is_space()).filter(word => not word.is_empty())
  words.first() is not some(word) or word.replace("#", "").is_empty()
}

// What a narrator says on being handed these printed words.
pub fn narrated(words: Str) -> List<Sound> {
  var ear = Ear {}, tones = List<Text>(), input = scan.new(words)
  while not input.is_at_end() {
    if input.eat("</") {
      if tones.pop() != read_until(edit input, '>') { panic("the innermost tone is closed first") }
    } else if input.eat("<") {
      tones.push(read_until(edit input, '>'))
    } else if input.eat("[pause ") {
      ear.wait(seconds(read_until(edit input, ']')))
    } else {
      _ = input.eat(`\`)
      char = input.next() else panic("a backslash comes before a mark")
      ear.hear("{char}", tones)
    }
  }

  if not tones.is_empty() { panic("every tone is closed") }
  ear.stretches[0]
}

fn read_until(edit input: scan.Scanner, end: Char) -> Text {
  text: Text = input.eat_chars_while(char => char != end)
  _ = input.next()
  text
}

pub fn seconds(text: Str) -> Seconds {
  Seconds.read(text.strip_suffix("s") else "") else panic("a time is a number and an s")
}

// The phrases that some possible listener hears.
pub fn Sample.phrases(self) -> Set<List<Sound>> {
  played = @listeners().flat_map(listener => @playback(listener))
  Set.of(played.filter(sounds => is_phrase(sounds)))
}

// What each recording says, by its name.
pub type Studio = Map<Text, List<Sound>>

// What `--span` should play, found by trying every way to play the listener's phrases.
pub fn Sample.spanned_playback(self, listener: [Int], studio: Studio) -> List<List<Sound>> {
  items = @playback(listener)
  takes = Set.of(studio.values())
  ways = ways_to_play(items, takes)
  best = ways.min_by(way => {
    recordings = way.filter(run => is_phrase(run[0]))
    new_count = recordings.count(run => not takes.has(in_one_go(run)))
    (new_count, recordings.size, recordings.map(run => -run.count(item => is_phrase(item))))
  }) else panic("each item can be played by itself")

  best.map(run => in_one_go(run))
}

// Phrases and silences that come one after another.
type Run = List<List<Sound>>

fn ways_to_play(items: [List<Sound>], takes: Set<List<Sound>>) -> List<List<Run>> {
  if items.is_empty() { return [[]] }

  var ways = List<List<Run>>()
  for size in 1..=items.size {
    if size > 1 and not takes.has(in_one_go(items[..size])) { continue }
    for rest in ways_to_play(items[size..], takes) { ways.push([copy items[..size]] + rest) }
  }

  ways
}

pub fn is_phrase(sounds: [Sound]) -> Bool { sounds[0] is :word(_) }

pub fn in_one_go(items: [List<Sound>]) -> List<Sound> { items.flat_map(sounds => copy sounds) }
