import ./phrase { TonedText, Stretch }

fn saying(text: Str, tones: [Text] = []) -> Phrase {
  Stretch.of([:text(TonedText { text, tones: copy tones })]).phrase else panic("it has words")
}

test "phrases share a recording only if their words and tones match" {
  var list = RecordingList.new(Map())
  names = [saying("Rest."), saying("Rest.", ["soft"]), saying("Rest?"), saying("Rest.")].map(
    said => list.add(said)
  )
  expect names[0] == names[3] and Set.of(names).size == 3
  expect list.needed.keys() == names[..3] and list.to_record() == list.needed
}

test "the first existing recording that matches is reused" {
  var list = RecordingList.new(Map.of_pairs([("a", saying("Rest.")), ("b", saying("Rest."))]))
  expect list.add(saying("Rest.")) == "a"
  soft = list.add(saying("Rest.", ["soft"]))
  expect list.to_record().keys() == [soft]
}

// Studios have files with these names, so they mustn't change from one release to the next.
expect usual_name(saying("Let's begin, André, now.")) == "lets-begin-andre-982565dd"
expect usual_name(saying("ようこそ")) == "d42d1972"

test "a name that an existing recording has for other words isn't taken" {
  usual = usual_name(saying("Rest."))
  var list = RecordingList.new(Map.of_pairs([(usual, saying("Wake up!"))]))
  expect list.add(saying("Rest.")) == "{usual}-2"
}

test "two new phrases whose hashes collide get different names" {
  var list = RecordingList.new(Map())
  expect list.add(saying("Now count to 6673")) == "now-count-to-44daf7d6"
  expect list.add(saying("Now count to 93372")) == "now-count-to-44daf7d6-2"
}

test "a spoiled take is recorded again under its name, if it's needed" {
  takes: Recordings = Map.of_pairs([("a", saying("Rest.")), ("b", saying("Wake up!"))])
  var list = RecordingList.new(takes, Set.of(["a", "b"]))
  expect list.add(saying("Rest.")) == "a"
  expect list.to_record().keys() == ["a"]
}

test "a phrase with two takes is recorded again only if both are spoiled" {
  takes: Recordings = Map.of_pairs([("a", saying("Rest.")), ("b", saying("Rest."))])
  (retakes, name, to_record) = each(("a", "b", 0), ("b", "a", 0), ("b a", "a", 1))
  var list = RecordingList.new(takes, Set.of(retakes.words().map(word => copy word)))
  expect list.add(saying("Rest.")) == name
  expect list.to_record().size == to_record
}

test "a spoiled take's name isn't given to other words" {
  usual = usual_name(saying("Rest."))
  var list = RecordingList.new(Map.of_pairs([(usual, saying("Wake up!"))]), Set.of([usual]))
  expect list.add(saying("Rest.")) == "{usual}-2"
}
