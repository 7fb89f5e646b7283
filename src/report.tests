import ./script

fn visible_words(text: Str) -> List<Text> {
  shown = unicode.split_where(text, char => unicode.is_default_ignorable(char)).join("")
  shown.words().map(word => copy word)
}

test "the recording list shows each visible character of the script, and no other" {
  chars = List.filled_by(0x1_0000, code => u32(code)).filter_map(code => Char.of(code))
  words = chars.filter(char => char > '\u{a0}' and not char.is_space()).map(char => "{char}")
  text = words.join(" ")
  printed = full(program.compile(script.parse("script\n{text}"), Map()))
  expect visible_words(printed.lines()[1])[2..] == visible_words(unicode.nfc(text))
}
