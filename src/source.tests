test "comments go, and lines keep their numbers" {
  expect clean("\u{feff}# about\r\none  \r\n  # more\r\ntwo") == "\none\n\ntwo"
}

test "a name is the same however its accents were typed" {
  var input = scan.new("cafe\u{301}")
  expect read_name(edit input, "a name").text == "caf\u{e9}"
}

test "a keyword has to be a whole name" {
  var input = scan.new(" order or")
  expect not eat_keyword(edit input, "or")
  expect read_name(edit input, "a name") == Name { text: "order", at: 1 }
  expect eat_keyword(edit input, "or")
}

test "names can be in any language" {
  var input = scan.new("größe, नींद,10-min")
  expect read_names(edit input, "a name", ",").map(name => name.text) == ["größe", "नींद", "10-min"]
}
