fn listed(text: [u8]) -> Text {
  split(text).map(word => "{word.start}:{word.text}").join(" ")
}

expect listed("") == ""
expect listed(" a,b\r\n\tя\u{a0}c ") == "1:a,b 7:я 11:c"
expect listed(['a', ' ', 'b', 0xff, ' ', 'c']) == "0:a 5:c"
expect listed("a\u{2028}b\u{2029}c\u{85}d") == "0:a 4:b 8:c 11:d"

test "a formula part has no emoji at its edges, and no byte order mark that begins the text" {
  text = "\u{feff}🙂z\u{a0}\u{feff}f❤️\t🙂\r\n"
  expect split(text).map(word => word.formula_part().text) == ["z", "\u{feff}f", "🙂"]
  expect only_formula_parts(text) == "       z  \u{feff}f       🙂 \n".bytes
}
