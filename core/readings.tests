import ./samples { uk, us }

// What the word's best reading makes of the part that it converts.
fn converted(word: Str, list: Str) -> Text? {
  ukrainian = [Lexicon.parse("uk", list)]
  best_reading(Word { start: 0, text: word }, Mapping(us(), uk()), ukrainian)?.change.after
}

test "Caps Lock is only considered for a word with two capitals, or one and no small letter" {
  expect converted(";B", "жи 8") == "ЖИ"
  expect converted("Hj<j", "робо 8") == "РоБо"
  expect converted(";BN", "жит 8") == "ЖИТ"
}

test "a mark only stays if that reads more than three steps better" {
  expect converted("cdj.", "сво 5\nсвою 2") == "свою"
  expect converted("cdj.", "сво 5\nсвою 1") == "сво"
}

test "an empty word has no reading" { expect converted("", "мама") is none }
