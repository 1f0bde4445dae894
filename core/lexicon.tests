fn cost_in(list: Str, word: Str) -> Cost? { Lexicon.parse("test", list).listed_cost(word) }

test cost_in {
  "мама", "мама"               => 50
  "мама 6", "мама"             => 30
  "мама 6\nМама 2", "мама"     => 30
  "# мама\n\nтато\r\n", "мама" => none
  "\u{feff}П’ять", "п'ять"     => 50
  "будь-який", "який"          => 50
  "краи\u{306}", "край"        => 50
  "", "z"                      => 60
  "z 1", "z"                   => 60
  "я 7", "я"                   => 20
}

test "a guess costs more than the rarest listed word" (word: Text) {
  lexicon = Lexicon.parse("test", "ая 1")
  expect lexicon.guessed_cost(word) > (lexicon.listed_cost("ая") else panic("it's listed"))
}

test "a bad line is refused by its number" {
  line = each("мама 0", "мама 9", "мама тато", "мама 4 4")
  expect Lexicon.parse("bad", "тато\n{line}") fails BadWordList { list: "bad", line: 2 }
}
