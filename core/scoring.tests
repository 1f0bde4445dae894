fn lexicons() -> List<Lexicon> {
  [Lexicon.parse("uk", "мама\nя 7"), Lexicon.parse("en", "cat 5")]
}

fn cost_of(word: Str) -> Cost { score(word, lexicons()).cost }

test cost_of {
  "мама"     => 50
  "Мама"     => 50
  "МАМА"     => 50
  "мамА"     => 90
  "cat"      => 40
  "(«Cat»)," => 40
  "cat/"     => 80
  ",cat"     => 80
  "мама-cat" => 90
  "мама,cat" => 130
  "3,cat"    => 80
  "cat/,"    => 80
  "3,14"     => 0
  "3?14"     => 40
  "—"        => 20
  ";"        => 60
  "&&&"      => 100
}

test "a word has the standing of its worst part" {
  expect score("мама-cat", lexicons()).standing == :listed
  expect score("мамама-cat", lexicons()).standing == :guessed
  expect score("мамама-dog", lexicons()).standing == :gibberish
  expect score("маМама", lexicons()).standing == :gibberish
  expect score("cat", lexicons()[..1]).standing == :gibberish
}

fn improves(typed: Standing, meant: Standing, gain: Int) -> Bool {
  is_improvement(Score { cost: 200, standing: typed }, Score { cost: 200 - gain, standing: meant })
}

test improves {
  :listed, :listed, 0         => false
  :listed, :listed, 1         => true
  :guessed, :guessed, 20      => false
  :guessed, :guessed, 21      => true
  :listed, :guessed, 100      => false
  :gibberish, :gibberish, 100 => false
}
