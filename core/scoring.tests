fn lexicons() -> List<Lexicon> {
  [Lexicon.parse("uk", "мама\nя 7"), Lexicon.parse("en", "cat 5")]
}

fn cost_of(word: Str) -> Cost { score(word, lexicons()).cost }

test cost_of {
  "мама"     => 50
  "Мама"     => 50
  "МАМА"     => 50
  "мамА"     => 90
  "cat"      => 40
  "(«Cat»)," => 40
  "cat/"     => 80
  ",cat"     => 80
  "мама-cat" => 90
  "мама,cat" => 130
  "3,14"     => 0
  "3?14"     => 40
  "—"        => 20
  ";"        => 60
  "&&&"      => 100
}

test "a word is listed only if all of its parts are" {
  expect score("мама-cat", lexicons()).is_listed
  expect not score("мама-dog", lexicons()).is_listed
  expect not score("cat", lexicons()[..1]).is_listed
}

test "a tie is no improvement, and nor is a guess in place of a listed word" {
  listed = Score { cost: 200, is_listed: true }
  guess = Score { cost: 200, is_listed: false }
  expect not is_improvement(listed, listed) and not is_improvement(guess, guess)
  expect is_improvement(listed, Score { ..listed, cost: 199 })
  expect is_improvement(guess, Score { ..guess, cost: 199 })
  expect not is_improvement(listed, Score { ..guess, cost: 100 })
}
