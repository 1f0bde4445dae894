fn bare_part(word: Str) -> Str {
  (start, end) = bare_range(word)
  word[start..end]
}

test bare_part {
  ""          => ""
  "❤️👍🏽"      => ""
  "🇺🇦a❤️b.🙂" => "a❤️b."
  "1️⃣2#*#️⃣"   => "2#*"
  "↔️z↔"      => "z↔"
  "«я°№»"     => "«я°№»"
}

test "each end of a range is in it, and the code points beside it aren't" {
  expect "abcdefg".char_list().filter(symbol => is_among(symbol, [98, 100, 102, 102]))
    == "bcdf".char_list()
}
