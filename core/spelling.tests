fn learned_from(words: Str) -> Spelling {
  var tally = Tally()
  for word in words.words() { tally.add(word) }
  Spelling(tally)
}

test "a word that's spelled like the others costs less than one that isn't" {
  spelling = learned_from("читати писати читав писав малювати")
  expect spelling.cost("малював") < spelling.cost("влюаавм")
  expect spelling.cost("влюаавм") < spelling.cost("vfk.dfd")
}

test "with no words to learn from, each letter and the end cost 18 decibels" {
  expect learned_from("").cost("abc") == 72 and random_cost("abc") == 72
}

test "the chances of what comes next add up to one" {
  spelling = learned_from("abc cab baa")
  context: Context = each((edge, edge), ('a', 'b'), ('c', 'b'), ('z', 'z'))
  seen = "abc ".char_list().sum(letter => spelling.chance(context, letter))
  unseen = (alphabet_size - 4.0) * spelling.chance(context, 'z')
  expect (seen + unseen - 1.0).abs() < 1e-9
}
