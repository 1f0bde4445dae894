// Ties, which stay as typed, and the foreign words that the lists keep.

import unicode
import ../core/keyboards { Keyboard }
import ../core/samples
import ./support/alphabets { Letters, Strokes, cyrillic, latin, lookalikes, spelled }
import ./support/helpers { Passage, Wrong, fixed, in_passage, with_lists, with_words }

test "a word that's equally plausible both ways stays, even in a mistyped passage" {
  text = "ghbdsn here cdsn"
  expect fixed(text, with_words("привіт\nсвіт\nруку", "here")) == "привіт here світ"
  expect fixed(text, with_words("привіт\nсвіт\nруку 5", "here 5")) == "привіт here світ"
  expect fixed(text, with_words("привіт\nсвіт\nруку 6", "here 5")) == "привіт руку світ"
}

test "a word stays if two layouts make different words of it, equally well" {
  expect fixed("yz", with_words("ня\nян", "")) == "yz"
  expect fixed("yz", with_words("ня 5\nян", "")) == "ня"
}

test "a mark that two layouts read differently doesn't stop a repair" {
  expect fixed("vfvf/") == "мама."
  expect fixed("öbnny Python vfvf/") == "життя Python мама?"
}

test "a word stays if its gain only just pays for the switch" {
  repairer = with_words("руку 6", "here 4")
  expect repairer.propose("here", switch_penalty: 20).edits == []
  expect repairer.propose("here", switch_penalty: 19).text == "руку".bytes
}

test "a tie stays when a mark on one side is a letter on the other" {
  (typed, entry, meant) = each(
    ("vs.", "vs", "мію"),
    ("Dr.", "dr", "Вкю"),
    ("[kb", "kb", "хли"),
    ("it's", "it’s", "шеєі"),
    ("cä,", "cä", "сєб"),
  )

  expect with_words("{meant} 5", "{entry} 5").propose(typed, [], 0).edits == []
  expect with_words("{meant} 6", "{entry} 5").propose(typed, [], 0).text == meant.bytes
}

type Rating = Int where 1 <= it <= 8

test "any word that both lists rate alike stays" (picks: Letters, rating: Rating, penalty: u32) {
  typed = spelled(picks, latin)
  repairer = with_words("привіт\n{spelled(picks, cyrillic)} {rating}", "{typed} {rating}")
  passage = Passage { before: "привіт ", after: " привіт", penalty }
  expect in_passage(typed, repairer, passage) == typed
}

// A passage that only this keyboard can have typed, around a word that has a line to itself.
fn lines_typed_on(keyboard: Wrong, penalty: u32) -> Passage {
  Passage { before: "її привіт\n", after: "\nїї привіт", keyboard, penalty }
}

const edge_marks: List<(Text, Text)> = [
  ("", ""),
  ("", "."),
  ("", ","),
  ("", "?"),
  ("", "!"),
  ("", ":"),
  ("", ";"),
  ("", "..."),
  ("", "?!"),
  ("(", "),"),
  ("[", "]"),
  ("\"", "\"."),
  ("'", "'"),
  ("«", "»"),
  ("„", "“"),
  ("\"", ""),
]

test "a tie stays on any keyboard, in any capitals, and with any ordinary punctuation" (
  keyboard: Wrong,
  strokes: Strokes,
  caps_lock: Bool,
  rating: Rating,
  penalty: u8,
) {
  (typed, meant) = lookalikes(keyboard, strokes, caps_lock)
  repairer = with_lists("її 1\nпривіт 1\n{meant} {rating}", ["{typed} 1", "{typed} {rating}", ""])
  for (opening, closing) in edge_marks {
    word = "{opening}{typed}{closing}"
    expect in_passage(word, repairer, lines_typed_on(keyboard, penalty)) == word
  }
}

test "a word in both lists is replaced exactly if the Ukrainian one rates it higher" (
  keyboard: Wrong,
  strokes: Strokes,
  caps_lock: Bool,
  ukrainian: Rating,
  foreign: Rating,
) {
  (typed, meant) = lookalikes(keyboard, strokes, caps_lock)
  repairer = with_lists("{meant} {ukrainian}", ["", "{typed} {foreign}"])

  // Some words are formulas, such as `tg`.
  proposal = repairer.propose(typed, [], 0)
  is_replaced = ukrainian > foreign and proposal.protected.is_empty()
  expect proposal.text.utf8_lossy() == if is_replaced { meant } else { typed }
}

test "a word is kept by whichever foreign list has it" {
  // `here` ties with a listed word, and `xbnfkf` would be a guess.
  text = "ghbdsn here xbnfkf cdsn"
  var lists: List<Str> = ["hello", "hallo", "witaj"]
  expect fixed(text, with_lists(samples.uk_words, lists)) == "привіт руку читала світ"

  lists[each(0..3)] = "here 5\nxbnfkf 1"
  expect fixed(text, with_lists(samples.uk_words, lists)) == "привіт here xbnfkf світ"
}

test "a word that's in several foreign lists has the highest of its ratings" {
  var lists: List<Str> = ["here 4", "here 4", "here 4"]
  expect fixed("ghbdsn here cdsn", with_lists(samples.uk_words, lists)) == "привіт руку світ"

  lists[each(0..3)] = "here 5"
  expect fixed("ghbdsn here cdsn", with_lists(samples.uk_words, lists)) == "привіт here світ"
}

test "an unlisted word is kept by whichever foreign list it's spelled like" {
  var lists: List<Str> = ["hello", "hallo", "witaj"]
  expect fixed("ghbdsn xbnfkf", with_lists(samples.uk_words, lists)) == "привіт читала"

  lists[each(0..3)] = "xbnfkfs\naxbnfkf"
  expect fixed("ghbdsn xbnfkf", with_lists(samples.uk_words, lists)) == "привіт xbnfkf"
}

test "a word in a foreign list is no replacement, even if it's in Cyrillic" {
  repairer = with_lists("привіт", ["hello", "руку 8"])
  expect fixed("ghbdsn here", repairer) == "привіт here"
}

test "any listed foreign word stays unless it's listed Ukrainian too" (
  picks: Letters,
  penalty: u32,
) {
  typed = spelled(picks, latin)
  lookalike = spelled(picks, cyrillic).repeat(2)
  repairer = with_words("привіт 1\n{lookalike}", "{typed} 1")
  passage = Passage { before: "привіт ", after: " привіт", penalty }
  expect in_passage(typed, repairer, passage) == typed
}

test "a listed foreign word is never guessed at, whatever marks are around it" {
  (keyboard, caps_lock) = (each(Keyboard.us, :de, :ru), each(false, true))
  meant = if caps_lock { "ЧИТАЛІ" } else { "Читалі" }
  typed = keyboard.mistyped(meant, caps_lock)
  passage = lines_typed_on(keyboard, 0)
  expect in_passage(typed, with_words(samples.uk_words, ""), passage) == meant

  repairer = with_lists(samples.uk_words, [samples.en_words, "{unicode.lower(typed)} 1"])
  for mark in keyboard.symbols().filter(symbol => not unicode.is_letter(symbol)) {
    for word in ["{mark}{typed}", "{typed}{mark}", "{mark}{typed}{mark}"] {
      expect in_passage(word, repairer, passage) == word
    }
  }
}
