// Which passages count as mistyped, and which lone letters and marks are repaired with them.

import unicode
import ../core/keyboards { Keyboard }
import ../core/letters
import ./support/alphabets { Letter, lone_letter }
import ./support/helpers { Wrong, fixed, offers_in, pointing_at, sample, span_of }

test "text that was typed properly stays" {
  text = each(
    "",
    " \n",
    "Я люблю свою бабусю.",
    "Hello, world! I like to read about history.",
    "Take vitamin D",
    "Cats vs dogs",
    "Ты сказал, что это был новый язык.",
    "Знайдіть z та f.",
    "D",
  )

  expect sample().propose(text).edits == []
}

test "answers, labels, prices and smileys don't make a properly typed text look mistyped" {
  text = each(
    "Відповіді: 1) D 2) D 3) B",
    "Точки D E F лежать на прямій",
    "The letters are c d e f",
    "Prices are 5$ 10$ 20$ today",
    "Дякую :) :)",
  )

  expect fixed(text) == text
}

test "one mistyped word is enough for the lone letters in its passage" {
  expect fixed("F z d irjks") == "А я в школі"
  expect fixed("Dslgjdslm^ 1) D 2) D") == "Відповідь: 1) В 2) В"
}

test "a lone letter that isn't Latin is no variable, and counts as a mistyped word" {
  expect fixed("мама ы тато ы брат") == "мама і тато і брат"
}

test "a properly typed word does interrupt a passage" {
  word = each("світ", "світ,")
  expect fixed("ghbdsn {word} z") == "привіт {word} z"
}

type AsciiMark = Int where 0 <= it < 32

// What a properly typed text may have, in any order.
type Token =
  | ukrainian
  | english
  | letter(Letter, Bool)
  | label(Letter, Bool)
  | numbered(u8)
  | price(u8)
  | rank(u8)
  | lone_mark(AsciiMark)
  | smiley

fn Token.written(self) -> Text {
  match self {
    :ukrainian => "мама"
    :english => "hello"
    :letter(pick, is_capital) => lone_letter(pick, is_capital)
    :label(pick, is_capital) => "{lone_letter(pick, is_capital)})"
    :numbered(number) => "{number})"
    :price(number) => "{number}$"
    :rank(number) => "#{number}"
    :lone_mark(pick) => "{Keyboard.us.symbols().filter(letters.is_punctuation)[pick]}"
    :smiley => ":)"
  }
}

test "a text with no mistyped word stays, whatever lone letters, numbers and marks it has" (
  tokens: List<Token>,
  has_lines: Bool,
) {
  text = tokens.map(token => token.written()).join(if has_lines { "\n" } else { " " })
  expect fixed(text) == text

  // Nor does a mistyped passage elsewhere make them suspect.
  expect fixed("ghbdsn cdsn\nПривіт світ\n{text}") == "привіт світ\nПривіт світ\n{text}"
}

test "a properly typed text that ends in marks has no edit and no doubt" {
  text = each("Я не знаю :/", "I love my dog :/", "Я не знаю ,-", "Я не знаю }}\n", ":/")
  proposal = sample().propose(text)
  expect proposal.edits == [] and proposal.doubts == []
}

test "marks are only repaired in a mistyped passage" {
  expect fixed("Ghbdsn cdsn\nЯ не знаю :/") == "Привіт світ\nЯ не знаю :/"
  expect fixed("Ghbdsn cdsn ]]") == "Привіт світ її"
  expect fixed("Я не знаю ghbdsn") == "Я не знаю привіт"
}

test "a line break doesn't part marks from a mistyped passage" {
  expect fixed("Ghbdsn cdsn\n]]\nvfvf nfnj") == "Привіт світ\nїї\nмама тато"
  expect fixed("Я не знаю :/\nGhbdsn cdsn") == "Я не знаю Ж.\nПривіт світ"
}

test "a word that's pointed at still shows that marks are mistyped, but a protected one doesn't" {
  text = "ghbdsn ]]"
  pointed = pointing_at("ghbdsn", text)
  expect pointed.text == "ghbdsn її".bytes
  expect offers_in(pointed) == ["ghbdsn → привіт us"]

  protected = sample().propose(text, [span_of(text, "ghbdsn")])
  expect protected.edits == [] and protected.doubts == []
}

test "marks need a word with letters that's really repaired, and one letter is enough" {
  expect fixed("];f/ }}") == "їжа. ЇЇ"
  expect fixed(") vfvf= yt }}") == ") vfvf= yt }}"
}

test "marks don't get a word repaired that would stay without them, or borrow another's layout" {
  expect fixed("It is 12 cm :/") == "It is 12 cm :/"
  expect fixed("Ghbdsn cdsn\nЯ не знаю \\") == "Привіт світ\nЯ не знаю \\"
}

type MarkPicks = List<u8> where 1 <= it.size <= 4

// A word with no letters, from the marks and digits of a keyboard.
type Marks { keyboard: Wrong, picks: MarkPicks }

fn Marks.written(self) -> Text {
  keys = @keyboard.symbols().filter(symbol => not unicode.is_letter(symbol))
  Text.from_chars(@picks.map(pick => keys[pick % keys.size]))
}

// `cm` and `DJ` read a little better as Ukrainian, and `не знаю` reads as well on a Russian layout.
table Sentence | written: Str {
  empty        | ""
  ukrainian    | "Я не знаю"
  english      | "I love my dog"
  russian      | "Ты сказал"
  unit         | "It is 12 cm"
  initials     | "DJ"
  answers      | "мама D D D"
}

test "no marks make a properly typed text look mistyped, wherever they are" (
  sentence: Sentence,
  inserted: List<(u8, Marks)>,
  penalty: u8,
) {
  var parts: List<Text> = sentence.written.words().map(word => copy word)
  for (place, marks) in inserted { parts.insert(place % (parts.size + 1), marks.written()) }
  text = parts.join(" ")
  if sample().propose(sentence.written, [], penalty).edits.is_empty() {
    expect sample().propose(text, [], penalty).edits == []
  }
}

test "no marks are repaired if properly typed words part them from a mistyped passage" (
  keyboard: Keyboard,
  marks: List<Marks>,
  is_last: Bool,
) {
  // On the Russian keyboard, these words may be part of the mistyped passage.
  proper = if keyboard == :ru { "Привіт світ" } else { "Я не знаю" }
  mistyped = keyboard.mistyped("привіт світ")
  text = "{proper} {marks.map(word => word.written()).join(" ")}"
  if is_last {
    expect fixed("{mistyped}\n{text}") == "привіт світ\n{text}"
  } else {
    expect fixed("{mistyped}\n{text} {proper}\n{mistyped}").contains("привіт світ\n{text} {proper}")
  }
}
