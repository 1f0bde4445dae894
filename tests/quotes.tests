// Quotes that a word processor has curled.

import ../core/edits
import ../core/keyboards
import ../core/letters
import ../core/lexicon { Lexicon }
import ../core/samples
import ../core/scoring
import ../core/words
import ../relayout { Repairer, Source }
import ./support/helpers {
  applied, choice_at, fixed, in_passage, offers, sample, uk, us, with_lists,
}

test "a curled quote is read as the US key for є, and undoing gives it back" {
  repairer = with_lists("{samples.uk_words}європа 5", [samples.en_words, samples.ru_words])
  typed = "Ghbdsn dbdxf’vj vj’ ‘ “dhjgf cdsn"
  proposal = repairer.propose(typed)
  expect proposal.text == "Привіт вивчаємо моє є Європа світ".bytes
  expect edits.undo(proposal.text, proposal.edits) == typed.bytes
}

test "a curled quote that's kept stays curled" {
  expect fixed("Ghbdsn “vfvf” don’t cdsn") == "Привіт “мама” don’t світ"
  expect fixed("Ghbdsn ‘vfvf’ cdsn") == "Привіт ‘мама’ світ"
  expect fixed("Моя сім’я читає “Кобзар”") == "Моя сім’я читає “Кобзар”"
}

test "a curled quote isn't kept where a straight one wouldn't be, even by a German reading" {
  expect in_passage("pyf' xbnf' don't") == "pyf' читає don't"
  expect in_passage("pyf’ xbnf’ don‘t") == "pyf’ читає don‘t"
}

test "listed words that an opening quote parts aren't replaced by a guess" {
  expect in_passage("here‘z") == "here‘z"
}

test "no key types a curled quote under a table that doesn't say so" {
  keys = samples.us_table.lines().filter(line => not line.contains(" means ")).join("\n")
  plain = Source { name: "us", text: keys }
  repairer = Repairer(uk, Source { name: "words", text: samples.uk_words }, [plain], [])
  expect in_passage("dbdxf’vj vj’", repairer) == "dbdxf’vj мо’"
  expect fixed("öbnny vfvf’ öbnny") == "життя мама’ життя"
}

test "a choice reads curled quotes and Caps Lock as an edit does" {
  expect offers("Z k.,k. pyf’ cdj. ,f,ec./") == ["pyf’ → знає us?"]
  expect offers("ghbdsn Python CEVE. Python") == ["CEVE. → СУМУЮ us? | СУМУ. us?"]
}

test "undoing a pick gives a curled quote back" {
  typed = "Z k.,k. pyf’ cdj. ,f,ec./"
  proposal = sample().propose(typed)
  expect applied(typed, proposal.combine(proposal.edits, [choice_at(proposal, 0, "знає")]))
    == "Я люблю знає свою бабусю.".bytes
}

table Quoted    | written: Str {
  space         | " "
  single        | "'"
  double        | "\""
  comma         | "?"
  listed        | "vfvf"
  listed_stem   | "vj"
  unlisted_stem | "xbnf"
  tie           | "here"
  foreign       | "don't"
  letter        | "z"
}

test "under the US layout, any text is repaired alike however its quotes are curled" (
  parts: List<(Quoted, Bool)>,
  penalty: u8,
) {
  curled = parts
    .map(((part, opens)) => {
      part.written
        .replace("'", if opens { "‘" } else { "’" })
        .replace("\"", if opens { "“" } else { "”" })
    })
    .join("")

  ukrainian = "{samples.uk_words}рукує 3"
  repairer = Repairer(
    uk,
    Source { name: "words", text: ukrainian },
    [us],
    [Source { name: "foreign", text: samples.en_words }],
  )

  // Listed words that only `‘` parts are never guessed at, as the next test shows.
  lists = [Lexicon.parse("words", ukrainian), Lexicon.parse("foreign", samples.en_words)]
  has_parted_words = words.split(curled).any(word => {
    letters.runs(word.text).size != letters.runs(keyboards.straightened(word.text)).size
      and scoring.score(word.text, lists).standing == :listed
  })

  if has_parted_words { return }

  repaired = repairer.propose(curled, [], penalty).text.utf8_lossy()
  expect keyboards.straightened(repaired)
    == repairer.propose(keyboards.straightened(curled), [], penalty).text.utf8_lossy()
}
