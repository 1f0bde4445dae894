import random
import unicode
import ./core/keyboards { Keyboard }
import ./core/latex
import ./core/samples

const uk = Source { name: "uk", text: samples.uk_table }
const us = Source { name: "us", text: samples.us_table }
const de = Source { name: "de", text: samples.de_table }
const ru = Source { name: "ru", text: samples.ru_table }

fn with_lists(ukrainian: Str, foreign: [Str]) -> Repairer {
  Repairer(
    uk,
    Source { name: "uk words", text: ukrainian },
    [us, de, ru],
    foreign.map(list => Source { name: "foreign", text: list }),
  )
}

fn with_words(ukrainian: Str, foreign: Str) -> Repairer { with_lists(ukrainian, [foreign]) }

fn sample() -> Repairer {
  with_lists(samples.uk_words, [samples.en_words, samples.ru_words])
}

fn fixed(text: Str, repairer: Repairer = sample()) -> Text {
  repairer.propose(text).text.utf8_lossy()
}

// A keyboard whose layout may have been selected by mistake.
type Wrong = Keyboard where it != :uk

// The words that a test puts around its text, as they were meant, and the keyboard that types them.
data Passage {
  before: Text = "Привіт мама ",
  after: Text = " привіт світ",
  keyboard: Wrong = :us,
  penalty: u32? = none,
}

// What a text becomes in the middle of a mistyped passage. The words around it have to be repaired,
// unless the test sets a penalty, which may be too high for that.
fn in_passage(text: Str, repairer: Repairer = sample(), passage: Passage = Passage {}) -> Text {
  Passage { before, after, keyboard, penalty } = passage
  typed = "{keyboard.mistyped(before)}{text}{keyboard.mistyped(after)}"
  whole = repairer.propose(typed, [], penalty else default_switch_penalty).text.utf8_lossy()
  if penalty is none { expect whole.starts_with(before) and whole.ends_with(after) }

  // A key press is one character under any layout.
  symbols = whole.char_list()
  Text.from_chars(symbols[before.char_count()..symbols.size - after.char_count()])
}

fn keeps(text: Str) -> Bool { in_passage(text) == text }

test "a mistyped passage is recovered, with the punctuation keys that stand for letters" {
  expect fixed("Ghbdsn? cdsn! Z k.,k. cdj. ,f,ec./") == "Привіт, світ! Я люблю свою бабусю."
  expect fixed("Wt vjz csv`z? f wt ]] [ks,/") == "Це моя сім'я, а це її хліб."
  expect fixed(`;bnnz ' \fyjr @Erhf]yf@`) == "життя є ґанок \"Україна\""
}

test "punctuation at a word's edge stays if it reads better as it is" {
  expect fixed("Ghbdsn, cdsn.") == "Привіт, світ."
  expect fixed("Z k.,k., cdj. [ks,...") == "Я люблю, свою хліб..."
  expect fixed("\",f,ecz\" «vfvf» nfnj🙂🙂🙂🙂🙂") == "\"бабуся\" «мама» тато🙂🙂🙂🙂🙂"
  expect sample().propose("«ghbdsn»").edits
    == [Edit { start: 2, before: "ghbdsn", after: "привіт", layout: "us" }]
}

test "a bracket or a quote only stays if it has a partner" {
  expect fixed("[ghbdsn] 'cdsn'") == "[привіт] 'світ'"
  expect fixed("ghbdsn vfvf[") == "привіт мамах"
}

test "a curled quote is read as the US key for є, and undoing gives it back" {
  repairer = with_lists("{samples.uk_words}європа 5", [samples.en_words, samples.ru_words])
  typed = "Ghbdsn dbdxf’vj vj’ ‘ “dhjgf cdsn"
  proposal = repairer.propose(typed)
  expect proposal.text == "Привіт вивчаємо моє є Європа світ".bytes
  expect edits.undo(proposal.text, proposal.edits) == typed.bytes
}

test "a curled quote that's kept stays curled" {
  expect fixed("Ghbdsn “vfvf” don’t cdsn") == "Привіт “мама” don’t світ"
  expect fixed("Ghbdsn ‘vfvf’ cdsn") == "Привіт ‘мама’ світ"
  expect fixed("Моя сім’я читає “Кобзар”") == "Моя сім’я читає “Кобзар”"
}

test "a curled quote isn't kept where a straight one wouldn't be, even by a German reading" {
  expect in_passage("pyf' xbnf' don't") == "pyf' читає don't"
  expect in_passage("pyf’ xbnf’ don‘t") == "pyf’ читає don‘t"
}

table Quoted    | written: Str {
  space         | " "
  single        | "'"
  double        | "\""
  comma         | "?"
  listed        | "vfvf"
  listed_stem   | "vj"
  unlisted_stem | "xbnf"
  tie           | "here"
  foreign       | "don't"
  letter        | "z"
}

test "under the US layout, any text is repaired alike however its quotes are curled" (
  parts: List<(Quoted, Bool)>,
  penalty: u8,
) {
  curled = parts
    .map(((part, opens)) => {
      part.written
        .replace("'", if opens { "‘" } else { "’" })
        .replace("\"", if opens { "“" } else { "”" })
    })
    .join("")

  ukrainian = "{samples.uk_words}рукує 3"
  repairer = Repairer(
    uk,
    Source { name: "words", text: ukrainian },
    [us],
    [Source { name: "foreign", text: samples.en_words }],
  )

  // Listed words that only `‘` parts are never guessed at, as the next test shows.
  lists = [Lexicon.parse("words", ukrainian), Lexicon.parse("foreign", samples.en_words)]
  has_parted_words = words.split(curled).any(word => {
    letters.runs(word.text).size != letters.runs(keyboards.straightened(word.text)).size
      and scoring.score(word.text, lists).standing == :listed
  })

  if has_parted_words { return }

  repaired = repairer.propose(curled, [], penalty).text.utf8_lossy()
  expect keyboards.straightened(repaired)
    == repairer.propose(keyboards.straightened(curled), [], penalty).text.utf8_lossy()
}

test "listed words that an opening quote parts aren't replaced by a guess" {
  expect in_passage("here‘z") == "here‘z"
}

test "no key types a curled quote under a table that doesn't say so" {
  keys = samples.us_table.lines().filter(line => not line.contains(" means ")).join("\n")
  plain = Source { name: "us", text: keys }
  repairer = Repairer(uk, Source { name: "words", text: samples.uk_words }, [plain], [])
  expect in_passage("dbdxf’vj vj’", repairer) == "dbdxf’vj мо’"
  expect fixed("öbnny vfvf’ öbnny") == "життя мама’ життя"
}

test "capitals are recovered whether they came from Shift or Caps Lock" {
  expect fixed("LJVFIYZ HJ<JNF") == "ДОМАШНЯ РОБОТА"
  expect fixed("LJVFIYZ HJ,JNF/ [KS,") == "ДОМАШНЯ РОБОТА. ХЛІБ"
}

test "Caps Lock is recognized when only one of a word's keys is a letter on the wrong layout" {
  expect fixed("WT ];F? ,J WT [KS,") == "ЦЕ ЇЖА, БО ЦЕ ХЛІБ"
}

test "each supplied layout is recognized" {
  expect fixed("Y k.,k. Erhf+ze_ öbnny s üks,-") == "Я люблю Україну, життя і хліб."
  expect fixed("Привыт, свыт! Це Украъна.") == "Привіт, світ! Це Україна."
}

test "text that was typed properly stays" {
  text = each(
    "",
    " \n",
    "Я люблю свою бабусю.",
    "Hello, world! I like to read about history.",
    "Take vitamin D",
    "Cats vs dogs",
    "Ты сказал, что это был новый язык.",
    "Знайдіть z та f.",
    "D",
  )

  expect sample().propose(text).edits == []
}

test "answers, labels, prices and smileys don't make a properly typed text look mistyped" {
  text = each(
    "Відповіді: 1) D 2) D 3) B",
    "Точки D E F лежать на прямій",
    "The letters are c d e f",
    "Prices are 5$ 10$ 20$ today",
    "Дякую :) :)",
  )

  expect fixed(text) == text
}

test "one mistyped word is enough for the lone letters in its passage" {
  expect fixed("F z d irjks") == "А я в школі"
  expect fixed("Dslgjdslm^ 1) D 2) D") == "Відповідь: 1) В 2) В"
}

test "a lone letter that isn't Latin is no variable, and counts as a mistyped word" {
  expect fixed("мама ы тато ы брат") == "мама і тато і брат"
}

test "the decision is made word by word" {
  expect fixed("Z dbdxf. Python d irjks") == "Я вивчаю Python в школі"
  expect fixed("Моя vfvf каже hello") == "Моя мама каже hello"
  expect fixed("Hello world\r\n\tghbdsn  cdsn\n") == "Hello world\r\n\tпривіт  світ\n"
}

test "an edit says where it is, which layout it assumes, and whether it's a guess" {
  expect sample().propose("Я ghbdsn xbnfkf").edits == [
    Edit { start: 3, before: "ghbdsn", after: "привіт", layout: "us", is_guess: false },
    Edit { start: 10, before: "xbnfkf", after: "читала", layout: "us", is_guess: true },
  ]
}

test "a word that's equally plausible both ways stays, even in a mistyped passage" {
  text = "ghbdsn here cdsn"
  expect fixed(text, with_words("привіт\nсвіт\nруку", "here")) == "привіт here світ"
  expect fixed(text, with_words("привіт\nсвіт\nруку 5", "here 5")) == "привіт here світ"
  expect fixed(text, with_words("привіт\nсвіт\nруку 6", "here 5")) == "привіт руку світ"
}

test "a word is kept by whichever foreign list has it" {
  // `here` ties with a listed word, and `xbnfkf` would be a guess.
  text = "ghbdsn here xbnfkf cdsn"
  var lists: List<Str> = ["hello", "hallo", "witaj"]
  expect fixed(text, with_lists(samples.uk_words, lists)) == "привіт руку читала світ"

  lists[each(0..3)] = "here 5\nxbnfkf 1"
  expect fixed(text, with_lists(samples.uk_words, lists)) == "привіт here xbnfkf світ"
}

test "a word that's in several foreign lists has the highest of its ratings" {
  var lists: List<Str> = ["here 4", "here 4", "here 4"]
  expect fixed("ghbdsn here cdsn", with_lists(samples.uk_words, lists)) == "привіт руку світ"

  lists[each(0..3)] = "here 5"
  expect fixed("ghbdsn here cdsn", with_lists(samples.uk_words, lists)) == "привіт here світ"
}

test "an unlisted word is kept by whichever foreign list it's spelled like" {
  var lists: List<Str> = ["hello", "hallo", "witaj"]
  expect fixed("ghbdsn xbnfkf", with_lists(samples.uk_words, lists)) == "привіт читала"

  lists[each(0..3)] = "xbnfkfs\naxbnfkf"
  expect fixed("ghbdsn xbnfkf", with_lists(samples.uk_words, lists)) == "привіт xbnfkf"
}

test "a word in a foreign list is no replacement, even if it's in Cyrillic" {
  repairer = with_lists("привіт", ["hello", "руку 8"])
  expect fixed("ghbdsn here", repairer) == "привіт here"
}

test "a word stays if two layouts make different words of it, equally well" {
  expect fixed("yz", with_words("ня\nян", "")) == "yz"
  expect fixed("yz", with_words("ня 5\nян", "")) == "ня"
}

test "a mark that two layouts read differently doesn't stop a repair" {
  expect fixed("vfvf/") == "мама."
  expect fixed("öbnny Python vfvf/") == "життя Python мама?"
}

test "a word stays if its gain only just pays for the switch" {
  repairer = with_words("руку 6", "here 4")
  expect repairer.propose("here", switch_penalty: 20).edits == []
  expect repairer.propose("here", switch_penalty: 19).text == "руку".bytes
}

test "a symbol that no key types doesn't interrupt a passage" {
  expect fixed("ghbdsn 🙂 z") == "привіт 🙂 я"
}

test "a red heart is a symbol too, though it's written with a variation selector" {
  expect fixed("ghbdsn ❤\u{fe0f} z") == "привіт ❤\u{fe0f} я"
  expect fixed("vfvf❤\u{fe0f}") == "мама❤\u{fe0f}"
}

test "no emoji stops a repair, however it's composed" (pick: u16, on_first_plane: Bool) {
  symbol = Char.of(
    if on_first_plane { 0x2600 + u32(pick % 256) } else { 0x1f400 + u32(pick % 256) }
  ) else panic("both blocks are valid")

  // A few of these are mathematical signs, and so make a formula.
  if unicode.category(symbol) == :math_symbol { return }

  // The styles for text and for a picture, a skin tone, a keycap, and a joined sign.
  for ending in ["", "\u{fe0e}", "\u{fe0f}", "\u{1f3fd}", "\u{fe0f}\u{20e3}", "\u{200d}♀\u{fe0f}"] {
    emoji = "{symbol}{ending}"
    expect fixed("{emoji}ghbdsn vfvf{emoji} {emoji} z") == "{emoji}привіт мама{emoji} {emoji} я"
  }
}

test "a word keeps its letters beside emoji" {
  picture = each("❤️❤️", "👍🏽👍🏽", "👨‍👩‍👧")
  expect fixed("Ghbdsn lzre.{picture}") == "Привіт дякую{picture}"
  expect fixed("Ghbdsn {picture};bnnz") == "Привіт {picture}життя"
  expect fixed("Wt vjz Erhf]yf/🇺🇦🇺🇦") == "Це моя Україна.🇺🇦🇺🇦"
  expect fixed("Z k.,k. cdj. ,f,ec.❤️") == "Я люблю свою бабусю❤️"
}

test "a word keeps its letters when marks come outside its emoji, however many those are" {
  pictures = each("🙂", "❤️", "👍🏽", "🇺🇦", "👨‍👩‍👧").repeat(each(1..=5))
  expect fixed("Ghbdsn lzre.{pictures}! ({pictures};bnnz")
    == "Привіт дякую{pictures}! ({pictures}життя"
}

test "a symbol stays at a word's edge, and an emoji inside a word keeps it as typed" {
  (typed, meant) =
    each(("©vfvf ♡nfnj", "©мама ♡тато"), ("vfvf❤️nfnj", "vfvf❤️nfnj"), ("ys;❤️!", "ні;❤️!"))

  proposal = sample().propose("Ghbdsn {typed} cdsn")
  expect proposal.text == "Привіт {meant} світ".bytes
  expect proposal.doubts == []
}

test "a word with emoji is the doubt that it would be without them" {
  proposal = sample().propose("Ghbdsn ys;❤️❤️ her❤️ Python❤️❤️ cdsn")
  expect proposal.text == "Привіт ні;❤️❤️ her❤️ Python❤️❤️ світ".bytes
  expect offers_in(proposal) == ["ys;❤️❤️ → ніж❤️❤️ us?", "her❤️ → рук❤️ us"]
}

test "emoji count in telling whether two words are the same" {
  text = "Ghbdsn ceve.❤️ cdsn ceve. vfvf"
  proposal = sample().propose(text)
  expect after_answers(text, proposal, [], [pick_everywhere(proposal, 0, "сумую❤️")])
    == "Ghbdsn сумую❤️ cdsn ceve. vfvf"
}

test "a smiley stays, and doesn't interrupt a passage" {
  expect in_passage("vfvf :) z") == "мама :) я"
  expect in_passage(";)") == ";)"
  expect in_passage("<3") == "<3"
}

const smileys: List<Str> = ":) :( ;) :-) :-( ;-) :D :P <3".words().list()

test "any smileys stay, and the passage goes on around them" (
  keyboard: Wrong,
  first: List<u8>,
  last: List<u8>,
) {
  before = first.map(pick => smileys[pick % smileys.size]).join(" ")
  after = last.map(pick => smileys[pick % smileys.size]).join(" ")

  // The lone letter is only repaired as part of the passage. Before `<3`, it would be a variable.
  (opening, letter) = (keyboard.mistyped("її привіт"), keyboard.mistyped("і"))
  ending = if after.starts_with("<3") { ":) {after}" } else { after }
  expect fixed("{opening} {before} {letter} {ending}") == "її привіт {before} і {ending}"
}

test "a smiley's keys are read as usual in any other word" {
  (typed, meant) = each(("^)", ":)"), ("(nt;)", "(теж)"), (":bnnz", "Життя"), ("z <3", "z <3"))
  expect in_passage(typed, with_words("{samples.uk_words}теж", "")) == meant
}

test "a properly typed word does interrupt a passage" {
  word = each("світ", "світ,")
  expect fixed("ghbdsn {word} z") == "привіт {word} z"
}

test "a repairer needs no foreign lists" {
  expect fixed("ghbdsn", with_lists("привіт", [])) == "привіт"
}

test "bytes that aren't UTF-8 are carried through" {
  text = concat(["ghbdsn ", [0xff, 0xd0], " cdsn"])
  expect sample().propose(text).text == concat(["привіт ", [0xff, 0xd0], " світ"])
}

test "a word stays if any of its bytes is protected" {
  (start, end, expected) = each(
    (7, 11, "привіт cdsn я"),
    (10, 11, "привіт cdsn я"),
    (5, 8, "ghbdsn cdsn z"),
    (6, 7, "привіт світ я"),
    (9, 9, "привіт світ я"),
  )

  expect sample().propose("ghbdsn cdsn z", [Span { start, end }]).text == expected.bytes
}

test "a link in a mistyped passage stays, and is reported" {
  link = each("https://ghbdsn.ua/cdsn", "vfvf@nfnj.cz", "www.k.lbyf", "vfvf.com")
  proposal = sample().propose("yf cfqns {link} z pyfqijd")
  expect proposal.text == "на сайті {link} я знайшов".bytes
  expect proposal.protected == [Span { start: 9, end: 9 + link.size }]
}

test "a host with a common ending stays, even if its keys spell a listed word" {
  ending = each("com", "org", "net", "edu", "gov", "info", "io", "eu", "ua", "pl", "de", "uk", "fr")
  host = each("vfvf.{ending}", "vfvf.nfnj.{ending}", "VFVF.{ending.upper_ascii()}")
  link = each("{host}", "({host}),", "«{host}».", "{host}/")

  // An ending that isn't known would be replaced.
  meant = Keyboard.us.meant("{host} vfvf.cz").replace(" ", " 8\n")
  proposal = with_words("привіт\n{meant}", "").propose("ghbdsn {link} vfvf.cz")
  expect proposal.text == "привіт {link} мамаюся".bytes
  expect proposal.protected == [Span { start: 7, end: 7 + link.size }]
}

test "what may be a link only becomes a listed word" {
  expect fixed("z yfvfuf.cz xbnfnb") == "я намагаюся читати"
  expect fixed("z xbnf.cz xbnfnb") == "я xbnf.cz читати"
}

test "what may be a formula doesn't become two words with its operator between them" {
  expect keeps(each("wt+f", "z*yt", "db/dz"))
}

test "what may be a formula can become one listed word" {
  expect fixed("öbnny Rb+d") == "життя Київ"
  expect fixed(`\fd-\fd`, with_words("ґав-ґав", "")) == "ґав-ґав"
}

test "a formula in a mistyped passage stays, though its letters would be words" {
  expect keeps(each("z = f + d", "f(z)", "E=mc^2", "z - e", `$f \cdot z \, d$`))
}

test "variables stay on both sides of any operator" {
  plain = "+ - – — * / : · • ^ < > | = × ÷ − ± ≤ ≥ ≠ ≈ → ∈"
  compound = "== <= >= != => <=> := += -= *= /= ^= |= ~= <> << >> ** || +- +/- -> --> <- <->"
  operator = each("{plain} {compound}".words().list())
  expect keeps(each("z {operator} f", "z {operator} 5", "5 {operator} z", "(z {operator} f)"))
}

test "variables stay when an operator joins them without spaces" {
  expect keeps("z{each("+", "-", "*", "/", "^", "_", "|", "<", ">", "=", "<=", "->", "×")}f")
}

test "variables stay when an operator is spaced unevenly" {
  either_side = "+ * < > = <= >= != => := ≤ × →"
  expect keeps("z {each("{either_side} - / ^".words().list())}{each("f", "5")}")
  expect keeps("z{each(either_side.words().list())} f")
}

test "a variable stays beside an uneven operator, whatever marks it has" {
  expect keeps(each("e² <D…", "z’ +f", "«z +f»"))
}

test "a chain of differences stays, whichever end shows that it's a formula" {
  expect keeps(each("0 = dc - yf - pf - z", "z - pf - yf - dc = 0"))
}

test "a mark after a lone letter isn't taken for an operator" {
  expect fixed("ghbdsn z/ F cdsn z^ f ghbdsn") == "привіт я. А світ я: а привіт"
  expect fixed("öbnny y- F üks,") == "життя я. А хліб"
  expect fixed("ghbdsn =) wt z") == "привіт =) це я"
  expect fixed("gkjof 5 v² yf ghbdsn") == "площа 5 v² на привіт"
}

test "a function keeps its argument" {
  names = "sin cos tan tg ctg cot arcsin arccos arctg arcctg log ln lg exp sqrt lim"
  name = each(names.words().list())
  expect keeps(each("{name} z", "z - {name}(f)"))
}

test "variables stay in any brackets" {
  expect keeps(each("(z, f, d)", "[z, f, d]", `{z, f, d}`, "|z, f, d|", "(z, f, d]"))
}

test "variables stay in a function's brackets, and in nested or spaced ones" {
  expect keeps(
    each(
      "f(x, y, z)",
      "A(d; f)",
      "max(z, f)",
      "((z, f), d)",
      "( z, f )",
      "(z + 1; f)",
      "(-∞; z)",
      `{d, e, …, z}`,
    )
  )
}

test "a function keeps its argument when it has a power, a base or something before it" {
  expect keeps("{each("sin^2", "sin²", "log_2", "log2", "2sin", "y=sin", "-cos", "Sin")} z")
}

test "a variable stays when an operator or a comma joins it to a longer term" {
  expect keeps(each("x² +z", "z +2ab", "2ab+ z", "z -x²", "d, e, z ∈ R"))
}

// Each of these builds a larger formula around a smaller one.
type Growth =
  | operation(Operator, Spacing, Atom, Bool)
  | pair(Bracket, Separator, Atom, Bool)
  | function(Function)

table Atom | written: Str {
  variable | "z"
  capital  | "D"
  negated  | "-f"
  number   | "12"
  greek    | "π"
  squared  | "e²"
  multiple | "2ab"
}

table Operator | written: Str {
  plus         | "+"
  times        | "*"
  less         | "<"
  equals       | "="
  at_most      | "≤"
}

table Spacing | before: Str | after: Str {
  tight       | ""          | ""
  loose       | " "         | " "
  left_only   | " "         | ""
  right_only  | ""          | " "
}

table Bracket | open: Str | close: Str {
  round       | "("       | ")"
  spaced      | "( "      | " )"
  square      | "["       | "]"
  curly       | `{`       | `}`
  call        | "f("      | ")"
  named_call  | "max("    | ")"
}

table Separator | written: Str {
  comma         | ", "
  semicolon     | "; "
  ellipsis      | ", …, "
}

table Function | written: Str {
  bare         | "sin"
  powered      | "cos^2"
  squared      | "tg²"
  based        | "log_2"
  multiplied   | "3ln"
}

fn Growth.around(self, inner: Str) -> Text {
  match self {
    :operation(operator, spacing, atom, is_first) => {
      infix = "{spacing.before}{operator.written}{spacing.after}"
      if is_first { "{atom.written}{infix}{inner}" } else { "{inner}{infix}{atom.written}" }
    }
    :pair(bracket, separator, atom, is_first) => {
      items: List<Str> = if is_first { [atom.written, inner] } else { [inner, atom.written] }
      "{bracket.open}{items.join(separator.written)}{bracket.close}"
    }
    :function(function) => "{function.written} {inner}"
  }
}

test "any formula of operators, brackets and functions stays" (atom: Atom, steps: List<Growth>) {
  repairer = sample()
  var formula: Text = atom.written
  for step in steps.first_items(8) {
    formula = step.around(formula)
    expect in_passage(formula, repairer) == formula
  }
}

test "an equation or an inequality keeps the variables that stand apart" {
  text = each(
    "f (z) = 5",
    "S = d e f",
    "t = 5 s",
    "z > 2 f",
    "z = 5 s f = 3",
    "d f (z, e) = 5",
    "f’ (z) = 5",
    "S = d e f?",
    "w = 2 π f",
    "(S = d e f)",
    "$z = 5$ s",
    `s \( z \le 5 \)`,
  )

  expect keeps(text)
}

test "a percent sign after a variable is an operator" {
  text = each("z % 2 = 0", "z % f", "z %2", "z% f", "z%f", "(z + 1) % f", "|z| % f", "z % f % d")
  expect keeps(text)
}

test "a lone letter is repaired if it's parted from an equation, or is beside anything else" {
  (typed, meant) = each(
    ("z = 5? f nfnj", "z = 5? а тато"),
    ("z = 5\nf nfnj", "z = 5\nа тато"),
    ("z = 5 f? z nfnj", "z = 5 f? я тато"),
    ("f) z = 5", "а) z = 5"),
    ("z = 5 (f nfnj)", "z = 5 (а тато)"),
    ("z = 5 ,j nfnj", "z = 5 бо тато"),
    ("j 8^30 s nfnj", "о 8^30 і тато"),
    ("j 8^30, z = 5", "о 8^30, z = 5"),
    ("z = 5 s 7 d nfnj", "z = 5 s 7 в тато"),
    ("z + f s nfnj", "z + f і тато"),
    ("z -> f s nfnj", "z -> f і тато"),
    ("$z$ s nfnj", "$z$ і тато"),
    ("=) z", "=) я"),
    ("nfnj\n> z k.,k.", "тато\n> я люблю"),
    ("71 % d", "71 % в"),
    ("71% d", "71% в"),
  )

  expect in_passage(typed) == meant
}

table Relation     | written: Str {
  equals           | "="
  less             | "<"
  greater          | ">"
  at_most          | "≤"
  at_least         | ">="
  slanted          | "⩾"
  unequal          | "≠"
  unequal_in_ascii | "<>"
  about            | "≈"
}

// One side of an equation: a formula, with variables standing apart on each side of it.
type Side { before: Variables, atom: Atom, steps: Steps, after: Variables }
type Variables = List<(Letter, Bool)> where it.size <= 3
type Steps = List<Growth> where it.size <= 3

fn Side.written(self) -> Text {
  var formula: Text = @atom.written
  for step in @steps { formula = step.around(formula) }

  // A bare number between letters is neither a formula nor a letter, so it would part them.
  if @atom == :number and @steps.is_empty() and not (@before + @after).is_empty() {
    formula = "12z"
  }

  (apart(@before) + [formula] + apart(@after)).join(" ")
}

fn apart(variables: Variables) -> List<Text> {
  variables.map(((pick, is_capital)) => lone_letter(pick, is_capital))
}

test "any equation stays whole, and reaches no further than its clause" (
  left: Side,
  relation: Relation,
  right: Side,
) {
  repairer = sample()
  equation = "{left.written()} {relation.written} {right.written()}"
  expect in_passage(equation, repairer) == equation
  expect in_passage("z\n{equation}\nz", repairer) == "я\n{equation}\nя"

  // A mark may be meant as it appears, or be what its key types on either keyboard.
  for mark in ".,;:!?…".char_list()
      + (Keyboard.us.mistyped(".,;:?") + Keyboard.de.mistyped(".,?")).char_list() {
    expect in_passage("{equation}{mark} z nfnj", repairer) == "{equation}{mark} я тато"
  }
}

test "any remainder of a variable stays" (pick: Letter, spacing: Spacing, divisor: Atom) {
  formula = "{spelled([pick], latin)}{spacing.before}%{spacing.after}{divisor.written}"
  expect keeps(formula)
}

const latex_body: Str = `f \cdot z \, d`

test "LaTeX stays between any of its delimiters" {
  (open, close): (Str, Str) = each(
    ("$", "$"),
    ("$ ", " $"),
    ("($ ", " $)"),
    ("$$ ", " $$"),
    ("$$\n", "\n$$"),
    (`\( `, ` \)`),
    (`\[ `, ` \]`),
  )

  expect keeps("{open}{latex_body}{close}")
}

test "LaTeX stays in an environment for mathematics" {
  name = each("equation align align* gather multline eqnarray displaymath math".words().list())
  expect keeps("\\begin\{{name}}\n{latex_body}\n\\end\{{name}}")
}

test "LaTeX stays in a system of equations, in a matrix, and after a nested environment" {
  expect keeps(
    each(
      `\begin{cases} z & f \\ d & e \end{cases}`,
      `\begin{pmatrix} z & f \\ d & e \end{pmatrix}`,
      `\begin{align} \begin{aligned} z \end{aligned} f \cdot d \end{align}`,
    )
  )
}

// Those of LaTeX itself, and of the package amsmath.
const math_environments: List<Str> = """
  math displaymath equation equation* eqnarray eqnarray* array
  align align* alignat alignat* aligned alignedat flalign flalign* gather gather* gathered
  multline multline* split cases subarray
  matrix pmatrix bmatrix Bmatrix vmatrix Vmatrix smallmatrix
  """.words()
  .list()

test "LaTeX stays in any environments for mathematics, however they're nested" (picks: List<u8>) {
  var formula: Text = latex_body
  for pick in picks {
    name = math_environments[pick % math_environments.size]
    formula = "\\begin\{{name}} {latex_body} {formula} {latex_body} \\end\{{name}}"
  }

  if not picks.is_empty() { expect keeps(formula) }
}

test "LaTeX stays when a mark comes just before its dollar sign" {
  before = each("\"", "«", "[", "\u{a0}", "$z$,", "$z$-", "1)")
  expect keeps("{before}${each("", `\`, "(", `{`, "|", "2", "α")}{latex_body}$")
}

test "LaTeX stays when a price comes before it on the line" {
  formula = "{each("$", "$ ", "$-")}{latex_body} $"
  expect keeps("{each("$5", "5 $")}, {formula}")

  // These signs open nothing, so they're read as semicolons, as in a list of answers.
  expect fixed("ajhvekf $ 5 $5, {formula}") == "формула ; 5 $5, {formula}"
  expect fixed("ajhvekf 5$ {formula}") == "формула 5; {formula}"
}

test "LaTeX stays after a formula that might have been a price" {
  expect keeps("{each("$2 z $", "5 $ z $")}, $ {latex_body} $")
}

test "LaTeX stays after a stray dollar sign on an earlier line" {
  expect keeps("$ ,\n$ {latex_body} $")
}

test "LaTeX stays after a stray dollar sign" { expect keeps("$, ${latex_body}$") }

test "inline LaTeX stays when it holds an escaped dollar or runs over a line break" {
  text = each(`$f \$ z$`, "$z\nf d$", "$z\r\nf d$", "5\n$z\nf d$")
  expect keeps(text)
}

test "a dollar sign doesn't reach over a blank line, or over any line break if it may be a price" {
  (typed, meant) = each(
    ("$z vfvf\n\nnfnj$", ";я мама\n\nтато;"),
    ("$z vfvf\r\n \t\u{a0}\r\nnfnj$", ";я мама\r\n \t\u{a0}\r\nтато;"),
    ("$5 vfvf\nnfnj$", "$5 мама\nтато;"),
    ("$ 5 vfvf\nnfnj$", "; 5 мама\nтато;"),
    ("5 $ vfvf\nnfnj$", "5 ; мама\nтато;"),
  )

  expect in_passage(typed) == meant
}

// What may come between two variables in LaTeX.
table Joint      | written: Str {
  space          | " "
  dollar         | ` \$ `
  row_and_dollar | ` \\\$ `
  line           | "\n"
  indented_line  | "\r\n  "
}

// How a formula is delimited. A formula that's numbered or begins with a digit may be a price.
table Delimiters | open: Str | close: Str | may_wrap: Bool {
  tight          | "$"       | "$"        | true
  spaced         | "$ "      | " $"       | true
  after_dollar   | "$"       | ` \$$`     | true
  after_row      | "$"       | ` \\$`     | true
  doubled        | "$$ "     | " $$"      | true
  numbered       | "1 $ "    | " $"       | false
  multiplied     | "$2 "     | " $"       | false
}

// Mistyped prose that may come before a formula, and what was meant by it.
table Gap     | typed: Str    | meant: Str {
  nothing     | ""            | ""
  space       | " "           | " "
  line_break  | "\n"          | "\n"
  word        | " vfvf "      | " мама "
  last_word   | " cdsn\n"     | " світ\n"
  paragraph   | "\n\nnfnj^\n" | "\n\nтато:\n"
  semicolon   | " cdsn$ "     | " світ; "
  price_first | " $5, "       | " $5, "
  price_last  | " 5 $, "      | " 5 $, "
}

type NonEmptyGap = Gap where it != :nothing
type SignlessGap = Gap where not it.typed.has('$')

type Joints = List<Joint> where it.size <= 4

test "any LaTeX between dollars stays, whatever formulas and prices are around it" (
  parts: List<(NonEmptyGap, Delimiters, Joints)>,
) {
  var text = "ghbdsn", written = List<Span>()
  for (gap, delimiters, joints) in parts {
    body = joints.map(joint => "{joint.written}z").join("")
    if body.has('\n') and not delimiters.may_wrap { continue }
    text.add("{gap.typed}{delimiters.open}")
    start = text.size
    text.add("z{body}")
    written.push(Span { start, end: text.size })
    text.add(delimiters.close)
  }

  for change in sample().propose("{text} ghbdsn").edits {
    expect written.all(span => change.start < span.start or change.start >= span.end)
  }
}

test "the words between two formulas are repaired" {
  formula = each("$z$", "$ z $", "$z\nf$", `$z \$$`, "$2z$", "$$z$$", `\( z \)`)
  expect fixed("{formula} ghbdsn cdsn$ {formula}") == "{formula} привіт світ; {formula}"
}

test "two formulas that touch spoil neither the later ones nor the prose" {
  expect fixed("Ghbdsn $z$$^2$ cdsn\n$$ z \\cdot d $$ vfvf\n$$ f \\cdot z $$")
    == "Привіт $z$$^2$ світ\n$$ z \\cdot d $$ мама\n$$ f \\cdot z $$"
}

test "a formula stays after a stray `$$`, and is offered no choice" {
  stray = each("$$", "$$$")
  proposal = sample().propose("Ghbdsn {stray} cdsn\n\n$$ z \\cdot d $$ vfvf")
  expect proposal.text == "Привіт {stray} cdsn\n\n$$ z \\cdot d $$ мама".bytes
  expect proposal.doubts == []
}

test "a short word stays between two `$$` formulas if one of them reads like prose" {
  text = "Ghbdsn $$ z $$ nf $$ ABCD $$ cdsn"
  for proposal in [sample().propose(text), pointing_at("nf", text)] {
    expect proposal.text == "Привіт $$ z $$ nf $$ ABCD $$ світ".bytes
    expect proposal.doubts == []
  }

  expect fixed("Ghbdsn $$ z $$ nf $$ ABC $$ cdsn") == "Привіт $$ z $$ та $$ ABC $$ світ"
  expect fixed("Ghbdsn $$ z $$ vfvf $$ ABCD $$ cdsn") == "Привіт $$ z $$ мама $$ ABCD $$ світ"
}

test "a formula that runs over a line break may touch another" {
  formulas = "$z\nf${each("$ d $", "$$ d $$")}"
  expect in_passage("{formulas} $ z $ cdsn $ f $") == "{formulas} $ z $ світ $ f $"
}

test "a semicolon's key just after a formula spoils no later one" {
  first = each("$z$", "$$z$$", `\(z\)`)
  expect keeps("{first}$ {each("s", "cdsn")} $ d $")
  expect in_passage("{first}$ cdsn $d$") == "{first}$ світ $d$"
}

test "a formula between `$$`s may run over a blank line" {
  expect fixed("Ghbdsn $$ z\n\nd $$ vfvf") == "Привіт $$ z\n\nd $$ мама"
}

// Only its delimiters protect each of these.
table WholeFormula  | written: Str {
  tight             | "$z f$"
  power             | "$^2 d$"
  negated           | "$-z f$"
  spaced            | `$ z \cdot d $`
  wrapped           | "$z\nf$"
  named             | `$ mass \cdot d $`
  bracketed         | `\( z f \)`
  display           | `$$ z \cdot d $$`
  tight_display     | "$$z f d$$"
  lone_display      | "$$ z $$"
  paragraph_display | "$$\nz\n\nd\n$$"
}

fn WholeFormula.is_display(self) -> Bool { @written.starts_with("$$") }

test "any formulas stay and the prose between them is repaired, whether or not they touch" (
  parts: List<(SignlessGap, WholeFormula)>,
) {
  var typed = "Ghbdsn ", meant = "Привіт "
  for index, (gap, formula) in parts {
    // The last sign of `$$$` may be a stray one, so the words up to the next formula may stay.
    follows_display = index > 0 and parts[index - 1].1.is_display()
    space = if follows_display and not formula.is_display() { " " } else { "" }
    typed.add("{space}{gap.typed}{formula.written}")
    meant.add("{space}{gap.meant}{formula.written}")
  }

  expect fixed("{typed} cdsn") == "{meant} світ"
}

table StrayDouble | written: Str {
  double          | " $$ cdsn "
  triple          | " $$$ cdsn "
  opening         | " $$cdsn "
  closing         | " cdsn$$ nfnj "
  bracketed       | " ($$) cdsn\n\n"
}

test "no formula changes or is offered a choice, whichever stray `$$`s are around it" (
  parts: List<(StrayDouble?, SignlessGap, WholeFormula)>,
  last: StrayDouble?,
) {
  var text = "Ghbdsn ", written = List<Span>()
  for (stray, gap, formula) in parts {
    text.add("{stray?.written else ""}{gap.typed}")
    written.push(Span { start: text.size, end: text.size + formula.written.size })
    text.add(formula.written)
  }

  proposal = sample().propose("{text}{last?.written else ""} vfvf")
  expect proposal.text.starts_with("Привіт ") and proposal.text.ends_with(" мама")
  for change in proposal.edits + proposal.doubts.map(doubt => doubt.choices[0].change) {
    expect not written.any(span => overlap(span, place_of(change)))
  }
}

test "a formula stays after a no-break space, or a thin one" {
  space = each("\u{a0}", "\u{2009}", "\u{202f}")
  formula = each(`$ z \cdot d $`, "$-z$")
  expect fixed("Ghbdsn{space}{formula} cdsn") == "Привіт{space}{formula} світ"
  expect fixed("Ghbdsn{space}$ z $ cdsn $ d $ vfvf") == "Привіт{space}$ z $ світ $ d $ мама"
}

test "a price with a no-break space opens no formula" {
  expect fixed("Ghbdsn 5\u{a0}$ vfvf\nnfnj$") == "Привіт 5\u{a0}; мама\nтато;"
}

test "a byte order mark stays, and the word after it is repaired" {
  proposal = sample().propose("\u{feff}Ghbdsn cdsn")
  expect proposal.text == "\u{feff}Привіт світ".bytes
  expect proposal.edits[0].start == 3
}

test "a smiley, or what may be a formula, stays after a byte order mark" {
  word = each("wt+f", ":)")
  expect fixed("\u{feff}{word} ghbdsn cdsn") == "\u{feff}{word} привіт світ"
}

test "a formula stays after a byte order mark" {
  formula = each("$-z$", "-z")
  expect fixed("\u{feff}{formula} ghbdsn cdsn") == "\u{feff}{formula} привіт світ"
}

// Each character that parts words and doesn't end a line.
const spaces: List<Char> = List
  .filled_by(0x3001, code => Char.of(u32(code)) else panic("it's no surrogate"))
  .filter(symbol => symbol != '\n' and words.split("a{symbol}b").size == 2)

// These are joined by spaces in any order, so their signs needn't pair up.
table Fragment | written: Str {
  sign         | "$"
  doubled      | "$$"
  negated      | "$-z$"
  spaced       | "$ z $"
  price_first  | "$ 5 vfvf"
  price_last   | "5 $ vfvf"
  semicolon    | "nfnj$"
  variable     | "z"
  line         | "\n"
  blank_line   | "\n \n"
}

test "any formulas and prices are read alike, whichever space parts their words" (
  parts: List<Fragment>,
  pick: u8,
) {
  text = "Ghbdsn {parts.map(part => part.written).join(" ")} cdsn"
  space = "{spaces[pick % spaces.size]}"
  expect fixed(text.replace(" ", space)) == fixed(text).replace(" ", space)
}

test "a byte order mark costs no formula its protection" (
  atom: Atom,
  steps: Steps,
  latex_formula: WholeFormula?,
) {
  var formula: Text = latex_formula?.written else atom.written
  for step in steps { formula = step.around(formula) }

  text = "{formula} ghbdsn cdsn"
  marked = sample().propose("\u{feff}{text}").protected
  for span in sample().propose(text).protected {
    expect marked.any(found => found.start <= span.start + 3 and span.end + 3 <= found.end)
  }
}

test "a formula doesn't reach into the next line" {
  expect fixed("ajhvekf f =\nz k.,k.") == "формула f =\nя люблю"
}

test "a span that isn't inside the text is refused" {
  (start, end) = each((-1, 1), (2, 1), (0, 4), (Int.min_value(), Int.max_value()))
  protect = [Span { start: 0, end: 3 }, Span { start, end }]
  expect sample().propose("abc", protect) fails BadSpan { index: 1 }
}

test "a bad source is refused by its name and line" {
  bad = Source { name: "bad", text: "\nKeyA ab" }
  empty = Source { name: "empty", text: "" }
  expect Repairer(uk, empty, [bad], []) fails SetupError { source: "bad", line: 2, .. }
  expect Repairer(uk, empty, [us], [bad]) fails SetupError { source: "bad", line: 2, .. }
  expect Repairer(uk, empty, [us, us], []) fails SetupError { source: "us", line: 0, .. }
}

test "every sample word of four letters or more is recovered, with any punctuation after it" {
  // `here` is the one English sample that's more common than its Ukrainian reading.
  repairer = with_words(samples.uk_words, samples.en_words.replace("\nhere 6\n", "\n"))
  passage = Passage { before: "привіт ", after: " світ" }
  mark = each("", ".", ",", "?", "!", ":", ";")
  for line in samples.uk_words.lines()[1..] {
    (word, _) = line.cut(' ')
    if word.char_count() < 4 { continue }
    meant = "{word}{mark}"
    expect in_passage(Keyboard.us.mistyped(meant), repairer, passage) == meant
  }
}

test "every sample word of five letters or more is recovered from a German keyboard" {
  repairer = sample()
  caps_lock = each(false, true)
  for line in samples.uk_words.lines()[1..] {
    (word, _) = line.cut(' ')
    if word.char_count() < 5 { continue }
    phrase = "життя {word}, хліб."
    meant = if caps_lock { unicode.upper(phrase) } else { phrase }
    expect fixed(Keyboard.de.mistyped(meant, caps_lock), repairer) == meant
  }
}

test "an `=` closes a German bracket that began in its word, or earlier on its line" {
  (typed, meant) = each(
    (")vfvf= s nfnj", "(мама) і тато"),
    (")wt vfvf=_ s nfnj", "(це мама), і тато"),
    (")wt vfvf=. S nfnj", "(це мама). І тато"),
    (")wt )vfvf= s nfnj= d", "(це (мама) і тато) в"),
    (")wt z= 5 vfvf= s", "(це z= 5 мама) і"),
    ("))vfvf= nfnj= s", "((мама) тато) і"),
    (")z = 5 wt ajhvekf= s", ")z = 5 це формула) і"),
    ("2(3 )wt vfvf=", "2(3 (це мама)"),
    (")üks,= s )Rb+d=", "(хліб) і (Київ)"),
  )

  expect fixed("Ghbdsn {typed}") == "Привіт {meant}"
}

test "every other `=` is a formula's" {
  (typed, meant) = each(
    ("vfvf= 5", "vfvf= 5"),
    (")wt z= 5", "(це z= 5"),
    (")wt f= 1=", "(це f= 1="),
    (")wt ghj= s", "(це ghj= s"),
    (")wt xbnfkf= s", "(це xbnfkf= s"),
    (")wt\nvfvf= s", "(це\nvfvf= s"),
    (")vfvf= nfnj= s", "(мама) nfnj= s"),
    (")wt vfvf=5", "(це vfvf=5"),
    (")wt vfvf== s", "(це vfvf== s"),
    (")wt vfvf2= s", "(це vfvf2= s"),
    (")wt f(d(e(s= 5", "(це f(d(e(s= 5"),
    ("( z + f ) vfvf= s", "( z + f ) vfvf= s"),
  )

  expect in_passage(typed) == meant
}

test "an `=` that isn't repaired as a bracket keeps its operand" {
  // The words around it show that the layout isn't German.
  expect fixed(";bnnz? )wt vfvf= z ;bnnz?") == "життя, )це vfvf= z життя,"

  // No supplied layout types it for a bracket.
  repairer = Repairer(uk, Source { name: "words", text: samples.uk_words }, [us, ru], [])
  expect fixed("Ghbdsn )vfvf= z cdsn", repairer) == "Привіт )vfvf= z світ"

  // The caller protects it.
  expect sample().propose("öbnny )vfvf= s öbnny", [Span { start: 8, end: 9 }]).text
    == "життя )vfvf= s життя".bytes
}

test "every sample word of four letters or more is recovered before a German bracket" {
  repairer = with_words(samples.uk_words, samples.en_words.replace("\nhere 6\n", "\n"))
  (opening, mark) = (each("(", "(це "), each("", ".", ",", "?", "!", ":", ";", "..."))
  for line in samples.uk_words.lines()[1..] {
    (word, _) = line.cut(' ')
    if word.char_list().count(letters.is_letter) < 4 { continue }
    meant = "життя {opening}{word}){mark} і хліб"
    expect fixed(Keyboard.de.mistyped(meant), repairer) == meant
  }
}

table Bracketed | written: Str {
  opener        | ")wt"
  closer        | "vfvf="
  both          | ")üks,=_"
  unlisted      | "xbnfkf="
  variable      | "z"
  operator      | "+"
  us_word       | "[ks,"
  german_word   | "öbnny"
  english       | "hello"
  line          | "\n"
}

test "any `=` either becomes a bracket, or stays with the variable after it" (
  parts: List<Bracketed>,
  penalty: u8,
) {
  typed = parts.map(part => part.written).join(" ")
  repaired = sample().propose(typed, [], penalty).text.utf8_lossy().split(' ').list()
  for index, part in parts {
    if not part.written.has('=') { continue }
    if repaired[index] != part.written {
      expect ["мама)", "(хліб),"].has(repaired[index])
    } else if part != :both and parts.get(index + 1) == :variable {
      expect repaired[index + 1] == "z"
    }
  }
}

type Letter = Int where 0 <= it < 26
type Letters = List<Letter> where 1 <= it.size <= 8
type Rating = Int where 1 <= it <= 8

fn spelled(picks: Letters, alphabet: Str) -> Text {
  Text.from_chars(picks.map(pick => alphabet.char_list()[pick]))
}

const latin = "qwertyuiopasdfghjklzxcvbnm"
const cyrillic = "йцукенгшщзфівапролдячсмить"

fn lone_letter(pick: Letter, is_capital: Bool) -> Text {
  spelled([pick], if is_capital { latin.upper_ascii() } else { latin })
}

test "any word that both lists rate alike stays" (picks: Letters, rating: Rating, penalty: u32) {
  typed = spelled(picks, latin)
  repairer = with_words("привіт\n{spelled(picks, cyrillic)} {rating}", "{typed} {rating}")
  passage = Passage { before: "привіт ", after: " привіт", penalty }
  expect in_passage(typed, repairer, passage) == typed
}

test "any listed foreign word stays unless it's listed Ukrainian too" (
  picks: Letters,
  penalty: u32,
) {
  typed = spelled(picks, latin)
  lookalike = spelled(picks, cyrillic).repeat(2)
  repairer = with_words("привіт 1\n{lookalike}", "{typed} 1")
  passage = Passage { before: "привіт ", after: " привіт", penalty }
  expect in_passage(typed, repairer, passage) == typed
}

type Product = List<Letter> where 1 <= it.size <= 3

test "any two products with an operator between them stay, even if both spell listed words" (
  left: Product,
  right: Product,
) {
  repairer = with_lists("привіт\n{spelled(left, cyrillic)} 8\n{spelled(right, cyrillic)} 8", [])
  passage = Passage { before: "привіт ", after: " привіт" }
  for operator in "+*/^_".chars {
    formula = "{spelled(left, latin)}{operator}{spelled(right, latin)}"
    expect in_passage(formula, repairer, passage) == formula
  }
}

type AsciiMark = Int where 0 <= it < 32

// What a properly typed text may have, in any order.
type Token =
  | ukrainian
  | english
  | letter(Letter, Bool)
  | label(Letter, Bool)
  | numbered(u8)
  | price(u8)
  | rank(u8)
  | lone_mark(AsciiMark)
  | smiley

fn Token.written(self) -> Text {
  match self {
    :ukrainian => "мама"
    :english => "hello"
    :letter(pick, is_capital) => lone_letter(pick, is_capital)
    :label(pick, is_capital) => "{lone_letter(pick, is_capital)})"
    :numbered(number) => "{number})"
    :price(number) => "{number}$"
    :rank(number) => "#{number}"
    :lone_mark(pick) => "{Keyboard.us.symbols().filter(letters.is_punctuation)[pick]}"
    :smiley => ":)"
  }
}

test "a text with no mistyped word stays, whatever lone letters, numbers and marks it has" (
  tokens: List<Token>,
  has_lines: Bool,
) {
  text = tokens.map(token => token.written()).join(if has_lines { "\n" } else { " " })
  expect fixed(text) == text

  // Nor does a mistyped passage elsewhere make them suspect.
  expect fixed("ghbdsn cdsn\nПривіт світ\n{text}") == "привіт світ\nПривіт світ\n{text}"
}

test "a properly typed text that ends in marks has no edit and no doubt" {
  text = each("Я не знаю :/", "I love my dog :/", "Я не знаю ,-", "Я не знаю }}\n", ":/")
  proposal = sample().propose(text)
  expect proposal.edits == [] and proposal.doubts == []
}

test "marks are only repaired in a mistyped passage" {
  expect fixed("Ghbdsn cdsn\nЯ не знаю :/") == "Привіт світ\nЯ не знаю :/"
  expect fixed("Ghbdsn cdsn ]]") == "Привіт світ її"
  expect fixed("Я не знаю ghbdsn") == "Я не знаю привіт"
}

// A word with no letters, from the marks and digits of a keyboard.
type Marks { keyboard: Wrong, picks: MarkPicks }
type MarkPicks = List<u8> where 1 <= it.size <= 4

fn Marks.written(self) -> Text {
  keys = @keyboard.symbols().filter(symbol => not unicode.is_letter(symbol))
  Text.from_chars(@picks.map(pick => keys[pick % keys.size]))
}

// `cm` and `DJ` read a little better as Ukrainian, and `не знаю` reads as well on a Russian layout.
table Sentence | written: Str {
  empty        | ""
  ukrainian    | "Я не знаю"
  english      | "I love my dog"
  russian      | "Ты сказал"
  unit         | "It is 12 cm"
  initials     | "DJ"
  answers      | "мама D D D"
}

test "no marks make a properly typed text look mistyped, wherever they are" (
  sentence: Sentence,
  inserted: List<(u8, Marks)>,
  penalty: u8,
) {
  var parts: List<Text> = sentence.written.words().map(word => copy word)
  for (place, marks) in inserted { parts.insert(place % (parts.size + 1), marks.written()) }
  text = parts.join(" ")
  if sample().propose(sentence.written, [], penalty).edits.is_empty() {
    expect sample().propose(text, [], penalty).edits == []
  }
}

test "no marks are repaired if properly typed words part them from a mistyped passage" (
  keyboard: Keyboard,
  marks: List<Marks>,
  is_last: Bool,
) {
  // On the Russian keyboard, these words may be part of the mistyped passage.
  proper = if keyboard == :ru { "Привіт світ" } else { "Я не знаю" }
  mistyped = keyboard.mistyped("привіт світ")
  text = "{proper} {marks.map(word => word.written()).join(" ")}"
  if is_last {
    expect fixed("{mistyped}\n{text}") == "привіт світ\n{text}"
  } else {
    expect fixed("{mistyped}\n{text} {proper}\n{mistyped}").contains("привіт світ\n{text} {proper}")
  }
}

test "a line break doesn't part marks from a mistyped passage" {
  expect fixed("Ghbdsn cdsn\n]]\nvfvf nfnj") == "Привіт світ\nїї\nмама тато"
  expect fixed("Я не знаю :/\nGhbdsn cdsn") == "Я не знаю Ж.\nПривіт світ"
}

test "a word that's pointed at still shows that marks are mistyped, but a protected one doesn't" {
  text = "ghbdsn ]]"
  pointed = pointing_at("ghbdsn", text)
  expect pointed.text == "ghbdsn її".bytes
  expect offers_in(pointed) == ["ghbdsn → привіт us"]

  protected = sample().propose(text, [span_of(text, "ghbdsn")])
  expect protected.edits == [] and protected.doubts == []
}

test "marks need a word with letters that's really repaired, and one letter is enough" {
  expect fixed("];f/ }}") == "їжа. ЇЇ"
  expect fixed(") vfvf= yt }}") == ") vfvf= yt }}"
}

test "marks don't get a word repaired that would stay without them, or borrow another's layout" {
  expect fixed("It is 12 cm :/") == "It is 12 cm :/"
  expect fixed("Ghbdsn cdsn\nЯ не знаю \\") == "Привіт світ\nЯ не знаю \\"
}

type Stroke = Int where 0 <= it < 33
type Strokes = List<(Stroke, Bool)> where 2 <= it.size <= 8

// A word of letters on the wrong keyboard, from a key and whether Shift is down for each, and what
// the same presses type in Ukrainian.
fn lookalikes(keyboard: Wrong, strokes: Strokes, caps_lock: Bool) -> (Text, Text) {
  (wrong, right) = (keyboard.symbols(caps_lock), Keyboard.uk.symbols(caps_lock))
  key_count = wrong.size / 2
  keys = List
    .filled_by(key_count, key => key)
    .filter(key => unicode.is_letter(wrong[key]) and unicode.is_letter(right[key]))
  presses =
    strokes.map(((pick, shift)) => keys[pick % keys.size] + if shift { key_count } else { 0 })
  (Text.from_chars(presses.map(at => wrong[at])), Text.from_chars(presses.map(at => right[at])))
}

type Capitals = List<Stroke> where 2 <= it.size <= 4

test "a listed word that shows Caps Lock comes back in capitals" (
  keyboard: Wrong,
  picks: Capitals,
) {
  alphabet = Keyboard.uk.symbols().filter(unicode.is_upper)
  meant = Text.from_chars(picks.map(pick => alphabet[pick]))
  typed = keyboard.mistyped(meant, caps_lock: true)
  layout = [us, de, ru][Int(keyboard)]
  proposal =
    Repairer(uk, Source { name: "words", text: "{meant} 8" }, [layout], []).propose(typed, [], 0)

  // A capital at the start may have come from Shift, and some words are formulas.
  if typed.char_list()[1..].any(unicode.is_upper) and proposal.protected.is_empty() {
    expect proposal.text.utf8_lossy() == meant
  }
}

// A passage that only this keyboard can have typed, around a word that has a line to itself.
fn lines_typed_on(keyboard: Wrong, penalty: u32) -> Passage {
  Passage { before: "її привіт\n", after: "\nїї привіт", keyboard, penalty }
}

const edge_marks: List<(Text, Text)> = [
  ("", ""),
  ("", "."),
  ("", ","),
  ("", "?"),
  ("", "!"),
  ("", ":"),
  ("", ";"),
  ("", "..."),
  ("", "?!"),
  ("(", "),"),
  ("[", "]"),
  ("\"", "\"."),
  ("'", "'"),
  ("«", "»"),
  ("„", "“"),
  ("\"", ""),
]

test "a tie stays on any keyboard, in any capitals, and with any ordinary punctuation" (
  keyboard: Wrong,
  strokes: Strokes,
  caps_lock: Bool,
  rating: Rating,
  penalty: u8,
) {
  (typed, meant) = lookalikes(keyboard, strokes, caps_lock)
  repairer = with_lists("її 1\nпривіт 1\n{meant} {rating}", ["{typed} 1", "{typed} {rating}", ""])
  for (opening, closing) in edge_marks {
    word = "{opening}{typed}{closing}"
    expect in_passage(word, repairer, lines_typed_on(keyboard, penalty)) == word
  }
}

test "a word in both lists is replaced exactly if the Ukrainian one rates it higher" (
  keyboard: Wrong,
  strokes: Strokes,
  caps_lock: Bool,
  ukrainian: Rating,
  foreign: Rating,
) {
  (typed, meant) = lookalikes(keyboard, strokes, caps_lock)
  repairer = with_lists("{meant} {ukrainian}", ["", "{typed} {foreign}"])

  // Some words are formulas, such as `tg`.
  proposal = repairer.propose(typed, [], 0)
  is_replaced = ukrainian > foreign and proposal.protected.is_empty()
  expect proposal.text.utf8_lossy() == if is_replaced { meant } else { typed }
}

test "a tie stays when a mark on one side is a letter on the other" {
  (typed, entry, meant) = each(
    ("vs.", "vs", "мію"),
    ("Dr.", "dr", "Вкю"),
    ("[kb", "kb", "хли"),
    ("it's", "it’s", "шеєі"),
    ("cä,", "cä", "сєб"),
  )

  expect with_words("{meant} 5", "{entry} 5").propose(typed, [], 0).edits == []
  expect with_words("{meant} 6", "{entry} 5").propose(typed, [], 0).text == meant.bytes
}

test "a listed foreign word is never guessed at, whatever marks are around it" {
  (keyboard, caps_lock) = (each(Keyboard.us, :de, :ru), each(false, true))
  meant = if caps_lock { "ЧИТАЛІ" } else { "Читалі" }
  typed = keyboard.mistyped(meant, caps_lock)
  passage = lines_typed_on(keyboard, 0)
  expect in_passage(typed, with_words(samples.uk_words, ""), passage) == meant

  repairer = with_lists(samples.uk_words, [samples.en_words, "{unicode.lower(typed)} 1"])
  for mark in keyboard.symbols().filter(symbol => not unicode.is_letter(symbol)) {
    for word in ["{mark}{typed}", "{typed}{mark}", "{mark}{typed}{mark}"] {
      expect in_passage(word, repairer, passage) == word
    }
  }
}

type Piece =
  | mistyped_word
  | short_word
  | proper
  | foreign
  | space
  | line
  | link
  | formula
  | mark(Char)
  | byte(u8)

fn Piece.bytes(self) -> List<u8> {
  text = match self {
    :mistyped_word => "k.,k."
    :short_word => "z"
    :proper => "світ"
    :foreign => "hello"
    :space => " "
    :line => "\r\n"
    :link => " https://ghbdsn.ua/cdsn "
    :formula => " z + f = d "
    :mark(symbol) => "{symbol}"
    :byte(value) => return [value]
  }

  copy text.bytes
}

test "any jumble keeps its links and formulas, and can be undone" (
  pieces: List<Piece>,
  penalty: u8,
) {
  text = pieces.flat_map(piece => piece.bytes())
  proposal = sample().propose(text, [], penalty)
  expect edits.undo(proposal.text, proposal.edits) == text

  for kept in [Piece.link, :formula] {
    expect proposal.text.utf8_lossy().count(kept.bytes().utf8_lossy())
      == pieces.count(piece => piece == kept)
  }
}

// The claims speak of an edit's own text. This checks that it's a whole word, and was really typed.
test "each edit of a jumble is a whole word, retyped as the real keyboards have it" (
  keyboard: Wrong,
  pieces: List<Piece>,
  caps_lock: Bool,
) {
  text = pieces.flat_map(piece => match piece {
    :mistyped_word => copy keyboard.mistyped(if caps_lock { "ЇХ" } else { "Їх" }, caps_lock).bytes
    :short_word => copy keyboard.mistyped(" читалі", caps_lock).bytes
    else => piece.bytes()
  })

  for change in sample().propose(text, [], 0).edits {
    named = Keyboard.from_name(change.layout) else panic("it's a supplied layout")
    expect [false, true].any(lock => named.meant(change.before, lock) == change.after)

    end = change.start + change.before.size
    word = words.split(text).first_where(word => word.end() >= end) else panic("it's in a word")
    kept = concat([text[word.start..change.start], text[end..word.end()]]).utf8_lossy()
    expect not kept.chars.any(symbol => unicode.is_letter(symbol) or symbol.is_digit())
  }
}

// Each doubt on a line, with the word that each choice gives, its layout, and `?` if it's a guess.
fn offers_in(proposal: Proposal) -> List<Text> {
  proposal.doubts.map(doubt => {
    shown = doubt.choices.map(
      choice => "{choice.word} {choice.change.layout}{if choice.change.is_guess { "?" } else { "" }}"
    )
    "{doubt.word} → {shown.join(" | ")}"
  })
}

fn offers(text: Str) -> List<Text> { offers_in(sample().propose(text)) }

const three_doubts = "Z k.,k. ceve. cdj. her vfvf Python nfnj 45? ,f,ec./"
const two_doubts = "Z k.,k. ys; cdj. her ,f,ec./"

test "a word that's left on a repaired line is a doubt, and stays as it is" {
  expect fixed(three_doubts) == "Я люблю ceve. свою her мама Python тато 45? бабусю."
  expect offers(three_doubts) == ["ceve. → сумую us? | суму. us?", "her → рук us", "45? → 45, us"]
}

test "a word is a doubt if its edit keeps a mark whose key types a letter" {
  expect fixed(two_doubts) == "Я люблю ні; свою her бабусю."
  expect offers(two_doubts) == ["ys; → ніж us?", "her → рук us"]
  expect offers("ghbdsn,") == ["ghbdsn, → привітб us?"]
  expect offers("“ghbdsn”") == ["“ghbdsn” → ЄпривітЄ us?"]
  expect offers("ghbdsn,🙂") == ["ghbdsn,🙂 → привітб🙂 us?"]
}

test "only the likeliest reading that keeps marks counts, even if it's the word's edit" {
  expect fixed("Z k.,k. «ys;» cdj.") == "Я люблю «ні;» свою"
  expect offers("Z k.,k. «ys;» cdj.") == []
}

test "a word is no doubt if its edit keeps only other marks" {
  // The German key for `"` types just that, though the US one types `Є`.
  expect offers(each("«ghbdsn?»", "ghbdsn? cdsn", "[ks,\nöbnny\n«üks,\"»")) == []
}

test "a doubt says where its word is, and a choice says what it replaces" {
  whole = Edit { start: 12, before: "ceve.", after: "сумую", layout: "us", is_guess: true }
  part = Edit { ..whole, before: "ceve", after: "суму" }
  choices: List<Choice> = [
    Choice { change: whole, word: "сумую" },
    Choice { change: part, word: "суму." },
  ]
  expect sample().propose("Я ghbdsn \t ceve.").doubts
    == [Doubt { start: 12, word: "ceve.", choices }]
}

test "a line with no edits has no doubts" {
  expect offers("Моя мама читає her ceve. 45?") == []
  expect offers("Z k.,k. cdj. ,f,ec./\nher ceve.") == []
  expect offers("her ceve.\r\nZ k.,k. cdj. ,f,ec./") == []
}

test "a protected word is no doubt" {
  text = "Z k.,k. 8^30 cdj. z = f ,f,ec. https://ghbdsn.ua :) her cdsn"
  expect sample().propose(text, [span_of(text, "her")]).doubts == []
  expect offers(text) == ["her → рук us"]

  // These only turn out to be a formula once the bracket isn't repaired.
  expect offers(";bnnz? )wt vfvf= z ;bnnz?") == []
}

fn span_of(text: Str, part: Str) -> Span {
  start = text.find_bytes(part) else panic("the text has it")
  Span { start, end: start + part.size }
}

test "a word is read under each layout that an edit on its line names" {
  expect offers("Привыт Твыр свыт") == ["Твыр → Твір ru?"]
  expect offers("Привыт свыт her") == []
  expect offers("45? ;bnnz k.,k.\n45? öbnny üks,") == ["45? → 45, us", "45? → 45_ de"]
  expect offers("öbnny üks, hello her 45? hello ;bnnz [ks,")
    == ["her → рук us", "45? → 45, us | 45_ de"]
}

test "a choice reads curled quotes and Caps Lock as an edit does" {
  expect offers("Z k.,k. pyf’ cdj. ,f,ec./") == ["pyf’ → знає us?"]
  expect offers("ghbdsn Python CEVE. Python") == ["CEVE. → СУМУЮ us? | СУМУ. us?"]
}

test "a listed word is offered no guess, but any other word is" {
  expect offers("ghbdsn Python don‘t here‘z ... hello,") == []
  expect offers("ghbdsn Python Itdxtyrj Python xbnf.cz wt+f")
    == ["Itdxtyrj → Шевченко us?", "xbnf.cz → читаюся us?", "wt+f → це+а us"]
}

// The choice that gives this word, at the doubt with this index.
fn choice_at(proposal: Proposal, at: Size, word: Str) -> Choice {
  proposal.doubts[at].choices.first_where(choice => choice.word == word) else panic("it's offered")
}

// The text that the edits give, once it's checked that undoing them gives the typed one back.
fn applied(typed: [u8], changes: [Edit]) -> List<u8> {
  edited = edits.apply(typed, changes)
  expect edits.undo(edited, changes) == typed
  edited
}

test "confirmed edits and picks are combined in any order, and a pick replaces its word's edit" {
  proposal = sample().propose(two_doubts)
  (hands, knife) = (choice_at(proposal, 1, "рук"), choice_at(proposal, 0, "ніж"))
  confirmed = each(proposal.edits, proposal.edits.reversed(), proposal.edits + proposal.edits)
  expect applied(two_doubts, proposal.combine(confirmed, [hands, knife]))
    == "Я люблю ніж свою рук бабусю.".bytes
  expect applied(two_doubts, proposal.combine([], [knife])) == "Z k.,k. ніж cdj. her ,f,ec./".bytes
  expect proposal.combine(confirmed, []) == proposal.edits
  expect proposal.combine([], []) == []
}

test "undoing a pick gives a curled quote back" {
  typed = "Z k.,k. pyf’ cdj. ,f,ec./"
  proposal = sample().propose(typed)
  expect applied(typed, proposal.combine(proposal.edits, [choice_at(proposal, 0, "знає")]))
    == "Я люблю знає свою бабусю.".bytes
}

test "two picks for one word are refused" {
  proposal = sample().propose(three_doubts)
  picked = [(0, "сумую"), (1, "рук"), (0, each("суму.", "сумую"))].map(
    ((at, word)) => choice_at(proposal, at, word)
  )
  expect proposal.combine([], picked) fails :second_pick(2)
}

test "a pick that wasn't offered is refused" {
  proposal = sample().propose(three_doubts)
  hands = choice_at(proposal, 1, "рук")
  python = Edit {
    start: span_of(three_doubts, "Python").start,
    before: "Python",
    after: "Знерщт",
    layout: "us",
    is_guess: true,
  }

  forged = each(
    Choice { change: python, word: "Знерщт" },
    Choice { change: proposal.edits[0], word: "Я" },
    Choice { ..hands, change: Edit { ..hands.change, after: "ніг" } },
    Choice { ..hands, change: Edit { ..hands.change, layout: "de" } },
  )

  expect proposal.combine([], [choice_at(proposal, 2, "45,"), forged]) fails :pick_not_offered(1)
}

test "an edit that wasn't offered is refused, even if a pick would take its place" {
  proposal = sample().propose(two_doubts)
  knife = choice_at(proposal, 0, "ніж")
  forged = each(
    knife.change,
    Edit { ..proposal.edits[2], after: "так" },
    Edit { ..proposal.edits[2], start: 0 },
  )
  expect proposal.combine([proposal.edits[0], forged], [knife]) fails :edit_not_offered(1)
}

// The proposal when the pupil points at the first place where the text has this part.
fn pointing_at(part: Str, text: Str) -> Proposal {
  sample().propose(text, point_at: [span_of(text, part)])
}

test "a word that's pointed at is no formula, and is read under every layout" {
  proposal = pointing_at("^", "Z k.,k. cdj. ,f,ec. j 8^30 cdsn")
  expect proposal.text == "Я люблю свою бабусю о 8^30 світ".bytes
  expect proposal.protected == []
  expect offers_in(proposal) == ["8^30 → 8:30 us | 8'30 de"]
}

test "a listed word that's pointed at is offered guesses, even on a line with no edits" {
  proposal = pointing_at("Python", "Python")
  expect proposal.text == "Python".bytes
  expect offers_in(proposal) == ["Python → Знерщт us? | Зяерщт de?"]
}

test "a word that's pointed at makes no formula of its neighbours" {
  text = "Ghbdsn vfvf\n1= Y k.,k. cdj. ,f,ec.-"
  expect fixed(text) == "Привіт мама\n1= Y люблю свою бабусю."
  expect offers(text) == []

  proposal = pointing_at("1=", text)
  expect proposal.text == "Привіт мама\n1= Я люблю свою бабусю.".bytes
  expect offers_in(proposal) == ["1= → 1) de"]
}

test "the rest of a formula stays if it's one without the word that's pointed at" {
  expect pointing_at("e", "Ghbdsn S = d e f cdsn").text == "Привіт S = d e а світ".bytes
  expect pointing_at("f", "Ghbdsn z = f + d cdsn").text == "Привіт z = f + d світ".bytes
}

test "a short word that's pointed at parts a letter from the LaTeX after it" {
  expect pointing_at("f", "Ghbdsn z f $z = 5$").text == "Привіт я f $z = 5$".bytes
}

test "a smiley that's pointed at is a word" {
  proposal = pointing_at(";)", "ghbdsn ;) z")
  expect proposal.text == "привіт ;) я".bytes
  expect proposal.protected == []
  expect offers_in(proposal) == [";) → ж) us | Б( de"]
}

test "a word that's pointed at gets no edit, and so makes no doubts of the others on its line" {
  proposal = pointing_at("g", "ghbdsn her")
  expect proposal.edits == []
  expect offers_in(proposal) == ["ghbdsn → привіт us"]
  expect pointing_at("g", "ghbdsn z").text == "ghbdsn я".bytes
}

test "pointing at a German bracket's `=` doesn't make it a formula's" {
  proposal = pointing_at("=", "öbnny )wt vfvf= s nfnj")
  expect proposal.text == "життя (це vfvf= і тато".bytes
  expect offers_in(proposal) == ["vfvf= → мама) de | мама= us"]
}

test "the likeliest choice comes first, whichever layout gives it" {
  expect offers_in(pointing_at("v", "vjy")) == ["vjy → моя de | мон us?"]
  expect offers_in(pointing_at("v", "vfvf.")) == ["vfvf. → мама. us | мамаю us?"]

  // Keeping the quote would be likelier, but the US layout has to read it as a key.
  expect offers_in(pointing_at("v", "vfvf’")) == ["vfvf’ → мамає us? | мама’ de"]
}

test "of two layouts that give the same word, the one that was supplied first is named" {
  repairer = Repairer(uk, Source { name: "words", text: samples.uk_words }, [de, us], [])
  expect offers_in(repairer.propose("her", point_at: [Span { start: 0, end: 1 }]))
    == ["her → рук de"]
  expect offers_in(pointing_at("h", "her")) == ["her → рук us"]
}

test "pointing at LaTeX, a link or a protected word does nothing" {
  (text, parts): (Str, List<Str>) = each(
    ("Z k.,k. $z f$ cdj. https://ghbdsn.ua her ,f,ec./", ["her", "$z f$", "https://ghbdsn.ua"]),
    // Each of these makes a formula of its neighbours.
    ("Z k.,k. z = f cdj. $z = 5$ s cdsn https://ghbdsn.ua/?q= z cdsn", ["=", "$z = 5$", "?q="]),
  )

  (protect, point_at) = ([span_of(text, parts[0])], parts.map(part => span_of(text, part)))
  proposal = sample().propose(text, protect, point_at: point_at)
  expect proposal == sample().propose(text, protect)
  expect proposal.doubts == []
}

test "pointing at no byte of any word does nothing" {
  (start, end) = each((2, 2), (6, 7), (11, 11))
  expect sample().propose("ghbdsn 8^30", point_at: [Span { start, end }])
    == sample().propose("ghbdsn 8^30")
}

test "a span that's pointed at is refused if it isn't inside the text" {
  (start, end) = each((-1, 1), (2, 1), (0, 4), (Int.min_value(), Int.max_value()))
  point_at = [Span { start: 0, end: 3 }, Span { start, end }]
  expect sample().propose("abc", point_at: point_at) fails BadSpan { index: 1 }
  expect sample().propose("abc", point_at[..1], point_at: point_at) fails BadSpan { index: 2 }
}

table Opening | written: Str {
  bare        | ""
  round       | "("
  square      | "["
  comma       | ","
  guillemet   | "«"
  curled      | "‘"
}

table Stem | written: Str {
  mistyped | "vfvf"
  tie      | "her"
  foreign  | "Python"
  unlisted | "xbnf"
  capitals | "CEVE"
  letter   | "z"
  number   | "45"
  german   | "öbnny"
  russian  | "свыт"
  proper   | "мама"
  time     | "8^30"
  sign     | "f="
  link     | "https://vfvf.ua"
  latex    | "$z$"
}

table Closing | written: Str {
  bare        | ""
  dot         | "."
  semicolon   | ";"
  question    | "?"
  exclamation | "!"
  apostrophe  | "'"
  curled      | "’"
  dash        | "-"
  guillemet   | "»"
}

type Marking = plain | pointed_at | school_protected | both

// A word of a homework, and whether a line ends after it.
type Entry { opening: Opening, stem: Stem, closing: Closing, marking: Marking, ends_line: Bool }

fn Entry.written(self) -> Text { "{@opening.written}{@stem.written}{@closing.written}" }

fn Entry.is_listed(self) -> Bool {
  @stem is :tie | :foreign | :letter | :number | :proper | :time | :sign
}

// A text that begins with a mistyped word, and the span of each entry in it.
fn homework(entries: [Entry]) -> (Text, List<Span>) {
  var text = "ghbdsn? ", found = List<Span>()
  for entry in entries {
    found.push(Span { start: text.size, end: text.size + entry.written().size })
    text.add("{entry.written()}{if entry.ends_line { "\n" } else { " " }}")
  }

  (text, found)
}

fn propose_for(repairer: Repairer, entries: [Entry], penalty: u32) -> Proposal {
  (text, places) = homework(entries)
  var protect = List<Span>(), point_at = List<Span>()
  for index, entry in entries {
    last_byte = Span { ..places[index], start: places[index].end - 1 }
    if entry.marking is :school_protected | :both { protect.push(last_byte) }
    if entry.marking is :pointed_at | :both { point_at.push(last_byte) }
  }

  repairer.propose(text, protect, penalty, point_at)
}

fn overlap(one: Span, other: Span) -> Bool { max(one.start, other.start) < min(one.end, other.end) }

fn place_of(change: Edit) -> Span {
  Span { start: change.start, end: change.start + change.before.size }
}

type ModelReading { word: Text, keyboard: Keyboard, cost: Cost, is_guess: Bool }

// A slow model of an entry's readings on a real keyboard: whole, and then the likeliest with a mark
// kept.
fn model_readings(entry: Entry, keyboard: Keyboard, ukrainian: [Lexicon]) -> List<ModelReading> {
  typed = entry.written()
  (opening, closing) = (entry.opening.written, entry.closing.written)
  last_marks = if entry.stem == :sign { "={closing}" } else { "{closing}" }
  var whole = List<ModelReading>(), kept = List<ModelReading>()
  for caps_lock in [false, true] {
    if caps_lock and entry.stem != :capitals { continue }
    for head in ["", opening] {
      for tail in ["", closing, last_marks[..]] {
        middle = typed[head.size..typed.size - tail.size]
        if not keyboard.pressed(middle).chars.all(symbol => keyboard.symbols().has(symbol)) {
          continue
        }

        is_enclosed = not head.is_empty() and not tail.is_empty()
        if not is_enclosed
            and keyboard.pressed(head + tail).chars.any(mark => mark is '[' | '\'' | '=') {
          continue
        }

        word = "{head}{keyboard.meant(middle, caps_lock)}{tail}"
        score = scoring.score(
          "{keyboard.pressed(head)}{keyboard.meant(middle, caps_lock)}{keyboard.pressed(tail)}",
          ukrainian,
        )
        reading = ModelReading {
          word,
          keyboard,
          cost: score.cost,
          is_guess: score.standing != :listed,
        }

        if middle == typed {
          whole.push(reading)
        } else {
          kept.push(ModelReading { ..reading, cost: score.cost + 30 })
        }
      }
    }
  }

  [whole, kept].filter_map(found => found.min_by(reading => reading.cost))
}

// A slow model of an unprotected entry's choices, given its own edit and those of its line.
fn model_choices(
  entry: Entry,
  place: Span,
  line_edits: [Edit],
  ukrainian: [Lexicon],
) -> List<ModelReading> {
  typed = entry.written()
  var taken: List<Text> = [typed]
  if line_edits.first_where(change => overlap(place_of(change), place)) is some(change) {
    (head, tail) =
      (typed[..change.start - place.start], typed[place_of(change).end - place.start..])
    keyboard = Keyboard.from_name(change.layout) else panic("it's a supplied layout")
    if not keyboard.meant(head + tail).chars.any(unicode.is_letter) { return [] }
    taken.push("{head}{change.after}{tail}")
  }

  is_pointed = entry.marking == :pointed_at
  var choices = List<ModelReading>()
  for keyboard in [Keyboard.us, :de, :ru] {
    if not is_pointed and not line_edits.any(change => change.layout == keyboard.name) { continue }
    for reading in model_readings(entry, keyboard, ukrainian) {
      if taken.has(reading.word) or (reading.is_guess and entry.is_listed() and not is_pointed) {
        continue
      }

      taken.push(reading.word)
      choices.push(reading)
    }
  }

  choices.sorted_by(reading => reading.cost)
}

test "any homework has the doubts and choices that a slow model gives" (
  entries: List<Entry>,
  penalty: u8,
) {
  ukrainian = [Lexicon.parse("uk", samples.uk_words)]
  (text, places) = homework(entries)
  proposal = propose_for(sample(), entries, penalty)
  for index, entry in entries {
    place = places[index]
    line = text.bytes[..place.start].count(byte => byte == '\n')
    line_edits = proposal.edits.filter(
      change => text.bytes[..change.start].count(byte => byte == '\n') == line
    )
    is_protected = proposal.protected.any(span => overlap(span, place))
    modeled: List<ModelReading> = if is_protected or entry.stem == :latex {
      []
    } else {
      model_choices(entry, place, line_edits, ukrainian)
    }

    var expected =
      modeled.map(reading => (reading.word, "{reading.keyboard.name}", reading.is_guess))
    var offered = proposal.doubts
      .filter(doubt => doubt.start == place.start and doubt.word == entry.written())
      .flat_map(doubt => doubt.choices)
      .map(choice => (choice.word, choice.change.layout, choice.change.is_guess))

    // The model leaves out that a layout can't come first by keeping a curled quote.
    if entry.opening == :curled or entry.closing == :curled {
      expected.sort()
      offered.sort()
    }

    expect offered == expected
  }

  expect proposal.doubts.all(
    doubt => places.any(place => place.start == doubt.start) and not doubt.choices.is_empty()
  )
}

test "any word that's pointed at gets no edit, and is only protected if something outranks that" (
  entries: List<Entry>,
) {
  (text, places) = homework(entries)
  proposal = propose_for(sample(), entries, default_switch_penalty)
  for index, entry in entries {
    if entry.marking != :pointed_at { continue }
    is_outranked = entry.stem == :link or latex.find(text).any(span => overlap(span, places[index]))
    expect proposal.protected.any(span => overlap(span, places[index])) == is_outranked
    expect not proposal.edits.any(change => overlap(place_of(change), places[index]))
  }
}

table Picture  | written: Str {
  face         | "🙂"
  heart        | "❤\u{fe0f}"
  plain_heart  | "❤"
  text_heart   | "❤\u{fe0e}"
  skin_tone    | "👍🏽"
  flag         | "🇺🇦"
  region_flag  | "🏴\u{e0067}\u{e0062}\u{e0073}\u{e0063}\u{e0074}\u{e007f}"
  family       | "👨\u{200d}👩\u{200d}👧"
  // Each of these has a digit, a key's mark, a letter or a mathematical sign in it.
  digit_keycap | "1\u{fe0f}\u{20e3}"
  hash_keycap  | "#\u{fe0f}\u{20e3}"
  star_keycap  | "*\u{20e3}"
  information  | "ℹ\u{fe0f}"
  arrow        | "↔\u{fe0f}"
  shaking_head | "🙂\u{200d}↔"
  square       | "◾"
}

type Pictures = List<Picture> where it.size <= 4

const plain_words: List<Str> = """
  lzre. ;bnnz ,f,ec. Erhf]yf/ ys; «ys;» ceve. her Python [KS, pyf’ öbnny üks, свыт мама z 45? ]] :/
  :) <3 = + -z |z| 8^30 5 $ $-z$ $z$ $$ )wt vfvf= vfvf.com xbnf.cz @vfvf@ wt+f sin
  """.words()
  .list()

// What a proposal says of the word in this span, with positions counted from `origin`.
fn Proposal.verdict(self, word: Span, origin: Int) -> (Bool, List<Edit>, List<Edit>) {
  own = @edits.filter(change => overlap(place_of(change), word))
  choices = @doubts
    .filter(doubt => doubt.start == word.start)
    .flat_map(doubt => doubt.choices.map(choice => choice.change))
  (
    @protected.any(span => overlap(span, word)),
    own.map(change => Edit { ..change, start: change.start - origin }),
    choices.map(change => Edit { ..change, start: change.start - origin }),
  )
}

test "any words get the protection, edits and choices that they would without emoji at their edges" (
  parts: List<(Pictures, u8, Pictures, Bool, Bool)>,
  penalty: u8,
) {
  var plain = "ghbdsn ", adorned = "ghbdsn ", places = List<(Span, Span, Int)>()
  var plain_pointed = List<Span>(), adorned_pointed = List<Span>()
  for (first, pick, last, is_pointed, ends_line) in parts {
    word = plain_words[pick % plain_words.size]
    opening = first.map(picture => picture.written).join("")
    whole = "{opening}{word}{last.map(picture => picture.written).join("")}"
    plain_place = Span { start: plain.size, end: plain.size + word.size }
    adorned_place = Span { start: adorned.size, end: adorned.size + whole.size }
    places.push((plain_place, adorned_place, adorned.size + opening.size))
    if is_pointed {
      plain_pointed.push(plain_place)
      adorned_pointed.push(adorned_place)
    }

    space = if ends_line { "\n" } else { " " }
    plain.add("{word}{space}")
    adorned.add("{whole}{space}")
  }

  expected = sample().propose(plain, [], penalty, plain_pointed)
  proposal = sample().propose(adorned, [], penalty, adorned_pointed)
  for (plain_place, adorned_place, origin) in places {
    expect proposal.verdict(adorned_place, origin)
      == expected.verdict(plain_place, plain_place.start)
  }
}

test "pointing at any ordinary words leaves every other edit as it was" (
  entries: List<Entry>,
  penalty: u8,
) {
  (text, places) = homework(entries)
  before = sample().propose(text, [], penalty)

  var point_at = List<Span>()
  for index, entry in entries {
    if entry.marking != :pointed_at { continue }
    if not before.protected.any(span => overlap(span, places[index])) {
      point_at.push(places[index])
    }
  }

  expect sample().propose(text, [], penalty, point_at).edits
    == before.edits.filter(change => not point_at.any(span => overlap(span, place_of(change))))
}

test "pointing at any protected word of the school's, or any link, changes nothing" (
  entries: List<Entry>,
) {
  unpointed = entries.map(entry => match entry.marking {
    :both => Entry { ..entry, marking: :school_protected }
    :pointed_at if entry.stem == :link => Entry { ..entry, marking: :plain }
    else => entry
  })

  expect propose_for(sample(), entries, default_switch_penalty)
    == propose_for(sample(), unpointed, default_switch_penalty)
}

test "any answers give just the words that were confirmed or picked, and can be undone" (
  answered: List<(Entry, Bool, u8?)>,
  seed: u64,
) {
  entries = answered.map(((entry, _, _)) => entry)
  (text, places) = homework(entries)
  proposal = propose_for(sample(), entries, 0)

  var confirmed = List<Edit>(), picked = List<Choice>(), expected: List<Text> = ["ghbdsn?"]
  for index, (entry, confirms, pick) in answered {
    var word = entry.written()
    if confirms
        and proposal.edits.first_where(change => overlap(place_of(change), places[index]))
          is some(change) {
      confirmed.push(change)
      word = edits.apply(word, [Edit { ..change, start: change.start - places[index].start }])
        .utf8_lossy()
    }

    if pick is some(number)
        and proposal.doubts.first_where(doubt => doubt.start == places[index].start)
          is some(doubt) {
      choice = doubt.choices[number % doubt.choices.size]
      picked.push(choice)
      word = choice.word
    }

    expected.push(word)
  }

  var rng = random.new(seed)
  rng.shuffle(edit confirmed)
  rng.shuffle(edit picked)
  expect applied(text, proposal.combine(confirmed, picked)).utf8_lossy().words().list().join(" ")
    == expected.join(" ")
}

fn pick_everywhere(proposal: Proposal, at: Size, word: Str) -> Pick {
  Pick { choice: choice_at(proposal, at, word), is_everywhere: true }
}

fn after_answers(text: Str, proposal: Proposal, confirmed: [Edit], picks: [Pick]) -> Text {
  applied(text, sample().combine(text, proposal, confirmed, picks)).utf8_lossy()
}

const three_places = "Z k.,k. ceve. cdj. ceve. ,f,ec./\nceve."

test "a pick for everywhere repairs its word earlier, later and where it's no doubt" {
  proposal = sample().propose(three_places)
  expect proposal.doubts.map(doubt => doubt.start) == [8, 19]

  pick = pick_everywhere(proposal, each(0, 1), "сумую")
  expect after_answers(three_places, proposal, proposal.edits, [pick])
    == "Я люблю сумую свою сумую бабусю.\nсумую"
}

test "an ordinary pick repairs just its own place" {
  proposal = sample().propose(three_places)
  expect after_answers(three_places, proposal, proposal.edits, [
    Pick { choice: choice_at(proposal, 0, "сумую") },
  ]) == "Я люблю сумую свою ceve. бабусю.\nceve."
}

test "each place gets its own edit, with the pick's layout and its mark for a guess" {
  text = "Твыр\nПривыт Твыр свыт"
  proposal = sample().propose(text)
  expect proposal.doubts.size == 1

  picks = [pick_everywhere(proposal, 0, "Твір")]
  title = Edit { start: 0, before: "Твыр", after: "Твір", layout: "ru", is_guess: true }
  expect sample().combine(text, proposal, [], picks) == [title, Edit { ..title, start: 22 }]
  expect after_answers(text, proposal, [], picks) == "Твір\nПривыт Твір свыт"
}

test "a pick for everywhere takes the place of its word's edit at each place" {
  text = "Z k.,k. ys; cdj. ys; ,f,ec./"
  proposal = sample().propose(text)
  combined = sample().combine(text, proposal, proposal.edits, [pick_everywhere(proposal, 0, "ніж")])
  expect applied(text, combined) == "Я люблю ніж свою ніж бабусю.".bytes
  expect combined.map(change => change.after) == ["Я", "люблю", "ніж", "свою", "ніж", "бабусю."]
}

test "a pick for everywhere leaves a word with other capitals, marks or letters" {
  text = "Z k.,k. ceve. cdj. Ceve. (ceve.) ceve.nm ,f,ec./"
  proposal = sample().propose(text)
  expect after_answers(text, proposal, [], [pick_everywhere(proposal, 0, "сумую")])
    == "Z k.,k. сумую cdj. Ceve. (ceve.) ceve.nm ,f,ec./"
}

test "a pick for everywhere keeps the same marks at each place, and skips a word with a bad byte" {
  text = concat(["«her»\r\nZ k.,k. «her» cdj.\n", [0xff], "«her»\u{a0}«her»"])
  proposal = sample().propose(text)
  expect applied(
    text,
    sample().combine(text, proposal, [], [pick_everywhere(proposal, 0, "«рук»")]),
  ) == concat(["«рук»\r\nZ k.,k. «рук» cdj.\n", [0xff], "«her»\u{a0}«рук»"])
}

test "an ordinary pick wins at its place, in either order" {
  proposal = sample().propose(three_places)
  picks: List<Pick> = [
    pick_everywhere(proposal, 0, "сумую"),
    Pick { choice: choice_at(proposal, 1, "суму.") },
  ]
  expect after_answers(three_places, proposal, proposal.edits, each(picks, picks.reversed()))
    == "Я люблю сумую свою суму. бабусю.\nсумую"
}

test "two picks for everywhere for one word are refused, and so are any two for one doubt" {
  proposal = sample().propose(three_places)
  word = each("сумую", "суму.")
  other = each(pick_everywhere(proposal, 1, word), pick_everywhere(proposal, 0, word), Pick {
    choice: choice_at(proposal, 0, word),
  })

  picks: List<Pick> = [pick_everywhere(proposal, 0, "сумую"), other]
  expect sample()
    .combine(three_places, proposal, [], each(picks, picks.reversed())) fails :second_pick(1)
}

test "a pick for everywhere is refused at a place where it wasn't offered" {
  proposal = sample().propose(three_places)
  choice = choice_at(proposal, 0, "сумую")
  on_last_line = Choice { ..choice, change: Edit { ..choice.change, start: 33 } }
  picks = [Pick { choice: on_last_line, is_everywhere: true }]
  expect sample().combine(three_places, proposal, [], picks) fails :pick_not_offered(0)
}

test "answers are refused with a text that plainly isn't the proposal's" {
  text = "Z k.,k. ceve. cdj. $z$"
  proposal = sample().propose(text)
  other = each(proposal.text, copy text.bytes[..text.size - 1])
  expect sample().combine(other, proposal, [], []) fails :other_text
}

test "a pick for everywhere leaves its word in LaTeX, and where the school protects any of it" {
  text = "Z k.,k. ceve. cdj.\n$$ ceve. $$ ceve.\nceve."
  kept_dot = Span { start: text.size - 1, end: text.size }
  proposal = sample().propose(text, [kept_dot])
  expect after_answers(text, proposal, [], [pick_everywhere(proposal, 0, "суму.")])
    == "Z k.,k. суму. cdj.\n$$ ceve. $$ суму.\nceve."
}

test "a pick for everywhere leaves a formula or a smiley that isn't pointed at" {
  (text, part, word, expected) = each(
    ("8^30 8^30", "^", "8:30", "8:30 8^30"),
    (";) ;)", ";", "ж)", "ж) ;)"),
    ("f\nS = d e f\nf", "f", "а", "а\nS = d e f\nа"),
  )

  proposal = pointing_at(part, text)
  expect after_answers(text, proposal, [], [pick_everywhere(proposal, 0, word)]) == expected
}

test "a guess for a listed word only reaches the places that are pointed at" {
  (word, guess) = each(("Python", "Знерщт"), ("don‘t", "вщтєе"), ("...", "ююю"))
  text = "{word} ghbdsn {word}\n{word}"
  point_at = [Span { start: 0, end: 1 }, Span { start: text.size - 1, end: text.size }]
  proposal = sample().propose(text, point_at: point_at)
  expect after_answers(text, proposal, [], [pick_everywhere(proposal, 0, guess)])
    == "{guess} ghbdsn {word}\n{guess}"
}

test "any other pick for a word that's pointed at reaches the places that aren't" {
  (word, meant) = each(("Itdxtyrj", "Шевченко"), ("her", "рук"))
  text = "{word}\n{word}"
  proposal = pointing_at(word, text)
  expect after_answers(text, proposal, [], [pick_everywhere(proposal, 0, meant)])
    == "{meant}\n{meant}"
}

type Answer = declined | confirmed | picked(u8) | picked_everywhere(u8)

// An entry that repeats one of a few words. A pupil who picks there also confirms the word's edit.
type Place { word: u8, marking: Marking, ends_line: Bool, answer: Answer }

test "any picks for everywhere give the words that a slow model does, and can be undone" (
  vocabulary: [(Opening, Stem, Closing); 3],
  answered: List<Place>,
  seed: u64,
) {
  entries = answered.map(place => {
    (opening, stem, closing) = vocabulary[place.word % 3]
    Entry { opening, stem, closing, marking: place.marking, ends_line: place.ends_line }
  })

  repairer = sample()
  (text, places) = homework(entries)
  proposal = propose_for(repairer, entries, 0)

  // What each word becomes by its own answer, and the picks with the indexes of their entries.
  var expected = entries.map(entry => entry.written())
  var confirmed = List<Edit>(), picks = List<(Size, Pick)>(), refused = List<Pick>()
  for index, place in answered {
    if place.answer == :declined { continue }
    if proposal.edits.first_where(change => overlap(place_of(change), places[index]))
        is some(change) {
      confirmed.push(change)
      own = Edit { ..change, start: change.start - places[index].start }
      expected[index] = edits.apply(entries[index].written(), [own]).utf8_lossy()
    }

    doubt = proposal.doubts.first_where(doubt => doubt.start == places[index].start) else continue
    (number, is_everywhere) = match place.answer {
      :picked(number) => (number, false)
      :picked_everywhere(number) => (number, true)
      else => continue
    }

    pick = Pick { choice: doubt.choices[number % doubt.choices.size], is_everywhere }
    if is_everywhere
        and picks.any(
          ((at, other)) => other.is_everywhere and entries[at].written() == doubt.word
        ) {
      refused.push(pick)
    } else {
      picks.push((index, pick))
      expected[index] = pick.choice.word
    }
  }

  for (at, pick) in picks {
    for index, entry in entries {
      if not pick.is_everywhere or entry.written() != entries[at].written() { continue }
      if picks.any(((other, _)) => other == index) { continue }
      if proposal.protected.any(span => overlap(span, places[index])) { continue }
      if entry.is_listed() and pick.choice.change.is_guess and entry.marking != :pointed_at {
        continue
      }

      expected[index] = pick.choice.word
    }
  }

  var rng = random.new(seed), shuffled = picks.map(((_, pick)) => pick)
  rng.shuffle(edit confirmed)
  rng.shuffle(edit shuffled)
  edited = applied(text, repairer.combine(text, proposal, confirmed, shuffled))
  expect edited.utf8_lossy().words().list()[1..].join(" ") == expected.join(" ")
  for pick in refused {
    expect repairer.combine(text, proposal, confirmed, shuffled + [pick]) fails :second_pick(
      shuffled.size
    )
  }
}
