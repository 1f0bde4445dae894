// Emoji and other symbols that no key types.

import unicode
import ../core/edits { Edit }
import ../core/spans { Span }
import ../relayout { Proposal }
import ./support/helpers {
  after_answers, fixed, offers_in, overlap, pick_everywhere, place_of, sample,
}

test "a symbol that no key types doesn't interrupt a passage" {
  expect fixed("ghbdsn 🙂 z") == "привіт 🙂 я"
}

test "a red heart is a symbol too, though it's written with a variation selector" {
  expect fixed("ghbdsn ❤\u{fe0f} z") == "привіт ❤\u{fe0f} я"
  expect fixed("vfvf❤\u{fe0f}") == "мама❤\u{fe0f}"
}

test "no emoji stops a repair, however it's composed" (pick: u16, on_first_plane: Bool) {
  symbol = Char.of(
    if on_first_plane { 0x2600 + u32(pick % 256) } else { 0x1f400 + u32(pick % 256) }
  ) else panic("both blocks are valid")

  // A few of these are mathematical signs, and so make a formula.
  if unicode.category(symbol) == :math_symbol { return }

  // The styles for text and for a picture, a skin tone, a keycap, and a joined sign.
  for ending in ["", "\u{fe0e}", "\u{fe0f}", "\u{1f3fd}", "\u{fe0f}\u{20e3}", "\u{200d}♀\u{fe0f}"] {
    emoji = "{symbol}{ending}"
    expect fixed("{emoji}ghbdsn vfvf{emoji} {emoji} z") == "{emoji}привіт мама{emoji} {emoji} я"
  }
}

test "a word keeps its letters beside emoji" {
  picture = each("❤️❤️", "👍🏽👍🏽", "👨‍👩‍👧")
  expect fixed("Ghbdsn lzre.{picture}") == "Привіт дякую{picture}"
  expect fixed("Ghbdsn {picture};bnnz") == "Привіт {picture}життя"
  expect fixed("Wt vjz Erhf]yf/🇺🇦🇺🇦") == "Це моя Україна.🇺🇦🇺🇦"
  expect fixed("Z k.,k. cdj. ,f,ec.❤️") == "Я люблю свою бабусю❤️"
}

test "a word keeps its letters when marks come outside its emoji, however many those are" {
  pictures = each("🙂", "❤️", "👍🏽", "🇺🇦", "👨‍👩‍👧").repeat(each(1..=5))
  expect fixed("Ghbdsn lzre.{pictures}! ({pictures};bnnz")
    == "Привіт дякую{pictures}! ({pictures}життя"
}

test "a symbol stays at a word's edge, and an emoji inside a word keeps it as typed" {
  (typed, meant) =
    each(("©vfvf ♡nfnj", "©мама ♡тато"), ("vfvf❤️nfnj", "vfvf❤️nfnj"), ("ys;❤️!", "ні;❤️!"))

  proposal = sample().propose("Ghbdsn {typed} cdsn")
  expect proposal.text == "Привіт {meant} світ".bytes
  expect proposal.doubts == []
}

test "a word with emoji is the doubt that it would be without them" {
  proposal = sample().propose("Ghbdsn ys;❤️❤️ her❤️ Python❤️❤️ cdsn")
  expect proposal.text == "Привіт ні;❤️❤️ her❤️ Python❤️❤️ світ".bytes
  expect offers_in(proposal) == ["ys;❤️❤️ → ніж❤️❤️ us?", "her❤️ → рук❤️ us"]
}

test "emoji count in telling whether two words are the same" {
  text = "Ghbdsn ceve.❤️ cdsn ceve. vfvf"
  proposal = sample().propose(text)
  expect after_answers(text, proposal, [], [pick_everywhere(proposal, 0, "сумую❤️")])
    == "Ghbdsn сумую❤️ cdsn ceve. vfvf"
}

table Picture  | written: Str {
  face         | "🙂"
  heart        | "❤\u{fe0f}"
  plain_heart  | "❤"
  text_heart   | "❤\u{fe0e}"
  skin_tone    | "👍🏽"
  flag         | "🇺🇦"
  region_flag  | "🏴\u{e0067}\u{e0062}\u{e0073}\u{e0063}\u{e0074}\u{e007f}"
  family       | "👨\u{200d}👩\u{200d}👧"
  // Each of these has a digit, a key's mark, a letter or a mathematical sign in it.
  digit_keycap | "1\u{fe0f}\u{20e3}"
  hash_keycap  | "#\u{fe0f}\u{20e3}"
  star_keycap  | "*\u{20e3}"
  information  | "ℹ\u{fe0f}"
  arrow        | "↔\u{fe0f}"
  shaking_head | "🙂\u{200d}↔"
  square       | "◾"
}

type Pictures = List<Picture> where it.size <= 4

const plain_words: List<Str> = """
  lzre. ;bnnz ,f,ec. Erhf]yf/ ys; «ys;» ceve. her Python [KS, pyf’ öbnny üks, свыт мама z 45? ]] :/
  :) <3 = + -z |z| 8^30 5 $ $-z$ $z$ $$ )wt vfvf= vfvf.com xbnf.cz @vfvf@ wt+f sin
  """.words()
  .list()

// What a proposal says of the word in this span, with positions counted from `origin`.
fn Proposal.verdict(self, word: Span, origin: Int) -> (Bool, List<Edit>, List<Edit>) {
  own = @edits.filter(change => overlap(place_of(change), word))
  choices = @doubts
    .filter(doubt => doubt.start == word.start)
    .flat_map(doubt => doubt.choices.map(choice => choice.change))
  (
    @protected.any(span => overlap(span, word)),
    own.map(change => Edit { ..change, start: change.start - origin }),
    choices.map(change => Edit { ..change, start: change.start - origin }),
  )
}

test "any words get the protection, edits and choices that they would without emoji at their edges" (
  parts: List<(Pictures, u8, Pictures, Bool, Bool)>,
  penalty: u8,
) {
  var plain = "ghbdsn ", adorned = "ghbdsn ", places = List<(Span, Span, Int)>()
  var plain_pointed = List<Span>(), adorned_pointed = List<Span>()
  for (first, pick, last, is_pointed, ends_line) in parts {
    word = plain_words[pick % plain_words.size]
    opening = first.map(picture => picture.written).join("")
    whole = "{opening}{word}{last.map(picture => picture.written).join("")}"
    plain_place = Span { start: plain.size, end: plain.size + word.size }
    adorned_place = Span { start: adorned.size, end: adorned.size + whole.size }
    places.push((plain_place, adorned_place, adorned.size + opening.size))
    if is_pointed {
      plain_pointed.push(plain_place)
      adorned_pointed.push(adorned_place)
    }

    space = if ends_line { "\n" } else { " " }
    plain.add("{word}{space}")
    adorned.add("{whole}{space}")
  }

  expected = sample().propose(plain, [], penalty, plain_pointed)
  proposal = sample().propose(adorned, [], penalty, adorned_pointed)
  for (plain_place, adorned_place, origin) in places {
    expect proposal.verdict(adorned_place, origin)
      == expected.verdict(plain_place, plain_place.start)
  }
}
