// Recognizes emoji, with their flags, skin tones, keycaps and joiners.

import unicode

// Each has the first and the last code point of some ranges, in order.
const pictographs: List<Int> = ranges_of("Extended_Pictographic")
const components: List<Int> = ranges_of("Emoji_Component")
const shown_as_pictures: List<Int> = ranges_of("Emoji_Presentation")

const text_style = '\u{fe0e}'
const picture_style = "\u{fe0f}"
const joiner = "\u{200d}"
const keycap = "\u{20e3}"

fn ranges_of(property: Str) -> List<Int> {
  unicode.property_ranges(property) else panic("Unicode has this property")
}

// Where what's between the emoji at a word's edges starts and ends. It's empty if there's no more
// to the word than emoji.
pub fn bare_range(word: Str) -> (Size, Size) {
  var start = 0, end = 0
  for (at, symbol) in unicode.char_indices(word) {
    if is_in_emoji(word, at, symbol) { continue }
    if end == 0 { start = at }
    end = at + symbol.utf8_size()
  }

  (start, end)
}

// Whether the symbol, which is at this position in the text, is an emoji or a part of one.
fn is_in_emoji(text: Str, at: Size, symbol: Char) -> Bool {
  if symbol is '0'..='9' | '#' | '*' {
    return text[at + 1..].trim_prefix(picture_style).starts_with(keycap)
  }

  if not may_be_in_emoji(symbol) { return false }

  // A sign such as ↔ is a formula's, unless it's drawn as a picture.
  unicode.category(symbol) != :math_symbol
    or is_among(symbol, shown_as_pictures)
    or text[at + symbol.utf8_size()..].starts_with(picture_style)
    or text[..at].ends_with(joiner)
}

// This leaves out the digit or the mark that a keycap shows.
pub fn may_be_in_emoji(symbol: Char) -> Bool {
  // Ruling out Cyrillic here spares most of a text the searches.
  if Int(symbol) < 128 or symbol is 'Ѐ'..='ӿ' { return false }
  is_among(symbol, pictographs) or is_among(symbol, components) or symbol == text_style
}

fn is_among(symbol: Char, ranges: [Int]) -> Bool {
  next = ranges.partition_point(code => code < Int(symbol))
  next % 2 == 1 or ranges.get(next) == Int(symbol)
}
