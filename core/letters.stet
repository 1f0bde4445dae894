// What words are made of.

import unicode

// An accent counts as a letter, so that it's never parted from the one that it's on.
pub fn is_letter(symbol: Char) -> Bool {
  if Int(symbol) < 128 { return symbol is 'a'..='z' | 'A'..='Z' }

  // A variation selector is classed with the accents, but belongs to an emoji.
  if symbol is '\u{fe00}'..='\u{fe0f}' { return false }
  unicode.is_letter(symbol) or unicode.category(symbol) is :nonspacing_mark | :spacing_mark
}

pub fn is_punctuation(symbol: Char) -> Bool { not is_letter(symbol) and not symbol.is_digit() }

// Whether a mark ends a clause as it appears, or is typed by the key of one that does. The US keys
// for `.;:?` type `/$^&`, and the German ones for `.,` type `-_`.
pub fn may_end_clause(mark: Char) -> Bool {
  mark is '.' | ',' | ';' | ':' | '!' | '?' | '…' | '/' | '$' | '^' | '&' | '-' | '_'
}

fn is_apostrophe(symbol: Char) -> Bool { symbol is '\'' | '’' | 'ʼ' }

pub type Kind = letters | digits | punctuation

// A longest run of one kind of character. An apostrophe between letters is one of them.
pub data Run { kind: Kind, text: Str }

pub fn runs(text: Str) -> List<Run> {
  var found = List<Run>(), start = 0, current = Kind.punctuation
  for (at, symbol) in unicode.char_indices(text) {
    is_inner_apostrophe = current == :letters
      and is_apostrophe(symbol)
      and text.bytes.decode_char(at + symbol.utf8_size()) is some((next, _))
      and is_letter(next)

    kind = if is_inner_apostrophe { Kind.letters } else { kind_of(symbol) }
    if kind != current and at > 0 {
      found.push(Run { kind: current, text: text[start..at] })
      start = at
    }

    current = kind
  }

  if not text.is_empty() { found.push(Run { kind: current, text: text[start..] }) }
  found
}

fn kind_of(symbol: Char) -> Kind {
  if is_letter(symbol) { :letters } else if symbol.is_digit() { :digits } else { :punctuation }
}

pub fn without_punctuation(text: Str) -> List<Char> {
  text.char_list().filter(symbol => not is_punctuation(symbol))
}

// The form in which words are compared: lower case, and with one kind of apostrophe.
pub fn normalize(word: Str) -> Text {
  var normal = ""
  normal.reserve(word.size)
  for letter in word.chars {
    normal.push_char(if is_apostrophe(letter) { '\'' } else { unicode.lower_char(letter) })
  }

  normal
}
