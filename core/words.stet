// Splits a text at its white space, and takes off a word what isn't judged with it. Only this
// module takes off emoji or a byte order mark.

import unicode
import ./emoji

const byte_order_mark = "\u{feff}"

// A word has its punctuation attached, since that may stand for letters.
pub data Word { start: Size, text: Str }

pub fn Word.end(self) -> Int { @start + @text.size }

// The word without the emoji at its edges, which have no say in how it's read. It may be empty.
pub fn Word.bare(self) -> Word {
  claim @start <= result.start and result.end() <= @end()
  claim result.text.bytes == @text.bytes[result.start - @start..result.end() - @start]

  (start, end) = emoji.bare_range(@text)
  Word { start: @start + start, text: @text[start..end] }
}

// A byte order mark is otherwise a mark of its word, and would hide what the word begins with.
pub fn Word.without_byte_order_mark(self) -> Word {
  rest = @text.trim_prefix(byte_order_mark)
  Word { start: @end() - rest.size, text: rest }
}

// What the searches for formulas, LaTeX and smileys see of the word. That leaves out a byte order
// mark that begins the text, and the emoji at the word's edges, unless there's no more to it.
pub fn Word.formula_part(self) -> Word {
  part = if @start == 0 { @without_byte_order_mark().bare() } else { @bare() }
  if part.text.is_empty() { self } else { part }
}

// `covered` has an item for each byte of the text.
pub fn Word.has_byte_in(self, covered: [Bool]) -> Bool { covered[@start..@end()].has(true) }

// Whether the word is what the text has at its position.
pub spec fn is_in(text: [u8], word: Word) -> Bool {
  word.start + word.text.size <= text.size
    and text[word.start..word.start + word.text.size] == word.text.bytes
}

// Whether the words are the text's, in its order, and don't overlap.
pub spec fn are_in_order(text: [u8], words: [Word]) -> Bool {
  every index, word in words {
    is_in(text, word)
      and every earlier in words[..index] { earlier.start + earlier.text.size <= word.start }
  }
}

// Leaves out any word that isn't valid UTF-8, since no key can have typed it.
pub fn split(text: [u8]) -> List<Word> {
  claim are_in_order(text, result)

  var words = List<Word>(), at = 0
  while at < text.size {
    start = skip_run(text, at, true)
    at = skip_run(text, start, false)
    if start < at and text[start..at].utf8() is some(word) {
      words.push(Word { start, text: word })
    }
  }

  words
}

// Whether the word at this index is the last on its line.
pub fn ends_line(text: [u8], words: [Word], index: Size) -> Bool {
  next = words.get(index + 1) else return true
  text[words[index].end()..next.start].has('\n')
}

// The text with an ordinary space in place of each byte that's outside its words' formula parts,
// other than a line feed. A word that isn't UTF-8 only loses a byte order mark that begins the
// text.
pub fn only_formula_parts(text: [u8]) -> List<u8> {
  var plain = copy text
  var at = if text.starts_with(byte_order_mark) { byte_order_mark.size } else { 0 }
  plain[..at].fill(' ')
  while at < text.size {
    start = skip_run(text, at, true)
    for edit byte in plain[at..start] {
      if byte != '\n' { byte = ' ' }
    }

    at = skip_run(text, start, false)
    part = Word { start, text: text[start..at].utf8() else continue }.formula_part()
    plain[start..part.start].fill(' ')
    plain[part.end()..at].fill(' ')
  }

  plain
}

// Returns where a run of white space ends, or a run of anything else.
fn skip_run(text: [u8], start: Size, of_space: Bool) -> Size {
  require start <= text.size
  claim start <= result <= text.size

  var at = start
  while at < text.size {
    (symbol, size) = text.decode_char(at) else ('\u{fffd}', 1)
    if is_space(symbol) != of_space { break }
    at += size
  }

  at
}

fn is_space(symbol: Char) -> Bool {
  if Int(symbol) < 128 { return symbol <= ' ' }
  unicode.category(symbol) is :space_separator | :line_separator | :paragraph_separator | :control
}
