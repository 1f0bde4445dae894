// Finds mathematics between LaTeX's delimiters.

import unicode
import ./letters
import ./spans { Span }

const blanks = ascii_set(" \t")
const before_dollar = ascii_set(" \t\r\n(")

// Each stands for the names that begin with it. Other environments, such as `itemize`, hold prose.
const environments: List<Text> = [
  "equation", "align", "flalign", "gather", "multline", "eqnarray", "displaymath", "math", "split",
  "cases", "array", "subarray", "matrix", "pmatrix", "bmatrix", "Bmatrix", "vmatrix", "Vmatrix",
  "smallmatrix",
]

pub fn find(text: [u8]) -> List<Span> {
  inline_formulas(text)
    + between(text, "$$", "$$")
    + between(text, `\(`, `\)`)
    + between(text, `\[`, `\]`)
    + environments.flat_map(name => between_nested(text, `\begin{` + name, `\end{` + name))
}

fn between(text: [u8], open: Str, close: Str) -> List<Span> {
  var found = List<Span>(), at = 0
  while find_delimiter(text, at, open) is some(start) {
    at = close.size + (find_delimiter(text, start + open.size, close) else break)
    found.push(Span { start, end: at })
  }

  found
}

// Returns where the delimiter next is. An escaped dollar sign isn't one.
fn find_delimiter(text: [u8], start: Size, delimiter: Str) -> Size? {
  var at = start
  loop {
    at += try text[at..].find_bytes(delimiter)
    if text[at] != '$' or not is_escaped(text, at) { return at }
    at += 1
  }
}

// Two backslashes are a command of their own.
fn is_escaped(text: [u8], at: Size) -> Bool {
  var start = at
  while start > 0 and text[start - 1] == '\\' { start -= 1 }
  (at - start) % 2 == 1
}

// Pairs each closing command with the latest opening one that has no partner yet.
fn between_nested(text: [u8], open: Str, close: Str) -> List<Span> {
  var found = List<Span>(), opened = List<Size>(), at = 0
  while text[at..].find('\\') is some(offset) {
    command = at + offset
    at = command + 1
    if text[command..].starts_with(open) {
      opened.push(command)
    } else if text[command..].starts_with(close) and opened.pop() is some(start) {
      found.push(Span { start, end: command + close.size })
    }
  }

  found
}

// The lines are also read one at a time, or a stray sign could take the opening one from a formula
// on a later line.
fn inline_formulas(text: [u8]) -> List<Span> {
  var found = between_dollars(text, may_wrap: false) + between_dollars(text, may_wrap: true)
  found.sort_by(span => span.start)
  found.dedup()
  found
}

fn between_dollars(text: [u8], may_wrap: Bool) -> List<Span> {
  var found = List<Span>(), at = 0, doubtful: Size? = none
  while find_delimiter(text, at, "$") is some(open) {
    at = open + 1
    if not may_open(text, open) { continue }

    close = find_delimiter(text, at, "$") else break
    (before, inside, after) = (text[..open], text[at..close], text[close + 1..])
    if starts_with_digit(after) or has_blank_line(inside) { continue }

    // A sign that's beside a number may be a price's, so it has to be closed on its line.
    follows_number = ends_with_digit(before.trim_chars(blanks))
    is_beside_number = follows_number or starts_with_digit(inside.trim_chars(blanks))
    if inside.has('\n') and (is_beside_number or not may_wrap) { continue }
    found.push(Span { start: open, end: close + 1 })

    // If the first sign may be a stray one, the second gets its own chance to open a formula.
    // Unless a term shows that it does, the doubt passes on to the next pair.
    if starts_term(after) {
      at = close
    } else if follows_number or starts_with_digit(inside) or doubtful == open {
      at = close
      doubtful = close
    } else {
      at = close + 1
    }
  }

  found
}

fn has_blank_line(inside: [u8]) -> Bool {
  lines = inside.split('\n').list()
  lines.size > 2
    and lines[1..lines.size - 1].any(line => unicode.trim(line.utf8_lossy()).is_empty())
}

// The key also types a semicolon: `cdsn$` is `світ;`, and `[ks,$` is `хліб;`.
fn may_open(text: [u8], dollar: Size) -> Bool {
  before = text[..dollar].last() else return true
  if before.is_letter() or before.is_digit() { return false }
  before_dollar.has(before) or starts_term(text[dollar + 1..])
}

fn starts_term(text: [u8]) -> Bool {
  (first, _) = text.decode_char(0) else return false
  letters.is_letter(first) or first.is_digit() or first is '\\' | '(' | '{' | '|'
}

fn starts_with_digit(text: [u8]) -> Bool { text.first() is some(byte) and byte.is_digit() }
fn ends_with_digit(text: [u8]) -> Bool { text.last() is some(byte) and byte.is_digit() }
