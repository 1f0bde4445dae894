// Finds mathematics between LaTeX's delimiters.

import ./letters
import ./spans { Span }

const before_dollar = ascii_set(" \t\r\n(")

// Each stands for the names that begin with it. Other environments, such as `itemize`, hold prose.
const environments: List<Text> = [
  "equation", "align", "flalign", "gather", "multline", "eqnarray", "displaymath", "math", "split",
  "cases", "array", "subarray", "matrix", "pmatrix", "bmatrix", "Bmatrix", "vmatrix", "Vmatrix",
  "smallmatrix",
]

pub fn find(text: [u8]) -> List<Span> {
  between_dollars(text)
    + between(text, "$$", "$$")
    + between(text, `\(`, `\)`)
    + between(text, `\[`, `\]`)
    + environments.flat_map(name => between_nested(text, `\begin{` + name, `\end{` + name))
}

fn between(text: [u8], open: Str, close: Str) -> List<Span> {
  var found = List<Span>(), at = 0
  while text[at..].find_bytes(open) is some(offset) {
    start = at + offset
    at = start + open.size
    size = text[at..].find_bytes(close) else break
    at += size + close.size
    found.push(Span { start, end: at })
  }

  found
}

// Pairs each closing command with the latest opening one that has no partner yet.
fn between_nested(text: [u8], open: Str, close: Str) -> List<Span> {
  var found = List<Span>(), opened = List<Size>(), at = 0
  while text[at..].find('\\') is some(offset) {
    command = at + offset
    at = command + 1
    if text[command..].starts_with(open) {
      opened.push(command)
    } else if text[command..].starts_with(close) and opened.pop() is some(start) {
      found.push(Span { start, end: command + close.size })
    }
  }

  found
}

// A dollar sign may also be a price's.
fn between_dollars(text: [u8]) -> List<Span> {
  var found = List<Span>(), at = 0
  while text[at..].find('$') is some(offset) {
    open = at + offset
    at = open + 1
    if not may_open(text, open) { continue }

    close = at + (text[at..].find('$') else break)
    after = text[close + 1..]
    if starts_with_digit(after) or text[at..close].has('\n') { continue }
    found.push(Span { start: open, end: close + 1 })

    // If the first sign may be a stray one, the second gets its own chance to open a formula.
    may_be_price = starts_with_digit(text[at..]) or ends_with_digit(text[..open].trim_end())
    at = if may_be_price or starts_term(after) { close } else { close + 1 }
  }

  found
}

// The key also types a semicolon: `cdsn$` is `світ;`, and `[ks,$` is `хліб;`.
fn may_open(text: [u8], dollar: Size) -> Bool {
  before = text[..dollar].last() else return true
  if before.is_letter() or before.is_digit() { return false }
  before_dollar.has(before) or starts_term(text[dollar + 1..])
}

fn starts_term(text: [u8]) -> Bool {
  (first, _) = text.decode_char(0) else return false
  letters.is_letter(first) or first.is_digit() or first is '\\' | '(' | '{' | '|'
}

fn starts_with_digit(text: [u8]) -> Bool { text.first() is some(byte) and byte.is_digit() }
fn ends_with_digit(text: [u8]) -> Bool { text.last() is some(byte) and byte.is_digit() }
