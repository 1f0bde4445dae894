// Finds mathematics between LaTeX's delimiters.

import ./spans { Span }

// A dollar sign can only open a formula after one of these, since `cdsn$` is `світ;`.
const before_dollar = ascii_set(" \t\r\n(")

pub fn find(text: [u8]) -> List<Span> {
  between(text, "$", "$")
    + between(text, "$$", "$$")
    + between(text, `\(`, `\)`)
    + between(text, `\[`, `\]`)
}

fn between(text: [u8], open: Str, close: Str) -> List<Span> {
  var found = List<Span>(), at = 0
  while text[at..].find_bytes(open) is some(offset) {
    start = at + offset
    at = start + open.size
    if open == "$" and start > 0 and not before_dollar.has(text[start - 1]) { continue }

    size = text[at..].find_bytes(close) else break
    end = at + size + close.size

    // Prices aren't a formula.
    is_before_digit = text.get(end) is some(next) and next.is_digit()
    if open == "$" and (is_before_digit or text[at..end].has('\n')) { continue }

    found.push(Span { start, end })
    at = end
  }

  found
}
