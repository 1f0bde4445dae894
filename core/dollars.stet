// Finds the LaTeX between dollar signs, which may also be prices, strays, or the key for `;`.

import ./formulas
import ./letters
import ./spans { Span }

const before_dollar = ascii_set(" \n(")
const markup = ascii_set(`\{}`)

// The text's only white space has to be ordinary spaces and line feeds.
pub fn find(text: [u8]) -> List<Span> {
  in_line = inline_formulas(text)
  in_line + display_formulas(text, in_line)
}

// Returns where the delimiter next is. An escaped dollar sign isn't one.
fn find_delimiter(text: [u8], start: Size, delimiter: Str) -> Size? {
  var at = start
  loop {
    at += try text[at..].find_bytes(delimiter)
    if not is_escaped(text, at) { return at }
    at += 1
  }
}

// Two backslashes are a command of their own.
fn is_escaped(text: [u8], at: Size) -> Bool {
  var start = at
  while start > 0 and text[start - 1] == '\\' { start -= 1 }
  (at - start) % 2 == 1
}

// Finds the formulas between `$$`s, given those between single signs.
fn display_formulas(text: [u8], in_line: [Span]) -> List<Span> {
  var doubles = List<Size>(), at = 0
  while find_delimiter(text, at, "$$") is some(double) {
    doubles.push(double)
    at = double + 2
  }

  [first, .., last] = doubles else return []

  // A `$$` where two inline formulas touch is no delimiter.
  insides = in_line.map(span => Span { start: span.start + 1, end: span.end - 1 })
  is_inside = spans.covered_bytes(text.size, insides)
  signs = doubles.filter(double => not is_inside[double])

  // Any of them may be the stray one.
  if signs.size % 2 == 1 { return [Span { start: first, end: last + 2 }] }
  pair_up(text, signs)
}

// Two stray signs leave an even number, and turn the formulas between them inside out. So what's
// between two pairs stays too if it has a command and no prose, or either of those when some pair
// doesn't look like a formula.
fn pair_up(text: [u8], signs: [Size]) -> List<Span> {
  var found = signs.chunks(2).map(pair => Span { start: pair[0], end: pair[1] + 2 })
  has_stray = found.any(span => not looks_like_formula(text[span.start + 2..span.end - 2]))
  for index in 2..signs.size by 2 {
    gap = text[signs[index - 1] + 2..signs[index]]
    if (has_stray and looks_like_formula(gap)) or (has_command(gap) and not has_prose(gap)) {
      found.push(Span { start: signs[index - 1], end: signs[index] + 2 })
    }
  }

  found
}

fn looks_like_formula(inside: [u8]) -> Bool {
  not inside.trim().is_empty() and (has_command(inside) or not has_prose(inside))
}

// One that may be in an inline formula says nothing about the words around that.
fn has_command(inside: [u8]) -> Bool {
  inside.split('\\').list()[1..].any(name => name.first() is some(byte) and byte.is_letter())
    and not has_inline_formula(inside)
}

fn has_inline_formula(inside: [u8]) -> Bool { inside.has('$') or inside.contains(`\(`) }

fn has_prose(inside: [u8]) -> Bool {
  inside.words().any(word => {
    word.find_in(markup) is none
      and not formulas.is_term(word.utf8_lossy(), formulas.longest_product)
  })
}

// The lines are also read one at a time, or a stray sign could take the opening one from a formula
// on a later line. A sign that another follows is no such one.
fn inline_formulas(text: [u8]) -> List<Span> {
  var found = between_dollars(text, may_wrap: false) + between_dollars(text, may_wrap: true)
  found.sort_by(span => span.start)
  found.dedup()
  found
}

fn between_dollars(text: [u8], may_wrap: Bool) -> List<Span> {
  var found = List<Span>(), at = 0, doubtful: Size? = none
  while find_delimiter(text, at, "$") is some(first) {
    // Of several signs in a row, only the last can open an inline formula.
    count = signs_at(text, first)
    open = first + count - 1
    at = open + 1
    if count >= 2 and may_open(text, first) { found.push(Span { start: first, end: first + 2 }) }

    // A sign just after a formula may begin another, or be a semicolon.
    follows_formula = count >= 3
      or (count == 1 and found.last()?.end == open)
      or text[..open].ends_with(`\)`)
      or text[..open].ends_with(`\]`)
    if not (may_open(text, open) or follows_formula) { continue }

    next = closing_sign(text, open) else continue
    if not may_open(text, open) and opens_term(text, next) { continue }
    if not may_wrap and text[at..next].has('\n') and signs_at(text, next) == 1 { continue }

    // Trying again from each of a row of formulas would take quadratic time.
    is_first = count % 2 == 1 and not text[..first].ends_with("$")
    touching = if is_first { last_touching(text, open, next) } else { none }
    close = touching else next
    found.push(Span { start: open, end: close + 1 })

    // If some sign may be a stray one, the last gets its own chance to open a formula. Unless a
    // term shows that it does, the doubt passes on to the next pair.
    may_be_price = follows_number(text, open) or starts_with_digit(text[at..])
    is_unclear = (follows_formula or touching is not none)
      and (not may_touch(text[at..next]) or begins_variables(text, close))
    if starts_term(text[close + 1..]) {
      at = close
    } else if may_be_price or count >= 2 or is_unclear or doubtful == open {
      at = close
      doubtful = close
    } else {
      at = close + 1
    }
  }

  found
}

// How many dollar signs there are in a row from here.
fn signs_at(text: [u8], at: Size) -> Size { text.skip(at, "$") - at }

// Returns where the next sign is, if it can close an inline formula that this one opens.
fn closing_sign(text: [u8], open: Size) -> Size? {
  close = try find_delimiter(text, open + 1, "$")
  inside = text[open + 1..close]
  if starts_with_digit(text[close + 1..]) or has_blank_line(inside) { return none }

  // A sign that's beside a number may be a price's, so it has to be closed on its line.
  is_beside_number = follows_number(text, open) or starts_with_digit(inside.trim_chars(" "))
  if is_beside_number and inside.has('\n') { none } else { close }
}

fn follows_number(text: [u8], dollar: Size) -> Bool {
  text[..dollar].last_where(byte => byte != ' ') is some(last) and last.is_digit()
}

// Returns the sign that closes the last of some formulas that touch, as in `$z$$^2$`, given the
// first one's signs. Spaced prose is no such formula, as in `$5 cdsn $$ z $$ vfvf $ d $`.
fn last_touching(text: [u8], first_open: Size, first_close: Size) -> Size? {
  var open = first_open, close = first_close
  while signs_at(text, close) == 2 and may_touch(text[open + 1..close]) {
    open = close + 1
    close = try closing_sign(text, open)
  }

  is_closed = signs_at(text, close) % 2 == 1 and not opens_term(text, close)
  if close != first_close and is_closed and may_touch(text[open + 1..close]) { close } else { none }
}

fn may_touch(inside: [u8]) -> Bool { inside.trim() == inside or looks_like_formula(inside) }

// Whether the sign may open a formula with variables, like the fourth in `$z$$ s $ d $`.
fn begins_variables(text: [u8], dollar: Size) -> Bool {
  inside = text[dollar + 1..closing_sign(text, dollar) else return false]
  inside.any(byte => byte.is_letter())
    and looks_like_formula(inside)
    and not has_inline_formula(inside)
}

fn has_blank_line(inside: [u8]) -> Bool {
  lines = inside.split('\n').list()
  lines.size > 2 and lines[1..lines.size - 1].any(line => line.trim().is_empty())
}

// The key also types a semicolon: `cdsn$` is `світ;`, and `[ks,$` is `хліб;`.
fn may_open(text: [u8], dollar: Size) -> Bool {
  before = text[..dollar].last() else return true
  if before.is_letter() or before.is_digit() { return false }
  before_dollar.has(before) or starts_term(text[dollar + 1..])
}

fn opens_term(text: [u8], dollar: Size) -> Bool {
  may_open(text, dollar) and starts_term(text[dollar + 1..])
}

fn starts_term(text: [u8]) -> Bool {
  if text.starts_with(`\(`) or text.starts_with(`\[`) { return false }
  (first, _) = text.decode_char(0) else return false
  letters.is_letter(first) or first.is_digit() or first is '\\' | '(' | '{' | '|'
}

fn starts_with_digit(text: [u8]) -> Bool { text.first() is some(byte) and byte.is_digit() }
