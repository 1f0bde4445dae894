// Finds the LaTeX between dollar signs, which may also be prices, strays, or the key for `;`.

import ./formulas
import ./letters
import ./spans { Span }

const before_dollar = ascii_set(" \n(")
const markup = ascii_set(`\{}`)

// The text's only white space has to be ordinary spaces and line feeds.
pub fn find(text: [u8]) -> List<Span> {
  // The lines are also read one at a time, or a stray sign could take the opening one from a
  // formula on a later line.
  by_line = pair_single_signs(text, may_wrap: false)
  wrapped = pair_single_signs(text, may_wrap: true)
  in_line = by_line.formulas + wrapped.formulas

  var found = in_line + double_signs(text, by_line.doubles + wrapped.doubles)
  found.sort_by(span => span.start)
  found.dedup()
  found + display_formulas(text, in_line)
}

// Returns where the delimiter next is. An escaped dollar sign isn't one.
fn find_delimiter(text: [u8], start: Size, delimiter: Str) -> Size? {
  var at = start
  loop {
    at += try text[at..].find_bytes(delimiter)
    if not is_escaped(text, at) { return at }
    at += 1
  }
}

// Two backslashes are a command of their own.
fn is_escaped(text: [u8], at: Size) -> Bool {
  var start = at
  while start > 0 and text[start - 1] == '\\' { start -= 1 }
  (at - start) % 2 == 1
}

// Those of these `$$`s that stay even if they have no partner. The rest may be semicolons.
fn double_signs(text: [u8], starts: [Size]) -> List<Span> {
  starts.filter(start => may_open(text, start)).map(start => Span { start, end: start + 2 })
}

// Finds the formulas between `$$`s, given those between single signs.
fn display_formulas(text: [u8], in_line: [Span]) -> List<Span> {
  var doubles = List<Size>(), at = 0
  while find_delimiter(text, at, "$$") is some(double) {
    doubles.push(double)
    at = double + 2
  }

  [first, .., last] = doubles else return []

  // A `$$` where two inline formulas touch is no delimiter.
  insides = in_line.map(span => Span { start: span.start + 1, end: span.end - 1 })
  is_inside = spans.covered_bytes(text.size, insides)
  signs = doubles.filter(double => not is_inside[double])

  // Any of them may be the stray one.
  if signs.size % 2 == 1 { return [Span { start: first, end: last + 2 }] }
  pair_up(text, signs)
}

// Two stray signs leave an even number, and turn the formulas between them inside out. So what's
// between two pairs stays too if it has a command and no prose, or either of those when some pair
// doesn't look like a formula.
fn pair_up(text: [u8], signs: [Size]) -> List<Span> {
  var found = signs.chunks(2).map(pair => Span { start: pair[0], end: pair[1] + 2 })
  has_stray = found.any(span => not looks_like_formula(text[span.start + 2..span.end - 2]))
  for index in 2..signs.size by 2 {
    gap = text[signs[index - 1] + 2..signs[index]]
    if (has_stray and looks_like_formula(gap)) or (has_command(gap) and not has_prose(gap)) {
      found.push(Span { start: signs[index - 1], end: signs[index] + 2 })
    }
  }

  found
}

fn looks_like_formula(inside: [u8]) -> Bool {
  not inside.trim().is_empty() and (has_command(inside) or not has_prose(inside))
}

// One that may be in an inline formula says nothing about the words around that.
fn has_command(inside: [u8]) -> Bool {
  inside.split('\\').list()[1..].any(name => name.first() is some(byte) and byte.is_letter())
    and not has_inline_formula(inside)
}

fn has_inline_formula(inside: [u8]) -> Bool { inside.has('$') or inside.contains(`\(`) }

fn has_prose(inside: [u8]) -> Bool {
  inside.words().any(word => {
    word.find_in(markup) is none
      and not formulas.is_term(word.utf8_lossy(), formulas.longest_product)
  })
}

// The inline formulas, and where the rows of two signs or more start that are outside them.
type Pairing { formulas: List<Span> = [], doubles: List<Size> = [] }

// One dollar sign, or several in a row. Only the last can open an inline formula.
type Row { first: Size, last: Size }

fn Row.size(self) -> Int { @last + 1 - @first }

// An inline formula, or several that touch, by where the outermost signs are.
type Inline { open: Size, close: Size, closer: Closer }

// Whether a formula's closing sign also gets a chance to open the next one, and why. If it's in
// doubt, then some sign may be a stray one, and that doubt passes on to the next pair.
type Closer = spent | starts_term | in_doubt

fn pair_single_signs(text: [u8], may_wrap: Bool) -> Pairing {
  var found = Pairing {}, at = 0, previous: Inline? = none
  while find_delimiter(text, at, "$") is some(first) {
    at = first + signs_at(text, first)
    row = Row { first, last: at - 1 }
    if row.size() >= 2 { found.doubles.push(first) }

    formula = opened_by(text, row, previous, may_wrap) else continue
    found.formulas.push(Span { start: formula.open, end: formula.close + 1 })
    at = if formula.closer == :spent { formula.close + 1 } else { formula.close }
    previous = formula
  }

  found
}

// Returns the formula that the row's last sign opens, given the last one that was found.
fn opened_by(text: [u8], row: Row, previous: Inline?, may_wrap: Bool) -> Inline? {
  open = row.last
  is_after_formula = follows_formula(text, row, previous)
  if not (may_open(text, open) or is_after_formula) { return none }

  next = try closing_sign(text, open)
  if is_needed_to_open(text, open, next, may_wrap) { return none }

  close = if may_begin_touching(text, row) { last_touching(text, open, next) } else { next }
  touches_another = is_after_formula or close != next
  closer: Closer = if starts_term(text[close + 1..]) {
    :starts_term
  } else if may_be_stray(text, row, previous)
      or (touches_another and is_unclear_touch(text, open, next, close)) {
    :in_doubt
  } else {
    :spent
  }

  Inline { open, close, closer }
}

// A sign just after a formula may begin another, or be a semicolon.
fn follows_formula(text: [u8], row: Row, previous: Inline?) -> Bool {
  row.size() >= 3
    or (row.size() == 1 and previous?.close == row.last - 1)
    or text[..row.last].ends_with(`\)`)
    or text[..row.last].ends_with(`\]`)
}

// Whether the next sign is left to open a formula of its own, though it could close this one.
fn is_needed_to_open(text: [u8], open: Size, next: Size, may_wrap: Bool) -> Bool {
  if not may_open(text, open) and opens_term(text, next) { return true }

  // The first sign of a `$$` can't open an inline formula, so there's no need to leave it.
  not may_wrap and text[open + 1..next].has('\n') and signs_at(text, next) == 1
}

// Whether the row's last sign may be a price's, part of a `$$`, or the closer of another formula.
fn may_be_stray(text: [u8], row: Row, previous: Inline?) -> Bool {
  looks_like_price(text, row.last)
    or row.size() >= 2
    or (previous is some(formula) and formula.closer == :in_doubt and formula.close == row.last)
}

// Whether formulas that seem to touch may pair up in another way, given the first one's signs and
// the last one's closer.
fn is_unclear_touch(text: [u8], open: Size, first_close: Size, close: Size) -> Bool {
  not may_touch(text[open + 1..first_close]) or begins_variables(text, close)
}

// How many dollar signs there are in a row from here.
fn signs_at(text: [u8], at: Size) -> Size { text.skip(at, "$") - at }

// Returns where the next sign is, if it can close an inline formula that this one opens. One with a
// digit just after it can't, as in `$5 cdsn $6`.
fn closing_sign(text: [u8], open: Size) -> Size? {
  close = try find_delimiter(text, open + 1, "$")
  inside = text[open + 1..close]
  if starts_with_digit(text[close + 1..]) or has_blank_line(inside) { return none }

  if is_beside_number(text, open) and inside.has('\n') { none } else { close }
}

// There are two tests for a price. This is the wider one, and a sign that passes it has to be
// closed on its line. It takes `5$`, `5 $`, `$5` and `$ 5`.
fn is_beside_number(text: [u8], dollar: Size) -> Bool {
  follows_number(text, dollar) or starts_with_digit(text[text.skip(dollar + 1, " ")..])
}

// A sign that passes this narrower one puts its formula's closer in doubt. It leaves out `$ 5`, so
// a formula after such a price may be missed, as README.md says.
fn looks_like_price(text: [u8], dollar: Size) -> Bool {
  follows_number(text, dollar) or starts_with_digit(text[dollar + 1..])
}

fn follows_number(text: [u8], dollar: Size) -> Bool {
  text[..dollar].last_where(byte => byte != ' ') is some(last) and last.is_digit()
}

// Only the first of some formulas that touch looks for the last. Looking again from each of them
// would take quadratic time.
fn may_begin_touching(text: [u8], row: Row) -> Bool {
  row.size() % 2 == 1 and not text[..row.first].ends_with("$")
}

// Returns the sign that closes the last of some formulas that touch, as in `$z$$^2$`, given the
// first one's signs. That's the first one's own if none touches it. Spaced prose is no such
// formula, as in `$5 cdsn $$ z $$ vfvf $ d $`.
fn last_touching(text: [u8], first_open: Size, first_close: Size) -> Size {
  var open = first_open, close = first_close
  while signs_at(text, close) == 2 and may_touch(text[open + 1..close]) {
    open = close + 1
    close = closing_sign(text, open) else return first_close
  }

  is_closed = signs_at(text, close) % 2 == 1 and not opens_term(text, close)
  if close != first_close and is_closed and may_touch(text[open + 1..close]) {
    close
  } else {
    first_close
  }
}

fn may_touch(inside: [u8]) -> Bool { inside.trim() == inside or looks_like_formula(inside) }

// Whether the sign may open a formula with variables, like the fourth in `$z$$ s $ d $`.
fn begins_variables(text: [u8], dollar: Size) -> Bool {
  inside = text[dollar + 1..closing_sign(text, dollar) else return false]
  inside.any(byte => byte.is_letter())
    and looks_like_formula(inside)
    and not has_inline_formula(inside)
}

fn has_blank_line(inside: [u8]) -> Bool {
  lines = inside.split('\n').list()
  lines.size > 2 and lines[1..lines.size - 1].any(line => line.trim().is_empty())
}

// The key also types a semicolon: `cdsn$` is `світ;`, and `[ks,$` is `хліб;`.
fn may_open(text: [u8], dollar: Size) -> Bool {
  before = text[..dollar].last() else return true
  if before.is_letter() or before.is_digit() { return false }
  before_dollar.has(before) or starts_term(text[dollar + 1..])
}

fn opens_term(text: [u8], dollar: Size) -> Bool {
  may_open(text, dollar) and starts_term(text[dollar + 1..])
}

fn starts_term(text: [u8]) -> Bool {
  if text.starts_with(`\(`) or text.starts_with(`\[`) { return false }
  (first, _) = text.decode_char(0) else return false
  letters.is_letter(first) or first.is_digit() or first is '\\' | '(' | '{' | '|'
}

fn starts_with_digit(text: [u8]) -> Bool { text.first() is some(byte) and byte.is_digit() }
