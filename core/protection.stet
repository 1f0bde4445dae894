// Finds the parts of a text that aren't prose.

import ./brackets
import ./edits { Edit }
import ./equations
import ./formulas
import ./latex
import ./letters
import ./links
import ./smileys { is_smiley }
import ./spans { Span }
import ./words { Word }

// Returns the spans that must not change, given a text, its words, and the starts of those that are
// known to be prose. Those are no formulas or smileys, but may still be links or LaTeX.
pub fn find(text: [u8], text_words: [Word], prose: Set<Size>) -> List<Span> {
  // Whatever is called prose, LaTeX and links are protected.
  claim every span in latex.find(text) { result.has(span) }
  claim every word in text_words {
    if links.is_link(word) { result.has(Span { start: word.start, end: word.end() }) }
  }

  var found = latex.find(text), line_start = 0
  in_latex = spans.covered_bytes(text.size, found)
  for index in 0..text_words.size {
    invariant every word in text_words[..line_start] {
      if links.is_link(word) { found.has(Span { start: word.start, end: word.end() }) }
    }

    if not words.ends_line(text, text_words, index) { continue }
    found.append(find_in_line(text_words[line_start..=index], in_latex, prose))
    line_start = index + 1
  }

  found
}

fn find_in_line(line: [Word], in_latex: [Bool], prose: Set<Size>) -> List<Span> {
  claim every word in line {
    if links.is_link(word) { result.has(Span { start: word.start, end: word.end() }) }
  }

  parts = line.map(word => word.formula_part())
  is_prose = line.map(word => prose.has(word.start))
  in_formula = formulas.find_in_line(parts, is_prose)
  is_variable = equations.find_variables(parts, is_prose, in_formula, in_latex)
  var found = List<Span>()
  for index, word in line {
    if in_formula[index]
        or is_variable[index]
        or links.is_link(word)
        or (not is_prose[index] and is_smiley(parts[index].text)) {
      found.push(Span { start: word.start, end: word.end() })
    }
  }

  found
}

// Returns the starts of the words that pointing turns into prose. Links, LaTeX and the caller's
// protected spans outrank it, so a formula that one of those holds keeps its operands.
pub fn pointed_words(
  text: [u8],
  text_words: [Word],
  point_at: [Span],
  protect: [Span],
) -> Set<Size> {
  // Each of them does have a byte in one of the spans.
  claim every start in result {
    any word in text_words {
      word.start == start and not spans.are_clear_of(point_at, start, word.text.size)
    }
  }

  var starts = Set<Size>()
  if point_at.is_empty() { return starts }

  pointed = spans.covered_bytes(text.size, point_at)
  for word in open_words(text, text_words, protect + latex.find(text)) {
    if word.has_byte_in(pointed) and not links.is_link(word) { starts.add(word.start) }
  }

  starts
}

// Returns the words that have no byte in a protected span.
pub fn open_words(text: [u8], text_words: [Word], protected: [Span]) -> List<Word> {
  claim every word in result { spans.are_clear_of(protected, word.start, word.text.size) }
  claim every word in result { text_words.has(word) }
  claim every word in text_words {
    if spans.are_clear_of(protected, word.start, word.text.size) { result.has(word) }
  }

  claim if words.are_in_order(text, text_words) { words.are_in_order(text, result) }

  covered = spans.covered_bytes(text.size, protected)
  var found = List<Word>()
  for word in text_words {
    if not word.has_byte_in(covered) { found.push(word) }
  }

  found
}

// What only might be a link or a formula is never replaced by a guess. And a formula's operators
// have to turn out to be part of one word, as in `Rb+d`, since `wt+f` would be `це+а`. An `=` has
// to turn out to be a bracket.
pub fn allows(word: Word, change: Edit) -> Bool {
  typed = word.bare().without_byte_order_mark().text
  if typed.has('=') and not brackets.is_closed_by(change) { return false }
  if typed.has('=') or formulas.may_be_formula(typed) {
    return not change.is_guess and is_one_word(change.after)
  }

  not (change.is_guess and links.may_be_link(typed))
}

fn is_one_word(text: Str) -> Bool {
  letters.runs(text.replace("-", "")).count(run => run.kind == :letters) == 1
}
