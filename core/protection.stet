// Finds the parts of a text that aren't prose.

import ./brackets
import ./edits { Edit }
import ./equations
import ./formulas
import ./latex
import ./letters
import ./links
import ./smileys { is_smiley }
import ./spans { Span }
import ./words { Word }

// Returns the spans that must not change, given a text, its words, and the starts of those whose
// `=` closes a bracket.
pub fn find(text: [u8], text_words: [Word], closers: Set<Size>) -> List<Span> {
  var found = latex.find(text), line_start = 0
  in_latex = spans.covered_bytes(text.size, found)
  for index in 0..text_words.size {
    if not words.ends_line(text, text_words, index) { continue }
    found.append(find_in_line(text_words[line_start..=index], in_latex, closers))
    line_start = index + 1
  }

  found
}

fn find_in_line(line: [Word], in_latex: [Bool], closers: Set<Size>) -> List<Span> {
  // A word that closes a bracket is prose, so the search for formulas sees a plain one in its
  // place.
  seen =
    line.map(word => if closers.has(word.start) { Word { ..word, text: "word" } } else { word })
  in_formula = formulas.find_in_line(seen)
  is_variable = equations.find_variables(seen, in_formula, in_latex)
  var found = List<Span>()
  for index, word in line {
    if in_formula[index] or is_variable[index] or links.is_link(word.text) or is_smiley(word.text) {
      found.push(Span { start: word.start, end: word.end() })
    }
  }

  found
}

// Returns the words that have no byte in a protected span.
pub fn open_words(text: [u8], text_words: [Word], protected: [Span]) -> List<Word> {
  claim every word in result { spans.are_clear_of(protected, word.start, word.text.size) }
  claim if words.are_in_order(text, text_words) { words.are_in_order(text, result) }

  covered = spans.covered_bytes(text.size, protected)
  var found = List<Word>()
  for word in text_words {
    if not covered[word.start..word.end()].has(true) { found.push(word) }
  }

  found
}

// What only might be a link or a formula is never replaced by a guess. And a formula's operators
// have to turn out to be part of one word, as in `Rb+d`, since `wt+f` would be `це+а`. An `=` has
// to turn out to be a bracket.
pub fn allows(word: Str, change: Edit) -> Bool {
  if word.has('=') and not brackets.is_closed_by(change) { return false }
  if word.has('=') or formulas.may_be_formula(word) {
    return not change.is_guess and is_one_word(change.after)
  }

  not (change.is_guess and links.may_be_link(word))
}

fn is_one_word(text: Str) -> Bool {
  letters.runs(text.replace("-", "")).count(run => run.kind == :letters) == 1
}
