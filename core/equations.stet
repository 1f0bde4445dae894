// Finds the variables that stand apart from an equation or an inequality, as in `S = d e f`.

import unicode
import ./formulas
import ./letters
import ./words { Word }

// LaTeX's names for the signs of equations and inequalities.
const latex_relations: List<Text> = [
  "le", "leq", "leqslant", "lt", "ge", "geq", "geqslant", "gt", "ne", "neq", "approx", "equiv",
]

// Says which words of one line are such variables, given which of them are known to be prose, which
// are formulas, and which bytes of the text are LaTeX.
pub fn find_variables(
  line: [Word],
  is_prose: [Bool],
  in_formula: [Bool],
  in_latex: [Bool],
) -> List<Bool> {
  terms = List.filled_by(
    line.size,
    index => term_of(line[index], is_prose[index], in_formula[index], in_latex),
  )

  // A chain is a run of formulas and lone letters that only spaces part.
  var found = List<Bool>(), open_brackets = 0
  for index, term in terms {
    if not term.is_prose {
      open_brackets = max(0, open_brackets + bracket_balance(term.text))
    }

    if terms.get(index + 1) is some(next) and is_chained(term, next, open_brackets > 0) { continue }

    chain = terms[found.size..=index]
    is_equation = has_equation(chain)
    for link in chain { found.push(is_equation and not link.is_formula) }
    open_brackets = 0
  }

  found
}

// Prose is no lone letter, and its marks are no signs or brackets. It's only a formula in LaTeX.
type Term { text: Str, is_prose: Bool, is_formula: Bool, ends_in_latex: Bool }

// A word that may close a German bracket is prose, but LaTeX may cover some of it. That only counts
// within this many bytes of its start, so it does in `$$vfvf=`, and doesn't in `vfvf=$$`.
const prose_head_size = 4

fn term_of(word: Word, is_prose: Bool, in_formula: Bool, in_latex: [Bool]) -> Term {
  own = in_latex[word.start..word.end()]
  has_latex = if is_prose { own.first_items(prose_head_size).has(true) } else { own.has(true) }
  Term {
    text: word.text,
    is_prose,
    is_formula: in_formula or has_latex,
    ends_in_latex: own.last() == true,
  }
}

// A letter may have marks on its far side, as in `S = d e f.`, but `f) z = 5` has a label.
fn is_chained(left: Term, right: Term, is_in_brackets: Bool) -> Bool {
  if not right.is_formula and lone_letter_marks(right) is not some(("", _)) { return false }
  if not left.is_formula {
    return lone_letter_marks(left) is some((_, closing)) and closing.chars.all(is_prime)
  }

  if left.is_prose or left.ends_in_latex or not ends_clause(left.text) { return true }

  // These marks are the formula's own: `f(x, y) = 5`, `x, y > 0` and `n! = 6`.
  is_listed = lone_letter_marks(left) is some((_, ","))
  right.is_formula and (is_in_brackets or is_listed or formulas.is_between_terms(right.text))
}

// The marks before and after a lone Latin or Greek letter, or none if the word is anything else.
fn lone_letter_marks(term: Term) -> (Str, Str)? {
  if term.is_prose { return none }
  (opening, rest) = unicode.split_prefix_where(term.text, letters.is_punctuation)
  (middle, closing) = unicode.split_suffix_where(rest, letters.is_punctuation)
  if middle.char_list() is ['a'..='z' | 'A'..='Z' | 'Α'..='ω'] { (opening, closing) } else { none }
}

fn is_prime(mark: Char) -> Bool { mark is '\'' | '’' | '′' }

fn ends_clause(word: Str) -> Bool {
  (_, closing) = unicode.split_suffix_where(word, letters.is_punctuation)
  closing.chars.any(letters.may_end_clause) and not formulas.is_between_terms(word)
}

fn bracket_balance(word: Str) -> Int {
  word.bytes.count(byte => byte is '(' | '[' | '{')
    - word.bytes.count(byte => byte is ')' | ']' | '}')
}

// A sign with nothing to compare may be a bullet, or the smiley `=)`.
fn has_equation(chain: [Term]) -> Bool {
  chain.any(term => term.is_formula and not term.is_prose and has_relation(term.text))
    and chain.any(term => term.is_formula and not is_only_marks(term))
}

fn is_only_marks(term: Term) -> Bool {
  not term.is_prose and term.text.chars.all(letters.is_punctuation)
}

fn has_relation(word: Str) -> Bool {
  if word == "<-" { return false }
  word.replace("<->", "").replace("->", "").chars.any(is_relation)
    or word.split('\\').list()[1..].any(command => {
      latex_relations.has(unicode.split_prefix_where(command, letters.is_letter).0)
    })
}

// The range has ≈, ≠, ≡, ≤, ≥ and their kin.
fn is_relation(sign: Char) -> Bool { sign is '=' | '<' | '>' | '≁'..='≹' | '⩽' | '⩾' }
