// Recognizes formulas.
//
// An operator inside a word proves little, since its key may type a letter: on a German keyboard,
// `Rb+d` is `Київ`. So what's on each side of it counts too.

import unicode
import ./letters { Run }
import ./smileys { is_smiley }
import ./spans { Span }
import ./words { Word }

const functions: List<Text> = [
  "sin", "cos", "tan", "tg", "ctg", "cot", "arcsin", "arccos", "arctg", "arcctg", "log", "ln", "lg",
  "exp", "sqrt", "lim",
]

// Those that have `=` or another mathematical sign needn't be listed.
const operators: List<Text> = [
  "+", "*", "/", "<", ">", "^", "|", "·", "•", "<>", "<<", ">>", "**", "||", "+-", "+/-", "->",
  "-->", "<-", "<->",
]

// These are as often punctuation as they are operators.
const weak_operators: List<Text> = ["-", "–", "—", ":"]

// What may be joined to a mathematical sign, as in `<=>` and `:=`.
const sign_modifiers = ascii_set("+-*/<>!:^~|")

// After a letter, the others end a clause: `z/` is `я.`, and so is `y-` on a German keyboard.
const leading_operators = ascii_set("+-*/^<>")
const trailing_operators = ascii_set("+*<>")

const inner_operators = ascii_set(`+*/^<>(){}|_`)
const before_bracket = ascii_set(`+-*/^<>([{`)
const closing_brackets = ascii_set(`)]}|`)

// The most letters in a row that are taken for a product of variables, such as `mgh`.
pub const longest_product = 3

// Says which words of one line are part of a formula, given which are known to be prose. No formula
// has one of those or reaches past one, so the words between them are searched apart.
pub fn find_in_line(line: [Word], is_prose: [Bool]) -> List<Bool> {
  var found = List<Bool>()
  for index in 0..line.size {
    if not is_prose[index] { continue }
    found.append(find_among(line[found.size..index], begins_line: found.is_empty()))
    found.push(false)
  }

  found.append(find_among(line[found.size..], begins_line: found.is_empty()))
  found
}

// From here on, `line` may be just the part of one that's between two words of prose.
fn find_among(line: [Word], begins_line: Bool) -> List<Bool> {
  var found = line.map(word => is_formula(word.text))
  mark_operands(line, begins_line, edit found)
  mark_bracketed(line, edit found)
  mark_remainders(line, edit found)
  mark_uneven_operators(line, edit found)
  mark_weak_operators(line, edit found)
  mark_listed_variables(line, edit found)
  found
}

fn mark_operands(line: [Word], begins_line: Bool, edit found: [Bool]) {
  for index, word in line {
    is_infix = is_operator(word.text)

    // A line may begin with an operator as a bullet.
    if is_infix and begins_line and index == 0 and not word.text.contains("=") { continue }

    if (is_infix or starts_with_sign(word.text)) and index > 0 {
      if is_term(line[index - 1].text, longest_product) { found[index - 1] = true }
    }

    binds_next = is_infix or ends_with_sign(word.text) or ends_with_function(word.text)
    if binds_next and line.get(index + 1) is some(next) and is_term(next.text, longest_product) {
      found[index + 1] = true
    }
  }
}

// Finds terms in brackets, such as `(x; y)`, `max(x + 1, y)` and `|x|`.
fn mark_bracketed(line: [Word], edit found: [Bool]) {
  var opened = List<Size>(), groups = List<Span>()
  for index, word in line {
    if not found[index] and not may_be_bracketed(line, index) {
      opened.clear()
      continue
    }

    for at, byte in word.text.bytes {
      if opens_bracket(word.text, at, found[index]) {
        opened.push(index)
      } else if closing_brackets.has(byte) and opened.pop() is some(start) {
        if not are_smileys(line[start].text, word.text) {
          groups.push(Span { start, end: index + 1 })
        }
      }
    }
  }

  // These spans count words, and may be nested to any depth.
  for index, is_inside in spans.covered_bytes(line.size, groups) {
    if is_inside { found[index] = true }
  }
}

// Two smileys make no formula, as in `:( z :)` and `<3 <3`. One may be part of one, as in `z <3`.
fn are_smileys(left: Str, right: Str) -> Bool { is_smiley(left) and is_smiley(right) }

// Several letters may be a short word, unless they name a function or are an item of a list.
fn may_be_bracketed(line: [Word], index: Size) -> Bool {
  word = line[index].text
  is_item = ends_item(word) or (index > 0 and ends_item(line[index - 1].text))
  opens_call = word.bytes[1..].has('(') and not word.has(')')
  is_term(word, if is_item or opens_call { longest_product } else { 1 })
}

fn ends_item(word: Str) -> Bool { word.ends_with(",") or word.ends_with(";") }

// After a letter, only a round bracket is surely one: `yb[ s ]]` is `них і її`.
fn opens_bracket(word: Str, at: Size, is_in_formula: Bool) -> Bool {
  match word[at] {
    '(' => true
    '[' | '{' => at == 0 or is_in_formula or before_bracket.has(word[at - 1])
    '|' => at == 0
    else => false
  }
}

// Finds `z % 2`, `z %2` and `z% 2`. After a number, as in `71 % d`, it's a percent sign.
fn mark_remainders(line: [Word], edit found: [Bool]) {
  for index, word in line {
    follows_variable = index > 0
      and word.text.starts_with("%")
      and ends_with_variable(line[index - 1].text, found[index - 1])
    if follows_variable { found[index - 1..=index].fill(true) }

    (dividend, divisor) = word.text.cut('%')
    if divisor is none or not is_term(word.text, longest_product) { continue }
    if not (follows_variable or ends_with_variable(dividend, found[index])) { continue }

    found[index] = true
    longest = if dividend.is_empty() { longest_product } else { 1 }
    if divisor == "" and line.get(index + 1) is some(next) and is_term(next.text, longest) {
      found[index + 1] = true
    }
  }
}

// A formula such as `2z` or `(z + 1)` counts too.
fn ends_with_variable(word: Str, is_in_formula: Bool) -> Bool {
  last = word.char_list().last() else return false
  if is_in_formula and closing_brackets.has(word[word.size - 1]) { return true }
  is_operand(word, is_in_formula)
    and word.chars.any(letters.is_letter)
    and (is_mathematical(last) or not letters.is_punctuation(last))
}

// Finds `a +b` and `a+ b`.
fn mark_uneven_operators(line: [Word], edit found: [Bool]) {
  for index in 1..line.size {
    (left, right) = (line[index - 1].text, line[index].text)
    if are_smileys(left, right) { continue }
    is_joined = trailing_operators.has(left[left.size - 1]) or leading_operators.has(right[0])
    if is_joined and [index - 1, index].all(side => is_operand(line[side].text, found[side])) {
      found[index - 1..=index].fill(true)
    }
  }
}

fn is_operand(word: Str, is_in_formula: Bool) -> Bool {
  is_variable_or_number(word) or (is_in_formula and not is_operator(word))
}

// Finds the first variables of `x, y, z > 0`. A number doesn't follow one: `j, 11-q` is `об 11-й`.
fn mark_listed_variables(line: [Word], edit found: [Bool]) {
  for index in reverse 1..line.size {
    item = line[index - 1].text
    is_followed = found[index] and line[index].text[0].is_letter()
    if is_followed and item.ends_with(",") and is_variable_or_number(item) {
      found[index - 1] = true
    }
  }
}

// It goes both ways, since a chain such as `ab - cd - ef` may join a formula at either end.
fn mark_weak_operators(line: [Word], edit found: [Bool]) {
  for index in 1..line.size - 1 { mark_weak_operator(line, index, edit found) }
  for index in reverse 1..line.size - 1 { mark_weak_operator(line, index, edit found) }
}

fn mark_weak_operator(line: [Word], index: Size, edit found: [Bool]) {
  if not weak_operators.has(line[index].text) { return }
  longest = if found[index - 1] or found[index + 1] { 2 } else { 1 }
  if [index - 1, index + 1].all(side => found[side] or is_term(line[side].text, longest)) {
    found[index - 1..=index + 1].fill(true)
  }
}

// Whether a word is a formula, or part of one, whatever is around it.
pub fn is_formula(word: Str) -> Bool {
  if is_operator(word) or ends_with_function(word) or word.chars.any(is_mathematical) {
    return true
  }

  runs = letters.runs(word)
  for index in 1..runs.size {
    (left, right) = (runs[index - 1], runs[index])
    if left.kind == :letters and right.kind == :digits { return true }
    if left.kind == :digits and right.kind == :letters and is_term(right.text, longest_product) {
      return true
    }

    if index >= 2 and left.text.starts_with("^") and right.kind == :digits { return true }
  }

  has_operator = has_inner(runs, marks => has_operator_in(marks) or marks.contains("-"))
  is_negated = runs.size > 1 and word.starts_with("-")
  (has_operator or is_negated) and is_term(word, 1)
}

// Whether the word may be a LaTeX command, or products that are joined by an operator.
pub fn may_be_formula(word: Str) -> Bool {
  word.starts_with(`\`)
    or (has_inner(letters.runs(word), has_operator_in) and is_term(word, longest_product))
}

fn has_inner(runs: [Run], matches: fn(Str) -> Bool) -> Bool {
  runs.size > 2 and runs[1..runs.size - 1].any(run => matches(run.text))
}

fn has_operator_in(marks: Str) -> Bool { marks.find_in(inner_operators) is not none }

// Whether the word's only letters are functions, and products of at most this many variables.
pub fn is_term(word: Str, longest: Int) -> Bool {
  letters.runs(word)
    .all(run => run.kind != :letters or run.text.char_count() <= longest or is_function(run.text))
}

// A variable is in ASCII or Greek, since `y +ü` is `я їх`.
fn is_variable_or_number(word: Str) -> Bool {
  letters.without_punctuation(word).all(symbol => Int(symbol) < 128 or symbol is 'Α'..='ω')
    and not word.chars.all(letters.is_punctuation)
    and is_term(word, 1)
}

fn is_function(word: Str) -> Bool { functions.any(name => name.equals_no_case_ascii(word)) }

// Whether the word's last function has yet to get its argument, as in `y=sin`, `cos^2` and `log2`.
fn ends_with_function(word: Str) -> Bool {
  runs = letters.runs(word)
  function = runs.find_last_where(run => is_function(run.text)) else return false
  next = runs.get(function + 1) else return true
  has_index =
    next.kind == :digits or next.text[0] is '^' | '_' or next.text.chars.all(is_mathematical)
  has_index and not runs[function + 1..].any(run => run.text.has('('))
}

// Whether the word stands between two terms, when it's in a formula.
pub fn is_between_terms(word: Str) -> Bool { is_operator(word) or weak_operators.has(word) }

fn is_operator(word: Str) -> Bool { operators.has(word) or word.chars.all(is_mathematical) }

fn starts_with_sign(word: Str) -> Bool {
  unicode.split_prefix_where(word, is_operator_part).0.chars.any(is_sign)
}

fn ends_with_sign(word: Str) -> Bool {
  unicode.split_suffix_where(word, is_operator_part).1.chars.any(is_sign)
}

fn is_operator_part(symbol: Char) -> Bool {
  is_mathematical(symbol) or (Int(symbol) < 128 and sign_modifiers.has(u8(Int(symbol))))
}

// A power or a fraction, such as ² or ½, needs no operand.
fn is_sign(symbol: Char) -> Bool {
  is_mathematical(symbol) and unicode.category(symbol) == :math_symbol
}

// The other operators in ASCII are on keys that type Ukrainian letters or punctuation.
fn is_mathematical(symbol: Char) -> Bool {
  if Int(symbol) < 128 { return symbol == '=' }
  unicode.category(symbol) is :math_symbol | :other_number
}
