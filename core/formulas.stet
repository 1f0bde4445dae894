// Recognizes formulas.
//
// An operator inside a word proves little, since its key may type a letter: on a German keyboard,
// `Rb+d` is `Київ`. So what's on each side of it counts too.

import unicode
import ./letters { Run }
import ./words { Word }

const functions: List<Text> = [
  "sin", "cos", "tan", "tg", "ctg", "cot", "arcsin", "arccos", "arctg", "arcctg", "log", "ln", "lg",
  "exp", "sqrt", "lim",
]

// Those that have `=` or another mathematical sign needn't be listed.
const operators: List<Text> = [
  "+", "*", "/", "<", ">", "^", "|", "·", "•", "<>", "<<", ">>", "**", "||", "+-", "+/-", "->",
  "-->", "<-", "<->",
]

// These are as often punctuation as they are operators.
const weak_operators: List<Text> = ["-", "–", "—", ":"]

// What may be joined to a mathematical sign, as in `<=>` and `:=`.
const sign_modifiers = ascii_set("+-*/<>!:^~|")

// After a letter, the others end a clause: `z/` is `я.`, and so is `y-` on a German keyboard.
const leading_operators = ascii_set("+-*/^<>")
const trailing_operators = ascii_set("+*<>")

const inner_operators = ascii_set(`+*/^<>(){}|_`)
const opening_brackets = ascii_set(`([{|`)
const closing_brackets = ascii_set(`)]}|`)

// The most letters in a row that are taken for a product of variables, such as `mgh`.
const longest_product = 3

// Says which words of one line are part of a formula.
pub fn find_in_line(line: [Word]) -> List<Bool> {
  var found = line.map(word => is_formula(word.text))
  mark_operands(line, edit found)
  mark_uneven_operators(line, edit found)
  mark_bracketed(line, edit found)
  mark_weak_operators(line, edit found)
  found
}

fn mark_operands(line: [Word], edit found: [Bool]) {
  for index, word in line {
    is_infix = is_operator(word.text)

    // A line may begin with an operator as a bullet.
    if is_infix and index == 0 and not word.text.contains("=") { continue }

    if (is_infix or starts_with_sign(word.text)) and index > 0 {
      if is_term(line[index - 1].text, longest_product) { found[index - 1] = true }
    }

    binds_next = is_infix or ends_with_sign(word.text) or is_function(word.text)
    if binds_next and line.get(index + 1) is some(next) and is_term(next.text, longest_product) {
      found[index + 1] = true
    }
  }
}

// Finds `a +b` and `a+ b`. The letters have to be in ASCII, since `y +ü` is `я їх`.
fn mark_uneven_operators(line: [Word], edit found: [Bool]) {
  for index in 1..line.size {
    sides = [line[index - 1].text, line[index].text]
    is_joined =
      trailing_operators.has(sides[0][sides[0].size - 1]) or leading_operators.has(sides[1][0])
    if is_joined and sides.all(side => is_variable_or_number(side)) {
      found[index - 1..=index].fill(true)
    }
  }
}

// Finds variables and numbers in brackets, such as `(x; y)` and `|x|`.
fn mark_bracketed(line: [Word], edit found: [Bool]) {
  var opened: Size? = none
  for index, word in line {
    if not is_variable_or_number(word.text) {
      opened = none
      continue
    }

    if opening_brackets.has(word.text[0]) { opened = index }
    if opened is some(start) and word.text[1..].find_in(closing_brackets) is not none {
      found[start..=index].fill(true)
      opened = none
    }
  }
}

// It goes both ways, since a chain such as `ab - cd - ef` may join a formula at either end.
fn mark_weak_operators(line: [Word], edit found: [Bool]) {
  for index in 1..line.size - 1 { mark_weak_operator(line, index, edit found) }
  for index in reverse 1..line.size - 1 { mark_weak_operator(line, index, edit found) }
}

fn mark_weak_operator(line: [Word], index: Size, edit found: [Bool]) {
  if not weak_operators.has(line[index].text) { return }
  longest = if found[index - 1] or found[index + 1] { 2 } else { 1 }
  if [index - 1, index + 1].all(side => found[side] or is_term(line[side].text, longest)) {
    found[index - 1..=index + 1].fill(true)
  }
}

// Whether a word is a formula, or part of one, whatever is around it.
fn is_formula(word: Str) -> Bool {
  if is_operator(word) or is_function(word) or word.char_list().any(is_mathematical) { return true }

  runs = letters.runs(word)
  for index in 1..runs.size {
    (left, right) = (runs[index - 1], runs[index])
    if left.kind == :letters and right.kind == :digits { return true }
    if left.kind == :digits and right.kind == :letters and is_term(right.text, longest_product) {
      return true
    }

    if index >= 2 and left.text.starts_with("^") and right.kind == :digits { return true }
  }

  has_operator = has_inner(runs, marks => has_operator_in(marks) or marks.contains("-"))
  is_negated = runs.size > 1 and word.starts_with("-")
  (has_operator or is_negated) and is_term(word, 1)
}

// Whether the word may be a LaTeX command, or products that are joined by an operator.
pub fn may_be_formula(word: Str) -> Bool {
  word.starts_with(`\`)
    or (has_inner(letters.runs(word), has_operator_in) and is_term(word, longest_product))
}

fn has_inner(runs: [Run], matches: fn(Str) -> Bool) -> Bool {
  runs.size > 2 and runs[1..runs.size - 1].any(run => matches(run.text))
}

fn has_operator_in(marks: Str) -> Bool { marks.find_in(inner_operators) is not none }

// Whether the word's only letters are functions, and products of at most this many variables.
fn is_term(word: Str, longest: Int) -> Bool {
  letters.runs(word)
    .all(run => run.kind != :letters or run.text.char_count() <= longest or is_function(run.text))
}

fn is_variable_or_number(word: Str) -> Bool {
  word.bytes.is_ascii()
    and word.bytes.any(byte => byte.is_letter() or byte.is_digit())
    and is_term(word, 1)
}

fn is_function(word: Str) -> Bool { functions.has(word) }

fn is_operator(word: Str) -> Bool { operators.has(word) or word.chars.all(is_mathematical) }

fn starts_with_sign(word: Str) -> Bool {
  unicode.split_prefix_where(word, is_operator_part).0.chars.any(is_sign)
}

fn ends_with_sign(word: Str) -> Bool {
  unicode.split_suffix_where(word, is_operator_part).1.chars.any(is_sign)
}

fn is_operator_part(symbol: Char) -> Bool {
  is_mathematical(symbol) or (Int(symbol) < 128 and sign_modifiers.has(u8(Int(symbol))))
}

// A power or a fraction, such as ² or ½, needs no operand.
fn is_sign(symbol: Char) -> Bool {
  is_mathematical(symbol) and unicode.category(symbol) == :math_symbol
}

// The other operators in ASCII are on keys that type Ukrainian letters or punctuation.
fn is_mathematical(symbol: Char) -> Bool {
  if Int(symbol) < 128 { return symbol == '=' }
  unicode.category(symbol) is :math_symbol | :other_number
}
