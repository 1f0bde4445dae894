// Formulas in plain text.

import ./support/alphabets { Letter, cyrillic, latin, spelled }
import ./support/generated_formulas { Atom, Growth, Spacing }
import ./support/helpers { Passage, fixed, in_passage, keeps, sample, with_lists, with_words }

test "a formula in a mistyped passage stays, though its letters would be words" {
  expect keeps(each("z = f + d", "f(z)", "E=mc^2", "z - e", `$f \cdot z \, d$`))
}

test "variables stay on both sides of any operator" {
  plain = "+ - – — * / : · • ^ < > | = × ÷ − ± ≤ ≥ ≠ ≈ → ∈"
  compound = "== <= >= != => <=> := += -= *= /= ^= |= ~= <> << >> ** || +- +/- -> --> <- <->"
  operator = each("{plain} {compound}".words().list())
  expect keeps(each("z {operator} f", "z {operator} 5", "5 {operator} z", "(z {operator} f)"))
}

test "variables stay when an operator joins them without spaces" {
  expect keeps("z{each("+", "-", "*", "/", "^", "_", "|", "<", ">", "=", "<=", "->", "×")}f")
}

test "variables stay when an operator is spaced unevenly" {
  either_side = "+ * < > = <= >= != => := ≤ × →"
  expect keeps("z {each("{either_side} - / ^".words().list())}{each("f", "5")}")
  expect keeps("z{each(either_side.words().list())} f")
}

test "a variable stays beside an uneven operator, whatever marks it has" {
  expect keeps(each("e² <D…", "z’ +f", "«z +f»"))
}

test "a chain of differences stays, whichever end shows that it's a formula" {
  expect keeps(each("0 = dc - yf - pf - z", "z - pf - yf - dc = 0"))
}

test "a mark after a lone letter isn't taken for an operator" {
  expect fixed("ghbdsn z/ F cdsn z^ f ghbdsn") == "привіт я. А світ я: а привіт"
  expect fixed("öbnny y- F üks,") == "життя я. А хліб"
  expect fixed("ghbdsn =) wt z") == "привіт =) це я"
  expect fixed("gkjof 5 v² yf ghbdsn") == "площа 5 v² на привіт"
}

test "a function keeps its argument" {
  names = "sin cos tan tg ctg cot arcsin arccos arctg arcctg log ln lg exp sqrt lim"
  name = each(names.words().list())
  expect keeps(each("{name} z", "z - {name}(f)"))
}

test "variables stay in any brackets" {
  expect keeps(each("(z, f, d)", "[z, f, d]", `{z, f, d}`, "|z, f, d|", "(z, f, d]"))
}

test "variables stay in a function's brackets, and in nested or spaced ones" {
  expect keeps(
    each(
      "f(x, y, z)",
      "A(d; f)",
      "max(z, f)",
      "((z, f), d)",
      "( z, f )",
      "(z + 1; f)",
      "(-∞; z)",
      `{d, e, …, z}`,
    )
  )
}

test "a function keeps its argument when it has a power, a base or something before it" {
  expect keeps("{each("sin^2", "sin²", "log_2", "log2", "2sin", "y=sin", "-cos", "Sin")} z")
}

test "a variable stays when an operator or a comma joins it to a longer term" {
  expect keeps(each("x² +z", "z +2ab", "2ab+ z", "z -x²", "d, e, z ∈ R"))
}

test "a formula doesn't reach into the next line" {
  expect fixed("ajhvekf f =\nz k.,k.") == "формула f =\nя люблю"
}

test "a percent sign after a variable is an operator" {
  text = each("z % 2 = 0", "z % f", "z %2", "z% f", "z%f", "(z + 1) % f", "|z| % f", "z % f % d")
  expect keeps(text)
}

test "any remainder of a variable stays" (pick: Letter, spacing: Spacing, divisor: Atom) {
  formula = "{spelled([pick], latin)}{spacing.before}%{spacing.after}{divisor.written}"
  expect keeps(formula)
}

test "any formula of operators, brackets and functions stays" (atom: Atom, steps: List<Growth>) {
  repairer = sample()
  var formula: Text = atom.written
  for step in steps.first_items(8) {
    formula = step.around(formula)
    expect in_passage(formula, repairer) == formula
  }
}

test "what may be a formula doesn't become two words with its operator between them" {
  expect keeps(each("wt+f", "z*yt", "db/dz"))
}

test "what may be a formula can become one listed word" {
  expect fixed("öbnny Rb+d") == "життя Київ"
  expect fixed(`\fd-\fd`, with_words("ґав-ґав", "")) == "ґав-ґав"
}

type Product = List<Letter> where 1 <= it.size <= 3

test "any two products with an operator between them stay, even if both spell listed words" (
  left: Product,
  right: Product,
) {
  repairer = with_lists("привіт\n{spelled(left, cyrillic)} 8\n{spelled(right, cyrillic)} 8", [])
  passage = Passage { before: "привіт ", after: " привіт" }
  for operator in "+*/^_".chars {
    formula = "{spelled(left, latin)}{operator}{spelled(right, latin)}"
    expect in_passage(formula, repairer, passage) == formula
  }
}
