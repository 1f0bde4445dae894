// Variables that stand apart from an equation or an inequality.

import ../core/keyboards { Keyboard }
import ./support/alphabets { Letter, lone_letter }
import ./support/generated_formulas { Atom, Steps }
import ./support/helpers { in_passage, keeps, sample }

test "an equation or an inequality keeps the variables that stand apart" {
  text = each(
    "f (z) = 5",
    "S = d e f",
    "t = 5 s",
    "z > 2 f",
    "z = 5 s f = 3",
    "d f (z, e) = 5",
    "f’ (z) = 5",
    "S = d e f?",
    "w = 2 π f",
    "(S = d e f)",
    "$z = 5$ s",
    `s \( z \le 5 \)`,
  )

  expect keeps(text)
}

test "a lone letter is repaired if it's parted from an equation, or is beside anything else" {
  (typed, meant) = each(
    ("z = 5? f nfnj", "z = 5? а тато"),
    ("z = 5\nf nfnj", "z = 5\nа тато"),
    ("z = 5 f? z nfnj", "z = 5 f? я тато"),
    ("f) z = 5", "а) z = 5"),
    ("z = 5 (f nfnj)", "z = 5 (а тато)"),
    ("z = 5 ,j nfnj", "z = 5 бо тато"),
    ("j 8^30 s nfnj", "о 8^30 і тато"),
    ("j 8^30, z = 5", "о 8^30, z = 5"),
    ("z = 5 s 7 d nfnj", "z = 5 s 7 в тато"),
    ("z + f s nfnj", "z + f і тато"),
    ("z -> f s nfnj", "z -> f і тато"),
    ("$z$ s nfnj", "$z$ і тато"),
    ("=) z", "=) я"),
    ("nfnj\n> z k.,k.", "тато\n> я люблю"),
    ("71 % d", "71 % в"),
    ("71% d", "71% в"),
  )

  expect in_passage(typed) == meant
}

table Relation     | written: Str {
  equals           | "="
  less             | "<"
  greater          | ">"
  at_most          | "≤"
  at_least         | ">="
  slanted          | "⩾"
  unequal          | "≠"
  unequal_in_ascii | "<>"
  about            | "≈"
}

type Variables = List<(Letter, Bool)> where it.size <= 3

// One side of an equation: a formula, with variables standing apart on each side of it.
type Side { before: Variables, atom: Atom, steps: Steps, after: Variables }

fn apart(variables: Variables) -> List<Text> {
  variables.map(((pick, is_capital)) => lone_letter(pick, is_capital))
}

fn Side.written(self) -> Text {
  var formula: Text = @atom.written
  for step in @steps { formula = step.around(formula) }

  // A bare number between letters is neither a formula nor a letter, so it would part them.
  if @atom == :number and @steps.is_empty() and not (@before + @after).is_empty() {
    formula = "12z"
  }

  (apart(@before) + [formula] + apart(@after)).join(" ")
}

test "any equation stays whole, and reaches no further than its clause" (
  left: Side,
  relation: Relation,
  right: Side,
) {
  repairer = sample()
  equation = "{left.written()} {relation.written} {right.written()}"
  expect in_passage(equation, repairer) == equation
  expect in_passage("z\n{equation}\nz", repairer) == "я\n{equation}\nя"

  // A mark may be meant as it appears, or be what its key types on either keyboard.
  for mark in ".,;:!?…".char_list()
      + (Keyboard.us.mistyped(".,;:?") + Keyboard.de.mistyped(".,?")).char_list() {
    expect in_passage("{equation}{mark} z nfnj", repairer) == "{equation}{mark} я тато"
  }
}
