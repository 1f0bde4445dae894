// A byte order mark at the start of a text.

import ./support/generated_formulas { Atom, Steps, WholeFormula }
import ./support/helpers { fixed, keeps, sample }

test "a byte order mark stays, and the word after it is repaired" {
  proposal = sample().propose("\u{feff}Ghbdsn cdsn")
  expect proposal.text == "\u{feff}Привіт світ".bytes
  expect proposal.edits[0].start == 3
}

test "a smiley, or what may be a formula, stays after a byte order mark" {
  word = each("wt+f", ":)")
  expect fixed("\u{feff}{word} ghbdsn cdsn") == "\u{feff}{word} привіт світ"
}

test "a byte order mark doesn't hide what may be a LaTeX command, wherever it is" {
  expect keeps("\u{feff}\\dbdxfnb")
}

test "a formula stays after a byte order mark" {
  formula = each("$-z$", "-z")
  expect fixed("\u{feff}{formula} ghbdsn cdsn") == "\u{feff}{formula} привіт світ"
}

test "a byte order mark costs no formula its protection" (
  atom: Atom,
  steps: Steps,
  latex_formula: WholeFormula?,
) {
  var formula: Text = latex_formula?.written else atom.written
  for step in steps { formula = step.around(formula) }

  text = "{formula} ghbdsn cdsn"
  marked = sample().propose("\u{feff}{text}").protected
  for span in sample().propose(text).protected {
    expect marked.any(found => found.start <= span.start + 3 and span.end + 3 <= found.end)
  }
}
