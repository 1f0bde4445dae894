// Which dollar signs pair up, among prices, stray signs, odd spaces and formulas that touch.

import ../core/spans { Span }
import ../core/words
import ./support/generated_formulas { WholeFormula }
import ./support/helpers { fixed, in_passage, keeps, overlap, place_of, pointing_at, sample }

test "the words between two formulas are repaired" {
  formula = each("$z$", "$ z $", "$z\nf$", `$z \$$`, "$2z$", "$$z$$", `\( z \)`)
  expect fixed("{formula} ghbdsn cdsn$ {formula}") == "{formula} привіт світ; {formula}"
}

test "two formulas that touch spoil neither the later ones nor the prose" {
  expect fixed("Ghbdsn $z$$^2$ cdsn\n$$ z \\cdot d $$ vfvf\n$$ f \\cdot z $$")
    == "Привіт $z$$^2$ світ\n$$ z \\cdot d $$ мама\n$$ f \\cdot z $$"
}

test "a formula stays after a stray `$$`, and is offered no choice" {
  stray = each("$$", "$$$")
  proposal = sample().propose("Ghbdsn {stray} cdsn\n\n$$ z \\cdot d $$ vfvf")
  expect proposal.text == "Привіт {stray} cdsn\n\n$$ z \\cdot d $$ мама".bytes
  expect proposal.doubts == []
}

test "a short word stays between two `$$` formulas if one of them reads like prose" {
  text = "Ghbdsn $$ z $$ nf $$ ABCD $$ cdsn"
  for proposal in [sample().propose(text), pointing_at("nf", text)] {
    expect proposal.text == "Привіт $$ z $$ nf $$ ABCD $$ світ".bytes
    expect proposal.doubts == []
  }

  expect fixed("Ghbdsn $$ z $$ nf $$ ABC $$ cdsn") == "Привіт $$ z $$ та $$ ABC $$ світ"
  expect fixed("Ghbdsn $$ z $$ vfvf $$ ABCD $$ cdsn") == "Привіт $$ z $$ мама $$ ABCD $$ світ"
}

test "a formula that runs over a line break may touch another" {
  formulas = "$z\nf${each("$ d $", "$$ d $$")}"
  expect in_passage("{formulas} $ z $ cdsn $ f $") == "{formulas} $ z $ світ $ f $"
}

test "a semicolon's key just after a formula spoils no later one" {
  first = each("$z$", "$$z$$", `\(z\)`)
  expect keeps("{first}$ {each("s", "cdsn")} $ d $")
  expect in_passage("{first}$ cdsn $d$") == "{first}$ світ $d$"
}

test "a formula between `$$`s may run over a blank line" {
  expect fixed("Ghbdsn $$ z\n\nd $$ vfvf") == "Привіт $$ z\n\nd $$ мама"
}

test "a formula stays after a no-break space, or a thin one" {
  space = each("\u{a0}", "\u{2009}", "\u{202f}")
  formula = each(`$ z \cdot d $`, "$-z$")
  expect fixed("Ghbdsn{space}{formula} cdsn") == "Привіт{space}{formula} світ"
  expect fixed("Ghbdsn{space}$ z $ cdsn $ d $ vfvf") == "Привіт{space}$ z $ світ $ d $ мама"
}

test "a price with a no-break space opens no formula" {
  expect fixed("Ghbdsn 5\u{a0}$ vfvf\nnfnj$") == "Привіт 5\u{a0}; мама\nтато;"
}

// Mistyped prose that may come before a formula, and what was meant by it.
table Gap     | typed: Str    | meant: Str {
  nothing     | ""            | ""
  space       | " "           | " "
  line_break  | "\n"          | "\n"
  word        | " vfvf "      | " мама "
  last_word   | " cdsn\n"     | " світ\n"
  paragraph   | "\n\nnfnj^\n" | "\n\nтато:\n"
  semicolon   | " cdsn$ "     | " світ; "
  price_first | " $5, "       | " $5, "
  price_last  | " 5 $, "      | " 5 $, "
}

type NonEmptyGap = Gap where it != :nothing
type SignlessGap = Gap where not it.typed.has('$')

// What may come between two variables in LaTeX.
table Joint      | written: Str {
  space          | " "
  dollar         | ` \$ `
  row_and_dollar | ` \\\$ `
  line           | "\n"
  indented_line  | "\r\n  "
}

type Joints = List<Joint> where it.size <= 4

// How a formula is delimited. A formula that's numbered or begins with a digit may be a price.
table Delimiters | open: Str | close: Str | may_wrap: Bool {
  tight          | "$"       | "$"        | true
  spaced         | "$ "      | " $"       | true
  after_dollar   | "$"       | ` \$$`     | true
  after_row      | "$"       | ` \\$`     | true
  doubled        | "$$ "     | " $$"      | true
  numbered       | "1 $ "    | " $"       | false
  multiplied     | "$2 "     | " $"       | false
}

test "any LaTeX between dollars stays, whatever formulas and prices are around it" (
  parts: List<(NonEmptyGap, Delimiters, Joints)>,
) {
  var text = "ghbdsn", written = List<Span>()
  for (gap, delimiters, joints) in parts {
    body = joints.map(joint => "{joint.written}z").join("")
    if body.has('\n') and not delimiters.may_wrap { continue }
    text.add("{gap.typed}{delimiters.open}")
    start = text.size
    text.add("z{body}")
    written.push(Span { start, end: text.size })
    text.add(delimiters.close)
  }

  for change in sample().propose("{text} ghbdsn").edits {
    expect written.all(span => change.start < span.start or change.start >= span.end)
  }
}

test "any formulas stay and the prose between them is repaired, whether or not they touch" (
  parts: List<(SignlessGap, WholeFormula)>,
) {
  var typed = "Ghbdsn ", meant = "Привіт "
  for index, (gap, formula) in parts {
    // The last sign of `$$$` may be a stray one, so the words up to the next formula may stay.
    follows_display = index > 0 and parts[index - 1].1.is_display()
    space = if follows_display and not formula.is_display() { " " } else { "" }
    typed.add("{space}{gap.typed}{formula.written}")
    meant.add("{space}{gap.meant}{formula.written}")
  }

  expect fixed("{typed} cdsn") == "{meant} світ"
}

table StrayDouble | written: Str {
  double          | " $$ cdsn "
  triple          | " $$$ cdsn "
  opening         | " $$cdsn "
  closing         | " cdsn$$ nfnj "
  bracketed       | " ($$) cdsn\n\n"
}

test "no formula changes or is offered a choice, whichever stray `$$`s are around it" (
  parts: List<(StrayDouble?, SignlessGap, WholeFormula)>,
  last: StrayDouble?,
) {
  var text = "Ghbdsn ", written = List<Span>()
  for (stray, gap, formula) in parts {
    text.add("{stray?.written else ""}{gap.typed}")
    written.push(Span { start: text.size, end: text.size + formula.written.size })
    text.add(formula.written)
  }

  proposal = sample().propose("{text}{last?.written else ""} vfvf")
  expect proposal.text.starts_with("Привіт ") and proposal.text.ends_with(" мама")
  for change in proposal.edits + proposal.doubts.map(doubt => doubt.choices[0].change) {
    expect not written.any(span => overlap(span, place_of(change)))
  }
}

// Each character that parts words and doesn't end a line.
const spaces: List<Char> = List
  .filled_by(0x3001, code => Char.of(u32(code)) else panic("it's no surrogate"))
  .filter(symbol => symbol != '\n' and words.split("a{symbol}b").size == 2)

// These are joined by spaces in any order, so their signs needn't pair up.
table Fragment | written: Str {
  sign         | "$"
  doubled      | "$$"
  negated      | "$-z$"
  spaced       | "$ z $"
  price_first  | "$ 5 vfvf"
  price_last   | "5 $ vfvf"
  semicolon    | "nfnj$"
  variable     | "z"
  line         | "\n"
  blank_line   | "\n \n"
}

test "any formulas and prices are read alike, whichever space parts their words" (
  parts: List<Fragment>,
  pick: u8,
) {
  text = "Ghbdsn {parts.map(part => part.written).join(" ")} cdsn"
  space = "{spaces[pick % spaces.size]}"
  expect fixed(text.replace(" ", space)) == fixed(text).replace(" ", space)
}
