// Generates formulas, in plain text and in LaTeX.

pub table Atom | written: Str {
  variable     | "z"
  capital      | "D"
  negated      | "-f"
  number       | "12"
  greek        | "π"
  squared      | "e²"
  multiple     | "2ab"
}

table Operator | written: Str {
  plus         | "+"
  times        | "*"
  less         | "<"
  equals       | "="
  at_most      | "≤"
}

pub table Spacing | before: Str | after: Str {
  tight           | ""          | ""
  loose           | " "         | " "
  left_only       | " "         | ""
  right_only      | ""          | " "
}

table Bracket | open: Str | close: Str {
  round       | "("       | ")"
  spaced      | "( "      | " )"
  square      | "["       | "]"
  curly       | `{`       | `}`
  call        | "f("      | ")"
  named_call  | "max("    | ")"
}

table Separator | written: Str {
  comma         | ", "
  semicolon     | "; "
  ellipsis      | ", …, "
}

table Function | written: Str {
  bare         | "sin"
  powered      | "cos^2"
  squared      | "tg²"
  based        | "log_2"
  multiplied   | "3ln"
}

// Each of these builds a larger formula around a smaller one.
pub type Growth =
  | operation(Operator, Spacing, Atom, Bool)
  | pair(Bracket, Separator, Atom, Bool)
  | function(Function)

pub type Steps = List<Growth> where it.size <= 3

pub fn Growth.around(self, inner: Str) -> Text {
  match self {
    :operation(operator, spacing, atom, is_first) => {
      infix = "{spacing.before}{operator.written}{spacing.after}"
      if is_first { "{atom.written}{infix}{inner}" } else { "{inner}{infix}{atom.written}" }
    }
    :pair(bracket, separator, atom, is_first) => {
      items: List<Str> = if is_first { [atom.written, inner] } else { [inner, atom.written] }
      "{bracket.open}{items.join(separator.written)}{bracket.close}"
    }
    :function(function) => "{function.written} {inner}"
  }
}

// Only its delimiters protect each of these.
pub table WholeFormula | written: Str {
  tight                | "$z f$"
  power                | "$^2 d$"
  negated              | "$-z f$"
  spaced               | `$ z \cdot d $`
  wrapped              | "$z\nf$"
  named                | `$ mass \cdot d $`
  bracketed            | `\( z f \)`
  display              | `$$ z \cdot d $$`
  tight_display        | "$$z f d$$"
  lone_display         | "$$ z $$"
  paragraph_display    | "$$\nz\n\nd\n$$"
}

pub fn WholeFormula.is_display(self) -> Bool { @written.starts_with("$$") }
