// LaTeX between its delimiters, and in its environments.

import ./support/helpers { fixed, in_passage, keeps }

const latex_body: Str = `f \cdot z \, d`

test "LaTeX stays between any of its delimiters" {
  (open, close): (Str, Str) = each(
    ("$", "$"),
    ("$ ", " $"),
    ("($ ", " $)"),
    ("$$ ", " $$"),
    ("$$\n", "\n$$"),
    (`\( `, ` \)`),
    (`\[ `, ` \]`),
  )

  expect keeps("{open}{latex_body}{close}")
}

test "LaTeX stays in an environment for mathematics" {
  name = each("equation align align* gather multline eqnarray displaymath math".words().list())
  expect keeps("\\begin\{{name}}\n{latex_body}\n\\end\{{name}}")
}

test "LaTeX stays in a system of equations, in a matrix, and after a nested environment" {
  expect keeps(
    each(
      `\begin{cases} z & f \\ d & e \end{cases}`,
      `\begin{pmatrix} z & f \\ d & e \end{pmatrix}`,
      `\begin{align} \begin{aligned} z \end{aligned} f \cdot d \end{align}`,
    )
  )
}

// Those of LaTeX itself, and of the package amsmath.
const math_environments: List<Str> = """
  math displaymath equation equation* eqnarray eqnarray* array
  align align* alignat alignat* aligned alignedat flalign flalign* gather gather* gathered
  multline multline* split cases subarray
  matrix pmatrix bmatrix Bmatrix vmatrix Vmatrix smallmatrix
  """.words()
  .list()

test "LaTeX stays in any environments for mathematics, however they're nested" (picks: List<u8>) {
  var formula: Text = latex_body
  for pick in picks {
    name = math_environments[pick % math_environments.size]
    formula = "\\begin\{{name}} {latex_body} {formula} {latex_body} \\end\{{name}}"
  }

  if not picks.is_empty() { expect keeps(formula) }
}

test "LaTeX stays when a mark comes just before its dollar sign" {
  before = each("\"", "«", "[", "\u{a0}", "$z$,", "$z$-", "1)")
  expect keeps("{before}${each("", `\`, "(", `{`, "|", "2", "α")}{latex_body}$")
}

test "LaTeX stays when a price comes before it on the line" {
  formula = "{each("$", "$ ", "$-")}{latex_body} $"
  expect keeps("{each("$5", "5 $")}, {formula}")

  // These signs open nothing, so they're read as semicolons, as in a list of answers.
  expect fixed("ajhvekf $ 5 $5, {formula}") == "формула ; 5 $5, {formula}"
  expect fixed("ajhvekf 5$ {formula}") == "формула 5; {formula}"
}

test "LaTeX stays after a formula that might have been a price" {
  expect keeps("{each("$2 z $", "5 $ z $")}, $ {latex_body} $")
}

test "LaTeX stays after a stray dollar sign on an earlier line" {
  expect keeps("$ ,\n$ {latex_body} $")
}

test "LaTeX stays after a stray dollar sign" { expect keeps("$, ${latex_body}$") }

test "inline LaTeX stays when it holds an escaped dollar or runs over a line break" {
  text = each(`$f \$ z$`, "$z\nf d$", "$z\r\nf d$", "5\n$z\nf d$")
  expect keeps(text)
}

test "a dollar sign doesn't reach over a blank line, or over any line break if it may be a price" {
  (typed, meant) = each(
    ("$z vfvf\n\nnfnj$", ";я мама\n\nтато;"),
    ("$z vfvf\r\n \t\u{a0}\r\nnfnj$", ";я мама\r\n \t\u{a0}\r\nтато;"),
    ("$5 vfvf\nnfnj$", "$5 мама\nтато;"),
    ("$ 5 vfvf\nnfnj$", "; 5 мама\nтато;"),
    ("5 $ vfvf\nnfnj$", "5 ; мама\nтато;"),
  )

  expect in_passage(typed) == meant
}
