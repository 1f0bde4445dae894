// The words of the line that are taken for a formula, if the word `prose` is known to be prose.
fn formula_in(line: Str, prose: Str = "") -> Text {
  line_words = words.split(line)
  var found = List<Str>()
  for index, is_found in find_in_line(line_words, line_words.map(word => word.text == prose)) {
    if is_found { found.push(line_words[index].text) }
  }

  found.join(" ")
}

test "a formula is found whole, and the words around it aren't" {
  formula = each(
    "E=mc^2",
    "z^f",
    "vt^2",
    "-z",
    "f(z)",
    "(z+f)*d",
    "2z-f",
    "sin(z)/cos(z)",
    "3/4",
    "H2SO4",
    "z2",
    `z{f}d`,
    "z²",
    "z = f + d",
    "z= f",
    "z =f",
    "E = mgh",
    "z ≤ f × d",
    "z - f : d",
    "S = vt - dt",
    "sin z",
    "z +f",
    "z+ f",
    "(z; f),",
    "[z, 5]",
    "|z|",
    "( 2 *[π, 1], z )",
  )

  expect formula_in("ghbdsn {formula} cdsn") == formula
}

test formula_in {
  "z - extym"             => ""
  "y +ü"                  => ""
  "(z k.,k. vfve d)"      => ""
  "(nf z)"                => ""
  "jcj,f(b)"              => ""
  "yb[ s ]]"              => ""
  "(z ghbdsn f)"          => ""
  "j, 11-q"               => "11-q"
  "sin(x) s"              => "sin(x)"
  "sin^2(x) s"            => "sin^2(x)"
  "vb - wt"               => ""
  "* z k.,k."             => "*"
  "→ z k.,k."             => "→"
  "=> vt"                 => "=> vt"
  "= vt"                  => "= vt"
  "Rb+d sv^y ++"          => ""
  ",elm-kfcrf nfr^ 2024/" => ""
}

test "no formula reaches past prose, and an operator after prose is no bullet" {
  expect formula_in("z = f", prose: "=") == ""
  expect formula_in("(z, f, d)", prose: "f,") == ""
  expect formula_in("z * f", prose: "z") == "* f"
}

test may_be_formula {
  "Erhf+ze"  => false
  "ab+cd"    => true
  `\alpha`   => true
  "gj-vj've" => false
  "(cdsn)/"  => false
}
