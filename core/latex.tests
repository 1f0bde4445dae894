fn math_in(text: Str) -> List<Text> { find(text).map(span => copy text[span.start..span.end]) }

test math_in {
  "$z f$ cdsn ($ d $)" => ["$z f$", "$ d $"]
  `\( z f \) \[ d \]`  => [`\( z f \)`, `\[ d \]`]
  "ghbdsn$ cdsn$"      => []
  "vfvf$nfnj s z$nb"   => []
  "1$f s 2$d"          => []
  "[ks,$ s [ks,$"      => []
  "$5 cdsn $6"         => []
  "$z\nf$"             => ["$z\nf$"]
  "$z\n\nf$"           => []
  `$z \$ f$`           => [`$z \$ f$`]
  `$z \\$ f$`          => [`$z \\$`]
  `\$z f$`             => []
  `\( z`               => []
}

test "a `$$` with no partner stays, unless it follows a word" {
  expect math_in("vfvf $$ cdsn") == ["$$"]
  expect math_in("vfvf$$ cdsn") == []
}

test "`$5` lets its closing sign open a formula too, but `$ 5` doesn't" {
  expect math_in("$5 z $ f $") == ["$5 z $", "$ f $"]
  expect math_in("$ 5 z $ f $") == ["$ 5 z $"]
}

expect math_in("$$\nz f\n$$").has("$$\nz f\n$$")

test "a spaced formula may begin a line, or follow a tab" {
  expect math_in("cdsn{each("\n", "\r", "\t")}$ z f $") == ["$ z f $"]
}
