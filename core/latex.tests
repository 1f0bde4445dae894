fn math_in(text: Str) -> List<Text> { find(text).map(span => copy text[span.start..span.end]) }

test math_in {
  "$z f$ cdsn ($ d $)" => ["$z f$", "$ d $"]
  `\( z f \) \[ d \]`  => [`\( z f \)`, `\[ d \]`]
  "ghbdsn$ cdsn$"      => []
  "vfvf$nfnj s z$nb"   => []
  "1$f s 2$d"          => []
  "[ks,$ s [ks,$"      => []
  "$5 cdsn $6"         => []
  "$z\nf$"             => ["$z\nf$"]
  "$z\n\nf$"           => []
  `$z \$ f$`           => [`$z \$ f$`]
  `$z \\$ f$`          => [`$z \\$`]
  `\$z f$`             => []
  `\( z`               => []
}

expect math_in("$$\nz f\n$$").has("$$\nz f\n$$")

test "a spaced formula may begin a line, or follow a tab" {
  expect math_in("cdsn{each("\n", "\r", "\t")}$ z f $") == ["$ z f $"]
}
