fn split(text: Str) -> Text { runs(text).map(run => run.text).join("|") }

test split {
  ""             => ""
  "(п'ять),"     => "(|п'ять|),"
  "'don’t'"      => "'|don’t|'"
  "1991-го"      => "1991|-|го"
  "за\u{301}мок" => "за\u{301}мок"
}

test "the runs make up the text" (text: Text) {
  expect runs(text).map(run => run.text).join("") == text
}

expect normalize("ПʼЯть") == "п'ять"
