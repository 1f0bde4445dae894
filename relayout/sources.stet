// Reads the layouts' tables and the word lists, and says what's wrong with a bad one.

part of relayout

fn read_layout(source: Source) -> Layout fails SetupError {
  Layout.parse(source.name, source.text) catch bad {
    fail SetupError { source: bad.layout, line: bad.line, problem: bad.fault.message }
  }
}

fn read_words(source: Source) -> Lexicon fails SetupError {
  Lexicon.parse(source.name, source.text) catch bad {
    problem = "expected one word, and then perhaps its commonness from 1 to 8"
    fail SetupError { source: bad.list, line: bad.line, problem }
  }
}
