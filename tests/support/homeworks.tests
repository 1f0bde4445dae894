// Generates homeworks, whose words may be pointed at or protected.

import ../../core/spans { Span }
import ../../relayout { Repairer, Proposal }

pub table Opening | written: Str {
  bare            | ""
  round           | "("
  square          | "["
  comma           | ","
  guillemet       | "«"
  curled          | "‘"
}

pub table Stem | written: Str {
  mistyped     | "vfvf"
  tie          | "her"
  foreign      | "Python"
  unlisted     | "xbnf"
  capitals     | "CEVE"
  letter       | "z"
  number       | "45"
  german       | "öbnny"
  russian      | "свыт"
  proper       | "мама"
  time         | "8^30"
  sign         | "f="
  link         | "https://vfvf.ua"
  latex        | "$z$"
}

pub table Closing | written: Str {
  bare            | ""
  dot             | "."
  semicolon       | ";"
  question        | "?"
  exclamation     | "!"
  apostrophe      | "'"
  curled          | "’"
  dash            | "-"
  guillemet       | "»"
}

pub type Marking = plain | pointed_at | school_protected | both

// A word of a homework, and whether a line ends after it.
pub data Entry { opening: Opening, stem: Stem, closing: Closing, marking: Marking, ends_line: Bool }

pub fn Entry.written(self) -> Text { "{@opening.written}{@stem.written}{@closing.written}" }

pub fn Entry.is_listed(self) -> Bool {
  @stem is :tie | :foreign | :letter | :number | :proper | :time | :sign
}

// A text that begins with a mistyped word, and the span of each entry in it.
pub fn homework(entries: [Entry]) -> (Text, List<Span>) {
  var text = "ghbdsn? ", found = List<Span>()
  for entry in entries {
    found.push(Span { start: text.size, end: text.size + entry.written().size })
    text.add("{entry.written()}{if entry.ends_line { "\n" } else { " " }}")
  }

  (text, found)
}

pub fn propose_for(repairer: Repairer, entries: [Entry], penalty: u32) -> Proposal {
  (text, places) = homework(entries)
  var protect = List<Span>(), point_at = List<Span>()
  for index, entry in entries {
    last_byte = Span { ..places[index], start: places[index].end - 1 }
    if entry.marking is :school_protected | :both { protect.push(last_byte) }
    if entry.marking is :pointed_at | :both { point_at.push(last_byte) }
  }

  repairer.propose(text, protect, penalty, point_at)
}
