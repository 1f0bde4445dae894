// Recognizes web and e-mail addresses.
//
// A dot inside a word proves little, since its key types ю: `yfvfuf.cz` is `намагаюся`.

import ./letters { Run }
import ./words { Word }

// None of these spells the end of a Ukrainian word after ю, as `cz` does.
const domains: List<Text> = [
  "com", "org", "net", "edu", "gov", "info", "io", "eu", "ua", "pl", "de", "uk", "fr",
]

pub fn is_link(word: Word) -> Bool {
  if word.text.contains("://") or word.text.lower_ascii().contains("www.") { return true }

  runs = letters.runs(word.bare().text)
  for index in 1..runs.size - 1 {
    if runs[index].text == "@" { return true }
    if not is_domain_dot(runs, index) { continue }

    has_path = index + 3 < runs.size and runs[index + 2].text.starts_with("/")
    if has_path or domains.has(runs[index + 1].text.lower_ascii()) { return true }
  }

  false
}

// Whether the word has the shape of a host's or a file's name.
pub fn may_be_link(word: Str) -> Bool {
  runs = letters.runs(word)
  for index in 1..runs.size - 1 {
    if is_domain_dot(runs, index) { return true }
  }

  false
}

fn is_domain_dot(runs: [Run], index: Size) -> Bool {
  next = runs[index + 1]
  runs[index].text == "." and next.kind == :letters and next.text.char_count() >= 2
}
