// A language's word list, and how plausible it makes a word.

import unicode
import ./letters
import ./spelling { Cost, Spelling, Tally }

// The Zipf scale, which is the logarithm of a word's uses in a billion words. It means the same in
// lists of any size, and it's coarse, so words that are about as common come out equal.
type Commonness = Int where 1 <= it <= 8

const default_commonness: Commonness = 4

// Any one letter may be an initial, a label or a variable.
const lone_letter_commonness: Commonness = 3

// This is more than the rarest listed word costs.
const unlisted_cost = 90

// A line of a word list that isn't a word and perhaps its commonness. Lines count from 1.
pub data BadWordList { list: Text, line: Int }

pub type Lexicon { words: Map<Text, Commonness>, spelling: Spelling }

// Reads a list that has a word on each line, perhaps followed by its commonness.
pub fn Lexicon.parse(name: Str, list: Str) -> Lexicon fails BadWordList {
  // No word is lost, or rated lower than any of its lines says.
  claim if succeeds {
    every line in list.lines() { is_read_into(result.words, line) }
  }

  // No word is made up, or rated higher than all of its lines say.
  claim if succeeds {
    every word, commonness in result.words {
      any line in list.lines() { is_listed_on(line, word, commonness) }
    }
  }

  var words = Map<Text, Commonness>()
  for index, line in list.lines() {
    invariant every earlier in list.lines()[..index] { is_read_into(words, earlier) }
    invariant every word, commonness in words {
      any earlier in list.lines() { is_listed_on(earlier, word, commonness) }
    }

    if line.is_blank() or line.trim().starts_with("#") { continue }
    (entry, commonness) = parse_line(line) else fail BadWordList { list: name, line: index + 1 }

    add_entry(edit words, entry, commonness)
  }

  var tally = Tally()
  for word, _ in words { tally.add(word) }
  Lexicon { words, spelling: Spelling(tally) }
}

spec fn is_read_into(words: Map<Text, Commonness>, line: Str) -> Bool {
  (entry, commonness) = entry_on(line) else return true
  every word: Text {
    not is_part_of(entry, word) or (words.get(word) else 0) >= commonness
  }
}

spec fn is_listed_on(line: Str, word: Str, commonness: Int) -> Bool {
  entry_on(line) is some((entry, given)) and given == commonness and is_part_of(entry, word)
}

spec fn entry_on(line: Str) -> (Str, Commonness)? {
  if line.is_blank() or line.trim().starts_with("#") { none } else { parse_line(line) }
}

// Whether the word is one of the entry's runs of letters, once that's normalized.
spec fn is_part_of(entry: Str, word: Str) -> Bool {
  any run in letters.runs(unicode.nfc(entry)) {
    run.kind == :letters and letters.normalize(run.text) == word
  }
}

// A text is looked up a run of letters at a time, so `будь-який` counts as two words.
fn add_entry(edit words: Map<Text, Commonness>, entry: Str, commonness: Commonness) {
  claim every word: Text {
    words.get(word)
      == if is_part_of(entry, word) {
        max((old words).get(word) else 1, commonness)
      } else {
        (old words).get(word)
      }
  }

  composed = unicode.nfc(entry)
  runs = letters.runs(composed)
  for index, run in runs {
    invariant every word: Text {
      is_done = any done in runs[..index] {
        done.kind == :letters and letters.normalize(done.text) == word
      }

      words.get(word)
        == if is_done {
          max((old words).get(word) else 1, commonness)
        } else {
          (old words).get(word)
        }
    }

    if run.kind != :letters { continue }
    edit known = words.get_or_insert(letters.normalize(run.text), commonness)
    known = max(known, commonness)
  }
}

fn parse_line(line: Str) -> (Str, Commonness)? {
  fields = line.words().list()
  match fields {
    [entry] => (entry, default_commonness)
    [entry, number] => (entry, try Commonness.of(try number.to_int()))
    else => none
  }
}

// How common the list says that a normalized word is, or 0 if it doesn't have it.
pub spec fn Lexicon.rating(self, word: Str) -> Int {
  listed: Int = @words.get(word) else 0
  if word.char_count() == 1 { max(listed, 3) } else { listed }
}

// Takes a normalized word, and returns none if it isn't listed. Every lone letter is.
pub fn Lexicon.listed_cost(self, word: Str) -> Cost? {
  claim (result is none) == (@rating(word) == 0)
  claim if result is some(cost) { cost == 90 - 10 * @rating(word) }

  var commonness = @words.get(word)
  if word.char_count() == 1 {
    commonness = max(commonness else lone_letter_commonness, lone_letter_commonness)
  }

  90 - 10 * try commonness
}

// What a normalized word costs if it isn't listed.
pub fn Lexicon.guessed_cost(self, word: Str) -> Cost { unlisted_cost + @spelling.cost(word) }

// Whether a word of this guessed cost looks no more like the language than random letters would.
pub fn is_gibberish(word: Str, guessed_cost: Cost) -> Bool {
  guessed_cost >= unlisted_cost + spelling.random_cost(word)
}
