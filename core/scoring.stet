// Scores one reading of a word, with the punctuation that's attached to it.

import unicode
import ./letters { Run }
import ./lexicon { Lexicon }
import ./spelling { Cost }

// For punctuation where it doesn't belong, and for a capital in the middle of a word.
const oddity_cost = 40

// Punctuation that stands alone costs as much as a lone letter, unless it's a dash.
const lone_punctuation_cost = 60
const dash_cost = 20

const openers = "([\"'«„“‘№-"
const closers = ".,!?:;)]\"'»“”’…%"
const dashes = "-–—"
const digit_separators = ".,:/"

pub data Score {
  cost: Cost,
  // Whether each run of letters was found in a word list.
  is_listed: Bool,
}

// Each run of letters is judged by the lexicon that likes it best.
pub fn score(word: Str, lexicons: [Lexicon]) -> Score {
  require not lexicons.is_empty()

  runs = letters.runs(word)
  var cost = 0, is_listed = true
  for index, run in runs {
    match run.kind {
      :digits => {}
      :punctuation => cost += punctuation_cost(runs, index)
      :letters => {
        found = look_up(letters.normalize(run.text), lexicons)
        cost += found.cost + if has_odd_case(run.text) { oddity_cost } else { 0 }
        is_listed = is_listed and found.is_listed
      }
    }
  }

  Score { cost, is_listed }
}

// Whether a word's own evidence allows it to be replaced, whatever the words around it say.
pub fn is_improvement(typed: Score, meant: Score) -> Bool {
  meant.cost < typed.cost and (meant.is_listed or not typed.is_listed)
}

fn look_up(word: Str, lexicons: [Lexicon]) -> Score {
  if lexicons.filter_map(lexicon => lexicon.listed_cost(word)).min() is some(cost) {
    return Score { cost, is_listed: true }
  }

  cost = lexicons.map(lexicon => lexicon.guessed_cost(word)).min() else panic("there's a lexicon")
  Score { cost, is_listed: false }
}

// A word is usually all in one case, apart from its first letter.
fn has_odd_case(word: Str) -> Bool {
  var has_lower = false, has_later_upper = false
  for (at, letter) in unicode.char_indices(word) {
    has_lower = has_lower or unicode.is_lower(letter)
    has_later_upper = has_later_upper or (at > 0 and unicode.is_upper(letter))
  }

  has_lower and has_later_upper
}

fn punctuation_cost(runs: [Run], index: Size) -> Cost {
  marks = runs[index].text
  is_first = index == 0
  is_last = index == runs.size - 1
  if is_first and is_last and is_made_of(marks, dashes) { return dash_cost }

  is_usual = if is_first or is_last {
    (is_first and is_made_of(marks, openers)) or (is_last and is_made_of(marks, closers))
  } else {
    is_in_number = runs[index - 1].kind == :digits and runs[index + 1].kind == :digits
    is_made_of(marks, dashes) or (is_in_number and is_made_of(marks, digit_separators))
  }

  base = if is_first and is_last { lone_punctuation_cost } else { 0 }
  if is_usual { base } else { base + oddity_cost }
}

fn is_made_of(marks: Str, allowed: Str) -> Bool {
  marks.char_list().all(mark => allowed.contains("{mark}"))
}
