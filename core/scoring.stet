// Scores one reading of a word, with the punctuation that's attached to it.

import unicode
import ./letters { Run }
import ./lexicon { Lexicon }
import ./spelling { Cost }

// For punctuation where it doesn't belong, and for a capital in the middle of a word.
const oddity_cost = 40

// Punctuation that stands alone costs as much as a lone letter, unless it's a dash.
const lone_punctuation_cost = 60
const dash_cost = 20

// Spelling is rough evidence, so a guess that wins by no more than this is a tie.
const guess_margin = 20

const openers: List<Char> = "([\"'«„“‘№-".char_list()
const closers: List<Char> = ".,!?:;)]\"'»“”’…%".char_list()
const dashes: List<Char> = "-–—".char_list()
const digit_separators: List<Char> = ".,:/".char_list()

// How well a reading's letters are vouched for, best first.
pub type Standing = listed | guessed | gibberish

// A word has the standing of its worst run of letters.
pub data Score { cost: Cost, standing: Standing }

// Whether each of the word's runs of letters is in one of the lists.
pub spec fn is_listed(word: Str, lexicons: [Lexicon]) -> Bool {
  every run in letters.runs(word) { run.kind != :letters or best_rating(run.text, lexicons) > 0 }
}

// Whether these runs are a word as it's ordinarily written, and the one at this index is its
// letters.
pub spec fn is_ordinary(runs: [Run], index: Int) -> Bool {
  0 <= index <= 1
    and index < runs.size <= index + 2
    and runs[index].kind == :letters
    and not has_odd_case(runs[index].text)
    and (index == 0 or is_opening(runs[0]))
    and (runs.size == index + 1 or is_closing(runs[index + 1]))
}

spec fn is_opening(run: Run) -> Bool {
  run.kind == :punctuation and every mark in run.text.char_list() {
    mark is '(' | '[' | '"' | '\'' | '«' | '„' | '“' | '‘'
  }
}

spec fn is_closing(run: Run) -> Bool {
  run.kind == :punctuation and every mark in run.text.char_list() {
    mark is '.' | ',' | '!' | '?' | ':' | ';' | '…' | ')' | ']' | '"' | '\'' | '»' | '“' | '”' | '’'
  }
}

// The highest rating that any of the lists gives a run of letters.
pub spec fn best_rating(run: Str, lexicons: [Lexicon]) -> Int {
  claim result >= 0
  claim every known in lexicons { known.rating(letters.normalize(run)) <= result }
  claim result == 0 or any known in lexicons { known.rating(letters.normalize(run)) == result }

  last = lexicons.last() else return 0
  max(best_rating(run, lexicons[..lexicons.size - 1]), last.rating(letters.normalize(run)))
}

// Each run of letters is judged by the lexicon that likes it best.
pub fn score(word: Str, lexicons: [Lexicon]) -> Score {
  require not lexicons.is_empty()
  claim (result.standing == :listed) == is_listed(word, lexicons)

  // A listed word costs at least what each of its parts is rated at.
  claim if result.standing == :listed {
    every run in letters.runs(word) {
      if run.kind == :letters { result.cost >= 90 - 10 * best_rating(run.text, lexicons) }
    }
  }

  // It costs no more than that, if it's written in the ordinary way.
  claim if result.standing == :listed {
    every index, run in letters.runs(word) {
      if is_ordinary(letters.runs(word), index) {
        result.cost == 90 - 10 * best_rating(run.text, lexicons)
      }
    }
  }

  runs = letters.runs(word)
  var cost = 0, standing = Standing.listed
  for index, run in runs {
    invariant (standing == :listed) == every done in runs[..index] {
      done.kind != :letters or best_rating(done.text, lexicons) > 0
    }

    invariant if standing == :listed {
      cost >= 0 and every done in runs[..index] {
        if done.kind == :letters { cost >= 90 - 10 * best_rating(done.text, lexicons) }
      }
    }

    invariant if standing == :listed {
      every at, only in runs {
        if is_ordinary(runs, at) {
          cost == if at < index { 90 - 10 * best_rating(only.text, lexicons) } else { 0 }
        }
      }
    }

    match run.kind {
      :digits => {}
      :punctuation => cost += punctuation_cost(runs, index)
      :letters => {
        part = score_letters(run.text, lexicons)
        cost += part.cost
        if Int(part.standing) > Int(standing) { standing = part.standing }
      }
    }
  }

  Score { cost, standing }
}

// Whether a word's own evidence allows it to be replaced, whatever the words around it say.
pub fn is_improvement(typed: Score, meant: Score) -> Bool {
  match meant.standing {
    :listed => meant.cost < typed.cost
    :guessed => typed.standing != :listed and meant.cost + guess_margin < typed.cost
    :gibberish => false
  }
}

fn score_letters(run: Str, lexicons: [Lexicon]) -> Score {
  claim (result.standing == :listed) == (best_rating(run, lexicons) > 0)
  claim if result.standing == :listed {
    result.cost >= 0
      and result.cost
        == 90 - 10 * best_rating(run, lexicons) + if has_odd_case(run) { oddity_cost } else { 0 }
  }

  word = letters.normalize(run)
  is_odd = has_odd_case(run)
  case_cost = if is_odd { oddity_cost } else { 0 }
  if lexicons.filter_map(known => known.listed_cost(word)).min() is some(cost) {
    return Score { cost: cost + case_cost, standing: :listed }
  }

  cost = lexicons.map(known => known.guessed_cost(word)).min() else panic("there's a lexicon")
  standing: Standing = if is_odd or lexicon.is_gibberish(word, cost) {
    :gibberish
  } else {
    :guessed
  }

  Score { cost: cost + case_cost, standing }
}

// A word is usually all in one case, apart from its first letter.
fn has_odd_case(word: Str) -> Bool {
  var has_lower = false, has_later_upper = false
  for (at, letter) in unicode.char_indices(word) {
    has_lower = has_lower or unicode.is_lower(letter)
    has_later_upper = has_later_upper or (at > 0 and unicode.is_upper(letter))
  }

  has_lower and has_later_upper
}

fn punctuation_cost(runs: [Run], index: Size) -> Cost {
  claim result >= 0
  claim if runs.size > 1 and index == 0 and is_opening(runs[index]) { result == 0 }
  claim if runs.size > 1 and index == runs.size - 1 and is_closing(runs[index]) { result == 0 }

  marks = runs[index].text
  is_first = index == 0
  is_last = index == runs.size - 1
  if is_first and is_last and is_made_of(marks, dashes) { return dash_cost }

  is_usual = if is_first or is_last {
    (is_first and is_made_of(marks, openers)) or (is_last and is_made_of(marks, closers))
  } else {
    is_in_number = runs[index - 1].kind == :digits and runs[index + 1].kind == :digits
    is_made_of(marks, dashes) or (is_in_number and is_made_of(marks, digit_separators))
  }

  base = if is_first and is_last { lone_punctuation_cost } else { 0 }
  if is_usual { base } else { base + oddity_cost }
}

fn is_made_of(marks: Str, allowed: [Char]) -> Bool {
  marks.char_list().all(mark => allowed.has(mark))
}
