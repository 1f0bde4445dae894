// What a word would say if it was typed under a wrong layout.

import ./edits { Edit }
import ./layouts { Mapping }
import ./lexicon { Lexicon }
import ./scoring
import ./spelling { Cost }
import ./words { Word }

// A way to read a word as Ukrainian, and the edit that gives it.
pub data Reading { change: Edit, cost: Cost }

// Returns none if the word can't have been typed under the mapping's wrong layout.
pub fn best_reading(word: Word, mapping: Mapping, ukrainian: [Lexicon]) -> Reading? {
  after = Text.from_chars(try mapping.retype(word.text.char_list(), false))
  score = scoring.score(after, ukrainian)
  change = Edit {
    start: word.start,
    before: word.text,
    after,
    layout: mapping.wrong.name,
    is_guess: not score.is_listed,
  }

  Reading { change, cost: score.cost }
}
