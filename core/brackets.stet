// Finds the round brackets of a German keyboard, whose keys for `(` and `)` type `)` and `=`.

import ./edits { Edit }
import ./formulas
import ./letters
import ./smileys { is_smiley }
import ./words { Word }

// A shorter word may be a label or a product of variables, as in `f=` and `mgh=`.
const fewest_letters = 4

// Returns where each word starts whose `=` may close a bracket. One that can't be repaired leaves
// its bracket open.
pub fn find_closers(text: [u8], text_words: [Word], can_repair: fn(Word) -> Bool) -> Set<Size> {
  var closers = Set<Size>()

  // How many brackets of each kind are open on the line.
  var german = 0, ordinary = 0
  for index, word in text_words {
    typed = word.bare().text

    // The `)` in `( z + f )` opens nothing.
    opened = typed.skip(0, ")")
    if opened > 0 and not (ordinary > 0 and formulas.is_term(typed, 1)) { german += opened }

    if german > 0 and ends_with_equals(typed) and can_repair(word) {
      closers.add(word.start)
      german -= 1
    }

    if not is_smiley(typed) {
      ordinary = max(0, ordinary + typed.count("(") - typed.count(")"))
    }

    if words.ends_line(text, text_words, index) {
      german = 0
      ordinary = 0
    }
  }

  closers
}

// Whether only sentence marks follow the word's `=`, and nothing else makes it a formula.
fn ends_with_equals(word: Str) -> Bool {
  (stem, marks) = word.cut('=')
  marks is some(closing)
    and closing.chars.all(letters.may_end_clause)
    and not formulas.is_formula(stem)
}

// Whether the edit turns an `=` into a bracket, in a word that's long enough.
pub fn is_closed_by(change: Edit) -> Bool {
  meant = change.after.char_list()
  at = change.before.char_list().find('=') else return false
  meant[at] == ')' and meant.count(letters.is_letter) >= fewest_letters
}
