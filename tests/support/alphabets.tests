// Generates Latin words, and the Ukrainian ones that the same keys type.

import unicode
import ../../core/keyboards { Keyboard }
import ./helpers { Wrong }

pub type Letter = Int where 0 <= it < 26
pub type Letters = List<Letter> where 1 <= it.size <= 8

pub const latin = "qwertyuiopasdfghjklzxcvbnm"
pub const cyrillic = "йцукенгшщзфівапролдячсмить"

pub fn spelled(picks: Letters, alphabet: Str) -> Text {
  Text.from_chars(picks.map(pick => alphabet.char_list()[pick]))
}

pub fn lone_letter(pick: Letter, is_capital: Bool) -> Text {
  spelled([pick], if is_capital { latin.upper_ascii() } else { latin })
}

pub type Stroke = Int where 0 <= it < 33
pub type Strokes = List<(Stroke, Bool)> where 2 <= it.size <= 8

// A word of letters on the wrong keyboard, from a key and whether Shift is down for each, and what
// the same presses type in Ukrainian.
pub fn lookalikes(keyboard: Wrong, strokes: Strokes, caps_lock: Bool) -> (Text, Text) {
  (wrong, right) = (keyboard.symbols(caps_lock), Keyboard.uk.symbols(caps_lock))
  key_count = wrong.size / 2
  keys = List
    .filled_by(key_count, key => key)
    .filter(key => unicode.is_letter(wrong[key]) and unicode.is_letter(right[key]))
  presses =
    strokes.map(((pick, shift)) => keys[pick % keys.size] + if shift { key_count } else { 0 })
  (Text.from_chars(presses.map(at => wrong[at])), Text.from_chars(presses.map(at => right[at])))
}
