// What a word would say if it was typed under a wrong layout.

import unicode
import ./edits { Edit }
import ./emoji
import ./layouts { Layout, Mapping }
import ./letters
import ./lexicon { Lexicon }
import ./scoring
import ./spelling { Cost }
import ./words { Word }

// For supposing that the pupil looked for a mark on the wrong layout's key caps, and so meant it as
// it appears. That's the comma in `ghbdsn,`, but not the one in `[ks,`.
const kept_punctuation_cost = 30

// The other marks in ASCII only stay if they enclose the word, since `jgthfws]` is `операції`.
const sentence_marks = ascii_set(".,!?:;()\"-")

// A way to read a word as Ukrainian, and the edit that gives it.
pub data Reading { change: Edit, cost: Cost }

// What a reading does with the marks at a word's edges. It retypes them all, or keeps some.
pub type Edges = retyped | kept

// Whether the keys that type `before` under the mapping's wrong layout, which the edit names, type
// `after` under its right one.
pub spec fn is_retyping(change: Edit, mapping: Mapping) -> Bool {
  change.layout == mapping.wrong.name and any caps_lock: Bool {
    layouts.are_same_presses(
      mapping.wrong,
      mapping.right,
      caps_lock,
      change.before.chars.remaining(),
      change.after.chars.remaining(),
    )
  }
}

// Whether the edit only touches the word's own bytes, and quotes them. It has at least one.
pub spec fn is_inside(change: Edit, word: Word) -> Bool {
  word.start <= change.start < change.end() <= word.end()
    and word.text.bytes[change.start - word.start..change.end() - word.start] == change.before.bytes
}

// Returns none if the word can't have been typed under the mapping's wrong layout, or not with its
// edges treated in the only way that's asked for. Emoji at its edges stay, and are no part of it.
pub fn best_reading(
  word: Word,
  mapping: Mapping,
  ukrainian: [Lexicon],
  only: Edges? = none,
) -> Reading? {
  claim if result is some(reading) {
    is_retyping(reading.change, mapping) and is_inside(reading.change, word)
  }

  bare = word.bare()
  (opening, rest) = unicode.split_prefix_where(bare.text, letters.is_punctuation)
  (_, closing) = unicode.split_suffix_where(rest, letters.is_punctuation)

  // Punctuation that stands alone is converted whole or not at all.
  heads = kept_sizes(if rest.is_empty() { [] } else { opening.char_list() })
  tails = kept_sizes(closing.char_list().reversed())

  // One capital among small letters is just the start of a sentence or a name.
  capitals = bare.text.char_list().count(unicode.is_upper)
  may_have_caps_lock =
    capitals >= 2 or (capitals == 1 and not bare.text.chars.any(unicode.is_lower))

  var best: Reading? = none
  for caps_lock in [false, true] {
    if caps_lock and not may_have_caps_lock { break }
    for head in heads {
      for tail in tails {
        edges: Edges = if head + tail == 0 { :retyped } else { :kept }
        if only is some(wanted) and edges != wanted { continue }
        end = bare.text.size - tail
        if not may_keep(bare.text[..head], bare.text[end..], mapping.wrong) { continue }
        reading = read_part(bare, head, end, caps_lock, mapping, ukrainian) else continue
        if best is some(rival) and rival.cost <= reading.cost { continue }
        best = reading
      }
    }
  }

  best
}

// How many bytes of the marks at a word's edge might stay as they are, given the outermost first.
// Trying every count would take quadratic time, so beyond three it's all of them. An emoji has to
// stay, so the three are counted from the innermost.
fn kept_sizes(marks: [Char]) -> List<Size> {
  forced = marks.find_last_where(emoji.may_be_in_emoji).map(index => index + 1) else 0
  var sizes: List<Size> = [0], size = 0
  for index, mark in marks {
    size += mark.utf8_size()
    if forced - 1 <= index < forced + 3 or index == marks.size - 1 { sizes.push(size) }
  }

  sizes
}

fn may_keep(opening: Str, closing: Str, layout: Layout) -> Bool {
  is_enclosed = not opening.is_empty() and not closing.is_empty()
  is_enclosed
    or layout.as_pressed(opening + closing).bytes
      .all(byte => byte >= 128 or sentence_marks.has(byte))
}

// Whether the marks that an edit keeps at the word's edges could stay under this layout too.
pub fn may_keep_marks(word: Word, change: Edit, layout: Layout) -> Bool {
  (opening, closing) = kept_marks(word.bare(), change)
  may_keep(opening, closing, layout)
}

// Whether an edit keeps a mark that may have been meant as a letter, as `;` may be `ж`.
pub fn keeps_letter_key(word: Word, change: Edit, mapping: Mapping) -> Bool {
  (opening, closing) = kept_marks(word.bare(), change)
  (opening + closing).chars.any(
    mark => mapping.retype([mark], false) is some([meant]) and letters.is_letter(meant)
  )
}

// The whole word, as an edit inside it leaves it.
pub fn edited_word(word: Word, change: Edit) -> Text {
  (opening, closing) = kept_marks(word, change)
  "{opening}{change.after}{closing}"
}

// What an edit inside the word leaves before it, and after it.
fn kept_marks(word: Word, change: Edit) -> (Str, Str) {
  (word.text[..change.start - word.start], word.text[change.end() - word.start..])
}

// Converts the word's bytes from `start` to `end`, and scores them with the rest as it is.
fn read_part(
  word: Word,
  start: Size,
  end: Size,
  caps_lock: Bool,
  mapping: Mapping,
  ukrainian: [Lexicon],
) -> Reading? {
  claim if result is some(reading) {
    is_retyping(reading.change, mapping) and is_inside(reading.change, word)
  }

  before = word.text[start..end]
  if before.is_empty() { return none }
  meant = try mapping.retype(before.char_list(), caps_lock)
  after = Text.from_chars(meant)
  proof same_codes_same_chars(after.char_list(), meant)
  prove layouts.are_same_presses(
    mapping.wrong,
    mapping.right,
    caps_lock,
    before.chars.remaining(),
    after.chars.remaining(),
  )

  opening = mapping.wrong.as_pressed(word.text[..start])
  closing = mapping.wrong.as_pressed(word.text[end..])
  score = scoring.score("{opening}{after}{closing}", ukrainian)
  change = Edit {
    start: word.start + start,
    before,
    after,
    layout: mapping.wrong.name,
    is_guess: score.standing != :listed,
  }

  keeps_marks = before.size < word.text.size
  Reading { change, cost: score.cost + if keeps_marks { kept_punctuation_cost } else { 0 } }
}

proof fn same_codes_same_chars(a: [Char], b: [Char]) {
  require a.map(c => Int(u32(c))) == b.map(c => Int(u32(c)))
  claim a == b
}
