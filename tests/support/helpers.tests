// What the tests of every subject share: repairers, passages, spans and answers.

import ../../core/doubts { Choice }
import ../../core/edits { Edit }
import ../../core/everywhere { Pick }
import ../../core/keyboards { Keyboard }
import ../../core/samples
import ../../core/spans { Span }
import ../../relayout { Repairer, Source, Proposal, default_switch_penalty }

pub const uk = Source { name: "uk", text: samples.uk_table }
pub const us = Source { name: "us", text: samples.us_table }
pub const de = Source { name: "de", text: samples.de_table }
pub const ru = Source { name: "ru", text: samples.ru_table }

pub fn with_lists(ukrainian: Str, foreign: [Str]) -> Repairer {
  Repairer(
    uk,
    Source { name: "uk words", text: ukrainian },
    [us, de, ru],
    foreign.map(list => Source { name: "foreign", text: list }),
  )
}

pub fn with_words(ukrainian: Str, foreign: Str) -> Repairer { with_lists(ukrainian, [foreign]) }

pub fn sample() -> Repairer {
  with_lists(samples.uk_words, [samples.en_words, samples.ru_words])
}

pub fn fixed(text: Str, repairer: Repairer = sample()) -> Text {
  repairer.propose(text).text.utf8_lossy()
}

// A keyboard whose layout may have been selected by mistake.
pub type Wrong = Keyboard where it != :uk

// The words that a test puts around its text, as they were meant, and the keyboard that types them.
pub data Passage {
  before: Text = "Привіт мама ",
  after: Text = " привіт світ",
  keyboard: Wrong = :us,
  penalty: u32? = none,
}

// What a text becomes in the middle of a mistyped passage. The words around it have to be repaired,
// unless the test sets a penalty, which may be too high for that.
pub fn in_passage(text: Str, repairer: Repairer = sample(), passage: Passage = Passage {}) -> Text {
  Passage { before, after, keyboard, penalty } = passage
  typed = "{keyboard.mistyped(before)}{text}{keyboard.mistyped(after)}"
  whole = repairer.propose(typed, [], penalty else default_switch_penalty).text.utf8_lossy()
  if penalty is none { expect whole.starts_with(before) and whole.ends_with(after) }

  // A key press is one character under any layout.
  symbols = whole.char_list()
  Text.from_chars(symbols[before.char_count()..symbols.size - after.char_count()])
}

pub fn keeps(text: Str) -> Bool { in_passage(text) == text }

pub fn span_of(text: Str, part: Str) -> Span {
  start = text.find_bytes(part) else panic("the text has it")
  Span { start, end: start + part.size }
}

pub fn overlap(one: Span, other: Span) -> Bool {
  max(one.start, other.start) < min(one.end, other.end)
}

pub fn place_of(change: Edit) -> Span { Span { start: change.start, end: change.end() } }

// The proposal when the pupil points at the first place where the text has this part.
pub fn pointing_at(part: Str, text: Str) -> Proposal {
  sample().propose(text, point_at: [span_of(text, part)])
}

// Each doubt on a line, with the word that each choice gives, its layout, and `?` if it's a guess.
pub fn offers_in(proposal: Proposal) -> List<Text> {
  proposal.doubts.map(doubt => {
    shown = doubt.choices.map(
      choice => "{choice.word} {choice.change.layout}{if choice.change.is_guess { "?" } else { "" }}"
    )
    "{doubt.word} → {shown.join(" | ")}"
  })
}

pub fn offers(text: Str) -> List<Text> { offers_in(sample().propose(text)) }

pub const three_doubts = "Z k.,k. ceve. cdj. her vfvf Python nfnj 45? ,f,ec./"
pub const two_doubts = "Z k.,k. ys; cdj. her ,f,ec./"

// The choice that gives this word, at the doubt with this index.
pub fn choice_at(proposal: Proposal, at: Size, word: Str) -> Choice {
  proposal.doubts[at].choices.first_where(choice => choice.word == word) else panic("it's offered")
}

pub fn pick_everywhere(proposal: Proposal, at: Size, word: Str) -> Pick {
  Pick { choice: choice_at(proposal, at, word), is_everywhere: true }
}

// The text that the edits give, once it's checked that undoing them gives the typed one back.
pub fn applied(typed: [u8], changes: [Edit]) -> List<u8> {
  edited = edits.apply(typed, changes)
  expect edits.undo(edited, changes) == typed
  edited
}

pub fn after_answers(text: Str, proposal: Proposal, confirmed: [Edit], picks: [Pick]) -> Text {
  applied(text, sample().combine(text, proposal, confirmed, picks)).utf8_lossy()
}
