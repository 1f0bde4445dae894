// Finds the parts of a text that aren't prose.

import ./links
import ./spans { Span }
import ./words { Word }

// Returns the spans that must not change.
pub fn find(text_words: [Word]) -> List<Span> {
  text_words
    .filter(word => links.is_link(word.text))
    .map(word => Span { start: word.start, end: word.end() })
}

// Whether a word looks enough like one of those that only a listed word may replace it.
pub fn is_doubtful(word: Str) -> Bool { links.may_be_link(word) }
