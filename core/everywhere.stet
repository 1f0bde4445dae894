// Picks that also repair the other places where their word stands.

import ./doubts { Choice, Doubt, Refusal }
import ./edits { Edit }
import ./words { Word }

pub data Pick { choice: Choice, is_everywhere: Bool = false }

// Whether the pick is for everywhere, and this doubt offered it.
spec fn Pick.spreads(self, doubt: Doubt) -> Bool { @is_everywhere and doubt.choices.has(@choice) }

// Whether no two picks for everywhere are for the same word.
pub spec fn are_for_different_words(offered: [Doubt], picks: [Pick]) -> Bool {
  every index, pick in picks {
    every earlier in picks[..index] {
      every doubt in offered {
        every other in offered {
          if pick.spreads(doubt) and earlier.spreads(other) { doubt.word != other.word }
        }
      }
    }
  }
}

// Whether the edit repeats this pick for everywhere in the word. That has the same bytes as the
// pick's own, and the edit only differs from the pick by being as far into this word.
pub spec fn Pick.is_repeated(self, offered: [Doubt], word: Word, change: Edit) -> Bool {
  any doubt in offered {
    @spreads(doubt)
      and doubt.word == word.text
      and change.start - word.start == @choice.change.start - doubt.start
      and change == Edit { ..@choice.change, start: change.start }
  }
}

pub spec fn has_own_pick(offered: [Doubt], picks: [Pick], word: Word) -> Bool {
  any pick in picks {
    any doubt in offered { doubt.choices.has(pick.choice) and doubt.start == word.start }
  }
}

// Returns the edits that the picks for everywhere make among these words, leaving out each word
// that has a pick of its own. A choice that needs pointing is only repeated where it was offered.
pub fn repeated_edits(
  offered: [Doubt],
  picks: [Pick],
  open_words: [Word],
  needs_pointing: Set<Choice>,
) -> List<Edit> fails Refusal {
  claim if doubts.are_in_order(offered)
      and (every pick in picks {
        any doubt in offered { doubt.choices.has(pick.choice) }
      }) {
    succeeds == are_for_different_words(offered, picks)
  }

  claim if succeeds and doubts.are_in_order(offered) {
    every change in result {
      any word in open_words {
        not has_own_pick(offered, picks, word) and any pick in picks {
          pick.is_repeated(offered, word, change)
            and (doubts.offers(offered, change) or not needs_pointing.has(pick.choice))
        }
      }
    }
  }

  claim if succeeds and doubts.are_in_order(offered) {
    every word in open_words {
      every pick in picks {
        every change: Edit {
          if pick.is_repeated(offered, word, change)
              and not has_own_pick(offered, picks, word)
              and not needs_pointing.has(pick.choice) {
            result.has(change)
          }
        }
      }
    }
  }

  claim every text: List<u8> {
    if succeeds and doubts.are_in_order(offered) and words.are_in_order(text, open_words) {
      edits.are_in_order(result)
    }
  }

  doubt_of = doubts.owners(offered)

  // For each word that has a pick for everywhere, that choice and where its doubt starts.
  var by_word = Map<Text, (Choice, Size)>(), answered = Set<Size>()
  for index, pick in picks {
    invariant every word, source in by_word {
      any done in picks[..index] {
        any doubt in offered {
          done.spreads(doubt) and doubt.word == word and source == (done.choice, doubt.start)
        }
      }
    }

    invariant if doubts.are_in_order(offered) {
      every done in picks[..index] {
        every doubt in offered {
          if done.spreads(doubt) { by_word.get(doubt.word) == (done.choice, doubt.start) }
        }
      }
    }

    invariant if doubts.are_in_order(offered) {
      every done in picks[..index] {
        every doubt in offered {
          if doubt.choices.has(done.choice) { answered.has(doubt.start) }
        }
      }
    }

    invariant every start in answered {
      any done in picks[..index] {
        any doubt in offered { doubt.choices.has(done.choice) and doubt.start == start }
      }
    }

    invariant if doubts.are_in_order(offered) { are_for_different_words(offered, picks[..index]) }

    at = doubt_of.get(pick.choice) else fail :pick_not_offered(index)
    doubt = offered[at]
    answered.add(doubt.start)
    if not pick.is_everywhere { continue }
    if by_word.has(doubt.word) { fail :second_pick(index) }
    by_word[doubt.word] = (pick.choice, doubt.start)
  }

  var repeated = List<Edit>()
  for index, word in open_words {
    invariant if doubts.are_in_order(offered) {
      every change in repeated {
        any done in open_words[..index] {
          not has_own_pick(offered, picks, done) and any pick in picks {
            pick.is_repeated(offered, done, change)
              and (doubts.offers(offered, change) or not needs_pointing.has(pick.choice))
          }
        }
      }
    }

    invariant if doubts.are_in_order(offered) {
      every done in open_words[..index] {
        every pick in picks {
          every change: Edit {
            if pick.is_repeated(offered, done, change)
                and not has_own_pick(offered, picks, done)
                and not needs_pointing.has(pick.choice) {
              repeated.has(change)
            }
          }
        }
      }
    }

    invariant every text: List<u8> {
      if doubts.are_in_order(offered) and words.are_in_order(text, open_words) {
        edits.are_in_order(repeated) and every change in repeated {
          every later in open_words[index..] { change.end() <= later.start }
        }
      }
    }

    (choice, start) = by_word.get(word.text) else continue
    if answered.has(word.start) { continue }
    change = Edit { ..choice.change, start: word.start + (choice.change.start - start) }
    if not needs_pointing.has(choice) or doubt_of.has(Choice { ..choice, change }) {
      repeated.push(change)
    }
  }

  repeated
}
