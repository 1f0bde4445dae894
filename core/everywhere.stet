// Picks that also repair the other places where their word stands.

import ./doubts { Choice, Doubt, Refusal }
import ./edits { Edit }
import ./words { Word }

pub data Pick { choice: Choice, is_everywhere: Bool = false }

// Returns the edits that the picks for everywhere make among these words, leaving out each word
// that has a pick of its own. An edit that needs pointing is only made where it was offered.
pub fn repeated_edits(
  offered: [Doubt],
  picks: [Pick],
  open_words: [Word],
  needs_pointing: pure fn(Edit) -> Bool,
) -> List<Edit> fails Refusal {
  doubt_of = doubts.owners(offered)

  // For each word that has a pick for everywhere, that choice and where its doubt starts.
  var by_word = Map<Text, (Choice, Size)>(), answered = Set<Size>()
  for index, pick in picks {
    at = doubt_of.get(pick.choice) else fail :pick_not_offered(index)
    doubt = offered[at]
    answered.add(doubt.start)
    if not pick.is_everywhere { continue }
    if by_word.has(doubt.word) { fail :second_pick(index) }
    by_word[doubt.word] = (pick.choice, doubt.start)
  }

  var repeated = List<Edit>()
  for word in open_words {
    (choice, start) = by_word.get(word.text) else continue
    if answered.has(word.start) { continue }
    change = Edit { ..choice.change, start: word.start + (choice.change.start - start) }
    if doubt_of.has(Choice { ..choice, change }) or not needs_pointing(change) {
      repeated.push(change)
    }
  }

  repeated
}
