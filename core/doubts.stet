// Words that may still be wrong, and the choices that a pupil is offered for them.

import ./edits { Edit }
import ./words { Word }

// An edit that's only made if it's picked.
pub data Choice {
  change: Edit,
  // The whole word that it gives, with any marks that it keeps.
  word: Text,
}

pub data Doubt {
  // Where the word begins in the original text, in bytes.
  start: Size,
  // As it was typed.
  word: Text,
  // There's at least one, and the likeliest is first.
  choices: List<Choice>,
}

// Whether the doubts are in the order of the text, and each choice replaces some of its own word.
pub spec fn are_in_order(doubts: [Doubt]) -> Bool {
  every index, doubt in doubts {
    (every earlier in doubts[..index] { earlier.start + earlier.word.size <= doubt.start })
      and every choice in doubt.choices {
        doubt.start <= choice.change.start < choice.change.end() <= doubt.start + doubt.word.size
      }
  }
}

// Whether each doubt is about one of these words.
pub spec fn are_among(doubts: [Doubt], text_words: [Word]) -> Bool {
  every doubt in doubts {
    any word in text_words { word.start == doubt.start and word.text == doubt.word }
  }
}

// Whether each pick was offered, and no two were offered for one word.
pub spec fn may_pick(doubts: [Doubt], picked: [Choice]) -> Bool {
  every index, choice in picked {
    (any doubt in doubts { doubt.choices.has(choice) }) and every earlier in picked[..index] {
      every doubt in doubts {
        not (doubt.choices.has(choice) and doubt.choices.has(earlier))
      }
    }
  }
}

// Whether the edit is one of the doubts' choices.
pub spec fn offers(doubts: [Doubt], change: Edit) -> Bool {
  any doubt in doubts {
    any choice in doubt.choices { choice.change == change }
  }
}

// Each number is an index into the confirmed edits, or into the picks.
pub type Refusal = edit_not_offered(Size) | pick_not_offered(Size) | second_pick(Size) | other_text

// For each choice, the index of the doubt that offers it.
pub fn owners(doubts: [Doubt]) -> Map<Choice, Size> {
  claim every choice, owner in result { owner < doubts.size and doubts[owner].choices.has(choice) }
  claim every doubt in doubts {
    every choice in doubt.choices { result.has(choice) }
  }

  claim if are_in_order(doubts) {
    every at, doubt in doubts {
      every choice in doubt.choices { result.get(choice) == at }
    }
  }

  var doubt_of = Map<Choice, Size>()
  for at, doubt in doubts {
    for choice in doubt.choices { doubt_of[choice] = at }
  }

  doubt_of
}

// Returns the edits of the picked choices, in the order of the doubts.
pub fn picked_edits(doubts: [Doubt], picked: [Choice]) -> List<Edit> fails Refusal {
  claim if are_in_order(doubts) { succeeds == may_pick(doubts, picked) }
  claim if succeeds {
    every change in result {
      any choice in picked { choice.change == change }
    }
  }

  claim if succeeds {
    every choice in picked { result.has(choice.change) }
  }

  claim if succeeds and are_in_order(doubts) { edits.are_in_order(result) }

  doubt_of = owners(doubts)
  var picks = List<Edit?>.filled(doubts.size, none)
  for index, choice in picked {
    invariant every done in picked[..index] {
      doubt_of.get(done) is some(owner) and picks[owner] == done.change
    }

    invariant every owner, pick in picks {
      if pick is some(change) {
        any done in picked[..index] { doubt_of.get(done) == owner and done.change == change }
      }
    }

    at = doubt_of.get(choice) else fail :pick_not_offered(index)
    if picks[at] is not none { fail :second_pick(index) }
    picks[at] = choice.change
  }

  prove if are_in_order(doubts) {
    every at, pick in picks {
      every earlier in picks[..at] {
        if pick is some(change) and earlier is some(other) { other.end() <= change.start }
      }
    }
  }

  picks.filter_map(pick => pick)
}
