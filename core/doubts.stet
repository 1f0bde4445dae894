// Words that may still be wrong, and the choices that a pupil is offered for them.

import ./edits { Edit }

// An edit that's only made if it's picked.
pub data Choice {
  change: Edit,
  // The whole word that it gives, with any marks that it keeps.
  word: Text,
}

pub data Doubt {
  // Where the word begins in the original text, in bytes.
  start: Size,
  // As it was typed.
  word: Text,
  // There's at least one, and the likeliest is first.
  choices: List<Choice>,
}

// Each has an index into the confirmed edits, or into the picks.
pub type Refusal = edit_not_offered(Size) | pick_not_offered(Size) | second_pick(Size)

// Returns the edits of the picked choices, in the order of the doubts.
pub fn picked_edits(doubts: [Doubt], picked: [Choice]) -> List<Edit> fails Refusal {
  var doubt_of = Map<Choice, Size>()
  for at, doubt in doubts {
    for choice in doubt.choices { doubt_of[choice] = at }
  }

  var picks = List<Edit?>.filled(doubts.size, none)
  for index, choice in picked {
    at = doubt_of.get(choice) else fail :pick_not_offered(index)
    if picks[at] is not none { fail :second_pick(index) }
    picks[at] = choice.change
  }

  picks.filter_map(pick => pick)
}
