// Words that may still be wrong, and the choices that a pupil is offered for them.

import ./edits { Edit }

// An edit that's only made if it's picked.
pub data Choice {
  change: Edit,
  // The whole word that it gives, with any marks that it keeps.
  word: Text,
}

pub data Doubt {
  // Where the word begins in the original text, in bytes.
  start: Size,
  // As it was typed.
  word: Text,
  // There's at least one, and the likeliest is first.
  choices: List<Choice>,
}
