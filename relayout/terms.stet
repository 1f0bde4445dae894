// The terms that the claims are written in. None of this runs, and the code mustn't share it.

part of relayout

// Whether the edit is the same key presses under one of the supplied layouts.
spec fn Repairer.is_retyping(self, change: Edit) -> Bool {
  any mapping in @mappings { readings.is_retyping(change, mapping) }
}

// Whether the new text is strictly more plausible than the old, and is listed if the old one was.
fn Repairer.is_likelier(self, change: Edit) -> Bool {
  typed = @score_as_typed(change.before)
  meant = @score_as_ukrainian(change.after)
  meant.cost < typed.cost and (typed.standing != :listed or meant.standing == :listed)
}

// Whether the new text is in the Ukrainian list, if the old one is in any list at all.
spec fn Repairer.respects_lists(self, change: Edit) -> Bool {
  not scoring.is_listed(change.before, @lexicons) or scoring.is_listed(change.after, @lexicons[..1])
}

// The rule about ties, without the scores. If the old text is a listed word that's written in the
// ordinary way, the Ukrainian list has to rate the new one higher than any list rates the old.
spec fn Repairer.is_commoner(self, change: Edit) -> Bool {
  every index, typed in letters.runs(change.before) {
    rating = scoring.best_rating(typed.text, @lexicons)
    if rating > 0 and scoring.is_ordinary(letters.runs(change.before), index) {
      every meant in letters.runs(change.after) {
        meant.kind != :letters or @lexicons[0].rating(letters.normalize(meant.text)) > rating
      }
    }
  }
}

// Whether a choice is the same key presses as some of the word, and shows the whole word that it
// gives. Unless the word is pointed at, it has to respect the lists as an edit does.
spec fn Repairer.may_offer(self, word: Word, choice: Choice, is_pointed: Bool) -> Bool {
  @is_retyping(choice.change)
    and readings.is_inside(choice.change, word)
    and choice.word.bytes
      == word.text.bytes[..choice.change.start - word.start]
        + choice.change.after.bytes
        + word.text.bytes[choice.change.end() - word.start..]
    and (is_pointed or @respects_lists(choice.change))
}

spec fn Repairer.is_fair(self, doubt: Doubt, pointed: Set<Size>) -> Bool {
  every choice in doubt.choices {
    @may_offer(Word { start: doubt.start, text: doubt.word }, choice, pointed.has(doubt.start))
  }
}

// Whether the edits and the doubts are each in the order of this text, and all that's offered
// quotes it.
spec fn Proposal.edits_and_choices_fit(self, text: [u8]) -> Bool {
  edits.are_in_order(@edits)
    and doubts.are_in_order(@doubts)
    and (every change in @edits { edits.quotes(text, change) })
    and every doubt in @doubts {
      every choice in doubt.choices { edits.quotes(text, choice.change) }
    }
}

// Whether the edits were all offered, and the picks too, with at most one for each word.
spec fn Proposal.allows(self, confirmed: [Edit], picked: [Choice]) -> Bool {
  (every change in confirmed { @edits.has(change) }) and doubts.may_pick(@doubts, picked)
}

// The same for picks that may be for everywhere, of which each word can only have one.
spec fn Proposal.allows_picks(self, confirmed: [Edit], picks: [Pick]) -> Bool {
  @allows(confirmed, picks.map(pick => pick.choice))
    and everywhere.are_for_different_words(@doubts, picks)
}
