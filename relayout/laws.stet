// What holds across several calls, from proposing a repair to undoing it.

part of relayout

// There's a law of undoing for each way to get a list of edits: selecting from a proposal's own,
// `Proposal.combine` and `Repairer.combine`.

// Whichever of a proposal's edits are confirmed, even all or none, applying them succeeds, and
// undoing them gives the text that it was made for.
pub proof fn confirmed_edits_are_reversible(
  repairer: Repairer,
  text: [u8],
  protect: [Span],
  penalty: u32,
  point_at: [Span],
  confirmed: [Edit],
) {
  claim if repairer.propose(text, protect, penalty, point_at) returns proposal {
    if edits.is_selection(confirmed, proposal.edits) {
      edits.undo(edits.apply(text, confirmed), confirmed) == text
    }
  }

  if repairer.propose(text, protect, penalty, point_at) returns proposal {
    if edits.is_selection(confirmed, proposal.edits) {
      edits.selection_fits(text, proposal.edits, confirmed)
    }
  }
}

// Whichever of a proposal's edits are confirmed and choices are picked, in any order, they can be
// combined and applied, and undoing them gives the text that it was made for.
pub proof fn answers_are_reversible(
  repairer: Repairer,
  text: [u8],
  protect: [Span],
  penalty: u32,
  point_at: [Span],
  confirmed: [Edit],
  picked: [Choice],
) {
  claim if repairer.propose(text, protect, penalty, point_at) returns proposal {
    if proposal.allows(confirmed, picked) {
      proposal.combine(confirmed, picked) returns combined
        and edits.undo(edits.apply(text, combined), combined) == text
    }
  }
}

// The same holds when any of the picks are for everywhere.
pub proof fn picks_for_everywhere_are_reversible(
  repairer: Repairer,
  text: [u8],
  protect: [Span],
  penalty: u32,
  point_at: [Span],
  confirmed: [Edit],
  picks: [Pick],
) {
  claim if repairer.propose(text, protect, penalty, point_at) returns proposal
      and repairer.combine(text, proposal, confirmed, picks) returns combined {
    proposal.allows_picks(confirmed, picks)
      and edits.undo(edits.apply(text, combined), combined) == text
  }

  claim if repairer.propose(text, protect, penalty, point_at) returns proposal
      and repairer.combine(text, proposal, confirmed, picks) fails {
    not proposal.allows_picks(confirmed, picks)
  }
}

// Whatever the answers are, no edit touches a protected byte, and each is the same key presses. A
// listed word only becomes a guess where it was pointed at.
pub proof fn picks_for_everywhere_keep_the_rules(
  repairer: Repairer,
  text: [u8],
  protect: [Span],
  penalty: u32,
  point_at: [Span],
  confirmed: [Edit],
  picks: [Pick],
) {
  claim if repairer.propose(text, protect, penalty, point_at) returns proposal
      and repairer.combine(text, proposal, confirmed, picks) returns combined {
    every change in combined {
      spans.are_clear_of(proposal.protected, change.start, change.before.size)
    }
  }

  claim if repairer.propose(text, protect, penalty, point_at) returns proposal
      and repairer.combine(text, proposal, confirmed, picks) returns combined {
    every change in combined { repairer.is_retyping(change) }
  }

  claim if repairer.propose(text, protect, penalty, point_at) returns proposal
      and repairer.combine(text, proposal, confirmed, picks) returns combined {
    every change in combined {
      repairer.respects_lists(change) or any doubt in proposal.doubts {
        doubt.start <= change.start
          and change.end() <= doubt.start + doubt.word.size
          and protection.pointed_words(text, words.split(text), point_at, protect).has(doubt.start)
      }
    }
  }
}
