// Recovers Ukrainian text that was typed under the wrong keyboard layout.
//
// This file has the calls that Go makes, with their claims. `apply` and `undo` are in
// core/edits.stet. The parts in relayout/ hold the rest of this module.

part relayout/sources, relayout/judging, relayout/passages, relayout/offers
part relayout/terms, relayout/laws

import ./core/brackets
import ./core/doubts { Choice, Doubt, Refusal }
import ./core/edits { Edit }
import ./core/everywhere { Pick }
import ./core/layouts { Layout, Mapping }
import ./core/letters
import ./core/lexicon { Lexicon }
import ./core/protection
import ./core/readings { Edges, Reading }
import ./core/scoring { Score }
import ./core/spans { Span }
import ./core/spelling { Cost }
import ./core/switching { Costs }
import ./core/words { Word }

// In decibels, so a switch has to make the text 100,000 times as likely.
export const default_switch_penalty = 50

// A layout's table or a word list. README.md gives their formats.
pub data Source { name: Text, text: Text }

// Lines count from 1, and line 0 means the source as a whole.
pub data SetupError { source: Text, line: Int, problem: Text }

pub data Proposal {
  // The text with every edit applied.
  text: List<u8>,
  edits: List<Edit>,
  // The caller's spans, and then those that the library found. They may overlap.
  protected: List<Span>,
  // The words that may still be wrong, in the order of the text. `text` has none of their choices.
  doubts: List<Doubt>,
}

// The span at this index is reversed, or isn't inside the text. The protected spans are counted
// first, and then those that are pointed at.
pub data BadSpan { index: Size }

// Nothing changes it once it's made, so any number of threads can use it at once.
pub type Repairer {
  // One for each layout that may have been selected by mistake.
  mappings: List<Mapping>,
  // The Ukrainian one is first.
  lexicons: List<Lexicon>,
} where lexicons.size >= 1

export fn Repairer.new(
  ukrainian_layout: Source,
  ukrainian_words: Source,
  other_layouts: [Source],
  foreign_words: [Source],
) -> Repairer fails SetupError {
  claim if succeeds {
    result.mappings.size == other_layouts.size and every index, mapping in result.mappings {
      identical(mapping.wrong, Layout.parse(other_layouts[index].name, other_layouts[index].text))
        and identical(mapping.right, Layout.parse(ukrainian_layout.name, ukrainian_layout.text))
    }
  }

  // Every word list is kept.
  claim if succeeds {
    result.lexicons.size == 1 + foreign_words.size
      and identical(result.lexicons[0], Lexicon.parse(ukrainian_words.name, ukrainian_words.text))
      and every index, source in foreign_words {
        identical(result.lexicons[1 + index], Lexicon.parse(source.name, source.text))
      }
  }

  ukrainian = read_layout(ukrainian_layout)
  var mappings = List<Mapping>()
  for source in other_layouts {
    if mappings.any(mapping => mapping.wrong.name == source.name) {
      fail SetupError { source: source.name, line: 0, problem: "another layout has this name" }
    }

    mappings.push(Mapping(read_layout(source), ukrainian))
  }

  var lexicons: List<Lexicon> = [read_words(ukrainian_words)]
  for source in foreign_words { lexicons.push(read_words(source)) }
  Repairer { mappings, lexicons }
}

// Proposes a repair of the text, which needn't be valid UTF-8. A word stays as it is if any of its
// bytes is in a protected span. Otherwise, if one is in a span that the pupil points at, the word
// gets no edit, and is offered choices under every layout.
export fn Repairer.propose(
  self,
  text: [u8],
  protect: [Span] = [],
  switch_penalty: u32 = default_switch_penalty,
  point_at: [Span] = [],
) -> Proposal fails BadSpan {
  claim succeeds == (protect + point_at).all(span => span.is_within(text.size))
  claim if succeeds { edits.is_edited(text, result.edits, result.text) }
  claim if succeeds {
    every change in result.edits { @is_retyping(change) and @is_likelier(change) }
  }

  claim if succeeds {
    every change in result.edits { @respects_lists(change) and @is_commoner(change) }
  }

  // The caller's spans are protected, and so is everything that the library finds. Only a word that
  // may close a German bracket, or is pointed at, can be left out of the search for formulas.
  claim if succeeds {
    any closers: Set<Size> {
      prose = closers.union(protection.pointed_words(text, words.split(text), point_at, protect))
      result.protected == protect + protection.find(text, words.split(text), prose)
        and every start in closers { @possible_closers(text, words.split(text)).has(start) }
    }
  }

  claim if succeeds {
    every change in result.edits {
      spans.are_clear_of(result.protected, change.start, change.before.size)
    }
  }

  claim if succeeds {
    every change in result.edits {
      spans.are_clear_of(point_at, change.start, change.before.size)
    }
  }

  // Choices are key presses too, and a listed word is only offered a guess if it's pointed at.
  claim if succeeds { result.edits_and_choices_fit(text) }
  claim if succeeds {
    every doubt in result.doubts {
      spans.are_clear_of(result.protected, doubt.start, doubt.word.size)
        and @is_fair(doubt, protection.pointed_words(text, words.split(text), point_at, protect))
    }
  }

  // The doubts are whole words, so a pick for everywhere can be told from its repeats.
  claim if succeeds {
    result.spans_and_doubts_match(text) and doubts.are_among(result.doubts, words.split(text))
  }

  if (protect + point_at).find_where(span => not span.is_within(text.size)) is some(index) {
    fail BadSpan { index }
  }

  all_words = words.split(text)
  pointed = protection.pointed_words(text, all_words, point_at, protect)
  possible = @possible_closers(text, all_words)
  var protected = protect + protection.find(text, all_words, possible.union(pointed))
  open_words = protection.open_words(text, all_words, protected)
  costs = open_words.map(word => @costs_of(word))
  var states =
    @states_of(open_words, costs, spans.covered_bytes(text.size, protected), switch_penalty)

  // An `=` that doesn't become a bracket after all is a formula's, and keeps its operands.
  closers = @repaired_among(possible, open_words, states)
  if closers.size < possible.size {
    protected = protect + protection.find(text, all_words, closers.union(pointed))
    states =
      @states_of(open_words, costs, spans.covered_bytes(text.size, protected), switch_penalty)
  }

  covered = spans.covered_bytes(text.size, protected + point_at)

  var changes = List<Edit>()
  for index, word in open_words {
    // The edits so far keep the promises above, and end before the words that are left.
    invariant every change in changes { @is_retyping(change) and @is_likelier(change) }
    invariant every change in changes {
      spans.are_clear_of(protected, change.start, change.before.size)
    }

    invariant every change in changes {
      spans.are_clear_of(point_at, change.start, change.before.size)
    }

    invariant edits.fit(text, changes)
    invariant every later in open_words[index..] { edits.end_of(changes) <= later.start }

    if word.has_byte_in(covered) { continue }

    // This spares the prover a long search.
    proof spans.uncovered_is_clear(protected + point_at, covered, word.start, word.text.size)
    if @edit_for(word, states[index]) is some(change) { changes.push(change) }
  }

  // So the panic can't happen.
  prove edits.fit(text, changes)
  repaired = edits.apply(text, changes) catch _ { panic("each edit quotes its own word") }
  doubtful =
    @doubts_among(text, protection.open_words(text, open_words, protected), changes, pointed)
  Proposal { text: repaired, edits: changes, protected, doubts: doubtful }
}

// Turns the confirmed edits and the picked choices, each in any order, into one list for `apply`
// and `undo`. A pick takes the place of its word's edit.
export fn Proposal.combine(self, confirmed: [Edit], picked: [Choice]) -> List<Edit> fails Refusal {
  claim every text: List<u8> {
    if @edits_and_choices_fit(text) {
      succeeds == @allows(confirmed, picked) and (fails or edits.fit(text, result))
    }
  }

  claim if succeeds and any text: List<u8> { @edits_and_choices_fit(text) } {
    edits.are_in_order(result)
  }

  // Nothing changes unless it was confirmed or picked.
  claim if succeeds {
    every change in result {
      confirmed.has(change) or any choice in picked { choice.change == change }
    }
  }

  // No pick is lost, and nor is a confirmed edit, unless a pick overlaps it.
  claim if succeeds {
    every choice in picked { result.has(choice.change) }
  }

  claim if succeeds and any text: List<u8> { @edits_and_choices_fit(text) } {
    every change in confirmed {
      if every choice in picked { edits.are_apart(change, choice.change) } { result.has(change) }
    }
  }

  offered = Set.of(@edits)
  if confirmed.find_where(change => not offered.has(change)) is some(index) {
    fail :edit_not_offered(index)
  }

  // Every reading of a word retypes its letters, so a pick overlaps its word's edit.
  ordered = edits.in_text_order(confirmed)
  prove if edits.are_in_order(@edits) and (every change in @edits { change.start < change.end() }) {
    edits.are_in_order(ordered)
  }

  combined = edits.merge(ordered, doubts.picked_edits(@doubts, picked))
  prove every text: List<u8> {
    if @edits_and_choices_fit(text) { edits.fit(text, combined) }
  } by {
    edits.ordered_edits_fit(text, combined)
  }

  combined
}

// Combines the answers as the proposal does, but a pick may be for everywhere. The text is the one
// that the proposal was made for. Protected words stay, and a listed word is only replaced by a
// guess where it was pointed at, which takes the word lists to tell.
export fn Repairer.combine(
  self,
  text: [u8],
  proposal: Proposal,
  confirmed: [Edit],
  picks: [Pick],
) -> List<Edit> fails Refusal {
  spec text_words = words.split(text)
  spec is_sound =
    proposal.edits_and_choices_fit(text) and doubts.are_among(proposal.doubts, text_words)

  claim if is_sound and proposal.spans_and_doubts_match(text) {
    succeeds == proposal.allows_picks(confirmed, picks) and (fails or edits.fit(text, result))
  }

  // Any edit that wasn't confirmed or picked repeats a pick for everywhere, in an unprotected word
  // with the same bytes. It only puts a guess in place of a listed word where that was offered.
  claim if is_sound and succeeds {
    every change in result {
      confirmed.has(change) or any pick in picks {
        pick.choice.change == change or any word in text_words {
          pick.is_repeated(proposal.doubts, word, change)
            and spans.are_clear_of(proposal.protected, word.start, word.text.size)
            and (@respects_lists(change) or doubts.offers(proposal.doubts, change))
        }
      }
    }
  }

  // A pick for everywhere reaches each such word that has no pick of its own, unless it's a guess
  // for a listed word.
  claim if is_sound and succeeds {
    every pick in picks {
      every word in text_words {
        every change: Edit {
          if pick.is_repeated(proposal.doubts, word, change)
              and spans.are_clear_of(proposal.protected, word.start, word.text.size)
              and not everywhere.has_own_pick(proposal.doubts, picks, word)
              and not @guesses_at_listed(pick.choice.change) {
            result.has(change)
          }
        }
      }
    }
  }

  // No pick is lost, and nor is a confirmed edit, unless another edit in the list overlaps it.
  claim if is_sound and succeeds {
    every pick in picks { result.has(pick.choice.change) }
  }

  claim if is_sound and succeeds {
    every change in confirmed {
      any winner in result { not edits.are_apart(change, winner) }
    }
  }

  if not proposal.spans_and_doubts_match(text) { fail :other_text }

  combined = proposal.combine(confirmed, picks.map(pick => pick.choice))
  open_words = protection.open_words(text, words.split(text), proposal.protected)
  guesses = @guesses_at_listed_among(picks)
  repeated = everywhere.repeated_edits(proposal.doubts, picks, open_words, guesses)

  prove if is_sound {
    every pick in picks {
      every word in text_words {
        every change: Edit {
          if pick.is_repeated(proposal.doubts, word, change)
              and spans.are_clear_of(proposal.protected, word.start, word.text.size)
              and not everywhere.has_own_pick(proposal.doubts, picks, word)
              and not guesses.has(pick.choice) {
            repeated.has(change)
          }
        }
      }
    }
  }

  prove if is_sound {
    edits.are_in_order(repeated) and every change in repeated { edits.quotes(text, change) }
  }

  prove if is_sound {
    edits.are_in_order(combined) and every change in combined { edits.quotes(text, change) }
  }

  prove if is_sound {
    every pick in picks {
      every change in repeated { edits.are_apart(pick.choice.change, change) }
    }
  }

  merged = edits.merge(combined, repeated)
  prove if is_sound { edits.fit(text, merged) } by { edits.ordered_edits_fit(text, merged) }
  merged
}

// Whether the text has room for the protected spans, and has each doubt's word in its place. This
// is all that `combine` tests of the text, so it can't tell every wrong one.
fn Proposal.spans_and_doubts_match(self, text: [u8]) -> Bool {
  @protected.all(span => span.is_within(text.size))
    and @doubts.all(
      doubt => text.slice(doubt.start, doubt.start + doubt.word.size) == doubt.word.bytes
    )
}
