// Recovers Ukrainian text that was typed under the wrong keyboard layout.

import ./core/brackets
import ./core/doubts { Choice, Doubt, Refusal }
import ./core/edits { Edit }
import ./core/everywhere { Pick }
import ./core/layouts { Layout, Mapping }
import ./core/letters
import ./core/lexicon { Lexicon }
import ./core/protection
import ./core/readings { Edges, Reading }
import ./core/scoring { Score }
import ./core/spans { Span }
import ./core/spelling { Cost }
import ./core/switching { Costs }
import ./core/words { Word }

// In decibels, so a switch has to make the text 100,000 times as likely.
export const default_switch_penalty = 50

// A layout's table or a word list. README.md gives their formats.
pub data Source { name: Text, text: Text }

// Lines count from 1, and line 0 means the source as a whole.
pub data SetupError { source: Text, line: Int, problem: Text }

pub data Proposal {
  // The text with every edit applied.
  text: List<u8>,
  edits: List<Edit>,
  // The caller's spans, and then those that the library found. They may overlap.
  protected: List<Span>,
  // The words that may still be wrong, in the order of the text. `text` has none of their choices.
  doubts: List<Doubt>,
}

// The span at this index is reversed, or isn't inside the text. The protected spans are counted
// first, and then those that are pointed at.
pub data BadSpan { index: Size }

// Nothing changes it once it's made, so any number of threads can use it at once.
pub type Repairer {
  // One for each layout that may have been selected by mistake.
  mappings: List<Mapping>,
  // The Ukrainian one is first.
  lexicons: List<Lexicon>,
} where lexicons.size >= 1

export fn Repairer.new(
  ukrainian_layout: Source,
  ukrainian_words: Source,
  other_layouts: [Source],
  foreign_words: [Source],
) -> Repairer fails SetupError {
  claim if succeeds {
    result.mappings.size == other_layouts.size and every index, mapping in result.mappings {
      identical(mapping.wrong, Layout.parse(other_layouts[index].name, other_layouts[index].text))
        and identical(mapping.right, Layout.parse(ukrainian_layout.name, ukrainian_layout.text))
    }
  }

  // Every word list is kept.
  claim if succeeds {
    result.lexicons.size == 1 + foreign_words.size
      and identical(result.lexicons[0], Lexicon.parse(ukrainian_words.name, ukrainian_words.text))
      and every index, source in foreign_words {
        identical(result.lexicons[1 + index], Lexicon.parse(source.name, source.text))
      }
  }

  ukrainian = read_layout(ukrainian_layout)
  var mappings = List<Mapping>()
  for source in other_layouts {
    if mappings.any(mapping => mapping.wrong.name == source.name) {
      fail SetupError { source: source.name, line: 0, problem: "another layout has this name" }
    }

    mappings.push(Mapping(read_layout(source), ukrainian))
  }

  var lexicons: List<Lexicon> = [read_words(ukrainian_words)]
  for source in foreign_words { lexicons.push(read_words(source)) }
  Repairer { mappings, lexicons }
}

fn read_layout(source: Source) -> Layout fails SetupError {
  Layout.parse(source.name, source.text) catch bad {
    fail SetupError { source: bad.layout, line: bad.line, problem: bad.fault.message }
  }
}

fn read_words(source: Source) -> Lexicon fails SetupError {
  Lexicon.parse(source.name, source.text) catch bad {
    problem = "expected one word, and then perhaps its commonness from 1 to 8"
    fail SetupError { source: bad.list, line: bad.line, problem }
  }
}

// Proposes a repair of the text, which needn't be valid UTF-8. A word stays as it is if any of its
// bytes is in a protected span. Otherwise, if one is in a span that the pupil points at, the word
// gets no edit, and is offered choices under every layout.
export fn Repairer.propose(
  self,
  text: [u8],
  protect: [Span] = [],
  switch_penalty: u32 = default_switch_penalty,
  point_at: [Span] = [],
) -> Proposal fails BadSpan {
  claim succeeds == (protect + point_at).all(span => span.is_within(text.size))
  claim if succeeds { edits.is_edited(text, result.edits, result.text) }
  claim if succeeds {
    every change in result.edits { @is_retyping(change) and @is_likelier(change) }
  }

  claim if succeeds {
    every change in result.edits { @respects_lists(change) and @is_commoner(change) }
  }

  // The caller's spans are protected, and so is everything that the library finds. Only a word that
  // may close a German bracket, or is pointed at, can be left out of the search for formulas.
  claim if succeeds {
    any closers: Set<Size> {
      prose = closers.union(protection.pointed_words(text, words.split(text), point_at, protect))
      result.protected == protect + protection.find(text, words.split(text), prose)
        and every start in closers { @possible_closers(text, words.split(text)).has(start) }
    }
  }

  claim if succeeds {
    every change in result.edits {
      spans.are_clear_of(result.protected, change.start, change.before.size)
    }
  }

  claim if succeeds {
    every change in result.edits {
      spans.are_clear_of(point_at, change.start, change.before.size)
    }
  }

  // Choices are key presses too, and a listed word is only offered a guess if it's pointed at.
  claim if succeeds { result.is_for(text) }
  claim if succeeds {
    every doubt in result.doubts {
      spans.are_clear_of(result.protected, doubt.start, doubt.word.size)
        and @is_fair(doubt, protection.pointed_words(text, words.split(text), point_at, protect))
    }
  }

  // The doubts are whole words, so a pick for everywhere can be told from its repeats.
  claim if succeeds {
    result.may_be_for(text) and doubts.are_among(result.doubts, words.split(text))
  }

  if (protect + point_at).find_where(span => not span.is_within(text.size)) is some(index) {
    fail BadSpan { index }
  }

  all_words = words.split(text)
  pointed = protection.pointed_words(text, all_words, point_at, protect)
  possible = @possible_closers(text, all_words)
  var protected = protect + protection.find(text, all_words, possible.union(pointed))
  open_words = protection.open_words(text, all_words, protected)
  costs = open_words.map(word => @costs_of(word))
  var states =
    @states_of(open_words, costs, spans.covered_bytes(text.size, protected), switch_penalty)

  // An `=` that doesn't become a bracket after all is a formula's, and keeps its operands.
  closers = @repaired_among(possible, open_words, states)
  if closers.size < possible.size {
    protected = protect + protection.find(text, all_words, closers.union(pointed))
    states =
      @states_of(open_words, costs, spans.covered_bytes(text.size, protected), switch_penalty)
  }

  covered = spans.covered_bytes(text.size, protected + point_at)

  var changes = List<Edit>()
  for index, word in open_words {
    invariant every change in changes { @is_retyping(change) and @is_likelier(change) }
    invariant every change in changes {
      spans.are_clear_of(protected, change.start, change.before.size)
    }

    invariant every change in changes {
      spans.are_clear_of(point_at, change.start, change.before.size)
    }

    invariant edits.fit(text, changes)
    invariant every later in open_words[index..] { edits.end_of(changes) <= later.start }

    if word.has_byte_in(covered) { continue }
    prove spans.are_clear_of(protected + point_at, word.start, word.text.size)
    prove spans.are_clear_of(protected, word.start, word.text.size)
    prove spans.are_clear_of(point_at, word.start, word.text.size)
    if @edit_for(word, states[index]) is some(change) { changes.push(change) }
  }

  // So the panic can't happen.
  prove edits.fit(text, changes)
  repaired = edits.apply(text, changes) catch _ { panic("each edit quotes its own word") }
  doubtful =
    @doubts_among(text, protection.open_words(text, open_words, protected), changes, pointed)
  Proposal { text: repaired, edits: changes, protected, doubts: doubtful }
}

// Whether the edits and the doubts are each in the order of this text, and all that's offered
// quotes it.
spec fn Proposal.is_for(self, text: [u8]) -> Bool {
  edits.are_in_order(@edits)
    and doubts.are_in_order(@doubts)
    and (every change in @edits { edits.quotes(text, change) })
    and every doubt in @doubts {
      every choice in doubt.choices { edits.quotes(text, choice.change) }
    }
}

// Whether the edits were all offered, and the picks too, with at most one for each word.
spec fn Proposal.allows(self, confirmed: [Edit], picked: [Choice]) -> Bool {
  (every change in confirmed { @edits.has(change) }) and doubts.may_pick(@doubts, picked)
}

// The same for picks that may be for everywhere, of which each word can only have one.
spec fn Proposal.allows_picks(self, confirmed: [Edit], picks: [Pick]) -> Bool {
  @allows(confirmed, picks.map(pick => pick.choice))
    and everywhere.are_for_different_words(@doubts, picks)
}

// Turns the confirmed edits and the picked choices, each in any order, into one list for `apply`
// and `undo`. A pick takes the place of its word's edit.
export fn Proposal.combine(self, confirmed: [Edit], picked: [Choice]) -> List<Edit> fails Refusal {
  claim every text: List<u8> {
    if @is_for(text) {
      succeeds == @allows(confirmed, picked) and (fails or edits.fit(text, result))
    }
  }

  claim if succeeds and any text: List<u8> { @is_for(text) } { edits.are_in_order(result) }

  // Nothing changes unless it was confirmed or picked.
  claim if succeeds {
    every change in result {
      confirmed.has(change) or any choice in picked { choice.change == change }
    }
  }

  // No pick is lost, and nor is a confirmed edit, unless a pick overlaps it.
  claim if succeeds {
    every choice in picked { result.has(choice.change) }
  }

  claim if succeeds and any text: List<u8> { @is_for(text) } {
    every change in confirmed {
      if every choice in picked { edits.are_apart(change, choice.change) } { result.has(change) }
    }
  }

  offered = Set.of(@edits)
  if confirmed.find_where(change => not offered.has(change)) is some(index) {
    fail :edit_not_offered(index)
  }

  // Every reading of a word retypes its letters, so a pick overlaps its word's edit.
  ordered = edits.in_text_order(confirmed)
  prove if edits.are_in_order(@edits) and (every change in @edits { change.start < change.end() }) {
    edits.are_in_order(ordered)
  }

  combined = edits.merge(ordered, doubts.picked_edits(@doubts, picked))
  prove every text: List<u8> {
    if @is_for(text) { edits.fit(text, combined) }
  } by {
    edits.ordered_edits_fit(text, combined)
  }

  combined
}

// Combines the answers as the proposal does, but a pick may be for everywhere. The text is the one
// that the proposal was made for. Protected words stay, and a listed word is only replaced by a
// guess where it was pointed at, which takes the word lists to tell.
export fn Repairer.combine(
  self,
  text: [u8],
  proposal: Proposal,
  confirmed: [Edit],
  picks: [Pick],
) -> List<Edit> fails Refusal {
  spec text_words = words.split(text)
  spec is_sound = proposal.is_for(text) and doubts.are_among(proposal.doubts, text_words)

  claim if is_sound and proposal.may_be_for(text) {
    succeeds == proposal.allows_picks(confirmed, picks) and (fails or edits.fit(text, result))
  }

  // Any edit that wasn't confirmed or picked repeats a pick for everywhere, in an unprotected word
  // with the same bytes. It only puts a guess in place of a listed word where that was offered.
  claim if is_sound and succeeds {
    every change in result {
      confirmed.has(change) or any pick in picks {
        pick.choice.change == change or any word in text_words {
          pick.is_repeated(proposal.doubts, word, change)
            and spans.are_clear_of(proposal.protected, word.start, word.text.size)
            and (@respects_lists(change) or doubts.offers(proposal.doubts, change))
        }
      }
    }
  }

  // A pick for everywhere reaches each such word that has no pick of its own, unless it's a guess
  // for a listed word.
  claim if is_sound and succeeds {
    every pick in picks {
      every word in text_words {
        every change: Edit {
          if pick.is_repeated(proposal.doubts, word, change)
              and spans.are_clear_of(proposal.protected, word.start, word.text.size)
              and not everywhere.has_own_pick(proposal.doubts, picks, word)
              and not @guesses_at_listed(pick.choice.change) {
            result.has(change)
          }
        }
      }
    }
  }

  // No pick is lost, and nor is a confirmed edit, unless another edit in the list overlaps it.
  claim if is_sound and succeeds {
    every pick in picks { result.has(pick.choice.change) }
  }

  claim if is_sound and succeeds {
    every change in confirmed {
      any winner in result { not edits.are_apart(change, winner) }
    }
  }

  if not proposal.may_be_for(text) { fail :other_text }

  combined = proposal.combine(confirmed, picks.map(pick => pick.choice))
  open_words = protection.open_words(text, words.split(text), proposal.protected)
  guesses = @guesses_at_listed_among(picks)
  repeated = everywhere.repeated_edits(proposal.doubts, picks, open_words, guesses)

  prove if is_sound {
    every pick in picks {
      every word in text_words {
        every change: Edit {
          if pick.is_repeated(proposal.doubts, word, change)
              and spans.are_clear_of(proposal.protected, word.start, word.text.size)
              and not everywhere.has_own_pick(proposal.doubts, picks, word)
              and not guesses.has(pick.choice) {
            repeated.has(change)
          }
        }
      }
    }
  }

  prove if is_sound {
    edits.are_in_order(repeated) and every change in repeated { edits.quotes(text, change) }
  }

  prove if is_sound {
    edits.are_in_order(combined) and every change in combined { edits.quotes(text, change) }
  }

  prove if is_sound {
    every pick in picks {
      every change in repeated { edits.are_apart(pick.choice.change, change) }
    }
  }

  merged = edits.merge(combined, repeated)
  prove if is_sound { edits.fit(text, merged) } by { edits.ordered_edits_fit(text, merged) }
  merged
}

// Whether the text has room for the protected spans, and has each doubt's word in its place.
fn Proposal.may_be_for(self, text: [u8]) -> Bool {
  @protected.all(span => span.is_within(text.size))
    and @doubts.all(
      doubt => text.slice(doubt.start, doubt.start + doubt.word.size) == doubt.word.bytes
    )
}

// Whether the edit is the same key presses under one of the supplied layouts.
spec fn Repairer.is_retyping(self, change: Edit) -> Bool {
  any mapping in @mappings { readings.is_retyping(change, mapping) }
}

// Whether a choice is the same key presses as some of the word, and shows the whole word that it
// gives. Unless the word is pointed at, it has to respect the lists as an edit does.
spec fn Repairer.may_offer(self, word: Word, choice: Choice, is_pointed: Bool) -> Bool {
  offset = choice.change.start - word.start
  @is_retyping(choice.change)
    and readings.is_inside(choice.change, word)
    and choice.word.bytes
      == word.text.bytes[..offset]
        + choice.change.after.bytes
        + word.text.bytes[offset + choice.change.before.size..]
    and (is_pointed or @respects_lists(choice.change))
}

spec fn Repairer.is_fair(self, doubt: Doubt, pointed: Set<Size>) -> Bool {
  every choice in doubt.choices {
    @may_offer(Word { start: doubt.start, text: doubt.word }, choice, pointed.has(doubt.start))
  }
}

// Whether the new text is strictly more plausible than the old, and is listed if the old one was.
fn Repairer.is_likelier(self, change: Edit) -> Bool {
  typed = @score_as_typed(change.before)
  meant = @score_as_ukrainian(change.after)
  meant.cost < typed.cost and (typed.standing != :listed or meant.standing == :listed)
}

// Whether the new text is in the Ukrainian list, if the old one is in any list at all.
spec fn Repairer.respects_lists(self, change: Edit) -> Bool {
  not scoring.is_listed(change.before, @lexicons) or scoring.is_listed(change.after, @lexicons[..1])
}

// The rule about ties, without the scores. If the old text is a listed word that's written in the
// ordinary way, the Ukrainian list has to rate the new one higher than any list rates the old.
spec fn Repairer.is_commoner(self, change: Edit) -> Bool {
  every index, typed in letters.runs(change.before) {
    rating = scoring.best_rating(typed.text, @lexicons)
    if rating > 0 and scoring.is_ordinary(letters.runs(change.before), index) {
      every meant in letters.runs(change.after) {
        meant.kind != :letters or @lexicons[0].rating(letters.normalize(meant.text)) > rating
      }
    }
  }
}

// The starts of the words whose `=` may close a German bracket, going by their own evidence.
fn Repairer.possible_closers(self, text: [u8], all_words: [Word]) -> Set<Size> {
  states = List.filled_by(@mappings.size, index => index + 1)
  brackets.find_closers(
    text,
    all_words,
    word => states.any(state => @edit_for(word, [state]) is not none),
  )
}

// Those of the starts whose words are repaired, given the words around them.
fn Repairer.repaired_among(
  self,
  starts: Set<Size>,
  open_words: [Word],
  states: [List<Size>],
) -> Set<Size> {
  claim every start in result { starts.has(start) }

  var repaired = Set<Size>()
  for index, word in open_words {
    if starts.has(word.start) and @edit_for(word, states[index]) is not none {
      repaired.add(word.start)
    }
  }

  repaired
}

// For each word, the states that it may be in, given the words around it. Marks and numbers help to
// read a mistyped passage, but can't show that there is one. That takes a word with letters that's
// repaired with or without their evidence, and has no protected byte.
fn Repairer.states_of(
  self,
  open_words: [Word],
  costs: [Costs],
  is_protected: [Bool],
  switch_penalty: u32,
) -> List<List<Size>> {
  best = switching.best_states(costs, switch_penalty)
  var states = @narrowed(best, open_words, costs, switch_penalty)

  has_letters = open_words.map(word => word.bare().text.chars.any(letters.is_letter))
  if not has_letters.has(false) { return states }

  state_count = 1 + @mappings.size
  letter_costs = List.filled_by(costs.size, index => if has_letters[index] {
    costs[index]
  } else {
    List<Cost?>.filled(state_count, 0)
  })

  by_letters = @narrowed(
    switching.best_states(letter_costs, switch_penalty),
    open_words,
    letter_costs,
    switch_penalty,
  )
  is_mistyped = switching.share_passage(best, state_count, index => {
    has_letters[index]
      and not open_words[index].has_byte_in(is_protected)
      and @edit_for(open_words[index], states[index]) is not none
      and (by_letters[index] == states[index]
        or @edit_for(open_words[index], by_letters[index]) is not none)
  })

  for index, edit own in states {
    if not is_mistyped[index] { own = [switching.as_typed] }
  }

  states
}

// Narrows the states of the cheapest readings to the proven layouts, and the passages with
// witnesses.
fn Repairer.narrowed(
  self,
  best: [List<Size>],
  open_words: [Word],
  costs: [Costs],
  switch_penalty: u32,
) -> List<List<Size>> {
  switching.require_witnesses(
    switching.prefer_proven_layouts(best),
    costs,
    switch_penalty,
    (index, states) => @is_witness(open_words[index], states),
  )
}

// Whether the word shows that its passage was mistyped. A lone Latin letter, a number or a mark
// doesn't, since a properly typed text may have many in a row, as in `1) D 2) D`.
fn Repairer.is_witness(self, word: Word, states: [Size]) -> Bool {
  typed_letters = word.bare().text.char_list().filter(letters.is_letter)
  (typed_letters.size >= 2 or typed_letters.any(letter => Int(letter) >= 128))
    and @edit_for(word, states) is not none
}

// What the word costs as typed, and then as mistyped under each layout.
fn Repairer.costs_of(self, word: Word) -> Costs {
  bare = word.bare().text
  typed = @score_as_typed(bare).cost

  // An emoji or a dash wasn't typed by a key, and says nothing about the layout.
  is_symbol = bare.char_list().all(letters.is_punctuation)

  found = @mappings.map(mapping => readings.best_reading(word, mapping, @lexicons[..1]))
  var costs: Costs = [typed]
  for reading in found {
    cost = reading.map(own => @cost_among(word, own, found))
    costs.push(if cost is none and is_symbol { typed } else { cost })
  }

  costs
}

// A layout mustn't win by keeping a curled quote that another one has to read as a key. Otherwise
// `pyf’` would be taken for German, and become `зна’`.
fn Repairer.cost_among(self, word: Word, reading: Reading, rivals: [Reading?]) -> Cost {
  var cost = reading.cost
  for index, mapping in @mappings {
    if rivals[index] is some(rival)
        and not readings.may_keep_marks(word, reading.change, mapping.wrong) {
      cost = max(cost, rival.cost + 1)
    }
  }

  cost
}

// A word is only replaced if all of its best states agree on its letters, and its own evidence
// allows it. If they only differ in punctuation, the layout that was listed first decides.
fn Repairer.edit_for(self, word: Word, states: [Size]) -> Edit? {
  claim if result is some(change) {
    @is_retyping(change) and readings.is_inside(change, word) and @is_likelier(change)
  }

  claim if result is some(change) { @respects_lists(change) and @is_commoner(change) }

  change = try @edit_in(word, states[0])
  for state in states[1..] {
    rival = try @edit_in(word, state)
    if letters.without_punctuation(rival.after) != letters.without_punctuation(change.after) {
      return none
    }
  }

  if not protection.allows(word.bare().text, change) { return none }
  typed = @score_as_typed(change.before)
  if scoring.is_improvement(typed, @score_as_ukrainian(change.after)) { change } else { none }
}

fn Repairer.edit_in(self, word: Word, state: Size) -> Edit? {
  if state == switching.as_typed { return none }
  readings.best_reading(word, @mappings[state - 1], @lexicons[..1])?.change
}

// The doubts among a text's unprotected words, given its edits, and the starts of the words that
// are pointed at.
fn Repairer.doubts_among(
  self,
  text: [u8],
  open_words: [Word],
  changes: [Edit],
  pointed: Set<Size>,
) -> List<Doubt> {
  claim every doubt in result { @is_fair(doubt, pointed) }
  claim every doubt in result {
    any word in open_words { word.start == doubt.start and word.text == doubt.word }
  }

  claim if words.are_in_order(text, open_words) { doubts.are_in_order(result) }

  var found = List<Doubt>(), line_end = 0, line_layouts = Set<Str>()
  for word in open_words {
    if word.start >= line_end {
      line_end = word.start + text[word.start..].find_or_end('\n')
      line_layouts = Set<Str>()
      for change in edits.starting_in(changes, word.start, line_end) {
        line_layouts.add(change.layout)
      }
    }

    is_pointed = pointed.has(word.start)
    if line_layouts.is_empty() and not is_pointed { continue }
    var proposed: Text = word.text
    if edits.starting_in(changes, word.start, word.end()) is [change] {
      if not @may_lose_letter(word, change) { continue }
      proposed = readings.edited_word(word, change)
    }

    choices = @choices_for(word, line_layouts, is_pointed).filter(choice => choice.word != proposed)
    if not choices.is_empty() {
      found.push(Doubt { start: word.start, word: word.text, choices })
    }
  }

  found
}

fn Repairer.may_lose_letter(self, word: Word, change: Edit) -> Bool {
  @mappings.any(
    mapping => mapping.wrong.name == change.layout
      and readings.keeps_letter_key(word, change, mapping)
  )
}

// The other words that this one may be, likeliest first. Unless it's pointed at, it's only read
// under the layouts that its line's edits name.
fn Repairer.choices_for(
  self,
  word: Word,
  line_layouts: Set<Str>,
  is_pointed: Bool,
) -> List<Choice> {
  claim every choice in result { @may_offer(word, choice, is_pointed) }

  by_layout = @mappings.map(mapping => {
    if not is_pointed and not line_layouts.has(mapping.wrong.name) { return List<Reading>() }
    Edges.all.filter_map(edges => readings.best_reading(word, mapping, @lexicons[..1], edges))
  })

  rivals: List<Reading?> = by_layout.map(own => own.min_by(reading => reading.cost))

  var ranked = List<(Cost, Choice)>()
  for own in by_layout {
    invariant every entry in ranked { @may_offer(word, entry.1, is_pointed) }

    for reading in own {
      meant = readings.edited_word(word, reading.change)
      if meant == word.text or ranked.any(((_, earlier)) => earlier.word == meant) { continue }
      if not is_pointed and @guesses_at_listed(reading.change) { continue }
      ranked.push(
        (@cost_among(word, reading, rivals), Choice { change: reading.change, word: meant })
      )
    }
  }

  ranked.sort_by(((cost, _)) => cost)
  ranked.map(((_, choice)) => choice)
}

fn Repairer.guesses_at_listed(self, change: Edit) -> Bool {
  claim result or @respects_lists(change)

  @score_as_typed(change.before).standing == :listed
    and @score_as_ukrainian(change.after).standing != :listed
}

// The choices that are picked for everywhere, and put a guess in place of a listed word.
fn Repairer.guesses_at_listed_among(self, picks: [Pick]) -> Set<Choice> {
  claim every pick in picks {
    if pick.is_everywhere and not result.has(pick.choice) { @respects_lists(pick.choice.change) }
  }

  claim every pick in picks {
    if result.has(pick.choice) { @guesses_at_listed(pick.choice.change) }
  }

  var found = Set<Choice>()
  for pick in picks {
    if pick.is_everywhere and @guesses_at_listed(pick.choice.change) { found.add(pick.choice) }
  }

  found
}

// A word is judged as it was before a word processor changed it, so `don‘t` is listed. But listed
// words stay listed, even if a curled quote is all that parts them.
fn Repairer.score_as_typed(self, word: Str) -> Score {
  claim if scoring.is_listed(word, @lexicons) {
    result.standing == :listed and result.cost <= scoring.score(word, @lexicons).cost
  }

  shown = scoring.score(word, @lexicons)
  mapping = @mappings.first_where(mapping => mapping.wrong.has_stand_in(word)) else return shown
  pressed = scoring.score(mapping.wrong.as_pressed(word), @lexicons)
  is_better = pressed.standing == :listed and pressed.cost < shown.cost
  if shown.standing != :listed or is_better { pressed } else { shown }
}

fn Repairer.score_as_ukrainian(self, word: Str) -> Score { scoring.score(word, @lexicons[..1]) }

// Undoing a proposal's edits succeeds, and gives the text that it was made for.
pub proof fn proposal_is_reversible(
  repairer: Repairer,
  text: [u8],
  protect: [Span],
  penalty: u32,
  point_at: [Span],
) {
  claim if repairer.propose(text, protect, penalty, point_at) returns proposal {
    edits.undo(proposal.text, proposal.edits) == text
  }
}

// Whichever of a proposal's edits are confirmed, applying them succeeds, and so does undoing them.
pub proof fn confirmed_edits_are_reversible(
  repairer: Repairer,
  text: [u8],
  protect: [Span],
  penalty: u32,
  point_at: [Span],
  confirmed: [Edit],
) {
  claim if repairer.propose(text, protect, penalty, point_at) returns proposal {
    if edits.is_selection(confirmed, proposal.edits) {
      edits.undo(edits.apply(text, confirmed), confirmed) == text
    }
  }

  if repairer.propose(text, protect, penalty, point_at) returns proposal {
    if edits.is_selection(confirmed, proposal.edits) {
      edits.selection_fits(text, proposal.edits, confirmed)
    }
  }
}

// Whichever of a proposal's edits are confirmed and choices are picked, in any order, they can be
// combined and applied, and undoing them gives the text that it was made for.
pub proof fn answers_are_reversible(
  repairer: Repairer,
  text: [u8],
  protect: [Span],
  penalty: u32,
  point_at: [Span],
  confirmed: [Edit],
  picked: [Choice],
) {
  claim if repairer.propose(text, protect, penalty, point_at) returns proposal {
    if proposal.allows(confirmed, picked) {
      proposal.combine(confirmed, picked) returns combined
        and edits.undo(edits.apply(text, combined), combined) == text
    }
  }
}

// The same holds when any of the picks are for everywhere.
pub proof fn picks_for_everywhere_are_reversible(
  repairer: Repairer,
  text: [u8],
  protect: [Span],
  penalty: u32,
  point_at: [Span],
  confirmed: [Edit],
  picks: [Pick],
) {
  claim if repairer.propose(text, protect, penalty, point_at) returns proposal
      and repairer.combine(text, proposal, confirmed, picks) returns combined {
    proposal.allows_picks(confirmed, picks)
      and edits.undo(edits.apply(text, combined), combined) == text
  }

  claim if repairer.propose(text, protect, penalty, point_at) returns proposal
      and repairer.combine(text, proposal, confirmed, picks) fails {
    not proposal.allows_picks(confirmed, picks)
  }
}

// Whatever the answers are, no edit touches a protected byte, and each is the same key presses. A
// listed word only becomes a guess where it was pointed at.
pub proof fn picks_for_everywhere_keep_the_rules(
  repairer: Repairer,
  text: [u8],
  protect: [Span],
  penalty: u32,
  point_at: [Span],
  confirmed: [Edit],
  picks: [Pick],
) {
  claim if repairer.propose(text, protect, penalty, point_at) returns proposal
      and repairer.combine(text, proposal, confirmed, picks) returns combined {
    every change in combined {
      spans.are_clear_of(proposal.protected, change.start, change.before.size)
    }
  }

  claim if repairer.propose(text, protect, penalty, point_at) returns proposal
      and repairer.combine(text, proposal, confirmed, picks) returns combined {
    every change in combined { repairer.is_retyping(change) }
  }

  claim if repairer.propose(text, protect, penalty, point_at) returns proposal
      and repairer.combine(text, proposal, confirmed, picks) returns combined {
    every change in combined {
      repairer.respects_lists(change) or any doubt in proposal.doubts {
        doubt.start <= change.start
          and change.end() <= doubt.start + doubt.word.size
          and protection.pointed_words(text, words.split(text), point_at, protect).has(doubt.start)
      }
    }
  }
}
