// Decides which passages were mistyped, and under which layouts.
//
// Small gains add up, so the cheapest reading may take properly typed words to be mistyped. That's
// why it's only trusted where some word is a witness. core/switching.stet says what a passage and
// a stretch are, and each of them needs its own kind of witness.

part of relayout

// For each word, the states that it may be in, given the words around it.
fn Repairer.states_of(
  self,
  open_words: [Word],
  costs: [Costs],
  is_protected: [Bool],
  switch_penalty: u32,
) -> List<List<Size>> {
  best = switching.best_states(costs, switch_penalty)
  states = @in_witnessed_passages(best, open_words, costs, switch_penalty)

  // If every word has letters, then each one that's repaired is a witness for its own stretch.
  has_letters = open_words.map(word => word.bare().text.chars.any(letters.is_letter))
  if not has_letters.has(false) { return states }

  by_letters = @states_by_letters(open_words, costs, has_letters, switch_penalty)
  switching.require_witnesses(
    states,
    switching.stretches(best, 1 + @mappings.size),
    is_witness: (index, own) => has_letters[index]
      and @is_stretch_witness(open_words[index], is_protected, own, by_letters[index]),
    needs_none: _ => false,
  )
}

// The states of the cheapest readings, with ties going to the proven layouts. In a passage with no
// witness, a word is taken as typed unless it would pay for a switch by itself.
fn Repairer.in_witnessed_passages(
  self,
  best: [List<Size>],
  open_words: [Word],
  costs: [Costs],
  switch_penalty: u32,
) -> List<List<Size>> {
  switching.require_witnesses(
    switching.prefer_proven_layouts(best),
    switching.passages(best),
    is_witness: (index, own) => @is_passage_witness(open_words[index], own),
    needs_none: index => switching.pays_for_switch(costs[index], switch_penalty),
  )
}

// A lone Latin letter, a number or a mark doesn't show that its passage was mistyped, since a
// properly typed text may have many in a row, as in `1) D 2) D`.
fn Repairer.is_passage_witness(self, word: Word, states: [Size]) -> Bool {
  typed_letters = word.bare().text.char_list().filter(letters.is_letter)
  (typed_letters.size >= 2 or typed_letters.any(letter => Int(letter) >= 128))
    and @edit_for(word, states) is not none
}

// Marks and numbers help to read a mistyped stretch, but can't show that there is one. So a word
// with letters only shows that if it's unprotected, and is repaired both with and without them.
fn Repairer.is_stretch_witness(
  self,
  word: Word,
  is_protected: [Bool],
  states: [Size],
  by_letters: [Size],
) -> Bool {
  not word.has_byte_in(is_protected)
    and @edit_for(word, states) is not none
    and (by_letters == states or @edit_for(word, by_letters) is not none)
}

// The states that the words would have if those with no letters cost the same in every state.
fn Repairer.states_by_letters(
  self,
  open_words: [Word],
  costs: [Costs],
  has_letters: [Bool],
  switch_penalty: u32,
) -> List<List<Size>> {
  letter_costs = List.filled_by(costs.size, index => if has_letters[index] {
    costs[index]
  } else {
    List<Cost?>.filled(1 + @mappings.size, 0)
  })

  best = switching.best_states(letter_costs, switch_penalty)
  @in_witnessed_passages(best, open_words, letter_costs, switch_penalty)
}

// The starts of the words whose `=` may close a German bracket, going by their own evidence.
fn Repairer.possible_closers(self, text: [u8], all_words: [Word]) -> Set<Size> {
  states = List.filled_by(@mappings.size, index => index + 1)
  brackets.find_closers(
    text,
    all_words,
    word => states.any(state => @edit_for(word, [state]) is not none),
  )
}

// Those of the starts whose words are repaired, given the words around them.
fn Repairer.repaired_among(
  self,
  starts: Set<Size>,
  open_words: [Word],
  states: [List<Size>],
) -> Set<Size> {
  claim every start in result { starts.has(start) }

  var repaired = Set<Size>()
  for index, word in open_words {
    if starts.has(word.start) and @edit_for(word, states[index]) is not none {
      repaired.add(word.start)
    }
  }

  repaired
}
