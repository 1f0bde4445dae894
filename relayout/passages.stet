// Decides which passages were mistyped, and under which layouts.

part of relayout

// For each word, the states that it may be in, given the words around it. Marks and numbers help to
// read a mistyped passage, but can't show that there is one. That takes a word with letters that's
// repaired with or without their evidence, and has no protected byte.
fn Repairer.states_of(
  self,
  open_words: [Word],
  costs: [Costs],
  is_protected: [Bool],
  switch_penalty: u32,
) -> List<List<Size>> {
  best = switching.best_states(costs, switch_penalty)
  var states = @narrowed(best, open_words, costs, switch_penalty)

  has_letters = open_words.map(word => word.bare().text.chars.any(letters.is_letter))
  if not has_letters.has(false) { return states }

  state_count = 1 + @mappings.size
  letter_costs = List.filled_by(costs.size, index => if has_letters[index] {
    costs[index]
  } else {
    List<Cost?>.filled(state_count, 0)
  })

  by_letters = @narrowed(
    switching.best_states(letter_costs, switch_penalty),
    open_words,
    letter_costs,
    switch_penalty,
  )
  is_mistyped = switching.share_passage(best, state_count, index => {
    has_letters[index]
      and not open_words[index].has_byte_in(is_protected)
      and @edit_for(open_words[index], states[index]) is not none
      and (by_letters[index] == states[index]
        or @edit_for(open_words[index], by_letters[index]) is not none)
  })

  for index, edit own in states {
    if not is_mistyped[index] { own = [switching.as_typed] }
  }

  states
}

// Narrows the states of the cheapest readings to the proven layouts, and the passages with
// witnesses.
fn Repairer.narrowed(
  self,
  best: [List<Size>],
  open_words: [Word],
  costs: [Costs],
  switch_penalty: u32,
) -> List<List<Size>> {
  switching.require_witnesses(
    switching.prefer_proven_layouts(best),
    costs,
    switch_penalty,
    (index, states) => @is_witness(open_words[index], states),
  )
}

// Whether the word shows that its passage was mistyped. A lone Latin letter, a number or a mark
// doesn't, since a properly typed text may have many in a row, as in `1) D 2) D`.
fn Repairer.is_witness(self, word: Word, states: [Size]) -> Bool {
  typed_letters = word.bare().text.char_list().filter(letters.is_letter)
  (typed_letters.size >= 2 or typed_letters.any(letter => Int(letter) >= 128))
    and @edit_for(word, states) is not none
}

// The starts of the words whose `=` may close a German bracket, going by their own evidence.
fn Repairer.possible_closers(self, text: [u8], all_words: [Word]) -> Set<Size> {
  states = List.filled_by(@mappings.size, index => index + 1)
  brackets.find_closers(
    text,
    all_words,
    word => states.any(state => @edit_for(word, [state]) is not none),
  )
}

// Those of the starts whose words are repaired, given the words around them.
fn Repairer.repaired_among(
  self,
  starts: Set<Size>,
  open_words: [Word],
  states: [List<Size>],
) -> Set<Size> {
  claim every start in result { starts.has(start) }

  var repaired = Set<Size>()
  for index, word in open_words {
    if starts.has(word.start) and @edit_for(word, states[index]) is not none {
      repaired.add(word.start)
    }
  }

  repaired
}
