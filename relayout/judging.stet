// Judges one word: what each of its readings costs, and whether it may be replaced.

part of relayout

// What the word costs as typed, and then as mistyped under each layout.
fn Repairer.costs_of(self, word: Word) -> Costs {
  bare = word.bare().text
  typed = @score_as_typed(bare).cost

  // An emoji or a dash wasn't typed by a key, and says nothing about the layout.
  is_symbol = bare.char_list().all(letters.is_punctuation)

  found = @mappings.map(mapping => readings.best_reading(word, mapping, @lexicons[..1]))
  var costs: Costs = [typed]
  for reading in found {
    cost = reading.map(own => @cost_among(word, own, found))
    costs.push(if cost is none and is_symbol { typed } else { cost })
  }

  costs
}

// A layout mustn't win by keeping a curled quote that another one has to read as a key. Otherwise
// `pyf’` would be taken for German, and become `зна’`.
fn Repairer.cost_among(self, word: Word, reading: Reading, rivals: [Reading?]) -> Cost {
  var cost = reading.cost
  for index, mapping in @mappings {
    if rivals[index] is some(rival)
        and not readings.may_keep_marks(word, reading.change, mapping.wrong) {
      cost = max(cost, rival.cost + 1)
    }
  }

  cost
}

// A word is only replaced if all of its best states agree on its letters, and its own evidence
// allows it. If they only differ in punctuation, the layout that was listed first decides.
fn Repairer.edit_for(self, word: Word, states: [Size]) -> Edit? {
  claim if result is some(change) {
    @is_retyping(change) and readings.is_inside(change, word) and @is_likelier(change)
  }

  claim if result is some(change) { @respects_lists(change) and @is_commoner(change) }

  change = try @edit_in(word, states[0])
  for state in states[1..] {
    rival = try @edit_in(word, state)
    if letters.without_punctuation(rival.after) != letters.without_punctuation(change.after) {
      return none
    }
  }

  if not protection.allows(word, change) { return none }
  typed = @score_as_typed(change.before)
  if scoring.is_improvement(typed, @score_as_ukrainian(change.after)) { change } else { none }
}

fn Repairer.edit_in(self, word: Word, state: Size) -> Edit? {
  if state == switching.as_typed { return none }
  readings.best_reading(word, @mappings[state - 1], @lexicons[..1])?.change
}

// A word is judged as it was before a word processor changed it, so `don‘t` is listed. But listed
// words stay listed, even if a curled quote is all that parts them.
fn Repairer.score_as_typed(self, word: Str) -> Score {
  claim if scoring.is_listed(word, @lexicons) {
    result.standing == :listed and result.cost <= scoring.score(word, @lexicons).cost
  }

  shown = scoring.score(word, @lexicons)
  mapping = @mappings.first_where(mapping => mapping.wrong.has_stand_in(word)) else return shown
  pressed = scoring.score(mapping.wrong.as_pressed(word), @lexicons)
  is_better = pressed.standing == :listed and pressed.cost < shown.cost
  if shown.standing != :listed or is_better { pressed } else { shown }
}

fn Repairer.score_as_ukrainian(self, word: Str) -> Score { scoring.score(word, @lexicons[..1]) }
