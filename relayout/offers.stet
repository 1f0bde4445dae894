// Finds the words that may still be wrong, and the choices to offer for them.

part of relayout

// The doubts among a text's unprotected words, given its edits, and the starts of the words that
// are pointed at.
fn Repairer.doubts_among(
  self,
  text: [u8],
  open_words: [Word],
  changes: [Edit],
  pointed: Set<Size>,
) -> List<Doubt> {
  claim every doubt in result { @is_fair(doubt, pointed) }
  claim doubts.are_among(result, open_words)
  claim if words.are_in_order(text, open_words) { doubts.are_in_order(result) }

  var found = List<Doubt>(), line_end = 0, line_layouts = Set<Str>()
  for word in open_words {
    if word.start >= line_end {
      line_end = word.start + text[word.start..].find_or_end('\n')
      line_layouts = Set<Str>()
      for change in edits.starting_in(changes, word.start, line_end) {
        line_layouts.add(change.layout)
      }
    }

    is_pointed = pointed.has(word.start)
    if line_layouts.is_empty() and not is_pointed { continue }
    var proposed: Text = word.text
    if edits.starting_in(changes, word.start, word.end()) is [change] {
      if not @may_lose_letter(word, change) { continue }
      proposed = readings.edited_word(word, change)
    }

    choices = @choices_for(word, line_layouts, is_pointed).filter(choice => choice.word != proposed)
    if not choices.is_empty() {
      found.push(Doubt { start: word.start, word: word.text, choices })
    }
  }

  found
}

fn Repairer.may_lose_letter(self, word: Word, change: Edit) -> Bool {
  @mappings.any(
    mapping => mapping.wrong.name == change.layout
      and readings.keeps_letter_key(word, change, mapping)
  )
}

// The other words that this one may be, likeliest first. Unless it's pointed at, it's only read
// under the layouts that its line's edits name.
fn Repairer.choices_for(
  self,
  word: Word,
  line_layouts: Set<Str>,
  is_pointed: Bool,
) -> List<Choice> {
  claim every choice in result { @may_offer(word, choice, is_pointed) }

  by_layout = @mappings.map(mapping => {
    if not is_pointed and not line_layouts.has(mapping.wrong.name) { return List<Reading>() }
    Edges.all.filter_map(edges => readings.best_reading(word, mapping, @lexicons[..1], edges))
  })

  rivals: List<Reading?> = by_layout.map(own => own.min_by(reading => reading.cost))

  var ranked = List<(Cost, Choice)>()
  for own in by_layout {
    invariant every entry in ranked { @may_offer(word, entry.1, is_pointed) }

    for reading in own {
      meant = readings.edited_word(word, reading.change)
      if meant == word.text or ranked.any(((_, earlier)) => earlier.word == meant) { continue }
      if not is_pointed and @guesses_at_listed(reading.change) { continue }
      ranked.push(
        (@cost_among(word, reading, rivals), Choice { change: reading.change, word: meant })
      )
    }
  }

  ranked.sort_by(((cost, _)) => cost)
  ranked.map(((_, choice)) => choice)
}

fn Repairer.guesses_at_listed(self, change: Edit) -> Bool {
  claim result or @respects_lists(change)

  @score_as_typed(change.before).standing == :listed
    and @score_as_ukrainian(change.after).standing != :listed
}

// The choices that are picked for everywhere, and put a guess in place of a listed word.
fn Repairer.guesses_at_listed_among(self, picks: [Pick]) -> Set<Choice> {
  claim every pick in picks {
    if pick.is_everywhere and not result.has(pick.choice) { @respects_lists(pick.choice.change) }
  }

  claim every pick in picks {
    if result.has(pick.choice) { @guesses_at_listed(pick.choice.change) }
  }

  var found = Set<Choice>()
  for pick in picks {
    if pick.is_everywhere and @guesses_at_listed(pick.choice.change) { found.add(pick.choice) }
  }

  found
}
