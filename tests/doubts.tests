// Which words are doubts, and which choices they get.

import unicode
import ../core/doubts { Choice, Doubt }
import ../core/edits { Edit }
import ../core/keyboards { Keyboard }
import ../core/lexicon { Lexicon }
import ../core/samples
import ../core/scoring
import ../core/spans { Span }
import ../core/spelling { Cost }
import ../relayout { Repairer, Source }
import ./support/helpers {
  de, fixed, offers, offers_in, overlap, place_of, pointing_at, sample, span_of, three_doubts,
  two_doubts, uk, us,
}
import ./support/homeworks { Entry, homework, propose_for }

test "a word that's left on a repaired line is a doubt, and stays as it is" {
  expect fixed(three_doubts) == "Я люблю ceve. свою her мама Python тато 45? бабусю."
  expect offers(three_doubts) == ["ceve. → сумую us? | суму. us?", "her → рук us", "45? → 45, us"]
}

test "a word is a doubt if its edit keeps a mark whose key types a letter" {
  expect fixed(two_doubts) == "Я люблю ні; свою her бабусю."
  expect offers(two_doubts) == ["ys; → ніж us?", "her → рук us"]
  expect offers("ghbdsn,") == ["ghbdsn, → привітб us?"]
  expect offers("“ghbdsn”") == ["“ghbdsn” → ЄпривітЄ us?"]
  expect offers("ghbdsn,🙂") == ["ghbdsn,🙂 → привітб🙂 us?"]
}

test "only the likeliest reading that keeps marks counts, even if it's the word's edit" {
  expect fixed("Z k.,k. «ys;» cdj.") == "Я люблю «ні;» свою"
  expect offers("Z k.,k. «ys;» cdj.") == []
}

test "a word is no doubt if its edit keeps only other marks" {
  // The German key for `"` types just that, though the US one types `Є`.
  expect offers(each("«ghbdsn?»", "ghbdsn? cdsn", "[ks,\nöbnny\n«üks,\"»")) == []
}

test "a doubt says where its word is, and a choice says what it replaces" {
  whole = Edit { start: 12, before: "ceve.", after: "сумую", layout: "us", is_guess: true }
  part = Edit { ..whole, before: "ceve", after: "суму" }
  choices: List<Choice> = [
    Choice { change: whole, word: "сумую" },
    Choice { change: part, word: "суму." },
  ]
  expect sample().propose("Я ghbdsn \t ceve.").doubts
    == [Doubt { start: 12, word: "ceve.", choices }]
}

test "a line with no edits has no doubts" {
  expect offers("Моя мама читає her ceve. 45?") == []
  expect offers("Z k.,k. cdj. ,f,ec./\nher ceve.") == []
  expect offers("her ceve.\r\nZ k.,k. cdj. ,f,ec./") == []
}

test "a protected word is no doubt" {
  text = "Z k.,k. 8^30 cdj. z = f ,f,ec. https://ghbdsn.ua :) her cdsn"
  expect sample().propose(text, [span_of(text, "her")]).doubts == []
  expect offers(text) == ["her → рук us"]

  // These only turn out to be a formula once the bracket isn't repaired.
  expect offers(";bnnz? )wt vfvf= z ;bnnz?") == []
}

test "a word is read under each layout that an edit on its line names" {
  expect offers("Привыт Твыр свыт") == ["Твыр → Твір ru?"]
  expect offers("Привыт свыт her") == []
  expect offers("45? ;bnnz k.,k.\n45? öbnny üks,") == ["45? → 45, us", "45? → 45_ de"]
  expect offers("öbnny üks, hello her 45? hello ;bnnz [ks,")
    == ["her → рук us", "45? → 45, us | 45_ de"]
}

test "a listed word is offered no guess, but any other word is" {
  expect offers("ghbdsn Python don‘t here‘z ... hello,") == []
  expect offers("ghbdsn Python Itdxtyrj Python xbnf.cz wt+f")
    == ["Itdxtyrj → Шевченко us?", "xbnf.cz → читаюся us?", "wt+f → це+а us"]
}

test "the likeliest choice comes first, whichever layout gives it" {
  expect offers_in(pointing_at("v", "vjy")) == ["vjy → моя de | мон us?"]
  expect offers_in(pointing_at("v", "vfvf.")) == ["vfvf. → мама. us | мамаю us?"]

  // Keeping the quote would be likelier, but the US layout has to read it as a key.
  expect offers_in(pointing_at("v", "vfvf’")) == ["vfvf’ → мамає us? | мама’ de"]
}

test "of two layouts that give the same word, the one that was supplied first is named" {
  repairer = Repairer(uk, Source { name: "words", text: samples.uk_words }, [de, us], [])
  expect offers_in(repairer.propose("her", point_at: [Span { start: 0, end: 1 }]))
    == ["her → рук de"]
  expect offers_in(pointing_at("h", "her")) == ["her → рук us"]
}

type ModelReading { word: Text, keyboard: Keyboard, cost: Cost, is_guess: Bool }

// A slow model of an entry's readings on a real keyboard: whole, and then the likeliest with a mark
// kept.
fn model_readings(entry: Entry, keyboard: Keyboard, ukrainian: [Lexicon]) -> List<ModelReading> {
  typed = entry.written()
  (opening, closing) = (entry.opening.written, entry.closing.written)
  last_marks = if entry.stem == :sign { "={closing}" } else { "{closing}" }
  var whole = List<ModelReading>(), kept = List<ModelReading>()
  for caps_lock in [false, true] {
    if caps_lock and entry.stem != :capitals { continue }
    for head in ["", opening] {
      for tail in ["", closing, last_marks[..]] {
        middle = typed[head.size..typed.size - tail.size]
        if not keyboard.pressed(middle).chars.all(symbol => keyboard.symbols().has(symbol)) {
          continue
        }

        is_enclosed = not head.is_empty() and not tail.is_empty()
        if not is_enclosed
            and keyboard.pressed(head + tail).chars.any(mark => mark is '[' | '\'' | '=') {
          continue
        }

        word = "{head}{keyboard.meant(middle, caps_lock)}{tail}"
        score = scoring.score(
          "{keyboard.pressed(head)}{keyboard.meant(middle, caps_lock)}{keyboard.pressed(tail)}",
          ukrainian,
        )
        reading = ModelReading {
          word,
          keyboard,
          cost: score.cost,
          is_guess: score.standing != :listed,
        }

        if middle == typed {
          whole.push(reading)
        } else {
          kept.push(ModelReading { ..reading, cost: score.cost + 30 })
        }
      }
    }
  }

  [whole, kept].filter_map(found => found.min_by(reading => reading.cost))
}

// A slow model of an unprotected entry's choices, given its own edit and those of its line.
fn model_choices(
  entry: Entry,
  place: Span,
  line_edits: [Edit],
  ukrainian: [Lexicon],
) -> List<ModelReading> {
  typed = entry.written()
  var taken: List<Text> = [typed]
  if line_edits.first_where(change => overlap(place_of(change), place)) is some(change) {
    (head, tail) =
      (typed[..change.start - place.start], typed[place_of(change).end - place.start..])
    keyboard = Keyboard.from_name(change.layout) else panic("it's a supplied layout")
    if not keyboard.meant(head + tail).chars.any(unicode.is_letter) { return [] }
    taken.push("{head}{change.after}{tail}")
  }

  is_pointed = entry.marking == :pointed_at
  var choices = List<ModelReading>()
  for keyboard in [Keyboard.us, :de, :ru] {
    if not is_pointed and not line_edits.any(change => change.layout == keyboard.name) { continue }
    for reading in model_readings(entry, keyboard, ukrainian) {
      if taken.has(reading.word) or (reading.is_guess and entry.is_listed() and not is_pointed) {
        continue
      }

      taken.push(reading.word)
      choices.push(reading)
    }
  }

  choices.sorted_by(reading => reading.cost)
}

test "any homework has the doubts and choices that a slow model gives" (
  entries: List<Entry>,
  penalty: u8,
) {
  ukrainian = [Lexicon.parse("uk", samples.uk_words)]
  (text, places) = homework(entries)
  proposal = propose_for(sample(), entries, penalty)
  for index, entry in entries {
    place = places[index]
    line = text.bytes[..place.start].count(byte => byte == '\n')
    line_edits = proposal.edits.filter(
      change => text.bytes[..change.start].count(byte => byte == '\n') == line
    )
    is_protected = proposal.protected.any(span => overlap(span, place))
    modeled: List<ModelReading> = if is_protected or entry.stem == :latex {
      []
    } else {
      model_choices(entry, place, line_edits, ukrainian)
    }

    var expected =
      modeled.map(reading => (reading.word, "{reading.keyboard.name}", reading.is_guess))
    var offered = proposal.doubts
      .filter(doubt => doubt.start == place.start and doubt.word == entry.written())
      .flat_map(doubt => doubt.choices)
      .map(choice => (choice.word, choice.change.layout, choice.change.is_guess))

    // The model leaves out that a layout can't come first by keeping a curled quote.
    if entry.opening == :curled or entry.closing == :curled {
      expected.sort()
      offered.sort()
    }

    expect offered == expected
  }

  expect proposal.doubts.all(
    doubt => places.any(place => place.start == doubt.start) and not doubt.choices.is_empty()
  )
}
