// Picks for everywhere.

import random
import ../core/doubts { Choice }
import ../core/edits { Edit }
import ../core/everywhere { Pick }
import ../core/spans { Span }
import ./support/helpers {
  after_answers, applied, choice_at, overlap, pick_everywhere, place_of, pointing_at, sample,
}
import ./support/homeworks { Closing, Entry, Marking, Opening, Stem, homework, propose_for }

const three_places = "Z k.,k. ceve. cdj. ceve. ,f,ec./\nceve."

test "a pick for everywhere repairs its word earlier, later and where it's no doubt" {
  proposal = sample().propose(three_places)
  expect proposal.doubts.map(doubt => doubt.start) == [8, 19]

  pick = pick_everywhere(proposal, each(0, 1), "сумую")
  expect after_answers(three_places, proposal, proposal.edits, [pick])
    == "Я люблю сумую свою сумую бабусю.\nсумую"
}

test "an ordinary pick repairs just its own place" {
  proposal = sample().propose(three_places)
  expect after_answers(three_places, proposal, proposal.edits, [
    Pick { choice: choice_at(proposal, 0, "сумую") },
  ]) == "Я люблю сумую свою ceve. бабусю.\nceve."
}

test "each place gets its own edit, with the pick's layout and its mark for a guess" {
  text = "Твыр\nПривыт Твыр свыт"
  proposal = sample().propose(text)
  expect proposal.doubts.size == 1

  picks = [pick_everywhere(proposal, 0, "Твір")]
  title = Edit { start: 0, before: "Твыр", after: "Твір", layout: "ru", is_guess: true }
  expect sample().combine(text, proposal, [], picks) == [title, Edit { ..title, start: 22 }]
  expect after_answers(text, proposal, [], picks) == "Твір\nПривыт Твір свыт"
}

test "a pick for everywhere takes the place of its word's edit at each place" {
  text = "Z k.,k. ys; cdj. ys; ,f,ec./"
  proposal = sample().propose(text)
  combined = sample().combine(text, proposal, proposal.edits, [pick_everywhere(proposal, 0, "ніж")])
  expect applied(text, combined) == "Я люблю ніж свою ніж бабусю.".bytes
  expect combined.map(change => change.after) == ["Я", "люблю", "ніж", "свою", "ніж", "бабусю."]
}

test "a pick for everywhere leaves a word with other capitals, marks or letters" {
  text = "Z k.,k. ceve. cdj. Ceve. (ceve.) ceve.nm ,f,ec./"
  proposal = sample().propose(text)
  expect after_answers(text, proposal, [], [pick_everywhere(proposal, 0, "сумую")])
    == "Z k.,k. сумую cdj. Ceve. (ceve.) ceve.nm ,f,ec./"
}

test "a pick for everywhere keeps the same marks at each place, and skips a word with a bad byte" {
  text = concat(["«her»\r\nZ k.,k. «her» cdj.\n", [0xff], "«her»\u{a0}«her»"])
  proposal = sample().propose(text)
  expect applied(
    text,
    sample().combine(text, proposal, [], [pick_everywhere(proposal, 0, "«рук»")]),
  ) == concat(["«рук»\r\nZ k.,k. «рук» cdj.\n", [0xff], "«her»\u{a0}«рук»"])
}

test "an ordinary pick wins at its place, in either order" {
  proposal = sample().propose(three_places)
  picks: List<Pick> = [
    pick_everywhere(proposal, 0, "сумую"),
    Pick { choice: choice_at(proposal, 1, "суму.") },
  ]
  expect after_answers(three_places, proposal, proposal.edits, each(picks, picks.reversed()))
    == "Я люблю сумую свою суму. бабусю.\nсумую"
}

test "two picks for everywhere for one word are refused, and so are any two for one doubt" {
  proposal = sample().propose(three_places)
  word = each("сумую", "суму.")
  other = each(pick_everywhere(proposal, 1, word), pick_everywhere(proposal, 0, word), Pick {
    choice: choice_at(proposal, 0, word),
  })

  picks: List<Pick> = [pick_everywhere(proposal, 0, "сумую"), other]
  expect sample()
    .combine(three_places, proposal, [], each(picks, picks.reversed())) fails :second_pick(1)
}

test "a pick for everywhere is refused at a place where it wasn't offered" {
  proposal = sample().propose(three_places)
  choice = choice_at(proposal, 0, "сумую")
  on_last_line = Choice { ..choice, change: Edit { ..choice.change, start: 33 } }
  picks = [Pick { choice: on_last_line, is_everywhere: true }]
  expect sample().combine(three_places, proposal, [], picks) fails :pick_not_offered(0)
}

test "answers are refused with a text that plainly isn't the proposal's" {
  text = "Z k.,k. ceve. cdj. $z$"
  proposal = sample().propose(text)
  other = each(proposal.text, copy text.bytes[..text.size - 1])
  expect sample().combine(other, proposal, [], []) fails :other_text
}

test "a pick for everywhere leaves its word in LaTeX, and where the school protects any of it" {
  text = "Z k.,k. ceve. cdj.\n$$ ceve. $$ ceve.\nceve."
  kept_dot = Span { start: text.size - 1, end: text.size }
  proposal = sample().propose(text, [kept_dot])
  expect after_answers(text, proposal, [], [pick_everywhere(proposal, 0, "суму.")])
    == "Z k.,k. суму. cdj.\n$$ ceve. $$ суму.\nceve."
}

test "a pick for everywhere leaves a formula or a smiley that isn't pointed at" {
  (text, part, word, expected) = each(
    ("8^30 8^30", "^", "8:30", "8:30 8^30"),
    (";) ;)", ";", "ж)", "ж) ;)"),
    ("f\nS = d e f\nf", "f", "а", "а\nS = d e f\nа"),
  )

  proposal = pointing_at(part, text)
  expect after_answers(text, proposal, [], [pick_everywhere(proposal, 0, word)]) == expected
}

test "a guess for a listed word only reaches the places that are pointed at" {
  (word, guess) = each(("Python", "Знерщт"), ("don‘t", "вщтєе"), ("...", "ююю"))
  text = "{word} ghbdsn {word}\n{word}"
  point_at = [Span { start: 0, end: 1 }, Span { start: text.size - 1, end: text.size }]
  proposal = sample().propose(text, point_at: point_at)
  expect after_answers(text, proposal, [], [pick_everywhere(proposal, 0, guess)])
    == "{guess} ghbdsn {word}\n{guess}"
}

test "any other pick for a word that's pointed at reaches the places that aren't" {
  (word, meant) = each(("Itdxtyrj", "Шевченко"), ("her", "рук"))
  text = "{word}\n{word}"
  proposal = pointing_at(word, text)
  expect after_answers(text, proposal, [], [pick_everywhere(proposal, 0, meant)])
    == "{meant}\n{meant}"
}

type Answer = declined | confirmed | picked(u8) | picked_everywhere(u8)

// An entry that repeats one of a few words. A pupil who picks there also confirms the word's edit.
type Place { word: u8, marking: Marking, ends_line: Bool, answer: Answer }

test "any picks for everywhere give the words that a slow model does, and can be undone" (
  vocabulary: [(Opening, Stem, Closing); 3],
  answered: List<Place>,
  seed: u64,
) {
  entries = answered.map(place => {
    (opening, stem, closing) = vocabulary[place.word % 3]
    Entry { opening, stem, closing, marking: place.marking, ends_line: place.ends_line }
  })

  repairer = sample()
  (text, places) = homework(entries)
  proposal = propose_for(repairer, entries, 0)

  // What each word becomes by its own answer, and the picks with the indexes of their entries.
  var expected = entries.map(entry => entry.written())
  var confirmed = List<Edit>(), picks = List<(Size, Pick)>(), refused = List<Pick>()
  for index, place in answered {
    if place.answer == :declined { continue }
    if proposal.edits.first_where(change => overlap(place_of(change), places[index]))
        is some(change) {
      confirmed.push(change)
      own = Edit { ..change, start: change.start - places[index].start }
      expected[index] = edits.apply(entries[index].written(), [own]).utf8_lossy()
    }

    doubt = proposal.doubts.first_where(doubt => doubt.start == places[index].start) else continue
    (number, is_everywhere) = match place.answer {
      :picked(number) => (number, false)
      :picked_everywhere(number) => (number, true)
      else => continue
    }

    pick = Pick { choice: doubt.choices[number % doubt.choices.size], is_everywhere }
    if is_everywhere
        and picks.any(
          ((at, other)) => other.is_everywhere and entries[at].written() == doubt.word
        ) {
      refused.push(pick)
    } else {
      picks.push((index, pick))
      expected[index] = pick.choice.word
    }
  }

  for (at, pick) in picks {
    for index, entry in entries {
      if not pick.is_everywhere or entry.written() != entries[at].written() { continue }
      if picks.any(((other, _)) => other == index) { continue }
      if proposal.protected.any(span => overlap(span, places[index])) { continue }
      if entry.is_listed() and pick.choice.change.is_guess and entry.marking != :pointed_at {
        continue
      }

      expected[index] = pick.choice.word
    }
  }

  var rng = random.new(seed), shuffled = picks.map(((_, pick)) => pick)
  rng.shuffle(edit confirmed)
  rng.shuffle(edit shuffled)
  edited = applied(text, repairer.combine(text, proposal, confirmed, shuffled))
  expect edited.utf8_lossy().words().list()[1..].join(" ") == expected.join(" ")
  for pick in refused {
    expect repairer.combine(text, proposal, confirmed, shuffled + [pick]) fails :second_pick(
      shuffled.size
    )
  }
}
