// Combining the confirmed edits with the picked choices.

import random
import ../core/doubts { Choice }
import ../core/edits { Edit }
import ./support/helpers {
  applied, choice_at, overlap, place_of, sample, span_of, three_doubts, two_doubts,
}
import ./support/homeworks { Entry, homework, propose_for }

test "confirmed edits and picks are combined in any order, and a pick replaces its word's edit" {
  proposal = sample().propose(two_doubts)
  (hands, knife) = (choice_at(proposal, 1, "рук"), choice_at(proposal, 0, "ніж"))
  confirmed = each(proposal.edits, proposal.edits.reversed(), proposal.edits + proposal.edits)
  expect applied(two_doubts, proposal.combine(confirmed, [hands, knife]))
    == "Я люблю ніж свою рук бабусю.".bytes
  expect applied(two_doubts, proposal.combine([], [knife])) == "Z k.,k. ніж cdj. her ,f,ec./".bytes
  expect proposal.combine(confirmed, []) == proposal.edits
  expect proposal.combine([], []) == []
}

test "two picks for one word are refused" {
  proposal = sample().propose(three_doubts)
  picked = [(0, "сумую"), (1, "рук"), (0, each("суму.", "сумую"))].map(
    ((at, word)) => choice_at(proposal, at, word)
  )
  expect proposal.combine([], picked) fails :second_pick(2)
}

test "a pick that wasn't offered is refused" {
  proposal = sample().propose(three_doubts)
  hands = choice_at(proposal, 1, "рук")
  python = Edit {
    start: span_of(three_doubts, "Python").start,
    before: "Python",
    after: "Знерщт",
    layout: "us",
    is_guess: true,
  }

  forged = each(
    Choice { change: python, word: "Знерщт" },
    Choice { change: proposal.edits[0], word: "Я" },
    Choice { ..hands, change: Edit { ..hands.change, after: "ніг" } },
    Choice { ..hands, change: Edit { ..hands.change, layout: "de" } },
  )

  expect proposal.combine([], [choice_at(proposal, 2, "45,"), forged]) fails :pick_not_offered(1)
}

test "an edit that wasn't offered is refused, even if a pick would take its place" {
  proposal = sample().propose(two_doubts)
  knife = choice_at(proposal, 0, "ніж")
  forged = each(
    knife.change,
    Edit { ..proposal.edits[2], after: "так" },
    Edit { ..proposal.edits[2], start: 0 },
  )
  expect proposal.combine([proposal.edits[0], forged], [knife]) fails :edit_not_offered(1)
}

test "any answers give just the words that were confirmed or picked, and can be undone" (
  answered: List<(Entry, Bool, u8?)>,
  seed: u64,
) {
  entries = answered.map(((entry, _, _)) => entry)
  (text, places) = homework(entries)
  proposal = propose_for(sample(), entries, 0)

  var confirmed = List<Edit>(), picked = List<Choice>(), expected: List<Text> = ["ghbdsn?"]
  for index, (entry, confirms, pick) in answered {
    var word = entry.written()
    if confirms
        and proposal.edits.first_where(change => overlap(place_of(change), places[index]))
          is some(change) {
      confirmed.push(change)
      word = edits.apply(word, [Edit { ..change, start: change.start - places[index].start }])
        .utf8_lossy()
    }

    if pick is some(number)
        and proposal.doubts.first_where(doubt => doubt.start == places[index].start)
          is some(doubt) {
      choice = doubt.choices[number % doubt.choices.size]
      picked.push(choice)
      word = choice.word
    }

    expected.push(word)
  }

  var rng = random.new(seed)
  rng.shuffle(edit confirmed)
  rng.shuffle(edit picked)
  expect applied(text, proposal.combine(confirmed, picked)).utf8_lossy().words().list().join(" ")
    == expected.join(" ")
}
