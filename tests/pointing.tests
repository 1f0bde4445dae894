// Words that the pupil points at.

import ../core/latex
import ../core/spans { Span }
import ../relayout { BadSpan, default_switch_penalty }
import ./support/helpers {
  fixed, offers, offers_in, overlap, place_of, pointing_at, sample, span_of,
}
import ./support/homeworks { Entry, homework, propose_for }

test "a word that's pointed at is no formula, and is read under every layout" {
  proposal = pointing_at("^", "Z k.,k. cdj. ,f,ec. j 8^30 cdsn")
  expect proposal.text == "Я люблю свою бабусю о 8^30 світ".bytes
  expect proposal.protected == []
  expect offers_in(proposal) == ["8^30 → 8:30 us | 8'30 de"]
}

test "a listed word that's pointed at is offered guesses, even on a line with no edits" {
  proposal = pointing_at("Python", "Python")
  expect proposal.text == "Python".bytes
  expect offers_in(proposal) == ["Python → Знерщт us? | Зяерщт de?"]
}

test "a word that's pointed at makes no formula of its neighbours" {
  text = "Ghbdsn vfvf\n1= Y k.,k. cdj. ,f,ec.-"
  expect fixed(text) == "Привіт мама\n1= Y люблю свою бабусю."
  expect offers(text) == []

  proposal = pointing_at("1=", text)
  expect proposal.text == "Привіт мама\n1= Я люблю свою бабусю.".bytes
  expect offers_in(proposal) == ["1= → 1) de"]
}

test "the rest of a formula stays if it's one without the word that's pointed at" {
  expect pointing_at("e", "Ghbdsn S = d e f cdsn").text == "Привіт S = d e а світ".bytes
  expect pointing_at("f", "Ghbdsn z = f + d cdsn").text == "Привіт z = f + d світ".bytes
}

test "a short word that's pointed at parts a letter from the LaTeX after it" {
  expect pointing_at("f", "Ghbdsn z f $z = 5$").text == "Привіт я f $z = 5$".bytes
}

test "a word that's pointed at gets no edit, and so makes no doubts of the others on its line" {
  proposal = pointing_at("g", "ghbdsn her")
  expect proposal.edits == []
  expect offers_in(proposal) == ["ghbdsn → привіт us"]
  expect pointing_at("g", "ghbdsn z").text == "ghbdsn я".bytes
}

test "pointing at a German bracket's `=` doesn't make it a formula's" {
  proposal = pointing_at("=", "öbnny )wt vfvf= s nfnj")
  expect proposal.text == "життя (це vfvf= і тато".bytes
  expect offers_in(proposal) == ["vfvf= → мама) de | мама= us"]
}

test "pointing at LaTeX, a link or a protected word does nothing" {
  (text, parts): (Str, List<Str>) = each(
    ("Z k.,k. $z f$ cdj. https://ghbdsn.ua her ,f,ec./", ["her", "$z f$", "https://ghbdsn.ua"]),
    // Each of these makes a formula of its neighbours.
    ("Z k.,k. z = f cdj. $z = 5$ s cdsn https://ghbdsn.ua/?q= z cdsn", ["=", "$z = 5$", "?q="]),
  )

  (protect, point_at) = ([span_of(text, parts[0])], parts.map(part => span_of(text, part)))
  proposal = sample().propose(text, protect, point_at: point_at)
  expect proposal == sample().propose(text, protect)
  expect proposal.doubts == []
}

test "pointing at no byte of any word does nothing" {
  (start, end) = each((2, 2), (6, 7), (11, 11))
  expect sample().propose("ghbdsn 8^30", point_at: [Span { start, end }])
    == sample().propose("ghbdsn 8^30")
}

test "a span that's pointed at is refused if it isn't inside the text" {
  (start, end) = each((-1, 1), (2, 1), (0, 4), (Int.min_value(), Int.max_value()))
  point_at = [Span { start: 0, end: 3 }, Span { start, end }]
  expect sample().propose("abc", point_at: point_at) fails BadSpan { index: 1 }
  expect sample().propose("abc", point_at[..1], point_at: point_at) fails BadSpan { index: 2 }
}

test "any word that's pointed at gets no edit, and is only protected if something outranks that" (
  entries: List<Entry>,
) {
  (text, places) = homework(entries)
  proposal = propose_for(sample(), entries, default_switch_penalty)
  for index, entry in entries {
    if entry.marking != :pointed_at { continue }
    is_outranked = entry.stem == :link or latex.find(text).any(span => overlap(span, places[index]))
    expect proposal.protected.any(span => overlap(span, places[index])) == is_outranked
    expect not proposal.edits.any(change => overlap(place_of(change), places[index]))
  }
}

test "pointing at any ordinary words leaves every other edit as it was" (
  entries: List<Entry>,
  penalty: u8,
) {
  (text, places) = homework(entries)
  before = sample().propose(text, [], penalty)

  var point_at = List<Span>()
  for index, entry in entries {
    if entry.marking != :pointed_at { continue }
    if not before.protected.any(span => overlap(span, places[index])) {
      point_at.push(places[index])
    }
  }

  expect sample().propose(text, [], penalty, point_at).edits
    == before.edits.filter(change => not point_at.any(span => overlap(span, place_of(change))))
}

test "pointing at any protected word of the school's, or any link, changes nothing" (
  entries: List<Entry>,
) {
  unpointed = entries.map(entry => match entry.marking {
    :both => Entry { ..entry, marking: :school_protected }
    :pointed_at if entry.stem == :link => Entry { ..entry, marking: :plain }
    else => entry
  })

  expect propose_for(sample(), entries, default_switch_penalty)
    == propose_for(sample(), unpointed, default_switch_penalty)
}
