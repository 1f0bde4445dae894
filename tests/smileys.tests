// Smileys that are typed with marks, such as `:)`.

import ../core/samples
import ./support/helpers { Wrong, fixed, in_passage, offers_in, pointing_at, with_words }

test "a smiley stays, and doesn't interrupt a passage" {
  expect in_passage("vfvf :) z") == "мама :) я"
  expect in_passage(";)") == ";)"
  expect in_passage("<3") == "<3"
}

test "a smiley's keys are read as usual in any other word" {
  (typed, meant) = each(("^)", ":)"), ("(nt;)", "(теж)"), (":bnnz", "Життя"), ("z <3", "z <3"))
  expect in_passage(typed, with_words("{samples.uk_words}теж", "")) == meant
}

test "a smiley that's pointed at is a word" {
  proposal = pointing_at(";)", "ghbdsn ;) z")
  expect proposal.text == "привіт ;) я".bytes
  expect proposal.protected == []
  expect offers_in(proposal) == [";) → ж) us | Б( de"]
}

const smileys: List<Str> = ":) :( ;) :-) :-( ;-) :D :P <3".words().list()

test "any smileys stay, and the passage goes on around them" (
  keyboard: Wrong,
  first: List<u8>,
  last: List<u8>,
) {
  before = first.map(pick => smileys[pick % smileys.size]).join(" ")
  after = last.map(pick => smileys[pick % smileys.size]).join(" ")

  // The lone letter is only repaired as part of the passage. Before `<3`, it would be a variable.
  (opening, letter) = (keyboard.mistyped("її привіт"), keyboard.mistyped("і"))
  ending = if after.starts_with("<3") { ":) {after}" } else { after }
  expect fixed("{opening} {before} {letter} {ending}") == "її привіт {before} і {ending}"
}
