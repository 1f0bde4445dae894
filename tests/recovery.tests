// Recovering mistyped words, with their punctuation and capitals, under each layout.

import unicode
import ../core/edits { Edit }
import ../core/keyboards { Keyboard }
import ../core/samples
import ../relayout { Repairer, Source }
import ./support/alphabets { Stroke }
import ./support/helpers { Passage, Wrong, de, fixed, in_passage, ru, sample, uk, us, with_words }

test "a mistyped passage is recovered, with the punctuation keys that stand for letters" {
  expect fixed("Ghbdsn? cdsn! Z k.,k. cdj. ,f,ec./") == "Привіт, світ! Я люблю свою бабусю."
  expect fixed("Wt vjz csv`z? f wt ]] [ks,/") == "Це моя сім'я, а це її хліб."
  expect fixed(`;bnnz ' \fyjr @Erhf]yf@`) == "життя є ґанок \"Україна\""
}

test "punctuation at a word's edge stays if it reads better as it is" {
  expect fixed("Ghbdsn, cdsn.") == "Привіт, світ."
  expect fixed("Z k.,k., cdj. [ks,...") == "Я люблю, свою хліб..."
  expect fixed("\",f,ecz\" «vfvf» nfnj🙂🙂🙂🙂🙂") == "\"бабуся\" «мама» тато🙂🙂🙂🙂🙂"
  expect sample().propose("«ghbdsn»").edits
    == [Edit { start: 2, before: "ghbdsn", after: "привіт", layout: "us" }]
}

test "a bracket or a quote only stays if it has a partner" {
  expect fixed("[ghbdsn] 'cdsn'") == "[привіт] 'світ'"
  expect fixed("ghbdsn vfvf[") == "привіт мамах"
}

test "each supplied layout is recognized" {
  expect fixed("Y k.,k. Erhf+ze_ öbnny s üks,-") == "Я люблю Україну, життя і хліб."
  expect fixed("Привыт, свыт! Це Украъна.") == "Привіт, світ! Це Україна."
}

test "the decision is made word by word" {
  expect fixed("Z dbdxf. Python d irjks") == "Я вивчаю Python в школі"
  expect fixed("Моя vfvf каже hello") == "Моя мама каже hello"
  expect fixed("Hello world\r\n\tghbdsn  cdsn\n") == "Hello world\r\n\tпривіт  світ\n"
}

test "an edit says where it is, which layout it assumes, and whether it's a guess" {
  expect sample().propose("Я ghbdsn xbnfkf").edits == [
    Edit { start: 3, before: "ghbdsn", after: "привіт", layout: "us", is_guess: false },
    Edit { start: 10, before: "xbnfkf", after: "читала", layout: "us", is_guess: true },
  ]
}

test "capitals are recovered whether they came from Shift or Caps Lock" {
  expect fixed("LJVFIYZ HJ<JNF") == "ДОМАШНЯ РОБОТА"
  expect fixed("LJVFIYZ HJ,JNF/ [KS,") == "ДОМАШНЯ РОБОТА. ХЛІБ"
}

test "Caps Lock is recognized when only one of a word's keys is a letter on the wrong layout" {
  expect fixed("WT ];F? ,J WT [KS,") == "ЦЕ ЇЖА, БО ЦЕ ХЛІБ"
}

type Capitals = List<Stroke> where 2 <= it.size <= 4

test "a listed word that shows Caps Lock comes back in capitals" (
  keyboard: Wrong,
  picks: Capitals,
) {
  alphabet = Keyboard.uk.symbols().filter(unicode.is_upper)
  meant = Text.from_chars(picks.map(pick => alphabet[pick]))
  typed = keyboard.mistyped(meant, caps_lock: true)
  layout = [us, de, ru][Int(keyboard)]
  proposal =
    Repairer(uk, Source { name: "words", text: "{meant} 8" }, [layout], []).propose(typed, [], 0)

  // A capital at the start may have come from Shift, and some words are formulas.
  if typed.char_list()[1..].any(unicode.is_upper) and proposal.protected.is_empty() {
    expect proposal.text.utf8_lossy() == meant
  }
}

test "every sample word of four letters or more is recovered, with any punctuation after it" {
  // `here` is the one English sample that's more common than its Ukrainian reading.
  repairer = with_words(samples.uk_words, samples.en_words.replace("\nhere 6\n", "\n"))
  passage = Passage { before: "привіт ", after: " світ" }
  mark = each("", ".", ",", "?", "!", ":", ";")
  for line in samples.uk_words.lines()[1..] {
    (word, _) = line.cut(' ')
    if word.char_count() < 4 { continue }
    meant = "{word}{mark}"
    expect in_passage(Keyboard.us.mistyped(meant), repairer, passage) == meant
  }
}

test "every sample word of five letters or more is recovered from a German keyboard" {
  repairer = sample()
  caps_lock = each(false, true)
  for line in samples.uk_words.lines()[1..] {
    (word, _) = line.cut(' ')
    if word.char_count() < 5 { continue }
    phrase = "життя {word}, хліб."
    meant = if caps_lock { unicode.upper(phrase) } else { phrase }
    expect fixed(Keyboard.de.mistyped(meant, caps_lock), repairer) == meant
  }
}
