// The `)` and `=` that a German keyboard types for round brackets.

import ../core/keyboards { Keyboard }
import ../core/letters
import ../core/samples
import ../core/spans { Span }
import ../relayout { Repairer, Source }
import ./support/helpers { fixed, in_passage, ru, sample, uk, us, with_words }

test "an `=` closes a German bracket that began in its word, or earlier on its line" {
  (typed, meant) = each(
    (")vfvf= s nfnj", "(мама) і тато"),
    (")wt vfvf=_ s nfnj", "(це мама), і тато"),
    (")wt vfvf=. S nfnj", "(це мама). І тато"),
    (")wt )vfvf= s nfnj= d", "(це (мама) і тато) в"),
    (")wt z= 5 vfvf= s", "(це z= 5 мама) і"),
    ("))vfvf= nfnj= s", "((мама) тато) і"),
    (")z = 5 wt ajhvekf= s", ")z = 5 це формула) і"),
    ("2(3 )wt vfvf=", "2(3 (це мама)"),
    (")üks,= s )Rb+d=", "(хліб) і (Київ)"),
  )

  expect fixed("Ghbdsn {typed}") == "Привіт {meant}"
}

test "every other `=` is a formula's" {
  (typed, meant) = each(
    ("vfvf= 5", "vfvf= 5"),
    (")wt z= 5", "(це z= 5"),
    (")wt f= 1=", "(це f= 1="),
    (")wt ghj= s", "(це ghj= s"),
    (")wt xbnfkf= s", "(це xbnfkf= s"),
    (")wt\nvfvf= s", "(це\nvfvf= s"),
    (")vfvf= nfnj= s", "(мама) nfnj= s"),
    (")wt vfvf=5", "(це vfvf=5"),
    (")wt vfvf== s", "(це vfvf== s"),
    (")wt vfvf2= s", "(це vfvf2= s"),
    (")wt f(d(e(s= 5", "(це f(d(e(s= 5"),
    ("( z + f ) vfvf= s", "( z + f ) vfvf= s"),
  )

  expect in_passage(typed) == meant
}

test "an `=` that isn't repaired as a bracket keeps its operand" {
  // The words around it show that the layout isn't German.
  expect fixed(";bnnz? )wt vfvf= z ;bnnz?") == "життя, )це vfvf= z життя,"

  // No supplied layout types it for a bracket.
  repairer = Repairer(uk, Source { name: "words", text: samples.uk_words }, [us, ru], [])
  expect fixed("Ghbdsn )vfvf= z cdsn", repairer) == "Привіт )vfvf= z світ"

  // The caller protects it.
  expect sample().propose("öbnny )vfvf= s öbnny", [Span { start: 8, end: 9 }]).text
    == "життя )vfvf= s життя".bytes
}

test "what may close a bracket only joins a letter to an equation if LaTeX covers its start" {
  // The `s` stays either way, but if it isn't joined at first, it tips the word before it.
  expect fixed("DJ s )$$vfvf= z = 5 $$") == "DJ s )$$vfvf= z = 5 $$"
  expect fixed("DJ s )vfvf=$$ z = 5 $$") == "ВО s )vfvf=$$ z = 5 $$"
}

test "every sample word of four letters or more is recovered before a German bracket" {
  repairer = with_words(samples.uk_words, samples.en_words.replace("\nhere 6\n", "\n"))
  (opening, mark) = (each("(", "(це "), each("", ".", ",", "?", "!", ":", ";", "..."))
  for line in samples.uk_words.lines()[1..] {
    (word, _) = line.cut(' ')
    if word.char_list().count(letters.is_letter) < 4 { continue }
    meant = "життя {opening}{word}){mark} і хліб"
    expect fixed(Keyboard.de.mistyped(meant), repairer) == meant
  }
}

table Bracketed | written: Str {
  opener        | ")wt"
  closer        | "vfvf="
  both          | ")üks,=_"
  unlisted      | "xbnfkf="
  variable      | "z"
  operator      | "+"
  us_word       | "[ks,"
  german_word   | "öbnny"
  english       | "hello"
  line          | "\n"
}

test "any `=` either becomes a bracket, or stays with the variable after it" (
  parts: List<Bracketed>,
  penalty: u8,
) {
  typed = parts.map(part => part.written).join(" ")
  repaired = sample().propose(typed, [], penalty).text.utf8_lossy().split(' ').list()
  for index, part in parts {
    if not part.written.has('=') { continue }
    if repaired[index] != part.written {
      expect ["мама)", "(хліб),"].has(repaired[index])
    } else if part != :both and parts.get(index + 1) == :variable {
      expect repaired[index + 1] == "z"
    }
  }
}
