# relayout

A library for Go that recovers Ukrainian text typed under the wrong keyboard layout. It decides word by word, and leaves real foreign words, links and formulas alone.

    Z k.,k. cdj. ,f,ec./ Vb dbdxf'vj Python nf pyf'vj? oj E = mc^2
    Я люблю свою бабусю. Ми вивчаємо Python та знаємо, що E = mc^2

It only proposes edits. Your service keeps the submission, asks the pupil, and applies the edits that are confirmed.

## Build it, and try the demo
You need Stet, Go 1.22 and a C compiler.

    stet release relayout.stet --lib c -o go/lib
    cd go
    go run ./cmd/confirm cmd/confirm/homework.txt

The demo asks about each edit, and prints the result. With `-yes` before the file, it takes them all.

## Call it from Go
Add the package to your module with `go mod edit -require relayout@v0.0.0 -replace relayout=FOLDER/go`, where FOLDER is this one. This program runs here:

```go
package main

import (
	"fmt"
	"log"
	"os"

	"relayout"
)

func must[T any](value T, err error) T {
	if err != nil {
		log.Fatal(err)
	}
	return value
}

func source(path string) relayout.Source {
	return relayout.Source{Name: path, Text: string(must(os.ReadFile(path)))}
}

func main() {
	repairer := must(relayout.New(relayout.Config{
		UkrainianLayout: source("layouts/uk.txt"),
		UkrainianWords:  source("words/uk.txt"),
		OtherLayouts:    []relayout.Source{source("layouts/us.txt"), source("layouts/de.txt")},
		ForeignWords:    []relayout.Source{source("words/en.txt")},
	}))
	defer repairer.Close()

	typed := "Ghbdsn? cdsn!"
	proposal := must(repairer.Propose(typed))
	fmt.Println(proposal.Text) // Привіт, світ!

	confirmed := proposal.Edits[1:]
	edited := must(relayout.Apply(typed, confirmed))
	fmt.Println(edited)                                 // Ghbdsn? світ!
	fmt.Println(must(relayout.Undo(edited, confirmed))) // Ghbdsn? cdsn!
}
```

- Make one `Repairer`, and share it among goroutines.
- `Propose` takes two options. `Protect(spans...)` adds spans that mustn't change, and `SwitchPenalty(n)` sets what a change of layout costs. The default is 50, where 10 is one step of a word's commonness.
- Positions count bytes of the original text, which needn't be valid UTF-8.
- Give `Undo` exactly the edits that were applied. It can't always tell if some are missing, and may then undo the wrong word. To take back one edit, `Apply` the others to the original.
- An edit names the layout that it assumes. `IsGuess` marks a word that isn't in the Ukrainian list, and was judged by its spelling.
- A megabyte of text takes about a second. So does loading a list of two million words, which takes about 300 MB. A megabyte of bracketed capitals takes several seconds.

## Layout tables and word lists
Both are UTF-8. Blank lines, and lines that begin with `#`, are skipped.

**A layout** has a line for each key: its name, and then what it types alone, with Shift, with AltGr and with both, as in `KeyQ й Й`. Write `none` for a gap. A key needs the same name in every table. layouts/ has Ukrainian, US, German and Russian. Dead keys that combine with the next letter, as on a French keyboard, aren't supported.

A line such as `’ means '` gives a stand-in: a word processor may put the first character in place of the second, so it's read as that key. The US table says so for the four curled quotes. If you keep your own copy of that table, add those lines to it.

**A word list** has a word on each line, and then perhaps its commonness from 1 to 8, as in `мама 5`. That's its Zipf value: the logarithm of its uses in a billion words, so `і` is 7 and a rare word is 1 or 2. The default is 4. Case doesn't matter, and each inflected form needs its own line.

**The lists in words/ are only samples.** Supply real ones, with commonness if you can, since without it a short word that's in two lists is always a tie. Supply one for each language that pupils write. In particular, the Russian layout without a Russian list makes real Russian look mistyped.

## How it decides
Each word gets a cost as typed, and a cost as Ukrainian under each layout. A listed word costs less the more common it is, and an unlisted one is judged by its runs of three letters. The cheapest reading of the whole text wins, counting the penalty for each change of layout. NOTES.md has the finer rules.

## Limits
- A lone Latin letter beside an equation or an inequality stays, even if it was meant as a word. So the `s` in `z = 5 s f = 3` doesn't become `і`.
- Inline LaTeX can't run over a blank line. A `$` beside a number may be a price, so it has to be closed on its line.
- A smiley that stands alone stays, so `;)` never becomes the label `ж)`.
- On a German keyboard, `=` only becomes `)` after a listed word of four letters or more, in a bracket that began on the same line. So the labels `f=` and `1=` stay.

## What's proved
- **Key presses.** Each character of a replacement comes from the same key press as the character that it replaces, under the Ukrainian table and the supplied table that the edit names. A stand-in that this table gives, such as `’` for `'`, counts as its key's press. A layout has exactly the presses and the stand-ins that its table's lines give, with Caps Lock reversing Shift on letters. Whether a table matches a real keyboard can't be proved. The four in layouts/ are tested key by key.
- **Protected spans.** No edit touches one, whether you gave it or the library found it, and every byte outside the edits stays as it was. Finding links, formulas and smileys is only tested, and so is telling a German bracket from a formula's `=`.
- **Word lists.** Every list that you supply is used, and has exactly the words of its lines, each with the highest rating that a line gives it. Splitting a line into its word and its rating is only tested.
- **Foreign words.** If every run of letters that an edit replaces is in some list, then every run of letters in the replacement is in the Ukrainian list. A lone letter counts as listed. This doesn't cover a listed word that's joined to an unlisted one.
- **Ties.** If an edit replaces a listed word that has ordinary capitals, and at most quotes, brackets and sentence marks in their usual places, then the Ukrainian list rates each word of the replacement higher than any list rates the original. Other ties, such as between unlisted words, rest on the library's own scores. A replacement always scores strictly better, but that those scores are sensible is only tested.
- **Undo.** `Apply` accepts exactly the lists of edits that are in order and quote the text. `Undo` then succeeds, and returns the original bytes. A proposal's edits always form such a list, and so does any selection from them.

The claims about lists and ties share three helpers with the code, which are only tested: finding runs of letters, ignoring case, and telling ordinary capitals from odd ones. They speak of the text that an edit replaces, and it's only tested that this is a whole word, apart from marks at its edges. All of the claims are about calls that return, and a library that never proposed an edit would meet them.

## What's only tested
- That mistyped words are repaired at all, and into the right words, and that `IsGuess` marks the right edits.
- That links and formulas are found: each common ending, operator, function and LaTeX delimiter, generated formulas that combine them, variables that stand apart from an equation, and LaTeX among prices and line breaks, all in a mistyped passage. These are rules of thumb, which NOTES.md lists, so protect any span that you know of.
- That smileys stay, and that an `=` either becomes a German bracket or stays with its operand.
- That under the US layout, generated texts are repaired alike however their quotes are curled.
- That a properly typed text stays, with any lone letters, numbers and marks between its words.
- That ties stay in mixed capitals, with generated words under the US, German and Russian layouts.
- That the cheapest reading is found, by comparing with a search of every reading.
- The Go package, including calls from several goroutines, megabyte texts and a million-word list.

Before the rules for variables that stand apart, smileys, German brackets and curled quotes, it was also measured by hand on translated software messages, with rated lists of 5,600 to 9,300 words taken from other messages. Of 30,000 words mistyped under the US layout, it recovered 98.2%, left 1.3% and made 0.4% wrong changes. It recovered 96.7% under the German layout, and 94% under the Russian one. It changed 4 of 30,000 properly typed Ukrainian, English and German messages, and 12 of 10,000 Russian ones. It hasn't been tried on real homework.
