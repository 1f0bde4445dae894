# relayout

A library for Go that recovers Ukrainian text typed under the wrong keyboard layout. It decides word by word, and leaves real foreign words, links and formulas alone.

    Z k.,k. cdj. ,f,ec./ Vb dbdxf'vj Python nf pyf'vj? oj E = mc^2
    Я люблю свою бабусю. Ми вивчаємо Python та знаємо, що E = mc^2

It only proposes edits, and offers choices for the words that may still be wrong. Your service keeps the submission, asks the pupil, and applies the edits that are confirmed and the choices that are picked.

## Build it, and try the demo
You need Stet, Go 1.22 and a C compiler.

    stet release relayout.stet --lib c -o go/lib
    cd go
    go run ./cmd/confirm cmd/confirm/homework.txt

The demo asks about each edit, then about each doubt, and prints the result. Answer a doubt with a choice's number, or with nothing to pick none. A number followed by `!`, such as `1!`, picks for everywhere, and the later doubts about that word aren't asked. Try it on cmd/confirm/repeated.txt. With `-yes` before the file, it takes every edit and picks nothing. To point at a word, wherever it is in the text, give it whole after `-point`, which may be repeated:

    go run ./cmd/confirm -point '8^30' cmd/confirm/doubtful.txt

## Call it from Go
Add the package to your module with `go mod edit -require relayout@v0.0.0 -replace relayout=FOLDER/go`, where FOLDER is this one. This program runs here:

```go
package main

import (
	"fmt"
	"log"
	"os"

	"relayout"
)

func must[T any](value T, err error) T {
	if err != nil {
		log.Fatal(err)
	}
	return value
}

func source(path string) relayout.Source {
	return relayout.Source{Name: path, Text: string(must(os.ReadFile(path)))}
}

func main() {
	repairer := must(relayout.New(relayout.Config{
		UkrainianLayout: source("layouts/uk.txt"),
		UkrainianWords:  source("words/uk.txt"),
		OtherLayouts:    []relayout.Source{source("layouts/us.txt"), source("layouts/de.txt")},
		ForeignWords:    []relayout.Source{source("words/en.txt")},
	}))
	defer repairer.Close()

	typed := "Ghbdsn? cdsn!"
	proposal := must(repairer.Propose(typed))
	fmt.Println(proposal.Text) // Привіт, світ!

	confirmed := proposal.Edits[1:]
	edited := must(relayout.Apply(typed, confirmed))
	fmt.Println(edited)                                 // Ghbdsn? світ!
	fmt.Println(must(relayout.Undo(edited, confirmed))) // Ghbdsn? cdsn!

	// The time looks like a formula, so the pupil points at it.
	typed = "Ghbdsn ys; j 8^30"
	proposal = must(repairer.Propose(typed, relayout.PointAt(relayout.Span{Start: 13, End: 17})))
	fmt.Println(proposal.Text) // Привіт ні; о 8^30

	knife, time := proposal.Doubts[0], proposal.Doubts[1]
	fmt.Println(knife.Word, knife.Choices[0].Word)                     // ys; ніж
	fmt.Println(time.Word, time.Choices[0].Word, time.Choices[1].Word) // 8^30 8:30 8'30

	picked := []relayout.Choice{time.Choices[0], knife.Choices[0]}
	edits := must(proposal.Combine(proposal.Edits, picked))
	edited = must(relayout.Apply(typed, edits))
	fmt.Println(edited)                             // Привіт ніж о 8:30
	fmt.Println(must(relayout.Undo(edited, edits))) // Ghbdsn ys; j 8^30

	// The name is only a doubt on the second line, and one answer repairs the title too.
	typed = "Itdxtyrj\nGhbdsn Python Itdxtyrj Python"
	proposal = must(repairer.Propose(typed))
	picks := []relayout.Pick{{Choice: proposal.Doubts[0].Choices[0], Everywhere: true}}
	edits = must(repairer.Combine(typed, proposal, proposal.Edits, picks))
	fmt.Printf("%q\n", must(relayout.Apply(typed, edits))) // "Шевченко\nПривіт Python Шевченко Python"
}
```

- Make one `Repairer`, and share it among goroutines.
- `Propose` takes three options. `Protect(spans...)` adds spans that mustn't change, `PointAt(spans...)` gives spans that the pupil says are mistyped, and `SwitchPenalty(n)` sets what a change of layout costs. The default is 50, where 10 is one step of a word's commonness.
- Positions count bytes of the original text, which needn't be valid UTF-8.
- Give `Undo` exactly the edits that were applied. It can't always tell if some are missing, and may then undo the wrong word. To take back one edit, `Apply` the others to the original.
- An edit names the layout that it assumes. `IsGuess` marks a word that isn't in the Ukrainian list, and was judged by its spelling.
- `Doubts` are the words that got no edit though others on their line did, and those whose edit keeps a mark that may be a letter, as `;` may be `ж`. Each has its choices, likeliest first. A choice is an edit, with the whole `Word` that it gives. It needn't be plausible, so only the pupil should pick one.
- A word that's pointed at gets no edit, is no formula or smiley, and is offered choices under every layout, even guesses for a listed word. Pointing at a link, LaTeX or a span that you protect does nothing.
- `proposal.Combine` takes the confirmed edits and the picks in any order, and returns the list for `Apply` and `Undo`. A pick takes the place of its word's edit. It refuses two picks for one doubt (`ErrSecondPick`), and anything that the proposal didn't offer (`ErrNotOffered`). It trusts the proposal, so keep that in your service, or make it again.
- `repairer.Combine` does the same, but each `Pick` may be marked `Everywhere`. Such a pick also repairs the other places where the same word stands, on any line, whether or not it's a doubt there. The same word is a whole word with the same bytes, so its capitals, and the marks and emoji at its edges, count. Each place gets an edit of its own, with the pick's layout and its mark for a guess, in place of the word's edit there. An ordinary pick wins at its own place, and two picks for everywhere for the same word are refused (`ErrSecondPick`).
- Give `repairer.Combine` the original text, and that repairer's whole proposal for it, since it reads `Protected` too. It returns `ErrOtherText` if the doubts or the protected spans don't fit the text, but can't tell every wrong one.
- A megabyte of text takes about a second, even on one line, or a second and a half if it's all pointed at. Combining its edits takes under a second, even with a pick for everywhere for each different word. It takes about a second to load a list of two million words, which needs about 300 MB. A megabyte of bracketed capitals takes several seconds.

## Layout tables and word lists
Both are UTF-8. Blank lines, and lines that begin with `#`, are skipped.

**A layout** has a line for each key: its name, and then what it types alone, with Shift, with AltGr and with both, as in `KeyQ й Й`. Write `none` for a gap. A key needs the same name in every table. layouts/ has Ukrainian, US, German and Russian. Dead keys that combine with the next letter, as on a French keyboard, aren't supported.

A line such as `’ means '` gives a stand-in: a word processor may put the first character in place of the second, so it's read as that key. The US table says so for the four curled quotes. If you keep your own copy of that table, add those lines to it.

**A word list** has a word on each line, and then perhaps its commonness from 1 to 8, as in `мама 5`. That's its Zipf value: the logarithm of its uses in a billion words, so `і` is 7 and a rare word is 1 or 2. The default is 4. Case doesn't matter, and each inflected form needs its own line.

**The lists in words/ are only samples.** Supply real ones, with commonness if you can, since without it a short word that's in two lists is always a tie. Supply one for each language that pupils write. In particular, the Russian layout without a Russian list makes real Russian look mistyped.

## How it decides
Each word gets a cost as typed, and a cost as Ukrainian under each layout. A listed word costs less the more common it is, and an unlisted one is judged by its runs of three letters. The cheapest reading of the whole text wins, counting the penalty for each change of layout. NOTES.md has the finer rules.

## Limits
- A lone Latin letter beside an equation or an inequality stays, even if it was meant as a word. So the `s` in `z = 5 s f = 3` doesn't become `і`.
- Inline LaTeX can't run over a blank line. A `$` beside a number may be a price, so it has to be closed on its line. That goes for `$2z` and `5 $z` too, so a formula that begins like that isn't protected if it runs over a line break.
- With a stray `$$` or `$$$`, the text can't tell which signs pair up. No formula changes, but the words between such signs may stay too, from the first `$$` of the text to the last. Two stray signs look like a pair, so a formula between them is only found by what's in it. One that reads like prose, such as `$$ mass d $$`, may then be missed. So may a spaced one like it, `$ mass d $`, if it touches another formula.
- A word with no letters, such as `]]` for `її`, is only repaired in a passage where a word with letters is. Marks that touch such a passage are taken to be part of it, even over a line break.
- A smiley that stands alone stays, so `;)` never becomes the label `ж)`.
- On a German keyboard, `=` only becomes `)` after a listed word of four letters or more, in a bracket that began on the same line. So the labels `f=` and `1=` stay, unless the pupil points at them.
- A line with no edits has no doubts, unless the pupil points.
- A pick for everywhere skips the places where its word is protected, such as a formula. A guess for a listed word, such as `Знерщт` for `Python`, only reaches the places that the pupil pointed at. Otherwise it doesn't look at a word's neighbours, so `рук` for everywhere also replaces `her` in an English sentence.
- Each layout offers a word retyped whole, and only the likeliest reading that keeps marks. So `ys;` is offered `ніж`, but `«ys;»` only becomes `«ні;»`, since no key types `«`. An emoji with a mark outside it counts as a kept mark in the same way, so `ys;❤️` is offered `ніж❤️`, but `ys;❤️!` isn't offered `ніж❤️!`.

## What's proved
- **Key presses.** Each character of an edit or a choice is what the same key press types under the Ukrainian table, given the supplied table that the edit names. A stand-in, such as `’` for `'`, counts as its key.
- **Layouts.** A layout has exactly the keys and the stand-ins that its table gives, with Caps Lock reversing Shift on letters. Whether a table matches a real keyboard can't be proved. The four in layouts/ are tested key by key.
- **Protected spans.** No edit or choice touches one, whether you gave it or the library found it, and every byte outside the edits stays as it was. Finding links, formulas and smileys is only tested, and so is telling a German bracket from a formula's `=`.
- **Pointing.** No proposed edit touches a span that's pointed at, so only a pick can change it. Pointing never frees your spans, or the links and LaTeX that the library finds. It can free other formulas and smileys, and how much of a formula it frees is only tested.
- **Word lists.** Every list that you supply is used, and has exactly the words of its lines, each with the highest commonness that a line gives it. Splitting a line into its word and its commonness is only tested.
- **Foreign words.** If a word is in any list, a proposed edit only replaces it with words from the Ukrainian list. The same goes for a choice, unless the word is pointed at. A lone letter counts as being in every list. This doesn't cover a listed word that's joined to an unlisted one, as in `herf,xbnfkf`.
- **Ties.** A proposed edit only replaces a listed word with one that's more common in the Ukrainian list than the original is in any list. That's proved for a word with ordinary capitals, and no marks but quotes, brackets and sentence marks in their usual places. Other ties rest on the library's own scores: a proposed edit always scores strictly better, but that the scores are sensible is only tested. None of this applies to a choice, which may be less likely than what was typed.
- **Undo.** `Apply` accepts a list of edits just when they're in order, don't overlap, and each `Before` matches the text. `Undo` with the same list then returns the original bytes. A proposal's edits are always such a list, and so is any selection from them.
- **Picking.** `proposal.Combine` accepts exactly the edits and choices that were offered, with at most one pick for each doubt. Its list can always be applied and undone. It has every pick, every confirmed edit that no pick overlaps, and nothing else. A choice's `Word` is what its word becomes. That a pick replaces its own word's edit, and no other, is only tested.
- **Picks for everywhere.** `repairer.Combine` accepts the same answers, except for two picks for everywhere for one word. Its list can always be applied and undone, and keeps the promises on key presses, protected spans and foreign words. It has every pick, and every confirmed edit that no pick or repeat overlaps. All that it adds are repeats: the same change as a pick for everywhere, in a word with the same bytes.
- **How far such a pick reaches.** It's repeated in every word with the same bytes that isn't protected and has no pick of its own, unless the library takes it to be a guess for a listed word. It's only tested that no other pick is taken for such a guess, and that such a guess reaches each place that's pointed at.

These limits apply to all of the above:
- The proofs are about the Stet library, and about calls that return. The Go package that calls it is only tested.
- The promises on picks need the whole proposal as the library made it. `repairer.Combine` also needs the same repairer and the same text.
- What counts as a word is only tested: splitting a text into words, finding a word's letters, ignoring case, and telling ordinary capitals from odd ones. So is that an edit covers its whole word, apart from marks and emoji at its edges.
- Nothing proves that a mistyped word is repaired. A library that never proposed an edit or a choice would keep every promise.

## What's only tested
- That mistyped words are repaired at all, and into the right words, and that `IsGuess` marks the right edits.
- Which words are doubts, which choices they get and in what order, by comparing with a slow model of the real keyboards.
- That a word that's pointed at is no formula or smiley, makes none of its neighbours, and gets its choices. And that pointing at a protected word changes nothing, and pointing at an ordinary one changes no other edit.
- The whole text that any picks for everywhere give, by comparing with a slow model.
- That links and formulas are found: each common ending, operator, function and LaTeX delimiter, generated formulas that combine them, variables that stand apart from an equation, and LaTeX among prices, line breaks, stray `$$`s and formulas that touch, all in a mistyped passage. These are rules of thumb, which NOTES.md lists, so protect any span that you know of.
- That formulas and prices are read alike with every kind of space, and that a byte order mark costs no formula its protection.
- That emoji at a word's edges stay, and that the word gets the protection, the edit and the choices that it would without them.
- That smileys stay, and that an `=` either becomes a German bracket or stays with its operand.
- That under the US layout, generated texts are repaired alike however their quotes are curled.
- That a properly typed text stays, with any lone letters, numbers and runs of marks between its words or at its ends.
- That ties stay in mixed capitals, with generated words under the US, German and Russian layouts.
- That the cheapest reading is found, by comparing with a search of every reading.
- The Go package, including calls from several goroutines, megabyte texts, the time that texts of two patterns take, and a million-word list. So are the demo and the program above.

Before the rules for variables that stand apart, smileys, German brackets and curled quotes, it was also measured by hand on translated software messages, with rated lists of 5,600 to 9,300 words taken from other messages. Of 30,000 words mistyped under the US layout, it recovered 98.2%, left 1.3% and made 0.4% wrong changes. It recovered 96.7% under the German layout, and 94% under the Russian one. It changed 4 of 30,000 properly typed Ukrainian, English and German messages, and 12 of 10,000 Russian ones. It hasn't been tried on real homework.
