# relayout

This library recovers Ukrainian text that was typed under the wrong keyboard layout. It's for a school's Go service, whose pupils do homework on borrowed computers. It decides word by word, and leaves real foreign words, links and formulas alone. So it turns the first of these lines into the second:

    Z k.,k. cdj. ,f,ec./ Vb dbdxf'vj Python nf pyf'vj? oj E = mc^2
    Я люблю свою бабусю. Ми вивчаємо Python та знаємо, що E = mc^2

The library only proposes edits. Your service keeps the submission, asks the pupil, and applies the edits that are confirmed. Undoing them gives back the original bytes.

## Repair a text
You need Stet, Go 1.22 and a C compiler. These commands build the library, and have the demo repair a sample homework:

    stet build relayout.stet --lib c -o go/lib
    cd go
    go run ./cmd/confirm -yes cmd/confirm/homework.txt

To ship it, write `stet release` in place of `stet build`. That also proves the claims and runs the tests, which takes a few minutes.

This program repairs a text from Go. Save it as example.go beside this page, and run `go run ../example.go` in go/. It prints what its comments say.

```go
package main

import (
	"fmt"
	"log"
	"os"

	"relayout"
)

func main() {
	repairer := must(relayout.New(relayout.Config{
		UkrainianLayout: source("../layouts/uk.txt"),
		UkrainianWords:  source("../words/uk.txt"),
		OtherLayouts:    []relayout.Source{source("../layouts/us.txt"), source("../layouts/de.txt")},
		ForeignWords:    []relayout.Source{source("../words/en.txt")},
	}))
	defer repairer.Close()

	typed := "Ghbdsn? cdsn!"
	proposal := must(repairer.Propose(typed))
	fmt.Println(proposal.Text) // Привіт, світ!

	// The pupil only confirms the second edit.
	confirmed := proposal.Edits[1:]
	edited := must(relayout.Apply(typed, confirmed))
	fmt.Println(edited)                                 // Ghbdsn? світ!
	fmt.Println(must(relayout.Undo(edited, confirmed))) // Ghbdsn? cdsn!
}

func source(path string) relayout.Source {
	return relayout.Source{Name: path, Text: string(must(os.ReadFile(path)))}
}

func must[T any](value T, err error) T {
	if err != nil {
		log.Fatal(err)
	}
	return value
}
```

To add the package to your own module, run `go mod edit -require relayout@v0.0.0 -replace relayout=FOLDER/go`, where FOLDER is this one.

- Make one `Repairer`, and share it among goroutines.
- Positions count bytes of the original text, which needn't be valid UTF-8.
- An edit names the layout that it assumes. `IsGuess` marks a *guess*, which is a word that isn't in the Ukrainian list, and was judged by its spelling.
- The library protects the links, formulas and smileys that it finds. Pass `Protect(spans...)` to `Propose` to add spans that mustn't change.
- Pass `SwitchPenalty(n)` to set what a change of layout costs. The default is 50, where 10 is one step of a word's commonness.
- Give `Undo` exactly the edits that were applied. It can't always tell if some are missing, and may then undo the wrong word. To take back one edit, `Apply` the others to the original.

## Let the pupil point and pick
A proposal also has *doubts*, which are the words that may still be wrong. A word is a doubt if it got no edit though others on its line did, or if its edit keeps a mark that may be a letter, as `;` may be `ж`. Each doubt has its *choices*, likeliest first. A choice is an edit, with the whole `Word` that it gives. It needn't be plausible, so only the pupil should *pick* one.

The pupil can also *point* at a word to say that it's mistyped. That word gets no edit, is no formula or smiley, and is offered choices under every layout, even guesses for a listed word. Pointing does nothing to a link, or to a word with a byte in LaTeX or in a span that you protect.

To try both, add these lines at the end of `main`:

```go
	// The time looks like a formula, so the pupil points at it.
	typed = "Ghbdsn ys; j 8^30"
	proposal = must(repairer.Propose(typed, relayout.PointAt(relayout.Span{Start: 13, End: 17})))
	fmt.Println(proposal.Text) // Привіт ні; о 8^30

	knife, time := proposal.Doubts[0], proposal.Doubts[1]
	fmt.Println(knife.Word, knife.Choices[0].Word)                     // ys; ніж
	fmt.Println(time.Word, time.Choices[0].Word, time.Choices[1].Word) // 8^30 8:30 8'30

	picked := []relayout.Choice{time.Choices[0], knife.Choices[0]}
	edits := must(proposal.Combine(proposal.Edits, picked))
	edited = must(relayout.Apply(typed, edits))
	fmt.Println(edited)                             // Привіт ніж о 8:30
	fmt.Println(must(relayout.Undo(edited, edits))) // Ghbdsn ys; j 8^30
```

`proposal.Combine` takes the confirmed edits and the picks in any order, and returns the list for `Apply` and `Undo`. A pick takes the place of its word's edit. It refuses two picks for one doubt (`ErrSecondPick`), and anything that the proposal didn't offer (`ErrNotOffered`). It trusts the proposal, so keep that in your service, or make it again.

### Picks for everywhere
`repairer.Combine` does the same, but each `Pick` may be marked `Everywhere`. Such a pick also repairs the other places where the same word stands, on any line, whether or not it's a doubt there. Add these lines after the last ones:

```go
	// The name is only a doubt on the second line, and one answer repairs the title too.
	typed = "Itdxtyrj\nGhbdsn Python Itdxtyrj Python"
	proposal = must(repairer.Propose(typed))
	picks := []relayout.Pick{{Choice: proposal.Doubts[0].Choices[0], Everywhere: true}}
	edits = must(repairer.Combine(typed, proposal, proposal.Edits, picks))
	fmt.Printf("%q\n", must(relayout.Apply(typed, edits))) // "Шевченко\nПривіт Python Шевченко Python"
```

- The same word is a whole word with the same bytes, so its capitals, and the marks and emoji at its edges, count.
- Each place gets an edit of its own, with the pick's layout and its mark for a guess. That takes the place of the word's edit there, whether or not it was confirmed.
- An ordinary pick wins at its own place, and two picks for everywhere for the same word are refused (`ErrSecondPick`).
- Give `repairer.Combine` the original text, and that repairer's whole proposal for it, since it reads `Protected` too. It returns `ErrOtherText` if the doubts or the protected spans don't fit the text, but it can't tell every wrong one.

### In the demo
Without `-yes`, the demo asks about each edit, then about each doubt, and prints the result. Answer a doubt with a choice's number, or with nothing to pick none. To point at a word, wherever it is in the text, give it whole after `-point`, which may be repeated:

    go run ./cmd/confirm -point '8^30' cmd/confirm/doubtful.txt

A number followed by `!`, such as `1!`, picks for everywhere, and the later doubts about that word aren't asked. Try it on cmd/confirm/repeated.txt.

## Layout tables and word lists
You supply both as UTF-8 text. Blank lines, and lines that begin with `#`, are skipped.

**A layout** has a line for each key: its name, and then what it types alone, with Shift, with AltGr and with both, as in `KeyQ й Й`. Write `none` for a gap. A key needs the same name in every table. layouts/ has Ukrainian, US, German and Russian. Dead keys that combine with the next letter, as on a French keyboard, aren't supported.

A line such as `’ means '` gives a stand-in: a word processor may put the first character in place of the second, so it's read as that key. The US table says so for the four curled quotes. If you keep your own copy of that table, add those lines to it.

**A word list** has a word on each line, and then perhaps its commonness from 1 to 8, as in `мама 5`. That's its Zipf value: the logarithm of its uses in a billion words, so `і` is 7 and a rare word is 1 or 2. The default is 4. Case doesn't matter, and each inflected form needs its own line.

**The lists in words/ are only samples.** Supply real ones, with commonness if you can, since without it a short word that's in two lists is always a tie. Supply one for each language that pupils write. In particular, the Russian layout without a Russian list makes real Russian look mistyped.

## How it decides
Each word gets a cost as typed, and a cost as Ukrainian under each layout. A listed word costs less the more common it is, and an unlisted one is judged by its runs of three letters. The cheapest reading of the whole text wins, counting the penalty for each change of layout. A *passage* is a run of words that this reading takes to be mistyped. NOTES.md has the finer rules, and AGENTS.md says where the code and the tests are.

A megabyte of mistyped text takes one to three seconds, depending on the machine, even on one line or if it's all pointed at. A megabyte of bracketed capitals takes longer. Combining a megabyte's edits takes under a second, even with a pick for everywhere for each different word. Loading a list of two million words takes a second or two, and about 300 MB.

## Limits
- A lone Latin letter beside an equation or an inequality stays, even if it was meant as a word. So the `s` in `z = 5 s f = 3` doesn't become `і`.
- Inline LaTeX can't run over a blank line. A `$` beside a number may be a price, so it has to be closed on its line. That goes for `$2z` and `5 $z` too, so a formula that begins like that isn't protected if it runs over a line break.
- With a stray `$$` or `$$$`, the text can't tell which signs pair up. No formula changes, but the words between such signs may stay too, from the first `$$` of the text to the last. Two stray signs look like a pair, so a formula between them is only found by what's in it. One that reads like prose, such as `$$ mass d $$`, may then be missed. So may a spaced one like it, `$ mass d $`, if it touches another formula.
- Even with no stray sign, a short word between two `$$` formulas can stay, with no doubt, if some `$$` formula reads like prose. So the `nf` in `$$ z $$ nf $$ ABCD $$` stays, even if it's pointed at. It's repaired if `ABCD` is `ABC`, and so is a longer word such as `vfvf`.
- A formula can change if a digit follows its closing `$`, as in `$d \approx$5`, or if it has another inside `\text`. So can one that begins with a space or a minus, after a price such as `$ 5` or `5 млн $`.
- The addresses `olena_@seznam.cz` and `school.cz:8080/vfvf` aren't protected, so they may be offered a choice.
- In a mistyped passage, these can become letters: a smiley that isn't in NOTES.md's list, such as `:))`, a lone `,` or `:`, square brackets around several words, a unit as in `d = 5 cm`, and the `USB` of `USB-ghbcnhsq`.
- Where layouts only differ in punctuation, the first that was supplied wins. So the demo, which supplies German first, turns `Wt vfvf/` into `Це мама?`.
- A word with no letters, such as `]]` for `її`, is only repaired in a passage where a word with letters is. Marks that touch such a passage are taken to be part of it, even over a line break. So the `:/` of `Я не знаю :/` becomes `Ж.` if the next line is mistyped.
- A listed smiley that stands alone stays, so `;)` never becomes the label `ж)`.
- On a German keyboard, `=` only becomes `)` after a listed word of four letters or more, in a bracket that began on the same line. So the labels `f=` and `1=` stay, unless the pupil points at them.
- A line with no edits has no doubts, unless the pupil points.
- Pointing at an ordinary word leaves every other edit as it was, with one known exception. A word that ends in `,` or `;` can keep a short word in brackets after it, so pointing at `ys;` in `Ghbdsn ys; (yt) cdsn` gives `(yt)` an edit.
- A pick for everywhere skips the places where its word is protected, such as a formula. A guess for a listed word, such as `Знерщт` for `Python`, only reaches the places that the pupil pointed at. Otherwise it doesn't look at a word's neighbours, so `рук` for everywhere also replaces `her` in an English sentence.
- A byte order mark is part of the first word, so a pick for everywhere misses that word.
- Each layout offers a word retyped whole, and only the likeliest reading that keeps marks. So `ys;` is offered `ніж`, but `«ys;»` only becomes `«ні;»`, since no key types `«`. An emoji with a mark outside it counts as a kept mark in the same way, so `ys;❤️` is offered `ніж❤️`, but `ys;❤️!` isn't offered `ніж❤️!`.

## What's proved
Stet's prover shows that these promises hold for every input.

- **Key presses.** Each character of an edit or a choice is what the same key press types under the Ukrainian table, given the supplied table that the edit names. A stand-in, such as `’` for `'`, counts as its key.
- **Layouts.** A layout has exactly the keys and the stand-ins that its table gives, with Caps Lock reversing Shift on letters. Whether a table matches a real keyboard can't be proved. The four in layouts/ are tested key by key.
- **Protected spans.** No edit or choice touches one, whether you gave it or the library found it, and every byte outside the edits stays as it was. Finding links, formulas and smileys is only tested, and so is telling a German bracket from a formula's `=`.
- **Pointing.** No proposed edit touches a span that's pointed at, so only a pick can change it. Pointing never frees your spans, or the links and LaTeX that the library finds. It can free other formulas and smileys, and how much of a formula it frees is only tested.
- **Word lists.** Every list that you supply is used, and has exactly the words of its lines, each with the highest commonness that a line gives it. Splitting a line into its word and its commonness is only tested.
- **Foreign words.** If a word is in any list, a proposed edit only replaces it with words from the Ukrainian list. The same goes for a choice, unless the word is pointed at. A lone letter counts as being in every list. This doesn't cover a listed word that's joined to an unlisted one, as in `herf,xbnfkf`. That may become a guess, since the mark between them may be a letter.
- **Ties.** A proposed edit only replaces a listed word with one that's more common in the Ukrainian list than the original is in any list. That's proved for a word with ordinary capitals, and no marks but quotes, brackets and sentence marks in their usual places. Other ties rest on the library's own scores: a proposed edit always scores strictly better, but that the scores are sensible is only tested. None of this applies to a choice, which may be less likely than what was typed.
- **Undo.** `Apply` accepts a list of edits just when they're in order, don't overlap, and each `Before` matches the text. `Undo` with the same list then returns the original bytes. A proposal's edits are always such a list, and so is any selection from them.
- **Picking.** `proposal.Combine` accepts exactly the edits and choices that were offered, with at most one pick for each doubt. Its list can always be applied and undone. It has every pick, every confirmed edit that no pick overlaps, and nothing else. A choice's `Word` is what its word becomes. That a pick replaces its own word's edit, and no other, is only tested.
- **Picks for everywhere.** `repairer.Combine` accepts the same answers, except for two picks for everywhere for one word. Its list can always be applied and undone, and keeps the promises on key presses, protected spans and foreign words. It has every pick, and every confirmed edit that no pick or repeat overlaps. All that it adds are repeats: the same change as a pick for everywhere, in a word with the same bytes.
- **How far such a pick reaches.** It's repeated in every word with the same bytes that isn't protected and has no pick of its own, unless the library takes it to be a guess for a listed word. It's only tested that no other pick is taken for such a guess, and that such a guess reaches each place that's pointed at.

These limits apply to all of the above:
- The proofs are about the Stet library, and about calls that return. The Go package that calls it is only tested.
- The promises on picks need the whole proposal as the library made it. `repairer.Combine` also needs the same repairer and the same text.
- What counts as a word is only tested: splitting a text into words, finding a word's letters, ignoring case, and telling ordinary capitals from odd ones. So is that an edit covers its whole word, apart from marks and emoji at its edges.
- Nothing proves that a mistyped word is repaired. A library that never proposed an edit or a choice would keep every promise.

## What's only tested
The tests try these on examples and on generated texts, apart from the exceptions under Limits. The library hasn't been tried on real homework.

- Mistyped words are repaired, and into the right words, and `IsGuess` marks the right edits.
- The doubts, their choices and the order of those agree with a slow model of the real keyboards.
- A word that's pointed at is no formula or smiley, makes no formula of its neighbours, and gets its choices. Pointing at a protected word changes nothing, and pointing at an ordinary one changes no other edit.
- The whole text that any picks for everywhere give agrees with a slow model.
- Links and formulas are found in a mistyped passage. The tests try each common ending, operator, function and LaTeX delimiter, generated formulas that combine them, and variables that stand apart from an equation. They also try LaTeX among prices, line breaks, stray `$$`s and formulas that touch. The library goes by rules of thumb, which NOTES.md lists, so protect any span that you know of.
- Formulas and prices are read alike with every kind of space, and a byte order mark costs no formula its protection.
- Emoji at a word's edges stay, and the word gets the protection, the edit and the choices that it would without them.
- Smileys stay, and an `=` either becomes a German bracket or stays with its operand.
- Under the US layout, a text is repaired alike however its quotes are curled.
- A properly typed text stays, with any lone letters, numbers and runs of marks between its words or at its ends.
- Ties stay in mixed capitals, under the US, German and Russian layouts.
- The cheapest reading is the one that a search of every reading finds.
- The Go package works, also from several goroutines, with megabyte texts and with a million-word list. Neither half of a text makes the other slow. The demo and the Go examples on this page are run too.

To check it all, run `stet prove --thorough`, and then `stet test --thorough --scripts`.
