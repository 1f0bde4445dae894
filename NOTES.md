# Notes

## Open questions about the spec
There are none.

## Rules that must always hold
1. A replacement is what my key presses would have typed under the Ukrainian layout, by the tables that were supplied. So is every choice that I'm offered.
2. My links, my formulas and whatever the school protects never change, and no choice touches them, even if it's picked for everywhere. That includes a formula's variables that stand apart, and holds whichever space or stray `$$` comes before a formula. A word that I point at is no formula, unless it's LaTeX. A `$` beside a number may be a price, even in `$2z`, so it's only LaTeX if it's closed on its line. The limits in README.md name the links and formulas that the library misses.
3. A word that's equally plausible both ways stays as I typed it, even in a mistyped passage, unless I pick a choice for it, there or for everywhere.
4. Whichever edits I confirm and choices I pick, for one place or for everywhere, they can be applied together. Undoing them gives me back exactly the bytes that I handed in, curled quotes included.
5. A foreign word that's in a word list is never replaced by a guess, or offered one, unless I point at it in that place.
6. Nothing that I'm only offered changes until I pick it, there or for everywhere.
7. A pick for everywhere changes no word that differs from the one that I picked for.
8. Marks by themselves never make my properly typed text look mistyped.
9. Emoji at a word's edges never change, and never change how the word is repaired.

## Other rules
- Only Ukrainian is recovered, so English that was typed under the Ukrainian layout (`руддщ`) stays.
- Both sides say what's protected. The library finds links and formulas, and the caller can add spans.
- A word is whatever lies between white space. It stays if any of its bytes is protected or isn't UTF-8, or if the layout changed partway through it.
- A word is judged without the emoji at its start and end, also as a formula, a link or a smiley. But they're part of it for a span that's protected or pointed at, in a doubt's word and a choice's, and in telling whether two words are the same.
- An emoji is what Unicode calls a pictograph, or a flag, a skin tone, a keycap or a joiner. So `©` is one, and `♡` isn't. A mathematical sign such as `↔` only counts where it's drawn as a picture.
- A text is taken to begin properly typed, so a lone `z` or `D` stays.
- Lone Latin letters, numbers and marks don't add up to a mistyped passage, so `1) D 2) D` stays too. Unless a longer word in their passage is repaired, each letter is judged as if it stood alone.
- A word with no letters only gets an edit in a passage that has a repaired word with letters, and is under one layout throughout. That word has to be repaired without the help of words that have no letters, so all of `It is 12 cm :/` stays. It still counts if it's pointed at, since pointing says nothing about its neighbours.
- A passage runs over line breaks, for marks as for any other word. So a `]]` that has a line to itself is repaired between two mistyped lines.
- Every lone letter counts as a listed word, with a commonness of at least 3. So in a mistyped passage, a variable that stands alone, away from any equation, can be taken for a common word, as `z` is for `я`.
- A list's entry with a hyphen or a dot lists each of its parts. If a word is listed twice, the higher commonness counts.
- A guess has to be spelled more like Ukrainian than random letters are, have ordinary capitals, and win by more than 20.
- A listed foreign word that's joined to an unlisted one, as in `herf,xbnfkf`, may become a guess, since the mark between them may be a letter.
- Punctuation may break a tie, so `her` may stay while `her/` becomes `рук.`.
- Punctuation is converted with its word, so `cdsn?` becomes `світ,`. At a word's edge it stays if that reads much better, as in `ghbdsn,`. A square bracket or an apostrophe only stays if there's a kept mark on the word's other side.
- The US table says that `‘` and `’` are read just as `'` is, and `“` and `”` just as `"` is. A curled quote that's kept stays curled. Under a table that doesn't say so, no key types them.
- Another layout doesn't win a word by keeping a curled quote that the US one has to read as a key, so `xbnf’` only becomes `чита’` in a passage that's otherwise German.
- Rule 5 outranks the reading of curled quotes, so `here‘z` counts as two listed words, though `here'z` may become a guess.
- If two wrong layouts fit equally well, the one that fits more of the text wins. If they still tie, the word stays, unless they only differ in punctuation. Then the first that was supplied wins.
- If a layout has a character on two keys, it's read as the first that the Ukrainian layout has too.
- Caps Lock is only considered for a word with two capitals or more, or with one and no small letter. Each word has to show it by itself, so `ЇЇ` comes back as `її`, and `ЦЮ` as `Цю`.
- The smileys `:)` `:(` `;)` `:-)` `:-(` `;-)` `:D` `:P` `<3` stay when they stand alone, and are reported as protected. They don't cut their passage in two. But `z <3` is an inequality, so its `z` stays.
- A link has `://`, `www.`, an `@` inside it, a path after a domain, or a common ending such as `.com` or `.ua`. `@name` and `#tag` aren't links, since those keys type `"` and `№`.
- A formula is what's between LaTeX's delimiters, a word with `=` or a mathematical sign, letters joined to digits, a function such as `sin^2` with its argument, or variables that are joined by operators, are in brackets or are listed as in `x, y, z > 0`. A short word beside one may be taken for part of it, as `wt` is in `E = mc^2 - wt`.
- A lone Latin letter stays if only spaces, or other lone Latin or Greek letters, part it from an equation or an inequality on its line, as in `S = d e f` or `$z \le 5$ s`. It may have a prime, and any marks on its far side, but `f) z = 5` has a label. Beside anything else, such as `8^30`, an arrow or a number that no operator joins to the equation, it's repaired. Formulas that only spaces and such letters part count as one.
- A line break parts a letter from an equation, and so does a mark that ends a clause. That's any of `. , ; : ! ? …`, or of `/ $ ^ & - _`, which their keys type.
- `%` after a variable is an operator, as in `z % 2`. After a number it isn't, so `71 % d` becomes `71 % в`.
- A German keyboard types `)` and `=` for round brackets. Once a word has begun with `)`, an `=` that ends that word or a later one on its line may close the bracket, also before sentence marks. That word is then no formula, so long as it becomes a listed word of four letters or more. They're counted as repaired, so `)üks,=` becomes `(хліб)`. Every other `=` is a formula's, so the labels `f=` and `1=` stay.
- Each German bracket is closed only once, and the `)` in `( z + f )` opens none. If the word isn't repaired after all, say because its passage isn't German, its `=` is a formula's.
- An operator may have several marks, as in `<=>`, or a space on one side only, as in `z <5`. But `z/ f`, `z^ f` and `z- f` are prose, since those keys end a clause.
- An operator that begins a line is a bullet, unless it has `=`.
- LaTeX's delimiters are `$`, `$$`, `\(`, `\[` and the environments for mathematics, such as `equation`, `cases` and `pmatrix`. An escaped `\$` neither opens nor closes a formula. A single `$` only opens a formula after a space, a `(` or another formula, or between another mark and a term, since `cdsn$` is `світ;`.
- A formula between single `$`s may run over line breaks, but not over a blank line. A `$` that only spaces part from a number may be a price, so it has to be closed on its line, even in `$2z`. Where it's unclear which signs pair up, as after a price, the words between the formulas of that paragraph may stay too.
- Wherever a rule for LaTeX or prices speaks of a space, that's any character that parts words, other than a line feed. A formula is found as if the text had no byte order mark at its start, though otherwise that's part of the first word.
- Formulas may touch, as in `$z$$^2$`, and the `$$` between them is then no delimiter. But if one has a space inside a delimiter, it has to look like a formula: it has a command, or no prose. Prose is a word with four letters in a row that's no function, and has no `\` or brace.
- If the other `$$`s are odd in number, everything from the text's first `$$` to its last stays. If they're even, they pair up in order. What's between two pairs stays too if it has a command and no prose, or either of those when some pair doesn't look like a formula.
- The words between two `$$` formulas are otherwise repaired, though two of the signs may be stray.
- The last sign of `$$$`, or a `$` just after a formula, may open an inline formula or be a stray one. So the words up to the next `$` may stay.
- A word that only might be a link or a formula, such as `seznam.cz` or `ab+cd`, can become a listed word, but never a guess. What might be a formula can't become two words, so `wt+f` stays, and so does `xfc(b)` for `час(и)`.

### Doubts and choices
- An unprotected word is a doubt if it has a choice, and either it has no edit though another word on its line has, or its edit keeps a mark whose key types a Ukrainian letter. That's judged under the layout that the edit names.
- A word is read under each layout that an edit on its line names. Each gives the word retyped whole, and the likeliest reading that keeps marks where an edit could. Caps Lock and curled quotes work as for edits.
- A reading needn't be plausible, so what only might be a link or a formula can be offered a guess. A listed word can't. A word with no letters counts as listed, so `...` isn't offered `ююю`.
- A reading is left out if it gives the word as typed, or as its edit leaves it, and the next likeliest doesn't take its place. Of several that give the same word, the first supplied layout's is kept.
- The likeliest choice comes first. Equally likely ones are in the order in which their layouts were supplied.
- A word with a byte in a span that's pointed at gets no edit, and is a doubt if it has a choice, on any line. It's read under every supplied layout. It's no formula or smiley, isn't reported as protected, and makes no formula of its neighbours.
- Pointing at a word says nothing about its neighbours. It's weighed like any unprotected word, so pointing at an ordinary word leaves every other edit as it was.
- Pointing at part of a formula frees only what that part held. Pointing at the `e` in `S = d e f` parts the `f` from the equation, so it may get an edit, while `S = d` stays protected.
- Pointing does nothing to a link, or to a word with a byte in LaTeX or in a span that the school protects.
- A pick takes the place of its word's edit. Two picks of any kind for one doubt are refused, even if they're the same, but an edit that's confirmed twice counts once. An edit or a pick is refused unless the proposal offered it just so, with the same layout and the same mark for a guess.

### Picks for everywhere
- A pick for everywhere also repairs the other places where its word stands, earlier or later, on any line, whether or not it's a doubt there. It's the same word if it's whole and has the same bytes, so capitals, and the marks and emoji at its edges, count.
- Each place gets an edit of its own, with the pick's layout and its mark for a guess. That takes the place of the word's edit there, whether or not it was confirmed. An ordinary pick wins at its own place.
- It skips a place where the word has a protected byte, as in a formula, in LaTeX or as a smiley. So `8:30` only reaches each `8^30` that's pointed at.
- A guess for a listed word skips the places that aren't pointed at. As for choices, a lone letter or a word with no letters counts as listed. A pick that's no guess skips none of them, so `рук` reaches every `her`, even in an English sentence.
- A pick for everywhere doesn't count as pointing at every place. If the pupil points at one `Python` and picks the guess `Знерщт` for everywhere, only the places that are pointed at change.
- Two picks for everywhere for the same word are refused, even if they give the same word.
- In the demo, `1!` also repairs the word at an earlier doubt that was answered with nothing.
