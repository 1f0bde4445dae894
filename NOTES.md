# Notes

## Open questions about the spec
There are none.

## Rules that must always hold
1. A replacement is what my key presses would have typed under the Ukrainian layout, by the tables that were supplied. So is every choice that I'm offered.
2. My links, my formulas and whatever the school protects never change, and no choice touches them, even if it's picked for everywhere. That includes a formula's variables that stand apart, and holds whichever space or stray `$$` comes before a formula. A word that I point at is no formula, unless it's LaTeX. [README.md's limits](README.md#limits) say where the library falls short of this.
3. A word that's equally plausible both ways stays as I typed it, even in a mistyped passage, unless I pick a choice for it, there or for everywhere.
4. Whichever edits I confirm and choices I pick, for one place or for everywhere, they can be applied together. Undoing them gives me back exactly the bytes that I handed in, curled quotes included.
5. A foreign word that's in a word list is never replaced by a guess, or offered one, unless I point at it in that place.
6. Nothing that I'm only offered changes until I pick it, there or for everywhere.
7. A pick for everywhere changes no word that differs from the one that I picked for.
8. Marks by themselves never make my properly typed text look mistyped.
9. Emoji at a word's edges never change, and never change how the word is repaired.

## Other rules
These are the rules that neither SPEC.md nor README.md gives.

### Words
- Only Ukrainian is recovered, so English that was typed under the Ukrainian layout (`руддщ`) stays.
- A word is whatever lies between white space. It stays if any of its bytes is protected or isn't UTF-8, or if the layout changed partway through it.
- An emoji is what Unicode calls a pictograph, or a flag, a skin tone, a keycap or a joiner. So `©` is one, and `♡` isn't. A mathematical sign such as `↔` only counts where it's drawn as a picture. Emoji at a word's edges are still part of it for a span that's protected or pointed at, and in a doubt's word and a choice's.
- A list's entry with a hyphen or a dot lists each of its parts.
- A lone letter has a commonness of at least 3 in every list. So in a mistyped passage, a variable that stands alone, away from any equation, can be taken for a common word, as `z` is for `я`.
- A guess has to be spelled more like Ukrainian than random letters are, have ordinary capitals, and win by more than 20.
- Punctuation is converted with its word, so `cdsn?` becomes `світ,`. It may break a tie, so `her` may stay while `her/` becomes `рук.`. At a word's edge it stays if that reads much better, as in `ghbdsn,`. A square bracket or an apostrophe only stays if there's a kept mark on the word's other side.
- A curled quote that's kept stays curled, and no key types one under a table that has no stand-in for it. Another layout doesn't win a word by keeping one that the US layout has to read as a key, so `xbnf’` only becomes `чита’` in a passage that's otherwise German. Rule 5 outranks stand-ins, so `here‘z` counts as two listed words, though `here'z` may become a guess.
- If a layout has a character on two keys, it's read as the first that the Ukrainian layout has too.
- Caps Lock is only considered for a word with two capitals or more, or with one and no small letter. Each word has to show it by itself, so `ЇЇ` comes back as `її`, and `ЦЮ` as `Цю`.

### Passages
- A text is taken to begin properly typed, so a lone `z` or `D` stays. A passage runs over line breaks.
- Lone Latin letters, numbers and marks don't add up to a mistyped passage, so `1) D 2) D` stays. Unless a longer word in their passage is repaired, each letter is judged as if it stood alone.
- A word with no letters only gets an edit if one layout fits all of its passage from it to a repaired word with letters. That word has to be unprotected, and repaired without the help of words that have no letters, so all of `It is 12 cm :/` stays.
- If two wrong layouts fit equally well, the one that fits more of the text wins. If they still tie, and differ in more than punctuation, the word stays.

### Links, smileys and formulas
- A link has `://`, `www.`, an `@` inside it, a path after a domain, or a common ending such as `.com` or `.ua`. `@name` and `#tag` aren't links, since those keys type `"` and `№`.
- The listed smileys are `:)` `:(` `;)` `:-)` `:-(` `;-)` `:D` `:P` `<3`. They're reported as protected, and don't cut their passage in two. But `z <3` is an inequality, so its `z` stays.
- A formula is what's between LaTeX's delimiters, a word with `=` or a mathematical sign, letters joined to digits, a function such as `sin^2` with its argument, or variables that are joined by operators, are in brackets or are listed as in `x, y, z > 0`. A short word beside one may be taken for part of it, as `wt` is in `E = mc^2 - wt`. It's found as if the text had no byte order mark at its start.
- A word that only might be a link or a formula, such as `seznam.cz` or `ab+cd`, can become a listed word, but never a guess. What might be a formula can't become two words, so `wt+f` stays, and so does `xfc(b)` for `час(и)`.
- An operator may have several marks, as in `<=>`, or a space on one side only, as in `z <5`. But `z/ f`, `z^ f` and `z- f` are prose, since those keys end a clause. One that begins a line is a bullet, unless it has `=`. `%` is an operator after a variable, as in `z % 2`, but not after a number, so `71 % d` becomes `71 % в`.
- A lone Latin letter is beside an equation or an inequality if only spaces, or other lone Latin or Greek letters, part them, as in `S = d e f` or `$z \le 5$ s`. Formulas that only those part count as one. The letter may have a prime, and any marks on its far side, but `f) z = 5` has a label. Beside anything else, such as `8^30`, an arrow or a number that no operator joins to the equation, it's repaired. So it is after a line break, or a mark that ends a clause. That's any of `. , ; : ! ? …`, or of `/ $ ^ & - _`, which their keys type.
- A German bracket opens with a word that begins with `)`, but the `)` in `( z + f )` opens none. It's closed only once, by an `=` that ends that word or a later one, also before sentence marks. That word's letters are counted as repaired, so `)üks,=` becomes `(хліб)`. Every other `=` is a formula's, and so is one whose word isn't repaired after all, say because its passage isn't German.

### LaTeX
- The delimiters are `$`, `$$`, `\(`, `\[` and the environments for mathematics, such as `equation`, `cases` and `pmatrix`. An escaped `\$` neither opens nor closes a formula. A single `$` only opens one after a space, a `(` or another formula, or between another mark and a term, since `cdsn$` is `світ;`.
- A space is any character that parts words, other than a line feed. A `$` is beside a number if only spaces part them.
- Where it's unclear which single signs pair up, the words between the formulas of that paragraph may stay too. That's so after a price, and after the last sign of `$$$` or a `$` just after a formula, which may open an inline formula or be a stray one.
- Formulas may touch, as in `$z$$^2$`, and the `$$` between them is then no delimiter. But if one has a space inside a delimiter, it has to look like a formula: it has a command, or no prose. Prose is a word with four letters in a row that's no function, and has no `\` or brace.
- If the other `$$`s are odd in number, everything from the text's first `$$` to its last stays. Otherwise they pair up in order, and the words between two pairs are repaired. But they stay if they have a command and no prose, or either of those when some pair doesn't look like a formula.

### Doubts, pointing and picks
- A doubt is unprotected, and has at least one choice. Whether its edit keeps a mark that may be a letter is judged under the layout that the edit names.
- Unless it's pointed at, a word is read under each layout that an edit on its line names. A reading only keeps marks where an edit could, and treats Caps Lock and curled quotes as an edit does.
- What only might be a link or a formula can be offered a guess. For choices and for picks for everywhere, a word with no letters counts as listed, so `...` isn't offered `ююю`.
- A reading is left out if it gives the word as typed, or as its edit leaves it, and the next likeliest doesn't take its place. Of several that give the same word, the first supplied layout's is kept, and equally likely choices are in the order of their layouts.
- A word is pointed at if any of its bytes is, and then isn't reported as protected. It's still weighed like any unprotected word, so pointing at an ordinary word leaves every other edit as it was, apart from the `ys; (yt)` in README.md's limits. Pointing at `ghbdsn` in `ghbdsn ]]` leaves the edit of `]]`.
- Pointing at part of a formula frees only what that part held. Pointing at the `e` in `S = d e f` parts the `f` from the equation, so it may get an edit, while `S = d` stays protected.
- An edit that's confirmed twice counts once, but a second pick is refused even if it gives the same word. An edit or a pick has to be just as it was offered, with the same layout and the same mark for a guess.
- In the demo, `1!` also repairs the word at an earlier doubt that was answered with nothing.
