# Notes

## Open questions about the spec
- **Does a word that's equally plausible both ways stay, even in the middle of a mistyped passage?** We say yes. The words around a word can stop its repair, but can't cause one. So `her` (`рук`) stays if both word lists have it and rate it alike.
- **Is a foreign word still kept when it's joined to an unlisted one without a space?** We say no, since the mark between them may be a letter. So `herf,xbnfkf` can become a guess even if `herf` is listed. None of 40,000 such pairs of real English and German words did. Forbidding it would lose about 1 in 60 of the unlisted Ukrainian words, such as `виходити` (`db[jlbnb`).
- **Is `@name` or `#tag` a link?** We say no, since those keys type `"` and `№`. So `@vfvf` becomes `"мама` and `#here` becomes `№руку`, unless the caller protects them. Protecting them all would leave the first word of each quotation unrepaired.
- **May punctuation break a tie?** We say yes. `her` may be a tie while `her/` becomes `рук.`. The alternative is to compare only the letters.
- **Is a lone letter part of the formula beside it, if only a space or a line break joins them?** We say no, so that `z = 5 s f = 3` gets its `і`. But then, in a mistyped passage, `z = 2 f` becomes `z = 2 а`, and `f (z)` becomes `а (z)`. `z % 2` loses its variable too. The alternative is to leave every lone letter beside a formula as typed.
- **Is `=` always a formula's?** We say yes. But it's what the key for `)` types on a German keyboard, so there the last word in round brackets, as in `)vfvf=`, and a label such as `1=` are never repaired.
- **Is a smiley in a mistyped passage meant as it appears?** We say no, so `:)` becomes `Ж)`, which is what those keys type.
- **Should a quote that a word processor has curled be read as its key?** We say no, since no supplied layout types it. So `dbdxf’vj` stays, and `vj’` becomes `мо’` instead of `моє`.
- **Should English that was typed under the Ukrainian layout (`руддщ`) be repaired too?** The spec only speaks of recovering Ukrainian, so it isn't.
- **Who says what's protected?** Both sides do. The library finds links and formulas, and the caller can add spans.

## Rules that must always hold
1. A replacement is what my key presses would have typed under the Ukrainian layout.
2. My links, my formulas and whatever the school protects never change.
3. A word that's equally plausible both ways stays as I typed it.
4. Undoing the edits gives me back exactly the bytes that I handed in, whichever edits I confirmed.
5. A foreign word that's in a word list is never replaced by a guess.

## Other rules
- A word is whatever lies between white space. It stays if any of its bytes is protected or isn't UTF-8, or if the layout changed partway through it.
- A text is taken to begin properly typed, so a lone `z` or `D` stays.
- Lone Latin letters, numbers and marks don't add up to a mistyped passage, so `1) D 2) D` stays too. Unless a longer word in their passage is repaired, each is judged as if it stood alone.
- Every lone letter counts as a listed word, with a commonness of at least 3. So in a mistyped passage, a variable that stands alone can be taken for a common word, as `z` is for `я`.
- A list's entry with a hyphen or a dot lists each of its parts. If a word is listed twice, the higher commonness counts.
- A guess has to be spelled more like Ukrainian than random letters are, have ordinary capitals, and win by more than 20.
- Punctuation is converted with its word, so `cdsn?` becomes `світ,`. At a word's edge it stays if that reads much better, as in `ghbdsn,`. A square bracket or an apostrophe only stays if there's a kept mark on the word's other side.
- If two wrong layouts fit equally well, the one that fits more of the text wins. If they still tie, the word stays, unless they only differ in punctuation. Then the first that was supplied wins.
- If a layout has a character on two keys, it's read as the first that the Ukrainian layout has too.
- Caps Lock is only considered for a word with two capitals or more, or with one and no small letter. Each word has to show it by itself, so `ЇЇ` comes back as `її`, and `ЦЮ` as `Цю`.
- A link has `://`, `www.`, an `@` inside it, a path after a domain, or a common ending such as `.com` or `.ua`.
- A formula is what's between LaTeX's delimiters, a word with `=` or a mathematical sign, letters joined to digits, a function such as `sin^2` with its argument, or variables that are joined by operators, are in brackets or are listed as in `x, y, z > 0`. A short word beside one may be taken for part of it, as `wt` is in `E = mc^2 - wt`.
- An operator may have several marks, as in `<=>`, or a space on one side only, as in `z <5`. But `z/ f`, `z^ f` and `z- f` are prose, since those keys end a clause.
- An operator that begins a line is a bullet, unless it has `=`.
- LaTeX's delimiters are `$`, `$$`, `\(`, `\[` and the environments for mathematics, such as `equation`, `cases` and `pmatrix`. A single `$` has to be closed on its line, and only opens a formula after a space or `(`, or between another mark and a term, since `cdsn$` is `світ;`. The words between a price and a later formula on its line may stay too.
- A word that only might be a link or a formula, such as `seznam.cz` or `ab+cd`, can become a listed word, but never a guess. What might be a formula can't become two words, so `wt+f` stays, and so does `xfc(b)` for `час(и)`.
