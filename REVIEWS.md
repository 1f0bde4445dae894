# Reviews

## 2027-01-09, at 3d5183b
I called the built library from Go, and ran the demo. Each case below uses the sample lists, and the US, German and Russian layouts. ⏎ is a line break, ⍽ is a no-break space (U+00A0), and ‹BOM› is a byte order mark (U+FEFF).

I tried about 200 formulas, links, smileys and emoji in mistyped passages, odd white space, spans and penalties out of range, and half a megabyte each of 60 repeated patterns. With lists of 11,000 to 16,000 words from translated software messages, I ran 75,000 properly typed messages in five languages, and 9,000 mistyped ones.

I found no bug in picks for everywhere. In 150,000 random short texts with pointing and picks, each result matched a model of NOTES.md's rules, and was undone exactly. Pointing at an ordinary word changed no other edit. A megabyte of prose with 2,318 picks for everywhere combined in 0.14 s. Eight goroutines got the right answers while the garbage collector ran constantly.

### Bugs, worst first
1. **A LaTeX formula after a no-break space is changed.** It happens when the formula begins with a space, a minus or a square bracket. Browser editors and pasted text often have such spaces.
   - Input: `Ghbdsn⍽$ z \cdot d $ cdsn`
   - Right: `Привіт⍽$ z \cdot d $ світ`, as with an ordinary space. Formulas never change (rule 2), NOTES.md says that a `$` opens one after a space, and the library does part words at this space.
   - Got: `Привіт⍽; я \cdot в ; світ`, with nothing protected.
   - Likewise `Ghbdsn⍽$-z$ cdsn` gives `Привіт⍽;-я; світ`, and `‹BOM›$-z$ ghbdsn cdsn` gives `‹BOM›;-я; привіт світ`. It can spoil the next formula too: `Ghbdsn⍽$ z $ cdsn $ d $ vfvf` gives `Привіт⍽; я $ cdsn $ в ; мама`.
2. **A LaTeX formula is changed if a digit follows its closing `$`.**
   - Input: `Ghbdsn $d \approx$5 cdsn`
   - Right: `Привіт $d \approx$5 світ`. Rule 2 and README.md only ask that a `$` beside a number is closed on its line, and this one is. The tests do take `$5 cdsn $6` for two prices, but here the first `$` is beside no number.
   - Got: `Привіт ;в \approx$5 світ`, with nothing protected. `$z \ne$0` becomes `;я \ne$0` too.
3. **A word loses a letter when two hearts follow it.** It takes four or more characters of emoji, and `❤️` and `🇺🇦` are two each.
   - Input: `Ghbdsn lzre.❤️❤️`
   - Right: `Привіт дякую❤️❤️`, as with one heart. `дякую` is listed, and NOTES.md says that a mark at a word's edge only stays if that reads much better.
   - Got: `Привіт дяку.❤️❤️`, with no doubt. Pointing at the word doesn't offer `дякую❤️❤️` either.
   - Likewise `Ghbdsn ❤️❤️;bnnz` gives `Привіт ❤️❤️;иття` for `життя`. In `Wt vjz Erhf]yf/🇺🇦🇺🇦` the last word gets no edit and no doubt, though it's repaired with one flag.
4. **A text that begins with many spaces, and has many formulas, takes minutes.** It's unlikely by accident, but any pupil could hand it in.
   - Input: 500,000 spaces, and then `$z$ ` 125,000 times.
   - Right: about a second, which README.md promises for a megabyte. With the spaces at the end, it takes 0.1 s.
   - Got: `Propose` took 100 s. Twice the size takes four times as long.

### For the owner to decide
These follow the written rules, or are gaps that README.md or NOTES.md names, but could hurt a pupil. I saw each one.
- **Should a byte order mark count as part of the first word?** It does, so a pick for everywhere misses the title of a file that begins with one. With ‹BOM› before the ticket's case 2, the result is `‹BOM›Твыр⏎Привыт Твір свыт`, and the pupil can't see why.
- **Should a pick for everywhere reach real English?** In `Z k.,k. her cdj. ,f,ec./⏎I love her`, picking `рук` gives `I love рук`. The demo doesn't show the places that it will change.
- **Should an emoji or `«` keep a word from being retyped whole?** `Z k.,k. cdj. ,f,ec.❤️` gives `бабус.❤️` with no doubt, though it gives `бабусю` without the heart. `«ys;»` is never offered `«ніж»`.
- **Should more formulas be found?** In a mistyped passage, `y = ∫ f(x) dx` becomes `y = ∫ f(x) вч`, `S = 20 cm` becomes `S = 20 сь`, `z + 2 d` becomes `z + 2 в`, `«$-z$»` becomes `«;-я;»`, and `$2z⏎d$` becomes `$2z⏎в;`.
- **Should more smileys stay?** `:))` becomes `Ж))`, `:((` becomes `Ж((`, and `:-D` becomes `Ж-В`.
- **Should a lone mark or capital become a letter?** `Ghbdsn vfvf , nfnj : cdsn` gives `Привіт мама б тато Ж світ`. `vitamin D` gets a Cyrillic `В`, which reads as another vitamin.
- **Should a lone carriage return, or U+2028, end a line?** Only a line feed does. So in `Ghbdsn cdsn`, a carriage return and `• wt vfvf`, the bullet is taken for an operator, and `wt` stays.
- **Should the library catch more of a caller's slips?** None of these gave an error. `repairer.Combine` changed a word that the school protects, when the proposal had lost its `Protected`. It changed a word in LaTeX that was added to the text after the proposal was made. And `Undo`, given only the tenth of eleven edits of `vfvf`, took back the sixth.
