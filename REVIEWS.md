# Reviews

## 2027-01-09, at 3d5183b
I called the built library from Go, and ran the demo. Each case below uses the sample lists, and the US, German and Russian layouts. ⏎ is a line break, ⍽ is a no-break space (U+00A0), and ‹BOM› is a byte order mark (U+FEFF).

I tried about 200 formulas, links, smileys and emoji in mistyped passages, odd white space, spans and penalties out of range, and half a megabyte each of 60 repeated patterns. With lists of 11,000 to 16,000 words from translated software messages, I ran 75,000 properly typed messages in five languages, and 9,000 mistyped ones.

I found no bug in picks for everywhere. In 150,000 random short texts with pointing and picks, each result matched a model of NOTES.md's rules, and was undone exactly. Pointing at an ordinary word changed no other edit. A megabyte of prose with 2,318 picks for everywhere combined in 0.14 s. Eight goroutines got the right answers while the garbage collector ran constantly.

### Bugs, worst first
1. **A LaTeX formula after a no-break space is changed.** It happens when the formula begins with a space, a minus or a square bracket. Browser editors and pasted text often have such spaces.
   - Input: `Ghbdsn⍽$ z \cdot d $ cdsn`
   - Right: `Привіт⍽$ z \cdot d $ світ`, as with an ordinary space. Formulas never change (rule 2), NOTES.md says that a `$` opens one after a space, and the library does part words at this space.
   - Got: `Привіт⍽; я \cdot в ; світ`, with nothing protected.
   - Likewise `Ghbdsn⍽$-z$ cdsn` gives `Привіт⍽;-я; світ`, and `‹BOM›$-z$ ghbdsn cdsn` gives `‹BOM›;-я; привіт світ`. It can spoil the next formula too: `Ghbdsn⍽$ z $ cdsn $ d $ vfvf` gives `Привіт⍽; я $ cdsn $ в ; мама`.
2. **A LaTeX formula is changed if a digit follows its closing `$`.**
   - Input: `Ghbdsn $d \approx$5 cdsn`
   - Right: `Привіт $d \approx$5 світ`. Rule 2 and README.md only ask that a `$` beside a number is closed on its line, and this one is. The tests do take `$5 cdsn $6` for two prices, but here the first `$` is beside no number.
   - Got: `Привіт ;в \approx$5 світ`, with nothing protected. `$z \ne$0` becomes `;я \ne$0` too.
3. **A word loses a letter when two hearts follow it.** It takes four or more characters of emoji, and `❤️` and `🇺🇦` are two each.
   - Input: `Ghbdsn lzre.❤️❤️`
   - Right: `Привіт дякую❤️❤️`, as with one heart. `дякую` is listed, and NOTES.md says that a mark at a word's edge only stays if that reads much better.
   - Got: `Привіт дяку.❤️❤️`, with no doubt. Pointing at the word doesn't offer `дякую❤️❤️` either.
   - Likewise `Ghbdsn ❤️❤️;bnnz` gives `Привіт ❤️❤️;иття` for `життя`. In `Wt vjz Erhf]yf/🇺🇦🇺🇦` the last word gets no edit and no doubt, though it's repaired with one flag.
4. **A text that begins with many spaces, and has many formulas, takes minutes.** It's unlikely by accident, but any pupil could hand it in.
   - Input: 500,000 spaces, and then `$z$ ` 125,000 times.
   - Right: about a second, which README.md promises for a megabyte. With the spaces at the end, it takes 0.1 s.
   - Got: `Propose` took 100 s. Twice the size takes four times as long.

### For the owner to decide
These follow the written rules, or are gaps that README.md or NOTES.md names, but could hurt a pupil. I saw each one.
- **Should a byte order mark count as part of the first word?** It does, so a pick for everywhere misses the title of a file that begins with one. With ‹BOM› before the ticket's case 2, the result is `‹BOM›Твыр⏎Привыт Твір свыт`, and the pupil can't see why.
- **Should a pick for everywhere reach real English?** In `Z k.,k. her cdj. ,f,ec./⏎I love her`, picking `рук` gives `I love рук`. The demo doesn't show the places that it will change.
- **Should an emoji or `«` keep a word from being retyped whole?** `Z k.,k. cdj. ,f,ec.❤️` gives `бабус.❤️` with no doubt, though it gives `бабусю` without the heart. `«ys;»` is never offered `«ніж»`.
- **Should more formulas be found?** In a mistyped passage, `y = ∫ f(x) dx` becomes `y = ∫ f(x) вч`, `S = 20 cm` becomes `S = 20 сь`, `z + 2 d` becomes `z + 2 в`, `«$-z$»` becomes `«;-я;»`, and `$2z⏎d$` becomes `$2z⏎в;`.
- **Should more smileys stay?** `:))` becomes `Ж))`, `:((` becomes `Ж((`, and `:-D` becomes `Ж-В`.
- **Should a lone mark or capital become a letter?** `Ghbdsn vfvf , nfnj : cdsn` gives `Привіт мама б тато Ж світ`. `vitamin D` gets a Cyrillic `В`, which reads as another vitamin.
- **Should a lone carriage return, or U+2028, end a line?** Only a line feed does. So in `Ghbdsn cdsn`, a carriage return and `• wt vfvf`, the bullet is taken for an operator, and `wt` stays.
- **Should the library catch more of a caller's slips?** None of these gave an error. `repairer.Combine` changed a word that the school protects, when the proposal had lost its `Protected`. It changed a word in LaTeX that was added to the text after the proposal was made. And `Undo`, given only the tenth of eleven edits of `vfvf`, took back the sixth.

## 2027-01-09, at 568f403
This second review looked where the first didn't, and the code is the same. I called the built library from Go, with the same lists, layouts and notation.

I tried LaTeX inside LaTeX and after stray dollar signs, odd links, damaged tables and lists, extreme penalties, every run of up to three of 30 marks in properly typed sentences, and pointing at an unprotected word in 86,000 short texts full of brackets and operators. With lists from translated software messages, I mistyped 6,600 messages under each layout, with and without Caps Lock, and put 12,000 properly typed ones between mistyped lines.

These showed no bug:
- Repairing 9,000 repaired messages again changed none of them.
- Six goroutines made, used and closed nearly 3,000 repairers, closing each as another call began, while Go overwrote its freed memory. Every answer was right. Memory stayed level over 150,000 rounds of calls, and 3,000 goroutines could call at once.
- Of 27,000 random repeated patterns, the only ones that I saw take quadratic time were like the first review's bug 4. The slowest other megabyte was one word of capitals between dots, at 18 s.
- Tables and lists may have a byte order mark, tabs or Windows line ends.

### Bugs, worst first
1. **After two formulas that touch, every later `$$` formula that has spaces or line breaks inside its delimiters can be changed.** It reaches to the end of the text, over blank lines too.
   - Input: `Ghbdsn $z$$^2$ cdsn⏎$$ z \cdot d $$ vfvf⏎$$ f \cdot z $$`
   - Right: `Привіт $z$$^2$ світ⏎$$ z \cdot d $$ мама⏎$$ f \cdot z $$`. It's valid LaTeX, formulas never change (rule 2), and it works with a space between `$z$` and `$^2$`.
   - Got: `Привіт $z$$^2$ cdsn⏎$$ я \cdot в $$ vfvf⏎$$ а \cdot я $$`. The formulas are changed, and the prose between them is protected, so it stays wrong.
   - A stray `$$` or `$$$` does the same: `Ghbdsn $$$ cdsn⏎⏎$$ z \cdot d $$ vfvf` gives `Привіт $$$ cdsn⏎⏎$$ я \cdot в $$ мама`.
2. **A price such as `$ 5` or `5 млн $` gets the next formula on its line changed,** if that begins with a space or a minus.
   - Input: `Ghbdsn $ 5 cdsn $ z \cdot d $ vfvf`
   - Right: `$ z \cdot d $` stays (rule 2), as it does after `$5` or `5 $`. NOTES.md says that a `$` that only spaces part from a number may be a price, and that after a price the words between formulas may stay too.
   - Got: `Привіт $ 5 cdsn $ я \cdot в ; мама`
   - The formula is changed just so with `5 млн $` or `($)` in place of `$ 5`. And `Ghbdsn $ 5 cdsn $-z \cdot d$ vfvf` gives `Привіт $ 5 cdsn $-z \cdot в; мама`.
3. **A formula is changed if it has another inside `\text`.**
   - Input: `Ghbdsn $\text{if $z$ then } f \cdot d$ cdsn`
   - Right: `Привіт $\text{if $z$ then } f \cdot d$ світ`. It's valid LaTeX, all of it lies between the outer delimiters (rule 2), and it stays without the inner signs.
   - Got: `Привіт $\text{if $z$ then Ї а \cdot в; світ`, which loses the closing brace and the closing `$`.
   - Likewise `Ghbdsn \(\text{if \(z\) then } f \cdot d\) cdsn` gives `Привіт \(\text{if \(z\) then Ї а \cdot d\) світ`.
4. **Pointing at an ordinary word can change its neighbour's edit.** I saw it when the word ends in `,` or `;`, before a bracket with a short word in it.
   - Input: `Ghbdsn ys; (yt) cdsn`, pointing at `ys;`. Without pointing, it gives `Привіт ні; (yt) світ`, where `(yt)` is protected and `ys;` isn't.
   - Right: `Привіт ys; (yt) світ`. NOTES.md says that pointing at an ordinary word leaves every other edit as it was, which the last ticket made a rule.
   - Got: `Привіт ys; (не) світ`, with a new edit, and nothing protected.
5. **An e-mail address with a mark just before its `@` isn't protected,** unless it has a common ending such as `.com`.
   - Input: `Ghbdsn olena_@seznam.cz cdsn`
   - Right: the address is protected and is no doubt, like `olena@seznam.cz`. NOTES.md says that a word with an `@` inside it is a link, and that no choice touches a link (rule 2).
   - Got: nothing protected, and the address is offered `щдутф_"іуятфьюся`. Picking the choice replaces it.
   - Likewise `school.cz:8080/vfvf` is offered a choice, though it has a path after a domain.

### For the owner to decide
These follow the written rules, or the rules leave them open, but they could hurt a pupil. I saw each one.
- **Should a text with no mistyped word ever get an edit?** Marks at its very end can. `Я не знаю :/` becomes `Я не знаю Ж.`, and `I love my dog :/` becomes `I love my dog Ж.`. `,-`, `}}` and about 1,200 other runs of two or three marks are changed there too. In the middle of a sentence they all stay.
- **Should the pupil be asked when two layouts only differ in punctuation?** The first that's supplied wins, with no doubt, and the demo supplies German first. So it turns a US keyboard's `Wt vfvf/` into `Це мама?` for `Це мама.`, and `Lt vfvf&` into `Де мама:` for `Де мама?`.
- **Should a list or a table that can't be what was meant be refused?** These load with no error. A list whose lines end in a lone carriage return is read as one comment if it begins with one, so `Python` becomes `Знерщт`. With a no-break space before each commonness, the English list loses its ratings, so `her` becomes `рук`.
- **Should more LaTeX be found?** In a mistyped passage, `z & d` becomes `я ? в` in `\begin{dcases}`, or in `\begin {cases}` with a space. `2$\cdot z$` becomes `2$\cdot я;`. Outside LaTeX, `arctan z` becomes `arctan я`, though `arctg` is known.
- **Should square brackets around several words, or after a full stop, stay?** In a mistyped passage, `[vfvf nfnj]` becomes `хмама татої`, and the footnote in `cdsn/[1]` becomes `світ.х1ї`. Neither is a doubt.
- **Should the foreign half of a hyphenated word stay?** `Ghbdsn USB-ghbcnhsq cdsn` gives `Привіт ГІИ-пристрій світ`. `Python-crhbgn` stays, but is only offered `Знерщт-скрипт`.
- **Should a dash between two one-letter words be prose?** `Z - e irjks` is `Я - у школі`, but `Z - e` is protected as a formula, so it gets no edit and no doubt unless the pupil points.
