# Notes

## Open questions about the spec
- **Does a word that's equally plausible both ways stay, even in the middle of a mistyped passage?** We say yes. The words around a word can stop its repair, but can't cause one. So `her` (`рук`) stays if both word lists have it and rate it alike.
- **Should English that was typed under the Ukrainian layout (`руддщ`) be repaired too?** The spec only speaks of recovering Ukrainian, so it isn't.
- **Who says what's protected?** Both sides do. The library finds links and formulas, and the caller can add spans.

## Rules that must always hold
1. A replacement is what my key presses would have typed under the Ukrainian layout.
2. My links, my formulas and whatever the school protects never change.
3. A word that's equally plausible both ways stays as I typed it.
4. Undoing the edits gives me back exactly the bytes that I handed in, whichever edits I confirmed.
5. A foreign word that's in a word list is never replaced by a guess.
