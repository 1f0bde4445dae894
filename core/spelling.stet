// Judges how much an unknown word looks like a language's words, by which letters follow which.

// How unlikely something is, in decibels: 10 more is ten times less likely.
pub type Cost = Int

// These stand in a context for the edge of the word, and for a letter that's ignored.
const edge: Char = ' '
const any_letter: Char = '*'

// With nothing to go by, a letter is taken to be one of this many, which costs 18 decibels.
const alphabet_size = 64.0

// The two letters before the one in question.
type Context = (Char, Char)

// Counts each run of three letters in some words.
pub type Tally { runs: Map<(Context, Char), Int> = Map() }

pub fn Tally.new() -> Tally { Tally {} }

pub fn Tally.add(edit self, word: Str) {
  each_letter(word, (context, letter) => @runs.increment((context, letter)))
}

type Followers { counts: Map<Char, Int> = Map(), total: Int = 0 }

pub type Spelling { followers: Map<Context, Followers> }

pub fn Spelling.new(tally: Tally) -> Spelling {
  var followers = Map<Context, Followers>()
  for (context, letter), count in tally.runs {
    for shortened in shortest_first(context) {
      edit seen = followers.get_or_insert(shortened, Followers {})
      seen.counts.get_or_insert(letter, 0) += count
      seen.total += count
    }
  }

  Spelling { followers }
}

// What the word would cost if its letters were drawn at random.
pub fn random_cost(word: Str) -> Cost { 18 * (word.char_count() + 1) }

pub fn Spelling.cost(self, word: Str) -> Cost {
  var decibels = 0.0
  each_letter(word, (context, letter) => { decibels -= 10.0 * @chance(context, letter).log10() })
  decibels.round().to_int() else panic("no letter has a chance of zero")
}

// This is Witten-Bell smoothing: the more kinds of letter that follow a context, the more weight
// goes to the shorter context's estimate.
fn Spelling.chance(self, context: Context, letter: Char) -> F64 {
  var chance = 1.0 / alphabet_size
  for shortened in shortest_first(context) {
    seen = @followers.get(shortened) else break
    kinds = F64(seen.counts.size)
    chance = (F64(seen.counts.get(letter) else 0) + kinds * chance) / (F64(seen.total) + kinds)
  }

  chance
}

fn shortest_first(context: Context) -> [Context; 3] {
  [(any_letter, any_letter), (any_letter, context.1), context]
}

// Visits the word's end too, as if it were a last letter.
fn each_letter(word: Str, visit: fn(Context, Char)) {
  var context = (edge, edge)
  for letter in word.chars {
    visit(context, letter)
    context = (context.1, letter)
  }

  visit(context, edge)
}
