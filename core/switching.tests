test "a small gain isn't worth switching there and back" {
  expect best_states([[0, 99], [30, 0], [0, 99]], 20) == [[0], [0], [0]]
  expect best_states([[0, 99], [40, 0], [0, 99]], 20) == [[0], [0, 1], [0]]
  expect best_states([[0, 99], [50, 0], [0, 99]], 20) == [[0], [1], [0]]
}

test "the same gain is enough in a mistyped passage" {
  expect best_states([[99, 0], [30, 0], [99, 0]], 20) == [[1], [1], [1]]
}

test "a tie between wrong layouts goes to the one that's seen elsewhere" {
  expect prefer_proven_layouts([[2], [0], [1, 2], [0, 2], [1, 3]])
    == [[2], [0], [2], [0, 2], [1, 3]]
}

test "a passage has a stretch for each layout that fits some of it" {
  best: List<List<Size>> = [[1], [1, 2], [2], [0, 2], [1]]
  expect passages(best) == [Span { start: 0, end: 3 }, Span { start: 4, end: 5 }]
  expect stretches(best, 3)
    == [Span { start: 0, end: 2 }, Span { start: 4, end: 5 }, Span { start: 1, end: 3 }]
}

test "a word is taken as typed unless one of its runs has a witness, or it needs none" {
  runs = [Span { start: 0, end: 2 }, Span { start: 1, end: 4 }]
  expect require_witnesses([[1], [1, 2], [2], [2]], runs, (at, _) => at == 0, at => at == 3)
    == [[1], [1, 2], [0], [2]]
}

// Tries every way to put the words in three states.
fn best_states_by_trying_all(words: [Costs], switch_penalty: u32) -> List<Set<Int>> {
  var least = Int.max_value(), best = List<Set<Int>>()
  for number in 0..3.pow(words.size) {
    states = List.filled_by(words.size, index => number / 3.pow(index) % 3)
    total = total_of(words, states, switch_penalty) else continue
    if total < least { best = List.filled(words.size, Set<Int>()) }
    least = min(least, total)
    if total == least {
      for index, state in states { best[index].add(state) }
    }
  }

  best
}

fn total_of(words: [Costs], states: [Int], switch_penalty: u32) -> Int? {
  var total = 0, previous = 0
  for index, state in states {
    total += try words[index][state]
    if state != previous { total += switch_penalty }
    previous = state
  }

  total
}

// Small costs make ties common.
type Small = u32 where it <= 5
type FewWords = List<(Small, Small?, Small?)> where it.size <= 6

test "the best states are those that trying everything finds" (drawn: FewWords, penalty: Small) {
  var words = List<Costs>()
  for (typed, first, second) in drawn {
    words.push([Int(typed), first.map(cost => Int(cost)), second.map(cost => Int(cost))])
  }

  found = best_states(words, penalty).map(states => Set.of(states.map(state => Int(state))))
  expect found == best_states_by_trying_all(words, penalty)
}
