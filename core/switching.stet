// Weighs each word's readings against its neighbors', since people seldom switch layouts.
//
// A reading of the whole text puts each word in a state. State 0 takes the word as it was typed,
// and each of the others takes it to be mistyped under one layout. The reading costs what its words
// cost in their states, and a penalty for each change of state. It begins in state 0.

import ./spelling { Cost }

pub const as_typed = 0

// What a word costs in each state, or none where it has no reading. It always has one in state 0.
pub type Costs = List<Cost?>

// Returns, for each word, every state that it's in on some cheapest reading of the whole text. So a
// tie shows as several states, and isn't broken by chance.
pub fn best_states(words: [Costs], switch_penalty: u32) -> List<List<Size>> {
  first = words.first() else return []

  // The least that the words before each one can cost, for each state that it might be in.
  var before = List<List<Cost>>()
  var ahead =
    List.filled_by(first.size, state => if state == as_typed { 0 } else { Int(switch_penalty) })
  for costs in words {
    next = step(ahead, costs, switch_penalty)
    before.push(replace(edit ahead, next))
  }

  var best = List<List<Size>>(), after = List.filled(first.size, 0)
  for index, costs in reverse words {
    totals = List.filled_by(
      costs.size,
      state => costs[state].map(own => before[index][state] + own + after[state]),
    )
    least = least_of(totals)

    var states = List<Size>()
    for state, total in totals {
      if total == least { states.push(state) }
    }

    best.push(states)
    after = step(after, costs, switch_penalty)
  }

  best.reverse()
  best
}

// A foreign word interrupts a passage, but the pupil is still at the same computer. So where only
// wrong layouts tie, this keeps those that win outright for the most words of the text.
pub fn prefer_proven_layouts(best: [List<Size>]) -> List<List<Size>> {
  var wins = Map<Size, Int>()
  for states in best {
    if states is [only] { wins.increment(only) }
  }

  best.map(states => {
    most = states.map(state => wins.get(state) else 0).max()
    states.filter(state => states.has(as_typed) or (wins.get(state) else 0) == most)
  })
}

// A passage is a run of words that no cheapest reading takes as typed. Small gains only add up in
// one that has a witness. In any other, a word stays unless it would pay for a switch by itself.
pub fn require_witnesses(
  take best: List<List<Size>>,
  words: [Costs],
  switch_penalty: u32,
  is_witness: fn(Size, [Size]) -> Bool,
) -> List<List<Size>> {
  var start = 0
  while start < best.size {
    var end = start, has_witness = false
    while end < best.size and not best[end].has(as_typed) {
      has_witness = has_witness or is_witness(end, best[end])
      end += 1
    }

    for index in start..end {
      if not has_witness and not pays_for_switch(words[index], switch_penalty) {
        best[index] = [as_typed]
      }
    }

    start = end + 1
  }

  best
}

// Says for each word whether it's in a passage that's under one layout throughout, and has a word
// that passes the test. Ukrainian that a Russian keyboard could have typed can otherwise join two
// passages that have nothing to do with each other.
pub fn share_passage(
  best: [List<Size>],
  state_count: Size,
  passes: fn(Size) -> Bool,
) -> List<Bool> {
  var found = List.filled(best.size, false)
  for state in as_typed + 1..state_count {
    var start = 0
    while start < best.size {
      var end = start, has_passed = false
      while end < best.size and best[end].has(state) and not best[end].has(as_typed) {
        has_passed = has_passed or passes(end)
        end += 1
      }

      if has_passed { found[start..end].fill(true) }
      start = end + 1
    }
  }

  found
}

fn pays_for_switch(costs: Costs, switch_penalty: u32) -> Bool {
  costs[as_typed] is some(typed) and least_of(costs) + switch_penalty < typed
}

// From the least that it costs to reach a word in each state, works out the same for its neighbor.
fn step(reached: [Cost], costs: Costs, switch_penalty: u32) -> List<Cost> {
  passed = List.filled_by(costs.size, state => costs[state].map(own => reached[state] + own))
  switched = least_of(passed) + switch_penalty
  passed.map(stayed => min(stayed else switched, switched))
}

fn least_of(costs: Costs) -> Cost {
  costs.filter_map(cost => cost).min() else panic("every word can be taken as typed")
}
