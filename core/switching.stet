// Weighs each word's readings against its neighbors', since people seldom switch layouts.
//
// A reading of the whole text puts each word in a state. State 0 takes the word as it was typed,
// and each of the others takes it to be mistyped under one layout. The reading costs what its words
// cost in their states, and a penalty for each change of state. It begins in state 0.

import ./spans { Span }
import ./spelling { Cost }

pub const as_typed = 0

// What a word costs in each state, or none where it has no reading. It always has one in state 0.
pub type Costs = List<Cost?>

// Returns, for each word, every state that it's in on some cheapest reading of the whole text. So a
// tie shows as several states, and isn't broken by chance.
pub fn best_states(words: [Costs], switch_penalty: u32) -> List<List<Size>> {
  first = words.first() else return []

  // The least that the words before each one can cost, for each state that it might be in.
  var before = List<List<Cost>>()
  var ahead =
    List.filled_by(first.size, state => if state == as_typed { 0 } else { Int(switch_penalty) })
  for costs in words {
    next = step(ahead, costs, switch_penalty)
    before.push(replace(edit ahead, next))
  }

  var best = List<List<Size>>(), after = List.filled(first.size, 0)
  for index, costs in reverse words {
    totals = List.filled_by(
      costs.size,
      state => costs[state].map(own => before[index][state] + own + after[state]),
    )
    least = least_of(totals)

    var states = List<Size>()
    for state, total in totals {
      if total == least { states.push(state) }
    }

    best.push(states)
    after = step(after, costs, switch_penalty)
  }

  best.reverse()
  best
}

// A foreign word interrupts a passage, but the pupil is still at the same computer. So where only
// wrong layouts tie, this keeps those that win outright for the most words of the text.
pub fn prefer_proven_layouts(best: [List<Size>]) -> List<List<Size>> {
  var wins = Map<Size, Int>()
  for states in best {
    if states is [only] { wins.increment(only) }
  }

  best.map(states => {
    most = states.map(state => wins.get(state) else 0).max()
    states.filter(state => states.has(as_typed) or (wins.get(state) else 0) == most)
  })
}

// A passage is a longest run of words that no cheapest reading takes as typed. These spans count
// words, and so do those below.
pub fn passages(best: [List<Size>]) -> List<Span> {
  runs_where(best, states => not states.has(as_typed))
}

// A stretch is a longest part of a passage that one layout fits throughout, so stretches may
// overlap. Ukrainian that a Russian keyboard could have typed can join two of them into one
// passage, though they have nothing to do with each other.
pub fn stretches(best: [List<Size>], state_count: Size) -> List<Span> {
  var found = List<Span>()
  for state in as_typed + 1..state_count {
    found.append(runs_where(best, states => states.has(state) and not states.has(as_typed)))
  }

  found
}

inline fn runs_where(best: [List<Size>], belongs: fn([Size]) -> Bool) -> List<Span> {
  var found = List<Span>(), start = 0
  while start < best.size {
    var end = start
    while end < best.size and belongs(best[end]) { end += 1 }
    if end > start { found.push(Span { start, end }) }
    start = end + 1
  }

  found
}

// Takes a word as typed after all, unless one of the runs has both it and a witness, or it needs
// none. The functions are given a word's index, and the first is given its states too.
pub fn require_witnesses(
  take states: List<List<Size>>,
  runs: [Span],
  is_witness: fn(Size, [Size]) -> Bool,
  needs_none: fn(Size) -> Bool,
) -> List<List<Size>> {
  var is_witnessed = List.filled(states.size, false)
  for run in runs {
    for index in run.start..run.end {
      if not is_witness(index, states[index]) { continue }
      is_witnessed[run.start..run.end].fill(true)
      break
    }
  }

  for index, edit own in states {
    if not (is_witnessed[index] or own.has(as_typed) or needs_none(index)) { own = [as_typed] }
  }

  states
}

// Whether the word gains enough, all by itself, to pay for a change of layout.
pub fn pays_for_switch(costs: Costs, switch_penalty: u32) -> Bool {
  costs[as_typed] is some(typed) and least_of(costs) + switch_penalty < typed
}

// From the least that it costs to reach a word in each state, works out the same for its neighbor.
fn step(reached: [Cost], costs: Costs, switch_penalty: u32) -> List<Cost> {
  passed = List.filled_by(costs.size, state => costs[state].map(own => reached[state] + own))
  switched = least_of(passed) + switch_penalty
  passed.map(stayed => min(stayed else switched, switched))
}

fn least_of(costs: Costs) -> Cost {
  costs.filter_map(cost => cost).min() else panic("every word can be taken as typed")
}
