// Reversible edits to a text. The text is bytes, since a submission needn't be valid UTF-8.

// One replacement.
pub data Edit {
  // Where `before` begins in the original text, in bytes. Other edits don't move it, so any
  // selection from a list of edits can be applied and undone.
  start: Size,
  before: Text,
  after: Text,
  // The name of the layout that was selected by mistake. This and the next field only explain the
  // edit, and `apply` and `undo` ignore them.
  layout: Text = "",
  // Whether `after` was judged by its spelling, because it isn't in the Ukrainian word list.
  is_guess: Bool = false,
}

// Where `before` ends in the original text.
pub fn Edit.end(self) -> Int {
  // The code and its claims both use this, so a slip here would otherwise change them alike.
  claim result == @start + @before.size

  @start + @before.size
}

// The edit at this index is out of order, overlaps the one before it, or isn't for this text.
pub data Mismatch { index: Size }

// Where the last edit ends in the original text.
pub spec fn end_of(edits: [Edit]) -> Int {
  last = edits.last() else return 0
  last.end()
}

// Whether the edits are in order, don't overlap, and each quote the text.
pub spec fn fit(text: [u8], edits: [Edit]) -> Bool {
  claim if result { 0 <= end_of(edits) <= text.size }

  last = edits.last() else return true
  earlier = edits[..edits.size - 1]
  fit(text, earlier)
    and end_of(earlier) <= last.start
    and end_of(edits) <= text.size
    and text[last.start..end_of(edits)] == last.before.bytes
}

// The edited text, as far as the end of the last edit.
spec fn edited_part(text: [u8], edits: [Edit]) -> [u8] {
  if not fit(text, edits) { return [] }
  last = edits.last() else return []
  earlier = edits[..edits.size - 1]
  edited_part(text, earlier) + text[end_of(earlier)..last.start] + last.after.bytes
}

// Whether `edited` is the text with these edits made, and every other byte as it was.
pub spec fn is_edited(text: [u8], edits: [Edit], edited: [u8]) -> Bool {
  fit(text, edits) and edited == edited_part(text, edits) + text[end_of(edits)..]
}

// Makes the edits, which have to be in the order of the text.
export fn apply(text: [u8], edits: [Edit]) -> List<u8> fails Mismatch {
  claim succeeds == fit(text, edits)
  claim if succeeds { is_edited(text, edits, result) }

  var edited = List<u8>(), copied = 0
  for index, change in edits {
    invariant fit(text, edits[..index]) and copied == end_of(edits[..index])

    // This is what `undo` relies on: the output so far is the earlier edits' part of the result.
    invariant edited == edited_part(text, edits[..index])

    if change.start < copied or text.slice(change.start, change.end()) != change.before.bytes {
      fail Mismatch { index }
    }

    edited.extend(text[copied..change.start])
    edited.extend(change.after)
    copied = change.end()
  }

  edited.extend(text[copied..])
  edited
}

// Returns the text that `apply` was given, from its result and the same edits.
export fn undo(edited: [u8], edits: [Edit]) -> List<u8> fails Mismatch {
  claim every original: List<u8> {
    if is_edited(original, edits, edited) { succeeds and result == original }
  }

  var text = List<u8>(), copied = 0
  for index, change in edits {
    invariant every original: List<u8> {
      if is_edited(original, edits, edited) {
        fit(original, edits[..index])
          and text == original[..end_of(edits[..index])]
          and copied == edited_part(original, edits[..index]).size
      }
    }

    prove every original: List<u8> {
      if is_edited(original, edits, edited) {
        fit(original, edits[..index + 1])
          and edited.starts_with(edited_part(original, edits[..index + 1]))
      }
    } by {
      earlier_edits_come_first(original, edits, index + 1)
    }

    start = copied + change.start - text.size
    end = start + change.after.size
    if start < copied or edited.slice(start, end) != change.after.bytes { fail Mismatch { index } }

    text.extend(edited[copied..start])
    text.extend(change.before)
    copied = end
  }

  text.extend(edited[copied..])
  text
}

// Whichever edits are applied, undoing them succeeds, and gives the original bytes.
pub proof fn undo_restores(text: [u8], edits: [Edit]) {
  claim if apply(text, edits) returns edited { undo(edited, edits) == text }
}

// Those of the edits that start in this range. They have to be in the order of the text.
pub fn starting_in(edits: [Edit], start: Int, end: Int) -> [Edit] {
  later = edits[edits.partition_point(change => change.start < start)..]
  later[..later.partition_point(change => change.start < end)]
}

// Whether the edit replaces something, and the text has that at its position.
pub spec fn quotes(text: [u8], change: Edit) -> Bool {
  change.start < change.end() <= text.size
    and text[change.start..change.end()] == change.before.bytes
}

// Whether each edit ends before any later one starts.
pub spec fn are_in_order(edits: [Edit]) -> Bool {
  every index, change in edits {
    every earlier in edits[..index] { earlier.end() <= change.start }
  }
}

pub spec fn are_apart(one: Edit, other: Edit) -> Bool {
  one.end() <= other.start or other.end() <= one.start
}

pub proof fn ordered_edits_fit(text: [u8], edits: [Edit]) {
  require are_in_order(edits), every change in edits { quotes(text, change) }
  claim fit(text, edits)

  if not edits.is_empty() { ordered_edits_fit(text, edits[..edits.size - 1]) }
}

// Each of the edits once, in the order of the text.
pub fn in_text_order(edits: [Edit]) -> List<Edit> {
  claim every change: Edit { result.has(change) == edits.has(change) }
  claim every index, change in result {
    every earlier in result[..index] { earlier != change and earlier.start <= change.start }
  }

  Set.of(edits).keys().sorted_by(change => change.start)
}

// Merges two lists that are in the order of the text. An overriding edit takes the place of any
// ordinary one that it overlaps.
pub fn merge(ordinary: [Edit], overriding: [Edit]) -> List<Edit> {
  claim if are_in_order(ordinary) and are_in_order(overriding) { are_in_order(result) }
  claim every change in result { ordinary.has(change) or overriding.has(change) }
  claim every change in overriding { result.has(change) }
  claim if are_in_order(ordinary) and are_in_order(overriding) {
    every change in ordinary {
      if every winner in overriding { are_apart(change, winner) } { result.has(change) }
    }
  }

  var merged = List<Edit>(), next = 0
  for winner in overriding {
    while next < ordinary.size and ordinary[next].start < winner.end() {
      if ordinary[next].end() <= winner.start { merged.push(ordinary[next]) }
      next += 1
    }

    merged.push(winner)
  }

  merged.extend(ordinary[next..])
  merged
}

// Whether `chosen` is what's left of the edits after leaving out any of them.
pub spec fn is_selection(chosen: [Edit], edits: [Edit]) -> Bool {
  last_chosen = chosen.last() else return true
  last = edits.last() else return false
  earlier = edits[..edits.size - 1]
  is_selection(chosen, earlier)
    or (last_chosen == last and is_selection(chosen[..chosen.size - 1], earlier))
}

pub proof fn selection_fits(text: [u8], edits: [Edit], chosen: [Edit]) {
  require fit(text, edits), is_selection(chosen, edits)
  claim fit(text, chosen) and end_of(chosen) <= end_of(edits)

  if not chosen.is_empty() {
    earlier = edits[..edits.size - 1]
    if is_selection(chosen, earlier) {
      selection_fits(text, earlier, chosen)
    } else {
      selection_fits(text, earlier, chosen[..chosen.size - 1])
    }
  }
}

proof fn earlier_edits_come_first(text: [u8], edits: [Edit], count: Int) {
  require fit(text, edits), 0 <= count <= edits.size
  claim fit(text, edits[..count])
  claim edited_part(text, edits).starts_with(edited_part(text, edits[..count]))

  if count < edits.size {
    earlier_edits_come_first(text, edits[..edits.size - 1], count)
  }
}
