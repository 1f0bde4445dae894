const hello = Edit { start: 0, before: "ghbdsn", after: "привіт" }
const world = Edit { start: 8, before: "cdsn", after: "світ" }

test "any selection of edits can be applied and undone" {
  (chosen, expected): (List<Edit>, Str) = each(
    ([], "ghbdsn, cdsn!"),
    ([hello], "привіт, cdsn!"),
    ([world], "ghbdsn, світ!"),
    ([hello, world], "привіт, світ!"),
  )

  expect apply("ghbdsn, cdsn!", chosen) == expected.bytes
  expect undo(expected, chosen) == "ghbdsn, cdsn!".bytes
}

test "edits that are out of order, repeated or for another text are refused" {
  expect apply("ghbdsn, cdsn!", [world, hello]) fails Mismatch { index: 1 }
  expect apply("ghbdsn, cdsn!", [hello, hello]) fails Mismatch { index: 1 }
  expect apply("ghbdsn, cds", [hello, world]) fails Mismatch { index: 1 }
  expect apply("Ghbdsn, cdsn!", [hello]) fails Mismatch { index: 0 }
  expect undo("привіт, світ!", [world, hello]) fails Mismatch { index: 0 }
  expect undo("привіт, світ!", [hello, hello]) fails Mismatch { index: 1 }
  expect undo("привіт, свій!", [hello, world]) fails Mismatch { index: 1 }
}

test "an edit far past the end is refused" {
  far = Edit { start: 1 << 56, before: "a", after: "ф" }
  expect apply("a", [far]) fails Mismatch { index: 0 }
  expect undo("ф", [far]) fails Mismatch { index: 0 }
}

test "any bytes between the edits survive" (pieces: List<(List<u8>, Text, Text)>, tail: List<u8>) {
  var text = List<u8>(), expected = List<u8>(), edits = List<Edit>()
  for (gap, before, after) in pieces {
    edits.push(Edit { start: text.size + gap.size, before, after })
    text.extend(gap + before.bytes)
    expected.extend(gap + after.bytes)
  }

  expect apply(text + tail, edits) == expected + tail
  expect undo(expected + tail, edits) == text + tail
}
