// Making a repairer.

import ../relayout { Repairer, Source, SetupError }
import ./support/helpers { fixed, uk, us, with_lists }

test "a repairer needs no foreign lists" {
  expect fixed("ghbdsn", with_lists("привіт", [])) == "привіт"
}

test "a bad source is refused by its name and line" {
  bad = Source { name: "bad", text: "\nKeyA ab" }
  empty = Source { name: "empty", text: "" }
  expect Repairer(uk, empty, [bad], []) fails SetupError { source: "bad", line: 2, .. }
  expect Repairer(uk, empty, [us], [bad]) fails SetupError { source: "bad", line: 2, .. }
  expect Repairer(uk, empty, [us, us], []) fails SetupError { source: "us", line: 0, .. }
}
