type Position = Int where 0 <= it <= 8

test "a byte is covered exactly if it's in a span" (ends: List<(Position, Position)>) {
  spans = ends.map(((a, b)) => Span { start: min(a, b), end: max(a, b) })
  expected = List.filled_by(8, at => spans.any(span => span.start <= at < span.end))
  expect covered_bytes(8, spans) == expected
}
