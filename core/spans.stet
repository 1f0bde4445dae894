// Ranges of a text, and which of its bytes they cover.

// The bytes from `start` up to, but not including, `end`.
pub data Span { start: Int, end: Int }

pub fn Span.is_within(self, size: Size) -> Bool { 0 <= @start <= @end <= size }

// Says for each byte whether any span covers it. The spans may overlap, and be in any order.
pub fn covered_bytes(size: Size, spans: [Span]) -> List<Bool> {
  require spans.all(span => span.is_within(size))

  // Marking each span's bytes in turn would take quadratic time if they overlap.
  var furthest_end = List.filled(size + 1, 0)
  for span in spans {
    furthest_end[span.start] = max(furthest_end[span.start], span.end)
  }

  var covered = List<Bool>(), reach = 0
  for at in 0..size {
    reach = max(reach, furthest_end[at])
    covered.push(at < reach)
  }

  covered
}
