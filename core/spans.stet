// Ranges of a text, and which of its bytes they cover.

// The bytes from `start` up to, but not including, `end`.
pub data Span { start: Int, end: Int }

pub fn Span.is_within(self, size: Size) -> Bool { 0 <= @start <= @end <= size }

// Whether none of the `size` bytes from `start` on is in any of the spans.
pub spec fn are_clear_of(spans: [Span], start: Int, size: Int) -> Bool {
  every span in spans { min(start + size, span.end) <= max(start, span.start) }
}

// Says for each byte whether any span covers it. The spans may overlap, and be in any order.
pub fn covered_bytes(size: Size, spans: [Span]) -> List<Bool> {
  require spans.all(span => span.is_within(size))
  claim result.size == size
  claim every span in spans {
    every at in span.start..span.end { result[at] }
  }

  claim every at in 0..size {
    if result[at] {
      any span in spans { span.start <= at < span.end }
    }
  }

  // Marking each span's bytes in turn would take quadratic time if they overlap.
  var furthest_end = List.filled(size + 1, 0)
  for index, span in spans {
    invariant every done in spans[..index] { done.end <= furthest_end[done.start] }

    furthest_end[span.start] = max(furthest_end[span.start], span.end)
  }

  var covered = List<Bool>(), reach = 0
  for at in 0..size {
    invariant covered.size == at
    invariant every span in spans {
      if span.start < at { span.end <= reach }
    }

    invariant every span in spans {
      every done in span.start..min(span.end, at) { covered[done] }
    }

    invariant reach == 0 or any span in spans { span.start < at and span.end == reach }

    reach = max(reach, furthest_end[at])
    covered.push(at < reach)
  }

  covered
}

// Bytes that aren't covered are in none of the spans.
pub proof fn uncovered_is_clear(spans: [Span], covered: [Bool], start: Size, size: Size) {
  require start + size <= covered.size, not covered[start..start + size].has(true)
  require every span in spans {
    span.is_within(covered.size) and every at in span.start..span.end { covered[at] }
  }

  claim are_clear_of(spans, start, size)
}
