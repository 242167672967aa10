// Why the spans, the covers and the single pages stand for just what the touches name.
part of sieve

spec fn Span.has(self, page: Int) -> Bool { @first <= page <= @last }

// True if one of the spans is from this touch, and has the page.
spec fn spans_have(spans: [Span], touch: Int, page: Int) -> Bool {
  any span in spans { span.touch == touch and span.has(page) }
}

spec fn lists_ranges(spans: [Span], touches: [Touch]) -> Bool {
  every t: Int, page: Int {
    spans_have(spans, t, page) == (0 <= t < touches.size and touches[t].has_in_range(page))
  }
}

proof fn span_was_added(spans: [Span], span: Span) {
  claim every t: Int, page: Int {
    spans_have(spans + [span], t, page)
      == (spans_have(spans, t, page) or (span.touch == t and span.has(page)))
  }
}

// Sorting.

spec fn is_in_order(spans: [Span]) -> Bool {
  every j in 0..spans.size {
    every i in 0..j { spans[i].first <= spans[j].first }
  }
}

spec fn has_same_spans(a: [Span], b: [Span]) -> Bool {
  (every span in a { b.has(span) }) and every span in b { a.has(span) }
}

proof fn reordering_keeps_ranges(before: [Span], after: [Span], touches: [Touch]) {
  require has_same_spans(before, after), lists_ranges(before, touches)
  claim lists_ranges(after, touches)

  prove every t: Int, page: Int { spans_have(after, t, page) == spans_have(before, t, page) }
}

spec fn key_of(spans: [Span], i: Int) -> Int { Int(spans.get(i)?.first else 0) * width + i }

// How many of the first `count` spans have a key below span `i`'s.
spec fn rank_among(spans: [Span], count: Int, i: Int) -> Int {
  decreases max(count, 0)
  claim 0 <= result <= max(count, 0) - Int(0 <= i < count)

  if count <= 0 { return 0 }
  rank_among(spans, count - 1, i) + Int(key_of(spans, count - 1) < key_of(spans, i))
}

proof fn ranks_follow_keys(spans: [Span], count: Int, i: Int, j: Int) {
  require key_of(spans, i) < key_of(spans, j), 0 <= i
  decreases max(count, 0)
  claim rank_among(spans, count, i) + Int(i < count) <= rank_among(spans, count, j)

  if count > 0 { ranks_follow_keys(spans, count - 1, i, j) }
}

proof fn ranks_are_places(spans: [Span]) {
  require spans.size <= width
  claim every i in 0..spans.size {
    every j in 0..spans.size {
      i == j
        or (rank_among(spans, spans.size, i) != rank_among(spans, spans.size, j)
          and (spans[i].first <= spans[j].first
            or rank_among(spans, spans.size, i) > rank_among(spans, spans.size, j)))
    }
  } by {
    if key_of(spans, i) < key_of(spans, j) { ranks_follow_keys(spans, spans.size, i, j) }
    if key_of(spans, j) < key_of(spans, i) { ranks_follow_keys(spans, spans.size, j, i) }
  }
}

proof fn ranks_sort(spans: [Span], sorted: [Span]) {
  require sorted.size == spans.size <= width
  require every k in 0..spans.size { sorted[rank_among(spans, spans.size, k)] == spans[k] }
  claim has_same_spans(spans, sorted) and is_in_order(sorted)

  ranks_are_places(spans)
  pigeonhole_in_range(
    range_list(0, spans.size),
    k => rank_among(spans, spans.size, k),
    0,
    spans.size,
  )
}
