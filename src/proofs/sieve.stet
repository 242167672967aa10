// Why the spans, the covers and the single pages stand for just what the touches name, and why each
// fault goes to the first touch that names its page.
part of sieve

spec fn Span.has(self, page: Int) -> Bool { @first <= page <= @last }

// True if one of the spans is from this touch, and has the page.
spec fn spans_have(spans: [Span], touch: Int, page: Int) -> Bool {
  any span in spans { span.touch == touch and span.has(page) }
}

spec fn lists_ranges(spans: [Span], touches: [Touch]) -> Bool {
  every t: Int, page: Int {
    spans_have(spans, t, page) == (0 <= t < touches.size and touches[t].has_in_range(page))
  }
}

// Sorting.

spec fn is_in_order(spans: [Span]) -> Bool {
  every j in 0..spans.size {
    every i in 0..j { spans[i].first <= spans[j].first }
  }
}

spec fn has_same_spans(a: [Span], b: [Span]) -> Bool {
  (every span in a { b.has(span) }) and every span in b { a.has(span) }
}

proof fn reordering_keeps_pages(before: [Span], after: [Span]) {
  require has_same_spans(before, after)
  claim every t: Int, page: Int { spans_have(after, t, page) == spans_have(before, t, page) }
}

spec fn key_of(spans: [Span], i: Int) -> Int { Int(spans.get(i)?.first else 0) * width + i }

// How many of the first `count` spans have a key below span `i`'s.
spec fn rank_among(spans: [Span], count: Int, i: Int) -> Int {
  decreases max(count, 0)
  claim 0 <= result <= max(count, 0) - Int(0 <= i < count)

  if count <= 0 { return 0 }
  rank_among(spans, count - 1, i) + Int(key_of(spans, count - 1) < key_of(spans, i))
}

proof fn ranks_follow_keys(spans: [Span], count: Int, i: Int, j: Int) {
  require key_of(spans, i) < key_of(spans, j), 0 <= i
  decreases max(count, 0)
  claim rank_among(spans, count, i) + Int(i < count) <= rank_among(spans, count, j)

  if count > 0 { ranks_follow_keys(spans, count - 1, i, j) }
}

proof fn ranks_are_places(spans: [Span]) {
  require spans.size <= width
  claim every i in 0..spans.size {
    every j in 0..spans.size {
      i == j
        or (rank_among(spans, spans.size, i) != rank_among(spans, spans.size, j)
          and (spans[i].first <= spans[j].first
            or rank_among(spans, spans.size, i) > rank_among(spans, spans.size, j)))
    }
  } by {
    if key_of(spans, i) < key_of(spans, j) { ranks_follow_keys(spans, spans.size, i, j) }
    if key_of(spans, j) < key_of(spans, i) { ranks_follow_keys(spans, spans.size, j, i) }
  }
}

proof fn ranks_sort(spans: [Span], sorted: [Span]) {
  require sorted.size == spans.size <= width
  require every k in 0..spans.size { sorted[rank_among(spans, spans.size, k)] == spans[k] }
  claim has_same_spans(spans, sorted) and is_in_order(sorted)

  pigeonhole_in_range(
    range_list(0, spans.size),
    k => rank_among(spans, spans.size, k),
    0,
    spans.size,
  )
}

// Joining.

// True if the spans have just the pages from `first` to `last` between them.
spec fn fills(spans: [Span], first: Int, last: Int) -> Bool {
  (every span in spans { first <= span.first and span.last <= last })
    and every page in first..=last {
      any span in spans { span.has(page) }
    }
}

spec fn adds_parts(spans: [Span], from: Int, to: Int, before: [Span], after: [Span]) -> Bool {
  every t: Int, page: Int {
    spans_have(after, t, page)
      == (spans_have(before, t, page) or (from <= page <= to and spans_have(spans, t, page)))
  }
}

// Each page of the spans is either used or postponed, no other is, and no slow page has been used.
spec fn has_applied(spans: [Span], postponed: [Span], before: Pages, after: Pages) -> Bool {
  (every t: Int, page: Int {
    not spans_have(postponed, t, page) or spans_have(spans, t, page)
  })
    and (every t: Int, page: Int {
      not (0 <= page < after.total and spans_have(spans, t, page))
        or spans_have(postponed, t, page)
        or after.each()[page] == just_used()
    })
    and every i, page in after.each() {
      page == before.each()[i]
        or (not before.each()[i].is_slow and any span in spans { span.has(i) })
    }
}

spec fn are_used(covers: [Cover], pages: Pages) -> Bool {
  every cover in covers {
    Int(cover.first) + cover.extent < min(pages.total, 1 << 32)
      and every page in Int(cover.first)..=Int(cover.first) + cover.extent {
        pages.each()[page] == just_used()
      }
  }
}

proof fn group_was_applied(
  done: [Span],
  group: [Span],
  first: Int,
  last: Int,
  spared: Range?,
  was_postponed: [Span],
  postponed: [Span],
  start: Pages,
  before: Pages,
  after: Pages,
) {
  require before.is_only_used(start), after.is_only_used(before)
  require has_applied(done, was_postponed, start, before), fills(group, first, last)
  require after.follows_fast_use(before, first, last, spared)
  require if spared is some(left) {
    adds_parts(group, left.first, left.last, was_postponed, postponed)
  } else {
    postponed == was_postponed
  }

  claim has_applied(done + group, postponed, start, after)

  prove every t: Int, page: Int {
    spans_have(done + group, t, page) == (spans_have(done, t, page) or spans_have(group, t, page))
  }
}

// Sifting.

spec fn never_wrap(covers: [Cover]) -> Bool {
  every cover in covers { Int(cover.first) + cover.extent < 1 << 32 }
}

spec fn is_covered(covers: [Cover], page: Int) -> Bool {
  any cover in covers { cover.first <= page <= Int(cover.first) + cover.extent }
}

// The singles are this touch's, and their pages are just the numbers in the mask.
spec fn has_picked(singles: [PageUse], numbers: [u32], mask: u64, touch: Int) -> Bool {
  numbers.size == width
    and (every use in singles {
      use.touch == touch and any k in 0..width { has_bit(mask, k) and numbers[k] == use.page }
    })
    and every k in 0..width {
      not has_bit(mask, k) or any use in singles { use.page == numbers[k] }
    }
}

proof fn picks_one(
  before: [PageUse],
  after: [PageUse],
  numbers: [u32],
  mask: u64,
  left: u64,
  touch: u32,
) {
  require left & ~mask == 0, has_picked(before, numbers, mask & ~left, touch)
  require if left == 0 {
    after == before
  } else {
    after == before + [PageUse { page: numbers[left.trailing_zeros()], touch }]
  }

  claim has_picked(after, numbers, mask & ~(left & (left -% 1)), touch)
  claim (left & (left -% 1)).count_ones() + Int(left != 0) == left.count_ones()

  prove every k in 0..64 {
    has_bit(mask & ~(left & (left -% 1)), k)
      == (has_bit(mask & ~left, k) or k == left.trailing_zeros())
  } by bits
}

// The singles are numbers of this touch, and all those before `end` that no cover has.
spec fn lists_numbers(
  singles: [PageUse],
  touch: Touch,
  index: Int,
  end: Int,
  covers: [Cover],
) -> Bool {
  (every use in singles { use.touch == index and touch.has_number(use.page) })
    and every at in Int(touch.numbers.from)..end {
      touch.packed.numbers.get(at) is not some(page)
        or is_covered(covers, page)
        or any use in singles { use.page == page }
    }
}

proof fn row_was_sifted(
  earlier: [PageUse],
  picked: [PageUse],
  touch: Touch,
  index: Int,
  at: Int,
  mask: u64,
  covers: [Cover],
) {
  require touch.numbers.from <= at < touch.numbers.to, at + width <= touch.packed.numbers.size
  require lists_numbers(earlier, touch, index, at, covers)
  require has_picked(picked, touch.packed.numbers[at..at + width], mask, index)
  require every k in 0..width {
    if at + k < touch.numbers.to {
      has_bit(mask, k) or is_covered(covers, touch.packed.numbers[at + k])
    } else {
      not has_bit(mask, k)
    }
  }

  claim lists_numbers(earlier + picked, touch, index, min(at + width, touch.numbers.to), covers)
}

// True if this touch has the page among the singles.
spec fn singles_have(singles: [PageUse], touch: Int, page: Int) -> Bool {
  any use in singles { use.touch == touch and use.page == page }
}

// The singles are numbers of their touches, in the touches' order, and all that no cover has.
spec fn has_sifted(singles: [PageUse], touches: [Touch], covers: [Cover]) -> Bool {
  (every use in singles {
    use.touch < touches.size and touches[use.touch].has_number(use.page)
  })
    and (every j in 0..singles.size {
      every i in 0..j { singles[i].touch <= singles[j].touch }
    })
    and every t in 0..touches.size {
      every page: Int {
        not touches[t].has_number(page)
          or is_covered(covers, page)
          or singles_have(singles, t, page)
      }
    }
}

// Applying what's left.

spec fn lists(singles: [PageUse], spans: [Span], page: Int) -> Bool {
  singles.any(use => use.page == page) or spans.any(span => span.has(page))
}

spec fn has_used(singles: [PageUse], spans: [Span], before: Pages, after: Pages) -> Bool {
  every i, page in after.each() {
    page == if lists(singles, spans, i) { just_used() } else { before.each()[i] }
  }
}

// The singles and the spans have only pages that their touches name, and all that aren't used yet.
spec fn are_rest(singles: [PageUse], spans: [Span], touches: [Touch], pages: Pages) -> Bool {
  every t: Int, page: Int {
    if singles_have(singles, t, page) or spans_have(spans, t, page) {
      0 <= t < touches.size and touches[t].names(page)
    } else {
      not (0 <= t < touches.size and 0 <= page < pages.total and touches[t].names(page))
        or pages.each()[page] == just_used()
    }
  }
}

proof fn rest_is_left(
  touches: [Touch],
  sorted: [Span],
  covers: [Cover],
  singles: [PageUse],
  postponed: [Span],
  start: Pages,
  joined: Pages,
) {
  require joined.is_only_used(start), lists_ranges(sorted, touches), are_used(covers, joined)
  require has_applied(sorted, postponed, start, joined), has_sifted(singles, touches, covers)
  claim are_rest(singles, postponed, touches, joined)
  claim every i, page in joined.each() {
    page == start.each()[i] or touches.any(touch => touch.names(i))
  } by {
    if sorted.first_where(span => span.has(i)) is some(span) {
      prove spans_have(sorted, span.touch, i)
    }
  }
}

proof fn all_are_used(
  touches: [Touch],
  singles: [PageUse],
  spans: [Span],
  start: Pages,
  joined: Pages,
  end: Pages,
) {
  require joined.is_only_used(start), end.is_only_used(joined)
  require are_rest(singles, spans, touches, joined), has_used(singles, spans, joined, end)
  require every i, page in joined.each() {
    page == start.each()[i] or touches.any(touch => touch.names(i))
  }

  claim uses_just_named(touches, start, end)

  // Only named pages are listed.
  prove every i in 0..end.total {
    not lists(singles, spans, i) or touches.any(touch => touch.names(i))
  } by {
    if singles.first_where(use => use.page == i) is some(use) {
      prove singles_have(singles, use.touch, i)
      prove touches[use.touch].names(i)
    } else if spans.first_where(span => span.has(i)) is some(span) {
      prove spans_have(spans, span.touch, i)
      prove touches[span.touch].names(i)
    }
  }

  // Each named page is listed, or was used when the ranges were joined.
  prove every i in 0..end.total {
    not touches.any(touch => touch.names(i)) or end.each()[i] == just_used()
  } by {
    if touches.find_where(touch => touch.names(i)) is some(t) {
      prove singles_have(singles, t, i)
        or spans_have(spans, t, i)
        or joined.each()[i] == just_used()
    }
  }
}

// Putting each fault down to a touch.

spec fn go_by_touch(singles: [PageUse], spans: [Span]) -> Bool {
  (every j in 0..singles.size {
    every i in 0..j { singles[i].touch <= singles[j].touch }
  })
    and every j in 0..spans.size {
      every i in 0..j { spans[i].touch <= spans[j].touch }
    }
}

spec fn either_has(singles: [PageUse], spans: [Span], touch: Int, page: Int) -> Bool {
  singles_have(singles, touch, page) or spans_have(spans, touch, page)
}

// A slow page that's listed for any touch is listed for its first, and for none before that.
spec fn have_firsts(singles: [PageUse], spans: [Span], firsts: [Int], pages: Pages) -> Bool {
  firsts.size == pages.total and every t: Int, page: Int {
    if 0 <= page < pages.total
        and pages.each()[page].is_slow
        and either_has(singles, spans, t, page) {
      firsts[page] <= t and either_has(singles, spans, firsts[page], page)
    }
  }
}

// The singles in `done..end` come before the spans from `next` on.
proof fn singles_are_first(
  singles: [PageUse],
  spans: [Span],
  firsts: [Int],
  start: Pages,
  now: Pages,
  done: Size,
  end: Size,
  next: Size,
) {
  require go_by_touch(singles, spans), have_firsts(singles, spans, firsts, start)
  require done <= singles.size, end <= singles.size, next <= spans.size, now.total == start.total
  require has_used(singles[..done], spans[..next], start, now)
  require next == spans.size or every use in singles[..end] { use.touch < spans[next].touch }
  claim done > end or now.meets_firsts(singles[done..end], firsts)

  prove every j in done..end {
    page = Int(singles[j].page)
    page >= now.total
      or not now.each()[page].is_slow
      or firsts[page] == singles[j].touch
      or singles[done..j].any(earlier => earlier.page == page)
  } by {
    prove singles_have(singles, singles[j].touch, singles[j].page)
  }
}

// A span comes after all the singles of earlier touches.
proof fn span_is_first(
  singles: [PageUse],
  spans: [Span],
  firsts: [Int],
  start: Pages,
  now: Pages,
  done: Size,
  next: Size,
) {
  require go_by_touch(singles, spans), have_firsts(singles, spans, firsts, start)
  require done <= singles.size, next < spans.size, now.total == start.total
  require has_used(singles[..done], spans[..next], start, now)
  require every use in singles[done..] { use.touch >= spans[next].touch }
  claim every page in 0..now.total {
    if spans[next].has(page) and now.each()[page].is_slow { firsts[page] == spans[next].touch }
  } by {
    prove spans_have(spans, spans[next].touch, page)
  }
}

proof fn same_are_due(a: [Page], b: [Page], firsts: [Int]) {
  require a.size == b.size, every i, page in a { page.is_slow == b[i].is_slow }
  claim every t: Int { count_due(a, firsts, t) == count_due(b, firsts, t) }
}

proof fn none_are_due(pages: [Page], firsts: [Int]) {
  require every i, page in pages { not page.is_slow or firsts.get(i) == -1 }
  decreases pages.size
  claim every t: Size { count_due(pages, firsts, t) == 0 }

  if pages.size > 0 { none_are_due(pages[..pages.size - 1], firsts) }
}

// Joining left all the faults still due, and none is once the rest has been applied.
proof fn all_are_charged(touches: [Touch], start: Pages, joined: Pages, end: Pages) {
  require joined.total == start.total,
    end.total == start.total,
    uses_just_named(touches, start, end)
  require every i, page in joined.each() { page.is_slow == start.each()[i].is_slow }
  claim every t in 0..touches.size {
    faults_of(touches, t, joined) == faults_of(touches, t, start)
      and faults_of(touches, t, end) == 0
  }

  same_are_due(joined.each(), start.each(), first_touches(touches, start.total))
  none_are_due(end.each(), first_touches(touches, start.total))
}
