// Applies many of a container's touches from one period together.
//
// A page counts once in a period, and the time of its use only matters if it was slow. So the
// ranges are joined and applied first, wherever their pages are fast. In busy memory that covers
// most of the single pages too, which are sifted out 64 at a time. The rest is applied in the
// trace's order.
part proofs/sieve

import masks
import ./idle { all_places }
import ./packed { Packed, Part }
import ./pages { PageUse, Pages, Range, use_changes_due }
import ./policy { Seconds }
import ./rules { Page, count_due, just_used }

const width = 64

// Sifting takes a step for each joined range, so it only uses this many of the longest.
const max_covers = 16

pub data Touch { time: Seconds, packed: read Packed, numbers: Part, ranges: Part }

// True if the page is one of the line's numbers, which include the ends of its ranges.
pub spec fn Touch.has_number(self, page: Int) -> Bool {
  any at in Int(@numbers.from)..Int(@numbers.to) {
    @packed.numbers.get(at) is some(n) and n == page
  }
}

pub spec fn Touch.has_in_range(self, page: Int) -> Bool {
  any i in Int(@ranges.from)..Int(@ranges.to) { @packed.range_has(i, page) }
}

pub spec fn Touch.names(self, page: Int) -> Bool { @has_number(page) or @has_in_range(page) }

pub spec fn name_only_below(touches: [Touch], total: Int) -> Bool {
  every t in 0..touches.size {
    every page: Int { not touches[t].names(page) or page < total }
  }
}

// True if each page that a touch names is just used, and the others are as they were.
pub spec fn uses_just_named(touches: [Touch], before: Pages, after: Pages) -> Bool {
  every i, page in after.each() {
    page == if touches.any(touch => touch.names(i)) { just_used() } else { before.each()[i] }
  }
}

// For each page, the first touch that names it, or -1.
pub spec fn first_touches(touches: [Touch], total: Size) -> List<Int> {
  claim result.size == total
  claim every page in 0..total { result[page] == first_touch(touches, page) }

  range_list(0, total).map(page => first_touch(touches, page))
}

spec fn first_touch(touches: [Touch], page: Int) -> Int {
  claim -1 <= result < touches.size and (result < 0 or touches[result].names(page))
  claim every t in 0..touches.size { not touches[t].names(page) or 0 <= result <= t }

  touches.find_where(touch => touch.names(page)) else -1
}

// The faults of touch `t`: the slow pages that it's the first to name.
pub spec fn faults_of(touches: [Touch], t: Int, pages: Pages) -> Int {
  count_due(pages.each(), first_touches(touches, pages.total), t)
}

// The pages from `first` to `last`, and which of the touches named them.
data Span { first: u32, last: u32, touch: u32 } where first <= last

// The pages from `first` to `first + extent`, which are all used now.
data Cover { first: u32, extent: u32 }

// This is all scratch space, which one container's periods share.
pub type Sieve {
  spans: List<Span> = [],
  sorted: List<Span> = [],
  covers: List<Cover> = [],
  postponed: List<Span> = [],  // the parts of ranges that may have slow pages
  singles: List<PageUse> = [],
  faults: List<Size> = [],
}

pub fn Sieve.new() -> Sieve { Sieve {} }

// Uses the touches' pages, which the container must have, and returns how many faults each caused.
pub fn Sieve.apply(edit self, edit pages: Pages, touches: [Touch]) -> edit [Size] {
  @count_faults(edit pages, touches)
  @faults[..]
}

fn Sieve.count_faults(edit self, edit pages: Pages, touches: [Touch]) {
  claim pages.is_only_used(old pages)
  claim name_only_below(touches, pages.total)
  claim @faults.sum() == old pages.slow - pages.slow
  claim uses_just_named(touches, old pages, pages)
  claim @faults.size == touches.size
    and every t, faults in @faults { faults == faults_of(touches, t, old pages) }

  @sort_spans(touches, pages)
  @join_spans(edit pages)
  count = @sift(touches)
  singles = @singles[..count]
  for single in singles { pages.prefetch(single.page) }

  @faults.clear()
  @faults.grow_by(touches.size, 0)
  spec (unsorted, joined) = (@postponed, pages)
  @postponed.sort_by(span => span.touch)
  proof reordering_keeps_pages(unsorted, @postponed)
  proof rest_is_left(touches, @sorted, @covers, singles, @postponed, old pages, joined)
  use_in_order(
    singles,
    @postponed,
    edit pages,
    edit @faults,
    proof_only(first_touches(touches, pages.total)),
  )
  proof all_are_used(touches, singles, @postponed, old pages, joined, pages)
  proof all_are_charged(touches, old pages, joined, pages)
}

// Uses the singles and the spans in the order of their touches, and adds each fault to its touch's
// count.
inline fn use_in_order(
  singles: [PageUse],
  spans: [Span],
  edit pages: Pages,
  edit faults: [Size],
  firsts: ProofOnly<List<Int>>,
) {
  proved require go_by_touch(singles, spans) and have_firsts(singles, spans, firsts, pages)
  claim pages.charges(old pages, firsts, old faults, faults)
  claim pages.is_only_used(old pages) and has_used(singles, spans, old pages, pages)
  claim faults.sum() + pages.slow == (old faults).sum() + old pages.slow
  claim every use in singles { use.page < pages.total }

  var done: Size = 0
  for i, span in spans {
    invariant faults.sum() + pages.slow == (old faults).sum() + old pages.slow
    invariant pages.charges(old pages, firsts, old faults, faults)
    invariant every j in 0..done { singles[j].page < pages.total }

    end = singles.partition_point(single => single.touch < span.touch)
    proof singles_are_first(singles, spans, firsts, old pages, pages, done, end, i)
    pages.touch_each(singles[done..end], edit faults, firsts)
    spec before = pages
    proof span_is_first(singles, spans, firsts, old pages, pages, end, i)
    faults[span.touch] += pages.touch(Range { first: span.first, last: span.last })
    proof use_changes_due(before.each(), pages.each(), firsts, span.touch)
    done = end
  }

  proof singles_are_first(singles, spans, firsts, old pages, pages, done, singles.size, spans.size)
  pages.touch_each(singles[done..], edit faults, firsts)
}

// Leaves the touches' ranges in `sorted`, in order of their first pages.
simd fn Sieve.sort_spans(edit self, touches: [Touch], pages: Pages) {
  claim lists_ranges(@sorted, touches) and is_in_order(@sorted)

  list_spans(touches, edit @spans)

  // Their ages can load while they're sorted.
  for span in @spans { pages.prefetch(span.first) }
  @sorted.clear()
  @sorted.extend(@spans)
  if @spans.size > width or pages.total > (1 << 32) / width {
    @sorted.sort_by_int(span => span.first)
  } else {
    sort_few(@spans, edit @sorted)
  }
}

inline fn list_spans(touches: [Touch], edit spans: List<Span>) {
  claim lists_ranges(spans, touches)

  spans.clear()
  for i, touch in touches {
    numbers = touch.packed.numbers[..]
    for done, at in touch.packed.ranges[touch.ranges.from..touch.ranges.to] {
      invariant every t: Int, page: Int {
        spans_have(spans, t, page)
          == ((0 <= t < i and touches[t].has_in_range(page))
            or (t == i and any r in Int(touch.ranges.from)..touch.ranges.from + done {
              touch.packed.range_has(r, page)
            }))
      }

      spans.push(Span { first: numbers[at], last: numbers[at + 1], touch: u32(i) })
    }
  }
}

// Sorts without a branch, by counting the keys that are below each. No two are equal.
inline fn sort_few(spans: [Span], edit sorted: [Span]) {
  proved require sorted.size == spans.size <= width
  claim has_same_spans(spans, sorted) and is_in_order(sorted)

  var keys = [u32(0); width], ranks = [u32(0); width]
  for i, span in spans { keys[i] = span.first * width + u32(i) }

  row = keys
  for i in 0..spans.size {
    invariant every k in 0..spans.size { ranks[k] == rank_among(spans, i, k) }

    for k in 0..width {
      ranks[k] = if keys[i] < row[k] { ranks[k] +% 1 } else { ranks[k] }
    }
  }

  proof ranks_are_places(spans)
  for i, span in spans {
    invariant every k in 0..i { sorted[rank_among(spans, spans.size, k)] == spans[k] }

    sorted[ranks[i]] = span
  }

  proof ranks_sort(spans, sorted)
}

// Applies each group of ranges that overlap as one range, and leaves what that used in `covers`.
fn Sieve.join_spans(edit self, edit pages: Pages) {
  proved require is_in_order(@sorted)
  claim pages.is_only_used(old pages) and pages.slow == old pages.slow
  claim has_applied(@sorted, @postponed, old pages, pages) and are_used(@covers, pages)
  claim @sorted == old @sorted and every span in @sorted { span.last < pages.total }

  @covers.clear()
  @postponed.clear()
  var next: Size = 0
  while next < @sorted.size {
    // The groups so far are done, but for the parts that were postponed.
    invariant next <= @sorted.size and has_applied(@sorted[..next], @postponed, old pages, pages)

    start = next
    (first, last) = join_group(@sorted, edit next)
    group = @sorted[start..next]
    spec (before, was_postponed) = (pages, @postponed)
    left = pages.touch_unless_slow(Range { first, last })
    if left is some(spared) {
      (from, to) = (u32(spared.first), u32(spared.last))
      if first < from { @covers.push(Cover { first, extent: from - 1 - first }) }
      if to < last { @covers.push(Cover { first: to + 1, extent: last - to - 1 }) }
      postpone(group, from, to, edit @postponed)
    } else {
      @covers.push(Cover { first, extent: last - first })
    }

    proof group_was_applied(
      @sorted[..start],
      group,
      first,
      last,
      left,
      was_postponed,
      @postponed,
      old pages,
      before,
      pages,
    )
  }

  if @covers.size > max_covers {
    @covers.sort_by_int(cover => -Int(cover.extent))
    @covers.truncate(max_covers)
  }
}

// Moves `next` past the spans that leave no gap from there on. Returns their first and last pages.
inline fn join_group(sorted: [Span], edit next: Size) -> (u32, u32) {
  proved require is_in_order(sorted) and next < sorted.size
  claim old next < next <= sorted.size and fills(sorted[old next..next], result.0, result.1)

  first = sorted[next].first
  var last = first
  while next < sorted.size and sorted[next].first <= last + 1 {
    last = max(last, sorted[next].last)
    next += 1
  }

  (first, last)
}

// Adds the part of each span that lies from `from` to `to`.
inline fn postpone(spans: [Span], from: u32, to: u32, edit postponed: List<Span>) {
  claim adds_parts(spans, from, to, old postponed, postponed)

  for span in spans {
    if span.first <= to and from <= span.last {
      postponed.push(Span { ..span, first: max(span.first, from), last: min(span.last, to) })
    }
  }
}

// Puts the numbers that no cover has at the start of `singles`, and returns how many there are. The
// ends of a range count as single pages, since using a page twice at once changes nothing.
simd fn Sieve.sift(edit self, touches: [Touch]) -> Size {
  proved require never_wrap(@covers)
  claim result <= @singles.size and has_sifted(@singles[..result], touches, @covers)

  var count: Size = 0
  for i, touch in touches {
    count = sift_touch(touch, u32(i), @covers, edit @singles, count)
  }

  count
}

// Adds one touch's numbers after the first `before` of `singles`, and returns the new count.
inline fn sift_touch(
  touch: Touch,
  index: u32,
  covers: [Cover],
  edit singles: List<PageUse>,
  before: Size,
) -> Size {
  proved require before <= singles.size and never_wrap(covers)
  claim before <= result <= singles.size and singles[..before] == (old singles)[..before]
  claim lists_numbers(singles[before..result], touch, index, touch.numbers.to, covers)

  var count = before
  for at in Int(touch.numbers.from)..Int(touch.numbers.to) by width {
    numbers = touch.packed.numbers[at..at + width]
    left = uncovered(numbers, covers) & (all_places >> max(at + width - touch.numbers.to, 0))
    if singles.size < count + width { singles.grow_by(4 * width, PageUse { page: 0, touch: 0 }) }

    spec earlier = singles[before..count]
    found = pick(numbers, left, index, edit singles[count..count + width])
    proof row_was_sifted(earlier, singles[count..count + found], touch, index, at, left, covers)
    count += found
  }

  count
}

// Puts the numbers in the mask at the start of `singles`, and returns how many there are.
inline fn pick(numbers: [u32], mask: u64, touch: u32, edit singles: [PageUse]) -> Size {
  require numbers.size == width, singles.size == width
  claim result <= width and has_picked(singles[..result], numbers, mask, touch)

  var left = mask
  found = left.count_ones()

  // A fixed number of steps is usually enough, and is easier to predict.
  for k in 0..8 {
    invariant left & ~mask == 0 and left.count_ones() == max(found - k, 0)
    invariant has_picked(singles[..min(k, found)], numbers, mask & ~left, touch)

    spec (was_left, earlier) = (left, singles[..min(k, found)])
    singles[k] = PageUse { page: next_number(numbers, edit left), touch }
    proof picks_one(earlier, singles[..min(k + 1, found)], numbers, mask, was_left, touch)
  }

  for k in 8..found {
    invariant left & ~mask == 0 and left.count_ones() == max(found - k, 0)
    invariant has_picked(singles[..min(k, found)], numbers, mask & ~left, touch)

    spec (was_left, earlier) = (left, singles[..k])
    singles[k] = PageUse { page: next_number(numbers, edit left), touch }
    proof picks_one(earlier, singles[..k + 1], numbers, mask, was_left, touch)
  }

  found
}

// The mask of the numbers that no cover has.
inline fn uncovered(numbers: [u32], covers: [Cover]) -> u64 {
  require numbers.size == width
  proved require never_wrap(covers)
  claim every k in 0..width { has_bit(result, k) or is_covered(covers, numbers[k]) }

  var row = [u32(0); width], is_left = [u32(1); width]
  for k in 0..width { row[k] = numbers[k] }
  for cover in covers {
    invariant every k in 0..width { is_left[k] != 0 or is_covered(covers, numbers[k]) }

    for k in 0..width {
      is_left[k] = if row[k] -% cover.first > cover.extent { is_left[k] } else { 0 }
    }
  }

  var mask: u64 = 0
  for part in 0..width / 16 {
    invariant every k in 0..16 * part { has_bit(mask, k) or is_left[k] == 0 }

    mask |= u64(masks.bitmask_x16(k => is_left[16 * part + k] != 0)) << (16 * part)
  }

  mask
}

// Takes the first of the numbers in the mask, or gives any if there's none.
inline fn next_number(numbers: [u32], edit mask: u64) -> u32 {
  require numbers.size == width
  claim mask == old mask & (old mask -% 1)
  claim old mask == 0 or result == numbers[(old mask).trailing_zeros()]

  number = numbers[masks.first_set_bit(mask) % width]
  mask = masks.clear_first_set_bit(mask)
  number
}
