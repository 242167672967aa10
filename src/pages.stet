// One container's pages: how long each has been idle, and which tier it's in.
//
// A scan doesn't visit the pages. It works on a count of the pages of each age, and their own ages
// catch up when they're next used.
part cells

import ./ages { Histogram, Threshold, empty_histogram, max_age }
import ./blocks { Block, block_size }
import ./idle { Scans }
import ./runs { Offset, Runs, zone_size }

// This is as many items as a List can hold, and far more than will fit in memory.
pub const max_pages = 1 << 48

pub type PageCount = Int where 1 <= it <= max_pages

// The pages from `first` to `last`, including both.
pub data Range { first: Size, last: Size } where first <= last

// One page, and which of several touches named it.
pub data PageUse { page: u32, touch: u32 }

pub type Pages {
  pub readonly total: PageCount,
  pub readonly slow: Size = 0,

  // How old the pages were that have been used since the last scan. Each counts once.
  pub readonly reuses: Histogram,
  census: Histogram,  // how old all the pages were at the last scan
  cells: Cells,
} where slow <= total

// All pages start in fast memory, and count as just used.
pub fn Pages.new(total: PageCount) -> Pages {
  var newborn = empty_histogram
  newborn[0] = total
  Pages { total, reuses: newborn, census: newborn, cells: Cells.new(total) }
}

pub fn Pages.fast(self) -> Size {
  claim result + @slow == @total

  @total - @slow
}

// Uses the pages, and brings the slow ones back to fast memory. Returns how many those were.
pub simd fn Pages.touch(edit self, range: Range) -> Size {
  require range.last < @total

  slow_before = @slow
  _ = @walk(range, spares_slow: false)
  slow_before - @slow
}

// Uses the pages, apart from the slow ones and some near them. Returns a range that has all those.
pub simd fn Pages.touch_unless_slow(edit self, range: Range) -> Range? {
  require range.last < @total

  @walk(range, spares_slow: true)
}

inline fn Pages.walk(edit self, range: Range, spares_slow: Bool) -> Range? {
  var at = range.first, spared: Range? = none, follows_use = false
  while at <= range.last {
    step = @cells.step(at, range.last, spares_slow, follows_use, edit @reuses)
    @slow -= step.faults
    if not step.is_used {
      spared = Range { first: spared?.first else at, last: step.end - 1 }
    }

    (at, follows_use) = (step.end, step.is_used)
  }

  spared
}

// Starts to load the pages' ages. Returns false if the container doesn't have one of them.
pub fn Pages.prefetch(self, wanted: [PageUse]) -> Bool {
  for use in wanted {
    if use.page >= @total { return false }
    @cells.prefetch(use.page)
  }

  true
}

// Uses the pages in order, and adds each fault to its touch's count.
pub simd fn Pages.touch_each(edit self, wanted: [PageUse], edit faults: [Size]) {
  require every use in wanted { use.page < @total }

  for use in wanted {
    fault = @cells.touch_page(use.page, edit @reuses)
    faults[use.touch] += fault
    @slow -= fault
  }
}

// Ends a period. It updates the ages, and moves each fast page that has reached the threshold.
// Returns how many it moved.
pub fn Pages.scan(edit self, threshold: Threshold?) -> Size {
  claim if threshold is none { result == 0 }
  claim @slow == old @slow + result and @total == old @total

  grow_older(edit @census, @reuses)
  @reuses = empty_histogram
  @cells.scans.add(threshold)

  // The slow pages are always the oldest, so either they're all among those that have reached the
  // threshold, or they include all of those.
  age = threshold else return 0
  moved = max(count_from(@census, age) - @slow, 0)
  @slow += moved
  moved
}

// The pages that were used start again from 0, and the rest are a period older.
simd fn grow_older(edit census: Histogram, reuses: Histogram) {
  var unused = copy census
  for age in 0..=max_age { unused[age] -= reuses[age] }
  census[0] = reuses.sum()
  census[1..].copy_from(unused[..max_age])
  census[max_age] += unused[max_age]
}

simd fn count_from(census: Histogram, age: Threshold) -> Size { census[age..].sum() }
