// One container's pages: how long each has been idle, and which tier it's in.
//
// A scan doesn't visit the pages. It works on a count of the pages of each age, and their own ages
// catch up when they're next used.
import ./ages { Histogram, Threshold, empty_histogram, max_age }
import ./blocks { Block, block_size }
import ./idle { Scans, all_places, places_before }

// This is as many items as a List can hold, and far more than will fit in memory.
pub const max_pages = 1 << 48

pub type PageCount = Int where 1 <= it <= max_pages

// The pages from `first` to `last`, including both.
pub data Range { first: Size, last: Size } where first <= last

pub type Pages {
  pub readonly total: PageCount,
  pub readonly slow: Size = 0,

  // How old the pages were that have been used since the last scan. Each counts once.
  pub readonly reuses: Histogram,
  census: Histogram,  // how old all the pages were at the last scan
  scans: Scans = Scans.new(),
  blocks: List<Block>,
} where slow <= total

// All pages start in fast memory, and count as just used.
pub fn Pages.new(total: PageCount) -> Pages {
  var newborn = empty_histogram
  newborn[0] = total
  block = Block { ages: [0; block_size], used: all_places, slow: 0, scan_count: 0 }
  blocks = List.filled(total.ceil_div(block_size), block)
  Pages { total, reuses: newborn, census: newborn, blocks }
}

pub fn Pages.fast(self) -> Size {
  claim result + @slow == @total

  @total - @slow
}

// Uses the pages, and brings the slow ones back to fast memory. Returns how many those were.
pub simd fn Pages.touch(edit self, range: Range) -> Size {
  require range.last < @total

  var faults = 0
  for block in range.first / block_size..=range.last / block_size {
    start = block * block_size
    mask = places_before(min(range.last + 1 - start, block_size))
      & ~places_before(max(range.first - start, 0))

    faults += blocks.touch(edit @blocks[block], mask, @scans, edit @reuses)
  }

  @slow -= faults
  faults
}

// Ends a period. It updates the ages, and moves each fast page that has reached the threshold.
// Returns how many it moved.
pub fn Pages.scan(edit self, threshold: Threshold?) -> Size {
  tested claim if threshold is none { result == 0 }
  tested claim @slow == old @slow + result and @total == old @total

  grow_older(edit @census, @reuses)
  @reuses = empty_histogram
  @scans.add(threshold)

  // The slow pages are always the oldest, so either they're all among those that have reached the
  // threshold, or they include all of those.
  age = threshold else return 0
  moved = max(count_from(@census, age) - @slow, 0)
  @slow += moved
  moved
}

// The pages that were used start again from 0, and the rest are a period older.
simd fn grow_older(edit census: Histogram, reuses: Histogram) {
  var unused = copy census
  for age in 0..=max_age { unused[age] -= reuses[age] }
  census[0] = reuses.sum()
  census[1..].copy_from(unused[..max_age])
  census[max_age] += unused[max_age]
}

simd fn count_from(census: Histogram, age: Threshold) -> Size { census[age..].sum() }
