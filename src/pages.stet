// One container's pages: how long each has been idle, and which tier it's in.
//
// A scan doesn't visit the pages. It works on a count of the pages of each age, and their own ages
// catch up when they're next used.
//
// Every way of using a page requires that the container has it. A trace that names any other is
// refused by misfits, before it gets here.
part cells, walks, proofs/cells, proofs/pages

import ./ages { Histogram, Threshold, empty_histogram, max_age }
import ./blocks { Block, block_size }
import ./idle { Stored, Scans }
import ./rules { Page, count_due, count_idle, count_slow, just_used, records_reuses }
import ./runs { Offset, Runs, zone_size }
import ./visited { Visited }

// This is 32 TiB. Starting a container takes memory in proportion to its size, up to about 40 MB.
pub const max_pages = 1 << 33

pub type PageCount = Int where 1 <= it <= max_pages

// The pages from `first` to `last`, including both.
pub data Range { first: Size, last: Size } where first <= last

pub spec fn Range.has(self, page: Int) -> Bool { @first <= page <= @last }

// One page, and which of several touches named it.
pub data PageUse { page: u32, touch: u32 }

pub type Pages {
  pub readonly total: PageCount,
  pub readonly slow: Size = 0,

  // How old the pages were that have been used since the last scan. Each counts once.
  pub readonly reuses: Histogram,
  census: Histogram,  // how old all the pages were at the last scan
  cells: Cells,
  visited: Visited = Visited.new(),
} where slow <= total
  claim @cells.is_valid() and @cells.total == @total

  // The counts are those of the pages themselves.
  claim @slow == count_slow(@cells.pages_in(0, @total))
  claim every age in 0..=max_age {
    @census[age] - @reuses[age] == count_idle(@cells.pages_in(0, @total), age)
  }

  claim @census.sum() == @total

  // A walk only skips pages that are used already.
  claim every page in 0..@total { not @visited.has(page) or @cells.page(page) == just_used() }

// Every page, in order, as it would be if it caught up now.
pub spec fn Pages.each(self) -> List<Page> { @cells.pages_in(0, @total) }

// True if every page is either as it was or just used.
pub spec fn Pages.is_only_used(self, before: Pages) -> Bool {
  @total == before.total
    and @census == before.census
    and every i, page in @each() { page == before.each()[i] or page == just_used() }
}

// True if `reuses` has gained each page that has stopped being idle, once and at its age.
pub spec fn Pages.records_uses(self, before: Pages) -> Bool {
  every age in 0..=max_age {
    @reuses[age] - before.reuses[age] == count_idle(before.each(), age) - count_idle(@each(), age)
  }
}

// True if the pages from `first` to `last` are just used, but for some in `spared`. No others have
// changed, and no slow ones.
pub spec fn Pages.follows_fast_use(
  self,
  before: Pages,
  first: Int,
  last: Int,
  spared: Range?,
) -> Bool {
  @total == before.total
    and (spared is not some(left) or (first <= left.first and left.last <= last))
    and every i in 0..@total {
      @cells.has_walked(before.cells, i, first, last + 1, spared)
        and @cells.page(i).is_slow == before.cells.page(i).is_slow
    }
}

// All pages start in fast memory, and count as just used.
pub fn Pages.new(total: PageCount) -> Pages {
  claim result.total == total and every page in result.each() { page == just_used() }
  claim every age in 0..=max_age {
    result.reuses[age] == if age == 0 { total } else { 0 }
  }

  var newborn = empty_histogram
  newborn[0] = total
  cells = Cells.new(total)
  proof none_are_counted(cells.pages_in(0, total))
  Pages { total, reuses: newborn, census: newborn, cells }
}

pub fn Pages.fast(self) -> Size {
  claim result + @slow == @total
  claim result == @each().count(page => not page.is_slow)

  @total - @slow
}

// Uses the pages, and brings the slow ones back to fast memory. Returns how many those were.
pub simd fn Pages.touch(edit self, range: Range) -> Size {
  require range.last < @total
  claim @total == old @total and every i, page in @each() {
    page == if range.has(i) { just_used() } else { (old self).each()[i] }
  }

  // Each of the pages that was slow is one fault, and each that was idle is recorded at its age.
  claim result == count_slow((old self).each()[range.first..=range.last])
  claim @slow == old @slow - result
  claim records_reuses(old @reuses, @reuses, (old self).each()[range.first..=range.last])

  slow_before = @slow
  _ = @walk(range, spares_slow: false)
  proof use_changes_counts(old @cells, @cells, range.first, range.last + 1)
  slow_before - @slow
}

// Uses the pages, apart from the slow ones and some near them. Returns a range that has all those.
pub simd fn Pages.touch_unless_slow(edit self, range: Range) -> Range? {
  require range.last < @total
  claim @is_only_used(old self) and @slow == old @slow
  claim @follows_fast_use(old self, range.first, range.last, result)

  spared = @walk(range, spares_slow: true)
  proof none_came_back((old self).each(), @each())
  spared
}

// Starts to load one page's age.
pub inline fn Pages.prefetch(self, page: Size) { @cells.prefetch(page) }

// True if each slow page's first use is by the touch that `firsts` has for it.
pub spec fn Pages.meets_firsts(self, wanted: [PageUse], firsts: [Int]) -> Bool {
  every j, use in wanted {
    use.page >= @total
      or not @each()[use.page].is_slow
      or firsts.get(use.page) == Int(use.touch)
      or wanted[..j].any(earlier => earlier.page == use.page)
  }
}

// True if each touch's count has gained just the faults that are no longer due to it.
pub spec fn Pages.charges(
  self,
  before: Pages,
  firsts: [Int],
  old_faults: [Size],
  faults: [Size],
) -> Bool {
  faults.size == old_faults.size and every t in 0..faults.size {
    faults[t] - old_faults[t] == count_due(before.each(), firsts, t) - count_due(@each(), firsts, t)
  }
}

// Uses the pages in order, and adds each fault to its touch's count.
pub simd fn Pages.touch_each(
  edit self,
  wanted: [PageUse],
  edit faults: [Size],
  firsts: ProofOnly<List<Int>>,
) {
  require every use in wanted { use.page < @total }
  proved require @meets_firsts(wanted, firsts)
  claim @charges(old self, firsts, old faults, faults)
  claim @total == old @total and every i, page in @each() {
    page == if wanted.any(use => use.page == i) { just_used() } else { (old self).each()[i] }
  }

  claim faults.sum() + @slow == (old faults).sum() + old @slow

  for done, use in wanted {
    invariant every i in 0..@total {
      @cells.page(i)
        == if wanted[..done].any(each => each.page == i) {
          just_used()
        } else {
          (old @cells).page(i)
        }
    }

    spec before = @cells
    fault = @cells.touch_page(use.page, edit @reuses)
    proof use_changes_counts(before, @cells, use.page, use.page + 1)
    proof use_changes_due(before.pages_in(0, @total), @cells.pages_in(0, @total), firsts, use.touch)
    faults[use.touch] += fault
    @slow -= fault
  }
}

// Ends a period. It updates the ages, and moves each fast page that has reached the threshold.
// Returns how many it moved.
pub fn Pages.scan(edit self, threshold: Threshold?) -> Size {
  claim if threshold is none { result == 0 }
  claim @slow == old @slow + result and @total == old @total
  claim every age in 0..=max_age { @reuses[age] == 0 }

  // It moves exactly the fast pages that have reached the threshold.
  claim every i, page in @each() { page == (old self).each()[i].after_scan(threshold) }
  claim result == (old self).each().count(page => not page.is_slow and page.reaches(threshold))

  // No page comes back by a scan. None leaves without a threshold, or while it's younger than that,
  // or in the period of its use.
  claim every i, was in (old self).each() {
    @each()[i].is_slow == was.is_slow
      or (threshold is some(age) and not was.is_slow and not was.is_used and @each()[i].age >= age)
  }

  grow_older(edit @census, @reuses)
  @reuses = empty_histogram
  @visited = Visited.new()
  @cells.scan(threshold)
  spec before = (old @cells).pages_in(0, @total)
  spec after = @cells.pages_in(0, @total)
  proof scan_changes_census(before, after, threshold, old @census, old @reuses, @census)
  proof scan_changes_slow(before, after, threshold)

  // The slow pages are always the oldest, so either they're all among those that have reached the
  // threshold, or they include all of those.
  age = threshold else return 0
  proof census_counts_from(after, @census, age)
  moved = max(count_from(@census, age) - @slow, 0)
  @slow += moved
  moved
}

// The pages that were used start again from 0, and the rest are a period older.
simd fn grow_older(edit census: Histogram, reuses: Histogram) {
  claim has_grown_older(old census, reuses, census)

  var unused = copy census
  for age in 0..=max_age { unused[age] -= reuses[age] }
  census[0] = reuses.sum()
  census[1..].copy_from(unused[..max_age])
  census[max_age] += unused[max_age]
}

simd fn count_from(census: Histogram, age: Threshold) -> Size { census[age..].sum() }
