// A stretch of pages in which neighbors that are equally old share the byte for their age.
//
// A stretch has up to 32 runs of such pages, so that vectors can search and change it in a few
// steps. It lies within one zone of the container, and its pages are numbered from that zone's
// start.
part proofs/runs

import masks
import ./ages { Histogram, max_age }
import ./idle { Idle, Stored, Scans, all_places, places_before }
import ./rules { Page, count_slow, just_used, records_reuses }

pub const zone_size = 1 << 15

const lanes = 32

// A page in the zone, or the zone's end.
pub type Offset = u16

pub type Runs {
  // Where each run begins. The lanes that are left over, which include the last, hold the end.
  starts: [Offset; lanes],
  idle: Idle<lanes>,
}

pub spec fn Runs.is_ordered(self) -> Bool {
  every j in 0..lanes {
    every i in 0..j { @starts[i] <= @starts[j] }
  }
}

// True if the runs are in order, and have all the pages in `from..to`.
pub spec fn Runs.has(self, from: Int, to: Int) -> Bool {
  @is_ordered() and @start() <= from < to <= @end()
}

// True if the runs are in order, and have just the pages in `from..to`.
pub spec fn Runs.spans(self, from: Int, to: Int) -> Bool {
  @is_ordered() and @start() == from and @end() == to
}

// How a page is stored.
pub spec fn Runs.stored(self, page: Int) -> Stored { @idle.stored(run_of(@starts, page)) }

pub spec fn Runs.pages_in(self, from: Int, to: Int) -> List<Page> {
  claim result.size == max(to - from, 0)
  claim every i in 0..result.size { result[i] == @stored(from + i).page }

  range_list(from, to).map(page => @stored(page).page)
}

// True if this is `before` with the pages in `from..to` just used, and the others as they were.
pub spec fn Runs.follows_use(self, before: Runs, from: Int, to: Int) -> Bool {
  @spans(before.start(), before.end()) and every page in before.start()..before.end() {
    @stored(page)
      == if from <= page < to {
        Stored { ..before.stored(page), page: just_used() }
      } else {
        before.stored(page)
      }
  }
}

// The first pages of a zone, as they are when their container starts.
pub fn Runs.new(end: Offset) -> Runs {
  claim result.spans(0, end) and not result.is_full()
  claim every page in 0..end {
    result.stored(page) == Stored { page: just_used(), scan_count: 0 }
  }

  var starts = [end; lanes]
  starts[0] = 0
  Runs { starts, idle: Idle { ages: [0; lanes], used: 1, slow: 0, scan_count: 0 } }
}

pub inline fn Runs.start(self) -> Offset { @starts[0] }
pub inline fn Runs.end(self) -> Offset { @starts[lanes - 1] }
pub inline fn Runs.size(self) -> Size { @count_before(@end()) }

// A touch can add two runs, so it's only allowed while there's room for them.
pub inline fn Runs.is_full(self) -> Bool { @starts[lanes - 3] != @end() }

// Where the middle run begins, if the stretch is about full.
pub inline fn Runs.middle(self) -> Offset { @starts[lanes / 2 - 1] }

inline fn Runs.count_before(self, offset: Offset) -> Int {
  claim 0 <= result <= lanes
  claim if @is_ordered() {
    every k in 0..lanes { (k < result) == (@starts[k] < offset) }
  }

  starts = @starts
  before = masks.bitmask_x32(k => starts[k] < offset)
  before.count_ones()
}

// Returns the run that has the page, or the last lane for the end of the stretch.
inline fn Runs.find(self, page: Offset) -> Int {
  claim -1 <= result < lanes
  claim if @is_ordered() {
    every k in 0..lanes { (k <= result) == (@starts[k] <= page) }
  }

  starts = @starts
  begun = masks.bitmask_x32(k => starts[k] <= page)
  begun.count_ones() - 1
}

// This has to come before `has_slow` or a touch.
pub inline fn Runs.catch_up(edit self, scans: Scans) {
  claim @is_ordered() == (old self).is_ordered() and @is_full() == (old self).is_full()
  claim @start() == (old self).start() and @end() == (old self).end()
  claim every page in @start()..@end() {
    if scans.explains((old self).stored(page)) {
      @stored(page) == scans.brought_up((old self).stored(page))
    }
  }

  @idle.catch_up(scans)
}

pub inline fn Runs.has_slow(self, from: Offset, to: Offset) -> Bool {
  proved require @has(from, to)
  claim result or every page in from..to { not @stored(page).page.is_slow }

  (@idle.slow & places_before(@count_before(to))) >> @find(from) != 0
}

// This is `touch` for one page.
pub inline fn Runs.touch_page(edit self, page: Offset, edit reuses: Histogram) -> Size {
  proved require @has(page, page + 1) and not @is_full() and @stored(page).page.is_possible()
  claim @follows_use(old self, page, page + 1)
  claim result == count_slow((old self).pages_in(page, page + 1))
  claim records_reuses(old reuses, reuses, (old self).pages_in(page, page + 1))

  run = @find(page)
  if (@idle.used >> run) & 1 == 1 { return 0 }

  reuses[@idle.ages[run]] += 1
  fault = Size((@idle.slow >> run) & 1)
  @mark_used(page, page + 1)
  fault
}

// Uses the pages in `from..to`, and adds the ages of those that weren't used already to `reuses`.
// Returns how many were slow.
pub inline fn Runs.touch(edit self, from: Offset, to: Offset, edit reuses: Histogram) -> Size {
  proved require @has(from, to) and not @is_full()
  proved require every page in from..to { @stored(page).page.is_possible() }
  claim @follows_use(old self, from, to)
  claim result == count_slow((old self).pages_in(from, to))
  claim records_reuses(old reuses, reuses, (old self).pages_in(from, to))

  var sizes = [Offset(0); lanes]
  for k in 0..lanes {
    size = min(@starts[min(k + 1, lanes - 1)], to).saturating_sub(max(@starts[k], from))
    sizes[k] = if (@idle.used >> k) & 1 == 1 { 0 } else { size }
  }

  reused = u64(masks.bitmask_x32(k => sizes[k] > 0))
  add_by_age(reused, sizes, @idle.ages, edit reuses)
  faults = add_up(reused & @idle.slow, sizes)
  proof sizes_count_slow(self, from, to, sizes, reused & @idle.slow)
  prove every age in 0..=max_age {
    total_at_age(reused, sizes, @idle.ages, age) == rules.count_idle(@pages_in(from, to), age)
  } by {
    sizes_count_idle(self, from, to, sizes, reused, age)
  }

  @mark_used(from, to)
  faults
}

// Adds the size of each run in the mask to the count for its age.
inline fn add_by_age(mask: u64, sizes: [Offset; lanes], ages: [u8; lanes], edit counts: Histogram) {
  claim every age in 0..=max_age {
    counts[age] == (old counts)[age] + total_at_age(mask, sizes, ages, age)
  }

  var left = mask
  while left != 0 {
    invariant every age in 0..=max_age {
      counts[age] + total_at_age(left, sizes, ages, age)
        == (old counts)[age] + total_at_age(mask, sizes, ages, age)
    }

    run = masks.first_set_bit(left)
    counts[ages[run]] += sizes[run]
    spec before = left
    left = masks.clear_first_set_bit(left)
    prove every age in 0..=max_age {
      total_at_age(before, sizes, ages, age)
        == total_at_age(left, sizes, ages, age) + if ages[run] == age { sizes[run] } else { 0 }
    } by {
      sum_differs_at(
        range_list(0, lanes),
        run,
        k => if has_bit(before, k) and ages.get(k) == u8.of(age) { sizes.get(k) else 0 } else { 0 },
        k => if has_bit(left, k) and ages.get(k) == u8.of(age) { sizes.get(k) else 0 } else { 0 },
      )
    }
  }
}

// The total size of the runs in the mask.
inline fn add_up(mask: u64, sizes: [Offset; lanes]) -> Size {
  claim result == total_in(mask, sizes)

  var left = mask, total = 0
  while left != 0 {
    invariant total + total_in(left, sizes) == total_in(mask, sizes)

    run = masks.first_set_bit(left)
    total += sizes[run]
    spec before = left
    left = masks.clear_first_set_bit(left)
    proof sum_differs_at(
      range_list(0, lanes),
      run,
      k => if has_bit(before, k) { sizes.get(k) else 0 } else { 0 },
      k => if has_bit(left, k) { sizes.get(k) else 0 } else { 0 },
    )
  }

  total
}

// Makes `from..to` one run that has just been used.
inline fn Runs.mark_used(edit self, from: Offset, to: Offset) {
  proved require @has(from, to) and not @is_full()
  claim @follows_use(old self, from, to)

  (place, next) = (@count_before(from), @find(to))
  @move_runs(next, place + 1)

  var starts = @starts, ages = @idle.ages
  for k in 0..lanes {
    starts[k] = if u16(k) < u16(place) { starts[k] } else { max(starts[k], to) }
    starts[k] = if u16(k) == u16(place) { from } else { starts[k] }
  }

  for k in 0..lanes {
    ages[k] = if u8(k) == u8(place) { 0 } else { ages[k] }
  }

  @starts = starts
  @idle.ages = ages
  @idle.used |= u64(1) << place
  @idle.slow &= ~(u64(1) << place)

  spec was = old self
  prove place <= next + 1 and place <= lanes - 3

  // The runs before the new one stay in their lanes, and those from `next` on follow it.
  prove every k in 0..place { @idle.stored(k) == was.idle.stored(k) }
  prove every k in place + 1..lanes {
    k - place - 1 + next >= lanes or @idle.stored(k) == was.idle.stored(k - place - 1 + next)
  }

  prove @spans(was.start(), was.end())
  prove every page in from..to { run_of(@starts, page) == place }
  prove every page in to..was.end() {
    run_of(was.starts, page) >= next
      and run_of(@starts, page) == run_of(was.starts, page) - next + place + 1
  }
}

// Moves the run in lane `source`, and all those after it, to begin at lane `target`.
inline fn Runs.move_runs(edit self, source: Int, target: Int) {
  require 0 <= source < lanes, 0 <= target < lanes
  claim every k in 0..lanes {
    @starts[k] == (old @starts)[if k < target { k } else { min(k - target + source, lanes - 1) }]
  }

  claim every k in 0..target { @idle.stored(k) == (old @idle).stored(k) }
  claim every k in target..min(lanes, lanes + target - source) {
    @idle.stored(k) == (old @idle).stored(k - target + source)
  }

  claim @idle.scan_count == old @idle.scan_count

  var order = [u8(0); lanes]
  distance = u8.wrap(source - target)  // This may be backward.
  for k in 0..lanes {
    order[k] = min(if u8(k) < u8(target) { u8(k) } else { u8(k) +% distance }, lanes - 1)
  }

  (old_starts, old_ages) = (@starts, @idle.ages)
  var starts = old_starts, ages = old_ages
  for k in 0..lanes { starts[k] = old_starts[order[k]] }
  for k in 0..lanes { ages[k] = old_ages[order[k]] }

  kept = places_before(target)
  @starts = starts
  @idle.ages = ages
  @idle.used = (@idle.used & kept) | ((@idle.used >> source) <<% target)
  @idle.slow = (@idle.slow & kept) | ((@idle.slow >> source) <<% target)
}

// Lengthens the last run, so that the stretch ends at `end`.
pub inline fn Runs.extend(edit self, end: Offset) {
  proved require @is_ordered() and @start() < @end() <= end
  claim @spans((old self).start(), end) and @is_full() == (old self).is_full()
  claim every page in @start()..end {
    @stored(page) == (old self).stored(min(page, (old self).end() - 1))
  }

  old_end = @end()
  var starts = @starts
  for k in 0..lanes {
    starts[k] = if starts[k] == old_end { end } else { starts[k] }
  }

  @starts = starts
}

// Removes the pages from `at` on, and returns them.
pub inline fn Runs.split_off(edit self, at: Offset) -> Runs {
  proved require @is_ordered() and @start() < at < @end()
  claim @spans((old self).start(), at) and result.spans(at, (old self).end())
  claim every page in @start()..at { @stored(page) == (old self).stored(page) }
  claim every page in at..result.end() { result.stored(page) == (old self).stored(page) }

  var rest = self
  first = @find(at)
  rest.move_runs(first, 0)

  var before = @starts, after = rest.starts
  for k in 0..lanes { before[k] = min(before[k], at) }
  for k in 0..lanes { after[k] = max(after[k], at) }
  @starts = before
  rest.starts = after

  rest
}

// Joins each run to the one before it if nothing tells them apart any more.
pub inline fn Runs.join_alike(edit self) {
  proved require @is_ordered()
  claim @spans((old self).start(), (old self).end())
  claim every page in @start()..@end() { @stored(page) == (old self).stored(page) }

  Idle { ages, used, slow, .. } = @idle
  same_age = u64(masks.bitmask_x32(k => ages[k] == ages[max(k - 1, 0)]))
  differs = (used ^ (used <<% 1)) | (slow ^ (slow <<% 1)) | 1

  // This goes from the last to the first, so that the lanes that are still to do stay in place.
  var alike = same_age & ~differs & places_before(@size())
  while alike != 0 {
    invariant every k in 0..64 {
      if has_bit(alike, k) { 0 < k < lanes - 1 and @idle.stored(k) == @idle.stored(k - 1) }
    }

    run = alike.bit_width() - 1
    prove has_bit(alike, run)
    @drop_run(run)
    alike &= places_before(run)
  }
}

// Gives a run's pages to the run before it.
inline fn Runs.drop_run(edit self, run: Int) {
  proved require @is_ordered()
    and 0 < run < lanes - 1
    and @idle.stored(run) == @idle.stored(run - 1)
  claim @spans((old self).start(), (old self).end())
  claim every page in @start()..@end() { @stored(page) == (old self).stored(page) }
  claim every k in 0..run { @idle.stored(k) == (old @idle).stored(k) }

  @move_runs(run + 1, run)
}

// Returns `n` pages from `first` on, each with a place of its own. Any past the end count as used.
pub fn Runs.spread<n>(self, first: Size) -> Idle<n> {
  require n <= 64
  proved require @is_ordered()
  claim every k in 0..n {
    if @start() <= first + k < @end() { result.stored(k) == @stored(first + k) }
  }

  var pages = Idle { ages: [u8(0); n], used: all_places, slow: 0, scan_count: @idle.scan_count }
  for run in 0..@size() {
    invariant every k in 0..n {
      if first + k >= @starts[run] {
        has_bit(pages.used, k) and not has_bit(pages.slow, k)
      } else if first + k >= @start() {
        pages.stored(k) == @stored(first + k)
      }
    }

    (from, to) = ((@starts[run] - first).clamp(0, n), (@starts[run + 1] - first).clamp(0, n))
    mask = places_before(to) & ~places_before(from)
    pages.ages[from..to].fill(@idle.ages[run])
    if (@idle.used >> run) & 1 == 0 { pages.used &= ~mask }
    if (@idle.slow >> run) & 1 == 1 { pages.slow |= mask }
  }

  pages
}
