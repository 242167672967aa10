// A stretch of pages in which neighbors that are equally old share the byte for their age.
//
// A stretch has up to 32 runs of such pages, so that vectors can search and change it in a few
// steps. It lies within one zone of the container, and its pages are numbered from that zone's
// start.
import masks
import ./ages { Histogram }
import ./idle { Idle, Scans, all_places, places_before }

pub const zone_size = 1 << 15

const lanes = 32

// A page in the zone, or the zone's end.
pub type Offset = u16

pub type Runs {
  // Where each run begins. The lanes that are left over, which include the last, hold the end.
  starts: [Offset; lanes],
  idle: Idle<lanes>,
}

// The first pages of a zone, as they are when their container starts.
pub fn Runs.new(end: Offset) -> Runs {
  var starts = [end; lanes]
  starts[0] = 0
  Runs { starts, idle: Idle { ages: [0; lanes], used: 1, slow: 0, scan_count: 0 } }
}

pub inline fn Runs.start(self) -> Offset { @starts[0] }
pub inline fn Runs.end(self) -> Offset { @starts[lanes - 1] }
pub inline fn Runs.size(self) -> Size { @count_before(@end()) }

// A touch can add two runs, so it's only allowed while there's room for them.
pub inline fn Runs.is_full(self) -> Bool { @starts[lanes - 3] != @end() }

// Where the middle run begins, if the stretch is about full.
pub inline fn Runs.middle(self) -> Offset { @starts[lanes / 2 - 1] }

inline fn Runs.count_before(self, offset: Offset) -> Int {
  starts = @starts
  masks.bitmask_x32(k => starts[k] < offset).count_ones()
}

// Returns the run that has the page, or the last lane for the end of the stretch.
inline fn Runs.find(self, page: Offset) -> Int {
  starts = @starts
  masks.bitmask_x32(k => starts[k] <= page).count_ones() - 1
}

// This has to come before `has_slow` or a touch.
pub inline fn Runs.catch_up(edit self, scans: Scans) { @idle.catch_up(scans) }

pub inline fn Runs.has_slow(self, from: Offset, to: Offset) -> Bool {
  (@idle.slow & places_before(@count_before(to))) >> @find(from) != 0
}

// This is `touch` for one page.
pub inline fn Runs.touch_page(edit self, page: Offset, edit reuses: Histogram) -> Size {
  run = @find(page)
  if (@idle.used >> run) & 1 == 1 { return 0 }

  reuses[@idle.ages[run]] += 1
  fault = Size((@idle.slow >> run) & 1)
  @mark_used(page, page + 1)
  fault
}

// Uses the pages in `from..to`, and adds the ages of those that weren't used already to `reuses`.
// Returns how many were slow.
pub inline fn Runs.touch(edit self, from: Offset, to: Offset, edit reuses: Histogram) -> Size {
  var sizes = [Offset(0); lanes]
  for k in 0..lanes {
    size = min(@starts[min(k + 1, lanes - 1)], to).saturating_sub(max(@starts[k], from))
    sizes[k] = if (@idle.used >> k) & 1 == 1 { 0 } else { size }
  }

  reused = u64(masks.bitmask_x32(k => sizes[k] > 0))
  each_run(reused, run => { reuses[@idle.ages[run]] += sizes[run] })

  var faults = 0
  each_run(reused & @idle.slow, run => { faults += sizes[run] })
  @mark_used(from, to)
  faults
}

inline fn each_run(mask: u64, visit: fn(Int)) {
  var left = mask
  while left != 0 {
    visit(masks.first_set_bit(left))
    left = masks.clear_first_set_bit(left)
  }
}

// Makes `from..to` one run that has just been used.
inline fn Runs.mark_used(edit self, from: Offset, to: Offset) {
  (place, next) = (@count_before(from), @find(to))
  @move_runs(next, place + 1)

  var starts = @starts, ages = @idle.ages
  for k in 0..lanes {
    starts[k] = if u16(k) < u16(place) { starts[k] } else { max(starts[k], to) }
    starts[k] = if u16(k) == u16(place) { from } else { starts[k] }
  }

  for k in 0..lanes {
    ages[k] = if u8(k) == u8(place) { 0 } else { ages[k] }
  }

  @starts = starts
  @idle.ages = ages
  @idle.used |= u64(1) << place
  @idle.slow &= ~(u64(1) << place)
}

// Moves the run in lane `source`, and all those after it, to begin at lane `target`.
inline fn Runs.move_runs(edit self, source: Int, target: Int) {
  require 0 <= source < lanes, 0 <= target < lanes

  var order = [u8(0); lanes]
  distance = u8.wrap(source - target)  // This may be backward.
  for k in 0..lanes {
    order[k] = min(if u8(k) < u8(target) { u8(k) } else { u8(k) +% distance }, lanes - 1)
  }

  (old_starts, old_ages) = (@starts, @idle.ages)
  var starts = old_starts, ages = old_ages
  for k in 0..lanes { starts[k] = old_starts[order[k]] }
  for k in 0..lanes { ages[k] = old_ages[order[k]] }

  kept = places_before(target)
  @starts = starts
  @idle.ages = ages
  @idle.used = (@idle.used & kept) | ((@idle.used >> source) <<% target)
  @idle.slow = (@idle.slow & kept) | ((@idle.slow >> source) <<% target)
}

// Lengthens the last run, so that the stretch ends at `end`.
pub inline fn Runs.extend(edit self, end: Offset) {
  old_end = @end()
  var starts = @starts
  for k in 0..lanes {
    starts[k] = if starts[k] == old_end { end } else { starts[k] }
  }

  @starts = starts
}

// Removes the pages from `at` on, and returns them.
pub inline fn Runs.split_off(edit self, at: Offset) -> Runs {
  var rest = self
  rest.move_runs(@find(at), 0)

  var before = @starts, after = rest.starts
  for k in 0..lanes { before[k] = min(before[k], at) }
  for k in 0..lanes { after[k] = max(after[k], at) }
  @starts = before
  rest.starts = after
  rest
}

// Joins each run to the one before it if nothing tells them apart any more.
pub inline fn Runs.join_alike(edit self) {
  Idle { ages, used, slow, .. } = @idle
  same_age = u64(masks.bitmask_x32(k => ages[k] == ages[max(k - 1, 0)]))
  differs = (used ^ (used <<% 1)) | (slow ^ (slow <<% 1)) | 1

  // This goes from the last to the first, so that the lanes that are still to do stay in place.
  var alike = same_age & ~differs & places_before(@size())
  while alike != 0 {
    run = alike.bit_width() - 1
    @move_runs(run + 1, run)
    alike &= places_before(run)
  }
}

// Returns `n` pages from `first` on, each with a place of its own. Any past the end count as used.
pub fn Runs.spread<n>(self, first: Size) -> Idle<n> {
  require n <= 64

  var pages = Idle { ages: [u8(0); n], used: all_places, slow: 0, scan_count: @idle.scan_count }
  for run in 0..@size() {
    (from, to) = ((@starts[run] - first).clamp(0, n), (@starts[run + 1] - first).clamp(0, n))
    mask = places_before(to) & ~places_before(from)
    pages.ages[from..to].fill(@idle.ages[run])
    if (@idle.used >> run) & 1 == 0 { pages.used &= ~mask }
    if (@idle.slow >> run) & 1 == 1 { pages.slow |= mask }
  }

  pages
}
