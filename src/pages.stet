// One container's pages: how long each has been idle, and which tier it's in.
//
// A scan doesn't visit the pages. It works on a count of the pages of each age, and their own ages
// catch up when they're next used.
//
// The pages are divided into equal cells, and a table says where each cell's ages are. Most are in
// a stretch of runs, which covers one or more whole cells. A stretch is split when it fills up, and
// a single cell that's too varied for one is spread into blocks, with a byte for each page.
import ./ages { Histogram, Threshold, empty_histogram, max_age }
import ./blocks { Block, block_size }
import ./idle { Scans }
import ./runs { Offset, Runs, zone_size }

// This is as many items as a List can hold, and far more than will fit in memory.
pub const max_pages = 1 << 48

pub type PageCount = Int where 1 <= it <= max_pages

// The pages from `first` to `last`, including both.
pub data Range { first: Size, last: Size } where first <= last

// One page, and which of several touches named it.
pub data PageUse { page: u32, touch: u32 }

// A cell has 2 to this power of pages, which is at least a block.
type CellBits = Int where 6 <= it <= 12

// A container has up to this many cells, unless they're as large as they can be.
const usual_cells = 2048

// Twice the index of a cell's stretch, or one more than twice the number of a cell that was spread.
type Place = u32

pub type Pages {
  pub readonly total: PageCount,
  pub readonly slow: Size = 0,

  // How old the pages were that have been used since the last scan. Each counts once.
  pub readonly reuses: Histogram,
  census: Histogram,  // how old all the pages were at the last scan
  scans: Scans = Scans.new(),
  cell_bits: CellBits,
  places: List<Place>,
  stretches: List<Runs>,
  spare_stretches: List<Place> = [],
  blocks: List<Block> = [],  // those of each cell that was spread, in the order of that happening
} where slow <= total

// All pages start in fast memory, and count as just used.
pub fn Pages.new(total: PageCount) -> Pages {
  var newborn = empty_histogram
  newborn[0] = total
  cell_bits = ((total - 1) / usual_cells).bit_width().clamp(6, 12)
  stretches = List.filled_by(
    total.ceil_div(zone_size),
    zone => Runs.new(Offset(min(total - zone * zone_size, zone_size))),
  )

  places = List.filled_by(
    ((total - 1) >> cell_bits) + 1,
    cell => Place(2 * ((cell << cell_bits) / zone_size)),
  )

  Pages { total, reuses: newborn, census: newborn, cell_bits, places, stretches }
}

pub fn Pages.fast(self) -> Size {
  claim result + @slow == @total

  @total - @slow
}

// Uses the pages, and brings the slow ones back to fast memory. Returns how many those were.
pub simd fn Pages.touch(edit self, range: Range) -> Size {
  require range.last < @total

  slow_before = @slow
  _ = @walk(range, spares_slow: false)
  slow_before - @slow
}

// Uses the pages, apart from the slow ones and some near them. Returns a range that has all those.
pub simd fn Pages.touch_unless_slow(edit self, range: Range) -> Range? {
  require range.last < @total

  @walk(range, spares_slow: true)
}

inline fn Pages.walk(edit self, range: Range, spares_slow: Bool) -> Range? {
  var at = range.first, spared: Range? = none, follows_use = false
  while at <= range.last {
    place = @places[at >> @cell_bits]
    (end, is_used) = if place % 2 == 1 {
      @step_in_block(place, at, range.last, spares_slow)
    } else {
      @step_in_stretch(place, at, range.last, spares_slow, follows_use)
    }

    if not is_used {
      spared = Range { first: spared?.first else at, last: end - 1 }
    }

    (at, follows_use) = (end, is_used)
  }

  spared
}

// A step goes as far toward `last` as it can. It returns where it ended, and whether it used the
// pages.
inline fn Pages.step_in_block(
  edit self,
  place: Place,
  at: Size,
  last: Size,
  spares_slow: Bool,
) -> (Size, Bool) {
  end = min(at | (block_size - 1), last) + 1
  from = at % block_size
  to = from + (end - at)
  index = @block_of(place, at)
  edit block = @blocks[index]
  block.catch_up(@scans)
  if spares_slow and blocks.has_slow(block, from, to) { return (end, false) }

  @slow -= blocks.touch(edit block, from, to, edit @reuses)
  (end, true)
}

inline fn Pages.step_in_stretch(
  edit self,
  place: Place,
  at: Size,
  last: Size,
  spares_slow: Bool,
  follows_use: Bool,
) -> (Size, Bool) {
  edit stretch = @stretches[place / 2]
  zone = at - at % zone_size
  (from, to) = (Offset(at - zone), Offset(min(last + 1 - zone, Int(stretch.end()))))
  stretch.catch_up(@scans)
  if spares_slow and stretch.has_slow(from, to) { return (zone + to, false) }

  is_whole = to == stretch.end()
  @slow -= stretch.touch(from, to, edit @reuses)
  if stretch.is_full() {
    @make_room(place, zone)
  } else if is_whole and follows_use and from > 0 {
    @join_to_previous(place, zone)
  }

  (zone + to, true)
}

// Starts to load the pages' ages. Returns false if the container doesn't have one of them.
pub fn Pages.prefetch(self, wanted: [PageUse]) -> Bool {
  for use in wanted {
    if use.page >= @total { return false }
    @stretches.prefetch(@places[Int(use.page) >> @cell_bits] / 2)
  }

  true
}

// Uses the pages in order, and adds each fault to its touch's count.
pub simd fn Pages.touch_each(edit self, wanted: [PageUse], edit faults: [Size]) {
  require every use in wanted { use.page < @total }

  for use in wanted {
    page = Int(use.page)
    place = @places[page >> @cell_bits]
    var fault: Size = 0
    if place % 2 == 1 {
      index = @block_of(place, page)
      edit block = @blocks[index]
      block.catch_up(@scans)
      fault = blocks.touch(edit block, page % block_size, page % block_size + 1, edit @reuses)
    } else {
      edit stretch = @stretches[place / 2]
      stretch.catch_up(@scans)
      fault = stretch.touch_page(Offset(page % zone_size), edit @reuses)
      if stretch.is_full() { @make_room(place, page - page % zone_size) }
    }

    faults[use.touch] += fault
    @slow -= fault
  }
}

// Returns the index of a page's block, given the place of its cell.
inline fn Pages.block_of(self, place: Place, page: Size) -> Size {
  ((Int(place / 2) << @cell_bits) + (page & ((1 << @cell_bits) - 1))) / block_size
}

// Records that the cells which have the pages in `from..to` are now at `place`.
inline fn Pages.assign(edit self, from: Size, to: Size, place: Place) {
  @places[from >> @cell_bits..((to - 1) >> @cell_bits) + 1].fill(place)
}

// Drops a stretch that was all used, along with the page before it, whose run can take its pages.
// Otherwise busy memory would end up in many stretches that are nearly empty.
inline fn Pages.join_to_previous(edit self, place: Place, zone: Size) {
  (start, end) = (@stretches[place / 2].start(), @stretches[place / 2].end())
  previous = @places[(zone + start - 1) >> @cell_bits]
  if previous % 2 == 1 { return }

  @stretches[previous / 2].extend(end)
  @assign(zone + start, zone + end, previous)
  @spare_stretches.push(place)
}

// Sees that a stretch isn't full.
simd fn Pages.make_room(edit self, place: Place, zone: Size) {
  edit stretch = @stretches[place / 2]
  stretch.join_alike()
  if not stretch.is_full() { return }

  cell_size = 1 << @cell_bits
  (start, end) = (Int(stretch.start()), Int(stretch.end()))
  if end - start <= cell_size { return @spread(place, zone) }

  // It's cut between the two cells that are nearest to its middle run.
  nearest = (stretch.middle() + cell_size / 2) & -cell_size
  cut = nearest.clamp(start + cell_size, (end - 1) & -cell_size)
  rest = stretch.split_off(Offset(cut))
  other = @spare_stretches.pop() else Place(2 * @stretches.size)
  if other / 2 == @stretches.size { @stretches.push(rest) } else { @stretches[other / 2] = rest }
  @assign(zone + cut, zone + end, other)

  if @stretches[place / 2].is_full() { @make_room(place, zone) }
  if rest.is_full() { @make_room(other, zone) }
}

// Replaces a stretch of one cell with blocks. They stay, however alike their pages become.
fn Pages.spread(edit self, place: Place, zone: Size) {
  stretch = @stretches[place / 2]
  (start, cell_size) = (Int(stretch.start()), 1 << @cell_bits)
  @places[(zone + start) >> @cell_bits] = Place(2 * (@blocks.size * block_size / cell_size) + 1)
  for block in 0..cell_size / block_size {
    @blocks.push(stretch.spread<block_size>(start + block * block_size))
  }

  @spare_stretches.push(place)
}

// Ends a period. It updates the ages, and moves each fast page that has reached the threshold.
// Returns how many it moved.
pub fn Pages.scan(edit self, threshold: Threshold?) -> Size {
  claim if threshold is none { result == 0 }
  claim @slow == old @slow + result and @total == old @total

  grow_older(edit @census, @reuses)
  @reuses = empty_histogram
  @scans.add(threshold)

  // The slow pages are always the oldest, so either they're all among those that have reached the
  // threshold, or they include all of those.
  age = threshold else return 0
  moved = max(count_from(@census, age) - @slow, 0)
  @slow += moved
  moved
}

// The pages that were used start again from 0, and the rest are a period older.
simd fn grow_older(edit census: Histogram, reuses: Histogram) {
  var unused = copy census
  for age in 0..=max_age { unused[age] -= reuses[age] }
  census[0] = reuses.sum()
  census[1..].copy_from(unused[..max_age])
  census[max_age] += unused[max_age]
}

simd fn count_from(census: Histogram, age: Threshold) -> Size { census[age..].sum() }
