// Where a container's pages are stored.
//
// The pages are divided into equal cells, and a table says where each cell's ages are. Most are in
// a stretch of runs, which covers one or more whole cells. A stretch is split when it fills up, and
// a single cell that's too varied for one is spread into blocks, with a byte for each page.
part of pages

// A cell has 2 to this power of pages, which is at least a block.
type CellBits = Int where 6 <= it <= 12

// A container has up to this many cells, unless they're as large as they can be.
const usual_cells = 2048

// Twice the index of a cell's stretch, or one more than twice the number of a cell that was spread.
type Place = u32

type Cells {
  scans: Scans = Scans.new(),
  cell_bits: CellBits,
  places: List<Place>,
  stretches: List<Runs>,
  spare_stretches: List<Place> = [],
  blocks: List<Block> = [],  // those of each cell that was spread, in the order of that happening
}

fn Cells.new(total: PageCount) -> Cells {
  cell_bits = ((total - 1) / usual_cells).bit_width().clamp(6, 12)
  stretches = List.filled_by(
    total.ceil_div(zone_size),
    zone => Runs.new(Offset(min(total - zone * zone_size, zone_size))),
  )

  places = List.filled_by(
    ((total - 1) >> cell_bits) + 1,
    cell => Place(2 * ((cell << cell_bits) / zone_size)),
  )

  Cells { cell_bits, places, stretches }
}

inline fn Cells.prefetch(self, page: Size) { @stretches.prefetch(@places[page >> @cell_bits] / 2) }

// Uses one page. Returns 1 if it was slow.
inline fn Cells.touch_page(edit self, page: Size, edit reuses: Histogram) -> Size {
  place = @places[page >> @cell_bits]
  if place % 2 == 1 {
    index = @block_of(place, page)
    edit block = @blocks[index]
    block.catch_up(@scans)
    return blocks.touch(edit block, page % block_size, page % block_size + 1, edit reuses)
  }

  edit stretch = @stretches[place / 2]
  stretch.catch_up(@scans)
  fault = stretch.touch_page(Offset(page % zone_size), edit reuses)
  if stretch.is_full() { @make_room(place, page - page % zone_size) }
  fault
}

// Where a step ended, whether it used the pages, and how many of those were slow.
data Stride { end: Size, is_used: Bool, faults: Size }

// Goes as far from `at` toward `last` as one block or stretch does. `follows_use` says that the
// step before this one ended at `at`, and used its pages.
inline fn Cells.step(
  edit self,
  at: Size,
  last: Size,
  spares_slow: Bool,
  follows_use: Bool,
  edit reuses: Histogram,
) -> Stride {
  place = @places[at >> @cell_bits]
  if place % 2 == 1 {
    @step_in_block(place, at, last, spares_slow, edit reuses)
  } else {
    @step_in_stretch(place, at, last, spares_slow, follows_use, edit reuses)
  }
}

inline fn Cells.step_in_block(
  edit self,
  place: Place,
  at: Size,
  last: Size,
  spares_slow: Bool,
  edit reuses: Histogram,
) -> Stride {
  end = min(at | (block_size - 1), last) + 1
  from = at % block_size
  to = from + (end - at)
  index = @block_of(place, at)
  edit block = @blocks[index]
  block.catch_up(@scans)
  if spares_slow and blocks.has_slow(block, from, to) {
    return Stride { end, is_used: false, faults: 0 }
  }

  faults = blocks.touch(edit block, from, to, edit reuses)
  Stride { end, is_used: true, faults }
}

inline fn Cells.step_in_stretch(
  edit self,
  place: Place,
  at: Size,
  last: Size,
  spares_slow: Bool,
  follows_use: Bool,
  edit reuses: Histogram,
) -> Stride {
  edit stretch = @stretches[place / 2]
  zone = at - at % zone_size
  (from, to) = (Offset(at - zone), Offset(min(last + 1 - zone, Int(stretch.end()))))
  stretch.catch_up(@scans)
  if spares_slow and stretch.has_slow(from, to) {
    return Stride { end: zone + to, is_used: false, faults: 0 }
  }

  is_whole = to == stretch.end()
  faults = stretch.touch(from, to, edit reuses)
  if stretch.is_full() {
    @make_room(place, zone)
  } else if is_whole and follows_use and from > 0 {
    @join_to_previous(place, zone)
  }

  Stride { end: zone + to, is_used: true, faults }
}

// Returns the index of a page's block, given the place of its cell.
inline fn Cells.block_of(self, place: Place, page: Size) -> Size {
  ((Int(place / 2) << @cell_bits) + (page & ((1 << @cell_bits) - 1))) / block_size
}

// Records that the cells which have the pages in `from..to` are now at `place`.
inline fn Cells.assign(edit self, from: Size, to: Size, place: Place) {
  @places[from >> @cell_bits..((to - 1) >> @cell_bits) + 1].fill(place)
}

// Drops a stretch that was all used, along with the page before it, whose run can take its pages.
// Otherwise busy memory would end up in many stretches that are nearly empty.
inline fn Cells.join_to_previous(edit self, place: Place, zone: Size) {
  (start, end) = (@stretches[place / 2].start(), @stretches[place / 2].end())
  previous = @places[(zone + start - 1) >> @cell_bits]
  if previous % 2 == 1 { return }

  @stretches[previous / 2].extend(end)
  @assign(zone + start, zone + end, previous)
  @spare_stretches.push(place)
}

// Sees that a stretch isn't full.
simd fn Cells.make_room(edit self, place: Place, zone: Size) {
  edit stretch = @stretches[place / 2]
  stretch.join_alike()
  if not stretch.is_full() { return }

  cell_size = 1 << @cell_bits
  (start, end) = (Int(stretch.start()), Int(stretch.end()))
  if end - start <= cell_size { return @spread(place, zone) }

  // It's cut between the two cells that are nearest to its middle run.
  nearest = (stretch.middle() + cell_size / 2) & -cell_size
  cut = nearest.clamp(start + cell_size, (end - 1) & -cell_size)
  rest = stretch.split_off(Offset(cut))
  other = @spare_stretches.pop() else Place(2 * @stretches.size)
  if other / 2 == @stretches.size { @stretches.push(rest) } else { @stretches[other / 2] = rest }
  @assign(zone + cut, zone + end, other)

  if @stretches[place / 2].is_full() { @make_room(place, zone) }
  if rest.is_full() { @make_room(other, zone) }
}

// Replaces a stretch of one cell with blocks. They stay, however alike their pages become.
fn Cells.spread(edit self, place: Place, zone: Size) {
  stretch = @stretches[place / 2]
  (start, cell_size) = (Int(stretch.start()), 1 << @cell_bits)
  @places[(zone + start) >> @cell_bits] = Place(2 * (@blocks.size * block_size / cell_size) + 1)
  for block in 0..cell_size / block_size {
    @blocks.push(stretch.spread<block_size>(start + block * block_size))
  }

  @spare_stretches.push(place)
}
