// Where a container's pages are stored.
//
// The pages are divided into equal cells, and a table says where each cell's ages are. Most are in
// a stretch of runs, which covers one or more whole cells. A stretch is split when it fills up, and
// a single cell that's too varied for one is spread into blocks, with a byte for each page.
part of pages

// A cell has 2 to this power of pages, which is at least a block.
type CellBits = Int where 6 <= it <= 12

// A container has up to this many cells, unless they're as large as they can be.
const usual_cells = 2048

// Where a cell's ages are. The lowest bit says whether the cell was spread, and the rest is an
// index: that of its stretch, or its own among the cells that were spread.
type Place = u32

inline fn place_of_stretch(index: Size) -> Place { Place(2 * index) }
inline fn place_of_spread(index: Size) -> Place { Place(2 * index + 1) }

inline fn is_spread(place: Place) -> Bool { place % 2 == 1 }
inline fn index_in(place: Place) -> u32 { place / 2 }

type Cells {
  total: ProofOnly<PageCount>,
  scans: Scans = Scans.new(),
  cell_bits: CellBits,
  places: List<Place>,
  stretches: List<Runs>,
  spare_stretches: List<Place> = [],
  blocks: List<Block> = [],  // those of each cell that was spread, in the order of that happening
}

fn Cells.new(total: PageCount) -> Cells {
  claim result.is_valid() and result.total == total
  claim every page in 0..total { result.page(page) == just_used() }

  cell_bits = ((total - 1) / usual_cells).bit_width().clamp(6, 12)
  stretches = List.filled_by(
    total.ceil_div(zone_size),
    zone => Runs.new(Offset(min(total - zone * zone_size, zone_size))),
  )

  places = List.filled_by(
    ((total - 1) >> cell_bits) + 1,
    cell => place_of_stretch((cell << cell_bits) / zone_size),
  )

  cells = Cells { total: proof_only(total), cell_bits, places, stretches }
  proof starts_valid(cells)
  cells
}

// Ends a period, though the pages won't show it until they catch up.
inline fn Cells.scan(edit self, threshold: Threshold?) {
  proved require @is_valid()
  claim @is_valid() and @total == old @total
  claim every page in 0..@total { @page(page) == (old self).page(page).after_scan(threshold) }

  @scans.add(threshold)
}

inline fn Cells.prefetch(self, page: Size) {
  @stretches.prefetch(index_in(@places[page >> @cell_bits]))
}

// Uses one page. Returns 1 if it was slow.
inline fn Cells.touch_page(edit self, page: Size, edit reuses: Histogram) -> Size {
  proved require @is_valid() and page < @total
  claim @is_valid() and @follows_use(old self, page, page + 1)
  claim (old self).counts_use(page, page + 1, result, old reuses, reuses)

  place = @find(page)
  if is_spread(place) {
    (index, k) = (@block_of(place, page), page % block_size)
    edit block = @blocks[index]
    block.catch_up(@scans)
    spec current = block
    proof block_caught_up(old self, page, page + 1, current)
    fault = blocks.touch(edit block, k, k + 1, edit reuses)
    proof block_was_used(old self, self, page, page + 1, current)
    return fault
  }

  (zone, offset) = (page - page % zone_size, Offset(page % zone_size))
  edit stretch = @stretches[index_in(place)]
  stretch.catch_up(@scans)
  spec current = stretch
  proof stretch_caught_up(old self, place, zone, current, offset, offset + 1)
  fault = stretch.touch_page(offset, edit reuses)
  proof stretch_was_used(old self, self, place, zone, current, offset, offset + 1)
  if stretch.is_full() { @make_room(place, zone) }
  fault
}

// Where a step ended, whether it used the pages, and how many of those were slow.
data Stride { end: Size, is_used: Bool, faults: Size }

// Goes as far from `at` toward `last` as one block or stretch does. `follows_use` says that the
// step before this one ended at `at`, and used its pages.
inline fn Cells.step(
  edit self,
  at: Size,
  last: Size,
  spares_slow: Bool,
  follows_use: Bool,
  edit reuses: Histogram,
) -> Stride {
  proved require @is_valid() and at <= last < @total
  proved require not follows_use or (@begins_at(at) and at > 0 and @page(at - 1) == just_used())
  claim @follows_stride(old self, at, last, spares_slow, result, old reuses, reuses)

  place = @find(at)
  if is_spread(place) {
    @step_in_block(place, at, last, spares_slow, edit reuses)
  } else {
    @step_in_stretch(place, at, last, spares_slow, follows_use, edit reuses)
  }
}

inline fn Cells.step_in_block(
  edit self,
  place: Place,
  at: Size,
  last: Size,
  spares_slow: Bool,
  edit reuses: Histogram,
) -> Stride {
  proved require @is_valid() and at <= last < @total and place == @place_of(at) and is_spread(place)
  claim @follows_stride(old self, at, last, spares_slow, result, old reuses, reuses)

  end = min(at | (block_size - 1), last) + 1
  from = at % block_size
  to = from + (end - at)
  index = @block_of(place, at)
  edit block = @blocks[index]
  block.catch_up(@scans)
  spec current = block
  proof block_caught_up(old self, at, end, current)
  if spares_slow and blocks.has_slow(block, from, to) {
    proof block_was_used(old self, self, at, at, current)
    return Stride { end, is_used: false, faults: 0 }
  }

  faults = blocks.touch(edit block, from, to, edit reuses)
  proof block_was_used(old self, self, at, end, current)
  proof block_ends(self, at, end)
  Stride { end, is_used: true, faults }
}

inline fn Cells.step_in_stretch(
  edit self,
  place: Place,
  at: Size,
  last: Size,
  spares_slow: Bool,
  follows_use: Bool,
  edit reuses: Histogram,
) -> Stride {
  proved require @is_valid()
    and at <= last < @total
    and place == @place_of(at)
    and not is_spread(place)
  proved require not follows_use or (@begins_at(at) and at > 0 and @page(at - 1) == just_used())
  claim @follows_stride(old self, at, last, spares_slow, result, old reuses, reuses)

  proof finds_stretch(self, at)
  edit stretch = @stretches[index_in(place)]
  zone = at - at % zone_size
  (from, to) = (Offset(at - zone), Offset(min(last + 1 - zone, Int(stretch.end()))))
  stretch.catch_up(@scans)
  spec current = stretch
  proof stretch_caught_up(old self, place, zone, current, from, to)
  if spares_slow and stretch.has_slow(from, to) {
    proof stretch_was_used(old self, self, place, zone, current, from, from)
    return Stride { end: zone + to, is_used: false, faults: 0 }
  }

  is_whole = to == stretch.end()
  faults = stretch.touch(from, to, edit reuses)
  proof stretch_was_used(old self, self, place, zone, current, from, to)
  if stretch.is_full() {
    @make_room(place, zone)
  } else if is_whole and follows_use and from > 0 {
    @join_to_previous(place, zone)
  }

  Stride { end: zone + to, is_used: true, faults }
}

inline fn Cells.find(self, page: Size) -> Place {
  claim result == @place_of(page)

  @places[page >> @cell_bits]
}

// Returns the index of a page's block, given the place of its cell.
inline fn Cells.block_of(self, place: Place, page: Size) -> Size {
  claim result == block_index(place, page, @cell_bits)

  ((Int(index_in(place)) << @cell_bits) + (page & ((1 << @cell_bits) - 1))) / block_size
}

// Records that the cells which have the pages in `from..to` are now at `place`.
inline fn Cells.assign(edit self, from: Size, to: Size, place: Place) {
  proved require from < to <= @total and @is_edge(from) and @is_edge(to)
  claim identical(self, Cells { ..old self, places: @places })
  claim every page in 0..@total {
    @place_of(page) == if from <= page < to { place } else { (old self).place_of(page) }
  }

  @places[from >> @cell_bits..((to - 1) >> @cell_bits) + 1].fill(place)
}

// Drops a stretch that was all used, along with the page before it, whose run can take its pages.
// Otherwise busy memory would end up in many stretches that are nearly empty.
inline fn Cells.join_to_previous(edit self, place: Place, zone: Size) {
  proved require @is_valid() and @has_stretch(place, zone) and @stretch(place).start() > 0
  proved require every page in zone + @stretch(place).start() - 1..zone + @stretch(place).end() {
    @page(page) == just_used()
  }

  claim @is_valid() and @follows_use(old self, 0, 0)
  claim @begins_at(zone + (old self).stretch(place).end())

  (start, end) = (@stretches[index_in(place)].start(), @stretches[index_in(place)].end())
  previous = @find(zone + start - 1)
  proof stretch_ends(self, place, zone)
  if is_spread(previous) { return }

  prove @has_stretch(previous, zone) and @stretch(previous).end() == start
  @stretches[index_in(previous)].extend(end)
  @assign(zone + start, zone + end, previous)
  @spare_stretches.push(place)
  proof stretches_were_joined(old self, self, place, previous, zone)
}

// Sees that a stretch isn't full.
simd fn Cells.make_room(edit self, place: Place, zone: Size) {
  proved require @is_laid_out() and @has_stretch(place, zone)
  claim @is_laid_out() and @rearranges(old self, place)
  claim every page in 0..@total { (old self).place_of(page) != place or @has_room(page) }

  edit stretch = @stretches[index_in(place)]
  stretch.join_alike()
  proof stretch_changed(old self, self, place, zone)
  if not stretch.is_full() { return }

  cell_size = 1 << @cell_bits
  (start, end) = (Int(stretch.start()), Int(stretch.end()))
  if end - start <= cell_size { return @spread(place, zone) }

  // It's cut between the two cells that are nearest to its middle run.
  nearest = (stretch.middle() + cell_size / 2) & -cell_size
  cut = nearest.clamp(start + cell_size, (end - 1) & -cell_size)
  proof cuts_between_cells(@cell_bits, zone, start, end, stretch.middle() + cell_size / 2, cut)
  other = @split(place, zone, Offset(cut))
  spec halved = self

  if @stretches[index_in(place)].is_full() { @make_room(place, zone) }
  proof keeps_stretch(halved, self, place, other, zone)
  if @stretches[index_in(other)].is_full() { @make_room(other, zone) }
}

// Moves a stretch's pages from `cut` on to another, and returns that one's place.
inline fn Cells.split(edit self, place: Place, zone: Size, cut: Offset) -> Place {
  proved require @is_laid_out() and @has_stretch(place, zone)
  proved require @stretch(place).start() < cut < @stretch(place).end()
    and starts_cell(zone + cut, @cell_bits)
  claim @is_laid_out() and @rearranges(old self, place)
  claim @has_stretch(place, zone) and @has_stretch(result, zone) and result != place
  claim every page in 0..@total {
    ((old self).place_of(page) == place) == (@place_of(page) == place or @place_of(page) == result)
  }

  rest = @stretches[index_in(place)].split_off(cut)
  other = @spare_stretches.pop() else place_of_stretch(@stretches.size)
  if index_in(other) == @stretches.size {
    @stretches.push(rest)
  } else {
    @stretches[index_in(other)] = rest
  }

  @assign(zone + cut, zone + rest.end(), other)
  proof stretch_was_split(old self, self, place, other, zone, cut)
  other
}

// Replaces a stretch of one cell with blocks. They stay, however alike their pages become.
fn Cells.spread(edit self, place: Place, zone: Size) {
  proved require @is_laid_out() and @has_stretch(place, zone)
  proved require @stretch(place).end() - @stretch(place).start() <= 1 << @cell_bits
  claim @is_laid_out() and @rearranges(old self, place)
  claim every page in 0..@total { (old self).place_of(page) != place or @has_room(page) }

  stretch = @stretches[index_in(place)]
  (start, cell_size) = (Int(stretch.start()), 1 << @cell_bits)
  spread_place = place_of_spread(@blocks.size * block_size / cell_size)
  for block in 0..cell_size / block_size {
    invariant @blocks.size == old @blocks.size + block
    invariant every i in 0..old @blocks.size { @blocks[i] == (old @blocks)[i] }
    invariant every page in start..min(start + block * block_size, stretch.end()) {
      @blocks[old @blocks.size + (page - start) / block_size].stored((page - start) % block_size)
        == stretch.stored(page)
    }

    @blocks.push(stretch.spread<block_size>(start + block * block_size))
  }

  @assign(zone + start, zone + stretch.end(), spread_place)
  @spare_stretches.push(place)
  proof stretch_was_spread(old self, self, place, spread_place, zone)
}
