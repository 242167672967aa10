// What the table of cells has to keep true, and why each change to it does.
//
// A place is decoded here by its own arithmetic, so that a slip in the code's helpers isn't shared.
part of pages

// How to read a page from the cells.

spec fn Cells.place_of(self, page: Int) -> Int {
  claim result >= 0

  if page < 0 { 0 } else { @places.get(page >> @cell_bits) else 0 }
}

spec fn Cells.stretch(self, place: Int) -> Runs { @stretches.get(place / 2) else Runs.new(0) }

spec fn block_index(place: Int, page: Int, bits: CellBits) -> Int {
  opaque

  (place / 2 * (1 << bits) + page % (1 << bits)) / block_size
}

spec fn Cells.index_of(self, page: Int) -> Int { block_index(@place_of(page), page, @cell_bits) }

spec fn Cells.stored(self, page: Int) -> Stored {
  if @place_of(page) % 2 == 1 and @blocks.get(@index_of(page)) is some(block) {
    block.stored(page % block_size)
  } else {
    @stretch(@place_of(page)).stored(page % zone_size)
  }
}

// The page as it would be if it caught up now.
spec fn Cells.page(self, page: Int) -> Page { @scans.caught_up(@stored(page)) }

spec fn Cells.pages_in(self, from: Int, to: Int) -> List<Page> {
  claim result.size == max(to - from, 0)
  claim every i in 0..result.size { result[i] == @page(from + i) }

  range_list(from, to).map(page => @page(page))
}

// What has to stay true.

spec fn starts_cell(page: Int, bits: CellBits) -> Bool {
  opaque

  page % (1 << bits) == 0
}

spec fn Cells.is_edge(self, page: Int) -> Bool { starts_cell(page, @cell_bits) or page == @total }

// The stretch has whole cells of this zone, and the table leads to it from just those.
spec fn Cells.has_stretch(self, place: Int, zone: Int) -> Bool {
  (start, end) = (zone + @stretch(place).start(), zone + @stretch(place).end())
  place >= 0
    and place % 2 == 0
    and place / 2 < @stretches.size
    and zone >= 0
    and zone % zone_size == 0
    and @stretch(place).is_ordered()
    and start < end <= min(zone + zone_size, @total)
    and starts_cell(start, @cell_bits)
    and @is_edge(end)
    and @place_of(start) == place
    and every page in 0..@total { (@place_of(page) == place) == (start <= page < end) }
}

spec fn Cells.has_stretches(self) -> Bool {
  opaque

  every page in 0..@total {
    @place_of(page) % 2 == 1 or @has_stretch(@place_of(page), page - page % zone_size)
  }
}

// No two groups of 64 pages share a block.
spec fn Cells.has_blocks(self) -> Bool {
  opaque

  starts_cell(@blocks.size * block_size, @cell_bits)
    and (every page in 0..@total {
      @place_of(page) % 2 == 0 or 0 <= @index_of(page) < @blocks.size
    })
    and every a in 0..@total {
      every b in 0..@total {
        if @place_of(a) % 2 == 1 and @place_of(b) % 2 == 1 and @index_of(a) == @index_of(b) {
          a / block_size == b / block_size
        }
      }
    }
}

// No spare stretch is in use, or is listed twice.
spec fn Cells.has_spares(self) -> Bool {
  opaque

  spares = @spare_stretches
  every j in 0..spares.size {
    spares[j] % 2 == 0
      and spares[j] / 2 < @stretches.size
      and (every i in 0..j { spares[i] != spares[j] })
      and every page in 0..@total { @place_of(page) != spares[j] }
  }
}

spec fn Cells.is_laid_out(self) -> Bool { @has_stretches() and @has_blocks() and @has_spares() }

spec fn Cells.has_room(self, page: Int) -> Bool {
  @place_of(page) % 2 == 1 or not @stretch(@place_of(page)).is_full()
}

spec fn Cells.is_valid(self) -> Bool {
  @is_laid_out() and every page in 0..@total { @has_room(page) and @scans.explains(@stored(page)) }
}

// The page isn't in the middle of a stretch.
spec fn Cells.begins_at(self, page: Int) -> Bool {
  page >= @total
    or @place_of(page) % 2 == 1
    or @stretch(@place_of(page)).start() == page % zone_size
}

// What the changes do.

spec fn Cells.is_like(self, before: Cells) -> Bool {
  @total == before.total and @cell_bits == before.cell_bits and @scans == before.scans
}

// The pages in `from..to` are just used, and the others are as they were.
spec fn Cells.follows_use(self, before: Cells, from: Int, to: Int) -> Bool {
  @is_like(before) and every page in 0..@total {
    @page(page) == if from <= page < to { just_used() } else { before.page(page) }
  }
}

// These are the faults and the reuses that come of using the pages in `from..to`.
spec fn Cells.counts_use(
  self,
  from: Int,
  to: Int,
  faults: Int,
  before: Histogram,
  after: Histogram,
) -> Bool {
  faults == count_slow(@pages_in(from, to)) and records_reuses(before, after, @pages_in(from, to))
}

spec fn Cells.follows_stride(
  self,
  before: Cells,
  at: Int,
  last: Int,
  spares_slow: Bool,
  stride: Stride,
  old_reuses: Histogram,
  reuses: Histogram,
) -> Bool {
  @is_valid()
    and at < stride.end <= last + 1
    and if stride.is_used {
      @follows_use(before, at, stride.end)
        and before.counts_use(at, stride.end, stride.faults, old_reuses, reuses)
        and (stride.end > last or @begins_at(stride.end))
        and (not spares_slow or every page in at..stride.end { not before.page(page).is_slow })
    } else {
      spares_slow and @follows_use(before, at, at) and stride.faults == 0 and reuses == old_reuses
    }
}

// Every page is stored as it was, and only those that were at `place` may be somewhere else.
spec fn Cells.rearranges(self, before: Cells, place: Int) -> Bool {
  @is_like(before) and every page in 0..@total {
    @stored(page) == before.stored(page)
      and (before.place_of(page) == place or @stays(before, page))
  }
}

spec fn Cells.stays(self, before: Cells, page: Int) -> Bool {
  place = before.place_of(page)
  @place_of(page) == place and (place % 2 == 1 or @stretch(place) == before.stretch(place))
}

// Nothing but the stretch at `place` has changed.
spec fn Cells.edits_stretch(self, before: Cells, place: Int) -> Bool {
  @is_like(before)
    and @places == before.places
    and @blocks == before.blocks
    and @spare_stretches == before.spare_stretches
    and @stretches.size == before.stretches.size
    and every i in 0..@stretches.size { i == place / 2 or @stretches[i] == before.stretches[i] }
}

// Finding a page.

proof fn finds_stretch(cells: Cells, page: Int) {
  require cells.has_stretches(), 0 <= page < cells.total, cells.place_of(page) % 2 == 0
  claim cells.has_stretch(cells.place_of(page), page - page % zone_size)
}

proof fn stretch_ends(cells: Cells, place: Int, zone: Int) {
  require cells.has_stretches(), cells.has_stretch(place, zone)
  claim cells.begins_at(zone + cells.stretch(place).end())
}

proof fn same_block(cells: Cells, a: Int, b: Int) {
  require a >= 0, b >= 0, a / block_size == b / block_size
  claim cells.place_of(a) == cells.place_of(b) and cells.index_of(a) == cells.index_of(b)
}

proof fn block_ends(cells: Cells, at: Int, end: Int) {
  require cells.has_stretches(), 0 <= at < end <= cells.total, cells.place_of(at) % 2 == 1
  require (end - 1) / block_size == at / block_size
  claim cells.begins_at(end)
}

// Changes that leave the table alone.

proof fn stretch_changed(before: Cells, after: Cells, place: Int, zone: Int) {
  require before.is_laid_out(), before.has_stretch(place, zone), after.edits_stretch(before, place)
  require after.stretch(place).spans(before.stretch(place).start(), before.stretch(place).end())
  claim after.is_laid_out() and after.has_stretch(place, zone)
  claim every page in 0..after.total {
    after.place_of(page) == before.place_of(page)
      and if before.place_of(page) == place {
        after.stored(page) == after.stretch(place).stored(page - zone)
          and before.stored(page) == before.stretch(place).stored(page - zone)
      } else {
        after.stays(before, page) and after.stored(page) == before.stored(page)
      }
  }

  prove every page in 0..after.total { after.place_of(page) == before.place_of(page) }
  prove after.has_blocks()
  prove every page in 0..after.total {
    if after.place_of(page) % 2 == 0 {
      after.has_stretch(after.place_of(page), page - page % zone_size)
    }
  }
}

spec fn Cells.is_caught_up(self, place: Int, current: Runs) -> Bool {
  stretch = @stretch(place)
  current.spans(stretch.start(), stretch.end())
    and not current.is_full()
    and every page in stretch.start()..stretch.end() {
      @scans.explains(stretch.stored(page))
        and current.stored(page) == @scans.brought_up(stretch.stored(page))
    }
}

proof fn stretch_caught_up(cells: Cells, place: Int, zone: Int, current: Runs, from: Int, to: Int) {
  require cells.is_valid(), cells.has_stretch(place, zone)
  require current.spans(cells.stretch(place).start(), cells.stretch(place).end())
  require current.is_full() == cells.stretch(place).is_full(),
    current.start() <= from < to <= current.end()
  require every page in current.start()..current.end() {
    if cells.scans.explains(cells.stretch(place).stored(page)) {
      current.stored(page) == cells.scans.brought_up(cells.stretch(place).stored(page))
    }
  }

  claim cells.is_caught_up(place, current)
  claim current.pages_in(from, to) == cells.pages_in(zone + from, zone + to)
  claim every page in from..to { current.stored(page).page.is_possible() }
  claim every page in zone + from..zone + to {
    cells.page(page) == current.stored(page - zone).page
  }

  prove every page in current.start()..current.end() {
    cells.stored(zone + page) == cells.stretch(place).stored(page)
  }
}

proof fn stretch_was_used(
  before: Cells,
  after: Cells,
  place: Int,
  zone: Int,
  current: Runs,
  from: Int,
  to: Int,
) {
  require before.is_valid(), before.has_stretch(place, zone), after.edits_stretch(before, place)
  require before.is_caught_up(place, current), after.stretch(place).follows_use(current, from, to)
  require current.start() <= from <= to <= current.end()
  claim after.is_laid_out()
    and after.has_stretch(place, zone)
    and after.begins_at(zone + current.end())
  claim after.follows_use(before, zone + from, zone + to)
  claim every page in 0..after.total {
    after.scans.explains(after.stored(page))
      and (after.place_of(page) == place or after.has_room(page))
  }

  stretch_changed(before, after, place, zone)
  stretch_ends(after, place, zone)
  prove every page in 0..after.total {
    after.scans.explains(after.stored(page))
      and after.page(page)
        == if zone + from <= page < zone + to { just_used() } else { before.page(page) }
  } by {
    idle.stays_caught_up(before.scans, before.stored(page))
  }
}

proof fn block_caught_up(cells: Cells, at: Int, end: Int, current: Block) {
  require cells.is_valid(), 0 <= at < end <= cells.total, cells.place_of(at) % 2 == 1
  require (end - 1) / block_size == at / block_size, 0 <= cells.index_of(at) < cells.blocks.size
  require cells.is_block_caught_up(at, current)
  claim blocks.pages_in(current, at % block_size, at % block_size + end - at)
    == cells.pages_in(at, end)
  claim every page in at..end { cells.page(page) == current.stored(page % block_size).page }

  prove every page in at..end { cells.page(page) == current.stored(page % block_size).page } by {
    same_block(cells, at, page)
  }
}

spec fn Cells.is_block_caught_up(self, at: Int, current: Block) -> Bool {
  @blocks.get(@index_of(at)) is some(block) and every k in 0..block_size {
    if @scans.explains(block.stored(k)) { current.stored(k) == @scans.brought_up(block.stored(k)) }
  }
}

proof fn block_was_used(before: Cells, after: Cells, at: Int, end: Int, current: Block) {
  require before.is_valid(),
    0 <= at <= end <= before.total,
    at < before.total,
    before.place_of(at) % 2 == 1
  require end <= at - at % block_size + block_size, before.is_block_caught_up(at, current)
  require identical(after, Cells { ..before, blocks: after.blocks }),
    after.blocks.size == before.blocks.size
  require every i in 0..after.blocks.size {
    i == before.index_of(at) or after.blocks[i] == before.blocks[i]
  }

  require every k in 0..block_size {
    after.blocks[before.index_of(at)].stored(k)
      == if at % block_size <= k < at % block_size + end - at {
        Stored { ..current.stored(k), page: just_used() }
      } else {
        current.stored(k)
      }
  }

  claim after.is_valid() and after.follows_use(before, at, end)

  prove every page in 0..after.total { after.place_of(page) == before.place_of(page) }
  prove after.has_spares()
  prove after.has_blocks()
  prove after.has_stretches()
  prove every page in 0..after.total {
    after.scans.explains(after.stored(page))
      and after.page(page) == if at <= page < end { just_used() } else { before.page(page) }
  } by {
    if page / block_size == at / block_size {
      same_block(before, at, page)
    } else {
      prove after.stored(page) == before.stored(page)
    }
  }
}

// Changes to the table.

proof fn starts_valid(cells: Cells) {
  require cells.scans == Scans.new(), cells.blocks.is_empty(), cells.spare_stretches.is_empty()
  require cells.stretches.size == (cells.total + zone_size - 1) / zone_size
  require every i, stretch in cells.stretches {
    stretch.spans(0, min(cells.total - i * zone_size, zone_size))
      and not stretch.is_full()
      and every page in 0..stretch.end() {
        stretch.stored(page) == Stored { page: just_used(), scan_count: 0 }
      }
  }

  require cells.places.size == ((cells.total - 1) >> cells.cell_bits) + 1
  require every cell, place in cells.places { place == 2 * ((cell << cells.cell_bits) / zone_size) }
  claim cells.is_valid()
  claim every page in 0..cells.total { cells.page(page) == just_used() }

  prove every page in 0..cells.total { cells.place_of(page) == 2 * (page / zone_size) }

  prove every i in 0..cells.stretches.size + 1 { starts_cell(i * zone_size, cells.cell_bits) }

  prove every page in 0..cells.total {
    cells.has_stretch(cells.place_of(page), page - page % zone_size)
  }
}

proof fn cuts_between_cells(
  bits: CellBits,
  zone: Int,
  start: Size,
  end: Size,
  near: Size,
  cut: Int,
) {
  require zone >= 0,
    zone % zone_size == 0,
    starts_cell(zone + start, bits),
    end - start > 1 << bits,
    end <= zone_size,
    near <= 1 << 20
  require cut == min(max(near & -(1 << bits), start + (1 << bits)), (end - 1) & -(1 << bits))
  claim start < cut < end and starts_cell(zone + cut, bits) by { cases bits }
}

proof fn keeps_stretch(before: Cells, after: Cells, place: Int, other: Int, zone: Int) {
  require before.has_stretch(other, zone),
    other != place,
    after.has_stretches(),
    after.rearranges(before, place)
  claim after.has_stretch(other, zone) and after.stretch(other) == before.stretch(other)
}

proof fn blocks_stay(before: Cells, after: Cells) {
  require before.has_blocks(), after.is_like(before), after.blocks.size == before.blocks.size
  require every page in 0..after.total {
    after.place_of(page) % 2 == 0 or after.place_of(page) == before.place_of(page)
  }

  claim after.has_blocks()
}

// The table is as it was, but for the pages in `from..to`.
spec fn Cells.assigns(self, before: Cells, from: Int, to: Int, place: Int) -> Bool {
  @is_like(before) and every page in 0..@total {
    @place_of(page) == if from <= page < to { place } else { before.place_of(page) }
  }
}

proof fn stretches_were_joined(
  before: Cells,
  after: Cells,
  place: Place,
  previous: Place,
  zone: Int,
) {
  require before.is_valid(), before.has_stretch(place, zone), before.has_stretch(previous, zone)
  require before.stretch(previous).end() == before.stretch(place).start()
  require after.assigns(
    before,
    zone + before.stretch(place).start(),
    zone + before.stretch(place).end(),
    previous,
  )
  require after.blocks == before.blocks, after.spare_stretches == before.spare_stretches + [place]
  require after.stretches.size == before.stretches.size
  require every i in 0..after.stretches.size {
    i == previous / 2 or after.stretches[i] == before.stretches[i]
  }

  require after.stretch(previous)
    .spans(before.stretch(previous).start(), before.stretch(place).end())
  require after.stretch(previous).is_full() == before.stretch(previous).is_full()
  require every page in after.stretch(previous).start()..after.stretch(previous).end() {
    after.stretch(previous).stored(page)
      == before.stretch(previous).stored(min(page, before.stretch(previous).end() - 1))
  }

  require every page in zone + before.stretch(place).start() - 1
      ..zone + before.stretch(place).end() {
    before.page(page) == just_used()
  }

  claim after.is_valid() and after.follows_use(before, 0, 0) and after.has_stretch(previous, zone)

  (start, end) = (zone + before.stretch(place).start(), zone + before.stretch(place).end())
  blocks_stay(before, after)
  prove after.has_spares()
  prove after.has_stretch(previous, zone)
  prove every page in 0..after.total {
    if after.place_of(page) % 2 == 0 {
      after.has_stretch(after.place_of(page), page - page % zone_size)
    }
  } by {
    if after.place_of(page) != previous { finds_stretch(before, page) }
  }

  prove before.place_of(start - 1) == previous
  prove every page in 0..after.total {
    after.stored(page) == before.stored(if start <= page < end { start - 1 } else { page })
  }

  prove every page in 0..after.total { after.has_room(page) }
}

proof fn stretch_was_split(
  before: Cells,
  after: Cells,
  place: Place,
  other: Place,
  zone: Int,
  cut: Int,
) {
  require before.is_laid_out(), before.has_stretch(place, zone)
  require before.stretch(place).start() < cut < before.stretch(place).end(),
    starts_cell(zone + cut, before.cell_bits)
  require after.assigns(before, zone + cut, zone + before.stretch(place).end(), other),
    after.blocks == before.blocks
  require before.spare_stretches == after.spare_stretches + [other]
    or (before.spare_stretches == after.spare_stretches and other == 2 * before.stretches.size)
  require after.stretches.size == max(before.stretches.size, other / 2 + 1)
  require every i in 0..before.stretches.size {
    i == place / 2 or i == other / 2 or after.stretches[i] == before.stretches[i]
  }

  require after.stretch(other).spans(cut, before.stretch(place).end())
  require every page in cut..before.stretch(place).end() {
    after.stretch(other).stored(page) == before.stretch(place).stored(page)
  }

  require after.stretch(place).spans(before.stretch(place).start(), cut)
  require every page in before.stretch(place).start()..cut {
    after.stretch(place).stored(page) == before.stretch(place).stored(page)
  }

  claim after.is_laid_out() and after.rearranges(before, place)
  claim after.has_stretch(place, zone) and after.has_stretch(other, zone)
  claim every page in 0..after.total { before.place_of(page) != other }

  if before.spare_stretches.size > after.spare_stretches.size {
    prove before.spare_stretches[after.spare_stretches.size] == other
  }

  prove other % 2 == 0
  prove every page in 0..after.total { before.place_of(page) != other }

  blocks_stay(before, after)
  prove every j in 0..after.spare_stretches.size {
    after.spare_stretches[j] == before.spare_stretches[j] and after.spare_stretches[j] != other
  }

  prove after.has_stretch(place, zone)
  prove after.has_stretch(other, zone)
  prove every page in 0..after.total {
    if after.place_of(page) % 2 == 0 {
      after.has_stretch(after.place_of(page), page - page % zone_size)
    }
  } by {
    if before.place_of(page) != place { finds_stretch(before, page) }
  }

  prove every page in 0..after.total { before.place_of(page) == place or after.stays(before, page) }
}

proof fn new_blocks(bits: CellBits, count: Int, start: Int, page: Int) {
  require count >= 0,
    starts_cell(count * block_size, bits),
    starts_cell(start, bits),
    0 <= start <= page < start + (1 << bits)
  claim block_index(2 * (count * block_size / (1 << bits)) + 1, page, bits)
    == count + (page - start) / block_size

  claim start % block_size == 0 and (1 << bits) % block_size == 0
  claim starts_cell((count + (1 << bits) / block_size) * block_size, bits)
}

proof fn stretch_was_spread(
  before: Cells,
  after: Cells,
  place: Place,
  spread_place: Place,
  zone: Int,
) {
  require before.is_laid_out(), before.has_stretch(place, zone)
  require before.stretch(place).end() - before.stretch(place).start() <= 1 << before.cell_bits
  require spread_place == 2 * (before.blocks.size * block_size / (1 << before.cell_bits)) + 1
  require after.assigns(
    before,
    zone + before.stretch(place).start(),
    zone + before.stretch(place).end(),
    spread_place,
  )
  require after.stretches == before.stretches,
    after.spare_stretches == before.spare_stretches + [place]
  require after.blocks.size == before.blocks.size + (1 << before.cell_bits) / block_size
  require every i in 0..before.blocks.size { after.blocks[i] == before.blocks[i] }
  require every page in before.stretch(place).start()..before.stretch(place).end() {
    after.blocks.get(before.blocks.size + (page - before.stretch(place).start()) / block_size)
        is some(block)
      and block.stored((page - before.stretch(place).start()) % block_size)
        == before.stretch(place).stored(page)
  }

  claim after.is_laid_out() and after.rearranges(before, place)

  (start, end) = (zone + before.stretch(place).start(), zone + before.stretch(place).end())
  new_blocks(before.cell_bits, before.blocks.size, start, start)
  prove every page in start..end {
    after.index_of(page) == before.blocks.size + (page - start) / block_size
  } by {
    new_blocks(before.cell_bits, before.blocks.size, start, page)
  }

  prove every page in 0..after.total {
    start <= page < end
      or after.place_of(page) % 2 == 0
      or (after.index_of(page) == before.index_of(page)
        and 0 <= after.index_of(page) < before.blocks.size)
  }

  prove after.has_blocks()
  prove every page in 0..after.total {
    if after.place_of(page) % 2 == 0 {
      after.has_stretch(after.place_of(page), page - page % zone_size)
    }
  } by {
    finds_stretch(before, page)
  }

  prove every page in start..end { after.stored(page) == before.stored(page) } by {
    prove before.stored(page) == before.stretch(place).stored(page - zone)
  }
}
