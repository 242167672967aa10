// One container's pages: how long each has been idle, and which tier it's in.
//
// As with a processor's accessed bits, a use only sets a bit, and the next scan turns those bits
// into ages. Pages are kept in blocks of 64, so that one word has a bit for each and one vector has
// their ages. A page takes ten bits in all.
import masks
import parallel
import ./ages { Histogram, Threshold, empty_histogram }

// This is as many items as a List can hold, and far more than will fit in memory.
pub const max_pages = 1 << 48

pub type PageCount = Int where 1 <= it <= max_pages

// The pages from `first` to `last`, including both.
pub data Range { first: Size, last: Size } where first <= last

const block_size = 64
const part_size = 8192         // The blocks that one core scans at a time.
const prefetch_distance = 128  // in blocks
const all_pages = u64.max_value()

type BlockAges = [u8; block_size]

// The two words are side by side so that a use costs one cache miss.
type BlockBits {
  used: u64,  // since the last scan
  slow: u64,
}

pub type Pages {
  pub readonly total: PageCount,
  pub readonly slow: Size,
  ages: List<BlockAges>,
  bits: List<BlockBits>,
} where slow <= total, ages.size == bits.size

// All pages start in fast memory, and count as just used.
pub fn Pages.new(total: PageCount) -> Pages {
  blocks = total.ceil_div(block_size)
  var bits = List.filled(blocks, BlockBits { used: all_pages, slow: 0 })

  // The last block's spare places are marked as slow, so that no scan counts them as moved.
  real = up_to(total - 1)
  bits[blocks - 1] = BlockBits { used: real, slow: ~real }
  Pages { total, slow: 0, ages: List.filled(blocks, [u8(0); block_size]), bits }
}

pub fn Pages.fast(self) -> Size {
  claim result + @slow == @total

  @total - @slow
}

// Uses the pages, and brings the slow ones back to fast memory. Returns how many those were.
pub fn Pages.touch(edit self, range: Range) -> Size {
  require range.last < @total

  last_block = range.last / block_size
  var faults = 0, mask = all_pages <<% (range.first % block_size)
  for block in range.first / block_size..last_block {
    faults += @bits[block].touch(mask)
    mask = all_pages
  }

  faults += @bits[last_block].touch(mask & up_to(range.last))
  @slow -= faults
  faults
}

// The mask of a page and of those before it in its block.
fn up_to(page: Size) -> u64 { all_pages >> (block_size - 1 - page % block_size) }

fn BlockBits.touch(edit self, mask: u64) -> Int {
  faults = (@slow & mask).count_ones()
  @slow &= ~mask
  @used |= mask
  faults
}

// Returns how old the pages were that have been used since the last scan. Each counts once.
pub fn Pages.reuses(self) -> Histogram {
  if @bits.size <= part_size { return count_reuses(@ages, @bits) }

  parallel.fold(
    @bits.size.ceil_div(part_size),
    16,
    empty_histogram,
    (edit sum, part) => {
      (from, to) = (part * part_size, min((part + 1) * part_size, @bits.size))
      add_counts(edit sum, count_reuses(@ages[from..to], @bits[from..to]))
    },
    (edit sum, take later) => add_counts(edit sum, later),
  )
}

fn add_counts(edit sum: Histogram, more: Histogram) {
  for age, count in more { sum[age] += count }
}

// Ends a period. It updates the ages, and moves each fast page that has reached the threshold.
// Returns how many it moved.
pub fn Pages.scan(edit self, threshold: Threshold?) -> Size {
  claim if threshold is none { result == 0 }
  claim @slow == old @slow + result and @total == old @total

  moved = if @bits.size <= part_size {
    age_and_move(edit @ages, edit @bits, threshold)
  } else {
    age_and_move_in_parts(edit @ages, edit @bits, threshold)
  }

  @slow += moved
  moved
}

fn age_and_move_in_parts(
  edit block_ages: [BlockAges],
  edit bits: [BlockBits],
  threshold: Threshold?,
) -> Size {
  require block_ages.size == bits.size
  claim if threshold is none { result == 0 }

  var moved = List<Size>.filled(bits.size.ceil_div(part_size), 0)
  parallel.each_index(moved.size, part => {
    moved[part] = age_and_move(
      edit block_ages.chunk_up_to(part, part_size),
      edit bits.chunk_up_to(part, part_size),
      threshold,
    )
  })

  moved.sum()
}

simd fn count_reuses(block_ages: [BlockAges], bits: [BlockBits]) -> Histogram {
  require block_ages.size == bits.size

  var reuses = empty_histogram
  for block in 0..bits.size {
    // Only used blocks have their ages read, which is too irregular for the processor to foresee.
    ahead = block + prefetch_distance
    if ahead < bits.size and bits[ahead].used != 0 { block_ages.prefetch(ahead) }

    // Neighbors tend to be equally old, so this takes one step for each age and not for each page.
    var left = bits[block].used
    while left != 0 {
      row = block_ages[block]
      age = block_ages[block][left.trailing_zeros()]
      same_age = masks.bitmask_x64(k => row[k] == age)
      reuses[age] += (left & same_age).count_ones()
      left &= ~same_age
    }
  }

  reuses
}

simd fn age_and_move(
  edit block_ages: [BlockAges],
  edit bits: [BlockBits],
  threshold: Threshold?,
) -> Size {
  require block_ages.size == bits.size
  claim if threshold is none { result == 0 }

  (cold_age, movable) = if threshold is some(age) { (u8(age), all_pages) } else { (u8(0), u64(0)) }
  var moved = 0
  for block in 0..bits.size {
    BlockBits { used, slow } = bits[block]
    var row = block_ages[block]
    for k in 0..block_size {
      row[k] = if (used >> k) & 1 == 1 { 0 } else { row[k].saturating_add(1) }
    }

    cold = masks.bitmask_x64(k => row[k] >= cold_age) & movable
    block_ages[block] = row
    bits[block] = BlockBits { used: 0, slow: slow | cold }
    moved += (cold & ~slow).count_ones()
  }

  moved
}
