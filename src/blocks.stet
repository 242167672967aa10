// 64 pages in a row, with a byte for the age of each. One vector holds all those bytes.
part proofs/blocks

import masks
import ./ages { Histogram, max_age }
import ./idle { Idle, places_before }
import ./rules { Page, count_idle, count_slow, just_used, records_reuses }

pub const block_size = 64

pub type Block = Idle<block_size>

pub spec fn pages_in(block: Block, from: Int, to: Int) -> List<Page> {
  claim result.size == max(to - from, 0)
  claim every i in 0..result.size { result[i] == block.stored(from + i).page }

  range_list(from, to).map(k => block.stored(k).page)
}

// The mask of the pages in `from..to`.
inline fn between(from: Size, to: Size) -> u64 {
  proved require from < to <= block_size
  claim every k in 0..64 { has_bit(result, k) == (from <= k < to) }

  places_before(to - from) <<% from
}

pub inline fn has_slow(block: Block, from: Size, to: Size) -> Bool {
  proved require from < to <= block_size
  claim result or every k in from..to { not block.stored(k).page.is_slow }

  block.slow & between(from, to) != 0
}

// Uses the pages in `from..to`, and adds the ages of those that weren't used already to `reuses`.
// Returns how many were slow. The block must have caught up.
pub inline fn touch(edit block: Block, from: Size, to: Size, edit reuses: Histogram) -> Size {
  proved require from < to <= block_size
  claim result == count_slow(pages_in(old block, from, to))
  claim records_reuses(old reuses, reuses, pages_in(old block, from, to))
  claim block.scan_count == old block.scan_count
  claim every k in 0..block_size {
    block.stored(k).page == if from <= k < to { just_used() } else { (old block).stored(k).page }
  }

  (row, pages) = (block.ages, between(from, to))
  spec touched = pages_in(block, from, to)

  // Neighbors tend to be equally old, so this takes one step for each age and not for each page.
  var left = pages & ~block.used
  spec var done = List.filled(256, false)
  while left != 0 {
    invariant every k in 0..64 {
      has_bit(left, k) == (from <= k < to and not has_bit(block.used, k) and not done[row[k]])
    }

    invariant every a in 0..=max_age {
      reuses[a] == (old reuses)[a] + if done[a] { count_idle(touched, a) } else { 0 }
    }

    age = block.ages[left.trailing_zeros()]
    same_age = masks.bitmask_x64(k => row[k] == age)
    proof mask_counts(left & same_age, touched, from, page => page.is_idle_at(age))
    spec done = done.with_item_at(age, true)
    reuses[age] += (left & same_age).count_ones()
    left &= ~same_age
  }

  prove every a in 0..=max_age { done[a] or count_idle(touched, a) == 0 } by {
    count_range(touched, page => page.is_idle_at(a))
  }

  var ages = row
  for k in 0..block_size {
    ages[k] = if (pages >> k) & 1 == 1 { 0 } else { row[k] }
  }

  proof mask_counts(block.slow & pages, touched, from, page => page.is_slow)
  faults = (block.slow & pages).count_ones()
  block.ages = ages
  block.used |= pages
  block.slow &= ~pages
  faults
}
