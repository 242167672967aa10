// 64 pages in a row, with a byte for the age of each. One vector holds all those bytes.
import masks
import ./ages { Histogram }
import ./idle { Idle }

pub const block_size = 64

pub type Block = Idle<block_size>

// Uses the pages in the mask, and adds the ages of those that weren't used already to `reuses`.
// Returns how many were slow. The block must have caught up.
pub inline fn touch(edit block: Block, pages: u64, edit reuses: Histogram) -> Size {
  row = block.ages

  // Neighbors tend to be equally old, so this takes one step for each age and not for each page.
  var left = pages & ~block.used
  while left != 0 {
    age = block.ages[left.trailing_zeros()]
    same_age = masks.bitmask_x64(k => row[k] == age)
    reuses[age] += (left & same_age).count_ones()
    left &= ~same_age
  }

  var ages = row
  for k in 0..block_size {
    ages[k] = if (pages >> k) & 1 == 1 { 0 } else { row[k] }
  }

  faults = (block.slow & pages).count_ones()
  block.ages = ages
  block.used |= pages
  block.slow &= ~pages
  faults
}
