// Why the packer's lists have room for all that it writes, and each range has its second number.
part of packed

// The lines before have up to 2^32 numbers, and one line has at most one for every two bytes.
const most_numbers = (1 << 47) + (1 << 33)
const most_ranges = most_numbers + 2 * words_at_once

spec fn Packer.has_room(self) -> Bool {
  @word_count <= words_at_once + width
    and @range_count <= @packed.ranges.size <= most_ranges
    and @range_count <= @packed.numbers.size + @word_count <= most_numbers
}

// Each range has two numbers, though the last of all may be `is_open`, and not have ended yet.
spec fn Packer.has_whole_ranges(self, is_open: Bool) -> Bool {
  every i in 0..@range_count {
    @packed.ranges.get(i) is some(at)
      and at + 2 <= @packed.numbers.size + @word_count + Int(is_open)
  }
}

pub spec fn Packer.is_between_lines(self) -> Bool {
  @has_room() and @has_whole_ranges(false) and @packed.numbers.size + @word_count <= u32.max_value()
}

spec fn Packer.extends(self, before: Packer) -> Bool {
  @packed.numbers.size + @word_count >= before.packed.numbers.size + before.word_count
    and @range_count >= before.range_count
    and every i in 0..before.range_count { @packed.ranges.get(i) == before.packed.ranges.get(i) }
}

// The bits below the highest that's set.
spec fn below_last(mask: u64) -> u64 {
  if mask == 0 { 0 } else { (u64(1) <<% (mask.bit_width() - 1)) -% 1 }
}

// How many numbers end before the last dash.
spec fn before_last(dashes: u64, number_ends: u64) -> Int {
  (number_ends & below_last(dashes)).count_ones()
}

proof fn counts_split(mask: u64, part: u64) {
  claim mask.count_ones() == (mask & part).count_ones() + (mask & ~part).count_ones()
}

proof fn subset_counts(some_bits: u64, mask: u64) {
  require some_bits & ~mask == 0
  claim some_bits.count_ones() <= mask.count_ones()
}

proof fn clearing_counts(mask: u64) {
  claim (mask & (mask -% 1)).count_ones() + Int(mask != 0) == mask.count_ones()
}

proof fn masks_are_apart(a: u64, b: u64) {
  require every k in 0..64 { not (has_bit(a, k) and has_bit(b, k)) }
  claim a & b == 0 by bits
}

proof fn takes_dash(left: u64, dashes: u64, number_ends: u64) {
  require left & ~dashes == 0
  claim (left & (left -% 1)).count_ones() == max(left.count_ones() - 1, 0)
  claim left == 0
    or (number_ends & (left -% 1) & ~left).count_ones() <= before_last(dashes, number_ends)

  clearing_counts(left)
  if left != 0 {
    subset_counts(number_ends & (left -% 1) & ~left, number_ends & below_last(dashes))
  }
}

// What follows for a block whose dashes are all between digits. `others` are the bytes that can't
// be in a line, and the last two arguments say what the block before ended with.
proof fn numbers_end(
  digits: u64,
  dashes: u64,
  others: u64,
  number_ends: u64,
  after_digit: Bool,
  dash_before: u64,
) {
  require digits & (dashes | others) == 0, dashes & others == 0, dash_before <= 1
  require (digits | dashes) & ~(others ^ (others -% 1)) == 0
  require number_ends == ((digits <<% 1) | u64(after_digit)) & ~digits & (others ^ (others -% 1))
  require dashes & ~number_ends == 0, ((dashes <<% 1) | dash_before) & ~digits == 0
  claim dashes.count_ones() <= number_ends.count_ones() <= 32

  // A number that has begun either ends in this block, or is still open at its end.
  claim if after_digit or dash_before == 1 {
    number_ends.count_ones() + Int(is_open(digits, dashes, others)) >= 1
  }

  claim if dashes != 0 {
    before_last(dashes, number_ends) + 2
      <= number_ends.count_ones() + Int(is_open(digits, dashes, others))
  }

  subset_counts(dashes, number_ends)
  prove number_ends & (number_ends <<% 1) == 0
  prove number_ends.count_ones() <= 32 by bits
  counts_split(number_ends, below_last(dashes))
  rest = number_ends & ~below_last(dashes)
  prove dashes == 0
    or (rest != 0 and (is_open(digits, dashes, others) or rest & (rest -% 1) != 0)) by bits
  clearing_counts(rest)
  clearing_counts(rest & (rest -% 1))
  prove not (after_digit or dash_before == 1)
    or number_ends != 0
    or is_open(digits, dashes, others) by bits
}

spec fn is_open(digits: u64, dashes: u64, others: u64) -> Bool {
  others == 0 and (digits | dashes) >> 63 == 1
}

proof fn ranges_stay_whole(before: Packer, after: Packer, was_open: Bool, is_now_open: Bool) {
  require before.has_whole_ranges(was_open), after.extends(before)
  require before.packed.numbers.size + before.word_count + Int(was_open)
    <= after.packed.numbers.size + after.word_count + Int(is_now_open)
  require every i in before.range_count..after.range_count {
    after.packed.ranges.get(i) is some(at)
      and at + 2 <= after.packed.numbers.size + after.word_count + Int(is_now_open)
  }

  claim after.has_whole_ranges(is_now_open)
}
