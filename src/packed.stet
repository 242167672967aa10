// Reads the usual kind of touch 64 bytes at a time, into one list of numbers.
//
// That's a line with single spaces around `touch` and the name, and pages of up to 8 digits. Any
// other is left to the plain parser in events, which is also the one that says what's wrong.
part proofs/packed

import masks
import ./pages { Range }
import ./policy { Seconds }

const width = 64

// A number is read from the 8 bytes that end with its last digit.
const max_digits = 8

// How many numbers are collected before their digits are converted.
const words_at_once = 1024

// How many numbers `add_words` takes from a block without looking at its count. With their
// separators, 13 numbers of four digits fill a block, so the first covers any that are that long.
// The second covers those of three digits, with one to spare. Only shorter ones need a loop.
const usual_words = 13
const crowded_words = 17

// Where a line's items are in a list.
pub data Part { from: u32, to: u32 }

// The start of a touch. Its pages begin at `pages_at`.
pub data Heading { time: Seconds, name: [u8], pages_at: Size }

// The pages that some lines name. There are spare numbers at the end, so that 64 can be read from
// any line's.
pub data Packed {
  numbers: List<u32> = [],  // A range has two, one after the other.
  ranges: List<u32> = [],   // where each range's first number is
}

// True if there's a range at this place in `ranges`, and it has the page.
pub spec fn Packed.range_has(self, place: Int, page: Int) -> Bool {
  @ranges.get(place) is some(at)
    and @numbers.get(at) is some(first)
    and @numbers.get(Int(at) + 1) is some(last)
    and first <= page <= last
}

// Returns a line's ranges as they were written, with each page by itself as a range of one.
pub fn Packed.unpack(self, numbers: Part, ranges: Part) -> List<Range> {
  var unpacked = List<Range>(), at = numbers.from, next_range = ranges.from
  while at < numbers.to {
    extra = u32(next_range < ranges.to and @ranges[next_range] == at)
    unpacked.push(Range { first: @numbers[at], last: @numbers[at + extra] })
    (at, next_range) = (at + 1 + extra, next_range + extra)
  }

  unpacked
}

// True if each of a line's numbers is less than `total`.
pub inline fn Packed.are_below(self, numbers: Part, total: Size) -> Bool {
  claim if total > 0 {
    result == every at in Int(numbers.from)..Int(numbers.to) { @numbers[at] < total }
  }

  var highest: u32 = 0
  for number in @numbers[numbers.from..numbers.to] { highest = max(highest, number) }
  highest < total
}

// Starts to load the beginning of a line's parts.
pub inline fn Packed.prefetch(self, numbers: Part, ranges: Part) {
  for at in 0..width by 16 { @numbers.prefetch(Int(numbers.from) + at) }
  @ranges.prefetch(ranges.from)
}

// A line's parts of those lists, and where the next line begins.
pub data PackedLine { numbers: Part, ranges: Part, end: Size }

pub type Packer {
  packed: Packed = Packed {},

  // The numbers that come after those in `packed`, each still as 8 bytes of text.
  words: [u64; words_at_once + width] = [0; words_at_once + width],
  word_count: Size = 0,

  // The ranges are written ahead of this count, so the list is longer until `finish`.
  range_count: Size = 0,
}

pub fn Packer.new(text_size: Size) -> Packer {
  claim result.is_between_lines()

  var packer = Packer {}
  packer.packed.numbers.reserve(text_size / 5)
  packer
}

// Returns none unless the line at `at` begins as a usual touch does.
pub inline fn heading(text: [u8], at: Size) -> Heading? {
  claim never panics
  claim if result is some(found) { found.pages_at > at }

  time_end = word_end(text, at)
  verb = try text.le64(time_end)
  if verb <<% 8 != " touch ".bytes.load_le64_padded() <<% 8 { return none }

  name_at = time_end + 7
  name_end = word_end(text, name_at)
  if name_end == name_at or text.get(name_end) != ' ' { return none }

  time = try Seconds.of(try text[at..time_end].parse_digits(10))
  Heading { time, name: text[name_at..name_end], pages_at: name_end + 1 }
}

// Returns where the next space or control character is, or about where the text ends.
inline fn word_end(text: [u8], from: Size) -> Size {
  var at = from
  while at + 32 <= text.size {
    blanks = masks.bitmask_x32(k => text[at + k] <= ' ')
    if blanks != 0 { return at + blanks.trailing_zeros() }
    at += 32
  }

  text.size
}

// Adds the pages from `from` to the end of their line. If they aren't of the usual kind, or are too
// near the end of the text, it adds nothing and returns none.
pub inline fn Packer.add_line(edit self, text: [u8], from: Size) -> PackedLine? {
  proved require @is_between_lines()
  claim never panics
  claim @is_between_lines()
  claim if result is some(line) { from < line.end <= text.size }

  (first_number, first_range) = (@number_count(), @range_count)
  end = @add_blocks(text, from)
  if end is none or @number_count() == first_number or @number_count() > u32.max_value() {
    @convert()
    @packed.numbers.truncate(first_number)
    @range_count = first_range
    return none
  }

  PackedLine {
    numbers: Part { from: u32(first_number), to: u32(@number_count()) },
    ranges: Part { from: u32(first_range), to: u32(@range_count) },
    end: try end,
  }
}

inline fn Packer.number_count(self) -> Size { @packed.numbers.size + @word_count }

// Returns where the next line begins.
inline fn Packer.add_blocks(edit self, text: [u8], from: Size) -> Size? {
  proved require @is_between_lines()
  claim never panics
  claim @has_room() and @extends(old self)
  claim if result is some(end) { from < end <= text.size and @has_whole_ranges(false) }

  // What the block before ended with: how many digits, and whether a dash.
  var at = from, digits_before = 0, dash_before: u64 = 0
  while max_digits <= at <= text.size - width - 2 {
    invariant from <= at <= max(text.size, from) and 0 <= digits_before <= 64 and dash_before <= 1
    invariant @has_room()
      and @extends(old self)
      and 2 * (@number_count() - (old self).number_count()) <= at - from
    invariant @has_whole_ranges(digits_before > 0 or dash_before == 1)

    block = text[at - max_digits..at + width + 2]
    all_digits = masks.bitmask_x64(k => block[max_digits + k] -% '0' < 10)
    all_dashes = masks.bitmask_x64(k => block[max_digits + k] == '-')
    others = ~(all_digits | all_dashes | masks.bitmask_x64(k => block[max_digits + k] == ' '))

    // The line has to end at the first other byte.
    in_line = others ^ (others -% 1)
    (digits, dashes) = (all_digits & in_line, all_dashes & in_line)
    number_ends = ((digits <<% 1) | u64(digits_before > 0)) & ~digits & in_line
    misplaced = (dashes & ~number_ends) | (((dashes <<% 1) | dash_before) & ~digits)
    if misplaced | long_runs(digits) != 0 { return none }
    if digits_before + (~digits).trailing_zeros() > max_digits { return none }

    proof masks_are_apart(all_digits, all_dashes)
    proof numbers_end(digits, dashes, others, number_ends, digits_before > 0, dash_before)
    spec before = self
    @add_ranges(dashes, number_ends)
    @add_words(block, number_ends)
    prove @has_whole_ranges(is_open(digits, dashes, others)) by {
      ranges_stay_whole(
        before,
        self,
        digits_before > 0 or dash_before == 1,
        is_open(digits, dashes, others),
      )
    }

    prove ((~digits).leading_zeros() > 0) == (digits >> 63 == 1)
    if others != 0 {
      end = max_digits + others.trailing_zeros()
      if block[end] == '\n' { return at - max_digits + end + 1 }
      return if block[end..end + 2] == "\r\n" { at - max_digits + end + 2 } else { none }
    }

    (at, digits_before, dash_before) = (at + width, (~digits).leading_zeros(), dashes >> 63)
  }

  none
}

// Has a bit set wherever more than 8 in a row are.
inline fn long_runs(mask: u64) -> u64 {
  two = mask & (mask >> 1)
  four = two & (two >> 2)
  four & (four >> 4) & (mask >> 8)
}

// This and `add_words` take a fixed number of steps for a usual block, as the end of a loop is hard
// to predict. What they write past their counts is written over later.
inline fn Packer.add_ranges(edit self, dashes: u64, number_ends: u64) {
  proved require @has_room()
    and @number_count() <= most_numbers - width
    and @range_count <= @number_count()
  claim never panics
  claim @range_count == old @range_count + dashes.count_ones()
    and @range_count <= @packed.ranges.size <= most_ranges
  claim @packed.numbers == old @packed.numbers and @word_count == old @word_count
  claim every i in 0..old @range_count { @packed.ranges[i] == (old @packed.ranges)[i] }
  claim every i in old @range_count..@range_count {
    @packed.ranges[i] <= @number_count() + before_last(dashes, number_ends)
  }

  if @packed.ranges.size < @range_count + width { @packed.ranges.grow_by(words_at_once, 0) }
  (first, count) = (u32.wrap(@number_count()), dashes.count_ones())
  edit ranges = @packed.ranges[@range_count..@range_count + width]

  var left = dashes
  spec most = first + before_last(dashes, number_ends)
  for k in 0..3 {
    invariant left & ~dashes == 0 and left.count_ones() == max(count - k, 0)
    invariant every i in 0..min(k, count) { ranges[i] <= most }

    proof takes_dash(left, dashes, number_ends)
    ranges[k] = first +% numbers_before(edit left, number_ends)
  }

  if count > 3 {
    for k in 3..count {
      invariant left & ~dashes == 0 and left.count_ones() == count - k
      invariant every i in 0..k { ranges[i] <= most }

      proof takes_dash(left, dashes, number_ends)
      ranges[k] = first +% numbers_before(edit left, number_ends)
    }
  }

  @range_count += count
}

// Takes the first of the dashes, and returns how many numbers end before it.
inline fn numbers_before(edit dashes: u64, number_ends: u64) -> u32 {
  claim dashes == old dashes & (old dashes -% 1)
  claim result == (number_ends & (old dashes -% 1) & ~(old dashes)).count_ones()

  before = (dashes -% 1) & ~dashes
  dashes = masks.clear_first_set_bit(dashes)
  u32((number_ends & before).count_ones())
}

inline fn Packer.add_words(edit self, block: [u8], number_ends: u64) {
  require block.size >= max_digits + width
  proved require @word_count <= words_at_once + width and @number_count() <= most_numbers
  claim never panics
  claim @number_count() == (old self).number_count() + number_ends.count_ones()
    and @word_count <= words_at_once + width
  claim @packed.ranges == old @packed.ranges and @range_count == old @range_count

  if @word_count > words_at_once { @convert() }
  edit words = @words[@word_count..@word_count + width]
  count = number_ends.count_ones()

  var left = number_ends
  for k in 0..usual_words { words[k] = next_word(block, edit left) }
  if count > usual_words {
    for k in usual_words..crowded_words { words[k] = next_word(block, edit left) }
    for k in crowded_words..count { words[k] = next_word(block, edit left) }
  }

  @word_count += count
}

inline fn next_word(block: [u8], edit number_ends: u64) -> u64 {
  require block.size >= max_digits + width

  word = block.load_le64(masks.first_set_bit(number_ends))
  number_ends = masks.clear_first_set_bit(number_ends)
  word
}

simd fn Packer.convert(edit self) {
  proved require @word_count <= words_at_once + width and @number_count() <= most_numbers
  claim never panics
  claim @packed.numbers.size == (old self).number_count() and @word_count == 0
  claim @packed.ranges == old @packed.ranges and @range_count == old @range_count

  count = @number_count()
  for at in 0..@word_count by 16 { @packed.numbers.extend(values(@words[at..at + 16])) }

  @packed.numbers.truncate(count)
  @word_count = 0
}

// Returns the numbers that 16 words end with. Digits are joined into twos, fours and then eights.
inline fn values(words: [u64]) -> [u32; 16] {
  require words.size == 16

  var digits = [u8(0); 128]
  for k in 0..16 {
    // Last digit first. Each digit has bit 4 set, and neither a space nor a dash has.
    word = words[k].swap_bytes()
    others = (~word & 0x1010_1010_1010_1010) >> 4
    digits.store_le64(8 * k, word & (others -% 1) & ~others & 0x0f0f_0f0f_0f0f_0f0f)
  }

  var twos = [i16(0); 64], fours = [i32(0); 32], halves = [i16(0); 32], eights = [u32(0); 16]
  for k in 0..64 { twos[k] = i16(digits[2 * k]) + 10 * i16(digits[2 * k + 1]) }
  for k in 0..32 { fours[k] = i32(twos[2 * k]) + 100 * i32(twos[2 * k + 1]) }
  for k in 0..32 { halves[k] = i16.wrap(fours[k]) }
  for k in 0..16 {
    eights[k] = u32.wrap(i32(halves[2 * k]) + 10_000 * i32(halves[2 * k + 1]))
  }

  eights
}

// Returns none if a range ends before it begins, or runs on into another as in 1-2-3.
pub fn Packer.finish(take self) -> Packed? {
  proved require @is_between_lines()
  claim never panics

  @convert()
  @packed.ranges.truncate(@range_count)

  var free_from = 0
  for at in @packed.ranges {
    if at < free_from or @packed.numbers[at] > @packed.numbers[at + 1] { return none }
    free_from = at + 2
  }

  @packed.numbers.grow_by(width, 0)
  take @packed
}
