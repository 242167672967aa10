import random
import ./events

// Packs a line that has others around it, so that it's far enough from both ends of the text.
fn pack(page_list: Str) -> List<Range>? {
  text = "0 touch a 5 6-7\n1 touch b {page_list}\n2 touch c 8\n{"#".repeat(80)}"
  var packer = Packer.new(text.size)
  before = packer.add_line(text, 10) else panic("the first line is usual")
  line = packer.add_line(text, before.end + 10)
  next_at = before.end + 10 + page_list.size + 1
  after = packer.add_line(text, next_at + 10) else panic("the last line is usual")

  packed = try packer.finish()
  expect packed.unpack(before.numbers, before.ranges) == plainly("5 6-7")
  expect packed.unpack(after.numbers, after.ranges) == plainly("8")
  PackedLine { numbers, ranges, end } = try line
  expect end == next_at
  packed.unpack(numbers, ranges)
}

fn plainly(page_list: Str) -> List<Range>? {
  var ranges = List<Range>()
  events.parse_ranges(page_list.trim_suffix("\r"), edit ranges) catch _ { return none }
  ranges
}

test "usual pages are packed, wherever a block ends" {
  pages = each("7", "0-0 12345678-99999999 00000009", "1  2 ", "3-4\r", "1-2 ".repeat(40))
  for indent in 0..70 {
    page_list = " ".repeat(indent) + pages
    expect pack(page_list) is not none and pack(page_list) == plainly(page_list)
  }
}

test "anything else is left alone, wherever a block ends" {
  pages = each(
    "",
    "123456789",
    "1-000000002",
    "1\t2",
    "-1",
    "1-",
    "1- 2",
    "1 -2",
    "1--2",
    "1-2-3",
    "2-1",
    "1-\r",
    "1\r\r",
    "1\r 2",
    "1x",
    "1/",
    "1:",
    "1\u{b1}",
    "1 # why",
  )

  for indent in 0..70 { expect pack(" ".repeat(indent) + pages) is none }
}

test "a long line is packed, or dropped whole" {
  page_list = List.filled_by(3000, i => "{i * i}").join(" ")
  expect pack(page_list) == plainly(page_list)
  expect pack("{page_list} x") is none
}

test "whatever is packed is what the plain parser reads" (seed: u32, size: u8) {
  var rng = random.new(seed), page_list = "1"
  for _ in 0..size / 4 {
    odd = ["-", "--", "-0", "\t", "x", "", " 000000001"]
    first = rng.below(10.pow(1 + rng.below(8)))
    page_list.add(if rng.chance(0.02) { odd[rng.below(odd.size)] } else { " {first}" })
    if rng.chance(0.2) { page_list.add("-{min(first + rng.below(1000), 99_999_999)}") }
  }

  if pack(page_list) is some(ranges) { expect plainly(page_list) == ranges }
}

fn read_heading(line: Str) -> Text? {
  found = try heading("{line}{" ".repeat(40)}", 0)
  "{found.time}|{found.name.utf8_lossy()}|{found.pages_at}"
}

expect read_heading("12 touch web-1 7") == "12|web-1|15"
expect read_heading("72057594037927936 touch é 7") == "72057594037927936|é|27"
expect read_heading("1 touch {"a".repeat(70)} 7") == "1|{"a".repeat(70)}|79"

expect read_heading(
  each(
    " 1 touch a 7",
    "1  touch a 7",
    "1 touch  a 7",
    "1 touch a\t7",
    "1 touch a\n7",
    "1 touchy a 7",
    "# touch a 7",
    "+1 touch a 7",
    " touch a 7",
    "1 start a 7",
    "72057594037927937 touch a 7",
  )
) is none
