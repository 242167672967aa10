// Finds the lines that are well formed, but don't fit with the earlier lines of the same name.
//
// That takes only the size of the name's container, so a whole batch can be checked before any of
// it is replayed. This is the one place that refuses a missing page, and the replay relies on it.
import ./damage { BadLine, Problem }
import ./pages { PageCount, Range }
import ./pieces { LineAction, Piece }

// The size of the container that has a name after its lines, or the first of them that doesn't fit.
pub type Checked = fits(PageCount?) | misfit(BadLine)

// `running` is the size of the container that has the name before its lines, and `lines_before` is
// the number of lines before the first piece.
pub simd fn check(
  name: [u8],
  name_number: Size,
  running: PageCount?,
  batch: [Piece],
  lines_before: Size,
) -> Checked {
  pieces.prefetch(batch, name_number)
  var total = running, before = lines_before
  for piece in batch {
    for line in piece.lines_of(name_number) {
      total = size_after(line.action, name, total, piece) catch problem {
        return :misfit(BadLine { number: before + line.number, time: line.time, problem })
      }
    }

    before += piece.line_count
  }

  :fits(total)
}

// Returns the size of the container that has the name after the action, if there is one.
inline fn size_after(
  action: LineAction,
  name: [u8],
  running: PageCount?,
  piece: Piece,
) -> PageCount? {
  if action is :start(total) {
    text = name.utf8() else fail Problem.bad_name
    if text.chars.any(char => char.is_unsafe_to_print()) { fail Problem.bad_name }
    if running is not none { fail Problem.already_running(text) }
    return total
  }

  total = running else fail Problem.not_running(name.utf8_lossy())
  match action {
    :packed_touch(numbers, ranges) => if not piece.packed.are_below(numbers, total) {
      check_pages(piece.packed.unpack(numbers, ranges), total)
    }
    :plain_touch(from, to) => check_pages(piece.ranges[from..to], total)
    :start(_) | :stop => return none
  }

  total
}

fn check_pages(ranges: [Range], total: PageCount) {
  for range in ranges {
    if range.last >= total { fail Problem.no_such_page(range.last, total) }
  }
}
