// Some whole lines of a trace, parsed and sorted by container. Each piece can be parsed on a core
// of its own, since it needs nothing from the lines before it.
part proofs/pieces

import ./damage { BadLine, Problem }
import ./events { Malformed }
import ./names { Names }
import ./packed { Packed, Packer, Part }
import ./pages { PageCount, Range }
import ./policy { Seconds }

// What a line does, once its pages have been parsed. A plain touch says where they are in the
// piece's `ranges`, and a packed one where they are in the lists of its `packed`.
pub type LineAction =
  | start(PageCount)
  | plain_touch(from: Size, to: Size)
  | packed_touch(numbers: Part, ranges: Part)
  | stop

// `number` counts from 1 in each piece, and `name` is the number of the container's name.
pub data Line { number: Size, time: Seconds, name: Size, action: LineAction }

pub type Piece {
  pub readonly line_count: Size = 0,
  pub readonly first_event: (Size, Seconds)? = none,  // its line's number, and its time
  pub readonly last_time: Seconds = 0,
  pub readonly damage: BadLine? = none,  // The piece ends at that line.
  pub readonly ranges: List<Range> = [],
  pub readonly packed: Packed = Packed {},
  lines: List<Line> = [],
  line_ends: List<Size> = [],  // for each name, once the lines are sorted

  // Until `add_names`, these are numbered after the names that were known.
  known_names: Size,
  new_names: Names = Names.new(),
}

pub fn Piece.parse(text: [u8], known: Names) -> Piece {
  // This covers both parsers, whatever the bytes.
  claim never panics

  // Packing finds some damage only at the end, too late to say where it is.
  var piece = parse_packing(text, known) else parse_plainly(text, known)
  if piece.new_names.size() == 0 { piece.sort_lines(known.size()) }
  piece
}

simd fn parse_packing(text: [u8], known: Names) -> Piece? {
  claim never panics
  claim if result is some(piece) { piece.has_names(known) }

  var piece = Piece { known_names: known.size() }, packer = Packer.new(text.size), at: Size = 0
  while at < text.size and piece.damage is none {
    invariant piece.lines.size <= piece.line_count <= at <= text.size

    piece.line_count += 1
    if packed.heading(text, at) is some(heading)
        and heading.time >= piece.last_time
        and packer.add_line(text, heading.pages_at) is some(line) {
      piece.set_time(heading.time)
      piece.push(heading.name, :packed_touch(line.numbers, line.ranges), known)
      at = line.end
    } else {
      at = piece.add_line(text, at, known)
    }
  }

  piece.packed = try packer.finish()
  piece
}

fn parse_plainly(text: [u8], known: Names) -> Piece {
  claim never panics
  claim result.has_names(known)

  var piece = Piece { known_names: known.size() }, at: Size = 0
  while at < text.size and piece.damage is none {
    piece.line_count += 1
    at = piece.add_line(text, at, known)
  }

  piece
}

// True if each line's name is one that was known, or one of the piece's new ones.
spec fn Piece.has_names(self, known: Names) -> Bool {
  @known_names == known.size()
    and every line in @lines { line.name < @known_names + @new_names.size() }
}

// Adds the line that begins at `at`, and returns where the next one does.
fn Piece.add_line(edit self, text: [u8], at: Size, known: Names) -> Size {
  proved require at < text.size and @lines.size <= at and @has_names(known)
  claim never panics
  claim at < result <= text.size and @has_names(known)
  claim @line_count == old @line_count and @lines.size <= old @lines.size + 1

  (line, rest) = text[at..].cut('\n')
  @add_event(if rest is none { line } else { line.strip_suffix("\r") else line }, known) catch e {
    problem: Problem = match e {
      Malformed(reason) => :malformed(reason)
      Problem(other) => other
    }

    @damage = BadLine { number: @line_count, time: @last_time, problem }
  }

  text.size - (rest?.size else 0)
}

fn Piece.add_event(edit self, line: [u8], known: Names) {
  event = events.parse(line) else return
  if event.time < @last_time { fail Problem.time_goes_back(@last_time) }
  @set_time(event.time)

  action: LineAction = match event.action {
    :start(total) => :start(total)
    :stop => :stop
    :touch(page_list) => {
      from = @ranges.size
      events.parse_ranges(page_list, edit @ranges)
      :plain_touch(from, @ranges.size)
    }
  }

  @push(event.name, action, known)
}

inline fn Piece.set_time(edit self, time: Seconds) {
  if @first_event is none { @first_event = (@line_count, time) }
  @last_time = time
}

inline fn Piece.push(edit self, name: [u8], action: LineAction, known: Names) {
  name_number = known.find(name) else @known_names + @new_names.add(name)
  @lines.push(Line { number: @line_count, time: @last_time, name: name_number, action })
}

// Adds the names that the piece was first to see. Since it was parsed, `names` may only have grown.
pub fn Piece.add_names(edit self, edit names: Names) {
  if @new_names.size() == 0 { return }

  numbers = List.filled_by(@new_names.size(), new => names.add(@new_names.at(new)))
  for edit line in @lines {
    if line.name >= @known_names { line.name = numbers[line.name - @known_names] }
  }

  @new_names = Names.new()
  @sort_lines(names.size())
}

// This is a counting sort, so each name's lines stay in order.
fn Piece.sort_lines(edit self, name_count: Size) {
  var places = List<Size>.filled(name_count, 0), total = 0
  for done, line in @lines {
    invariant every name in 0..name_count { places[name] == count_named(@lines[..done], name) }

    places[line.name] += 1
  }

  for done, edit place in places {
    invariant places.size == name_count and total == count_below(@lines, done)
    invariant every name in 0..name_count {
      places[name]
        == if name < done { count_below(@lines, name) } else { count_named(@lines, name) }
    }

    proof splits_at_name(@lines, done)
    total += replace(edit place, total)
  }

  var sorted = @lines
  for done, line in @lines {
    invariant every name in 0..name_count {
      places[name] == count_below(@lines, name) + count_named(@lines[..done], name)
    }

    proof splits_at_name(@lines, line.name)
    proof is_still_to_come(@lines, done)
    sorted[places[line.name]] = line
    places[line.name] += 1
  }

  @lines = sorted
  @line_ends = places
}

pub fn Piece.lines_of(self, name: Size) -> [Line] {
  end = @line_ends.get(name) else return @lines[..0]
  @lines[(@line_ends.get(name - 1) else 0)..end]
}

// Starts to load what a name's lines hold, which another core probably wrote.
pub fn prefetch(pieces: [Piece], name: Size) {
  for piece in pieces { piece.line_ends.prefetch(name) }
  for piece in pieces {
    lines = piece.lines_of(name)
    for i in 0..lines.size { lines.prefetch(i) }
  }

  for piece in pieces {
    for line in piece.lines_of(name) {
      if line.action is :packed_touch(numbers, ranges) { piece.packed.prefetch(numbers, ranges) }
    }
  }
}
