import system { FakeDisk }
import ./policy { Plan, Policy }
import ./replay { Replay }

with Fs, Disk, FileInfo, FileControl = FakeDisk.new()

fn open_both_ways(text: Str, sizes: Sizes) -> Input {
  io.save("trace", text)
  if each(true, false) { return :file(TraceFile.new(io.open("trace"), sizes)) }
  :stream(Stream.new(io.reader("trace"), sizes))
}

// Returns the number and time of each of the input's events.
fn events_of(take input: Input) -> List<(Int, Int)> {
  var events = List<(Int, Int)>(), before = 0, names = Names.new()
  _ = names.add("a")
  while input.next(names) is some(pieces) {
    for piece in pieces {
      expect piece.damage is none
      for line in piece.lines_of(0) { events.push((before + line.number, line.time)) }
      before += piece.line_count
    }
  }

  events
}

test "each line is read once, wherever the pieces end" {
  text = "{each("", byte_order_mark)}0 start a 9\n\n\n1 touch a{" 1".repeat(40)}\r\n# x\n2 stop a"
  sizes = Sizes { piece_bytes: each(1, 2, 3, 5, 12, 13, 64, 200), pieces_per_batch: each(1, 3) }
  expect events_of(open_both_ways(text + each("", "\n"), sizes)) == [(1, 0), (4, 1), (6, 2)]
}

test "only the trace's first bytes can be a byte order mark" {
  sizes = Sizes { piece_bytes: 1, pieces_per_batch: 1 }

  // A long line makes a stream's first batch end before it.
  spaces = " ".repeat(each(0, 10_000))
  var input = open_both_ways("\n{byte_order_mark}0 start a 9{spaces}\n", sizes)
  plan = Plan { policies: [Policy { period: 1, window: 1, fault_limit: 0 }] }
  var state = Replay.new(plan), refused = 0
  while refused == 0 and input.next(state.names()) is some(pieces) {
    state.add(pieces, (_, _) => {}) catch bad { refused = bad.number }
  }

  expect refused == 2
}

test "a file that gets shorter fails, after the lines that could be read" {
  io.save("trace", "0 start a 9\n1 touch a 1\n2 touch a 2\n")
  var file = TraceFile.new(io.open("trace"), Sizes { piece_bytes: 12, pieces_per_batch: 3 })
  io.open_to_write("trace").resize(30)
  expect file.next(Names.new()).map(pieces => pieces.map(piece => piece.last_time)) == [0, 1]
  expect file.next(Names.new()) fails io.Error { reason: :busy, .. }
}
