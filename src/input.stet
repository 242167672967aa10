// Reads a trace in batches of whole lines, and has all the cores parse each batch.
import cores
import io
import parallel
import tasks
import ./names { Names }
import ./pieces { Piece }

// A piece's text stays in its core's cache while it's parsed. A batch is large so that each visit
// to a container has several periods to do.
const usual_sizes = Sizes { piece_bytes: 1 << 18, pieces_per_batch: 24 }

data Sizes { piece_bytes: Size, pieces_per_batch: Size } where piece_bytes > 0, pieces_per_batch > 0

// A piece's last line usually runs on past its end. Reading this much further, which is 4 KiB at
// the usual size, nearly always gets the rest without a second read, and adds little to the first.
fn Sizes.read_ahead(self) -> Size { @piece_bytes / 64 }

const byte_order_mark = "\u{feff}"

fn without_mark(text: [u8]) -> [u8] { text.strip_prefix(byte_order_mark) else text }

// Each core reads its own pieces of a file, while anything else has to be read in order.
pub type Input = file(TraceFile) | stream(Stream)

// Opens a file, or standard input if there's none. It waits for the first byte or the end, since a
// folder opens like a file, and only fails when it's read.
pub fn Input.open(path: Path?) -> Input {
  file = open_if_file(path) else return open_stream(io.reader_or_stdin(path))

  // A file that claims to be empty may be one whose contents are made as it's read.
  if file.size() == 0 { return open_stream(file.into_reader()) }

  _ = file.read_exact(0, 1)
  :file(TraceFile.new(file, usual_sizes))
}

fn open_stream(take reader: io.Reader) -> Input {
  _ = reader.fill(1)
  :stream(Stream.new(reader, usual_sizes))
}

fn open_if_file(path: Path?) -> io.File? {
  name = path else return io.open_stdin()
  if (try io.stat(name)).kind is :file { io.open(name) } else { none }
}

// Returns the next pieces, or none at the end of the trace.
pub fn Input.next(edit self, known: Names) -> List<Piece>? {
  match edit self {
    :file(file) => file.next(known)
    :stream(stream) => stream.next(known)
  }
}

// Whatever is added to the file after it's opened is left out.
type TraceFile { file: io.File, size: Size, sizes: Sizes, at: Size = 0, failure: io.Error? = none }

type Attempt = parsed(Piece) | failed(io.Error)

fn TraceFile.new(take file: io.File, sizes: Sizes) -> TraceFile {
  size = file.size()
  TraceFile { file, size, sizes }
}

// A read that fails is reported by the next call, so that the lines before it are replayed first.
fn TraceFile.next(edit self, known: Names) -> List<Piece>? {
  if @failure is some(failure) { fail failure }
  if @at == @size { return none }

  Sizes { piece_bytes, pieces_per_batch } = @sizes
  end = min(@at + pieces_per_batch * piece_bytes, @size)
  starts = List.filled_by((end - @at).ceil_div(piece_bytes), i => Size(@at + i * piece_bytes))
  attempts = cores.map(starts, from => {
    Attempt.parsed(@parse_lines(from, min(from + piece_bytes, end), known)) catch e { :failed(e) }
  })

  @at = end
  var pieces = List<Piece>()
  for attempt in take attempts {
    match take attempt {
      :parsed(piece) => pieces.push(piece)
      :failed(failure) => {
        @failure = failure
        break
      }
    }
  }

  pieces
}

// Parses the lines that begin in `from..to`. That takes the byte before, and the rest of the last.
fn TraceFile.parse_lines(self, from: Size, to: Size, known: Names) -> Piece {
  first = max(from - 1, 0)
  var text = @read(first, to + @sizes.read_ahead())
  last = to - 1 - first
  start = if from == 0 { 0 } else { text.find_or_end('\n') + 1 }
  if start > last { return Piece.parse("", known) }

  while not text[last..].has('\n') and first + text.size < @size {
    text.append(@read(first + text.size, first + 2 * text.size))
  }

  lines = text[start..min(last + text[last..].find_or_end('\n') + 1, text.size)]
  Piece.parse(if from == 0 { without_mark(lines) } else { lines }, known)
}

fn TraceFile.read(self, from: Size, to: Size) -> List<u8> {
  @file.read_exact(from, min(to, @size) - from) else fail @file.error(:busy)
}

type Stream { reader: io.Reader, sizes: Sizes, is_at_start: Bool = true }

// A pipe that's slow to fill a batch gets a shorter one, so that its lines aren't kept waiting.
const patience = 10ms

fn Stream.new(take reader: io.Reader, sizes: Sizes) -> Stream { Stream { reader, sizes } }

fn Stream.next(edit self, known: Names) -> List<Piece>? {
  size = @buffer_lines()
  if size == 0 { return none }

  var text = @reader.buffered()[..size]
  if @is_at_start { text = without_mark(text) }
  pieces = parallel.map(cut(text, @sizes.piece_bytes), part => Piece.parse(part, known))
  @reader.skip(size)
  @is_at_start = false
  pieces
}

// Waits for at least one line, and returns the size of the whole lines that the reader now holds.
fn Stream.buffer_lines(edit self) -> Size {
  var searched: Size = 0
  while @reader.fill(searched + 1) > searched {
    // If this read has failed for good, the next one fails too, after the lines before it are done.
    wanted = searched + @sizes.pieces_per_batch * @sizes.piece_bytes
    _ = tasks.limit_waits(patience, () => @reader.fill(wanted)) catch _ {}

    if @reader.buffered()[searched..].find_last('\n') is some(at) { return searched + at + 1 }
    searched = @reader.buffered().size
  }

  searched  // The last line needn't end with a newline.
}

// Cuts whole lines into parts of about `piece_bytes`.
fn cut(text: [u8], piece_bytes: Size) -> List<[u8]> {
  var parts = List<[u8]>(), rest = text
  while not rest.is_empty() {
    least = min(piece_bytes, rest.size)
    end = min(least + rest[least..].find_or_end('\n') + 1, rest.size)
    parts.push(rest[..end])
    rest = rest[end..]
  }

  parts
}
