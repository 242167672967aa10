// Reads a trace in batches of whole lines, and has all the cores parse each batch.
import io
import parallel
import tasks
import ./names { Names }
import ./pieces { Piece }

const pieces_per_batch = 4
const piece_bytes = 1 << 18

// A pipe that's slow to fill a batch gets a shorter one, so that its lines aren't kept waiting.
const patience = 10ms

const byte_order_mark = "\u{feff}"

pub type Input { reader: io.Reader, is_at_start: Bool = true }

// Opens a file, or standard input if there's none.
pub fn Input.open(path: Path?) -> Input { Input { reader: io.reader_or_stdin(path) } }

// Returns the next pieces, or none at the end of the trace.
pub fn Input.next(edit self, known: Names) -> List<Piece>? {
  size = @buffer_lines()
  if size == 0 { return none }

  var text = @reader.buffered()[..size]
  if @is_at_start { text = text.strip_prefix(byte_order_mark) else text }
  pieces = parallel.map(cut(text), part => Piece.parse(part, known))
  @reader.skip(size)
  @is_at_start = false
  pieces
}

// Waits for at least one line, and returns the size of the whole lines that the reader now holds.
fn Input.buffer_lines(edit self) -> Size {
  var searched: Size = 0
  while @reader.fill(searched + 1) > searched {
    // If this read has failed for good, the next one fails too, after the lines before it are done.
    wanted = searched + pieces_per_batch * piece_bytes
    _ = tasks.limit_waits(patience, () => @reader.fill(wanted)) catch _ {}

    if @reader.buffered()[searched..].find_last('\n') is some(at) { return searched + at + 1 }
    searched = @reader.buffered().size
  }

  searched  // The last line needn't end with a newline.
}

// Cuts whole lines into parts of about the same size.
fn cut(text: [u8]) -> List<[u8]> {
  var parts = List<[u8]>(), rest = text
  while not rest.is_empty() {
    least = min(text.size / pieces_per_batch, rest.size)
    end = min(least + rest[least..].find_or_end('\n') + 1, rest.size)
    parts.push(rest[..end])
    rest = rest[end..]
  }

  parts
}
