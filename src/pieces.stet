// Divides a regular file into pieces of whole lines, for several cores to read.
import cores
import io

// A core reads its piece of a file a chunk at a time, into a buffer that stays in its cache.
pub data Sizes {
  chunk_bytes: Size where it > 0 = 128 << 10,
  least_piece_bytes: Size where it > 0 = 1 << 20,
}

// How far a parser's fast paths may look past the last line.
const slack_bytes = 128

// A file that has become shorter since it was opened is refused, as it is by an `io.Reader`.
fn read_fully(file: io.File, at: Size, edit into: [u8]) {
  if file.read_at(at, edit into) < into.size { fail file.error(:busy) }
}

// Returns where the line that has byte `from` in it ends.
pub fn end_of_line(file: io.File, from: Size, end: Size) -> Size {
  var buffer = [u8(0); 1024]
  for at in from..end by buffer.size {
    size = min(buffer.size, end - at)
    read_fully(file, at, edit buffer[..size])
    if buffer[..size].find('\n') is some(found) { return at + found + 1 }
  }

  end
}

// Some whole lines of a file.
pub data Piece { from: Size, to: Size }

// The pieces get smaller toward the end, so that the cores finish together.
pub fn of(file: io.File, start: Size, end: Size, least_bytes: Size) -> List<Piece> {
  var pieces = List<Piece>(), from = start
  while from < end {
    size = ((end - from) / (4 * cores.count())).clamp(least_bytes, 16 * least_bytes)
    to = end_of_line(file, from + size - 1, end)
    pieces.push(Piece { from, to })
    from = to
  }

  pieces
}

// Passes on each run of whole lines, as a buffer and how much of it they fill.
pub fn Piece.read<E>(self, file: io.File, chunk_bytes: Size, add: fn([u8], Size) fails E) {
  var buffer = List.filled(min(chunk_bytes, @to - @from) + slack_bytes, u8(0)), at = @from
  while at < @to {
    size = min(buffer.size - slack_bytes, @to - at)
    read_fully(file, at, edit buffer[..size])
    last = if at + size == @to { size - 1 } else { buffer[..size].find_last('\n') }
    if last is some(end) {
      add(buffer, end + 1)
      at += end + 1
    } else {
      buffer.grow_by(size, 0)
    }
  }
}
