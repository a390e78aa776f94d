// Divides a regular file into pieces of whole lines, for several cores to read.
part proofs/pieces

import cores
import io
import ./text_lines

// A core reads its piece of a file a chunk at a time, into a buffer that stays in its cache.
pub data Sizes {
  chunk_bytes: Size where it > 0 = 128 << 10,
  least_piece_bytes: Size where it > 0 = 1 << 20,
}

// How far a parser's fast paths may look past the last line.
const slack_bytes = 128

// A file that has become shorter since it was opened is refused, as it is by an `io.Reader`.
fn read_fully(file: io.File, at: Size, edit into: [u8]) {
  claim every contents: List<u8> {
    if succeeds and into.size > 0 and io.holds(file.name, contents) {
      contents.slice(at, at + into.size) == into
    }
  }

  if file.read_at(at, edit into) < into.size { fail file.error(:busy) }
}

// Returns where the line that has byte `from` in it ends.
pub fn end_of_line(file: io.File, from: Size, end: Size) -> Size {
  claim if succeeds { min(from + 1, end) <= result <= end }
  claim every contents: List<u8> {
    if succeeds and io.holds(file.name, contents) {
      (result == end or contents.get(result - 1) == '\n')
        and every i in from..result - 1 { contents.get(i) != '\n' }
    }
  }

  var buffer = [u8(0); 1024]
  spec var searched: Int = from
  for at in from..end by buffer.size {
    invariant every contents: List<u8> {
      if io.holds(file.name, contents) {
        every i in from..min(searched, end) { contents.get(i) != '\n' }
      }
    }

    invariant searched == at

    size = min(buffer.size, end - at)
    read_fully(file, at, edit buffer[..size])
    prove every contents: List<u8> {
      if io.holds(file.name, contents) {
        every i in at..at + size { contents.get(i) == buffer[i - at] }
      }
    }

    if buffer[..size].find('\n') is some(found) { return at + found + 1 }
    spec searched += buffer.size
  }

  end
}

// Some whole lines of a file.
pub data Piece { from: Size, to: Size }

pub spec fn Piece.text(self, contents: [u8]) -> [u8] { contents.slice(@from, @to) else [] }

// The pieces get smaller toward the end, so that the cores finish together.
pub fn of(file: io.File, start: Size, end: Size, least_bytes: Size) -> List<Piece> {
  require least_bytes > 0

  // The pieces have each line once, whole and in order.
  claim every contents: List<u8> {
    if succeeds and start <= end <= contents.size and io.holds(file.name, contents) {
      text_lines.joined(result.map(piece => piece.text(contents))) == contents[start..end]
    }
  }

  var pieces = List<Piece>(), from = start
  while from < end {
    invariant every contents: List<u8> {
      if start <= end and io.holds(file.name, contents) {
        from <= end
          and cover(pieces, contents, start, from)
          and (from == start or from == end or contents.get(from - 1) == '\n')
      }
    }

    size = ((end - from) / (4 * cores.count())).clamp(least_bytes, 16 * least_bytes)
    to = end_of_line(file, from + size - 1, end)
    pieces.push(Piece { from, to })
    from = to
  }

  prove every contents: List<u8> {
    if end <= contents.size and cover(pieces, contents, start, end) {
      text_lines.joined(pieces.map(piece => piece.text(contents))) == contents[start..end]
    }
  } by {
    have_each_line(pieces, contents, start, end)
  }

  pieces
}

pub fn Piece.new_buffer(self, chunk_bytes: Size) -> List<u8> {
  List.filled(min(chunk_bytes, @to - @from) + slack_bytes, 0)
}

// Reads a run of whole lines from byte `at` of the file, and returns how much of `buffer` they
// fill.
pub fn Piece.read_chunk(self, file: io.File, at: Size, edit buffer: List<u8>) -> Size {
  require at < @to, buffer.size > slack_bytes
  claim if succeeds {
    0 < result <= min(buffer.size, @to - at) and (at + result == @to or buffer[result - 1] == '\n')
  }

  claim every contents: List<u8> {
    if succeeds and io.holds(file.name, contents) {
      contents.slice(at, at + result) == buffer.slice(0, result)
    }
  }

  loop {
    size = min(buffer.size - slack_bytes, @to - at)
    read_fully(file, at, edit buffer[..size])
    if at + size == @to { return size }
    if buffer[..size].find_last('\n') is some(last) { return last + 1 }
    buffer.grow_by(size, 0)
  }
}
