// Reads a survey file on all cores.
import cores
import io
import streams
import system
import ./parser { BadLine, Parser }
import ./profile { Gauge, Profile, Tally }
import ./rows
import ./survey { Block }
import ./totals { RunningTotals }

// A core reads its piece of a file a chunk at a time, into a buffer that stays in its cache.
pub data Sizes {
  chunk_bytes: Size where it > 0 = 256 << 10,
  least_piece_bytes: Size where it > 0 = 1 << 20,
}

// How far the parser's fast paths may look past the last line.
const slack_bytes = 128

// A survey whose header has been checked. The rows of a regular file are read as they're measured,
// and aren't kept. A pipe is read to its end at once, since whatever writes it may not have
// finished the other files until then.
pub type Survey = on_disk(file: io.File, start: Size, end: Size) | in_memory(List<Block>)

// Opens a file, or standard input if there's no path.
pub fn open(path: Path?) -> Survey {
  opened = if path is some(name) { io.open(name) } else { io.open_stdin() }
  var reader = if opened is some(file) { file.reader() } else { io.stdin() }
  header = reader.read_line() else fail BadLine { number: 1, problem: :bad_header }
  rows.check_header(header) catch problem { fail BadLine { number: 1, problem } }
  if reader.size() is some(size) and take opened is some(file) {
    return :on_disk(file, reader.position(), size)
  }

  :in_memory(read_stream(reader))
}

pub fn Survey.measure(self, gauge: Gauge, sizes: Sizes = Sizes {}) -> Profile {
  match self {
    :on_disk(file, start, end) => measure_file(file, start, end, gauge, sizes)
    :in_memory(blocks) => profile.of(blocks, gauge)
  }
}

data Batch { lines_before: Int, text: List<u8> }

fn Batch.parse(self) -> List<Block> {
  var blocks = List<Block>(), parser = Parser(@lines_before)
  parser.read(@text, 0, @text.size, block => blocks.push(block))
  blocks
}

// The part of a stream that follows its header.
type Body { file: io.Reader, lines: streams.LineReader }

fn Body.next(edit self) -> Batch? {
  lines_before = @lines.number + 1
  if not @lines.next(() => @file.next()) { return none }
  Batch { lines_before, text: @lines.take_line_with_ending() }
}

fn read_stream(take file: io.Reader) -> List<Block> {
  (blocks, _) = cores.fold_stream(
    Body { file, lines: streams.LineReader.new_batching(system.no_limit) },
    Body.next,
    :in_order,
    List<Block>(),
    batch => batch.parse(),
    (edit all, take more) => all.append(more),
  )

  blocks
}

// A file that has become shorter since it was opened is refused, as it is by an `io.Reader`.
fn read_fully(file: io.File, at: Size, edit into: [u8]) {
  if file.read_at(at, edit into) < into.size { fail file.error(:busy) }
}

// Returns where the line that has byte `from` in it ends.
fn end_of_line(file: io.File, from: Size, end: Size) -> Size {
  var buffer = [u8(0); 1024]
  for at in from..end by buffer.size {
    size = min(buffer.size, end - at)
    read_fully(file, at, edit buffer[..size])
    if buffer[..size].find('\n') is some(found) { return at + found + 1 }
  }

  end
}

// Some whole lines of a file.
data Piece { from: Size, to: Size }

// The pieces get smaller toward the end, so that the cores finish together.
fn pieces_of(file: io.File, start: Size, end: Size, least_bytes: Size) -> List<Piece> {
  var pieces = List<Piece>(), from = start
  while from < end {
    size = ((end - from) / (4 * cores.count())).clamp(least_bytes, 16 * least_bytes)
    to = end_of_line(file, from + size - 1, end)
    pieces.push(Piece { from, to })
    from = to
  }

  pieces
}

// Passes on each run of whole lines, as a buffer and where they are in it.
fn Piece.read<E>(self, file: io.File, chunk_bytes: Size, add: fn([u8], Size, Size) fails E) {
  var buffer = List.filled(min(chunk_bytes, @to - @from) + slack_bytes, u8(0)), at = @from
  while at < @to {
    size = min(buffer.size - slack_bytes, @to - at)
    read_fully(file, at, edit buffer[..size])
    last = if at + size == @to { size - 1 } else { buffer[..size].find_last('\n') }
    if last is some(end) {
      add(buffer, 0, end + 1)
      at += end + 1
    } else {
      buffer.grow_by(size, 0)
    }
  }
}

// A piece doesn't know how many lines come before it, so a bad one is numbered from its start.
type Reading { tally: Tally = Tally(), line_count: Int = 0, bad_line: BadLine? = none }

fn Piece.measure(self, file: io.File, gauge: Gauge, chunk_bytes: Size) -> Reading {
  var tally = Tally(), running = RunningTotals(), parser = Parser(0)
  @read(file, chunk_bytes, (text, from, to) => {
    parser.read(text, from, to, block => tally.add(block, gauge, edit running))
  }) catch BadLine(bad_line) {
    return Reading { bad_line }
  }

  Reading { tally, line_count: parser.line_count() }
}

fn Reading.append(edit self, take later: Reading, gauge: Gauge) {
  if later.bad_line is some(bad) { fail BadLine { ..bad, number: @line_count + bad.number } }
  @line_count += later.line_count
  @tally.append(take later.tally, gauge)
}

fn measure_file(file: io.File, start: Size, end: Size, gauge: Gauge, sizes: Sizes) -> Profile {
  whole = cores.fold(
    pieces_of(file, start, end, sizes.least_piece_bytes),
    :in_order,
    Reading { line_count: 1 },
    piece => piece.measure(file, gauge, sizes.chunk_bytes),
    (edit all, take later) => all.append(later, gauge),
  )

  (take whole.tally).finish()
}
