// Reads a survey file on all cores.
import cores
import io
import streams
import system
import ./parser { BadLine, Parser }
import ./pieces { Piece, Sizes }
import ./profile { Gauge, Profile, Tally }
import ./rows
import ./survey { Block }
import ./totals { RunningTotals }

// A survey whose header has been checked. The rows of a regular file are read as they're measured,
// and aren't kept. A pipe is read to its end at once, since whatever writes it may not have
// finished the other files until then.
pub type Survey = on_disk(file: io.File, start: Size, end: Size) | in_memory(List<Block>)

// Opens a file, or standard input if there's no path.
pub fn open(path: Path?) -> Survey {
  opened = if path is some(name) { io.open(name) } else { io.open_stdin() }
  var reader = if opened is some(file) { file.reader() } else { io.stdin() }
  header = reader.read_line() else fail BadLine { number: 1, problem: :bad_header }
  rows.check_header(header) catch problem { fail BadLine { number: 1, problem } }
  if reader.size() is some(size) and take opened is some(file) {
    return :on_disk(file, reader.position(), size)
  }

  :in_memory(read_stream(reader))
}

pub fn Survey.measure(self, gauge: Gauge, sizes: Sizes = Sizes {}) -> Profile {
  claim if succeeds { result.gauge == gauge }

  match self {
    :on_disk(file, start, end) => measure_file(file, start, end, gauge, sizes)
    :in_memory(blocks) => profile.of(blocks, gauge)
  }
}

data Batch { lines_before: Int, text: List<u8> }

fn Batch.parse(self) -> List<Block> {
  var blocks = List<Block>(), parser = Parser(@lines_before)
  parser.read(@text, @text.size, block => blocks.push(block))
  blocks
}

// The part of a stream that follows its header.
type Body { file: io.Reader, lines: streams.LineReader }

fn Body.next(edit self) -> Batch? {
  lines_before = @lines.number + 1
  if not @lines.next(() => @file.next()) { return none }
  Batch { lines_before, text: @lines.take_line_with_ending() }
}

fn read_stream(take file: io.Reader) -> List<Block> {
  (blocks, _) = cores.fold_stream(
    Body { file, lines: streams.LineReader.new_batching(system.no_limit) },
    Body.next,
    :in_order,
    List<Block>(),
    batch => batch.parse(),
    (edit all, take more) => all.append(more),
  )

  blocks
}

// A piece doesn't know how many lines come before it, so a bad one is numbered from its start.
type Reading { tally: Tally = Tally(), line_count: Int = 0, bad_line: BadLine? = none }

fn measure_piece(piece: Piece, file: io.File, gauge: Gauge, chunk_bytes: Size) -> Reading {
  claim if succeeds { result.tally.is_right(gauge) }

  var tally = Tally(), running = Box.of(RunningTotals()), parser = Parser(0)
  piece.read(file, chunk_bytes, (text, size) => {
    parser.read(text, size, block => tally.add(block, gauge, edit running))
  }) catch BadLine(bad_line) {
    return Reading { bad_line }
  }

  Reading { tally, line_count: parser.line_count }
}

fn Reading.append(edit self, take later: Reading, gauge: Gauge) {
  claim if (old @tally).is_right(gauge) and later.tally.is_right(gauge) { @tally.is_right(gauge) }

  if later.bad_line is some(bad) { fail BadLine { ..bad, number: @line_count + bad.number } }
  @line_count += later.line_count
  @tally.append(take later.tally, gauge)
}

fn measure_file(file: io.File, start: Size, end: Size, gauge: Gauge, sizes: Sizes) -> Profile {
  claim if succeeds { result.gauge == gauge }

  whole = cores.fold(
    pieces.of(file, start, end, sizes.least_piece_bytes),
    :in_order,
    Reading { line_count: 1 },
    piece => measure_piece(piece, file, gauge, sizes.chunk_bytes),
    (edit all, take later) => all.append(later, gauge),
  )

  (take whole.tally).finish(gauge)
}
