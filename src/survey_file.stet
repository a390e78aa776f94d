// Reads a survey file on all cores.
import cores
import io
import streams
import system
import ./parser { BadLine, Parser }
import ./pieces { Piece, Sizes }
import ./profile { Gauge, Profile, Tally }
import ./rows
import ./stamp { Stamp }
import ./survey { Block }
import ./survey_text { spells }
import ./text_lines
import ./totals { StepBlock }

// A survey whose header has been checked. `stamp` is from before anything was read.
pub type Survey { stamp: Stamp, rows: Rows }

// The rows of a regular file are read as they're measured, and aren't kept. A pipe is read to its
// end at once, since whatever writes it may not have finished the other files until then.
type Rows =
  | on_disk(file: io.File, start: Size, end: Size, header_line: Int)
  | in_memory(file: io.File?, blocks: List<Block>)

// Opens a file, or standard input if there's no path.
pub fn open(path: Path?) -> Survey {
  file = if path is some(name) { io.open(name) } else { io.open_stdin() }
  stamp = Stamp.of(file)
  found: Rows = match take file {
    some(regular) if stamp is :file(size, _) => {
      (header_line, start) = stamp.unless_changed(regular, () => find_rows(regular))
      :on_disk(regular, start, size, header_line)
    }
    stream => {
      blocks = stamp.unless_changed(stream, () => read_rows(stream))
      :in_memory(stream, blocks)
    }
  }

  Survey { stamp, rows: found }
}

// Returns the number of the header's line, and where the rows start.
fn find_rows(file: io.File) -> (Int, Size) {
  var reader = file.reader()
  header_line = read_header(edit reader)
  (header_line, reader.position())
}

fn read_rows(file: io.File?) -> List<Block> {
  var reader = if file is some(opened) { opened.reader() } else { io.stdin() }
  header_line = read_header(edit reader)
  read_stream(reader) catch BadLine(e) { fail e.after(header_line) }
}

// Returns the number of the header's line, which is the first that isn't blank.
fn read_header(edit reader: io.Reader) -> Int {
  var number = 0
  while reader.read_line() is some(line) {
    number += 1
    if line.trim().is_empty() { continue }
    rows.check_header(line) catch problem { fail BadLine { number, problem } }
    return number
  }

  fail BadLine { number: 1, problem: :bad_header }
}

spec fn Survey.is_from(self, file: read io.File?) -> Bool {
  match @rows {
    :on_disk(own, _, _, _) => file?.name == own.name
    :in_memory(own, _) => file?.name == own?.name
  }
}

pub fn Survey.measure(self, gauge: Gauge, sizes: Sizes = Sizes {}) -> Profile {
  claim if succeeds { result.gauge == gauge }
  claim never uses files except [files.read]

  // What's measured is each row of the file, once and in order. So a bad row is never skipped.
  claim every contents: List<u8> {
    if succeeds
        and @rows is :on_disk(file, start, end, _)
        and start <= end <= contents.size
        and io.holds(file.name, contents) {
      spells(contents[start..end], result.taken)
    }
  }

  claim if succeeds and @rows is :in_memory(_, blocks) {
    result.taken == blocks.flat_map(block => block.rows())
  }

  // The file is checked for a change after its rows have been read.
  claim if succeeds {
    any Stamp.check_unchanged(earlier, checked) returned _ {
      earlier == @stamp and @is_from(checked)
    }
  }

  claim if succeeds {
    after measure_file(_, _, _, _, _) returned _ { Stamp.check_unchanged returned _ }
  }

  match @rows {
    :on_disk(file, start, end, header_line) => @stamp.unless_changed(file, () => {
      measure_file(file, start, end, gauge, sizes) catch BadLine(e) { fail e.after(header_line) }
    })
    :in_memory(file, blocks) => @stamp.unless_changed(file, () => profile.of(blocks, gauge))
  }
}

data Batch { lines_before: Int, text: List<u8> }

fn Batch.parse(self) -> List<Block> {
  claim if succeeds { spells(@text, result.flat_map(block => block.rows())) }

  var blocks = List<Block>(), parser = Parser(@lines_before), at: Size = 0
  while at < @text.size {
    invariant at <= @text.size
      and parser.text == @text[..at]
      and (at == @text.size or text_lines.are_whole(parser.text))
    invariant parser.taken == blocks.flat_map(block => block.rows())

    at += parser.read_block(@text[at..], @text.size - at)
    blocks.push(parser.block)
  }

  blocks
}

// The part of a stream that follows its header.
type Body { file: io.Reader, lines: streams.LineReader }

fn Body.next(edit self) -> Batch? {
  lines_before = @lines.number
  if not @lines.next(() => @file.next()) { return none }
  Batch { lines_before, text: @lines.take_line_with_ending() }
}

fn read_stream(take file: io.Reader) -> List<Block> {
  (blocks, _) = cores.fold_stream(
    Body { file, lines: streams.LineReader.new_batching(system.no_limit) },
    Body.next,
    :in_order,
    List<Block>(),
    batch => batch.parse(),
    (edit all, take more) => all.append(more),
  )

  blocks
}

// A piece doesn't know how many lines come before it, so a bad one is numbered from its start.
type Reading {
  tally: Tally = Tally(),
  line_count: Int = 0,
  bad_line: BadLine? = none,
  text: ProofOnly<List<u8>> = proof_only([]),
}
  claim spells(@text, @tally.taken())

fn measure_piece(piece: Piece, file: io.File, gauge: Gauge, chunk_bytes: Size) -> Reading {
  claim if succeeds { result.tally.is_right(gauge) }
  claim every contents: List<u8> {
    if succeeds and result.bad_line is none and io.holds(file.name, contents) {
      result.text == piece.text(contents)
    }
  }

  var tally = Tally(), scratch = Box.of(StepBlock()), parser = Parser(0)
  var buffer = piece.new_buffer(chunk_bytes), start = piece.from
  while start < piece.to {
    invariant tally.is_right(gauge) and tally.taken() == parser.taken
    invariant piece.from <= start <= max(piece.from, piece.to)
      and (start == piece.to or text_lines.are_whole(parser.text))

    size = piece.read_chunk(file, start, edit buffer)
    spec before = parser.text
    var at: Size = 0
    while at < size {
      invariant at <= size
        and parser.text == before + buffer[..at]
        and (at == size or text_lines.are_whole(parser.text))

      at += parser.read_block(buffer[at..], size - at) catch bad_line {
        return Reading { bad_line }
      }

      tally.add(parser.block, gauge, edit scratch)
    }

    start += size
  }

  Reading { tally, line_count: parser.line_count, text: parser.text }
}

// The pieces that have been added so far.
type Whole {
  tally: Tally = Tally(),
  line_count: Int = 0,
  texts: ProofOnly<List<List<u8>>> = proof_only([]),
}
  claim if text_lines.joined(@texts) is some(text) { spells(text, @tally.taken()) }

fn Whole.append(edit self, later: Reading, gauge: Gauge) {
  claim if (old @tally).is_right(gauge) and later.tally.is_right(gauge) { @tally.is_right(gauge) }
  claim if succeeds {
    later.bad_line is none and @texts == old @texts + [later.text]
  }

  if later.bad_line is some(bad) { fail bad.after(@line_count) }
  proof if text_lines.joined(@texts) is some(text) and text_lines.are_whole(text) {
    survey_text.join(text, later.text, @tally.taken(), later.tally.taken())
  }

  @line_count += later.line_count
  @texts = proof_only(@texts + [later.text])
  @tally.append(later.tally, gauge)
}

fn measure_pieces(parts: [Piece], file: io.File, gauge: Gauge, chunk_bytes: Size) -> Whole {
  claim if succeeds { result.tally.is_right(gauge) }
  claim every contents: List<u8> {
    if succeeds and io.holds(file.name, contents) {
      result.texts == parts.map(piece => piece.text(contents))
    }
  }

  cores.fold(
    parts,
    :in_order,
    Whole {},
    piece => measure_piece(piece, file, gauge, chunk_bytes),
    (edit all, take later) => all.append(later, gauge),
  )
}

fn measure_file(file: io.File, start: Size, end: Size, gauge: Gauge, sizes: Sizes) -> Profile {
  claim if succeeds { result.gauge == gauge }
  claim every contents: List<u8> {
    if succeeds and start <= end <= contents.size and io.holds(file.name, contents) {
      spells(contents[start..end], result.taken)
    }
  }

  parts = pieces.of(file, start, end, sizes.least_piece_bytes)
  whole = measure_pieces(parts, file, gauge, sizes.chunk_bytes)
  whole.tally.finish(gauge)
}
