// A fast path for a drains file that has no quotes, and plain decimals for its distances. It gives
// up on any other, and leaves that to the CSV library, which also says what's wrong with a bad one.
part proofs/fast_drains

import cores
import io
import masks
import ./ordinary_rows { Cell }
import ./pieces { Piece, Sizes }
import ./place_lists
import ./survey { meters }
import ./text_lines

const block_bytes = 64

// Returns the centimeters in a cell such as 12, 12.5 or 12.50.
inline fn read_distance(cell: [u8]) -> Int? {
  claim result is none or result == ordinary_rows.number(cell, :distance_m)

  size = cell.size
  places = if size > 3 and cell[size - 3] == '.' {
    2
  } else {
    Int(size > 2 and cell[size - 2] == '.')
  }

  spec written = Cell {
    from: 0,
    start: 0,
    point: if places == 0 { size } else { size - places - 1 },
    end: size,
  }

  proof if written.is_in(cell, :distance_m) {
    ordinary_rows.cell_is_found(cell, written, :distance_m)
  }

  if places == 0 { return 100 * try cell.parse_digits_max(10, 1 << 32) }
  meters = try cell[..size - places - 1].parse_digits_max(10, 1 << 32)
  tenths = cell[size - places]
  hundredths = if places == 2 { cell[size - 1] } else { '0' }
  if not (tenths.is_digit() & hundredths.is_digit()) { return none }
  100 * meters + 10 * Int(tenths - '0') + Int(hundredths - '0')
}

inline fn is_special(byte: u8) -> Bool {
  (byte == ',') | (byte == '"') | (byte == '\r') | (byte == '\n')
}

// Returns a bit for each comma, quote and line ending in the block that starts at `at`.
inline fn special_bytes(text: [u8], at: Size) -> u64 {
  claim are_marks(result, text, at, at)

  if at + block_bytes <= text.size { return masks.bitmask_x64(k => is_special(text[at + k])) }
  masks.bitmask_x64(k => at + k < text.size and is_special(text[at + k]))
}

// How many cells a line has, and which of them is the distance.
data Header { cells: Size, wanted: Size } where wanted < cells

// Whether a line has no quotes and as many cells as the header, and gives this distance.
spec fn Header.reads(self, line: [u8], distance: Int) -> Bool {
  opaque

  row = if line.last() == '\r' { line[..line.size - 1] } else { line }
  cells = row.parts(',')
  not row.has('"')
    and not row.has('\r')
    and cells.size == @cells
    and ordinary_rows.number(cells[@wanted], :distance_m) == distance
}

// Whether `found` has the distance from each line of a text, in order.
spec fn Header.lists(self, text: [u8], found: [Int]) -> Bool {
  opaque

  lines = text_lines.of(text)
  lines.size == found.size and every i in 0..found.size { @reads(lines[i], found[i]) }
}

type Unusual {}

// The plain reader judges the header. Given a row in which each cell holds its own position, it
// says which cell is the distance.
fn Header.of(line: [u8]) -> Header {
  text = line.utf8() else fail Unusual {}
  if text.has('"') or not text.ends_with("\n") { fail Unusual {} }
  cells = text.count(",") + 1
  positions = List.filled_by(cells, cell => meters(cell)).join(",")
  [wanted] = place_lists.read_drains(text + positions) else fail Unusual {}
  Header { cells, wanted }
}

// Adds the distance in each line to `found`.
simd fn read_lines(lines: [u8], header: Header, edit found: List<Int>) {
  proved require text_lines.are_whole(lines)
  claim if succeeds {
    (old found).is_prefix_of(found) and header.lists(lines, found[old found.size..])
  }

  var cell = 0, start: Size = 0
  spec var progress = Progress {}
  spec var seen = 0
  for block in 0..lines.size by block_bytes {
    invariant seen == block and progress.is_right(lines, header) and is_plain(lines, start, seen)
    invariant progress.start == start
      and progress.cells.size == cell
      and found == old found + progress.found

    var marks = special_bytes(lines, block)
    while marks != 0 {
      invariant block <= seen <= block + block_bytes and are_marks(marks, lines, block, seen)
      invariant progress.is_right(lines, header) and is_plain(lines, start, seen)
      invariant progress.start == start
        and progress.cells.size == cell
        and found == old found + progress.found

      proof next_is_marked(marks, lines, block, seen)
      at = block + masks.first_set_bit(marks)
      marks = masks.clear_first_set_bit(marks)
      spec seen = at + 1
      if at < start { continue }  // This is the LF of a CR LF.
      byte = lines[at]
      if byte == '"' or (byte == '\r' and lines.get(at + 1) != '\n') { fail Unusual {} }
      if cell == header.wanted {
        found.push(read_distance(lines[start..at]) else fail Unusual {})
      }

      start = at + 1 + Int(byte == '\r')
      cell += 1
      if byte != ',' {
        if cell != header.cells { fail Unusual {} }
        cell = 0
      }

      proof cell_is_read(progress, lines, at, header)
      spec progress = progress.after_cell(lines, at, header)
    }

    proof next_is_marked(marks, lines, block, seen)
    spec seen = block + block_bytes
  }
}

fn read_chunk(lines: [u8], header: Header, edit found: List<Int>) {
  claim if succeeds and lines.size > 0 {
    (old found).is_prefix_of(found) and header.lists(lines, found[old found.size..])
  }

  if lines.utf8() is none or lines.ends_with("\r") { fail Unusual {} }
  if lines.ends_with("\n") {
    read_lines(lines, header, edit found)
  } else {
    proof text_lines.ending_is_optional(lines)
    read_lines(lines + ['\n'], header, edit found)
  }
}

// The distances in some pieces of a file. `header` is none if they weren't all read by the same
// one.
type Found { distances: List<Int>, header: ProofOnly<Header?>, texts: ProofOnly<List<List<u8>>> }
  claim if @header is some(header) and text_lines.joined(@texts) is some(text) {
    header.lists(text, @distances)
  }

// The distances in one piece.
type Reading { distances: List<Int>, header: ProofOnly<Header>, text: ProofOnly<List<u8>> }
  claim @header.lists(@text, @distances)

fn read_piece(piece: Piece, file: io.File, header: Header, chunk_bytes: Size) -> Reading {
  claim if succeeds { result.header == header }
  claim every contents: List<u8> {
    if succeeds and io.holds(file.name, contents) { result.text == piece.text(contents) }
  }

  var distances = List<Int>(), buffer = piece.new_buffer(chunk_bytes), at = piece.from
  spec var text: [u8] = []
  while at < piece.to {
    // Each line so far has given its distance.
    invariant header.lists(text, distances)
    invariant piece.from <= at <= max(piece.from, piece.to)
      and (at == piece.to or text_lines.are_whole(text))

    // The chunks so far are the start of the piece.
    invariant every contents: List<u8> {
      if io.holds(file.name, contents) { text == Piece { ..piece, to: at }.text(contents) }
    }

    size = piece.read_chunk(file, at, edit buffer)
    spec before = distances
    read_chunk(buffer[..size], header, edit distances)
    proof lists_join(header, text, buffer[..size], before, distances[before.size..])
    spec text += buffer[..size]
    at += size
  }

  Reading { distances, header: proof_only(header), text: proof_only(text) }
}

fn Found.append(edit self, later: Reading) {
  claim @texts == old @texts + [later.text]
  claim if old @header == some(later.header) { @header == old @header }

  proof if @header == some(later.header)
      and text_lines.joined(@texts) is some(text)
      and text_lines.are_whole(text) {
    lists_join(later.header, text, later.text, @distances, later.distances)
  }

  @distances.extend(later.distances)
  @header = proof_only(if @header == some(later.header) { @header } else { none })
  @texts = proof_only(@texts + [later.text])
}

fn read_pieces(parts: [Piece], file: io.File, header: Header, chunk_bytes: Size) -> Found {
  claim if succeeds { result.header == header }
  claim every contents: List<u8> {
    if succeeds and io.holds(file.name, contents) {
      result.texts == parts.map(piece => piece.text(contents))
    }
  }

  cores.fold(
    parts,
    :in_order,
    Found { distances: [], header: proof_only(header), texts: proof_only([]) },
    piece => read_piece(piece, file, header, chunk_bytes),
    (edit all, take later) => all.append(later),
  )
}

fn read_body(file: io.File, start: Size, end: Size, header: Header, sizes: Sizes) -> List<Int> {
  claim never uses files except [files.read]

  // There's a drain for each line, so a bad one is never skipped.
  claim every contents: List<u8> {
    if succeeds and start <= end <= contents.size and io.holds(file.name, contents) {
      header.lists(contents[start..end], result)
    }
  }

  parts = pieces.of(file, start, end, sizes.least_piece_bytes)
  read_pieces(parts, file, header, sizes.chunk_bytes).distances
}

fn read_file(file: io.File, sizes: Sizes) -> List<Int> {
  claim never uses files except [files.read]

  // The header is just the first line, and all the rest of the file is read.
  claim every contents: List<u8> {
    if succeeds and io.holds(file.name, contents) {
      any Header.of(line) returned columns {
        line.is_prefix_of(contents)
          and line.find('\n') == line.size - 1
          and columns.lists(contents[line.size..], result)
      }
    }
  }

  end = file.size()
  start = pieces.end_of_line(file, 0, end)
  header = Header.of(file.read_exact(0, start) else fail Unusual {})
  read_body(file, start, end, header, sizes)
}

// Returns centimeters. It leaves a pipe unopened, as that could only be read once. It also gives up
// if the file can't be read, which the plain path will then find for itself, or if it changes
// meanwhile. It's all read in one call, so it needs no Stamp, as a survey does.
pub fn read(
  path: Path,
  sizes: Sizes = Sizes { chunk_bytes: 64 << 10, least_piece_bytes: 64 << 10 },
) -> List<Int>? {
  claim result is none or any read_file(_, _) returned found { result == found }

  {
    if io.stat(path)?.kind != :file { return none }
    file = io.open(path)
    file.fail_if_changed(() => read_file(file, sizes))
  } catch _ {
    none
  }
}
