// A fast path for a drains file that has no quotes, and plain decimals for its distances. It gives
// up on any other, and leaves that to the CSV library, which also says what's wrong with a bad one.
import cores
import io
import masks
import ./pieces { Piece, Sizes }
import ./places

const block_bytes = 64

// Returns the centimeters in a cell such as 12, 12.5 or 12.50.
inline fn read_distance(cell: [u8]) -> Int? {
  size = cell.size
  places = if size > 3 and cell[size - 3] == '.' {
    2
  } else {
    Int(size > 2 and cell[size - 2] == '.')
  }

  if places == 0 { return 100 * try cell.parse_digits_max(10, 1 << 32) }
  meters = try cell[..size - places - 1].parse_digits_max(10, 1 << 32)
  tenths = cell[size - places]
  hundredths = if places == 2 { cell[size - 1] } else { '0' }
  if not (tenths.is_digit() & hundredths.is_digit()) { return none }
  100 * meters + 10 * Int(tenths - '0') + Int(hundredths - '0')
}

inline fn is_special(byte: u8) -> Bool {
  (byte == ',') | (byte == '"') | (byte == '\r') | (byte == '\n')
}

// Returns a bit for each comma, quote and line ending in the block that starts at `at`.
inline fn special_bytes(text: [u8], at: Size) -> u64 {
  if at + block_bytes <= text.size { return masks.bitmask_x64(k => is_special(text[at + k])) }
  masks.bitmask_x64(k => at + k < text.size and is_special(text[at + k]))
}

// How many cells a line has, and which of them is the distance.
data Header { cells: Size, wanted: Size }

type Unusual {}

// The CSV library still judges the header.
fn Header.of(line: [u8]) -> Header {
  text = line.utf8() else fail Unusual {}
  if text.has('"') { fail Unusual {} }
  _ = places.read_drains(text) catch _ { fail Unusual {} }
  names = text.trim_prefix("\u{feff}").trim_end().split(',').list()
  wanted = names.find_where(name => name == "distance_m") else fail Unusual {}
  Header { cells: names.size, wanted }
}

// Adds the distance in each line to `found`. The last line has to have its ending.
simd fn read_lines(lines: [u8], header: Header, edit found: List<Int>) {
  var cell = 0, start: Size = 0
  for block in 0..lines.size by block_bytes {
    var marks = special_bytes(lines, block)
    while marks != 0 {
      at = block + masks.first_set_bit(marks)
      marks = masks.clear_first_set_bit(marks)
      if at < start { continue }  // This is the LF of a CR LF.
      byte = lines[at]
      if byte == '"' or (byte == '\r' and lines.get(at + 1) != '\n') { fail Unusual {} }
      if cell == header.wanted {
        found.push(read_distance(lines[start..at]) else fail Unusual {})
      }

      start = at + 1 + Int(byte == '\r')
      cell += 1
      if byte != ',' {
        if cell != header.cells { fail Unusual {} }
        cell = 0
      }
    }
  }
}

fn read_piece(piece: Piece, file: io.File, header: Header, chunk_bytes: Size) -> List<Int> {
  var found = List<Int>(), buffer = piece.new_buffer(chunk_bytes), at = piece.from
  while at < piece.to {
    size = piece.read_chunk(file, at, edit buffer)
    lines = buffer[..size]
    if lines.utf8() is none or lines.ends_with("\r") { fail Unusual {} }
    if lines.ends_with("\n") {
      read_lines(lines, header, edit found)
    } else {
      read_lines(concat([lines, "\n"]), header, edit found)
    }

    at += size
  }

  found
}

fn read_file(file: io.File, sizes: Sizes) -> List<Int> {
  end = file.size()
  start = pieces.end_of_line(file, 0, end)
  header = Header.of(file.read_exact(0, start) else fail Unusual {})
  cores.fold(
    pieces.of(file, start, end, sizes.least_piece_bytes),
    :in_order,
    List<Int>(),
    piece => read_piece(piece, file, header, sizes.chunk_bytes),
    (edit all, take more) => all.append(more),
  )
}

// Returns centimeters. It leaves a pipe unopened, as that could only be read once. It also gives up
// if the file can't be read, which the plain path will then find for itself.
pub fn read(
  path: Path,
  sizes: Sizes = Sizes { chunk_bytes: 64 << 10, least_piece_bytes: 64 << 10 },
) -> List<Int>? {
  {
    if io.stat(path)?.kind != :file { return none }
    read_file(io.open(path), sizes)
  } catch _ {
    none
  }
}
