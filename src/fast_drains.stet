// A fast path for a drains file that has no quotes, and plain decimals for its distances. It gives
// up on any other, and leaves that to the CSV library, which also says what's wrong with a bad one.
import masks

const block_bytes = 64

// Returns the centimeters in a cell such as 12, 12.5 or 12.50.
inline fn read_distance(cell: [u8]) -> Int? {
  size = cell.size
  places = if size > 3 and cell[size - 3] == '.' {
    2
  } else {
    Int(size > 2 and cell[size - 2] == '.')
  }

  if places == 0 { return 100 * try cell.parse_digits_max(10, 1 << 32) }
  meters = try cell[..size - places - 1].parse_digits_max(10, 1 << 32)
  tenths = cell[size - places]
  hundredths = if places == 2 { cell[size - 1] } else { '0' }
  if not (tenths.is_digit() & hundredths.is_digit()) { return none }
  100 * meters + 10 * Int(tenths - '0') + Int(hundredths - '0')
}

inline fn is_special(byte: u8) -> Bool {
  (byte == ',') | (byte == '"') | (byte == '\r') | (byte == '\n')
}

// Returns a bit for each comma, quote and line ending in the block that starts at `at`.
inline fn special_bytes(text: [u8], at: Size) -> u64 {
  if at + block_bytes <= text.size { return masks.bitmask_x64(k => is_special(text[at + k])) }
  masks.bitmask_x64(k => at + k < text.size and is_special(text[at + k]))
}

// Reads cell number `wanted` from each of some whole lines, which each have `cells` cells.
pub simd fn read(lines: [u8], cells: Size, wanted: Size) -> List<Int>? {
  var found = List<Int>(), cell = 0, start: Size = 0
  for block in 0..lines.size by block_bytes {
    var marks = special_bytes(lines, block)
    while marks != 0 {
      at = block + masks.first_set_bit(marks)
      marks = masks.clear_first_set_bit(marks)
      if at < start { continue }  // This is the LF of a CR LF.
      byte = lines[at]
      if byte == '"' or (byte == '\r' and lines.get(at + 1) != '\n') { return none }
      if cell == wanted { found.push(try read_distance(lines[start..at])) }
      start = at + 1 + Int(byte == '\r')
      cell += 1
      if byte != ',' {
        if cell != cells { return none }
        cell = 0
      }
    }
  }

  if start == lines.size and cell == 0 { found } else { none }
}
