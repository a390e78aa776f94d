// A fast path for the rows that instruments write: five unquoted decimals, with at most eight
// digits before each point. It gives up on anything else, and leaves that row to `rows.read`.
part proofs/fast_rows

import masks
import ./ordinary_rows { Cell, has_cell }
import ./rows { Column }
import ./survey { Block, Measurement, block_rows }
import ./survey_text { has_ending, is_read, spells }

// A row has to end within `row_bytes`. The rest of its window is slack for loads of eight bytes.
const row_bytes = 64
const window_bytes = 80

// `marks` has a bit for each byte from `at` on that isn't a digit. A misfit only clears `is_good`,
// so that a row takes few branches. `ends` has where each cell so far ended.
type Cursor {
  marks: u64,
  at: Int = 0,
  is_good: Bool = true,
  ends: ProofOnly<List<Int>> = proof_only([]),
}

// Returns where the next byte that isn't a digit is, or `row_bytes` if there's none, and passes it.
inline fn Cursor.next_mark(edit self, _window: [u8]) -> Int {
  proved require @is_in(_window)
  claim @is_in(_window) and @at == result + 1 and @is_good == old @is_good and @ends == old @ends
  claim result == row_bytes
    or (old @at <= result < row_bytes and not ('0' <= _window[result] <= '9'))
  claim every k in old @at..result { '0' <= _window[k] <= '9' }

  mark = masks.first_set_bit(@marks)
  @marks = masks.clear_first_set_bit(@marks)
  @at = mark + 1
  mark
}

// Returns the number in the first `count` bytes of a word, if that's 1 to 8.
inline fn digits_value(word: u64, count: Int) -> Int {
  claim if 1 <= count <= 8 {
    result
      == 10_000_000 * digit_in(word, count - 8)
        + 1_000_000 * digit_in(word, count - 7)
        + 100_000 * digit_in(word, count - 6)
        + 10_000 * digit_in(word, count - 5)
        + 1000 * digit_in(word, count - 4)
        + 100 * digit_in(word, count - 3)
        + 10 * digit_in(word, count - 2)
        + digit_in(word, count - 1)
  }

  digits = (word & 0x0f0f_0f0f_0f0f_0f0f) <<% ((64 - 8 * count) & 63)
  prove if 1 <= count <= 8 {
    every k in 0..8 {
      Int((digits >> (8 * k)) & 255) == digit_in(word, count - 8 + k)
    }
  } by bits

  prove if 1 <= count <= 8 { digits & 0xf0f0_f0f0_f0f0_f0f0 == 0 } by bits
  eight_digits(digits)
}

// Each product joins neighbors: digits into pairs, pairs into fours, and then the two fours.
inline fn eight_digits(digits: u64) -> Int {
  spec are_digits = digits & 0xf0f0_f0f0_f0f0_f0f0 == 0
  claim if are_digits {
    result
      == 1_000_000 * pair_in(digits, 0)
        + 10_000 * pair_in(digits, 2)
        + 100 * pair_in(digits, 4)
        + pair_in(digits, 6)
  }

  pairs = ((digits *% (1 + (10 << 8))) >> 8) & 0x00ff_00ff_00ff_00ff
  fours = ((pairs *% (1 + (100 << 16))) >> 16) & 0x0000_ffff_0000_ffff
  Int((fours *% (1 + (10_000 << 32))) >> 32)
}

inline fn number_at(window: [u8], start: Int, end: Int) -> Int {
  require 0 <= start, start + 8 <= window.size
  claim if start < end <= start + 8 and every k in start..end { '0' <= window[k] <= '9' } {
    result == value_of_digits(window[start..end], 10)
  } by {
    cell = Cell { from: start, start, point: end, end }
    ordinary_rows.whole_has_eight_digits(window, cell, :height_m)
    prove every power in 0..8 {
      cell.digit(window, power) == digit_in(window.load_le64(start), end - start - 1 - power)
    }
  }

  digits_value(window.load_le64(start), end - start)
}

// Reads a number in its column's units, and the comma or line ending after it.
inline fn Cursor.read_cell(edit self, window: [u8], column: Column) -> Int {
  require window.size == window_bytes
  proved require @is_in(window)
  claim @ends == old @ends + [@ends.last() else 0]
  claim column is :aspect_deg or @is_in(window)
  claim if @is_good { old @is_good and old @at < row_bytes }
  claim if @is_good and (column is :aspect_deg or @at < row_bytes) {
    cell_end = @ends.last() else 0
    has_cell(window, old @at, cell_end, column, result)
      and if column is :aspect_deg {
        has_ending(window, cell_end, @at)
      } else {
        window.get(cell_end) == ',' and @at == cell_end + 1
      }
  }

  is_negative = column.low < 0 and window[@at] == '-'
  if is_negative { _ = @next_mark(window) }
  start = @at
  var end = @next_mark(window)
  @is_good &= (start < end) & (end <= start + 8)
  var units = number_at(window, start, end)
  spec whole = units

  fraction = end + 1
  if window[end] == '.' { end = @next_mark(window) }
  spec cell = Cell { from: old @at, start, point: fraction - 1, end }
  spec is_inside = start < cell.point <= end < row_bytes
  spec tenths = 10 * whole + cell.digit(window, -1)
  spec hundredths = 10 * tenths + cell.digit(window, -2)
  @ends = proof_only(@ends + [end])
  for place in 0..column.places {
    invariant if is_inside {
      units == [whole, tenths, hundredths, 10 * hundredths + cell.digit(window, -3)][place]
    }

    units = 10 * units + if fraction + place < end { Int(window[fraction + place] & 15) } else { 0 }
  }

  if fraction + column.places < end {
    @is_good &= column is not :distance_m
    units += Int(window[fraction + column.places] >= '5')
  }

  if is_negative { units = -units }
  if column is :aspect_deg {
    if window[end] == '\r' { @at += 1 }
    @is_good &= (window[@at - 1] == '\n') & (end < row_bytes)
  } else {
    @is_good &= window[end] == ','
  }

  @is_good &= (column.low <= units) & (units <= column.high)
  proof if @is_good and end < row_bytes { ordinary_rows.cell_is_found(window, cell, column) }
  units
}

// Adds the rows in the first `size` bytes of `text`, for as long as they suit and there's
// room, and returns their size in bytes.
pub simd fn read(text: [u8], size: Size, edit block: Block) -> Size {
  claim result <= min(size, text.size) and (result == 0 or text[result - 1] == '\n')
  claim is_read(text, result, (old block).rows(), block.rows())

  var at: Size = 0
  spec var added: [Measurement] = []
  while at < size and at + window_bytes <= text.size and block.size < block_rows {
    invariant block.rows() == (old block).rows() + added and spells(text[..at], added)

    window = text[at..at + window_bytes]
    var cursor = Cursor { marks: masks.bitmask_x64(k => not window[k].is_digit()) }
    distance = cursor.read_cell(window, :distance_m)
    height = cursor.read_cell(window, :height_m)
    bearing = cursor.read_cell(window, :bearing_deg)
    slope = cursor.read_cell(window, :slope_pct)
    aspect = cursor.read_cell(window, :aspect_deg)
    if not cursor.is_good or at + cursor.at > size { break }

    row = Measurement {
      distance: u32(distance),
      height: i32(height),
      bearing: u16(bearing),
      slope: u16(slope),
      aspect: u16(aspect),
    }

    block.push(row)
    proof {
      survey_text.line_is_found(window, cursor.ends, cursor.at, row)
      survey_text.read_on(text, at, at + cursor.at, added, [row])
    }

    spec added += [row]
    at += cursor.at
  }

  at
}
