// A fast path for the rows that instruments write: five unquoted decimals, with at most eight
// digits before each point. It gives up on anything else, and leaves that row to `rows.read`.
import masks
import ./rows { Column }
import ./survey { Block, Measurement, block_rows }

// A row has to end within `row_bytes`. The rest of its window is slack for loads of eight bytes.
const row_bytes = 64
const window_bytes = 80

// `marks` has a bit for each byte from `at` on that isn't a digit. A misfit only clears `is_good`,
// so that a row takes few branches.
type Cursor { marks: u64, at: Int = 0, is_good: Bool = true }

// Returns where the next byte that isn't a digit is, or `row_bytes` if there's none, and passes it.
inline fn Cursor.next_mark(edit self) -> Int {
  mark = masks.first_set_bit(@marks)
  @marks = masks.clear_first_set_bit(@marks)
  @at = mark + 1
  mark
}

// Returns the number in the first `count` bytes of a word, if that's 1 to 8. Each product joins
// neighbors: digits into pairs, pairs into fours, and then the two fours.
inline fn digits_value(word: u64, count: Int) -> Int {
  digits = (word & 0x0f0f_0f0f_0f0f_0f0f) <<% ((64 - 8 * count) & 63)
  pairs = ((digits *% (1 + (10 << 8))) >> 8) & 0x00ff_00ff_00ff_00ff
  fours = ((pairs *% (1 + (100 << 16))) >> 16) & 0x0000_ffff_0000_ffff
  Int((fours *% (1 + (10_000 << 32))) >> 32)
}

// Reads a number in its column's units, and the comma or line ending after it.
inline fn Cursor.read_cell(edit self, window: [u8], column: Column) -> Int {
  require window.size == window_bytes

  is_negative = column.low < 0 and window[@at] == '-'
  if is_negative { _ = @next_mark() }
  start = @at
  var end = @next_mark()
  @is_good &= (start < end) & (end <= start + 8)
  var units = digits_value(window.load_le64(start), end - start)

  fraction = end + 1
  if window[end] == '.' { end = @next_mark() }
  for place in 0..column.places {
    units = 10 * units + if fraction + place < end { Int(window[fraction + place] & 15) } else { 0 }
  }

  if fraction + column.places < end {
    @is_good &= column is not :distance_m
    units += Int(window[fraction + column.places] >= '5')
  }

  if is_negative { units = -units }
  if column is :aspect_deg {
    if window[end] == '\r' { @at += 1 }
    @is_good &= (window[@at - 1] == '\n') & (end < row_bytes)
  } else {
    @is_good &= window[end] == ','
  }

  @is_good &= (column.low <= units) & (units <= column.high)
  units
}

// Adds the rows in the first `size` bytes of `text`, for as long as they suit and there's
// room, and returns their size in bytes.
pub simd fn read(text: [u8], size: Size, edit block: Block) -> Size {
  var at: Size = 0
  while at < size and at + window_bytes <= text.size and block.size < block_rows {
    window = text[at..at + window_bytes]
    var cursor = Cursor { marks: masks.bitmask_x64(k => not window[k].is_digit()) }
    distance = cursor.read_cell(window, :distance_m)
    height = cursor.read_cell(window, :height_m)
    bearing = cursor.read_cell(window, :bearing_deg)
    slope = cursor.read_cell(window, :slope_pct)
    aspect = cursor.read_cell(window, :aspect_deg)
    if not cursor.is_good or at + cursor.at > size { break }

    block.push(Measurement {
      distance: u32(distance),
      height: i32(height),
      bearing: u16(bearing),
      slope: u16(slope),
      aspect: u16(aspect),
    })

    at += cursor.at
  }

  at
}
