// The fastest path, for rows that have a layout. It goes over a block's worth of lines three times:
// to find where they end, to put each one's digits in their places, and to turn those into numbers.
part proofs/vector_rows

import masks
import ./layouts { Layout, digit_count, eight, four, row_bytes, two }
import ./survey {
  Block, Measurement, RowCount, block_rows, full_turn, lanes, max_distance, max_height, max_slope,
}
import ./survey_text { spells }

// Lines that are longer than a vector have no layout, so a block's lines end within this many
// bytes.
const window_bytes = block_rows * row_bytes

const slot_bits = 14

// A survey that leaves off trailing zeros has some hundreds. Past this many, the oldest is
// replaced.
const max_layouts = 1024

type LayoutNumber = u16 where it < max_layouts

// Some bytes fit any layout at all, so even one that hasn't been learned yet has to be real.
const shortest = Layout.of("0,0,0,0,0\n") else panic("it's a row")

// A slot holds the position in `layouts` of the last one whose punctuation hashed to it. That's
// only a guess, as each row is checked against its layout.
pub type VectorReader {
  layouts: [Layout; max_layouts] = [shortest; max_layouts],
  digits: [u8; block_rows * digit_count] = [0; block_rows * digit_count],
  slots: [LayoutNumber; 1 << slot_bits] = [0; 1 << slot_bits],
  line_ends: [u16; block_rows + row_bytes] = [0; block_rows + row_bytes],
  newest_layout: LayoutNumber = 0,
}

pub fn VectorReader.new() -> VectorReader { VectorReader {} }

// Notes where each line ends, just past its LF, and returns how many it found.
inline fn VectorReader.find_lines(edit self, text: [u8], size: Size) -> RowCount {
  claim are_line_ends(@line_ends, result, text) and start_of(@line_ends, result) <= size

  // A row's vector starts before its line's end, so this leaves room for it.
  end = min(min(size, window_bytes), text.size - 2 * row_bytes)
  var count: Size = 0
  spec var seen = 0
  for at in 0..end by row_bytes {
    invariant seen == at and are_all_line_ends(@line_ends, count, text, seen)

    var found = masks.bitmask_x64(k => text[at + k] == '\n')
    more = found.count_ones()
    spec var scan = Scan { text, at, found, from: at }
    spec var ends = @line_ends

    // Most vectors have one or two, and it's quicker to note two than to ask which.
    @line_ends[count] = u16(at + masks.first_set_bit(found) + 1)
    proof end_is_noted(scan, ends, count, @line_ends, count)
    spec scan = scan.next()
    spec ends = @line_ends
    found = masks.clear_first_set_bit(found)
    @line_ends[count + 1] = u16(at + masks.first_set_bit(found) + 1)
    proof end_is_noted(scan, ends, count + min(more, 1), @line_ends, count + 1)
    spec scan = scan.next()
    spec ends = @line_ends
    if more > 2 {
      var next = count + 2
      found = masks.clear_first_set_bit(found)
      while found != 0 {
        invariant scan.text == text and scan.at == at and scan.found == found and ends == @line_ends
        invariant scan.is_after(@line_ends, next) and next + found.count_ones() == count + more

        @line_ends[next] = u16(at + masks.first_set_bit(found) + 1)
        proof end_is_noted(scan, ends, next, @line_ends, next)
        spec scan = scan.next()
        spec ends = @line_ends
        (next, found) = (next + 1, masks.clear_first_set_bit(found))
      }
    }

    count += more
    proof scan_is_done(scan, @line_ends, count)
    spec seen += row_bytes
    if count >= block_rows { break }
  }

  while count > 0 and @line_ends[count - 1] > size { count -= 1 }

  min(count, block_rows)
}

// Hashes the punctuation in the first `size` bytes of a row.
inline fn slot_of(row: [u8; row_bytes], size: Int) -> Int {
  marks = masks.bitmask_x64(k => row[k] < '0') <<% (-size & 63)
  Int((marks *% 0x9e37_79b9_7f4a_7c15) >> (64 - slot_bits))
}

inline fn row_at(text: [u8], at: Size) -> [u8; row_bytes] {
  require at + row_bytes <= text.size
  claim result == text[at..at + row_bytes]

  var row = [u8(0); row_bytes]
  for k in 0..row_bytes { row[k] = text[at + k] }
  row
}

inline fn VectorReader.start_of(self, line: RowCount) -> Size {
  if line == 0 { 0 } else { @line_ends[line - 1] }
}

// Puts the digits of lines `from..to` in their places, and returns the first whose layout isn't
// known.
inline fn VectorReader.place_digits(
  edit self,
  text: [u8],
  from: RowCount,
  to: RowCount,
) -> RowCount {
  proved require from <= to,
    are_line_ends(@line_ends, to, text),
    are_placed(@digits, @line_ends, from, text)
  claim result <= to
    and @line_ends == old @line_ends
    and are_placed(@digits, @line_ends, result, text)

  var start = @start_of(from)
  for line in from..to {
    invariant @line_ends == old @line_ends
      and start == start_of(@line_ends, line)
      and are_placed(@digits, @line_ends, line, text)

    spec before = @digits
    (row, end) = (row_at(text, start), Int(@line_ends[line]))
    layout = @layouts[@slots[slot_of(row, end - start)]]
    var values = [u8(0); row_bytes], placed = [u8(0); digit_count]
    for k in 0..row_bytes { values[k] = row[k] -% layout.least[k] }
    if masks.bitmask_x64(k => values[k] > layout.spread[k]) != 0 { return line }

    for k in 0..digit_count { placed[k] = values[layout.picks[k] & 63] | layout.sign[k] }
    for k in 0..digit_count { @digits[digit_count * line + k] = placed[k] }
    prove layout.fits(row) and layout.places(row, placed)
    proof line_is_placed(layout, before, @digits, @line_ends, line, text)
    start = end
  }

  to
}

// Returns false if the line has no layout.
fn VectorReader.learn(edit self, text: [u8], line: RowCount) -> Bool {
  claim @line_ends == old @line_ends and @digits == old @digits

  (start, end) = (@start_of(line), Int(@line_ends[line]))
  layout = Layout.of(text[start..end]) else return false
  @newest_layout = (@newest_layout + 1) % max_layouts
  @layouts[@newest_layout] = layout
  @slots[slot_of(row_at(text, start), end - start)] = @newest_layout
  true
}

// Joins neighboring digits. The product's high byte is ten times the first, plus the second.
inline fn joined_at(digits: [u8], at: Size) -> [u16; 2 * lanes] {
  require at + row_bytes <= digits.size
  claim every k in 0..2 * lanes { result[k] >> 8 == two(digits, at + 2 * k) }

  var joined = [u16(0); 2 * lanes]
  for k in 0..2 * lanes { joined[k] = digits.load_le16(at + 2 * k) *% (1 + (10 << 8)) }
  joined
}

// Returns the digits of four rows, joined in pairs. Each row has four lanes, of four pairs each.
inline fn pairs_at(digits: [u8], at: Size) -> [u32; lanes] {
  require at + 2 * row_bytes <= digits.size
  claim every k in 0..lanes {
    first_four(result[k]) == four(digits, at + 8 * k)
      and second_four(result[k]) == four(digits, at + 8 * k + 4)
  }

  (first, second) = (joined_at(digits, at), joined_at(digits, at + row_bytes))
  var bytes = [u8(0); 64], words = [u32(0); lanes]
  for k in 0..64 {
    bytes[k] = u8((if k < 32 { first[k] } else { second[k - 32] }) >> 8)
  }

  prove every k in 0..64 { bytes[k] == two(digits, at + 2 * k) }
  for k in 0..lanes { words[k] = bytes.load_le32(4 * k) }
  words
}

// Returns every other lane of two vectors, starting from lane 0 or 1.
inline fn alternate(a: [u32; lanes], b: [u32; lanes], from: Int) -> [u32; lanes] {
  claim every k in 0..lanes {
    (if k < 8 { a.get(2 * k + from) } else { b.get(2 * k - lanes + from) }) == result[k]
  }

  var picked = [u32(0); lanes]
  for k in 0..lanes {
    picked[k] = if k < 8 { a[2 * k + from] } else { b[2 * k - lanes + from] }
  }

  picked
}

// Joins each lane's four pairs of digits into two numbers of four digits.
inline fn fours_of(pairs: [u32; lanes]) -> [i16; 2 * lanes] {
  claim every k in 0..lanes {
    result[2 * k] == first_four(pairs[k]) and result[2 * k + 1] == second_four(pairs[k])
  }

  var bytes = [u8(0); 64], fours = [i16(0); 2 * lanes]
  for k in 0..64 { bytes[k] = u8.wrap(pairs[k / 4] >> (8 * (k % 4))) }
  for k in 0..2 * lanes { fours[k] = i16(bytes[2 * k]) * 100 + i16(bytes[2 * k + 1]) }
  fours
}

inline fn eights_of(pairs: [u32; lanes]) -> [u32; lanes] {
  claim every k in 0..lanes {
    result[k] == 10_000 * first_four(pairs[k]) + second_four(pairs[k])
  }

  fours = fours_of(pairs)
  var eights = [u32(0); lanes]
  for k in 0..lanes {
    eights[k] = u32.wrap(i32(fours[2 * k]) * 10_000 + i32(fours[2 * k + 1]))
  }

  eights
}

// Returns the first and the second number of four digits in each lane.
inline fn halves_of(pairs: [u32; lanes]) -> ([u32; lanes], [u32; lanes]) {
  claim every k in 0..lanes {
    result.0[k] == first_four(pairs[k]) and result.1[k] == second_four(pairs[k])
  }

  fours = fours_of(pairs)
  var first = [u32(0); lanes], second = [u32(0); lanes]
  for k in 0..lanes { first[k] = u16.wrap(fours[2 * k]) }
  for k in 0..lanes { second[k] = u16.wrap(fours[2 * k + 1]) }
  (first, second)
}

inline fn all_below(row: [u32; lanes], limit: u32) -> Bool {
  claim if result {
    every k in 0..lanes { row[k] < limit }
  }

  masks.bitmask_x16(k => row[k] >= limit) == 0
}

// What a height's sign adds to it.
const negative = 10_000_000

inline fn without_signs(heights: [u32; lanes]) -> [u32; lanes] {
  claim every k in 0..lanes {
    result[k] == if heights[k] >= negative { heights[k] - negative } else { heights[k] }
  }

  var sizes = [u32(0); lanes]
  for k in 0..lanes { sizes[k] = min(heights[k], heights[k] -% negative) }
  sizes
}

// The numbers in `lanes` rows.
data Numbers {
  distance_starts: [u32; lanes],
  distance_ends: [u32; lanes],
  heights: [u32; lanes],
  bearings: [u32; lanes],
  slopes: [u32; lanes],
  aspects: [u32; lanes],
}

inline fn Numbers.of(digits: [u8], first: Size) -> Numbers {
  require first + lanes <= block_rows, digits.size == block_rows * digit_count
  claim result.are_of(digits, first)

  var rows = [[u32(0); lanes]; 4]
  for j in 0..4 { rows[j] = pairs_at(digits, digit_count * (first + 4 * j)) }
  (even_low, even_high) = (alternate(rows[0], rows[1], 0), alternate(rows[2], rows[3], 0))
  (odd_low, odd_high) = (alternate(rows[0], rows[1], 1), alternate(rows[2], rows[3], 1))
  distance_ends = eights_of(alternate(even_low, even_high, 0))
  heights = eights_of(alternate(odd_low, odd_high, 0))
  (distance_starts, bearings) = halves_of(alternate(even_low, even_high, 1))
  (slopes, aspects) = halves_of(alternate(odd_low, odd_high, 1))

  Numbers { distance_starts, distance_ends, heights, bearings, slopes, aspects }
}

// Returns false, and stores nothing, if any number is out of its range.
fn Numbers.store(self, first: Size, edit block: Block) -> Bool {
  require first + lanes <= block_rows
  claim block.size == old block.size
    and every row in 0..first { block.at(row) == (old block).at(row) }
  claim if result {
    every k in 0..lanes { @has(k, block.at(first + k)) }
  }

  is_good = all_below(@distance_starts, max_distance / 100_000_000)
    and all_below(@distance_ends, 100_000_000)
    and all_below(without_signs(@heights), max_height + 1)
    and all_below(@bearings, full_turn + 1)
    and all_below(@slopes, max_slope + 1)
    and all_below(@aspects, full_turn + 1)
  if not is_good { return false }

  for k in 0..lanes {
    block.distances[first + k] = @distance_starts[k] * 100_000_000 + @distance_ends[k]
  }

  for k in 0..lanes {
    height = i32(@heights[k])
    block.heights[first + k] = if height >= negative { negative - height } else { height }
  }

  for k in 0..lanes { block.bearings[first + k] = u16(@bearings[k]) }
  for k in 0..lanes { block.slopes[first + k] = u16(@slopes[k]) }
  for k in 0..lanes { block.aspects[first + k] = u16(@aspects[k]) }
  true
}

// Fills an empty block with the rows in the first `size` bytes of `text`, for as long as they suit,
// and returns their size in bytes.
pub simd fn VectorReader.read(edit self, text: [u8], size: Size, edit block: Block) -> Size {
  require block.size == 0
  claim result <= min(size, text.size) and (result == 0 or text[result - 1] == '\n')
  claim survey_text.is_read(text, result, [], block.rows())

  lines = @find_lines(text, size)
  var rows: RowCount = 0
  loop {
    rows = @place_digits(text, rows, lines)
    if rows == lines or not @learn(text, rows) { break }
  }

  spec before = @digits
  @digits[digit_count * rows..digit_count * rows.round_up(lanes)].fill(0)
  proof lines_stay_placed(before, @digits, @line_ends, rows, text)
  for first in 0..rows by lanes {
    invariant block.size == min(first, rows)
    invariant every row in 0..block.size {
      layouts.spell(@digits, digit_count * row, block.at(row))
    }

    if not Numbers.of(@digits, first).store(first, edit block) { break }
    block.size = min(first + lanes, rows)
  }

  proof block_is_read(@digits, @line_ends, rows, text, block.rows(), block.size)
  @start_of(block.size)
}
