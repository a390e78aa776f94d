// Why the three passes read each line as the row that it spells.
part of vector_rows

spec fn start_of(ends: [u16], line: Int) -> Int { Int(ends.get(line - 1) else 0) }

spec fn is_line(text: [u8], start: Int, end: Int) -> Bool {
  0 <= start < end <= text.size
    and text[end - 1] == '\n'
    and every k in start..end - 1 { text[k] != '\n' }
}

// Whether the first `count` of `ends` are just past the text's first LFs.
spec fn are_line_ends(ends: [u16], count: Int, text: [u8]) -> Bool {
  0 <= count <= ends.size and every line in 0..count {
    is_line(text, start_of(ends, line), ends[line])
      and every earlier in 0..line { ends[earlier] < ends[line] }
  }
}

spec fn are_all_line_ends(ends: [u16], count: Int, text: [u8], seen: Int) -> Bool {
  opaque

  claim if result { are_line_ends(ends, count, text) }

  are_line_ends(ends, count, text)
    and start_of(ends, count) <= seen <= text.size
    and every k in start_of(ends, count)..seen { text[k] != '\n' }
}

// `found` has a bit for each LF from byte `from` on, in the vector that starts at byte `at`.
spec data Scan { text: List<u8>, at: Int, found: u64, from: Int }

spec fn Scan.is_after(self, ends: [u16], count: Int) -> Bool {
  opaque

  0 <= @at <= @from <= @at + row_bytes <= @text.size
    and are_all_line_ends(ends, count, @text, @from)
    and every k in 0..row_bytes {
      has_bit(@found, k) == (@at + k >= @from and @text[@at + k] == '\n')
    }
}

spec fn Scan.next(self) -> Scan {
  if @found == 0 { return self }
  Scan {
    ..self,
    found: masks.clear_first_set_bit(@found),
    from: @at + masks.first_set_bit(@found) + 1,
  }
}

proof fn end_is_noted(scan: Scan, before: [u16], count: Int, ends: [u16], written: Int) {
  require scan.is_after(before, count),
    0 <= count <= written < before.size,
    ends.size == before.size
  require every i in 0..written { ends[i] == before[i] }
  require scan.found == 0 or (written == count and ends[written] == scan.next().from)
  claim scan.next().is_after(ends, count + Int(scan.found != 0))
  claim scan.next().found.count_ones() + Int(scan.found != 0) == scan.found.count_ones()

  prove every line in 0..count + 1 { start_of(ends, line) == start_of(before, line) }
  prove are_all_line_ends(ends, count, scan.text, scan.from)

  if scan.found == 0 { return }
  prove every k in scan.from..scan.next().from - 1 {
    not has_bit(scan.found, k - scan.at) and scan.text[k] != '\n'
  }

  prove is_line(scan.text, start_of(ends, count), ends[count])
  prove are_all_line_ends(ends, count + 1, scan.text, scan.next().from)
}

proof fn scan_is_done(scan: Scan, ends: [u16], count: Int) {
  require scan.is_after(ends, count), scan.found == 0
  claim are_all_line_ends(ends, count, scan.text, scan.at + row_bytes)
}

// Whether each of the first `count` lines is the row that its digits spell, if they spell one.
spec fn are_placed(digits: [u8], ends: [u16], count: Int, text: [u8]) -> Bool {
  opaque

  every line in 0..count {
    every row: Measurement {
      if layouts.spell(digits, digit_count * line, row) { has_row(text, ends, line, row) }
    }
  }
}

spec fn has_row(text: [u8], ends: [u16], line: Int, row: Measurement) -> Bool {
  (start, end) = (start_of(ends, line), start_of(ends, line + 1))
  start <= end <= text.size and spells(text[start..end], [row])
}

proof fn lines_stay_placed(before: [u8], digits: [u8], ends: [u16], count: Int, text: [u8]) {
  require are_placed(before, ends, count, text),
    0 <= digit_count * count <= digits.size,
    before.size == digits.size
  require every k in 0..digit_count * count { digits[k] == before[k] }
  claim are_placed(digits, ends, count, text)
}

proof fn line_is_placed(
  layout: Layout,
  before: [u8],
  digits: [u8],
  ends: [u16],
  line: Int,
  text: [u8],
) {
  spec start = start_of(ends, line)
  spec at = digit_count * line

  require are_placed(before, ends, line, text),
    0 <= at,
    at + digit_count <= digits.size,
    before.size == digits.size
  require every k in 0..at { digits[k] == before[k] }
  require line < ends.size, is_line(text, start, ends[line]), start + row_bytes <= text.size

  spec vector = text[start..start + row_bytes]

  require layout.fits(vector), layout.places(vector, digits[at..at + digit_count])

  claim are_placed(digits, ends, line + 1, text)

  lines_stay_placed(before, digits, ends, line, text)
  prove every row: Measurement {
    if layouts.spell(digits, at, row) { has_row(text, ends, line, row) }
  } by {
    layouts.row_is_placed(layout, vector, ends[line] - start, digits, at, row)
  }
}

// The numbers of four digits that a lane's four pairs spell.
spec fn first_four(pairs: u32) -> Int {
  opaque

  claim 0 <= result <= 101 * 255

  100 * Int(pairs & 255) + Int((pairs >> 8) & 255)
}

spec fn second_four(pairs: u32) -> Int {
  opaque

  claim 0 <= result <= 101 * 255

  100 * Int((pairs >> 16) & 255) + Int(pairs >> 24)
}

spec fn Numbers.are_of(self, digits: [u8], first: Int) -> Bool {
  every k in 0..lanes {
    at = digit_count * (first + k)
    @distance_ends[k] == eight(digits, at)
      and @heights[k] == eight(digits, at + 8)
      and @distance_starts[k] == four(digits, at + 16)
      and @bearings[k] == four(digits, at + 20)
      and @slopes[k] == four(digits, at + 24)
      and @aspects[k] == four(digits, at + 28)
  }
}

spec fn Numbers.has(self, k: Int, row: Measurement) -> Bool {
  require 0 <= k < lanes

  height = Int(@heights[k])
  row.distance == 100_000_000 * Int(@distance_starts[k]) + @distance_ends[k]
    and row.height == (if height >= negative { negative - height } else { height })
    and row.bearing == @bearings[k]
    and row.slope == @slopes[k]
    and row.aspect == @aspects[k]
}

proof fn block_is_read(
  digits: [u8],
  ends: [u16],
  count: Int,
  text: [u8],
  rows: [Measurement],
  done: Int,
) {
  require are_line_ends(ends, count, text),
    are_placed(digits, ends, count, text),
    0 <= done <= rows.size <= count
  require every i, row in rows { layouts.spell(digits, digit_count * i, row) }
  decreases done
  claim start_of(ends, done) <= text.size and spells(text[..start_of(ends, done)], rows[..done])

  if done == 0 { return }
  block_is_read(digits, ends, count, text, rows, done - 1)
  survey_text.read_on(text, start_of(ends, done - 1), ends[done - 1], rows[..done - 1], [
    rows[done - 1],
  ])
}
