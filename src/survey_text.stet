// What it means to have read a survey's text with no row skipped. None of this is compiled.
import ./ordinary_rows
import ./rows
import ./survey { Measurement }
import ./text_lines

// Whether each line that isn't blank is a good row, and `taken` has just those, in order.
pub spec fn spells(text: [u8], taken: [Measurement]) -> Bool {
  opaque

  filled = filled_lines(text)
  filled.size == taken.size and every i in 0..taken.size { reads_as(filled[i], taken[i]) }
}

pub spec fn filled_lines(text: [u8]) -> [List<u8>] {
  opaque

  text_lines.of(text).flat_map(line => unless_blank(line))
}

pub spec fn unless_blank(line: [u8]) -> [List<u8>] {
  opaque

  if is_blank(line.trim()) { [] } else { [line.trim()] }
}

// Whether a line has nothing in it, or has five cells with nothing in them.
pub spec fn is_blank(line: [u8]) -> Bool {
  opaque

  cells = line.parts(',')
  line.size == 0 or (cells.size == 5 and every cell in cells { cell == "" or cell == `""` })
}

pub spec fn reads_as(line: [u8], row: Measurement) -> Bool {
  opaque

  ordinary_rows.is_row(line, row)
    or (line.size <= Size.max_items() and rows.read(line) returns plain and plain == row)
}

// Whether `after` is `before`, with the rows in the first `size` bytes of the text.
pub spec fn is_read(text: [u8], size: Int, before: [Measurement], after: [Measurement]) -> Bool {
  0 <= size <= text.size
    and before.size <= after.size
    and after[..before.size] == before
    and spells(text[..size], after[before.size..])
}

pub proof fn join(a: [u8], b: [u8], first: [Measurement], second: [Measurement]) {
  require spells(a, first), spells(b, second), text_lines.are_whole(a) or b.size == 0
  claim spells(a + b, first + second)

  text_lines.join(a, b)
}

pub proof fn read_on(text: [u8], at: Int, end: Int, first: [Measurement], second: [Measurement]) {
  require 0 <= at <= end <= text.size, at == 0 or at == end or text[at - 1] == '\n'
  require spells(text[..at], first), spells(text[at..end], second)
  claim spells(text[..end], first + second)

  join(text[..at], text[at..end], first, second)
}

// Whether `text[end..size]` is an LF or a CR LF.
pub spec fn has_ending(text: [u8], end: Int, size: Int) -> Bool {
  text.get(size - 1) == '\n' and size == end + 1 + Int(text.get(end) == '\r')
}

pub proof fn line_is_found(text: [u8], ends: [Int], size: Int, row: Measurement) {
  require ordinary_rows.has_cells(text, ends, row), has_ending(text, ends[4], size)
  claim spells(text[..size], [row])

  ordinary_rows.row_is_found(text, ends, row)
  prove text[..size - 1].trim() == text[..ends[4]]
  prove not is_blank(text[..ends[4]])
}
