// Reads CSV through the library, but by this program's rules: each row is one line, a line that's
// all spaces is blank, and the spaces around a heading don't count.
import csv
import masks
import unicode

const block_bytes = 64

inline fn is_quote_or_lf(byte: u8) -> Bool { (byte == '"') | (byte == '\n') }

// Returns where the first LF inside quotes is.
simd fn find_quoted_lf(text: [u8]) -> Size? {
  var is_quoted = false
  for block in 0..text.size by block_bytes {
    var marks = if block + block_bytes <= text.size {
      masks.bitmask_x64(k => is_quote_or_lf(text[block + k]))
    } else {
      masks.bitmask_x64(k => block + k < text.size and is_quote_or_lf(text[block + k]))
    }

    while marks != 0 {
      at = block + masks.first_set_bit(marks)
      marks = masks.clear_first_set_bit(marks)
      if is_quoted & (text[at] == '\n') { return at }
      is_quoted = is_quoted != (text[at] == '"')
    }
  }

  none
}

// Returns the text for the CSV library to read. That would let an open quote run on into later
// lines, so the text stops at the end of such a line, which it then has to refuse. And it only
// skips a line that's empty, so one that's all spaces is emptied.
fn one_row_per_line(text: Str) -> Text {
  end = find_quoted_lf(text) else text.size
  var lines = ""
  lines.reserve(end)
  for line in text[..end].trim_prefix("\u{feff}").split_inclusive('\n') {
    lines.add(if line.is_blank() { "\n" } else { line })
  }

  lines
}

// Refuses a repeated heading. The CSV library compares headings with the spaces around them, so it
// would miss some. It could also refuse two that are all spaces, so those are emptied.
fn with_distinct_headings(take lines: Text) -> Text {
  var header = csv.reader(lines, ','), seen = Set<Text>(), emptied = List<csv.Change>()
  _ = header.next()
  for column, cell in header.row {
    if cell.is_empty() { continue }
    heading = unicode.trim(cell)
    if heading.is_empty() {
      emptied.push(:set(header.row_number, column, ""))
    } else if not seen.add(heading) {
      fail csv.ParseError { line: header.line, kind: :duplicate_column }
    }
  }

  if emptied.size < 2 { return lines }
  csv.with_changes(lines, csv.Writer.for_programs(','), emptied) catch csv.MissingRow(_) {
    panic("the header was just read")
  }
}

pub fn decode<Row: csv.Csv + Owned>(text: Str) -> List<Row> {
  lines = with_distinct_headings(one_row_per_line(text))
  csv.decode<Row>(lines, ',', csv.RecordOptions { trim_cells: true })
}
