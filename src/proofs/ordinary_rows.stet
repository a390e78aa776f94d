// Ties a row's meaning to the positions at which a fast reader finds its cells.
part of ordinary_rows

// Whether `text[from..end]` is a number with this value.
pub spec fn has_cell(text: [u8], from: Int, end: Int, column: Column, units: Int) -> Bool {
  opaque

  claim if result { 0 <= from < end <= text.size }

  0 <= from < end <= text.size
    and number(text[from..end], column) == units
    and every i in from..end { '-' <= text[i] <= '9' }
}

pub proof fn cell_is_found(text: [u8], cell: Cell, column: Column) {
  require cell.is_in(text, column)
  claim has_cell(text, cell.from, cell.end, column, cell.units(text, column))

  own = text[cell.from..cell.end]
  moved = Cell {
    from: 0,
    start: cell.start - cell.from,
    point: cell.point - cell.from,
    end: own.size,
  }

  prove own.skip(moved.start, digits) == moved.point
}

// Whether a text starts with this row, whose cells end at `ends`.
pub spec fn has_cells(text: [u8], ends: [Int], row: Measurement) -> Bool {
  ends.size == 5
    and has_cell(text, 0, ends[0], :distance_m, row.distance)
    and text.get(ends[0]) == ','
    and has_cell(text, ends[0] + 1, ends[1], :height_m, row.height)
    and text.get(ends[1]) == ','
    and has_cell(text, ends[1] + 1, ends[2], :bearing_deg, row.bearing)
    and text.get(ends[2]) == ','
    and has_cell(text, ends[2] + 1, ends[3], :slope_pct, row.slope)
    and text.get(ends[3]) == ','
    and has_cell(text, ends[3] + 1, ends[4], :aspect_deg, row.aspect)
}

pub proof fn first_part(line: [u8], from: Int, end: Int) {
  require 0 <= from <= end <= line.size, end == line.size or line[end] == ','
  require every i in from..end { line[i] != ',' }
  claim line[from..].parts(',')
    == [line[from..end]] + if end < line.size { line[end + 1..].parts(',') } else { [] }
}

pub proof fn row_is_found(text: [u8], ends: [Int], row: Measurement) {
  require has_cells(text, ends, row)
  claim is_row(text[..ends[4]], row)
  claim every i in 0..ends[4] { ',' <= text[i] <= '9' }
}

pub proof fn whole_has_eight_digits(text: [u8], cell: Cell, column: Column) {
  require cell.is_in(text, column), cell.point <= cell.start + 8
  claim value_of_digits(text[cell.start..cell.point], 10)
    == 10_000_000 * cell.digit(text, 7)
      + 1_000_000 * cell.digit(text, 6)
      + 100_000 * cell.digit(text, 5)
      + 10_000 * cell.digit(text, 4)
      + 1000 * cell.digit(text, 3)
      + 100 * cell.digit(text, 2)
      + 10 * cell.digit(text, 1)
      + cell.digit(text, 0)
}
