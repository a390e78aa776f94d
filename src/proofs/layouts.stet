// Why a row that fits a layout has the numbers that its placed digits spell.
part of layouts

spec fn owner(place: Int) -> Column? {
  match place {
    0..=7 | 18 | 19 => :distance_m
    9..=15 => :height_m
    20..=23 => :bearing_deg
    24..=27 => :slope_pct
    28..=31 => :aspect_deg
    else => none
  }
}

// The power of ten that the digit in a place stands for.
spec fn power_at(place: Int) -> Int {
  match place {
    0..=7 => 5 - place
    9..=15 => 12 - place
    18 | 19 => 25 - place
    20..=23 => 22 - place
    24..=27 => 26 - place
    else => 30 - place
  }
}

spec fn most_whole_digits(column: Column) -> Int {
  match column {
    :distance_m => 8
    :height_m => 4
    else => 3
  }
}

spec fn start_after(cells: [Cell], count: Int) -> Int {
  if cells.get(count - 1) is some(cell) { cell.end + 1 } else { 0 }
}

// Whether these are the first cells of a line that's `size` bytes long.
spec fn are_cells(text: [u8], cells: [Cell], size: Int) -> Bool {
  every column: Column {
    if cells.get(Int(column)) is some(cell) {
      cell.from == start_after(cells, Int(column)) and is_cell(text, cell, column, size)
    }
  }
}

spec fn is_cell(text: [u8], cell: Cell, column: Column, size: Int) -> Bool {
  opaque

  cell.is_in(text, column)
    and cell.end < size
    and cell.end <= cell.point + 1 + column.places
    and cell.point - cell.start <= most_whole_digits(column)
    and if column is :aspect_deg {
      survey_text.has_ending(text, cell.end, size)
    } else {
      text.get(cell.end) == ','
    }
}

spec fn has_shape(text: [u8], cells: [Cell], size: Int) -> Bool {
  0 < size <= row_bytes and cells.size == 5 and are_cells(text, cells, size)
}

spec fn are_bounds(least: [u8; row_bytes], spread: [u8; row_bytes], line: [u8]) -> Bool {
  line.size <= row_bytes and every k, byte in line {
    if '0' <= byte <= '9' {
      least[k] == '0' and spread[k] == 9
    } else {
      least[k] == byte and spread[k] == 0
    }
  }
}

spec fn are_picks(
  picks: [u8; digit_count],
  sign: [u8; digit_count],
  cells: [Cell],
  size: Int,
) -> Bool {
  is_negative = cells.size > 1 and cells[1].start > cells[1].from
  every k in 0..digit_count {
    sign[k] == Int(k == sign_place and is_negative)
      and picks[k]
        == if owner(k) is some(column) and cells.get(Int(column)) is some(cell) {
          cell.position(power_at(k)) else (size - 1)
        } else {
          size - 1
        }
  }
}

// The number that some neighboring places spell.
pub spec fn two(placed: [u8], at: Int) -> Int {
  opaque

  claim 0 <= result < 256

  if 0 <= at < placed.size - 1 { (10 * Int(placed[at]) + placed[at + 1]) % 256 } else { 0 }
}

pub spec fn four(placed: [u8], at: Int) -> Int { 100 * two(placed, at) + two(placed, at + 2) }

pub spec fn eight(placed: [u8], at: Int) -> Int { 10_000 * four(placed, at) + four(placed, at + 4) }

// Whether the places from `at` on spell this row.
pub spec fn spell(placed: [u8], at: Int, row: Measurement) -> Bool {
  height = eight(placed, at + 8)
  row.distance == 100_000_000 * four(placed, at + 16) + eight(placed, at)
    and row.height == (if height >= 10_000_000 { 10_000_000 - height } else { height })
    and row.bearing == four(placed, at + 20)
    and row.slope == four(placed, at + 24)
    and row.aspect == four(placed, at + 28)
}

proof fn row_has_shape(layout: Layout, text: [u8]) {
  require layout.fits(text)
  claim text.size == row_bytes and has_shape(text, layout.cells, layout.line.size)
}

spec fn digit_for(layout: Layout, text: [u8], k: Int) -> Int {
  column =
    owner(k) else return Int(k == sign_place and layout.cells[1].start > layout.cells[1].from)
  layout.cells[Int(column)].digit(text, power_at(k))
}

proof fn digit_is_placed(layout: Layout, text: [u8], placed: [u8], k: Int) {
  require layout.fits(text), layout.places(text, placed), 0 <= k < digit_count
  claim k < placed.size and placed[k] == digit_for(layout, text, k) and placed[k] <= 9
}

proof fn four_are_placed(layout: Layout, text: [u8], placed: [u8], at: Int, k: Int) {
  require 0 <= at, at + digit_count <= placed.size, 0 <= k <= digit_count - 4
  require layout.fits(text), layout.places(text, placed[at..at + digit_count])

  spec rest = 100 * digit_for(layout, text, k + 1)
    + 10 * digit_for(layout, text, k + 2)
    + digit_for(layout, text, k + 3)
  claim four(placed, at + k) == 1000 * digit_for(layout, text, k) + rest and 0 <= rest < 1000
  claim 0 <= four(placed, at + k) < 10_000

  digit_is_placed(layout, text, placed[at..at + digit_count], k)
}

// `text` is a vector's worth of bytes, whose first line is `size` of them.
pub proof fn row_is_placed(
  layout: Layout,
  text: [u8],
  size: Int,
  placed: [u8],
  at: Int,
  row: Measurement,
) {
  require 0 <= at, at + digit_count <= placed.size, spell(placed, at, row)
  require layout.fits(text), layout.places(text, placed[at..at + digit_count])
  require size > 0,
    size > text.size or text[size - 1] == '\n',
    every k in 0..min(size - 1, text.size) { text[k] != '\n' }
  claim size <= text.size and survey_text.spells(text[..size], [row])

  row_has_shape(layout, text)
  cells = layout.cells
  prove every column: Column {
    cell = cells[Int(column)]
    ordinary_rows.has_cell(text, cell.from, cell.end, column, ordinary_rows.value(row, column))
  } by {
    cell_is_placed(layout, text, placed, at, row, column)
  }

  ends = [cells[0].end, cells[1].end, cells[2].end, cells[3].end, cells[4].end]
  survey_text.line_is_found(text, ends, size, row)
}

proof fn cell_is_placed(
  layout: Layout,
  text: [u8],
  placed: [u8],
  at: Int,
  row: Measurement,
  column: Column,
) {
  spec cell = layout.cells[Int(column)]

  require 0 <= at, at + digit_count <= placed.size, spell(placed, at, row)
  require layout.fits(text), layout.places(text, placed[at..at + digit_count])

  claim ordinary_rows.has_cell(text, cell.from, cell.end, column, ordinary_rows.value(row, column))

  prove is_cell(text, cell, column, layout.line.size)
  ordinary_rows.cell_is_found(text, cell, column)
  ordinary_rows.whole_has_eight_digits(text, cell, column)
  if column is :distance_m {
    four_are_placed(layout, text, placed, at, 0)
    four_are_placed(layout, text, placed, at, 4)
    four_are_placed(layout, text, placed, at, 16)
  } else if column is :height_m {
    four_are_placed(layout, text, placed, at, 8)
    four_are_placed(layout, text, placed, at, 12)
  } else {
    four_are_placed(layout, text, placed, at, 12 + 4 * Int(column))
  }

  prove cell.digit(text, -1 - column.places) == 0
}
