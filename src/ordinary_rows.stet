// What the rows that instruments write mean, for proofs. Each fast reader is proved to read them
// this way. None of this is compiled.
part proofs/ordinary_rows

import ./rows { Column }
import ./survey { Measurement }

const digits = ascii_set("0123456789")

// Whether a line is five cells with commas between them, which have these values.
pub spec fn is_row(line: [u8], row: Measurement) -> Bool {
  opaque

  cells = line.parts(',')
  cells.size == 5
    and every column: Column { number(cells[Int(column)], column) == value(row, column) }
}

pub spec fn value(row: Measurement, column: Column) -> Int {
  match column {
    :distance_m => row.distance
    :height_m => row.height
    :bearing_deg => row.bearing
    :slope_pct => row.slope
    :aspect_deg => row.aspect
  }
}

// The value of a cell such as 12 or -3.25, in its column's units.
pub spec fn number(text: [u8], column: Column) -> Int? {
  opaque

  start = Int(text.get(0) == '-')
  cell = Cell { from: 0, start, point: text.skip(start, digits), end: text.size }
  if cell.is_in(text, column) { cell.units(text, column) } else { none }
}

// Where a number's sign, its first digit, its decimal point and its end are, or would be.
pub spec data Cell { from: Int, start: Int, point: Int, end: Int }

pub spec fn Cell.is_in(self, text: [u8], column: Column) -> Bool {
  0 <= @from <= @start < @point <= @end <= text.size
    and (@start == @from or (@start == @from + 1 and text[@from] == '-' and column is :height_m))
    and (every i in @start..@end {
      if i == @point { text[i] == '.' } else { '0' <= text[i] <= '9' }
    })
    and (column is not :distance_m or @end <= @point + 3)
}

// Halves are rounded away from 0.
pub spec fn Cell.units(self, text: [u8], column: Column) -> Int {
  require 0 <= @start <= @point <= @end <= text.size

  whole = value_of_digits(text[@start..@point], 10)
  tenths = 10 * whole + @digit(text, -1)
  hundredths = 10 * tenths + @digit(text, -2)
  units = match column {
    :distance_m => hundredths
    :height_m => 10 * hundredths + @digit(text, -3) + Int(@digit(text, -4) >= 5)
    else => tenths + Int(@digit(text, -2) >= 5)
  }

  if @start > @from { -units } else { units }
}

// Where the digit for a power of ten is, if it's written.
pub spec fn Cell.position(self, power: Int) -> Int? {
  at = if power >= 0 { @point - 1 - power } else { @point - power }
  if @start <= at < @end { at } else { none }
}

pub spec fn Cell.digit(self, text: [u8], power: Int) -> Int {
  opaque

  if @position(power) is some(at) and 0 <= at < text.size { Int(text[at]) - 48 } else { 0 }
}
