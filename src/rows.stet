// The rows of a survey file.
import csv
import decimal
import ./ordinary_rows
import ./survey { Measurement, full_turn, max_distance, max_height, max_slope }
import ./survey_text

// The columns, in their order. The limits are in units of the last decimal place.
pub table Column | places: decimal.Places | low: Int    | high: Int {
  distance_m     | 2                      | 0           | max_distance
  height_m       | 3                      | -max_height | max_height
  bearing_deg    | 1                      | 0           | full_turn
  slope_pct      | 1                      | 0           | max_slope
  aspect_deg     | 1                      | 0           | full_turn
}

pub type RowError = bad_header | not_utf8 | not_csv(csv.ErrorKind) | wrong_size | bad_number(Column)

pub RowError is Shown {
  fn text(self) -> Text {
    match self {
      :bad_header => "expected the header {Column.all.map(column => column.name).join(",")}"
      :not_utf8 => "it isn't UTF-8"
      :not_csv(kind) => "{kind.message()}"
      :wrong_size => "expected {Column.all.size} numbers with commas between them"
      :bad_number(column) => {
        unit = 10.pow(column.places)
        precision = if column is :distance_m { ", in whole centimeters" } else { "" }
        "{column.name} must be a number from {column.low / unit} to {column.high / unit}{precision}"
      }
    }
  }
}

fn cells(line: [u8]) -> List<Text> {
  text = line.utf8() else fail RowError.not_utf8
  found = csv.rows(text, ',') catch e { fail RowError.not_csv(e.kind) }
  [row] = found else fail RowError.wrong_size
  row.map(cell => copy cell.trim())
}

pub fn check_header(line: [u8]) {
  names = cells(line) catch _ { fail RowError.bad_header }
  if names != Column.all.map(column => copy column.name) { fail RowError.bad_header }
}

// Whether a trimmed line is empty, or is a spreadsheet's empty row.
pub fn is_blank(line: [u8]) -> Bool {
  claim result == survey_text.is_blank(line)

  line.is_empty()
    or (line.split(',').all(cell => cell == "" or cell == `""`)
      and line.split(',').count() == Column.all.size)
}

// Rounds halves away from 0. This goes by the digits, since floats could round 12.35 degrees one
// way and its opposite, 192.35, the other.
fn read_rounded(text: Str, places: decimal.Places) -> Int? {
  written = try decimal.split(text)
  (digits, scale) = written.significant()
  if scale + places >= 0 { return decimal.read(text, places) }
  kept = digits.size + scale + places
  if kept < 0 { return 0 }
  truncated = if kept == 0 { 0 } else { try digits.bytes[..kept].to_int() }
  units = try truncated.checked_add(Int(digits[kept] >= '5'))
  if written.is_negative { -units } else { units }
}

// A distance is never rounded, since half a centimeter would go the other way on the walk back.
fn read_cell(cell: Str, column: Column) -> Int {
  // The fast readers are proved to read a cell this way. Here that rests on the decimal library,
  // whose claims don't say enough for a proof.
  tested claim if ordinary_rows.number(cell, column) is some(units) {
    if column.low <= units <= column.high { succeeds and result == units } else { fails }
  }

  number = if column is :distance_m {
    decimal.read(cell, column.places)
  } else {
    read_rounded(cell, column.places)
  }

  if number is some(units) and column.low <= units <= column.high { return units }
  fail RowError.bad_number(column)
}

pub fn read(line: [u8]) -> Measurement {
  [distance, height, bearing, slope, aspect] = cells(line) else fail RowError.wrong_size
  Measurement {
    distance: u32(read_cell(distance, :distance_m)),
    height: i32(read_cell(height, :height_m)),
    bearing: u16(read_cell(bearing, :bearing_deg)),
    slope: u16(read_cell(slope, :slope_pct)),
    aspect: u16(read_cell(aspect, :aspect_deg)),
  }
}
