// A row's layout is where its digits and its punctuation are. A survey's rows come in few layouts,
// so what's worked out once for each lets one shuffle put all of a row's digits in their places.
import ./rows { Column }

// A row has to fit in one vector, with its line ending.
pub const row_bytes = 64

// A row's digits, once they're in their places. Each number has leading zeros, and is in its
// column's units.
//
//     0..8    the distance's last eight digits
//     8..16   the height, whose first digit is 1 if it's negative
//     16..20  the distance's first digits
//     20..32  the bearing, the slope and the aspect, with four digits each
pub const digit_count = 32

const sign_place = 8

// Where each digit of a column goes, from its last to its first.
table places_of(column: Column) -> [u8] {
  :distance_m  => [7, 6, 5, 4, 3, 2, 1, 0, 19, 18]
  :height_m    => [15, 14, 13, 12, 11, 10, 9]
  :bearing_deg => [23, 22, 21, 20]
  :slope_pct   => [27, 26, 25, 24]
  :aspect_deg  => [31, 30, 29, 28]
}

// A row has this layout if each byte is from `least` to `least + spread`. Subtracting `least` then
// leaves each digit's value, and 0 for punctuation. `picks` says which of those goes in each place.
pub data Layout {
  least: [u8; row_bytes] = [0; row_bytes],
  spread: [u8; row_bytes] = [255; row_bytes],
  picks: [u8; digit_count],
  sign: [u8; digit_count] = [0; digit_count],
}

const digits = ascii_set("0123456789")

// Returns the layout of a line, with its ending. There's none unless it's five plain decimals,
// whose digits all have a place and need no rounding.
pub fn Layout.of(line: [u8]) -> Layout? {
  if line.size > row_bytes or not line.ends_with("\n") { return none }

  // A place with no digit picks the line ending, and so gets a 0.
  var layout = Layout { picks: [u8(line.size - 1); digit_count] }, at: Size = 0
  for column in Column.all {
    if column.low < 0 and line[at] == '-' {
      layout.sign[sign_place] = 1
      at += 1
    }

    point = line.skip(at, digits)
    end = if line[point] == '.' { line.skip(point + 1, digits) } else { point }
    (whole, fraction, places) = (point - at, max(end - point - 1, 0), places_of(column))
    if whole == 0 or whole + column.places > places.size or fraction > column.places { return none }
    for i in 0..whole { layout.picks[places[column.places + i]] = u8(point - 1 - i) }
    for i in 0..fraction {
      layout.picks[places[column.places - 1 - i]] = u8(point + 1 + i)
    }

    is_last = column is :aspect_deg
    if not (if is_last { line[end..] is ['\n'] | ['\r', '\n'] } else { line[end] == ',' }) {
      return none
    }

    at = end + 1
  }

  for i, byte in line {
    (layout.least[i], layout.spread[i]) = if byte.is_digit() { ('0', 9) } else { (byte, 0) }
  }

  layout
}
