// A row's layout is where its digits and its punctuation are. A survey's rows come in few layouts,
// so what's worked out once for each lets one shuffle put all of a row's digits in their places.
part proofs/layouts

import ./ordinary_rows { Cell }
import ./rows { Column }
import ./survey { Measurement }
import ./survey_text

// A row has to fit in one vector, with its line ending.
pub const row_bytes = 64

// A row's digits, once they're in their places. Each number has leading zeros, and is in its
// column's units.
//
//     0..8    the distance's last eight digits
//     8..16   the height, whose first digit is 1 if it's negative
//     16..20  the distance's first digits
//     20..32  the bearing, the slope and the aspect, with four digits each
pub const digit_count = 32

const sign_place = 8

// Where each digit of a column goes, from its last to its first.
table places_of(column: Column) -> [u8] {
  :distance_m  => [7, 6, 5, 4, 3, 2, 1, 0, 19, 18]
  :height_m    => [15, 14, 13, 12, 11, 10, 9]
  :bearing_deg => [23, 22, 21, 20]
  :slope_pct   => [27, 26, 25, 24]
  :aspect_deg  => [31, 30, 29, 28]
}

// A row has this layout if each byte is from `least` to `least + spread`. Subtracting `least` then
// leaves each digit's value, and 0 for punctuation. `picks` says which of those goes in each place.
// `line` is the one that it was made from, and `cells` are that line's.
pub type Layout {
  pub readonly least: [u8; row_bytes],
  pub readonly spread: [u8; row_bytes],
  pub readonly picks: [u8; digit_count],
  pub readonly sign: [u8; digit_count],
  line: ProofOnly<List<u8>>,
  cells: ProofOnly<List<Cell>>,
}
  claim has_shape(@line, @cells, @line.size) and are_bounds(@least, @spread, @line)
  claim are_picks(@picks, @sign, @cells, @line.size)

pub spec fn Layout.fits(self, row: [u8]) -> Bool {
  opaque

  row.size == row_bytes and every k in 0..row_bytes { row[k] -% @least[k] <= @spread[k] }
}

// Whether `placed` has the row's digits in their places.
pub spec fn Layout.places(self, row: [u8], placed: [u8]) -> Bool {
  opaque

  row.size == row_bytes and placed.size == digit_count and every k in 0..digit_count {
    placed[k] == (row[@picks[k] & 63] -% @least[@picks[k] & 63]) | @sign[k]
  }
}

const digits = ascii_set("0123456789")

// Returns the layout of a line, with its ending. There's none unless it's five plain decimals,
// whose digits all have a place and need no rounding.
pub fn Layout.of(line: [u8]) -> Layout? {
  if line.size > row_bytes or not line.ends_with("\n") { return none }

  // A place with no digit picks the line ending, and so gets a 0.
  var picks = [u8(line.size - 1); digit_count], sign = [u8(0); digit_count], at: Size = 0
  spec var cells: [Cell] = []
  for done, column in Column.all {
    invariant cells.size == done and are_picks(picks, sign, cells, line.size)
    invariant at == start_after(cells, done) and are_cells(line, cells, line.size)

    spec from = at
    spec before = (picks, sign)
    if column.low < 0 and line[at] == '-' {
      sign[sign_place] = 1
      at += 1
    }

    point = line.skip(at, digits)
    end = if line[point] == '.' { line.skip(point + 1, digits) } else { point }
    (whole, fraction, places) = (point - at, max(end - point - 1, 0), places_of(column))
    if whole == 0 or whole + column.places > places.size or fraction > column.places { return none }

    spec cell = Cell { from, start: at, point, end }
    for i, place in places {
      invariant every k in 0..digit_count {
        picks[k]
          == if owner(k) == column and power_at(k) < i - column.places {
            cell.position(power_at(k)) else (line.size - 1)
          } else {
            Int(before.0[k])
          }
      }

      power = i - column.places
      position = point - power - Int(power >= 0)
      if at <= position < end { picks[place] = u8(position) }
    }

    is_last = column is :aspect_deg
    if not (if is_last { line[end..] is ['\n'] | ['\r', '\n'] } else { line[end] == ',' }) {
      return none
    }

    spec cells += [cell]
    at = end + 1
  }

  var least = [u8(0); row_bytes], spread = [u8(255); row_bytes]
  for i, byte in line {
    (least[i], spread[i]) = if byte.is_digit() { ('0', 9) } else { (byte, 0) }
  }

  Layout { least, spread, picks, sign, line: proof_only(line), cells: proof_only(cells) }
}
