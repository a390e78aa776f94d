import random

// Returns whether the fast path took the text's first row. Whatever it takes has to be whole lines,
// which the plain reader reads the same way.
fn is_taken(text: [u8]) -> Bool {
  var fast = Block {}, plain = Block {}
  size = read(concat([text, "9".repeat(window_bytes)]), text.size, edit fast)
  if size > 0 {
    expect text[size - 1] == '\n'
    for line in text[..size - 1].split('\n') { plain.push(rows.read(line.trim())) }
  }

  expect fast == plain
  size > 0
}

test is_taken {
  "0,0,0,0,0\n"                                       => true
  "4265000.25,1234.567,359.9,45.5,12.0\r\n"           => true
  "40000000,-9000.000,360,6000,360.04\n"              => true
  "1.5,-0.00051234567890123,192.35,12.349999999,7.\n" => true
  "1.005,0,0,0,0\n"                                   => false
  "100000000,0,0,0,0\n"                               => false
  "1,0,0,0,360.05\n"                                  => false
  "1,0,0,0,0\r5\n"                                    => false
  "1, 0,0,0,0\n"                                      => false
}

test "a row is only taken if it ends within the mask" {
  zeros = "0".repeat(each(45..75))
  row = each("1,2.{zeros},3,4,5", "1,2,3,4.{zeros},5", "1,2,3,4,5.{zeros}")
  expect is_taken(row + each("\n", "\r\n")) == (row.size < row_bytes)
}

test "agrees with the plain reader after any one byte is changed, added or removed" {
  row = copy "1234.5,-67.8915,90,12.3,45.67\r\n".bytes
  for at in 0..row.size {
    _ = is_taken(concat([row[..at], row[at + 1..]]))
    for byte in 0..256 {
      _ = is_taken(concat([row[..at], [u8(byte)], row[at + 1..]]))
      _ = is_taken(concat([row[..at], [u8(byte)], row[at..]]))
    }
  }
}

test "takes ordinary rows of any precision" (seed: u32) {
  var rng = random.new(seed)
  for _ in 0..50 {
    cells = Column.all.map(column => {
      sign = if column.low < 0 and rng.below(2) == 0 { "-" } else { "" }
      whole = rng.below(column.high / 10.pow(column.places)) / 10.pow(rng.below(8))
      places = rng.below(if column is :distance_m { 3 } else { 8 })
      if places == 0 {
        "{sign}{whole}"
      } else {
        "{sign}{whole}.{rng.below(10.pow(places)).zero_pad(places)}"
      }
    })

    expect is_taken(cells.join(",") + "\n")
  }
}

test "what follows the text isn't taken for the end of its last row" {
  var block = Block {}
  expect read("1,2,3,4,56\n".repeat(9), 20, edit block) == 11
}
