import random
import ./rows { Column }
import ./survey { Measurement }

// Returns how many of the text's rows were taken. They have to be whole lines, which the plain
// reader reads the same way.
fn rows_taken_by(edit reader: VectorReader, text: [u8]) -> Int {
  var block = Block {}
  size = reader.read(concat([text, "9,9\n".repeat(row_bytes)]), text.size, edit block)
  plain: List<Measurement> = text[..size].split_inclusive('\n').map(line => {
    expect line.ends_with("\n")
    rows.read(line.trim())
  })

  expect List.filled_by(block.size, row => block.at(row)) == plain
  block.size
}

fn rows_taken(text: [u8]) -> Int {
  var reader = VectorReader()
  rows_taken_by(edit reader, text)
}

test rows_taken {
  "0,0,0,0,0\n"                              => 1
  "4265000.25,1234.567,359.9,45.5,12.0\r\n"  => 1
  "39999999.99,-8999.999,360,999.9,360.\n"   => 1
  "1,-0,0,0,0\n2.5,0.5,0,0,0\n\n3,0,0,0,0\n" => 2
  "1,2,3,4,5"                                => 0
  "42949673,0,0,0,0\n"                       => 0
  "1,9000,0,0,0\n2,-9000,0,0,0\n"            => 2
  "1,9000.001,0,0,0\n"                       => 0
  "1,-9000.001,0,0,0\n"                      => 0
  "1,10000.001,0,0,0\n"                      => 0
  "1,0,360.1,0,0\n"                          => 0
  "1,0,0,6000.1,0\n"                         => 0
  "1,0,0,0,360.1\n"                          => 0
  "1.005,0,0,0,0\n"                          => 0
  "1,0,0,0,0\r5\n"                           => 0
}

test "a run of one byte isn't a row" {
  expect rows_taken(concat([List.filled(70, u8(each(0, 10, 48, 255))), "\n"])) == 0
}

// The reader has learned the row's layout, and every slot leads to it.
test "agrees with the plain reader after any one byte is changed, added or removed" {
  row = copy "1234.5,-67.891,90,12.3,45.6\r\n".bytes
  at = each(0..row.size)
  var reader = VectorReader()
  expect rows_taken_by(edit reader, row) == 1
  reader.slots.fill(reader.newest_layout)
  _ = rows_taken_by(edit reader, concat([row[..at], row[at + 1..]]))
  for byte in concat(["\t\n\r \"+,-./09:e", [0, 0x2e + 128, 0x30 + 128, 255]]) {
    _ = rows_taken_by(edit reader, concat([row[..at], [byte], row[at + 1..]]))
    _ = rows_taken_by(edit reader, concat([row[..at], [byte], row[at..]]))
  }
}

fn any_row(edit rng: random.Rng) -> Text {
  cells = Column.all.map(column => {
    sign = if column.low < 0 and rng.below(2) == 0 { "-" } else { "" }
    limit = if column is :slope_pct { 1000 } else { column.high / 10.pow(column.places) }
    whole = rng.below(limit) / 10.pow(rng.below(4))
    places = rng.below(column.places + 1)
    fraction = if places == 0 { "" } else { ".{rng.below(10.pow(places)).zero_pad(places)}" }
    "{sign}{whole}{fraction}"
  })

  cells.join(",") + "\n"
}

test "takes ordinary rows" (seed: u32) {
  var rng = random.new(seed)
  count = rng.below(40)
  expect rows_taken(List.filled_by(count, _ => any_row(edit rng)).join("")) == count
}

test "takes a full block, even when its layouts have been replaced" {
  var rng = random.new(1), reader = VectorReader()
  texts = List.filled_by(2, _ => List.filled_by(block_rows + 9, _ => any_row(edit rng)).join(""))
  for text in [texts[0], texts[1], texts[0], "1,2,3,4,5\n".repeat(block_rows + 9)] {
    reader.newest_layout = max_layouts - 9
    expect rows_taken_by(edit reader, text) == block_rows
  }
}

test "a number that's out of range stops it wherever it is" {
  good = each(0..40)
  text = "1,2,3,4,5\n".repeat(good) + "1,2,3,4,400\n" + "1,2,3,4,5\n".repeat(20)
  expect rows_taken(text) == good / lanes * lanes
}
