fn check_number(units: Int, places: Places, width: Size) {
  var page = Page(0)
  page.add("<")
  page.add_number(units, places, width)
  page.add(">")
  plain = decimal.text(units, places)
  expect page.finish().utf8() == "<{plain.pad_start(width)}>"
  expect width_of(units, places) == plain.size
}

test "numbers at each change of width" {
  check_number(10.pow(each(0..19)) - each(0, 1), each(0..4), each(0, 9, max_width))
}

test "any number" (bits: u64, shift: u8, places: Places, width: u8) {
  check_number(Int(bits >> (1 + Int(shift) % 63)), places, Int(width) % max_width)
}
