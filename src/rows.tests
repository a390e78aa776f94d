test read_rounded {
  "12.35", 1                       => 124
  "192.35", 1                      => 1924
  "12.349999999999999999999999", 1 => 123
  "-0.0005", 3                     => -1
  "0.00009", 3                     => 0
  "0.00000", 3                     => 0
  "1.5e2", 1                       => 1500
  "9223372036854775807.9", 0       => none
  "NaN", 1                         => none
  "", 1                            => none
}

test "a row may have quotes and spaces" {
  expect read(each("12.5,-3.25,90,31.04,360", `"12.50", -3.25 ,90.,31,359.96`))
    == Measurement { distance: 1250, height: -3250, bearing: 900, slope: 310, aspect: 3600 }
}

test "bad rows" {
  expect read(each("1,2,3,4", "1,2,3,4,5,")) fails :wrong_size
  expect read(`1,2,3,4,"5`) fails :not_csv(_)
  expect read([0xff]) fails :not_utf8
  expect read("{each("1.005", "-1", "40000000.01")},2,3,4,5") fails :bad_number(:distance_m)
  expect read("1,{each("", "-9000.001")},3,4,5") fails :bad_number(:height_m)
  expect read("1,2,360.1,4,5") fails :bad_number(:bearing_deg)
  expect read("1,2,3,-4,5") fails :bad_number(:slope_pct)
  expect read("1,2,3,4,NE") fails :bad_number(:aspect_deg)
}

test "the header names every column, in order" {
  expect check_header(`"distance_m", height_m,bearing_deg,slope_pct,aspect_deg`) succeeds
  expect check_header(
    each("", "distance_m,height_m,aspect_deg,slope_pct,bearing_deg")
  ) fails :bad_header
}

// These are for the claim on `read_cell`. They lie on both sides of each limit and each half.
test "an ordinary cell is read as the fast readers read it, or is out of range" {
  (column, sign) = (each(Column.all), each("", "-"))
  whole = each(
    "0",
    "007",
    "359",
    "360",
    "6000",
    "8999",
    "9000",
    "9999",
    "10000",
    "40000000",
    "9".repeat(20),
  )
  for fraction in ["", ".", ".0", ".04", ".05", ".95", ".100", ".0004999", ".0005", ".99950"] {
    units = read_cell(sign + whole + fraction, column) catch problem {
      expect problem == :bad_number(column)
      continue
    }

    expect column.low <= units <= column.high
  }
}
