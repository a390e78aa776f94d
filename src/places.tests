import ./rows

// Returns the distance in the one row of a survey, a drains file and a trailheads file.
fn read_from_each_file(cell: Str) -> [Int?; 3] {
  measured: Int? = Int(rows.read("{cell},0,0,0,0").distance) catch _ { none }
  drains = read_drains("distance_m,kind\n{cell},dip\n") catch _ { [] }
  trailheads = read_trailheads("distance_m,name,approach_min\n{cell},Gap,0\n") catch _ { [] }
  [measured, drains.first(), trailheads.first()?.at]
}

test "a distance means the same in all three files, however it's written" {
  number = each("", " ", "+") + each("", "0", "012") + each("", ".", ".5", ".250", ".125")
  for ending in ["", " ", "e+05", "E2", "e-1", "e", " m", "_0"] {
    [measured, drain, trailhead] = read_from_each_file(number + ending)
    expect (drain, trailhead) == (measured, measured)
  }
}
