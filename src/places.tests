import ./rows

// Returns the distance in the one row of each kind of file.
fn read_from_each_file(cell: Str) -> [Int?; 4] {
  measured: Int? = Int(rows.read("{cell},0,0,0,0").distance) catch _ { none }
  drains = read_drains("distance_m,kind\n{cell},dip\n") catch _ { [] }
  trailheads = read_trailheads("distance_m,name,approach_min\n{cell},Gap,0\n") catch _ { [] }
  camps = read_camps("distance_m,name\n{cell},Tarn\n") catch _ { [] }
  [measured, drains.first(), trailheads.first()?.at, camps.first()?.at]
}

test "a distance means the same in all four files, however it's written" {
  number = each("", " ", "+") + each("", "0", "012") + each("", ".", ".5", ".250", ".125")
  for ending in ["", " ", "e+05", "E2", "e-1", "e", " m", "_0"] {
    [measured, drain, trailhead, camp] = read_from_each_file(number + ending)
    expect (drain, trailhead, camp) == (measured, measured, measured)
  }
}
