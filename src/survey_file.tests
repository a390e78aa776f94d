import decimal
import random
import system { FakeDisk, FakeStdin }
import ./plain
import ./samples { any_place, measured, rough_trail, usual }
import ./survey { Measurement, SurveyError }
import ./tread { Thresholds }

with Fs, Disk, FileInfo, FileControl = FakeDisk.new(), Stdin = FakeStdin.new("")

const header = "distance_m,height_m,bearing_deg,slope_pct,aspect_deg\n"

// Most lines are ordinary. The others are written in a way that some fast path gives up on.
fn any_line(edit rng: random.Rng, at: Measurement) -> Text {
  cells = [
    decimal.text(at.distance, 2),
    decimal.text(at.height, 3),
    decimal.text(at.bearing, 1),
    decimal.text(at.slope, 1),
    decimal.text(at.aspect, 1),
  ]

  match rng.below(30) {
    0 => cells.join(", ") + "\n"
    1 => "\n" + cells.join(",") + "\r\n\r\n"
    2 => cells.join(",") + "04\n"
    3 => " ".repeat(rng.below(2000)) + cells.join(",") + "\n"
    4 | 5 | 6 => cells.map(cell => cell.without_trailing_zeros()).join(",") + "\n"
    else => cells.join(",") + "\n"
  }
}

fn any_sizes(edit rng: random.Rng) -> Sizes {
  Sizes { chunk_bytes: 1 + rng.below(600), least_piece_bytes: 1 + rng.below(900) }
}

fn measure(body: Str, gauge: Gauge, sizes: Sizes) -> Profile {
  Fs.files["survey"] = copy (header + body).bytes
  open("survey").measure(gauge, sizes)
}

test "a file gives the same totals however it's cut up" (seed: u32) {
  var rng = random.new(seed)
  trail = rough_trail(edit rng, 2 + rng.below(80), 50)
  drains = List.filled_by(rng.below(30), _ => any_place(edit rng, trail))
  taken = if rng.below(2) == 0 { copy trail } else { trail.reversed() }
  body = taken.map(at => any_line(edit rng, at)).join("")
  ending = rng.below(2)
  waypoints = List.filled_by(rng.below(10), _ => any_place(edit rng, trail))

  // With a length of 0, even these small pieces count steps of their own.
  thresholds = Thresholds { ..usual, grade_over: [0, 5][rng.below(2)] }
  found = measure(
    body[..body.size - ending].trim_suffix("\r"),
    Gauge(drains, waypoints, thresholds),
    any_sizes(edit rng),
  )
  whole = measured(taken, drains, thresholds, waypoints)
  expect (found.cuts, found.waypoints, found.way) == (whole.cuts, whole.waypoints, whole.way)
}

test "the first bad line is blamed, even if the order broke before it" (seed: u32) {
  var rng = random.new(seed)
  lines = rough_trail(edit rng, 40, 50).map(at => any_line(edit rng, at))
  before = lines[..rng.below(40)].join("").repeat(1 + rng.below(2))
  body = before + "1,2,3\n" + lines.join("") + "x\n"
  expect measure(body, Gauge([], [], usual), any_sizes(edit rng)) fails BadLine {
    number: before.count("\n") + 2,
    problem: :wrong_size,
  }
}

test "the order is checked where pieces meet" {
  sizes = Sizes { least_piece_bytes: each(1, 15, 25) }
  distances = each([1, 2, 3, 2, 4], [4, 3, 2, 3, 1])
  body = distances.map(meters => "{meters},0,0,0,0\n").join("")
  (before, after) = (u32(100 * distances[2]), u32(100 * distances[3]))
  expect measure(body, Gauge([250], [], usual), sizes) fails SurveyError.out_of_order(before, after)
}

test "a file that shrinks is refused" {
  Fs.files["survey"] = copy (header + "0,0,0,0,0\n1,0,0,0,0\n2,0,0,0,0\n").bytes
  opened = open("survey")
  io.open_to_write("survey").resize(header.size + 20)
  expect opened.measure(Gauge([], [], usual)) fails stamp.Changed {}
}

test "a piece that's all blank lines adds nothing" {
  blank = "\n".repeat(100)
  body = blank + "0,0,0,0,0" + blank + "1,1,0,0,0" + blank
  trail = measure(body, Gauge([], [], usual), Sizes { least_piece_bytes: 1 })
  expect trail.cuts.size == 2 and trail.between(trail.cuts[0], trail.cuts[1]).risk() == 1100
}

test "a file whose columns are in another order is refused" {
  Fs.files["survey"] = copy "height_m,distance_m,bearing_deg,slope_pct,aspect_deg\n".bytes
  expect open("survey") fails BadLine { number: 1, problem: :bad_header }
}

test "a grade is taken across chunks and pieces of any size" (seed: u32) {
  var rng = random.new(seed)
  thresholds = Thresholds { ..usual, grade_over: 1 }
  trail = rough_trail(edit rng, 100 + rng.below(300), [1, 3, 50][rng.below(3)])
  drains = List.filled_by(rng.below(30), _ => any_place(edit rng, trail))
  taken = if rng.below(2) == 0 { copy trail } else { trail.reversed() }
  sizes = Sizes { chunk_bytes: 1 + rng.below(4000), least_piece_bytes: 1 + rng.below(12_000) }
  found =
    measure(taken.map(at => any_line(edit rng, at)).join(""), Gauge(drains, [], thresholds), sizes)
  for i in 1..found.cuts.size {
    (from, to) = (found.cuts[i - 1], found.cuts[i])
    expect found.between(from, to) == plain.totals(trail, from.at, to.at, thresholds)
  }
}

// Each height is in tenths of a millimeter. How it's written decides which reader gets it.
test "a height is accepted just if it rounds to within 9,000 m of 0" (seed: u32) {
  var rng = random.new(seed)
  edge = 90_000_000
  size =
    [edge - 10 + rng.below(21), edge + 10 * rng.below(2), 10 * rng.below(11_000_000)][rng.below(3)]
  tenths = if rng.below(2) == 0 { size } else { -size }
  written = decimal.text(tenths, 4)
  at = rng.below(40)
  for cell in [
    written.without_trailing_zeros(),
    written,
    " {written}",
    "\"{written}\"",
    "{tenths}e-4",
  ] {
    body = List.filled_by(40, row => "{row},{if row == at { cell } else { "0" }},0,0,0\n").join("")
    if size < edge + 5 {
      expect measure(body, Gauge([], [], usual), Sizes {}) succeeds
    } else {
      expect measure(body, Gauge([], [], usual), Sizes {}) fails BadLine {
        number: at + 2,
        problem: :bad_number(:height_m),
      }
    }
  }
}
