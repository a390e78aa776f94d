import random
import ./rows

// Returns the distance in the one row of each kind of file.
fn read_from_each_file(cell: Str) -> [Int?; 4] {
  measured: Int? = Int(rows.read("{cell},0,0,0,0").distance) catch _ { none }
  drains = read_drains("distance_m,kind\n{cell},dip\n") catch _ { [] }
  trailheads = read_trailheads("distance_m,name,approach_min\n{cell},Gap,0\n") catch _ { [] }
  camps = read_camps("distance_m,name\n{cell},Tarn\n") catch _ { [] }
  [measured, drains.first(), trailheads.first()?.at, camps.first()?.at]
}

test "a distance means the same in all four files, however it's written" {
  number = each("", " ", "+") + each("", "0", "012") + each("", ".", ".5", ".250", ".125")
  for ending in ["", " ", "e+05", "E2", "e-1", "e", " m", "_0"] {
    [measured, drain, trailhead, camp] = read_from_each_file(number + ending)
    expect (drain, trailhead, camp) == (measured, measured, measured)
  }
}

const whole_notes = ["", "dip", `""`, `"a, b"`, `"12"" pipe"`, `""""`]
const broken_notes = [`"`, `"a`, `"a,b`, `"a""`, `"""`, `a"`]

// Returns the distances that the text gives as a drains, a trailheads or a camps file.
fn distances_in(text: Str, file: Str) -> List<Int> {
  match file {
    "drains" => read_drains(text)
    "trailheads" => read_trailheads(text).map(trailhead => trailhead.at)
    else => read_camps(text).map(camp => camp.at)
  }
}

test "each line gives one place, or the first with a stray quote is blamed" (seed: u32) {
  var rng = random.new(seed), lines = List<Text>(), distances = List<Int>(), blamed: Int? = none
  for number in 1..=1 + rng.below(10) {
    if number > 1 and rng.below(4) == 0 {
      lines.push(["", " ", ",,,", `"","","",""`][rng.below(4)])
      continue
    }

    is_broken = rng.below(4) == 0
    if is_broken and blamed is none { blamed = number }
    notes = if is_broken { broken_notes } else { whole_notes }
    start = if number == 1 { "name,distance_m,approach_min" } else { "Gap,{number},0" }
    lines.push("{start},{notes[rng.below(notes.size)]}")
    if number > 1 { distances.push(100 * number) }
  }

  ending = ["\n", "\r\n"][rng.below(2)]
  text = lines.join(ending) + ending.repeat(rng.below(2))
  for file in ["drains", "trailheads", "camps"] {
    if blamed is some(number) {
      expect distances_in(text, file) fails csv.ParseError { line: number, .. }
    } else {
      expect distances_in(text, file) == distances
    }
  }
}

const extra_headings = ["", "distance_m", "kind", "water bar"]

test "a header is refused just if it repeats a heading, whatever spaces are around them" (
  seed: u32,
) {
  var rng = random.new(seed)
  extras = List.filled_by(rng.below(4), _ => extra_headings[rng.below(extra_headings.size)])
  cells = extras.map(heading => {
    spaces = ["", " ", "  ", "\t", "\u{a0}"]
    padded = spaces[rng.below(3)] + heading + spaces[rng.below(spaces.size)]
    if rng.below(4) == 0 { ",\"{padded}\"" } else { ",{padded}" }
  })

  (blank_lines, row_count) = (rng.below(3), rng.below(2))
  text = "\n".repeat(blank_lines)
    + "name,distance_m,approach_min{cells.join("")}\n"
    + "Gap,1,0{",".repeat(extras.size)}\n".repeat(row_count)
  has_repeat = extras.has("distance_m")
    or extras.any(heading => heading != "" and extras.count(other => other == heading) > 1)
  for file in ["drains", "trailheads", "camps"] {
    if has_repeat {
      expect distances_in(text, file) fails csv.ParseError {
        line: blank_lines + 1,
        kind: :duplicate_column,
      }
    } else {
      expect distances_in(text, file) == List.filled(row_count, 100)
    }
  }
}
