// Reads the files that list places along the trail.
import csv
import decimal
import masks
import unicode
import ./profile { Profile }
import ./survey { Distance, meters }

// This is read as a survey's distance is. A Decimal field would refuse an exponent, as in 1e+05.
data Place { centimeters: Int }

Place is Shown {
  fn text(self) -> Text { meters(@centimeters) }
}

Place is FromText {
  misfit = "must be a number with at most 2 decimal places"

  fn read(text: Str) -> Place? { Place { centimeters: try decimal.read(text.trim(), 2) } }
}

type Name = Text where not it.is_blank(), "can't be blank"

data DrainRow { distance_m: Place }

// approach_min is required, or a misspelled heading would leave that walk out of every trip.
data TrailheadRow { name: Name, distance_m: Place, approach_min: u32 }

data CampRow { name: Name, distance_m: Place }

DrainRow is csv.Csv
TrailheadRow is csv.Csv
CampRow is csv.Csv

// `at` is in centimeters. `approach_minutes` is the walk from the vehicle to the trail, one way.
pub data Trailhead { name: Text, at: Int, approach_minutes: u32 }

pub data Camp { name: Text, at: Int }

// Whether each trailhead lies on the trail, and the survey has been measured there.
pub spec fn are_marked(trailheads: [Trailhead], trail: Profile) -> Bool {
  every trailhead in trailheads {
    trail.covers(trailhead.at) and trail.is_marked_at(trailhead.at)
  }
}

pub spec fn are_camps_marked(camps: [Camp], trail: Profile) -> Bool {
  every camp in camps { trail.covers(camp.at) and trail.is_marked_at(camp.at) }
}

pub spec fn is_name(name: Str) -> Bool {
  opaque

  not name.is_blank()
}

pub data OffTrail { place_cm: Int, start: Distance, end: Distance }

pub OffTrail is Shown {
  fn text(self) -> Text {
    "{meters(@place_cm)} m is outside the survey, which is {meters(@start)} to {meters(@end)} m"
  }
}

// Fails with the first of the places that the survey doesn't cover.
pub fn check_on_trail(places: [Int], trail: Profile) {
  claim succeeds == every place in places { trail.covers(place) }

  (start, end) = (trail.start(), trail.end())
  if places.first_where(place => not (start <= place <= end)) is some(place_cm) {
    fail OffTrail { place_cm, start, end }
  }
}

const block_bytes = 64

inline fn is_quote_or_lf(byte: u8) -> Bool { (byte == '"') | (byte == '\n') }

// Returns where the first LF inside quotes is.
simd fn find_quoted_lf(text: [u8]) -> Size? {
  var is_quoted = false
  for block in 0..text.size by block_bytes {
    var marks = if block + block_bytes <= text.size {
      masks.bitmask_x64(k => is_quote_or_lf(text[block + k]))
    } else {
      masks.bitmask_x64(k => block + k < text.size and is_quote_or_lf(text[block + k]))
    }

    while marks != 0 {
      at = block + masks.first_set_bit(marks)
      marks = masks.clear_first_set_bit(marks)
      if is_quoted & (text[at] == '\n') { return at }
      is_quoted = is_quoted != (text[at] == '"')
    }
  }

  none
}

// Returns the text for the CSV library to read. That would let an open quote run on into later
// lines, so the text stops at the end of such a line, which it then has to refuse. And it only
// skips a line that's empty, so one that's all spaces is emptied.
fn one_row_per_line(text: Str) -> Text {
  end = find_quoted_lf(text) else text.size
  var lines = ""
  lines.reserve(end)
  for line in text[..end].trim_prefix("\u{feff}").split_inclusive('\n') {
    lines.add(if line.is_blank() { "\n" } else { line })
  }

  lines
}

// Refuses a repeated heading. The CSV library compares headings with the spaces around them, so it
// would miss some. It could also refuse two that are all spaces, so those are emptied.
fn with_distinct_headings(take lines: Text) -> Text {
  var header = csv.reader(lines, ','), seen = Set<Text>(), emptied = List<csv.Change>()
  _ = header.next()
  for column, cell in header.row {
    if cell.is_empty() { continue }
    heading = unicode.trim(cell)
    if heading.is_empty() {
      emptied.push(:set(header.row_number, column, ""))
    } else if not seen.add(heading) {
      fail csv.ParseError { line: header.line, kind: :duplicate_column }
    }
  }

  if emptied.size < 2 { return lines }
  csv.with_changes(lines, csv.Writer.for_programs(','), emptied) catch csv.MissingRow(_) {
    panic("the header was just read")
  }
}

fn decode<Row: csv.Csv + Owned>(text: Str) -> List<Row> {
  lines = with_distinct_headings(one_row_per_line(text))
  csv.decode<Row>(lines, ',', csv.RecordOptions { trim_cells: true })
}

// Returns centimeters.
pub fn read_drains(text: Str) -> List<Int> {
  decode<DrainRow>(text).map(row => row.distance_m.centimeters)
}

pub fn read_trailheads(text: Str) -> List<Trailhead> {
  claim if succeeds {
    every trailhead in result { is_name(trailhead.name) }
  }

  decode<TrailheadRow>(text).map(row => Trailhead {
    name: row.name,
    at: row.distance_m.centimeters,
    approach_minutes: row.approach_min,
  })
}

pub fn read_camps(text: Str) -> List<Camp> {
  claim if succeeds {
    every camp in result { is_name(camp.name) }
  }

  decode<CampRow>(text).map(row => Camp { name: row.name, at: row.distance_m.centimeters })
}
