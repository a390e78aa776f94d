// Reads the files that list places along the trail.
import csv
import decimal
import system
import unicode
import ./profile { Profile }
import ./survey { Distance, meters }

// This is read as a survey's distance is. A Decimal field would refuse an exponent, as in 1e+05.
data Place { centimeters: Int }

Place is Shown {
  fn text(self) -> Text { meters(@centimeters) }
}

Place is FromText {
  misfit = "must be a number with at most 2 decimal places"

  fn read(text: Str) -> Place? { Place { centimeters: try decimal.read(text.trim(), 2) } }
}

type Name = Text where not it.is_blank(), "can't be blank"

data DrainRow { distance_m: Place }

// approach_min is required, or a misspelled heading would leave that walk out of every trip.
data TrailheadRow { name: Name, distance_m: Place, approach_min: u32 }

data CampRow { name: Name, distance_m: Place }

DrainRow is csv.Csv
TrailheadRow is csv.Csv
CampRow is csv.Csv

// `at` is in centimeters. `approach_minutes` is the walk from the vehicle to the trail, one way.
pub data Trailhead { name: Text, at: Int, approach_minutes: u32 }

pub data Camp { name: Text, at: Int }

// Whether each trailhead lies on the trail, and the survey has been measured there.
pub spec fn are_marked(trailheads: [Trailhead], trail: Profile) -> Bool {
  every trailhead in trailheads {
    trail.covers(trailhead.at) and trail.is_marked_at(trailhead.at)
  }
}

pub spec fn are_camps_marked(camps: [Camp], trail: Profile) -> Bool {
  every camp in camps { trail.covers(camp.at) and trail.is_marked_at(camp.at) }
}

pub data OffTrail { place_cm: Int, start: Distance, end: Distance }

pub OffTrail is Shown {
  fn text(self) -> Text {
    "{meters(@place_cm)} m is outside the survey, which is {meters(@start)} to {meters(@end)} m"
  }
}

// Fails with the first of the places that the survey doesn't cover.
pub fn check_on_trail(places: [Int], trail: Profile) {
  claim succeeds == every place in places { trail.covers(place) }

  (start, end) = (trail.start(), trail.end())
  if places.first_where(place => not (start <= place <= end)) is some(place_cm) {
    fail OffTrail { place_cm, start, end }
  }
}

// Returns the text for the CSV library to read. That only skips a line that's empty, so one that's
// all spaces is emptied. It would also let an open quote run on into later lines, so the text stops
// at a line with an unpaired quote, which it then has to refuse.
fn one_row_per_line(text: Str) -> Text {
  var lines = ""
  for line in text.trim_prefix("\u{feff}").split_inclusive('\n') {
    lines.add(if line.is_blank() { "\n" } else { line })
    if line.bytes.count(byte => byte == '"') % 2 == 1 { break }
  }

  lines
}

// The CSV library would compare the headings with the spaces around them.
fn check_headings(lines: Str) {
  var header = csv.reader(lines, ',')
  if not header.next() { return }
  headings =
    header.row.map(cell => copy unicode.trim(cell)).filter(heading => not heading.is_empty())
  if Set.of(headings).size < headings.size {
    fail csv.ParseError { line: header.line, kind: :duplicate_column }
  }
}

fn decode<Row: csv.Csv + Owned>(text: Str) -> List<Row> {
  lines = one_row_per_line(text)
  check_headings(lines)
  records = csv.RecordOptions { trim_cells: true }
  csv.decode<Row>(lines, ',', records) catch csv.ParseError { kind: :duplicate_column, .. } {
    // Those headings must be all spaces, so they don't count. Only this slower call allows them.
    header_rules = csv.HeaderRules { duplicate_names: :first }
    options = csv.Options { header_rules, max_row_bytes: system.no_limit }
    csv.decode_with<Row>(lines, options, records: records)
  }
}

// Returns centimeters.
pub fn read_drains(text: Str) -> List<Int> {
  decode<DrainRow>(text).map(row => row.distance_m.centimeters)
}

pub fn read_trailheads(text: Str) -> List<Trailhead> {
  decode<TrailheadRow>(text).map(row => Trailhead {
    name: row.name,
    at: row.distance_m.centimeters,
    approach_minutes: row.approach_min,
  })
}

pub fn read_camps(text: Str) -> List<Camp> {
  decode<CampRow>(text).map(row => Camp { name: row.name, at: row.distance_m.centimeters })
}
