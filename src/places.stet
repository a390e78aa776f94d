// Reads the files that list places along the trail.
import csv
import ./fast_drains
import ./survey { Distance, Survey, meters }

type Meters = Decimal(2)

data DrainRow { distance_m: Meters }

// approach_min is required, or a misspelled heading would leave that walk out of every trip.
data TrailheadRow { name: Text, distance_m: Meters, approach_min: u32 }

DrainRow is csv.Csv
TrailheadRow is csv.Csv

// `approach_minutes` is the walk from the vehicle to the trail, one way.
pub data Trailhead { name: Text, at: Distance, approach_minutes: u32 }

pub data OffTrail { place_cm: Int, start: Distance, end: Distance }

pub OffTrail is Shown {
  fn text(self) -> Text {
    "{meters(@place_cm)} m is outside the survey, which is {meters(@start)} to {meters(@end)} m"
  }
}

fn on_trail(place_cm: Int, trail: Survey) -> Distance {
  claim if succeeds { trail.covers(result) }

  if not trail.covers(place_cm) {
    fail OffTrail { place_cm, start: trail.start(), end: trail.end() }
  }

  u32(place_cm)
}

fn plain_drains(text: Str) -> List<Int> {
  rows = csv.decode<DrainRow>(text, ',', csv.RecordOptions { trim_cells: true })
  rows.map(row => row.distance_m.units)
}

// The CSV library still judges the header, and reads any last line that has no ending.
fn quick_drains(text: Str) -> List<Int>? {
  body_start = 1 + try text.find('\n')
  body_end = 1 + try text.find_last('\n')
  header = text[..body_start]
  if header.has('"') { return none }
  names = header.trim_prefix("\u{feff}").trim_end().split(',').list()
  wanted = try names.find_where(name => name == "distance_m")
  last = plain_drains(header + text[body_end..]) catch _ { return none }
  var found = try fast_drains.read(text.bytes[body_start..body_end], names.size, wanted)
  found.extend(last)
  found
}

pub fn read_drains(text: Str, trail: Survey) -> List<Distance> {
  (quick_drains(text) else plain_drains(text)).map(place => on_trail(place, trail))
}

pub fn read_trailheads(text: Str, trail: Survey) -> List<Trailhead> {
  rows = csv.decode<TrailheadRow>(text, ',', csv.RecordOptions { trim_cells: true })
  rows.map(row => Trailhead {
    name: row.name,
    at: on_trail(row.distance_m.units, trail),
    approach_minutes: row.approach_min,
  })
}
