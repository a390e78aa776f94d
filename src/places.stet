// Reads the files that list places along the trail.
import csv
import ./survey { Distance, Survey, meters }

type Meters = Decimal(2)

data DrainRow { distance_m: Meters }

// approach_min is required, or a misspelled heading would leave that walk out of every trip.
data TrailheadRow { name: Text, distance_m: Meters, approach_min: u32 }

DrainRow is csv.Csv
TrailheadRow is csv.Csv

// `approach_minutes` is the walk from the vehicle to the trail, one way.
pub data Trailhead { name: Text, at: Distance, approach_minutes: u32 }

pub data OffTrail { place_cm: Int, start: Distance, end: Distance }

pub OffTrail is Shown {
  fn text(self) -> Text {
    "{meters(@place_cm)} m is outside the survey, which is {meters(@start)} to {meters(@end)} m"
  }
}

fn on_trail(place: Meters, trail: Survey) -> Distance {
  claim if succeeds { trail.covers(result) }

  if not trail.covers(place.units) {
    fail OffTrail { place_cm: place.units, start: trail.start(), end: trail.end() }
  }

  u32(place.units)
}

pub fn read_drains(text: Str, trail: Survey) -> List<Distance> {
  rows = csv.decode<DrainRow>(text, ',', csv.RecordOptions { trim_cells: true })
  rows.map(row => on_trail(row.distance_m, trail))
}

pub fn read_trailheads(text: Str, trail: Survey) -> List<Trailhead> {
  rows = csv.decode<TrailheadRow>(text, ',', csv.RecordOptions { trim_cells: true })
  rows.map(row => Trailhead {
    name: row.name,
    at: on_trail(row.distance_m, trail),
    approach_minutes: row.approach_min,
  })
}
