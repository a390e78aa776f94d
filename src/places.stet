// Reads the files that list places along the trail.
import csv
import ./survey { Distance, Survey, meters }

type Meters = Decimal(2)

data DrainRow { distance_m: Meters }

DrainRow is csv.Csv

pub data OffTrail { place_cm: Int, start: Distance, end: Distance }

pub OffTrail is Shown {
  fn text(self) -> Text {
    "{meters(@place_cm)} m is outside the survey, which is {meters(@start)} to {meters(@end)} m"
  }
}

fn on_trail(place: Meters, trail: Survey) -> Distance {
  claim if succeeds { trail.covers(result) }

  if not trail.covers(place.units) {
    fail OffTrail { place_cm: place.units, start: trail.start(), end: trail.end() }
  }

  u32(place.units)
}

pub fn read_drains(text: Str, trail: Survey) -> List<Distance> {
  rows = csv.decode<DrainRow>(text, ',', csv.RecordOptions { trim_cells: true })
  rows.map(row => on_trail(row.distance_m, trail))
}
