// The plain readers for the drains, the trailheads and the camps.
import csv
import decimal
import ./places { Camp, Trailhead, is_name }
import ./strict_csv { decode }
import ./survey { meters }

// This is read as a survey's distance is. A Decimal field would refuse an exponent, as in 1e+05.
data Place { centimeters: Int }

Place is Shown {
  fn text(self) -> Text { meters(@centimeters) }
}

Place is FromText {
  misfit = "must be a number with at most 2 decimal places"

  fn read(text: Str) -> Place? { Place { centimeters: try decimal.read(text.trim(), 2) } }
}

type Name = Text where not it.is_blank(), "can't be blank"

data DrainRow { distance_m: Place }

// approach_min is required, or a misspelled heading would leave that walk out of every trip.
data TrailheadRow { name: Name, distance_m: Place, approach_min: u32 }

data CampRow { name: Name, distance_m: Place }

DrainRow is csv.Csv
TrailheadRow is csv.Csv
CampRow is csv.Csv

// Returns centimeters.
pub fn read_drains(text: Str) -> List<Int> {
  decode<DrainRow>(text).map(row => row.distance_m.centimeters)
}

pub fn read_trailheads(text: Str) -> List<Trailhead> {
  claim if succeeds {
    every trailhead in result { is_name(trailhead.name) }
  }

  decode<TrailheadRow>(text).map(row => Trailhead {
    name: row.name,
    at: row.distance_m.centimeters,
    approach_minutes: row.approach_min,
  })
}

pub fn read_camps(text: Str) -> List<Camp> {
  claim if succeeds {
    every camp in result { is_name(camp.name) }
  }

  decode<CampRow>(text).map(row => Camp { name: row.name, at: row.distance_m.centimeters })
}
