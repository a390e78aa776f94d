// Surveys for the other tests.
import ./survey { Columns, Distance, Height, Measurement, Survey }

pub fn survey_of(measurements: [Measurement]) -> Survey {
  var columns = Columns()
  for measurement in measurements { columns.push(measurement) }
  Survey(columns)
}

// The trail runs north here, across a hillside that falls to the east.
pub fn across(distance: Distance, height: Height) -> Measurement {
  Measurement { distance, height, bearing: 0, slope: 300, aspect: 900 }
}

// The trail and the hillside both run down to the east here.
pub fn downhill(distance: Distance, height: Height) -> Measurement {
  Measurement { ..across(distance, height), bearing: 900 }
}
