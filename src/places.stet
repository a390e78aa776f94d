// The places that a crew may be sent to.
import ./profile { Profile }

// `at` is in centimeters. `approach_minutes` is the walk from the vehicle to the trail, one way.
pub data Trailhead { name: Text, at: Int, approach_minutes: u32 }

pub data Camp { name: Text, at: Int }

// Whether each trailhead lies on the trail, and the survey has been measured there.
pub spec fn are_marked(trailheads: [Trailhead], trail: Profile) -> Bool {
  every trailhead in trailheads {
    trail.covers(trailhead.at) and trail.is_marked_at(trailhead.at)
  }
}

pub spec fn are_camps_marked(camps: [Camp], trail: Profile) -> Bool {
  every camp in camps { trail.covers(camp.at) and trail.is_marked_at(camp.at) }
}

pub spec fn is_name(name: Str) -> Bool {
  opaque

  not name.is_blank()
}
