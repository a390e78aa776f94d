// Cuts a trail into stretches, and ranks them.
import ./survey { Distance, Survey }
import ./totals
import ./tread { Thresholds, Totals }

pub data Stretch { from: Distance, to: Distance, totals: Totals }

// Returns the stretches in trail order. The places may be in any order, and may repeat.
pub fn cut_at(trail: Survey, places: [Distance], thresholds: Thresholds) -> List<Stretch> {
  require places.all(place => trail.covers(place))

  var ends: List<Distance> = [trail.start(), trail.end()]
  ends.extend(places)
  ends.sort()
  ends.dedup()
  List.filled_by(ends.size - 1, i => {
    (from, to) = (ends[i], ends[i + 1])
    Stretch { from, to, totals: totals.between(trail, from, to, thresholds) }
  })
}

// Returns the stretches between drains, with the highest risk first. Ties stay in trail order.
pub fn rank(trail: Survey, drains: [Distance], thresholds: Thresholds) -> List<Stretch> {
  var stretches = cut_at(trail, drains, thresholds)
  stretches.sort_by_int(stretch => -stretch.totals.risk())
  stretches
}
