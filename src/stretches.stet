// The stretches between a trail's cuts, and their ranking.
import ./profile { Profile }
import ./survey { Distance }
import ./tread { Totals }

pub data Stretch { from: Distance, to: Distance, totals: Totals }

// Stretches are numbered from 0, in trail order.
pub inline fn at(trail: Profile, index: Int) -> Stretch {
  (from, to) = (trail.cuts[index], trail.cuts[index + 1])
  Stretch { from: from.at, to: to.at, totals: trail.between(from, to) }
}

// Asks for a stretch's marks ahead of time, since a ranking visits them in no useful order.
pub inline fn prefetch(trail: Profile, index: u32) {
  trail.cuts.prefetch(index)
  trail.cuts.prefetch(Int(index) + 1)
}

// Returns the stretches' numbers, with the highest risk first. Ties stay in trail order.
pub fn worst_first(trail: Profile) -> List<u32> {
  var order = List.filled_by(trail.cuts.size - 1, index => u32(index))
  order.sort_by_int(index => -at(trail, index).totals.risk())
  order
}
