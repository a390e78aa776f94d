// The stretches between a trail's cuts, and their ranking.
import sorted/numbers
import ./plain_count { Kind, field }
import ./profile { Profile }
import ./survey { Distance }
import ./tread { Totals }

pub data Stretch { from: Distance, to: Distance, totals: Totals }

// Stretches are numbered from 0, in trail order.
pub inline fn at(trail: Profile, index: Int) -> Stretch {
  claim 0 <= index < trail.cuts.size - 1
    and result.from == trail.cuts[index].at
    and result.to == trail.cuts[index + 1].at
  claim result.from < result.to

  // A stretch's totals are exactly those of the plain count.
  claim every kind: Kind {
    field(result.totals, kind) == trail.count(kind, result.from, result.to)
  }

  (from, to) = (trail.cuts[index], trail.cuts[index + 1])
  Stretch { from: from.at, to: to.at, totals: trail.between(from, to) }
}

// Asks for a stretch's marks ahead of time, for a loop that skips about.
pub inline fn prefetch(trail: Profile, index: u32) {
  trail.cuts.prefetch(index)
  trail.cuts.prefetch(Int(index) + 1)
}

// Returns the stretches' numbers, with the highest risk first. Ties stay in trail order.
pub fn worst_first(trail: Profile) -> List<u32> {
  var keys = List.filled_by(trail.cuts.size - 1, index => u64(at(trail, index).totals.risk()))
  (worst, index_bits) = (keys.max() else 0, u64(keys.size).bit_width())
  if worst.bit_width() + index_bits > 64 { return worst_first_of_huge(keys) }

  // Plain numbers sort fastest, so each key holds both a risk and its stretch's number.
  for index, edit key in keys { key = ((worst - key) <<% index_bits) | u64(index) }
  numbers.sort_u64s(edit keys)
  index_mask = (u64(1) << index_bits) - 1
  keys.map(key => u32(key & index_mask))
}

fn worst_first_of_huge(risks: [u64]) -> List<u32> {
  var order = List.filled_by(risks.size, index => u32(index))
  order.sort_by_int(index => -Int(risks[index]))
  order
}

// Returns the numbers of the stretches that have worn tread, in trail order.
pub fn worn(trail: Profile) -> List<u32> {
  var found = List.filled(trail.cuts.size, u32(0)), count: Size = 0
  for index in 0..trail.cuts.size - 1 {
    found[count] = u32(index)
    count += Int(at(trail, index).totals.worn_cm > 0)
  }

  found.truncate(count)
  found
}
