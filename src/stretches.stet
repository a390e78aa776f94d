// The stretches between a trail's cuts, and their ranking.
part proofs/stretches

import sorted/numbers
import ./plain_count { Kind, field }
import ./profile { Profile }
import ./survey { Distance }
import ./tread { Totals }

pub data Stretch { from: Distance, to: Distance, totals: Totals }

// The plain count of one stretch. They're numbered from 0, in trail order.
pub spec fn count(trail: Profile, index: Int, kind: Kind) -> Int {
  if not (0 <= index < trail.cuts.size - 1) { return 0 }
  trail.count(kind, trail.cuts[index].at, trail.cuts[index + 1].at)
}

pub spec fn risk(trail: Profile, index: Int) -> Int {
  opaque

  count(trail, index, :climb) / 100
    + count(trail, index, :steep)
    + 2 * count(trail, index, :fall_line)
}

pub spec fn is_worn(trail: Profile, index: Int) -> Bool {
  opaque

  claim if result { 0 <= index < trail.cuts.size - 1 }

  count(trail, index, :worn) > 0
}

pub spec fn outranks(trail: Profile, a: Int, b: Int) -> Bool {
  risk(trail, a) > risk(trail, b) or (risk(trail, a) == risk(trail, b) and a < b)
}

// Whether `order` has each stretch once, with the highest risk first, and ties in trail order.
pub spec fn is_ranking(order: [u32], trail: Profile) -> Bool {
  order.size == trail.cuts.size - 1
    and (every index in order { index < order.size })
    and (every index in 0..order.size {
      any each in order { each == index }
    })
    and every j in 0..order.size {
      every i in 0..j { outranks(trail, order[i], order[j]) }
    }
}

pub inline fn at(trail: Profile, index: Int) -> Stretch {
  claim 0 <= index < trail.cuts.size - 1
    and result.from == trail.cuts[index].at
    and result.to == trail.cuts[index + 1].at
  claim result.from < result.to

  // A stretch's totals are exactly those of the plain count.
  claim every kind: Kind {
    field(result.totals, kind) == trail.count(kind, result.from, result.to)
  }

  (from, to) = (trail.cuts[index], trail.cuts[index + 1])
  Stretch { from: from.at, to: to.at, totals: trail.between(from, to) }
}

// Asks for a stretch's marks ahead of time, for a loop that skips about.
pub inline fn prefetch(trail: Profile, index: u32) {
  trail.cuts.prefetch(index)
  trail.cuts.prefetch(Int(index) + 1)
}

// Returns the stretches' numbers.
pub fn worst_first(trail: Profile) -> List<u32> {
  claim is_ranking(result, trail)

  risks = List.filled_by(trail.cuts.size - 1, index => risk_of(trail, index))
  order = highest_first(risks)
  proof pigeonhole_in_range(order, index => Int(index), 0, order.size)
  order
}

inline fn risk_of(trail: Profile, index: Int) -> u64 {
  claim result == risk(trail, index)

  u64(at(trail, index).totals.risk())
}

fn highest_first(take risks: List<u64>) -> List<u32> {
  claim is_highest_first(result, risks)

  (worst, index_bits) = (risks.max() else 0, u64(risks.size).bit_width())
  if worst.bit_width() + index_bits > 64 { return highest_first_of_huge(risks) }

  // Plain numbers sort fastest, so each key holds both a risk and its stretch's number.
  spec given = risks
  spec unit = 1 << index_bits
  var keys = risks
  for index, edit key in keys {
    invariant every i in 0..keys.size {
      if i < index { is_key(keys[i], i, given, worst, unit) } else { keys[i] == given[i] }
    }

    proof key_is_packed(worst - key, worst, u64(index), index_bits)
    key = ((worst - key) <<% index_bits) | u64(index)
  }

  prove keys.all_distinct(key => key)
  prove every key in keys { is_key(key, key % unit, given, worst, unit) }
  numbers.sort_u64s(edit keys)
  prove keys.all_distinct(key => key)
  prove every key in keys { is_key(key, key % unit, given, worst, unit) }
  index_mask = (u64(1) << index_bits) - 1
  prove every key in keys { key & index_mask == key % unit }
  order = keys.map(key => u32(key & index_mask))
  prove every i in 0..keys.size { is_key(keys[i], order[i], given, worst, unit) }
  prove every j in 0..keys.size {
    every i in 0..j { keys[i] < keys[j] and keys[i] / unit <= keys[j] / unit }
  }

  order
}

fn highest_first_of_huge(risks: [u64]) -> List<u32> {
  claim is_highest_first(result, risks)

  var keyed = List.filled_by(risks.size, index => (-Int(risks[index]), u32(index)))
  keyed.sort_by_int(((key, _)) => key)
  keyed.map(((_, index)) => index)
}

// Whether `found` has the numbers of just the stretches that have worn tread, in trail order.
pub spec fn lists_worn(found: [u32], trail: Profile, end: Int) -> Bool {
  (every j in 0..found.size {
    every i in 0..j { found[i] < found[j] }
  })
    and (every index in found { index < end and is_worn(trail, index) })
    and every index in 0..end {
      if is_worn(trail, index) {
        any each in found { each == index }
      }
    }
}

pub fn worn(trail: Profile) -> List<u32> {
  claim lists_worn(result, trail, trail.cuts.size - 1)

  var found = List.filled(trail.cuts.size, u32(0)), kept: Size = 0
  for index in 0..trail.cuts.size - 1 {
    found[kept] = u32(index)
    kept += Int(at(trail, index).totals.worn_cm > 0)
  }

  found.truncate(kept)
  found
}

// `rank` is the stretch's place in the whole ranking, counted from 1, and `stretch` is its number.
pub data Repair { rank: u32, stretch: u32, worn_cm: u32 }
