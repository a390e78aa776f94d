// Why sorting the packed keys ranks the stretches.
part of stretches

spec fn is_highest_first(order: [u32], risks: [u64]) -> Bool {
  order.size == risks.size
    and (every index in order { index < risks.size })
    and every j in 0..order.size {
      every i in 0..j {
        risks[order[i]] > risks[order[j]]
          or (risks[order[i]] == risks[order[j]] and order[i] < order[j])
      }
    }
}

spec fn is_key(key: Int, index: Int, risks: [u64], worst: Int, unit: Int) -> Bool {
  0 <= index < risks.size
    and unit > 0
    and key % unit == index
    and key / unit == worst - risks[index]
}

proof fn key_is_packed(high: u64, most: u64, low: u64, bits: Int) {
  require 0 <= bits < 64, most.bit_width() + bits <= 64, high <= most, low < 1 << bits

  spec key = (high <<% bits) | low
  claim key % (1 << bits) == low and key / (1 << bits) == high

  prove key >> bits == high and key & ((u64(1) << bits) - 1) == low by bits
}
