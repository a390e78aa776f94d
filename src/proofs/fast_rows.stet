// The terms in which the fast path's steps are described.
part of fast_rows

spec fn Cursor.is_in(self, window: [u8]) -> Bool {
  window.size == window_bytes and 0 <= @at <= row_bytes + 1 and every k in 0..row_bytes {
    has_bit(@marks, k) == (k >= @at and not ('0' <= window[k] <= '9'))
  }
}

spec fn pair_in(digits: u64, at: Int) -> Int {
  require 0 <= at < 7

  10 * Int((digits >> (8 * at)) & 255) + Int((digits >> (8 * (at + 1))) & 255)
}

spec fn digit_in(word: u64, at: Int) -> Int {
  if 0 <= at < 8 { Int((word >> (8 * at)) & 15) } else { 0 }
}
