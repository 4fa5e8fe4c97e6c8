// Small tools for the bits of a word. A word can also be a set of a vector's lanes, with a bit for
// each.

import masks

pub const lane_count = 64

pub type Lanes = [u8; lane_count]

pub inline fn has_lane(lanes: u64, k: masks.Lane64) -> Bool { ((lanes >> k) & 1) != 0 }

// The lowest `count` bits, or all of them.
pub inline fn first_bits(count: Int) -> u64 {
  claim every k in 0..64 { has_bit(result, k) == (k < count) }

  if count >= 64 { u64.max_value() } else { (u64(1) << count) - 1 }
}

// Calls `visit` with the position of each bit that's set, starting with the lowest.
pub inline fn each_bit(word: u64, visit: fn(Int)) {
  var bits = word
  while bits != 0 {
    visit(bits.trailing_zeros())
    bits &= bits - 1
  }
}
