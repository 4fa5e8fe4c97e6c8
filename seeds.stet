// Turns a seed into random numbers.

import random
import u128

// Returns one of a seed's generators. `random.stream` alone would use only the seed's low half.
pub fn stream_of(seed: i128, index: Int) -> random.Rng { random.stream(folded(seed), index) }

fn folded(seed: i128) -> i128 {
  // Players have saved these seeds, so they have to keep their floors.
  if Int.min_value() <= seed <= u64.max_value() { return seed }

  // The top half is scrambled first, or world 1's seed 0 would be world 0's seed 1.
  halves = u128.wrap(seed)
  var scrambler = random.new(halves.high)
  halves.low ^ scrambler.next()
}
