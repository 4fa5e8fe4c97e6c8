test "the first bits can be none of them, some or all" {
  expect [0, 1, 3, 63, 64, 65, 1000].map(count => first_bits(count))
    == [0, 1, 7, u64.max_value() >> 1, u64.max_value(), u64.max_value(), u64.max_value()]
}

test "each bit that's set is visited once, in order" (word: u64) {
  var visited = List<Int>()
  each_bit(word, k => visited.push(k))
  expect visited == List.filled_by(64, k => Int(k)).filter(k => has_lane(word, k))
}
