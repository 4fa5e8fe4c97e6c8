import random
import ./bench/levels { grid, level_of }
import ./model
import ./samples { random_connections }

test "each loop through a room is listed once, and none before a shorter one" (seed: u32) {
  var rng = random.new(seed), listed = List<List<Int>>()
  connections = random_connections(edit rng, 8, rng.below(24))
  (neighbors, room) = (level_of([], 8, connections).neighbors(), rng.below(8))
  var loops = Loops.through(neighbors, room, Int.max_value())
  while loops.next() is some(rooms) { listed.push(rooms) }

  expect listed.map(rooms => rooms.size).is_sorted()
  expect listed.sorted()
    == model.loops_from(connections, [room])
      .filter(rooms => rooms[1] < rooms[rooms.size - 1])
      .sorted()
}

test "the listing of a mesh's loops stops within one search of its effort" {
  (neighbors, max_effort) = (level_of([], 400, grid(20, 20)).neighbors(), each(0, 1000, 1_000_000))
  var loops = Loops.through(neighbors, 210, max_effort)
  while loops.next() is not none {}
  expect max_effort <= loops.effort < max_effort + 10_000
}
