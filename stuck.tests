import random
import ./level { Room }
import ./planner { Planner }
import ./samples { cell, level_of, random_connections, ring }
import ./shape { Shape }

fn failure(
  room_count: Size,
  connections: [(Int, Int)],
  seed: Int,
  max_effort: Int = 100_000,
) -> Stuck? {
  planner = Planner.new(level_of([Shape.parse(cell)], room_count, connections))
  _ = planner.arrange(seed, max_effort) catch stuck { return stuck }
  none
}

// Square rooms stand on a checkerboard, so they can't make a loop of an odd length.
test "the loop that can't be closed is the one that's named" {
  seed = each(0..10)
  expect failure(3, ring(0, 2), seed) == :open_loop([0, 1, 2])

  far_apart = ring(0, 5) + [(2, 6), (6, 7), (9, 12), (11, 13), (0, 14)] + ring(7, 11)
  expect failure(15, far_apart, seed) == :open_loop([7, 8, 9, 10, 11])

  sharing_a_wall = ring(0, 3) + [(2, 4), (4, 5), (5, 6), (6, 3)]
  expect failure(7, sharing_a_wall, seed) == :open_loop([2, 3, 6, 5, 4])

  in_another_wing = ring(0, 3) + ring(4, 6)
  expect failure(7, in_another_wing, seed) == :open_loop([4, 5, 6])
}

test "a dead end that can't fit is named, and not the loop beside it" {
  // Rooms 4 and 5 both need the east door of room 0.
  shapes = [Shape.parse(cell), Shape.parse("###\n+.#\n###")]
  var level = level_of(shapes, 6, ring(0, 3) + [(0, 4), (0, 5)])
  level.rooms = [0, 0, 0, 0, 1, 1].map(shape => Room { shapes: [shape] })
  expect Planner.new(level).arrange(each(0..10), max_effort: 100_000) fails :no_space(5)
}

test "with no effort to spend, the search gives up" {
  expect failure(4, ring(0, 3), 1, max_effort: each(0, -1, Int.min_value()))
    == :open_loop([0, 1, 2, 3])
  expect failure(1, [], 1, max_effort: 0) == :no_space(0)
}

test "a loop that's named is one that was asked for" (seed: u32) {
  var rng = random.new(seed)
  connections = random_connections(edit rng, 9, 10)
  stuck = failure(9, connections, seed, rng.below(5000)) catch :too_few_doors(_) { return }
  if stuck is some(:open_loop(rooms)) {
    expect rooms.size >= 3 and Set.of(rooms).size == rooms.size
    for index, room in rooms {
      next = rooms[(index + 1) % rooms.size]
      expect connections.has((room, next)) or connections.has((next, room))
    }
  }
}

test "the message names the rooms" {
  expect "{Stuck.open_loop([1, 4, 2])}" == "couldn't close the loop through rooms [1, 4, 2]"
}
