import ./level { Level, Room }
import ./model
import ./planner { Planner }
import ./samples { level_of, random_shape, ring }

// A few rooms with one shape each, which often can't be put together.
fn small_level(seed: Int) -> Level {
  var rng = random.new(seed)
  graphs = [
    (3, ring(0, 2)),
    (4, ring(0, 3)),
    (4, ring(0, 2) + [(1, 3)]),
    (4, ring(0, 2) + [(0, 3), (2, 3)]),
    (4, [(0, 1), (0, 2), (0, 3)]),
  ]

  (room_count, connections) = graphs[seed % graphs.size]
  var level =
    level_of(List.filled_by(room_count, _ => random_shape(edit rng)), room_count, connections)
  level.rooms = List.filled_by(room_count, room => Room { shapes: [room] })
  level
}

fn is_found(level: Level, seed: Int, max_effort: Int) -> Bool {
  floor = Planner.new(level).arrange(seed, max_effort) catch _ { return false }
  model.expect_sound(level, floor)
  true
}

test "a small level gets a floor just when trying every place finds one" {
  set_time_limit(120s)
  var possible = 0
  for seed in 0..400 {
    level = small_level(seed)
    if model.can_be_finished(level, []) {
      possible += 1
      expect is_found(level, seed, 2_000_000)
    } else {
      expect not is_found(level, seed, 20_000)
    }
  }

  // Both kinds of level have to come up for this test to mean anything.
  expect 50 <= possible <= 350
}
