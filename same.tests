// Tuning mustn't change an answer, so these compare the planner with the plain one.

import random
import ./bench/game
import ./level { Level }
import ./plain
import ./planner { Planner }
import ./samples { blocky_shape, cell, level_of, random_level, ring }
import ./shape { Shape }

fn expect_same(level: Level, seed: Int, max_effort: Int) {
  model = plain.Planner.new(level) catch mistake {
    _ = Planner.new(level) catch found {
      expect found == mistake
      return
    }

    panic("a level with a mistake was accepted: {mistake}")
  }

  planner = Planner.new(level)

  // A search ends within its last step's effort of the limit, so the limits just below what a
  // floor took show whether the effort is counted in the same way.
  effort = expect_same_answer(model, planner, seed, max_effort) else max_effort
  for limit in [effort, effort - 20, effort - 100, effort - 500, effort / 2] {
    _ = expect_same_answer(model, planner, seed, limit)
  }
}

// Returns the effort that it took to find a floor, if one was found.
fn expect_same_answer(model: plain.Planner, planner: Planner, seed: Int, max_effort: Int) -> Int? {
  (floor, effort) = model.arrange(seed, max_effort) catch stuck {
    _ = planner.arrange(seed, max_effort) catch found {
      expect found == stuck
      return none
    }

    panic("a floor was found where the plain search {stuck}")
  }

  expect planner.arrange(seed, max_effort) == floor
  effort
}

test "a generated level gets the plain planner's answer" (seed: u32) {
  set_time_limit(120s)
  var rng = random.new(seed)
  expect_same(random_level(edit rng), seed, 100_000)
}

test "so does a mesh, in which a room can have to meet three others" (seed: u32) {
  set_time_limit(120s)
  var rng = random.new(seed)
  size = [8, 16, 64][rng.below(3)]
  shapes = List.filled_by(6, _ => blocky_shape(edit rng, size))
  three_ways = [(0, 1), (0, 2), (0, 3), (1, 4), (2, 4), (3, 4), (1, 5), (4, 5)]
  expect_same(level_of(shapes, 6, three_ways), seed, 100_000)
  expect_same(level_of(shapes, 4, ring(0, 3) + [(0, 2), (1, 3)]), seed, 100_000)
}

test "so does a level of the game that's timed" {
  set_time_limit(120s)
  expect_same(game.level(game.library(1), each(2, 13), 1), 0, 1_000_000)
}

// With doors at even spacing, a great many pairs of them match.
test "so does a level with more shapes than a word has bits, whose doors line up" {
  set_time_limit(120s)
  shapes = List.filled_by(70, i => {
    (across, down) = (1 + i % 5, 1 + i / 5 % 3)
    wall = "##+#".repeat(across) + "#\n"
    inside = ".".repeat(4 * across - 1)
    rows = List.filled_by(down, _ => "#{inside}#\n+{inside}+\n#{inside}#\n")
    Shape.parse(wall + rows.join("#{inside}#\n") + wall)
  })

  var level = level_of(shapes, 8, ring(0, 3) + ring(4, 7) + [(0, 4), (1, 5)])
  level.rooms[2].shapes.truncate(each(3, 70))
  level.rooms[6].shapes.truncate(3)
  expect_same(level, each(0..3), 200_000)
}

test "so does a level with too many shapes for an atlas" {
  var level = level_of([Shape.parse(cell)], 4, ring(0, 3))
  level.shapes.grow_to(2049, Shape.parse(cell))
  expect_same(level, 1, 100_000)
}
