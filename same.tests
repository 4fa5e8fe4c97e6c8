// Tuning mustn't change an answer, so these compare the planner with the plain one.

import random
import ./bench/answers { Answer, answers_for }
import ./bench/castle
import ./bench/extremes { extreme_level, mixed_level }
import ./bench/game
import ./bench/levels { level_of, ring }
import ./bench/shapes { corridor }
import ./catalog { Catalog }
import ./level { Level, Room }
import ./plain
import ./samples { blocky_shape, cell, gallery, random_level, settle }
import ./shape { Shape }

fn expect_same(level: Level, seed: i128, max_effort: Int) {
  model = plain.Planner.new(level) catch mistake {
    expect answers_for(level, seed, [max_effort]) == [Answer.refused(mistake)]
    return
  }

  // A search ends within its last step's effort of the limit, so the limits just below what a
  // floor took show whether the effort is counted in the same way.
  (first, effort) = plain_answer(model, seed, max_effort)
  limits = [effort, effort - 20, effort - 100, effort - 500, effort / 2]
  others = limits.map(limit => plain_answer(model, seed, limit).0)
  expect answers_for(level, seed, [max_effort] + limits) == [first] + others
}

// Also returns the effort that it took to find a floor, or all of it if none was found.
fn plain_answer(model: plain.Planner, seed: i128, max_effort: Int) -> (Answer, Int) {
  (floor, effort) = model.arrange(seed, max_effort) catch stuck {
    return (:stuck(stuck), max_effort)
  }

  (:found(floor), effort)
}

fn is_all_in_atlas(catalog: Catalog) -> Bool {
  catalog.menu.summaries.all(summary => summary.is_in_atlas)
}

test "a generated level gets the plain planner's answer" (seed: u32) {
  set_time_limit(120s)
  var rng = random.new(seed)
  expect_same(random_level(edit rng), seed, 100_000)
}

test "so it does from a seed of 128 bits" (seed: i128) {
  set_time_limit(120s)
  var rng = random.new(seed)
  expect_same(random_level(edit rng), seed, 30_000)
}

test "so does a mesh, in which a room can have to meet three others" (seed: u32) {
  set_time_limit(120s)
  var rng = random.new(seed)
  size = [8, 16, 64][rng.below(3)]
  shapes = List.filled_by(6, _ => blocky_shape(edit rng, size))
  three_ways = [(0, 1), (0, 2), (0, 3), (1, 4), (2, 4), (3, 4), (1, 5), (4, 5)]
  expect_same(level_of(shapes, 6, three_ways), seed, 100_000)
  expect_same(level_of(shapes, 4, ring(4) + [(0, 2), (1, 3)]), seed, 100_000)
}

test "so does a level at the limits of the faster route" (seed: u32) {
  set_time_limit(120s)
  var rng = random.new(seed)
  level = extreme_level(edit rng, max_shapes: 3, max_rooms: 16)
  expect_same(level, seed, 100_000)
  catalog = Catalog.new(level) catch _ { return }
  expect is_all_in_atlas(catalog)
}

test "so does a level just inside each limit, and one just past it" {
  set_time_limit(120s)
  wall = "#" + "+".repeat(16) + "#\n"
  (shape, is_inside) = each(
    (corridor(64, 64, door_spacing: 4, is_free: true), true),
    (corridor(65, 64, door_spacing: 4, is_free: true), false),
    (corridor(64, 65, door_spacing: 4, is_free: true), false),
    (Shape.parse("{wall}#{".".repeat(16)}#\n{wall}", may_turn: true), true),
    (Shape.parse("{wall}+{".".repeat(16)}#\n{wall}", may_turn: true), false),
  )

  level = level_of([shape], 7, ring(4) + [(2, 4), (4, 5), (5, 3), (0, 6)])
  expect is_all_in_atlas(Catalog.new(level)) == is_inside
  expect_same(level, 1, 200_000)
}

test "so does a level with shapes on both sides of the limits" (seed: u32) {
  set_time_limit(120s)
  var rng = random.new(seed)
  expect_same(mixed_level(edit rng, max_shapes: 3, max_rooms: 12), seed, 100_000)
}

test "so does a level with a site and pins" (seed: u32) {
  set_time_limit(120s)
  var rng = random.new(seed)
  level = if rng.below(4) > 0 { random_level(edit rng) } else { mixed_level(edit rng, 3, 12) }
  expect_same(settle(level, edit rng), seed, 100_000)
}

test "so does a level with an entrance, which may not be one of its rooms" (seed: u32) {
  set_time_limit(120s)
  var rng = random.new(seed)
  level = random_level(edit rng)
  expect_same(Level { ..level, entrance: rng.between(-1, level.rooms.size) }, seed, 100_000)
}

test "so does the castle by the lake" {
  set_time_limit(120s)
  expect_same(castle.by_the_lake(), each(0..4), 5_000_000)
}

test "so does a level of the game that's timed" {
  set_time_limit(120s)
  expect_same(game.level(game.library(1), each(2, 13), 1), 0, 1_000_000)
}

// With doors at even spacing, a great many pairs of them match.
test "so does a level with more shapes than a word has bits, whose doors line up" {
  set_time_limit(120s)
  shapes = List.filled_by(70, i => {
    (across, down) = (1 + i % 5, 1 + i / 5 % 3)
    wall = "##+#".repeat(across) + "#\n"
    inside = ".".repeat(4 * across - 1)
    rows = List.filled_by(down, _ => "#{inside}#\n+{inside}+\n#{inside}#\n")
    Shape.parse(wall + rows.join("#{inside}#\n") + wall)
  })

  var level = level_of(shapes, 8, ring(4) + ring(4, first: 4) + [(0, 4), (1, 5)])
  level.rooms[2].shapes.truncate(each(3, 70))
  level.rooms[6].shapes.truncate(3)
  expect_same(level, each(0..3), 200_000)
}

// Gives a room of its own the shapes that the others don't have, so that they're all in the
// catalog.
fn with_every_shape_used(take level: Level) -> Level {
  var more = level
  more.rooms.push(Room { shapes: List.filled_by(more.shapes.size, shape => Int(shape)) })
  more
}

test "so does a level with too many shapes for an atlas" {
  set_time_limit(120s)
  var level = level_of([Shape.parse(cell)], 4, ring(4))
  level.shapes.grow_to(2049, Shape.parse(cell))
  expect_same(level, 1, 100_000)
  for edit room in level.rooms { room.shapes = [2048, 0] }
  expect_same(with_every_shape_used(level), 1, 100_000)
}

test "so does one with as many as an atlas holds, which uses the last of them" {
  set_time_limit(120s)
  var level = level_of([Shape.parse(cell)], 6, ring(4) + [(2, 4), (4, 5), (5, 3)])
  level.shapes.grow_to(2046, Shape.parse(cell))
  level.shapes.extend([corridor(6, 5), Shape.parse(gallery, may_turn: true)])
  for edit room in level.rooms { room.shapes = [2047, 63, 2046] }
  level = with_every_shape_used(level)
  expect is_all_in_atlas(Catalog.new(level))
  expect_same(level, 1, 100_000)
}

// A set of shapes can't tell shape 64 from shape 0.
test "so does one with a shape that no room of a loop has, 64 after one that they all do" {
  var level = level_of([Shape.parse(cell)], 6, ring(4) + [(2, 4), (4, 5), (5, 3)])
  level.shapes.grow_to(65, Shape.parse(cell))
  expect_same(level, 1, 100_000)
  expect_same(with_every_shape_used(level), 1, 100_000)
}

test "so does a loop of corridors, whose doors match in too many ways to list" {
  set_time_limit(120s)
  (shape_count, max_effort) = each((1, 2_000_000), (70, 300_000))
  shapes = List.filled_by(shape_count, i => corridor(18, 3 + i % 3))
  expect_same(level_of(shapes, 3, ring(3)), 1, max_effort)
  expect_same(level_of(shapes, 4, ring(4)), 1, max_effort)
}
