import random
import ./bench/castle
import ./bench/levels { level_of, path, ring }
import ./geometry { Orientation, Point }
import ./level { Level }
import ./model
import ./planner { Planner }
import ./samples { cell, on_site, pin_of, random_level, settle }
import ./shape { Shape }

test "the castle's stairs land on their pins, around a lake" {
  set_time_limit(120s)
  level = castle.by_the_lake()
  planner = Planner.new(level)
  var found_count = 0
  for seed in 0..100 {
    floor = planner.arrange(seed) catch _ { continue }
    model.expect_sound(level, floor)
    expect floor.rooms[0].locate(Point { x: 7, y: 4 }) == Point { x: 14, y: 20 }
    expect floor.rooms[15].locate(Point { x: 3, y: 2 }) == Point { x: 42, y: 8 }
    found_count += 1
  }

  expect found_count >= 90
}

// One closet that fills its site.
fn pinned_closet(point: Point, at: Point, is_free: Bool = true) -> Level {
  level = on_site(level_of([Shape.parse(cell, is_free, is_free)], 1, []), 5, 5)
  Level { ..level, pins: [pin_of(0, at, [point])] }
}

const near_corner = Point { x: 1, y: 1 }
const far_corner = Point { x: 3, y: 3 }

test "a symmetrical room gets just the orientations that put its point on the pin" {
  planner = Planner.new(pinned_closet(near_corner, far_corner))
  rooms = List.filled_by(30, seed => planner.arrange(seed).rooms[0])
  expect rooms.all(room => room.locate(near_corner) == far_corner)
  expect Set.of(rooms.map(room => room.orientation)) == Set.of([
    Orientation { quarter_turns: 2 },
    Orientation { quarter_turns: 1, is_mirrored: true },
  ])
}

test "a room that would have to be turned to meet its pin is refused, if it may not be" {
  expect Planner.new(pinned_closet(near_corner, far_corner, is_free: false)) fails :no_place(0)
}

test "a pin's point has to be floor" {
  (x, y) = each((0, 0), (2, 0), (5, 1), (-1, 1), (Int.max_value(), Int.min_value()))
  expect Planner.new(pinned_closet(Point { x, y }, far_corner)) fails :pin_not_on_floor(0)
}

test "a room has no place if its pin's tile is blocked or off the site" {
  (x, y) = each((9, 9), (-1, 5), (5, 20), (Int.max_value(), 5), (Int.min_value(), Int.min_value()))
  level = on_site(pinned_closet(near_corner, Point { x, y }), 20, 20, [Point { x: 9, y: 9 }])
  expect Planner.new(level) fails :no_place(0)
}

test "a pin needs a site, and a room that has no other" {
  var level = pinned_closet(near_corner, far_corner)
  expect Planner.new(Level { ..level, site: none }) fails :pin_without_site(0)
  level.pins.push(level.pins[0])
  expect Planner.new(level) fails :pinned_twice(0)
  level.pins[1].room = 1
  expect Planner.new(level) fails :pin_for_unknown_room(1)
  level.pins[1].room = -1
  expect Planner.new(level) fails :pin_for_unknown_room(-1)
}

test "a pin needs a point for each shape that its room lists, and for no other" {
  shapes = [Shape.parse(cell), Shape.parse("###\n#.#\n###")]
  var level = on_site(level_of(shapes, 2, [(0, 1)]), 20, 20)
  level.pins = [pin_of(1, far_corner, [near_corner])]
  expect Planner.new(level) fails :pin_lacks_point(1)
  level.pins = [pin_of(1, far_corner, [near_corner, far_corner])]
  expect Planner.new(level) fails :pin_not_on_floor(1)
  level.rooms[1].shapes = [0]
  model.expect_sound(level, Planner.new(level).arrange(1))
}

test "a pinned room can have any of its shapes that has a place" {
  var level = on_site(level_of(castle.shapes(), 1, []), 9, 30)
  points = level.shapes.map(shape => shape.points_where(tile => tile == :floor)[0])
  level.pins = [pin_of(0, Point { x: 1, y: 15 }, points)]
  planner = Planner.new(level)

  // Only the chapel is too wide whichever way it's turned.
  expect Set.of(List.filled_by(200, seed => planner.arrange(seed).rooms[0].shape))
    == Set.of([0, 1, 2, 3, 4, 6, 7, 8])
}

fn closets_with_pins(count: Size, connections: [(Int, Int)], pins: [(Int, Int, Int)]) -> Level {
  Level {
    ..on_site(level_of([Shape.parse(cell)], count, connections), 60, 60),
    pins: pins.map(((room, x, y)) => pin_of(room, Point { x, y }, [near_corner])),
  }
}

test "pinned rooms can be neighbors, far apart, or in several parts" {
  level = each(
    closets_with_pins(4, ring(4), [(0, 9, 9), (1, 13, 9), (2, 13, 13), (3, 9, 13)]),
    closets_with_pins(14, path(14), [(13, 53, 30), (0, 1, 30)]),
    closets_with_pins(10, ring(4) + ring(4, first: 4), [(0, 1, 1), (6, 9, 1), (9, 56, 56)]),
  )

  model.expect_sound(level, Planner.new(level).arrange(each(0..10)))
}

test "pins that can't all be met leave a room with no space, and no good loop is named" {
  level = each(
    closets_with_pins(2, [], [(0, 9, 9), (1, 10, 9)]),
    closets_with_pins(4, ring(4), [(0, 9, 9), (1, 14, 9)]),
    closets_with_pins(6, ring(6), [(0, 1, 1), (3, 50, 50)]),
  )

  expect Planner.new(level).arrange(each(0..5), 1_000_000) fails :no_space(_)
}

test "an impossible loop is named, wherever the pins are" {
  pins: List<(Int, Int, Int)> =
    each([(2, 30, 30)], [(0, 30, 30), (2, 34, 34)], [(7, 30, 30)], [(7, 30, 30), (8, 46, 30)])

  level = closets_with_pins(9, ring(5) + [(0, 5), (5, 6), (6, 7), (1, 8)], pins)
  expect Planner.new(level).arrange(each(0..5), 1_000_000) fails :open_loop([0, 1, 2, 3, 4])
}

test "any floor that's found with pins keeps the rules" (seed: u32) {
  set_time_limit(120s)
  var rng = random.new(seed)
  level = settle(random_level(edit rng), edit rng)
  planner = Planner.new(level) catch :too_few_doors(_) | :doors_never_meet(_) | :no_place(_) {
    return
  }

  floor = planner.arrange(seed, max_effort: 300_000) catch _ { return }
  model.expect_sound(level, floor)
}
