// Blank rows and columns around a drawing make no difference to how the rooms fit together.

import random
import ./bench/answers { answer_of, answers_for }
import ./bench/castle
import ./bench/levels { level_of, ring, tree }
import ./bench/shapes { demo_shapes, on_sheet, redrawn }
import ./floor { Floor }
import ./geometry { Area, Point, origin }
import ./graph { Graph }
import ./level { Level }
import ./planner { Planner }
import ./samples { expect_alike, random_level, settle, walls_of, without_margin }
import ./shape { Shape }

// Where each room's tiles are on the map.
fn tiles_of(level: Level, floor: Floor) -> List<List<Point>> {
  bodies = level.shapes.map(shape => shape.points_where(tile => tile != :outside))
  floor.rooms.map(room => bodies[room.shape].map(at => room.locate(at)))
}

// Expects a floor to be another one, with each of its unconnected parts moved as a whole.
fn expect_moved(level: Level, floor: Floor, cropped: Level, expected: Floor) {
  (tiles, cropped_tiles) = (tiles_of(level, floor), tiles_of(cropped, expected))
  var shifts = List.filled(level.rooms.size, origin)
  for wing in Graph.new(level.neighbors()).wings {
    for room in wing {
      shifts[room] = tiles[wing[0]][0].minus(cropped_tiles[wing[0]][0])
    }
  }

  for index, room in expected.rooms {
    expect floor.rooms[index].shape == room.shape
    expect floor.rooms[index].orientation == room.orientation
    expect tiles[index] == cropped_tiles[index].map(at => at.plus(shifts[index]))
  }

  for index, doorway in expected.doorways {
    expect floor.doorways[index].at == doorway.at.plus(shifts[level.connections[index].0])
    expect floor.doorways[index].facing == doorway.facing
  }
}

test "a tree of 90 rooms gets the same floors when they're drawn on large sheets" {
  set_time_limit(120s)
  connections = tree(90)
  size = each(32, 64)
  cropped = level_of(demo_shapes(), 90, connections)
  level = level_of(demo_shapes().map(shape => on_sheet(shape, size)), 90, connections)
  seed = each(0..30)
  expect_moved(level, Planner.new(level).arrange(seed), cropped, Planner.new(cropped).arrange(seed))
}

test "a room's area and its points are those of the drawing as it was given" {
  closet = demo_shapes()[0]
  cropped = level_of([closet], 4, ring(4))
  level = level_of([redrawn(closet, Area { left: -3, top: -1, right: 5, bottom: 5 })], 4, ring(4))
  seed = each(0..20)
  floor = Planner.new(level).arrange(seed)
  expect_moved(level, floor, cropped, Planner.new(cropped).arrange(seed))

  map = Area.sized(origin, floor.width, floor.height)
  for index, room in floor.rooms {
    is_sideways = room.orientation.quarter_turns % 2 == 1
    expect (room.area.width(), room.area.height()) == if is_sideways { (6, 8) } else { (8, 6) }
    expect room.area.intersection(map) == room.area
    walls = Area.around(tiles_of(level, floor)[index], at => Area.sized(at, 1, 1))
    expect room.locate(Point { x: 5, y: 3 }) == walls.middle()
  }
}

test "an impossible loop is named when its rooms are drawn on large sheets" {
  set_time_limit(120s)
  level = level_of([on_sheet(demo_shapes()[0], 128)], 5, ring(5))
  expect Planner.new(level).arrange(each(0..3)) fails :open_loop([0, 1, 2, 3, 4])
}

// Each side has no margin, a narrow one or a wide one.
fn with_any_margin(shape: Shape, edit rng: random.Rng) -> Shape {
  Area { left, top, right, bottom } = walls_of(shape)
  [west, north, east, south] =
    List.filled_by(4, _ => rng.below([1, 4, 70][rng.below(3)])) else panic("there are four sides")
  redrawn(shape, Area {
    left: left - west,
    top: top - north,
    right: right + east,
    bottom: bottom + south,
  })
}

test "with any margins, seed and effort, a level gets what its cropped drawings do" (seed: u32) {
  set_time_limit(120s)
  var rng = random.new(seed)
  var cropped = random_level(edit rng)

  // Random shapes are seldom symmetrical, and the demo's often are.
  if rng.below(2) == 0 {
    cropped.shapes = rng.sample(demo_shapes(), cropped.shapes.size)
  }

  cropped.shapes = cropped.shapes.map(without_margin)
  level = Level { ..cropped, shapes: cropped.shapes.map(shape => with_any_margin(shape, edit rng)) }
  efforts = [rng.below(3000), rng.below(30_000), 300_000]
  expect_alike(
    answers_for(level, seed, efforts),
    answers_for(cropped, seed, efforts),
    (floor, expected) => expect_moved(level, floor, cropped, expected),
  )
}

// The level with other margins, and with its pins' points moved to match.
fn with_shapes(level: Level, shapes: [Shape]) -> Level {
  var other = Level { ..level, shapes }
  for edit pin in other.pins {
    for shape, point in copy pin.points {
      shift = walls_of(shapes[shape]).corner().minus(walls_of(level.shapes[shape]).corner())
      pin.points[shape] = point.plus(shift)
    }
  }

  other
}

fn expect_same_map(level: Level, floor: Floor, cropped: Level, expected: Floor) {
  expect floor.tiles(level) == expected.tiles(cropped)
}

test "the castle by the lake gets the same maps when it's drawn on large sheets" {
  set_time_limit(120s)
  level = castle.by_the_lake()
  on_sheets = with_shapes(level, level.shapes.map(shape => on_sheet(shape, 32)))
  (planner, cropped_planner) = (Planner.new(on_sheets), Planner.new(level))
  batch = each(0..4)
  seeds = List.filled_by(25, i => 25 * batch + i)
  expect_alike(
    seeds.map(seed => answer_of(planner, seed)),
    seeds.map(seed => answer_of(cropped_planner, seed)),
    (floor, expected) => expect_same_map(on_sheets, floor, level, expected),
  )
}

test "on a site, no margin changes the map, the failure or the mistake" (seed: u32) {
  set_time_limit(120s)
  var rng = random.new(seed)
  var drawn = random_level(edit rng)
  if rng.below(2) == 0 { drawn.shapes = rng.sample(demo_shapes(), drawn.shapes.size) }

  cropped = settle(Level { ..drawn, shapes: drawn.shapes.map(without_margin) }, edit rng)
  level = with_shapes(cropped, cropped.shapes.map(shape => with_any_margin(shape, edit rng)))
  efforts = [rng.below(30_000), 300_000]
  expect_alike(
    answers_for(level, seed, efforts),
    answers_for(cropped, seed, efforts),
    (floor, expected) => expect_same_map(level, floor, cropped, expected),
  )
}
