// Shapes, levels and checks that the tests of several modules share.

import random
import ./bench/answers { Answer }
import ./bench/levels { level_of }
import ./bench/shapes { demo_shapes, door_places, redrawn, tiles_in }
import ./floor { Floor, Placement }
import ./geometry { Area, Orientation, Point }
import ./level { Level, Room }
import ./planner { Planner }
import ./shape { Shape }
import ./site { Pin, Site }

// A square with a door in the middle of each wall. Such rooms can only form a grid.
pub const cell = "##+##\n#...#\n+...+\n#...#\n##+##"

// A long room with doors that are off center.
pub const gallery = "##+######\n#.......+\n+.......#\n#####+###"

// A small room with a ragged outline, a few doors and any permissions.
pub fn random_shape(edit rng: random.Rng) -> Shape {
  (width, height) = (3 + rng.below(4), 3 + rng.below(3))
  var is_floor = List.filled(width * height, false)
  for _ in 0..1 + rng.below(10) {
    is_floor[(1 + rng.below(height - 2)) * width + 1 + rng.below(width - 2)] = true
  }

  var doors = List<Point>()
  for _ in 0..8 + rng.below(12) {
    door = Point { x: rng.below(width), y: rng.below(height) }
    _ = Shape.from_mask(width, is_floor, [door]) catch :misplaced_door(_) { continue }
    doors.push(door)
  }

  Shape.from_mask(width, is_floor, doors, rng.below(2) == 0, rng.below(2) == 0)
}

// A square room that's been placed by hand.
pub fn cell_at(x: Int, y: Int) -> Placement {
  Placement { shape: 0, orientation: Orientation {}, area: Area.sized(Point { x, y }, 5, 5) }
}

// Up to `count` different connections, between any rooms.
pub fn random_connections(edit rng: random.Rng, room_count: Int, count: Int) -> List<(Int, Int)> {
  var connections = List<(Int, Int)>()
  for _ in 0..count {
    (a, b) = (rng.below(room_count), rng.below(room_count))
    if a != b and not connections.has((b, a)) { connections.push_unique((a, b)) }
  }

  connections
}

// A room of one to three overlapping rectangles, at most `size` tiles across. Some have a blank
// margin, and some have more wall than their floor needs.
pub fn blocky_shape(edit rng: random.Rng, size: Int) -> Shape {
  (width, height) = (rng.between(max(3, size / 2), size), rng.between(3, size))
  bars = List.filled_by(1 + rng.below(3), _ => {
    (left, top) =
      (1 + rng.below(2) * rng.below(width - 2), 1 + rng.below(2) * rng.below(height - 2))
    right = [width - 1, rng.between(left + 1, width - 1)][rng.below(2)]
    Area { left, top, right, bottom: rng.between(top + 1, height - 1) }
  })

  points = tiles_in(width, height)
  bare = Shape.from_mask(width, points.map(at => bars.any(bar => bar.has(at))), [])
  var symbols = points.map(at => bare.tile(at).symbol)
  for _ in 0..rng.below(2) * 3 {
    at = rng.below(symbols.size)
    if symbols[at] == ' ' { symbols[at] = '#' }
  }

  places = door_places(Shape.parse(drawing_of(symbols, width)))
  for at in rng.sample(places, rng.between(2, 12)) { symbols[at.y * width + at.x] = '+' }

  Shape.parse(drawing_of(symbols, width), may_turn: rng.below(4) > 0, may_mirror: rng.below(4) > 0)
}

fn drawing_of(symbols: [Char], width: Int) -> Text {
  var drawing = ""
  for index, symbol in symbols {
    drawing.push_char(symbol)
    if (index + 1) % width == 0 { drawing.push('\n') }
  }

  drawing
}

// A tree of rooms with a few loops added, and now and then a second wing. Its shapes may be tiny,
// or wider than a word, or a mixture.
pub fn random_level(edit rng: random.Rng) -> Level {
  (least, most) = [(4, 6), (6, 14), (8, 30), (4, 40), (40, 64), (60, 70)][rng.below(6)]
  shapes = List.filled_by(1 + rng.below(5), _ => blocky_shape(edit rng, rng.between(least, most)))
  room_count = 2 + rng.below(20)
  var connections = random_connections(edit rng, room_count, rng.below(4))
  for room in 1..room_count {
    earlier = room - 1 - rng.below(min(room, 4))
    if rng.below(20) > 0 and not connections.has((room, earlier)) {
      connections.push_unique((earlier, room))
    }
  }

  rooms = List.filled_by(room_count, _ => {
    Room { shapes: List.filled_by(1 + rng.below(8), _ => rng.below(shapes.size)) }
  })

  Level { shapes, rooms, connections }
}

// A level of the demo's closets.
pub fn closets(room_count: Size, connections: [(Int, Int)]) -> Level {
  level_of(demo_shapes()[..1], room_count, connections)
}

// The smallest area of a drawing that holds its walls.
pub fn walls_of(shape: Shape) -> Area {
  Area.around(shape.points_where(tile => tile != :outside), at => Area.sized(at, 1, 1))
}

pub fn without_margin(shape: Shape) -> Shape { redrawn(shape, walls_of(shape)) }

pub fn on_site(level: Level, width: Int, height: Int, blocked: [Point] = []) -> Level {
  Level { ..level, site: Site { width, height, blocked } }
}

// A site that's anything from too small for a level to roomy, with a few rocks and ponds.
pub fn random_site(edit rng: random.Rng, level: Level) -> Site {
  size = level.shapes.map(shape => walls_of(shape).width()).max() else panic("there's a shape")
  most = size * (2 + level.rooms.size.isqrt())
  (width, height) = (rng.between(size, most), rng.between(size, most))
  var blocked = List<Point>()
  for _ in 0..rng.below(6) {
    corner = Point { x: rng.below(width), y: rng.below(height) }
    blocked.append(tiles_in(1 + rng.below(size), 1 + rng.below(2), corner))
  }

  Site { width, height, blocked: blocked.filter(at => at.x < width and at.y < height) }
}

// A pin with a point for each of the level's first shapes.
pub fn pin_of(room: Int, at: Point, points: [Point]) -> Pin {
  Pin { room, at, points: Map.of_pairs(List.filled_by(points.size, i => (Int(i), points[i]))) }
}

// Gives a level a site and a few pins. Pins that were anywhere could seldom be met, so if a floor
// is quickly found without them, most are where that has their points.
pub fn settle(level: Level, edit rng: random.Rng) -> Level {
  site = random_site(edit rng, level)
  var settled = Level { ..level, site }
  floor: Floor? = Planner.new(settled).arrange(-1, 100_000) catch _ { none }
  for room in rng.sample(List.filled_by(level.rooms.size, i => Int(i)), rng.below(4)) {
    points = level.shapes.map(shape => {
      rng.choice(shape.points_where(tile => tile == :floor)) else panic("a shape has floor")
    })

    var at = Point { x: rng.below(site.width), y: rng.below(site.height) }
    if floor is some(found) and rng.below(8) > 0 {
      at = found.rooms[room].locate(points[found.rooms[room].shape])
    }

    settled.pins.push(pin_of(room, at, points))
  }

  settled
}

// Expects each answer to be the same mistake or failure as the one that's expected, or else for
// both to be floors, which `expect_floors` is given in that order.
pub fn expect_alike(answers: [Answer], expected: [Answer], expect_floors: fn(Floor, Floor)) {
  expect answers.size == expected.size
  for index, answer in answers {
    if answer is :found(floor) and expected[index] is :found(other) {
      expect_floors(floor, other)
    } else {
      expect answer == expected[index]
    }
  }
}
