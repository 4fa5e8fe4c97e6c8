// Shapes and levels that the tests of several modules share.

import random
import ./floor { Placement }
import ./geometry { Area, Orientation, Point }
import ./level { Level, Room }
import ./shape { Shape }

// A square with a door in the middle of each wall. Such rooms can only form a grid.
pub const cell = "##+##\n#...#\n+...+\n#...#\n##+##"

// A long room with doors that are off center.
pub const gallery = "##+######\n#.......+\n+.......#\n#####+###"

// A level in which any room can have any shape.
pub fn level_of(shapes: [Shape], room_count: Size, connections: [(Int, Int)]) -> Level {
  room = Room { shapes: List.filled_by(shapes.size, index => index) }
  Level { shapes, rooms: List.filled(room_count, room), connections }
}

// A small room with a ragged outline, a few doors and any permissions.
pub fn random_shape(edit rng: random.Rng) -> Shape {
  (width, height) = (3 + rng.below(4), 3 + rng.below(3))
  var is_floor = List.filled(width * height, false)
  for _ in 0..1 + rng.below(10) {
    is_floor[(1 + rng.below(height - 2)) * width + 1 + rng.below(width - 2)] = true
  }

  var doors = List<Point>()
  for _ in 0..8 + rng.below(12) {
    door = Point { x: rng.below(width), y: rng.below(height) }
    _ = Shape.from_mask(width, is_floor, [door]) catch :misplaced_door(_) { continue }
    doors.push(door)
  }

  Shape.from_mask(width, is_floor, doors, rng.below(2) == 0, rng.below(2) == 0)
}

// A square room that's been placed by hand.
pub fn cell_at(x: Int, y: Int) -> Placement {
  Placement { shape: 0, orientation: Orientation {}, area: Area.sized(Point { x, y }, 5, 5) }
}

// The connections of a loop through the rooms from `first` to `last`.
pub fn ring(first: Int, last: Int) -> List<(Int, Int)> {
  List.filled_by(
    last - first + 1,
    i => (first + i, if first + i == last { first } else { first + i + 1 }),
  )
}

// Up to `count` different connections, between any rooms.
pub fn random_connections(edit rng: random.Rng, room_count: Int, count: Int) -> List<(Int, Int)> {
  var connections = List<(Int, Int)>()
  for _ in 0..count {
    (a, b) = (rng.below(room_count), rng.below(room_count))
    if a != b and not connections.has((b, a)) { connections.push_unique((a, b)) }
  }

  connections
}
