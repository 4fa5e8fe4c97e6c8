// A castle of 18 rooms with three loops, which is tried on sites of many sizes.

import rooms { Level, Pin, Point, Room, Shape, Site }
import ./shapes { demo_shapes, tiles_in }

pub const great_hall = 7
pub const vault = 8

// The demo's shapes, but with the passage fifth instead of eighth. The castle's saved floors depend
// on that order.
pub fn shapes() -> List<Shape> {
  var reordered = demo_shapes()
  passage = reordered.remove(7)
  reordered.insert(4, passage)
  reordered
}

pub fn level() -> Level {
  var rooms = List.filled(18, Room { shapes: [0, 1, 2, 3, 4, 5, 6] })
  rooms[0] = Room { shapes: [great_hall] }
  for room in [15, 17] { rooms[room] = Room { shapes: [vault] } }

  walks: List<List<Int>> = [
    [0, 1, 2, 3, 4, 5, 0],
    [3, 6, 7, 8, 4],
    [0, 9, 10, 11, 12, 13, 0],
    [11, 14, 15],
    [7, 16, 17],
  ]
  connections = walks.flat_map(walk => List.filled_by(walk.size - 1, i => (walk[i], walk[i + 1])))
  Level { shapes: shapes(), rooms, connections }
}

// The castle beside a lake, with stairs in the great hall and in one vault.
pub fn by_the_lake() -> Level {
  lake = tiles_in(10, 10, Point { x: 25, y: 15 })
  hall_stairs = Map.of_pairs([(great_hall, Point { x: 7, y: 4 })])
  vault_stairs = Map.of_pairs([(vault, Point { x: 3, y: 2 })])
  Level {
    ..level(),
    site: Site { width: 60, height: 40, blocked: lake },
    pins: [
      Pin { room: 0, at: Point { x: 14, y: 20 }, points: hall_stairs },
      Pin { room: 15, at: Point { x: 42, y: 8 }, points: vault_stairs },
    ],
  }
}
