// A castle of 18 rooms with three loops, which is tried on sites of many sizes.

import rooms { Level, Pin, Point, Room, Shape, Site }
import ../demo/drawings

pub const great_hall = 7
pub const vault = 8

// The demo's nine shapes, which may be turned and mirrored. The first is the closet.
pub fn shapes() -> List<Shape> {
  [
    drawings.closet,
    drawings.chamber,
    drawings.gallery,
    drawings.elbow,
    drawings.passage,
    drawings.chapel,
    drawings.rotunda,
    drawings.great_hall,
    drawings.vault,
  ].map(drawing => Shape.parse(drawing, may_turn: true, may_mirror: true))
}

pub fn level() -> Level {
  var rooms = List.filled(18, Room { shapes: [0, 1, 2, 3, 4, 5, 6] })
  rooms[0] = Room { shapes: [great_hall] }
  for room in [15, 17] { rooms[room] = Room { shapes: [vault] } }

  walks: List<List<Int>> = [
    [0, 1, 2, 3, 4, 5, 0],
    [3, 6, 7, 8, 4],
    [0, 9, 10, 11, 12, 13, 0],
    [11, 14, 15],
    [7, 16, 17],
  ]
  connections = walks.flat_map(walk => List.filled_by(walk.size - 1, i => (walk[i], walk[i + 1])))
  Level { shapes: shapes(), rooms, connections }
}

// The castle beside a lake, with stairs in the great hall and in one vault.
pub fn by_the_lake() -> Level {
  lake = List.filled_by(100, i => Point { x: 25 + i % 10, y: 15 + i / 10 })
  hall_stairs = Map.of_pairs([(great_hall, Point { x: 7, y: 4 })])
  vault_stairs = Map.of_pairs([(vault, Point { x: 3, y: 2 })])
  Level {
    ..level(),
    site: Site { width: 60, height: 40, blocked: lake },
    pins: [
      Pin { room: 0, at: Point { x: 14, y: 20 }, points: hall_stairs },
      Pin { room: 15, at: Point { x: 42, y: 8 }, points: vault_stairs },
    ],
  }
}
