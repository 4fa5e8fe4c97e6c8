// A castle of 18 rooms with three loops, which is tried on sites of many sizes.

import rooms { Level, Room, Shape }
import ../demo/drawings

pub const great_hall = 7
pub const vault = 8

// The demo's nine shapes, which may be turned and mirrored. The first is the closet.
pub fn shapes() -> List<Shape> {
  [
    drawings.closet,
    drawings.chamber,
    drawings.gallery,
    drawings.elbow,
    drawings.passage,
    drawings.chapel,
    drawings.rotunda,
    drawings.great_hall,
    drawings.vault,
  ].map(drawing => Shape.parse(drawing, may_turn: true, may_mirror: true))
}

pub fn level() -> Level {
  var rooms = List.filled(18, Room { shapes: [0, 1, 2, 3, 4, 5, 6] })
  rooms[0] = Room { shapes: [great_hall] }
  for room in [15, 17] { rooms[room] = Room { shapes: [vault] } }

  walks: List<List<Int>> = [
    [0, 1, 2, 3, 4, 5, 0],
    [3, 6, 7, 8, 4],
    [0, 9, 10, 11, 12, 13, 0],
    [11, 14, 15],
    [7, 16, 17],
  ]
  connections = walks.flat_map(walk => List.filled_by(walk.size - 1, i => (walk[i], walk[i + 1])))
  Level { shapes: shapes(), rooms, connections }
}
