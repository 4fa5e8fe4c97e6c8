// A slow, plain version of the rules, which works on grids of characters. It uses none of the
// package's geometry, so that a slip there can't hide here too.

import ./geometry { Orientation, Point }
import ./shape { Shape }

// A room's symbols by (x, y), without the tiles that are outside it.
pub type Stamp = Map<(Int, Int), Char>

pub fn stamp(shape: Shape, orientation: Orientation, left: Int, top: Int) -> Stamp {
  var rows = List.filled_by(shape.height, y => {
    List.filled_by(shape.width, x => shape.tile(Point { x, y }).symbol)
  })

  if orientation.is_mirrored { rows = rows.map(row => row.reversed()) }
  for _ in 0..orientation.quarter_turns {
    // A clockwise turn reads each column from the bottom up.
    rows = List.filled_by(rows[0].size, x => rows.reversed().map(row => row[x]))
  }

  var tiles = Stamp()
  for y, row in rows {
    for x, symbol in row {
      if symbol != ' ' { tiles[(left + x, top + y)] = symbol }
    }
  }

  tiles
}

pub fn overlap(a: Stamp, b: Stamp) -> Bool {
  a.any((at, symbol) => b.get(at) is some(other) and (symbol == '.' or other == '.'))
}

// Whether both rooms have a door here, and a player could walk straight through it.
pub fn doors_meet_at(a: Stamp, b: Stamp, x: Int, y: Int) -> Bool {
  a.get((x, y)) == '+'
    and b.get((x, y)) == '+'
    and [(1, 0), (-1, 0), (0, 1), (0, -1)].any(((dx, dy)) => {
      a.get((x - dx, y - dy)) == '.' and b.get((x + dx, y + dy)) == '.'
    })
}

pub fn join(a: Stamp, b: Stamp) -> Bool {
  a.any(((x, y), _) => doors_meet_at(a, b, x, y)) and not overlap(a, b)
}

// The rooms that can be reached from one of them.
pub fn reachable(connections: [(Int, Int)], from: Int) -> Set<Int> {
  var rooms = Set.of([from])
  for _ in connections {
    for (a, b) in connections {
      if rooms.has(a) or rooms.has(b) { rooms.extend([a, b]) }
    }
  }

  rooms
}

// A connection is on a loop if its rooms can still reach each other without it.
pub fn is_on_loop(connections: [(Int, Int)], connection: (Int, Int)) -> Bool {
  reachable(connections.filter(other => other != connection), connection.0).has(connection.1)
}
