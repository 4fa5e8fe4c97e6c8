// Finds what's in a player's way in any one row of a map: the rooms and the blocked tiles.

import ./floor { Placement }
import ./geometry { Point }
import ./level { Level }
import ./rules { is_obstacle, tile_in_area }

// The tiles of a row from `left` up to `right`, which is left out.
pub data Stretch { left: Int, right: Int }

pub spec fn covers(stretches: [Stretch], x: Int) -> Bool {
  any i in 0..stretches.size { stretches[i].left <= x < stretches[i].right }
}

// The lists have a border of one row above and below the map, so they start at y = -1.
pub type Obstacles { rooms_by_row: List<List<Int>>, blocked_by_row: List<List<Stretch>> }

pub spec fn Obstacles.are_of(self, level: Level, rooms: [Placement]) -> Bool {
  opaque
  lists_rooms(@rooms_by_row, level, rooms, rooms.size)
    and lists_blocked(@blocked_by_row, level.site?.blocked else [])
}

// Each row has those of the first `count` rooms that have anything in it, and perhaps some others.
spec fn lists_rooms(rows: [List<Int>], level: Level, rooms: [Placement], count: Int) -> Bool {
  every row in 0..rows.size {
    every i in 0..min(count, rooms.size) {
      rows[row].has(i) or every x: Int { tile_in_area(level, rooms[i], x, row - 1) == :outside }
    }
  }
}

spec fn lists_blocked(rows: [List<Stretch>], blocked: [Point]) -> Bool {
  every row in 0..rows.size {
    every x: Int {
      covers(rows[row], x) == any at in blocked { at.x == x and at.y == row - 1 }
    }
  }
}

pub fn Obstacles.new(level: Level, rooms: [Placement], height: Size) -> Obstacles {
  claim result.are_of(level, rooms)

  var rooms_by_row = List.filled(height + 2, List<Int>())
  for index, room in rooms {
    invariant lists_rooms(rooms_by_row, level, rooms, index)

    walls = room.walls(level.shapes[room.shape])
    for y in walls.top..walls.bottom { rooms_by_row[y + 1].push(index) }
  }

  var blocked_by_row = List.filled(height + 2, List<Stretch>())
  if level.site is some(site) {
    for index, at in site.blocked {
      invariant lists_blocked(blocked_by_row, site.blocked[..index])

      add_tile(edit blocked_by_row[at.y + 1], at.x)
    }
  }

  Obstacles { rooms_by_row, blocked_by_row }
}

fn add_tile(edit stretches: List<Stretch>, column: Int) {
  claim every x: Int {
    covers(stretches, x) == (covers(old stretches, x) or x == column)
  }

  if edit stretches.last() is some(last) and last.left <= last.right == column {
    last.right += 1
  } else {
    stretches.push(Stretch { left: column, right: column + 1 })
  }
}

// The stretches are in no order, and may overlap.
pub fn Obstacles.in_row(self, level: Level, rooms: [Placement], y: Int) -> List<Stretch> {
  proved require @are_of(level, rooms)
  claim every x: Int { covers(result, x) == is_obstacle(level, rooms, x, y) }

  var stretches = copy @blocked_by_row[y + 1]
  spec blocked = stretches
  listed = @rooms_by_row[y + 1]
  for index, room in listed {
    invariant every x: Int {
      covers(stretches, x)
        == (covers(blocked, x) or any i in 0..rooms.size {
          listed[..index].has(i) and tile_in_area(level, rooms[i], x, y) != :outside
        })
    }

    add_room(edit stretches, level, rooms[room], y)
  }

  stretches
}

fn add_room(edit stretches: List<Stretch>, level: Level, room: Placement, y: Int) {
  claim every x: Int {
    covers(stretches, x)
      == (covers(old stretches, x) or tile_in_area(level, room, x, y) != :outside)
  }

  shape = level.shapes[room.shape]
  walls = room.walls(shape)
  if not (walls.top <= y < walls.bottom) { return }

  line = room.line(shape, y)
  var left = walls.left
  while left < walls.right {
    var right = left
    while right < walls.right and line.tile(shape, right) != :outside {
      invariant every x in left..right { tile_in_area(level, room, x, y) != :outside }

      right += 1
    }

    if left < right { stretches.push(Stretch { left, right }) }
    left = right + 1
  }
}
