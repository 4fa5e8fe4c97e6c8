// Chooses a floor's front door. It runs once the rooms have been placed, and draws nothing random,
// so naming an entrance can't move a room or a doorway.

import ./floor { Placement }
import ./geometry { Area, Point, Side }
import ./level { Level }
import ./rules { can_be_front_door, tile_in_area }
import ./shape { Door }

// Of the entrance's doors that have nothing straight ahead, returns the one that's furthest south,
// and then furthest west. A door that a connection uses has the other room's floor ahead.
pub fn front_door_of(level: Level, rooms: [Placement], width: Int, height: Int) -> Door? {
  claim rules.is_right_front_door(rules.Ground { level, rooms, width, height }, result)

  room = rooms[try level.entrance]
  shape = level.shapes[room.shape]
  Area { left, top, right, bottom } = room.walls(shape)
  near = Area { left: left - 1, top: top - 1, right: right + 1, bottom: bottom + 1 }
  obstacles = Obstacles.new(level, rooms, near)
  for y in reverse top..bottom {
    invariant every row in y..bottom { is_shut_up_to(level, rooms, right, row) }

    for x in left..right {
      invariant is_shut_up_to(level, rooms, x, y)

      at = Point { x, y }
      if room.tile(shape, at) != :door { continue }
      for facing in Side.all {
        is_way_out = room.tile(shape, at.step(facing.opposite())) == :floor
        if is_way_out and not obstacles.has(at.step(facing)) { return Door { at, facing } }
      }
    }
  }

  none
}

// Whether no tile of a row that's west of this column can be the front door.
spec fn is_shut_up_to(level: Level, rooms: [Placement], column: Int, y: Int) -> Bool {
  every x: Int {
    every facing: Side {
      x >= column or not can_be_front_door(level, rooms, x, y, facing)
    }
  }
}

// The tiles of an area that are blocked, or that a room has anything on. They're found once for all
// of the doors, since there can be thousands of those and of rooms, and millions of blocked tiles.
type Obstacles { area: Area, rows: List<List<Bool>> }

fn Obstacles.new(level: Level, rooms: [Placement], area: Area) -> Obstacles {
  claim result.area == area
  claim every y in area.top..area.bottom {
    every x in area.left..area.right { result.at(x, y) == rules.is_obstacle(level, rooms, x, y) }
  }

  var obstacles = Obstacles {
    area,
    rows: List.filled(area.height(), List.filled(area.width(), false)),
  }

  for index, room in rooms {
    invariant every y in area.top..area.bottom {
      every x in area.left..area.right {
        obstacles.at(x, y) == any i in 0..index { tile_in_area(level, rooms[i], x, y) != :outside }
      }
    }

    obstacles.add_room(level, room)
  }

  if level.site is some(site) {
    spec before = obstacles
    for index, at in site.blocked {
      invariant every y in area.top..area.bottom {
        every x in area.left..area.right {
          obstacles.at(x, y)
            == (before.at(x, y)
              or any i in 0..index { site.blocked[i].x == x and site.blocked[i].y == y })
        }
      }

      if area.has(at) { obstacles.add(at) }
    }
  }

  obstacles
}

fn Obstacles.add_room(edit self, level: Level, room: Placement) {
  claim @has_room_up_to(old self, level, room, @area.left, @area.bottom)

  shape = level.shapes[room.shape]
  common = room.walls(shape).intersection(@area)
  for y in common.top..common.bottom {
    for x in common.left..common.right {
      invariant @has_room_up_to(old self, level, room, x, y)

      at = Point { x, y }
      if room.tile(shape, at) != :outside { @add(at) }
    }
  }
}

// Whether the only change is that a room has been added, as far as this column of this row.
spec fn Obstacles.has_room_up_to(
  self,
  before: Obstacles,
  level: Level,
  room: Placement,
  column: Int,
  row: Int,
) -> Bool {
  @area == before.area and every y in @area.top..@area.bottom {
    every x in @area.left..@area.right {
      is_done = y < row or (y == row and x < column)
      @at(x, y) == (before.at(x, y) or (is_done and tile_in_area(level, room, x, y) != :outside))
    }
  }
}

fn Obstacles.add(edit self, at: Point) { @rows[at.y - @area.top][at.x - @area.left] = true }

fn Obstacles.has(self, at: Point) -> Bool { @rows[at.y - @area.top][at.x - @area.left] }

spec fn Obstacles.at(self, x: Int, y: Int) -> Bool {
  row = @rows.get(y - @area.top) else return false
  row.get(x - @area.left) else false
}
