// Chooses a floor's front door. It runs once the rooms have been placed, and draws nothing random,
// so naming an entrance can't move a room or a doorway.

import ./floor { Placement }
import ./geometry { Area, Point, Side }
import ./level { Level }
import ./shape { Door }

// Of the entrance's doors that have nothing straight ahead, returns the one that's furthest south,
// and then furthest west. A door that a connection uses has the other room's floor ahead.
pub fn front_door_of(level: Level, rooms: [Placement]) -> Door? {
  room = rooms[try level.entrance]
  shape = level.shapes[room.shape]
  Area { left, top, right, bottom } = room.area
  near = Area { left: left - 1, top: top - 1, right: right + 1, bottom: bottom + 1 }
  obstacles = Obstacles.new(level, rooms, near)
  for y in reverse top..bottom {
    for x in left..right {
      at = Point { x, y }
      if room.tile(shape, at) != :door { continue }
      for facing in Side.all {
        is_way_out = room.tile(shape, at.step(facing.opposite())) == :floor
        if is_way_out and not obstacles.has(at.step(facing)) { return Door { at, facing } }
      }
    }
  }

  none
}

// The tiles of an area that are blocked, or that a room has anything on. They're found once for all
// of the doors, since there can be thousands of those and of rooms, and millions of blocked tiles.
type Obstacles { area: Area, rows: List<List<Bool>> }

fn Obstacles.new(level: Level, rooms: [Placement], area: Area) -> Obstacles {
  var obstacles = Obstacles {
    area,
    rows: List.filled(area.height(), List.filled(area.width(), false)),
  }

  for room in rooms { obstacles.add_room(level, room) }

  if level.site is some(site) {
    for at in site.blocked {
      if area.has(at) { obstacles.add(at) }
    }
  }

  obstacles
}

fn Obstacles.add_room(edit self, level: Level, room: Placement) {
  shape = level.shapes[room.shape]
  common = room.area.intersection(@area)
  for y in common.top..common.bottom {
    for x in common.left..common.right {
      at = Point { x, y }
      if room.tile(shape, at) != :outside { @add(at) }
    }
  }
}

fn Obstacles.add(edit self, at: Point) { @rows[at.y - @area.top][at.x - @area.left] = true }

fn Obstacles.has(self, at: Point) -> Bool { @rows[at.y - @area.top][at.x - @area.left] }
