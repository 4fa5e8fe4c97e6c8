// Rules 1 to 4, 8 and 9 of NOTES.md, as the proofs state them. Nothing here runs, or calls the code
// that it judges.

import ./floor { Floor, Placement }
import ./geometry { Side }
import ./level { Level }
import ./shape { Door, Shape, Tile }
import ./site { Pin }

pub spec fn are_kept(level: Level, floor: Floor) -> Bool {
  is_complete(level, floor)
    and (every room in 0..floor.rooms.size { is_permitted(level, floor, room) })
    and (every connection in 0..floor.doorways.size { is_joined(level, floor, connection) })
    and are_apart(level, floor.rooms)
    and fits_site(level, floor)
    and (every pin in level.pins { is_pinned(level, floor, pin) })
    and (if floor.front_door is some(door) {
      can_be_front_door(level, floor.rooms, door.at.x, door.at.y, door.facing)
    })
}

// There's a place for each room, and a doorway for each connection and for nothing else.
pub spec fn is_complete(level: Level, floor: Floor) -> Bool {
  floor.rooms.size == level.rooms.size and floor.doorways.size == level.connections.size
}

// A room has one of its own shapes, turned or mirrored only if that's allowed. All of its
// drawing is on the map, except that on a site its blank tiles needn't be.
pub spec fn is_permitted(level: Level, floor: Floor, room: Int) -> Bool {
  Placement { shape: number, orientation, area } = floor.rooms.get(room) else return false
  shape = level.shapes.get(number) else return false
  is_sideways = orientation.quarter_turns == 1 or orientation.quarter_turns == 3
  (level.rooms.get(room) is some(wanted) and wanted.shapes.has(number))
    and (shape.may_turn or orientation.quarter_turns == 0)
    and (shape.may_mirror or not orientation.is_mirrored)
    and area.right - area.left == (if is_sideways { shape.height } else { shape.width })
    and area.bottom - area.top == (if is_sideways { shape.width } else { shape.height })
    and (level.site is not none
      or (0 <= area.left
        and area.right <= floor.width
        and 0 <= area.top
        and area.bottom <= floor.height))
}

// A floor has just its site's size, and no room has anything off the site or on a blocked tile.
pub spec fn fits_site(level: Level, floor: Floor) -> Bool {
  site = level.site else return true
  floor.width == site.width
    and floor.height == site.height
    and (every room in floor.rooms { is_within(level, room, site.width, site.height) })
    and (every at in site.blocked {
      every i in 0..floor.rooms.size { tile_in_area(level, floor.rooms[i], at.x, at.y) == :outside }
    })
}

pub spec fn is_within(level: Level, room: Placement, width: Int, height: Int) -> Bool {
  every y in room.area.top..room.area.bottom {
    every x in room.area.left..room.area.right {
      tile_of(level, room, x, y) == :outside or (0 <= x < width and 0 <= y < height)
    }
  }
}

// The point of the room's drawing that lies on a pin's tile is the one that the pin gives for that
// shape.
pub spec fn is_pinned(level: Level, floor: Floor, pin: Pin) -> Bool {
  room = floor.rooms.get(pin.room) else return false
  shape = level.shapes.get(room.shape) else return false
  point = pin.points.get(room.shape) else return false
  drawn_point(shape, room, pin.at.x, pin.at.y) == (point.x, point.y)
}

pub spec fn tile_in_area(level: Level, room: Placement, x: Int, y: Int) -> Tile {
  if room.area.left <= x < room.area.right and room.area.top <= y < room.area.bottom {
    tile_of(level, room, x, y)
  } else {
    :outside
  }
}

// Both rooms of a connection have a door on its doorway. The first one's floor is just behind it,
// and the second one's is just ahead.
pub spec fn is_joined(level: Level, floor: Floor, connection: Int) -> Bool {
  (from, to) = level.connections.get(connection) else return false
  doorway = floor.doorways.get(connection) else return false
  first = floor.rooms.get(from) else return false
  second = floor.rooms.get(to) else return false
  (x, y, dx, dy) = (doorway.at.x, doorway.at.y, doorway.facing.dx, doorway.facing.dy)
  tile_of(level, first, x, y) == :door
    and tile_of(level, second, x, y) == :door
    and tile_of(level, first, x - dx, y - dy) == :floor
    and tile_of(level, second, x + dx, y + dy) == :floor
}

// The entrance has a door here, with its floor just behind and nothing just ahead. A doorway has
// floor ahead, so this isn't one.
pub spec fn can_be_front_door(
  level: Level,
  rooms: [Placement],
  x: Int,
  y: Int,
  facing: Side,
) -> Bool {
  entrance = level.entrance else return false
  room = rooms.get(entrance) else return false
  tile_in_area(level, room, x, y) == :door
    and tile_of(level, room, x - facing.dx, y - facing.dy) == :floor
    and not is_obstacle(level, rooms, x + facing.dx, y + facing.dy)
}

// Of the doors that can be the front door and that a player can get to, this is the furthest south,
// and then the furthest west. It's none only if there's no such door.
pub spec fn is_right_front_door(ground: Ground, chosen: Door?) -> Bool {
  (if chosen is some(door) { ground.is_way_in(door.at.x, door.at.y, door.facing) })
    and every y: Int {
      every x: Int {
        every facing: Side {
          if ground.is_way_in(x, y, facing) {
            chosen is some(door) and (y < door.at.y or (y == door.at.y and door.at.x <= x))
          }
        }
      }
    }
}

// A level's rooms as they lie on a map of some size.
pub spec data Ground { level: Level, rooms: List<Placement>, width: Int, height: Int }

pub spec fn Ground.is_way_in(self, x: Int, y: Int, facing: Side) -> Bool {
  can_be_front_door(@level, @rooms, x, y, facing) and @can_walk_off(x + facing.dx, y + facing.dy)
}

// A number of steps. A bare `any steps: Int` would cover only 64 bits, so the proofs couldn't
// always add one more step to a walk. An Int in a `spec data` has no limit.
pub spec data Steps { count: Int }

// Whether a player can walk from a tile off the map, by steps to the north, south, east or west
// that never meet an obstacle.
pub spec fn Ground.can_walk_off(self, x: Int, y: Int) -> Bool {
  any steps: Steps { @can_walk_off_in(x, y, steps.count) }
}

pub spec fn Ground.can_walk_off_in(self, x: Int, y: Int, steps: Int) -> Bool {
  if is_obstacle(@level, @rooms, x, y) { return false }
  if not (0 <= x < @width and 0 <= y < @height) { return true }
  if steps <= 0 { return false }
  @can_walk_off_in(x, y - 1, steps - 1)
    or @can_walk_off_in(x, y + 1, steps - 1)
    or @can_walk_off_in(x + 1, y, steps - 1)
    or @can_walk_off_in(x - 1, y, steps - 1)
}

// Whether a room has anything on a tile, or it's blocked. A tile that's off the map is neither.
pub spec fn is_obstacle(level: Level, rooms: [Placement], x: Int, y: Int) -> Bool {
  (any i in 0..rooms.size { tile_in_area(level, rooms[i], x, y) != :outside })
    or (level.site is some(site) and any at in site.blocked { at.x == x and at.y == y })
}

// No room's floor lies on another room's floor, wall or door.
pub spec fn are_apart(level: Level, rooms: [Placement]) -> Bool {
  every j in 0..rooms.size {
    every i in 0..j { not overlap(level, rooms[i], rooms[j]) }
  }
}

// A room has nothing beyond its area, so only the tiles in both areas are compared. The lemma
// `floor_is_its_own` shows that this is enough.
pub spec fn overlap(level: Level, a: Placement, b: Placement) -> Bool {
  any y in max(a.area.top, b.area.top)..min(a.area.bottom, b.area.bottom) {
    overlap_in_row(level, a, b, y)
  }
}

pub spec fn overlap_in_row(level: Level, a: Placement, b: Placement, y: Int) -> Bool {
  any x in max(a.area.left, b.area.left)..min(a.area.right, b.area.right) {
    clash(level, a, b, x, y)
  }
}

pub spec fn clash(level: Level, a: Placement, b: Placement, x: Int, y: Int) -> Bool {
  (tile_of(level, a, x, y) == :floor and tile_of(level, b, x, y) != :outside)
    or (tile_of(level, b, x, y) == :floor and tile_of(level, a, x, y) != :outside)
}

// What a room has at a point of the map.
pub spec fn tile_of(level: Level, room: Placement, x: Int, y: Int) -> Tile {
  shape = level.shapes.get(room.shape) else return :outside
  (column, row) = drawn_point(shape, room, x, y)
  shape.drawn_at(column, row)
}

// The column and row of a room's drawing that lie at a point of the map. The drawing is mirrored
// from left to right, then turned clockwise, and then moved to the corner of the room's area.
pub spec fn drawn_point(shape: Shape, room: Placement, x: Int, y: Int) -> (Int, Int) {
  (east, south) = (x - room.area.left, y - room.area.top)
  (last_column, last_row) = (shape.width - 1, shape.height - 1)
  (column, row) = match room.orientation.quarter_turns {
    0 => (east, south)
    1 => (south, last_row - east)
    2 => (last_column - east, last_row - south)
    else => (last_column - south, east)
  }

  (if room.orientation.is_mirrored { last_column - column } else { column }, row)
}

// Rule 3: where one room has floor, no other room has anything.
pub proof fn floor_is_its_own(level: Level, floor: Floor, room: Int, other: Int, x: Int, y: Int) {
  require are_kept(level, floor)
  require 0 <= room < floor.rooms.size, 0 <= other < floor.rooms.size, other != room
  require tile_of(level, floor.rooms[room], x, y) == :floor
  claim tile_of(level, floor.rooms[other], x, y) == :outside
}

// Rule 8: wherever a room has anything, the site has an open tile.
pub proof fn stays_on_open_tiles(level: Level, floor: Floor, room: Int, x: Int, y: Int) {
  require are_kept(level, floor), 0 <= room < floor.rooms.size
  require tile_of(level, floor.rooms[room], x, y) != :outside
  claim if level.site is some(site) {
    0 <= x < site.width
      and 0 <= y < site.height
      and every at in site.blocked { at.x != x or at.y != y }
  }
}

// And `locate` finds each pinned point on its tile.
pub proof fn pin_is_located(level: Level, floor: Floor, pin: Pin) {
  require are_kept(level, floor), level.pins.has(pin)
  claim floor.rooms.get(pin.room) is some(room)
    and pin.points.get(room.shape) is some(point)
    and room.locate(point) == pin.at
}

// All of a room lies in its area, and on the map.
pub proof fn stays_in_area(level: Level, floor: Floor, room: Int, x: Int, y: Int) {
  require 0 <= room < floor.rooms.size, is_permitted(level, floor, room), fits_site(level, floor)

  spec area = floor.rooms[room].area
  claim if tile_of(level, floor.rooms[room], x, y) != :outside {
    area.left <= x < area.right
      and area.top <= y < area.bottom
      and 0 <= x < floor.width
      and 0 <= y < floor.height
  }

  claim level.site is not none
    or (0 <= area.left
      and area.right <= floor.width
      and 0 <= area.top
      and area.bottom <= floor.height)
}
