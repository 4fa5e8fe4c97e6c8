// The rest of rule 2: on the finished map, there's no way from one room to another but a doorway
// that was asked for. Nothing here runs.

import ./floor { Floor, Placement }
import ./geometry { Point }
import ./level { Level }
import ./rules { are_kept, tile_of }
import ./shape { Door, Tile }

// What the map has at a point. Every door but the doorways and the front door has become wall.
pub spec fn tile_on_map(level: Level, floor: Floor, x: Int, y: Int) -> Tile {
  if has_doorway(floor, floor.doorways.size, x, y) or is_front_door(floor, x, y) {
    :door
  } else {
    tile_of_rooms(level, floor.rooms, floor.rooms.size, x, y)
  }
}

// Whether one of the first `count` doorways is here.
pub spec fn has_doorway(floor: Floor, count: Int, x: Int, y: Int) -> Bool {
  any i in 0..min(count, floor.doorways.size) {
    floor.doorways[i].at.x == x and floor.doorways[i].at.y == y
  }
}

spec fn is_front_door(floor: Floor, x: Int, y: Int) -> Bool {
  floor.front_door is some(door) and door.at.x == x and door.at.y == y
}

// What the first `count` rooms put here.
pub spec fn tile_of_rooms(level: Level, rooms: [Placement], count: Int, x: Int, y: Int) -> Tile {
  if any i in 0..min(count, rooms.size) { tile_of(level, rooms[i], x, y) == :floor } {
    return :floor
  }

  if any i in 0..min(count, rooms.size) { tile_of(level, rooms[i], x, y) != :outside } {
    :wall
  } else {
    :outside
  }
}

// Whether two points are the same, or touch at a side or a corner.
spec fn touch(x: Int, y: Int, near_x: Int, near_y: Int) -> Bool {
  x - 1 <= near_x <= x + 1 and y - 1 <= near_y <= y + 1
}

spec fn is_floor_of(level: Level, floor: Floor, room: Int, x: Int, y: Int) -> Bool {
  0 <= room < floor.rooms.size and tile_of(level, floor.rooms[room], x, y) == :floor
}

spec fn is_doorway_of(floor: Floor, connection: Int, x: Int, y: Int) -> Bool {
  0 <= connection < floor.doorways.size
    and floor.doorways[connection].at.x == x
    and floor.doorways[connection].at.y == y
}

spec fn leads_to(level: Level, connection: Int, room: Int) -> Bool {
  level.connections.get(connection) is some((from, to)) and (room == from or room == to)
}

// A step in any direction from a room's floor stays on the map. It meets a wall, more of the same
// room's floor, the doorway of one of the room's own connections, or its own front door.
pub proof fn a_room_is_left_only_by_its_doorways(
  level: Level,
  floor: Floor,
  room: Int,
  x: Int,
  y: Int,
  to_x: Int,
  to_y: Int,
) {
  require are_kept(level, floor), is_floor_of(level, floor, room, x, y), touch(x, y, to_x, to_y)
  claim tile_on_map(level, floor, x, y) == :floor
  claim 0 <= to_x < floor.width and 0 <= to_y < floor.height
  claim tile_on_map(level, floor, to_x, to_y) != :outside
  claim every other in 0..floor.rooms.size {
    if is_floor_of(level, floor, other, to_x, to_y) { other == room }
  }

  claim every connection in 0..floor.doorways.size {
    if is_doorway_of(floor, connection, to_x, to_y) { leads_to(level, connection, room) }
  }

  claim if is_front_door(floor, to_x, to_y) { level.entrance == room }

  if is_front_door(floor, to_x, to_y) {
    only_the_entrance_touches(level, floor, room, to_x, to_y, x, y)
  }

  wall_surrounds(level, floor.rooms[room], x, y, to_x, to_y)
  rules.stays_in_area(level, floor, room, to_x, to_y)
  prove every other in 0..floor.rooms.size {
    if is_floor_of(level, floor, other, to_x, to_y) { other == room }
  }

  prove every connection in 0..floor.doorways.size {
    if is_doorway_of(floor, connection, to_x, to_y) { leads_to(level, connection, room) }
  } by {
    only_its_rooms_touch(level, floor, connection, room, to_x, to_y, x, y)
  }

  prove every connection in 0..floor.doorways.size {
    if is_doorway_of(floor, connection, x, y) { false }
  } by {
    no_floor_on_doorway(level, floor, connection, room, x, y)
  }
}

// A step in any direction from a doorway stays on the map too. It meets a wall, the floor of one of
// the doorway's two rooms, or another doorway or the front door of one of them.
pub proof fn a_doorway_leads_only_to_its_rooms(
  level: Level,
  floor: Floor,
  connection: Int,
  x: Int,
  y: Int,
  to_x: Int,
  to_y: Int,
) {
  require are_kept(level, floor), is_doorway_of(floor, connection, x, y), touch(x, y, to_x, to_y)
  claim 0 <= to_x < floor.width and 0 <= to_y < floor.height
  claim tile_on_map(level, floor, to_x, to_y) != :outside
  claim every room in 0..floor.rooms.size {
    if is_floor_of(level, floor, room, to_x, to_y) { leads_to(level, connection, room) }
  }

  claim every other in 0..floor.doorways.size {
    if is_doorway_of(floor, other, to_x, to_y) {
      leads_to(level, other, level.connections[connection].0)
        or leads_to(level, other, level.connections[connection].1)
    }
  }

  claim if is_front_door(floor, to_x, to_y) {
    level.entrance is some(entrance) and leads_to(level, connection, entrance)
  }

  // Every tile that touches a doorway also touches the floor behind it or the floor ahead of it.
  prove rules.is_joined(level, floor, connection)

  (from, to) = level.connections[connection]
  (dx, dy) = (floor.doorways[connection].facing.dx, floor.doorways[connection].facing.dy)
  if touch(x - dx, y - dy, to_x, to_y) {
    a_room_is_left_only_by_its_doorways(level, floor, from, x - dx, y - dy, to_x, to_y)
  } else {
    a_room_is_left_only_by_its_doorways(level, floor, to, x + dx, y + dy, to_x, to_y)
  }
}

// Rule 9: the front door is on the map, where the entrance has a drawn door and no connection has
// its doorway. It leads from the entrance's floor to the outside.
pub proof fn the_front_door_leads_outside(level: Level, floor: Floor, door: Door) {
  require are_kept(level, floor), floor.front_door == door

  spec (x, y, dx, dy) = (door.at.x, door.at.y, door.facing.dx, door.facing.dy)
  claim 0 <= x < floor.width and 0 <= y < floor.height
  claim level.entrance is some(entrance)
    and is_floor_of(level, floor, entrance, x - dx, y - dy)
    and tile_of(level, floor.rooms[entrance], x, y) == :door
  claim not has_doorway(floor, floor.doorways.size, x, y)
  claim tile_on_map(level, floor, x + dx, y + dy) == :outside

  // A doorway has floor on two sides, and one of those would have its wall on the tile ahead.
  prove every i in 0..floor.doorways.size { not is_doorway_of(floor, i, x, y) } by {
    (from, to) = level.connections[i]
    (east, south) = (floor.doorways[i].facing.dx, floor.doorways[i].facing.dy)
    if is_doorway_of(floor, i, x, y) {
      if touch(x - east, y - south, x + dx, y + dy) {
        wall_surrounds(level, floor.rooms[from], x - east, y - south, x + dx, y + dy)
        rules.stays_in_area(level, floor, from, x + dx, y + dy)
      } else {
        wall_surrounds(level, floor.rooms[to], x + east, y + south, x + dx, y + dy)

        // That wall is in the room's area, so it's an obstacle.
        rules.stays_in_area(level, floor, to, x + dx, y + dy)
      }
    }
  }
}

// The map has nothing on a site's blocked tiles.
pub proof fn a_blocked_tile_is_outside(level: Level, floor: Floor, at: Point) {
  require are_kept(level, floor), level.site is some(site) and site.blocked.has(at)
  claim tile_on_map(level, floor, at.x, at.y) == :outside
}

// However a room is turned, its floor is still walled in.
proof fn wall_surrounds(level: Level, room: Placement, x: Int, y: Int, near_x: Int, near_y: Int) {
  require tile_of(level, room, x, y) == :floor, touch(x, y, near_x, near_y)
  claim tile_of(level, room, near_x, near_y) != :outside
}

proof fn floors_never_touch(
  level: Level,
  floor: Floor,
  room: Int,
  other: Int,
  x: Int,
  y: Int,
  near_x: Int,
  near_y: Int,
) {
  require are_kept(level, floor), touch(x, y, near_x, near_y)
  require is_floor_of(level, floor, room, x, y), is_floor_of(level, floor, other, near_x, near_y)
  claim other == room

  // The first room has something on the other's floor.
  wall_surrounds(level, floor.rooms[room], x, y, near_x, near_y)

  // Rule 3 allows that only if it's the same room.
  if other != room {
    rules.floor_is_its_own(level, floor, other, room, near_x, near_y)
  }
}

proof fn only_its_rooms_touch(
  level: Level,
  floor: Floor,
  connection: Int,
  room: Int,
  x: Int,
  y: Int,
  near_x: Int,
  near_y: Int,
) {
  require are_kept(level, floor), touch(x, y, near_x, near_y)
  require is_doorway_of(floor, connection, x, y), is_floor_of(level, floor, room, near_x, near_y)
  claim leads_to(level, connection, room)

  (from, to) = level.connections[connection]
  (dx, dy) = (floor.doorways[connection].facing.dx, floor.doorways[connection].facing.dy)
  if touch(x - dx, y - dy, near_x, near_y) {
    floors_never_touch(level, floor, from, room, x - dx, y - dy, near_x, near_y)
  } else {
    floors_never_touch(level, floor, to, room, x + dx, y + dy, near_x, near_y)
  }
}

proof fn only_the_entrance_touches(
  level: Level,
  floor: Floor,
  room: Int,
  x: Int,
  y: Int,
  near_x: Int,
  near_y: Int,
) {
  require are_kept(level, floor), touch(x, y, near_x, near_y)
  require is_front_door(floor, x, y), is_floor_of(level, floor, room, near_x, near_y)
  claim level.entrance == room

  // Floor that touched the tile ahead would have its wall there. So this touches the floor behind.
  if floor.front_door is some(door) and level.entrance is some(entrance) {
    (dx, dy) = (door.facing.dx, door.facing.dy)
    if touch(x + dx, y + dy, near_x, near_y) {
      wall_surrounds(level, floor.rooms[room], near_x, near_y, x + dx, y + dy)
      rules.stays_in_area(level, floor, room, x + dx, y + dy)
    } else {
      floors_never_touch(level, floor, entrance, room, x - dx, y - dy, near_x, near_y)
    }
  }
}

proof fn no_floor_on_doorway(
  level: Level,
  floor: Floor,
  connection: Int,
  room: Int,
  x: Int,
  y: Int,
) {
  require are_kept(level, floor), is_doorway_of(floor, connection, x, y)
  claim not is_floor_of(level, floor, room, x, y)

  from = level.connections[connection].0
  if room != from and is_floor_of(level, floor, room, x, y) {
    rules.floor_is_its_own(level, floor, room, from, x, y)
  }
}
