// The check that every floor has to pass before it's returned. It reads the designer's own tiles
// and none of the bitmaps, so a mistake in the search can't hide from it.

import ./floor { Doorway, Floor, Placement }
import ./geometry { Point }
import ./level { Level }
import ./rules

pub fn keeps_rules(level: Level, floor: Floor) -> Bool {
  claim result == rules.are_kept(level, floor)

  if floor.rooms.size != level.rooms.size { return false }
  if floor.doorways.size != level.connections.size { return false }
  for room in 0..floor.rooms.size {
    invariant every earlier in 0..room { rules.is_permitted(level, floor, earlier) }

    if not is_permitted(level, floor, room) { return false }
  }

  for connection in 0..floor.doorways.size {
    invariant every earlier in 0..connection { rules.is_joined(level, floor, earlier) }

    if not is_joined(level, floor, connection) { return false }
  }

  not any_overlap(level, floor.rooms)
}

fn is_permitted(level: Level, floor: Floor, room: Int) -> Bool {
  claim result == rules.is_permitted(level, floor, room)

  Placement { shape: number, orientation, area } = floor.rooms[room]
  if not level.rooms[room].shapes.has(number) { return false }
  shape = level.shapes[number]
  (shape.may_turn or orientation.quarter_turns == 0)
    and (shape.may_mirror or not orientation.is_mirrored)
    and orientation.size(shape.width, shape.height) == (area.width(), area.height())
    and area.left >= 0
    and area.top >= 0
    and area.right <= floor.width
    and area.bottom <= floor.height
}

fn is_joined(level: Level, floor: Floor, connection: Int) -> Bool {
  claim result == rules.is_joined(level, floor, connection)

  (from, to) = level.connections[connection]
  doorway = floor.doorways[connection]
  way_back = Doorway { at: doorway.at, facing: doorway.facing.opposite() }
  leads_out_of(level, floor.rooms[from], doorway) and leads_out_of(level, floor.rooms[to], way_back)
}

fn leads_out_of(level: Level, room: Placement, doorway: Doorway) -> Bool {
  shape = level.shapes[room.shape]
  room.tile(shape, doorway.at) == :door
    and room.tile(shape, doorway.at.step(doorway.facing.opposite())) == :floor
}

// Sweeps from west to east, so that a room is compared only with those that share a column with it.
fn any_overlap(level: Level, rooms: [Placement]) -> Bool {
  claim result == not rules.are_apart(level, rooms)

  sorted = rooms.sorted_by(room => room.area.left)
  prove rules.are_apart(level, sorted) == rules.are_apart(level, rooms)
  for index, a in sorted {
    invariant every j in 0..sorted.size {
      every i in 0..min(j, index) { not rules.overlap(level, sorted[i], sorted[j]) }
    }

    for later in index + 1..sorted.size {
      invariant every j in index + 1..later { not rules.overlap(level, a, sorted[j]) }

      b = sorted[later]
      if b.area.left >= a.area.right { break }
      if overlap(level, a, b) { return true }
    }
  }

  false
}

inline fn overlap(level: Level, a: Placement, b: Placement) -> Bool {
  claim result == rules.overlap(level, a, b)

  (a_shape, b_shape) = (level.shapes[a.shape], level.shapes[b.shape])
  common = a.area.intersection(b.area)
  for y in common.top..common.bottom {
    for x in common.left..common.right {
      invariant every column in common.left..x { not rules.clash(level, a, b, column, y) }

      a_tile = a.tile(a_shape, Point { x, y })
      b_tile = b.tile(b_shape, Point { x, y })
      is_shared = a_tile != :outside and b_tile != :outside
      if is_shared and (a_tile == :floor or b_tile == :floor) {
        prove rules.clash(level, a, b, x, y)
        return true
      }
    }
  }

  false
}
