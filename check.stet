// The check that every floor has to pass before it's returned. It reads the designer's own tiles
// and none of the bitmaps, so a mistake in the search can't hide from it.

import ./canvas { Canvas }
import ./floor { Doorway, Floor, Placement }
import ./level { Level }
import ./rules
import ./shape { Tile }

pub fn keeps_rules(level: Level, floor: Floor) -> Bool {
  claim result == rules.are_kept(level, floor)

  if floor.rooms.size != level.rooms.size { return false }
  if floor.doorways.size != level.connections.size { return false }
  for room in 0..floor.rooms.size {
    invariant every earlier in 0..room { rules.is_permitted(level, floor, earlier) }

    if not is_permitted(level, floor, room) { return false }
  }

  for connection in 0..floor.doorways.size {
    invariant every earlier in 0..connection { rules.is_joined(level, floor, earlier) }

    if not is_joined(level, floor, connection) { return false }
  }

  not any_overlap(level, floor.rooms)
}

fn is_permitted(level: Level, floor: Floor, room: Int) -> Bool {
  claim result == rules.is_permitted(level, floor, room)

  Placement { shape: number, orientation, area } = floor.rooms[room]
  if not level.rooms[room].shapes.has(number) { return false }
  shape = level.shapes[number]
  (shape.may_turn or orientation.quarter_turns == 0)
    and (shape.may_mirror or not orientation.is_mirrored)
    and orientation.size(shape.width, shape.height) == (area.width(), area.height())
    and area.left >= 0
    and area.top >= 0
    and area.right <= floor.width
    and area.bottom <= floor.height
}

fn is_joined(level: Level, floor: Floor, connection: Int) -> Bool {
  claim result == rules.is_joined(level, floor, connection)

  (from, to) = level.connections[connection]
  doorway = floor.doorways[connection]
  way_back = Doorway { at: doorway.at, facing: doorway.facing.opposite() }
  leads_out_of(level, floor.rooms[from], doorway) and leads_out_of(level, floor.rooms[to], way_back)
}

fn leads_out_of(level: Level, room: Placement, doorway: Doorway) -> Bool {
  shape = level.shapes[room.shape]
  room.tile(shape, doorway.at) == :door
    and room.tile(shape, doorway.at.step(doorway.facing.opposite())) == :floor
}

fn any_overlap(level: Level, rooms: [Placement]) -> Bool {
  claim result == not rules.are_apart(level, rooms)

  var canvas = Canvas.new()
  for index, room in rooms {
    invariant every j in 0..index {
      every i in 0..j { not rules.overlap(level, rooms[i], rooms[j]) }
    }

    invariant every y: Int {
      every x: Int {
        (canvas.at(x, y) == :floor)
            == (any i in 0..index { tile_in_area(level, rooms[i], x, y) == :floor })
          and (canvas.at(x, y) != :outside)
            == (any i in 0..index { tile_in_area(level, rooms[i], x, y) != :outside })
      }
    }

    if not canvas.draw(level, room) { return true }
  }

  false
}

spec fn tile_in_area(level: Level, room: Placement, x: Int, y: Int) -> Tile {
  if room.area.left <= x < room.area.right and room.area.top <= y < room.area.bottom {
    rules.tile_of(level, room, x, y)
  } else {
    :outside
  }
}
