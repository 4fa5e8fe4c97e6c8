// The check that every floor has to pass before it's returned. It reads the designer's own tiles
// and none of the bitmaps, so a mistake in the search can't hide from it.

import ./canvas { Canvas }
import ./floor { Doorway, Floor, Placement }
import ./geometry { Point, Side }
import ./level { Level }
import ./rules { tile_in_area }
import ./shape { Door }
import ./site { Pin }

pub fn keeps_rules(level: Level, floor: Floor) -> Bool {
  claim result == rules.are_kept(level, floor)

  if floor.rooms.size != level.rooms.size { return false }
  if floor.doorways.size != level.connections.size { return false }
  for room in 0..floor.rooms.size {
    invariant every earlier in 0..room { rules.is_permitted(level, floor, earlier) }

    if not is_permitted(level, floor, room) { return false }
  }

  for connection in 0..floor.doorways.size {
    invariant every earlier in 0..connection { rules.is_joined(level, floor, earlier) }

    if not is_joined(level, floor, connection) { return false }
  }

  if not level.pins.all(pin => is_pinned(level, floor, pin)) { return false }
  canvas = canvas_of(level, floor.rooms) else return false
  if floor.front_door is some(door) and not can_be_front_door(level, floor.rooms, canvas, door) {
    return false
  }

  site = level.site else return true
  (floor.width, floor.height) == (site.width, site.height)
    and floor.rooms.all(room => is_within(level, room, site.width, site.height))
    and site.blocked.all(at => canvas.is_blank(at))
}

fn is_permitted(level: Level, floor: Floor, room: Int) -> Bool {
  claim result == rules.is_permitted(level, floor, room)

  Placement { shape: number, orientation, area } = floor.rooms[room]
  if not level.rooms[room].shapes.has(number) { return false }
  shape = level.shapes[number]
  (shape.may_turn or orientation.quarter_turns == 0)
    and (shape.may_mirror or not orientation.is_mirrored)
    and orientation.size(shape.width, shape.height) == (area.width(), area.height())
    and (level.site is not none
      or (area.left >= 0
        and area.top >= 0
        and area.right <= floor.width
        and area.bottom <= floor.height))
}

fn is_within(level: Level, room: Placement, width: Int, height: Int) -> Bool {
  claim result == rules.is_within(level, room, width, height)

  shape = level.shapes[room.shape]
  walls = room.walls(shape)
  for y in walls.top..walls.bottom {
    for x in walls.left..walls.right {
      if 0 <= x < width and 0 <= y < height { continue }
      if room.tile(shape, Point { x, y }) != :outside { return false }
    }
  }

  true
}

fn is_pinned(level: Level, floor: Floor, pin: Pin) -> Bool {
  claim result == rules.is_pinned(level, floor, pin)

  room = floor.rooms.get(pin.room) else return false
  shape = level.shapes[room.shape]
  drawn = room.orientation.undo(pin.at.minus(room.area.corner()), shape.width, shape.height)
  pin.points.get(room.shape) == drawn
}

fn is_joined(level: Level, floor: Floor, connection: Int) -> Bool {
  claim result == rules.is_joined(level, floor, connection)

  (from, to) = level.connections[connection]
  Doorway { at, facing } = floor.doorways[connection]
  leads_out_of(level, floor.rooms[from], at, facing)
    and leads_out_of(level, floor.rooms[to], at, facing.opposite())
}

// Whether a room has a door on this tile, with its floor just behind.
fn leads_out_of(level: Level, room: Placement, at: Point, facing: Side) -> Bool {
  shape = level.shapes[room.shape]
  room.tile(shape, at) == :door and room.tile(shape, at.step(facing.opposite())) == :floor
}

fn can_be_front_door(level: Level, rooms: [Placement], canvas: Canvas, door: Door) -> Bool {
  entrance = level.entrance else return false
  room = rooms.get(entrance) else return false
  ahead = door.at.step(door.facing)
  leads_out_of(level, room, door.at, door.facing)
    and canvas.is_blank(ahead)
    and not (level.site is some(site) and site.blocked.has(ahead))
}

// Draws the rooms, and returns none if any overlap.
fn canvas_of(level: Level, rooms: [Placement]) -> Canvas? {
  claim (result is not none) == rules.are_apart(level, rooms)
  claim if result is some(drawn) {
    every y: Int {
      every x: Int {
        (drawn.at(x, y) != :outside)
          == (any i in 0..rooms.size { tile_in_area(level, rooms[i], x, y) != :outside })
      }
    }
  }

  var canvas = Canvas.new()
  for index, room in rooms {
    invariant every j in 0..index {
      every i in 0..j { not rules.overlap(level, rooms[i], rooms[j]) }
    }

    invariant every y: Int {
      every x: Int {
        (canvas.at(x, y) == :floor)
            == (any i in 0..index { tile_in_area(level, rooms[i], x, y) == :floor })
          and (canvas.at(x, y) != :outside)
            == (any i in 0..index { tile_in_area(level, rooms[i], x, y) != :outside })
      }
    }

    if not canvas.draw(level, room) { return none }
  }

  canvas
}
