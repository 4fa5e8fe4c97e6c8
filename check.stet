// The check that every floor has to pass before it's returned. It reads the designer's own tiles
// and none of the bitmaps, so a mistake in the search can't hide from it.

import ./floor { Doorway, Floor, Placement }
import ./geometry { Point }
import ./level { Level, Room }
import ./shape { Shape }

pub fn keeps_rules(level: Level, floor: Floor) -> Bool {
  if floor.rooms.size != level.rooms.size { return false }
  if floor.doorways.size != level.connections.size { return false }
  for index, room in level.rooms {
    placement = floor.rooms[index]
    if not (is_permitted(level, room, placement) and is_inside(floor, placement)) { return false }
  }

  for index, (from, to) in level.connections {
    doorway = floor.doorways[index]
    way_back = Doorway { at: doorway.at, facing: doorway.facing.opposite() }
    if not leads_out_of(level, floor.rooms[from], doorway) { return false }
    if not leads_out_of(level, floor.rooms[to], way_back) { return false }
  }

  not any_overlap(level, floor.rooms)
}

fn is_permitted(level: Level, room: Room, placement: Placement) -> Bool {
  if not room.shapes.has(placement.shape) { return false }
  shape = level.shapes[placement.shape]
  orientation = placement.orientation
  (shape.may_turn or orientation.quarter_turns == 0)
    and (shape.may_mirror or not orientation.is_mirrored)
    and orientation.size(shape.width, shape.height)
      == (placement.area.width(), placement.area.height())
}

fn is_inside(floor: Floor, placement: Placement) -> Bool {
  area = placement.area
  area.left >= 0 and area.top >= 0 and area.right <= floor.width and area.bottom <= floor.height
}

fn leads_out_of(level: Level, room: Placement, doorway: Doorway) -> Bool {
  shape = level.shapes[room.shape]
  room.tile(shape, doorway.at) == :door
    and room.tile(shape, doorway.at.step(doorway.facing.opposite())) == :floor
}

// Sweeps from west to east, so that a room is compared only with those that share a column with it.
fn any_overlap(level: Level, rooms: [Placement]) -> Bool {
  sorted = rooms.sorted_by(room => room.area.left)
  for index, a in sorted {
    for b in sorted[index + 1..] {
      if b.area.left >= a.area.right { break }
      if overlap(a, level.shapes[a.shape], b, level.shapes[b.shape]) { return true }
    }
  }

  false
}

fn overlap(a: Placement, a_shape: Shape, b: Placement, b_shape: Shape) -> Bool {
  common = a.area.intersection(b.area)
  for y in common.top..common.bottom {
    for x in common.left..common.right {
      a_tile = a.tile(a_shape, Point { x, y })
      b_tile = b.tile(b_shape, Point { x, y })
      is_shared = a_tile != :outside and b_tile != :outside
      if is_shared and (a_tile == :floor or b_tile == :floor) { return true }
    }
  }

  false
}
