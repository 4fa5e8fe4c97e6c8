// What the designer asks for: the shapes, the rooms and which room leads to which.

import ./geometry { Point }
import ./shape { Shape }
import ./site { Pin, Site, max_site_size }

// Shapes, rooms and connections are all known by their positions in these lists.
pub data Level {
  shapes: List<Shape>,
  rooms: List<Room>,
  connections: List<(Int, Int)>,
  site: Site? = none,
  pins: List<Pin> = [],
  // The room that gets the front door.
  entrance: Int? = none,
}

// A room gets one of these shapes. Any number of rooms can have the same one.
pub data Room { shapes: List<Int> }

// A mistake in a level, which no seed could get past.
pub type LevelError =
  | no_shapes(room: Int)
  | unknown_shape(room: Int)
  | too_few_doors(room: Int)
  | unknown_room(connection: Int)
  | leads_to_itself(connection: Int)
  | repeated(connection: Int)
  | doors_never_meet(connection: Int)
  | site_size_out_of_range
  | blocked_off_site(at: Point)
  | pin_without_site(room: Int)
  | pin_for_unknown_room(room: Int)
  | pinned_twice(room: Int)
  | pin_lacks_point(room: Int)
  | pin_not_on_floor(room: Int)
  | no_place(room: Int)
  | unknown_entrance(room: Int)

LevelError is Shown {
  fn text(self) -> Text {
    match self {
      :no_shapes(room) => "room {room} has no shapes to choose from"
      :unknown_shape(room) => "room {room} names a shape that doesn't exist"
      :too_few_doors(room) => "room {room} has more connections than any of its shapes has doors"
      :unknown_room(connection) => "connection {connection} names a room that doesn't exist"
      :leads_to_itself(connection) => "connection {connection} leads from a room to itself"
      :repeated(connection) => "connection {connection} joins two rooms that are already joined"
      :doors_never_meet(connection) =>
        "the rooms of connection {connection} have no doors that meet"
      :site_size_out_of_range => "the site has to be from 1 to {max_site_size} tiles each way"
      :blocked_off_site(at) => "the blocked tile at ({at.x}, {at.y}) is off the site"
      :pin_without_site(room) => "room {room} has a pin, but the level has no site"
      :pin_for_unknown_room(room) => "a pin names room {room}, which doesn't exist"
      :pinned_twice(room) => "room {room} has more than one pin"
      :pin_lacks_point(room) => "room {room}'s pin has no point for one of its shapes"
      :pin_not_on_floor(room) => "room {room}'s pin has a point that isn't floor"
      :no_place(room) => "room {room} has no place on the site, even alone"
      :unknown_entrance(room) => "the entrance is room {room}, which doesn't exist"
    }
  }
}

// Returns the rooms that each room leads to.
internal fn Level.neighbors(self) -> List<List<Int>> fails LevelError {
  var neighbors = List.filled(@rooms.size, List<Int>()), seen = Set<(Int, Int)>()
  for connection, (a, b) in @connections {
    if not (0 <= a < @rooms.size and 0 <= b < @rooms.size) { fail :unknown_room(connection) }
    if a == b { fail :leads_to_itself(connection) }
    pair = (min(a, b), max(a, b))
    if seen.has(pair) { fail :repeated(connection) }
    seen.add(pair)
    neighbors[a].push(b)
    neighbors[b].push(a)
  }

  neighbors
}

// Returns those of a room's shapes that have a door for each of its connections.
internal fn Level.usable_shapes(self, room: Int, connection_count: Int) -> List<Int>
    fails LevelError {
  shapes = @rooms[room].shapes
  if shapes.is_empty() { fail :no_shapes(room) }
  if shapes.any(shape => not (0 <= shape < @shapes.size)) { fail :unknown_shape(room) }
  usable = Set.of(shapes).keys().filter(shape => @shapes[shape].doors.size >= connection_count)
  if usable.is_empty() { fail :too_few_doors(room) }
  usable
}

internal fn Level.check_site(self) fails LevelError {
  site = @site else return
  if not (1 <= site.width <= max_site_size and 1 <= site.height <= max_site_size) {
    fail :site_size_out_of_range
  }

  if site.blocked.first_where(at => not site.has(at)) is some(at) { fail :blocked_off_site(at) }
}

// The rooms' shapes have to have been checked first.
internal fn Level.check_pins(self) fails LevelError {
  var pinned = Set<Int>()
  for pin in @pins {
    if @site is none { fail :pin_without_site(pin.room) }
    room = @rooms.get(pin.room) else fail :pin_for_unknown_room(pin.room)
    if not pinned.add(pin.room) { fail :pinned_twice(pin.room) }
    for shape in room.shapes {
      point = pin.points.get(shape) else fail :pin_lacks_point(pin.room)
      if @shapes[shape].tile(point) != :floor { fail :pin_not_on_floor(pin.room) }
    }
  }
}

internal fn Level.check_entrance(self) fails LevelError {
  if @entrance is some(room) and not (0 <= room < @rooms.size) { fail :unknown_entrance(room) }
}
