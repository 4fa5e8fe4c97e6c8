// A level to time, the answer that it should get and how long that may take. Every trial limits
// both preparing and searching, whichever promise it's there for.

import rooms { Level, Pin, Room, Shape, Site, Stuck }
import ../levels { Connections, level_of, rooms_in }

// The second that rule 6 of NOTES.md gives. A search that gives up should take about half of it.
const search_limit = 1s

pub data Trial {
  name: Text,
  shapes: List<Shape>,
  connections: Connections,
  // The choices of the first few rooms. The others can have any shape.
  first_rooms: List<Room> = [],
  site: Site? = none,
  pins: List<Pin> = [],
  entrance: Int? = none,
  seed: Int = 1,
  is_possible: Bool = true,
  has_front_door: Bool? = none,
  // The floor or the failure that this seed has always had.
  digest: u64? = none,
  stuck: Stuck? = none,
  preparing_limit: Duration = 200ms,
  searching_limit: Duration = search_limit,
}

pub fn Trial.level(self) -> Level {
  var level = level_of(@shapes, max(rooms_in(@connections), @first_rooms.size), @connections)
  for index, room in @first_rooms { level.rooms[index] = room }
  (level.site, level.pins, level.entrance) = (@site, @pins, @entrance)
  level
}

// A level for which no floor will be found.
pub fn impossible(name: Str, shapes: [Shape], connections: Connections) -> Trial {
  Trial { name, shapes, connections, is_possible: false }
}

// Room 1 has a shape that's off the faster route, so the rooms beside it have to join both kinds.
pub fn with_one_large_room(
  name: Str,
  shapes: [Shape],
  large: Shape,
  connections: Connections,
) -> Trial {
  small = Room { shapes: List.filled_by(shapes.size, i => i) }
  var first_rooms = List.filled(rooms_in(connections), small)
  first_rooms[1] = Room { shapes: [shapes.size] }
  Trial { ..impossible(name, shapes + [large], connections), first_rooms, preparing_limit: 1s }
}
