// Chooses a floor's front door. It runs once the rooms have been placed, and draws nothing random,
// so naming an entrance can't move a room or a doorway.

import ./floor { Placement }
import ./geometry { Area, Point, Side }
import ./level { Level }
import ./outdoors { Outdoors }
import ./rules { Ground }
import ./shape { Door }

// Of the entrance's doors that a player can walk to from off the map, returns the one that's
// furthest south, and then furthest west. A door that a connection uses has the other room's floor
// ahead, so it isn't one of them.
pub fn front_door_of(level: Level, rooms: [Placement], width: Size, height: Size) -> Door? {
  spec ground = Ground { level, rooms, width, height }
  claim rules.is_right_front_door(ground, result)

  room = rooms[try level.entrance]
  shape = level.shapes[room.shape]
  Area { left, top, right, bottom } = room.walls(shape)
  var outdoors = Outdoors.new(level, rooms, width, height)
  for y in reverse top..bottom {
    invariant outdoors.is_ready() and identical(outdoors.ground(), ground)
    invariant every row in y..bottom { is_shut_up_to(ground, right, row) }

    for x in left..right {
      invariant outdoors.is_ready() and identical(outdoors.ground(), ground)
      invariant is_shut_up_to(ground, x, y)

      at = Point { x, y }
      if room.tile(shape, at) != :door { continue }
      for facing in Side.all {
        is_way_out = room.tile(shape, at.step(facing.opposite())) == :floor
        if is_way_out and outdoors.can_walk_off(at.step(facing)) { return Door { at, facing } }
      }
    }
  }

  none
}

// Whether no tile of a row that's west of this column is a way in.
spec fn is_shut_up_to(ground: Ground, column: Int, y: Int) -> Bool {
  every x: Int {
    every facing: Side { x >= column or not ground.is_way_in(x, y, facing) }
  }
}
