// Prints a dungeon with three loops. Give it a number to get another floor plan.

import rooms { Level, Planner, Room, Shape }
import ./drawings

// The shapes are listed in this order, so a case's position is its shape's.
table Kind   | drawing: Str        | may_turn: Bool {
  closet     | drawings.closet     | true
  chamber    | drawings.chamber    | true
  gallery    | drawings.gallery    | true
  elbow      | drawings.elbow      | true
  rotunda    | drawings.rotunda    | true
  passage    | drawings.passage    | true
  vault      | drawings.vault      | true
  chapel     | drawings.chapel     | false
  great_hall | drawings.great_hall | false
}

fn room(kinds: [Kind]) -> Room { Room { shapes: kinds.map(kind => Int(kind)) } }

fn castle() -> Level {
  shapes = Kind.all.map(kind => Shape.parse(kind.drawing, kind.may_turn, may_mirror: true))
  var rooms = List.filled(18, room([:closet, :chamber, :gallery, :elbow, :passage]))
  rooms[0] = room([:great_hall])
  rooms[3] = room([:rotunda])
  rooms[11] = room([:chapel])
  rooms[15] = room([:vault])
  rooms[17] = room([:vault])

  walks: List<List<Int>> = [
    [0, 1, 2, 3, 4, 5, 0],      // A loop from the great hall through the rotunda.
    [3, 6, 7, 8, 4],            // A second that shares two of its rooms.
    [0, 9, 10, 11, 12, 13, 0],  // A third through the chapel.
    [11, 14, 15],               // Two dead ends, each with a vault.
    [7, 16, 17],
  ]

  connections = walks.flat_map(walk => List.filled_by(walk.size - 1, i => (walk[i], walk[i + 1])))
  Level { shapes, rooms, connections }
}

fn main() -> u8 {
  seed = match Env.args() {
    [] => 1
    [word] if word.to_int() is some(number) => number
    else => {
      Log.line("usage: demo [SEED]")
      return 2
    }
  }

  planner = Planner.new(castle())
  floor = planner.arrange(seed)
  for line in floor.draw(planner.level).lines() { Console.print(line) }

  0
}
