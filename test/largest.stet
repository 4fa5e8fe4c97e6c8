// Runs levels that are large in each way through a built program, and prints how long each takes.
// Every floor passes the package's own check, and a search that gives up has to do so in time.

import rooms { Planner, Point, Shape, default_effort }
import ../bench/levels { Connections, grid, level_of, ring }
import ../demo/drawings

// This is many times what's needed, so that a slow or busy machine passes.
const patience = 20s

data Trial { name: Text, shapes: List<Shape>, connections: Connections, is_possible: Bool = true }

// A rectangle with a door on every `spacing`th tile of each wall.
fn rectangle(width: Size, height: Size, spacing: Int) -> Shape {
  var is_floor = List<Bool>(), doors = List<Point>()
  for y in 0..height {
    for x in 0..width {
      (is_between_sides, is_between_ends) = (0 < x < width - 1, 0 < y < height - 1)
      is_floor.push(is_between_sides and is_between_ends)
      along = if is_between_sides { x } else { y }
      if is_between_sides != is_between_ends and along % spacing == 1 % spacing {
        doors.push(Point { x, y })
      }
    }
  }

  Shape.from_mask(width, is_floor, doors, may_turn: true, may_mirror: true)
}

// Three rooms that each lead to the same three others can't be drawn without a crossing.
fn crossing() -> Connections { List.filled_by(9, i => (i / 3, 3 + i % 3)) }

fn trials() -> List<Trial> {
  closet: List<Shape> = [Shape.parse(drawings.closet)]
  pair = [drawings.chamber, drawings.elbow].map(drawing => Shape.parse(drawing, may_turn: true))
  many = List.filled_by(100, i => rectangle(6 + i % 10, 6 + i / 10, 4))
  huge: List<Shape> = [rectangle(300, 200, 16), rectangle(150, 150, 16), rectangle(6, 6, 2)]
  porous: List<Shape> = [rectangle(40, 30, 1), rectangle(20, 20, 1)]
  path = List.filled_by(9_999, room => (room, room + 1))
  [
    Trial { name: "a path of 10,000 rooms", shapes: pair, connections: path },
    Trial { name: "a grid of 10,000 rooms", shapes: closet, connections: grid(100, 100) },
    Trial { name: "a loop of 2,000 rooms", shapes: pair, connections: ring(2000) },
    Trial { name: "100 shapes", shapes: many, connections: grid(5, 5) },
    Trial { name: "100 shapes and 10,000 rooms", shapes: many, connections: path },
    Trial { name: "rooms 300 tiles wide", shapes: huge, connections: grid(4, 4) },
    Trial { name: "a door on every tile", shapes: porous, connections: grid(4, 4) },
    Trial {
      name: "an odd loop of 10,001 rooms",
      shapes: closet,
      connections: ring(10_001),
      is_possible: false,
    },
    Trial {
      name: "a crossing, with 100 shapes",
      shapes: many,
      connections: crossing(),
      is_possible: false,
    },
    Trial {
      name: "a crossing, with wide rooms",
      shapes: huge,
      connections: crossing(),
      is_possible: false,
    },
    Trial {
      name: "a crossing, with many doors",
      shapes: porous,
      connections: crossing(),
      is_possible: false,
    },
  ]
}

fn main() -> u8 {
  var status: u8 = 0
  for trial in trials() {
    level = level_of(trial.shapes, trial.connections)

    // The default is meant for a few hundred rooms of an ordinary size.
    max_effort = if trial.is_possible { 20 * default_effort } else { default_effort }
    start = Clock.monotonic()
    planner = Planner.new(level)
    prepared = Clock.monotonic()
    is_found = {
      _ = planner.arrange(1, max_effort)
      true
    } catch _ {
      false
    }

    end = Clock.monotonic()
    Console.print("{trial.name}: prepared in {prepared - start}, searched in {end - prepared}")
    if is_found != trial.is_possible or end - start > patience {
      Log.line("{trial.name}: too slow, or the wrong outcome (found: {is_found})")
      status = 1
    }
  }

  status
}
