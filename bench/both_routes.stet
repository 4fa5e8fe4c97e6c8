// Compares the faster route with the join table, and with a mixture of the two, in a built program.
// That has the processor's real vector code, and time for longer searches than same.tests does. A
// number picks other levels.

import random
import rooms { Level, LevelError, Planner, Room }
import ./answers { Answer, answer_of }
import ./extremes { extreme_level, mixed_level }
import ./shapes { corridor }

const level_count = 450
const max_effort = 3_000_000

// The faster route has room for this many shapes, and takes them in the level's order.
const atlas_size = 2048

// A level's planner, when its own shapes come after this many fillers.
data Route { planner: Planner, skipped: Size }

// Adds a room that's joined to nothing and has enough shapes to fill the atlas, so that those of
// the level's own that come too late go in the join table.
fn Route.new(level: Level, skipped: Size) -> Route {
  fillers = List.filled(atlas_size, corridor(3, 3))
  var rooms = level.rooms.map(room => Room { shapes: room.shapes.map(shape => shape + skipped) })
  rooms.push(Room {
    shapes: List.filled_by(atlas_size, i => if i < skipped { i } else { i + level.shapes.size }),
  })

  shapes = fillers[..skipped] + level.shapes + fillers[skipped..]
  Route { planner: Planner.new(Level { shapes, rooms, connections: level.connections }), skipped }
}

// Leaves out the room that was added, and gives the shapes their own numbers again.
fn answer(route: Route, seed: Int, effort: Int) -> Answer {
  var given = answer_of(route.planner, seed, effort)
  if edit given is :found(floor) {
    _ = floor.rooms.pop()
    for edit room in floor.rooms { room.shape -= route.skipped }
  }

  given
}

// Returns the least effort that finds a floor, given that `max_effort` does.
fn least_effort(route: Route, seed: Int) -> Int {
  var too_little = 0, enough = max_effort
  while enough - too_little > 1 {
    middle = (too_little + enough) / 2
    if answer(route, seed, middle) is :found(_) { enough = middle } else { too_little = middle }
  }

  enough
}

fn main() -> u8 {
  first = Env.args().first()?.to_int() else 0
  var found_count = 0, stuck_count = 0
  for seed in first..first + level_count {
    var rng = random.new(seed)
    max_shapes = if seed % 20 == 0 { 80 } else { 6 }
    level = if seed % 3 == 2 {
      mixed_level(edit rng, max_shapes, max_rooms: 80)
    } else {
      extreme_level(edit rng, max_shapes, max_rooms: 80)
    }

    fast = Route.new(level, 0) catch LevelError.too_few_doors(_) | LevelError.doors_never_meet(_) {
      continue
    }

    others = [Route.new(level, atlas_size), Route.new(level, atlas_size - level.shapes.size / 2)]

    var efforts: List<Int> = [max_effort]
    if answer(fast, seed, max_effort) is :found(_) {
      // If either route counted one unit more or less, it would give up at another point.
      least = least_effort(fast, seed)
      efforts.extend([least, least - 1])
      found_count += 1
    } else {
      stuck_count += 1
    }

    if efforts.any(
      effort => others.any(other => answer(other, seed, effort) != answer(fast, seed, effort))
    ) {
      Log.line("the routes differ on level {seed}")
      return 1
    }
  }

  // Both outcomes have to come up for this to mean anything.
  Console.print("the routes agree on {found_count} floors and {stuck_count} failures")
  if min(found_count, stuck_count) >= level_count / 6 { 0 } else { 1 }
}
