// Compares the faster route with the join table, in a built program. That has the processor's real
// vector code, and time for longer searches than same.tests does. A number picks other levels.

import random
import rooms { Floor, Planner, Stuck }
import ./extremes { extreme_level }
import ./shapes { corridor }

const level_count = 300
const max_effort = 3_000_000

type Answer = found(Floor) | stuck(Stuck)

fn answer(planner: Planner, seed: Int, effort: Int) -> Answer {
  :found(planner.arrange(seed, effort) catch stuck { return :stuck(stuck) })
}

// Returns the least effort that finds a floor, given that `max_effort` does.
fn least_effort(planner: Planner, seed: Int) -> Int {
  var too_little = 0, enough = max_effort
  while enough - too_little > 1 {
    middle = (too_little + enough) / 2
    if answer(planner, seed, middle) is :found(_) { enough = middle } else { too_little = middle }
  }

  enough
}

fn main() -> u8 {
  first = Env.args().first()?.to_int() else 0
  var found_count = 0, stuck_count = 0
  for seed in first..first + level_count {
    var rng = random.new(seed)
    var level =
      extreme_level(edit rng, max_shapes: if seed % 20 == 0 { 80 } else { 6 }, max_rooms: 80)
    fast = Planner.new(level) catch :too_few_doors(_) | :doors_never_meet(_) { continue }

    // No room has this shape, but it's too wide for an atlas.
    level.shapes.push(corridor(65, 3))
    plain = Planner.new(level)

    var efforts: List<Int> = [max_effort]
    if answer(fast, seed, max_effort) is :found(_) {
      // If either route counted one unit more or less, it would give up at another point.
      least = least_effort(fast, seed)
      efforts.extend([least, least - 1])
      found_count += 1
    } else {
      stuck_count += 1
    }

    if efforts.any(effort => answer(fast, seed, effort) != answer(plain, seed, effort)) {
      Log.line("the routes differ on level {seed}")
      return 1
    }
  }

  // Both outcomes have to come up for this to mean anything.
  Console.print("the routes agree on {found_count} floors and {stuck_count} failures")
  if min(found_count, stuck_count) >= level_count / 6 { 0 } else { 1 }
}
