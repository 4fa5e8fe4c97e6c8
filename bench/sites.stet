// Shows how often floors are found as a site gets tighter.

import rooms { Level, Planner, Site }
import ./castle
import ./levels { dungeon, level_of }

const seed_count = 100

// Prints a row of a table. README.md quotes some of them.
fn run(name: Str, level: Level) {
  planner = Planner.new(level)
  site = level.site else panic("each level has a site")
  var found_count = 0, covered = 0, times = List<Duration>()
  for seed in 0..seed_count {
    start = Clock.monotonic()
    floor = planner.arrange(seed) catch _ {
      times.push(Clock.monotonic() - start)
      continue
    }

    times.push(Clock.monotonic() - start)
    found_count += 1
    covered += floor.tiles(level).count(tile => tile != :outside)
  }

  open_count = site.width * site.height - site.blocked.size
  share = if found_count == 0 { "" } else { "{100 * covered / (found_count * open_count)}%" }
  median = (times.sorted()[seed_count / 2].float_seconds() * 1000.0).to_fixed(1)
  Console.print(
    "| {name} | {site.width} by {site.height} | {found_count} | {share} | {median} ms |"
  )
}

fn main() {
  for (width, height) in [(80, 25), (80, 18), (80, 13), (36, 36), (30, 30), (27, 27), (25, 25)] {
    run("The castle", Level { ..castle.level(), site: Site { width, height } })
  }

  run("The castle, with a lake and two pins", castle.by_the_lake())
  for size in [120, 90, 80, 75, 70] {
    site = Site { width: size, height: size }
    run("100 rooms", Level { ..level_of(castle.shapes(), 100, dungeon(100, 1)), site })
  }
}
