// A blank margin should cost no time once a level has been prepared. This draws levels of each
// kind, and times them with and without wide margins.

import random
import rooms { Area, Level, Planner, Point, Shape, Site }
import ./castle
import ./levels { Connections, bush, dungeon, level_of, path }
import ./shapes { redrawn }

const level_count = 16

fn on_any_sheet(shape: Shape, edit rng: random.Rng) -> Shape {
  (width, height) = (rng.between(200, 1024), rng.between(200, 1024))
  corner = Point { x: rng.below(width - shape.width), y: rng.below(height - shape.height) }
  redrawn(shape, Area.sized(Point { x: -corner.x, y: -corner.y }, width, height))
}

// The seeds go through each kind of graph, with and without a site and an entrance.
fn drawn_level(seed: Int, edit rng: random.Rng) -> Level {
  size = rng.between(10, 60)
  graphs: List<Connections> = [[], path(size), bush(size, seed), dungeon(size, seed)]
  Level {
    ..level_of(castle.shapes(), size, graphs[seed % 4]),
    site: if seed / 4 % 2 == 0 { none } else { Site { width: 200, height: 200 } },
    entrance: if seed / 8 % 2 == 0 { none } else { rng.below(size) },
  }
}

// With no site, margins make the map larger. So it's only drawn if there is one.
fn time_to_arrange(planner: Planner, seed: Int) -> Duration {
  start = Clock.monotonic()
  floor = planner.arrange(seed)
  if planner.level.site is not none and not floor.tiles(planner.level).has(:floor) {
    panic("a map shows its rooms")
  }

  Clock.monotonic() - start
}

fn main() -> u8 {
  var status: u8 = 0
  for seed in 0..level_count {
    var rng = random.new(seed)
    level = drawn_level(seed, edit rng)
    cropped = Planner.new(level)
    on_sheets = Planner.new(Level {
      ..level,
      shapes: level.shapes.map(shape => on_any_sheet(shape, edit rng)),
    })

    // A busy machine can spoil some runs, but slow code is slow every time.
    var usual = 1h, time = 1h
    for _ in 0..20 {
      usual = min(usual, time_to_arrange(cropped, seed))
      time = min(time, time_to_arrange(on_sheets, seed))
    }

    Console.print("level {seed}: {usual} when cropped, and {time} on sheets")
    if time > usual * 2 + 200us {
      Log.line("level {seed}: too slow")
      status = 1
    }
  }

  status
}
