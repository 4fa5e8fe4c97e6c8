// Runs levels that are large or awkward in each way through a built program, and prints how long
// each takes. Every floor passes the package's own check, and each part has to end in time.

import random
import rooms { Floor, Level, Pin, Planner, Point, Room, Shape, Side, Site, Stuck, default_effort }
import ./castle
import ./digest { mix_floor }
import ./levels { Connections, dungeon, grid, level_of, path, ring, rooms_in, tree }
import ./shapes { corridor, door_places, hall, on_sheet, ragged, spaced_hall }
import ../demo/drawings

// The limit that NOTES.md gives. A search that gives up should take about half of it.
const search_limit = 1s

data Trial {
  name: Text,
  shapes: List<Shape>,
  connections: Connections,
  // The choices of the first few rooms. The others can have any shape.
  first_rooms: List<Room> = [],
  site: Site? = none,
  pins: List<Pin> = [],
  entrance: Int? = none,
  seed: Int = 1,
  is_possible: Bool = true,
  has_front_door: Bool? = none,
  // The floor or the failure that this seed has always had.
  digest: u64? = none,
  stuck: Stuck? = none,
  preparing_limit: Duration = 200ms,
  searching_limit: Duration = search_limit,
}

fn Trial.level(self) -> Level {
  var level = level_of(@shapes, max(rooms_in(@connections), @first_rooms.size), @connections)
  for index, room in @first_rooms { level.rooms[index] = room }
  (level.site, level.pins, level.entrance) = (@site, @pins, @entrance)
  level
}

// A hall of 27 by 27 with a pillar on every other tile, which takes over 300 rectangles to cover.
fn forest() -> Shape {
  points = List.filled_by(27 * 27, i => Point { x: i % 27, y: i / 27 })
  is_floor = points.map(at => 0 < at.x < 26 and 0 < at.y < 26 and (at.x + at.y) % 2 == 0)
  Shape.from_mask(27, is_floor, [Point { x: 0, y: 1 }, Point { x: 26, y: 1 }], may_turn: true)
}

// Three rooms that each lead to the same three others can't be drawn without a crossing.
fn crossing() -> Connections { List.filled_by(9, i => (i / 3, 3 + i % 3)) }

// Five rooms that all lead to each other can't either, and they have loops of three.
fn tangle() -> Connections {
  [(0, 1), (0, 2), (0, 3), (0, 4), (1, 2), (1, 3), (1, 4), (2, 3), (2, 4), (3, 4)]
}

fn large_trials() -> List<Trial> {
  closet: List<Shape> = [Shape.parse(drawings.closet)]
  pair = [drawings.chamber, drawings.elbow].map(drawing => Shape.parse(drawing, may_turn: true))
  many = List.filled_by(100, i => spaced_hall(6 + i % 10, 6 + i / 10, 4))
  huge: List<Shape> = [spaced_hall(300, 200, 16), spaced_hall(150, 150, 16), spaced_hall(6, 6, 2)]
  porous: List<Shape> = [spaced_hall(40, 30, 1), spaced_hall(20, 20, 1)]
  var rng = random.new(1)
  caves = List.filled_by(200, i => ragged(edit rng, 27, 10 + i / 4, rng.between(8, 24)))

  // A shape with over 32 doors is off the faster route.
  slow_caves = List.filled_by(25, _ => ragged(edit rng, 27, 20, 40))
  [
    Trial { name: "a path of 10,000 rooms", shapes: pair, connections: path(10_000) },
    Trial { name: "a shaft of 50,000 rooms", shapes: [corridor(3, 3)], connections: path(50_000) },
    Trial {
      name: "150 rooms that were drawn on large sheets",
      shapes: pair.map(shape => on_sheet(shape, 400)),
      connections: dungeon(150, 1),
    },
    Trial { name: "a grid of 10,000 rooms", shapes: closet, connections: grid(100, 100) },
    Trial { name: "a loop of 2,000 rooms", shapes: pair, connections: ring(2000) },
    Trial { name: "100 shapes", shapes: many, connections: grid(5, 5) },
    Trial { name: "100 shapes and 10,000 rooms", shapes: many, connections: path(10_000) },
    Trial {
      name: "200 ragged shapes",
      shapes: caves + [forest()],
      connections: ring(4),
      preparing_limit: 1s,
    },
    Trial {
      name: "25 with more doors, on the slower route",
      shapes: slow_caves,
      connections: ring(4),
      preparing_limit: 1s,
    },
    Trial { name: "rooms 300 tiles wide", shapes: huge, connections: grid(4, 4) },
    Trial { name: "a door on every tile", shapes: porous, connections: grid(4, 4) },
    Trial {
      name: "an odd loop of 10,001 rooms",
      shapes: closet,
      connections: ring(10_001),
      is_possible: false,
      preparing_limit: 1.5s,
    },
    Trial {
      name: "a crossing, with 100 shapes",
      shapes: many,
      connections: crossing(),
      is_possible: false,
    },
    Trial {
      name: "a crossing, with wide rooms",
      shapes: huge,
      connections: crossing(),
      is_possible: false,
    },
    Trial {
      name: "a crossing, with many doors",
      shapes: porous,
      connections: crossing(),
      is_possible: false,
    },
  ]
}

fn ragged_shapes(count: Size, size: Int, bars: Size, doors: Size, is_free: Bool) -> List<Shape> {
  var rng = random.new(size + doors)
  List.filled_by(count, _ => ragged(edit rng, size, bars, doors, is_free))
}

fn impossible(name: Str, shapes: [Shape], connections: Connections) -> Trial {
  Trial { name, shapes, connections, is_possible: false }
}

// A room with many shapes has to join two with many doors, and its first shape often does.
fn corridors_and_closets() -> Trial {
  shapes = ragged_shapes(70, 6, 50, 16, is_free: false) + [corridor(18, 3)]
  (closets, corridors) = (Room { shapes: List.filled_by(70, i => i) }, Room { shapes: [70] })
  Trial {
    ..impossible("a tangle of corridors and closets", shapes, tangle()),
    first_rooms: [closets, corridors, corridors, closets, closets],
  }
}

// The faster route is charged the plain search's effort, whatever it really does. These are the
// levels on which it does the most for the least charge.
fn awkward_trials() -> List<Trial> {
  [
    impossible("three corridors of 18 by 3", [corridor(18, 3)], ring(3)),
    impossible("three corridors of 10 by 3", [corridor(10, 3)], ring(3)),
    impossible("three of 12 corridors", List.filled_by(12, i => corridor(18, 3 + i)), ring(3)),
    impossible("three corridors of 62 by 3", [corridor(62, 3, door_spacing: 4)], ring(3)),
    corridors_and_closets(),
    impossible("a crossing of corridors", [corridor(18, 3)], crossing()),
    impossible("a crossing of caves", ragged_shapes(1, 60, 16, 4, is_free: true), crossing()),
    impossible(
      "a tangle of very ragged caves",
      ragged_shapes(8, 64, 200, 8, is_free: true),
      tangle(),
    ),
    impossible("a tangle, with 32 doors", ragged_shapes(1, 27, 14, 32, is_free: false), tangle()),
    impossible(
      "a crossing, with 32 doors",
      ragged_shapes(8, 60, 16, 32, is_free: true),
      crossing(),
    ),
  ]
}

// Room 1 has a shape that's off the faster route, so the rooms beside it have to join both kinds.
fn with_one_large_room(
  name: Str,
  shapes: [Shape],
  large: Shape,
  connections: Connections,
) -> Trial {
  small = Room { shapes: List.filled_by(shapes.size, i => i) }
  var first_rooms = List.filled(rooms_in(connections), small)
  first_rooms[1] = Room { shapes: [shapes.size] }
  Trial { ..impossible(name, shapes + [large], connections), first_rooms, preparing_limit: 1s }
}

fn mixed_trials() -> List<Trial> {
  corridors = List.filled_by(60, i => corridor(6 + i % 13, 3 + i % 3))
  caves = ragged_shapes(60, 14, 14, 32, is_free: true)
  [
    with_one_large_room(
      "a tangle of corridors, and 56 doors",
      corridors,
      spaced_hall(16, 16, 1),
      tangle(),
    ),
    with_one_large_room("a tangle of caves, and a hall", caves, spaced_hall(69, 69, 32), tangle()),
    with_one_large_room(
      "a crossing of caves, and 244 doors",
      caves,
      spaced_hall(118, 8, 1),
      crossing(),
    ),
  ]
}

// A failure is explained by trying loops alone. In these there are a great many that close, or very
// long ones, or a first one that's as slow as any to give up on.
fn explaining_trials() -> List<Trial> {
  closet: List<Shape> = [Shape.parse(drawings.closet)]
  mesh = grid(12, 12).filter(pair => pair != (0, 1) and pair != (11, 23))
  [
    impossible("a mesh with a crossing", closet, mesh + [(0, 143), (11, 132)]),
    impossible(
      "a mesh of 100 shapes with a crossing",
      ragged_shapes(100, 20, 8, 16, is_free: true),
      mesh + [(0, 143), (11, 132)],
    ),
    impossible("an odd loop of 2,001 rooms, with a bridge", closet, ring(2001) + [(0, 999)]),
    impossible("two loops of three corridors", [corridor(10, 3)], ring(4) + [(0, 2)]),
    impossible("a tangle of corridors", [corridor(10, 3)], tangle()),
  ]
}

fn site_where(size: Size, is_blocked: fn(Int, Int) -> Bool) -> Site {
  points = List.filled_by(size * size, i => Point { x: i % size, y: i / size })
  Site { width: size, height: size, blocked: points.filter(at => is_blocked(at.x, at.y)) }
}

// Pins each drawing's first tile of floor.
fn pin(shapes: [Shape], room: Int, x: Int, y: Int) -> Pin {
  var points = Map<Int, Point>()
  for index, shape in shapes {
    points[index] = shape.points_where(tile => tile == :floor)[0]
  }

  Pin { room, at: Point { x, y }, points }
}

// Only the first and last rooms are joined, so nearly all have to find a place by themselves.
fn scattered(room_count: Size) -> Connections { [(0, room_count - 1)] }

// On a site, every spot is tested one at a time, and even a level's only loop is tried alone.
fn site_trials() -> List<Trial> {
  (nine, closet) = (castle.shapes(), copy castle.shapes()[..1])
  caves = ragged_shapes(200, 27, 20, 16, is_free: true)
  corridors = List.filled_by(60, i => corridor(6 + i % 13, 3 + i % 3))
  open = Site { width: 2048, height: 2048 }
  rocky = site_where(2048, (x, y) => x % 89 == 0 and y % 89 == 0)
  pocket = site_where(2048, (x, y) => not (1500 <= x < 1560 and 900 <= y < 960))
  small = Site { width: 40, height: 40 }
  [
    Trial { name: "10,000 rooms apart", shapes: nine, connections: scattered(10_000), site: rocky },
    Trial {
      name: "a loop in a pocket",
      shapes: nine,
      connections: ring(8),
      site: pocket,
      preparing_limit: 500ms,
    },
    Trial {
      name: "rooms 300 tiles wide, on a site",
      shapes: [spaced_hall(300, 200, 16)],
      connections: grid(4, 4),
      site: open,
    },
    Trial {
      name: "200 ragged shapes among rocks",
      shapes: caves,
      connections: ring(4),
      site: rocky,
      preparing_limit: 1.5s,
    },
    Trial {
      name: "a path of 400 rooms, with 40 pins",
      shapes: nine,
      connections: path(400),
      site: open,
      pins: List.filled_by(40, i => pin(nine, 10 * i, 20 + 50 * i, 1000)),
    },
    Trial {
      ..impossible("300 rooms in a pocket", nine, path(300)),
      site: pocket,
      preparing_limit: 500ms,
    },
    Trial {
      ..impossible("50,000 closets on a small site", closet, scattered(50_000)),
      site: small,
    },
    Trial {
      ..impossible("40 caves on a small site", caves, scattered(40)),
      site: small,
      preparing_limit: 1s,
    },
    Trial {
      ..impossible(
        "huge rooms among rocks",
        [corridor(80, 80, 4, true), spaced_hall(300, 80, 16)],
        scattered(600),
      ),
      site: rocky,
      preparing_limit: 500ms,
    },
    Trial {
      ..impossible("a site for one room", closet, scattered(3)),
      site: Site { width: 5, height: 5 },
    },
    Trial {
      ..impossible("two pins on one tile", closet, [(1, 2)]),
      site: small,
      pins: [pin(closet, 0, 9, 9), pin(closet, 1, 9, 9)],
    },
    Trial {
      ..impossible("two pins on one tile, with 200 shapes", caves, [(1, 2)]),
      site: open,
      pins: [pin(caves, 0, 99, 99), pin(caves, 1, 99, 99)],
      preparing_limit: 1s,
    },
    Trial {
      ..impossible("pins that are too far apart, with 200 shapes", caves, path(2)),
      site: open,
      pins: [pin(caves, 0, 99, 99), pin(caves, 1, 999, 99)],
      preparing_limit: 1s,
    },
    Trial {
      ..impossible("a path between pins that are too far apart", nine, path(50)),
      site: rocky,
      pins: [pin(nine, 0, 40, 40), pin(nine, 49, 2000, 2000)],
    },
    Trial { ..impossible("three corridors among rocks", [corridor(10, 3)], ring(3)), site: rocky },
    Trial {
      ..with_one_large_room(
        "corridors and 56 doors among rocks",
        corridors,
        spaced_hall(16, 16, 1),
        tangle(),
      ),
      site: rocky,
    },
  ]
}

// A tree of 90 rooms, on the largest site and on one that's far too small.
fn tree_trials() -> List<Trial> {
  trial = Trial { name: "", shapes: castle.shapes(), connections: tree(90) }

  [2048, 20].flat_map(size => List.filled_by(5, seed => Trial {
    ..trial,
    name: "90 rooms on a site of {size} by {size}, with seed {seed}",
    site: Site { width: size, height: size },
    seed,
    is_possible: size == 2048,
  }))
}

// A corridor that runs along two sides of a square. Its doors make a row of them nest.
fn bend(size: Size) -> Shape {
  points = List.filled_by(size * size, i => Point { x: i % size, y: i / size })
  is_floor = points.map(at => min(at.x, at.y) == 1 and max(at.x, at.y) < size - 1)
  Shape.from_mask(size, is_floor, [Point { x: 0, y: 4 }, Point { x: 2, y: 6 }])
}

// No effort is counted once the last room has been placed. So what's left has to take a time that's
// in proportion to the drawings, however they lie. These chains are easy to find. They run
// south, east or aslant, and their drawings are apart or piled up.
fn easy_trials() -> List<Trial> {
  var trials = List<Trial>()
  for (size, room_count) in [(8, 60_000), (40, 10_000), (400, 150)] {
    for (name, shape) in [
      ("shaft", on_sheet(corridor(3, 3), size)),
      ("row", on_sheet(Shape.parse("###\n+.+\n###"), size)),
      ("nest", bend(size)),
    ] {
      trials.push(Trial {
        name: "a {name} of {room_count} drawings that are {size} tiles across",
        shapes: [shape],
        connections: path(room_count),
      })
    }
  }

  trials
}

// Choosing the front door isn't counted as effort either. The hall has 4,000 doors, and each faces
// one of four million blocked tiles.
fn entrance_trials() -> List<Trial> {
  closet = Room { shapes: [1] }
  walled_in = Trial {
    name: "an entrance whose doors are all blocked",
    shapes: [spaced_hall(2000, 3, 1), Shape.parse(drawings.closet)],
    connections: [(1, 2)],
    first_rooms: [Room { shapes: [0] }, closet, closet],
    site: site_where(2048, (x, y) => not ((1 <= x <= 2000 and 1 <= y <= 3) or min(x, y) > 2000)),
    entrance: 0,
    preparing_limit: 500ms,
  }

  [walled_in] + easy_trials().map(trial => {
    Trial { ..trial, name: "{trial.name}, with an entrance", entrance: trial.connections.size / 2 }
  })
}

// The middles of some of a square's walls.
fn middles(size: Size, sides: [Side]) -> List<Point> {
  sides.map(side => Point { x: size / 2 * (1 + side.dx), y: size / 2 * (1 + side.dy) })
}

// A loop that can only lie around a square, with `count` rooms on each side. The entrance's one
// spare door faces the courtyard.
fn cloister(size: Size, count: Size) -> Trial {
  corners: List<List<Side>> = [[:south, :east], [:west, :south], [:north, :west], [:east, :north]]
  others: List<List<Side>> = [[:west, :east], [:north, :south], [:west, :east, :south]]
  var first_rooms = List.filled_by(4 * count, room => {
    Room { shapes: [if room % count == 0 { room / count } else { 4 + room / count % 2 }] }
  })

  first_rooms[1] = Room { shapes: [6] }
  Trial {
    name: "a closed courtyard that's {count * (size - 1)} tiles across",
    shapes: (corners + others).map(sides => hall(size, size, middles(size, sides), is_free: false)),
    connections: ring(4 * count),
    first_rooms,
    entrance: 1,
    has_front_door: false,
    preparing_limit: 1.5s,
  }
}

// The way from a door to the edge of the map is as long as can be, or there's a vast space to
// search and no way at all.
fn walking_trials() -> List<Trial> {
  closet = copy castle.shapes()[..1]
  mazes = [true, false].map(is_open => Trial {
    name: "a maze that fills the largest site, and is {if is_open { "open" } else { "closed" }}",
    shapes: closet,
    connections: [],
    first_rooms: [Room { shapes: [0] }],
    site: site_where(2048, (x, y) => is_maze_wall(x, y) and not (is_open and (x, y) == (2045, 0))),
    pins: [pin(closet, 0, 3, 3)],
    entrance: 0,
    has_front_door: is_open,
  })

  mazes + [cloister(5, 2500), cloister(201, 250)]
}

// A clearing in the top left corner leads to one path, which winds up and down the whole site.
fn is_maze_wall(x: Int, y: Int) -> Bool {
  if min(x, y) == 0 or max(x, y) >= 2046 { return true }
  x >= 10 and x % 2 == 0 and y != if x % 4 == 0 { 1 } else { 2045 }
}

// The sheets have 300 million tiles in all, and hardly any are drawn on.
fn sheet_trials() -> List<Trial> {
  shapes = castle.shapes().map(shape => on_sheet(shape, 1024))
  first_rooms = List.filled(300, Room { shapes: List.filled_by(shapes.size, i => i) })
  floors: List<(Connections, Int, u64)> = [
    ([], 0, 0xef48_ec4f_6175_4e68),
    ([], 1, 0xd279_ac17_c66f_c0c6),
    (path(300), 0, 0x94dc_9644_8538_3687),
    (path(300), 1, 0x447b_c116_f23d_7348),
  ]

  floors.map(((connections, seed, digest)) => Trial {
    name: "300 rooms on sheets of 1,024, with {connections.size} connections and seed {seed}",
    shapes,
    connections,
    first_rooms,
    seed,
    digest,
  })
}

// 200 ragged shapes and the closet, on the largest site with one tile in `rarity` blocked. A site
// may add 2 s to preparing, and here that has to cover the shapes' own bitmaps too.
fn among_rocks(size: Int, bars: Size, rarity: Int) -> Trial {
  var rng = random.new(rarity)
  Trial {
    name: "200 shapes of {bars} bars in {size} tiles, with one tile in {rarity} blocked",
    shapes: ragged_shapes(200, size, bars, 16, is_free: true) + [Shape.parse(drawings.closet)],
    connections: path(4),
    site: site_where(2048, (_, _) => rng.below(rarity) == 0),
    preparing_limit: 2s,
  }
}

// It's slowest to tell where a shape fits if it nearly does everywhere. So these have from 4 to 16
// rocks in the space that a shape takes, and one room, which can have any shape.
fn drawn_rocky_trial(seed: Int) -> Trial {
  var rng = random.new(seed)
  (size, bars) = (rng.between(16, 64), rng.between(8, 80))
  tile_count = ragged_shapes(10, size, bars, 0, is_free: false)
    .sum(shape => { shape.points_where(tile => tile != :outside).size })

  Trial {
    ..among_rocks(size, bars, tile_count / (10 * rng.between(4, 16))),
    connections: [],
    first_rooms: [Room { shapes: List.filled_by(201, i => i) }],
  }
}

fn rocky_trials() -> List<Trial> {
  [
    Trial { ..among_rocks(64, 20, 200), digest: 0x66f3_35b0_8ef8_c35c },
    Trial { ..among_rocks(27, 20, 33), digest: 0xaceb_108f_44d7_65b7 },
  ] + List.filled_by(6, seed => drawn_rocky_trial(seed))
}

// Large shapes mustn't make giving up any slower than the tangle of corridors, which takes this.
const giving_up_limit = 550ms

// Four rooms that all lead to each other, and 30 rectangles of 65 to 94 tiles each way.
fn large_shape_trials() -> List<Trial> {
  shapes = List.filled_by(30, i => {
    (width, height) = (65 + i, 94 - i)
    doors = [(3, 0), (3, height - 1), (0, 3), (width - 1, 3)].map(((x, y)) => Point { x, y })
    hall(width, height, doors)
  })

  List.filled_by(5, seed => Trial {
    ..impossible("30 large rectangles, with seed {seed}", shapes, ring(4) + [(0, 2), (1, 3)]),
    seed,
    stuck: :open_loop([0, 1, 2]),
    preparing_limit: 1s,
    searching_limit: giving_up_limit,
  })
}

// A library of halls or caves that are over 64 tiles across, in a tangle that has no floor.
fn drawn_large_shape_trial(seed: Int) -> Trial {
  var rng = random.new(seed)
  (count, size, door_count) = (rng.between(20, 50), rng.between(80, 150), rng.between(6, 20))
  shapes = List.filled_by(count, _ => {
    if seed % 3 == 2 { return ragged(edit rng, size, 30, door_count) }
    (width, height) = (rng.between(65, size), rng.between([65, 7][seed % 3], size))
    hall(width, height, rng.sample(door_places(hall(width, height, [])), door_count))
  })

  Trial {
    ..impossible("{count} shapes of up to {size} tiles, with {door_count} doors", shapes, tangle()),
    preparing_limit: 2s,
    searching_limit: giving_up_limit,
  }
}

// How long a fixed job takes on the machine that the limits were chosen on.
const usual_sorting_time = 20ms

// Returns how many times slower than that machine this one is just now, or 1 if it's no slower.
fn slowness() -> F64 {
  var rng = random.new(1)
  var numbers = List.filled_by(1_000_000, _ => rng.next())
  start = Clock.monotonic()
  numbers.sort_with((a, b) => a < b)
  time = Clock.monotonic() - start
  if not numbers.is_sorted() { panic("sorting puts numbers in order") }
  max(1.0, time.float_seconds() / usual_sorting_time.float_seconds())
}

// Returns whether the level was prepared and searched in time.
fn is_in_time(trial: Trial) -> Bool {
  level = trial.level()

  // The default is meant for a few hundred rooms of an ordinary size.
  max_effort = if trial.is_possible { 20 * default_effort } else { default_effort }
  slowness_before = slowness()
  start = Clock.monotonic()
  planner = Planner.new(level)
  prepared = Clock.monotonic()
  floor: Floor? = planner.arrange(trial.seed, max_effort) catch stuck {
    if trial.stuck is some(expected) and stuck != expected { panic("{trial.name}: {stuck}") }
    none
  }

  (preparing, searching) = (prepared - start, Clock.monotonic() - prepared)
  if (floor is not none) != trial.is_possible { panic("{trial.name}: the wrong outcome") }
  if trial.has_front_door is some(has_one) and (floor?.front_door is not none) != has_one {
    panic("{trial.name}: the wrong front door")
  }

  if trial.digest is some(digest) and floor.map(found => mix_floor(0, found)) != digest {
    panic("{trial.name}: the floor has changed")
  }

  scale = max(slowness_before, slowness())
  Console.print(
    "{trial.name}: prepared in {preparing}, searched in {searching} (slowness {scale.to_fixed(1)})"
  )

  preparing.float_seconds() <= scale * trial.preparing_limit.float_seconds()
    and searching.float_seconds() <= scale * trial.searching_limit.float_seconds()
}

fn main() -> u8 {
  var status: u8 = 0
  for trial in large_trials()
      + awkward_trials()
      + mixed_trials()
      + explaining_trials()
      + site_trials()
      + tree_trials()
      + easy_trials()
      + entrance_trials()
      + walking_trials()
      + sheet_trials()
      + rocky_trials()
      + large_shape_trials()
      + List.filled_by(6, seed => drawn_large_shape_trial(seed)) {
    // A busy machine can spoil one run, but slow code is slow every time.
    if not (is_in_time(trial) or is_in_time(trial) or is_in_time(trial)) {
      Log.line("{trial.name}: too slow")
      status = 1
    }
  }

  status
}
