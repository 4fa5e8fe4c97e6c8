// No effort is counted once the last room has been placed. What's left is the check and the walk to
// the front door, which have to fit a loading screen too (rule 6), whatever the margins (rule 7).

import rooms { Point, Room, Shape, Side }
import ../castle
import ../levels { Connections, path, ring }
import ../maps { largest_site_where, maze_site, pin }
import ../shapes { bend, closet, corridor, hall, on_sheet, spaced_hall }
import ./trial { Trial }

pub fn trials() -> List<Trial> {
  chains() + chains().map(with_entrance) + [walled_in()] + long_walks() + on_large_sheets()
}

// The check has to take a time that's in proportion to the drawings, however they lie. These chains
// are easy to find. They run south, east or aslant, and their drawings are apart or piled up.
fn chains() -> List<Trial> {
  var all = List<Trial>()
  for (size, room_count) in [(8, 60_000), (40, 10_000), (400, 150)] {
    for (name, shape) in [
      ("shaft", on_sheet(corridor(3, 3), size)),
      ("row", on_sheet(Shape.parse("###\n+.+\n###"), size)),
      ("nest", bend(size)),
    ] {
      all.push(Trial {
        name: "a {name} of {room_count} drawings that are {size} tiles across",
        shapes: [shape],
        connections: path(room_count),
      })
    }
  }

  all
}

fn with_entrance(trial: Trial) -> Trial {
  Trial { ..trial, name: "{trial.name}, with an entrance", entrance: trial.connections.size / 2 }
}

// The hall has 4,000 doors, and each faces one of four million blocked tiles.
fn walled_in() -> Trial {
  small = Room { shapes: [1] }
  Trial {
    name: "an entrance whose doors are all blocked",
    shapes: [spaced_hall(2000, 3, 1), closet()],
    connections: [(1, 2)],
    first_rooms: [Room { shapes: [0] }, small, small],
    site: largest_site_where((x, y) => not ((1 <= x <= 2000 and 1 <= y <= 3) or min(x, y) > 2000)),
    entrance: 0,
    preparing_limit: 500ms,
  }
}

// The way from a door to the edge of the map is as long as can be, or there's a vast space to
// search and no way at all.
fn long_walks() -> List<Trial> {
  closets = copy castle.shapes()[..1]
  mazes = [true, false].map(is_open => Trial {
    name: "a maze that fills the largest site, and is {if is_open { "open" } else { "closed" }}",
    shapes: closets,
    connections: [],
    first_rooms: [Room { shapes: [0] }],
    site: maze_site(is_open),
    pins: [pin(closets, 0, 3, 3)],
    entrance: 0,
    has_front_door: is_open,
  })

  mazes + [cloister(5, 2500), cloister(201, 250)]
}

// A loop that can only lie around a square, with `count` rooms on each side. The entrance's one
// spare door faces the courtyard.
fn cloister(size: Size, count: Size) -> Trial {
  corners: List<List<Side>> = [[:south, :east], [:west, :south], [:north, :west], [:east, :north]]
  others: List<List<Side>> = [[:west, :east], [:north, :south], [:west, :east, :south]]
  var first_rooms = List.filled_by(4 * count, room => {
    Room { shapes: [if room % count == 0 { room / count } else { 4 + room / count % 2 }] }
  })

  first_rooms[1] = Room { shapes: [6] }
  Trial {
    name: "a closed courtyard that's {count * (size - 1)} tiles across",
    shapes: (corners + others).map(sides => hall(size, size, middles(size, sides), is_free: false)),
    connections: ring(4 * count),
    first_rooms,
    entrance: 1,
    has_front_door: false,
    preparing_limit: 1.5s,
  }
}

// The middles of some of a square's walls.
fn middles(size: Size, sides: [Side]) -> List<Point> {
  sides.map(side => Point { x: size / 2 * (1 + side.dx), y: size / 2 * (1 + side.dy) })
}

// The sheets have 300 million tiles in all, and hardly any are drawn on.
fn on_large_sheets() -> List<Trial> {
  shapes = castle.shapes().map(shape => on_sheet(shape, 1024))
  first_rooms = List.filled(300, Room { shapes: List.filled_by(shapes.size, i => i) })
  floors: List<(Connections, Int, u64)> = [
    ([], 0, 0xef48_ec4f_6175_4e68),
    ([], 1, 0xd279_ac17_c66f_c0c6),
    (path(300), 0, 0x94dc_9644_8538_3687),
    (path(300), 1, 0x447b_c116_f23d_7348),
  ]

  floors.map(((connections, seed, digest)) => Trial {
    name: "300 rooms on sheets of 1,024, with {connections.size} connections and seed {seed}",
    shapes,
    connections,
    first_rooms,
    seed,
    digest,
  })
}
