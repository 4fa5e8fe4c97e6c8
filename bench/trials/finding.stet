// These large levels have floors, and get them within the second too (rule 6).

import rooms { Shape }
import ../castle
import ../levels { dungeon, grid, path, ring, scattered, tree }
import ../maps { largest, open_site, pin, pocket_site, rocky_site }
import ../shapes { closet, corridor, huge_halls, many_halls, on_sheet, porous_halls, spaced_hall }
import ../../demo/drawings
import ./trial { Trial }

pub fn trials() -> List<Trial> { large_levels() + on_sites() + trees() }

fn large_levels() -> List<Trial> {
  pair = [drawings.chamber, drawings.elbow].map(drawing => Shape.parse(drawing, may_turn: true))
  [
    Trial { name: "a path of 10,000 rooms", shapes: pair, connections: path(10_000) },
    Trial { name: "a shaft of 50,000 rooms", shapes: [corridor(3, 3)], connections: path(50_000) },
    Trial {
      name: "150 rooms that were drawn on large sheets",
      shapes: pair.map(shape => on_sheet(shape, 400)),
      connections: dungeon(150, 1),
    },
    Trial { name: "a grid of 10,000 rooms", shapes: [closet()], connections: grid(100, 100) },
    Trial { name: "a loop of 2,000 rooms", shapes: pair, connections: ring(2000) },
    Trial { name: "100 shapes", shapes: many_halls(), connections: grid(5, 5) },
    Trial { name: "100 shapes and 10,000 rooms", shapes: many_halls(), connections: path(10_000) },
    Trial { name: "rooms 300 tiles wide", shapes: huge_halls(), connections: grid(4, 4) },
    Trial { name: "a door on every tile", shapes: porous_halls(), connections: grid(4, 4) },
  ]
}

fn on_sites() -> List<Trial> {
  nine = castle.shapes()
  [
    Trial {
      name: "10,000 rooms apart",
      shapes: nine,
      connections: scattered(10_000),
      site: rocky_site(),
    },
    Trial {
      name: "a loop in a pocket",
      shapes: nine,
      connections: ring(8),
      site: pocket_site(),
      preparing_limit: 500ms,
    },
    Trial {
      name: "rooms 300 tiles wide, on a site",
      shapes: [spaced_hall(300, 200, 16)],
      connections: grid(4, 4),
      site: open_site(largest),
    },
    Trial {
      name: "a path of 400 rooms, with 40 pins",
      shapes: nine,
      connections: path(400),
      site: open_site(largest),
      pins: List.filled_by(40, i => pin(nine, 10 * i, 20 + 50 * i, 1000)),
    },
  ]
}

fn trees() -> List<Trial> {
  List.filled_by(5, seed => Trial {
    name: "90 rooms on a site of 2048 by 2048, with seed {seed}",
    shapes: castle.shapes(),
    connections: tree(90),
    site: open_site(largest),
    seed,
  })
}
