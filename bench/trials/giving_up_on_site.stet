// A search gives up in about a second on a site too (rule 6). There, every spot is tested one at a
// time, and even a level's only loop is tried alone.

import ../castle
import ../levels { path, ring, scattered, tangle, tree }
import ../maps { largest, open_site, pin, pocket_site, rocky_site }
import ../shapes { corridor, corridors, ragged_shapes, spaced_hall }
import ./trial { Trial, impossible, with_one_large_room }

pub fn trials() -> List<Trial> { crowded_or_pinned() + trees() }

fn crowded_or_pinned() -> List<Trial> {
  (nine, closets) = (castle.shapes(), copy castle.shapes()[..1])
  caves = ragged_shapes(200, 27, 20, 16, is_free: true)
  (small, open, rocky) = (open_site(40), open_site(largest), rocky_site())
  [
    Trial {
      ..impossible("300 rooms in a pocket", nine, path(300)),
      site: pocket_site(),
      preparing_limit: 500ms,
    },
    Trial {
      ..impossible("50,000 closets on a small site", closets, scattered(50_000)),
      site: small,
    },
    Trial {
      ..impossible("40 caves on a small site", caves, scattered(40)),
      site: small,
      preparing_limit: 1s,
    },
    Trial {
      ..impossible(
        "huge rooms among rocks",
        [corridor(80, 80, 4, true), spaced_hall(300, 80, 16)],
        scattered(600),
      ),
      site: rocky,
      preparing_limit: 500ms,
    },
    Trial { ..impossible("a site for one room", closets, scattered(3)), site: open_site(5) },
    Trial {
      ..impossible("two pins on one tile", closets, [(1, 2)]),
      site: small,
      pins: [pin(closets, 0, 9, 9), pin(closets, 1, 9, 9)],
    },
    Trial {
      ..impossible("two pins on one tile, with 200 shapes", caves, [(1, 2)]),
      site: open,
      pins: [pin(caves, 0, 99, 99), pin(caves, 1, 99, 99)],
      preparing_limit: 1s,
    },
    Trial {
      ..impossible("pins that are too far apart, with 200 shapes", caves, path(2)),
      site: open,
      pins: [pin(caves, 0, 99, 99), pin(caves, 1, 999, 99)],
      preparing_limit: 1s,
    },
    Trial {
      ..impossible("a path between pins that are too far apart", nine, path(50)),
      site: rocky,
      pins: [pin(nine, 0, 40, 40), pin(nine, 49, 2000, 2000)],
    },
    Trial { ..impossible("three corridors among rocks", [corridor(10, 3)], ring(3)), site: rocky },
    Trial {
      ..with_one_large_room(
        "corridors and 56 doors among rocks",
        corridors(),
        spaced_hall(16, 16, 1),
        tangle(),
      ),
      site: rocky,
    },
  ]
}

fn trees() -> List<Trial> {
  List.filled_by(5, seed => Trial {
    ..impossible("90 rooms on a site of 20 by 20, with seed {seed}", castle.shapes(), tree(90)),
    site: open_site(20),
    seed,
  })
}
