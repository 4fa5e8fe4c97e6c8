// 200 ragged shapes are prepared within a second, or two among rocks, as README.md says.

import random
import rooms { Room }
import ../levels { path, ring }
import ../maps { largest_site_where, rocky_site }
import ../shapes { closet, forest, ragged, ragged_shapes }
import ./trial { Trial }

pub fn trials() -> List<Trial> { large_libraries() + among_scattered_rocks() }

fn large_libraries() -> List<Trial> {
  var rng = random.new(1)
  caves = List.filled_by(200, i => ragged(edit rng, 27, 10 + i / 4, rng.between(8, 24)))

  // A shape with over 32 doors is off the faster route.
  slow_caves = List.filled_by(25, _ => ragged(edit rng, 27, 20, 40))
  [
    Trial {
      name: "200 ragged shapes",
      shapes: caves + [forest()],
      connections: ring(4),
      preparing_limit: 1s,
    },
    Trial {
      name: "25 with more doors, on the slower route",
      shapes: slow_caves,
      connections: ring(4),
      preparing_limit: 1s,
    },
    Trial {
      name: "200 ragged shapes among rocks",
      shapes: ragged_shapes(200, 27, 20, 16, is_free: true),
      connections: ring(4),
      site: rocky_site(),
      preparing_limit: 1.5s,
    },
  ]
}

fn among_scattered_rocks() -> List<Trial> {
  [
    Trial { ..among_rocks(64, 20, 200), digest: 0x66f3_35b0_8ef8_c35c },
    Trial { ..among_rocks(27, 20, 33), digest: 0xaceb_108f_44d7_65b7 },
  ] + List.filled_by(6, seed => among_worst_rocks(seed))
}

// 200 ragged shapes and the closet, on the largest site with one tile in `rarity` blocked. A site
// may add 2 s to preparing, and here that has to cover the shapes' own bitmaps too.
fn among_rocks(size: Int, bars: Size, rarity: Int) -> Trial {
  var rng = random.new(rarity)
  Trial {
    name: "200 shapes of {bars} bars in {size} tiles, with one tile in {rarity} blocked",
    shapes: ragged_shapes(200, size, bars, 16, is_free: true) + [closet()],
    connections: path(4),
    site: largest_site_where((_, _) => rng.below(rarity) == 0),
    preparing_limit: 2s,
  }
}

// It's slowest to tell where a shape fits if it nearly does everywhere. So these have from 4 to 16
// rocks in the space that a shape takes, and one room, which can have any shape.
fn among_worst_rocks(seed: Int) -> Trial {
  var rng = random.new(seed)
  (size, bars) = (rng.between(16, 64), rng.between(8, 80))
  tile_count = ragged_shapes(10, size, bars, 0, is_free: false)
    .sum(shape => { shape.points_where(tile => tile != :outside).size })

  Trial {
    ..among_rocks(size, bars, tile_count / (10 * rng.between(4, 16))),
    connections: [],
    first_rooms: [Room { shapes: List.filled_by(201, i => i) }],
  }
}
