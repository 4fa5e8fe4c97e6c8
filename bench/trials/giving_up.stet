// With the default effort, a search gives up in about a second, and that includes explaining why
// (rule 6). These levels have no site.

import random
import rooms { Point, Room }
import ../levels { crossing, grid, ring, tangle }
import ../shapes {
  closet, corridor, corridors, door_places, hall, huge_halls, many_halls, porous_halls, ragged,
  ragged_shapes, spaced_hall,
}
import ./trial { Trial, impossible, with_one_large_room }

pub fn trials() -> List<Trial> {
  large_levels()
    + awkward_for_shortcuts()
    + on_both_routes()
    + hard_to_explain()
    + large_rectangles()
    + List.filled_by(6, seed => drawn_large_shapes(seed))
}

fn large_levels() -> List<Trial> {
  [
    Trial {
      ..impossible("an odd loop of 10,001 rooms", [closet()], ring(10_001)),
      preparing_limit: 1.5s,
    },
    impossible("a crossing, with 100 shapes", many_halls(), crossing()),
    impossible("a crossing, with wide rooms", huge_halls(), crossing()),
    impossible("a crossing, with many doors", porous_halls(), crossing()),
  ]
}

// The faster route is charged the plain search's effort, whatever it really does. These are the
// levels on which it does the most for the least charge.
fn awkward_for_shortcuts() -> List<Trial> {
  [
    impossible("three corridors of 18 by 3", [corridor(18, 3)], ring(3)),
    impossible("three corridors of 10 by 3", [corridor(10, 3)], ring(3)),
    impossible("three of 12 corridors", List.filled_by(12, i => corridor(18, 3 + i)), ring(3)),
    impossible("three corridors of 62 by 3", [corridor(62, 3, door_spacing: 4)], ring(3)),
    corridors_and_closets(),
    impossible("a crossing of corridors", [corridor(18, 3)], crossing()),
    impossible("a crossing of caves", ragged_shapes(1, 60, 16, 4, is_free: true), crossing()),
    impossible(
      "a tangle of very ragged caves",
      ragged_shapes(8, 64, 200, 8, is_free: true),
      tangle(),
    ),
    impossible("a tangle, with 32 doors", ragged_shapes(1, 27, 14, 32, is_free: false), tangle()),
    impossible(
      "a crossing, with 32 doors",
      ragged_shapes(8, 60, 16, 32, is_free: true),
      crossing(),
    ),
  ]
}

// A room with many shapes has to join two with many doors, and its first shape often does.
fn corridors_and_closets() -> Trial {
  shapes = ragged_shapes(70, 6, 50, 16, is_free: false) + [corridor(18, 3)]
  (small, long) = (Room { shapes: List.filled_by(70, i => i) }, Room { shapes: [70] })
  Trial {
    ..impossible("a tangle of corridors and closets", shapes, tangle()),
    first_rooms: [small, long, long, small, small],
  }
}

fn on_both_routes() -> List<Trial> {
  caves = ragged_shapes(60, 14, 14, 32, is_free: true)
  [
    with_one_large_room(
      "a tangle of corridors, and 56 doors",
      corridors(),
      spaced_hall(16, 16, 1),
      tangle(),
    ),
    with_one_large_room("a tangle of caves, and a hall", caves, spaced_hall(69, 69, 32), tangle()),
    with_one_large_room(
      "a crossing of caves, and 244 doors",
      caves,
      spaced_hall(118, 8, 1),
      crossing(),
    ),
  ]
}

// A failure is explained by trying loops alone. In these there are a great many that close, or very
// long ones, or a first one that's as slow as any to give up on.
fn hard_to_explain() -> List<Trial> {
  mesh = grid(12, 12).filter(pair => pair != (0, 1) and pair != (11, 23))
  [
    impossible("a mesh with a crossing", [closet()], mesh + [(0, 143), (11, 132)]),
    impossible(
      "a mesh of 100 shapes with a crossing",
      ragged_shapes(100, 20, 8, 16, is_free: true),
      mesh + [(0, 143), (11, 132)],
    ),
    impossible("an odd loop of 2,001 rooms, with a bridge", [closet()], ring(2001) + [(0, 999)]),
    impossible("two loops of three corridors", [corridor(10, 3)], ring(4) + [(0, 2)]),
    impossible("a tangle of corridors", [corridor(10, 3)], tangle()),
  ]
}

// Large shapes mustn't make giving up any slower than the tangle of corridors, which takes this.
const giving_up_limit = 550ms

// Four rooms that all lead to each other, and 30 rectangles of 65 to 94 tiles each way.
fn large_rectangles() -> List<Trial> {
  shapes = List.filled_by(30, i => {
    (width, height) = (65 + i, 94 - i)
    doors = [(3, 0), (3, height - 1), (0, 3), (width - 1, 3)].map(((x, y)) => Point { x, y })
    hall(width, height, doors)
  })

  List.filled_by(5, seed => Trial {
    ..impossible("30 large rectangles, with seed {seed}", shapes, ring(4) + [(0, 2), (1, 3)]),
    seed,
    stuck: :open_loop([0, 1, 2]),
    preparing_limit: 1s,
    searching_limit: giving_up_limit,
  })
}

// A library of halls or caves that are over 64 tiles across, in a tangle that has no floor.
fn drawn_large_shapes(seed: Int) -> Trial {
  var rng = random.new(seed)
  (count, size, door_count) = (rng.between(20, 50), rng.between(80, 150), rng.between(6, 20))
  shapes = List.filled_by(count, _ => {
    if seed % 3 == 2 { return ragged(edit rng, size, 30, door_count) }
    (width, height) = (rng.between(65, size), rng.between([65, 7][seed % 3], size))
    hall(width, height, rng.sample(door_places(hall(width, height, [])), door_count))
  })

  Trial {
    ..impossible("{count} shapes of up to {size} tiles, with {door_count} doors", shapes, tangle()),
    preparing_limit: 2s,
    searching_limit: giving_up_limit,
  }
}
