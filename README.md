# rooms
Assembles hand-drawn rooms into a dungeon. You draw the rooms and say which leads to which, loops
and all. Each seed then gives a new floor plan, or names the loop that couldn't be closed.

Add it to your program with `stet add PATH/TO/THIS/FOLDER game/rooms`.

```stet
import game/rooms { Level, Planner, Room, Shape }

const hall = """
  ##+###+##
  #.......#
  +.......+
  #.......#
  ####+####
  """

const cell = """
  ##+##
  +...+
  ##+##
  """

fn main() {
  shapes: List<Shape> = [Shape.parse(hall), Shape.parse(cell, may_turn: true, may_mirror: true)]
  (large, any_size) = (Room { shapes: [0] }, Room { shapes: [0, 1] })
  planner = Planner.new(Level {
    shapes,
    rooms: [large, any_size, any_size, any_size, any_size],
    connections: [(0, 1), (1, 2), (2, 3), (3, 0), (2, 4)],  // A loop of four, and a dead end.
  })

  floor = planner.arrange(seed: 7)
  Console.print(floor.draw(planner.level))
}
```
```text
  #################
  #.......#.......#####
  #.......+.......+...#
  #.......#.......#####
######+#######+####
#.......#.......#
#.......+.......#
#.......#.......#
#################
```
demo/main.stet is a larger example. Build it with `stet build demo/main.stet -o tmp/demo`, and run
`tmp/demo 2`, or any other seed.

## Using it
| Call | What it does |
|-|-|
| `Shape.parse(drawing, may_turn, may_mirror)` | Reads a drawing: `.` is floor, `#` is wall, a space is outside, and `+` is a place where a door may be opened. Both permissions are off by default. |
| `Shape.from_mask(width, is_floor, doors, …)` | The same from a mask of the floor, with a margin of one tile for the walls. |
| `Planner.new(level)` | Checks the level and computes its bitmaps. Keep it to make several floors. It fails with a `LevelError` for a mistake such as a room with too few doors. |
| `planner.arrange(seed, max_effort)` | Returns a `Floor`, or fails with `:open_loop(rooms)`. If the trouble is on no loop, it fails with `:no_space(room)`. |
| `floor.rooms[i]` | Room i's shape, orientation and area. Its `locate(point)` says where a point of the drawing, such as a chest's, ended up. |
| `floor.doorways[i]` | The tile and direction of connection i's doorway. |
| `floor.tiles(level)`, `floor.draw(level)` | The whole map, as tiles or as text. Doors that weren't used are wall. |

A failure means that the effort ran out, and not that there's no floor. Another seed or more effort
may find one, and more doors or shapes help most.

## How it works
For each pair of shapes, in each permitted orientation, a bitmap holds the offsets at which their
doors meet with no overlap (catalog.stet). Rooms are placed loops first (order.stet), and a room's
candidates are the intersection of its placed neighbors' bitmaps (search.stet). Long loops are
steered back to their start (guide.stet). When nothing fits, the search takes back the room that's
cheapest to move, and reaches further back if that keeps failing (blame.stet).

That's done by a faster route, with the same answers, if every shape of the level is at most 64 tiles
across and has at most 32 doors, and there are at most 2,048 shapes. Other levels use
join_table.stet.
- Poses that differ only by turning both rooms share a bitmap, and its set bits are also listed as
  bytes (page.stet, draft.stet, atlas.stet).
- The spots beside one room are tested 64 at a time (survey.stet, lineup.stet).
- Two rooms' bitmaps are intersected only at the offsets that a pair of doors proposes
  (bridges.stet, span.stet). The effort of that is counted only when it could matter (debts.stet).

## Speed
bench/run.stet plays a game of 20 levels, with 60 shapes and 80 to 150 rooms in each, and arranges
each level for 10 seeds. It takes 2.0 s and 12 MB: 4 ms to prepare a level, 7 ms on average to find a
floor, and 25 ms to give up. That's on four cores with AVX-512. On one core it takes 2.2 s, and with
only AVX2 about a fifth longer.

These are from bench/main.stet, with nine shapes that may be turned and mirrored, the default effort
and 20 seeds. `Planner.new` takes under a millisecond for each.

| Level | Floors found | Median | Slowest |
|-|-:|-:|-:|
| 30 rooms, crowded with loops and branches | 20 | 0.1 ms | 0.5 ms |
| The same with 100 rooms | 20 | 1.3 ms | 6 ms |
| The same with 300 rooms | 19 | 11 ms | 85 ms |
| The same with 1,000 rooms | 2 | 78 ms | 84 ms |
| One loop of 200 rooms | 20 | 0.5 ms | 8 ms |
| A grid of 7 by 7 rooms, with 36 loops | 20 | 1.3 ms | 7 ms |

With the default effort, every search that we timed ended within a second. `max_effort` doesn't
cover `Planner.new`, which grows with the square of the number of shapes, and of the rooms in one
cluster of loops. It takes 10 ms for 100 shapes on the faster route, and about ten times that off
it, and half a second for a loop of 10,000 rooms.

## What's proved and what's tested
**Proved**
- The orientations that a shape offers are exactly those that you permitted.
- Turning or mirroring a drawing keeps its tiles inside it, and as far apart as they were.
- A floor is never returned unless it has passed the check below.

**Checked on every call,** against the drawn tiles and not the bitmaps. A bug in the search would be
a panic, and not a broken floor. The check itself is only tested.
- Each connection has one doorway, on a door of both its rooms, and there are no other doorways.
- No room's floor lies on another room's floor or wall.
- Each room has one of its own shapes, in a permitted orientation.

**Only tested**
- The bitmaps and the finished map agree with a plain model, and the map has no other openings.
- The search finds a floor for a small level whenever trying every place does.
- The loop that's named is one of the level's, and in hand-made cases it's the impossible one.
- The same seed and level give the same floor. The compiler also makes sure that the planner reads
  no clock or outside randomness.
- The planner gives the same floor or failure as the plain one in plain.tests, for the same level,
  seed and effort. The benchmark's game still has the answers that it had before it was tuned.
- The search ends in time, on levels of up to 10,000 rooms (test/in_time.stet).
