# rooms
Assembles hand-drawn rooms into a dungeon. You draw the rooms and say which leads to which, loops
and all. Each seed then gives a new floor plan, or names the loop that couldn't be closed.

Add it to your program with `stet add PATH/TO/THIS/FOLDER game/rooms`.

```stet
import game/rooms { Level, Planner, Room, Shape }

const hall = """
  ##+###+##
  #.......#
  +.......+
  #.......#
  ####+####
  """

const cell = """
  ##+##
  +...+
  ##+##
  """

fn main() {
  shapes: List<Shape> = [Shape.parse(hall), Shape.parse(cell, may_turn: true, may_mirror: true)]
  (large, any_size) = (Room { shapes: [0] }, Room { shapes: [0, 1] })
  planner = Planner.new(Level {
    shapes,
    rooms: [large, any_size, any_size, any_size, any_size],
    connections: [(0, 1), (1, 2), (2, 3), (3, 0), (2, 4)],  // A loop of four, and a dead end.
  })

  floor = planner.arrange(seed: 7)
  Console.print(floor.draw(planner.level))
}
```
```text
  #################
  #.......#.......#####
  #.......+.......+...#
  #.......#.......#####
######+#######+####
#.......#.......#
#.......+.......#
#.......#.......#
#################
```
demo/main.stet is a larger example. Build it with `stet build demo/main.stet -o tmp/demo`, and run
`tmp/demo 2`, or any other seed.

## Using it
| Call | What it does |
|-|-|
| `Shape.parse(drawing, may_turn, may_mirror)` | Reads a drawing: `.` is floor, `#` is wall, a space is outside, and `+` is a place where a door may be opened. Both permissions are off by default. |
| `Shape.from_mask(width, is_floor, doors, …)` | The same from a mask of the floor, with a margin of one tile for the walls. |
| `Planner.new(level)` | Checks the level and computes its bitmaps. Keep it to make several floors. It fails with a `LevelError` for a mistake such as a room with too few doors. |
| `planner.arrange(seed, max_effort)` | Returns a `Floor`, or fails with `:open_loop(rooms)`. If the trouble is on no loop, or is the site, it fails with `:no_space(room)`. |
| `floor.rooms[i]` | Room i's shape, orientation and area. Its `locate(point)` says where a point of the drawing, such as a chest's, ended up. |
| `floor.doorways[i]` | The tile and direction of connection i's doorway. |
| `floor.front_door` | The front door's tile and direction, or none. |
| `floor.tiles(level)`, `floor.draw(level)` | The whole map, as tiles or as text. Doors that weren't used are wall. |

A seed is an i128, and both halves count, so a game can put its world's number in the top one. It's
hashed to 64 bits unless it's from -2^63 to 2^64 - 1. In that range, a negative seed gives the same
floor as the one that's 2^64 higher.

A failure means that the effort ran out, and not that there's no floor. Another seed or more effort
may find one, and more doors or shapes help most. If the effort runs out before the search has
reached an impossible loop, it names the obstacle that it had got to instead.

Where several loops run through the room that the search is stuck on, it tries each of them alone,
shortest first, and names the first that fails again. If none does, it names the one that it was
closing. That takes up to a quarter more effort than you allowed, and isn't always right:
- A loop that's only hard to close can be named. Its trial had at least an eighth of your effort.
- No more loops are tried once an eighth has gone on those that close. So a long loop in a mesh
  may never be reached. At the default effort, no loop of more than about 3,400 rooms is tried.
- Only loops through that one room are tried, and only one at a time. If each closes but they can't
  close together, the one that's named closes by itself.

Blank rows and columns around a drawing or a mask make no difference to how the rooms fit together,
or to a failure. A room's area and `locate` refer to the drawing as you gave it, so with no site a
margin only adds blank space around the map, and between parts that aren't connected. That
space can free a door to be the front door.

## A front door
A level may name one room as its entrance, and each floor then opens one of that room's doors to the
outside. This is the level above, entered by room 0.

```stet
planner = Planner.new(Level {
  shapes,
  rooms: [large, any_size, any_size, any_size, any_size],
  connections: [(0, 1), (1, 2), (2, 3), (3, 0), (2, 4)],
  entrance: 0,
})
```
```text
  #################
  #.......#.......#####
  #.......+.......+...#
  #.......#.......#####
######+#######+####
#.......#.......#
#.......+.......#
#.......#.......#
####+############
```
Here `floor.front_door` is at (4, 8), and faces south, away from the room. It isn't one of
`floor.doorways`. Naming an entrance changes nothing else about a floor or a failure.
`Planner.new` refuses one that isn't a room, with `:unknown_entrance(room)`.

A door is passed over unless a player can walk off the map from the tile straight ahead of it, by
steps to the north, south, east or west, over tiles that have nothing of any room and aren't
blocked. So the front door never opens on a closed courtyard, or on another room's wall, floor or
doorway. A door with the map's edge straight ahead counts. Of those that are left, the front door is
the furthest south, and then the furthest west.
- **If no door is left, you still get the floor,** and `floor.front_door` is none. The search
  doesn't try to keep a door free. In the castle of bench/castle.stet, that happens for 7 seeds in
  200 if the entrance is the great hall, which is on two loops.
- **On a site, leave a way in.** One that's blocked all along its edge never has a front door.

## Fitting your map
A level may have a site of up to 2,048 tiles each way, with any tiles blocked. On a site, a room may
have a pin, which puts a point of its floor on a given tile. This is the level above, with a lake in
the top left corner, and the stairs in room 4 pinned to (2, 7). It also imports `Pin`, `Point` and
`Site`.

```stet
lake = List.filled_by(18, i => Point { x: i % 6, y: i / 6 })

// Where the stairs are in the drawing of each shape that the room lists.
stairs = Map.of_pairs([(0, Point { x: 4, y: 2 }), (1, Point { x: 2, y: 1 })])
planner = Planner.new(Level {
  shapes,
  rooms: [large, any_size, any_size, any_size, any_size],
  connections: [(0, 1), (1, 2), (2, 3), (3, 0), (2, 4)],
  site: Site { width: 24, height: 10, blocked: lake },
  pins: [Pin { room: 4, at: Point { x: 2, y: 7 }, points: stairs }],
})
```
```text

      #################
      #.......#.......#
      #.......+.......#
      #.......#.......#
    ######+#######+####
#####.......#.......#
#...+.......+.......#
#####.......#.......#
    #################
```
- The floor has just the site's size, and counts from its top left tile. Blocked tiles are outside.
- Only what's drawn has to be on open tiles. A drawing's blank corners and margins may lie over
  blocked ones or hang off the site, so a room's area can reach past the edge.
- Parts that aren't connected may lie anywhere on the site, and share walls.
- A shape that has no place is passed over. `Planner.new` refuses a room that has no place even
  alone, with `:no_place(room)`, and has other errors for a bad site or pin.

Seeds start to fail once the rooms have to cover about three fifths of the open tiles, or four
fifths for a small level. These are from bench/sites.stet, with the demo's shapes, the default
effort and 100 seeds. The castle has 18 rooms and three loops.

| Level | Site | Floors found | Open tiles covered | Median |
|-|-|-:|-:|-:|
| The castle | 80 by 25 | 100 | 41% | 0.8 ms |
| The castle | 80 by 18 | 100 | 55% | 1.9 ms |
| The castle | 80 by 13 | 100 | 69% | 4.9 ms |
| The castle | 36 by 36 | 100 | 61% | 1.1 ms |
| The castle | 30 by 30 | 100 | 78% | 12 ms |
| The castle | 27 by 27 | 86 | 83% | 112 ms |
| The castle | 25 by 25 | 4 | 86% | 372 ms |
| The castle, with a lake and two pins | 60 by 40 | 100 | 36% | 14 ms |
| 100 rooms | 120 by 120 | 100 | 34% | 14 ms |
| 100 rooms | 90 by 90 | 99 | 56% | 39 ms |
| 100 rooms | 80 by 80 | 84 | 66% | 122 ms |
| 100 rooms | 75 by 75 | 44 | 72% | 342 ms |
| 100 rooms | 70 by 70 | 17 | 76% | 366 ms |

Pins make floors rarer too. A path between two is steered in a straight line, so it may not be found
if it has to be stretched to nearly its full length, or go a long way around a lake. With every
other room of 40 to 60 pinned, about half of the seeds fail.

On a site, a loop is named only if it also fails when it's tried alone, without the site or the
pins, and with the shapes that didn't fit. That uses the same extra quarter of effort, and has the
limits above. Any other failure is `:no_space`, for the room that the search was stuck on. So:
- A loop that's only hard to close can still be named.
- An impossible loop gives `:no_space` if the site stops the search before it gets there, or if the
  loop is never tried. So do loops that each close, but can't close together. If a much larger site
  doesn't help, try the level with none.
- The room that's named needn't be at fault. A pin or a large room elsewhere may have taken its
  space.

## How it works
For each pair of shapes, in each permitted orientation, a bitmap holds the offsets at which their
doors meet with no overlap (catalog.stet). Rooms are placed loops first (order.stet), and a room's
candidates are the intersection of its placed neighbors' bitmaps (placer.stet). Long loops are
steered back to their start (guide.stet). When nothing fits, the search takes back the room that's
cheapest to move, and reaches further back if that keeps failing (blame.stet).

On a site, each spot is also tested against a bitmap of the blocked tiles (terrain.stet) and against
its room's pin (plot.stet). Pinned rooms are placed first, and a path between two of them is treated
as a loop (graph.stet). A part with no pin starts from a random place where its first room fits.
Those are found a thousand at a time (shadows.stet).

The front door is chosen last, from the rooms as they lie (entrance.stet). The way out from each
door is looked for a whole gap of a row at a time, and only in the rows that it leads to
(outdoors.stet).

Only the shapes that some room can have are prepared. Those that are at most 64 tiles across and
have at most 32 doors take a faster route, with the same answers, up to 2,048 of them. A pair that
has any other shape uses join_table.stet, whose bitmaps keep only the rows that aren't empty
(offsets.stet), and the search does without the shortcuts below where it meets one.
- Poses that differ only by turning both rooms share a bitmap, and its set bits are also listed as
  bytes (page.stet, draft.stet, atlas.stet).
- With no site, the spots beside one room are tested 64 at a time (survey.stet, lineup.stet).
- Two rooms' bitmaps are intersected only at the offsets that a pair of doors proposes
  (bridges.stet, span.stet). The effort of that is counted only when it could matter (debts.stet).
- These shortcuts can do more work than they're charged effort for, so the search counts that work,
  and does without them while it's ahead of the effort (placer.stet).

## Speed
bench/run.stet plays a game of 20 levels, with 60 shapes and 80 to 150 rooms in each, and arranges
each level for 10 seeds. It takes 2.0 s and 12 MB: 4 ms to prepare a level, 7 ms on average to find
a floor, and 25 ms to give up. That's on four cores with AVX-512. On one core it takes 2.2 s, and
with only AVX2 about a fifth longer.

These are from bench/main.stet, with nine shapes that may be turned and mirrored, the default effort
and 20 seeds. `Planner.new` takes under a millisecond for each.

| Level | Floors found | Median | Slowest |
|-|-:|-:|-:|
| 30 rooms, crowded with loops and branches | 20 | 0.1 ms | 0.5 ms |
| The same with 100 rooms | 20 | 1.3 ms | 6 ms |
| The same with 300 rooms | 19 | 11 ms | 85 ms |
| The same with 1,000 rooms | 2 | 78 ms | 84 ms |
| One loop of 200 rooms | 20 | 0.5 ms | 8 ms |
| A grid of 7 by 7 rooms, with 36 loops | 20 | 1.3 ms | 7 ms |

With the default effort, a search gives up within about a second, including the loops that it tries
alone. That's a measured figure that depends on the machine. The slowest level that we know of, five
corridors with one pin, gives up in 0.85 to 1.3 s. The walk to the front door is always finished,
even if that takes a level past the second.

The check of a finished floor isn't counted as effort. It takes two or three nanoseconds for each
tile of the rectangle around each room's walls, and 10 to 15 ns for each blocked tile of a site. A
blank margin takes no time. Nor is choosing a front door counted, which adds a few microseconds for
the castle. It takes longer the more walls and rocks there are in the rows that a walk from a door
leads to. It added 0.1 s for a closed courtyard 100,000 tiles across, and 0.1 to 0.2 s for a maze
that fills the largest site.

The default effort suits a few hundred rooms of an ordinary size. Rooms that are hundreds of tiles
across can use it up in 10 ms, so give those more. `floor.tiles` covers the floor's whole rectangle,
which for a path of 10,000 rooms can be a billion tiles.

**Nothing limits `Planner.new`,** so time it for a level with many shapes. It doesn't depend on the
seed. Its time and memory grow with the square of the number of shapes that can be neighbors, and of
their doors. These shapes may be turned and mirrored, and any can be next to any other:

| Shapes | Time | Memory |
|-|-:|-:|
| 100 ragged ones, up to 27 tiles across, with 8 to 24 doors | 0.05 s | 85 MB |
| 200 of those | 0.17 s | 230 to 320 MB |
| 400 of those | 0.8 s | 1.3 GB |
| 200 that are up to 64 tiles across, with 32 doors | 0.6 s | 1 GB |
| 200 that are up to 27 tiles across, with 40 doors, and so off the faster route | 3 s | 1.1 GB |

A shape that's off the faster route costs only its own pairs. Beside 200 ragged shapes, a hall of 70
by 20 or a room with 40 doors adds under a tenth to the time and the memory. A huge one adds more:
at 300 by 200, the memory is about half as much again. A shape that no room has adds nothing.

A site adds the time to find where each shape fits. That's under a millisecond for the castle's. At
2,048 by 2,048 it's up to 0.1 s for nine shapes, and at most 2 s for 200 like those in the table,
wherever the blocked tiles are. It's slowest among scattered rocks that they nearly fit between,
which add about 0.4 s.

On one core, preparing takes over three times as long as that. It also grows with the square of the
rooms in one cluster of loops, and takes half a second for a loop of 10,000.

## What's proved and what's tested
The proofs say that any floor you get keeps the rules below. They don't say:
- That you'll get a floor, that a failure names the right loop or room, or that a call ends without
  a panic. Those are only tested.
- That a shape is what you drew. The proofs start from the `Shape`, and reading it is only tested.
- That a player can walk everywhere indoors. A room's floor may be in pieces.

**Proved of every floor that `arrange` returns** (rules.stet)
- Each connection has one doorway, and there are no other doorways. It's on a door of both rooms,
  with the first room's floor just behind it and the second's just ahead.
- No room's floor lies on another room's floor, wall or door.
- Each room has one of its own shapes, turned or mirrored only if you allowed that, and all
  that's drawn of it is on the map. With no site, so is its blank margin.
- On a site, the floor has just the site's size, and no room has anything on a blocked tile. Each
  pinned point is on its tile, and `locate` finds it there.
- A floor has a front door only if its level has an entrance. It's one of that room's drawn doors,
  and never a doorway. The room's floor is just behind it, and the tile ahead has no room and isn't
  blocked.

These hold because they're **checked on every call** (check.stet), and the check is proved to pass
exactly the floors that keep them. The search isn't proved, but a bug in it can't give you a floor
that breaks one. It would panic instead.

The choice of the front door is proved directly (entrance.stet, outdoors.stet). A player can walk
off the map from the tile ahead of it, and of the entrance's doors for which that's so, it's the
furthest south, and then the furthest west. If there's any such door, the floor has a front door.

**Proved of the map that `floor.tiles` gives** for such a floor (map_rules.stet)
- It has just the rooms' floors and walls, the doorways and any front door. Every other door is
  wall, and every blocked tile is outside.
- A step from a room's floor, even a diagonal one, meets a wall, more of that room's floor, or one
  of that room's own doorways. From the entrance, it may also meet the front door.
- A step from a doorway meets a wall, the floor of one of its two rooms, or another open door of
  one of those rooms.

So the doorways are the only ways between rooms, and the front door is the only way outside. But
**a player who can step diagonally may be able to skip a room.** If it has open doors on both sides
of a corner, one step leads from one to the other, without touching its floor.

**Proved of shapes**
- No shape has floor that touches the outside, even at a corner. Each of its `doors` leads straight
  from the floor to the outside.
- A shape has the permissions that you gave it, and offers exactly the orientations that they allow.
- Turning or mirroring a drawing keeps its tiles inside it, and as far apart as they were. `locate`
  finds where a drawn point lies on the map.

**Proved of the faster route:** only some of its arithmetic, such as its tests for overlap
(figure.stet, survey.stet) and the sums that it does in bytes (span.stet, guide.stet, page.stet).
That it gives the same answers as the slower route is only tested.

**Only tested**
- A good drawing or mask is accepted and read as it's drawn, and `floor.draw` prints the map's
  tiles.
- The bitmaps agree with a plain model.
- The search finds a floor for a small level whenever trying every place does, on a site or not.
- A bad site or pin is refused, and a room is refused just when trying every place finds none for
  it alone.
- The loop that's named is one of the level's. It's an impossible one in dungeons and meshes that
  were made to have one, with up to 150 rooms and 60 shapes. Where other rooms bridge that loop, in
  levels of up to 20 rooms, it's the shortest through the stuck room that fails alone.
- On a site, a loop that closes alone isn't named, and an impossible one is if there's room to
  reach it.
- A bad entrance is refused. A good one changes no room, doorway or failure, and no tile of the map
  but the front door's.
- A level with blank margins gets the floor or the failure that its cropped drawings do, and as
  quickly (test/margins.sh).
- Changing any bit of a seed changes the floor of a level that has many. The seeds from -2^63 to
  2^64 - 1 give the castle the floors that they did before the top half counted.
- The same seed and level give the same floor, with or without AVX-512. The compiler also makes sure
  that the planner reads no clock or outside randomness.
- The planner gives the same floor or failure as the plain one in plain.tests, for the same level,
  seed and effort, on either side of the faster route's limits or on both. test/both_routes.sh
  compares longer searches, and the benchmark's game still has the floors that it had before it was
  tuned, and before there were sites. Both planners use terrain.stet, which is compared with a plain
  model.
- A search ends in about a second, and 200 ragged shapes are prepared within one, or two among rocks.
  test/in_time.sh times the slowest kinds of level that we know of, and allows for a slower machine.
- Each of these at most doubles the time and the memory of preparing 200 ragged shapes
  (test/large_room.sh): a hall of 70 by 20 with 4 or 172 doors, a room of 12 by 12 with 40, a tower
  of 9 by 65, a cavern up to 110 tiles across with 24 doors, and a cave up to 40 across with 60.
  Not every shape does. An L-shaped hall of 100 by 80 with 350 doors makes it 2.5 to 3 times as
  long.
