# rooms
This package assembles hand-drawn rooms into a dungeon, for a game that wants a new floor plan each
time it's played. You draw the rooms and say which leads to which, loops and all. Each seed then
gives a floor plan with just those doorways, or names the loop that couldn't be closed. It's quick
enough to run during a loading screen, and the same seed always gives the same floor.

## Your first floor
Make a folder for a program, and add this package to it.

```sh
stet new dungeon tool empty
cd dungeon
stet add PATH/TO/THIS/FOLDER game/rooms
```

Put this in src/main.stet. In a drawing, `.` is floor, `#` is wall, a space is outside, and `+` is
a place where a door may be opened. Shapes and rooms are known by their positions in their lists.

```stet
import game/rooms { Level, Planner, Room, Shape }

const hall = """
  ##+###+##
  #.......#
  +.......+
  #.......#
  ####+####
  """

const cell = """
  ##+##
  +...+
  ##+##
  """

fn main() {
  shapes: List<Shape> = [Shape.parse(hall), Shape.parse(cell, may_turn: true, may_mirror: true)]
  (large, any_size) = (Room { shapes: [0] }, Room { shapes: [0, 1] })
  planner = Planner.new(Level {
    shapes,
    rooms: [large, any_size, any_size, any_size, any_size],
    connections: [(0, 1), (1, 2), (2, 3), (3, 0), (2, 4)],  // A loop of four, and a dead end.
  })

  floor = planner.arrange(seed: 7)
  Console.print(floor.draw(planner.level))
}
```

Then `stet run src/main.stet` prints this map. The doors that weren't needed have become wall.

```text
  #################
  #.......#.......#####
  #.......+.......+...#
  #.......#.......#####
######+#######+####
#.......#.......#
#.......+.......#
#.......#.......#
#################
```

demo/main.stet is a larger example. In this folder, build it with
`stet build demo/main.stet -o tmp/demo`, and run `tmp/demo 2`, or any other seed.

## The calls
| Call | What it does |
|-|-|
| `Shape.parse(drawing, may_turn, may_mirror)` | Reads a drawing. It's turned or mirrored only if you allow that. |
| `Shape.from_mask(width, is_floor, doors, …)` | Makes a shape from a mask of its floor, which needs a margin of one tile for the walls. |
| `Planner.new(level)` | Checks and prepares a level. Keep the planner to make several floors. It fails with a `LevelError` for a mistake such as a room with too few doors. |
| `planner.arrange(seed, max_effort)` | Returns a `Floor`, or fails with `:open_loop(rooms)`. If the trouble is on no loop, or is the site, it fails with `:no_space(room)`. `max_effort` says how long to keep trying, and can be left out. |
| `floor.rooms[i]` | Has room i's shape, orientation and area. Its `locate(point)` says where a point of the drawing, such as a chest's, ended up. |
| `floor.doorways[i]` | Has the tile and direction of connection i's doorway. |
| `floor.front_door` | Has the front door's tile and direction, or is none. |
| `floor.tiles(level)`, `floor.draw(level)` | Return the whole map, as tiles or as text. |

A level can also have an entrance, which gets [a front door](#a-front-door), and a site, which is
[a map that it has to fit](#fitting-your-map).

A seed is an i128, and both halves count, so a game can put its world's number in the top one. It's
hashed to 64 bits unless it's from -2^63 to 2^64 - 1. In that range, a negative seed gives the same
floor as the one that's 2^64 higher.

Blank rows and columns around a drawing or a mask make no difference to how the rooms fit together,
or to a failure. A room's area and `locate` refer to the drawing as you gave it, so with no site a
margin only adds blank space around the map, and between parts that aren't connected. That
space can free a door to be the front door.

## What's proved and what's only tested
It's proved that any floor you get keeps the rules below. It isn't proved that you'll get a floor,
or how soon, or that a call ends without a panic. The proofs start from the `Shape`, so they don't
say that it's what you drew. Nor do they say that a player can cross each room, since a drawing's
floor may be in pieces. That's up to you.

**Proved of every floor that `arrange` returns** (rules.stet)
- Each connection has one doorway, and there are no other doorways. It's on a door of both rooms,
  with the first room's floor just behind it and the second's just ahead.
- No room's floor lies on another room's floor, wall or door.
- Each room has one of its own shapes, turned or mirrored only if you allowed that, and all
  that's drawn of it is on the map. With no site, so is its blank margin.
- On a site, the floor has just the site's size, and no room has anything on a blocked tile. Each
  pinned point is on its tile, and `locate` finds it there.
- A floor has a front door only if its level has an entrance. It's one of that room's drawn doors,
  and never a doorway. The room's floor is just behind it, and the tile ahead has no room and isn't
  blocked.

These hold because they're **checked on every call** (check.stet), and the check is proved to pass
exactly the floors that keep them. The search isn't proved, but a bug in it can't give you a floor
that breaks one. It would panic instead.

The choice of the front door is proved directly (entrance.stet, outdoors.stet). A player can walk
off the map from the tile ahead of it, and of the entrance's doors for which that's so, it's the
furthest south, and then the furthest west. If there's any such door, the floor has a front door.

**Proved of the map that `floor.tiles` gives** for such a floor (map_rules.stet)
- It has just the rooms' floors and walls, the doorways and any front door. Every other door is
  wall, and every blocked tile is outside.
- A step from a room's floor, even a diagonal one, meets a wall, more of that room's floor, or one
  of that room's own doorways. From the entrance, it may also meet the front door.
- A step from a doorway meets a wall, the floor of one of its two rooms, or another open door of
  one of those rooms.

So the doorways are the only ways between rooms, and the front door is the only way outside. But
**a player who can step diagonally may be able to skip a room.** If it has open doors on both sides
of a corner, one step leads from one to the other, without touching its floor.

**Proved of shapes**
- No shape has floor that touches the outside, even at a corner. Each of its `doors` leads straight
  from the floor to the outside.
- A shape has the permissions that you gave it, and offers exactly the orientations that they allow.
- Turning or mirroring a drawing keeps its tiles inside it, and as far apart as they were. `locate`
  finds where a drawn point lies on the map.

Little is proved of the search's shortcuts. The proofs cover only some of their arithmetic, such as
the tests for overlap (figure.stet, survey.stet) and the sums that are done in bytes (span.stet,
guide.stet, page.stet).

**Only tested**
- A good drawing or mask is accepted and read as it's drawn, and `floor.draw` prints the map's
  tiles.
- The bitmaps agree with a plain model.
- The search finds a floor for a small level whenever trying every place does, on a site or not.
- A bad site or pin is refused, and a room is refused just when trying every place finds none for
  it alone.
- The loop that's named is one of the level's. It's an impossible one in dungeons and meshes that
  were made to have one, with up to 150 rooms and 60 shapes. Where other rooms bridge that loop, in
  levels of up to 20 rooms, it's the shortest through the stuck room that fails alone.
- On a site, a loop that closes alone isn't named, and an impossible one is if there's room to
  reach it.
- A bad entrance is refused. A good one changes no room, doorway or failure, and no tile of the map
  but the front door's.
- A level with blank margins gets the floor or the failure that its cropped drawings do, and as
  quickly (test/margins.sh).
- Changing any bit of a seed changes the floor of a level that has many, and the seeds that the
  tests have saved still give the floors that they did.
- The same seed and level give the same floor, with or without AVX-512. The compiler also makes sure
  that the planner reads no clock or outside randomness.
- The shortcuts change no answer. The planner gives the same floor or failure as the plain one in
  plain.tests, for the same level, seed and effort, and test/both_routes.sh compares longer searches
  with and without the shortcuts. Both planners use terrain.stet to find where a shape fits on a
  site, and that's compared with a model that goes a tile at a time.
- A search ends in about a second, and 200 ragged shapes are prepared within one, or two among
  rocks. test/in_time.sh times slow levels of many kinds, and allows for a slower machine.
- Some large shapes, which [Limits](#limits) lists, at most double preparing (test/large_room.sh).

## A front door
A level may name one room as its entrance, and each floor then opens one of that room's doors to the
outside. This is the first example's level, entered by room 0.

```stet
planner = Planner.new(Level {
  shapes,
  rooms: [large, any_size, any_size, any_size, any_size],
  connections: [(0, 1), (1, 2), (2, 3), (3, 0), (2, 4)],
  entrance: 0,
})
```
```text
  #################
  #.......#.......#####
  #.......+.......+...#
  #.......#.......#####
######+#######+####
#.......#.......#
#.......+.......#
#.......#.......#
####+############
```
Here `floor.front_door` is at (4, 8), and faces south, away from the room. It isn't one of
`floor.doorways`. Naming an entrance changes nothing else about a floor or a failure.
`Planner.new` refuses one that isn't a room, with `:unknown_entrance(room)`.

A door is passed over unless a player can walk off the map from the tile straight ahead of it, by
steps to the north, south, east or west, over tiles that have nothing of any room and aren't
blocked. So the front door never opens on a closed courtyard, or on another room's wall, floor or
doorway. A door with the map's edge straight ahead counts. Of those that are left, the front door is
the furthest south, and then the furthest west.
- **If no door is left, you still get the floor,** and `floor.front_door` is none. The search
  doesn't try to keep a door free. For the great hall of an 18-room castle (bench/castle.stet),
  which is on two loops, that happens for 7 seeds in 200.
- **On a site, leave a way in.** One that's blocked all along its edge never has a front door.

## Fitting your map
A level may have a site of up to 2,048 tiles each way, with any tiles blocked. On a site, a room may
have a pin, which puts a point of its floor on a given tile. This is the first example's level, with
a lake in the top left corner, and the stairs in room 4 pinned to (2, 7). It also has to import
`Pin`, `Point` and `Site`.

```stet
lake = List.filled_by(18, i => Point { x: i % 6, y: i / 6 })

// Where the stairs are in the drawing of each shape that the room lists.
stairs = Map.of_pairs([(0, Point { x: 4, y: 2 }), (1, Point { x: 2, y: 1 })])
planner = Planner.new(Level {
  shapes,
  rooms: [large, any_size, any_size, any_size, any_size],
  connections: [(0, 1), (1, 2), (2, 3), (3, 0), (2, 4)],
  site: Site { width: 24, height: 10, blocked: lake },
  pins: [Pin { room: 4, at: Point { x: 2, y: 7 }, points: stairs }],
})
```
```text

      #################
      #.......#.......#
      #.......+.......#
      #.......#.......#
    ######+#######+####
#####.......#.......#
#...+.......+.......#
#####.......#.......#
    #################
```
- The floor has just the site's size, and counts from its top left tile. Blocked tiles are outside.
- Only what's drawn has to be on open tiles. A drawing's blank corners and margins may lie over
  blocked ones or hang off the site, so a room's area can reach past the edge.
- Parts that aren't connected may lie anywhere on the site, and share walls.
- A shape that has no place is passed over. `Planner.new` refuses a room that has no place even
  alone, with `:no_place(room)`, and has other errors for a bad site or pin.

## When there's no floor
A failure means that the effort ran out, and not that there's no floor. Another seed or more effort
may find one, and more doors or shapes help most. If the effort runs out before the search has
reached an impossible loop, it names the obstacle that it had got to instead.

Where several loops run through the room that the search is stuck on, it tries each of them alone,
shortest first, and names the first that fails again. If none does, it names the one that it was
closing. That takes up to a quarter more effort than you allowed, and isn't always right:
- A loop that's only hard to close can be named. Its trial had at least an eighth of your effort.
- No more loops are tried once an eighth has gone on those that close. So a long loop in a mesh
  may never be reached. At the default effort, no loop of more than about 3,400 rooms is tried.
- Only loops through that one room are tried, and only one at a time. If each closes but they can't
  close together, the one that's named closes by itself.

On a site, a loop is named only if it also fails when it's tried alone, without the site or the
pins, and with the shapes that didn't fit. That uses the same extra quarter of effort, and has the
limits above. Any other failure is `:no_space`, for the room that the search was stuck on. So:
- A loop that's only hard to close can still be named.
- An impossible loop gives `:no_space` if the site stops the search before it gets there, or if the
  loop is never tried. So do loops that each close, but can't close together. If a much larger site
  doesn't help, try the level with none.
- The room that's named needn't be at fault. A pin or a large room elsewhere may have taken its
  space.

## Limits
The times here were measured on four cores, and depend on the machine.

### Searching
A typical level of 80 to 150 rooms and 60 shapes takes about 4 ms to prepare, and 7 ms to arrange.

With the default effort, a search gives up within about a second, including the loops that it tries
alone. That's a measured figure, and not a deadline. The slowest level that we know of, five
corridors with one pin, gives up in 0.85 to 1.3 s.

Checking a finished floor isn't counted as effort, and takes a few nanoseconds for each tile of the
rectangle around each room's walls. Nor is the walk to the front door, which is always finished,
even if that takes a level past the second. It usually takes microseconds, but a maze that fills the
largest site adds up to 0.2 s, and rooms with hundreds of separate stretches of wall in each row
could add more.

The default effort suits a few hundred rooms of an ordinary size. In a level that's crowded with
loops and branches, 19 seeds in 20 found a floor with 300 rooms, and only 2 with 1,000. Rooms that
are hundreds of tiles across can use it up in 10 ms, so give those more.

`floor.tiles` covers the floor's whole rectangle, which for a path of 10,000 rooms can be a billion
tiles.

### Tight sites and pins
Seeds start to fail once the rooms have to cover about three fifths of a site's open tiles, or four
fifths for a small level. bench/sites.stet tried 100 seeds for each of these, with the demo's shapes
and the default effort.

| Level | Site | Open tiles covered | Floors found |
|-|-|-:|-:|
| 18 rooms with three loops | 30 by 30 | 78% | 100 |
| The same | 27 by 27 | 83% | 86 |
| The same | 25 by 25 | 86% | 4 |
| 100 rooms | 90 by 90 | 56% | 99 |
| The same | 80 by 80 | 66% | 84 |
| The same | 70 by 70 | 76% | 17 |

Pins make floors rarer too. A path between two is steered in a straight line, so it may not be found
if it has to be stretched to nearly its full length, or go a long way around a lake. With every
other room of 40 to 60 pinned, about half of the seeds fail. Nothing steers a large room toward the
one clearing that it fits in, so on a very large site some seeds miss that too.

### Preparing
**Nothing limits `Planner.new`,** so time it for a level with many shapes. It doesn't depend on the
seed. Its time and memory grow with the square of the number of shapes that can be neighbors, and of
their doors. It's quickest for the first 2,048 shapes that are at most 64 tiles across and have at
most 32 doors. A shape that no room lists adds next to nothing.

The shapes in this table may be turned and mirrored, and any can be next to any other. Preparing
uses several cores, and on just one it takes over three times as long.

| Shapes | Time | Memory |
|-|-:|-:|
| 100 ragged ones, up to 27 tiles across, with 8 to 24 doors | 0.05 s | 85 MB |
| 200 of those | 0.17 s | 230 to 320 MB |
| 400 of those | 0.8 s | 1.3 GB |
| 200 that are up to 64 tiles across, with 32 doors | 0.6 s | 1 GB |
| 200 that are up to 27 tiles across, with 40 doors | 3 s | 1.1 GB |

One shape that's over 64 tiles across, or has over 32 doors, usually adds little. It's tested that
each of these at most doubles the time and the memory of preparing 200 ragged shapes:
- A hall of 70 by 20, with 4 doors or with 172.
- A room of 12 by 12 with 40 doors, or a tower of 9 by 65 with 18.
- A ragged cavern of up to 110 tiles across with 24 doors, or a cave of up to 40 with 60.

That isn't true of every shape. An L-shaped hall of 100 by 80 with 350 doors makes preparing them
2.5 to 3 times as long, and a hall of 300 by 200 takes about half as much memory again.

A site adds the time to find where each shape fits. For the largest, that's up to 0.1 s with nine
shapes, and at most 2 s with 200 like those in the table, wherever the blocked tiles are. Preparing
also grows with the square of the rooms in one cluster of loops, and takes half a second for a loop
of 10,000.

## How it works
For each pair of shapes, in each permitted orientation, a bitmap holds the offsets at which their
doors meet with no overlap (catalog.stet). Rooms are placed loops first (order.stet), and a room's
candidates are the intersection of its placed neighbors' bitmaps (placer.stet, anchors.stet). Long
loops are steered back to their start (guide.stet). When nothing fits, the search takes back the
room that's cheapest to move, and reaches further back if that keeps failing (search.stet,
blame.stet). Each piece of work is charged some effort (charges.stet), and the search gives up when
that runs out (budget.stet).

On a site, each spot is also tested against a bitmap of the blocked tiles (terrain.stet) and against
its room's pin (plot.stet). Pinned rooms are placed first, and a path between two of them is treated
as a loop (graph.stet). A part with no pin starts from a random place where its first room fits
(terrain.stet, shadows.stet).

The front door is chosen last, from the rooms as they lie (entrance.stet). The way out from each
door is looked for a whole gap of a row at a time, and only in the rows that it leads to
(outdoors.stet).

Only the shapes that some room can have are prepared. Those that are at most 64 tiles across and
have at most 32 doors go in the atlas, up to 2,048 of them. That's the faster route. A pair that
has any other shape goes in join_table.stet, whose bitmaps keep only the rows that aren't empty
(offsets.stet). The atlas allows these shortcuts, and route.stet chooses which to use for a room:
- Poses that differ only by turning both rooms share a bitmap, and its set bits are also listed as
  bytes (page.stet, draft.stet, atlas.stet).
- With no site, the spots beside one room are tested 64 at a time (survey.stet, lineup.stet).
- Two rooms' bitmaps are intersected only at the offsets that a pair of doors proposes
  (bridges.stet, span.stet). The effort of that is counted only when it could matter (debts.stet).
- These shortcuts can do more work than they're charged effort for, so the search counts that work,
  and does without them while it's ahead of the effort (placer.stet).

The tests share their shapes and levels with the benchmarks, so most of those are in bench/, and the
rest are in samples.tests. The timed levels are in bench/trials/. plain.tests, model.tests and the
spec functions repeat the code's logic on purpose, so keep them apart from it. NOTES.md has the
rules that a change has to keep. To check one, run `stet prove --thorough`, and then
`stet test --thorough --scripts`.
