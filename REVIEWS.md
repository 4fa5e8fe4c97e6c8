# Reviews

## 2027-01-09, after the front door
One small bug, in the time that a search takes to give up. I saw no wrong floor and no panic.

### Bug: with many large shapes, giving up takes more than a second
- **Input.** 30 plain rectangles, where shape i is 65 + i tiles wide and 94 - i high, walls
  included. Each may be turned and mirrored, and has four doors, at (3, 0), (3, height - 1), (0, 3)
  and (width - 1, 3). There are four rooms that can each have any shape, and every pair is
  connected. Call `arrange` with the default effort and any seed from 0 to 4.
- **Right answer.** `:open_loop` within a second, by rule 6 of NOTES.md. README.md says that the
  slowest searches give up after 0.6 to 0.95 s.
- **What it did.** It names the loop [0, 1, 2] after 1.4 to 1.7 s, in a built program. A loop of
  just three such rooms takes 1.1 to 1.4 s. With 100 rectangles of 65 to 100 tiles and up to 16
  doors, it took up to 1.9 s.
- **To compare.** With each shape 30 tiles smaller each way, it takes 0.1 s. This machine is a
  little slow: the slowest trial of test/in_time.sh, "a tangle of corridors", took 0.8 to 1.1 s. So
  on any machine, look for 1.5 to 2 times that trial's time.

### For the owner to decide
README.md or NOTES.md allows each of these, but they could hurt a player or a designer.
1. **The front door often can't be reached from outside.** In bench/castle.stet, with the seeds 0 to
   99, it opens on a closed space for 38 seeds if room 0 is the entrance, and for 25 if room 1 is.
   With room 0 and seed 0, that space is five tiles. The floor doesn't say so. A ring-shaped room
   can even get a door to its own courtyard, while its outer door stays shut.
2. **Some seeds have no front door.** With the castle's room 3 as the entrance, 10 of those seeds
   have none, such as seed 9. The ticket allows that, so a game has to test for it and try again.
3. **A player who can step diagonally can skip a room,** if it has doors on both sides of a corner.
   Here the room at the bottom right is the only one that's joined to the other two, and one
   step leads from one doorway to the other. The front door can be one of such a pair, and then the
   entrance is skipped. None of the demo's shapes has such doors.
   ```text
     ###
     #.#
   ###+#
   #.+.#
   #####
   ```
4. **A drawing whose floor is in pieces can cut the dungeon in two,** with no warning. The drawing
   `#####`, `+.#.+`, `#####` between two closets gives a floor on which neither can be reached from
   the other.
5. **Large blank sheets break the one-second limit even when the search is easy.** A path of 300 of
   the demo's rooms, each drawn on a sheet of 1,024 by 1,024, takes 1.4 s, or 2.7 s with no
   connections. That's 4 to 9 ns for each tile, where README.md says one or two. Sheets of 256 take
   0.1 s.

### What I tried
- 24,000 generated levels of 1 to 30 rooms, with hollow, pitted and ragged shapes, loose walls, and
  sizes and door counts on both sides of the faster route's limits. A separate program checked each
  floor, map, front door and named loop, and that more effort kept the floor.
- Most of those floors again as a known answer, on a site of just that size with tiles blocked and
  rooms pinned. None was refused. About 2% found no floor with a tenth of the default effort.
- 3,000 such levels on both routes, with four efforts each. The answers were the same.
- 2,000 dungeons with one impossible loop, with and without a site and pins. It was named in all but
  one, which had two pins and gave `:no_space`.
- Extreme seeds, efforts, pins and door positions, empty levels, 100,000 rooms, a hub of 400,
  strips and clearings on large sites, and drawings with CR LF, tabs and accents.
- README.md's three examples, from another package. They print what it shows.

## 2027-01-09, a second look
Two small bugs, both in the time that `Planner.new` takes. I saw no wrong floor and no panic. The
times are from built programs on four cores. `ragged` and `door_places` are in bench/shapes.stet.

### Bug: one L-shaped hall with a door anywhere more than doubles the time to prepare
- **Input.** The library of bench/large_room.stet, which has 200 ragged shapes and a path of 60
  rooms. Add a hall of 100 by 80, walls included, with the top right 40 by 30 of its floor cut away.
  It may be turned and mirrored, and has a door at each of its 350 `door_places`. Every room may
  have it.
- **Right answer.** At most twice the time without the hall. NOTES.md promises that for one shape
  that's large or has many doors, unless it's hundreds of tiles across, and so does README.md.
- **What it did.** It took 2.4 to 2.8 times as long, such as 0.45 s against 0.19 s, by that
  benchmark's best of ten. The same hall at 110 by 110 took 2.8 to 3 times as long, or 2 to 2.2
  times if only the last room has it. The memory stayed within the rule.
- **To compare.** The benchmark's own hall with 172 doors took 1.1 times as long in those runs.

### Bug: scattered rocks on a large site add 10 s to preparing
- **Input.** 200 shapes from `ragged(edit rng, 64, 20, 16)` and the closet, and a path of four rooms
  that can each have any of them. The site is 2,048 by 2,048, with one tile in 200 blocked at
  random.
- **Right answer.** README.md says that for 200 shapes such a site adds "from 0.1 s if the site is
  mostly open to 2 s if they fit nowhere on it". NOTES.md sets no limit.
- **What it did.** `Planner.new` took 11 s, against 0.6 s with no tile blocked. With shapes of up to
  27 tiles, and one tile in 33 blocked, it took 4.7 s against 0.4 s.

### More on the last review's bug
Giving up can take over a second with small shapes too. Take 600 from
`ragged(edit rng, 27, 20, 40, is_free: false)`, and five rooms that can each have any of them, with
every pair connected. The seeds 0 to 4 took 1.4 to 1.8 s, and "a tangle of corridors" 0.9 to 1.3 s.

### For the owner to decide
1. **Only the low 64 bits of a seed count,** though `arrange` takes an i128, and README.md doesn't
   say so. In the castle, each seed k from 0 to 99 gives the same floor as 2^64 + k. A game that
   puts its world's number in the top half gets the same dungeons in every world.
2. **A room that fits in just one clearing isn't always taken there.** Take a path of 11 of the
   demo's rooms that ends in a hall of 31 by 31. The site is 2,048 by 2,048, with a rock on every
   20th tile each way, except for four in the middle. 4 of 20 seeds give `:no_space`. None does on a
   site of 500 by 500.

### What I tried
- 3,000 generated levels, with three seeds each and efforts from 3,000 to 3 million. About 1,100 had
  a floor. The answers were the same as at the commit before entrances and, with no site, the one
  before sites (rules 9 and 12, but not their speed). They were also the same on one core, with a
  planner shared by threads, with an entrance, with uneven margins on a site, and for a quarter in a
  development build.
- 12,000 more for panics and slow searches, with up to 1,500 rooms, 300 shapes, wheels, hubs and
  pins, at a fifth of the default effort. Ten of the slowest took under a second with all of it.
- Levels built from a known answer: 300 mazes of 12 to 80 closets, where 2 of 1,200 searches failed,
  and 210 loops of 4 to 24 rooms that each have one drawing with two doors, where none did.
- Rivers with one ford, islands, a pin in a corner, huge dead ends, a loop of huge rooms on a site
  that's too small, two halls joined by 1,000 closets, and 3,000 shapes in one level.
- 20,000 drawings, most with a few symbols changed, against a separate reader. Each was refused or
  drawn back as it should be.
