# Reviews

## 2027-01-09, after the front door
One small bug, in the time that a search takes to give up. I saw no wrong floor and no panic.

### Bug: with many large shapes, giving up takes more than a second
- **Input.** 30 plain rectangles, where shape i is 65 + i tiles wide and 94 - i high, walls
  included. Each may be turned and mirrored, and has four doors, at (3, 0), (3, height - 1), (0, 3)
  and (width - 1, 3). There are four rooms that can each have any shape, and every pair is
  connected. Call `arrange` with the default effort and any seed from 0 to 4.
- **Right answer.** `:open_loop` within a second, by rule 6 of NOTES.md. README.md says that the
  slowest searches give up after 0.6 to 0.95 s.
- **What it did.** It names the loop [0, 1, 2] after 1.4 to 1.7 s, in a built program. A loop of
  just three such rooms takes 1.1 to 1.4 s. With 100 rectangles of 65 to 100 tiles and up to 16
  doors, it took up to 1.9 s.
- **To compare.** With each shape 30 tiles smaller each way, it takes 0.1 s. This machine is a
  little slow: the slowest trial of test/in_time.sh, "a tangle of corridors", took 0.8 to 1.1 s. So
  on any machine, look for 1.5 to 2 times that trial's time.

### For the owner to decide
README.md or NOTES.md allows each of these, but they could hurt a player or a designer.
1. **The front door often can't be reached from outside.** In bench/castle.stet, with the seeds 0 to
   99, it opens on a closed space for 38 seeds if room 0 is the entrance, and for 25 if room 1 is.
   With room 0 and seed 0, that space is five tiles. The floor doesn't say so. A ring-shaped room
   can even get a door to its own courtyard, while its outer door stays shut.
2. **Some seeds have no front door.** With the castle's room 3 as the entrance, 10 of those seeds
   have none, such as seed 9. The ticket allows that, so a game has to test for it and try again.
3. **A player who can step diagonally can skip a room,** if it has doors on both sides of a corner.
   Here the room at the bottom right is the only one that's joined to the other two, and one
   step leads from one doorway to the other. The front door can be one of such a pair, and then the
   entrance is skipped. None of the demo's shapes has such doors.
   ```text
     ###
     #.#
   ###+#
   #.+.#
   #####
   ```
4. **A drawing whose floor is in pieces can cut the dungeon in two,** with no warning. The drawing
   `#####`, `+.#.+`, `#####` between two closets gives a floor on which neither can be reached from
   the other.
5. **Large blank sheets break the one-second limit even when the search is easy.** A path of 300 of
   the demo's rooms, each drawn on a sheet of 1,024 by 1,024, takes 1.4 s, or 2.7 s with no
   connections. That's 4 to 9 ns for each tile, where README.md says one or two. Sheets of 256 take
   0.1 s.

### What I tried
- 24,000 generated levels of 1 to 30 rooms, with hollow, pitted and ragged shapes, loose walls, and
  sizes and door counts on both sides of the faster route's limits. A separate program checked each
  floor, map, front door and named loop, and that more effort kept the floor.
- Most of those floors again as a known answer, on a site of just that size with tiles blocked and
  rooms pinned. None was refused. About 2% found no floor with a tenth of the default effort.
- 3,000 such levels on both routes, with four efforts each. The answers were the same.
- 2,000 dungeons with one impossible loop, with and without a site and pins. It was named in all but
  one, which had two pins and gave `:no_space`.
- Extreme seeds, efforts, pins and door positions, empty levels, 100,000 rooms, a hub of 400,
  strips and clearings on large sites, and drawings with CR LF, tabs and accents.
- README.md's three examples, from another package. They print what it shows.
