# Notes

## Open questions about the spec
- **Is a second a hard limit for a level that already took nearly all of it?** The walk to the front
  door has to be finished, whatever it takes, since rule 13 comes first here. In the worst levels
  that we tried, which are a maze that fills the largest site and 60,000 large rooms side by side,
  arranging takes up to 0.2 s longer than it did without the walk. Rooms with hundreds of separate
  stretches of wall in each row could cost more.

## Rules that must always hold
1. Every connection that I asked for is a pair of aligned doors.
2. No doorway is opened that I didn't ask for, and there's no other way from one room to another.
3. No room's floor lies on another room's floor or wall.
4. A room has one of the shapes that I gave it, turned or mirrored only if I allowed that.
5. The same seed and inputs always give the same floor.
6. The search ends during a loading screen, with a floor, the loop that it couldn't close or the
   room that had no space. With the default effort that's within a second, including the time to
   explain a failure or to choose the front door.
7. A blank margin never changes how the rooms fit together, or which failure I get, and doesn't slow
   `arrange`.
8. On a site, nothing of any room is off the site or on a blocked tile, and every pinned point is
   on its tile.
9. A level with no site gets the floor or failure that it did before there were sites, from each
   effort and each seed from -2^63 to 2^64 - 1, and as fast, apart from any front door.
10. The front door is one of the entrance's own drawn doors, and is never a connection's doorway.
11. Naming an entrance never moves a room or a doorway, or changes a failure. At most one tile of
    the map differs.
12. A level with no entrance gets the floor or failure that it did before there were entrances, from
    each of those seeds, and has no front door.
13. A player can always walk from off the map to the front door, and a floor has one whenever a
    spare door of the entrance allows that. The player steps north, south, east or west, over tiles
    that have nothing of any room and aren't blocked.
14. A door that faces another room's floor or doorway is never the front door.
15. Both halves of a seed count.

## Other rules
- A wall is one tile thick, and neighbors may share it. Two doors are aligned when they're the same
  tile and face each other.
- Effort is counted in steps, and never by the clock, so a seed's answer doesn't depend on the
  machine.
- No level is refused for being slow to prepare.
- One large shape, or one with many doors, at most doubles the time and memory of preparing a large
  library, unless it's hundreds of tiles across. A shape that no room lists adds next to nothing.
- A failure isn't a proof that there's no floor.
- A speed-up leaves each seed its floor. So a shortcut is charged the effort of the work that it
  skips, and a search gives up just where it would have without it.
- A drawing is refused if its floor touches the outside, even at a corner.
- A door has floor on just one side, and the outside straight ahead.
- A run of `+` is several places for a door. A doorway is always one tile wide.
- A drawing's floor may be in several pieces. Whether a player can cross a room is up to its
  designer.
- Mirroring is from left to right, and comes before turning. Without `may_turn`, there's no flip
  from top to bottom.
- A connection has no direction. One that's repeated, or leads from a room to itself, is refused.
- A shape with fewer doors than its room has connections is passed over. Listing a shape twice for
  a room doesn't make it likelier.
- With no site, parts of a level that have no connection between them are set side by side, from
  west to east. Their blank margins are kept apart too. On a site they may lie anywhere, and share
  walls.
- A floor on a site has exactly the site's size. Only what's drawn has to be on open tiles, so a
  room's area may reach past the edge.
- A shape that has no place on the site, given its room's pin, is passed over. A room that's left
  with none is refused, and so is one that's pinned to a tile that's blocked or off the site.
- A level isn't refused because the only shapes whose doors meet are too large for its site. The
  search says that there was no space.
- A tile may be listed as blocked more than once.
- A pin needs a point for each shape that its room lists, even one that's passed over. It may give
  points for other shapes, and those are never looked at.
- An entrance that isn't one of the level's rooms is refused, after any other mistake.
- The front door is the furthest south, and then the furthest west, of the entrance's doors that a
  player can walk to. One with the map's edge straight ahead counts. If there's no such door, the
  floor has no front door.
- With no site, a blank margin can change the front door, since it can put space between the
  entrance and a part that isn't connected to it.
- On a site, a loop is named only if it also fails alone, without the site or the pins. Otherwise
  there was no space for the room that the search was stuck on.
- A loop that's tried alone doesn't get back the shapes that have too few doors for its rooms' other
  connections. It does get back those that had no place on the site.
- If two loops of one size both fail alone, and the search was closing one of them, that one is
  named.
- A room that had no space has its loops tried too, if it's on several or the level has a site. So
  that failure can become a loop.
- Trying loops alone never gives a floor, and is never done for a search that succeeds.
- A loop that's named starts at its lowest room, and goes toward the lower of that room's neighbors.
- More effort never changes a floor that less effort found.
- Preparing a large level, or a long search, may use several cores. That never changes the answer.
- A seed's floor can change with the order of a level's lists, or with a new version that mends a
  fault in the search.
- Two doorways of one room may touch at a corner, so a diagonal step can go from one to the other.
  So may a doorway of the entrance and the front door.
- A doorway or the front door may cut through another room's wall, if that piece of wall touches
  none of its floor.
