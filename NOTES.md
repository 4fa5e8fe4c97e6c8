# Notes

## Open questions about the spec
There are none.

## Rules that must always hold
1. Every connection that I asked for is a pair of aligned doors, which are on the same tile and face
   each other.
2. No doorway is opened that I didn't ask for, and there's no other way from one room to another.
3. No room's floor lies on another room's floor or wall.
4. A room has one of the shapes that I gave it, turned or mirrored only if I allowed that.
5. The same seed and inputs always give the same floor, on any machine and any number of cores. Both
   halves of a seed count.
6. The search ends during a loading screen, with a floor, the loop that it couldn't close or the
   room that had no space. With the default effort that's about a second, including the time to
   explain a failure. The second is a measured figure that depends on the machine. The walk to the
   front door is always finished, even if that takes a level past it.
7. A blank margin never changes how the rooms fit together, or which failure I get, and doesn't slow
   `arrange`.
8. On a site, nothing of any room is off the site or on a blocked tile, and every pinned point is
   on its tile.
9. The front door is one of the entrance's own drawn doors that a player can walk to from off the
   map, and a floor has one whenever there's such a door. The player steps north, south, east or
   west, over tiles that have nothing of any room and aren't blocked. So it's never a connection's
   doorway, and never faces another room's floor or doorway.
10. Naming an entrance never moves a room or a doorway, or changes a failure. At most one tile of
    the map differs.
11. Saved seeds keep their floors in a new version, unless it mends a fault in the search. So a
    shortcut is charged the effort of the work that it skips, and a search gives up just where it
    would have without it.

## Other rules
These are the ones that neither SPEC.md nor README.md gives.

**Drawings**
- A wall is one tile thick, and neighbors may share it.
- A drawing is refused if its floor touches the outside, even at a corner, or if a door doesn't have
  floor on just one side and the outside straight ahead.
- A run of `+` is several places for a door. A doorway is always one tile wide.
- Mirroring is from left to right, and comes before turning. Without `may_turn`, there's no flip
  from top to bottom.
- A doorway or the front door may cut through another room's wall, if that piece of wall touches
  none of its floor.

**Levels**
- A connection has no direction. One that's repeated, or leads from a room to itself, is refused.
- A shape with fewer doors than its room has connections is passed over. Listing a shape twice for
  a room doesn't make it likelier.
- With no site, parts of a level that have no connection between them are set side by side, from
  west to east.
- An entrance that isn't one of the level's rooms is reported only if there's no other mistake.

**Sites and pins**
- A tile may be listed as blocked more than once.
- A room's pin counts in deciding which of its shapes have a place. So a room that's pinned to a
  tile that's blocked or off the site is refused.
- A pin needs a point for each shape that its room lists, even one that's passed over. It may give
  points for other shapes, and those are never looked at.
- A level isn't refused because the only shapes whose doors meet are too large for its site. The
  search says that there was no space.

**Effort and failures**
- Effort is counted in steps, and never by the clock. More effort never changes a floor that less
  effort found.
- A seed's floor can change with the order of a level's lists.
- A loop that's named starts at its lowest room, and goes toward the lower of that room's neighbors.
- A loop that's tried alone doesn't get back the shapes that have too few doors for its rooms' other
  connections.
- If two loops of one size both fail alone, and the search was closing one of them, that one is
  named.
- A room that had no space has its loops tried too, if it's on several or the level has a site. So
  that failure can become a loop.
- Trying loops alone never gives a floor, and is never done for a search that succeeds.
