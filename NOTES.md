# Notes

## Open questions about the spec
- **When a loop is tried alone, should its rooms get back the shapes that have too few doors for
  their other connections?** Here they don't. The level can't use those shapes, so a loop that
  closes only with one of them is still the one to mend.

## Rules that must always hold
1. Every connection that I asked for is a pair of aligned doors.
2. No doorway is opened that I didn't ask for, and there's no other way from one room to another.
3. No room's floor lies on another room's floor or wall.
4. A room has one of the shapes that I gave it, turned or mirrored only if I allowed that.
5. The same seed and inputs always give the same floor.
6. The search ends during a loading screen, with a floor or with the loop that it couldn't close.
   With the default effort that's within a second, including the time to explain a failure.
7. A blank margin never changes how the rooms fit together, or which failure I get.

## Other rules
- A wall is one tile thick, and neighbors may share it. Two doors are aligned when they're the same
  tile and face each other.
- Effort is counted in steps, and never by the clock, so a seed's answer doesn't depend on the
  machine.
- No level is refused for being slow to prepare.
- One large shape, or one with many doors, at most doubles the time and memory of preparing a large
  library, unless it's hundreds of tiles across. A shape that no room lists adds next to nothing.
- A failure isn't a proof that there's no floor.
- A speed-up leaves each seed its floor. So a shortcut is charged the effort of the work that it
  skips, and a search gives up just where it would have without it.
- A drawing is refused if its floor touches the outside, even at a corner.
- A door has floor on just one side, and the outside straight ahead.
- A run of `+` is several places for a door. A doorway is always one tile wide.
- A drawing's floor may be in several pieces. Whether a player can cross a room is up to its
  designer.
- Mirroring is from left to right, and comes before turning. Without `may_turn`, there's no flip
  from top to bottom.
- A connection has no direction. One that's repeated, or leads from a room to itself, is refused.
- A shape with fewer doors than its room has connections is passed over. Listing a shape twice for
  a room doesn't make it likelier.
- Parts of a level that have no connection between them are set side by side, from west to east.
  Their blank margins are kept apart too.
- If two loops of one size both fail alone, and the search was closing one of them, that one is
  named.
- A room that had no space has its loops tried too, if it's on several. So that failure can become
  a loop.
- Trying loops alone never gives a floor, and is never done for a search that succeeds.
- A loop that's named starts at its lowest room, and goes toward the lower of that room's neighbors.
- More effort never changes a floor that less effort found.
- Preparing a large level, or a long search, may use several cores. That never changes the answer.
- A seed's floor can change with the order of a level's lists, or with a new version that mends a
  fault in the search.
- Two doorways of one room may touch at a corner, so a diagonal step can go from one to the other.
- A doorway may cut through a third room's wall, if that piece of wall touches none of its floor.
