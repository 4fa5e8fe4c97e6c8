# Notes

## Open questions about the spec
- **How thick is a wall?** The spec says only that interiors never overlap. Here a wall is a tile,
  neighbors may share it, and two doors are aligned when they're the same tile and face each other.
- **How long is a loading screen?** A limit by the clock would let one seed give different answers
  on different machines. So the search counts its steps, and the caller can change how many it gets.

## Rules that must always hold
1. Every connection that I asked for is a pair of aligned doors.
2. No doorway is opened that I didn't ask for, and there's no other way from one room to another.
3. No room's floor lies on another room's floor or wall.
4. A room has one of the shapes that I gave it, turned or mirrored only if I allowed that.
5. The same seed and inputs always give the same floor.
6. The search ends during a loading screen, with a floor or with the loop that it couldn't close.
