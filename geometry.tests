test "a drawing is mirrored from left to right, and then turned clockwise" {
  // The second tile of the top row, in a drawing that's 5 wide and 3 high.
  tile = Point { x: 1, y: 0 }
  (quarter_turns, is_mirrored, x, y) = each(
    (0, false, 1, 0),
    (1, false, 2, 1),
    (2, false, 3, 2),
    (3, false, 0, 3),
    (0, true, 3, 0),
    (1, true, 2, 3),
    (2, true, 1, 2),
    (3, true, 0, 1),
  )

  expect Orientation { quarter_turns, is_mirrored }.apply(tile, 5, 3) == Point { x, y }
}

test "a step is undone by a step to the opposite side" {
  side = each(Side.all)
  start = Point { x: 4, y: -2 }
  expect start.step(side) != start and start.step(side).step(side.opposite()) == start
}

test "a side turns with its drawing" (orientation: Orientation) {
  side = each(Side.all)
  tile = Point { x: 2, y: 1 }
  expect orientation.apply(tile.step(side), 5, 3)
    == orientation.apply(tile, 5, 3).step(orientation.apply_to_side(side))
}
