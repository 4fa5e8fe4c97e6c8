// Why a walk gets off the map just when a player can. Nothing here runs.
//
// If it doesn't get off, the tiles that it has been to are on the map and have no others beside
// them, so no player can leave them. And if a player is shut in, so is each tile that it goes to.

part of outdoors

spec fn Outdoors.is_sound(self) -> Bool {
  @rows.size == @height + 2 and @obstacles.are_of(@level, @rooms) and every y: Int {
    every x: Int {
      if @is_new(x, y) { is_open(@ground(), x, y) }
    }
  }
}

// Whether a tile has no obstacle, and is on the map or just beside it.
spec fn is_open(ground: Ground, x: Int, y: Int) -> Bool {
  opaque
  -1 <= x <= ground.width
    and -1 <= y <= ground.height
    and not is_obstacle(ground.level, ground.rooms, x, y)
}

// Whether a tile is open, and no walk has been there.
spec fn Outdoors.is_new(self, x: Int, y: Int) -> Bool {
  opaque
  row = @rows.get(y + 1) else return false
  if row is some(gaps) { gaps.has(x) } else { is_open(@ground(), x, y) }
}

// Whether a tile isn't new, or is waiting for a visit.
spec fn Outdoors.is_dealt_with(self, visits: [Visit], x: Int, y: Int) -> Bool {
  not @is_new(x, y) or any i in 0..visits.size {
    visits[i].y == y and visits[i].stretch.left <= x < visits[i].stretch.right
  }
}

// Each tile that a walk has been to is on the map, and those beside it have been dealt with.
spec fn Outdoors.is_closed_but_for(self, visits: [Visit]) -> Bool {
  opaque
  every y: Int {
    every x: Int {
      if is_open(@ground(), x, y) and not @is_new(x, y) {
        0 <= x < @width
          and 0 <= y < @height
          and @is_dealt_with(visits, x, y - 1)
          and @is_dealt_with(visits, x, y + 1)
          and not @is_new(x + 1, y)
          and not @is_new(x - 1, y)
      }
    }
  }
}

spec fn are_shut_in(ground: Ground, visits: [Visit]) -> Bool {
  every visit in visits {
    every x in visit.stretch.left..visit.stretch.right { not ground.can_walk_off(x, visit.y) }
  }
}

proof fn closed_ground_is_shut_in(outdoors: Outdoors, x: Int, y: Int) {
  require outdoors.is_ready(), not outdoors.is_new(x, y)
  require -1 <= x <= outdoors.width, -1 <= y <= outdoors.height
  claim not outdoors.ground().can_walk_off(x, y)

  prove every steps: Steps { not outdoors.ground().can_walk_off_in(x, y, steps.count) } by {
    no_walk_is_long_enough(outdoors, x, y, steps.count)
  }
}

proof fn no_walk_is_long_enough(outdoors: Outdoors, x: Int, y: Int, steps: Int) {
  require outdoors.is_ready(), not outdoors.is_new(x, y)
  require -1 <= x <= outdoors.width, -1 <= y <= outdoors.height
  claim not outdoors.ground().can_walk_off_in(x, y, steps)

  if steps > 0 and is_open(outdoors.ground(), x, y) {
    no_walk_is_long_enough(outdoors, x, y - 1, steps - 1)
    no_walk_is_long_enough(outdoors, x, y + 1, steps - 1)
    no_walk_is_long_enough(outdoors, x + 1, y, steps - 1)
    no_walk_is_long_enough(outdoors, x - 1, y, steps - 1)
  }
}

// If a player is shut in on one tile of a gap, then it's all on the map, and they're shut in on
// each tile above and below it.
proof fn gap_is_shut_in(ground: Ground, y: Int, gap: Stretch, start: Int) {
  require gap.left <= start < gap.right, every x in gap.left..gap.right { is_open(ground, x, y) }
  claim if not ground.can_walk_off(start, y) {
    0 <= y < ground.height
      and 0 <= gap.left
      and gap.right <= ground.width
      and every x in gap.left..gap.right {
        not ground.can_walk_off(x, y - 1) and not ground.can_walk_off(x, y + 1)
      }
  }

  if not ground.can_walk_off(start, y) {
    prove every x in gap.left..gap.right { is_hemmed_in(ground, x, y) } by {
      shut_in_along(ground, y, gap, start, x)
    }
  }
}

spec fn is_hemmed_in(ground: Ground, x: Int, y: Int) -> Bool {
  0 <= x < ground.width
    and 0 <= y < ground.height
    and not ground.can_walk_off(x, y - 1)
    and not ground.can_walk_off(x, y + 1)
    and not ground.can_walk_off(x + 1, y)
    and not ground.can_walk_off(x - 1, y)
}

proof fn shut_in_along(ground: Ground, y: Int, gap: Stretch, start: Int, end: Int) {
  require gap.left <= start < gap.right, gap.left <= end < gap.right
  require every x in gap.left..gap.right { is_open(ground, x, y) }
  require not ground.can_walk_off(start, y)
  claim is_hemmed_in(ground, end, y)
  decreases max(start - end, end - start)

  if end != start {
    shut_in_along(ground, y, gap, start, if end < start { end + 1 } else { end - 1 })
  }

  one_more_step(ground, end, y)
}

proof fn one_more_step(ground: Ground, x: Int, y: Int) {
  require is_open(ground, x, y), not ground.can_walk_off(x, y)
  claim is_hemmed_in(ground, x, y)

  not_within(ground, x, y, Steps { count: 0 })
  prove every steps: Steps {
    not ground.can_walk_off_in(x, y - 1, steps.count)
      and not ground.can_walk_off_in(x, y + 1, steps.count)
      and not ground.can_walk_off_in(x + 1, y, steps.count)
      and not ground.can_walk_off_in(x - 1, y, steps.count)
  } by {
    not_within(ground, x, y, Steps { count: max(steps.count, 0) + 1 })
  }
}

proof fn not_within(ground: Ground, x: Int, y: Int, steps: Steps) {
  require not ground.can_walk_off(x, y)
  claim not ground.can_walk_off_in(x, y, steps.count)
}
