// Finds out whether a player can walk off the map from a tile.
//
// A map can have billions of tiles. So the walk takes a whole gap of a row at a time, and works out
// a row's gaps only when it first gets there. It stops as soon as it's off the map, and never goes
// back over ground that an earlier walk found to be closed in.

part proofs/outdoors

import ./floor { Placement }
import ./gaps { Gaps }
import ./geometry { Point }
import ./level { Level }
import ./obstacles { Obstacles, Stretch }
import ./rules { Ground, Steps, is_obstacle }

pub type Outdoors {
  level: read Level,
  rooms: [Placement],
  width: Size,
  height: Size,
  obstacles: Obstacles,
  // The gaps that no walk has been to, in each row from y = -1 to y = height.
  rows: List<Gaps?>,
}

// A stretch of a row that the player can step onto, wherever it's open.
data Visit { y: Int, stretch: Stretch }

pub spec fn Outdoors.ground(self) -> Ground {
  Ground { level: @level, rooms: @rooms, width: @width, height: @height }
}

// Whether all of its walks so far have been closed in.
pub spec fn Outdoors.is_ready(self) -> Bool {
  opaque
  @is_sound() and @is_closed_but_for([])
}

pub fn Outdoors.new(level: Level, rooms: [Placement], width: Size, height: Size) -> Outdoors {
  claim result.is_ready() and identical(result.ground(), Ground { level, rooms, width, height })

  obstacles = Obstacles.new(level, rooms, height)
  Outdoors { level, rooms, width, height, obstacles, rows: List.filled(height + 2, none) }
}

// A walk that gets out is left unfinished, so there can't be another after it.
pub fn Outdoors.can_walk_off(edit self, from: Point) -> Bool {
  require -1 <= from.x <= @width and -1 <= from.y <= @height
  proved require @is_ready()
  claim result == @ground().can_walk_off(from.x, from.y)
  claim result or @is_ready()

  spec is_shut_in = not @ground().can_walk_off(from.x, from.y)
  start = Stretch { left: from.x, right: from.x + 1 }
  var waiting: List<Visit> = [Visit { y: from.y, stretch: start }]
  while not waiting.is_empty() {
    invariant @is_sound() and @is_closed_but_for(waiting)
    invariant @is_dealt_with(waiting, from.x, from.y)
    invariant if is_shut_in { are_shut_in(@ground(), waiting) }

    if @advance(edit waiting) { return true }
  }

  proof closed_ground_is_shut_in(self, from.x, from.y)
  false
}

// Takes one gap of the latest visit, and returns whether that reaches off the map.
fn Outdoors.advance(edit self, edit waiting: List<Visit>) -> Bool {
  proved require @is_sound() and @is_closed_but_for(waiting)
  claim result or (@is_sound() and @is_closed_but_for(waiting))
  claim result or every y: Int {
    every x: Int {
      if (old self).is_dealt_with(old waiting, x, y) { @is_dealt_with(waiting, x, y) }
    }
  }

  claim if are_shut_in(@ground(), old waiting) { not result and are_shut_in(@ground(), waiting) }

  Visit { y, stretch } = waiting.pop() else panic("there's a visit")
  gap = @take_gap(y, stretch) else return false
  proof gap_is_shut_in(@ground(), y, gap, max(gap.left, stretch.left))
  if not (0 <= y < @height and 0 <= gap.left and gap.right <= @width) { return true }
  waiting.push(Visit { y: y - 1, stretch: gap })
  waiting.push(Visit { y: y + 1, stretch: gap })
  if gap.right < stretch.right {
    waiting.push(Visit { y, stretch: Stretch { left: gap.right, right: stretch.right } })
  }

  false
}

// Takes away the first gap of a row that shares a tile with a stretch.
fn Outdoors.take_gap(edit self, y: Int, from: Stretch) -> Stretch? {
  proved require @is_sound()
  claim @is_sound()
  claim every row: Int {
    every x: Int {
      is_taken = row == y and result is some(gap) and gap.left <= x < gap.right
      @is_new(x, row) == ((old self).is_new(x, row) and not is_taken)
    }
  }

  claim every x in from.left..from.right {
    if @is_new(x, y) { result is some(gap) and gap.right < x }
  }

  claim if result is some(gap) {
    max(gap.left, from.left) < min(gap.right, from.right)
      and (every x in gap.left..gap.right { (old self).is_new(x, y) })
      and not @is_new(gap.left - 1, y)
      and not @is_new(gap.right, y)
  }

  edit row = @rows[y + 1]
  if row is none {
    row = Gaps.between(@obstacles.in_row(@level, @rooms, y), @width)
  }

  edit gaps = row else panic("the row has just been worked out")
  gaps.take_first(from)
}
