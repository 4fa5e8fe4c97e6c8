// The gaps between the obstacles of one row.

import ./obstacles { Stretch, covers }

// A gap that's been taken is left empty, so that the others needn't move. `latest` is the
// position of the last one to be taken.
pub type Gaps { gaps: List<Stretch>, latest: Size = 0 }
  claim are_in_order(@gaps)

// They run from west to east, and no two touch.
spec fn are_in_order(gaps: [Stretch]) -> Bool {
  every j in 0..gaps.size {
    gaps[j].left <= gaps[j].right and every i in 0..j { gaps[i].right < gaps[j].left }
  }
}

pub spec fn Gaps.has(self, x: Int) -> Bool { covers(@gaps, x) }

// The row reaches one tile past each side of the map.
pub fn Gaps.between(take obstacles: List<Stretch>, width: Size) -> Gaps {
  claim every x: Int {
    result.has(x) == (-1 <= x <= width and not covers(obstacles, x))
  }

  var sorted = obstacles
  sorted.sort_by_int(obstacle => obstacle.left)
  var gaps = List<Stretch>(), left = -1
  for index, obstacle in sorted {
    invariant -1 <= left and are_in_order(gaps) and every gap in gaps { gap.right < left }
    invariant every i in 0..index { sorted[i].right <= max(left, sorted[i].left) }
    invariant every x: Int {
      covers(gaps, x) == (-1 <= x <= width and x < left and not covers(sorted, x))
    }

    if obstacle.left >= obstacle.right { continue }
    right = min(obstacle.left, width + 1)
    if left < right { gaps.push(Stretch { left, right }) }
    left = max(left, obstacle.right)
  }

  if left <= width { gaps.push(Stretch { left, right: width + 1 }) }
  Gaps { gaps }
}

// Takes away the first gap that shares a tile with a stretch.
pub fn Gaps.take_first(edit self, from: Stretch) -> Stretch? {
  require from.left < from.right
  claim every x: Int {
    @has(x) == ((old self).has(x) and not (result is some(gap) and gap.left <= x < gap.right))
  }

  claim every x in from.left..from.right {
    if @has(x) { result is some(gap) and gap.right < x }
  }

  claim if result is some(gap) {
    max(gap.left, from.left) < min(gap.right, from.right)
      and (every x in gap.left..gap.right { (old self).has(x) })
      and not @has(gap.left - 1)
      and not @has(gap.right)
  }

  for index in @count_before(from.left)..@gaps.size {
    gap = @gaps[index]
    if gap.left >= from.right { break }
    if gap.left == gap.right { continue }
    @gaps[index].left = gap.right
    @latest = index
    return gap
  }

  none
}

// Counts the gaps that end before a tile. A walk mostly comes back to a row near where it last was,
// and in a large maze a search of the whole row would miss the cache at each step.
fn Gaps.count_before(self, x: Int) -> Size {
  claim result <= @gaps.size
  claim every i in 0..@gaps.size { (i < result) == (@gaps[i].right <= x) }

  near = @gaps.first_items(@latest + 3).last_items(5)
  if near is [first, .., last] and first.right <= x < last.right {
    min(@latest + 3, @gaps.size) - near.size + near.partition_point(gap => gap.right <= x)
  } else {
    @gaps.partition_point(gap => gap.right <= x)
  }
}
