// Says which shapes could join two placed rooms at once. That takes two doors which are as far
// apart as a door of one room is from a door of the other, and hardly any shape has those. The
// bitmaps of the rest have no offset in common, and needn't be intersected.

import ./figure { Figure, max_span }
import ./geometry { Orientation, Point, Side }
import ./page { Family }

// For each place and facing of a second door, once the floor is turned so that the first faces
// north, the shapes that have such a pair. A shape is the bit of its number modulo 64, so a set can
// hold more shapes than it should, and never fewer.
pub type Bridges { reach: Reach, sets: List<u64> }

// No two doors of a shape are this far apart along either axis.
type Reach = Int where 0 <= it <= max_span

pub fn Bridges.new(families: [Family]) -> Bridges {
  reach =
    families.map(family => max(family.figures[0].width, family.figures[0].height)).max() else 0
  var bridges = Bridges { reach, sets: List.filled(4 * (2 * reach + 1) * (2 * reach + 1), 0) }
  for shape, family in families {
    for is_mirrored in [false, true] {
      doors = family.figures[Orientation { is_mirrored }.index()].doors
      for first in doors {
        for second in doors {
          slot = bridges.slot(
            first.facing,
            second.facing,
            Int(second.x) - first.x,
            Int(second.y) - first.y,
          )
          bridges.sets[slot] |= u64(1) << (shape & 63)
        }
      }
    }
  }

  bridges
}

inline fn Bridges.slot(self, first: Side, second: Side, dx: Int, dy: Int) -> Int {
  width = 2 * @reach + 1
  (x, y) = (dy * first.dx - dx * first.dy, 0 - dx * first.dx - dy * first.dy)
  (((y + @reach) * width + x + @reach) << 2) | ((Int(second) - Int(first)) & 3)
}

// Returns the set of shapes that may join two rooms, when the second is at `offset` from the first.
pub fn Bridges.between(self, first: Figure, second: Figure, offset: Point) -> u64 {
  reach = @reach
  if not (-2 * max_span < offset.x < 2 * max_span and -2 * max_span < offset.y < 2 * max_span) {
    return 0
  }

  var shapes: u64 = 0
  for a in first.doors {
    (x, y) = (offset.x - a.x, offset.y - a.y)
    if (x <= -reach - second.width) | (x >= reach) | (y <= -reach - second.height) | (y >= reach) {
      continue
    }

    facing = a.facing.opposite()
    for b in second.doors {
      // The table's edge is out of reach, and so it's empty.
      (dx, dy) = ((x + b.x).clamp(-reach, reach), (y + b.y).clamp(-reach, reach))
      shapes |= @sets[@slot(facing, b.facing.opposite(), dx, dy)]
    }
  }

  shapes
}

pub inline fn may_have(shapes: u64, shape: Int) -> Bool { ((shapes >> (shape & 63)) & 1) != 0 }
