// Says where the bitmaps of two placed rooms could have an offset in common. A room that joins both
// needs two doors that are as far apart as a door of one is from a door of the other, and hardly
// any shape has those. So a few bits are all that have to be intersected.

import masks
import cpu/simd512
import ./bits { each_bit }
import ./figure { Figure, SmallDoor, max_doors, max_span }
import ./geometry { Orientation, Point, Side }
import ./page { Family }

// With more bridges than this, it's quicker to go through the bitmaps until a spot is found.
const max_bridges = 64

// There's a slot for each place and facing that a shape's second door can have, once the floor is
// turned so that its first faces north.
pub type Bridges {
  // No two doors of a shape are further apart than this, along either axis.
  reach: Reach,
  // Each slot's pairs start at starts[slot], and end where the next slot's start.
  pairs: List<DoorPair>,
  starts: List<u32>,
  // The shapes that have a pair in each slot.
  sets: List<ShapeSet>,
}

type Reach = Int where 0 <= it < max_span

// The first door of a pair, and the orientation of its shape in which it faces north.
data DoorPair { shape: u16, door: u8, orientation: u8 }

// A shape is the bit of its number modulo 64, so a set can seem to hold more shapes than it does.
pub type ShapeSet = u64

pub inline fn set_of(shape: Int) -> ShapeSet { u64(1) << (shape & 63) }

pub fn Bridges.new(families: [Family]) -> Bridges {
  drawn = families.map(family => max(family.figures[0].width, family.figures[0].height))
  reach = (drawn.max() else 1) - 1
  slot_count = 4 * (2 * reach + 1) * (2 * reach + 1)
  var starts = List.filled(slot_count + 1, u32(0)), sets = List.filled(slot_count, u64(0))
  each_pair(families, reach, (slot, _) => { starts[slot] += 1 })
  for slot in 0..slot_count { starts[slot + 1] += starts[slot] }

  var pairs = List.filled(starts[slot_count], DoorPair { shape: 0, door: 0, orientation: 0 })
  each_pair(families, reach, (slot, pair) => {
    starts[slot] -= 1
    pairs[starts[slot]] = pair
    sets[slot] |= set_of(pair.shape)
  })

  Bridges { reach, pairs, starts, sets }
}

inline fn each_pair(families: [Family], reach: Reach, visit: fn(Int, DoorPair)) {
  for shape, family in families {
    for is_mirrored in [false, true] {
      doors = family.figures[Orientation { is_mirrored }.index()].doors
      for door, first in doors {
        orientation = Orientation { quarter_turns: (4 - Int(first.facing)) & 3, is_mirrored }
        pair = DoorPair { shape: u16(shape), door: u8(door), orientation: u8(orientation.index()) }
        (x_step, y_step) = steps(reach, first.facing)
        for other, second in doors {
          if other == door { continue }
          gap = second.at().minus(first.at())
          turn = (Int(second.facing) - Int(first.facing)) & 3
          visit(middle(reach) + gap.x * x_step + gap.y * y_step + turn, pair)
        }
      }
    }
  }
}

inline fn middle(reach: Reach) -> Int { 4 * (reach * (2 * reach + 1) + reach) }

// How the slot changes as the second door moves east or south, if the first faces this way.
inline fn steps(reach: Reach, facing: Side) -> (Int, Int) {
  row = 2 * reach + 1
  (-4 * (facing.dy + row * facing.dx), 4 * (facing.dx - row * facing.dy))
}

// A figure's doors as vectors, and which lanes have one.
pub type DoorLanes {
  xs: [u8; max_doors],
  ys: [u8; max_doors],
  facings: [u8; max_doors],
  wanted: u32,
}

pub fn DoorLanes.of(figure: Figure) -> DoorLanes {
  var lanes = DoorLanes {
    xs: [0; max_doors],
    ys: [0; max_doors],
    facings: [0; max_doors],
    wanted: 0,
  }

  for k, door in figure.doors {
    (lanes.xs[k], lanes.ys[k], lanes.facings[k]) = (door.x, door.y, u8(Int(door.facing)))
    lanes.wanted |= u32(1) << k
  }

  lanes
}

// A shape in this orientation has a door that meets `door` of the first room, and another that then
// meets one of the second.
pub data Bridge { shape: Int, orientation: Int, own_door: Int, door: SmallDoor }

// Finds every bridge between two rooms that has one of these shapes, and perhaps some others. The
// second room is at `offset` from the first. Returns false if there are too many to list. It adds
// the number of pairs of doors that it looked at to `work`.
pub simd fn Bridges.between(
  self,
  first: Figure,
  second: DoorLanes,
  offset: Point,
  shapes: ShapeSet,
  edit found: List<Bridge>,
  edit work: Int,
) -> Bool {
  simd512.enable()

  if not (-2 * max_span < offset.x < 2 * max_span and -2 * max_span < offset.y < 2 * max_span) {
    return true
  }

  work += first.doors.size * second.wanted.count_ones()

  // Each of the first room's doors is compared with a vector of the second's.
  (reach, center) = (i16(@reach), i16.wrap(middle(@reach)))
  (xs, ys, facings) = (second.xs, second.ys, second.facings)
  wanted = second.wanted
  var slots = [[u16(0); max_doors]; 2], hit_count = 0
  var hits = [(u16(0), u8(0)); max_bridges + 2 * max_doors]
  for at in 0..first.doors.size by 2 {
    var near: u64 = 0
    for half in 0..2 {
      door = first.doors[min(at + half, first.doors.size - 1)]
      (x, y) = (i16(offset.x - door.x), i16(offset.y - door.y))
      (x_step, y_step) = steps(@reach, door.facing.opposite())
      (across, down, facing) = (i16(x_step), i16(y_step), i16(Int(door.facing)))
      for k in 0..max_doors {
        (dx, dy) = (x +% i16(xs[k]), y +% i16(ys[k]))
        slots[half][k] =
          u16.wrap(center +% dx *% across +% dy *% down +% ((i16(facings[k]) -% facing) & 3))
      }

      lanes = masks.bitmask_x32(
        k => (u16.wrap(x +% reach +% i16(xs[k])) <= u16(2 * reach))
          & (u16.wrap(y +% reach +% i16(ys[k])) <= u16(2 * reach))
      )
      near |= u64(lanes & wanted) << (32 * half)
    }

    if at + 1 == first.doors.size { near &= 0xffff_ffff }
    each_bit(near, lane => {
      slot = slots[lane >> 5][lane & 31]
      hits[hit_count] = (slot, u8(at + (lane >> 5)))
      hit_count += Int((@sets[slot] & shapes) != 0)
    })

    if hit_count > max_bridges { return false }
  }

  for (slot, index) in hits[..hit_count] {
    door = first.doors[index]
    turns = Int(door.facing.opposite())
    pairs = @pairs[@starts[slot]..@starts[Int(slot) + 1]]
    work += pairs.size
    for pair in pairs {
      if (set_of(pair.shape) & shapes) == 0 { continue }
      orientation = (pair.orientation + 2 * turns) & 7
      found.push(Bridge { shape: pair.shape, orientation, own_door: pair.door, door })
    }

    if found.size > max_bridges { return false }
  }

  true
}
