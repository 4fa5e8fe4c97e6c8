// A pose of a shape that's at most 64 tiles across, as rectangles whose sides fit in bytes, and as
// a word for each row.

import masks
import ./bits { each_bit, first_bits }
import ./geometry { Area, Orientation, Point, Side }
import ./pose { Pose }
import ./shape { Shape }

pub const max_span = 64

// With more doors than this, a bitmap has so many bits set that it's quicker to use whole words.
pub const max_doors = 32

// Two rooms are tested pair against pair. With more tests than this, their rows are quicker.
const max_pair_tests = 2

// Two rooms overlap just when a block of one meets a block of the other. A rectangle of floor is
// made a tile longer and wider, so that it meets any floor that it touches, which would lie on its
// wall. A wall that touches no floor is a block of no size, which meets only floor that covers it.
pub data Block { left: u8, top: u8, right: u8, bottom: u8 }

// Most shapes have one or two blocks, so they're tested two at a time. An odd one is repeated.
pub type Pair = [Block; 2]

pub type Extent = Int where 0 <= it <= max_span

pub data SmallDoor { x: u8, y: u8, facing: Side }

// One row's floor, and its floor and walls. The westmost tile is the lowest bit.
pub data Tiles { floor: u64, body: u64 }

pub data Figure {
  width: Extent,
  height: Extent,
  orientation: Orientation,
  pairs: List<Pair>,
  rows: List<Tiles>,
  doors: List<SmallDoor>,
}

pub fn has_figure(shape: Shape) -> Bool {
  walls = shape.walls()
  max(walls.width(), walls.height()) <= max_span and shape.doors.size <= max_doors
}

// Takes the pose in which a shape that has a figure was drawn.
pub fn Figure.of(drawn: Pose) -> Figure {
  area = drawn.body.area
  floor = List.filled_by(area.height(), y => drawn.floor.row(0, y))
  var blocks = floor_blocks(floor)
  for y in 0..floor.size {
    near = (floor.get(y - 1) else 0) | floor[y] | (floor.get(y + 1) else 0)
    spare = drawn.body.row(0, y) & ~(near | (near >> 1) | (near <<% 1))
    each_bit(spare, x => blocks.push(Block.of(Area.sized(Point { x: x + 1, y: y + 1 }, 0, 0))))
  }

  // Loops over pairs of doors are easier to predict when those that face one way are together.
  doors =
    drawn.doors.sorted_by(door => Int(door.facing)).map(door => SmallDoor.of(door.at, door.facing))
  pairs = blocks.chunks(2).map(two => [two[0], two[two.size - 1]])
  Figure.new(area.width(), area.height(), Orientation {}, pairs, doors)
}

fn Figure.new(
  width: Extent,
  height: Extent,
  orientation: Orientation,
  take pairs: List<Pair>,
  take doors: List<SmallDoor>,
) -> Figure {
  var rows = List.filled(height, Tiles { floor: 0, body: 0 })
  for pair in pairs {
    for block in pair {
      Area { left, top, right, bottom } = block.area()
      for edit row in rows[top - 1..bottom] { row.body |= columns(left - 1, right) }
      if top == bottom { continue }
      for edit row in rows[top..bottom - 1] { row.floor |= columns(left, right - 1) }
    }
  }

  Figure { width, height, orientation, pairs, rows, doors }
}

// The bits from `left` up to `right`.
inline fn columns(left: Int, right: Int) -> u64 { first_bits(right - left) << left }

// Covers a floor with rectangles that are as large as they can be, and so may cross each other.
fn floor_blocks(floor: [u64]) -> List<Block> {
  var blocks = List<Block>(), uncovered = copy floor
  for y in 0..floor.size {
    while uncovered[y] != 0 {
      x = uncovered[y].trailing_zeros()
      left = (~floor[y] & first_bits(x)).bit_width()
      right = x + (~floor[y] >> x).trailing_zeros()
      run = columns(left, right)

      // The first and last rows are wall, so these loops stop there.
      var top = y, bottom = y + 1
      while (floor[top - 1] & run) == run { top -= 1 }
      while (floor[bottom] & run) == run { bottom += 1 }
      for edit row in uncovered[top..bottom] { row &= ~run }
      blocks.push(Block.of(Area { left, top, right: right + 1, bottom: bottom + 1 }))
    }
  }

  blocks
}

// Turns a figure that's as it was drawn.
pub fn Figure.turned(self, orientation: Orientation) -> Figure {
  (width, height) = orientation.size(@width, @height)
  pairs = @pairs.map(([a, b]) => [@turned_block(a, orientation), @turned_block(b, orientation)])
  doors = @doors.map(door => {
    SmallDoor.of(
      orientation.apply(door.at(), @width, @height),
      orientation.apply_to_side(door.facing),
    )
  })

  Figure.new(width, height, orientation, pairs, doors)
}

fn Figure.turned_block(self, block: Block, orientation: Orientation) -> Block {
  Block.of(orientation.apply_to_area(block.area(), @width + 1, @height + 1))
}

// The sides of a figure's first two blocks, and then those of its whole area, with x and y in turn
// so that one vector can move them all. The last byte is 1 if it has more blocks.
pub type Outline = [u8; 16]

pub fn Figure.outline(self) -> Outline {
  [a, b] = @pairs[0]
  [
    a.left,
    a.top,
    a.right,
    a.bottom,
    b.left,
    b.top,
    b.right,
    b.bottom,
    0,
    0,
    u8(@width),
    u8(@height),
    0,
    0,
    0,
    u8(@pairs.size > 1),
  ]
}

// Whether either floor lies on the other room, when that one's corner is at `offset` from this
// one's.
pub inline fn Figure.overlaps(self, other: Figure, offset: Point) -> Bool {
  if @pairs.size * other.pairs.size > max_pair_tests { return @rows_overlap(other, offset) }

  var is_hit = false
  for own in @pairs {
    for others in other.pairs { is_hit |= either_meets(own, others, offset) }
  }

  is_hit
}

inline fn either_meets(own: Pair, others: Pair, offset: Point) -> Bool {
  claim result == pairs_meet(own, others, offset.x, offset.y)

  own[0].meets(others[0], offset)
    | own[0].meets(others[1], offset)
    | own[1].meets(others[0], offset)
    | own[1].meets(others[1], offset)
}

// Whether a block of one pair meets a block of another that's been moved by (x, y). There are three
// ways to test that, for one offset, for many, and for a vector of spots. Each is proved to be
// this.
pub spec fn pairs_meet(own: Pair, others: Pair, x: Int, y: Int) -> Bool {
  blocks_meet(own[0], others[0], x, y)
    or blocks_meet(own[0], others[1], x, y)
    or blocks_meet(own[1], others[0], x, y)
    or blocks_meet(own[1], others[1], x, y)
}

pub spec fn blocks_meet(a: Block, b: Block, x: Int, y: Int) -> Bool {
  a.left < b.right + x and b.left + x < a.right and a.top < b.bottom + y and b.top + y < a.bottom
}

// The same, in a time that doesn't depend on how many blocks there are.
pub inline fn Figure.rows_overlap(self, other: Figure, offset: Point) -> Bool {
  claim result == any y in max(0, offset.y)..min(@rows.size, offset.y + other.rows.size) {
    tiles_clash(@rows[y], other.rows[y - offset.y], offset.x)
  }

  (top, bottom) = (max(0, offset.y), min(@rows.size, offset.y + other.rows.size))
  if top >= bottom or not (-max_span < offset.x < max_span) { return false }

  others = other.rows[top - offset.y..][..bottom - top]
  var hits: u64 = 0
  for y, own in @rows[top..bottom] { hits |= own.clashes(others[y], offset.x) }

  hits != 0
}

// Returns a bit for each tile at which either row's floor lies on the other row's room.
inline fn Tiles.clashes(self, other: Tiles, shift: Int) -> u64 {
  require -max_span < shift < max_span
  claim (result != 0) == tiles_clash(self, other, shift)

  (own_skip, other_skip) = (max(shift, 0), max(-shift, 0))
  ((@floor >> own_skip) & (other.body >> other_skip))
    | ((@body >> own_skip) & (other.floor >> other_skip))
}

spec fn tiles_clash(own: Tiles, other: Tiles, shift: Int) -> Bool {
  any x in 0..64 { clash_at(own, other, shift, x) }
}

spec fn clash_at(own: Tiles, other: Tiles, shift: Int, x: Int) -> Bool {
  (has_bit(own.floor, x) and has_bit(other.body, x - shift))
    or (has_bit(own.body, x) and has_bit(other.floor, x - shift))
}

inline fn Block.meets(self, other: Block, offset: Point) -> Bool {
  (Int(@left) - other.right < offset.x)
    & (offset.x < Int(@right) - other.left)
    & (Int(@top) - other.bottom < offset.y)
    & (offset.y < Int(@bottom) - other.top)
}

// The offsets at which two pairs of blocks meet, for testing many of them. Each of the four ways
// has a lane for each side, which x, y, -x or -y has to be above.
pub type Clash { limits: [i16; 16] }

pub inline fn Clash.of(own: Pair, others: Pair) -> Clash {
  var limits = [i16(0); 16]
  for way in 0..4 {
    (a, b) = (own[way >> 1], others[way & 1])
    (limits[4 * way], limits[4 * way + 1]) = (i16(a.left) - b.right, i16(a.top) - b.bottom)
    (limits[4 * way + 2], limits[4 * way + 3]) = (i16(b.left) - a.right, i16(b.top) - a.bottom)
  }

  Clash { limits }
}

pub inline fn Clash.has(self, x: i16, y: i16) -> Bool {
  passed = masks.bitmask_x16(k => @limits[k] < (if k % 2 == 0 { x } else { y }) *% signs[k])
  both_sides = passed & (passed >> 2)
  (both_sides & (both_sides >> 1) & 0x1111) != 0
}

// An offset between two figures that touch is less than `max_span` each way.
pub proof fn clash_has_just_the_meetings(own: Pair, others: Pair, x: i16, y: i16) {
  require -max_span <= x <= max_span, -max_span <= y <= max_span
  claim Clash.of(own, others).has(x, y) == pairs_meet(own, others, x, y)
}

const signs: [i16; 16] = [1, 1, -1, -1, 1, 1, -1, -1, 1, 1, -1, -1, 1, 1, -1, -1]

fn SmallDoor.of(at: Point, facing: Side) -> SmallDoor {
  SmallDoor { x: u8(at.x), y: u8(at.y), facing }
}

pub fn SmallDoor.at(self) -> Point { Point { x: @x, y: @y } }

pub fn Block.of(area: Area) -> Block {
  Block { left: u8(area.left), top: u8(area.top), right: u8(area.right), bottom: u8(area.bottom) }
}

pub fn Block.area(self) -> Area {
  Area { left: @left, top: @top, right: @right, bottom: @bottom }
}
