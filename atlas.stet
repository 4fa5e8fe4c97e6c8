// The bitmaps of a level whose shapes all have figures, with a page for each shape.

import ./bridges { Bridges, DoorLanes }
import ./draft { pages_of }
import ./figure { Figure, Outline }
import ./geometry { Point }
import ./page { Family, Page, Row }
import ./pose { Pose, Spot }

// Each page has a column number for every shape, so a level with more than this uses a JoinTable.
const max_shapes = 2048

pub type Atlas {
  pub readonly families: List<Family>,
  pub readonly pages: List<Page>,
  pub readonly first_pose: List<Int>,
  pub readonly poses: List<Member>,
  pub readonly bridges: Bridges,
  pub readonly outlines: List<Outline>,
  pub readonly doors: List<DoorLanes>,
}

// A pose as one of its shape's, with what's most often wanted from its figure. The margin is the
// corner of its walls in its drawing.
pub data Member {
  shape: u16,
  number: u8,
  orientation: u8,
  width: u8,
  height: u8,
  door_count: u8,
  margin: Point,
}

// A placed room, by the corner of its walls.
pub data Anchor { pose: Int, shape: Int, number: Int, corner: Point }

// A bit of one page's bitmaps.
pub data Bit { page: Int, index: Int }

// Returns each shape's family, or none if the level isn't one that an atlas can hold.
pub fn families_of(poses: [Pose], first_pose: [Int]) -> List<Family>? {
  if first_pose.size > max_shapes + 1 { return none }

  var families = List<Family>()
  for shape in 0..first_pose.size - 1 {
    own = poses[first_pose[shape]..first_pose[shape + 1]]
    drawn = try Figure.of(own[0])
    families.push(Family.new(drawn, own.map(pose => pose.orientations[0].index())))
  }

  families
}

// `partners` has the shapes that each shape can be connected to.
pub fn Atlas.new(poses: [Pose], take families: List<Family>, partners: [List<Int>]) -> Atlas {
  pages = pages_of(families, partners)
  var members = List<Member>(), first_pose = List<Int>()
  for shape, family in families {
    first_pose.push(members.size)
    for number, turn in family.poses {
      figure = family.figures[turn]
      members.push(Member {
        shape: u16(shape),
        number: u8(number),
        orientation: u8(turn),
        width: u8(figure.width),
        height: u8(figure.height),
        door_count: u8(figure.doors.size),
        margin: poses[members.size].body.area.corner(),
      })
    }
  }

  bridges = Bridges.new(families)
  doors = families.flat_map(family => family.poses.map(turn => DoorLanes.of(family.figures[turn])))
  outlines = families.flat_map(family => family.poses.map(turn => family.figures[turn].outline()))
  Atlas { families, pages, first_pose, poses: members, bridges, outlines, doors }
}

pub fn Atlas.can_join(self, first: Int, second: Int) -> Bool {
  for number in 0..@families[first].poses.size {
    if @pages[first].row(number, second).count > 0 { return true }
  }

  false
}

pub inline fn Atlas.anchor(self, spot: Spot) -> Anchor {
  @anchor_at(spot.pose, spot.corner.plus(@poses[spot.pose].margin))
}

pub inline fn Atlas.anchor_at(self, pose: Int, corner: Point) -> Anchor {
  Anchor { pose, shape: @poses[pose].shape, number: @poses[pose].number, corner }
}

pub inline fn Atlas.figure(self, pose: Int) -> read Figure {
  @families[@poses[pose].shape].figures[@poses[pose].orientation]
}

pub inline fn Atlas.row(self, anchor: Anchor, shape: Int) -> read Row {
  @pages[anchor.shape].row(anchor.number, shape)
}

// Returns the corner of a pose's drawing, given its offset from an anchor.
pub inline fn Atlas.corner(self, anchor: Anchor, pose: Int, offset: Point) -> Point {
  member = @poses[pose]
  anchor.corner.plus(offset).minus(member.last_tile()).minus(member.margin)
}

pub inline fn Member.last_tile(self) -> Point { Point { x: Int(@width) - 1, y: Int(@height) - 1 } }

// Returns one of the spots in the row from an anchor to a shape.
pub fn Atlas.spot(self, anchor: Anchor, shape: Int, index: Int) -> Spot {
  row = @row(anchor, shape)
  (count, bytes) = (Int(row.count), @pages[anchor.shape].bytes[row.start + index..])
  pose = @first_pose[shape] + (bytes[2 * count] >> 1)
  Spot { pose, corner: @corner(anchor, pose, Point { x: bytes[0], y: bytes[count] }) }
}

// Adds the corners at which a pose joins every anchor to `found`. Their order and the effort that's
// returned are those of `bitmap.intersect`.
pub fn Atlas.intersect(self, anchors: [Anchor], pose: Int, edit found: List<Point>) -> Int {
  (shape, number) = (Int(@poses[pose].shape), Int(@poses[pose].number))
  first = anchors[0]
  row = @row(first, shape)
  var common = row.area(number)
  for other in anchors[1..] {
    area = @row(other, shape).area(number)
    common = common.intersection(area.moved(other.corner.minus(first.corner)))
  }

  if common.is_empty() { return 0 }

  count = Int(row.count)
  bytes = @pages[first.shape].bytes[row.start..][..3 * count]
  (xs, ys, tags) = (bytes[..count], bytes[count..2 * count], bytes[2 * count..])
  strip_count = common.width().ceil_div(64)
  var words = [u64(0); 4], at = tags.partition_point(tag => tag >> 1 < number)
  start = found.size
  while at < count and tags[at] >> 1 == number {
    offset = Point { x: xs[at], y: ys[at] }
    at += 1
    strip = (offset.x - common.left) >> 6
    if not ((0 <= strip)
        & (strip < strip_count)
        & (common.top <= offset.y)
        & (offset.y < common.bottom)) {
      continue
    }

    words[2 * strip + (offset.y >> 6)] |= u64(1) << (offset.y & 63)
    if offset.x < common.right and @joins_others(anchors, pose, offset) {
      found.push(@corner(first, pose, offset))
    }
  }

  // The row's strips start at its own left side, which may not be that of the common area.
  if row.is_wide {
    left = @corner(first, pose, common.corner()).x
    found[start..].sort_by(corner => ((corner.x - left) >> 6, corner.y, corner.x))
  }

  strip_count * common.height() / 4 + anchors.size * words.sum(word => word.count_ones())
}

// Whether an offset from the first anchor is in the bitmaps of all the others. It has to be in
// their areas.
inline fn Atlas.joins_others(self, anchors: [Anchor], pose: Int, offset: Point) -> Bool {
  anchors[1..].all(
    other => @has(@bit(other.pose, pose, offset.plus(anchors[0].corner).minus(other.corner)))
  )
}

// Finds the bit for an offset from one pose to another.
pub inline fn Atlas.bit(self, from: Int, to: Int, offset: Point) -> Bit {
  (earlier, later) = (@poses[min(from, to)], @poses[max(from, to)])
  (width, height) = (Int(earlier.width) + later.width - 1, Int(earlier.height) + later.height - 1)

  // Seen from the other pose, the same offsets point the other way, as if both had half a turn.
  half_turn = 4 * Int(from > to)
  (own, partners) = ((earlier.orientation + half_turn) & 7, (later.orientation + half_turn) & 7)
  index = @pages[earlier.shape].bit(own, later.shape, partners, offset, width, height)
  Bit { page: earlier.shape, index }
}

pub inline fn Atlas.prefetch(self, bit: Bit) { @pages[bit.page].bits.prefetch(bit.index >> 6) }

pub inline fn Atlas.has(self, bit: Bit) -> Bool {
  ((@pages[bit.page].bits[bit.index >> 6] >> (bit.index & 63)) & 1) != 0
}
