// The bitmaps between shapes that have figures, with a page for each shape. These are the first of
// a catalog's shapes, so they and their poses have the same numbers here as there.

import masks
import cpu/simd512
import ./bits { each_bit, first_bits, lane_count }
import ./bridges { Bridges, DoorLanes }
import ./charges
import ./draft { pages_of }
import ./figure { Figure, Outline }
import ./geometry { Area, Point, Stride, origin }
import ./offsets { Layer, Offsets, common_area_of, each_common_point }
import ./page { Family, Page, Row, ends_word }
import ./pose { Pose, Spot }

// Each page has a column number for every shape, so any past this many go in the JoinTable.
pub const max_shapes = 2048

pub type Atlas {
  pub readonly families: List<Family>,
  pub readonly pages: List<Page>,
  pub readonly first_pose: List<Int>,
  pub readonly poses: List<Member>,
  pub readonly bridges: Bridges,
  pub readonly outlines: List<Outline>,
  pub readonly doors: List<DoorLanes>,
}

// A pose as one of its shape's, with what's most often wanted from its figure.
pub data Member { shape: u16, number: u8, orientation: u8, width: u8, height: u8, door_count: u8 }

// A placed room.
pub data Anchor { pose: Int, shape: Int, number: Int, corner: Point }

// A bit of one page's bitmaps.
pub data Bit { page: Int, index: Int }

// `partners` has the shapes that each of the atlas's shapes can be connected to.
pub fn Atlas.new(poses: [Pose], starts: [Int], partners: [List<Int>]) -> Atlas {
  families = List.filled_by(partners.size, shape => {
    own = poses[starts[shape]..starts[shape + 1]]
    Family.new(Figure.of(own[0]), own.map(pose => pose.orientations[0].index()))
  })

  pages = pages_of(families, partners)
  var members = List<Member>(), first_pose = List<Int>()
  for shape, family in families {
    first_pose.push(members.size)
    for number, turn in family.poses {
      figure = family.figures[turn]
      members.push(Member {
        shape: u16(shape),
        number: u8(number),
        orientation: u8(turn),
        width: u8(figure.width),
        height: u8(figure.height),
        door_count: u8(figure.doors.size),
      })
    }
  }

  bridges = Bridges.new(families)
  doors = families.flat_map(family => family.poses.map(turn => DoorLanes.of(family.figures[turn])))
  outlines = families.flat_map(family => family.poses.map(turn => family.figures[turn].outline()))
  Atlas { families, pages, first_pose, poses: members, bridges, outlines, doors }
}

pub inline fn Atlas.has_shape(self, shape: Int) -> Bool { shape < @families.size }

pub inline fn Atlas.has_pose(self, pose: Int) -> Bool { pose < @poses.size }

pub fn Atlas.can_join(self, first: Int, second: Int) -> Bool {
  for number in 0..@families[first].poses.size {
    if @pages[first].row(number, second).count > 0 { return true }
  }

  false
}

pub inline fn Atlas.anchor(self, spot: Spot) -> Anchor {
  Spot { pose, corner } = spot
  Anchor { pose, shape: @poses[pose].shape, number: @poses[pose].number, corner }
}

pub inline fn Atlas.figure(self, pose: Int) -> read Figure {
  @families[@poses[pose].shape].figures[@poses[pose].orientation]
}

pub inline fn Atlas.row(self, anchor: Anchor, shape: Int) -> read Row {
  @pages[anchor.shape].row(anchor.number, shape)
}

// Returns a pose's corner, given its offset from an anchor.
pub inline fn Atlas.corner(self, anchor: Anchor, pose: Int, offset: Point) -> Point {
  anchor.corner.plus(offset).minus(@poses[pose].last_tile())
}

pub inline fn Member.last_tile(self) -> Point { Point { x: Int(@width) - 1, y: Int(@height) - 1 } }

// Returns one of the spots in the row from an anchor to a shape.
pub fn Atlas.spot(self, anchor: Anchor, shape: Int, index: Int) -> Spot {
  row = @row(anchor, shape)
  (count, bytes) = (Int(row.count), @pages[anchor.shape].bytes[row.start + index..])
  pose = @first_pose[shape] + (bytes[2 * count] >> 1)
  Spot { pose, corner: @corner(anchor, pose, Point { x: bytes[0], y: bytes[count] }) }
}

// Adds the corners at which a pose joins every anchor to `found`. Their order and the effort that's
// returned are those of `offsets.intersect`.
pub simd fn Atlas.intersect(self, anchors: [Anchor], pose: Int, edit found: List<Point>) -> Int {
  simd512.enable()

  common = @common_area(anchors, pose)
  if common.is_empty() { return 0 }

  // The effort is by the word, and a word can hold 64 offsets. So each has to be ruled out cheaply.
  (first, second) = (anchors[0], anchors[min(1, anchors.size - 1)])
  (page, stride) = @stride(second.pose, pose, first.corner.minus(second.corner))
  bits = @pages[page].bits[..]
  start = found.size
  word_count = @scan(anchors, pose, common, (x, y) => {
    index = stride.base + x * stride.x_step + y * stride.y_step
    if ((bits[index >> 6] >> (index & 63)) & 1) != 0
        and @joins_from(2, anchors, pose, Point { x, y }) {
      found.push(@corner(first, pose, Point { x, y }))
    }
  })

  // The row's strips start at its own left side, which may not be that of the common area.
  if found.size > start + 1 and @row(first, @poses[pose].shape).is_wide {
    left = @corner(first, pose, common.corner()).x
    found[start..].sort_by(corner => ((corner.x - left) >> 6, corner.y, corner.x))
  }

  charges.intersection(common, anchors.size, word_count)
}

// The same, for a pose that also has to join some rooms that aren't in the atlas, whose bitmaps are
// the layers. The effort depends on whether the first of all the rooms is one of those.
pub simd fn Atlas.intersect_with(
  self,
  anchors: [Anchor],
  bitmaps: [Offsets],
  layers: [Layer],
  is_layer_first: Bool,
  pose: Int,
  edit found: List<Point>,
) -> Int {
  simd512.enable()

  to_offset = origin.minus(@corner(anchors[0], pose, origin))
  common =
    common_area_of(bitmaps, layers).moved(to_offset).intersection(@common_area(anchors, pose))
  if common.is_empty() { return 0 }

  (page, stride) = @stride(anchors[0].pose, pose, to_offset)
  bits = @pages[page].bits[..]
  var word_count = each_common_point(
    bitmaps,
    layers,
    common.moved(origin.minus(to_offset)),
    corner => {
      index = stride.base + corner.x * stride.x_step + corner.y * stride.y_step
      if ((bits[index >> 6] >> (index & 63)) & 1) != 0
          and @joins_from(1, anchors, pose, corner.plus(to_offset)) {
        found.push(corner)
      }
    },
  )

  if not is_layer_first {
    word_count = @scan(anchors, pose, common, (_, _) => {})
  }

  charges.intersection(common, anchors.size + layers.size, word_count)
}

// Returns just the effort that `intersect` would.
pub simd fn Atlas.intersection_effort(self, anchors: [Anchor], pose: Int) -> Int {
  simd512.enable()

  common = @common_area(anchors, pose)
  if common.is_empty() {
    0
  } else {
    charges.intersection(common, anchors.size, @scan(anchors, pose, common, (_, _) => {}))
  }
}

// The area that all of the anchors' bitmaps cover, in offsets from the first.
inline fn Atlas.common_area(self, anchors: [Anchor], pose: Int) -> Area {
  (shape, number) = (Int(@poses[pose].shape), Int(@poses[pose].number))
  var common = @row(anchors[0], shape).area(number)
  for other in anchors[1..] {
    area = @row(other, shape).area(number)
    common = common.intersection(area.moved(other.corner.minus(anchors[0].corner)))
  }

  common
}

// Visits each of the first anchor's offsets that's in the common area, and counts their words.
inline fn Atlas.scan(self, anchors: [Anchor], pose: Int, common: Area, visit: fn(u8, u8)) -> Int {
  row = @row(anchors[0], @poses[pose].shape)
  (count, number) = (Int(row.count), @poses[pose].number)
  bytes = @pages[anchors[0].shape].bytes[row.start..][..3 * count + lane_count]
  strip_count = common.width().ceil_div(64)
  (left, top) = (u8(common.left), u8(common.top))
  (width, height, strips_width) = (u8(common.width()), u8(common.height()), u8(64 * strip_count))

  var words = [u64(0); 4], word_count = 0
  first = if number == 0 {
    0
  } else {
    bytes[2 * count..][..count].partition_point(tag => tag >> 1 < number)
  }

  for at in first..count by lane_count {
    (xs, ys) = (bytes[at..][..lane_count], bytes[count + at..][..lane_count])
    tags = bytes[2 * count + at..][..lane_count]
    own = masks.bitmask_x64(k => tags[k] >> 1 == number) & first_bits(count - at)
    scanned = own & masks.bitmask_x64(k => (xs[k] -% left < strips_width) & (ys[k] -% top < height))
    inside = scanned & masks.bitmask_x64(k => xs[k] -% left < width)
    each_bit(inside, k => visit(xs[k], ys[k]))

    last_of_word = scanned & masks.bitmask_x64(k => (tags[k] & ends_word) != 0)
    if not row.is_wide {
      word_count += last_of_word.count_ones()
    } else {
      // A wide row's words aren't those of the common area, so they have to be told apart again. Of
      // a run of offsets that are in one word of both, it's enough to look at the last.
      west = scanned & masks.bitmask_x64(k => xs[k] -% left < 64)
      lanes = last_of_word | (west & ~(west >> 1)) | (scanned & ~(scanned >> 1))
      each_bit(lanes, k => {
        (x, y) = (xs[k], ys[k])
        words[(2 * ((x - left) >> 6) + (y >> 6)) & 3] |= u64(1) << (y & 63)
      })
    }

    if own != u64.max_value() { break }
  }

  word_count + words.sum(word => word.count_ones())
}

// Whether an offset from the first anchor is in the bitmaps of all those from some position on. It
// has to be in their areas.
inline fn Atlas.joins_from(self, first: Int, anchors: [Anchor], pose: Int, offset: Point) -> Bool {
  anchors[min(first, anchors.size)..].all(
    other => @has(@bit(other.pose, pose, offset.plus(anchors[0].corner).minus(other.corner)))
  )
}

// Returns the page that has the bits from one pose to another, and where they are in it, for
// offsets that are counted from `start`.
inline fn Atlas.stride(self, from: Int, to: Int, start: Point) -> (Int, Stride) {
  Bit { page, index: base } = @bit(from, to, start)
  (east, south) = (@bit(from, to, start.step(:east)), @bit(from, to, start.step(:south)))
  (page, Stride { base, x_step: east.index - base, y_step: south.index - base })
}

// Finds the bit for an offset from one pose to another.
pub inline fn Atlas.bit(self, from: Int, to: Int, offset: Point) -> Bit {
  (earlier, later) = (@poses[min(from, to)], @poses[max(from, to)])
  (width, height) = (Int(earlier.width) + later.width - 1, Int(earlier.height) + later.height - 1)

  // Seen from the other pose, the same offsets point the other way, as if both had half a turn.
  half_turn = 4 * Int(from > to)
  (own, partners) = ((earlier.orientation + half_turn) & 7, (later.orientation + half_turn) & 7)
  index = @pages[earlier.shape].bit(own, later.shape, partners, offset, width, height)
  Bit { page: earlier.shape, index }
}

pub inline fn Atlas.prefetch(self, bit: Bit) { @pages[bit.page].bits.prefetch(bit.index >> 6) }

pub inline fn Atlas.has(self, bit: Bit) -> Bool {
  ((@pages[bit.page].bits[bit.index >> 6] >> (bit.index & 63)) & 1) != 0
}
