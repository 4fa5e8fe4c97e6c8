// Intersects the bitmaps of two placed rooms, for all of a shape's poses at once. The offsets and
// the effort are those that `Atlas.intersect` gives one pose at a time. Where the atlas's bridges
// propose only a few offsets, a meeting intersects just those bits.

import masks
import cpu/simd512
import ./atlas { Anchor, Atlas, Bit }
import ./bits { first_bits, lane_count }
import ./bridges { Bridge, ShapeSet, set_of }
import ./catalog { Summary }
import ./charges
import ./geometry { Area, Point }
import ./page { Row, Sides, ends_word }
import ./pose { Spot }

// Two anchors. The offset between them is also split into what's added to a side and what's taken
// from it, to move the second one's areas to where the first one's are counted from.
pub type Span { first: Anchor, second: Anchor, offset: Point, added: Sides, taken: Sides }
  claim every k in 0..16 {
    @added[k] == min(255, max(0, if k < 8 { @offset.x } else { @offset.y }))
      and @taken[k] == min(255, max(0, if k < 8 { -@offset.x } else { -@offset.y }))
  }

pub inline fn Span.new(first: Anchor, second: Anchor) -> Span {
  offset = second.corner.minus(first.corner)

  // An area that moves by more than a byte misses the first anchor's, however far it goes.
  (right, down) = (u8(offset.x.clamp(0, 255)), u8(offset.y.clamp(0, 255)))
  (left, up) = (u8((-offset.x).clamp(0, 255)), u8((-offset.y).clamp(0, 255)))
  var added: Sides = [0; 16], taken: Sides = [0; 16]
  for k in 0..8 {
    (added[k], added[8 + k], taken[k], taken[8 + k]) = (right, down, left, up)
  }

  Span { first, second, offset, added, taken }
}

// Whether the anchors are so far apart that no bitmaps of a room this many tiles across even have
// an area in common.
pub inline fn are_out_of_reach(atlas: Atlas, first: Anchor, second: Anchor, reach: Int) -> Bool {
  // No room of that size can share a tile with both of them, so none can join both.
  claim every room: Area {
    if room.right - room.left <= reach
        and room.bottom - room.top <= reach
        and shares_a_tile(atlas, first, room)
        and shares_a_tile(atlas, second, room) {
      not result
    }
  }

  offset = second.corner.minus(first.corner)
  (ahead, behind) = (
    offset.minus(atlas.poses[first.pose].last_tile()),
    offset.plus(atlas.poses[second.pose].last_tile()),
  )
  max(max(ahead.x, ahead.y), -min(behind.x, behind.y)) >= reach
}

spec fn shares_a_tile(atlas: Atlas, anchor: Anchor, room: Area) -> Bool {
  member = atlas.poses.get(anchor.pose) else return false
  room.left < anchor.corner.x + member.width
    and anchor.corner.x < room.right
    and room.top < anchor.corner.y + member.height
    and anchor.corner.y < room.bottom
}

// The area that each pose's two bitmaps have in common. The height is 0 if it's empty, or if the
// pose comes after the last that's wanted.
data Common { starts: Sides, sizes: Sides, heights: Sides }

inline fn Span.common(self, first: Row, second: Row, last_pose: u8) -> Common {
  // The bytes give just what exact arithmetic would, however far apart the anchors are.
  claim every k in 0..16 {
    result.sizes[k] == @size_of(first, second, k)
      and (result.sizes[k] == 0 or result.starts[k] == @start_of(first, second, k))
  }

  claim every pose in 0..8 {
    result.heights[pose]
      == if result.sizes[pose] > 0 and pose <= last_pose { result.sizes[8 + pose] } else { 0 }
  }

  var starts: Sides = [0; 16], sizes: Sides = [0; 16], heights: Sides = [0; 16]
  for k in 0..16 {
    start = second.starts[k].saturating_add(@added[k]).saturating_sub(@taken[k])
    end = second.ends[k].saturating_add(@taken[k]).saturating_sub(@added[k])
    starts[k] = max(first.starts[k], start)
    sizes[k] = (~max(first.ends[k], end)).saturating_sub(starts[k])
  }

  for k in 0..16 { heights[k] = sizes[k ^ 8] }

  for k in 0..16 {
    heights[k] = if (sizes[k] > 0) & (u8(k) <= last_pose) { heights[k] } else { 0 }
  }

  Common { starts, sizes, heights }
}

// Where the two bitmaps' areas both start, and how far they both go on, for a side of a pose.
spec fn Span.start_of(self, first: Row, second: Row, k: Int) -> Int {
  require 0 <= k < 16

  max(first.starts[k], second.starts[k] + (if k < 8 { @offset.x } else { @offset.y }))
}

spec fn Span.size_of(self, first: Row, second: Row, k: Int) -> Int {
  require 0 <= k < 16

  end = min(255 - first.ends[k], 255 - second.ends[k] + (if k < 8 { @offset.x } else { @offset.y }))
  max(0, end - @start_of(first, second, k))
}

const every_pose: u8 = 7

// The lanes whose offsets are in the common area's rows, and not west of it.
inline fn Common.scanned(self, xs: [u8], ys: [u8], tags: [u8]) -> u64 {
  (starts, heights) = (@starts, @heights)
  masks.bitmask_x64(k => {
    pose = (tags[k] >> 1) & 7
    (xs[k] >= starts[Int(pose)]) & (ys[k] -% starts[Int((pose | 8) & 15)] < heights[Int(pose)])
  })
}

// Returns the effort of intersecting the bitmaps of all these shapes, as far as one of each
// shape's poses, apart from that of the offsets that are found.
pub simd fn Span.effort(self, atlas: Atlas, shapes: [Int], last_pose: u8 = every_pose) -> Int {
  simd512.enable()

  (page, other) = (atlas.pages[@first.shape], atlas.pages[@second.shape])
  var effort = 0, scans = [u32(0); 16]
  for shape in shapes {
    row = page.row(@first.number, shape)
    pose_count = min(row.pose_count, last_pose + 1)
    effort += 2 * charges.bitmap_look * pose_count
    if row.is_wide {
      for pose in atlas.first_pose[shape]..atlas.first_pose[shape] + pose_count {
        effort += atlas.intersection_effort([@first, @second], pose)
      }

      continue
    }

    // No common area is wider than a word, so this is `charges.scan` for each pose.
    common = @common(row, other.row(@second.number, shape), last_pose)
    for k in 0..16 { scans[k] +%= u32(common.heights[k] / charges.words_per_unit) }
    if masks.bitmask_x16(k => common.heights[k] > 0) == 0 { continue }

    count = Int(row.count)
    bytes = page.bytes[row.start..][..3 * count + lane_count]
    for at in 0..count by lane_count {
      (xs, ys) = (bytes[at..][..lane_count], bytes[count + at..][..lane_count])
      tags = bytes[2 * count + at..][..lane_count]
      words = common.scanned(xs, ys, tags) & masks.bitmask_x64(k => (tags[k] & ends_word) != 0)
      effort += 2 * charges.set_word * (words & first_bits(count - at)).count_ones()
    }
  }

  var sum: u32 = 0
  for k in 0..16 { sum +%= scans[k] }

  effort + sum
}

// Adds the spots at which a shape joins both anchors to `found`.
fn Span.add_spots(self, atlas: Atlas, shape: Int, edit found: List<Spot>) {
  var corners = List<Point>()
  for pose in atlas.first_pose[shape]..atlas.first_pose[shape] + atlas.families[shape].poses.size {
    corners.clear()
    _ = atlas.intersect([@first, @second], pose, edit corners)
    for corner in corners { found.push(Spot { pose, corner }) }
  }
}

// The spots at which a room joins both anchors, for one shape at a time.
pub type Meeting {
  // If `is_complete`, these are the spots. No spot has a shape that's not in the set.
  is_complete: Bool = false,
  proposals: List<Proposal> = [],
  pub readonly shapes: ShapeSet = 0,

  // About how many nanoseconds have gone into looking for bridges.
  pub readonly work: Int = 0,

  // This is kept only to save allocating it.
  bridges: List<Bridge> = [],
}

data Proposal { pose: Int, offset: Point, bits: [Bit; 2] }

pub fn Meeting.new() -> Meeting { Meeting {} }

// With more pairs of the anchors' doors than this for each pose of the room, it's quicker to go
// through the room's bitmaps than to look for bridges.
const max_door_pairs_per_pose = 16

// `summary` is that of the room's choices. The spots are the same with or without bridges.
pub fn Meeting.start(
  edit self,
  atlas: Atlas,
  span: Span,
  choices: [Int],
  summary: Summary,
  may_use_bridges: Bool,
) {
  (first, second, shapes) = (span.first, span.second, summary.shape_set)
  @proposals.clear()
  @bridges.clear()
  door_pairs = Int(atlas.poses[first.pose].door_count) * atlas.poses[second.pose].door_count
  @is_complete = may_use_bridges
    and door_pairs <= max_door_pairs_per_pose * summary.pose_count
    and atlas.bridges.between(
      atlas.figure(first.pose),
      atlas.doors[second.pose],
      span.offset,
      shapes,
      edit @bridges,
      edit @work,
    )
  @shapes = if @is_complete { 0 } else { shapes }
  if not @is_complete { return }

  // Each bit is likely to miss the cache, so they're all asked for before any is read.
  for bridge in @bridges {
    (shape, family) = (bridge.shape, atlas.families[bridge.shape])
    number = family.numbers[bridge.orientation] else continue
    if atlas.families.size > 64 and not choices.has(shape) { continue }

    figure = family.figures[bridge.orientation]
    last_tile = Point { x: figure.width - 1, y: figure.height - 1 }
    offset = bridge.door.at().minus(figure.doors[bridge.own_door].at()).plus(last_tile)
    pose = atlas.first_pose[shape] + number
    bits = [
      atlas.bit(first.pose, pose, offset),
      atlas.bit(second.pose, pose, offset.minus(span.offset)),
    ]
    for bit in bits { atlas.prefetch(bit) }
    @proposals.push(Proposal { pose, offset, bits })
  }

  var count = 0
  for at in 0..@proposals.size {
    proposal = @proposals[at]
    is_in_both = atlas.has(proposal.bits[0]) & atlas.has(proposal.bits[1])
    @proposals[count] = proposal
    count += Int(is_in_both)
    @shapes |= set_of(atlas.poses[proposal.pose].shape) *% u64(is_in_both)
  }

  @proposals.truncate(count)
}

// Adds a shape's spots to an empty list, in the order of its bitmaps.
pub fn Meeting.list(self, atlas: Atlas, span: Span, shape: Int, edit found: List<Spot>) {
  if (@shapes & set_of(shape)) == 0 { return }
  if not @is_complete
      or (atlas.pages[span.first.shape].has_wide_row and atlas.row(span.first, shape).is_wide) {
    span.add_spots(atlas, shape, edit found)
    return
  }

  // A spot is proposed once for each pair of doors that meets there. There are only a few, so each
  // is put straight into its place.
  for proposal in @proposals {
    if atlas.poses[proposal.pose].shape != shape { continue }
    spot = Spot {
      pose: proposal.pose,
      corner: atlas.corner(span.first, proposal.pose, proposal.offset),
    }

    var at = found.size
    while at > 0 and order_of(spot) < order_of(found[at - 1]) { at -= 1 }
    if at == 0 or found[at - 1] != spot { found.insert(at, spot) }
  }
}

inline fn order_of(spot: Spot) -> (Int, Int, Int) { (spot.pose, spot.corner.y, spot.corner.x) }
