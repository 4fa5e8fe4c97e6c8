// A bitmap for each pair of poses, for a level whose shapes are too large or too full of doors for
// an atlas.

import ./bitmap { Bitmap }
import ./geometry { Point }
import ./pose { Pose }

// A pair of shapes has a block of bitmaps, with a row for each pose of the first shape and a column
// for each pose of the second.
pub type JoinTable {
  pub readonly bitmaps: List<Bitmap> = [],
  blocks: Map<(Int, Int), Block> = Map(),
}

data Block { start: Int, has_join: Bool }

pub fn JoinTable.new() -> JoinTable { JoinTable {} }

// Returns the position in `bitmaps` of the offsets from a pose to the first pose of a shape. Those
// to the shape's other poses follow it.
pub fn JoinTable.row(self, poses: [Pose], first_pose: [Int], pose: Int, shape: Int) -> Int {
  from = poses[pose].shape
  block = @blocks.get((from, shape)) else panic("no connection brings these shapes together")
  block.start + (pose - first_pose[from]) * (first_pose[shape + 1] - first_pose[shape])
}

// Adds the bitmaps from each of two shapes to the other, unless they're already there, and returns
// whether the shapes can join at all.
pub fn JoinTable.add(edit self, poses: [Pose], first_pose: [Int], first: Int, second: Int) -> Bool {
  if @blocks.get((first, second)) is some(block) { return block.has_join }

  (rows, columns) =
    (first_pose[first + 1] - first_pose[first], first_pose[second + 1] - first_pose[second])
  var offsets = List<List<Point>>()
  for row in 0..rows {
    for column in 0..columns {
      pose = poses[first_pose[first] + row]
      offsets.push(pose.joining_offsets(poses[first_pose[second] + column]))
    }
  }

  has_join = offsets.any(points => not points.is_empty())
  @blocks[(first, second)] = Block { start: @bitmaps.size, has_join }
  for points in offsets { @bitmaps.push(Bitmap.of(points)) }
  if first == second { return has_join }

  // Seen from the second shape, the same offsets point the other way.
  @blocks[(second, first)] = Block { start: @bitmaps.size, has_join }
  for column in 0..columns {
    for row in 0..rows {
      reversed = offsets[row * columns + column].map(offset => Point { x: -offset.x, y: -offset.y })
      @bitmaps.push(Bitmap.of(reversed))
    }
  }

  has_join
}
