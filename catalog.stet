// All that's worked out from a level before any seed is known: its poses, and for each pair of
// them that a connection could bring together, a bitmap of the offsets at which they join.

import ./bitmap { Bitmap }
import ./geometry { Point }
import ./level { Level, LevelError }
import ./pose { Pose, poses_of }

pub type Catalog {
  // For each room, the rooms that it leads to, and the shapes that have enough doors for that.
  pub readonly neighbors: List<List<Int>>,
  pub readonly choices: List<List<Int>>,

  // A shape's poses start at first_pose[shape], and end where the next shape's start.
  pub readonly poses: List<Pose>,
  pub readonly first_pose: List<Int>,

  // A pair of shapes has a block of bitmaps, with a row for each pose of the first shape and a
  // column for each pose of the second.
  pub readonly joins: List<Bitmap>,
  blocks: Map<(Int, Int), Block>,

  // For each room, the mean of its shapes' widths and heights.
  pub readonly widths: List<Int>,
}

data Block { start: Int, has_join: Bool }

pub fn Catalog.new(level: Level) -> Catalog fails LevelError {
  neighbors = level.neighbors()
  var choices = List<List<Int>>()
  for room, others in neighbors { choices.push(level.usable_shapes(room, others.size)) }

  var poses = List<Pose>(), first_pose: List<Int> = [0]
  for index, shape in level.shapes {
    poses.append(poses_of(shape, index))
    first_pose.push(poses.size)
  }

  widths = choices.map(shapes => {
    areas = shapes.map(shape => poses[first_pose[shape]].body.area)
    areas.sum(area => area.width() + area.height()) / (2 * areas.size)
  })

  var catalog = Catalog {
    neighbors,
    choices: copy choices,
    poses,
    first_pose,
    joins: [],
    blocks: Map(),
    widths,
  }

  // Many rooms tend to have the same long list of shapes.
  var done = Set<(List<Int>, List<Int>)>()
  for connection, (a, b) in level.connections {
    if not done.add((choices[a], choices[b])) { continue }
    var can_join = false
    for first in choices[a] {
      for second in choices[b] {
        if catalog.add_blocks(first, second) { can_join = true }
      }
    }

    if not can_join { fail :doors_never_meet(connection) }
  }

  catalog
}

pub fn Catalog.pose_count(self, shape: Int) -> Int { @first_pose[shape + 1] - @first_pose[shape] }

// Returns the position in `joins` of the offsets from a pose to the first pose of a shape. Those to
// the shape's other poses follow it.
pub fn Catalog.join_row(self, pose: Int, shape: Int) -> Int {
  from = @poses[pose].shape
  block = @blocks.get((from, shape)) else panic("no connection brings these shapes together")
  block.start + (pose - @first_pose[from]) * @pose_count(shape)
}

// Adds the bitmaps from each of two shapes to the other, unless they're already there, and returns
// whether the shapes can join at all.
fn Catalog.add_blocks(edit self, first: Int, second: Int) -> Bool {
  if @blocks.get((first, second)) is some(block) { return block.has_join }

  (rows, columns) = (@pose_count(first), @pose_count(second))
  var offsets = List<List<Point>>()
  for row in 0..rows {
    for column in 0..columns {
      pose = @poses[@first_pose[first] + row]
      offsets.push(pose.joining_offsets(@poses[@first_pose[second] + column]))
    }
  }

  has_join = offsets.any(points => not points.is_empty())
  @blocks[(first, second)] = Block { start: @joins.size, has_join }
  for points in offsets { @joins.push(Bitmap.of(points)) }
  if first == second { return has_join }

  // Seen from the second shape, the same offsets point the other way.
  @blocks[(second, first)] = Block { start: @joins.size, has_join }
  for column in 0..columns {
    for row in 0..rows {
      reversed = offsets[row * columns + column].map(offset => Point { x: -offset.x, y: -offset.y })
      @joins.push(Bitmap.of(reversed))
    }
  }

  has_join
}
