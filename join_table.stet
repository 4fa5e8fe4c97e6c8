// A bitmap for each pair of poses, where one of the shapes isn't in the atlas. That's a shape
// that's too large or too full of doors, or that comes after the first 2,048, which fill it.

import parallel
import ./geometry { Point }
import ./offsets { Offsets }
import ./pose { Pose, count_poses }

// With fewer partners than this, waking other threads would take longer than they save.
const partners_worth_sharing = 16

// A pair of shapes has a section of bitmaps, with a row for each pose of the first shape and a
// column for each pose of the second.
pub type JoinTable {
  pub readonly bitmaps: List<Offsets> = [],
  sections: Map<(Int, Int), Section> = Map(),
}

data Section { start: Int, has_join: Bool }

pub fn JoinTable.new() -> JoinTable { JoinTable {} }

// Returns the position in `bitmaps` of the offsets from a pose to the first pose of a shape. Those
// to the shape's other poses follow it.
pub fn JoinTable.row(self, poses: [Pose], first_pose: [Int], pose: Int, shape: Int) -> Int {
  from = poses[pose].shape
  @section(from, shape).start + (pose - first_pose[from]) * count_poses(first_pose, shape)
}

pub fn JoinTable.can_join(self, first: Int, second: Int) -> Bool {
  @section(first, second).has_join
}

fn JoinTable.section(self, from: Int, to: Int) -> Section {
  @sections.get((from, to)) else panic("no connection brings these shapes together")
}

// Adds the bitmaps from a shape to each of some others and back, unless they're already there.
pub fn JoinTable.add(edit self, poses: [Pose], first_pose: [Int], shape: Int, partners: [Int]) {
  missing = partners.filter(partner => not @sections.has((shape, partner)))
  computed = if missing.size < partners_worth_sharing {
    missing.map(partner => BothWays.new(poses, first_pose, shape, partner))
  } else {
    parallel.map(missing, partner => BothWays.new(poses, first_pose, shape, partner))
  }

  for both_ways in take computed {
    BothWays { partner, there, back, has_join } = take both_ways
    @sections[(shape, partner)] = Section { start: @bitmaps.size, has_join }
    @bitmaps.append(there)
    if partner == shape { continue }
    @sections[(partner, shape)] = Section { start: @bitmaps.size, has_join }
    @bitmaps.append(back)
  }
}

// The bitmaps from a shape to a partner, and back.
data BothWays { partner: Int, there: List<Offsets>, back: List<Offsets>, has_join: Bool }

fn BothWays.new(poses: [Pose], first_pose: [Int], shape: Int, partner: Int) -> BothWays {
  rows = poses[first_pose[shape]..first_pose[shape + 1]]
  columns = poses[first_pose[partner]..first_pose[partner + 1]]
  offsets = rows.flat_map(row => columns.map(column => row.joining_offsets(column)))

  // Seen from the partner, the same offsets point the other way.
  var back = List<Offsets>()
  for column in 0..columns.size {
    for row in 0..rows.size {
      reversed =
        offsets[row * columns.size + column].map(offset => Point { x: -offset.x, y: -offset.y })
      back.push(Offsets.of(reversed))
    }
  }

  there = offsets.map(points => Offsets.of(points))
  BothWays { partner, there, back, has_join: there.any(bitmap => not bitmap.is_empty()) }
}
