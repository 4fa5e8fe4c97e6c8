// All that's worked out from a level before any seed is known: its poses, and for each pair of
// them that a connection could bring together, a bitmap of the offsets at which they join.

import ./atlas { Atlas, families_of }
import ./bridges { ShapeSet, set_of }
import ./geometry { Point }
import ./join_table { JoinTable }
import ./level { Level, LevelError }
import ./pose { Pose, poses_of }

pub type Catalog {
  // For each room, the rooms that it leads to, and the shapes that have enough doors for that.
  pub readonly neighbors: List<List<Int>>,
  pub readonly choices: List<List<Int>>,

  // A shape's poses start at first_pose[shape], and end where the next shape's start.
  pub readonly poses: List<Pose>,
  pub readonly first_pose: List<Int>,

  pub readonly joins: Joins,

  // For each room, the mean of its shapes' widths and heights.
  pub readonly widths: List<Int>,
  pub readonly summaries: List<Summary>,
}

// A room's choices, taken together.
pub data Summary {
  // The most tiles across that any of them is.
  reach: Int,
  pose_count: Int,
  // About how many spots they have on each door of a neighbor.
  spots_per_door: Int,
  shape_set: ShapeSet,
  // The most pairs of blocks that any of them has, or 0 if there's no atlas.
  most_pairs: Int,
}

pub type Joins = packed(Atlas) | loose(JoinTable)

pub fn Catalog.new(level: Level) -> Catalog fails LevelError {
  neighbors = level.neighbors()
  var choices = List<List<Int>>()
  for room, others in neighbors { choices.push(level.usable_shapes(room, others.size)) }

  var poses = List<Pose>(), first_pose: List<Int> = [0]
  for index, shape in level.shapes {
    poses.append(poses_of(shape, index))
    first_pose.push(poses.size)
  }

  widths = choices.map(shapes => {
    areas = shapes.map(shape => poses[first_pose[shape]].body.area)
    areas.sum(area => area.width() + area.height()) / (2 * areas.size)
  })

  var joins = Joins.loose(JoinTable.new())
  if families_of(poses, first_pose) is some(families) {
    joins = :packed(Atlas.new(families, partners(level, choices)))
  }

  summaries = choices.map(shapes => summarize(poses, first_pose, joins, shapes))

  // Many rooms tend to have the same long list of shapes.
  var done = Set<(List<Int>, List<Int>)>()
  for connection, (a, b) in level.connections {
    var can_join = false
    match edit joins {
      :packed(atlas) => {
        can_join = choices[a].any(first => choices[b].any(second => atlas.can_join(first, second)))
      }
      :loose(table) => {
        if not done.add((choices[a], choices[b])) { continue }
        for first in choices[a] {
          for second in choices[b] {
            if table.add(poses, first_pose, first, second) { can_join = true }
          }
        }
      }
    }

    if not can_join { fail :doors_never_meet(connection) }
  }

  Catalog { neighbors, choices, poses, first_pose, joins, widths, summaries }
}

fn summarize(poses: [Pose], first_pose: [Int], joins: Joins, shapes: [Int]) -> Summary {
  var reach = 0, pose_count = 0, door_count = 0, most_pairs = 0, shape_set: ShapeSet = 0
  for shape in shapes {
    (drawn, count) = (poses[first_pose[shape]], first_pose[shape + 1] - first_pose[shape])
    reach = max(reach, max(drawn.body.area.width(), drawn.body.area.height()))
    pose_count += count
    door_count += count * drawn.doors.size
    shape_set |= set_of(shape)
    if joins is :packed(atlas) {
      most_pairs = max(most_pairs, atlas.families[shape].pair_sides.size)
    }
  }

  Summary { reach, pose_count, spots_per_door: door_count / 4, shape_set, most_pairs }
}

// Returns the shapes that a connection could bring each shape together with.
fn partners(level: Level, choices: [List<Int>]) -> List<List<Int>> {
  shape_count = level.shapes.size
  size = shape_count.ceil_div(64)
  var sets = List.filled(shape_count * size, u64(0)), others = List.filled(size, u64(0))
  for (a, b) in level.connections {
    for (from, to) in [(a, b), (b, a)] {
      others.fill(0)
      for shape in choices[to] { others[shape >> 6] |= u64(1) << (shape & 63) }
      for shape in choices[from] {
        for i, word in others { sets[shape * size + i] |= word }
      }
    }
  }

  List.filled_by(shape_count, shape => {
    var shapes = List<Int>()
    for i, word in sets[shape * size..][..size] {
      var bits = word
      while bits != 0 {
        shapes.push(64 * i + bits.trailing_zeros())
        bits &= bits - 1
      }
    }

    shapes
  })
}

pub fn Catalog.pose_count(self, shape: Int) -> Int { @first_pose[shape + 1] - @first_pose[shape] }

// Whether two poses overlap, when the second's corner is at `offset` from the first's.
pub inline fn Catalog.overlaps(self, first: Int, second: Int, offset: Point) -> Bool {
  if @joins is :packed(atlas) {
    return atlas.figure(first).overlaps(atlas.figure(second), offset)
  }

  @poses[first].overlaps(@poses[second], offset)
}
