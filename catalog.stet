// All that's worked out from a level before any seed is known: its poses, and for each pair of
// them that a connection could bring together, a bitmap of the offsets at which they join.

import ./atlas { Atlas, max_shapes }
import ./bits { each_bit }
import ./bridges { ShapeSet, set_of }
import ./figure { has_figure }
import ./geometry { Point }
import ./join_table { JoinTable }
import ./level { Level, LevelError }
import ./pose { Pose, count_poses, poses_of }

pub type Catalog {
  // The catalog has only the shapes that some room can have, and numbers them for itself, starting
  // with the atlas's. This has each one's number in the level.
  pub readonly level_shapes: List<Int>,

  // For each room, the rooms that it leads to, and the shapes that have enough doors for that.
  pub readonly neighbors: List<List<Int>>,
  pub readonly menu: Menu,

  // A shape's poses start at first_pose[shape], and end where the next shape's start.
  pub readonly poses: List<Pose>,
  pub readonly first_pose: List<Int>,

  // A pair's bitmaps are in the atlas if both of its shapes are, and otherwise in the table.
  pub readonly atlas: Atlas,
  pub readonly table: JoinTable,
}

// The shapes that a search may give each room.
pub data Menu {
  choices: List<List<Int>>,
  // For each room, the mean of its shapes' widths and heights.
  widths: List<Int>,
  summaries: List<Summary>,
}

// A room's choices, taken together.
pub data Summary {
  // The most tiles across that any of them is.
  reach: Int,
  pose_count: Int,
  // About how many spots they have on each door of a neighbor.
  spots_per_door: Int,
  shape_set: ShapeSet,
  // Whether the atlas has them all, and the most pairs of blocks that any has there.
  is_in_atlas: Bool,
  most_pairs: Int,
}

pub fn Catalog.new(level: Level) -> Catalog fails LevelError {
  neighbors = level.neighbors()
  var choices = List<List<Int>>()
  for room, others in neighbors { choices.push(level.usable_shapes(room, others.size)) }

  (level_shapes, atlas_size) = shapes_in_use(level, choices)
  var poses = List<Pose>(), first_pose: List<Int> = [0], numbers = List.filled(level.shapes.size, 0)
  for number, shape in level_shapes {
    numbers[shape] = number
    poses.append(poses_of(level.shapes[shape], number))
    first_pose.push(poses.size)
  }

  for edit shapes in choices {
    for edit shape in shapes { shape = numbers[shape] }
  }

  atlas = Atlas.new(poses, first_pose, partners(level, choices, atlas_size))
  menu = Menu.new(poses, first_pose, atlas, choices)

  // Many rooms tend to have the same long list of shapes.
  var table = JoinTable.new(), done = Set<(List<Int>, List<Int>)>()
  for connection, (a, b) in level.connections {
    if not (menu.summaries[a].is_in_atlas and menu.summaries[b].is_in_atlas) {
      if not done.add((menu.choices[a], menu.choices[b])) { continue }
      for (from, to) in [(a, b), (b, a)] {
        for shape in menu.choices[from] {
          if not atlas.has_shape(shape) { table.add(poses, first_pose, shape, menu.choices[to]) }
        }
      }
    }

    can_join = menu.choices[a].any(first => menu.choices[b].any(second => {
      if atlas.has_shape(max(first, second)) {
        atlas.can_join(first, second)
      } else {
        table.can_join(first, second)
      }
    }))

    if not can_join { fail :doors_never_meet(connection) }
  }

  Catalog { level_shapes, neighbors, menu, poses, first_pose, atlas, table }
}

pub fn Menu.new(
  poses: [Pose],
  first_pose: [Int],
  atlas: Atlas,
  take choices: List<List<Int>>,
) -> Menu {
  widths = choices.map(shapes => {
    areas = shapes.map(shape => poses[first_pose[shape]].body.area)
    areas.sum(area => area.width() + area.height()) / (2 * areas.size)
  })

  summaries = choices.map(shapes => summarize(poses, first_pose, atlas, shapes))
  Menu { choices, widths, summaries }
}

// Returns the shapes that any room can have, with those for the atlas first, and how many that is.
fn shapes_in_use(level: Level, choices: [List<Int>]) -> (List<Int>, Size) {
  var is_used = List.filled(level.shapes.size, false)
  for shapes in choices {
    for shape in shapes { is_used[shape] = true }
  }

  var for_atlas = List<Int>(), others = List<Int>()
  for index, shape in level.shapes {
    if not is_used[index] { continue }
    if for_atlas.size < max_shapes and has_figure(shape) {
      for_atlas.push(index)
    } else {
      others.push(index)
    }
  }

  (for_atlas + others, for_atlas.size)
}

fn summarize(poses: [Pose], first_pose: [Int], atlas: Atlas, shapes: [Int]) -> Summary {
  var reach = 0, pose_count = 0, door_count = 0, most_pairs = 0, shape_set: ShapeSet = 0
  for shape in shapes {
    (drawn, count) = (poses[first_pose[shape]], count_poses(first_pose, shape))
    reach = max(reach, max(drawn.body.area.width(), drawn.body.area.height()))
    pose_count += count
    door_count += count * drawn.doors.size
    shape_set |= set_of(shape)
    if atlas.has_shape(shape) {
      most_pairs = max(most_pairs, atlas.families[shape].pair_sides.size)
    }
  }

  is_in_atlas = shapes.all(shape => atlas.has_shape(shape))
  Summary { reach, pose_count, spots_per_door: door_count / 4, shape_set, is_in_atlas, most_pairs }
}

// Returns those of the first `shape_count` shapes that a connection could bring each together with.
fn partners(level: Level, choices: [List<Int>], shape_count: Size) -> List<List<Int>> {
  size = shape_count.ceil_div(64)
  var sets = List.filled(shape_count * size, u64(0)), others = List.filled(size, u64(0))
  for (a, b) in level.connections {
    for (from, to) in [(a, b), (b, a)] {
      others.fill(0)
      for shape in choices[to] {
        if shape < shape_count { others[shape >> 6] |= u64(1) << (shape & 63) }
      }

      for shape in choices[from] {
        if shape >= shape_count { continue }
        for i, word in others { sets[shape * size + i] |= word }
      }
    }
  }

  List.filled_by(shape_count, shape => {
    var shapes = List<Int>()
    for i, word in sets[shape * size..][..size] { each_bit(word, bit => shapes.push(64 * i + bit)) }

    shapes
  })
}

// Whether two poses overlap, when the second's corner is at `offset` from the first's.
pub inline fn Catalog.overlaps(self, first: Int, second: Int, offset: Point) -> Bool {
  if @atlas.has_pose(max(first, second)) {
    return @atlas.figure(first).overlaps(@atlas.figure(second), offset)
  }

  @poses[first].overlaps(@poses[second], offset)
}
