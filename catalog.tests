import random
import ./bench/levels { level_of }
import ./offsets { Layer, intersect }
import ./geometry { Point, origin }
import ./level { Room }
import ./model
import ./pose { Spot }
import ./samples { cell, random_shape, without_margin }
import ./shape { Shape }

fn Catalog.offsets(self, from: Int, to: Int) -> Set<Point> {
  (first, second) = (@poses[from].shape, @poses[to].shape)
  var table = JoinTable.new(), found = List<Point>()
  table.add(@poses, @first_pose, first, [second])
  bitmap = table.row(@poses, @first_pose, from, second) + to - @first_pose[second]
  _ = intersect(table.bitmaps, [Layer { bitmap, shift: origin }], edit found)

  // An atlas has to hold the same offsets as a table does.
  atlas = @atlas
  var listed = List<Point>()
  _ = atlas.intersect([atlas.anchor(Spot { pose: from, corner: origin })], to, edit listed)
  expect listed == found
  Set.of(found)
}

test "two square rooms join on four sides, and share a wall" {
  catalog = Catalog.new(level_of([Shape.parse(cell)], 2, [(0, 1)]))
  expect catalog.offsets(0, 0)
    == Set.of([(4, 0), (-4, 0), (0, 4), (0, -4)].map(((x, y)) => Point { x, y }))
}

test "orientations that give the same tiles are one pose" {
  shapes = [cell, "####\n+..+\n####", "#+##\n#..#\n####"].map(
    drawing => Shape.parse(drawing, may_turn: true, may_mirror: true)
  )
  catalog = Catalog.new(level_of(shapes, 1, []))
  expect [0, 1, 2].map(shape => count_poses(catalog.first_pose, shape)) == [1, 2, 8]
}

test "a bitmap has just the offsets that join doors without overlap" (seed: u32) {
  var rng = random.new(seed)
  shapes = [random_shape(edit rng), random_shape(edit rng)]
  if shapes.any(shape => shape.doors.is_empty()) { return }

  // The square room joins itself, so the level is accepted even if the others can't join.
  level = level_of([shapes[0], shapes[1], Shape.parse(cell)], 2, [(0, 1)])
  catalog = Catalog.new(level)
  (from, to) = (rng.below(catalog.poses.size), rng.below(catalog.poses.size))
  (first, second) = (catalog.poses[from], catalog.poses[to])
  orientation = second.orientations[rng.below(second.orientations.size)]
  fixed = model.stamp(without_margin(level.shapes[first.shape]), first.orientations[0], 0, 0)
  partner = without_margin(level.shapes[second.shape])
  var expected = Set<Point>()
  for x in -6..=6 {
    for y in -6..=6 {
      moved = model.stamp(partner, orientation, x, y)
      if model.join(fixed, moved) { expected.add(Point { x, y }) }
    }
  }

  expect catalog.offsets(from, to) == expected
}

test "a shape that no room can have isn't prepared" {
  shapes = [cell, "###\n#.#\n###", cell, cell].map(drawing => Shape.parse(drawing))
  var level = level_of(shapes, 2, [(0, 1)])
  level.rooms = [Room { shapes: [3, 1, 2] }, Room { shapes: [3] }]
  catalog = Catalog.new(level)
  expect catalog.level_shapes == [2, 3] and catalog.menu.choices == [[1, 0], [1]]
  expect catalog.poses.size == 2
}

test "a bad connection is refused" {
  shapes = [Shape.parse(cell)]
  expect Catalog.new(level_of(shapes, 2, [(0, 1), each((0, 2), (-1, 0))])) fails :unknown_room(1)
  expect Catalog.new(level_of(shapes, 2, [(1, 1)])) fails :leads_to_itself(0)
  expect Catalog.new(level_of(shapes, 2, [(0, 1), (1, 0)])) fails :repeated(1)
}

test "a room with no usable shape is refused" {
  var level = level_of([Shape.parse(cell)], 6, [(1, 0), (1, 2), (1, 3), (1, 4), (1, 5)])
  expect Catalog.new(level) fails :too_few_doors(1)
  level.rooms[1] = Room { shapes: [0, each(-1, 1)] }
  expect Catalog.new(level) fails :unknown_shape(1)
  level.rooms[1] = Room { shapes: [] }
  expect Catalog.new(level) fails :no_shapes(1)
}

test "doors that all face east can meet only if the shape may be turned or mirrored" {
  drawing = "###\n#.+\n###"
  expect Catalog.new(level_of([Shape.parse(drawing)], 2, [(0, 1)])) fails :doors_never_meet(0)
  catalog = Catalog.new(level_of([Shape.parse(drawing, may_mirror: true)], 2, [(0, 1)]))
  expect catalog.offsets(0, 1) == Set.of([Point { x: 2, y: 0 }])
}
