import random
import ./bench/extremes { extreme_shapes }
import ./bench/levels { level_of }
import ./offsets { Layer, intersect }
import ./catalog { Catalog }
import ./join_table { JoinTable }
import ./samples { blocky_shape, cell }
import ./shape { Shape }

test "two anchors have the spots and the effort that whole bitmaps give" (seed: u32) {
  var rng = random.new(seed)
  expect_same_as_bitmaps(
    List.filled_by(3, _ => blocky_shape(edit rng, [8, 20, 64][seed % 3])),
    edit rng,
  )
}

test "they do at the limits of an atlas too" (seed: u32) {
  set_time_limit(120s)
  var rng = random.new(seed)
  expect_same_as_bitmaps(extreme_shapes(edit rng, 3), edit rng)
}

fn expect_same_as_bitmaps(shapes: [Shape], edit rng: random.Rng) {
  level = level_of(shapes + [Shape.parse(cell)], 2, [(0, 1)])
  catalog = Catalog.new(level)
  atlas = catalog.atlas
  (poses, first_pose) = (catalog.poses, catalog.first_pose)
  (a, middle, b) = (rng.below(poses.size), rng.below(poses.size), rng.below(poses.size))
  shape = poses[middle].shape
  if [a, middle, b].any(pose => poses[pose].doors.is_empty()) { return }

  var table = JoinTable.new(), meeting = Meeting.new()
  for pose in [a, b] { table.add(poses, first_pose, poses[pose].shape, [shape]) }
  for to_a in poses[middle].joining_offsets(poses[a]).first_items(4) {
    for to_b in poses[middle].joining_offsets(poses[b]).last_items(4) {
      // Both anchors are on the board, so they don't overlap.
      if poses[a].overlaps(poses[b], to_b.minus(to_a)) { continue }
      anchors = [Spot { pose: a, corner: to_a }, Spot { pose: b, corner: to_b }]
      span = Span.new(atlas.anchor(anchors[0]), atlas.anchor(anchors[1]))
      var expected = List<Spot>(), effort = 0
      for pose in first_pose[shape]..first_pose[shape + 1] {
        var corners = List<Point>()
        layers = anchors.map(anchor => Layer {
          bitmap: table.row(poses, first_pose, anchor.pose, shape) + pose - first_pose[shape],
          shift: anchor.corner,
        })

        effort += 16 + intersect(table.bitmaps, layers, edit corners)
        expected.extend(corners.map(corner => Spot { pose, corner }))
        expect span.effort(atlas, [shape], last_pose: u8(pose - first_pose[shape])) == effort
      }

      expect span.effort(atlas, [shape]) == effort
      expect effort <= atlas.pages[poses[a].shape].most_shared_effort

      for may_use_bridges in [false, true] {
        var listed = List<Spot>()
        meeting.start(
          atlas,
          span,
          catalog.menu.choices[0],
          catalog.menu.summaries[0],
          may_use_bridges,
        )
        meeting.list(atlas, span, shape, edit listed)
        expect listed == expected and not expected.is_empty()
      }
    }
  }
}
