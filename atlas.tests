import random
import ./bench/extremes { extreme_shapes }
import ./bench/levels { level_of }
import ./offsets { intersect }
import ./catalog { Catalog }
import ./join_table { JoinTable }
import ./samples { cell }
import ./shape { Shape }

fn catalog_at_limits(edit rng: random.Rng) -> Catalog {
  Catalog.new(level_of(extreme_shapes(edit rng, 3) + [Shape.parse(cell)], 2, [(0, 1)]))
}

fn poses_with_doors(catalog: Catalog) -> List<Int> {
  List
    .filled_by(catalog.poses.size, pose => Int(pose))
    .filter(pose => not catalog.poses[pose].doors.is_empty())
}

test "an atlas has a bit for just the offsets that join two poses" (seed: u32) {
  set_time_limit(120s)
  var rng = random.new(seed)
  catalog = catalog_at_limits(edit rng)
  atlas = catalog.atlas
  choices = poses_with_doors(catalog)
  (from, to) = (choices[rng.below(choices.size)], choices[rng.below(choices.size)])
  expected = Set.of(catalog.poses[from].joining_offsets(catalog.poses[to]))
  anchor = atlas.anchor(Spot { pose: from, corner: origin })
  far = atlas.poses[from].last_tile().plus(atlas.poses[to].last_tile())
  var found = Set<Point>()
  for y in 0..=far.y {
    for x in 0..=far.x {
      offset = Point { x, y }
      if atlas.has(atlas.bit(from, to, offset)) { found.add(atlas.corner(anchor, to, offset)) }
    }
  }

  expect found == expected
}

test "one to four anchors give the corners, the order and the effort that bitmaps do" (seed: u32) {
  set_time_limit(120s)
  var rng = random.new(seed), table = JoinTable.new()
  catalog = catalog_at_limits(edit rng)
  atlas = catalog.atlas
  (poses, first_pose, choices) = (catalog.poses, catalog.first_pose, poses_with_doors(catalog))
  for _ in 0..8 {
    pose = choices[rng.below(choices.size)]
    shape = poses[pose].shape
    var anchors = List<Anchor>(), layers = List<Layer>()
    for other in rng.sample(choices + choices, 4) {
      // Each anchor joins the pose at the origin, or just misses it.
      joined = rng.choice(poses[pose].joining_offsets(poses[other])) else continue
      corner = joined.plus(Point { x: rng.below(4) / 3, y: 0 })
      table.add(poses, first_pose, poses[other].shape, [shape])
      bitmap = table.row(poses, first_pose, other, shape) + pose - first_pose[shape]
      layers.push(Layer { bitmap, shift: corner })
      anchors.push(atlas.anchor(Spot { pose: other, corner }))

      var expected = List<Point>(), found = List<Point>()
      effort = intersect(table.bitmaps, layers, edit expected)
      expect atlas.intersect(anchors, pose, edit found) == effort and found == expected
      expect atlas.intersection_effort(anchors, pose) == effort

      // So do any of them, with the others as layers.
      for split in 1..anchors.size {
        for (own, others, is_layer_first) in [
          (anchors[..split], layers[split..], false),
          (anchors[split..], layers[..split], true),
        ] {
          found.clear()
          expect atlas.intersect_with(own, table.bitmaps, others, is_layer_first, pose, edit found)
            == effort
          expect found == expected
        }
      }
    }
  }
}
