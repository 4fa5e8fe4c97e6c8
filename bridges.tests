import random
import ./catalog { Catalog }
import ./pose { Spot }
import ./samples { blocky_shape, cell, level_of }
import ./shape { Shape }

test "a shape that joins two rooms is never ruled out" (seed: u32) {
  var rng = random.new(seed)
  shapes = List.filled_by(3, _ => blocky_shape(edit rng, 12))
  catalog = Catalog.new(level_of(shapes + [Shape.parse(cell)], 2, [(0, 1)]))
  :packed(atlas) = catalog.joins else panic("the shapes are small")
  [a, middle, b] =
    List.filled_by(3, _ => rng.below(catalog.poses.size)) else panic("there are three")
  for to_a in catalog.poses[middle].joining_offsets(catalog.poses[a]) {
    for to_b in catalog.poses[middle].joining_offsets(catalog.poses[b]) {
      first = atlas.anchor(Spot { pose: a, corner: to_a })
      second = atlas.anchor(Spot { pose: b, corner: to_b })
      expect may_have(atlas.shapes_between(first, second), catalog.poses[middle].shape)
    }
  }
}

test "a square room can't join two that share a wall" {
  :packed(atlas) =
    Catalog.new(level_of([Shape.parse(cell)], 2, [(0, 1)])).joins else panic("it's small")
  [here, beside, beyond] = [0, 4, 8].map(x => atlas.anchor(Spot {
    pose: 0,
    corner: Point { x, y: 0 },
  })) else panic("there are three")

  expect not may_have(atlas.shapes_between(here, beside), 0)
  expect may_have(atlas.shapes_between(here, beyond), 0)
}
